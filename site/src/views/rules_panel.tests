import test_tabs { css }
import ../page_helpers { click_row, office, open_with, tick, written_rules }

with test_tabs

test "the rules that are downloaded are those of the ticks" {
  tab = open_with(office)
  expect written_rules(tab) == ["+ */", "- *"]
  tick(tab, "Cases")
  click_row(tab, "Cases")
  tick(tab, "Cases/2026")
  click_row(tab, "Money")
  tab.click("Tick only today's files")
  expect written_rules(tab)
    == ["+ */", "+ /Money/ledger.xlsx", "- /Cases/2026/**", "+ /Cases/**", "- *"]
  expect tab.is_visible("5 rules, in order") and tab.has_text(css(".rules"), "- /Cases/2026/**")
}

test "a row names the line that decides it" {
  tab = open_with(office)
  tick(tab, "Photos")
  tick(tab, "Money")
  click_row(tab, "Photos")
  expect tab.texts(css(".why .rule-link")) == ["Rule 3"]
  tab.click("Rule 3")
  expect tab.is_visible("4 rules, in order")
  expect tab.texts(css(".rules [aria-current=true]")) == ["+ /Photos/**"]
  expect written_rules(tab)[2] == "+ /Photos/**"
  click_row(tab, "Cases")
  expect tab.texts(css(".why .rule-link")) == ["Rule 4"]
}

test "the page says when the downloaded rules are no longer those of the ticks" {
  reminder = "The rules need downloading again"
  tab = open_with(office)
  tick(tab, "Cases")
  expect not tab.is_visible(reminder)
  _ = written_rules(tab)
  tick(tab, "Money")
  expect tab.is_visible(reminder) and tab.count(css(".stale")) == 1
  tab.click("Undo")
  expect not tab.is_visible(reminder)
  tab.click("Redo")
  tab.reload()
  tab.click(reminder)
  tab.click("Download")
  expect not tab.is_visible(reminder)
}
