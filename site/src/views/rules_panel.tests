import test_tabs { BrowserTab, css, open_tab, role }
import ../page_helpers {
  click_row, move_on, office, open_with, replace_listing, tick, written_rules,
}

with test_tabs

test "the rules that are downloaded are those of the ticks" {
  tab = open_with(office)
  expect written_rules(tab) == ["+ */", "- *"]
  tick(tab, "Cases")
  click_row(tab, "Cases")
  tick(tab, "Cases/2026")
  click_row(tab, "Money")
  tab.click("Tick only today's files")
  expect written_rules(tab)
    == ["+ */", "+ /Money/ledger.xlsx", "- /Cases/2026/**", "+ /Cases/**", "- *"]
  expect tab.is_visible("5 rules, in order") and tab.has_text(css(".rules"), "- /Cases/2026/**")
}

test "a row names the line that decides it" {
  tab = open_with(office)
  tick(tab, "Photos")
  tick(tab, "Money")
  click_row(tab, "Photos")
  expect tab.texts(css(".why .rule-link")) == ["Rule 3"]
  tab.click("Rule 3")
  expect tab.is_visible("4 rules, in order")
  expect tab.texts(css(".rules [aria-current=true]")) == ["+ /Photos/**"]
  expect written_rules(tab)[2] == "+ /Photos/**"
  click_row(tab, "Cases")
  expect tab.texts(css(".why .rule-link")) == ["Rule 4"]
}

test "the page says when the downloaded rules are no longer those of the ticks" {
  reminder = "The rules need downloading again"
  tab = open_with(office)
  tick(tab, "Cases")
  expect not tab.is_visible(reminder)
  _ = written_rules(tab)
  tick(tab, "Money")
  expect tab.is_visible(reminder) and tab.count(css(".stale")) == 1
  tab.click("Undo")
  expect not tab.is_visible(reminder)
  tab.click("Redo")
  tab.reload()
  tab.click(reminder)
  tab.click("Download")
  expect not tab.is_visible(reminder)
}

fn with_one_file_unticked() -> BrowserTab {
  tab = open_with("1 2027-01-01 Finance/a.xlsx\n2 2027-01-01 Finance/k")
  tick(tab, "All files")
  click_row(tab, "Finance")
  tick(tab, "Finance/a.xlsx")
  expect written_rules(tab) == ["+ */", "- /Finance/a.xlsx", "+ /**", "- *"]
  tab
}

test "a deleted file's rule goes with it, so a new file of that name isn't missed" {
  tab = with_one_file_unticked()
  other = open_tab("/")
  move_on(tab, "2 2027-01-01 Finance/k")
  tab.click(role(:tab, "Next month"))
  expect tab.is_visible("No new file would be missed, wherever it's put.")
  expect tab.is_visible("The rules need downloading again")
  expect written_rules(tab) == ["+ */", "+ /**", "- *"]
  expect written_rules(other) == ["+ */", "+ /**", "- *"]
  tab.click("Undo")
  expect written_rules(tab) == ["+ */", "- /Finance/a.xlsx", "+ /**", "- *"]
}

test "a file's rule comes back if it was only missing from a wrong listing" {
  tab = with_one_file_unticked()
  move_on(tab, "2 2027-01-01 Finance/k\n3 2027-01-01 Photos/p")
  tick(tab, "Photos")
  replace_listing(tab, "Jan 1, 2027", "1 2027-01-01 Finance/a.xlsx\n3 2027-01-01 Photos/p")
  expect written_rules(tab) == ["+ */", "- /Finance/a.xlsx", "- /Photos/**", "+ /**", "- *"]
}

test "the page says which folder the rules start from, when that isn't the one that was listed" {
  tab = open_with(
    `"D:\Share\Office\Cases\a","5","2027-01-01"` + "\n" + `"D:\Share\Office\b","6","2027-01-01"`
  )
  tick(tab, "Cases")
  expect written_rules(tab) == ["+ */", "+ /Cases/**", "- *"]
  expect tab.has_text(css("[role=tabpanel]"), "D:/Share/Office/")
}
