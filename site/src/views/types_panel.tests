import test_tabs { BrowserTab, css, role }
import ../page_helpers { click_row, figure, office, open_with, tick, tick_state, written_rules }

with test_tabs

fn row(tab: BrowserTab, number: Int) -> List<Text> {
  tab.texts(css("tbody tr:nth-of-type({number}) td"))[..4].list()
}

test "excluding a type unticks it in either case, and one file can be an exception" {
  tab = open_with(office)
  tick(tab, "All files")
  click_row(tab, "Cases")
  tab.click("Vital folder")
  tab.click(role(:tab, "Types"))
  expect row(tab, 1) == [".mp4", "2", "4.2 GB", "4.2 GB"]
  expect tab.texts(css(".type")) == [".mp4", ".db", ".xlsx", ".jpg", ".docx"]

  tab.click("Exclude .mp4")
  expect figure(tab, "rules") == ["1.68 GB", "4 of 6 files, leaving out 4.2 GB"]
  expect figure(tab, "vital")[0] == "1 file left out" and tab.is_visible("1 vital")

  click_row(tab, "Photos")
  expect tick_state(tab, "Photos/fair.MP4") == "false"
  tick(tab, "Photos/fair.MP4")
  expect row(tab, 1)[1..] == ["2", "4.2 GB", "4 GB"] and tab.is_visible("exception")
  expect written_rules(tab) == ["+ */", "+ /Photos/fair.MP4", "- *.[mM][pP]4", "+ /**", "- *"]
}

test "a type that no file has yet can be excluded, and allowed again" {
  tab = open_with(office)
  tab.click(role(:tab, "Types"))
  tab.type("Another type", "tar.gz")
  tab.press("enter")
  expect tab.is_visible("Give one ending, from a name's last dot: .gz for site.tar.gz.")
  tab.type("Another type", "*.BAK")
  tab.press("enter")
  expect tab.is_checked("Exclude .bak") and tab.value("Another type") == ""
  tab.click("Exclude .bak")
  expect written_rules(tab) == ["+ */", "- *"]
}
