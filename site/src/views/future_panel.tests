import test_tabs { css, role }
import ../page_helpers { click_row, figure, office, open_example, open_with, paste_later, tick }

with test_tabs

test "the example's blind spots are listed, vital first, with the places that are plainly left out" {
  tab = open_example()
  expect tab.texts(css(".blind-spot h3 button")) == ["Finance", "Fundraising"]
  expect tab.texts(css(".places button"))
    == ["All files", "IT", "Photos/Camera originals", "Scratch"]
  expect tab.texts(css(".types .badge")) == [".mp4", ".tmp"]
  expect figure(tab, "future") == ["2 blind spots", "New files in Finance, Fundraising"]
}

test "ticking the folder closes a blind spot" {
  tab = open_with(office)
  expect figure(tab, "future")[0] == "Nothing ticked"
  click_row(tab, "Cases")
  tab.click("Tick only today's files")
  expect tab.has_text(css(".blind-spot"), " 2 files changed here in the last 30 days.")
  expect tab.texts(css(".cost")) == ["Takes no more room today"]
  tab.click("Tick the folder Cases")
  expect tab.count(css(".blind-spot")) == 0 and figure(tab, "future")[0] == "No blind spots"
  tick(tab, "All files")
  expect tab.is_visible("No new file would be missed, wherever it's put.")
}

test "a vital folder that isn't ticked says what ticking it would add" {
  tab = open_with(office)
  click_row(tab, "Photos")
  tab.click("Vital folder")
  tick(tab, "Photos/fair.jpg")
  expect tab.texts(css(".cost")) == ["Adds 4 GB"]
}

test "an unticked folder that has gone is still named, and can be ticked" {
  all_clear = "No new file would be missed, wherever it's put."
  tab = open_with("1 2027-01-01 Finance/Old/a.xlsx\n2 2027-01-01 Finance/k")
  tick(tab, "All files")
  click_row(tab, "Finance")
  tick(tab, "Finance/Old")
  paste_later(tab, "2 2027-01-01 Finance/k")
  tab.click("See what slipped")
  tab.click(role(:tab, "Next month"))
  expect not tab.is_visible(all_clear)
  expect tab.texts(css(".places .badge")) == ["empty or gone"]
  tab.click("Show Finance/Old")
  expect tab.texts(css(".inspector h2")) == ["Finance/Old"]
  tab.click("Tick the folder")
  expect tab.is_visible(all_clear)
}
