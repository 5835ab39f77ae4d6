import test_tabs { css, role }
import ../page_helpers { click_row, figure, move_on, office, open_example, open_with, tick }

with test_tabs

test "the example's blind spots are listed, vital first, with the places that are plainly left out" {
  tab = open_example()
  expect tab.texts(css(".blind-spot h3 button")) == ["Finance", "Fundraising"]
  expect tab.texts(css(".places button"))
    == ["All files", "IT", "Photos/Camera originals", "Scratch"]
  expect tab.texts(css("dt:has(+ .places)")) == [
    "Folders that would miss a file or folder put straight into them",
    "Folders that are left out altogether",
  ]
  expect tab.texts(css(".types .badge")) == [".mp4", ".tmp"]
  expect figure(tab, "future") == ["2 blind spots", "New files in Finance, Fundraising"]
}

test "ticking the folder closes a blind spot" {
  tab = open_with(office)
  expect figure(tab, "future")[0] == "Nothing ticked"
  click_row(tab, "Cases")
  tab.click("Tick only today's files")
  expect tab.has_text(css(".blind-spot"), " 2 files changed here in the last 30 days.")
  expect tab.texts(css(".cost")) == ["Takes no more room today"]
  tab.click("Tick the folder Cases")
  expect tab.count(css(".blind-spot")) == 0 and figure(tab, "future")[0] == "No blind spots"
  tick(tab, "All files")
  expect tab.is_visible("No new file would be missed, wherever it's put.")
}

test "a vital folder that isn't ticked says what ticking it would add" {
  tab = open_with(office)
  click_row(tab, "Photos")
  tab.click("Vital folder")
  tick(tab, "Photos/fair.jpg")
  expect tab.texts(css(".cost")) == ["Adds 4 GB"]
}

test "an unticked folder that has gone is still named, and can be ticked" {
  all_clear = "No new file would be missed, wherever it's put."
  tab = open_with("1 2027-01-01 Finance/Old/a.xlsx\n2 2027-01-01 Finance/k")
  tick(tab, "All files")
  click_row(tab, "Finance")
  tick(tab, "Finance/Old")
  move_on(tab, "2 2027-01-01 Finance/k")
  tab.click(role(:tab, "Next month"))
  expect not tab.is_visible(all_clear)
  expect tab.texts(css(".places .badge")) == ["empty or gone"]
  tab.click("Show Finance/Old")
  expect tab.texts(css(".inspector h2")) == ["Finance/Old"]
  tab.click("Tick the folder")
  expect tab.is_visible(all_clear)
}

test "every gap in a long list can be reached" {
  tab = open_with(List.filled_by(14, n => "1 2027-01-01 F{n + 10}/a").join("\n"))
  names = List.filled_by(14, n => "F{n + 10}")
  tick(tab, "F10")
  expect tab.texts(css(".places .small")) == ["All files"] + names[1..13]
  tab.click("and 1 more")
  expect tab.texts(css(".places button")) == ["All files"] + names[1..]

  for name in names {
    click_row(tab, name)
    tab.click("Vital folder")
    tab.click("Leave it out")
    click_row(tab, name)
  }

  expect tab.texts(css(".blind-spot h3 button")) == names[..12]
  tab.click("and 2 more")
  expect tab.texts(css(".blind-spot h3 button")) == names
}

test "the all clear isn't given while a type is excluded" {
  tab = open_with(office)
  tick(tab, "All files")
  tab.click(role(:tab, "Types"))
  tab.click("Exclude .mp4")
  tab.click(role(:tab, "Next month"))
  expect not tab.is_visible("No new file would be missed, wherever it's put.")
  expect tab.texts(css(".types .badge")) == [".mp4"]
}
