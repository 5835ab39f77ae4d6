import test_tabs { BrowserTab, becomes_true, css, role }
import ../page_helpers { figure, office, open_with, tick }

with test_tabs

fn enter(tab: BrowserTab, field: Str, text: Str) {
  tab.type(field, text)
  tab.press("enter")
}

fn open_space() -> BrowserTab {
  tab = open_with(office)
  tick(tab, "Cases")
  tick(tab, "Money")
  tab.click(role(:tab, "Space"))
  tab
}

// 1.83 GB is ticked. The 1 GB database changes nightly, and 630 MB changed in the month.
test "a run of changes is the first copy, and then a night's worth each night" {
  tab = open_space()
  expect tab.texts(css("dt")) == ["The first copy", "29 more nights at 1.02 GB", "In all"]
  expect tab.texts(css("dd")) == ["1.83 GB", "29.6 GB", "31.4 GB"]
  expect tab.count(css(".night")) == 30 and tab.count(css(".limit")) == 0
  enter(tab, "Your space, in GB", "40")
  expect figure(tab, "space") == ["31.4 GB", "Fits in 40 GB, with 8.56 GB to spare"]
}

test "the chart shows the night on which full copies run out of room" {
  tab = open_space()
  enter(tab, "Nights to keep", "7")
  tab.type("Each night saves", "A full copy")
  enter(tab, "Your space, in GB", "10")
  expect figure(tab, "space") == ["12.8 GB", "Your 10 GB runs out on night 6"]
  expect tab.count(css(".night")) == 7 and tab.count(css(".over")) == 2

  // Five nights are 9.15 GB, which is under the line, and six are 10.98 GB.
  line = tab.bounding_box(css(".limit")).y
  expect becomes_true(2s, () => tab.bounding_box(css(".night:nth-of-type(6)")).y < line)
  expect tab.bounding_box(css(".night:nth-of-type(5)")).y > line

  // The first copy is the same height in every bar.
  heights = tab.bounding_boxes(css(".night .first")).map(box => box.height)
  expect heights.all(height => (height - heights[6]).abs() < 1.0)

  tab.reload()
  expect figure(tab, "space")[0] == "12.8 GB"
}

test "a number of nights that makes no sense changes nothing" {
  tab = open_space()
  enter(tab, "Nights to keep", each("0", "", "a few"))
  expect figure(tab, "space")[0] == "31.4 GB"
}

test "nothing ticked needs no room, and the largest listing still adds up" {
  tab = open_with("1000TB 2027-02-01 everything.img")
  tab.click(role(:tab, "Space"))
  expect figure(tab, "space")[0] == "0 B"
  tick(tab, "All files")
  enter(tab, "Nights to keep", "366")
  expect figure(tab, "space")[0] == "366 PB"
}

// The database was last changed on a Friday, and the photos on the Thursday.
fn open_listed_on(date: Str) -> BrowserTab {
  tab = open_with(
    "5000000000 2026-11-27 Casework/clients.db\n3000000000 2026-11-26 Photos/gala.zip\n"
      + "1000 {date} Finance/a.xlsx"
  )

  tick(tab, "All files")
  tab.click(role(:tab, "Space"))
  enter(tab, "Your space, in GB", "50")
  tab
}

test "Friday's changes count as nightly in Sunday's listing and in Monday's" {
  tab = open_listed_on(each("2026-11-30", "2026-11-29"))
  expect tab.texts(css("dt"))[1] == "29 more nights at 5.1 GB"
  expect tab.texts(css("dd")) == ["8 GB", "148 GB", "156 GB"]
  expect figure(tab, "space") == ["156 GB", "Your 50 GB runs out on night 10"]
  expect tab.has_text(css("[role=tabpanel]"), "The 5 GB that changed on or after Nov 27, 2026 is")
}

test "by Tuesday, Friday's changes are spread over the month" {
  tab = open_listed_on("2026-12-01")
  expect tab.texts(css("dt"))[1] == "29 more nights at 267 MB"
  expect figure(tab, "space") == ["15.7 GB", "Fits in 50 GB, with 34.3 GB to spare"]
  expect tab.has_text(css("[role=tabpanel]"), "The 1 kB that changed on or after Nov 30, 2026 is")
}
