import test_tabs { BrowserTab, css, role }
import ../page_helpers {
  click_row, figure, move_on, office, open_with, row_names, tick, tick_state,
}

with test_tabs

fn with_a_deep_file_left_out() -> BrowserTab {
  tab = open_with(office)
  tick(tab, "Cases")
  tab.click("Vital folder")
  for name in ["Cases", "2026", "Deep"] { click_row(tab, name) }
  expect figure(tab, "vital") == ["Nothing left out", "In Cases"]
  expect tab.count(css(".exposed")) == 0
  tick(tab, "Cases/2026/Deep/interview.mp4")
  tab
}

test "an omitted vital file is warned of even when its branch is closed" {
  tab = with_a_deep_file_left_out()
  expect tab.count(css(".exposed")) == 5
  click_row(tab, "Cases")
  expect row_names(tab) == ["All files", "Cases", "Money", "Photos"]
  expect tab.texts(css(".exposed")) == ["1 vital file left out", "1 vital file left out"]
  click_row(tab, "All files")
  expect row_names(tab) == ["All files"] and tab.count(css(".exposed")) == 1
  expect figure(tab, "vital") == ["1 file left out", "In Cases"]
  expect figure(tab, "rules") == ["1.03 GB", "2 of 6 files, leaving out 4.85 GB"]
}

test "the warning leads to the file and its rule, and goes once the file is ticked" {
  tab = with_a_deep_file_left_out()
  click_row(tab, "All files")
  tab.click(css(".of-vital"))
  expect tab.texts(css(".status")) == ["1 of 3 files left out"]
  expect tab.texts(css(".why-out > *")) == ["Rule 2", "it's unticked by name"]
  expect tab.texts(css(".omitted-files tbody td:nth-child(3)")) == ["200 MB"]
  tab.click("Show Cases/2026/Deep/interview.mp4")
  expect tab.texts(css(".picked .name")) == ["interview.mp4"]
  tab.click("Tick Cases/2026/Deep/interview.mp4")
  expect figure(tab, "vital")[0] == "Nothing left out"
  expect tab.texts(css(".status")) == ["Every file is ticked"]
}

test "ticking every vital file doesn't pass for ticking the folder" {
  tab = open_with(office)
  expect figure(tab, "vital")[0] == "None marked"
  click_row(tab, "Photos")
  tab.click("Vital folder")
  tab.click(css(".of-vital"))
  tab.click("Tick them all")
  expect tick_state(tab, "Photos") == "true" and tick_state(tab, "Money") == "false"
  expect tab.texts(css(".status")) == ["Every file is ticked, but new ones would be missed"]
  tab.click("Unmark Photos")
  expect figure(tab, "vital")[0] == "None marked" and not tab.is_checked("Vital folder")
}

test "a vital folder that has gone isn't called safe, and is a blind spot if it's not ticked" {
  tab = open_with(office)
  click_row(tab, "Money")
  tab.click("Vital folder")
  tab.click("Tick only today's files")
  move_on(tab, "1000000000 2027-02-25 Cases/clients.db")
  tab.click(css(".of-vital"))
  expect tab.texts(css(".status")) == ["Not in this listing. Was it moved or renamed?"]
  tab.click(css(".of-future"))
  expect tab.texts(css(".blind-spot h3 :is(button, .badge)")) == ["Money", "vital", "empty or gone"]
}

test "a vital folder isn't called safe while a line of the listing was passed over" {
  tab = open_with("1 2027-01-01 Cases/a.txt\n1 03/01/2027 Cases/b.txt")
  click_row(tab, "Cases")
  tab.click("Tick only today's files")
  tab.click("Vital folder")
  expect figure(tab, "vital") == ["Not sure", "1 line of the listing was passed over"]
}

test "whatever made a line unreadable, each answer that could be wrong says so" {
  listing = "1 2027-01-01 Cases/a.txt"
  unread = each("1 03/01/2027 Cases/b", "find: './Cases/B': Permission denied", "1 2027-01-01 ../b")
  tab = open_with(listing)
  tick(tab, "Cases")
  tab.click("Vital folder")
  tab.click(css(".of-vital"))
  expect tab.count(css(".status.success")) == 1 and tab.count(css(".passed-over")) == 0

  move_on(tab, "{listing}\n2 2027-01-02 Cases/new.txt\n{unread}")
  expect tab.count(css(".of-vital.caution")) == 1
  for panel in ["Slipped", "Vital"] {
    tab.click(role(:tab, panel))
    expect tab.has_text(css(".passed-over"), "1 line of the listing was passed over")
  }

  expect tab.count(css(".status.success")) == 0
}

test "the summary tells two folders of one name apart" {
  others = "1 2027-01-01 South/Finance/b\n1 2027-01-01 South/Legal/c\n1 2027-01-01 South/z"
  tab = open_with("1 2027-01-01 North/Finance/a\n1 2027-01-01 North/z\n{others}")
  for name in ["North", "South"] { click_row(tab, name) }
  for place in ["North/Finance", "South/Finance", "South/Legal"] {
    tick(tab, place)
    tab.click("Vital folder")
    tab.click("Tick only today's files")
  }

  expect figure(tab, "vital") == ["Nothing left out", "In North/Finance, South/Finance, Legal"]
  expect figure(tab, "future")[1] == "New files in North/Finance, South/Finance, Legal"
  tab.click("Leave it out")
  move_on(tab, others)
  expect figure(tab, "vital") == ["1 file left out", "In Legal, and North/Finance may have moved"]
}

test "a long path in a table breaks at its slashes, and not inside a name" {
  names = ["Safeguarding", "Referrals", "Correspondence", "Authorities", "Responses", "Archived"]
  tab = open_with("1 2027-01-01 Cases/{names.join("/")}/Letters/a.txt")
  tab.resize(1024, 720)
  tab.click("Vital folder")
  tab.click(css(".of-vital"))
  boxes = names.map(name => tab.bounding_box(css(".omitted-files small span", text: "{name}/")))
  expect boxes[0].y < boxes[5].y and boxes.all(box => box.height < 20.0)
}
