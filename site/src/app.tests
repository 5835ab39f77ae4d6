import test_tabs { BrowserTab, becomes_true, css, open_tab, role, wait }
import ./page_helpers {
  backup, click_row, figure, groups, move_on, office, open_example, open_groups, open_with,
  row_names, slipped_names, start_of, tick, tick_state, written_rules,
}

with test_tabs

test "the example in README.md runs as it's shown" {
  tab = open_with("""
    100 2026-10-01 /srv/share/Casework/notes.docx
    400 2026-10-01 /srv/share/Casework/interview.mp4
    200 2026-10-01 /srv/share/Finance/ledger.xlsx
    900 2026-10-01 /srv/share/Photos/gala.jpg
    """)
  tick(tab, "Casework")
  tab.click("Vital folder")
  click_row(tab, "Finance")
  tab.click("Tick only today's files")
  expect figure(tab, "future")[1] == "New files in Finance"
  tab.click(role(:tab, "Types"))
  tab.click("Exclude .mp4")
  expect figure(tab, "vital") == ["1 file left out", "In Casework"]
  click_row(tab, "Casework")
  tick(tab, "Casework/interview.mp4")
  expect tab.is_visible("exception") and backup(tab) == "700 B in 3"
  expect start_of(tab) == ["/srv/share/"]
  expect written_rules(tab) == [
    "+ */",
    "+ /Casework/interview.mp4",
    "- *.[mM][pP]4",
    "+ /Finance/ledger.xlsx",
    "+ /Casework/**",
    "- *",
  ]

  november = """
    100 2026-10-01 /srv/share/Casework/notes.docx
    400 2026-10-01 /srv/share/Casework/interview.mp4
    30 2026-11-02 /srv/share/Casework/letter.docx
    200 2026-10-01 /srv/share/Finance/ledger.xlsx
    50 2026-11-02 /srv/share/Finance/budget.xlsx
    900 2026-10-01 /srv/share/Photos/gala.jpg
    """
  move_on(tab, november)
  expect tick_state(tab, "Casework/letter.docx") == "true"
  expect groups(tab) == ["Finance: 1 file, 50 B"] and slipped_names(tab) == ["budget.xlsx"]
  expect tab.texts(css(".why-out .rule-link")) == ["Rule 6"]
}

test "a parent is partly ticked until all its files are, and even then takes no new ones" {
  tab = open_with(office)
  click_row(tab, "Photos")
  tick(tab, "Photos/fair.jpg")
  expect tick_state(tab, "Photos") == "mixed" and tick_state(tab, "All files") == "mixed"
  expect tab.texts(css(".picked .weight")) == ["50 MB"]
  expect tab.texts(css(".weight"))[3] == "50 MB of 4.05 GB"

  tick(tab, "Photos/fair.MP4")
  expect tick_state(tab, "Photos") == "true"
  expect tab.texts(css(".future")) == ["new files missed", "new files missed"]
  expect tab.count(css(".tree .ticked_folder")) == 0

  // One more click ticks the folder itself, and the next unticks it.
  tick(tab, "Photos")
  expect tab.texts(css(".future")) == ["new files missed", "new files join"]
  expect tab.count(css(".tree .ticked_folder")) == 1
  tick(tab, "Photos")
  expect tick_state(tab, "Photos/fair.jpg") == "false" and tick_state(tab, "All files") == "false"
}

fn bar_widths(tab: BrowserTab) -> List<F64> {
  [".scale", ".all", ".backed-up"].map(
    part => tab.bounding_box(css(".picked {part}")).width.round()
  )
}

test "a row's bar shows its share of the listing, and how much of it is ticked" {
  tab = open_with("600 2027-01-01 A/in\n200 2027-01-01 A/out\n200 2027-01-01 B/out")
  click_row(tab, "A")
  tick(tab, "A/in")
  tab.press("left")
  expect becomes_true(2s, () => bar_widths(tab) == [80.0, 64.0, 48.0])
}

test "the tree is in order of name, or of size" {
  tab = open_example()
  expect row_names(tab)
    == ["All files", "Casework", "Finance", "Fundraising", "Governance", "IT", "Photos", "Scratch"]
  tab.click("Largest first")
  expect row_names(tab)[1..4] == ["IT", "Photos", "Casework"]
}

test "Space ticks the current row without opening it" {
  tab = open_example()
  tab.focus("Folders and files")
  tab.press("end")
  tab.press("space")
  expect tick_state(tab, "Scratch") == "true" and row_names(tab).size == 8
  tab.press("right")
  tab.press("down")
  tab.press("space")
  expect tick_state(tab, "Scratch/Lunch rota.xlsx") == "false"
  expect tick_state(tab, "Scratch") == "false"
}

test "typing a name that has a space in it doesn't untick it" {
  tab = open_example()
  click_row(tab, "Photos")
  for key in ["f", "o", "o", "d", "space", "b"] { tab.press(key) }
  expect tab.texts(css(".picked .name")) == ["Food bank"]
  expect tick_state(tab, "Photos/Food bank") == "true"
}

test "a space is either part of a typed name or a tick, and never opens a folder" {
  (pause, is_typing) = each((0ms, true), (750ms, true), (850ms, false))
  tab = open_with("1 2027-01-01 A b c/x\n1 2027-01-01 A b d/x")
  tab.focus("Folders and files")
  for key in ["a", "space", "b"] { tab.press(key) }
  expect tick_state(tab, "A b c") == "false"
  wait(pause)
  tab.press("space")
  expect tick_state(tab, "A b c") == if is_typing { "false" } else { "true" }
  expect row_names(tab) == ["All files", "A b c", "A b d"]

  // The tree has to agree on whether the name goes on.
  tab.press("d")
  expect tab.texts(css(".picked .name")) == [if is_typing { "A b d" } else { "A b c" }]
}

test "after a click on a tick, Space acts on that row, once" {
  tab = open_example()
  tick(tab, "IT")
  tab.press("space")
  expect tick_state(tab, "IT") == "false"
}

test "ticks are still there after a reload" {
  tab = open_example()
  tick(tab, "IT")
  tab.reload()
  expect tick_state(tab, "IT") == "true"
}

fn is_on_screen(tab: BrowserTab, selector: Str) -> Bool {
  -1.0 <= tab.bounding_box(css(selector)).y < 760.0
}

test "every panel fits a phone" {
  tab = open_example()
  tab.resize(360, 800)
  tab.click("Skip ahead to January")
  for panel in ["Next month", "Slipped", "Vital", "Types", "Space", "Rules"] {
    tab.click(role(:tab, panel))
    open_groups(tab)
    expect not tab.overflows_horizontally(css("html"))
    expect not tab.overflows_horizontally(css("[role=tabpanel]"))
  }

  tab.click(role(:tab, "Types"))
  switch = tab.bounding_box("Exclude .mp4")
  expect switch.x + switch.width < 350.0
}

test "the buttons in a table stay in sight in a small window" {
  tab = open_example()
  tab.resize(1024, 720)
  tab.click("Skip ahead to January")
  open_groups(tab)
  button = tab.bounding_box("Tick Scratch/Case 07.docx")
  expect button.x + button.width < 1000.0
  other = tab.bounding_box("Set aside Scratch/Case 07.docx")
  expect other.x + other.width < 1000.0
}

test "on a phone, a link brings the other half into sight, and a tick doesn't" {
  tab = open_example()
  tab.resize(390, 800)
  tab.click(css(".of-vital"))
  expect is_on_screen(tab, "[role=tabpanel] > h2")
  tab.click("Show Casework/Safeguarding/Interviews/Interview 02.mp4")
  expect is_on_screen(tab, ".picked")
  tab.click(css(".why .rule-link"))
  expect is_on_screen(tab, "#panels h2")
  tick(tab, "Casework/Safeguarding/Interviews/Notes.docx")
  expect is_on_screen(tab, ".picked")
}

test "a charity's whole file server can be ticked and written out" {
  set_time_limit(120s)
  lines = List.filled_by(30_000, n => "1000 2026-01-01 Team {n % 10}/Project {n % 300}/{n}.pdf")
  tab = open_with(lines.join("\n"))
  tab.click("Tick only today's files")
  tick(tab, "Team 3")
  tick(tab, "Team 3")
  expect figure(tab, "rules") == ["27 MB", "27,000 of 30,000 files, leaving out 3 MB"]
  expect written_rules(tab).size == 27_002
}

test "a session of random steps doesn't break the page" {
  set_time_limit(120s)
  tab = open_example()
  tab.click("Skip ahead to January")
  tab.run_random_steps(80)
}
