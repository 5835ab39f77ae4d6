import test_tabs { BrowserTab, becomes_true, css, role }
import ../page_helpers {
  click_row, figure, groups, move_on, open_example, open_groups, open_with, set_aside,
  slipped_names, tick, tick_state, waiting, written_rules,
}
import ../stories/office_month
import ../stories/scattered
import ../stories/slipping

with test_tabs

test "a later listing reveals each new or moved file that slipped, with its rule" {
  tab = office_month.planned()
  move_on(tab, office_month.later)
  expect tab.is_visible("3 files slipped since Feb 20, 2027")
  expect tab.texts(css(".changes"))
    == ["4 new, 1 moved and 1 deleted. Your ticks cover 2 of the 5 new or moved."]
  expect figure(tab, "slipped") == ["3 files slipped", "30 MB that's new or moved isn't backed up"]
  expect slipped_names(tab) == ["notes.docx", "call.MP4", "budget.xlsx"]
  expect tab.texts(css(".history > *"))
    == ["was vital", "moved from Cases/2026, and out of the backup", "vital", "new", "new"]
  expect tab.texts(css(".why-out > *")) == [
    "Rule 5",
    "Photos is unticked",
    "Rule 2",
    ".mp4 files are excluded",
    "Rule 4",
    "Money is unticked",
  ]
  expect written_rules(tab) == [
    "+ */",
    "- *.[mM][pP]4",
    "+ /Money/ledger.xlsx",
    "- /Money/**",
    "- /Photos/**",
    "+ /**",
    "- *",
  ]
  expect tick_state(tab, "Volunteers") == "true" and figure(tab, "vital")[0] == "2 files left out"
}

test "a slip goes once it's covered, and the comparison outlasts a reload" {
  tab = office_month.planned()
  move_on(tab, office_month.later)
  expect tab.texts(css(".tree .arrival")) == ["new"]
  tick(tab, "Money")
  open_groups(tab)
  tab.click("Tick Cases/2027/call.MP4")
  tab.reload()
  tab.click(role(:tab, "Slipped"))
  expect slipped_names(tab) == ["notes.docx"]
}

test "the example skips ahead once" {
  tab = open_example()
  tab.click("Skip ahead to January")
  expect figure(tab, "slipped")[0] == "8 files slipped"
  tab.click(role(:tab, "Next month"))
  expect not tab.is_visible("Skip ahead to January")
}

test "a vital folder that has gone is mentioned beside one that has lost a file" {
  tab = office_month.planned()
  click_row(tab, "Photos")
  tab.click("Vital folder")
  move_on(tab, "4000000000 2027-02-25 Photos/fair.MP4")
  expect figure(tab, "vital") == ["1 file left out", "In Photos, and Cases may have moved"]
  expect tab.is_visible("Nothing slipped since Feb 20, 2027")
}

test "absolute paths line up when only one folder is left, and a rename is told as one" {
  tab = open_with("5 2027-01-01 /srv/share/A/old.txt\n6 2027-01-01 /srv/share/B/b.txt")
  move_on(tab, "5 2027-01-01 /srv/share/A/new.txt")
  open_groups(tab)
  expect tab.is_visible("in A") and tab.texts(css(".origin")) == ["renamed from A/old.txt"]
  tab.click(role(:tab, "Rules"))
  expect tab.has_text(css(".command"), "'/srv/share/' DESTINATION/")
}

test "a file that was ticked by name is known to have moved out of the backup" {
  tab = open_with("5 2027-01-01 A/ticked\n6 2027-01-01 A/also moved")
  click_row(tab, "A")
  tick(tab, "A/ticked")
  move_on(tab, "5 2027-01-01 B/ticked\n6 2027-01-01 B/also moved")
  expect slipped_names(tab) == ["ticked", "also moved"]
  expect tab.texts(css(".origin")) == ["moved from A, and out of the backup", "moved from A"]
}

test "a file that's moved over an older one of its name has slipped" {
  tab = open_with("5 2027-01-01 Money/ledger\n1 2027-01-01 Money/k\n3 2025-01-01 Scratch/ledger")
  tick(tab, "Money")
  tab.click("Vital folder")
  move_on(tab, "1 2027-01-01 Money/k\n5 2027-01-01 Scratch/ledger")
  expect slipped_names(tab) == ["ledger"]
  expect tab.texts(css(".history > *")) == ["was vital", "moved from Money, and out of the backup"]
  expect tab.texts(css(".changes"))
    == ["0 new, 1 moved and 1 deleted. Your ticks cover 0 of the 1 new or moved."]
  click_row(tab, "Scratch")
  expect tab.texts(css(".tree .arrival")) == ["moved"]
}

test "slips wait through a later listing, each with its own date" {
  tab = slipping.in_november()
  expect waiting(tab) == "Since Oct 1, 2026, 4 files slipped, 71 B"
  move_on(tab, slipping.december)
  tab.reload()
  tab.click(role(:tab, "Slipped"))
  expect waiting(tab) == "Since Oct 1, 2026, 6 files slipped, 128 B"
  expect tab.is_visible("6 files slipped since Oct 1, 2026")
  expect tab.texts(css(".changes")) == [
    "2 new, 0 moved and 0 deleted. Your ticks cover 0 of the 2 new or moved. That's since Nov 2, 2026.",
  ]
  expect groups(tab) == ["HR: 2 files, 30 B", "Scratch: 2 files, 85 B", ".tmp: 2 files, 13 B"]
  expect slipped_names(tab) == ["rota.docx", "pay.xlsx", "u.txt", "t.txt", "y.tmp", "z.tmp"]
  expect tab.texts(css(".since"))
      .map(it => "{it.trim_prefix("slipped since ").trim_suffix(", 2026")}")
    == ["Oct 1", "Oct 1", "Nov 2", "Oct 1", "Oct 1", "Nov 2"]
}

test "a group is one line, and a folder's says what ticking it would add" {
  tab = slipping.in_november()
  expect groups(tab) == ["HR: 2 files, 30 B", "Scratch: 1 file, 35 B", ".tmp: 1 file, 6 B"]
  expect tab.count(css(".omitted-files")) == 0
  expect tab.texts(css(".cost")) == ["Adds 30 B", "Adds 335 B"]
  expect figure(tab, "rules")[0] == "341 B"
  tab.click("Tick the folder Scratch")
  expect figure(tab, "rules")[0] == "676 B"
  expect groups(tab) == ["HR: 2 files, 30 B", ".tmp: 1 file, 6 B"]
}

test "groups follow today's ticks, and a slip that was ticked at a paste is an ordinary file" {
  tab = slipping.planned_in(slipping.october)
  tab.click("Tick only today's files")
  move_on(tab, "{slipping.november}\n9 2026-11-02 top.txt")
  open_groups(tab)
  tab.click("Tick HR/pay.xlsx")
  expect groups(tab) == [
    "All files: 1 file, 9 B",
    "Casework: 1 file, 40 B",
    "HR/Staff: 1 file, 20 B",
    "Scratch: 1 file, 35 B",
    ".tmp: 1 file, 6 B",
  ]
  move_on(tab, slipping.december)
  click_row(tab, "HR")
  tick(tab, "HR/pay.xlsx")
  expect waiting(tab) == "Since Oct 1, 2026, 6 files slipped, 158 B"
  expect groups(tab)[1] == "HR: 1 file, 20 B"
  expect slipped_names(tab) == ["d.docx", "rota.docx", "u.txt", "t.txt", "y.tmp", "z.tmp"]
}

test "every group in a long list can be reached, and search finds a slip in any of them" {
  tab = open_with("1 2026-10-01 k")
  move_on(tab, List.filled_by(30, n => "2 2026-11-01 F{n}/note{n}x").join("\n"))
  expect groups(tab).size == 25
  tab.type("Search every slip", "note29x")
  expect becomes_true(2s, () => tab.texts(css(".omitted-files .file")) == ["note29x"])
  tab.type("Search every slip", "")
  expect becomes_true(2s, () => groups(tab).size == 25)
  tab.click("and 5 more")
  expect groups(tab)[29] == "F29: 1 file, 2 B"
}

test "a slip names the vital file that it's like, however the tree and the count pair it" {
  (other, arrival, counts) = each(
    ("", "new", "1 new, 0 moved and 0 deleted."),
    ("100 2026-10-01 Downloads/old.xlsx", "moved", "0 new, 1 moved and 0 deleted."),
  )

  scratch = "300 2026-10-01 Scratch/s.txt"
  tab = open_with("100 2026-10-01 Finance/ledger.xlsx\n{scratch}\n{other}")
  tick(tab, "Finance")
  tab.click("Vital folder")
  move_on(tab, "0 2026-11-02 Finance/ledger.xlsx\n{scratch}\n100 2026-10-01 Scratch/ledger.xlsx")
  open_groups(tab)
  expect tab.texts(css(".history > *"))
    == ["was vital", "moved from Finance, and out of the backup"]
  expect tab.has_text(css(".changes"), counts)
  click_row(tab, "Scratch")
  expect tab.texts(css(".tree .arrival")) == [arrival]
}

// The name of each group that waits, and its badge if it has one.
fn names_and_badges(tab: BrowserTab) -> List<Text> {
  tab.texts(css(".waiting .opener > :is(strong, .badge)"))
}

test "groups and rows come worst first, and a group's badge says why" {
  tab = scattered.in_november()
  expect groups(tab)[0] == "Scratch: 4 files, 106 B"
  expect names_and_badges(tab) == ["Scratch", "was vital", "Inbox", "moved out", "Archive"]
  expect slipped_names(tab) == ["z.doc", "m.doc", "a.doc", "b.doc", "n.doc", "c.doc"]
  click_row(tab, "Archive")
  tab.click("Vital folder")
  expect names_and_badges(tab) == ["Archive", "vital", "Scratch", "was vital", "Inbox", "moved out"]
}

test "notes and their order follow today's ticks, but Always also goes by those at the paste" {
  tab = scattered.in_november()
  tick(tab, "Board")
  expect names_and_badges(tab) == ["Scratch", "was vital", "Archive", "Inbox"]
  expect slipped_names(tab) == ["z.doc", "a.doc", "b.doc", "m.doc", "c.doc", "n.doc"]
  expect tab.texts(css("tr:has([aria-label='Show Scratch/m.doc']) .history > *"))
    == ["moved from Board"]
  tab.click("Always set aside Scratch")
  expect slipped_names(tab) == ["z.doc", "m.doc", "c.doc", "n.doc"]
  expect set_aside(tab) == "2 files, 96 B"
}
