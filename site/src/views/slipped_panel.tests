import test_tabs { BrowserTab, becomes_true, css, role }
import ../page_helpers {
  click_row, figure, groups, in_share, move_on, office, open_example, open_groups, open_with,
  paste_later, paste_replacement, replace_listing, tick, tick_state, waiting, written_rules,
}
import ../stories/slipping

with test_tabs

// The notes have moved, the fair's photo is deleted, and four files are new.
const a_month_on = """
  1000000000 2027-02-28 Cases/clients.db
  200000000 2026-06-01 Cases/2026/Deep/interview.mp4
  1000 2027-02-27 Cases/2027/letter.docx
  2000 2027-02-27 Cases/2027/call.MP4
  600000000 2027-01-25 Money/ledger.xlsx
  3000 2027-02-27 Money/budget.xlsx
  4000000000 2025-01-01 Photos/fair.MP4
  30000000 2027-02-10 Photos/notes.docx
  4000 2027-02-27 Volunteers/rota.xlsx
  """

fn planned() -> BrowserTab {
  tab = open_with(office)
  tick(tab, "All files")
  tick(tab, "Photos")
  click_row(tab, "Money")
  tab.click("Tick only today's files")
  click_row(tab, "Cases")
  tab.click("Vital folder")
  tab.click(role(:tab, "Types"))
  tab.click("Exclude .mp4")
  tab
}

fn slipped_names(tab: BrowserTab) -> List<Text> {
  open_groups(tab)
  tab.texts(css(".omitted-files .file"))
}

test "a later listing reveals each new or moved file that slipped, with its rule" {
  tab = planned()
  move_on(tab, a_month_on)
  expect tab.is_visible("3 files slipped since Feb 20, 2027")
  expect tab.texts(css(".changes"))
    == ["4 new, 1 moved and 1 deleted. Your ticks cover 2 of the 5 new or moved."]
  expect figure(tab, "slipped") == ["3 files slipped", "30 MB that's new or moved isn't backed up"]
  expect slipped_names(tab) == ["notes.docx", "call.MP4", "budget.xlsx"]
  expect tab.texts(css(".history > *"))
    == ["was vital", "moved from Cases/2026, and out of the backup", "vital", "new", "new"]
  expect tab.texts(css(".why-out > *")) == [
    "Rule 5",
    "Photos is unticked",
    "Rule 2",
    ".mp4 files are excluded",
    "Rule 4",
    "Money is unticked",
  ]
  expect written_rules(tab) == [
    "+ */",
    "- *.[mM][pP]4",
    "+ /Money/ledger.xlsx",
    "- /Money/**",
    "- /Photos/**",
    "+ /**",
    "- *",
  ]
  expect tick_state(tab, "Volunteers") == "true" and figure(tab, "vital")[0] == "2 files left out"
}

test "a slip goes once it's covered, and the comparison outlasts a reload" {
  tab = planned()
  move_on(tab, a_month_on)
  expect tab.texts(css(".tree .arrival")) == ["new"]
  tick(tab, "Money")
  open_groups(tab)
  tab.click("Tick Cases/2027/call.MP4")
  tab.reload()
  tab.click(role(:tab, "Slipped"))
  expect slipped_names(tab) == ["notes.docx"]
}

test "pasting the same listing twice doesn't wipe out the comparison" {
  tab = planned()
  move_on(tab, a_month_on)
  paste_later(tab, a_month_on)
  expect tab.is_visible("This is the listing that you already have.")
    and tab.is_disabled("See what slipped")
  tab.press("escape")
  expect slipped_names(tab).size == 3
}

test "a listing from the wrong folder is doubted, and can be undone or replaced" {
  tab = planned()
  paste_later(tab, "5 2027-02-28 Elsewhere/a.txt")
  expect tab.has_text(css(".doubt"), "None of these files was listed before.")
  tab.click("See what slipped")
  expect figure(tab, "vital") == ["1 not found", "Cases may have moved"]
  tab.click("Undo")
  expect tab.is_visible("6 files as of Feb 20, 2027")
    and tab.is_visible("What slipped past the rules")
  tab.click("Redo")

  paste_replacement(tab, "Feb 28, 2027", a_month_on)
  expect tab.count(css(".doubt")) == 0
  tab.click("Replace it")
  expect slipped_names(tab) == ["notes.docx", "call.MP4", "budget.xlsx"]
}

test "an older listing is doubted" {
  tab = planned()
  paste_later(tab, "5 2026-01-01 Cases/clients.db")
  expect tab.has_text(css(".doubt"), "from Jan 1, 2026, so it may be an older listing")
}

test "the example skips ahead once" {
  tab = open_example()
  tab.click("Skip ahead to January")
  expect figure(tab, "slipped")[0] == "8 files slipped"
  tab.click(role(:tab, "Next month"))
  expect not tab.is_visible("Skip ahead to January")
}

test "a vital folder that has gone is mentioned beside one that has lost a file" {
  tab = planned()
  click_row(tab, "Photos")
  tab.click("Vital folder")
  move_on(tab, "4000000000 2027-02-25 Photos/fair.MP4")
  expect figure(tab, "vital") == ["1 file left out", "In Photos, and Cases may have moved"]
  expect tab.is_visible("Nothing slipped since Feb 20, 2027")
}

test "absolute paths line up when only one folder is left, and a rename is told as one" {
  tab = open_with("5 2027-01-01 /srv/share/A/old.txt\n6 2027-01-01 /srv/share/B/b.txt")
  move_on(tab, "5 2027-01-01 /srv/share/A/new.txt")
  open_groups(tab)
  expect tab.is_visible("in A") and tab.texts(css(".origin")) == ["renamed from A/old.txt"]
  tab.click(role(:tab, "Rules"))
  expect tab.has_text(css(".command"), "'/srv/share/' DESTINATION/")
}

test "a file that was ticked by name is known to have moved out of the backup" {
  tab = open_with("5 2027-01-01 A/ticked\n6 2027-01-01 A/also moved")
  click_row(tab, "A")
  tick(tab, "A/ticked")
  move_on(tab, "5 2027-01-01 B/ticked\n6 2027-01-01 B/also moved")
  expect slipped_names(tab) == ["ticked", "also moved"]
  expect tab.texts(css(".origin")) == ["moved from A, and out of the backup", "moved from A"]
}

test "a file that's moved over an older one of its name has slipped" {
  tab = open_with("5 2027-01-01 Money/ledger\n1 2027-01-01 Money/k\n3 2025-01-01 Scratch/ledger")
  tick(tab, "Money")
  tab.click("Vital folder")
  move_on(tab, "1 2027-01-01 Money/k\n5 2027-01-01 Scratch/ledger")
  expect slipped_names(tab) == ["ledger"]
  expect tab.texts(css(".history > *")) == ["was vital", "moved from Money, and out of the backup"]
  expect tab.texts(css(".changes"))
    == ["0 new, 1 moved and 1 deleted. Your ticks cover 0 of the 1 new or moved."]
  click_row(tab, "Scratch")
  expect tab.texts(css(".tree .arrival")) == ["moved"]
}

// Everything is in Office, so that's taken for the top.
const one_folder = "5 2027-01-01 D:/Share/Office/Cases/a\n6 2027-01-01 D:/Share/Office/Money/b"

test "a new file above the folder that held all the others slips, and moves no ticks" {
  tab = open_with(one_folder)
  tick(tab, "Cases")
  tab.click("Vital folder")
  paste_later(tab, "{one_folder}\n7 2027-01-02 D:/Share/new")
  expect not tab.has_text(css("dialog"), "None of these files was listed before.")
  tab.click("See what slipped")
  expect slipped_names(tab) == ["new"]
  expect figure(tab, "vital") == ["Nothing left out", "In Cases"]
  expect written_rules(tab) == ["+ */", "+ /Office/Cases/**", "- *"]
}

test "a listing can be corrected by taking out a line that wasn't a file's" {
  tab = open_with("receiving file list\n{office}")
  paste_replacement(tab, "Feb 20, 2027", office)
  expect not tab.is_disabled("Replace it")
  tab.click("Replace it")
  expect not tab.is_visible("1 line passed over")
}

test "a correction is refused only if it would change nothing" {
  first = "1 2027-01-01 /mirror/a\n1 2027-01-01 /mirror/b"
  corrected = each(
    first,
    first.replace("/mirror/", "/share/"),
    first.replace("/b", "/c"),
    first.replace_first("1 ", "2 "),
    "{first}\nunread",
  )

  tab = open_with(first)
  paste_replacement(tab, "Jan 1, 2027", corrected)
  expect tab.is_disabled("Replace it") == (corrected == first)
}

fn with_files(names: [Str]) -> Text { in_share(names.map(it => "100 2026-11-02 {it}").join("\n")) }

test "correcting a listing that started too high keeps every tick, exception and vital folder" {
  kept = ["Finance/a.xlsx", "Casework/one.mp4", "Casework/two.mp4", "Photos/p.jpg", "Photos/q.jpg"]
  six = with_files(kept[..] + ["Photos/r.jpg"])
  tab = open_with(six)
  for folder in ["Finance", "Casework"] {
    tick(tab, folder)
    click_row(tab, folder)
    tab.click("Vital folder")
  }

  click_row(tab, "Photos")
  tab.click(role(:tab, "Types"))
  tab.click("Exclude .mp4")
  for path in kept[1..] { tick(tab, path) }
  rules = written_rules(tab)
  expect rules == [
    "+ */",
    "+ /Casework/one.mp4",
    "+ /Casework/two.mp4",
    "- *.[mM][pP]4",
    "+ /Photos/p.jpg",
    "+ /Photos/q.jpg",
    "+ /Casework/**",
    "+ /Finance/**",
    "- *",
  ]

  move_on(tab, "{six}\n5 2026-12-01 /srv/note.txt")
  replace_listing(tab, "Dec 1, 2026", six)
  expect figure(tab, "vital") == ["Nothing left out", "In Casework, Finance"]
  expect figure(tab, "rules") == ["500 B", "5 of 6 files, leaving out 100 B"]
  expect written_rules(tab) == rules
}

test "a correction keeps what was chosen beside the old top, inside the right folder" {
  right = with_files(["Office/a.xlsx", "Casework/b.docx"])
  tab = open_with(with_files(["Office/a.xlsx"]))
  tick(tab, "All files")
  move_on(tab, "{right}\n5 2026-12-01 /srv/note.txt")
  click_row(tab, "share")
  tick(tab, "share/Casework")
  click_row(tab, "Casework")
  tab.click("Vital folder")
  replace_listing(tab, "Dec 1, 2026", right)
  expect written_rules(tab) == ["+ */", "+ /Casework/**", "+ /Office/**", "- *"]
  expect figure(tab, "vital") == ["Nothing left out", "In Casework"]
}

test "slips wait through a later listing, each with its own date" {
  tab = slipping.in_november()
  expect waiting(tab) == "Since Oct 1, 2026, 4 files slipped, 71 B"
  move_on(tab, slipping.december)
  tab.reload()
  tab.click(role(:tab, "Slipped"))
  expect waiting(tab) == "Since Oct 1, 2026, 6 files slipped, 128 B"
  expect tab.is_visible("6 files slipped since Oct 1, 2026")
  expect tab.texts(css(".changes")) == [
    "2 new, 0 moved and 0 deleted. Your ticks cover 0 of the 2 new or moved. That's since Nov 2, 2026.",
  ]
  expect groups(tab) == ["HR: 2 files, 30 B", "Scratch: 2 files, 85 B", ".tmp: 2 files, 13 B"]
  expect slipped_names(tab) == ["rota.docx", "pay.xlsx", "u.txt", "t.txt", "y.tmp", "z.tmp"]
  expect tab.texts(css(".since"))
      .map(it => "{it.trim_prefix("slipped since ").trim_suffix(", 2026")}")
    == ["Oct 1", "Oct 1", "Nov 2", "Oct 1", "Oct 1", "Nov 2"]
}

test "a group is one line, and a folder's says what ticking it would add" {
  tab = slipping.in_november()
  expect groups(tab) == ["HR: 2 files, 30 B", "Scratch: 1 file, 35 B", ".tmp: 1 file, 6 B"]
  expect tab.count(css(".omitted-files")) == 0
  expect tab.texts(css(".cost")) == ["Adds 30 B", "Adds 335 B"]
  expect figure(tab, "rules")[0] == "341 B"
  tab.click("Tick the folder Scratch")
  expect figure(tab, "rules")[0] == "676 B"
  expect groups(tab) == ["HR: 2 files, 30 B", ".tmp: 1 file, 6 B"]
}

test "groups follow today's ticks, and a slip that was ticked at a paste is an ordinary file" {
  tab = slipping.planned_in(slipping.october)
  tab.click("Tick only today's files")
  move_on(tab, "{slipping.november}\n9 2026-11-02 top.txt")
  open_groups(tab)
  tab.click("Tick HR/pay.xlsx")
  expect groups(tab) == [
    "All files: 1 file, 9 B",
    "Casework: 1 file, 40 B",
    "HR/Staff: 1 file, 20 B",
    "Scratch: 1 file, 35 B",
    ".tmp: 1 file, 6 B",
  ]
  move_on(tab, slipping.december)
  click_row(tab, "HR")
  tick(tab, "HR/pay.xlsx")
  expect waiting(tab) == "Since Oct 1, 2026, 6 files slipped, 158 B"
  expect groups(tab)[1] == "HR: 1 file, 20 B"
  expect slipped_names(tab) == ["d.docx", "rota.docx", "u.txt", "t.txt", "y.tmp", "z.tmp"]
}

test "every group in a long list can be reached, and search finds a slip in any of them" {
  tab = open_with("1 2026-10-01 k")
  move_on(tab, List.filled_by(30, n => "2 2026-11-01 F{n}/note{n}x").join("\n"))
  expect groups(tab).size == 25
  tab.type("Search every slip", "note29x")
  expect becomes_true(2s, () => tab.texts(css(".omitted-files .file")) == ["note29x"])
  tab.type("Search every slip", "")
  expect becomes_true(2s, () => groups(tab).size == 25)
  tab.click("and 5 more")
  expect groups(tab)[29] == "F29: 1 file, 2 B"
}
