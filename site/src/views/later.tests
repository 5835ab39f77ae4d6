import test_tabs { BrowserTab, css, open_tab, role }
import ../page_helpers {
  backup, click_row, figure, in_share, move_on, office, open_with, paste_later, paste_replacement,
  replace_listing, slipped_names, start_of, tick, tick_state, waiting, written_rules,
}
import ../stories/office_month
import ../stories/videos

with test_tabs

test "pasting the same listing twice doesn't wipe out the comparison" {
  tab = office_month.planned()
  move_on(tab, office_month.later)
  paste_later(tab, office_month.later)
  expect tab.is_visible("This is the listing that you already have.")
    and tab.is_disabled("See what slipped")
  tab.press("escape")
  expect slipped_names(tab).size == 3
}

test "a listing from the wrong folder is doubted, and can be undone or replaced" {
  tab = office_month.planned()
  paste_later(tab, "5 2027-02-28 Elsewhere/a.txt")
  expect tab.has_text(css(".doubt"), "None of these files was listed before.")
  tab.click("See what slipped")
  expect figure(tab, "vital") == ["1 not found", "Cases may have moved"]
  tab.click("Undo")
  expect tab.is_visible("6 files as of Feb 20, 2027")
    and tab.is_visible("What slipped past the rules")
  tab.click("Redo")

  paste_replacement(tab, "Feb 28, 2027", office_month.later)
  expect tab.count(css(".doubt")) == 0
  tab.click("Replace it")
  expect slipped_names(tab) == ["notes.docx", "call.MP4", "budget.xlsx"]
}

test "an older listing is doubted" {
  tab = office_month.planned()
  paste_later(tab, "5 2026-01-01 Cases/clients.db")
  expect tab.has_text(css(".doubt"), "from Jan 1, 2026, so it may be an older listing")
}

test "whatever folder the rules start from is named, and so is any change to it" {
  (before, after) = each(
    ("/srv/share/Office/", "/srv/share/Admin/"),
    ("D:/Share/Office/", "D:/Share/"),
    ("//server/share/", "Z:/"),
  )

  tab = open_with("1 2027-01-01 {before}a\n1 2027-01-01 {before}b")
  tab.click(role(:tab, "Rules"))
  expect tab.texts(css(".source code")) == [before]
  paste_later(tab, "1 2027-01-02 {before}a\n1 2027-01-01 {before}b")
  expect tab.count(css(".doubt")) == 0
  tab.type("Listing", "1 2027-01-01 {after}a\n1 2027-01-02 {after}c")
  expect tab.texts(css(".doubt code")) == [after, before]
  tab.click("See what slipped")
  tab.click(role(:tab, "Rules"))
  expect tab.texts(css(".source code")) == [after]
}

// Everything is in Office, so that's taken for the start.
const one_folder = "5 2027-01-01 D:/Share/Office/Cases/a\n6 2027-01-01 D:/Share/Office/Money/b"

test "a new file above the folder that held all the others slips, and moves no ticks" {
  tab = open_with(one_folder)
  tick(tab, "Cases")
  tab.click("Vital folder")
  paste_later(tab, "{one_folder}\n7 2027-01-02 D:/Share/new")
  expect not tab.has_text(css("dialog"), "None of these files was listed before.")
  tab.click("See what slipped")
  expect slipped_names(tab) == ["new"]
  expect figure(tab, "vital") == ["Nothing left out", "In Cases"]
  expect written_rules(tab) == ["+ */", "+ /Office/Cases/**", "- *"]
}

test "a listing can be corrected by taking out a line that wasn't a file's" {
  tab = open_with("receiving file list\n{office}")
  paste_replacement(tab, "Feb 20, 2027", office)
  expect not tab.is_disabled("Replace it")
  tab.click("Replace it")
  expect not tab.is_visible("1 line passed over")
}

test "a correction is refused only if it would change nothing" {
  first = "1 2027-01-01 /mirror/a\n1 2027-01-01 /mirror/b"
  corrected = each(
    first,
    first.replace("/mirror/", "/share/"),
    first.replace("/b", "/c"),
    first.replace_first("1 ", "2 "),
    "{first}\nunread",
  )

  tab = open_with(first)
  paste_replacement(tab, "Jan 1, 2027", corrected)
  expect tab.is_disabled("Replace it") == (corrected == first)
}

fn with_files(names: [Str]) -> Text { in_share(names.map(it => "100 2026-11-02 {it}").join("\n")) }

test "correcting a listing that started too high loses no tick, exception or vital folder" {
  ticked = [
    "Finance/a.xlsx", "Casework/one.mp4", "Casework/two.mp4", "Photos/p.jpg", "Photos/q.jpg",
  ]
  six = with_files(ticked[..] + ["Photos/r.jpg"])
  tab = open_with(six)
  for folder in ["Finance", "Casework"] {
    tick(tab, folder)
    click_row(tab, folder)
    tab.click("Vital folder")
  }

  click_row(tab, "Photos")
  tab.click(role(:tab, "Types"))
  tab.click("Exclude .mp4")
  for path in ticked[1..] { tick(tab, path) }
  rules = written_rules(tab)
  expect rules == [
    "+ */",
    "+ /Casework/one.mp4",
    "+ /Casework/two.mp4",
    "- *.[mM][pP]4",
    "+ /Photos/p.jpg",
    "+ /Photos/q.jpg",
    "+ /Casework/**",
    "+ /Finance/**",
    "- *",
  ]

  move_on(tab, "{six}\n5 2026-12-01 /srv/note.txt")
  replace_listing(tab, "Dec 1, 2026", six)
  expect figure(tab, "vital") == ["Nothing left out", "In Casework, Finance"]
  expect figure(tab, "rules") == ["500 B", "5 of 6 files, leaving out 100 B"]
  expect written_rules(tab) == rules
}

test "what was chosen beside the old start, inside the right folder, outlasts a correction" {
  right = with_files(["Office/a.xlsx", "Casework/b.docx"])
  tab = open_with(with_files(["Office/a.xlsx"]))
  tick(tab, "All files")
  move_on(tab, "{right}\n5 2026-12-01 /srv/note.txt")
  click_row(tab, "share")
  tick(tab, "share/Casework")
  click_row(tab, "Casework")
  tab.click("Vital folder")
  replace_listing(tab, "Dec 1, 2026", right)
  expect written_rules(tab) == ["+ */", "+ /Casework/**", "+ /Office/**", "- *"]
  expect figure(tab, "vital") == ["Nothing left out", "In Casework"]
}

fn on_drive_d() -> Text {
  in_share(videos.october).replace("/srv/share/", "D:/Share/").replace("/", `\`)
}

const scan = `20 2026-11-02 E:\Scans\a.pdf`
const on_another_drive = "isn't on this listing's drive or server, so it needs a plan of its own"

test "a later listing's line on a second drive is passed over, and moves no tick" {
  tab = open_with(on_drive_d())
  for place in ["All files", "Events"] { tick(tab, place) }
  rules = written_rules(tab)
  paste_later(tab, "{scan}\n{on_drive_d()}")
  expect tab.texts(css(".skipped li")) == ["Line 1 {on_another_drive}: {scan}"]
  tab.click("See what slipped")
  expect backup(tab) == "875 B in 5" and tick_state(tab, "Events") == "false"
  expect tab.is_visible("1 line passed over")
  expect start_of(tab) == ["D:/Share/"] and written_rules(tab) == rules
  paste_later(tab, "{scan}\n{on_drive_d()}")
  expect tab.is_visible("This is the listing that you already have.")
}

test "with no listing before it, a listing is on its first file's drive" {
  tab = open_tab("/")
  tab.paste("Listing", "{on_drive_d()}\n{scan}")
  expect tab.texts(css(".skipped li")) == ["Line 8 {on_another_drive}: {scan}"]
  tab.click("Show the folders")
  expect start_of(tab) == ["D:/Share/"]
}

fn too_high() -> Text {
  "{in_share(videos.october)}\n900000000000 2026-10-01 /srv/vm/disk.img"
}

test "replacing a first listing that started too high moves the start down, with its choices" {
  tab = open_with(too_high())
  tick(tab, "vm")
  click_row(tab, "share")
  tick(tab, "share/Casework")
  tab.click("Vital folder")
  paste_replacement(tab, "Oct 1, 2026", in_share(videos.october))
  expect tab.count(css(".doubt")) == 1 and tab.texts(css(".doubt code")) == ["/srv/share/", "/srv/"]
  tab.click("Replace it")
  expect start_of(tab) == ["/srv/share/"]
  expect tab.has_text(css(".command"), "'/srv/share/' DESTINATION/")
  expect written_rules(tab) == ["+ */", "+ /Casework/**", "- *"]
  expect backup(tab) == "805 B in 4" and figure(tab, "vital") == ["Nothing left out", "In Casework"]
  tab.click("Undo")
  expect start_of(tab) == ["/srv/"] and tick_state(tab, "vm") == "true"
}

test "a right first listing that's replaced and then put back has the start and rules that it had" {
  tab = open_with(in_share(videos.october))
  tick(tab, "Casework")
  rules = written_rules(tab)
  replace_listing(tab, "Oct 1, 2026", too_high())
  expect start_of(tab) == ["/srv/"]
  replace_listing(tab, "Oct 1, 2026", in_share(videos.october))
  expect start_of(tab) == ["/srv/share/"] and written_rules(tab) == rules
}

// Picks a folder, and says whether it's ticked and whether it's vital.
fn standing(tab: BrowserTab, folder: Str) -> (Bool, Bool) {
  click_row(tab, folder)
  (tick_state(tab, folder) == "true", tab.is_checked("Vital folder"))
}

test "choices outside a first listing's replacement don't come back with it, but do with Undo" {
  whole = in_share(videos.october)
  tab = open_with(whole)
  for folder in ["Casework", "Events"] {
    tick(tab, folder)
    tab.click("Vital folder")
  }

  replace_listing(tab, "Oct 1, 2026", whole.lines()[..4].join("\n"))
  expect start_of(tab) == ["/srv/share/Casework/"] and backup(tab) == "805 B in 4"
  expect standing(tab, "All files") == (true, true)
  click_row(tab, "All files")
  replace_listing(tab, "Oct 1, 2026", whole)
  expect start_of(tab) == ["/srv/share/"]
  expect standing(tab, "Casework") == (true, true) and standing(tab, "Events") == (false, false)
  for _ in 0..2 { tab.click("Undo") }
  expect standing(tab, "Casework") == (true, true) and standing(tab, "Events") == (true, true)
  expect backup(tab) == "1.75 kB in 6"
}

fn expect_only_the_note_to_wait(tab: BrowserTab) {
  expect waiting(tab) == "Since Oct 1, 2026, 1 file slipped, 9 B"
  expect slipped_names(tab) == ["note.txt"]
  expect written_rules(tab) == ["+ */", "+ /Casework/**", "- *"]
}

test "ticks and slips outlast a listing with relative paths between two with absolute ones" {
  november = "{videos.october}\n9 2026-11-02 note.txt"
  tab = open_with(in_share(videos.october))
  tick(tab, "Casework")
  move_on(tab, november)
  expect_only_the_note_to_wait(tab)
  expect tab.has_text(css(".source"), "the folder in which the listing was made")
  expect tab.has_text(css(".command"), "SOURCE/")
  move_on(tab, in_share("{november}\n20 2026-12-01 Casework/d.docx"))
  expect_only_the_note_to_wait(tab)
  expect start_of(tab) == ["/srv/share/"] and backup(tab) == "825 B in 5"
}
