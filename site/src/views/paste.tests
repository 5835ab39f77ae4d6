import test_tabs { BrowserTab, css, open_tab, role }
import ../page_helpers { backup, click_row, figure, office, open_with, row_names, tick }

with test_tabs

test "a pasted listing is summed up, and then drawn as a tree" {
  tab = open_tab("/")
  expect tab.is_disabled("Show the folders")
  tab.paste("Listing", office)
  expect tab.texts(css(".preview")) == ["Found 6 files, 5.88 GB in all."]
  tab.click("Show the folders")
  expect row_names(tab) == ["All files", "Cases", "Money", "Photos"]
  expect tab.texts(css(".weight")) == ["5.88 GB", "1.23 GB", "600 MB", "4.05 GB"]
}

test "lines that can't be read are named, and alone they can't be used" {
  tab = open_tab("/")
  tab.paste("Listing", "\n12 31/01/2027 a.txt")
  expect tab.texts(css(".preview")) == ["No files were found in this."]
  expect tab.texts(css(".skipped li"))
    == ["Line 2 needs a size, a date such as 2027-01-31, and a path: 12 31/01/2027 a.txt"]
  expect tab.is_disabled("Show the folders")
}

test "a line that was passed over isn't forgotten once the tree is drawn" {
  tab = open_with("{office}\nfind: './Private': Permission denied")
  expect tab.is_visible("1 line passed over")
}

test "a folder that couldn't be listed raises a doubt, even on the first line" {
  tab = open_with("find: './Class sizes': Permission denied\n{office}")
  expect tab.is_visible("1 line passed over")
}

test "a listing can be dropped as a file, if it's text" {
  tab = open_tab("/")
  tab.add_file("photo.jpg", "image/jpeg", [0xff, 0xd8, 0xff])
  tab.drop_files(css(".drop"), ["photo.jpg"])
  expect tab.is_visible("That file isn't UTF-8 text. Open it, and paste what's in it.")
  windows = "\u{feff}#TYPE Selected.System.IO.FileInfo\r\n\"FullName\",\"Length\",\"Date\"\r\n"
    + `"D:\Share\a.txt","5","2027-01-02T10:00:00"`
  tab.add_file("listing.txt", "text/plain", windows.bytes)
  tab.drop_files(css(".drop"), ["listing.txt"])
  expect tab.texts(css(".preview")) == ["Found 1 file, 5 B in all, in D:/Share/."]
  expect tab.count(css("p.danger")) == 0 and tab.count(css(".skipped")) == 0
}

test "a long listing is read without being shown" {
  tab = open_tab("/")
  tab.paste(
    "Listing",
    List.filled_by(3000, n => "1000 2027-01-01 {"Folder/".repeat(8)}{n}.txt").join("\n"),
  )
  expect tab.texts(css(".preview")) == ["Found 3,000 files, 3 MB in all."]
  tab.click("Clear it")
  expect tab.value("Listing") == "" and tab.is_disabled("Show the folders")
}

test "the fifth line that's passed over can be seen" {
  tab = open_tab("/")
  tab.paste("Listing", "{"link\n".repeat(4)}find: './Cases': Permission denied\n{office}")
  tab.click("and 1 more")
  expect tab.texts(css(".skipped code")).last() == "find: './Cases': Permission denied"
}

test "every line that's passed over can be reached, without using the listing" {
  count = each(1, 4, 5, 9, 40)
  tab = open_tab("/")
  tab.paste("Listing", "{"link\n".repeat(count)}{office}")
  while tab.count(css(".skipped button")) > 0 { tab.click(css(".skipped button")) }
  expect tab.texts(css(".skipped li")).map(it => "{it.cut_text(" needs").0}")
    == List.filled_by(count, at => "Line {at + 1}")
}

fn long_listing(folder: Str) -> Text {
  List.filled_by(3000, n => "1000 2027-01-01 {"{folder}/".repeat(8)}{n}.txt\n").join("")
}

test "a long listing that's pasted after a short one is added to it" {
  tab = open_tab("/")
  tab.paste("Listing", "1000 2027-01-01 Cases/a.txt\n")
  tab.paste("Listing", long_listing("Photos"))
  expect tab.texts(css(".preview")) == ["Found 3,001 files, 3 MB in all."]
}

test "a paste replaces just what's selected, however long it is" {
  (keys, left) = each(("ctrl+end", 1), ("ctrl+home", 1), ("ctrl+a", 0))
  (pasted, count) = each(("1000 2027-01-01 b.txt\n", 1), (long_listing("Photos"), 3000))
  tab = open_tab("/")
  tab.paste("Listing", "1000 2027-01-01 Café/a.txt\n")
  tab.press(keys)
  tab.paste("Listing", pasted)
  expect tab.has_text(css(".preview"), "Found {words.files(left + count)},")
  expect tab.count(css(".skipped")) == 0
}

test "a line whose AM or PM may be part of the path is passed over, with a way to settle it" {
  lines = ["100 2026-11-01 9:30 AM Finance/a.xlsx", "100 2026-11-01 12:05pm Finance/b.xlsx"]
  tab = open_tab("/")
  tab.paste("Listing", "{lines.join("\n")}\n7 2026-11-01 9:30 Finance/k")
  expect tab.texts(css(".preview")) == ["Found 1 file, 7 B in all."]
  why = "has an AM or PM that could be part of the time or of the path (tabs or commas between the columns would settle it)"
  expect tab.texts(css(".skipped li")) == ["Line 1 {why}: {lines[0]}", "Line 2 {why}: {lines[1]}"]
  tab.click("Show the folders")
  click_row(tab, "Finance")
  expect row_names(tab) == ["All files", "Finance", "k"]
}

test "a line whose name could be its size is passed over, until another shows the order" {
  tab = open_tab("/")
  tab.paste("Listing", "2024,2026-11-01,500")
  expect tab.texts(css(".preview")) == ["No files were found in this."]
  expect tab.texts(css(".skipped li")) == [
    "Line 1 could be read as two different files, and the other lines don't settle which column is the path: 2024,2026-11-01,500",
  ]

  tab.type("Listing", "Path,Date,Size\n2024,2026-11-01,500\nFinance/a.xlsx,2026-11-01,100")
  expect tab.texts(css(".preview")) == ["Found 2 files, 600 B in all."]
  tab.click("Show the folders")
  expect row_names(tab) == ["All files", "Finance", "2024"]
  expect tab.texts(css(".weight")) == ["600 B", "100 B", "500 B"]
}

fn pasted_lines(lines: [Str]) -> BrowserTab {
  tab = open_tab("/")
  tab.paste("Listing", lines.join("\n"))
  tab
}

test "a name that a spreadsheet put in quotes is its real file's, and raises the vital warning" {
  tab = pasted_lines([
    "Casework/notes.docx\t100\t2026-10-01",
    "\"Casework/Smith, J.mp4\"\t400\t2026-10-01",
    `"Events/The ""Hope"" gala.doc"` + "\t\"1,900\"\t2026-10-01",
  ])

  expect tab.count(css(".skipped")) == 0
  tab.click("Show the folders")
  expect row_names(tab) == ["All files", "Casework", "Events"]
  click_row(tab, "Events")
  expect row_names(tab).last() == `The "Hope" gala.doc`
  tick(tab, "All files")
  tab.click(role(:tab, "Types"))
  tab.click("Exclude .mp4")
  click_row(tab, "Casework")
  tab.click("Vital folder")
  expect backup(tab) == "2 kB in 2" and figure(tab, "vital") == ["1 file left out", "In Casework"]
}

test "any other path in quotes is passed over, and quotes elsewhere are part of a name" {
  lines = [
    `400 2026-10-01 './Casework/a.mp4'`,
    `9 2026-10-01 "./Casework/Jo's.doc"`,
    `7 2026-10-01 "Hope" fund/a.doc`,
    "3\t2026-10-01\t./\"Hope\"",
  ]

  tab = pasted_lines(lines)
  why = "has its path in quotes, which may or may not be part of the name (take them off, or put ./ before them if they are)"
  expect tab.texts(css(".skipped li")) == ["Line 1 {why}: {lines[0]}", "Line 2 {why}: {lines[1]}"]
  expect tab.texts(css(".preview")) == ["Found 2 files, 10 B in all."]
  tab.click("Show the folders")
  click_row(tab, `"Hope" fund`)
  expect row_names(tab) == ["All files", `"Hope" fund`, "a.doc", `"Hope"`]
}

test "a garbled name is passed over, so the page isn't sure that nothing vital is left out" {
  garbled = "./Casework/Ren\u{fffd}e.mp4"
  tab = pasted_lines([
    "2\t2026-10-01\t./Casework/notes.docx",
    "4\t2026-10-01\t{garbled}",
    "8\t2026-10-01\t./Casework/Zoé.mp4",
  ])

  why = "has a garbled name, which needs changing on the disk before a rule can match it"
  expect tab.texts(css(".skipped li")) == ["Line 2 {why}: 4 2026-10-01 {garbled}"]
  tab.click("Show the folders")
  tick(tab, "All files")
  click_row(tab, "Casework")
  tab.click("Vital folder")
  expect backup(tab) == "10 B in 2"
  expect figure(tab, "vital") == ["Not sure", "1 line of the listing was passed over"]
}

test "a line with several faults is reported for just one" {
  tab = pasted_lines([
    `1 2026-10-01 D:\Share\a.doc`,
    "2 2026-10-01 E:\\Ren\u{fffd}e.doc",
    `4 2026-10-01 E:\Scans\..\b.doc`,
    `8 2026-10-01 9:30 AM 'E:\c.doc'`,
    `16 2026-10-01 'E:\c.doc'`,
    `32 2026-10-01 d:\Share\a.doc`,
    `64 2026-10-01 Share\b.doc`,
    `128 2026-10-01 d:\Share\b.doc`,
  ])

  expect tab.texts(css(".preview")) == ["Found 2 files, 129 B in all, in D:/Share/."]
  tab.click("and 2 more")
  reasons = [
    "Line 2 has a garbled name",
    "Line 3 has a path that a rule can't name",
    "Line 4 has an AM or PM",
    "Line 5 has its path in quotes",
    "Line 6 repeats an earlier path",
    "Line 7 isn't on this listing's drive",
  ]

  reported = tab.texts(css(".skipped li"))
  expect reported.size == reasons.size
  for at, reason in reasons { expect reported[at].starts_with(reason) }
}
