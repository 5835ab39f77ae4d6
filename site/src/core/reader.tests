import ./helpers { day, listing_of }

test "relative paths stay whole, even when they all start in one folder" {
  found = listing_of(["10 2026-12-01 ./Docs/a.txt", "", "20 2026-12-03 Docs//b.txt\r"])
  expect found.paths() == ["/Docs/a.txt", "/Docs/b.txt"]
  expect (found.start, found.bytes(), found.as_of) == ("", 30, day("2026-12-03"))
}

test "a listing from Windows loses its header and its drive" {
  found = listing_of([
    `"FullName","Length","Date"`,
    `"D:\Share\Cases\a.txt","1","2026-12-01"`,
    `"D:\Share\Cash\b.txt","2","2026-12-01"`,
  ])

  expect found.paths() == ["/Cases/a.txt", "/Cash/b.txt"]
  expect (found.start, found.skipped_lines) == ("D:/Share/", 0)
}

test "a path on a second drive is reported, and so is a relative one that may be" {
  other = each(`D:\a.txt`, `D:\Empty\`, `Scans\a.txt`)
  reading = read(`1 2026-12-01 C:\a.txt` + "\n2 2026-12-01 {other}", day("2027-01-09"))
  expect (reading.listing.start, reading.listing.paths()) == ("C:/", ["/a.txt"])
  expect reading.skipped.map(it => (it.number, it.problem)) == [(2, :drive)]
}

test "a line that gives no file doesn't choose the drive" {
  line = each(`1 2026-12-01 E:\Empty\`, `1 2026-12-01 E:\..\a`, `1 2026-12-01 'E:\a'`)
  found = listing_of([line, `2 2026-12-01 D:\a.txt`])
  expect (found.start, found.paths(), found.skipped_lines) == ("D:/", ["/a.txt"], 1)
}

test "after a listing with relative paths, it's the line with a drive that's reported" {
  text = `1 2026-12-01 E:\a.txt` + "\n2 2026-12-01 Cases/a.txt\n3 2026-12-01 ./C:/a.txt"
  reading = read(text, day("2027-01-09"), old_start: "")
  expect reading.listing.paths() == ["/Cases/a.txt", "/C:/a.txt"]
  expect reading.skipped.map(it => (it.number, it.problem)) == [(1, :drive)]
}

test "a server isn't taken to be beneath the top of a Linux disk" {
  later = read("1 2026-12-01 //office/share/a.txt", day("2027-01-09"), old_start: "/").listing
  expect (later.start, later.paths()) == ("//office/share/", ["/a.txt"])
}

test "a later listing has the old start when only one folder is left" {
  later = read("1 2026-12-01 /srv/share/Cases/a.txt", day("2027-01-09"), old_start: "/srv/share/")
  expect later.listing.paths() == ["/Cases/a.txt"]
}

test "an old start that's a file's path, from a damaged copy, is ignored" {
  later = read("1 2026-12-01 /srv/a.txt", day("2027-01-09"), old_start: "/srv/a.txt")
  expect later.listing.paths() == ["/a.txt"]
}

test "whatever the old start was, the start and a path make up the file's whole name" {
  whole = "/srv/share/a.txt"
  old_start = whole[..each(0..=whole.size)]
  found = read("1 2026-12-01 {whole}", day("2027-01-09"), old_start: old_start).listing
  expect found.paths().map(path => "{found.start.trim_suffix("/")}{path}") == [whole]
}

test "folders aren't taken for files" {
  found = listing_of([
    "drwxr-xr-x  4,096 2026/12/01 09:00:00 Empty",
    "4096 2026-12-01 .",
    "4096 2026-12-01 ./Docs",
    "4096 2026-12-01 ./Other/",
    "1 2026-12-01 ./Docs/a\\b.txt",
  ])

  expect (found.paths(), found.skipped_lines) == (["/Docs/a\\b.txt"], 0)
}

test "every line that's passed over is reported" {
  text = """
    1 2026-12-01 a.txt
    find: './Private': Permission denied
    2 2026-12-02 ./a.txt
    1 2026-12-01 ../b.txt
    1000TB 2026-12-01 c.txt
    """
  reading = read(text, day("2027-01-09"))
  expect reading.skipped.map(it => (it.number, it.problem))
    == [(2, :shape), (3, :repeat), (4, :path), (5, :size)]
  expect (reading.listing.bytes(), reading.listing.skipped_lines) == (1, 4)
}

test "a line that may stand for a file is reported, even where a header could be" {
  line = each(
    "find: './Class sizes': Permission denied",
    "stat: ./Length of service.xlsx: No such file or directory",
    "Class sizes.xlsx",
    "Class sizes,unknown,unknown",
    "Size,,",
    "Size/Date/Name",
    "#TYPE notes.txt,5,03/04/2026",
    "drwxr-xr-x notes.txt,5,03/04/2026",
  )

  reading = read("{line}\n1 2026-12-01 a.txt", day("2027-01-09"))
  expect reading.skipped == [Skipped { number: 1, text: line, problem: :shape }]
}

test "a file isn't dropped for being named like a comment or like rsync's line for a folder" {
  name = each("#TYPE notes.txt", "drwxr-xr-x notes.txt", "Size")
  expect listing_of(["{name},5,2026-12-01"]).paths() == ["/{name}"]
}

test "column titles are passed over quietly, but only above the files" {
  titles = each(
    "Size Date Path",
    "File name\tLast modified\tSize (bytes)",
    "full_path;size_in_bytes;mtime",
    `"FullName","Length","LastWriteTime"`,
  )

  reading = read("{titles}\n1 2026-12-01 a.txt\n{titles}", day("2027-01-09"))
  expect reading.skipped.map(it => it.number) == [3]
}

type Name = Int where 0 <= it < 5
type Shape = tabs | spaces | csv | rsync
type Written = file(Name, u8, Shape) | folder(Name) | complaint(Name) | undated(Name) | blank

test "each line's file is listed or its line is reported, whichever tool wrote it" (
  written: List<Written>,
) {
  names = ["a.txt", "Class sizes", "#TYPE x", "drwxr-xr-x y", "Bytes, 2026/b.txt"]
  var text = "", sizes_by_path = Map<Text, Int>(), reported = List<Int>()
  for at, line in written {
    text.add(match line {
      :file(name, size, :tabs) => "{size}\t2026-12-01\t./{names[name]}\n"
      :file(name, size, :spaces) => "{size} 2026-12-01 {names[name]}\n"
      :file(name, size, :csv) => "\"{names[name]}\",{size},2026-12-01\r\n"
      :file(name, size, :rsync) => "-rw-r--r-- {size} 2026/12/01 09:00:00 {names[name]}\n"
      :folder(name) => "drwxr-xr-x 4,096 2026/12/01 09:00:00 {names[name]}\n"
      :complaint(name) => "find: './{names[name]}': Permission denied\n"
      :undated(name) => "{names[name]}\t5\t03/04/2026\n"
      :blank => " \n"
    })

    match line {
      :file(name, size, _) if not sizes_by_path.has("/{names[name]}") =>
        sizes_by_path["/{names[name]}"] = size
      :folder(_) | :blank => {}
      else => reported.push(at + 1)
    }
  }

  reading = read(text, day("2027-01-09"))
  expect Map.of(reading.listing.entries, it => (it.path, Int(it.size))) == sizes_by_path
  expect reading.skipped.map(it => it.number) == reported
}

test "a file is listed by the name that it has on disk" {
  (line, path) = each(
    ("-rw-r--r--  5 2026/12/01 09:00:00  Urgent/a.txt", "/ Urgent/a.txt"),
    (`-rw-r--r--  5 2026/12/01 09:00:00 Caf\#303\#251/a.txt`, "/Café/a.txt"),
    (`        5 2026-12-01 09:00:00.000000000 in\out.txt`, `/in\out.txt`),
    ("5 2026-12-01 09:00:00.000000000 +0000 ./Cases/a.txt", "/Cases/a.txt"),
  )

  expect listing_of([line]).paths() == [path]
}

// How rsync prints a name where it doesn't expect UTF-8, from "--8-bit-output" in its manual.
fn as_rsync_prints(name: Str) -> Text {
  escaped = name.replace(`\#101`, `\#134#101`).bytes
    .map(byte => if byte < 128 { "{Char(byte)}" } else { "\\#{byte / 64}{byte / 8 % 8}{byte % 8}" })

  escaped.join("")
}

test "each tool's line gives the very name that the tool was given" (spelling: [Piece; 3]) {
  pieces = [" ", `\`, `\#101`, "é", "a/", "10:30", "-2024", ","]
  name = "{spelling.map(at => pieces[at]).join("")}.txt"
  for line in [
    "1500\t2026-12-01\t./{name}",
    "-rw-r--r--          1,500 2026/12/01 09:00:00 {as_rsync_prints(name)}",
    "     1500 2026-12-01 09:00:00.000000000 {name}",
    "1500 2026-12-01 09:00:00.000000000 -0330 ./{name}",
  ] {
    expect listing_of([line]).paths() == ["/{name}"]
  }
}

test "a date in the future doesn't become the listing's own" {
  found = listing_of(["1 2027-01-05 a.txt", "1 2099-01-01 b.jpg"])
  expect found.as_of == day("2027-01-05") and found.entries.size == 2
}

type Piece = Int where 0 <= it < 8

test "however paths are spelled, no two entries share one" (spellings: List<List<Piece>>) {
  pieces = ["/", "//", `\`, ".", "a", "é", "C:", " "]
  written = spellings.map(spelling => "1\t2026-12-01\t{spelling.map(at => pieces[at]).join("")}")
  found = read(written.join("\n"), day("2027-01-09")).listing
  expect Set.of(found.paths()).size == found.entries.size
}

test "a path is the same file with or without its first slash" {
  expect listing_of(["1 2026-12-01 a.txt", "1 2026-12-01 /a.txt"]).paths() == ["/a.txt"]
}

test "AM and PM are read where they can mean only one thing" {
  found = listing_of([
    "200 2026-11-01 14:30 PM reports/b.doc",
    "-rw-r--r-- 300 2026/11/01 09:30:00 PM reports/c.doc",
    "100,2026-11-01 9:30 AM,Finance/a.xlsx",
  ])

  expect found.paths() == ["/PM reports/b.doc", "/PM reports/c.doc", "/Finance/a.xlsx"]
  expect found.skipped_lines == 0
}

type Hour = Int where 0 <= it < 24

// What may come between a time and the next word. The last three aren't ASCII.
const gaps: List<Text> = ["", " ", "   ", " \u{a0}", "\u{202f}", "\u{2009}"]

const halves_of_the_day: List<Text> = ["AM", "PM", "am", "pm", "Pm", "a.m.", "P.M."]

fn clock(hour: Hour, has_seconds: Bool) -> Text {
  if has_seconds { "{hour.zero_pad(2)}:05:59" } else { "{hour}:30" }
}

test "a 12-hour time is reported between spaces, and tabs or commas settle it" (
  hour: Hour,
  has_seconds: Bool,
) {
  time = clock(hour % 12 + 1, has_seconds)
  for start in ["2026-11-01 ", "2026/11/01  ", "2026-11-01T"] {
    for gap in gaps {
      for half in halves_of_the_day {
        line = "1.5 kB {start}{time}{gap}{half} Finance/a.xlsx"
        reading = read(line, day("2027-01-09"))
        expect reading.listing.entries.is_empty() and reading.skipped.map(it => it.text) == [line]
        for separator in ["\t", ","] {
          cells: List<Text> = ["1.5 kB", "{start}{time}{gap}{half}", "Finance/a.xlsx"]
          expect listing_of([cells.join(separator)]).paths() == ["/Finance/a.xlsx"]
        }
      }
    }
  }
}

test "a name that begins like AM or PM stays whole, unless it could end the time" (
  hour: Hour,
  has_seconds: Bool,
) {
  for name in ["PM reports/a", "am dram/a", "PM/a", "Amy/a", "pm.txt", "AM-PM rota"] {
    is_in_doubt = 1 <= hour <= 12 and name.get(2) == ' '
    found = listing_of(["7 2026-11-01 {clock(hour, has_seconds)} {name}"])
    expect found.paths() == if is_in_doubt { [] } else { ["/{name}"] }
    expect found.skipped_lines == if is_in_doubt { 1 } else { 0 }

    // rsync, rclone and stat keep a 24-hour clock.
    time = clock(hour, true)
    for line in [
      "7 2026-11-01 {name}",
      "-rw-r--r--  7 2026/11/01 {time} {name}",
      "        7 2026-11-01 {time}.000000000 {name}",
      "7 2026-11-01 {time}.000000000 +0100 {name}",
    ] {
      expect listing_of([line]).paths() == ["/{name}"]
    }

    expect listing_of(["drwxr-xr-x  4,096 2026/11/01 {time} {name}"]).skipped_lines == 0
  }
}

fn summaries(found: Listing) -> List<Text> {
  found.entries.map(it => "{it.size}|{it.modified}|{it.path}")
}

test "a name that's only a size or a date is in the column where the other names are" {
  headed = listing_of(["Path,Date,Size", "2024,2026-11-01,500", "Finance/a.xlsx,2026-11-01,100"])
  expect summaries(headed) == ["500|2026-11-01|/2024", "100|2026-11-01|/Finance/a.xlsx"]
  expect summaries(listing_of(["2026-11-01,100,Finance/a.xlsx", "2026-11-01,500,2025-01-01"]))
    == ["100|2026-11-01|/Finance/a.xlsx", "500|2026-11-01|/2025-01-01"]
}

test "a line that could be two files is reported, unless the clear lines settle it" {
  (others, count) = each(
    ("", 0),
    ("Finance/a.xlsx,2026-11-01,100\n7,2026-11-01,Finance/k", 2),
    ("2026-11-01,100,Finance/a.xlsx", 1),
    ("7 2026-11-01 Finance/k", 1),
    ("Path,Date,Size", 0),
  )

  reading = read("2024,2026-11-01,500\n{others}", day("2027-01-09"))
  expect reading.skipped.map(it => it.number) == [1] and reading.listing.entries.size == count
}

type Arrangement = Int where 0 <= it < 6
type Separator = Int where 0 <= it < 3
type NameKind = plain | like_a_size | like_a_date

// Writes a file's size, date and name in one of their six orders.
fn row(file: Entry, arrangement: Arrangement, separator: Separator) -> Text {
  cells: List<Text> = ["{file.size}", "{file.modified}", file.path[1..]]
  order = [[0, 1, 2], [0, 2, 1], [1, 0, 2], [1, 2, 0], [2, 0, 1], [2, 1, 0]][arrangement]
  order.map(at => cells[at]).join(["\t", ",", ";"][separator])
}

fn file_named(kind: NameKind, at: Int) -> Entry {
  path = match kind {
    :plain => "/Finance/{at}.xlsx"
    :like_a_size => "/{2024 + at}"
    :like_a_date => "/{2024 + at}-01-01"
  }

  Entry { path, size: 500 + at, modified: day("2026-11-01") }
}

test "in any order of columns, one plain name anywhere gives back every file as it was written" (
  kinds: [NameKind; 4],
  arrangement: Arrangement,
  separator: Separator,
) {
  files = List.filled_by(4, at => file_named(kinds[at], at))
  text = files.map(file => row(file, arrangement, separator)).join("\n")
  reading = read(text, day("2027-01-09"))
  expect reading.listing.entries == if kinds.has(:plain) { files } else { [] }
  expect reading.skipped.size == if kinds.has(:plain) { 0 } else { 4 }
}

test "where plain names are in two orders, they're read and all the others are reported" (
  rows: [(NameKind, Arrangement, Separator); 4],
  arrangement: Arrangement,
  other: Arrangement,
) {
  if arrangement == other { return }
  all_rows = rows[..] + [(NameKind.plain, arrangement, 0), (NameKind.plain, other, 1)]
  files = List.filled_by(6, at => file_named(all_rows[at].0, at))
  written = List.filled_by(6, at => row(files[at], all_rows[at].1, all_rows[at].2))
  reading = read(written.join("\n"), day("2027-01-09"))
  expect reading.listing.entries == files.filter(file => file.path.ends_with(".xlsx"))
  expect reading.skipped.size == rows.count(it => it.0 != :plain)
}

test "a line that's the same file either way is read, and settles only what it can" {
  expect summaries(listing_of(["500,2026-11-01,500", "2024,2026-11-01,7"]))
    == ["500|2026-11-01|/500"]
  expect summaries(listing_of(["500,2026-11-01,500", "2024,2026-11-01,7", "a,2026-11-01,1"]))
    == ["500|2026-11-01|/500", "7|2026-11-01|/2024", "1|2026-11-01|/a"]
}

// The paths that one line gives. It gives none only if it's reported.
fn paths_in(line: Str) -> List<Text> {
  found = listing_of([line])
  expect found.entries.size + found.skipped_lines == 1
  found.paths()
}

// A line with this path in each shape that has spaces between its columns.
fn spaced_lines(path: Str) -> List<Text> {
  [
    "1500 2026-12-01 {path}",
    "1.5 kB 2026-12-01 09:30 {path}",
    "-rw-r--r--          1,500 2026/12/01 09:00:00 {path}",
    "     1500 2026-12-01 09:00:00.000000000 {path}",
    "1500 2026-12-01 09:00:00.000000000 -0330 {path}",
  ]
}

fn as_csv_cell(text: Str) -> Text { `"` + text.replace(`"`, `""`) + `"` }

test "a tool's quotes never join a name, and a name's own quotes never leave it" (
  spelling: [Piece; 3],
) {
  pieces = [`"`, `'`, `""`, "a, b", "c/d", "e", `"f"`, "g h"]
  name = spelling.map(at => pieces[at]).join("")
  real: List<Text> = ["/{name}"]

  // A spreadsheet may quote any cell.
  for separator in ["\t", ",", ";"] {
    expect paths_in([name[..], "1,500", "2026-12-01"].map(as_csv_cell).join(separator)) == real
    expect paths_in("2026-12-01{separator}{as_csv_cell(name)}{separator}1500") == real
  }

  // Other tools have their own ways with a quote inside, so there's no telling what the name is.
  for line in spaced_lines("'{name}'") + spaced_lines("\"{name}\"") {
    expect paths_in(line).is_empty()
  }

  for path in ["'{name}'", "\"a\"b{name}\""] {
    expect paths_in("1500\t2026-12-01\t{path}").is_empty()
  }

  is_like_quoted = name[0] is '"' | '\'' and name[0] == name[name.size - 1]
  for path in if is_like_quoted { ["./{name}"] } else { [name] } {
    for line in spaced_lines(path) + ["1500\t2026-12-01\t{path}"] { expect paths_in(line) == real }
  }
}

test "a Windows path in quotes is on its drive or is reported, and empty quotes name nothing" {
  found = listing_of([`"D:\Share\a, b"` + "\t1\t2026-12-01", `D:\Share\c` + "\t1\t2026-12-01"])
  expect (found.start, found.paths()) == ("D:/Share/", ["/a, b", "/c"])
  for line in spaced_lines(`'D:\Share\a'`) + ["1\t2026-12-01\t\"\""] {
    expect paths_in(line).is_empty()
  }
}

test "whatever bytes a name has, its line gives those very bytes or is reported" (
  spelling: [Piece; 3],
) {
  // "é" comes whole, in its two halves and in Latin-1.
  pieces: List<List<u8>> = [[0xc3, 0xa9], [0xc3], [0xa9], [0xe9], ['a'], ['?'], ['b', '/'], ['c']]
  on_disk = spelling.flat_map(at => pieces[at]) + ".mp4".bytes
  shown = on_disk.utf8_lossy()
  real: List<Text> = if on_disk.utf8() is some(name) { ["/{name}"] } else { [] }
  in_columns: List<Text> = ["1\t2026-12-01\t./{shown}", "{as_csv_cell(shown)},1,2026-12-01"]
  for line in in_columns + spaced_lines(shown) { expect paths_in(line) == real }
  for folder in ["drwxr-xr-x 4,096 2026/12/01 09:00:00 {shown}", "4096 2026-12-01 {shown}/"] {
    expect listing_of([folder]).skipped_lines == 1 - real.size
  }
}
