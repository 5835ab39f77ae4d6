fn summary(line: Str, after: Str = "") -> Text? {
  :file(file) = read_all([after, line])[1] else return none
  "{file.size}|{file.modified}|{file.path}"
}

test "each tool's line gives the same file" {
  line = each(
    "1500\t2026-12-01\tMinutes, May.docx",
    "1500 2026-12-01 Minutes, May.docx",
    "  1.5 kB   2026-12-01   Minutes, May.docx",
    "     1500 2026-12-01 09:30:00.000000000 Minutes, May.docx",
    "-rw-r--r--          1,500 2026/12/01 09:30:00 Minutes, May.docx",
    `"Minutes, May.docx","1500","2026-12-01T09:30:00"`,
    "1500; 2026-12-01; Minutes, May.docx",
    "1500 2026-12-01 Minutes, May.docx      ",
    "Minutes, May.docx;2026-12-01 09:30;1500",
    "Minutes, May.docx\t1,500\t2026-12-01",
  )

  expect summary(line) == "1500|2026-12-01|Minutes, May.docx"
}

test "a name that looks like a number, a time or a date is still a name" {
  expect summary("7\t2026-12-01\t2026", after: "1\t2026-12-01\ta") == "7|2026-12-01|2026"
  expect summary("7\t2026-12-01\t10:30 call.txt ") == "7|2026-12-01|10:30 call.txt "
  expect summary("7 2026-12-01 10:30") == "7|2026-12-01|10:30"
  expect summary("2025-01-01 notes.txt,7,2026-12-01") == "7|2026-12-01|2025-01-01 notes.txt"
  expect summary("7 2025-01-01 notes.txt,9,2026-12-01") == "9|2026-12-01|7 2025-01-01 notes.txt"
}

test "a name that begins with a date isn't taken for the date" {
  line = each("2026-12-01,7,2025-01-01 Minutes.docx", "7\t2025-01-01 Minutes.docx\t2026-12-01")

  expect summary(line) == "7|2026-12-01|2025-01-01 Minutes.docx"
  expect summary("1,500 2026-12-01 Report, 2026-01-01 final.docx")
    == "1500|2026-12-01|Report, 2026-01-01 final.docx"
}

// Each of these could be mistaken for some other part of a line.
const pieces: List<Text> = ["2025-01-01", " ", "10.30", "7", ",", ";", "T", "Minutes", "/"]

const times: List<Text> = [
  "",
  " 09:30",
  " 9:30:00 AM",
  " 9:30 p.m.",
  " 9:30\u{202f}PM",
  "T09:30:00Z",
  "T09:30:00.123+01:00",
  "+09:30:00.0000000000",
  " 09:30:00 -0500",
  " 09.30.00 EEST",
]

type Piece = Int where 0 <= it < 9
type TimeAt = Int where 0 <= it < 10

fn name_from(spelling: [Piece]) -> Text { "{spelling.map(at => pieces[at]).join("")}.docx" }

test "three columns give back what was written, in any order" (
  spelling: [Piece; 3],
  time: TimeAt,
  size: u32,
) {
  name = name_from(spelling)
  cells: List<Text> = ["{size}", "2026-12-01{times[time]}", name]
  for order in [[0, 1, 2], [0, 2, 1], [1, 0, 2], [1, 2, 0], [2, 0, 1], [2, 1, 0]] {
    ordered = order.map(at => cells[at])
    quoted = ordered.map(cell => "\"{cell}\"")
    for line in [ordered.join("\t"), quoted.join(","), quoted.join(";")] {
      expect summary(line) == "{size}|2026-12-01|{name}"
    }
  }
}

test "a line without a size, a clear date and a path is refused" {
  expect read(each("a.txt", "7 a.txt", "7 2026-12-01", "7 01/12/2026 a.txt", "7 2026-02-30 a.txt"))
    is :no_file
}

test "no line makes the reader panic" (line: Text) {
  _ = (read_all([line]), is_filler(line), is_header(line))
}
