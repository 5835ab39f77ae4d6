// Reads the lines of a listing, in any of the shapes that the usual tools print.
import csv
import time { Date }
import unicode
import ./sizes { ByteCount }

// `path` still has the tool's own slashes.
pub data Line { path: Text, size: ByteCount, modified: Date }

// Where the size, the date and the path are among three columns.
type Order = (Int, Int, Int)

const column_orders = [(0, 1, 2), (1, 2, 0), (2, 1, 0), (0, 2, 1), (1, 0, 2), (2, 0, 1)]

// The file that three cells stand for, if they're in this order.
pub type Guess { order: Order, file: Line }

// `cells` has a guess for each order that fits, until it's settled which file they stand for. With
// `am_or_pm`, the line has a file, but there's no telling where its path begins. With `quoted`,
// there's no telling whether the quotes round it are part of the name.
pub type Parsed = file(Line) | cells(List<Guess>) | am_or_pm | quoted | no_file

// "2024,2026-11-01,500" could be either of two files, so it takes the order of the clear lines.
pub fn read_all(written: [Str]) -> List<Parsed> {
  claim result.size == written.size

  parsed = written.map(read)
  orders = shared_orders(parsed)
  parsed.map(line => settled(line, orders))
}

// Returns the orders that fit every clear line. If no line is clear, that's all of them.
fn shared_orders(parsed: [Parsed]) -> List<Order> {
  var orders: List<Order> = column_orders
  for line in parsed {
    if line is :cells(guesses) and is_clear(guesses) {
      orders.retain(order => guesses.any(guess => guess.order == order))
    }
  }

  orders
}

fn settled(line: Parsed, orders: [Order]) -> Parsed {
  :cells(guesses) = line else return line
  if is_clear(guesses) { return :file(guesses[0].file) }
  fitting = guesses.filter(guess => orders.has(guess.order))
  if is_clear(fitting) { :file(fitting[0].file) } else { line }
}

fn is_clear(guesses: [Guess]) -> Bool {
  guesses is [first, ..] and guesses[1..].all(guess => guess.file == first.file)
}

fn read(line: Str) -> Parsed {
  if line.has('\t') { return read_tabbed(line) else :no_file }
  read_csv(line, ',') else read_csv(line, ';') else read_spaced(line) else :no_file
}

// Blank lines, PowerShell's note of a type and rsync's lines for folders have no file to lose.
pub fn is_filler(line: Str) -> Bool {
  line.is_blank() or is_type_note(line) or is_rsync_folder(line)
}

fn is_type_note(line: Str) -> Bool {
  line.starts_with("#TYPE ") and line.bytes[6..].all(byte => is_letter(byte) or byte == '.')
}

fn is_rsync_folder(line: Str) -> Bool {
  line.starts_with("d") and has_permissions(line) and read_spaced(line[10..]) is not none
}

type Title = size | date | path | any_column

table title_of(word: Str) -> Title? {
  "size" or "filesize" or "length" or "bytes" => :size
  "date" or "modified" or "changed" or "mtime" or "lastwritetime" => :date
  "path" or "name" or "file" or "filename" or "fullname" => :path
  "full" or "last" or "time" or "in" or "of"  => :any_column
  else                                        => none
}

const between_titles = ascii_set(" \t,;\"()_")

// A header names all three columns and says nothing else. One that's worded in some other way gets
// reported, which does less harm than taking a file or a tool's complaint for a header.
pub fn is_header(line: Str) -> Bool {
  // No line with a number, a path, a file's type or a message in it is a header.
  claim if result {
    every byte in line.bytes { byte is not '0'..='9' | '/' | '\\' | '.' | ':' }
  }

  if not line.bytes.all(byte => is_letter(byte) or between_titles.has(byte)) { return false }
  words = line.split_in(between_titles).filter(word => not word.is_empty())
  titles = words.map(word => title_of(word.lower_ascii()))
  not titles.has(none) and titles.has(:size) and titles.has(:date) and titles.has(:path)
}

// A tool's complaint, such as "find: './Class sizes': Permission denied", is never passed over
// quietly, whatever the folder is called.
pub proof fn complaints_are_heard(line: Str) {
  require line.starts_with("find: ") or line.starts_with("stat: ") or line.starts_with("rsync: ")
  claim not is_filler(line) and not is_header(line)
}

fn is_letter(byte: u8) -> Bool { byte is 'a'..='z' | 'A'..='Z' }

fn has_permissions(line: Str) -> Bool {
  line.get(10) == ' ' and line.bytes[1..10].all(byte => "rwxsStT-".has(byte))
}

fn read_csv(line: Str, separator: csv.Separator) -> Parsed? {
  if not line.has(separator) { return none }
  rows = csv.rows(line, separator) catch _ { return none }
  cells = try rows.first()

  // If every separator has a space after it, that space isn't part of the path.
  is_padded = cells.size > 1 and cells[1..].all(cell => cell.starts_with(" "))
  read_columns(cells.map(cell => "{if is_padded { cell.trim() } else { cell }}"))
}

// A spreadsheet quotes a cell between tabs just as it does in CSV.
fn read_tabbed(line: Str) -> Parsed? {
  var cells = List<Text>(), has_other_quotes = false
  for cell in line.split('\t') {
    if not is_in_quotes(cell) {
      cells.push(cell)
    } else if read_quoted_cell(cell) is some(inside) {
      cells.push(inside)
    } else {
      cells.push(cell)
      has_other_quotes = true
    }
  }

  parsed = try read_columns(cells)
  if has_other_quotes { :quoted } else { parsed }
}

fn is_in_quotes(text: Str) -> Bool {
  text.size >= 2 and text[0] is '"' | '\'' and text[text.size - 1] == text[0]
}

fn read_quoted_cell(cell: Str) -> Text? {
  if not cell.starts_with("\"") { return none }
  rows = csv.rows(cell, '\t') catch _ { return none }
  (try rows.first()).first()
}

fn read_columns(cells: [Text]) -> Parsed? {
  if cells.size != 3 { return none }
  as_sizes = cells.map(cell => sizes.read(cell.trim()))
  as_dates = cells.map(cell => read_date(cell.trim()))
  guesses = column_orders.filter_map(order => {
    (size_at, date_at, path_at) = order
    (size, modified) = (try as_sizes[size_at], try as_dates[date_at])
    Guess { order, file: Line { path: cells[path_at], size, modified } }
  })

  if guesses.is_empty() { none } else { :cells(guesses) }
}

// Reads "[permissions] size [unit] date [time] path", where the path may have spaces in it. Those
// at its end are taken for a terminal's padding, so a name that has them needs tabs.
fn read_spaced(line: Str) -> Parsed? {
  var rest = if line.starts_with("-") and has_permissions(line) { line[10..] } else { line }
  var size = "{next_word(edit rest)}", date = next_word(edit rest)
  if read_date(date) is none {
    size.add(date)
    date = next_word(edit rest)
  }

  if rest.is_blank() { return none }
  is_from_rsync = has_permissions(line) and date.has('/')
  Printed { path, is_exact } = try path_after_date(rest.trim_end(), is_from_rsync)
  (bytes, modified) = (try sizes.read(size), try read_date(date))
  if has_am_or_pm(date, rest, is_from_rsync) { return :am_or_pm }
  if is_in_quotes(path) { return :quoted }
  :file(Line { path: if is_exact { with_a_slash(path) } else { path }, size: bytes, modified })
}

// "9:30 PM reports/a" may be in "reports" or "PM reports", unless its tool keeps a 24-hour clock.
fn has_am_or_pm(date: Str, rest: Str, is_from_rsync: Bool) -> Bool {
  // As in "2026-11-01T9:30", the time may be joined to the date.
  joined = date.trim_prefix(date.first_bytes(10)).trim_prefix("T").trim_prefix("+")
  if not joined.is_empty() { return starts_with_twelve_hour_time("{joined} {rest}") }

  time = rest.trim_start().cut(' ').0
  if is_time(time) and (is_from_rsync or is_rclone_time(time)) { return false }
  starts_with_twelve_hour_time(rest)
}

fn starts_with_twelve_hour_time(text: Str) -> Bool {
  trimmed = unicode.trim(text)
  time = trimmed[..trimmed.bytes.skip(0, in_time)]
  is_time(time)
    and time.cut(':').0.to_int() is some(1..=12)
    and unicode.words(trimmed[time.size..]).first() is some(word)
    and is_am_or_pm(word)
}

fn is_am_or_pm(word: Str) -> Bool { word.lower_ascii().replace(".", "") is "am" | "pm" }

// rsync and rclone print a path exactly: they put just one space before it, so any other is part of
// a name, and so is a backslash.
data Printed { path: Text, is_exact: Bool = false }

fn path_after_date(text: Str, is_from_rsync: Bool) -> Printed? {
  var after_time = text
  time = next_word(edit after_time)
  if not is_time(time) or after_time.is_empty() { return Printed { path: text.trim() } }
  if is_from_rsync {
    return Printed { path: try unescaped(after_time), is_exact: true }
  }

  var after_zone = after_time
  if is_zone(next_word(edit after_zone)) and not after_zone.is_empty() {
    return Printed { path: after_zone.trim() }
  }

  if is_rclone_time(time) { return Printed { path: after_time, is_exact: true } }
  Printed { path: after_time.trim() }
}

// Stops a backslash in a name from being taken for the end of a Windows folder.
fn with_a_slash(path: Str) -> Text {
  if path.has('\\') and not path.has('/') { "./{path}" } else { path }
}

// rsync writes a byte that it won't print as `\#` and three octal digits.
fn unescaped(path: Str) -> Text? {
  parts = path.split_text(`\#`)
  var bytes = concat([parts[0]])
  for part in parts[1..] {
    if part.slice(0, 3)?.parse_digits(8) is some(code) {
      bytes.push(try u8.of(code))
      bytes.extend(part[3..])
    } else {
      bytes.extend(`\#` + part)
    }
  }

  bytes.utf8()
}

fn next_word(edit rest: Str) -> Str {
  (word, after) = rest.trim_start().cut(' ')
  rest = after else ""
  word
}

const in_time = ascii_set("0123456789:.")

fn is_time(word: Str) -> Bool { word.has(':') and word.bytes.all(byte => in_time.has(byte)) }

fn is_rclone_time(time: Str) -> Bool { time.size == "09:30:00.000000000".size }

// As `stat` prints one, such as "+0100".
fn is_zone(word: Str) -> Bool {
  word.bytes is ['+' | '-', '0' | '1', '0'..='9', '0' | '3' | '4', '0' | '5']
}

// The year has to come first, since 03/04/2026 could be in March or April. A time may follow.
fn read_date(text: Str) -> Date? {
  if text.get(4) is not some('-' | '/') { return none }
  day = text.first_bytes(10)
  rest = text.trim_prefix(day).replace(narrow_space, " ")
  if not rest.is_empty() and not is_time_of_day(rest) { return none }
  Date.parse(day.replace("/", "-"))
}

const in_clock = ascii_set("0123456789:.,+- ")

// Some spreadsheets put this before "AM".
const narrow_space = "\u{202f}"

// Whether this is all that follows a date, as " 9:30 AM" or "T09:30:00Z" is. Anything more, and the
// date is only the front of a name such as "2025-01-01 Minutes.docx".
fn is_time_of_day(text: Str) -> Bool {
  if text.get(0) is not some(' ' | 'T' | '+') { return false }
  ending = text[1..].trim_start_chars(in_clock)
  clock = text.trim_suffix(ending)
  names_a_zone = ending.bytes.all(byte => byte is 'A'..='Z' | ' ') and not clock.ends_with(".")
  clock.bytes.any(byte => byte.is_digit()) and (names_a_zone or is_am_or_pm(unicode.trim(ending)))
}
