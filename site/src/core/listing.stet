// The files that existed on one day, read from what the administrator pasted.
import json { Json }
import time { Date }
import ./lines { Line }
import ./paths { is_folder, is_path }
import ./sizes { ByteCount }

pub data Entry { key path: Text, size: ByteCount, modified: Date }
  where is_path(path) and not is_folder(path)

// `root` is the folder that was cut off the front of absolute paths. `as_of` is the newest date
// that could be real. `skipped_lines` is kept since a file that wasn't read can't raise a warning.
pub data Listing { entries: List<Entry>, root: Text = "", as_of: Date, skipped_lines: Int = 0 }

pub Listing is Json

pub table Problem | explanation: Str {
  shape           | "needs a size, a date such as 2027-01-31, and a path"
  path            | "has a path that a rule can't name"
  repeat          | "repeats an earlier path"
  size            | "takes the total past a petabyte"
}

pub data Skipped { key number: Int, text: Text, problem: Problem }
pub data Reading { listing: Listing, skipped: List<Skipped> }

pub fn Listing.paths(self) -> List<Text> { @entries.map(entry => entry.path) }
pub fn Listing.bytes(self) -> Int { @entries.sum(entry => entry.size) }

pub fn Listing.is_usable(self) -> Bool {
  not @entries.is_empty() and Set.of(@paths()).size == @entries.size
}

// A later listing is given the `known_root` of the one before, so that their paths line up.
pub fn read(text: Str, today: Date, known_root: Str = "") -> Reading {
  (files, skipped) = read_lines(text)
  root = root_of(files, known_root)
  entries = without_folders(files.map(file => entry_for(file, root)))
  as_of = newest_date(entries, today)
  Reading { listing: Listing { entries, root, as_of, skipped_lines: skipped.size }, skipped }
}

fn read_lines(text: Str) -> (List<Line>, List<Skipped>) {
  var files = Map<Text, Line>(), skipped = List<Skipped>(), total = 0
  for at, line in text.trim_suffix("\r").lines() {
    problem: Problem = match lines.read(line) {
      none if lines.is_filler(line) or (files.is_empty() and lines.is_header(line)) => continue
      none => :shape
      some(file) => match tidy(file.path) {
        none => :path
        some(path) if path.is_empty() or is_folder(path) => continue
        some(path) if files.has(without_first_slashes(path)) => :repeat
        some(_) if total + file.size > sizes.max_bytes => :size
        some(path) => {
          files[without_first_slashes(path)] = Line { ..file, path }
          total += file.size
          continue
        }
      }
    }

    skipped.push(Skipped { number: at + 1, text: line, problem })
  }

  (files.values(), skipped)
}

// Gives a path forward slashes, and drops the "./" that find puts before it.
fn tidy(written: Str) -> Text? {
  // Where there are forward slashes too, a backslash is part of a name.
  path: Text = if written.has('/') { written } else { written.replace(`\`, "/") }
  names = path.split('/').list().filter(name => name is not "" | ".")
  if path.is_blank() or path.has_controls() or names.has("..") { return none }
  start = if path.starts_with("//") { "//" } else if path.starts_with("/") { "/" } else { "" }
  end = if path.ends_with("/") { "/" } else { "" }
  "{start}{names.join("/")}{end}"
}

fn without_first_slashes(path: Str) -> Str { path.trim_start_chars(ascii_set("/")) }

fn is_absolute(path: Str) -> Bool { path.starts_with("/") or path.slice(1, 3) == ":/" }

// A backup's rules start from the folder that's backed up, and not from the top of the disk.
fn root_of(files: [Line], known_root: Str) -> Text {
  first = files.first() else return ""
  if not files.all(file => is_absolute(file.path)) { return "" }
  var shared: Str = first.path
  for file in files { shared = shared.common_prefix(file.path) }
  if not known_root.is_empty() and shared.starts_with(known_root) { return known_root }
  (folder, some(_)) = shared.cut_last('/') else return ""
  "{folder}/"
}

fn entry_for(file: Line, root: Str) -> Entry {
  path = without_first_slashes(file.path.trim_prefix(root))
  Entry { path: "/{path}", size: file.size, modified: file.modified }
}

// Some tools list a folder just as they do a file. It gives itself away by having files inside.
fn without_folders(entries: [Entry]) -> List<Entry> {
  folders = Set.of(entries.flat_map(entry => paths.folders_of(entry.path)))
  entries.filter(entry => not folders.has("{entry.path}/"))
}

// One file from a camera with a wrong clock mustn't make all the others look years old. Tomorrow is
// allowed, for a server in another time zone.
fn newest_date(entries: [Entry], today: Date) -> Date {
  dates = entries.map(entry => entry.modified)
  dates.filter(date => time.days_between(today, date) <= 1).max() else today
}
