// Turns pasted text into a listing, and reports each line that it passes over.
import time { Date }
import ./drives
import ./lines { Line, Parsed }
import ./listing { Entry, Listing }
import ./paths { is_folder }
import ./sizes

part proofs/reader

pub table Problem | explanation: Str {
  shape           | "needs a size, a date such as 2027-01-31, and a path"
  am_or_pm        | "has an AM or PM that could be part of the time or of the path (tabs or commas between the columns would settle it)"
  column_order    | "could be read as two different files, and the other lines don't settle which column is the path"
  quoted          | "has its path in quotes, which may or may not be part of the name (take them off, or put ./ before them if they are)"
  garbled         | "has a garbled name, which needs changing on the disk before a rule can match it"
  path            | "has a path that a rule can't name"
  drive           | "isn't on this listing's drive or server, so it needs a plan of its own"
  repeat          | "repeats an earlier path"
  size            | "takes the total past a petabyte"
}

pub data Skipped { key number: Int, text: Text, problem: Problem }
pub data Reading { listing: Listing, skipped: List<Skipped> }

// A path that's fit for a listing, or the reason why it isn't.
pub type Tidied = path(Text) | refused(Problem)

// `old_start` is the start of the listing before, so that their paths line up. It's none if there's
// no such listing, and then the first file chooses the drive. It's empty if that listing had
// relative paths, and then those are chosen over any that name a drive.
pub fn read(text: Str, today: Date, old_start: Str? = none) -> Reading {
  spec parsed = lines.read_all(lines_in(text))
  spec its_drive = drive_for(parsed, old_start)

  // Each line is read, or is reported by its number, or has no file in it.
  claim every at, line in lines_in(text) {
    is_listed(parsed[at], its_drive, result.listing)
      or (any it in result.skipped { it.number == at + 1 and it.text == line })
      or has_no_file(line, parsed[at], its_drive, result.listing)
  }

  claim result.listing.skipped_lines == result.skipped.size

  written = lines_in(text)
  all_parsed = lines.read_all(written)
  drive = drive_for(all_parsed, old_start)
  (files, skipped) = read_lines(written, all_parsed, drive)
  start = start_of(files, old_start else "")
  candidates = files.map(file => entry_for(file, start))
  entries = without_folders(candidates)
  as_of = newest_date(entries, today)
  found = Listing { entries, start, as_of, skipped_lines: skipped.size }
  prove every at, file in files {
    has_entry(found, file) or has_entry_beneath(found, file.path)
  } by {
    prove candidates[at].path == path_from(found.start, file.path)
  }

  Reading { listing: found, skipped }
}

fn lines_in(text: Str) -> List<Str> { text.trim_suffix("\r").lines() }

fn drive_for(parsed: [Parsed], old_start: Str?) -> Text {
  drives.choose(parsed, drive_of, old_start)
}

// Returns the drive of a line's file. A folder's line has no say in the listing's drive.
fn drive_of(line: Parsed) -> Text? {
  :file(file) = line else return none
  :path(path) = tidy(file.path) else return none
  if path.is_empty() or is_folder(path) { none } else { drives.of_listed(file.path, path) }
}

// Returns a tidy path that spells its drive as `drive` does.
fn path_on(drive: Str, written: Str) -> Tidied {
  match take tidy(written) {
    :path(path) => :path(drives.spelled_as(drive, written, path) else return :refused(:drive))
    :refused(why) => :refused(why)
  }
}

fn read_lines(written: [Str], parsed: [Parsed], drive: Str) -> (List<Line>, List<Skipped>) {
  require parsed.size == written.size
  claim every at, line in written {
    is_accounted_for(line, parsed[at], drive, at + 1, result.0, result.1)
  }

  var files = Map<Text, Line>(), skipped = List<Skipped>(), total = 0
  for at, line in written {
    invariant every done in 0..at {
      is_accounted_for(written[done], parsed[done], drive, done + 1, files.values(), skipped)
    }

    problem: Problem = match parsed[at] {
      :no_file if lines.is_filler(line) and is_garbled(line) => :garbled
      :no_file if lines.is_filler(line) or (files.is_empty() and lines.is_header(line)) => continue
      :no_file => :shape
      :am_or_pm => :am_or_pm
      :quoted => :quoted
      :cells(_) => :column_order
      :file(file) => match path_on(drive, file.path) {
        :refused(why) => why
        :path(path) if path.is_empty() or is_folder(path) => continue
        :path(path) if files.has(without_first_slashes(path)) => :repeat
        :path(_) if total + file.size > sizes.max_bytes => :size
        :path(path) => {
          // The path is new, so no file that was read is replaced.
          spec before = files.values()
          files[without_first_slashes(path)] = Line { ..file, path }
          prove every it in before { files.values().has(it) }
          total += file.size
          continue
        }
      }
    }

    skipped.push(Skipped { number: at + 1, text: line, problem })
  }

  (files.values(), skipped)
}

// Gives a path forward slashes, and drops the "./" that find puts before it.
fn tidy(written: Str) -> Tidied {
  if is_garbled(written) { return :refused(:garbled) }

  // Where there are forward slashes too, a backslash is part of a name.
  path: Text = if written.has('/') { written } else { written.replace(`\`, "/") }
  names = path.split('/').list().filter(name => name is not "" | ".")
  if path.is_blank() or path.has_controls() or names.has("..") { return :refused(:path) }
  opening = if path.starts_with("//") { "//" } else if path.starts_with("/") { "/" } else { "" }
  end = if path.ends_with("/") { "/" } else { "" }
  :path("{opening}{names.join("/")}{end}")
}

// A viewer shows this character for bytes that aren't UTF-8, so the real name has been lost.
fn is_garbled(text: Str) -> Bool { text.contains("\u{fffd}") }

fn without_first_slashes(path: Str) -> Str { path.trim_start_chars(ascii_set("/")) }

// A backup's rules start from the folder that's backed up, and not from the top of the disk.
fn start_of(files: [Line], old_start: Str) -> Text {
  first = files.first() else return ""
  if not files.all(file => drives.is_absolute(file.path)) { return "" }
  var shared: Str = first.path
  for file in files { shared = shared.common_prefix(file.path) }
  if drives.is_inside(shared, old_start) { return old_start }
  (folder, some(_)) = shared.cut_last('/') else return ""
  "{folder}/"
}

fn entry_for(file: Line, start: Str) -> Entry {
  Entry { path: path_from(start, file.path), size: file.size, modified: file.modified }
}

fn path_from(start: Str, path: Str) -> Text { "/{without_first_slashes(path.trim_prefix(start))}" }

// Some tools list a folder just as they do a file. It gives itself away by having files inside.
fn without_folders(entries: [Entry]) -> List<Entry> {
  claim every entry in entries {
    result.has(entry) or any inner in result { is_beneath(inner.path, entry.path) }
  }

  folders = Set.of(entries.flat_map(entry => paths.folders_of(entry.path)))
  files = entries.filter(entry => not folders.has("{entry.path}/"))
  prove every entry in entries {
    files.has(entry) or any inner in entries { is_beneath(inner.path, entry.path) }
  }

  prove every entry in entries {
    files.has(entry) or any inner in files { is_beneath(inner.path, entry.path) }
  } by {
    leads_to_a_file(entry, entries, files)
  }

  files
}

// One file from a camera with a wrong clock mustn't make all the others look years old. Tomorrow is
// allowed, for a server in another time zone.
fn newest_date(entries: [Entry], today: Date) -> Date {
  dates = entries.map(entry => entry.modified)
  dates.filter(date => time.days_between(today, date) <= 1).max() else today
}
