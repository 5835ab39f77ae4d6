// A drive is the front of a path, up to a slash, such as "D:/" or a network server's "//office/".
// Paths that name none, such as relative ones and Linux's, count as being on the drive "".
// Every path here has forward slashes, unless it's called `written`.
import ./paths

// Windows may put one of the first two before a long path.
const openings: List<Text> = ["//?/UNC/", "//?/", "//"]

fn of(path: Str) -> Text {
  if path.bytes is ['a'..='z' | 'A'..='Z', ':', '/', ..] { return path[..3] }
  opening = openings.first_where(it => path.starts_with(it)) else return ""
  (name, some(_)) = path.trim_prefix(opening).cut('/') else return ""
  "{opening}{name}/"
}

// On Linux, "./C:/a" is just a file in a folder called "C:", which tidying it would hide.
pub fn of_listed(written: Str, tidied: Str) -> Text {
  if written.starts_with(".") { "" } else { of(tidied) }
}

fn are_same(one: Str, other: Str) -> Bool { one.bytes.equals_no_case_ascii(other) }

pub fn is_absolute(path: Str) -> Bool { path.starts_with("/") or path.slice(1, 3) == ":/" }

// "//office/a" begins like "/", but isn't on that disk.
pub fn is_inside(path: Str, folder: Str) -> Bool {
  paths.is_inside(path, folder) and of(path) == of(folder)
}

// The rules have one source, so a listing has one drive. That's the old start's if any file is on
// it, and otherwise the first file's.
pub fn choose<T>(lines: [T], drive_of: fn(T) -> Text?, old_start: Str?) -> Text {
  var first: Text? = none
  for line in lines {
    own = drive_of(line) else continue
    known = of(old_start else return own)
    if are_same(own, known) { return known }
    if first is none { first = own }
  }

  first else ""
}

// Returns a listed path with its drive spelled as `drive` is, unless it's on another.
pub fn spelled_as(drive: Str, written: Str, take tidied: Text) -> Text? {
  own = of_listed(written, tidied)
  if own == drive { return tidied }
  if are_same(own, drive) { "{drive}{tidied.trim_prefix(own)}" } else { none }
}
