// A drive is the start of a path, up to a slash, such as "D:/" or a network server's "//office/".

// Windows may put one of the first two before a long path.
const openings: List<Text> = ["//?/UNC/", "//?/", "//"]

// Returns the drive of a path with forward slashes. It's empty if the path names none.
pub fn of(path: Str) -> Text {
  if path.bytes is ['a'..='z' | 'A'..='Z', ':', '/', ..] { return path[..3] }
  opening = openings.first_where(it => path.starts_with(it)) else return ""
  (name, some(_)) = path.trim_prefix(opening).cut('/') else return ""
  "{opening}{name}/"
}

pub fn are_same(one: Str, other: Str) -> Bool { one.bytes.equals_no_case_ascii(other) }
