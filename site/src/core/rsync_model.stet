// What rsync makes of a filter rule, from the "Pattern matching rules" in its manual. This is what
// the proofs take on trust. It covers only the kinds of pattern that this page writes.

// Whether the whole of `text` fits a pattern.
pub spec fn fits(pattern: [u8], text: [u8]) -> Bool {
  decreases pattern.size

  match pattern {
    [] => text.is_empty()
    ['*', '*', ..] => any n in 0..=text.size { fits(pattern[2..], text[n..]) }
    ['*', ..] => any n in 0..=text.size { not text[..n].has('/') and fits(pattern[1..], text[n..]) }
    ['[', '\\', only, ']', ..] => text.first() == only and fits(pattern[4..], text[1..])
    ['[', only, ']', ..] => text.first() == only and fits(pattern[3..], text[1..])
    ['[', one, other, ']', ..] =>
      (text.first() == one or text.first() == other) and fits(pattern[4..], text[1..])
    ['[' | '?' | '\\', ..] => false
    [byte, ..] => text.first() == byte and fits(pattern[1..], text[1..])
  }
}

pub spec fn last_name(path: [u8]) -> [u8] {
  if path.find_last('/') is some(slash) { path[slash + 1..] } else { path }
}

// A pattern that begins with a slash is held against a file's whole path, and one that has no slash
// against its name.
pub spec fn catches(pattern: [u8], path: [u8]) -> Bool {
  if pattern.first() == '/' { fits(pattern, path) } else { fits(pattern, last_name(path)) }
}

// A line is "+ " or "- " and then a pattern. The first line that catches a file decides it, and a
// file that none catches is copied.
pub spec fn copies(lines: [List<u8>], path: [u8]) -> Bool {
  at = lines.find_where(line => line.size >= 2 and catches(line[2..], path)) else return true
  lines[at].first() == '+'
}
