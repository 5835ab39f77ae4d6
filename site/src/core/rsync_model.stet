// What rsync makes of a filter rule, from the "Pattern matching rules" in its manual. This is what
// the proofs take on trust. It covers only the kinds of pattern that this page writes.

// Whether the whole of `text` fits a pattern.
pub spec fn fits(pattern: [u8], text: [u8]) -> Bool {
  decreases pattern.size

  match pattern {
    [] => text.is_empty()
    ['*', '*', ..] => any n in 0..=text.size { fits(pattern[2..], text[n..]) }
    ['*', ..] => any n in 0..=text.size { not text[..n].has('/') and fits(pattern[1..], text[n..]) }
    ['[', '\\', only, ']', ..] => text.first() == only and fits(pattern[4..], text[1..])
    ['[', only, ']', ..] => text.first() == only and fits(pattern[3..], text[1..])
    ['[', one, other, ']', ..] =>
      (text.first() == one or text.first() == other) and fits(pattern[4..], text[1..])
    ['[' | '?' | '\\', ..] => false
    [byte, ..] => text.first() == byte and fits(pattern[1..], text[1..])
  }
}

pub spec fn last_name(path: [u8]) -> [u8] {
  if path.find_last('/') is some(slash) { path[slash + 1..] } else { path }
}

// A pattern that begins with a slash is held against the whole path, and one that has no slash
// against the last name in it.
pub spec fn fits_path(pattern: [u8], path: [u8]) -> Bool {
  if pattern.first() == '/' { fits(pattern, path) } else { fits(pattern, last_name(path)) }
}

// A slash at the end of a pattern keeps it to folders.
pub spec fn catches(pattern: [u8], file: [u8]) -> Bool {
  pattern.last() != '/' and fits_path(pattern, file)
}

// Here a folder's path has no slash at its end.
pub spec fn catches_folder(pattern: [u8], folder: [u8]) -> Bool {
  fits_path(if pattern.last() == '/' { pattern[..pattern.size - 1] } else { pattern }, folder)
}

// The model covers only a file whose every line is "+ " or "- " and then a pattern. rsync would
// also end a line at a carriage return.
pub spec fn is_understood(text: [u8]) -> Bool {
  every line in text.line_list() { is_rule(line) }
}

pub spec fn is_rule(line: [u8]) -> Bool {
  line.size > 2 and line[0] is '+' | '-' and line[1] == ' ' and is_unbroken(line)
}

pub spec fn is_unbroken(line: [u8]) -> Bool { not line.has('\n') and not line.has('\r') }

// The first line that catches a file decides it.
pub spec fn deciding_line(lines: [[u8]], file: [u8]) -> Int? {
  lines.find_where(line => line.size >= 2 and catches(line[2..], file))
}

// A file or a folder that no line catches is let through.
pub spec fn lets_through(lines: [[u8]], file: [u8]) -> Bool {
  at = deciding_line(lines, file) else return true
  lines[at].first() == '+'
}

pub spec fn enters(lines: [[u8]], folder: [u8]) -> Bool {
  at = lines.find_where(line => line.size >= 2 and catches_folder(line[2..], folder))
    else return true
  lines[at].first() == '+'
}

// rsync never sees a file unless it has entered each folder on the way down to it.
pub spec fn copies(lines: [[u8]], file: [u8]) -> Bool {
  lets_through(lines, file) and every at in 1..file.size {
    if file[at] == '/' { enters(lines, file[..at]) }
  }
}
