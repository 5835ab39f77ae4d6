// Spells a rule as one of rsync's patterns, in which `*`, `?`, `[` and `\` have meanings.
import ./paths { is_type, type_of }
import ./plan { Rule }
import ./rsync_model { catches, fits, is_unbroken, last_name }
import ./rules

part proofs/patterns

pub fn pattern_of(rule: Rule) -> List<u8> {
  // However oddly files are named, a pattern catches the ones that its rule is about, and no
  // others.
  claim if rule.is_well_formed() {
    every path: Text { catches(result, path.bytes) == rules.matches(rule, path) }
  } by {
    prove every path: Text { catches(result, path.bytes) == rules.matches(rule, path) } by {
      match rule {
        :exception(named) | :file(named, _) => catches_file(named, path)
        :kept_type(folder, file_type, _) => catches_type_inside(folder, file_type, path)
        :excluded_type(file_type) => catches_type(file_type, path)
        :folder(folder, _) => catches_contents(folder, path)
        :everything_else => catches_anything(path)
      }
    }
  }

  claim if rule.is_well_formed() { result.size > 0 and is_unbroken(result) }

  match rule {
    :exception(path) | :file(path, _) => path.bytes.flat_map(escaped)
    :kept_type(folder, file_type, _) =>
      concat([folder.bytes.flat_map(escaped), "**.", file_type.bytes.flat_map(in_either_case)])
    :excluded_type(file_type) => concat(["*.", file_type.bytes.flat_map(in_either_case)])
    :folder(path, _) => concat([path.bytes.flat_map(escaped), "**"])
    :everything_else => ['*']
  }
}

// rsync honors a backslash only in a pattern that has a wildcard, but brackets work in any.
fn escaped(byte: u8) -> List<u8> {
  match byte {
    '*' | '?' | '[' => ['[', byte, ']']
    '\\' => ['[', '\\', '\\', ']']
    else => [byte]
  }
}

fn in_either_case(byte: u8) -> List<u8> {
  if byte is 'a'..='z' { ['[', byte, byte - ('a' - 'A'), ']'] } else { escaped(byte) }
}
