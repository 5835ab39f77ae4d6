part of patterns

proof fn catches_file(named: Str, path: Str) {
  require paths.is_file(named)
  claim catches(named.bytes.flat_map(escaped), path.bytes) == (named == path)

  name_fits(named.bytes, [], path.bytes)
  first_slash_stays(named.bytes)
  gains_no_last_slash(named.bytes)
}

proof fn catches_contents(folder: Str, path: Str) {
  require paths.is_path(folder)
  claim catches(folder.bytes.flat_map(escaped) + "**".bytes, path.bytes) == path.starts_with(folder)

  name_fits(folder.bytes, "**".bytes, path.bytes)
  first_slash_stays(folder.bytes)
}

proof fn catches_anything(path: Str) { claim catches(['*'], path.bytes) }

proof fn catches_type(file_type: Str, path: Str) {
  require is_type(file_type)
  claim catches("*.".bytes + file_type.bytes.flat_map(in_either_case), path.bytes)
    == (type_of(path) == file_type)

  name = last_name(path.bytes)
  ending_fits(file_type.bytes, name)
}

proof fn catches_type_inside(folder: Str, file_type: Str, path: Str) {
  require paths.is_folder_path(folder) and is_type(file_type)

  spec rest = "**.".bytes + file_type.bytes.flat_map(in_either_case)
  claim catches(folder.bytes.flat_map(escaped) + rest, path.bytes)
    == (path.starts_with(folder) and type_of(path) == file_type)

  name_fits(folder.bytes, rest, path.bytes)
  first_slash_stays(folder.bytes)
  if path.starts_with(folder) {
    ending_fits_at_any_depth(file_type.bytes, path.bytes[folder.size..])
    type_is_the_ending(folder, file_type, path)
  }
}

proof fn type_is_the_ending(folder: Str, file_type: Str, path: Str) {
  require paths.is_inside(path, folder) and is_type(file_type)
  claim has_ending(path.bytes[folder.size..], file_type.bytes) == (type_of(path) == file_type)
}

proof fn first_slash_stays(name: [u8]) {
  require name.first() == '/'
  claim name.flat_map(escaped).first() == '/'
}

proof fn gains_no_last_slash(name: [u8]) {
  require name.last() != '/'
  claim name.flat_map(escaped).last() != '/'
}

// An escaped name fits only itself, whatever follows it in the pattern.
proof fn name_fits(name: [u8], rest: [u8], text: [u8]) {
  claim fits(name.flat_map(escaped) + rest, text)
    == (text.starts_with(name) and fits(rest, text[name.size..]))

  if name.size > 0 {
    if text.size > 0 { name_fits(name[1..], rest, text[1..]) }
  }
}

spec fn lower(byte: u8) -> Int {
  if byte is 'A'..='Z' { byte + 32 } else { byte }
}

spec fn lowers_to(text: [u8], name: [u8]) -> Bool {
  text.size == name.size and every at in 0..name.size { lower(text[at]) == name[at] }
}

spec fn has_ending(name: [u8], ending: [u8]) -> Bool {
  name.size > ending.size
    and name[name.size - ending.size - 1] == '.'
    and lowers_to(name[name.size - ending.size..], ending)
}

proof fn letters_fit(name: [u8], text: [u8]) {
  require every byte in name { byte is not 'A'..='Z' }
  claim fits(name.flat_map(in_either_case), text) == lowers_to(text, name)

  if name.size > 0 {
    tail = name[1..].flat_map(in_either_case)
    prove name.flat_map(in_either_case) == in_either_case(name[0]) + tail
    if text.size > 0 { letters_fit(name[1..], text[1..]) }
  }
}

proof fn ending_fits(ending: [u8], name: [u8]) {
  require not name.has('/') and every byte in ending { byte is not 'A'..='Z' }
  claim fits("*.".bytes + ending.flat_map(in_either_case), name) == has_ending(name, ending)

  letters = ending.flat_map(in_either_case)
  pattern = "*.".bytes + letters
  prove every n in 0..=name.size {
    fits(pattern[1..], name[n..]) == (n == name.size - ending.size - 1 and has_ending(name, ending))
  } by {
    if n < name.size { letters_fit(ending, name[n..][1..]) }
  }

  if has_ending(name, ending) {
    dot = name.size - ending.size - 1
    prove not name[..dot].has('/') and fits(pattern[1..], name[dot..])
  }
}

proof fn ending_fits_at_any_depth(ending: [u8], text: [u8]) {
  require every byte in ending { byte is not 'A'..='Z' }
  claim fits("**.".bytes + ending.flat_map(in_either_case), text) == has_ending(text, ending)

  pattern = "**.".bytes + ending.flat_map(in_either_case)
  prove every n in 0..=text.size {
    fits(pattern[2..], text[n..]) == (n == text.size - ending.size - 1 and has_ending(text, ending))
  } by {
    if n < text.size { letters_fit(ending, text[n..][1..]) }
  }

  if has_ending(text, ending) {
    prove fits(pattern[2..], text[text.size - ending.size - 1..])
  }
}
