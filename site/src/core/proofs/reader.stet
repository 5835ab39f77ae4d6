part of reader

pub spec fn is_listed(parsed: Parsed, drive: Str, found: Listing) -> Bool {
  parsed is :file(file)
    and path_on(drive, file.path) is :path(path)
    and has_entry(found, Line { ..file, path })
}

// Whether a line is blank, a header or a tool's note, or is for a folder. Some tools give a folder
// away only by listing files inside it.
pub spec fn has_no_file(line: Str, parsed: Parsed, drive: Str, found: Listing) -> Bool {
  if parsed is :no_file { return lines.is_filler(line) or lines.is_header(line) }
  :file(file) = parsed else return false
  :path(path) = path_on(drive, file.path) else return false
  path.is_empty() or is_folder(path) or has_entry_beneath(found, path)
}

spec fn has_entry(found: Listing, file: Line) -> Bool {
  any entry in found.entries {
    entry.path == path_from(found.start, file.path)
      and entry.size == file.size
      and entry.modified == file.modified
  }
}

spec fn has_entry_beneath(found: Listing, path: Str) -> Bool {
  any entry in found.entries { is_beneath(entry.path, path_from(found.start, path)) }
}

spec fn is_beneath(path: Str, outer: Str) -> Bool {
  path.size > outer.size and path.starts_with(outer) and path[outer.size] == '/'
}

spec fn is_accounted_for(
  line: Str,
  parsed: Parsed,
  drive: Str,
  number: Int,
  files: [Line],
  skipped: [Skipped],
) -> Bool {
  if any it in skipped { it.number == number and it.text == line } { return true }
  if parsed is :no_file { return lines.is_filler(line) or lines.is_header(line) }
  :file(file) = parsed else return false
  :path(path) = path_on(drive, file.path) else return false
  path.is_empty() or is_folder(path) or files.has(Line { ..file, path })
}

// The longest path beneath a folder has nothing beneath it, so it's a file's.
proof fn leads_to_a_file(entry: Entry, entries: [Entry], files: [Entry]) {
  require entries.has(entry)
  require every outer in entries {
    files.has(outer) or any inner in entries { is_beneath(inner.path, outer.path) }
  }

  claim files.has(entry) or any inner in files { is_beneath(inner.path, entry.path) }

  beneath = entries.filter(inner => is_beneath(inner.path, entry.path))
  if beneath.max_by(inner => inner.path.size) is some(longest) {
    prove every inner in entries { not is_beneath(inner.path, longest.path) } by {
      prove if is_beneath(inner.path, longest.path) { beneath.has(inner) }
    }

    prove files.has(longest)
  }
}
