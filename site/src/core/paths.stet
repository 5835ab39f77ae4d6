// A path begins with a slash, and a folder's also ends with one: "/Finance/payroll.xlsx" is in
// "/Finance/". The last slash is what keeps "/Finance old/" from counting as part of "/Finance/".

part proofs/paths

// What a listing's start is called in its own tree.
pub const all_files = "/"

pub fn is_path(text: Str) -> Bool { text.size > 0 and text[0] == '/' and is_one_line(text) }

// A line break in a name would begin another rule.
fn is_one_line(text: Str) -> Bool { not text.has('\n') and not text.has('\r') }

// This looks only at the end, so it's for text that's known to be a path.
pub fn is_folder(path: Str) -> Bool { path.size > 0 and path[path.size - 1] == '/' }

pub fn is_file(text: Str) -> Bool { is_path(text) and not is_folder(text) }

pub fn is_folder_path(text: Str) -> Bool { is_path(text) and is_folder(text) }

// A folder counts as inside itself.
pub fn is_inside(path: Str, folder: Str) -> Bool { is_folder(folder) and path.starts_with(folder) }

// Whether `outer` is what a path is called in a larger tree, in which its start is `folder`.
pub spec fn is_same_place(path: Str, folder: Str, outer: Str) -> Bool {
  is_path(path) and is_inside(outer, folder) and outer.bytes[folder.size..] == path.bytes[1..]
}

// Whether two paths are one file's, in two trees where one folder is called `from` and `to`.
pub spec fn is_same_file(before: Str, from: Str, after: Str, to: Str) -> Bool {
  is_path(before)
    and is_path(after)
    and if from.size > to.size {
      before.bytes == from.bytes[..from.size - to.size] + after.bytes
    } else {
      after.bytes == to.bytes[..to.size - from.size] + before.bytes
    }
}

// A proof's paths have no limit, but two that are to be joined have to fit in a Text.
pub spec fn fit_in_memory(one: Str, other: Str) -> Bool { one.size + other.size < 1 << 48 }

pub fn put_beneath(path: Str, folder: Str) -> Text {
  claim if is_path(path) and is_folder_path(folder) {
    is_same_place(path, folder, result) and is_path(result) and is_folder(result) == is_folder(path)
  }

  "{folder}{path.trim_prefix("/")}"
}

// Returns a path as it would be if `folder` were the start, unless it's outside.
pub fn seen_from(path: Str, folder: Str) -> Text? {
  claim if is_path(path) and is_folder(folder) and result is some(inner) {
    is_same_place(inner, folder, path) and is_folder(inner) == is_folder(path)
  }

  claim if is_folder(folder) { (result is none) == not is_inside(path, folder) }

  "/{try path.strip_prefix(folder)}"
}

pub fn put_all_beneath(marked: Set<Text>, folder: Str) -> Set<Text> {
  proved require is_folder_path(folder)
  proved require every path in marked { is_path(path) }
  claim are_carried(marked, folder, result)

  var carried = Set<Text>()
  for path in marked { carried.add(put_beneath(path, folder)) }
  carried
}

pub fn all_seen_from(marked: Set<Text>, folder: Str) -> Set<Text> {
  proved require is_folder_path(folder)
  proved require every path in marked { is_path(path) }
  claim are_carried_back(marked, folder, result)
  claim every path in result {
    any outer in marked { is_same_place(path, folder, outer) }
  }

  var inner = Set<Text>()
  for outer in marked {
    if seen_from(outer, folder) is some(path) { inner.add(path) }
  }

  inner
}

// Given what one folder is called in a larger tree and in a smaller, returns the smaller one's
// start.
pub fn inner_start(outer: Str, inner: Str) -> Text {
  proved require is_path(outer) and is_path(inner) and outer.ends_with(inner)
  claim is_path(result) and is_same_place(inner, result, outer)

  "{outer.trim_suffix(inner)}/"
}

pub fn depth_of(folder: Str) -> Int { folder.bytes.count(byte => byte == '/') }

// Of two folders round a path, the one with the longer name is the deeper.
pub proof fn nearer_is_deeper(path: Str, outer: Str, inner: Str) {
  require is_inside(path, outer) and is_inside(path, inner) and outer.size <= inner.size
  claim outer == inner or depth_of(outer) < depth_of(inner)
}

// Returns every folder that `path` is inside, from All files down.
pub fn folders_of(path: Str) -> List<Text> {
  claim every folder in result { is_inside(path, folder) }
  claim every folder: Text {
    if is_inside(path, folder) { result.has(folder) }
  }

  claim every later in 0..result.size {
    every earlier in 0..later { result[earlier].size < result[later].size }
  }

  var folders = List<Text>()
  for at in 0..path.size {
    if path[at] == '/' { folders.push(path[..at + 1]) }
  }

  folders
}

// Returns the folder that holds a file or a folder. Nothing holds All files.
pub fn parent_of(path: Str) -> Text? {
  claim if result is some(parent) { is_inside(path, parent) and parent.size < path.size }

  (before, some(_)) = path.trim_suffix("/").cut_last('/') else return none
  "{before}/"
}

pub fn name_of(path: Str) -> Str {
  (before, after) = path.trim_suffix("/").cut_last('/')
  after else before
}

// A file's type is what follows the last dot in its name, in lower case, as cameras write ".JPG".
pub fn type_of(path: Str) -> Text? {
  (_, some(ending)) = path.cut_last('.') else return none
  if ending.is_empty() or ending.has('/') { return none }
  ending.lower_ascii()
}

// Whether some file could have this type.
pub fn is_type(text: Str) -> Bool {
  text.size > 0 and is_one_line(text) and text.bytes.all(byte => byte is not '.' | '/' | 'A'..='Z')
}
