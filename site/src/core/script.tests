import ./paths
import ./plan { Keep }

test "a plan is written as rsync's filter rules" {
  var plan = Plan()
  plan.tick_folder("/Café/")
  plan.untick_folder("/Café/[old]/")
  plan.set_type_excluded("mp4", true)
  plan.set_file("/Café/why?.MP4", true)
  plan.set_file(`/a\b*.txt`, true)
  script = Script(plan)
  expect script.text.lines() == [
    "+ */",
    "+ /Café/why[?].MP4",
    "- *.[mM][pP]4",
    `+ /a[\\]b[*].txt`,
    "- /Café/[[]old]/**",
    "+ /Café/**",
    "- *",
  ]

  expect script.rule_count == 7
  expect script.number_of(:excluded_type("mp4")) == 3
  expect script.number_of(:everything_else) == 7
}

test "a kept type's rules come before its exclusion, and follow the choices in its folder" {
  var plan = Plan()
  plan.tick_folder("/")
  for folder in ["/Cases/[old]/", "/Events/"] { plan.untick_folder(folder) }
  plan.set_type_excluded("mp4", true)
  plan.set_kept(Keep { folder: "/Cases/", file_type: "mp4" }, true)
  for path in ["/Cases/a.mp4", "/Cases/a.txt"] { plan.set_file(path, false) }
  expect Script(plan).text.lines() == [
    "+ */",
    "- /Cases/a.mp4",
    "- /Cases/[[]old]/**.[mM][pP]4",
    "+ /Cases/**.[mM][pP]4",
    "- *.[mM][pP]4",
    "- /Cases/a.txt",
    "- /Cases/[[]old]/**",
    "- /Events/**",
    "+ /**",
    "- *",
  ]
}

test "the command names the listing's own folder, safely quoted" {
  expect command("/srv/Jo's share/").contains(` '/srv/Jo'\''s share/' `)
  expect command(each("", "/", "D:/Share/")).contains(" SOURCE/ ")
}

// A small rsync that reads the finished text. Unlike the model in the proofs, it splits the lines
// itself, knows all the wildcards, and stays out of any folder that's excluded.
fn rsync_copies(text: Str, path: Str) -> Bool {
  paths.folders_of(path)[1..].all(folder => is_let_through(text, folder.trim_suffix("/"), true))
    and is_let_through(text, path, false)
}

fn is_let_through(text: Str, path: Str, is_folder: Bool) -> Bool {
  for line in text.lines() {
    if line.ends_with("/") and not is_folder { continue }
    pattern = line[2..].trim_suffix("/")
    subject = if pattern.starts_with("/") { path } else { paths.name_of(path) }
    is_wild = pattern.bytes.any(byte => byte is '*' | '?' | '[')
    is_caught = if is_wild { wildmatch(pattern, subject) } else { pattern == subject }
    if is_caught { return line.starts_with("+ ") }
  }

  true
}

fn wildmatch(pattern: [u8], text: [u8]) -> Bool {
  if pattern.is_empty() { return text.is_empty() }
  if pattern[0] == '*' {
    crosses = pattern.starts_with("**")
    if wildmatch(pattern[if crosses { 2 } else { 1 }..], text) { return true }
    return not text.is_empty() and (crosses or text[0] != '/') and wildmatch(pattern, text[1..])
  }

  byte = text.first() else return false
  (is_match, length) = match pattern[0] {
    '?' => (byte != '/', 1)
    '\\' => (pattern.get(1) == byte, 2)
    '[' => {
      end = pattern.find(']') else return false
      (pattern[1..end].has(byte), end + 1)
    }
    else => (pattern[0] == byte, 1)
  }

  is_match and wildmatch(pattern[length..], text[1..])
}

// These are few, so that steps often meet, and each could be mistaken for a pattern.
const names: List<Text> = [
  "a",
  "a b ",
  "*",
  "**",
  "?",
  "[a]",
  `\a`,
  "é.tmp",
  "a.TMP",
  ".tmp",
  "a.t*",
]

type Name = Int where 0 <= it < 11
type Place = shallow(Name) | deep(Name, Name)

type Step =
  | tick_folder(Place)
  | untick_folder(Place)
  | tick_contents(Place)
  | tick_all_files
  | set_file(Place, Name, Bool)
  | set_type(Name, Bool)
  | keep(Place, Name)

fn Place.folder(self) -> Text {
  match self {
    :shallow(name) => "/{names[name]}/"
    :deep(outer, inner) => "/{names[outer]}/{names[inner]}/"
  }
}

fn files_in(folder: Str) -> List<Text> { names.map(name => "{folder}{name}") }

test "rsync copies exactly the ticked files, whatever they're called" (
  steps: [Step; 6],
  other: Place,
) {
  var plan = Plan(), folders: List<Text> = ["/", other.folder()]
  for step in steps {
    match step {
      :tick_folder(place) => plan.tick_folder(place.folder())
      :untick_folder(place) => plan.untick_folder(place.folder())
      :tick_contents(place) => plan.tick_contents(place.folder(), files_in(place.folder())[4..8])
      :tick_all_files => plan.tick_folder("/")
      :set_file(place, name, is_ticked) => plan.set_file("{place.folder()}{names[name]}", is_ticked)
      :set_type(name, is_excluded) =>
        plan.set_type_excluded(paths.type_of(names[name]) else "tmp", is_excluded)
      :keep(place, name) => {
        file_type = paths.type_of(names[name]) else "tmp"
        plan.set_type_excluded(file_type, true)
        plan.set_kept(Keep { folder: place.folder(), file_type }, true)
      }
    }

    if step is :tick_folder(place)
        | :untick_folder(place)
        | :tick_contents(place)
        | :keep(place, _)
        | :set_file(place, _, _) {
      folders.push(place.folder())
    }
  }

  text = Script(plan).text
  for path in folders.flat_map(files_in) { expect rsync_copies(text, path) == plan.is_ticked(path) }
}
