import ./helpers { day, listing_of, listing_with }
import ./plan { Keep }
import ./reader
import ./rules

test "a new file isn't left out for having a deleted file's name" {
  var workspace = Workspace.starting(listing_of(["1 2026-10-01 a", "1 2026-10-01 draft"]))
  workspace.plan.tick_folder("/")
  workspace.plan.set_file("/draft", false)
  workspace.move_on(listing_of(["1 2026-10-01 a"]))
  workspace.move_on(listing_of(["1 2026-10-01 a", "9 2026-12-01 draft"]))
  expect workspace.plan.rule_for("/draft") == :folder("/", true)
}

test "a wrong listing that's corrected loses no choices" {
  first = listing_of(["1 2026-10-01 a"])
  var workspace = Workspace.starting(first)
  workspace.plan.set_file("/a", true)
  workspace.move_on(listing_of(["1 2026-11-01 Elsewhere/b"]))
  workspace.correct(listing_of(["2 2026-11-01 a"]))
  expect workspace.plan.is_ticked("/a") and workspace.earlier == Frozen.of(first)
}

test "a copy reads back, unless it has been damaged" {
  var workspace = Workspace.starting(listing_of(["1 2026-10-01 a", "1 2026-10-01 b"]))
  workspace.plan.tick_folder("/Cases/")
  text = json.encode(workspace)
  expect Workspace.from_copy(text) == workspace
  expect Workspace.from_copy(
    each("", `{}`, text.replace(`"/b"`, `"/a"`), text.replace("/Cases/", `/Cases\n- /`))
  ) is none
}

test "a copy can't name a folder as a file, or a file as a vital folder" {
  var workspace = Workspace.starting(listing_of(["1 2026-10-01 a"]))
  workspace.plan.set_file("/named", true)
  workspace.plan.set_vital("/Vital/", true)
  text = json.encode(workspace)
  expect Workspace.from_copy(text) == workspace
  expect Workspace.from_copy(text.replace("/named", "/named/")) is none
  expect Workspace.from_copy(text.replace("/Vital/", "/Vital")) is none
}

test "a copy can keep only an excluded type, and only in a folder that a rule could name" {
  var workspace = Workspace.starting(listing_of(["1 2026-10-01 a"]))
  workspace.plan.set_type_excluded("mp4", true)
  workspace.plan.set_kept(Keep { folder: "/Cases/", file_type: "mp4" }, true)
  text = json.encode(workspace)
  expect Workspace.from_copy(text) == workspace
  expect Workspace.from_copy(text.replace("/Cases/", each("/Cases", `/Cases\n- /`))) is none
  expect Workspace.from_copy(text.replace(`["mp4"]`, "[]")) is none
}

const files: List<Text> = ["/a.txt", "/A/a.tmp", "/A/b.txt", "/A/B/a.txt", "/A/B/c.TMP"]
const folders: List<Text> = ["/", "/A/", "/A/B/"]

type FileAt = Int where 0 <= it < 5
type FolderAt = Int where 0 <= it < 3

type Step =
  | toggle_file(FileAt)
  | set_folder(FolderAt, Bool)
  | tick_contents(FolderAt)
  | toggle_type
  | set_kept(FolderAt, Bool)
  | move_on([Bool; 5])
  | correct([Bool; 5])

// What README.md says of ticks, held as an answer for each file and folder, with no rules at all.
data Model {
  listed: List<Text>,
  takes_new_files: List<Bool> = [false, false, false],
  is_chosen: Map<Text, Bool> = Map(),
  exceptions: Set<Text> = Set(),
  excludes_tmp: Bool = false,
  keeps_tmp: List<Bool> = [false, false, false],
}

fn Model.is_excluded(self, path: Str) -> Bool {
  @excludes_tmp and path.lower_ascii().ends_with(".tmp") and not @is_kept(path)
}

fn Model.is_kept(self, path: Str) -> Bool {
  path.lower_ascii().ends_with(".tmp") and @keeps_tmp[..path.count("/")].has(true)
}

fn Model.is_ticked(self, path: Str) -> Bool {
  by_folder = @takes_new_files[path.count("/") - 1]
  if not @listed.has(path) { return by_folder and not @is_excluded(path) }
  @exceptions.has(path) or ((@is_chosen.get(path) else by_folder) and not @is_excluded(path))
}

fn Model.set_folder(edit self, at: FolderAt, is_ticked: Bool) {
  for inner in at..3 { @takes_new_files[inner] = is_ticked }
  @is_chosen.retain((path, _) => not path.starts_with(folders[at]))
}

fn Model.follow(edit self, step: Step) {
  match step {
    :toggle_file(at) => {
      is_ticked = not @is_ticked(files[at])
      @is_chosen[files[at]] = is_ticked
      _ = @exceptions.swap_remove(files[at])
      if is_ticked and @is_excluded(files[at]) { @exceptions.add(files[at]) }
    }
    :set_folder(at, is_ticked) => {
      @set_folder(at, is_ticked)
      if not is_ticked {
        @exceptions.retain(path => not path.starts_with(folders[at]))
      }
    }
    :tick_contents(at) => {
      @set_folder(at, false)
      for path in @listed.filter(it => it.starts_with(folders[at])) { @is_chosen[path] = true }
    }
    :toggle_type => {
      @excludes_tmp = not @excludes_tmp
      @keeps_tmp.fill(false)
    }
    :set_kept(at, is_kept) => @keeps_tmp[at] = is_kept
    :move_on(exists) => {
      @is_chosen.retain((path, _) => @listed.has(path))
      @exceptions.retain(path => @listed.has(path))
      @listed = those_that(files, exists)
    }
    :correct(exists) => @listed = those_that(files, exists)
  }
}

fn those_that(among: [Text], exists: [Bool]) -> List<Text> {
  among.filter(path => exists[among.find(path) else panic("it's one of them")])
}

test "over the months, listed files' ticks stay and all others follow their folders" (
  steps: [Step; 12],
) {
  var workspace = Workspace.starting(listing_with(files)), model = Model { listed: files }
  for step in steps {
    match step {
      :toggle_file(at) if not model.listed.has(files[at]) => continue
      :toggle_file(at) => workspace.plan.set_file(files[at], not model.is_ticked(files[at]))
      :set_folder(at, true) => workspace.plan.tick_folder(folders[at])
      :set_folder(at, false) => workspace.plan.untick_folder(folders[at])
      :tick_contents(at) => workspace.plan.tick_contents(folders[at], model.listed)
      :toggle_type => workspace.plan.set_type_excluded("tmp", not model.excludes_tmp)
      :set_kept(_, _) if not model.excludes_tmp => continue
      :set_kept(at, is_kept) =>
        workspace.plan.set_kept(Keep { folder: folders[at], file_type: "tmp" }, is_kept)
      :move_on(exists) => workspace.move_on(listing_with(those_that(files, exists)))
      :correct(exists) => workspace.correct(listing_with(those_that(files, exists)))
    }

    model.follow(step)
    shown = workspace.plan.in_force(Set.of(workspace.current?.paths() else []))
    expect files.filter(it => shown.is_ticked(it)) == files.filter(it => model.is_ticked(it))
    written = rules.in_order(shown)
    for path in files {
      expect written.first_where(rule => rules.matches(rule, path)) == shown.rule_for(path)
    }
  }
}

// Every listing has the first of these. The others make it start from one folder or another.
const on_disk: List<Text> = [
  "/srv/share/A/B/draft.tmp",
  "/srv/share/A/B/A/b",
  "/srv/share/A/c",
  "/srv/share/B/draft.tmp",
  "/srv/A/d",
]

// Which of those others exist.
data Disk {
  has_one_deeper: Bool = false,
  has_one_in_a: Bool = false,
  has_one_in_b: Bool = false,
  has_one_above_share: Bool = false,
}

// Alone, these start from /srv/share/ and from /srv/.
const share = Disk { has_one_in_b: true }
const too_high = Disk { ..share, has_one_above_share: true }

fn Disk.listing(self, old_start: Str? = none) -> Listing {
  exists = [true, @has_one_deeper, @has_one_in_a, @has_one_in_b, @has_one_above_share]
  text = those_that(on_disk, exists).map(path => "1 2026-10-01 {path}").join("\n")
  reader.read(text, day("2027-01-09"), old_start: old_start).listing
}

// Pastes a listing as the page does.
fn Workspace.paste(edit self, disk: Disk, is_correction: Bool = false) {
  pasted = disk.listing(old_start: @basis(is_correction)?.old_start)
  if is_correction { @correct(pasted) } else { @move_on(pasted) }
}

// Whether each file on the disk is ticked, and whether it's vital.
fn fates(workspace: Workspace) -> List<(Bool, Bool)> {
  start = workspace.current?.start else panic("there's a listing")
  on_disk.map(path => if path.strip_prefix(start) is some(rest) {
    (workspace.plan.is_ticked("/{rest}"), workspace.plan.is_vital("/{rest}"))
  } else {
    (false, false)
  })
}

data FirstChoices {
  ticks_all_files: Bool,
  excludes_tmp: Bool,
  ticks_the_draft: Bool,
  is_the_draft_vital: Bool,
  ticks_a: Bool,
  keeps_tmp_in_b: Bool,
}

fn planned_on_disk(disk: Disk, choices: FirstChoices) -> Workspace {
  first = disk.listing()
  var workspace = Workspace.starting(first)
  draft = first.entries[0].path
  if choices.ticks_all_files { workspace.plan.tick_folder("/") }
  workspace.plan.set_type_excluded("tmp", choices.excludes_tmp)
  workspace.plan.set_file(draft, choices.ticks_the_draft)
  workspace.plan.set_vital(draft.trim_suffix("draft.tmp"), choices.is_the_draft_vital)
  if choices.ticks_a {
    workspace.plan.tick_folder("/A/")
  } else {
    workspace.plan.untick_folder("/A/")
  }

  if choices.excludes_tmp {
    workspace.plan.set_kept(Keep { folder: "/B/", file_type: "tmp" }, choices.keeps_tmp_in_b)
  }

  workspace.marks.set_always(:folder("/B/"), true)
  workspace
}

test "no listing changes which files on the disk are ticked or vital, unless it leaves them outside" (
  first: Disk,
  choices: FirstChoices,
  pastes: [(Disk, Bool); 3],
) {
  var workspace = planned_on_disk(first, choices)
  var before = fates(workspace)
  for (disk, is_correction) in pastes {
    // Only a first listing's replacement can move the start below the old start.
    if is_correction and workspace.earlier is none {
      for at, path in on_disk {
        if not path.starts_with(disk.listing().start) { before[at] = (false, false) }
      }
    }

    workspace.paste(disk, is_correction: is_correction)
    expect fates(workspace) == before
  }
}

test "a wrong listing leaves no trace, whatever folder it starts from" (
  first: Disk,
  choices: FirstChoices,
  wrong: Disk,
  right: Disk,
) {
  var mistaken = planned_on_disk(first, choices), direct = planned_on_disk(first, choices)
  mistaken.paste(wrong)
  mistaken.paste(right, is_correction: true)
  direct.paste(right)
  expect mistaken == direct
}

type DiskAt = Int where 0 <= it < 5

type Choice =
  | file(DiskAt, Bool)
  | folder(DiskAt, up: FolderAt, Bool)
  | vital(DiskAt, up: FolderAt)
  | keep(DiskAt, up: FolderAt)

// Makes a choice for a file on the disk or a folder round it, if that's under the listing's start.
fn Workspace.choose(edit self, choice: Choice) {
  (at, up) = match choice {
    :file(at, _) => (at, 0)
    :folder(at, up, _) | :vital(at, up) | :keep(at, up) => (at, up)
  }

  path = paths.seen_from(on_disk[at], @current?.start else panic("there's a listing")) else return
  folder = paths.folders_of(path).reversed().get(up) else paths.all_files
  match choice {
    :file(_, is_ticked) => @plan.set_file(path, is_ticked)
    :folder(_, _, true) => @plan.tick_folder(folder)
    :folder(_, _, false) => @plan.untick_folder(folder)
    :vital(_, _) => @plan.set_vital(folder, true)
    :keep(_, _) => {
      @plan.set_type_excluded("tmp", true)
      @plan.set_kept(Keep { folder, file_type: "tmp" }, true)
    }
  }
}

test "whatever was chosen under a wrong listing, its correction changes no file in the right folder" (
  first: Disk,
  choices: FirstChoices,
  wrong: Disk,
  later_choices: [Choice; 8],
  right: Disk,
) {
  var workspace = planned_on_disk(first, choices)
  workspace.paste(wrong)
  for choice in later_choices { workspace.choose(choice) }
  before = fates(workspace)
  workspace.paste(right, is_correction: true)
  start = workspace.current?.start else panic("there's a listing")
  for at, path in on_disk {
    if path.starts_with(start) { expect fates(workspace)[at] == before[at] }
  }
}

test "a first listing's replacement starts where it would alone, with the choices under it" (
  first: Disk,
  choices: FirstChoices,
  rounds: [([Choice; 4], Disk); 3],
) {
  var workspace = planned_on_disk(first, choices)
  for (more_choices, right) in rounds {
    for choice in more_choices { workspace.choose(choice) }
    before = fates(workspace)
    workspace.paste(right, is_correction: true)
    alone = right.listing()
    expect workspace.current == Frozen.of(alone)
    for at, path in on_disk {
      if path.starts_with(alone.start) { expect fates(workspace)[at] == before[at] }
    }
  }
}

test "a first listing's replacement is on its own drive, and takes no tick from a folder beside it" {
  var workspace = Workspace.starting(listing_of(["1 2026-10-01 E:/a", "1 2026-10-01 E:/A/b"]))
  workspace.plan.tick_folder("/A/")
  old_start = workspace.basis(true)?.old_start
  both = "1 2026-10-01 D:/Share/a\n1 2026-10-01 E:/a"
  expect reader.read(both, day("2027-01-09"), old_start: old_start).listing.start == "D:/Share/"
  workspace.correct(listing_of(["1 2026-10-01 E:/Share/a", "1 2026-10-01 E:/Share/A/b"]))
  expect workspace.plan.folders.is_empty()
}

test "a later listing isn't taken for the first when the one before it can't be read" {
  var workspace = Workspace.starting(share.listing())
  workspace.paste(Disk { ..share, has_one_in_a: true })
  workspace.earlier = none
  workspace.paste(Disk {}, is_correction: true)
  expect workspace.current?.start == "/srv/share/"
}

test "choices made in a listing that started too high outlast its correction" {
  var workspace = Workspace.starting(share.listing())
  workspace.paste(too_high)
  workspace.plan.tick_folder("/")
  workspace.plan.untick_folder("/share/B/")
  workspace.plan.set_vital("/", true)
  workspace.paste(share, is_correction: true)
  expect workspace.plan.folders == Map.of_pairs([("/", true), ("/B/", false)])
  expect workspace.plan.vital.keys() == ["/"]
}

test "a type stays kept for its files when a correction moves the start to or into its folder" {
  var workspace = Workspace.starting(share.listing())
  workspace.paste(too_high)
  workspace.plan.set_type_excluded("tmp", true)
  for folder in [each("/", "/share/"), "/share/B/", "/A/"] {
    workspace.plan.set_kept(Keep { folder, file_type: "tmp" }, true)
  }

  workspace.paste(share, is_correction: true)
  expect workspace.plan.keeps.keys().map(it => it.folder) == ["/", "/B/"]
}

test "a wrong listing with nothing in the old start is taken for that folder, moved" {
  var workspace = Workspace.starting(share.listing())
  workspace.plan.tick_folder("/B/")
  workspace.move_on(listing_of(["1 2026-10-01 /srv/A/d", "1 2026-10-01 /srv/B/e"]))
  expect workspace.plan.is_ticked("/B/e")

  // The right listing shows that it hadn't moved, so the tick goes back to the folder it was made
  // for.
  workspace.paste(too_high, is_correction: true)
  expect workspace.plan.folders.keys() == ["/share/B/"]
}

// Folders as Windows and Linux spell them, each with a name for the drive or server that it's on.
const spellings: List<(Text, Text)> = [
  (`D:\Share\`, "D"),
  (`d:\Share\`, "D"),
  (`D:\`, "D"),
  (`E:\Share\`, "E"),
  (`\\office\share\`, "office"),
  (`\\OFFICE\other\`, "office"),
  (`\\office2\share\`, "office2"),
  (`\\?\F:\Share\`, "F"),
  (`\\?\G:\Share\`, "G"),
  (`\\?\UNC\north\share\`, "north"),
  (`\\?\UNC\south\share\`, "south"),
  (`\srv\share\`, "Linux"),
]

type Spelling = Int where 0 <= it < 12

fn as_one_name(path: Str) -> Text { path.replace(`\`, "/").lower_ascii() }

test "whatever drives a listing has, each line is its real file with its real tick, or is reported" (
  first: Spelling,
  places: [(Spelling, Bool); 4],
) {
  (old_start, old_drive) = spellings[first]
  before = listing_of(["1 2026-10-01 {old_start}In\\k", "1 2026-10-01 {old_start}Out\\k"])
  var workspace = Workspace.starting(before)
  workspace.plan.tick_folder("/")
  workspace.plan.untick_folder("/Out/")

  drives = places.map(it => spellings[it.0].1)
  written = List.filled_by(4, at => {
    "{spellings[places[at].0].0}{if places[at].1 { "In" } else { "Out" }}\\{at}"
  })

  text = written.map(path => "1 2026-11-02 {path}").join("\n")
  alone = reader.read(text, day("2027-01-09"))
  later = reader.read(text, day("2027-01-09"), old_start: before.start)
  later_drive = if drives.has(old_drive) { old_drive } else { drives[0] }
  for (reading, drive) in [(alone, drives[0]), (later, later_drive)] {
    read = [0, 1, 2, 3].filter(at => drives[at] == drive)
    expect reading.skipped.map(it => it.number - 1) == [0, 1, 2, 3].filter(at => not read.has(at))
    expect reading.listing.paths().map(path => as_one_name(reading.listing.start + path[1..]))
      == read.map(at => as_one_name(written[at]))
  }

  // If no file is in the old start, the listing's own start is taken for it.
  if not written.any(path => as_one_name(path).starts_with(as_one_name(old_start))) { return }
  workspace.move_on(later.listing)
  for path in later.listing.paths() {
    inside = as_one_name(later.listing.start + path[1..]).strip_prefix(as_one_name(old_start))
    expect workspace.plan.is_ticked(path) == (inside is some(it) and not it.starts_with("out/"))
  }
}
