import ./helpers { day, listing_of, listing_with }
import ./listing { Listing }
import ./plan { Keep }
import ./reader
import ./workspace { Workspace }

// Ticked and Vital are as they're named, .tmp is excluded, and Out is always set aside.
fn starting_with(places: [Text]) -> Workspace {
  var workspace = Workspace.starting(listing_with(places, month: 1))
  workspace.plan.tick_folder("/Ticked/")
  workspace.plan.set_vital("/Vital/", true)
  workspace.set_type_excluded("tmp", true)
  workspace.marks.set_always(:folder("/Out/"), true)
  workspace
}

fn waiting(workspace: Workspace) -> List<Text> {
  workspace.marks.triage(workspace.slips()).waiting.map(it => "{it.path()}").sorted()
}

test "a folder's mark covers every type beneath it, and no folder that only begins like it" {
  var workspace = starting_with([])
  workspace.move_on(listing_with(["Out/a", "Out/Deep/b.tmp", "Outer/c"], month: 1))
  expect waiting(workspace) == ["/Outer/c"]
}

test "a type's mark ends with its exclusion, and not before" {
  var workspace = starting_with([])
  workspace.move_on(listing_with(["New/a.TMP"], month: 1))
  workspace.marks.set_always(:file_type("tmp"), true)
  workspace.set_type_excluded("tmp", true)
  expect waiting(workspace).is_empty()
  for is_excluded in [false, true] { workspace.set_type_excluded("tmp", is_excluded) }
  expect waiting(workspace) == ["/New/a.TMP"]
}

test "a type's mark covers neither a slip where it's kept, nor one that was dragged from there" {
  var workspace = starting_with(["Ticked/a.tmp"])
  for folder in ["/Ticked/", "/New/"] {
    workspace.plan.set_kept(Keep { folder, file_type: "tmp" }, true)
  }

  workspace.marks.set_always(:file_type("tmp"), true)
  workspace.move_on(listing_with(["Other/a.tmp", "New/bb.tmp", "Other/ccc.tmp"], month: 1))
  expect waiting(workspace) == ["/New/bb.tmp", "/Other/a.tmp"]
}

test "Always never covers what may be astray, whatever she then does to where it came from" {
  origin = each("Ticked/a", "Vital/a")
  var workspace = starting_with([origin])
  workspace.move_on(listing_with(["Out/a"], month: 1))
  workspace.plan.tick_contents("/Ticked/", ["/Ticked/diary"])
  workspace.plan.set_vital("/Vital/", false)
  expect waiting(workspace) == ["/Out/a"]
  workspace.move_on(listing_with(["Out/Deep/a"], month: 1))
  expect waiting(workspace) == ["/Out/Deep/a"]
  workspace.marks.set_named(workspace.slips(), true)
  expect waiting(workspace).is_empty()
}

test "a vital file may be astray even within its folder, unless it's renamed there" {
  (place, is_covered) = each(("Out/Deep/a", false), ("Out/Deep/b", true))
  var workspace = starting_with(["Out/a"])
  workspace.plan.set_vital("/Out/", true)
  for _ in 0..2 { workspace.move_on(listing_with([place], month: 1)) }
  expect waiting(workspace) == ["/{place}"]
  workspace.plan.set_vital("/Out/", false)
  expect waiting(workspace) == if is_covered { [] } else { ["/{place}"] }
}

test "a file that's renamed as it moves out isn't covered either" {
  var workspace = starting_with([each("Ticked/a", "Vital/a")])
  workspace.move_on(listing_with(["Out/b"], month: 1))
  expect waiting(workspace) == ["/Out/b"]
}

test "a file that replaces a marked slip waits, unless that listing was wrong" {
  var workspace = starting_with([])
  (before, other) = ("1 2026-02-01 New/a", "2 2026-02-01 Out/a")
  workspace.move_on(listing_of([before, other]))
  workspace.marks.set_named(workspace.slips(), true)
  workspace.move_on(listing_of(["2 2026-02-01 New/a"]))
  expect waiting(workspace) == ["/New/a"]
  workspace.correct(listing_of([before]))
  expect waiting(workspace).is_empty() and workspace.slips().size == 1
}

test "a mark on the folder that a correction makes the start stays with its files" {
  right = "1 2026-01-01 /srv/share/k\n2 2026-02-01 /srv/share/new"
  var workspace = Workspace.starting(listing_of(["1 2026-01-01 /srv/share/k"]))
  workspace.move_on(listing_of([right, "3 2026-02-01 /note"]))
  workspace.marks.set_always(:folder(each("/srv/", "/srv/share/")), true)
  workspace.correct(listing_of([right]))
  expect workspace.marks.folders.keys() == ["/"] and waiting(workspace).is_empty()
}

// Any of these may hold a copy of one file, or an empty file in its place.
const copies: List<Text> = ["Downloads/a", "Ticked/a", "Vital/a", "Out/a", "Out/Deep/a"]

type Content = nothing | original | empty

fn with_copies(contents: [Content], is_reversed: Bool) -> Listing {
  var lines: List<Text> = ["99 2026-01-01 Ticked/diary"]
  for at, content in contents {
    if content == :original { lines.push("5 2026-01-01 {copies[at]}") }
    if content == :empty { lines.push("0 2026-02-01 {copies[at]}") }
  }

  if is_reversed { lines.reverse() }
  listing_of([lines.join("\n")])
}

test "whatever becomes of a file's copies and its old path, it waits just if it may be astray" (
  months: [([Content; 5], Bool); 6],
) {
  var before = months[0].0, workspace = starting_with([])
  workspace.correct(with_copies(before, months[0].1))

  // These are the places where the file was ticked, was vital, or had strayed to.
  var precious: List<Int> = [1, 2]
  for (now, is_reversed) in months[1..] {
    workspace.move_on(with_copies(now, is_reversed))
    changed = [0, 1, 2, 3, 4].filter(at => now[at] != before[at])
    strays = [0, 3, 4].filter(to => {
      if now[to] == :nothing { return false }
      origins = changed.filter(from => before[from] == now[to])
      has_arrived =
        before[to] == :nothing or (changed.has(to) and origins.any(from => now[from] == :nothing))

      if has_arrived { origins.any(from => precious.has(from)) } else { precious.has(to) }
    })

    for at in [3, 4] {
      expect waiting(workspace).has("/{copies[at]}") == strays.has(at)
    }

    (before, precious) = (now, [1, 2] + strays)
  }
}

// The rest follows three files round a disk, month after month, and knows which is which.
const names: List<Text> = ["a.txt", "bb.txt", "ccc.tmp"]
const folders: List<Text> = ["/srv/share/A/", "/srv/share/A/B/", "/srv/share/C/"]

type File = Int where 0 <= it < 3
type Folder = Int where 0 <= it < 3

// `is_high` adds a file that moves the start up to /srv/.
data Disk { places: [Folder?; 3], is_high: Bool }

type Step =
  | set_file(File, Bool)
  | set_folder(Folder, Bool)
  | set_vital(Folder, Bool)
  | set_type(Bool)
  | set_kept(Folder, Bool)
  | mark_file(File, Bool)
  | mark_folder(Folder, Bool)
  | mark_type(Bool)
  | move(File, Folder?)
  | move_on(Disk)
  | correct(Disk)

fn Disk.path(self, file: File) -> Text? { "{folders[try @places[file]]}{names[file]}" }

fn Disk.listing(self, month: Int, old_start: Str?) -> Listing {
  var lines: List<Text> = ["99 {first_of(month)} /srv/share/diary"]
  if @is_high { lines.push("98 2020-01-01 /srv/note") }
  for file in 0..3 {
    if @path(file) is some(path) { lines.push("{file + 1} 2020-01-01 {path}") }
  }

  reader.read(lines.join("\n"), day("2027-01-09"), old_start: old_start).listing
}

fn first_of(month: Int) -> Text { "{2021 + month / 12}-{(month % 12 + 1).zero_pad(2)}-01" }

// The ticks have a model of their own, so this one asks the plan.
fn local(workspace: Workspace, path: Str) -> Text {
  paths.seen_from(path, workspace.current?.start else "") else panic("every listing has the share")
}

fn is_in(workspace: Workspace, path: Str) -> Bool {
  workspace.plan.is_ticked(local(workspace, path))
}

fn vital_round(workspace: Workspace, path: Str) -> List<Text> {
  folders.filter(it => path.starts_with(it) and workspace.plan.vital.has(local(workspace, it)))
}

data Stray {
  month: Int,
  was_vital: Bool = false,
  moved_out: Bool = false,
  may_be_astray: Bool = false,
}

// A slip is known by its file, its path and the month in which it arrived.
data Model {
  month: Int = 0,
  before: Disk,
  now: Disk,
  at_paste: Workspace,
  older: List<Stray?> = [none, none, none],
  named: Set<(Int, Text, Int)> = Set(),
  always: Set<Text> = Set(),
  keepers: Set<Text> = Set(),
}

fn Model.stray(self, file: File, workspace: Workspace) -> Stray? {
  path = try @now.path(file)
  if is_in(workspace, path) { return none }
  if @month == 0 or @before.path(file) == path { return @older[file] }
  from = @before.path(file) else return Stray { month: @month }
  earlier = @older[file] else Stray { month: @month }
  Stray {
    month: @month,
    was_vital: vital_round(workspace, path).is_empty()
      and (earlier.was_vital or not vital_round(workspace, from).is_empty()),
    moved_out: earlier.moved_out or is_in(workspace, from),
    may_be_astray: earlier.may_be_astray
      or is_cared_for(workspace, from)
      or is_cared_for(@at_paste, from),
  }
}

fn is_cared_for(workspace: Workspace, path: Str) -> Bool {
  is_in(workspace, path) or not vital_round(workspace, path).is_empty()
}

// What the page would say of a file's slip: its date, its two notes and whether it waits.
fn Model.told(self, file: File, workspace: Workspace) -> (Text, Bool, Bool, Bool)? {
  (stray, path) = (try @stray(file, workspace), try @now.path(file))
  is_kept = @keepers.keys().any(it => path.starts_with(it))
  is_always = @always.keys().any(it => path.starts_with(it) or (path.ends_with(it) and not is_kept))
  is_covered = @named.has((file, path, stray.month)) or (is_always and not stray.may_be_astray)
  waits = not is_covered or not vital_round(workspace, path).is_empty()
  (first_of(stray.month - 1), stray.was_vital, stray.moved_out, waits)
}

fn Model.move_on(edit self, edit workspace: Workspace, disk: Disk) {
  @older = List.filled_by(3, file => @stray(file, workspace))
  @at_paste = copy workspace
  @at_paste.plan.forget_files_except(Set.of(workspace.current?.paths() else []))
  (@month, @before, @now) = (@month + 1, copy @now, disk)
  workspace.move_on(disk.listing(@month, workspace.basis(false)?.old_start))
}

fn Model.set_always(edit self, name: Str, is_marked: Bool) {
  if is_marked { @always.add(name) } else { _ = @always.swap_remove(name) }
}

fn slips_of(workspace: Workspace, file: File) -> List<Slip> {
  workspace.slips().filter(it => paths.name_of(it.path()) == names[file])
}

fn Model.follow(edit self, edit workspace: Workspace, step: Step) {
  match step {
    :set_file(file, is_on) =>
      workspace.plan.set_file(local(workspace, @now.path(file) else return), is_on)
    :set_folder(at, true) => workspace.plan.tick_folder(local(workspace, folders[at]))
    :set_folder(at, false) => workspace.plan.untick_folder(local(workspace, folders[at]))
    :set_vital(at, is_on) => workspace.plan.set_vital(local(workspace, folders[at]), is_on)
    :set_type(is_on) => {
      workspace.set_type_excluded("tmp", is_on)
      if is_on { return }
      @set_always(".tmp", false)
      @keepers.clear()
    }
    :set_kept(at, is_on) => {
      if workspace.plan.excluded_types.is_empty() { return }
      workspace.plan.set_kept(
        Keep { folder: local(workspace, folders[at]), file_type: "tmp" },
        is_on,
      )
      if is_on { @keepers.add(folders[at]) } else { _ = @keepers.swap_remove(folders[at]) }
    }
    :mark_file(file, is_on) => {
      slip = (Int(file), @now.path(file) else return, @stray(file, workspace)?.month else return)
      if is_on { @named.add(slip) } else { _ = @named.swap_remove(slip) }
      workspace.marks.set_named(slips_of(workspace, file), is_on)
    }
    :mark_folder(at, is_on) => {
      workspace.marks.set_always(:folder(local(workspace, folders[at])), is_on)
      @set_always(folders[at], is_on)
    }
    :mark_type(is_on) => {
      if workspace.plan.excluded_types.is_empty() { return }
      workspace.marks.set_always(:file_type("tmp"), is_on)
      @set_always(".tmp", is_on)
    }
    :move(file, place) => {
      var disk = copy @now
      disk.places[file] = place
      @move_on(edit workspace, disk)
    }
    :move_on(disk) => @move_on(edit workspace, disk)
    :correct(disk) => {
      workspace.correct(disk.listing(@month, workspace.basis(true)?.old_start))
      @now = disk
    }
  }
}

test "over the months, the slips and those that wait are the plain model's" (
  first: Disk,
  steps: [Step; 30],
) {
  var workspace = Workspace.starting(first.listing(0, none))
  var model = Model { before: first, now: first, at_paste: copy workspace }
  for step in steps {
    model.follow(edit workspace, step)
    for file in 0..3 {
      told = slips_of(workspace, file).map(it => {
        (
          "{it.notes.since}",
          it.notes.was_vital,
          it.notes.moved_out,
          workspace.marks.triage([it]).set_aside.is_empty(),
        )
      })

      expect told.size <= 1 and told.first() == model.told(file, workspace)
    }
  }
}
