// What follows from the saved workspace, and the things that a person can do to it.
import widgets/dialog
import widgets/toasts
import ./core/arrivals { Comparison }
import ./core/example
import ./core/gaps { find_gaps }
import ./core/listing { Entry, Listing }
import ./core/paths
import ./core/plan { Keep, Plan }
import ./core/script { Script }
import ./core/slip_groups { Scope }
import ./core/slips { Backlog, Slip }
import ./core/space { Load, Schedule }
import ./core/survey { survey }
import ./core/workspace { Workspace }
import ./saved
import ./words

pub live schedule = saved.schedule
pub live entries: List<Entry> = saved.current?.entries else []
pub live skipped_lines = saved.current?.skipped_lines else 0
pub live by_path = Map.of(@entries, entry => (entry.path, entry))
live listed = Set.of(@by_path.keys())
pub live plan = saved.plan.in_force(@listed)
pub live found = survey(@plan, @entries)
pub live total = @found.tally(paths.all_files)
pub live gaps = find_gaps(@plan, @found)
pub live script = Script(@plan)
pub live is_download_stale = saved.has_downloaded_other_than(@script.text)

pub live load = if saved.current is some(listing) {
  space.load_of(@found.verdicts, listing.as_of)
} else {
  Load {}
}

pub live comparison: Comparison? = if saved.earlier is some(earlier)
    and saved.current is some(current) {
  arrivals.compare(earlier.lined_up_with(current), current)
} else {
  none
}

live backlog = if saved.current is some(current) {
  saved.backlog.lined_up_with(current)
} else {
  Backlog()
}

pub live slipped = slips.find(saved.plan, @found.verdicts, @comparison, @backlog)
pub live marks = saved.marks
pub live triage = @marks.triage(@slipped)

pub live can_skip_ahead = @entries == example.first_listing().entries

// Whatever was done, no rule names a file that the tree doesn't show.
tested claim (every path, _ in @plan.files { @by_path.has(path) })
  and every path in @plan.exceptions { @by_path.has(path) }

// The path of the row that's picked in the tree.
pub var picked: Text = paths.all_files

pub fn pick(path: Str) { @picked = path }

// On a narrow screen, the tree may be well above whatever names the path.
pub fn show_in_tree(path: Str) {
  @picked = path
  Window.scroll_into_view("files")
}

// An offer to undo is withdrawn at the next change, or it would undo that one instead.
action offer_undo(news: Text) {
  restart if running

  if await toasts.show_with_button(news, "Undo that") { saved.undo() }
}

fn change(make_change: fn(edit Workspace)) {
  offer_undo.stop()
  saved.change(make_change)
}

pub fn undo() {
  offer_undo.stop()
  saved.undo()
}

// There's already a plan only if its listing couldn't be read.
pub fn use_first(first: Listing) {
  change(it => it = Workspace { ..it, current: Frozen.of(first), earlier: none })
}

pub fn restore(copied: Workspace) {
  saved.forget_unreadable()
  change(it => it = copy copied)
}

pub fn move_on(later: Listing) { change(it => it.move_on(later)) }
pub fn correct(corrected: Listing) { change(it => it.correct(corrected)) }
pub fn skip_ahead() { move_on(example.later_listing()) }
pub fn open_example() { change(it => it = example.workspace()) }

pub action start_over() {
  skip if running

  detail = "This browser will forget your listings, your ticks, your vital folders and what you've set aside."
  if await dialog.confirm(
    "Start over?",
    detail: detail,
    accept: "Forget them",
    is_destructive: true,
  ) {
    restore(Workspace {})
    @picked = paths.all_files
    offer_undo("Everything was cleared.")
  }
}

// A ticked folder with nothing more to tick is unticked, and any other is ticked.
pub fn toggle(path: Str) {
  if not paths.is_folder(path) {
    set_file(path, not @plan.is_ticked(path))
  } else if @plan.takes_new_files(path) and @found.tally(path).is_complete() {
    untick_folder(path)
  } else {
    tick_folder(path)
  }
}

pub fn set_file(path: Str, is_ticked: Bool) { change(it => it.plan.set_file(path, is_ticked)) }
pub fn tick_folder(folder: Str) { choose(folder, it => it.tick_folder(folder)) }
pub fn untick_folder(folder: Str) { choose(folder, it => it.untick_folder(folder)) }

pub fn tick_contents(folder: Str) {
  files = @by_path.keys()
  choose(folder, it => it.tick_contents(folder, files))
}

// The choices that this replaces may be in closed branches, so the person is told of them.
fn choose(folder: Str, make_choice: fn(edit Plan)) {
  var changed = copy saved.plan
  make_choice(edit changed)
  if changed == saved.plan { return }
  replaced = @plan.choices_replaced(changed, folder)
  change(it => it.plan = copy changed)
  if replaced > 0 {
    offer_undo(
      "That replaced {replaced.with_noun("choice", "choices")} inside {words.name(folder)}."
    )
  }
}

pub fn tick_files(files: [Text]) {
  change(it => for path in files { it.plan.set_file(path, true) })
}

pub fn set_vital(folder: Str, is_vital: Bool) { change(it => it.plan.set_vital(folder, is_vital)) }

pub fn set_type_excluded(file_type: Str, is_excluded: Bool) {
  change(it => it.set_type_excluded(file_type, is_excluded))
}

pub fn set_kept(folder: Str, file_type: Str, is_kept: Bool) {
  change(it => it.plan.set_kept(Keep { folder, file_type }, is_kept))
}

pub fn set_named(chosen: [Slip], is_marked: Bool) {
  change(it => it.marks.set_named(chosen, is_marked))
}

pub fn set_always(scope: Scope, is_marked: Bool) {
  change(it => it.marks.set_always(scope, is_marked))
}

pub fn set_schedule(chosen: Schedule) { change(it => it.schedule = chosen) }
