// Stores the workspace in the browser, with a history of it for Undo.
import codec
import sha256
import storage
import extra/undo
import ./core/listing { Listing }
import ./core/marks { Marks }
import ./core/plan { Plan }
import ./core/slips { Backlog }
import ./core/space { Schedule }
import ./core/workspace { Workspace }

const undo_steps = 100

var history = undo.History<Workspace>.new(undo_steps)

// The plan is saved apart from the listing, so that a tick doesn't write every file out again.
// After another tab's change, Undo here would erase it.
live plans = storage.records<Plan>("plans", on.outside_change: @history.clear())
live schedules = storage.records<Schedule>("schedules", on.outside_change: @history.clear())
live listings = storage.records<Frozen<Listing>>("listings", on.outside_change: @history.clear())
live backlogs = storage.records<Frozen<Backlog>>("backlogs", on.outside_change: @history.clear())
live markings = storage.records<Marks>("marks", on.outside_change: @history.clear())

// Undo can't take back a download, so this isn't part of the workspace. It outlasts Start over, so
// it holds only a fingerprint of the rules, which have files' names in them.
live downloads = storage.records<Text>("downloads")

pub live is_loading = @plans.is_loading
  or @schedules.is_loading
  or @listings.is_loading
  or @backlogs.is_loading
  or @markings.is_loading

pub live is_damaged = not (
  @plans.unreadable
    + @schedules.unreadable
    + @listings.unreadable
    + @backlogs.unreadable
    + @markings.unreadable
).is_empty()

// This may remember files that have gone. The page shows and writes `desk.plan`.
pub live plan: Plan = @plans.all.get("current") else Plan()
pub live schedule: Schedule = @schedules.all.get("current") else Schedule {}
pub live current: Frozen<Listing>? = @listings.all.get("current")
pub live earlier: Frozen<Listing>? = @listings.all.get("earlier")
pub live backlog: Frozen<Backlog> = @backlogs.all.get("current") else Frozen.of(Backlog())
pub live marks: Marks = @markings.all.get("current") else Marks()
live last_download: Text? = @downloads.all.get("rules")
pub live can_undo = @history.can_undo()
pub live can_redo = @history.can_redo()

pub fn workspace() -> Workspace {
  Workspace {
    plan: @plan,
    schedule: @schedule,
    current: @current,
    earlier: @earlier,
    backlog: @backlog,
    marks: @marks,
  }
}

pub fn change(make_change: fn(edit Workspace)) {
  var changed = workspace()
  @history.change(edit changed, make_change)
  store(changed)
}

pub fn undo() {
  var changed = workspace()
  if @history.undo(edit changed) { store(changed) }
}

pub fn redo() {
  var changed = workspace()
  if @history.redo(edit changed) { store(changed) }
}

pub fn note_download(rules: Str) { @downloads.set("rules", fingerprint_of(rules)) }

pub fn has_downloaded_other_than(rules: Str) -> Bool {
  @last_download is some(last) and last != fingerprint_of(rules)
}

fn fingerprint_of(rules: Str) -> Text { codec.hex(sha256.sha256(rules)) }

// Older versions of the page stored the rules themselves.
task replace_stored_rules {
  restart on @last_download

  if @last_download is some(last) and codec.from_hex(last) is none { note_download(copy last) }
}

pub fn forget_unreadable() {
  for key in copy @plans.unreadable { @plans.remove(key) }
  for key in copy @schedules.unreadable { @schedules.remove(key) }
  for key in copy @listings.unreadable { @listings.remove(key) }
  for key in copy @backlogs.unreadable { @backlogs.remove(key) }
  for key in copy @markings.unreadable { @markings.remove(key) }
  for key in copy @downloads.unreadable { @downloads.remove(key) }
}

fn store(changed: Workspace) {
  if changed.plan != @plan { @plans.set("current", changed.plan) }
  if changed.schedule != @schedule { @schedules.set("current", changed.schedule) }
  if changed.backlog != @backlog { @backlogs.set("current", changed.backlog) }
  if changed.marks != @marks { @markings.set("current", changed.marks) }
  store_listing("current", changed.current)
  store_listing("earlier", changed.earlier)
}

fn store_listing(key: Str, listing: Frozen<Listing>?) {
  if listing == @listings.all.get(key) { return }
  if listing is some(it) { @listings.set(key, it) } else { @listings.remove(key) }
}
