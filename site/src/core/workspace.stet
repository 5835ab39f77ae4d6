// All that Undo can bring back. The large parts are frozen so that its steps can share them.
import json { Json }
import ./arrivals
import ./listing { Entry, Listing }
import ./marks { Marks }
import ./paths { is_path }
import ./plan { Plan, treats_alike }
import ./slips { Backlog, Slip }
import ./space { Schedule }
import ./survey

part proofs/workspace

pub data Workspace {
  plan: Plan = Plan(),
  schedule: Schedule = Schedule {},
  current: Frozen<Listing>? = none,
  earlier: Frozen<Listing>? = none,
  backlog: Frozen<Backlog> = Frozen.of(Backlog()),
  marks: Marks = Marks(),
}

pub Workspace is Json

// Reads a copy that was saved to a file, unless it's damaged or is some other file.
pub fn Workspace.from_copy(text: Str) -> Workspace? {
  copied = try json.try_decode<Workspace>(text)
  current = try copied.current
  if current.is_usable() and (copied.earlier?.is_usable() else true) { copied } else { none }
}

pub fn Workspace.starting(first: Listing) -> Workspace { Workspace { current: Frozen.of(first) } }

// A type's mark ends with its exclusion.
pub fn Workspace.set_type_excluded(edit self, file_type: Str, is_excluded: Bool) {
  require paths.is_type(file_type)
  claim @marks.file_types.has(file_type) == (is_excluded and (old @marks).file_types.has(file_type))

  @plan.set_type_excluded(file_type, is_excluded)
  if not is_excluded { @marks.set_always(:file_type(file_type), false) }
}

// Returns every slip. The page works out the same in parts, so that a tick doesn't redo them all.
pub fn Workspace.slips(self) -> List<Slip> {
  claim every slip in result {
    not @plan.is_ticked(slip.path()) and slip.verdict.is_exposed == @plan.is_vital(slip.path())
  }

  claim has_the_backlog(self, result)
  claim flags_namesakes(self, result)

  current = @current else return []
  verdicts = current.entries.map(entry => survey.judge(@plan, entry))
  comparison = @earlier.map(earlier => arrivals.compare(earlier.lined_up_with(current), current))
  slips.find(@plan, verdicts, comparison, @backlog.lined_up_with(current))
}

// The listing that a pasted one is lined up with, and the start that it's read with. That's the
// listing before it. A first listing's replacement has none before it, so it's lined up with the
// wrong one, which `is_replaced`, but is free to start elsewhere.
pub data Basis { listing: Frozen<Listing>, old_start: Text?, is_replaced: Bool = false }

// This is none only until there's a listing.
pub fn Workspace.basis(self, is_correction: Bool) -> Basis? {
  current = try @current
  preceding = if is_correction { @earlier } else { @current }
  if preceding is some(before) { return Basis { listing: before, old_start: before.start } }

  // The backlog outlasts an earlier listing that can't be read, and still has its start.
  old_start: Text? = if @backlog.start.is_empty() { none } else { @backlog.start }
  Basis { listing: current, old_start, is_replaced: true }
}

// Moves on to a later listing, which is compared with the one that was current.
pub fn Workspace.move_on(edit self, later: Listing) {
  spec old_start = old_start_in(later, old self)
  claim new_files_follow_their_folders(old self, old_start, @plan)
  claim only_files_are_forgotten(old @plan, old_start, @plan)
  claim choices_stay_with_their_files(old self, old_start, @plan)
  claim takes_nothing_outside(@plan, old_start)
  claim slips_become_the_backlog(old self, @backlog)
  claim marks_follow_their_slips(old self, old_start, @marks)
  claim @current == Frozen.of(later) and @earlier == old @current and @schedule == old @schedule

  if @current is some(before) {
    still_out = @slips()
    @plan.forget_files_except(Set.of(before.paths()))
    prove every path: Text { fares_as_before(old @plan, before, path, @plan, path) }
    @backlog = Frozen.of(Backlog.of(still_out, @plan, before.start))
    @marks = @marks.for_backlog(still_out)
    folder = later.find_old_start(before.start)
    if folder != paths.all_files {
      @plan = @plan.put_beneath(folder)
      @marks = @marks.put_beneath(folder)
    }
  }

  @earlier = @current
  @current = Frozen.of(later)
}

// Puts a corrected listing in place of the current one.
pub fn Workspace.correct(edit self, corrected: Listing) {
  spec shift = (old self).shift_to(corrected)
  claim only_the_listing_is_replaced(old self, corrected, self)
  claim choices_follow_the_shift(old @plan, shift, @plan)
  claim marks_follow_the_shift(old @marks, shift, @marks)
  claim if old @current is some(wrong)
      and (agree_on_the_disk(wrong, shift, corrected)
        or (old @earlier is none and starts_beneath(corrected, wrong))) {
    treats_the_disk_alike(old @plan, wrong, @plan, corrected)
  }

  Shift { from, to } = @shift_to(corrected)
  if from != to {
    @plan = @plan.carried(from, to)
    @marks = @marks.carried(from, to)
  }

  @current = Frozen.of(corrected)
}

// What one folder is called in a wrong listing, and in its correction.
data Shift { from: Text, to: Text }

// That folder is the old start. For a first listing, it's the lower of the two listings' starts.
fn Workspace.shift_to(self, corrected: Listing) -> Shift {
  (some(wrong), some(basis)) = (@current, @basis(true))
    else return Shift { from: paths.all_files, to: paths.all_files }
  from = if basis.is_replaced {
    wrong.folder_named(corrected.start)
  } else {
    wrong.find_old_start(basis.listing.start)
  }

  Shift { from, to: corrected.find_old_start(basis.listing.start) }
}
