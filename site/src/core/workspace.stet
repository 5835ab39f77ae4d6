// All that Undo can bring back. The listings are frozen so that its steps can share them.
import json { Json }
import ./listing { Listing }
import ./paths
import ./plan { Plan }
import ./space { Schedule }

pub data Workspace {
  plan: Plan = Plan(),
  schedule: Schedule = Schedule {},
  current: Frozen<Listing>? = none,
  earlier: Frozen<Listing>? = none,
}

pub Workspace is Json

// Reads a copy that was saved to a file, unless it's damaged or is some other file.
pub fn Workspace.from_copy(text: Str) -> Workspace? {
  copied = try json.try_decode<Workspace>(text)
  current = try copied.current
  if current.is_usable() and (copied.earlier?.is_usable() else true) { copied } else { none }
}

pub fn Workspace.starting(first: Listing) -> Workspace { Workspace { current: Frozen.of(first) } }

// Moves on to a later listing, which is compared with the one that was current.
pub fn Workspace.move_on(edit self, later: Listing) {
  spec top = if old @current is some(before) { later.place_of(before) } else { paths.top }

  // A new file doesn't inherit the choice for a deleted one of the same name, so it follows its
  // folder. A file that was already listed keeps its rule.
  claim if old @current is some(before) and top == paths.top {
    every path: Text {
      if before.paths().has(path) {
        @plan.rule_for(path) == (old @plan).rule_for(path)
      } else {
        not @plan.names(path) and @plan.follows_its_folder(path)
      }
    }
  }

  // Only choices for single files are ever forgotten.
  claim if top == paths.top {
    @plan.folders == old @plan.folders and @plan.vital == old @plan.vital
  }

  claim @plan.excluded_types == old @plan.excluded_types

  // Wherever the old top is in the later listing, ticks and marks stay with their files.
  claim if old @current is some(before) {
    every path: Text {
      every outer: Text {
        if paths.is_same_place(path, top, outer) {
          @plan.is_vital(outer) == (old @plan).is_vital(path)
            and if before.paths().has(path) {
              @plan.is_ticked(outer) == (old @plan).is_ticked(path)
            } else {
              not @plan.names(outer)
            }
        }
      }
    }
  }

  // What's outside the old top wasn't being backed up, and still isn't.
  claim every path: Text {
    if paths.is_path(path) and not paths.is_inside(path, top) { not @plan.is_ticked(path) }
  }

  claim @current == Frozen.of(later) and @earlier == old @current and @schedule == old @schedule

  if @current is some(before) {
    @plan.forget_files_except(Set.of(before.paths()))
    folder = later.place_of(before)
    if folder != paths.top { @plan = @plan.put_beneath(folder) }
  }

  @earlier = @current
  @current = Frozen.of(later)
}

// Puts a corrected listing in place of the current one.
pub fn Workspace.correct(edit self, corrected: Listing) {
  // The comparison is still with the same earlier listing.
  claim identical(self, Workspace { ..old self, current: Frozen.of(corrected), plan: @plan })

  // No choice is lost if the two have the old top in the same place.
  claim if (old self).top_in_current() == (old self).top_in(corrected) {
    identical(@plan, old @plan)
  }

  (from, to) = (@top_in_current(), @top_in(corrected))
  if from != to and from != paths.top { @plan = @plan.seen_from(from) }
  if from != to and to != paths.top { @plan = @plan.put_beneath(to) }
  @current = Frozen.of(corrected)
}

// Returns the folder in a listing that was the top of the oldest one here.
fn Workspace.top_in(self, other: Listing) -> Text {
  if @earlier is some(earlier) { return other.place_of(earlier) }
  if @current is some(current) { other.place_of(current) } else { paths.top }
}

fn Workspace.top_in_current(self) -> Text {
  if @earlier is some(earlier) and @current is some(current) {
    current.place_of(earlier)
  } else {
    paths.top
  }
}

// A wrong listing leaves no trace once it's corrected. So what `move_on` claims of new files holds
// for those of the corrected listing too. One that starts from a higher folder is only tested.
pub proof fn corrections_leave_no_trace(start: Workspace, wrong: Listing, right: Listing) {
  require start.current is some(before) and wrong.place_of(before) == paths.top
  claim if moved_on(start, wrong) is some(mistaken) and moved_on(start, right) is some(direct) {
    identical(corrected(mistaken, right), direct)
  }
}

// To a proof, this is none only if the call runs out of memory.
fn moved_on(start: Workspace, later: Listing) -> Workspace? {
  var changed = copy start
  changed.move_on(later)
  changed
}

spec fn corrected(start: Workspace, right: Listing) -> Workspace {
  var changed = start
  changed.correct(right)
  changed
}
