// All that Undo can bring back. The listings are frozen so that its steps can share them.
import json { Json }
import ./listing { Listing }
import ./plan { Plan }
import ./space { Schedule }

pub data Workspace {
  plan: Plan = Plan(),
  schedule: Schedule = Schedule {},
  current: Frozen<Listing>? = none,
  earlier: Frozen<Listing>? = none,
}

pub Workspace is Json

// Reads a copy that was saved to a file, unless it's damaged or is some other file.
pub fn Workspace.from_copy(text: Str) -> Workspace? {
  copied = try json.try_decode<Workspace>(text)
  current = try copied.current
  if current.is_usable() and (copied.earlier?.is_usable() else true) { copied } else { none }
}

pub fn Workspace.starting(first: Listing) -> Workspace { Workspace { current: Frozen.of(first) } }

// Moves on to a later listing, which is compared with the one that was current.
pub fn Workspace.move_on(edit self, later: Listing) {
  // A new file doesn't inherit the choice for a deleted one of the same name, so it follows its
  // folder. A file that was already listed keeps its rule.
  claim if old @current is some(before) {
    every path: Text {
      if before.paths().has(path) {
        @plan.rule_for(path) == (old @plan).rule_for(path)
      } else {
        not @plan.names(path) and @plan.follows_its_folder(path)
      }
    }
  }

  // Only choices for single files are ever forgotten.
  claim @plan.folders == old @plan.folders
    and @plan.excluded_types == old @plan.excluded_types
    and @plan.vital == old @plan.vital

  claim @current == Frozen.of(later) and @earlier == old @current and @schedule == old @schedule

  if @current is some(before) { @plan.forget_files_except(Set.of(before.paths())) }
  @earlier = @current
  @current = Frozen.of(later)
}

// Puts a corrected listing in place of the current one.
pub fn Workspace.correct(edit self, corrected: Listing) {
  // No choice is lost, and the comparison is still with the same earlier listing.
  claim identical(self, Workspace { ..old self, current: Frozen.of(corrected) })

  @current = Frozen.of(corrected)
}

// A wrong listing leaves no trace once it's corrected. So what `move_on` claims of new files holds
// for those of the corrected listing too.
pub proof fn corrections_leave_no_trace(start: Workspace, wrong: Listing, right: Listing) {
  claim if moved_on(start, wrong) is some(mistaken) and moved_on(start, right) is some(direct) {
    identical(corrected(mistaken, right), direct)
  }
}

// To a proof, this is none only if the call runs out of memory.
fn moved_on(start: Workspace, later: Listing) -> Workspace? {
  var changed = copy start
  changed.move_on(later)
  changed
}

spec fn corrected(start: Workspace, right: Listing) -> Workspace {
  var changed = start
  changed.correct(right)
  changed
}
