// All that Undo can bring back. The listings are frozen so that its steps can share them.
import json { Json }
import ./listing { Listing }
import ./plan { Plan }
import ./space { Schedule }

pub data Workspace {
  plan: Plan = Plan(),
  schedule: Schedule = Schedule {},
  current: Frozen<Listing>? = none,
  earlier: Frozen<Listing>? = none,
}

pub Workspace is Json

// Reads a copy that was saved to a file, unless it's damaged or is some other file.
pub fn Workspace.from_copy(text: Str) -> Workspace? {
  copied = try json.try_decode<Workspace>(text)
  current = try copied.current
  if current.is_usable() and (copied.earlier?.is_usable() else true) { copied } else { none }
}

pub fn Workspace.starting(first: Listing) -> Workspace { Workspace { current: Frozen.of(first) } }

// Moves on to a later listing, which is compared with the one that was current.
pub fn Workspace.move_on(edit self, later: Listing) {
  // A new file doesn't inherit the choice for a deleted one of the same name, so it follows its
  // folder. A file that was already listed keeps its rule.
  claim if old @current is some(before) {
    every path: Text {
      if before.paths().has(path) {
        @plan.rule_for(path) == (old @plan).rule_for(path)
      } else {
        not @plan.names(path)
      }
    }
  }

  if @current is some(before) { @plan.forget_files_except(Set.of(before.paths())) }
  @earlier = @current
  @current = Frozen.of(later)
}

// Puts a corrected listing in place of the current one.
pub fn Workspace.correct(edit self, corrected: Listing) { @current = Frozen.of(corrected) }
