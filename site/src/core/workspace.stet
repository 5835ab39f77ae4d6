// All that Undo can bring back. The listing is frozen so that its steps can share it.
import ./listing { Listing }
import ./plan { Plan }
import ./space { Schedule }

pub data Workspace {
  plan: Plan = Plan(),
  schedule: Schedule = Schedule {},
  current: Frozen<Listing>? = none,
}

pub fn Workspace.starting(first: Listing) -> Workspace { Workspace { current: Frozen.of(first) } }
