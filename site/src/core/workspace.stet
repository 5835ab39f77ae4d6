// All that Undo can bring back. The listing is frozen so that its steps can share it.
import ./listing { Listing }
import ./plan { Plan }

pub data Workspace { plan: Plan = Plan(), current: Frozen<Listing>? = none }

pub fn Workspace.starting(first: Listing, plan: Plan = Plan()) -> Workspace {
  Workspace { plan, current: Frozen.of(first) }
}
