// The page's state: what's saved, what follows from it, and the only ways to change it.
import storage
import ./core/example
import ./core/listing { Entry, Listing }
import ./core/paths
import ./core/plan { Plan }
import ./core/script { Script }
import ./core/survey { survey }

// A plan and its listings are saved apart, so that a tick doesn't write every file out again.
live plans = storage.records<Plan>("plans")
live listings = storage.records<Frozen<Listing>>("listings")

pub live is_loading = @plans.is_loading or @listings.is_loading
pub live plan: Plan = @plans.all.get("current") else Plan()
pub live current: Frozen<Listing>? = @listings.all.get("current")
pub live entries: List<Entry> = @current?.entries else []
pub live by_path = Map.of(@entries, entry => (entry.path, entry))
pub live found = survey(@plan, @entries)
pub live total = @found.tally("/")

// The path of the row that's picked in the tree.
pub var picked: Text? = none

pub fn pick(path: Str) { @picked = path }

pub fn start(first: Listing) {
  @plans.set("current", Plan())
  @listings.set("current", Frozen.of(first))
}

pub fn open_example() {
  @plans.set("current", example.first_plan())
  @listings.set("current", Frozen.of(example.first_listing()))
}

pub fn change_plan(change: fn(edit Plan)) {
  var changed = copy @plan
  change(edit changed)
  @plans.set("current", changed)
}

// A ticked folder with nothing more to tick is unticked, and any other is ticked.
pub fn toggle(path: Str) {
  if not paths.is_folder(path) {
    return change_plan(it => it.set_file(path, not it.is_ticked(path)))
  }

  is_done = @plan.takes_new_files(path) and @found.tally(path).is_complete()
  change_plan(it => if is_done { it.untick_folder(path) } else { it.tick_folder(path) })
}
