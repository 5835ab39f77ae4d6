import ./helpers { listing_of }
import ./listing { Listing }
import ./workspace { Workspace }

// The files are told apart by their names, so one that changes its folder has moved.
fn listed(places: [Str]) -> Listing {
  lines = places.map(place => "{paths.name_of(place).size} 2026-01-01 {place}")
  listing_of(["99 2026-01-01 Kept/diary\n{lines.join("\n")}"])
}

// Kept is ticked, Vital is vital, .tmp is excluded, and Out is always set aside.
fn starting_with(places: [Str]) -> Workspace {
  var desk = Workspace.starting(listed(places))
  desk.plan.tick_folder("/Kept/")
  desk.plan.set_vital("/Vital/", true)
  desk.set_type_excluded("tmp", true)
  desk.marks.set_always(:folder("/Out/"), true)
  desk
}

fn waiting(desk: Workspace) -> List<Text> {
  desk.marks.triage(desk.slips()).waiting.map(it => "{it.path()}").sorted()
}

test "a folder's mark covers every type beneath it, and no folder that only begins like it" {
  var desk = starting_with([])
  desk.move_on(listed(["Out/a", "Out/Deep/b.tmp", "Outer/c"]))
  expect waiting(desk) == ["/Outer/c"]
}

test "a type's mark ends with its exclusion, and not before" {
  var desk = starting_with([])
  desk.move_on(listed(["New/a.TMP"]))
  desk.marks.set_always(:file_type("tmp"), true)
  desk.set_type_excluded("tmp", true)
  expect waiting(desk).is_empty()
  for is_excluded in [false, true] { desk.set_type_excluded("tmp", is_excluded) }
  expect waiting(desk) == ["/New/a.TMP"]
}

test "Always never covers what moved out, whatever she then does to where it came from" {
  origin = each("Kept/a", "Vital/a")
  var desk = starting_with([origin])
  desk.move_on(listed(["Out/a"]))
  desk.plan.tick_contents("/Kept/", ["/Kept/diary"])
  desk.plan.set_vital("/Vital/", false)
  expect waiting(desk) == ["/Out/a"]
  desk.move_on(listed(["Out/Deep/a"]))
  expect waiting(desk) == ["/Out/Deep/a"]
  desk.marks.set_named(desk.slips(), true)
  expect waiting(desk).is_empty()
}

test "a move inside a vital folder isn't a move out of it" {
  var desk = starting_with(["Out/a"])
  desk.plan.set_vital("/Out/", true)
  for _ in 0..2 { desk.move_on(listed(["Out/Deep/a"])) }
  expect waiting(desk) == ["/Out/Deep/a"]
  desk.plan.set_vital("/Out/", false)
  expect waiting(desk).is_empty()
}

test "a file that replaces a marked slip waits, unless that listing was wrong" {
  var desk = starting_with([])
  (before, other) = ("1 2026-02-01 New/a", "2 2026-02-01 Out/a")
  desk.move_on(listing_of([before, other]))
  desk.marks.set_named(desk.slips(), true)
  desk.move_on(listing_of(["2 2026-02-01 New/a"]))
  expect waiting(desk) == ["/New/a"]
  desk.correct(listing_of([before]))
  expect waiting(desk).is_empty() and desk.slips().size == 1
}

test "a mark on the folder that a correction makes the top stays with its files" {
  right = "1 2026-01-01 /srv/share/k\n2 2026-02-01 /srv/share/new"
  var desk = Workspace.starting(listing_of(["1 2026-01-01 /srv/share/k"]))
  desk.move_on(listing_of([right, "3 2026-02-01 /note"]))
  desk.marks.set_always(:folder(each("/srv/", "/srv/share/")), true)
  desk.correct(listing_of([right]))
  expect desk.marks.folders.keys() == ["/"] and waiting(desk).is_empty()
}
