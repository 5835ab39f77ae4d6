import ./helpers { day, listing_of, listing_with }
import ./workspace { Workspace }

// Ticked and Vital are both ticked, Vital is vital too, and the one file begins in `folder`.
fn starting_in(folder: Str) -> Workspace {
  var workspace = Workspace.starting(listing_with(["{folder}/x"], month: 1))
  for ticked in ["/Vital/", "/Ticked/"] { workspace.plan.tick_folder(ticked) }
  workspace.plan.set_vital("/Vital/", true)
  workspace
}

fn notes_of(workspace: Workspace) -> List<Notes> { workspace.slips().map(it => it.notes) }

test "a slip stays while its path is listed, with the date of the listing before it" {
  var workspace = starting_in("Ticked")
  for number in 2..=6 {
    workspace.move_on(listing_with(["Ticked/x", "Out/y"], month: number))
    expect notes_of(workspace) == [Notes { since: day("2026-01-01") }]
  }

  workspace.move_on(listing_with(["Ticked/x"], month: 7))
  expect workspace.slips().is_empty()
  workspace.move_on(listing_with(["Ticked/x", "Out/y"], month: 8))
  expect notes_of(workspace) == [Notes { since: day("2026-07-01") }]
}

test "only a slip that's ticked as a listing is pasted becomes an ordinary file" {
  is_ticked_then = each(true, false)
  var workspace = starting_in("Ticked")
  for number in 2..=3 {
    workspace.move_on(listing_with(["Ticked/x", "Out/y"], month: number))
  }

  workspace.plan.set_file("/Out/y", true)
  expect workspace.slips().is_empty()
  workspace.plan.set_file("/Out/y", is_ticked_then)
  workspace.move_on(listing_with(["Ticked/x", "Out/y"], month: 4))
  workspace.plan.set_file("/Out/y", false)
  expect workspace.slips().is_empty() == is_ticked_then
}

test "a slip's notes stay as they stood, through changes of plan and further moves" {
  var workspace = starting_in("Vital")
  for number in 2..=3 { workspace.move_on(listing_with(["Out/x"], month: number)) }
  workspace.plan.set_vital("/Vital/", false)
  workspace.plan.untick_folder("/")
  first = Notes {
    since: day("2026-01-01"),
    origin: "/Vital/x",
    was_vital: true,
    moved_out: true,
    may_be_astray: true,
  }

  expect notes_of(workspace) == [first]
  workspace.move_on(listing_with(["Out/Old/x"], month: 4))
  expect notes_of(workspace) == [Notes { ..first, since: day("2026-03-01"), origin: "/Out/x" }]
}

test "of the files that a slip is like, the gravest is given as its origin, in any order" {
  (places, origin): (List<Text>, Text) = each(
    (["Other/x", "Ticked/x", "Vital/x"], "/Vital/x"),
    (["Vital/x", "Ticked/x", "Other/x"], "/Vital/x"),
    (["Other/x", "Ticked/x"], "/Ticked/x"),
  )

  var workspace = starting_in("Ticked")
  workspace.correct(listing_with(places, month: 1))
  workspace.move_on(listing_with(["Out/x", "Out/Old/x"], month: 2))
  notes = Notes {
    since: day("2026-01-01"),
    origin,
    was_vital: origin == "/Vital/x",
    moved_out: true,
    may_be_astray: true,
  }

  expect notes_of(workspace) == [notes, notes]
}

test "alike files that move out together each have their own origin" {
  var workspace = starting_in("Ticked")
  workspace.correct(listing_with(["Ticked/A/x", "Ticked/B/x"], month: 1))
  workspace.move_on(listing_with(["Out/A/x", "Out/B/x"], month: 2))
  expect notes_of(workspace).filter_map(it => it.origin) == ["/Ticked/A/x", "/Ticked/B/x"]
}

test "a slip and its origin stay with their files when the start moves" {
  (unmoved, moved) = ("1 2026-01-01 /srv/share/k", "5 2025-01-01 /srv/share/B/x")
  var workspace = Workspace.starting(listing_of([unmoved, "5 2025-01-01 /srv/share/A/x"]))
  workspace.move_on(listing_of([unmoved, moved]))
  workspace.move_on(listing_of([unmoved, moved, "9 2026-03-01 /srv/B/x"]))
  expect workspace.slips().map(it => ("{it.path()}", it.is_fresh))
    == [("/share/B/x", false), ("/B/x", true)]
  expect notes_of(workspace)[0].origin == "/share/A/x"
  workspace.correct(listing_of([unmoved, moved]))
  expect notes_of(workspace) == [Notes { since: day("2026-01-01"), origin: "/A/x" }]
}
