import ./helpers { day, listing_of }
import ./workspace { Workspace }

// Vital is ticked and vital, Kept is only ticked, and the one file begins in `folder`.
fn starting_in(folder: Str) -> Workspace {
  var desk = Workspace.starting(month(1, ["{folder}/x"]))
  for ticked in ["/Vital/", "/Kept/"] { desk.plan.tick_folder(ticked) }
  desk.plan.set_vital("/Vital/", true)
  desk
}

// A listing whose date is the first of the month. Its files are all alike but for their paths.
fn month(number: Int, places: [Str]) -> Listing {
  lines = places.map(place => "5 2025-01-01 {place}")
  listing_of(["1 2026-{number.zero_pad(2)}-01 Kept/diary\n{lines.join("\n")}"])
}

fn notes_of(desk: Workspace) -> List<Notes> { desk.slips().map(it => it.notes) }

test "a slip stays while its path is listed, with the date of the listing before it" {
  var desk = starting_in("Kept")
  for number in 2..=6 {
    desk.move_on(month(number, ["Kept/x", "Out/y"]))
    expect notes_of(desk) == [Notes { since: day("2026-01-01") }]
  }

  desk.move_on(month(7, ["Kept/x"]))
  expect desk.slips().is_empty()
  desk.move_on(month(8, ["Kept/x", "Out/y"]))
  expect notes_of(desk) == [Notes { since: day("2026-07-01") }]
}

test "only a slip that's ticked as a listing is pasted becomes an ordinary file" {
  is_ticked_then = each(true, false)
  var desk = starting_in("Kept")
  for number in 2..=3 { desk.move_on(month(number, ["Kept/x", "Out/y"])) }
  desk.plan.set_file("/Out/y", true)
  expect desk.slips().is_empty()
  desk.plan.set_file("/Out/y", is_ticked_then)
  desk.move_on(month(4, ["Kept/x", "Out/y"]))
  desk.plan.set_file("/Out/y", false)
  expect desk.slips().is_empty() == is_ticked_then
}

test "a slip keeps its notes as they stood, through changes of plan and further moves" {
  var desk = starting_in("Vital")
  for number in 2..=3 { desk.move_on(month(number, ["Out/x"])) }
  desk.plan.set_vital("/Vital/", false)
  desk.plan.untick_folder("/")
  first = Notes {
    since: day("2026-01-01"),
    origin: "/Vital/x",
    was_vital: true,
    left_backup: true,
    may_be_astray: true,
  }

  expect notes_of(desk) == [first]
  desk.move_on(month(4, ["Out/Old/x"]))
  expect notes_of(desk) == [Notes { ..first, since: day("2026-03-01"), origin: "/Out/x" }]
}

test "of the files that a slip is like, the gravest is given as its origin, in any order" {
  (places, origin) = each(
    (["Other/x", "Kept/x", "Vital/x"][..], "/Vital/x"),
    (["Vital/x", "Kept/x", "Other/x"][..], "/Vital/x"),
    (["Other/x", "Kept/x"][..], "/Kept/x"),
  )

  var desk = starting_in("Kept")
  desk.correct(month(1, places))
  desk.move_on(month(2, ["Out/x", "Out/Old/x"]))
  notes = Notes {
    since: day("2026-01-01"),
    origin,
    was_vital: origin == "/Vital/x",
    left_backup: true,
    may_be_astray: true,
  }

  expect notes_of(desk) == [notes, notes]
}

test "alike files that move out together each keep their own origin" {
  var desk = starting_in("Kept")
  desk.correct(month(1, ["Kept/A/x", "Kept/B/x"]))
  desk.move_on(month(2, ["Out/A/x", "Out/B/x"]))
  expect notes_of(desk).filter_map(it => it.origin) == ["/Kept/A/x", "/Kept/B/x"]
}

test "a slip and its origin stay with their files when the start moves" {
  (kept, moved) = ("1 2026-01-01 /srv/share/k", "5 2025-01-01 /srv/share/B/x")
  var desk = Workspace.starting(listing_of([kept, "5 2025-01-01 /srv/share/A/x"]))
  desk.move_on(listing_of([kept, moved]))
  desk.move_on(listing_of([kept, moved, "9 2026-03-01 /srv/B/x"]))
  expect desk.slips().map(it => ("{it.path()}", it.is_fresh))
    == [("/share/B/x", false), ("/B/x", true)]
  expect notes_of(desk)[0].origin == "/share/A/x"
  desk.correct(listing_of([kept, moved]))
  expect notes_of(desk) == [Notes { since: day("2026-01-01"), origin: "/A/x" }]
}
