import ./helpers { listing_of }
import ./workspace { Workspace }

fn groups_in(desk: Workspace) -> List<(Scope, Int)> {
  found = survey.survey(desk.plan, desk.current?.entries else [])
  group(desk.slips(), found).map(it => (it.scope, it.slips.size))
}

fn with_new(places: [Str]) -> Workspace {
  old_files = "1 2026-10-01 Vital/k\n2 2026-10-01 Kept/k"
  var desk =
    Workspace.starting(listing_of([old_files, "3 2026-10-01 Vital/a", "4 2026-10-01 Kept/b"]))
  for folder in ["/Vital/", "/Kept/"] { desk.plan.tick_folder(folder) }
  desk.plan.set_vital("/Vital/", true)
  for name in ["tmp", "bak", "zip"] { desk.plan.set_type_excluded(name, true) }
  lines = places.map(place => match paths.name_of(place) {
    "a" => "3 2026-10-01 {place}"
    "b" => "4 2026-10-01 {place}"
    else => "9 2026-11-01 {place}"
  })

  desk.move_on(listing_of([old_files, lines.join("\n")]))
  desk
}

test "a slip goes under its excluded type, the highest folder with no ticked file, or its own" {
  var desk = with_new(["top", "HR/x", "HR/A/B/y", "HR/A/z.TMP"])
  expect groups_in(desk) == [(:folder("/"), 1), (:folder("/HR/"), 2), (:file_type("tmp"), 1)]
  desk.plan.set_file("/HR/x", true)
  expect groups_in(desk)[1] == (:folder("/HR/A/"), 1)
  desk.plan.set_file("/HR/A/z.TMP", true)
  expect groups_in(desk)[1] == (:folder("/HR/A/B/"), 1)
}

test "All files doesn't gather every slip when nothing is ticked" {
  var desk = with_new(["top", "HR/A/x"])
  desk.plan.untick_folder("/")
  expect groups_in(desk) == [(:folder("/"), 1), (:folder("/HR/"), 1)]
}

test "vital groups come first, then those that left the backup, and folders before types" {
  desk = with_new([
    "B 10/x", "B 9/x", "B/x", "a/x", "B/x.tmp", "B/x.bak", "Y/b", "Y/x", "Vital/x.zip", "Z/x",
    "Z/a",
  ])

  expect groups_in(desk).map(it => it.0) == [
    :folder("/Z/"), :file_type("zip"), :folder("/Y/"), :folder("/a/"), :folder("/B/"),
    :folder("/B 9/"), :folder("/B 10/"), :file_type("bak"), :file_type("tmp"),
  ]
}
