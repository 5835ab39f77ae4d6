import ./helpers { listing_with }
import ./workspace { Workspace }

fn groups_in(workspace: Workspace) -> List<(Scope, Int)> {
  found = survey.survey(workspace.plan, workspace.current?.entries else [])
  group(workspace.slips(), found).map(it => (it.scope, it.slips.size))
}

// The ledger was in Vital and the minutes were in Ticked, so either has moved if it's among these.
fn after_arrivals(places: [Text]) -> Workspace {
  unmoved: List<Text> = ["Vital/k", "Ticked/k"]
  var workspace = Workspace.starting(listing_with(unmoved + ["Vital/ledger", "Ticked/minutes"]))
  for folder in ["/Vital/", "/Ticked/"] { workspace.plan.tick_folder(folder) }
  workspace.plan.set_vital("/Vital/", true)
  for name in ["tmp", "bak", "zip"] { workspace.plan.set_type_excluded(name, true) }
  workspace.move_on(listing_with(unmoved + places))
  workspace
}

test "a slip goes under its excluded type, the highest folder with no ticked file, or its own" {
  var workspace = after_arrivals(["top", "HR/x", "HR/A/B/y", "HR/A/z.TMP"])
  expect groups_in(workspace) == [(:folder("/"), 1), (:folder("/HR/"), 2), (:file_type("tmp"), 1)]
  workspace.plan.set_file("/HR/x", true)
  expect groups_in(workspace)[1] == (:folder("/HR/A/"), 1)
  workspace.plan.set_file("/HR/A/z.TMP", true)
  expect groups_in(workspace)[1] == (:folder("/HR/A/B/"), 1)
}

test "All files doesn't gather every slip when nothing is ticked" {
  var workspace = after_arrivals(["top", "HR/A/x"])
  workspace.plan.untick_folder("/")
  expect groups_in(workspace) == [(:folder("/"), 1), (:folder("/HR/"), 1)]
}

test "vital groups come first, then those that moved out, and folders before types" {
  workspace = after_arrivals([
    "B 10/x", "B 9/x", "B/x", "a/x", "B/x.tmp", "B/x.bak", "Y/minutes", "Y/x", "Vital/x.zip", "Z/x",
    "Z/ledger",
  ])

  expect groups_in(workspace).map(it => it.0) == [
    :folder("/Z/"), :file_type("zip"), :folder("/Y/"), :folder("/a/"), :folder("/B/"),
    :folder("/B 9/"), :folder("/B 10/"), :file_type("bak"), :file_type("tmp"),
  ]
}
