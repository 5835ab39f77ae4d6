import ./helpers { listing_of }

test "a new file isn't left out for having a deleted file's name" {
  var workspace = Workspace.starting(listing_of(["1 2026-10-01 a", "1 2026-10-01 draft"]))
  workspace.plan.tick_folder("/")
  workspace.plan.set_file("/draft", false)
  workspace.move_on(listing_of(["1 2026-10-01 a"]))
  workspace.move_on(listing_of(["1 2026-10-01 a", "9 2026-12-01 draft"]))
  expect workspace.plan.rule_for("/draft") == :folder("/", true)
}

test "a wrong listing that's corrected loses no choices" {
  first = listing_of(["1 2026-10-01 a"])
  var workspace = Workspace.starting(first)
  workspace.plan.set_file("/a", true)
  workspace.move_on(listing_of(["1 2026-11-01 Elsewhere/b"]))
  workspace.correct(listing_of(["2 2026-11-01 a"]))
  expect workspace.plan.is_ticked("/a") and workspace.earlier == Frozen.of(first)
}

test "a copy reads back, unless it has been damaged" {
  var workspace = Workspace.starting(listing_of(["1 2026-10-01 a", "1 2026-10-01 b"]))
  workspace.plan.tick_folder("/Cases/")
  text = json.encode(workspace)
  expect Workspace.from_copy(text) == workspace
  expect Workspace.from_copy(
    each("", `{}`, text.replace(`"/b"`, `"/a"`), text.replace("/Cases/", `/Cases\n- /`))
  ) is none
}
