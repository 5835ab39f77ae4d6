fn photos() -> Plan {
  var plan = Plan {}
  plan.folders["/Photos/"] = true
  plan.folders["/Photos/Raw/"] = false
  plan.folders["/Photos/Raw/Best/"] = true
  plan.excluded_types.add("tmp")
  plan
}

test "a new file follows the nearest folder that has a choice" {
  plan = photos()
  expect plan.rule_for("/Photos/2027/a.jpg") == :folder("/Photos/", true)
  expect plan.rule_for("/Photos/Raw/2027/a.jpg") == :folder("/Photos/Raw/", false)
  expect plan.rule_for("/Photos/Raw/Best/a.jpg") == :folder("/Photos/Raw/Best/", true)
  expect plan.rule_for("/Photos 2/a.jpg") == :everything_else
}

test "an excluded type beats a folder and a plain tick, but not an exception" {
  var plan = photos()
  plan.files["/Photos/b.tmp"] = true
  plan.exceptions.add("/Photos/c.tmp")
  expect plan.rule_for("/Photos/a.TMP") == :excluded_type("tmp")
  expect not plan.is_ticked("/Photos/b.tmp")
  expect plan.is_ticked("/Photos/c.tmp")
}

test "everything beneath a vital folder is vital" {
  plan = Plan { vital: Set.of(["/Finance/"]) }
  expect plan.is_vital("/Finance/2026/a.pdf")
  expect not plan.is_vital("/Finance old/a.pdf")
}
