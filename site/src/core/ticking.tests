const listed: List<Text> = ["/Cases/a.pdf", "/Cases/2026/b.pdf", "/Cases/c.tmp", "/Photos/d.jpg"]

fn ticked(plan: Plan) -> List<Text> { listed.filter(path => plan.is_ticked(path)) }

test "ticking a folder and ticking everything in it differ only for new files" {
  var by_folder = Plan {}, by_file = Plan {}
  tick_folder(edit by_folder, "/Cases/")
  tick_contents(edit by_file, "/Cases/", listed)
  expect ticked(by_folder) == listed[..3] and ticked(by_file) == listed[..3]
  expect by_folder.is_ticked("/Cases/2026/new.pdf")
  expect not by_file.is_ticked("/Cases/2026/new.pdf")
}

test "excluding a type unticks files that were ticked by name, until it's allowed again" {
  var plan = Plan {}
  tick_contents(edit plan, "/Cases/", listed)
  set_type_excluded(edit plan, "tmp", true)
  expect ticked(plan) == listed[..2]
  set_type_excluded(edit plan, "tmp", false)
  expect ticked(plan) == listed[..3]
}

test "a file of an excluded type can be ticked, and stays so until its folder is unticked" {
  var plan = Plan {}
  set_type_excluded(edit plan, "tmp", true)
  set_file(edit plan, "/Cases/c.tmp", true)
  tick_folder(edit plan, "/")
  expect ticked(plan) == listed
  untick_folder(edit plan, "/Cases/")
  expect ticked(plan) == ["/Photos/d.jpg"]
}

test "a choice that's taken back leaves no rule behind" {
  var plan = Plan {}
  tick_folder(edit plan, "/Cases/")
  start = copy plan
  set_file(edit plan, "/Cases/a.pdf", false)
  set_file(edit plan, "/Cases/a.pdf", true)
  untick_folder(edit plan, "/Cases/2026/")
  tick_folder(edit plan, "/Cases/2026/")
  expect plan == start
}
