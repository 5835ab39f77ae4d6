fn photos() -> Plan {
  var plan = Plan {}
  plan.folders["/Photos/"] = true
  plan.folders["/Photos/Raw/"] = false
  plan.folders["/Photos/Raw/Best/"] = true
  plan.excluded_types.add("tmp")
  plan
}

test "a new file follows the nearest folder that has a choice" {
  plan = photos()
  expect plan.rule_for("/Photos/2027/a.jpg") == :folder("/Photos/", true)
  expect plan.rule_for("/Photos/Raw/2027/a.jpg") == :folder("/Photos/Raw/", false)
  expect plan.rule_for("/Photos/Raw/Best/a.jpg") == :folder("/Photos/Raw/Best/", true)
  expect plan.rule_for("/Photos 2/a.jpg") == :everything_else
}

test "an excluded type beats a folder and a plain tick, but not an exception" {
  var plan = photos()
  plan.files["/Photos/b.tmp"] = true
  plan.exceptions.add("/Photos/c.tmp")
  expect plan.rule_for("/Photos/a.TMP") == :excluded_type("tmp")
  expect not plan.is_ticked("/Photos/b.tmp")
  expect plan.is_ticked("/Photos/c.tmp")
}

test "everything beneath a vital folder is vital" {
  plan = Plan { vital: Set.of(["/Finance/"]) }
  expect plan.is_vital("/Finance/2026/a.pdf")
  expect not plan.is_vital("/Finance old/a.pdf")
}

const listed: List<Text> = ["/Cases/a.pdf", "/Cases/2026/b.pdf", "/Cases/c.tmp", "/Photos/d.jpg"]

fn ticked(plan: Plan) -> List<Text> { listed.filter(path => plan.is_ticked(path)) }

test "ticking a folder and ticking everything in it differ only for new files" {
  var by_folder = Plan {}, by_file = Plan {}
  by_folder.tick_folder("/Cases/")
  by_file.tick_contents("/Cases/", listed)
  expect ticked(by_folder) == listed[..3] and ticked(by_file) == listed[..3]
  expect by_folder.is_ticked("/Cases/2026/new.pdf")
  expect not by_file.is_ticked("/Cases/2026/new.pdf")
}

test "excluding a type unticks files that were ticked by name, until it's allowed again" {
  var plan = Plan {}
  plan.tick_contents("/Cases/", listed)
  plan.set_type_excluded("tmp", true)
  expect ticked(plan) == listed[..2]
  plan.set_type_excluded("tmp", false)
  expect ticked(plan) == listed[..3]
}

test "a file of an excluded type can be ticked, and stays so until its folder is unticked" {
  var plan = Plan {}
  plan.set_type_excluded("tmp", true)
  plan.set_file("/Cases/c.tmp", true)
  plan.tick_folder("/")
  expect ticked(plan) == listed
  plan.untick_folder("/Cases/")
  expect ticked(plan) == ["/Photos/d.jpg"]
}

test "a choice that's taken back leaves no rule behind" {
  var plan = Plan {}
  plan.tick_folder("/Cases/")
  before = copy plan
  plan.set_file("/Cases/a.pdf", false)
  plan.set_file("/Cases/a.pdf", true)
  plan.untick_folder("/Cases/2026/")
  plan.tick_folder("/Cases/2026/")
  expect plan == before
}

const videos = Keep { folder: "/Cases/", file_type: "mp4" }

fn without_videos() -> Plan {
  var plan = Plan {}
  plan.tick_folder("/")
  for file_type in ["mp4", "tmp"] { plan.set_type_excluded(file_type, true) }
  plan
}

test "a kept type is treated like its folder's other files, and only there" {
  var plan = without_videos()
  plan.untick_folder("/Cases/Drafts/")
  plan.set_kept(videos, true)
  plan.set_file("/Cases/no.mp4", false)
  expect plan.is_ticked(each("/Cases/a.mp4", "/Cases/2027/Deep/b.MP4"))
  expect plan.rule_for("/Cases/Drafts/a.mp4") == :kept_type("/Cases/Drafts/", "mp4", false)
  expect plan.rule_for("/Cases/no.mp4") == :file("/Cases/no.mp4", false)
  expect plan.rule_for("/Cases/a.tmp") == :excluded_type("tmp")
  expect plan.rule_for("/Cases old/a.mp4") == :excluded_type("mp4")
}

test "keeping a type outlasts its folder's ticks, but not its exclusion" {
  var plan = without_videos()
  plan.set_kept(videos, true)
  plan.untick_folder("/")
  expect not plan.is_ticked("/Cases/a.mp4")
  plan.tick_contents("/Cases/", ["/Cases/a.mp4"])
  expect plan.is_ticked("/Cases/a.mp4") and not plan.is_ticked("/Cases/new.mp4")
  plan.set_type_excluded("tmp", false)
  expect plan.keeps.keys() == [videos]
  for is_excluded in [false, true] { plan.set_type_excluded("mp4", is_excluded) }
  expect plan.keeps.is_empty() and not plan.is_ticked("/Cases/a.mp4")
}

test "an exception outlasts the keeping of its type, and a tick made meanwhile isn't one" {
  var plan = without_videos()
  plan.set_file("/Cases/a.mp4", true)
  plan.set_kept(videos, true)
  for path in ["/Cases/a.mp4", "/Cases/b.mp4"] { plan.set_file(path, true) }
  plan.set_kept(videos, false)
  expect plan.is_ticked("/Cases/a.mp4") and not plan.is_ticked("/Cases/b.mp4")
}

test "a folder goes on keeping a type when the one round it stops" {
  var plan = without_videos()
  plan.set_kept(Keep { ..videos, folder: "/Cases/2026/" }, true)
  before = copy plan
  for is_kept in [true, false] { plan.set_kept(videos, is_kept) }
  expect plan == before and plan.is_ticked("/Cases/2026/a.mp4")
}
