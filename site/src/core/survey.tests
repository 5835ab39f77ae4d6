import ./helpers { listing_of }

fn entries() -> List<Entry> {
  listing_of([
    "1 2026-12-01 Cases/2026/Deep/a.pdf",
    "20 2026-12-01 Cases/2026/b.mp4",
    "300 2026-12-01 Cases/c.pdf",
    "4000 2026-12-01 Cases old/d.pdf",
  ]).entries
}

test "a folder's totals cover all that's beneath it" {
  var plan = Plan()
  plan.tick_folder("/Cases/")
  plan.set_type_excluded("mp4", true)
  found = survey(plan, entries())
  expect found.tally("/Cases/")
    == Tally { files: 3, bytes: 321, ticked_files: 2, ticked_bytes: 301, of_excluded_type: 1 }
  shown = ["/", "/Cases/", "/Cases/2026/Deep/", "/Cases old/"].map(it => found.tally(it).fullness())
  expect shown == [:partial, :partial, :full, :empty]
  expect found.tally("/Cases/").is_complete() and not found.tally("/").is_complete()
}

test "an omitted vital file is counted all the way to All files" {
  var plan = Plan()
  plan.tick_folder("/Cases/")
  plan.set_vital("/Cases/2026/", true)
  plan.set_file("/Cases/2026/Deep/a.pdf", false)
  plan.set_file("/Cases/c.pdf", false)
  found = survey(plan, entries())
  counts = ["/", "/Cases/", "/Cases/2026/Deep/", "/Cases old/"].map(it => found.tally(it).exposed)
  expect counts == [1, 1, 1, 0]
}
