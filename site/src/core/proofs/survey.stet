part of survey

// Whether `after` is `before` with one more file counted.
spec fn gains(before: Tally, after: Tally, verdict: Verdict) -> Bool {
  after.files == before.files + 1
    and after.bytes == before.bytes + verdict.entry.size
    and after.ticked_files == before.ticked_files + Int(verdict.is_ticked())
    and after.ticked_bytes == before.ticked_bytes + Int(verdict.is_ticked()) * verdict.entry.size
    and after.of_excluded_type == before.of_excluded_type + Int(verdict.rule is :excluded_type(_))
    and after.exposed == before.exposed + Int(verdict.is_exposed)
}

proof fn still_adds_up(before: Tally, after: Tally, folder: Str, done: [Verdict], next: Verdict) {
  require adds_up(before, folder, done)
  require if is_inside(next.entry.path, folder) {
    gains(before, after, next)
  } else {
    after == before
  }

  claim adds_up(after, folder, done + [next])

  inside = done.filter(it => is_inside(it.entry.path, folder))
  prove (done + [next]).filter(it => is_inside(it.entry.path, folder))
    == if is_inside(next.entry.path, folder) { inside + [next] } else { inside }
}
