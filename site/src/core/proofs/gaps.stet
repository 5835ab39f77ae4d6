part of gaps

// Climbs from a folder to the first one that nothing stands for.
proof fn some_gap_covers(folder: Str, plan: Plan, kinds: Map<Text, Kind>, gaps: [Gap]) {
  require kinds.has(folder)
  require every other, kind in kinds { (kind == :vital) == plan.is_vital(other) }
  require every other, kind in kinds {
    is_stood_for(other, kind, kinds) or gaps.has(Gap { folder: other, kind })
  }

  decreases folder.size
  claim any gap in gaps {
    gap.covers(folder)
      and (gap.kind == :vital) == plan.is_vital(folder)
      and kinds.get(gap.folder) == gap.kind
  }

  if is_stood_for(folder, kinds[folder], kinds) and paths.parent_of(folder) is some(parent) {
    some_gap_covers(parent, plan, kinds, gaps)
  }
}

proof fn missed_by_a_folder(plan: Plan, path: Str) {
  require paths.is_file(path)
  claim match plan.folder_rule(path) {
    :folder(folder, is_ticked) => plan.takes_new_files(folder) == is_ticked
    else => not plan.takes_new_files(paths.all_files)
  }
}

proof fn ticks_show_above(found: Survey, folder: Str, outer: Str) {
  require is_inside(folder, outer) and found.tally(folder).ticked_files > 0
  require survey.adds_up(found.tally(folder), folder, found.verdicts)
  require survey.adds_up(found.tally(outer), outer, found.verdicts)
  claim found.tally(outer).ticked_files > 0

  survey.parents_show_their_files(found.tally(folder), folder, found.verdicts)
}
