part of rules

// Whether `place` is a folder with a choice inside one that keeps its type.
spec fn is_choice_in(plan: Plan, keep: Keep, place: Keep) -> Bool {
  plan.folders.has(place.folder)
    and keep.file_type == place.file_type
    and is_inside(place.folder, keep.folder)
}

spec fn is_kept_place(plan: Plan, place: Keep) -> Bool {
  plan.keeps.has(place) or any keep in plan.keeps { is_choice_in(plan, keep, place) }
}

spec fn is_deepest_first(places: [Keep]) -> Bool {
  every later in 0..places.size {
    every earlier in 0..later {
      depth_of(places[earlier].folder) >= depth_of(places[later].folder)
    }
  }
}

// Any earlier place round the path is at least as deep as the nearest, so it's the same one.
proof fn deepest_place_decides(plan: Plan, places: [Keep], rules: [Rule], path: Str) {
  require every place: Keep { places.has(place) == is_kept_place(plan, place) }
  require is_deepest_first(places)
  require rules == places.map(it => rule_at(plan, it))
  claim first_match(rules, path)
    == if nearest_keep(plan.keeps, path) is some(keep) {
      some(keep.narrow(plan.folder_rule(path)))
    } else {
      none
    }

  keep = nearest_keep(plan.keeps, path) else {
    prove every place in places { not place.covers(path) }
    return
  }

  :kept_type(folder, _, _) = keep.narrow(plan.folder_rule(path)) else return
  nearest = Keep { ..keep, folder }
  narrows_to_nearest_place(plan, keep, nearest, path)
  at = places.find(nearest) else return
  prove matches(rules[at], path)
  prove every earlier in 0..at {
    if places[earlier].covers(path) { places[earlier] == nearest }
  } by {
    if places[earlier].covers(path) { paths.nearer_is_deeper(path, places[earlier].folder, folder) }
  }
}

proof fn narrows_to_nearest_place(plan: Plan, keep: Keep, nearest: Keep, path: Str) {
  require nearest_keep(plan.keeps, path) == keep and nearest.file_type == keep.file_type
  require keep.narrow(plan.folder_rule(path)) is :kept_type(folder, _, _)
    and folder == nearest.folder
  claim is_kept_place(plan, nearest) and nearest.covers(path)
  claim every place: Keep {
    if is_kept_place(plan, place) and place.covers(path) {
      place.folder.size <= nearest.folder.size
    }
  }

  claim rule_at(plan, nearest) == keep.narrow(plan.folder_rule(path))
}
