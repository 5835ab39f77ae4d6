part of plan

spec fn are_choices_carried(
  choices: Map<Text, Bool>,
  folder: Str,
  carried: Map<Text, Bool>,
) -> Bool {
  spec keeps_all = every path, is_ticked in choices {
    any outer, it in carried { is_same_place(path, folder, outer) and it == is_ticked }
  }

  keeps_all and every outer, _ in carried {
    any path, _ in choices { is_same_place(path, folder, outer) }
  }
}

spec fn are_paths_carried(marked: Set<Text>, folder: Str, carried: Set<Text>) -> Bool {
  spec keeps_all = every path in marked {
    any outer in carried { is_same_place(path, folder, outer) }
  }

  keeps_all and every outer in carried {
    any path in marked { is_same_place(path, folder, outer) }
  }
}

proof fn carries_over(plan: Plan, larger: Plan, path: Str, folder: Str, outer: Str) {
  require is_same_place(path, folder, outer) and larger.excluded_types == plan.excluded_types
  require are_choices_carried(plan.folders, folder, larger.folders)
  require are_choices_carried(plan.files, folder, larger.files)
  require are_paths_carried(plan.exceptions, folder, larger.exceptions)
  require are_paths_carried(plan.vital, folder, larger.vital)
  claim treats_alike(plan, path, larger, outer)

  same_type(path, folder, outer)
  same_folder_choice(plan, larger, path, folder, outer)
  same_choice(plan.files, larger.files, path, folder, outer)
  same_marks(plan.exceptions, larger.exceptions, path, folder, outer)
  same_marks(plan.vital, larger.vital, path, folder, outer)
}

proof fn same_type(path: Str, folder: Str, outer: Str) {
  require is_same_place(path, folder, outer)
  claim type_of(outer) == type_of(path)
}

proof fn same_nesting(path: Str, folder: Str, outer: Str) {
  require is_same_place(path, folder, outer)
  claim every other: Text {
    every other_outer: Text {
      if is_same_place(other, folder, other_outer) {
        is_inside(outer, other_outer) == is_inside(path, other)
          and (outer == other_outer) == (path == other)
      }
    }
  }
}

proof fn same_choice(
  choices: Map<Text, Bool>,
  carried: Map<Text, Bool>,
  path: Str,
  folder: Str,
  outer: Str,
) {
  require is_same_place(path, folder, outer) and are_choices_carried(choices, folder, carried)
  claim carried.get(outer) == choices.get(path)

  same_nesting(path, folder, outer)
}

proof fn same_marks(marked: Set<Text>, carried: Set<Text>, path: Str, folder: Str, outer: Str) {
  require is_same_place(path, folder, outer) and are_paths_carried(marked, folder, carried)
  claim carried.has(outer) == marked.has(path)
  claim (any it in carried { is_inside(outer, it) }) == any it in marked { is_inside(path, it) }

  same_nesting(path, folder, outer)
}

proof fn same_folder_choice(plan: Plan, larger: Plan, path: Str, folder: Str, outer: Str) {
  require is_same_place(path, folder, outer)
  require are_choices_carried(plan.folders, folder, larger.folders)
  claim larger.folder_rule(outer).includes() == plan.folder_rule(path).includes()

  same_nesting(path, folder, outer)
}
