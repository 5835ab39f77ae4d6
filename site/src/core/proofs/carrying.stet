part of plan

spec fn are_choices_carried(
  choices: Map<Text, Bool>,
  folder: Str,
  carried: Map<Text, Bool>,
) -> Bool {
  spec has_all = every path, is_ticked in choices {
    any outer, it in carried { is_same_place(path, folder, outer) and it == is_ticked }
  }

  has_all and every outer, _ in carried {
    any path, _ in choices { is_same_place(path, folder, outer) }
  }
}

pub spec fn are_keeps_carried(keeps: Set<Keep>, folder: Str, carried: Set<Keep>) -> Bool {
  spec has_all = every keep in keeps {
    any outer in carried {
      is_same_place(keep.folder, folder, outer.folder) and outer.file_type == keep.file_type
    }
  }

  has_all and every outer in carried {
    any keep in keeps {
      is_same_place(keep.folder, folder, outer.folder) and outer.file_type == keep.file_type
    }
  }
}

proof fn carries_over(plan: Plan, larger: Plan, path: Str, folder: Str, outer: Str) {
  require is_same_place(path, folder, outer) and larger.excluded_types == plan.excluded_types
  require are_choices_carried(plan.folders, folder, larger.folders)
  require are_choices_carried(plan.files, folder, larger.files)
  require paths.are_carried(plan.exceptions, folder, larger.exceptions)
  require paths.are_carried(plan.vital, folder, larger.vital)
  require are_keeps_carried(plan.keeps, folder, larger.keeps)
  claim treats_alike(plan, path, larger, outer)

  paths.same_type(path, folder, outer)
  same_folder_choice(plan, larger, path, folder, outer)
  same_choice(plan.files, larger.files, path, folder, outer)
  paths.same_members(plan.exceptions, larger.exceptions, path, folder, outer)
  paths.same_members(plan.vital, larger.vital, path, folder, outer)
  same_keeps(plan, larger, path, folder, outer)
}

proof fn same_keeps(plan: Plan, larger: Plan, path: Str, folder: Str, outer: Str) {
  require is_same_place(path, folder, outer) and are_keeps_carried(plan.keeps, folder, larger.keeps)
  claim larger.has_kept_type(outer) == plan.has_kept_type(path)

  paths.same_type(path, folder, outer)
}

proof fn same_choice(
  choices: Map<Text, Bool>,
  carried: Map<Text, Bool>,
  path: Str,
  folder: Str,
  outer: Str,
) {
  require is_same_place(path, folder, outer) and are_choices_carried(choices, folder, carried)
  claim carried.get(outer) == choices.get(path)

  paths.same_nesting(path, folder, outer)
}

proof fn same_folder_choice(plan: Plan, larger: Plan, path: Str, folder: Str, outer: Str) {
  require is_same_place(path, folder, outer)
  require are_choices_carried(plan.folders, folder, larger.folders)
  claim larger.folder_rule(outer).includes() == plan.folder_rule(path).includes()

  paths.same_nesting(path, folder, outer)
}

// Whether `inner` has all the choices that `plan` has inside `folder`, and no others but for its
// start.
pub spec fn is_carried_back(plan: Plan, folder: Str, inner: Plan) -> Bool {
  inner.excluded_types == plan.excluded_types
    and are_choices_carried_back(plan.folders, folder, inner.folders)
    and are_choices_carried_back(plan.files, folder, inner.files)
    and paths.are_carried_back(plan.exceptions, folder, inner.exceptions)
    and paths.are_carried_back(plan.vital, folder, inner.vital)
    and are_keeps_carried_back(plan.keeps, folder, inner.keeps)
    and (inner.folders.get(paths.all_files) == true) == plan.takes_new_files(folder)
    and inner.vital.has(paths.all_files) == plan.is_vital(folder)
}

spec fn are_choices_carried_back(
  choices: Map<Text, Bool>,
  folder: Str,
  inner: Map<Text, Bool>,
) -> Bool {
  spec has_all = every outer, is_ticked in choices {
    if is_inside(outer, folder) {
      any path, it in inner { is_same_place(path, folder, outer) and it == is_ticked }
    }
  }

  has_all and every path, _ in inner {
    path == paths.all_files or any outer, _ in choices { is_same_place(path, folder, outer) }
  }
}

spec fn are_keeps_carried_back(keeps: Set<Keep>, folder: Str, inner: Set<Keep>) -> Bool {
  spec has_all = every outer in keeps {
    if is_inside(outer.folder, folder) or is_inside(folder, outer.folder) {
      any keep in inner { stands_for(keep, folder, outer) }
    }
  }

  has_all and every keep in inner {
    any outer in keeps { stands_for(keep, folder, outer) }
  }
}

// Whether `keep` is what `outer` becomes in a tree that has `folder` as its start.
spec fn stands_for(keep: Keep, folder: Str, outer: Keep) -> Bool {
  keep.file_type == outer.file_type
    and (is_same_place(keep.folder, folder, outer.folder)
      or (keep.folder == paths.all_files and is_inside(folder, outer.folder)))
}

proof fn carries_back(plan: Plan, inner: Plan, path: Str, folder: Str, outer: Str) {
  require is_same_place(path, folder, outer) and is_carried_back(plan, folder, inner)
  claim treats_alike(plan, outer, inner, path)

  paths.same_type(path, folder, outer)
  same_folder_choice_back(plan, inner, path, folder, outer)
  same_names_back(plan, inner, path, folder, outer)
  same_vital_back(plan, inner, path, folder, outer)
  same_keeps_back(plan, inner, path, folder, outer)
}

proof fn same_keeps_back(plan: Plan, inner: Plan, path: Str, folder: Str, outer: Str) {
  require is_same_place(path, folder, outer)
    and are_keeps_carried_back(plan.keeps, folder, inner.keeps)
  claim inner.has_kept_type(path) == plan.has_kept_type(outer)

  paths.same_type(path, folder, outer)
}

proof fn same_names_back(plan: Plan, inner: Plan, path: Str, folder: Str, outer: Str) {
  require is_same_place(path, folder, outer)
  require are_choices_carried_back(plan.files, folder, inner.files)
  require paths.are_carried_back(plan.exceptions, folder, inner.exceptions)
  claim inner.files.get(path) == plan.files.get(outer)
  claim inner.exceptions.has(path) == plan.exceptions.has(outer)

  paths.same_nesting(path, folder, outer)
}

proof fn same_vital_back(plan: Plan, inner: Plan, path: Str, folder: Str, outer: Str) {
  require is_same_place(path, folder, outer)
    and paths.are_carried_back(plan.vital, folder, inner.vital)
  require inner.vital.has(paths.all_files) == plan.is_vital(folder)
  claim inner.is_vital(path) == plan.is_vital(outer)

  paths.same_nesting(path, folder, outer)
}

proof fn same_folder_choice_back(plan: Plan, inner: Plan, path: Str, folder: Str, outer: Str) {
  require is_same_place(path, folder, outer)
  require are_choices_carried_back(plan.folders, folder, inner.folders)
  require (inner.folders.get(paths.all_files) == true) == plan.takes_new_files(folder)
  claim inner.folder_rule(path).includes() == plan.folder_rule(outer).includes()

  paths.same_nesting(path, folder, outer)
}

// Two plans that both carry one folder's choices to the same place, and have no others, agree.
pub proof fn agree_everywhere(plan: Plan, from: Str, one: Plan, other: Plan, to: Str) {
  require is_folder_path(from) and is_folder_path(to)
  require treats_folder_alike(plan, from, one, to) and treats_folder_alike(plan, from, other, to)
  require one.stays_inside(to) and other.stays_inside(to)
  claim every after: Text {
    if is_path(after) and paths.fit_in_memory(from, after) {
      treats_alike(other, after, one, after)
    }
  } by {
    if paths.fit_in_memory(from, after) and paths.seen_from(after, to) is some(path) {
      prove is_same_place(path, from, paths.put_beneath(path, from))
    }
  }
}

proof fn alike_in_folder(plan: Plan, from: Str, other: Plan, to: Str) {
  require is_path(from) and is_path(to) and (from.ends_with(to) or to.ends_with(from))
  require every before: Text {
    every after: Text {
      if is_same_file(before, from, after, to) { treats_alike(plan, before, other, after) }
    }
  }

  claim treats_folder_alike(plan, from, other, to)

  prove every path: Text {
    every before: Text {
      every after: Text {
        if is_same_place(path, from, before) and is_same_place(path, to, after) {
          is_same_file(before, from, after, to)
        }
      }
    }
  }
}
