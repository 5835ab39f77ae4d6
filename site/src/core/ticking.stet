// The changes that a person makes to a plan. Each claims what it does to every possible path, so
// that a click can't have an effect somewhere out of sight.
import ./paths { is_folder, is_inside }
import ./plan { Plan }

pub fn set_file(edit plan: Plan, path: Str, is_ticked: Bool) {
  claim plan.is_ticked(path) == is_ticked
  claim every other: Text {
    other == path or plan.rule_for(other) == (old plan).rule_for(other)
  }

  claim identical(plan.vital, old plan.vital)

  _ = plan.files.swap_remove(path)
  _ = plan.exceptions.swap_remove(path)

  // A file that agrees with its folder needs no rule of its own.
  if plan.folder_rule(path).includes() != is_ticked { plan.files[path] = is_ticked }
  if is_ticked and plan.has_excluded_type(path) { plan.exceptions.add(path) }
}

// Ticks the folder itself, so that what's added to it later is backed up too.
pub fn tick_folder(edit plan: Plan, folder: Str) {
  require is_folder(folder)
  claim every path: Text {
    if is_inside(path, folder) {
      plan.is_ticked(path) == (not plan.has_excluded_type(path) or (old plan).exceptions.has(path))
    } else {
      plan.rule_for(path) == (old plan).rule_for(path)
    }
  }

  // Ticking never takes a file out of the backup.
  claim every path: Text {
    if (old plan).is_ticked(path) { plan.is_ticked(path) }
  }

  claim identical(plan.vital, old plan.vital)

  choose_folder(edit plan, folder, true)
}

pub fn untick_folder(edit plan: Plan, folder: Str) {
  require is_folder(folder)
  claim every path: Text {
    if is_inside(path, folder) {
      not plan.is_ticked(path)
    } else {
      plan.rule_for(path) == (old plan).rule_for(path)
    }
  }

  claim identical(plan.vital, old plan.vital)

  choose_folder(edit plan, folder, false)
  plan.exceptions.retain(path => not is_inside(path, folder))
}

// Ticks each of the `listed` files that's in the folder, but not the folder. Today's backup is the
// same as with `tick_folder`, and next month's isn't.
pub fn tick_contents(edit plan: Plan, folder: Str, listed: [Text]) {
  require is_folder(folder)
  claim every path: Text {
    if is_inside(path, folder) {
      plan.is_ticked(path)
        == (listed.has(path) and not plan.has_excluded_type(path)
          or (old plan).exceptions.has(path))
    } else {
      plan.rule_for(path) == (old plan).rule_for(path)
    }
  }

  claim identical(plan.vital, old plan.vital)

  choose_folder(edit plan, folder, false)
  for path in listed {
    if is_inside(path, folder) { plan.files[path] = true }
  }
}

// Makes one choice for a whole folder, in place of those that were made inside it.
fn choose_folder(edit plan: Plan, folder: Str, is_ticked: Bool) {
  require is_folder(folder)
  claim every path: Text {
    if is_inside(path, folder) {
      plan.folder_rule(path).includes() == is_ticked and not plan.files.has(path)
    } else {
      plan.folder_rule(path) == (old plan).folder_rule(path)
        and plan.files.get(path) == (old plan).files.get(path)
    }
  }

  claim identical(plan, Plan { ..old plan, folders: plan.folders, files: plan.files })

  plan.files.retain((path, _) => not is_inside(path, folder))
  plan.folders.retain((path, _) => not is_inside(path, folder))
  if plan.takes_new_files(folder) != is_ticked { plan.folders[folder] = is_ticked }
}

pub fn set_type_excluded(edit plan: Plan, file_type: Str, is_excluded: Bool) {
  if is_excluded {
    plan.excluded_types.add(file_type)
  } else {
    _ = plan.excluded_types.swap_remove(file_type)
  }
}

pub fn set_vital(edit plan: Plan, folder: Str, is_vital: Bool) {
  if is_vital { plan.vital.add(folder) } else { _ = plan.vital.swap_remove(folder) }
}
