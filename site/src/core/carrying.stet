// Carries a plan to a tree with a higher or lower start, so that each choice stays with its file.
part of plan

// Returns the same choices for a tree with another start, in which the folder `from` is called
// `to`. They go straight there, since a way through that folder would drop the choices beside it.
pub fn Plan.carried(self, from: Str, to: Str) -> Plan {
  proved require is_folder_path(from) and is_folder_path(to)
  proved require from.ends_with(to) or to.ends_with(from)
  claim every before: Text {
    every after: Text {
      if is_same_file(before, from, after, to) { treats_alike(self, before, result, after) }
    }
  }

  claim treats_folder_alike(self, from, result, to) by { alike_in_folder(self, from, result, to) }
  claim if @stays_inside(from) { result.stays_inside(to) }

  if from.size > to.size {
    @seen_from(paths.inner_start(from, to))
  } else {
    @put_beneath(paths.inner_start(to, from))
  }
}

// Returns the same choices for a larger tree, in which the old start is `folder`.
pub fn Plan.put_beneath(self, folder: Str) -> Plan {
  require is_folder_path(folder)
  claim every path: Text {
    every outer: Text {
      if is_same_place(path, folder, outer) { treats_alike(self, path, result, outer) }
    }
  } by {
    if is_same_place(path, folder, outer) { carries_over(self, result, path, folder, outer) }
  }

  claim result.stays_inside(folder)
  claim are_keeps_carried(@keeps, folder, result.keeps)

  Plan {
    folders: choices_beneath(@folders, folder),
    files: choices_beneath(@files, folder),
    excluded_types: copy @excluded_types,
    exceptions: paths.put_all_beneath(@exceptions, folder),
    vital: paths.put_all_beneath(@vital, folder),
    keeps: keeps_beneath(@keeps, folder),
  }
}

pub spec fn treats_alike(plan: Plan, path: Str, other: Plan, other_path: Str) -> Bool {
  other.is_ticked(other_path) == plan.is_ticked(path)
    and other.has_kept_type(other_path) == plan.has_kept_type(path)
    and other.names(other_path) == plan.names(path)
    and other.is_vital(other_path) == plan.is_vital(path)
}

// Whether what's inside the folder `from` is treated by `plan` as what's inside `to` is by `other`.
pub spec fn treats_folder_alike(plan: Plan, from: Str, other: Plan, to: Str) -> Bool {
  every path: Text {
    every before: Text {
      every after: Text {
        if is_same_place(path, from, before) and is_same_place(path, to, after) {
          treats_alike(plan, before, other, after)
        }
      }
    }
  }
}

// Whether every choice is for something inside `folder`.
pub spec fn Plan.stays_inside(self, folder: Str) -> Bool {
  (every path, _ in @folders { is_inside(path, folder) })
    and (every path, _ in @files { is_inside(path, folder) })
    and (every path in @exceptions { is_inside(path, folder) })
    and (every path in @vital { is_inside(path, folder) })
    and every keep in @keeps { is_inside(keep.folder, folder) }
}

fn choices_beneath(choices: Map<Text, Bool>, folder: Str) -> Map<Text, Bool> {
  proved require is_folder_path(folder)
  proved require every path, _ in choices { is_path(path) }
  claim are_choices_carried(choices, folder, result)

  var carried = Map<Text, Bool>()
  for path, is_ticked in choices { carried[paths.put_beneath(path, folder)] = is_ticked }
  carried
}

fn keeps_beneath(keeps: Set<Keep>, folder: Str) -> Set<Keep> {
  proved require is_folder_path(folder)
  proved require every keep in keeps { is_path(keep.folder) }
  claim are_keeps_carried(keeps, folder, result)

  var carried = Set<Keep>()
  for keep in keeps {
    carried.add(Keep { ..keep, folder: paths.put_beneath(keep.folder, folder) })
  }

  carried
}

// Returns the choices that bear on `folder`, for a tree that has it as its start.
pub fn Plan.seen_from(self, folder: Str) -> Plan {
  require is_folder_path(folder)
  claim every path: Text {
    every outer: Text {
      if is_same_place(path, folder, outer) { treats_alike(self, outer, result, path) }
    }
  } by {
    if is_same_place(path, folder, outer) { carries_back(self, result, path, folder, outer) }
  }

  // A choice is carried even while another hides it, as one vital folder does inside another.
  claim is_carried_back(self, folder, result)

  var inner = Plan {
    folders: choices_seen_from(@folders, folder),
    files: choices_seen_from(@files, folder),
    excluded_types: copy @excluded_types,
    exceptions: paths.all_seen_from(@exceptions, folder),
    vital: paths.all_seen_from(@vital, folder),
    keeps: keeps_seen_from(@keeps, folder),
  }

  // The new start also stands for the folders round it.
  if @takes_new_files(folder) { inner.folders[paths.all_files] = true }
  if @is_vital(folder) { inner.vital.add(paths.all_files) }
  inner
}

fn choices_seen_from(choices: Map<Text, Bool>, folder: Str) -> Map<Text, Bool> {
  proved require is_folder_path(folder)
  proved require every path, _ in choices { is_path(path) }
  claim are_choices_carried_back(choices, folder, result)
  claim every path, _ in result {
    any outer, _ in choices { is_same_place(path, folder, outer) }
  }

  var inner = Map<Text, Bool>()
  for outer, is_ticked in choices {
    if paths.seen_from(outer, folder) is some(path) { inner[path] = is_ticked }
  }

  inner
}

// A type that's kept in a folder round the new start is kept in that start.
fn keeps_seen_from(keeps: Set<Keep>, folder: Str) -> Set<Keep> {
  proved require is_folder_path(folder)
  proved require every keep in keeps { is_folder_path(keep.folder) }
  claim are_keeps_carried_back(keeps, folder, result)

  var inner = Set<Keep>()
  for keep in keeps {
    if paths.seen_from(keep.folder, folder) is some(path) {
      inner.add(Keep { ..keep, folder: path })
    } else if is_inside(folder, keep.folder) {
      inner.add(Keep { ..keep, folder: paths.all_files })
    }
  }

  inner
}
