// The changes that a person makes to a plan. Each claims what it does to every possible path, so
// that a click can't have an effect somewhere out of sight.
part of plan

pub fn Plan.set_file(edit self, path: Str, is_ticked: Bool) {
  require is_file(path)
  claim @is_ticked(path) == is_ticked
  claim if is_ticked and @has_kept_type(path) {
    @exceptions.has(path) == (old @exceptions).has(path)
  }

  claim every other: Text {
    other == path or @rule_for(other) == (old self).rule_for(other)
  }

  claim identical(@vital, old @vital) and identical(@keeps, old @keeps)

  _ = @files.swap_remove(path)

  // A kept type needs no exception, but one that's there has to outlast the keeping.
  if not (is_ticked and @has_kept_type(path)) { _ = @exceptions.swap_remove(path) }

  // A file that agrees with its folder needs no rule of its own.
  if @folder_rule(path).includes() != is_ticked { @files[path] = is_ticked }
  if is_ticked and @has_excluded_type(path) { @exceptions.add(path) }
}

// Ticks the folder itself, so that what's added to it later is backed up too.
pub fn Plan.tick_folder(edit self, folder: Str) {
  require is_folder_path(folder)
  claim every path: Text {
    if is_inside(path, folder) {
      @is_ticked(path) == (not @has_excluded_type(path) or (old self).exceptions.has(path))
    } else {
      @rule_for(path) == (old self).rule_for(path)
    }
  }

  // Ticking never takes a file out of the backup.
  claim every path: Text {
    if (old self).is_ticked(path) { @is_ticked(path) }
  }

  claim identical(@vital, old @vital) and identical(@keeps, old @keeps)

  @choose_folder(folder, true)
}

pub fn Plan.untick_folder(edit self, folder: Str) {
  require is_folder_path(folder)
  claim every path: Text {
    if is_inside(path, folder) {
      not @is_ticked(path)
    } else {
      @rule_for(path) == (old self).rule_for(path)
    }
  }

  claim identical(@vital, old @vital) and identical(@keeps, old @keeps)

  @choose_folder(folder, false)
  @exceptions.retain(path => not is_inside(path, folder))
}

// Ticks each of the `listed` files that's in the folder, but not the folder. Today's backup is the
// same as with `tick_folder`, and next month's isn't.
pub fn Plan.tick_contents(edit self, folder: Str, listed: [Text]) {
  require is_folder_path(folder)
  require every path in listed { is_file(path) }
  claim every path: Text {
    if is_inside(path, folder) {
      @is_ticked(path)
        == (listed.has(path) and not @has_excluded_type(path) or (old self).exceptions.has(path))
    } else {
      @rule_for(path) == (old self).rule_for(path)
    }
  }

  claim identical(@vital, old @vital) and identical(@keeps, old @keeps)

  @choose_folder(folder, false)
  for path in listed {
    if is_inside(path, folder) { @files[path] = true }
  }
}

// Makes one choice for a whole folder, in place of those that were made inside it.
fn Plan.choose_folder(edit self, folder: Str, is_ticked: Bool) {
  require is_folder_path(folder)
  claim every path: Text {
    if is_inside(path, folder) {
      @folder_rule(path).includes() == is_ticked and not @files.has(path)
    } else {
      @folder_rule(path) == (old self).folder_rule(path)
        and @files.get(path) == (old self).files.get(path)
    }
  }

  claim identical(self, Plan { ..old self, folders: @folders, files: @files })

  @files.retain((path, _) => not is_inside(path, folder))
  @folders.retain((path, _) => not is_inside(path, folder))
  if @takes_new_files(folder) != is_ticked { @folders[folder] = is_ticked }
}

pub fn Plan.set_type_excluded(edit self, file_type: Str, is_excluded: Bool) {
  require is_type(file_type)
  claim every path: Text {
    if type_of(path) != file_type {
      @rule_for(path) == (old self).rule_for(path)
    } else {
      @has_excluded_type(path) == (is_excluded and not (old self).has_kept_type(path))
    }
  }

  // A folder keeps a type for just as long as that's excluded.
  claim every keep: Keep {
    @keeps.has(keep) == ((old @keeps).has(keep) and (is_excluded or keep.file_type != file_type))
  }

  if is_excluded {
    @excluded_types.add(file_type)
  } else {
    @keeps.retain(keep => keep.file_type != file_type)
    _ = @excluded_types.swap_remove(file_type)
  }
}

pub fn Plan.set_kept(edit self, keep: Keep, is_kept: Bool) {
  require is_folder_path(keep.folder) and @excluded_types.has(keep.file_type)
  claim every other: Keep {
    @keeps.has(other) == if other == keep { is_kept } else { (old @keeps).has(other) }
  }

  // No choice is replaced, so an exception stays one.
  claim identical(self, Plan { ..old self, keeps: @keeps })

  // Nothing changes for another type, or outside the folder.
  claim every path: Text {
    if type_of(path) != keep.file_type or not is_inside(path, keep.folder) {
      @rule_for(path) == (old self).rule_for(path)
    }
  }

  // Inside, a file of that type goes by its own tick or its folder's, as any other does.
  claim every path: Text {
    if is_kept and type_of(path) == keep.file_type and is_inside(path, keep.folder) {
      @is_ticked(path) == (@exceptions.has(path) or (@files.get(path) else @takes_new_files(path)))
    }
  }

  // Keeping never takes a file out of the backup, and stopping never puts one in.
  claim every path: Text {
    @is_ticked(path) == (old self).is_ticked(path) or @is_ticked(path) == is_kept
  }

  if is_kept { @keeps.add(keep) } else { _ = @keeps.swap_remove(keep) }
}

pub proof fn keeping_and_stopping_leaves_no_trace(before: Plan, keep: Keep) {
  require is_folder_path(keep.folder)
  require before.excluded_types.has(keep.file_type) and not before.keeps.has(keep)
  claim if kept_and_stopped(before, keep) returns after { after == before }
}

fn kept_and_stopped(before: Plan, keep: Keep) -> Plan {
  var changed = copy before
  changed.set_kept(keep, true)
  changed.set_kept(keep, false)
  changed
}

pub fn Plan.set_vital(edit self, folder: Str, is_vital: Bool) {
  require is_folder_path(folder)
  claim @vital.has(folder) == is_vital
  claim every other: Text {
    other == folder or @vital.has(other) == (old @vital).has(other)
  }

  // Marking a folder only watches it, and ticks nothing.
  claim identical(self, Plan { ..old self, vital: @vital })

  if is_vital { @vital.add(folder) } else { _ = @vital.swap_remove(folder) }
}

pub fn Plan.forget_files_except(edit self, listed: Set<Text>) {
  claim identical(self, Plan { ..old self, files: @files, exceptions: @exceptions })
  claim every path: Text {
    if listed.has(path) { @rule_for(path) == (old self).rule_for(path) } else { not @names(path) }
  }

  @files.retain((path, _) => listed.has(path))
  @exceptions.retain(path => listed.has(path))
}
