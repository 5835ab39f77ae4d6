// What the administrator has chosen, and what that means for any file, now or in the future.
import json { Json }
import ./paths {
  is_file, is_folder_path, is_inside, is_path, is_same_file, is_same_place, is_type, type_of,
}

part proofs/carrying
part carrying
part ticking

// A folder beneath which an excluded type is treated like any other.
pub data Keep { folder: Text, file_type: Text }

pub fn Keep.covers(self, path: Str) -> Bool {
  is_inside(path, @folder) and type_of(path) == @file_type
}

// Narrows the rule that folders give a file to this type, and to this folder if that's the nearer.
pub fn Keep.narrow(self, by_folders: Rule) -> Rule {
  nearer = if by_folders is :folder(folder, _) and folder.size > @folder.size {
    folder
  } else {
    @folder
  }

  :kept_type(nearer, @file_type, by_folders.includes())
}

pub fn nearest_keep(keeps: Set<Keep>, path: Str) -> Keep? {
  claim if result is some(nearest) {
    keeps.has(nearest) and nearest.covers(path) and every keep in keeps {
      if keep.covers(path) { keep.folder.size <= nearest.folder.size }
    }
  } else {
    every keep in keeps { not keep.covers(path) }
  }

  var nearest: Keep? = none
  for keep in keeps {
    if keep.covers(path) and not (nearest is some(it) and it.folder.size >= keep.folder.size) {
      nearest = keep
    }
  }

  nearest
}

// `folders` and `files` hold explicit choices, where true is a tick. `exceptions` are the files
// that were ticked although their type is excluded.
pub type Plan {
  pub readonly folders: Map<Text, Bool> = Map(),
  pub readonly files: Map<Text, Bool> = Map(),
  pub readonly excluded_types: Set<Text> = Set(),
  pub readonly exceptions: Set<Text> = Set(),
  pub readonly vital: Set<Text> = Set(),
  pub readonly keeps: Set<Keep> = Set(),
}
  claim every folder, _ in @folders { is_folder_path(folder) }
  claim every path, _ in @files { is_file(path) }
  claim every path in @exceptions { is_file(path) }
  claim every file_type in @excluded_types { is_type(file_type) }
  claim every folder in @vital { is_folder_path(folder) }
  claim every keep in @keeps {
    is_folder_path(keep.folder) and @excluded_types.has(keep.file_type)
  }

pub Plan is Json

pub fn Plan.new() -> Plan { Plan {} }

// The reason why a file is in the backup or out of it. `kept_type` repeats what the folders say,
// for the files of an excluded type that's kept there, since they have to be caught before that
// type is.
pub type Rule =
  | exception(path: Text)
  | kept_type(folder: Text, file_type: Text, is_ticked: Bool)
  | excluded_type(file_type: Text)
  | file(path: Text, is_ticked: Bool)
  | folder(path: Text, is_ticked: Bool)
  | everything_else

pub table Rule.includes(self) -> Bool {
  :exception(_)                                => true
  :kept_type(_, _, is_ticked)                  => is_ticked
  :file(_, is_ticked) or :folder(_, is_ticked) => is_ticked
  :excluded_type(_) or :everything_else        => false
}

pub spec fn Rule.is_well_formed(self) -> Bool {
  match self {
    :exception(path) | :file(path, _) => is_file(path)
    :kept_type(folder, file_type, _) => is_folder_path(folder) and is_type(file_type)
    :excluded_type(file_type) => is_type(file_type)
    :folder(path, _) => is_folder_path(path)
    :everything_else => true
  }
}

// Whether `folder` is the nearest one round `path` that has an explicit choice.
pub spec fn Plan.is_nearest_choice(self, folder: Str, path: Str) -> Bool {
  @folders.has(folder) and is_inside(path, folder) and every other, _ in @folders {
    if is_inside(path, other) { other.size <= folder.size }
  }
}

// Returns the rule that folders alone give to a path.
pub fn Plan.folder_rule(self, path: Str) -> Rule {
  claim match result {
    :folder(folder, is_ticked) =>
      @is_nearest_choice(folder, path) and @folders.get(folder) == is_ticked
    :everything_else => every folder, _ in @folders { not is_inside(path, folder) }
    else => false
  }

  for folder in reverse paths.folders_of(path) {
    if @folders.get(folder) is some(is_ticked) { return :folder(folder, is_ticked) }
  }

  :everything_else
}

// Whether a file that's added to this folder would be backed up, if its type isn't excluded.
pub fn Plan.takes_new_files(self, folder: Str) -> Bool { @folder_rule(folder).includes() }

// Whether a folder round this file keeps its type.
pub fn Plan.has_kept_type(self, path: Str) -> Bool {
  claim result == any keep in @keeps {
    is_inside(path, keep.folder) and type_of(path) == keep.file_type
  }

  nearest_keep(@keeps, path) is not none
}

// Returns the types that this very folder keeps.
pub fn Plan.types_kept_by(self, folder: Str) -> List<Text> {
  claim every keep: Keep {
    if keep.folder == folder { result.has(keep.file_type) == @keeps.has(keep) }
  }

  @keeps.keys().filter(it => it.folder == folder).map(it => it.file_type).sorted()
}

pub fn Plan.folders_keeping(self, file_type: Str) -> List<Text> {
  claim every keep: Keep {
    if keep.file_type == file_type { result.has(keep.folder) == @keeps.has(keep) }
  }

  @keeps.keys().filter(it => it.file_type == file_type).map(it => it.folder).sorted()
}

// Whether its type is excluded where it is.
pub fn Plan.has_excluded_type(self, path: Str) -> Bool {
  type_of(path) is some(file_type) and @excluded_types.has(file_type) and not @has_kept_type(path)
}

// Whether a choice was made for this very file.
pub fn Plan.names(self, path: Str) -> Bool { @files.has(path) or @exceptions.has(path) }

pub fn Plan.rule_for(self, path: Str) -> Rule {
  if @exceptions.has(path) { return :exception(path) }
  if type_of(path) is some(file_type) and @excluded_types.has(file_type) {
    keep = nearest_keep(@keeps, path) else return :excluded_type(file_type)
    if not @files.has(path) { return keep.narrow(@folder_rule(path)) }
  }

  if @files.get(path) is some(is_ticked) { return :file(path, is_ticked) }
  @folder_rule(path)
}

pub fn Plan.is_ticked(self, path: Str) -> Bool { @rule_for(path).includes() }

pub fn Plan.is_vital(self, path: Str) -> Bool {
  claim result == any folder in @vital { is_inside(path, folder) }

  @vital.any(folder => is_inside(path, folder))
}

// Returns the highest vital folder that a path is inside.
pub fn Plan.vital_folder_of(self, path: Str) -> Text? {
  claim (result is not none) == @is_vital(path)
  claim if result is some(folder) { @vital.has(folder) and is_inside(path, folder) }

  paths.folders_of(path).first_where(folder => @vital.has(folder))
}

// Whether a file follows its nearest explicit folder choice, unless its type is excluded there. If
// no folder round it has a choice, it's left out.
pub spec fn Plan.follows_its_folder(self, path: Str) -> Bool {
  if every folder, _ in @folders { not is_inside(path, folder) } { return not @is_ticked(path) }
  every folder, is_ticked in @folders {
    if @is_nearest_choice(folder, path) {
      @is_ticked(path) == (is_ticked and not @has_excluded_type(path))
    }
  }
}

pub proof fn unnamed_files_follow_their_folder(plan: Plan, path: Str) {
  require not plan.names(path)
  claim plan.follows_its_folder(path)
}

// What the page says of a folder, and the rule that it names, is what a new file there gets.
pub proof fn folders_foretell_new_files(plan: Plan, folder: Str, path: Str) {
  require is_inside(path, folder) and not path.bytes[folder.size..].has('/')
  require not plan.names(path) and not plan.has_excluded_type(path)
  claim if plan.has_kept_type(path) {
    plan.rule_for(path) is :kept_type(nearest, _, _)
      and plan.folder_rule(nearest) == plan.folder_rule(folder)
  } else {
    plan.rule_for(path) == plan.folder_rule(folder)
  }

  claim plan.is_ticked(path) == plan.takes_new_files(folder)
}

// Returns the plan that's shown and written, given the files that exist. The choice for a file that
// has gone is remembered, in case the listing was wrong, but it mustn't catch a new one.
pub fn Plan.in_force(self, listed: Set<Text>) -> Plan {
  claim every path: Text {
    if listed.has(path) {
      result.rule_for(path) == @rule_for(path)
    } else {
      not result.names(path) and result.follows_its_folder(path)
    }
  }

  claim identical(result, Plan { ..self, files: result.files, exceptions: result.exceptions })

  var applied = copy self
  applied.forget_files_except(listed)
  applied
}

// Counts the choices that were replaced when one for the whole folder gave the `changed` plan.
pub fn Plan.choices_replaced(self, changed: Plan, folder: Str) -> Int {
  // If none is counted, all that had a choice of its own in the folder is still an exception.
  claim if result <= 0 {
    every path: Text {
      if is_inside(path, folder) and path != folder and (@names(path) or @folders.has(path)) {
        changed.exceptions.has(path)
      }
    }
  }

  @files.count((path, _) => is_inside(path, folder) and not @exceptions.has(path))
    + @exceptions.keys().count(path => not changed.exceptions.has(path))
    + @folders.count((path, _) => path != folder and is_inside(path, folder))
}
