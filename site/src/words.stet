// How the page words things that several views mention.
import locale
import ./core/paths
import ./core/plan { Plan, Rule }
import ./core/slip_groups { Scope }

// A path as a person would write it, such as "Finance/2026".
pub fn place(path: Str) -> Text {
  if path == paths.all_files { "All files" } else { path.trim_prefix("/").trim_suffix("/") }
}

pub fn name(path: Str) -> Text {
  if path == paths.all_files { "All files" } else { paths.name_of(path) }
}

pub fn scope(of: Scope) -> Text {
  match of {
    :folder(folder) => place(folder)
    :file_type(file_type) => ".{file_type}"
  }
}

pub fn move(from: Str, to: Str) -> Text {
  if paths.name_of(from) == paths.name_of(to) {
    "moved from {place(paths.parent_of(from) else paths.all_files)}"
  } else {
    "renamed from {place(from)}"
  }
}

pub fn types(names: [Text]) -> Text { locale.list(names.map(it => ".{it}")) }

pub fn files(count: Int) -> Text { count.with_noun("file", "files") }

pub fn passed_over(lines: Int) -> Text {
  "{lines.with_noun("line", "lines")} of the listing {if lines == 1 { "was" } else { "were" }} passed over"
}

pub fn some_of(names: [Text]) -> Text {
  shown = names.first_items(3).join(", ")
  if names.size > 3 { "{shown} and {(names.size - 3).with_commas()} more" } else { shown }
}

// Names some folders, each by its path if another of those that it's `among` has the same name.
pub fn some_folders(folders: [Text], among: [Text]) -> Text {
  namesakes = among.group_by(name)
  some_of(folders.map(it => if namesakes.get(name(it)) is some([_]) {
    name(it)
  } else {
    place(it)
  }))
}

// `part` as a percentage of `whole`, for the length of a bar.
pub fn percent(part: Int, whole: Int) -> F64 {
  if whole == 0 { 0.0 } else { F64(part) * 100.0 / F64(whole) }
}

// Why a rule keeps a file in or out, as the end of a sentence.
pub fn reason(rule: Rule, plan: Plan) -> Text {
  match rule {
    :exception(_) | :file(_, true) => "it's ticked by name"
    :file(_, false) => "it's unticked by name"
    :kept_type(folder, file_type, true) =>
      "{reason(plan.folder_rule(folder), plan)} and .{file_type} files are kept here"
    :kept_type(folder, _, false) => reason(plan.folder_rule(folder), plan)
    :excluded_type(file_type) => ".{file_type} files are excluded"
    :folder(folder, true) => "{name(folder)} is ticked"
    :folder(folder, false) => "{name(folder)} is unticked"
    :everything_else => "no folder above it is ticked"
  }
}
