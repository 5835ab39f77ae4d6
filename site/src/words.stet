// How the page words things that several views mention.
import ./core/paths

// A path as a person would write it, such as "Finance/2026".
pub fn place(path: Str) -> Text {
  if path == paths.top { "All files" } else { path.trim_prefix("/").trim_suffix("/") }
}

pub fn name(path: Str) -> Text {
  if path == paths.top { "All files" } else { paths.name_of(path) }
}

pub fn files(count: Int) -> Text { count.with_noun("file", "files") }

// `part` as a percentage of `whole`, for the length of a bar.
pub fn percent(part: Int, whole: Int) -> F64 {
  if whole == 0 { 0.0 } else { F64(part) * 100.0 / F64(whole) }
}
