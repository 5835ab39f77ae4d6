// The types of file in a listing, and how much room each takes.
import fields
import ./paths { type_of }
import ./plan { Plan }
import ./survey { Verdict }

pub data TypeTotal {
  name: Text,
  files: Int = 0,
  bytes: Int = 0,
  ticked_bytes: Int = 0,
  exposed: Int = 0,
}

pub TypeTotal is fields.Fields

// An excluded type is listed even when no file has it, so that it can be allowed again.
pub fn totals(plan: Plan, verdicts: [Verdict]) -> List<TypeTotal> {
  var by_name = Map.of(plan.excluded_types.keys(), name => (name, TypeTotal { name }))
  for verdict in verdicts {
    name = type_of(verdict.entry.path) else continue
    edit total = by_name.get_or_insert(name, TypeTotal { name })
    total.files += 1
    total.bytes += verdict.entry.size
    if verdict.is_ticked() { total.ticked_bytes += verdict.entry.size }
    if verdict.is_exposed and verdict.rule is :excluded_type(_) { total.exposed += 1 }
  }

  by_name.values()
}

// Reads "mp4", ".MP4" or "*.mp4".
pub fn read(typed: Str) -> Text? {
  name = typed.trim().trim_prefix("*").trim_prefix(".").lower_ascii()
  is_plain = not name.has_controls() and not name.bytes.any(byte => byte is '*' | '?' | ',' | ' ')
  if paths.is_type(name) and is_plain { name } else { none }
}
