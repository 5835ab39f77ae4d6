// The file of rules that rsync is given.
import ./patterns { pattern_of }
import ./plan { Plan, Rule }
import ./rsync_model { catches, catches_folder, copies, enters }
import ./rules

pub const file_name = "backup-rules.txt"

// rsync never looks inside a folder that's excluded, so it would miss a ticked file there. This
// line lets it into every folder, and leaves the other lines to decide only about files.
const enter_every_folder = "+ */"

pub type Script { pub readonly text: Text, numbers: Map<Rule, Int> }

pub fn Script.new(plan: Plan) -> Script {
  var text = "", numbers = Map<Rule, Int>()
  for line in lines_of(plan) {
    text.add("{line.utf8() else panic("only ASCII was added")}\n")
  }

  for at, rule in rules.in_order(plan) { numbers[rule] = at + 2 }
  Script { text, numbers }
}

pub fn Script.rule_count(self) -> Int { @numbers.size + 1 }

// A rule's number is its line in the file.
pub fn Script.number_of(self, rule: Rule) -> Int? { @numbers.get(rule) }

fn lines_of(plan: Plan) -> List<List<u8>> {
  // The written rules select exactly the files that are shown as ticked.
  claim every path: Text { copies(result, path.bytes) == plan.is_ticked(path) }

  ordered = rules.in_order(plan)
  lines = [concat([enter_every_folder])] + ordered.map(line_of)
  prove every folder: List<u8> { enters(lines, folder) } by {
    prove catches_folder(lines[0][2..], folder)
  }

  prove every path: Text { copies(lines, path.bytes) == plan.is_ticked(path) } by {
    // The first line catches no file, so the rest decide just as their rules do.
    prove not catches(lines[0][2..], path.bytes)
  }

  lines
}

fn line_of(rule: Rule) -> List<u8> {
  claim result.size >= 2 and (result[0] == '+') == rule.includes()
  claim if rule.is_well_formed() {
    every path: Text {
      catches(result[2..], path.bytes) == rules.matches(rule, path)
    }
  }

  concat([if rule.includes() { "+ " } else { "- " }, pattern_of(rule)])
}

// `root` is the folder that the listing's paths start from, or "" if it didn't say. A lone slash is
// likelier to be a way of writing paths than a wish to copy the whole disk.
pub fn command(root: Str) -> Text {
  source = if root.starts_with("/") and root != "/" {
    "'{root.replace("'", `'\''`)}'"
  } else {
    "SOURCE/"
  }

  "rsync -a --prune-empty-dirs --filter='merge {file_name}' {source} DESTINATION/"
}
