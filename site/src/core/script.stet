// The file of rules that rsync is given.
import ./patterns { pattern_of }
import ./plan { Plan, Rule }
import ./rsync_model {
  catches, catches_folder, copies, deciding_line, enters, is_rule, is_understood,
}
import ./rules

part proofs/script

pub const file_name = "backup-rules.txt"

// rsync never looks inside a folder that's excluded, so it would miss a ticked file there. This
// line lets it into every folder, and leaves the other lines to decide only about files.
const enter_every_folder = "+ */"

pub type Script { pub readonly text: Text, pub readonly rule_count: Int, numbers: Map<Rule, Int> }

pub fn Script.new(plan: Plan) -> Script {
  spec written = result.text.bytes.line_list()

  // The text that's downloaded selects exactly the files that are shown as ticked.
  claim is_understood(result.text.bytes)
  claim every path: Text { copies(written, path.bytes) == plan.is_ticked(path) }

  // The number that's shown for a file's rule is that of the line by which rsync decides the file.
  claim every path: Text {
    deciding_line(written, path.bytes) is some(at)
      and result.number_of(plan.rule_for(path)) == at + 1
  }

  claim result.rule_count == written.size

  ordered = rules.in_order(plan)
  lines = lines_of(ordered)
  Script { text: joined(lines), rule_count: lines.size, numbers: numbered(ordered) }
}

// A rule's number is its line in the file.
pub fn Script.number_of(self, rule: Rule) -> Int? { @numbers.get(rule) }

fn joined(lines: [List<u8>]) -> Text {
  proved require every line in lines { is_rule(line) }
  claim result.bytes.line_list() == lines

  proof splits_back(lines)
  lines.flat_map(line => line + ['\n']).utf8() else panic("only ASCII was added")
}

// Line 1 is the one that enters every folder.
fn numbered(ordered: [Rule]) -> Map<Rule, Int> {
  claim every rule: Rule {
    result.get(rule) == if ordered.find(rule) is some(at) { some(at + 2) } else { none }
  }

  var numbers = Map<Rule, Int>()
  for at, rule in ordered {
    if not numbers.has(rule) { numbers[rule] = at + 2 }
  }

  numbers
}

fn lines_of(ordered: [Rule]) -> List<List<u8>> {
  proved require every rule in ordered { rule.is_well_formed() }
  claim every line in result { is_rule(line) }
  claim every folder: List<u8> { enters(result, folder) }
  claim every path: Text {
    if rules.first_match(ordered, path) is some(rule) {
      ordered.find(rule) is some(at)
        and deciding_line(result, path.bytes) == at + 1
        and (result[at + 1].first() == '+') == rule.includes()
    }
  }

  lines = [concat([enter_every_folder])] + ordered.map(line_of)
  prove every folder: List<u8> { enters(lines, folder) } by {
    prove catches_folder(lines[0][2..], folder)
  }

  lines
}

fn line_of(rule: Rule) -> List<u8> {
  claim result.size >= 2 and (result[0] == '+') == rule.includes()
  claim if rule.is_well_formed() {
    is_rule(result) and every path: Text {
      catches(result[2..], path.bytes) == rules.matches(rule, path)
    }
  }

  concat([if rule.includes() { "+ " } else { "- " }, pattern_of(rule)])
}

// `start` is the listing's, which is empty if it had relative paths. A lone slash is likelier to
// be a way of writing paths than a wish to copy the whole disk.
pub fn command(start: Str) -> Text {
  source = if start.starts_with("/") and start != "/" {
    "'{start.replace("'", `'\''`)}'"
  } else {
    "SOURCE/"
  }

  "rsync -a --prune-empty-dirs --filter='merge {file_name}' {source} DESTINATION/"
}
