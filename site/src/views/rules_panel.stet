import browser
import icons { Icon }
import extra/code_view
import ../core/paths
import ../core/plan { Rule }
import ../core/script
import ../desk
import ../saved
import ../words
import ./side

fn download() {
  Files.download(File([desk.script.text], script.file_name))
  saved.note_download(desk.script.text)
}

pub view RulesPanel() {
  live start: Text = saved.current?.start else ""
  live deciding = desk.script.number_of(
    if paths.is_folder(desk.picked) {
      desk.plan.folder_rule(desk.picked)
    } else {
      desk.plan.rule_for(desk.picked)
    }
  )

  task scroll_into_sight {
    restart on @deciding

    if @deciding is some(number) { Window.scroll_to_row("rules", "{number}", -96.0) }
  }

  <div class="row">
    <h2>{desk.script.rule_count.with_noun("rule", "rules")}", in order"</h2>
    <button class="end" on.click={download()}>
      <Icon name={icons.download}/>"Download"
    </button>
  </div>
  if desk.is_download_stale {
    <p class="stale">
      "These have changed since you downloaded them. Your backup won't know until you give it the new ones."
    </p>
  }
  <p class="muted">
    "The first rule that matches a file decides it: + copies it, and - leaves it out. "
    "Rule 1 only lets rsync look inside every folder. "
    "The highlighted one decides {if paths.is_folder(desk.picked) { "new files in " } else { "" }}{words.name(desk.picked)}."
  </p>
  <div class="rules">
    <code_view.Code
      id="rules"
      text={desk.script.text}
      title={script.file_name}
      marked={@deciding.map(number => (number, number))}
    />
  </div>
  <p class="source">
    "The rules start from "
    if @start.is_empty() {
      "the folder in which the listing was made"
    } else {
      <code>{@start}</code>
    }
    ", so that has to be the source."
  </p>
  <div class="command">
    <code_view.Code text={script.command(@start)} title="To run it" line_numbers={false} wrap/>
  </div>
  <p class="muted">
    "Add --dry-run -v to see what it would copy. To keep a run of nights, give each its own destination, " "and point --link-dest at the night before to store only what changed."
  </p>
}

// Names the rule that decides `path`, and shows it among the others when it's pressed.
pub view RuleLink(rule: Rule, path: Str) {
  if desk.script.number_of(rule) is some(number) {
    <button
      class="link rule-link"
      on.click={
        desk.pick(path)
        side.show(:rules)
      }
    >
      "Rule {number}"
    </button>
  }
}
