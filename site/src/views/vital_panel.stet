import icons { Icon }
import ../desk
import ../words
import ./omitted_table { OmittedTable }
import ./passed_over { PassedOver }

pub view VitalPanel() {
  live exposed = desk.found.verdicts.filter(verdict => verdict.is_exposed)

  <h2>"Folders that must never be missed"</h2>
  if desk.plan.vital.is_empty() {
    <p class="muted">
      "None is marked yet. Pick a folder in the tree and switch on Vital, and you'll be warned whenever a file beneath it is left out."
    </p>
  } else {
    <ul class="list">
      for folder in desk.plan.vital.keys().sorted() { <VitalFolder folder={folder}/> }
    </ul>
    <PassedOver/>
  }
  if not @exposed.is_empty() {
    <div class="row">
      <h2>"{words.files(@exposed.size)} left out"</h2>
      <button class="end" on.click={desk.tick_files(@exposed.map(it => it.entry.path))}>
        "Tick them all"
      </button>
    </div>
    <OmittedTable verdicts={@exposed} label="Vital files that are left out"/>
  }
}

view VitalFolder(folder: Str) {
  live tally = desk.found.tally(folder)

  <li>
    <div>
      <strong>{words.place(folder)}</strong>
      if @tally.files == 0 {
        <span class="status danger">"Not in this listing. Was it moved or renamed?"</span>
      } else if @tally.exposed > 0 {
        <span class="status danger">
          "{@tally.exposed.with_commas()} of {words.files(@tally.files)} left out"
        </span>
      } else if not desk.plan.takes_new_files(folder) {
        <span class="status warning">"Every file is ticked, but new ones would be missed"</span>
      } else if desk.skipped_lines > 0 {
        <span class="status warning">"Every file that was read is ticked"</span>
      } else {
        <span class="status success">"Every file is ticked"</span>
      }
    </div>
    <button
      class="ghost icon small"
      aria-label="Unmark {words.place(folder)}"
      data-tip="No longer vital"
      on.click={desk.set_vital(folder, false)}
    >
      <Icon name={icons.x}/>
    </button>
  </li>
}
