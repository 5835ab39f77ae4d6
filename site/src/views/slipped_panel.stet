import locale
import ../core/arrivals { Comparison }
import ../core/paths
import ../desk
import ../words
import ./breakable { Breakable }
import ./omitted_table { OmittedTable }
import ./passed_over { PassedOver }
import ./side

pub view SlippedPanel() {
  if desk.comparison is some(comparison) {
    <Slips comparison={comparison}/>
  } else {
    <h2>"What slipped past the rules"</h2>
    <p class="muted">
      "Come back in a few weeks and paste a later listing. Every new or moved file that your ticks don't cover will show here, with the rule that's responsible."
    </p>
    <SkipAhead/>
  }
}

// The example has a later listing ready.
pub view SkipAhead() {
  if desk.can_skip_ahead {
    <div class="skip">
      <p>"This is an example, so there's no need to wait a month."</p>
      <button
        class="primary"
        on.click={
          desk.skip_ahead()
          side.show(:slipped)
        }
      >
        "Skip ahead to January"
      </button>
    </div>
  }
}

view Slips(comparison: Comparison) {
  // What was vital, or was being backed up until it moved, comes first.
  live worst_first = desk.slipped.sorted_by(it => {
    origin = comparison.moves.get(it.entry.path) else it.entry.path
    (
      not (it.is_exposed or desk.plan.is_vital(origin)),
      not desk.would_be_ticked(origin),
      it.entry.path[..],
    )
  })

  count = if @worst_first.is_empty() { "Nothing" } else { words.files(@worst_first.size) }
  (arrived, moved) = (comparison.arrived.size, comparison.moves.size)

  <h2>"{count} slipped since {locale.date(comparison.since)}"</h2>
  <p class="changes muted">
    "{(arrived - moved).with_commas()} new, {moved.with_commas()} moved and {comparison.deleted.with_commas()} deleted. "
    if arrived > 0 {
      "Your ticks cover {(arrived - @worst_first.size).with_commas()} of the {arrived.with_commas()} new or moved."
    }
  </p>
  <PassedOver/>
  if not @worst_first.is_empty() {
    <OmittedTable verdicts={@worst_first} label="Files that slipped">
      view note(path) {
        <History path={path} origin={comparison.moves.get(path)}/>
      }
    </OmittedTable>
  }
}

view History(path: Str, origin: Str?) {
  <div class="history">
    if desk.plan.is_vital(path) { <span class="badge danger">"vital"</span> }
    if origin is some(old_path) {
      if desk.plan.is_vital(old_path) and not desk.plan.is_vital(path) {
        <span class="badge danger">"was vital"</span>
      }
      <span class="origin">
        <Breakable text={words.move(old_path, path)}/>
        if desk.would_be_ticked(old_path) { ", and out of the backup" }
      </span>
    } else {
      <span class="badge">"new"</span>
    }
  </div>
}
