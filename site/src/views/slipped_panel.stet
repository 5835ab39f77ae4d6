import locale
import time { Date }
import ../core/arrivals { Comparison }
import ../core/slips { Slip }
import ../desk
import ../words
import ./breakable { Breakable }
import ./omitted_table { OmittedTable }
import ./passed_over { PassedOver }
import ./side

pub view SlippedPanel() {
  if (slips.earliest(desk.slipped) else desk.comparison?.since) is some(since) {
    <Slips since={since}/>
  } else {
    <h2>"What slipped past the rules"</h2>
    <p class="muted">
      "Come back in a few weeks and paste a later listing. Every new or moved file that your ticks don't cover will show here, with the rule that's responsible."
    </p>
    <SkipAhead/>
  }
}

// The example has a later listing ready.
pub view SkipAhead() {
  if desk.can_skip_ahead {
    <div class="skip">
      <p>"This is an example, so there's no need to wait a month."</p>
      <button
        class="primary"
        on.click={
          desk.skip_ahead()
          side.show(:slipped)
        }
      >
        "Skip ahead to January"
      </button>
    </div>
  }
}

// The heading goes back to the oldest slip, but this line is only about the last two listings.
view Changes(comparison: Comparison, heading_since: Date) {
  (arrived, moved) = (comparison.arrived.size, comparison.moves.size)
  covered = arrived - desk.slipped.count(it => it.is_fresh)

  <p class="changes muted">
    "{(arrived - moved).with_commas()} new, {moved.with_commas()} moved and {comparison.deleted.with_commas()} deleted. "
    if arrived > 0 {
      "Your ticks cover {covered.with_commas()} of the {arrived.with_commas()} new or moved. "
    }
    if comparison.since != heading_since { "That's since {locale.date(comparison.since)}." }
  </p>
}

view Slips(since: Date) {
  live worst_first = desk.slipped.sorted_by(it => (it.lot(), not it.notes.left_backup, it.path()))
  live by_path = Map.of(desk.slipped, it => (it.verdict.entry.path, it))

  count = if @worst_first.is_empty() { "Nothing" } else { words.files(@worst_first.size) }

  <h2>"{count} slipped since {locale.date(since)}"</h2>
  if desk.comparison is some(comparison) {
    <Changes comparison={comparison} heading_since={since}/>
  }
  <PassedOver/>
  if not @worst_first.is_empty() {
    <OmittedTable verdicts={@worst_first.map(it => it.verdict)} label="Files that slipped">
      view note(path) {
        if @by_path.get(path) is some(slip) { <History slip={slip}/> }
      }
    </OmittedTable>
  }
}

view History(slip: Slip) {
  <div class="history">
    if slip.is_vital() { <span class="badge danger">"vital"</span> }
    if slip.notes.was_vital { <span class="badge danger">"was vital"</span> }
    if slip.notes.origin is some(origin) {
      <span class="origin">
        <Breakable text={words.move(origin, slip.path())}/>
        if slip.notes.left_backup { ", and out of the backup" }
      </span>
    } else {
      <span class="badge">"new"</span>
    }
  </div>
  <small class="since">"slipped since {locale.date(slip.notes.since)}"</small>
}
