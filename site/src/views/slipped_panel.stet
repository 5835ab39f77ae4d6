import locale
import time { Date }
import ../core/arrivals { Comparison }
import ../core/slips
import ../desk
import ../words
import ./passed_over { PassedOver }
import ./side
import ./slip_lines { Groups }
import ./slip_rows { SlipSearch }

pub view SlippedPanel() {
  if (slips.earliest(desk.slipped) else desk.comparison?.since) is some(since) {
    <Slips since={since}/>
  } else {
    <h2>"What slipped past the rules"</h2>
    <p class="muted">
      "Come back in a few weeks and paste a later listing. Every new or moved file that your ticks don't cover will show here, with the rule that's responsible."
    </p>
    <SkipAhead/>
  }
}

// The example has a later listing ready.
pub view SkipAhead() {
  if desk.can_skip_ahead {
    <div class="skip">
      <p>"This is an example, so there's no need to wait a month."</p>
      <button
        class="primary"
        on.click={
          desk.skip_ahead()
          side.show(:slipped)
        }
      >
        "Skip ahead to January"
      </button>
    </div>
  }
}

// The heading goes back to the oldest slip, but this line is only about the last two listings.
view Changes(comparison: Comparison, heading_since: Date) {
  (arrived, moved) = (comparison.arrived.size, comparison.moves.size)
  covered = arrived - desk.slipped.count(it => it.is_fresh)

  <p class="changes muted">
    "{(arrived - moved).with_commas()} new, {moved.with_commas()} moved and {comparison.deleted.with_commas()} deleted. "
    if arrived > 0 {
      "Your ticks cover {covered.with_commas()} of the {arrived.with_commas()} new or moved. "
    }
    if comparison.since != heading_since { "That's since {locale.date(comparison.since)}." }
  </p>
}

view Slips(since: Date) {
  count = if desk.slipped.is_empty() { "Nothing" } else { words.files(desk.slipped.size) }

  <h2>"{count} slipped since {locale.date(since)}"</h2>
  if desk.comparison is some(comparison) {
    <Changes comparison={comparison} heading_since={since}/>
  }
  <PassedOver/>
  <SlipSearch><div class="waiting"><Groups members={desk.slipped}/></div></SlipSearch>
}
