import locale
import time { Date }
import ../core/arrivals { Comparison }
import ../core/paths
import ../core/slip_groups { Group }
import ../core/slips
import ../desk
import ../words
import ./passed_over { PassedOver }
import ./set_aside { SetAside }
import ./side
import ./slip_lines { Groups }
import ./slip_rows { SlipSearch }
import ./tick_folder { TickFolder }

pub view SlippedPanel() {
  // Slips outlast an earlier listing that can't be read, though there's then no comparison.
  if (desk.comparison?.since else slips.earliest(desk.slipped)) is some(latest) {
    <Heading latest={latest}/>
  } else {
    <h2>"What slipped past the rules"</h2>
    <p class="muted">
      "Come back in a few weeks and paste a later listing. Every new or moved file that your ticks don't cover will show here, with the rule that's responsible."
    </p>
    <SkipAhead/>
  }
  <SlipSearch>
    <div class="waiting"><Groups members={desk.triage.waiting} offers={Offers}/></div>
    <SetAside/>
  </SlipSearch>
}

// The example has a later listing ready.
pub view SkipAhead() {
  if desk.can_skip_ahead {
    <div class="skip">
      <p>"This is an example, so there's no need to wait a month."</p>
      <button
        class="primary"
        on.click={
          desk.skip_ahead()
          side.show(:slipped)
        }
      >
        "Skip ahead to January"
      </button>
    </div>
  }
}

// The heading goes back to the oldest slip, but this line is only about the last two listings.
view Changes(comparison: Comparison, heading_since: Date) {
  (arrived, moved) = (comparison.arrived.size, comparison.moves.size)
  covered = arrived - desk.slipped.count(it => it.is_fresh)

  <p class="changes muted">
    "{(arrived - moved).with_commas()} new, {moved.with_commas()} moved and {comparison.deleted.with_commas()} deleted. "
    if arrived > 0 {
      "Your ticks cover {covered.with_commas()} of the {arrived.with_commas()} new or moved. "
    }
    if comparison.since != heading_since { "That's since {locale.date(comparison.since)}." }
  </p>
}

view Heading(latest: Date) {
  (waiting, set_aside) = (desk.triage.waiting.size, desk.triage.set_aside.size)
  since = slips.earliest(desk.triage.waiting) else latest

  if waiting == 0 and set_aside > 0 {
    <h2>"No slip is waiting, and {set_aside.with_noun("is", "are")} set aside"</h2>
  } else {
    <h2>
      "{if waiting == 0 { "Nothing" } else { words.files(waiting) }} slipped since {locale.date(since)}"
    </h2>
  }
  if desk.comparison is some(comparison) {
    <Changes comparison={comparison} heading_since={since}/>
  }
  <PassedOver/>
}

view Offers(group: Group) {
  name = words.scope(group.scope)

  if group.scope is :folder(folder) { <TickFolder folder={folder}/> }
  if group.slips.any(it => not it.is_vital()) {
    <button
      class="small"
      aria-label="Set aside {name}"
      on.click={desk.set_named(group.slips, true)}
    >
      "Set aside"
    </button>
  }
  if group.scope != :folder(paths.all_files) and not desk.marks.is_always(group.scope) {
    <button
      class="small"
      aria-label="Always set aside {name}"
      on.click={desk.set_always(group.scope, true)}
    >
      "Always set aside"
    </button>
  }
}
