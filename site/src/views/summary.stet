// The figures that stay in sight, whatever is open below them.
import icons { Icon }
import locale
import time { Date }
import ../core/sizes
import ../core/slips
import ../desk
import ../words
import ./side { Panel }

pub view Summary() {
  <div class="summary">
    <Selection/>
    <Space/>
    <Vital/>
    if slips.earliest(desk.triage.waiting) is some(since) {
      <Slipped since={since}/>
    } else {
      <Future/>
    }
  </div>
}

view Selection() {
  total = desk.total

  <Figure panel={:rules} label="In the backup" value={sizes.show(total.ticked_bytes)}>
    "{total.ticked_files.with_commas()} of {words.files(total.files)}, leaving out {sizes.show(total.bytes - total.ticked_bytes)}"
  </Figure>
}

view Space() {
  schedule = desk.schedule
  needed = desk.load.after(schedule.nights, schedule.method)
  full_on = desk.load.runs_out_on(schedule)

  <Figure
    panel={:space}
    label="Space for {schedule.nights.with_noun("night", "nights")}"
    value={sizes.show(needed)}
    tone={if full_on is none { :calm } else { :alarm }}
  >
    if schedule.capacity is some(gigabytes) {
      room = gigabytes * sizes.gigabyte
      if full_on is some(night) {
        "Your {sizes.show(room)} runs out on night {night}"
      } else {
        "Fits in {sizes.show(room)}, with {sizes.show(room - needed)} to spare"
      }
    } else {
      "Say how much you have, to see if it fits"
    }
  </Figure>
}

view Vital() {
  live vital = desk.plan.vital.keys().sorted()
  live exposed = @vital.filter(folder => desk.found.tally(folder).exposed > 0)
  live lost = @vital.filter(folder => desk.found.tally(folder).files == 0)

  if desk.total.exposed > 0 {
    <Figure
      panel={:vital}
      label="Vital folders"
      value="{words.files(desk.total.exposed)} left out"
      tone={:alarm}
    >
      "In {words.some_folders(@exposed, @vital)}"
      if not @lost.is_empty() { ", and {words.some_folders(@lost, @vital)} may have moved" }
    </Figure>
  } else if not @lost.is_empty() {
    <Figure panel={:vital} label="Vital folders" value="{@lost.size} not found" tone={:alarm}>
      "{words.some_folders(@lost, @vital)} may have moved"
    </Figure>
  } else if @vital.is_empty() {
    <Figure panel={:vital} label="Vital folders" value="None marked">
      "Mark what must never be missed"
    </Figure>
  } else if desk.skipped_lines > 0 {
    <Figure panel={:vital} label="Vital folders" value="Not sure" tone={:caution}>
      {words.passed_over(desk.skipped_lines)}
    </Figure>
  } else {
    <Figure panel={:vital} label="Vital folders" value="Nothing left out">
      "In {words.some_folders(@vital, @vital)}"
    </Figure>
  }
}

view Future() {
  live blind_spots = desk.gaps.filter(gap => gap.is_blind_spot()).map(gap => gap.folder)

  if @blind_spots.is_empty() and desk.total.ticked_files == 0 {
    <Figure panel={:future} label="Next month" value="Nothing ticked">
      "Tick a folder to begin"
    </Figure>
  } else if @blind_spots.is_empty() {
    <Figure panel={:future} label="Next month" value="No blind spots">
      "No folder looks safer than it is"
    </Figure>
  } else {
    <Figure
      panel={:future}
      label="Next month"
      value={@blind_spots.size.with_noun("blind spot", "blind spots")}
      tone={:caution}
    >
      "New files in {words.some_folders(@blind_spots, @blind_spots)}"
    </Figure>
  }
}

view Slipped(since: Date) {
  <Figure
    panel={:slipped}
    label="Since {locale.date(since)}"
    value="{words.files(desk.triage.waiting.size)} slipped"
    tone={:caution}
  >
    "{sizes.show(slips.bytes_in(desk.triage.waiting))} that's new or moved isn't backed up"
  </Figure>
}

type Tone = calm | caution | alarm

view Figure(panel: Panel, label: Str, value: Str, tone: Tone = :calm, children: view()) {
  <button
    class="plain sheet figure of-{panel.name} {tone.name}"
    aria-live="polite"
    on.click={side.show(panel)}
  >
    <span class="label">{label}</span>
    <strong>
      if tone == :alarm { <Icon name={icons.triangle_alert}/> }{value}
    </strong>
    <small>children()</small>
  </button>
}
