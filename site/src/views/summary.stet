// The figures that stay in sight, whatever is open below them.
import icons { Icon }
import ../core/sizes
import ../desk
import ../words
import ./side { Panel }

pub view Summary() {
  <div class="summary">
    <Selection/>
    <Space/>
    <Vital/>
  </div>
}

view Selection() {
  total = desk.total

  <Figure panel={:rules} label="In the backup" value={sizes.show(total.ticked_bytes)}>
    "{total.ticked_files.with_commas()} of {words.files(total.files)}, leaving out {sizes.show(total.bytes - total.ticked_bytes)}"
  </Figure>
}

view Space() {
  schedule = desk.schedule
  needed = desk.load.after(schedule.nights, schedule.method)
  full_on = desk.load.runs_out_on(schedule)

  <Figure
    panel={:space}
    label="Space for {schedule.nights.with_noun("night", "nights")}"
    value={sizes.show(needed)}
    is_alarm={full_on is not none}
  >
    if schedule.capacity is some(gigabytes) {
      room = gigabytes * sizes.gigabyte
      if full_on is some(night) {
        "Your {sizes.show(room)} runs out on night {night}"
      } else {
        "Fits in {sizes.show(room)}, with {sizes.show(room - needed)} to spare"
      }
    } else {
      "Say how much you have, to see if it fits"
    }
  </Figure>
}

view Vital() {
  live vital = desk.plan.vital.keys().sorted()
  live exposed = @vital.filter(folder => desk.found.tally(folder).exposed > 0)
  live lost = @vital.filter(folder => desk.found.tally(folder).files == 0)

  if desk.total.exposed > 0 {
    <Figure
      panel={:vital}
      label="Vital folders"
      value="{words.files(desk.total.exposed)} left out"
      is_alarm
    >
      "In {@exposed.map(words.name).join(", ")}"
    </Figure>
  } else if not @lost.is_empty() {
    <Figure panel={:vital} label="Vital folders" value="{@lost.size} not found" is_alarm>
      "{@lost.map(words.name).join(", ")} may have moved"
    </Figure>
  } else if @vital.is_empty() {
    <Figure panel={:vital} label="Vital folders" value="None marked">
      "Mark what must never be missed"
    </Figure>
  } else {
    <Figure panel={:vital} label="Vital folders" value="Nothing left out">
      "In {@vital.map(words.name).join(", ")}"
    </Figure>
  }
}

view Figure(panel: Panel, label: Str, value: Str, is_alarm: Bool = false, children: view()) {
  <button
    class="plain sheet figure of-{panel.name}"
    class.alarm={is_alarm}
    aria-live="polite"
    on.click={side.show(panel)}
  >
    <span class="label">{label}</span>
    <strong>
      if is_alarm { <Icon name={icons.triangle_alert}/> }{value}
    </strong>
    <small>children()</small>
  </button>
}
