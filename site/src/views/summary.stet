// The figures that stay in sight, whatever is open below them.
import icons { Icon }
import ../core/sizes
import ../desk
import ../words
import ./side { Panel }

pub view Summary() {
  <div class="summary">
    <Selection/>
    <Vital/>
  </div>
}

view Selection() {
  total = desk.total

  <Figure panel={:rules} label="In the backup" value={sizes.show(total.ticked_bytes)}>
    "{total.ticked_files.with_commas()} of {words.files(total.files)}, leaving out {sizes.show(total.bytes - total.ticked_bytes)}"
  </Figure>
}

view Vital() {
  live vital = desk.plan.vital.keys().sorted()
  live exposed = @vital.filter(folder => desk.found.tally(folder).exposed > 0)
  live lost = @vital.filter(folder => desk.found.tally(folder).files == 0)

  if desk.total.exposed > 0 {
    <Figure
      panel={:vital}
      label="Vital folders"
      value="{words.files(desk.total.exposed)} left out"
      is_alarm
    >
      "In {@exposed.map(words.name).join(", ")}"
    </Figure>
  } else if not @lost.is_empty() {
    <Figure panel={:vital} label="Vital folders" value="{@lost.size} not found" is_alarm>
      "{@lost.map(words.name).join(", ")} may have moved"
    </Figure>
  } else if @vital.is_empty() {
    <Figure panel={:vital} label="Vital folders" value="None marked">
      "Mark what must never be missed"
    </Figure>
  } else {
    <Figure panel={:vital} label="Vital folders" value="Nothing left out">
      "In {@vital.map(words.name).join(", ")}"
    </Figure>
  }
}

view Figure(panel: Panel, label: Str, value: Str, is_alarm: Bool = false, children: view()) {
  <button
    class="plain sheet figure of-{panel.name}"
    class.alarm={is_alarm}
    aria-live="polite"
    on.click={side.show(panel)}
  >
    <span class="label">{label}</span>
    <strong>
      if is_alarm { <Icon name={icons.triangle_alert}/> }{value}
    </strong>
    <small>children()</small>
  </button>
}
