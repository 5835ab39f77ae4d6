import locale
import time { Date }
import ../core/sizes
import ../core/space { Gigabytes, Load, Method, Schedule }
import ../desk
import ../words

pub view SpacePanel(as_of: Date) {
  <h2>"Room for a run of nightly copies"</h2>
  <ScheduleFields schedule={desk.schedule}/>
  <Chart load={desk.load} schedule={desk.schedule}/>
  <Workings load={desk.load} schedule={desk.schedule} as_of={as_of}/>
}

view ScheduleFields(schedule: Schedule) {
  <div class="fields">
    <label>
      "Nights to keep"
      <input
        inputmode="numeric"
        value={schedule.nights}
        on.change={desk.set_schedule(Schedule { ..desk.schedule, nights: value })}
      />
    </label>
    <label>
      "Each night saves"
      <select
        value={schedule.method}
        on.change={desk.set_schedule(Schedule { ..desk.schedule, method: value })}
      >
        for method in Method.all { <option value={method.name}>{method.title}</option> }
      </select>
    </label>
    <label>
      "Your space, in GB"
      <input
        inputmode="numeric"
        value={schedule.capacity}
        on.change={desk.set_schedule(Schedule { ..desk.schedule, capacity: value })}
      />
    </label>
  </div>
}

// Each night's bar is all that has been stored by then.
view Chart(load: Load, schedule: Schedule) {
  needed = load.after(schedule.nights, schedule.method)
  room = (schedule.capacity else 0) * sizes.gigabyte

  // A limit that's far off would flatten the bars, so it's left off the chart.
  shows_room = 0 < room <= needed * 4
  top = if shows_room { max(needed, room) } else { needed }
  full_from = load.runs_out_on(schedule) else schedule.nights + 1

  <figure>
    <div
      class="plot"
      class.crowded={schedule.nights > 90}
      role="img"
      aria-label="Space used, from {sizes.show(load.bytes)} on the first night to {sizes.show(needed)} on the last"
    >
      for night in 1..=schedule.nights {
        used = load.after(night, schedule.method)
        <div
          class="night"
          class.over={night >= full_from}
          style.height="{words.percent(used, top)}%"
          data-tip="Night {night}: {sizes.show(used)}"
        >
          <div class="first" style.height="{words.percent(load.bytes, used)}%"></div>
        </div>
      }
      if shows_room {
        <div class="limit" style.bottom="{words.percent(room, top)}%">
          <span>"Your {sizes.show(room)}"</span>
        </div>
      }
    </div>
    <figcaption>
      <span>"Night 1"</span>if schedule.nights > 1 { <span>"Night {schedule.nights}"</span> }
    </figcaption>
  </figure>
}

view Workings(load: Load, schedule: Schedule, as_of: Date) {
  per_night = load.per_night(schedule.method)
  later_nights = schedule.nights - 1

  <dl>
    <div>
      <dt><span class="key first"></span>"The first copy"</dt><dd>{sizes.show(load.bytes)}</dd>
    </div>
    <div>
      <dt>
        <span class="key later"></span>
        "{later_nights.with_noun("more night", "more nights")} at {sizes.show(per_night)}"
      </dt>
      <dd>{sizes.show(later_nights * per_night)}</dd>
    </div>
    <div class="sum">
      <dt>"In all"</dt><dd>{sizes.show(load.after(schedule.nights, schedule.method))}</dd>
    </div>
  </dl>
  <p class="muted">
    if schedule.method == :changes {
      "This is a guess from the dates. The {sizes.show(load.nightly)} that changed on or after {locale.date(space.first_nightly_day(as_of))} is copied every night, "
      "and the other {sizes.show(load.monthly)} from the listing's last {space.recent_days} days is spread over a month. "
    }
    "It assumes no compression, and that the ticked files don't grow."
  </p>
}
