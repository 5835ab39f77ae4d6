// Slips in a table, a row each.
import locale
import ../core/slips { Slip }
import ../desk
import ../words
import ./breakable { Breakable }
import ./omitted_table { OmittedSearch, OmittedTable }

pub view SlipTable(members: List<Slip>, label: Str) {
  live worst_first = slips.worst_first(members)

  <OmittedTable
    verdicts={@worst_first.map(it => it.verdict)}
    label={label}
    note={About}
    offer={Offer}
  />
}

pub view SlipSearch(children: view()) {
  live verdicts = desk.slipped.map(it => it.verdict)

  <OmittedSearch verdicts={@verdicts} label="Search every slip" note={About} offer={Offer}>
    children()
  </OmittedSearch>
}

live by_path = Map.of(desk.slipped, it => (it.verdict.entry.path, it))

view About(path: Text) {
  if @by_path.get(path) is some(slip) { <History slip={slip}/><Standing slip={slip}/> }
}

view Offer(path: Text) {
  if @by_path.get(path) is some(slip) {
    if desk.marks.names(slip) {
      <button
        class="small"
        aria-label="Take back the mark on {words.place(path)}"
        on.click={desk.set_named([slip], false)}
      >
        "Take back"
      </button>
    } else if not slip.is_vital() and not desk.marks.sets_aside(slip) {
      <button
        class="small"
        aria-label="Set aside {words.place(path)}"
        on.click={desk.set_named([slip], true)}
      >
        "Set aside"
      </button>
    }
  }
}

// Says what her marks do to a slip, or why they don't.
view Standing(slip: Slip) {
  if desk.plan.vital_folder_of(slip.path()) is some(folder) {
    <small class="standing">"Waits whatever its marks, since {words.name(folder)} is vital"</small>
  } else if desk.marks.sets_aside(slip) {
    <small class="standing">
      if desk.marks.names(slip) { "Set aside" } else { "Always set aside" }
    </small>
  } else if desk.marks.reaches(slip) {
    <small class="standing">
      "“Always” doesn't cover it, since it may have been moved by mistake"
    </small>
  }
}

view History(slip: Slip) {
  <div class="history">
    if slip.is_vital() { <span class="badge danger">"vital"</span> }
    if slip.notes.was_vital { <span class="badge danger">"was vital"</span> }
    if slip.notes.origin is some(origin) {
      <span class="origin">
        <Breakable text={words.move(origin, slip.path())}/>
        if slip.notes.moved_out { ", and out of the backup" }
      </span>
    } else {
      <span class="badge">"new"</span>
    }
  </div>
  <small class="since">"slipped since {locale.date(slip.notes.since)}"</small>
}
