// Slips in a table, a row each.
import locale
import ../core/slips { Slip }
import ../desk
import ../words
import ./breakable { Breakable }
import ./omitted_table { OmittedSearch, OmittedTable }

pub view SlipTable(members: List<Slip>, label: Str) {
  live worst_first = members.sorted_by(it => (it.lot(), not it.notes.left_backup, it.path()))

  <OmittedTable verdicts={@worst_first.map(it => it.verdict)} label={label} note={About}/>
}

pub view SlipSearch(children: view()) {
  live verdicts = desk.slipped.map(it => it.verdict)

  <OmittedSearch verdicts={@verdicts} label="Search every slip" note={About}>children()</OmittedSearch>
}

live by_path = Map.of(desk.slipped, it => (it.verdict.entry.path, it))

view About(path: Text) {
  if @by_path.get(path) is some(slip) { <History slip={slip}/> }
}

view History(slip: Slip) {
  <div class="history">
    if slip.is_vital() { <span class="badge danger">"vital"</span> }
    if slip.notes.was_vital { <span class="badge danger">"was vital"</span> }
    if slip.notes.origin is some(origin) {
      <span class="origin">
        <Breakable text={words.move(origin, slip.path())}/>
        if slip.notes.left_backup { ", and out of the backup" }
      </span>
    } else {
      <span class="badge">"new"</span>
    }
  </div>
  <small class="since">"slipped since {locale.date(slip.notes.since)}"</small>
}
