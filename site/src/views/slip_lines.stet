// Slips in groups, a line each.
import icons { Icon }
import ../core/sizes
import ../core/slip_groups { Group }
import ../core/slips { Slip }
import ../desk
import ../words
import ./breakable { Breakable }
import ./more { More }
import ./slip_rows { SlipTable }

const shown_at_once = 25

// `offers` draws the buttons on a group's line.
pub view Groups(members: List<Slip>, offers: view(Group)) {
  var most_shown = shown_at_once
  live groups = slip_groups.group(members, desk.found)

  if not @groups.is_empty() {
    <div class="groups">
      for group in @groups.first_items(@most_shown) { <Line group={group}>offers(group)</Line> }
    </div>
  }
  <More total={@groups.size} most_shown={edit @most_shown}/>
}

view Line(group: Group, children: view()) {
  var is_open = false
  name = words.scope(group.scope)

  <div class="group">
    <div class="line">
      <button class="plain opener" aria-expanded={@is_open} on.click={@is_open = not @is_open}>
        <Icon name={if @is_open { icons.chevron_down } else { icons.chevron_right }}/>
        <strong><Breakable text={name}/></strong>
        <small>"{words.files(group.slips.size)}, {sizes.show(slips.bytes_in(group.slips))}"</small>
        <Worst group={group}/>
      </button>
      <div class="offers">children()</div>
    </div>
    if @is_open {
      <SlipTable members={group.slips} label="Files that slipped: {name}"/>
    }
  </div>
}

// Says why a group comes early, without its having to be opened.
view Worst(group: Group) {
  match group.urgency {
    :vital => <span class="badge danger">
      if group.slips.any(it => it.is_vital()) { "vital" } else { "was vital" }
    </span>
    :moved_out => <span class="badge warning">"moved out"</span>
    :ordinary => {}
  }
}
