// The closed section that has the slips that she has set aside, and every mark.
import ../core/sizes
import ../core/slip_groups { Group, Scope }
import ../core/slips
import ../desk
import ../words
import ./breakable { Breakable }
import ./slip_lines { Groups }
import ./slip_rows { SlipTable }

pub view SetAside() {
  var is_open = false
  live always = desk.marks.scopes()
  live overruled = desk.triage.waiting.filter(it => desk.marks.names(it))
  set_aside = desk.triage.set_aside

  if not (set_aside.is_empty() and @always.is_empty() and @overruled.is_empty()) {
    <details class="set-aside" open={@is_open}>
      <summary on.click.prevent={@is_open = not @is_open}>
        "Set aside: {words.files(set_aside.size)}, {sizes.show(slips.bytes_in(set_aside))}"
      </summary>
      if @is_open {
        <div class="stack">
          if not @always.is_empty() {
            <h3>"Always set aside"</h3>
            <ul class="list always">
              for scope in @always key scope { <Always scope={scope}/> }
            </ul>
          }
          if not set_aside.is_empty() {
            <h3>"Files that are set aside"</h3>
            <Groups members={set_aside} offers={TakeBack}/>
          }
          if not @overruled.is_empty() {
            <h3>"Marked, but waiting since they're vital"</h3>
            <SlipTable members={@overruled} label="Files that are marked but wait"/>
          }
        </div>
      }
    </details>
  }
}

view Always(scope: Scope) {
  name = words.scope(scope)

  <li>
    <div class="scope"><Breakable text={name}/></div>
    <button
      class="small"
      aria-label="Take back the mark on {name}"
      on.click={desk.set_always(scope, false)}
    >
      "Take back"
    </button>
  </li>
}

view TakeBack(group: Group) {
  live named = group.slips.count(it => desk.marks.names(it))

  if @named > 0 {
    <button
      class="small"
      aria-label="Take back the files' own marks under {words.scope(group.scope)}"
      on.click={desk.set_named(group.slips, false)}
    >
      "Take back {@named.with_noun("mark", "marks")}"
    </button>
  }
}
