// What one line of the tree shows.
import icons { Icon }
import ../core/listing { Entry }
import ../core/sizes
import ../core/survey { Fullness }
import ../desk
import ../words
import ./tick { Box, Tick }

pub view FolderRow(folder: Str, on.tick) {
  live tally = desk.found.tally(folder)
  live takes_new_files = desk.plan.takes_new_files(folder)

  <TickBox
    path={folder}
    box={if @takes_new_files { :ticked_folder } else { :unticked_folder }}
    fullness={@tally.fullness()}
    on.tick={on.tick()}
  />
  <Icon name={icons.folder} class="kind"/>
  <span class="name folder" class.omitted={@tally.ticked_files == 0}>{words.name(folder)}</span>
  if desk.plan.vital.has(folder) {
    <span class="vital" role="img" aria-label="Vital" data-tip="Vital">
      <Icon name={icons.star}/>
    </span>
  }
  if @tally.exposed > 0 {
    <span class="exposed">
      <Icon name={icons.triangle_alert}/>
      {@tally.exposed.with_commas()}
      <span class="detail">
        " vital {if @tally.exposed == 1 { "file" } else { "files" }} left out"
      </span>
    </span>
  }
  <span class="notes">
    if @takes_new_files {
      <span class="future joins">"new files join"</span>
    } else if @tally.ticked_files > 0 {
      <span class="future missed">"new files missed"</span>
    }
  </span>
  <Weight bytes={@tally.bytes} ticked_bytes={@tally.ticked_bytes}/>
}

pub view FileRow(entry: Entry, on.tick) {
  live verdict = survey.judge(desk.plan, entry)
  live is_ticked = @verdict.is_ticked()

  <TickBox
    path={entry.path}
    box={:file}
    fullness={if @is_ticked { :full } else { :empty }}
    on.tick={on.tick()}
  />
  <Icon name={icons.file} class="kind"/>
  <span class="name" class.omitted={not @is_ticked}>{words.name(entry.path)}</span>
  if desk.comparison is some(it) and it.arrived.has(entry.path) {
    <span class="arrival">
      if it.moves.has(entry.path) { "moved" } else { "new" }
    </span>
  }
  if @verdict.is_exposed {
    <span class="exposed">
      <Icon name={icons.triangle_alert}/><span class="detail">"vital"</span>
    </span>
  }
  <span class="notes">
    match @verdict.rule {
      :excluded_type(_) => <span class="future">"excluded type"</span>
      :exception(path)
        if desk.plan.has_excluded_type(path)
          or desk.plan.has_kept_type(path) => <span class="future joins">"exception"</span>
      else => {}
    }
  </span>
  <Weight bytes={entry.size} ticked_bytes={if @is_ticked { entry.size } else { 0 }}/>
}

// The focus stays on the tree, where Space ticks the current row.
view TickBox(path: Str, box: Box, fullness: Fullness, on.tick) {
  <button
    class="plain target"
    role="checkbox"
    aria-label="Back up {words.place(path)}"
    aria-checked={match fullness {
      :full => "true"
      :partial => "mixed"
      :empty => "false"
    }}
    tabindex="-1"
    on.mousedown.prevent={}
    on.click={
      event.stop_propagation()
      on.tick()
    }
  >
    <Tick box={box} fullness={fullness}/>
  </button>
}

// The bar's length is the row's share of the whole listing, and its colored part is what's ticked.
view Weight(bytes: Int, ticked_bytes: Int) {
  <span class="weight">
    if 0 < ticked_bytes < bytes { <small>"{sizes.show(ticked_bytes)} of "</small> }
    {sizes.show(bytes)}
  </span>
  <span class="scale" aria-hidden="true">
    <span class="all" style.width="{words.percent(bytes, desk.total.bytes)}%">
      <span class="backed-up" style.width="{words.percent(ticked_bytes, bytes)}%"></span>
    </span>
  </span>
}
