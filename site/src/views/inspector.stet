// Explains the row that's picked in the tree, and offers the choices that a tick box has no room
// for.
import locale
import ../core/listing { Entry }
import ../core/paths
import ../core/sizes
import ../desk
import ../words
import ./kept_types { KeptTypes }
import ./rules_panel { RuleLink }
import ./tick { Tick }

pub view Inspector() {
  <section class="inspector" aria-label="The picked row">
    if paths.is_folder(desk.picked) {
      <AboutFolder folder={desk.picked}/>
    } else if desk.by_path.get(desk.picked) is some(entry) {
      <AboutFile entry={entry}/>
    }
  </section>
}

view AboutFolder(folder: Str) {
  live tally = desk.found.tally(folder)
  live rule = desk.plan.folder_rule(folder)
  live is_open_ended = @rule.includes()

  <div class="title">
    <h2>{words.place(folder)}</h2>
    <span class="facts">
      "{@tally.ticked_files.with_commas()} of {words.files(@tally.files)} ticked"
    </span>
  </div>
  <p class="why">
    if @is_open_ended {
      "A new file here joins the backup unless its type is excluded, since {words.reason(@rule, desk.plan)}. "
    } else {
      "A new file here would be missed, since {words.reason(@rule, desk.plan)}. "
    }
    <RuleLink rule={@rule} path={folder}/>
  </p>
  if desk.plan.vital_folder_of(folder) is some(outer) and outer != folder {
    <p class="vital-already">"It's vital already, since it's beneath {words.place(outer)}."</p>
  }
  <div class="choices">
    <button
      aria-pressed={@is_open_ended and @tally.is_complete()}
      on.click={desk.tick_folder(folder)}
    >
      <Tick box={:ticked_folder} fullness={:full}/>"Tick the folder"
    </button>
    <button
      aria-pressed={not @is_open_ended and @tally.is_complete() and @tally.ticked_files > 0}
      on.click={desk.tick_contents(folder)}
    >
      <Tick box={:unticked_folder} fullness={:full}/>"Tick only today's files"
    </button>
    <button
      aria-pressed={not @is_open_ended and @tally.ticked_files == 0}
      on.click={desk.untick_folder(folder)}
    >
      <Tick box={:unticked_folder} fullness={:empty}/>"Leave it out"
    </button>
    <label class="vital">
      <input
        type="checkbox"
        role="switch"
        checked={desk.plan.vital.has(folder)}
        on.change={desk.set_vital(folder, checked)}
      />
      "Vital folder"
    </label>
  </div>
  <KeptTypes folder={folder}/>
}

view AboutFile(entry: Entry) {
  live rule = desk.plan.rule_for(entry.path)
  live is_ticked = @rule.includes()

  <div class="title">
    <h2>{words.place(entry.path)}</h2>
    <span class="facts">"{sizes.show(entry.size)}, changed {locale.date(entry.modified)}"</span>
  </div>
  <p class="why">
    "{if @is_ticked { "Backed up" } else { "Left out" }}, since {words.reason(@rule, desk.plan)}. "
    <RuleLink rule={@rule} path={entry.path}/>
  </p>
  <div class="choices">
    <button aria-pressed={@is_ticked} on.click={desk.set_file(entry.path, true)}>
      <Tick box={:file} fullness={:full}/>"Tick the file"
    </button>
    <button aria-pressed={not @is_ticked} on.click={desk.set_file(entry.path, false)}>
      <Tick box={:file} fullness={:empty}/>"Leave it out"
    </button>
  </div>
}
