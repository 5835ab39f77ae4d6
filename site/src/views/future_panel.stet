// What next month's backup would miss, as far as today's ticks can tell.
import time { Date }
import ../core/gaps { Gap, is_all_clear }
import ../core/paths
import ../core/space
import ../desk
import ../words
import ./more { More }
import ./rules_panel { RuleLink }
import ./slipped_panel { SkipAhead }
import ./tick { Tick }
import ./tick_folder { TickFolder }
import ./unlisted { Unlisted }

const shown_at_once = 12

pub view FuturePanel(as_of: Date) {
  var most_shown = shown_at_once
  live blind_spots = desk.gaps.filter(gap => gap.is_blind_spot())
  live others = desk.gaps.filter(gap => not gap.is_blind_spot())
  live types = desk.plan.excluded_types.keys().sorted()

  <h2>"What next month's backup would miss"</h2>
  if desk.total.ticked_files == 0 {
    <p class="muted">"Everything, so far. Tick a folder in the tree to begin."</p>
  } else if is_all_clear(desk.plan, desk.gaps) {
    <p class="muted">"No new file would be missed, wherever it's put."</p>
  }
  for gap in @blind_spots.first_items(@most_shown) { <BlindSpot gap={gap} as_of={as_of}/> }
  <More total={@blind_spots.size} most_shown={edit @most_shown}/>
  <dl>
    <Places
      title="Folders that would miss a file or folder put straight into them"
      gaps={@others.filter(gap => gap.kind == :partly_ticked)}
    />
    <Places
      title="Folders that are left out altogether"
      gaps={@others.filter(gap => gap.kind == :left_out)}
    />
    if not @types.is_empty() {
      <div>
        <dt>"New files of these types, even in vital folders"</dt>
        <dd class="types">
          for name in @types { <ExcludedType name={name}/> }
        </dd>
      </div>
    }
  </dl>
  <SkipAhead/>
}

view BlindSpot(gap: Gap, as_of: Date) {
  live tally = desk.found.tally(gap.folder)
  live inside = desk.found.verdicts.filter(it => paths.is_inside(it.entry.path, gap.folder))
  live recent = @inside.count(it => space.pace_of(it.entry.modified, as_of) != :still)

  <article class="blind-spot">
    <h3>
      <Tick box={:unticked_folder} fullness={@tally.fullness()}/>
      <button
        class="plain"
        aria-label="Show {words.place(gap.folder)}"
        on.click={desk.show_in_tree(gap.folder)}
      >
        {words.place(gap.folder)}
      </button>
      if gap.kind == :vital { <span class="badge danger">"vital"</span> }
      <Unlisted folder={gap.folder}/>
    </h3>
    <p>
      if @tally.is_complete() and @tally.ticked_files > 0 {
        "What's in it is ticked, but the folder isn't, so a file or folder put straight into it will be missed. "
      } else {
        "The folder isn't ticked, so a file or folder put straight into it will be missed. "
      }
      if @recent > 0 {
        "{words.files(@recent)} changed here in the last {space.recent_days} days. "
      }
      <RuleLink rule={desk.plan.folder_rule(gap.folder)} path={gap.folder}/>
    </p>
    <div class="row"><TickFolder folder={gap.folder}/></div>
  </article>
}

view Places(title: Str, gaps: [Gap]) {
  var most_shown = shown_at_once

  if not gaps.is_empty() {
    <div>
      <dt>{title}</dt>
      <dd class="places">
        for gap in gaps.first_items(@most_shown) {
          <button
            class="small"
            aria-label="Show {words.place(gap.folder)}"
            on.click={desk.show_in_tree(gap.folder)}
          >
            {words.place(gap.folder)}<Unlisted folder={gap.folder}/>
          </button>
        }
        <More total={gaps.size} most_shown={edit @most_shown}/>
      </dd>
    </div>
  }
}

view ExcludedType(name: Str) {
  keepers = desk.plan.folders_keeping(name).map(words.place)

  <span class="badge">
    ".{name}"
    if not keepers.is_empty() { ", except in {words.some_of(keepers)}" }
  </span>
}
