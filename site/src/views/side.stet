// The tabs beside the tree.
import widgets/tabs
import ./rules_panel { RulesPanel }
import ./space_panel { SpacePanel }
import ./types_panel { TypesPanel }
import ./vital_panel { VitalPanel }

pub table Panel | title: Str {
  vital         | "Vital folders"
  types         | "File types"
  space         | "Space"
  rules         | "Rules"
}

var shown = Panel.rules

pub fn show(panel: Panel) { @shown = panel }

pub view Side() {
  <tabs.Tabs
    id="side"
    class="tabs"
    aria-label="About this backup"
    items={Panel.all}
    selected={@shown}
    on.select={@shown = value}
  >
    view label(panel) { {panel.title} }
  </tabs.Tabs>
  <tabs.Panel id="side" class="panel" key={@shown.name}>
    match @shown {
      :vital => <VitalPanel/>
      :types => <TypesPanel/>
      :space => <SpacePanel/>
      :rules => <RulesPanel/>
    }
  </tabs.Panel>
}
