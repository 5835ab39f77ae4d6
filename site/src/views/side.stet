// The tabs beside the tree.
import widgets/tabs
import ../core/listing { Listing }
import ./future_panel { FuturePanel }
import ./rules_panel { RulesPanel }
import ./slipped_panel { SlippedPanel }
import ./space_panel { SpacePanel }
import ./types_panel { TypesPanel }
import ./vital_panel { VitalPanel }

pub table Panel | title: Str {
  future        | "Next month"
  slipped       | "Slipped"
  vital         | "Vital"
  types         | "Types"
  space         | "Space"
  rules         | "Rules"
}

var shown = Panel.future

pub fn show(panel: Panel) {
  @shown = panel
  Window.scroll_into_view("panels")
}

pub view Side(listing: Listing) {
  <tabs.Tabs
    id="side"
    class="tabs"
    aria-label="About this backup"
    items={Panel.all}
    selected={@shown}
    on.select={@shown = value}
  >
    view label(panel) { {panel.title} }
  </tabs.Tabs>
  <tabs.Panel id="side" class="panel" key={@shown.name}>
    match @shown {
      :future => <FuturePanel as_of={listing.as_of}/>
      :slipped => <SlippedPanel/>
      :vital => <VitalPanel/>
      :types => <TypesPanel/>
      :space => <SpacePanel as_of={listing.as_of}/>
      :rules => <RulesPanel/>
    }
  </tabs.Panel>
}
