// The tick box. Its mark tells of today's files, and its fill of the ones that will come later.
import icons { Icon }
import ../core/survey { Fullness }

// Only a folder that's itself ticked is filled in. A file has no future to show.
pub type Box = ticked_folder | unticked_folder | file

pub view Tick(box: Box, fullness: Fullness, ...span) {
  <span class="tick {box.name} tick-{fullness.name}" ...>
    if fullness == :full {
      <Icon name={icons.check}/>
    } else if fullness == :partial {
      <Icon name={icons.minus}/>
    }
  </span>
}

pub view Legend() {
  <ul class="legend" aria-label="What the ticks mean">
    <li><Tick box={:ticked_folder} fullness={:full}/>"Folder ticked: new files join"</li>
    <li><Tick box={:unticked_folder} fullness={:full}/>"Only today's files"</li>
    <li>
      <Tick box={:ticked_folder} fullness={:partial}/>
      <Tick box={:unticked_folder} fullness={:partial}/>
      "Partly"
    </li>
  </ul>
}
