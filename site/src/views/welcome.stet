// The first screen, which shows the page's one idea and asks for a listing.
import icons { Icon }
import ../desk
import ./copies { OpenCopyButton }
import ./paste { PasteForm }
import ./tick { Box, Tick }

pub view Welcome() {
  <main class="welcome">
    <div class="pitch">
      <h1><Icon name={icons.folder_check}/>"What Gets Backed Up"</h1>
      <p class="lead">
        "Two folders can look equally ticked today. Only one is still safe next month."
      </p>
      <div class="pair">
        <Sample box={:ticked_folder} title="You tick the folder" outcome="joins"/>
        <Sample box={:unticked_folder} title="You tick everything in it" outcome="missed"/>
      </div>
      <p>
        "Tick what matters, exclude what doesn't, and mark the folders that must never be missed. "
        "You get the rules for your backup, the space that it needs, and a list of whatever slips past it later."
      </p>
      <div class="row">
        <button class="primary" on.click={desk.open_example()}>
          "Try an example"<Icon name={icons.arrow_right}/>
        </button>
        <OpenCopyButton/>
      </div>
    </div>
    <section class="sheet start" aria-labelledby="start">
      <h2 id="start">"Start with a list of your files"</h2>
      <p class="muted">"Paste a size, a date and a path for each. Nothing leaves this browser."</p>
      <PasteForm on.use={desk.use_first(value)}>
        view finish(found) {
          <button class="primary" disabled={found is none}>"Show the folders"</button>
        }
      </PasteForm>
    </section>
  </main>
}

view Sample(box: Box, title: Str, outcome: Str) {
  joins = box == :ticked_folder

  <figure class="sheet">
    <figcaption>{title}</figcaption>
    <div><Tick box={box} fullness={:full}/><strong>"Accounts"</strong></div>
    for month in ["October", "November"] {
      <div class="child"><Tick box={:file} fullness={:full}/>"{month}.xlsx"</div>
    }
    <div class="child later" class.lost={not joins}>
      <Tick box={:file} fullness={if joins { :full } else { :empty }}/>
      "December.xlsx"
      <small>{outcome}</small>
    </div>
  </figure>
}
