import icons { Icon }
import ./desk
import ./views/tree { FolderTree }
import ./views/welcome { Welcome }

view Page() {
  if desk.is_loading {
    <p class="sr-only" role="status">"Opening your plan…"</p>
  } else if desk.current is none {
    <Welcome/>
  } else {
    <main class="workbench">
      <header class="top-bar">
        <h1><Icon name={icons.folder_check}/>"What Gets Backed Up"</h1>
      </header>
      <section class="sheet files" aria-label="Files"><FolderTree/></section>
    </main>
  }
}
