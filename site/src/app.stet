import widgets/dialog
import widgets/shortcuts { Command }
import widgets/toasts
import widgets/tooltips
import ./core/listing { Listing }
import ./desk
import ./saved
import ./views/inspector { Inspector }
import ./views/side { Side }
import ./views/summary { Summary }
import ./views/top_bar { TopBar }
import ./views/tree { FolderTree }
import ./views/welcome { Welcome }

type Shortcut = undo | redo

const commands = [
  Command { id: Shortcut.undo, label: "Undo", keys: "mod+z" },
  Command { id: Shortcut.redo, label: "Redo", keys: "mod+shift+z" },
]

view Page() {
  var listener = shortcuts.Listener()

  fn press(event: KeyEvent) {
    match @listener.press(event, commands) else return {
      :undo => desk.undo()
      :redo => saved.redo()
    }
  }

  <div on.keydown={press(event)}>
    if saved.is_damaged {
      <p class="alert danger" role="alert">
        "Part of what this browser had saved can't be read. Check your ticks, or start over from a saved copy."
      </p>
    }
    if saved.is_loading {
      <p class="sr-only" role="status">"Opening your plan…"</p>
    } else if saved.current is some(listing) {
      <Workbench listing={listing}/>
    } else {
      <Welcome/>
    }
    <dialog.ConfirmDialog/>
    <toasts.ToastList/>
    <tooltips.Tooltips/>
  </div>
}

view Workbench(listing: Listing) {
  <main class="workbench">
    <TopBar listing={listing}/>
    <Summary/>
    <div class="halves">
      <section id="files" class="sheet files" aria-label="Files"><FolderTree/><Inspector/></section>
      <section id="panels" class="sheet"><Side listing={listing}/></section>
    </div>
  </main>
}
