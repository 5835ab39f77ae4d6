// A browser may clear its storage before next month, so the workspace can be saved in a file too.
import browser
import json
import uploads
import widgets/toasts
import ../core/workspace { Workspace }
import ../desk
import ../saved

fn save_copy() {
  Files.download(File([json.encode(saved.workspace())], "backup-plan.json"))
}

action open_copy(files: List<File>) {
  restart if running

  file = files.first() else return
  if Workspace.from_copy(await Files.read_text(file) else "") is some(copied) {
    desk.restore(copied)
  } else {
    toasts.show("That isn't a copy that this page saved.", kind: :error)
  }
}

pub view SaveCopyButton() {
  <button class="ghost" data-tip="Keep your ticks and listings in a file" on.click={save_copy()}>
    "Save a copy"
  </button>
}

pub view OpenCopyButton() {
  <uploads.FileButton class="ghost" accept=".json" multiple={false} on.files={open_copy(value)}>
    "Open a saved copy…"
  </uploads.FileButton>
}
