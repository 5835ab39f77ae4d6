// Asks for a later listing.
import icons { Icon }
import locale
import widgets/dialog
import ../core/listing { Listing }
import ../desk
import ../saved
import ./paste { PasteForm }
import ./side

pub view LaterButton(current: Listing) {
  var is_open = false

  <button class="primary" on.click={@is_open = true}>
    <Icon name={icons.clipboard_paste}/>"Paste a later listing"
  </button>
  if @is_open {
    <LaterDialog current={current} on.close={@is_open = false}/>
  }
}

// A stray click outside mustn't throw a pasted listing away, so this is an AlertDialog.
view LaterDialog(current: Listing, on.close) {
  var is_correction = false
  live basis = saved.workspace().basis(@is_correction)
  live old_start = @basis?.old_start

  fn use(later: Listing) {
    if is_repeat(later, current, @is_correction) { return }
    if @is_correction { desk.correct(later) } else { desk.move_on(later) }
    if saved.earlier is not none { side.show(:slipped) }
    on.close()
  }

  <dialog.AlertDialog class="later" aria-labelledby="later-title" on.close={on.close()}>
    <h2 id="later-title">"Paste a later listing"</h2>
    <p class="muted">"Make it in the same folder as before. Your ticks stay as they are."</p>
    <PasteForm old_start={@old_start} takes_focus on.use={use(value)}>
      view finish(found) {
        is_same = found is some(pasted) and is_repeat(pasted, current, @is_correction)
        if is_same {
          <p class="doubt" role="alert">"This is the listing that you already have."</p>
        } else if found is some(later) and @basis is some(basis) {
          <Doubts base={basis.listing} later={later}/>
        }
        <label>
          <input type="checkbox" checked={edit @is_correction}/>
          "It replaces the listing of {locale.date(current.as_of)}, which was wrong"
        </label>
        <footer>
          <button type="button" on.click={on.close()}>"Cancel"</button>
          <button class="primary" disabled={found is none or is_same}>
            if @is_correction { "Replace it" } else { "See what slipped" }
          </button>
        </footer>
      }
    </PasteForm>
  </dialog.AlertDialog>
}

// Moving on to the same files would wipe out the comparison, but a correction may only mend the
// folder that they're in or a line that was passed over. If more lines are passed over than before,
// they may be the month's only new files.
fn is_repeat(pasted: Listing, current: Listing, is_correction: Bool) -> Bool {
  if is_correction { return pasted == current }
  pasted.entries == current.entries and pasted.skipped_lines <= current.skipped_lines
}

view Doubts(base: Listing, later: Listing) {
  live is_familiar = base.shares_a_file_with(later)

  if not @is_familiar {
    <p class="doubt" role="alert">
      "None of these files was listed before. Was this made in a different folder?"
    </p>
  } else if later.as_of < base.as_of {
    <p class="doubt" role="alert">
      "Its newest file is from {locale.date(later.as_of)}, so it may be an older listing."
    </p>
  }
  if later.start != base.start and not later.start.is_empty() and not base.start.is_empty() {
    <p class="doubt" role="alert">
      "The rules will start from "
      <code>{later.start}</code>
      " and not from "
      <code>{base.start}</code>
      ". If that's right, give your backup that folder and the rules for it."
    </p>
  }
}
