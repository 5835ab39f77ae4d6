import icons { Icon }
import locale
import ../core/listing { Listing }
import ../desk
import ../saved
import ../words
import ./copies { SaveCopyButton }
import ./later { LaterButton }
import ./side

pub view TopBar(listing: Listing) {
  <header>
    <h1><Icon name={icons.folder_check}/>"What Gets Backed Up"</h1>
    <p class="as-of muted">
      "{words.files(listing.entries.size)} as of {locale.date(listing.as_of)}"
    </p>
    if listing.skipped_lines > 0 {
      <span class="badge warning">
        "{listing.skipped_lines.with_noun("line", "lines")} passed over"
      </span>
    }
    if desk.is_download_stale {
      <button class="link" on.click={side.show(:rules)}>"The rules need downloading again"</button>
    }
    <div class="tools">
      <button
        class="ghost icon"
        aria-label="Undo"
        data-tip="Undo"
        disabled={not saved.can_undo}
        on.click={desk.undo()}
      >
        <Icon name={icons.undo_2}/>
      </button>
      <button
        class="ghost icon"
        aria-label="Redo"
        data-tip="Redo"
        disabled={not saved.can_redo}
        on.click={saved.redo()}
      >
        <Icon name={icons.redo_2}/>
      </button>
      <SaveCopyButton/>
      <button class="ghost" on.click={desk.start_over()}>"Start over"</button>
      <LaterButton current={listing}/>
    </div>
  </header>
}
