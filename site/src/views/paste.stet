// Takes a listing, and says what was understood of it before anything is changed.
import time
import uploads
import ../core/listing { Listing }
import ../core/reader { Reading }
import ../core/sizes
import ../words
import ./listing_help { ListingHelp }
import ./more { More }

const lines_shown_at_first = 4

// A browser takes seconds to lay out more than this in a field, so such a listing isn't shown.
const most_bytes_shown = 200_000

// `finish` draws the end of the form, given the listing if there's one to use.
pub view PasteForm(
  old_start: Text? = none,
  takes_focus: Bool = false,
  finish: view(Listing?),
  on.use: Listing,
) {
  var text = ""
  var file_problem = ""
  var today = time.date(Clock.now())
  live reading = reader.read(@text, @today, old_start: old_start)
  live usable: Listing? = if @reading.listing.entries.is_empty() { none } else { @reading.listing }

  action open(files: List<File>) {
    restart if running

    file = files.first() else return
    if await Files.read_text(file) is some(contents) {
      (@text, @file_problem) = (contents, "")
    } else {
      @file_problem = "That file isn't UTF-8 text. Open it, and paste what's in it."
    }
  }

  <form on.submit={if @usable is some(found) { on.use(found) }}>
    <uploads.DropZone class="drop" on.files={open(value)}>
      <div class="row">
        <label for="listing">"Listing"</label>
        <uploads.FileButton class="small ghost end" multiple={false} on.files={open(value)}>
          "Open a file…"
        </uploads.FileButton>
      </div>
      if @text.size > most_bytes_shown {
        <p class="held">
          "This listing is too long to show here."
          <button type="button" class="small" on.click={@text = ""}>"Clear it"</button>
        </p>
      } else {
        <textarea
          id="listing"
          autofocus={takes_focus}
          wrap="off"
          spellcheck="false"
          placeholder="48213  2026-11-30  Finance/Budget.xlsx\n3.2 MB  2026-12-02  Photos/Food bank/IMG_2041.jpg"
          value={edit @text}
          on.input={@file_problem = ""}
          on.paste={
            if event.text.size <= most_bytes_shown { return }
            (from, to) = event.selection else return
            event.prevent_default()
            (@text, @file_problem) = ("{value[..from]}{event.text}{value[to..]}", "")
          }
        ></textarea>
      }
    </uploads.DropZone>
    if not @file_problem.is_empty() { <p class="danger" role="alert">{@file_problem}</p> }
    if not @text.is_blank() { <Preview reading={@reading}/> }
    <ListingHelp/>
    finish(@usable)
  </form>
}

view Preview(reading: Reading) {
  var most_shown = lines_shown_at_first
  found = reading.listing

  <p class="preview" role="status">
    if found.entries.is_empty() {
      "No files were found in this."
    } else {
      "Found {words.files(found.entries.size)}, {sizes.show(found.bytes())} in all"
      if not found.start.is_empty() { ", in {found.start}" }
      "."
    }
  </p>
  if not reading.skipped.is_empty() {
    <div class="skipped">
      <strong>"{reading.skipped.size.with_noun("line", "lines")} will be passed over"</strong>
      <ul>
        for line in reading.skipped.first_items(@most_shown) {
          <li>
            "Line {line.number} {line.problem.explanation}: "
            <code>{line.text.first_chars(80)}</code>
          </li>
        }
      </ul>
      <More total={reading.skipped.size} most_shown={edit @most_shown}/>
    </div>
  }
}
