import ../core/sizes
import ../desk
import ../words

// A button that ticks a folder, and the room that that would take.
pub view TickFolder(folder: Str) {
  live more_bytes = desk.found.bytes_to_tick(folder)

  <button
    class="small"
    aria-label="Tick the folder {words.place(folder)}"
    on.click={desk.tick_folder(folder)}
  >
    "Tick the folder"
  </button>
  <small class="cost">
    if @more_bytes == 0 { "Takes no more room today" } else { "Adds {sizes.show(@more_bytes)}" }
  </small>
}
