// The excluded types that the picked folder keeps, or could.
import ../core/paths
import ../desk
import ../words

pub view KeptTypes(folder: Str) {
  live kept = desk.plan.types_kept_by(folder)

  // All files keeps a type only after a correction, and can then only stop.
  live offered = if folder == paths.all_files {
    @kept
  } else {
    desk.plan.excluded_types.keys().sorted()
  }

  if not @offered.is_empty() {
    <div class="keep-switches" role="group" aria-label="Excluded types">
      for file_type in @offered {
        <label>
          <input
            type="checkbox"
            role="switch"
            checked={@kept.has(file_type)}
            on.change={desk.set_kept(folder, file_type, checked)}
          />
          "Keep .{file_type} here"
        </label>
      }
    </div>
  }
  if not @kept.is_empty() {
    <p class="keeping">"It keeps {words.types(@kept)}, and treats those like its other files."</p>
  }
  for outer in paths.folders_of(folder) {
    types = desk.plan.types_kept_by(outer)
    if outer != folder and not types.is_empty() {
      <p class="keeping">"{words.place(outer)} keeps {words.types(types)} already."</p>
    }
  }
}
