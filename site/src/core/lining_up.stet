// Lines up two listings of one disk, which may have different starts.
part of listing

// What a path here is called on the disk.
pub spec fn Listing.on_disk(self, path: Str) -> [u8] { @start.bytes + path.bytes[1..] }

// Returns the folder here that was the start of `before`. That's still the start, unless this
// listing has absolute paths that start higher up.
pub fn Listing.place_of(self, before: Listing) -> Text {
  claim is_folder_path(result)
  claim result == paths.all_files or (is_folder(@start) and @on_disk(result) == before.start.bytes)
  claim result == paths.all_files or before.start.ends_with(result)

  @place_of_root(before.start)
}

// The same, given only the `start` of the listing before.
pub fn Listing.place_of_root(self, old_start: Str) -> Text {
  claim is_folder_path(result)

  folder = @folder_at(old_start)
  if @entries.any(entry => paths.is_inside(entry.path, folder)) { folder } else { paths.all_files }
}

// Returns what another listing's `start` is called here, or the start if it isn't beneath this
// one's.
pub fn Listing.folder_at(self, other_start: Str) -> Text {
  if not is_folder(@start) { return paths.all_files }
  folder = paths.seen_from(other_start, @start) else return paths.all_files
  if is_folder_path(folder) { folder } else { paths.all_files }
}

// Returns this listing with its paths spelled as they are in `later`.
pub fn Listing.lined_up_with(self, later: Listing) -> Listing {
  folder = later.place_of(self)
  entries = @entries.map(entry => Entry { ..entry, path: paths.put_beneath(entry.path, folder) })
  Listing { ..self, entries, start: later.start }
}
