// Lines up two listings of one disk, which may have different starts.
part of listing

// What a path here is called on the disk.
pub spec fn Listing.on_disk(self, path: Str) -> [u8] { @root.bytes + path.bytes[1..] }

// Returns the folder here that was the top of `before`. That's still the top, unless this listing
// has absolute paths that start higher up.
pub fn Listing.place_of(self, before: Listing) -> Text {
  claim is_folder_path(result)
  claim result == paths.top or (is_folder(@root) and @on_disk(result) == before.root.bytes)
  claim result == paths.top or before.root.ends_with(result)

  @place_of_root(before.root)
}

// The same, given only the `root` of the listing before.
pub fn Listing.place_of_root(self, old_root: Str) -> Text {
  claim is_folder_path(result)

  folder = @folder_at(old_root)
  if @entries.any(entry => paths.is_inside(entry.path, folder)) { folder } else { paths.top }
}

// Returns what another listing's `root` is called here, or the top if it isn't beneath this one's.
pub fn Listing.folder_at(self, other_root: Str) -> Text {
  if not is_folder(@root) { return paths.top }
  folder = paths.seen_from(other_root, @root) else return paths.top
  if is_folder_path(folder) { folder } else { paths.top }
}

// Returns this listing with its paths spelled as they are in `later`.
pub fn Listing.lined_up_with(self, later: Listing) -> Listing {
  folder = later.place_of(self)
  entries = @entries.map(entry => Entry { ..entry, path: paths.put_beneath(entry.path, folder) })
  Listing { ..self, entries, root: later.root }
}
