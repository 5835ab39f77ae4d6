// Lines up two listings of one disk, which may have different starts.
part of listing

// What a path here is called on the disk.
pub spec fn Listing.on_disk(self, path: Str) -> [u8] { @start.bytes + path.bytes[1..] }

// Returns what a folder on the disk is called here, whether or not it has files. That's All files
// if it isn't beneath this listing's start.
pub fn Listing.folder_named(self, on_disk: Str) -> Text {
  if not is_folder(@start) { return paths.all_files }
  folder = paths.seen_from(on_disk, @start) else return paths.all_files
  if is_folder_path(folder) { folder } else { paths.all_files }
}

// Returns the folder here that an older listing started from. That's the one of that name if it has
// any file. Otherwise the old start may have moved, so it's taken to be All files.
pub fn Listing.find_old_start(self, old_start: Str) -> Text {
  claim is_folder_path(result)
  claim result == paths.all_files or (is_folder(@start) and @on_disk(result) == old_start.bytes)
  claim result == paths.all_files or old_start.ends_with(result)

  folder = @folder_named(old_start)
  if @entries.any(entry => paths.is_inside(entry.path, folder)) { folder } else { paths.all_files }
}

// Returns this listing with its paths spelled as they are in `later`.
pub fn Listing.lined_up_with(self, later: Listing) -> Listing {
  folder = later.find_old_start(@start)
  entries = @entries.map(entry => Entry { ..entry, path: paths.put_beneath(entry.path, folder) })
  Listing { ..self, entries, start: later.start }
}

// Whether any file is in both, whichever of the two starts higher.
pub fn Listing.shares_a_file_with(self, other: Listing) -> Bool {
  known = Set.of(@lined_up_with(other).paths())
  folder = @folder_named(other.start)
  other.entries.any(entry => known.has(paths.put_beneath(entry.path, folder)))
}
