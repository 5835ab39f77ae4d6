// The files that existed on one day.
import json { Json }
import time { Date }
import ./paths { is_file, is_folder, is_folder_path }
import ./sizes { ByteCount }

part lining_up

pub data Entry { key path: Text, size: ByteCount, modified: Date } where is_file(path)

// `start` is the folder on the disk that All files stands for, and that the rules start from. It
// was cut off the front of absolute paths, and is empty if they were relative. `as_of` is the
// newest date that could be real. `skipped_lines` is saved since a file that wasn't read can't
// raise a warning.
pub data Listing { entries: List<Entry>, start: Text = "", as_of: Date, skipped_lines: Int = 0 }

// Saved data calls the start "root".
pub Listing is Json { start as "root" }

pub fn Listing.paths(self) -> List<Text> { @entries.map(entry => entry.path) }
pub fn Listing.bytes(self) -> Int { @entries.sum(entry => entry.size) }

pub fn Listing.is_usable(self) -> Bool {
  not @entries.is_empty() and Set.of(@paths()).size == @entries.size
}
