// What a later listing has that an earlier one didn't.
import time { Date }
import ./listing { Entry, Listing }
import ./paths { name_of }

// What stays the same when a file is dragged to another folder.
pub data Likeness { name: Text, size: Int, modified: Date }

pub fn likeness(entry: Entry) -> Likeness {
  Likeness { name: name_of(entry.path), size: entry.size, modified: entry.modified }
}

// `moves` gives the old path of each file that seems to have moved, by its new one. That's one
// guess for each, so `departed` has every file that has gone or changed, as it was before.
pub data Comparison {
  since: Date,
  arrived: Set<Text>,
  moves: Map<Text, Text>,
  departed: Map<Likeness, List<Entry>>,
  deleted: Int,
}

spec fn are_departures(
  departed: Map<Likeness, List<Entry>>,
  earlier: Listing,
  later: Listing,
) -> Bool {
  (every entry in earlier.entries {
    later.entries.has(entry) or (departed.get(likeness(entry)) is some(alike) and alike.has(entry))
  })
    and every shared, alike in departed {
      every entry in alike {
        likeness(entry) == shared and earlier.entries.has(entry) and not later.entries.has(entry)
      }
    }
}

// A file has arrived if its path is new, or if it has changed to match one that has gone.
spec fn has_arrived(entry: Entry, earlier: Listing, later: Listing) -> Bool {
  not earlier.paths().has(entry.path)
    or (not earlier.entries.has(entry) and any it in earlier.entries {
      not later.paths().has(it.path) and it.size == entry.size and it.modified == entry.modified
    })
}

pub fn compare(earlier: Listing, later: Listing) -> Comparison {
  claim every path: Text {
    result.arrived.has(path)
      == any entry in later.entries { entry.path == path and has_arrived(entry, earlier, later) }
  }

  claim are_departures(result.departed, earlier, later)

  (gone, arrived) = gone_and_arrived(earlier, later)
  moves = find_moves(gone, arrived)
  added = arrived.size - moves.size
  Comparison {
    since: earlier.as_of,
    arrived: Set.of(arrived.map(entry => entry.path)),
    moves,
    departed: departures(earlier, later),
    deleted: earlier.entries.size + added - later.entries.size,
  }
}

fn departures(earlier: Listing, later: Listing) -> Map<Likeness, List<Entry>> {
  claim are_departures(result, earlier, later)

  later_entries = Set.of(later.entries)
  earlier.entries.filter(entry => not later_entries.has(entry)).group_by(likeness)
}

fn gone_and_arrived(earlier: Listing, later: Listing) -> (List<Entry>, List<Entry>) {
  claim every entry: Entry {
    result.1.has(entry) == (later.entries.has(entry) and has_arrived(entry, earlier, later))
  }

  (earlier_paths, later_paths) = (Set.of(earlier.paths()), Set.of(later.paths()))
  gone = earlier.entries.filter(entry => not later_paths.has(entry.path))
  (earlier_entries, gone_signatures) = (Set.of(earlier.entries), Set.of(gone.map(signature)))
  prove every it in gone { earlier.entries.has(it) and not later.paths().has(it.path) }
  prove every entry: Entry {
    gone_signatures.has(signature(entry)) == any it in earlier.entries {
      not later.paths().has(it.path) and it.size == entry.size and it.modified == entry.modified
    }
  }

  arrived = later.entries.filter(entry => {
    is_replaced = not earlier_entries.has(entry) and gone_signatures.has(signature(entry))
    is_replaced or not earlier_paths.has(entry.path)
  })

  (gone, arrived)
}

// A file that moves has the same size and date, and usually the same name.
fn find_moves(gone: [Entry], arrived: [Entry]) -> Map<Text, Text> {
  var moves = Map<Text, Text>()
  var namesakes = gone.reversed().group_by(likeness)
  for entry in arrived {
    if edit namesakes.get(likeness(entry)) is some(group) {
      if group.pop() is some(origin) { moves[entry.path] = origin.path }
    }
  }

  add_renames(
    edit moves,
    namesakes.values().flatten(),
    arrived.filter(it => not moves.has(it.path)),
  )
  moves
}

// Without a name to go by, a pair has to be the only one of its size and date, and not empty.
fn add_renames(edit moves: Map<Text, Text>, gone: [Entry], arrived: [Entry]) {
  origins = gone.group_by(signature)
  for shared, group in arrived.group_by(signature) {
    if group is [entry] and entry.size > 0 and origins.get(shared) is some([origin]) {
      moves[entry.path] = origin.path
    }
  }
}

fn signature(entry: Entry) -> (Int, Date) { (entry.size, entry.modified) }
