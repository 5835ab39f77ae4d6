// The places where next month's backup would miss a new file.
import ./listing { Entry }
import ./paths { is_inside }
import ./plan { Plan }
import ./survey { Survey, Tally }

part proofs/gaps

// The first two are blind spots, since the folder seems safe or has to be. The others are plain to
// see.
pub type Kind = vital | looks_ticked | partly_ticked | left_out

pub data Gap { key folder: Text, kind: Kind }

pub fn Gap.is_blind_spot(self) -> Bool { @kind is :vital | :looks_ticked }

// A gap stands for the folders in it, unless it's only partly ticked.
pub spec fn Gap.covers(self, folder: Str) -> Bool {
  @folder == folder or (is_inside(folder, @folder) and @kind != :partly_ticked)
}

pub spec fn is_known(folder: Str, plan: Plan, found: Survey) -> Bool {
  folder == paths.all_files
    or found.tallies.has(folder)
    or plan.folders.has(folder)
    or plan.vital.has(folder)
}

// What the page says of each kind is so.
pub spec fn is_fair(folder: Str, kind: Kind, plan: Plan, found: Survey) -> Bool {
  tally = found.tally(folder)
  match kind {
    :vital => plan.is_vital(folder)
    :looks_ticked => looks_full(tally)
    :partly_ticked => not looks_full(tally)
    :left_out => tally.ticked_files == 0
      and every inner, is_ticked in plan.folders { not (is_ticked and is_inside(inner, folder)) }
  }
}

spec fn looks_full(tally: Tally) -> Bool {
  tally.ticked_files != 0 and tally.ticked_files == tally.files - tally.of_excluded_type
}

// Returns the worst first.
pub fn find_gaps(plan: Plan, found: Survey) -> List<Gap> {
  // Each folder that would miss a new file is covered, and a vital one by a gap that says so.
  claim every folder: Text {
    if is_known(folder, plan, found) and not plan.takes_new_files(folder) {
      any gap in result {
        gap.covers(folder) and (gap.kind == :vital) == plan.is_vital(folder)
      }
    }
  }

  // There are no false alarms.
  claim every gap in result {
    is_known(gap.folder, plan, found) and not plan.takes_new_files(gap.folder)
  }

  claim every gap in result { is_fair(gap.folder, gap.kind, plan, found) }

  kinds = kinds_of(plan, found)
  var gaps = List<Gap>()
  for folder, kind in kinds {
    if not is_stood_for(folder, kind, kinds) { gaps.push(Gap { folder, kind }) }
  }

  prove every folder, _ in kinds {
    any gap in gaps {
      gap.covers(folder) and (gap.kind == :vital) == plan.is_vital(folder)
    }
  } by {
    some_gap_covers(folder, plan, kinds, gaps)
  }

  gaps.sorted_by(gap => (Int(gap.kind), gap.folder[..]))
}

// Whether the page may say that no new file would be missed, wherever it's put.
pub fn is_all_clear(plan: Plan, gaps: [Gap]) -> Bool {
  gaps.is_empty() and plan.excluded_types.is_empty()
}

// Each listed folder that would miss a new file is named, or lies in one that stands for it.
pub proof fn listed_folders_are_covered(plan: Plan, entries: [Entry]) {
  claim if survey.survey(plan, entries) returns found and find_gaps(plan, found) returns gaps {
    every entry in entries {
      every folder: Text {
        if is_inside(entry.path, folder) and not plan.takes_new_files(folder) {
          any gap in gaps { gap.covers(folder) }
        }
      }
    }
  }
}

// A folder whose files are all ticked, but which would miss a new one, is in a blind spot. So the
// page says that no folder looks safer than it is only when that's so.
pub proof fn full_folders_are_blind_spots(plan: Plan, entries: [Entry], folder: Str) {
  require not plan.takes_new_files(folder)
  claim if survey.survey(plan, entries) returns found
      and find_gaps(plan, found) returns gaps
      and looks_full(found.tally(folder)) {
    any gap in gaps { gap.covers(folder) and gap.is_blind_spot() }
  }

  if survey.survey(plan, entries) returns found and found.tally(folder).ticked_files > 0 {
    prove every outer: Text {
      if is_inside(folder, outer) { found.tally(outer).ticked_files > 0 }
    } by {
      ticks_show_above(found, folder, outer)
    }
  }
}

// No new file is missed without warning, even in a folder that doesn't exist yet. Either its type
// is listed as excluded or it's in a gap, so the page can't be giving the all clear.
pub proof fn no_miss_goes_unwarned(saved: Plan, listed: Set<Text>, found: Survey, path: Str) {
  require paths.is_file(path) and not listed.has(path)
  claim if saved.in_force(listed) returns plan
      and find_gaps(plan, found) returns gaps
      and not plan.is_ticked(path) {
    (plan.has_excluded_type(path) or any gap in gaps { is_inside(path, gap.folder) })
      and not is_all_clear(plan, gaps)
  }

  if saved.in_force(listed) returns plan { missed_by_a_folder(plan, path) }
}

// A folder that has been emptied or deleted isn't listed, but its choice or its mark still holds.
fn known_folders(plan: Plan, found: Survey) -> List<Text> {
  claim every folder: Text { result.has(folder) == is_known(folder, plan, found) }

  [paths.all_files] + found.tallies.keys() + plan.folders.keys() + plan.vital.keys()
}

fn kinds_of(plan: Plan, found: Survey) -> Map<Text, Kind> {
  claim every folder: Text {
    result.has(folder) == (is_known(folder, plan, found) and not plan.takes_new_files(folder))
  }

  claim every folder, kind in result { (kind == :vital) == plan.is_vital(folder) }
  claim every folder, kind in result { is_fair(folder, kind, plan, found) }

  holders = holders_of_ticked_folders(plan)
  var kinds = Map<Text, Kind>()
  known = known_folders(plan, found)
  for at, folder in known {
    invariant every other: Text {
      kinds.has(other) == (known[..at].has(other) and not plan.takes_new_files(other))
    }

    if not plan.takes_new_files(folder) {
      kinds[folder] = kind_of(plan.is_vital(folder), holders.has(folder), found.tally(folder))
    }
  }

  kinds
}

fn holders_of_ticked_folders(plan: Plan) -> Set<Text> {
  claim every folder, is_ticked in plan.folders {
    every outer: Text {
      if is_ticked and is_inside(folder, outer) { result.has(outer) }
    }
  }

  var holders = Set<Text>()
  for folder, is_ticked in plan.folders {
    if is_ticked {
      for outer in paths.folders_of(folder) { holders.add(outer) }
    }
  }

  holders
}

fn kind_of(is_vital: Bool, holds_ticked_folder: Bool, tally: Tally) -> Kind {
  if is_vital { return :vital }
  if tally.ticked_files == 0 {
    return if holds_ticked_folder { :partly_ticked } else { :left_out }
  }

  if tally.is_complete() { :looks_ticked } else { :partly_ticked }
}

fn is_stood_for(folder: Str, kind: Kind, kinds: Map<Text, Kind>) -> Bool {
  paths.parent_of(folder) is some(parent)
    and kinds.get(parent) is some(outer)
    and stands_for(outer, kind)
}

table stands_for(outer: Kind, inner: Kind) -> Bool {
  :vital         | _      => true
  :partly_ticked | _      => false
  _              | :vital => false
  _              | _      => true
}
