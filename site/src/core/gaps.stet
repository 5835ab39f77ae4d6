// The places where next month's backup would miss a new file.
import ./paths
import ./plan { Plan }
import ./survey { Survey, Tally }

// The first two are blind spots, since the folder seems safe or has to be. The others are plain to
// see.
pub type Kind = vital | looks_ticked | partly_ticked | left_out

pub data Gap { key folder: Text, kind: Kind }

pub fn Gap.is_blind_spot(self) -> Bool { @kind is :vital | :looks_ticked }

// Returns the worst first. A gap stands for the folders in it, unless it's only partly ticked.
pub fn find_gaps(plan: Plan, found: Survey) -> List<Gap> {
  kinds = kinds_of(plan, found)
  var gaps = List<Gap>()
  for folder, kind in kinds {
    if not is_stood_for(folder, kind, kinds) { gaps.push(Gap { folder, kind }) }
  }

  gaps.sorted_by(gap => (Int(gap.kind), gap.folder[..]))
}

// A folder that has been emptied or deleted isn't listed, but its choice or its mark still holds.
fn known_folders(plan: Plan, found: Survey) -> List<Text> {
  [paths.top] + found.tallies.keys() + plan.folders.keys() + plan.vital.keys()
}

fn kinds_of(plan: Plan, found: Survey) -> Map<Text, Kind> {
  holders = holders_of_ticked_folders(plan)
  var kinds = Map<Text, Kind>()
  for folder in known_folders(plan, found) {
    if not plan.takes_new_files(folder) {
      kinds[folder] = kind_of(plan.is_vital(folder), holders.has(folder), found.tally(folder))
    }
  }

  kinds
}

fn holders_of_ticked_folders(plan: Plan) -> Set<Text> {
  var holders = Set<Text>()
  for folder, is_ticked in plan.folders {
    if is_ticked {
      for outer in paths.folders_of(folder) { holders.add(outer) }
    }
  }

  holders
}

fn kind_of(is_vital: Bool, holds_ticked_folder: Bool, tally: Tally) -> Kind {
  if is_vital { return :vital }
  if tally.ticked_files == 0 {
    return if holds_ticked_folder { :partly_ticked } else { :left_out }
  }

  if tally.is_complete() { :looks_ticked } else { :partly_ticked }
}

fn is_stood_for(folder: Str, kind: Kind, kinds: Map<Text, Kind>) -> Bool {
  paths.parent_of(folder) is some(parent)
    and kinds.get(parent) is some(outer)
    and stands_for(outer, kind)
}

table stands_for(outer: Kind, inner: Kind) -> Bool {
  :vital         | _      => true
  :partly_ticked | _      => false
  _              | :vital => false
  _              | _      => true
}
