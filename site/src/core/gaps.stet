// The places where next month's backup would miss a new file.
import ./paths
import ./plan { Plan }
import ./survey { Survey, Tally }

// The first two are blind spots, since the folder seems safe or has to be. The others are plain to
// see.
pub type Kind = vital | looks_ticked | partly_ticked | left_out

pub data Gap { key folder: Text, kind: Kind }

pub fn Gap.is_blind_spot(self) -> Bool { @kind is :vital | :looks_ticked }

// Returns the worst first. A gap stands for the folders in it, unless it's only partly ticked.
pub fn find_gaps(plan: Plan, found: Survey) -> List<Gap> {
  var kinds = Map<Text, Kind>()
  for folder, tally in found.tallies {
    if not plan.takes_new_files(folder) { kinds[folder] = kind_of(plan.is_vital(folder), tally) }
  }

  var gaps = List<Gap>()
  for folder, kind in kinds {
    if paths.parent_of(folder) is some(parent)
        and kinds.get(parent) is some(outer)
        and stands_for(outer, kind) {
      continue
    }

    gaps.push(Gap { folder, kind })
  }

  gaps.sorted_by(gap => (Int(gap.kind), gap.folder[..]))
}

fn kind_of(is_vital: Bool, tally: Tally) -> Kind {
  if is_vital { return :vital }
  if tally.ticked_files == 0 { return :left_out }
  if tally.is_complete() { :looks_ticked } else { :partly_ticked }
}

table stands_for(outer: Kind, inner: Kind) -> Bool {
  :vital         | _      => true
  :partly_ticked | _      => false
  _              | :vital => false
  _              | _      => true
}
