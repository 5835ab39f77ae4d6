// What a plan does to a listing: each file's verdict, and each folder's totals. Nothing here knows
// which branches are open, so closing one can't hide anything.
import ./listing { Entry, Listing }
import ./paths { is_inside }
import ./plan { Plan, Rule }

part proofs/survey

// `is_exposed` means that it's left out although it's beneath a vital folder.
pub data Verdict { entry: Entry, rule: Rule, is_exposed: Bool }

pub fn Verdict.is_ticked(self) -> Bool { @rule.includes() }

// Whether it's left out now, and would be taken in by ticking a folder above it.
pub fn Verdict.is_left_out_by_choice(self) -> Bool {
  not @is_ticked() and @rule is not :excluded_type(_)
}

// The totals for a folder and all that's beneath it. `of_excluded_type` counts the files that
// ticking the folder would still leave out.
pub data Tally {
  files: Int = 0,
  bytes: Int = 0,
  ticked_files: Int = 0,
  ticked_bytes: Int = 0,
  of_excluded_type: Int = 0,
  exposed: Int = 0,
}

pub data Survey { verdicts: List<Verdict>, tallies: Map<Text, Tally> }

pub fn Survey.tally(self, folder: Str) -> Tally { tally_in(@tallies, folder) }

// The room that ticking a folder would add to the backup.
pub fn Survey.bytes_to_tick(self, folder: Str) -> Int {
  @verdicts.sum(it => {
    is_added = it.is_left_out_by_choice() and is_inside(it.entry.path, folder)
    if is_added { Int(it.entry.size) } else { 0 }
  })
}

fn tally_in(tallies: Map<Text, Tally>, folder: Str) -> Tally { tallies.get(folder) else Tally {} }

pub fn survey(plan: Plan, entries: [Entry]) -> Survey {
  claim result.verdicts == entries.map(entry => judge(plan, entry))

  // An omitted file beneath a vital folder raises a warning on every folder above it.
  claim every entry in entries {
    if not plan.is_ticked(entry.path) and plan.is_vital(entry.path) {
      every folder: Text {
        if is_inside(entry.path, folder) { result.tally(folder).exposed > 0 }
      }
    }
  }

  claim every folder: Text { adds_up(result.tally(folder), folder, result.verdicts) }

  verdicts = entries.map(entry => judge(plan, entry))
  Survey { verdicts, tallies: roll_up(verdicts) }
}

pub fn judge(plan: Plan, entry: Entry) -> Verdict {
  claim result.entry == entry and result.rule == plan.rule_for(entry.path)
  claim result.is_ticked() == plan.is_ticked(entry.path)
  claim result.is_exposed == (not plan.is_ticked(entry.path) and plan.is_vital(entry.path))

  rule = plan.rule_for(entry.path)
  Verdict { entry, rule, is_exposed: not rule.includes() and plan.is_vital(entry.path) }
}

pub spec fn adds_up(tally: Tally, folder: Str, verdicts: [Verdict]) -> Bool {
  inside = verdicts.filter(it => is_inside(it.entry.path, folder))
  tally.files == inside.size
    and tally.bytes == inside.sum(it => it.entry.size)
    and tally.ticked_files == inside.count(it => it.is_ticked())
    and tally.ticked_bytes == inside.sum(it => if it.is_ticked() { it.entry.size } else { 0 })
    and tally.of_excluded_type == inside.count(it => it.rule is :excluded_type(_))
    and tally.exposed == inside.count(it => it.is_exposed)
}

fn roll_up(verdicts: [Verdict]) -> Map<Text, Tally> {
  claim every folder: Text { adds_up(tally_in(result, folder), folder, verdicts) }

  var tallies = Map<Text, Tally>()
  for at, verdict in verdicts {
    // Every folder's totals are right for the files that have been counted so far.
    invariant every folder: Text { adds_up(tally_in(tallies, folder), folder, verdicts[..at]) }

    spec before = tallies
    count_in_folders(edit tallies, verdict)
    prove every folder: Text {
      adds_up(tally_in(tallies, folder), folder, verdicts[..at + 1])
    } by {
      still_adds_up(
        tally_in(before, folder),
        tally_in(tallies, folder),
        folder,
        verdicts[..at],
        verdict,
      )
    }
  }

  tallies
}

fn count_in_folders(edit tallies: Map<Text, Tally>, verdict: Verdict) {
  claim every folder: Text {
    (before, after) = (tally_in(old tallies, folder), tally_in(tallies, folder))
    if is_inside(verdict.entry.path, folder) {
      gains(before, after, verdict)
    } else {
      after == before
    }
  }

  folders = paths.folders_of(verdict.entry.path)
  for at, folder in folders {
    invariant every other: Text {
      (before, after) = (tally_in(old tallies, other), tally_in(tallies, other))
      if folders[..at].has(other) { gains(before, after, verdict) } else { after == before }
    }

    tallies.get_or_insert(folder, Tally {}).add(verdict)
  }
}

fn Tally.add(edit self, verdict: Verdict) {
  claim gains(old self, self, verdict)

  @files += 1
  @bytes += verdict.entry.size
  if verdict.is_ticked() {
    @ticked_files += 1
    @ticked_bytes += verdict.entry.size
  }

  if verdict.rule is :excluded_type(_) { @of_excluded_type += 1 }
  if verdict.is_exposed { @exposed += 1 }
}

// How many of a folder's files are ticked today. Whether the folder itself is ticked is a separate
// question, which `Plan.takes_new_files` answers.
pub type Fullness = empty | partial | full

pub fn Tally.fullness(self) -> Fullness {
  if @ticked_files == 0 { :empty } else if @ticked_files < @files { :partial } else { :full }
}

// Whether every file is ticked, apart from those of excluded types.
pub fn Tally.is_complete(self) -> Bool { @ticked_files + @of_excluded_type == @files }

// A parent shows a full tick if all its files are ticked, none if none is, and otherwise a dash.
pub proof fn parents_show_their_files(tally: Tally, folder: Str, verdicts: [Verdict]) {
  require adds_up(tally, folder, verdicts)

  spec has_ticked = any it in verdicts { is_inside(it.entry.path, folder) and it.is_ticked() }
  spec has_omitted = any it in verdicts { is_inside(it.entry.path, folder) and not it.is_ticked() }
  claim (tally.fullness() == :empty) == not has_ticked
  claim (tally.fullness() == :full) == (has_ticked and not has_omitted)
}
