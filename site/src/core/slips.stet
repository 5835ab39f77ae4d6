// The files that arrived outside the selection, in this listing or in any before it.
import json { Json }
import time { Date }
import ./arrivals { Comparison }
import ./listing { Listing }
import ./paths { is_file, is_inside, is_same_place }
import ./plan { Plan }
import ./survey { Verdict }

// How a file came to slip. `since` is the date of the listing before it arrived, and `origin` is
// where it last moved from. `may_be_astray` means that it has moved out of the backup or a vital
// folder. The notes can't stand in for that, since they follow the plan until the next listing.
pub data Notes {
  since: Date,
  origin: Text? = none,
  was_vital: Bool = false,
  left_backup: Bool = false,
  may_be_astray: Bool = false,
}

// Whether two sets of notes are the same, apart from how the origin is spelled.
pub spec fn Notes.says_as(self, other: Notes) -> Bool {
  self == Notes { ..other, origin: @origin } and (@origin is none) == (other.origin is none)
}

// A fresh slip arrived with the current listing, and any other was kept from before.
pub data Slip { verdict: Verdict, notes: Notes, is_fresh: Bool }

pub fn Slip.path(self) -> Str { @verdict.entry.path }

// Whether it's beneath a vital folder today.
pub fn Slip.is_vital(self) -> Bool { @verdict.is_exposed }

// What is or was vital comes first, and then what was being backed up until it moved.
pub fn Slip.lot(self) -> Int {
  if @is_vital() or @notes.was_vital { 0 } else if @notes.left_backup { 1 } else { 2 }
}

pub fn earliest(slips: [Slip]) -> Date? { slips.map(it => it.notes.since).min() }

pub fn bytes_in(slips: [Slip]) -> Int { slips.sum(it => it.verdict.entry.size) }

// The slips that there were when the current listing was pasted, and the plan. Their paths are
// spelled as they were then, from `root`, so correcting that listing changes nothing here.
pub type Backlog {
  pub readonly root: Text = "",
  pub readonly notes: Map<Text, Notes> = Map(),
  pub readonly plan: Plan = Plan(),
}
  claim every path, _ in @notes { is_file(path) }

pub Backlog is Json

pub fn Backlog.new() -> Backlog { Backlog {} }

pub fn Backlog.of(slips: [Slip], plan: Plan, root: Str) -> Backlog {
  claim every slip in slips { result.notes.has(slip.path()) }
  claim every path, notes in result.notes {
    any slip in slips { slip.path() == path and slip.notes == notes }
  }

  claim result.root == root and identical(result.plan, plan)

  Backlog { root, plan, notes: Map.of(slips, it => (it.verdict.entry.path, it.notes)) }
}

// Returns this backlog with its paths spelled as they are in `later`.
pub fn Backlog.lined_up_with(self, later: Listing) -> Backlog {
  spec top = later.place_of_root(@root)
  claim every path, _ in @notes {
    any outer, _ in result.notes { is_same_place(path, top, outer) }
  }

  claim every outer, notes in result.notes {
    any path, kept in @notes { is_same_place(path, top, outer) and notes.says_as(kept) }
  }

  folder = later.place_of_root(@root)
  var notes = Map<Text, Notes>()
  for path, kept in @notes {
    origin = kept.origin.map(it => paths.put_beneath(it, folder))
    notes[paths.put_beneath(path, folder)] = Notes { ..kept, origin }
  }

  Backlog { root: later.root, notes, plan: @plan.put_beneath(folder) }
}

// Returns the slips among the current listing's files. The plan has to remember the files that have
// just gone, and the backlog has to be lined up with that listing.
pub fn find(
  plan: Plan,
  verdicts: [Verdict],
  comparison: Comparison?,
  backlog: Backlog,
) -> List<Slip> {
  // The slips are just the unticked files that have arrived, or were slips already.
  claim every it in verdicts {
    if not it.is_ticked()
        and (has_arrived(it.entry.path, comparison) or backlog.notes.has(it.entry.path)) {
      any slip in result { slip.verdict == it }
    }
  }

  claim every slip in result {
    verdicts.has(slip.verdict)
      and not slip.verdict.is_ticked()
      and slip.is_fresh == has_arrived(slip.path(), comparison)
      and if slip.is_fresh {
        slip.notes.since == comparison?.since
      } else {
        backlog.notes.get(slip.path()) == slip.notes
      }
  }

  // One that was seen to move is flagged if this step or an earlier one took it out of the backup
  // or out of a vital folder, by today's plan or by the one at the paste.
  claim every slip in result {
    if slip.is_fresh
        and comparison is some(latest)
        and latest.moves.get(slip.path()) is some(origin) {
      slip.notes.may_be_astray
        == ((backlog.notes.get(origin) is some(before) and before.may_be_astray)
          or is_way_out(plan, origin, slip.path())
          or is_way_out(backlog.plan, origin, slip.path()))
    }
  }

  kept = verdicts.filter_map(verdict => {
    if verdict.is_ticked() or has_arrived(verdict.entry.path, comparison) { return none }
    Slip { verdict, notes: try backlog.notes.get(verdict.entry.path), is_fresh: false }
  })

  latest = comparison else return kept
  kept + arrivals.slipped(latest.arrived, verdicts).map(verdict => Slip {
    verdict,
    notes: fresh_notes(verdict.entry.path, plan, latest, backlog),
    is_fresh: true,
  })
}

fn has_arrived(path: Str, comparison: Comparison?) -> Bool {
  comparison is some(latest) and latest.arrived.has(path)
}

// A slip that moves on is a fresh one, but where it first came from isn't forgotten.
fn fresh_notes(path: Str, plan: Plan, latest: Comparison, backlog: Backlog) -> Notes {
  origin = latest.moves.get(path) else return Notes { since: latest.since }
  before = backlog.notes.get(origin) else Notes { since: latest.since }
  Notes {
    since: latest.since,
    origin,
    was_vital: (before.was_vital or plan.is_vital(origin)) and not plan.is_vital(path),
    left_backup: before.left_backup or plan.is_ticked(origin),
    may_be_astray: before.may_be_astray
      or is_way_out(plan, origin, path)
      or is_way_out(backlog.plan, origin, path),
  }
}

// Whether a move takes a file out of the backup, or out of a vital folder.
fn is_way_out(plan: Plan, from: Str, to: Str) -> Bool {
  claim if plan.is_ticked(from) and not plan.is_ticked(to) { result }
  claim if plan.is_vital(from) and not plan.is_vital(to) { result }
  claim if result { plan.is_ticked(from) or plan.is_vital(from) }

  (plan.is_ticked(from) and not plan.is_ticked(to))
    or plan.vital.any(folder => is_inside(from, folder) and not is_inside(to, folder))
}
