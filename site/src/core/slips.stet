// The files that arrived outside the selection, in this listing or in any before it.
import json { Json }
import time { Date }
import ./arrivals { Comparison, Likeness, likeness }
import ./listing { Entry, Listing }
import ./paths { is_file, is_inside, is_same_place }
import ./plan { Plan }
import ./survey { Verdict }

part origins

// How a file came to slip. `since` is the date of the listing before it arrived, and `origin` is
// where it last moved from.
// - `moved_out` means that it moved out of the backup, and gives the badge of that name. Like
//   `was_vital`, it follows the plan until the next listing.
// - `may_be_astray` is wider, and is what stops "Always" from covering it. It's for a move from the
//   backup or a vital folder, by today's plan or by the one at the paste.
pub data Notes {
  since: Date,
  origin: Text? = none,
  was_vital: Bool = false,
  moved_out: Bool = false,
  may_be_astray: Bool = false,
}

// Saved data calls `moved_out` "left_backup".
pub Notes is Json { moved_out as "left_backup" }

// Whether two sets of notes are the same, apart from how the origin is spelled.
pub spec fn Notes.says_as(self, other: Notes) -> Bool {
  self == Notes { ..other, origin: @origin } and (@origin is none) == (other.origin is none)
}

// A fresh slip arrived with the current listing, and an older one comes from the backlog.
pub data Slip { verdict: Verdict, notes: Notes, is_fresh: Bool }

pub fn Slip.path(self) -> Str { @verdict.entry.path }

// Whether it's beneath a vital folder today.
pub fn Slip.is_vital(self) -> Bool { @verdict.is_exposed }

// `vital` is for a slip that is or was beneath a vital folder.
pub type Urgency = vital | moved_out | ordinary

// The worst comes first, as they're declared.
pub fn Urgency.rank(self) -> Int { Int(self) }

pub fn Slip.urgency(self) -> Urgency {
  if @is_vital() or @notes.was_vital { return :vital }
  if @notes.moved_out { :moved_out } else { :ordinary }
}

// Among the vital slips too, those that moved out come first.
pub fn worst_first(slips: [Slip]) -> List<Slip> {
  slips.sorted_by(it => (it.urgency().rank(), not it.notes.moved_out, it.path()))
}

pub fn earliest(slips: [Slip]) -> Date? { slips.map(it => it.notes.since).min() }

pub fn bytes_in(slips: [Slip]) -> Int { slips.sum(it => it.verdict.entry.size) }

// The slips that there were when the current listing was pasted, and the plan. Their paths are
// spelled as they were then, from `start`, so correcting that listing changes nothing here.
pub type Backlog {
  pub readonly start: Text = "",
  pub readonly notes: Map<Text, Notes> = Map(),
  pub readonly plan: Plan = Plan(),
}
  claim every path, _ in @notes { is_file(path) }

// Saved data calls the start "root".
pub Backlog is Json { start as "root" }

pub fn Backlog.new() -> Backlog { Backlog {} }

pub fn Backlog.of(slips: [Slip], plan: Plan, start: Str) -> Backlog {
  claim every slip in slips { result.notes.has(slip.path()) }
  claim every path, notes in result.notes {
    any slip in slips { slip.path() == path and slip.notes == notes }
  }

  claim result.start == start and identical(result.plan, plan)

  Backlog { start, plan, notes: Map.of(slips, it => (it.verdict.entry.path, it.notes)) }
}

// Returns this backlog with its paths spelled as they are in `later`.
pub fn Backlog.lined_up_with(self, later: Listing) -> Backlog {
  spec old_start = later.find_old_start(@start)
  claim every path, _ in @notes {
    any outer, _ in result.notes { is_same_place(path, old_start, outer) }
  }

  claim every outer, notes in result.notes {
    any path, older in @notes {
      is_same_place(path, old_start, outer) and notes.says_as(older)
    }
  }

  folder = later.find_old_start(@start)
  var notes = Map<Text, Notes>()
  for path, older in @notes {
    origin = older.origin.map(it => paths.put_beneath(it, folder))
    notes[paths.put_beneath(path, folder)] = Notes { ..older, origin }
  }

  Backlog { start: later.start, notes, plan: @plan.put_beneath(folder) }
}

// Returns the slips among the current listing's files. The plan has to remember the files that have
// just gone, and the backlog has to be lined up with that listing.
pub fn find(
  plan: Plan,
  verdicts: [Verdict],
  comparison: Comparison?,
  backlog: Backlog,
) -> List<Slip> {
  // The slips are just the unticked files that have arrived, or were slips already.
  claim every it in verdicts {
    if not it.is_ticked()
        and (is_among_arrivals(it.entry.path, comparison) or backlog.notes.has(it.entry.path)) {
      any slip in result { slip.verdict == it }
    }
  }

  claim every slip in result {
    verdicts.has(slip.verdict)
      and not slip.verdict.is_ticked()
      and slip.is_fresh == is_among_arrivals(slip.path(), comparison)
      and if slip.is_fresh {
        slip.notes.since == comparison?.since
      } else {
        backlog.notes.get(slip.path()) == slip.notes
      }
  }

  // A fresh one is flagged just if it's like any precious file that has gone or changed, or if it
  // was seen to move, and this step or an earlier one took it out of the backup or out of a vital
  // folder. That's by today's plan or by the one at the paste.
  claim every slip in result {
    if slip.is_fresh and comparison is some(latest) {
      slip.notes.may_be_astray
        == (has_precious_namesake(likeness(slip.verdict.entry), plan, latest, backlog)
          or (latest.moves.get(slip.path()) is some(origin)
            and ((backlog.notes.get(origin) is some(before) and before.may_be_astray)
              or is_way_out(plan, origin, slip.path())
              or is_way_out(backlog.plan, origin, slip.path()))))
    }
  }

  older = verdicts.filter_map(verdict => {
    if verdict.is_ticked() or is_among_arrivals(verdict.entry.path, comparison) { return none }
    Slip { verdict, notes: try backlog.notes.get(verdict.entry.path), is_fresh: false }
  })

  latest = comparison else return older

  // This doesn't depend on pairing each move with its origin, which is only a guess.
  fresh = verdicts.filter(it => not it.is_ticked() and latest.arrived.has(it.entry.path))
  namesakes = precious_namesakes(fresh, plan, latest, backlog)
  older + fresh.map(verdict => {
    namesake = namesakes.get(likeness(verdict.entry))
    notes = fresh_notes(verdict.entry.path, namesake, plan, latest, backlog)
    Slip { verdict, notes, is_fresh: true }
  })
}

fn is_among_arrivals(path: Str, comparison: Comparison?) -> Bool {
  comparison is some(latest) and latest.arrived.has(path)
}

// A file that's moved to where it isn't ticked has slipped, whatever was there before, unless that
// can't be told from it.
pub proof fn moves_to_unticked_paths_slip(
  earlier: Listing,
  later: Listing,
  from: Entry,
  to: Verdict,
  plan: Plan,
  backlog: Backlog,
) {
  require earlier.entries.has(from) and not later.paths().has(from.path)
  require later.entries.has(to.entry) and not earlier.entries.has(to.entry)
  require to.entry.size == from.size and to.entry.modified == from.modified and not to.is_ticked()
  claim if arrivals.compare(earlier, later) returns found {
    every verdicts: List<Verdict> {
      if verdicts.has(to) and find(plan, verdicts, found, backlog) returns slipped {
        any slip in slipped { slip.verdict == to }
      }
    }
  }
}
