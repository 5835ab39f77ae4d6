// The files that arrived outside the selection, in this listing or in any before it.
import json { Json }
import time { Date }
import ./arrivals { Comparison, Likeness, likeness }
import ./listing { Listing }
import ./paths { is_file, is_inside, is_same_place }
import ./plan { Plan }
import ./survey { Verdict }

// How a file came to slip. `since` is the date of the listing before it arrived, and `origin` is
// where it last moved from. `may_be_astray` means that it's taken to have moved out of the backup
// or a vital folder. The notes can't stand in for that, since they follow the plan until the next
// listing.
pub data Notes {
  since: Date,
  origin: Text? = none,
  was_vital: Bool = false,
  left_backup: Bool = false,
  may_be_astray: Bool = false,
}

// Whether two sets of notes are the same, apart from how the origin is spelled.
pub spec fn Notes.says_as(self, other: Notes) -> Bool {
  self == Notes { ..other, origin: @origin } and (@origin is none) == (other.origin is none)
}

// A fresh slip arrived with the current listing, and an older one comes from the backlog.
pub data Slip { verdict: Verdict, notes: Notes, is_fresh: Bool }

pub fn Slip.path(self) -> Str { @verdict.entry.path }

// Whether it's beneath a vital folder today.
pub fn Slip.is_vital(self) -> Bool { @verdict.is_exposed }

// What is or was vital comes first, and then what was being backed up until it moved.
pub fn Slip.lot(self) -> Int {
  if @is_vital() or @notes.was_vital { 0 } else if @notes.left_backup { 1 } else { 2 }
}

pub fn earliest(slips: [Slip]) -> Date? { slips.map(it => it.notes.since).min() }

pub fn bytes_in(slips: [Slip]) -> Int { slips.sum(it => it.verdict.entry.size) }

// The slips that there were when the current listing was pasted, and the plan. Their paths are
// spelled as they were then, from `start`, so correcting that listing changes nothing here.
pub type Backlog {
  pub readonly start: Text = "",
  pub readonly notes: Map<Text, Notes> = Map(),
  pub readonly plan: Plan = Plan(),
}
  claim every path, _ in @notes { is_file(path) }

// Saved data calls the start "root".
pub Backlog is Json { start as "root" }

pub fn Backlog.new() -> Backlog { Backlog {} }

pub fn Backlog.of(slips: [Slip], plan: Plan, start: Str) -> Backlog {
  claim every slip in slips { result.notes.has(slip.path()) }
  claim every path, notes in result.notes {
    any slip in slips { slip.path() == path and slip.notes == notes }
  }

  claim result.start == start and identical(result.plan, plan)

  Backlog { start, plan, notes: Map.of(slips, it => (it.verdict.entry.path, it.notes)) }
}

// Returns this backlog with its paths spelled as they are in `later`.
pub fn Backlog.lined_up_with(self, later: Listing) -> Backlog {
  spec old_start = later.find_old_start(@start)
  claim every path, _ in @notes {
    any outer, _ in result.notes { is_same_place(path, old_start, outer) }
  }

  claim every outer, notes in result.notes {
    any path, older in @notes {
      is_same_place(path, old_start, outer) and notes.says_as(older)
    }
  }

  folder = later.find_old_start(@start)
  var notes = Map<Text, Notes>()
  for path, older in @notes {
    origin = older.origin.map(it => paths.put_beneath(it, folder))
    notes[paths.put_beneath(path, folder)] = Notes { ..older, origin }
  }

  Backlog { start: later.start, notes, plan: @plan.put_beneath(folder) }
}

// Returns the slips among the current listing's files. The plan has to remember the files that have
// just gone, and the backlog has to be lined up with that listing.
pub fn find(
  plan: Plan,
  verdicts: [Verdict],
  comparison: Comparison?,
  backlog: Backlog,
) -> List<Slip> {
  // The slips are just the unticked files that have arrived, or were slips already.
  claim every it in verdicts {
    if not it.is_ticked()
        and (has_arrived(it.entry.path, comparison) or backlog.notes.has(it.entry.path)) {
      any slip in result { slip.verdict == it }
    }
  }

  claim every slip in result {
    verdicts.has(slip.verdict)
      and not slip.verdict.is_ticked()
      and slip.is_fresh == has_arrived(slip.path(), comparison)
      and if slip.is_fresh {
        slip.notes.since == comparison?.since
      } else {
        backlog.notes.get(slip.path()) == slip.notes
      }
  }

  // A fresh one is flagged just if it's like any precious file that has gone or changed, or if it
  // was seen to move, and this step or an earlier one took it out of the backup or out of a vital
  // folder. That's by today's plan or by the one at the paste.
  claim every slip in result {
    if slip.is_fresh and comparison is some(latest) {
      slip.notes.may_be_astray
        == (has_precious_namesake(likeness(slip.verdict.entry), plan, latest, backlog)
          or (latest.moves.get(slip.path()) is some(origin)
            and ((backlog.notes.get(origin) is some(before) and before.may_be_astray)
              or is_way_out(plan, origin, slip.path())
              or is_way_out(backlog.plan, origin, slip.path()))))
    }
  }

  older = verdicts.filter_map(verdict => {
    if verdict.is_ticked() or has_arrived(verdict.entry.path, comparison) { return none }
    Slip { verdict, notes: try backlog.notes.get(verdict.entry.path), is_fresh: false }
  })

  latest = comparison else return older
  fresh = arrivals.slipped(latest.arrived, verdicts)
  namesakes = precious_namesakes(fresh, plan, latest, backlog)
  older + fresh.map(verdict => {
    namesake = namesakes.get(likeness(verdict.entry))
    notes = fresh_notes(verdict.entry.path, namesake, plan, latest, backlog)
    Slip { verdict, notes, is_fresh: true }
  })
}

fn has_arrived(path: Str, comparison: Comparison?) -> Bool {
  comparison is some(latest) and latest.arrived.has(path)
}

// Whether a file was ticked, vital or itself a slip that had moved out.
pub fn was_precious(path: Str, plan: Plan, backlog: Backlog) -> Bool {
  plan.is_ticked(path)
    or plan.is_vital(path)
    or backlog.plan.is_ticked(path)
    or backlog.plan.is_vital(path)
    or (backlog.notes.get(path) is some(notes) and notes.may_be_astray)
}

spec fn has_precious_namesake(
  shared: Likeness,
  plan: Plan,
  latest: Comparison,
  backlog: Backlog,
) -> Bool {
  latest.departed.get(shared) is some(alike)
    and any it in alike { was_precious(it.path, plan, backlog) }
}

// Returns the gravest place that a slip may have come from, among the precious files like it that
// have gone or changed. Thousands of files can be alike, so each lot is searched only once.
fn precious_namesakes(
  fresh: [Verdict],
  plan: Plan,
  latest: Comparison,
  backlog: Backlog,
) -> Map<Likeness, Text> {
  claim every verdict in fresh {
    result.has(likeness(verdict.entry))
      == has_precious_namesake(likeness(verdict.entry), plan, latest, backlog)
  }

  var namesakes = Map<Likeness, Text>()
  wanted = Set.of(fresh.map(it => likeness(it.entry)))
  for shared in wanted {
    invariant every done, _ in namesakes { has_precious_namesake(done, plan, latest, backlog) }
    invariant every done in wanted {
      _rest.has(done)
        or namesakes.has(done)
        or not has_precious_namesake(done, plan, latest, backlog)
    }

    alike = latest.departed.get(shared) else continue
    precious = alike.filter(it => was_precious(it.path, plan, backlog))
    gravest = precious.max_by(it => losses(it.path, plan, backlog)) else continue
    namesakes[shared] = gravest.path
  }

  namesakes
}

// Whether a file from `origin` has been vital, and whether it has been in the backup. A slip that
// moves on is a fresh one, but where it first came from isn't forgotten.
fn losses(origin: Str, plan: Plan, backlog: Backlog) -> (Bool, Bool) {
  before = backlog.notes.get(origin)
  (
    (before?.was_vital else false) or plan.is_vital(origin),
    (before?.left_backup else false) or plan.is_ticked(origin),
  )
}

// The guess at a slip's origin stands, unless a precious namesake's place is graver.
fn graver(guess: Text?, namesake: Text?, plan: Plan, backlog: Backlog) -> Text? {
  guessed = guess else return namesake
  other = namesake else return guess
  stands = guessed == other
    or (was_precious(guessed, plan, backlog)
      and losses(guessed, plan, backlog) >= losses(other, plan, backlog))

  if stands { guessed } else { other }
}

fn fresh_notes(
  path: Str,
  namesake: Text?,
  plan: Plan,
  latest: Comparison,
  backlog: Backlog,
) -> Notes {
  origin = graver(latest.moves.get(path), namesake, plan, backlog)
    else return Notes { since: latest.since }
  (was_vital, left_backup) = losses(origin, plan, backlog)
  Notes {
    since: latest.since,
    origin,
    was_vital: was_vital and not plan.is_vital(path),
    left_backup,
    may_be_astray: namesake is not none
      or (backlog.notes.get(origin) is some(before) and before.may_be_astray)
      or is_way_out(plan, origin, path)
      or is_way_out(backlog.plan, origin, path),
  }
}

// Whether a move takes a file out of the backup, or out of a vital folder.
fn is_way_out(plan: Plan, from: Str, to: Str) -> Bool {
  claim if plan.is_ticked(from) and not plan.is_ticked(to) { result }
  claim if plan.is_vital(from) and not plan.is_vital(to) { result }
  claim if result { plan.is_ticked(from) or plan.is_vital(from) }

  (plan.is_ticked(from) and not plan.is_ticked(to))
    or plan.vital.any(folder => is_inside(from, folder) and not is_inside(to, folder))
}
