// Works out where a fresh slip came from, and whether it may be astray. There are two witnesses:
// - A namesake is a file with the slip's name, size and date that has gone or changed. If any was
//   precious, the slip may be astray, however the comparison paired the files.
// - The comparison's guess is the only witness to a rename, and to a move from a place that wasn't
//   precious.
part of slips

// `namesake` is the gravest of the slip's precious namesakes, if it has any.
fn fresh_notes(
  path: Str,
  namesake: Text?,
  plan: Plan,
  latest: Comparison,
  backlog: Backlog,
) -> Notes {
  guess = latest.moves.get(path)
  (origin, may_be_astray) = if namesake is some(found) {
    (graver(guess, found, plan, backlog), true)
  } else {
    guessed = guess else return Notes { since: latest.since }
    (guessed, is_renamed_astray(guessed, path, plan, backlog))
  }

  loss = loss_from(origin, plan, backlog)
  Notes {
    since: latest.since,
    origin,
    was_vital: loss.was_vital and not plan.is_vital(path),
    moved_out: loss.moved_out,
    may_be_astray,
  }
}

// Whether a file was ticked, vital or itself a slip that may be astray.
pub fn was_precious(path: Str, plan: Plan, backlog: Backlog) -> Bool {
  plan.is_ticked(path)
    or plan.is_vital(path)
    or backlog.plan.is_ticked(path)
    or backlog.plan.is_vital(path)
    or (backlog.notes.get(path) is some(notes) and notes.may_be_astray)
}

spec fn has_precious_namesake(
  shared: Likeness,
  plan: Plan,
  latest: Comparison,
  backlog: Backlog,
) -> Bool {
  latest.departed.get(shared) is some(alike)
    and any it in alike { was_precious(it.path, plan, backlog) }
}

// Returns the gravest place that a slip may have come from, among the precious files like it that
// have gone or changed. Thousands of files can be alike, so each likeness is searched only once.
fn precious_namesakes(
  fresh: [Verdict],
  plan: Plan,
  latest: Comparison,
  backlog: Backlog,
) -> Map<Likeness, Text> {
  claim every verdict in fresh {
    result.has(likeness(verdict.entry))
      == has_precious_namesake(likeness(verdict.entry), plan, latest, backlog)
  }

  var namesakes = Map<Likeness, Text>()
  wanted = Set.of(fresh.map(it => likeness(it.entry)))
  for shared in wanted {
    invariant every done, _ in namesakes { has_precious_namesake(done, plan, latest, backlog) }
    invariant every done in wanted {
      _rest.has(done)
        or namesakes.has(done)
        or not has_precious_namesake(done, plan, latest, backlog)
    }

    alike = latest.departed.get(shared) else continue
    precious = alike.filter(it => was_precious(it.path, plan, backlog))
    gravest = precious.max_by(it => loss_from(it.path, plan, backlog)) else continue
    namesakes[shared] = gravest.path
  }

  namesakes
}

// What a file had before it slipped. One loss is graver than another if it alone was vital, or else
// if it alone was in the backup, so the order of these fields matters.
data Loss { was_vital: Bool, moved_out: Bool }

Loss is Ordered

// A slip that moves on is a fresh one, but where it first came from isn't forgotten.
fn loss_from(origin: Str, plan: Plan, backlog: Backlog) -> Loss {
  before = backlog.notes.get(origin)
  Loss {
    was_vital: (before?.was_vital else false) or plan.is_vital(origin),
    moved_out: (before?.moved_out else false) or plan.is_ticked(origin),
  }
}

// The guess at a slip's origin stands, unless a precious namesake's place is graver.
fn graver(guess: Text?, namesake: Str, plan: Plan, backlog: Backlog) -> Text {
  guessed = guess else return namesake
  stands = guessed == namesake
    or (was_precious(guessed, plan, backlog)
      and loss_from(guessed, plan, backlog) >= loss_from(namesake, plan, backlog))

  if stands { guessed } else { namesake }
}

// Whether a rename took a file out of the backup or a vital folder, or on from where it had
// strayed.
fn is_renamed_astray(from: Str, to: Str, plan: Plan, backlog: Backlog) -> Bool {
  // Only a rename needs this test, since under its old name `from` would be a precious namesake.
  claim if result { was_precious(from, plan, backlog) }

  (backlog.notes.get(from) is some(before) and before.may_be_astray)
    or is_way_out(plan, from, to)
    or is_way_out(backlog.plan, from, to)
}

// Whether a move takes a file out of the backup, or out of a vital folder.
fn is_way_out(plan: Plan, from: Str, to: Str) -> Bool {
  claim if plan.is_ticked(from) and not plan.is_ticked(to) { result }
  claim if plan.is_vital(from) and not plan.is_vital(to) { result }
  claim if result { plan.is_ticked(from) or plan.is_vital(from) }

  (plan.is_ticked(from) and not plan.is_ticked(to))
    or plan.vital.any(folder => is_inside(from, folder) and not is_inside(to, folder))
}
