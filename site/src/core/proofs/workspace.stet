// What the claims of `slips`, `move_on` and `correct` mean, in that order, and then what follows
// from them. `was` is the workspace before the call.
part of workspace

// Whatever is in the backlog is a slip while it's listed and unticked.
spec fn has_the_backlog(now: Workspace, slipped: [Slip]) -> Bool {
  current = now.current else return true
  every path, _ in now.backlog.notes {
    every entry in current.entries {
      if paths.is_same_place(path, current.find_old_start(now.backlog.start), entry.path)
          and not now.plan.is_ticked(entry.path) {
        any slip in slipped { slip.verdict.entry == entry }
      }
    }
  }
}

// A slip at a new path may be astray if it's like any precious file that has gone or changed.
spec fn flags_namesakes(now: Workspace, slipped: [Slip]) -> Bool {
  if now.earlier is some(earlier)
      and now.current is some(current)
      and earlier.lined_up_with(current) returns before
      and now.backlog.lined_up_with(current) returns at_paste {
    every slip in slipped {
      every from in before.entries {
        if not before.paths().has(slip.path())
            and arrivals.likeness(from) == arrivals.likeness(slip.verdict.entry)
            and not current.entries.has(from)
            and slips.was_precious(from.path, now.plan, at_paste) {
          slip.notes.may_be_astray
        }
      }
    }
  }
}

spec fn old_start_in(later: Listing, was: Workspace) -> Text {
  if was.current is some(before) { later.find_old_start(before.start) } else { paths.all_files }
}

// A new file doesn't inherit the choice for a deleted one of the same name, so it follows its
// folder. A file that was already listed has the same rule.
spec fn new_files_follow_their_folders(was: Workspace, old_start: Str, moved: Plan) -> Bool {
  if was.current is some(before) and old_start == paths.all_files {
    every path: Text {
      if before.paths().has(path) {
        moved.rule_for(path) == was.plan.rule_for(path)
      } else {
        not moved.names(path) and moved.follows_its_folder(path)
      }
    }
  }
}

// Only choices for single files are ever forgotten.
spec fn only_files_are_forgotten(chosen: Plan, old_start: Str, moved: Plan) -> Bool {
  moved.excluded_types == chosen.excluded_types
    and if old_start == paths.all_files {
      moved.folders == chosen.folders
        and moved.vital == chosen.vital
        and moved.keeps == chosen.keeps
    }
}

// Wherever the old start is in the later listing, ticks and vital marks stay with their files.
spec fn choices_stay_with_their_files(was: Workspace, old_start: Str, moved: Plan) -> Bool {
  before = was.current else return true
  every path: Text {
    every outer: Text {
      if paths.is_same_place(path, old_start, outer) {
        fares_as_before(was.plan, before, path, moved, outer)
      }
    }
  }
}

// Whether `moved` treats `outer` as `chosen` did `path`, or as a new file if that wasn't listed.
spec fn fares_as_before(chosen: Plan, before: Listing, path: Str, moved: Plan, outer: Str) -> Bool {
  moved.is_vital(outer) == chosen.is_vital(path)
    and moved.has_kept_type(outer) == chosen.has_kept_type(path)
    and if before.paths().has(path) {
      treats_alike(chosen, path, moved, outer)
    } else {
      not moved.names(outer)
        and moved.is_ticked(outer)
          == (chosen.takes_new_files(path) and not chosen.has_excluded_type(path))
    }
}

// What's outside the old start wasn't being backed up, and still isn't.
spec fn takes_nothing_outside(moved: Plan, old_start: Str) -> Bool {
  moved.stays_inside(old_start) and every path: Text {
    if is_path(path) and not paths.is_inside(path, old_start) { not moved.is_ticked(path) }
  }
}

// Every slip goes into the backlog, and nothing else does.
spec fn slips_become_the_backlog(was: Workspace, backlog: Backlog) -> Bool {
  if was.current is some(before) and was.slips() returns slipped {
    backlog.start == before.start and every path: Text {
      backlog.notes.has(path) == any slip in slipped { slip.path() == path }
    }
  }
}

// No fresh slip has a mark of its own, even outside the old start. A slip's own mark goes into the
// backlog with it, and the others stay with their folders and types.
spec fn marks_follow_their_slips(was: Workspace, old_start: Str, moved: Marks) -> Bool {
  if was.current is none { return true }
  (every path: Text { not moved.fresh.has(path) })
    and if was.slips() returns slipped {
      moved.file_types == was.marks.file_types and every path: Text {
        every outer: Text {
          if paths.is_same_place(path, old_start, outer) {
            moved.older.has(outer)
                == (any slip in slipped { slip.path() == path and was.marks.names(slip) })
              and moved.is_in_marked_folder(outer) == was.marks.is_in_marked_folder(path)
          }
        }
      }
    }
}

// The comparison is still with the same earlier listing, and the backlog is the same.
spec fn only_the_listing_is_replaced(was: Workspace, corrected: Listing, now: Workspace) -> Bool {
  identical(now, Workspace {
    ..was,
    current: Frozen.of(corrected),
    plan: now.plan,
    marks: now.marks,
  })
}

// Whatever the wrong listing was, each file in the old start is ticked and vital just as it was. If
// there was no choice outside it, there's none now. If it's in the same place, none is lost.
spec fn choices_follow_the_shift(chosen: Plan, shift: Shift, moved: Plan) -> Bool {
  plan.treats_folder_alike(chosen, shift.from, moved, shift.to)
    and (if chosen.stays_inside(shift.from) { moved.stays_inside(shift.to) })
    and if shift.from == shift.to { identical(moved, chosen) }
}

// Each mark stays with its file, and none is lost if the old start is in the same place.
spec fn marks_follow_the_shift(marked: Marks, shift: Shift, moved: Marks) -> Bool {
  (if shift.from == shift.to { identical(moved, marked) }) and every before: Text {
    every after: Text {
      if paths.is_same_file(before, shift.from, after, shift.to) {
        marked.treats_alike(before, moved, after)
      }
    }
  }
}

// Whether the two listings agree on where the old start is.
spec fn agree_on_the_disk(wrong: Listing, shift: Shift, corrected: Listing) -> Bool {
  wrong.on_disk(shift.from) == corrected.on_disk(shift.to)
}

// Whether the wrong listing started at or above the right folder.
spec fn starts_beneath(corrected: Listing, wrong: Listing) -> Bool {
  paths.is_inside(corrected.start, wrong.start)
    and paths.is_folder(corrected.start)
    and not (corrected.start.has('\n') or corrected.start.has('\r'))
}

// Each file on the disk that's under both listings' starts is ticked and vital just as it was.
spec fn treats_the_disk_alike(
  chosen: Plan,
  wrong: Listing,
  moved: Plan,
  corrected: Listing,
) -> Bool {
  every before: Text {
    every after: Text {
      if is_path(before) and is_path(after) and wrong.on_disk(before) == corrected.on_disk(after) {
        treats_alike(chosen, before, moved, after)
      }
    }
  }
}

// A wrong listing leaves no trace once it's corrected. So what `move_on` claims of new files holds
// for those of the corrected listing too.
pub proof fn corrections_leave_no_trace(now: Workspace, wrong: Listing, right: Listing) {
  require now.current is not none

  // Whatever the wrong listing was, every file is ticked and vital as if it had never been pasted.
  claim if after_moving_on(now, wrong) is some(mistaken)
      and after_correcting(mistaken, right) is some(mended)
      and after_moving_on(now, right) is some(direct) {
    identical(mended, Workspace { ..direct, plan: mended.plan, marks: mended.marks })
      and every path: Text {
        if is_path(path) and paths.fit_in_memory(mistaken.shift_to(right).from, path) {
          treats_alike(direct.plan, path, mended.plan, path)
        }
      }
  }

  // If it started no higher, the plan is the very same.
  claim if after_moving_on(now, wrong) is some(mistaken)
      and mistaken.shift_to(right).from == paths.all_files
      and after_correcting(mistaken, right) is some(mended)
      and after_moving_on(now, right) is some(direct) {
    identical(mended, direct)
  }

  mistaken = after_moving_on(now, wrong) else return
  mended = after_correcting(mistaken, right) else return
  direct = after_moving_on(now, right) else return
  Shift { from, to } = mistaken.shift_to(right)

  // Both plans carry the old start's choices to the same place, and have no others.
  later_listings_agree(now, wrong, right)
  plan.agree_everywhere(mistaken.plan, from, mended.plan, direct.plan, to)
}

// A slip that a later listing still has, unticked, is still a slip. That holds of any workspace, so
// it holds however many listings follow.
pub proof fn slips_outlast_a_listing(now: Workspace, later: Listing, slip: Slip, entry: Entry) {
  require later.entries.has(entry)
  claim if now.current is some(before)
      and now.slips() returns slipped
      and slipped.has(slip)
      and paths.is_same_place(slip.path(), later.find_old_start(before.start), entry.path)
      and after_moving_on(now, later) is some(next)
      and not next.plan.is_ticked(entry.path)
      and next.slips() returns still {
    any it in still { it.verdict.entry == entry }
  }

  // The slip is in the backlog, which is lined up just as the listing before is.
  before = now.current else return
  next = after_moving_on(now, later) else return
  prove next.current == Frozen.of(later) and next.backlog.start == before.start
  prove later.find_old_start(next.backlog.start) == later.find_old_start(before.start)
  prove if now.slips() returns slipped and slipped.has(slip) { next.backlog.notes.has(slip.path()) }
}

// A file that's dragged to a new path, from the backup, a vital folder or wherever it had strayed
// to, is set aside only by a mark of its own. That's so whatever else is in either listing.
pub proof fn always_hides_no_dragged_file(now: Workspace, from: Entry, to: Entry, slip: Slip) {
  require paths.name_of(to.path) == paths.name_of(from.path)
  require to.size == from.size and to.modified == from.modified and slip.verdict.entry == to
  claim if now.earlier is some(earlier)
      and now.current is some(current)
      and earlier.lined_up_with(current) returns before
      and before.entries.has(from)
      and not current.entries.has(from)
      and not before.paths().has(to.path)
      and now.backlog.lined_up_with(current) returns at_paste
      and (now.plan.is_ticked(from.path)
        or now.plan.is_vital(from.path)
        or at_paste.plan.is_ticked(from.path)
        or at_paste.plan.is_vital(from.path)
        or (at_paste.notes.get(from.path) is some(notes) and notes.may_be_astray))
      and now.slips() returns slipped
      and slipped.has(slip) {
    slip.notes.may_be_astray and (now.marks.names(slip) or not now.marks.sets_aside(slip))
  }
}

// Whichever listing she moves on to, the files in the old start are treated alike.
proof fn later_listings_agree(now: Workspace, one: Listing, other: Listing) {
  claim if now.current is some(before)
      and after_moving_on(now, one) is some(first)
      and after_moving_on(now, other) is some(second) {
    plan.treats_folder_alike(
      first.plan,
      one.find_old_start(before.start),
      second.plan,
      other.find_old_start(before.start),
    )
  }
}

// To a proof, these two are none only if the call runs out of memory.
fn after_moving_on(now: Workspace, later: Listing) -> Workspace? {
  var changed = copy now
  changed.move_on(later)
  changed
}

fn after_correcting(now: Workspace, right: Listing) -> Workspace? {
  var changed = copy now
  changed.correct(right)
  changed
}
