// All that Undo can bring back. The large parts are frozen so that its steps can share them.
import json { Json }
import ./arrivals
import ./listing { Entry, Listing }
import ./marks { Marks }
import ./paths { is_path }
import ./plan { Plan, treats_alike }
import ./slips { Backlog, Slip }
import ./space { Schedule }
import ./survey

pub data Workspace {
  plan: Plan = Plan(),
  schedule: Schedule = Schedule {},
  current: Frozen<Listing>? = none,
  earlier: Frozen<Listing>? = none,
  backlog: Frozen<Backlog> = Frozen.of(Backlog()),
  marks: Marks = Marks(),
}

pub Workspace is Json

// Reads a copy that was saved to a file, unless it's damaged or is some other file.
pub fn Workspace.from_copy(text: Str) -> Workspace? {
  copied = try json.try_decode<Workspace>(text)
  current = try copied.current
  if current.is_usable() and (copied.earlier?.is_usable() else true) { copied } else { none }
}

pub fn Workspace.starting(first: Listing) -> Workspace { Workspace { current: Frozen.of(first) } }

// A type's mark ends with its exclusion.
pub fn Workspace.set_type_excluded(edit self, file_type: Str, is_excluded: Bool) {
  require paths.is_type(file_type)
  claim @marks.file_types.has(file_type) == (is_excluded and (old @marks).file_types.has(file_type))

  @plan.set_type_excluded(file_type, is_excluded)
  if not is_excluded { @marks.set_always(:file_type(file_type), false) }
}

// Returns every slip. The page works out the same in parts, so that a tick doesn't redo them all.
pub fn Workspace.slips(self) -> List<Slip> {
  claim every slip in result {
    not @plan.is_ticked(slip.path()) and slip.verdict.is_exposed == @plan.is_vital(slip.path())
  }

  // Whatever is in the backlog is a slip while it's listed and unticked.
  claim if @current is some(current) {
    every path, _ in @backlog.notes {
      every entry in current.entries {
        if paths.is_same_place(path, current.find_old_start(@backlog.start), entry.path)
            and not @plan.is_ticked(entry.path) {
          any slip in result { slip.verdict.entry == entry }
        }
      }
    }
  }

  // A slip at a new path is flagged if it's like any precious file that has gone or changed.
  claim if @earlier is some(earlier)
      and @current is some(current)
      and earlier.lined_up_with(current) returns before
      and @backlog.lined_up_with(current) returns at_paste {
    every slip in result {
      every from in before.entries {
        if not before.paths().has(slip.path())
            and arrivals.likeness(from) == arrivals.likeness(slip.verdict.entry)
            and not current.entries.has(from)
            and slips.was_precious(from.path, @plan, at_paste) {
          slip.notes.may_be_astray
        }
      }
    }
  }

  current = @current else return []
  verdicts = current.entries.map(entry => survey.judge(@plan, entry))
  comparison = @earlier.map(earlier => arrivals.compare(earlier.lined_up_with(current), current))
  slips.find(@plan, verdicts, comparison, @backlog.lined_up_with(current))
}

// The listing that a pasted one is lined up with, and the start that it's read with. That's the
// listing before it. A first listing's replacement has none before it, so it's lined up with the
// wrong one, which `is_replaced`, but is free to start elsewhere.
pub data Basis { listing: Frozen<Listing>, old_start: Text?, is_replaced: Bool = false }

// This is none only until there's a listing.
pub fn Workspace.basis(self, is_correction: Bool) -> Basis? {
  current = try @current
  preceding = if is_correction { @earlier } else { @current }
  if preceding is some(before) { return Basis { listing: before, old_start: before.start } }

  // The backlog outlasts an earlier listing that can't be read, and still has its start.
  old_start: Text? = if @backlog.start.is_empty() { none } else { @backlog.start }
  Basis { listing: current, old_start, is_replaced: true }
}

// Moves on to a later listing, which is compared with the one that was current.
pub fn Workspace.move_on(edit self, later: Listing) {
  spec old_start = if old @current is some(before) {
    later.find_old_start(before.start)
  } else {
    paths.all_files
  }

  // A new file doesn't inherit the choice for a deleted one of the same name, so it follows its
  // folder. A file that was already listed has the same rule.
  claim if old @current is some(before) and old_start == paths.all_files {
    every path: Text {
      if before.paths().has(path) {
        @plan.rule_for(path) == (old @plan).rule_for(path)
      } else {
        not @plan.names(path) and @plan.follows_its_folder(path)
      }
    }
  }

  // Only choices for single files are ever forgotten.
  claim if old_start == paths.all_files {
    @plan.folders == old @plan.folders
      and @plan.vital == old @plan.vital
      and @plan.keeps == old @plan.keeps
  }

  claim @plan.excluded_types == old @plan.excluded_types

  // Wherever the old start is in the later listing, ticks and marks stay with their files.
  claim if old @current is some(before) {
    every path: Text {
      every outer: Text {
        if paths.is_same_place(path, old_start, outer) {
          @plan.is_vital(outer) == (old @plan).is_vital(path)
            and @plan.has_kept_type(outer) == (old @plan).has_kept_type(path)
            and if before.paths().has(path) {
              treats_alike(old @plan, path, @plan, outer)
            } else {
              not @plan.names(outer)
                and @plan.is_ticked(outer)
                  == ((old @plan).takes_new_files(path) and not (old @plan).has_excluded_type(path))
            }
        }
      }
    }
  }

  // What's outside the old start wasn't being backed up, and still isn't.
  claim @plan.stays_inside(old_start)
  claim every path: Text {
    if is_path(path) and not paths.is_inside(path, old_start) { not @plan.is_ticked(path) }
  }

  // Every slip goes into the backlog, and nothing else does.
  claim if old @current is some(before) and (old self).slips() returns slipped {
    @backlog.start == before.start and every path: Text {
      @backlog.notes.has(path) == any slip in slipped { slip.path() == path }
    }
  }

  // No fresh slip has a mark of its own, even outside the old start.
  claim if old @current is not none {
    every path: Text { not @marks.fresh.has(path) }
  }

  // A slip's own mark goes into the backlog with it. The others stay with their folders and types.
  claim if old @current is not none and (old self).slips() returns slipped {
    @marks.file_types == old @marks.file_types and every path: Text {
      every outer: Text {
        if paths.is_same_place(path, old_start, outer) {
          @marks.older.has(outer)
              == (any slip in slipped { slip.path() == path and (old @marks).names(slip) })
            and @marks.is_in_marked_folder(outer) == (old @marks).is_in_marked_folder(path)
        }
      }
    }
  }

  claim @current == Frozen.of(later) and @earlier == old @current and @schedule == old @schedule

  if @current is some(before) {
    still_out = @slips()
    @plan.forget_files_except(Set.of(before.paths()))
    prove every path: Text {
      @plan.is_vital(path) == (old @plan).is_vital(path)
        and @plan.has_kept_type(path) == (old @plan).has_kept_type(path)
        and if before.paths().has(path) {
          treats_alike(old @plan, path, @plan, path)
        } else {
          not @plan.names(path)
            and @plan.is_ticked(path)
              == ((old @plan).takes_new_files(path) and not (old @plan).has_excluded_type(path))
        }
    }

    @backlog = Frozen.of(Backlog.of(still_out, @plan, before.start))
    @marks = @marks.for_backlog(still_out)
    spec backlog_marks = @marks
    folder = later.find_old_start(before.start)
    if folder != paths.all_files {
      @plan = @plan.put_beneath(folder)
      @marks = @marks.put_beneath(folder)
    }

    prove every path: Text {
      every outer: Text {
        if paths.is_same_place(path, folder, outer) {
          backlog_marks.treats_alike(path, @marks, outer)
        }
      }
    }
  }

  @earlier = @current
  @current = Frozen.of(later)
}

// Puts a corrected listing in place of the current one.
pub fn Workspace.correct(edit self, corrected: Listing) {
  spec start_before = (old self).shift_to(corrected).from
  spec start_after = (old self).shift_to(corrected).to

  // The comparison is still with the same earlier listing, and the backlog is the same.
  claim identical(self, Workspace {
    ..old self,
    current: Frozen.of(corrected),
    plan: @plan,
    marks: @marks,
  })

  // Each mark stays with its file.
  claim every before: Text {
    every after: Text {
      if paths.is_same_file(before, start_before, after, start_after) {
        (old @marks).treats_alike(before, @marks, after)
      }
    }
  }

  // No choice is lost if the two have the old start in the same place.
  claim if start_before == start_after {
    identical(@plan, old @plan) and identical(@marks, old @marks)
  }

  // Whatever the wrong listing was, each file in the old start is ticked and vital just as it was.
  claim plan.treats_folder_alike(old @plan, start_before, @plan, start_after)

  // So is every other file on the disk that's inside the right folder and was inside the wrong one,
  // unless the two disagree on where the old start is.
  claim if old @current is some(wrong)
      and wrong.on_disk(start_before) == corrected.on_disk(start_after) {
    every before: Text {
      every after: Text {
        if is_path(before)
            and is_path(after)
            and wrong.on_disk(before) == corrected.on_disk(after) {
          treats_alike(old @plan, before, @plan, after)
        }
      }
    }
  }

  // If a first listing started too high, each file in the right folder is ticked and vital as it
  // was.
  claim if old @earlier is none
      and old @current is some(wrong)
      and paths.is_inside(corrected.start, wrong.start)
      and paths.is_folder(corrected.start)
      and not (corrected.start.has('\n') or corrected.start.has('\r')) {
    every before: Text {
      every after: Text {
        if is_path(before)
            and is_path(after)
            and wrong.on_disk(before) == corrected.on_disk(after) {
          treats_alike(old @plan, before, @plan, after)
        }
      }
    }
  }

  // If there was no choice outside the old start, there's none now.
  claim if (old @plan).stays_inside(start_before) { @plan.stays_inside(start_after) }

  Shift { from, to } = @shift_to(corrected)
  if from != to {
    @plan = @plan.carried(from, to)
    @marks = @marks.carried(from, to)
  }

  @current = Frozen.of(corrected)
}

// What one folder is called in a wrong listing, and in its correction.
data Shift { from: Text, to: Text }

// That folder is the old start. For a first listing, it's the lower of the two listings' starts.
fn Workspace.shift_to(self, corrected: Listing) -> Shift {
  (some(wrong), some(basis)) = (@current, @basis(true))
    else return Shift { from: paths.all_files, to: paths.all_files }
  from = if basis.is_replaced {
    wrong.folder_named(corrected.start)
  } else {
    wrong.find_old_start(basis.listing.start)
  }

  Shift { from, to: corrected.find_old_start(basis.listing.start) }
}

// A wrong listing leaves no trace once it's corrected. So what `move_on` claims of new files holds
// for those of the corrected listing too.
pub proof fn corrections_leave_no_trace(now: Workspace, wrong: Listing, right: Listing) {
  require now.current is not none

  // Whatever the wrong listing was, every file is ticked and vital as if it had never been pasted.
  claim if moved_on(now, wrong) is some(mistaken)
      and corrected(mistaken, right) is some(mended)
      and moved_on(now, right) is some(direct) {
    identical(mended, Workspace { ..direct, plan: mended.plan, marks: mended.marks })
      and every path: Text {
        if is_path(path) and paths.fit_in_memory(mistaken.shift_to(right).from, path) {
          treats_alike(direct.plan, path, mended.plan, path)
        }
      }
  }

  // If it started no higher, the plan is the very same.
  claim if moved_on(now, wrong) is some(mistaken)
      and mistaken.shift_to(right).from == paths.all_files
      and corrected(mistaken, right) is some(mended)
      and moved_on(now, right) is some(direct) {
    identical(mended, direct)
  }

  mistaken = moved_on(now, wrong) else return
  mended = corrected(mistaken, right) else return
  direct = moved_on(now, right) else return
  Shift { from, to } = mistaken.shift_to(right)

  // Both plans carry the old start's choices to the same place, and have no others.
  later_listings_agree(now, wrong, right)
  plan.agree_everywhere(mistaken.plan, from, mended.plan, direct.plan, to)
}

// A slip that a later listing still has, unticked, is still a slip. That holds of any workspace, so
// it holds however many listings follow.
pub proof fn slips_outlast_a_listing(now: Workspace, later: Listing, slip: Slip, entry: Entry) {
  require later.entries.has(entry)
  claim if now.current is some(before)
      and now.slips() returns slipped
      and slipped.has(slip)
      and paths.is_same_place(slip.path(), later.find_old_start(before.start), entry.path)
      and moved_on(now, later) is some(next)
      and not next.plan.is_ticked(entry.path)
      and next.slips() returns still {
    any it in still { it.verdict.entry == entry }
  }

  // The slip is in the backlog, which is lined up just as the listing before is.
  before = now.current else return
  next = moved_on(now, later) else return
  prove next.current == Frozen.of(later) and next.backlog.start == before.start
  prove later.find_old_start(next.backlog.start) == later.find_old_start(before.start)
  prove if now.slips() returns slipped and slipped.has(slip) { next.backlog.notes.has(slip.path()) }
}

// A file that's dragged to a new path, from the backup, a vital folder or wherever it had strayed
// to, is set aside only by a mark of its own. That's so whatever else is in either listing.
pub proof fn always_hides_no_dragged_file(now: Workspace, from: Entry, to: Entry, slip: Slip) {
  require paths.name_of(to.path) == paths.name_of(from.path)
  require to.size == from.size and to.modified == from.modified and slip.verdict.entry == to
  claim if now.earlier is some(earlier)
      and now.current is some(current)
      and earlier.lined_up_with(current) returns before
      and before.entries.has(from)
      and not current.entries.has(from)
      and not before.paths().has(to.path)
      and now.backlog.lined_up_with(current) returns at_paste
      and (now.plan.is_ticked(from.path)
        or now.plan.is_vital(from.path)
        or at_paste.plan.is_ticked(from.path)
        or at_paste.plan.is_vital(from.path)
        or (at_paste.notes.get(from.path) is some(notes) and notes.may_be_astray))
      and now.slips() returns slipped
      and slipped.has(slip) {
    slip.notes.may_be_astray and (now.marks.names(slip) or not now.marks.sets_aside(slip))
  }
}

// Whichever listing she moves on to, the files in the old start are treated alike.
proof fn later_listings_agree(now: Workspace, one: Listing, other: Listing) {
  claim if now.current is some(before)
      and moved_on(now, one) is some(first)
      and moved_on(now, other) is some(second) {
    plan.treats_folder_alike(
      first.plan,
      one.find_old_start(before.start),
      second.plan,
      other.find_old_start(before.start),
    )
  }
}

// To a proof, these two are none only if the call runs out of memory.
fn moved_on(now: Workspace, later: Listing) -> Workspace? {
  var changed = copy now
  changed.move_on(later)
  changed
}

fn corrected(now: Workspace, right: Listing) -> Workspace? {
  var changed = copy now
  changed.correct(right)
  changed
}
