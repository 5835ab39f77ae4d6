# What Gets Backed Up

A web page for someone who has more files than backup space. It shows the difference between ticking
a folder and ticking everything in it, which is what next month's backup will miss.

It's written in Stet, whose pages are experimental, and it has been tried only in Chromium. There's
no server: the listings and the plan stay in the browser.

    stet run --watch    # serves it at http://127.0.0.1:8080
    stet prove          # proves the claims
    stet test           # runs the tests, some of them in Chromium
    stet release        # writes the site to site/dist

## Using it

Press **Try an example**, or:

1. **Paste a listing** with a size, a year-first date and a path for each file. The page gives
   commands that make one. It also reads `rsync --list-only`, `rclone lsl` and three columns of CSV.
2. **Tick.** A box's mark tells of today's files, and its fill of tomorrow's. A solid box is a ticked
   folder, which new files join. A dashed one has ticked files, but new ones will be missed. The
   arrow keys move, Space ticks, and Ctrl+Z undoes.
3. **Exclude types, and mark vital folders.** Pick a folder to keep an excluded type there. *Next
   month* lists where a new file would be missed.
4. **Check the space** for a run of nightly copies, and **download the rules**, which are for rsync.
5. **Paste a later listing.** *Slipped* groups the new or moved files that are left out, each with
   its rule. Tick them, or set aside those that you meant to leave out. The rest wait for you.

**Save a copy** keeps it all in a file, since a browser may clear its storage within the month.

## The rules that it keeps

The first of these that applies decides a file:

1. It was ticked as an exception, while its type was excluded.
2. Its type is excluded, and no folder round it keeps that type. A type is what follows the last dot
   in a name, in either case.
3. It was ticked or unticked by name.
4. The nearest folder round it that has a choice.
5. Otherwise it's left out.

The rules below are proved, for every plan and every path. Three things that they rest on are only
tested:

- **Reading each file's path, size and date from its line.** The proofs are about the files as they were
  read. So if a path is misread, the page can show a tick that the real file doesn't get. It's tested
  that a quoted or garbled path, or one on a second drive, is read as its real file or is reported.
- **Finding the old top in a later listing.** A listing's top, or start, is the folder that All files
  stands for. The old top is that of the listing before.
- **Telling where a file has moved from, and that it has been renamed.**

These are proved:

- **The written rules select exactly the ticked files,** however oddly they're named. That's of the
  finished text, as it's read by a short model of rsync that stays out of excluded folders. The
  proof stops at that model, in `core/rsync_model.stet`.
- **A new file follows its nearest explicit folder choice, unless its type is excluded** and no folder
  round it keeps that type. That holds of every path that isn't in the current listing, and of a later
  listing's new files when it's pasted. Neither inherits the choice for a deleted file of the same name.
- **Keeping a type, or stopping, changes the tick of no file of another type, and of none outside that
  folder.** Once it's kept, a file of that type there is ticked if it's an exception, and otherwise by
  its own tick or its folder's. Keeping never takes a file out.
- **Keeping a type that a folder didn't keep, and then stopping it, leaves the plan as it was.**
- No tick ends the keeping of a type. Allowing the type again ends it in every folder, and leaves other
  types kept.
- **An omitted file beneath a vital folder is counted on every folder above it.** The count doesn't
  depend on which branches are open.
- ***Next month* is complete.** It names each listed folder that would miss a new file, or a folder round
  it, and does the same for an unticked or vital folder that's no longer listed. None is a false alarm.
  If such a folder's files are all ticked, it's in a blind spot. "No new file would be missed" is said
  only when that's so.
- A file's rule number is the line of the text by which that rsync decides the file.
- When a later listing starts from a higher folder, each tick, kept type and vital mark stays with its
  files, and nothing outside the old top is ticked.
- **Correcting a listing leaves ticks, kept types and vital marks with their files,** if the wrong and
  the right listing agree on where the old top is on the disk. That's proved of every file that's under
  both their tops, and tested of the rest. If they don't agree, as when just one has relative paths,
  each choice in the old top keeps its place beneath it. So one that she made under the wrong listing
  may end up on another path.
- If a first listing is replaced by one that starts in a folder beneath its own, each file there is
  ticked and vital as it was. That the start is where that listing alone would put it is only tested.
- Pasting any wrong later listing and correcting it straight away leaves every file ticked and vital as
  if the right one had been pasted at first. If the wrong one started no higher than the old top, the
  plan is the very same.
- Each line of a listing is read, or is reported by its number, or is taken for a folder, a blank, a
  header or a tool's note. Telling which is only tested, except that a header has no digit, slash,
  dot or colon, and that a line beginning `find: `, `stat: ` or `rsync: ` is never a blank, a header
  or a note.
- A folder's totals are those of the files beneath it, and it's full, partial or empty accordingly.
- Ticking or unticking changes nothing outside that file or folder, and ticking a folder never takes
  a file out.
- If a choice for a folder replaces any inside it, that's noticed. How many is only tested.
- The slips are exactly the unticked files that have arrived, or were slips when the listing was
  pasted. A file has arrived if its path is new, or if it has changed to the size and date of one that
  has gone. So a file that's moved out of the backup to a new path is always a slip, though it may not
  wait (see "Always", below). If it replaces another file, it's a slip as long as it hasn't been edited,
  its old path is empty, and the two differ in size or date.
- **A slip that stays listed and unticked is still a slip after each later listing, and waits unless
  one of her marks covers it.** A correction leaves the kept slips as they were.
- **No slip beneath a vital folder is set aside.** Any other is if it has a mark of its own, and "Set
  aside" marks no slip but those that it's given.
- **"Always" never covers a file that was dragged to a new path from the backup or a vital folder,**
  with its name, size and date unchanged, whatever became of its copies or its old path. Nor does it
  cover such a slip that's dragged on again. That's proved for the listing in which it arrives, and
  that it's remembered through the months is only tested. A file that was edited too looks new, and
  one whose old path has an identical file looks like a copy, so "Always" covers those.
- "Always" covers the other slips of its type or folder, unless they're taken to have moved out.
- Marks stay with their files when the start moves, and a fresh slip begins with none of its own.
- Every slip is in a group, and that's the one for its type or folder, as given below. Their order is
  only tested.
- The estimate is between one copy of what's ticked and a full copy each night, and the night on
  which space runs out is the first whose estimate doesn't fit.
- A file counts as nightly just if it's no later than the listing, and no weekday lies between their
  dates. The estimate has room for each such ticked file on every night.

The proofs are of the functions in `core/`, and say nothing of a call that panics. These are only
tested:

- All that the page draws, including the warning on a closed branch, and that each control makes the
  right change. So are Undo, saving, what Start over forgets, and sharing a plan between tabs.
- That `desk.stet` gives those functions the current listing, the earlier one and the kept slips lined
  up with it, and the plan that's in force. After each event in a test, it's checked that no rule
  names a file that isn't listed.
- That setting aside changes no tick, rule, estimate or warning. The marks are kept apart from the
  plan, and the functions that work those out aren't given them.
- Which folder is named as keeping a type after a correction, and that data from before types could be
  kept gives the same rules.
- A slip's notes and date, what "Tick the folder" adds, and that a corrected listing shows the same
  slips, with the same marks, as the right one would have.
- Telling when a line is in doubt, and that no path is listed twice.
- The order of *Next month*, the totals for each type, the listing's date, the share of a month's
  changes that falls on each night, and the command that runs rsync.

A save that fails for lack of room is neither proved nor tested, and can spoil what was saved before
(see REVIEWS.md).

The tests also have three models of their own. `core/script.tests` runs the finished text through a
second small rsync, `core/workspace.tests` follows months of ticks and listings with no rules, and
`core/marks.tests` follows files from folder to folder, with their slips and marks.

These are checked at run time: a saved plan or a copy is refused if a path or a type in it couldn't
be written as a rule, or if it keeps a type that isn't excluded. A copy is refused if it lists a path
twice.

**The rules haven't been run through a real rsync,** and both models were written from knowledge of
its manual. So try them with `--dry-run` first. The listing commands for macOS and Windows haven't
been run either, and nor have rsync and rclone, to see what they list.

## Keeping a type in a folder

Any folder but All files can keep an excluded type, even if it has no such file yet. Files of that
type beneath it are then treated like its other files, now and later. These always hold:

- Keeping a type changes the tick of no file of another type, and of none outside that folder.
- Keeping a type and then stopping it leaves the plan as it was.

The picked folder says which types it keeps, and which a folder above it keeps already. *Types* names
the folders that keep each type, listed or not. It lasts until she stops it, in either place, or until
the type is no longer excluded. A file that was ticked as an exception stays one. It's saved, copied,
undone and forgotten with the ticks, and stays with its folder when the start moves.

It's written as a rule such as `+ /Casework/**.[mM][pP]4`, ahead of the type's own, with one more for
each folder inside that has a choice. *Next month* says where each excluded type is kept.

Where that left a question, it's settled like this:

- Keeping ticks nothing by itself. A file in an unticked folder, or one that she unticked by name, is
  still left out. If it's a slip, it's grouped under its folder, and its type's mark doesn't cover it.
- Ticking or unticking a folder doesn't stop it, or any folder in it, from keeping a type.
- A file that's ticked by name while its type is kept is no exception, so it's left out if that stops.
- A folder can keep a type that's kept already from above, and goes on if the outer one stops.
- If a correction moves the start down to or into a folder that keeps a type, the type stays kept for
  those files, and so is shown on All files. It can be stopped like any other.

## Slips

A slip is a new or moved file that's left out. These always hold:

- However many listings follow, a slip that stays listed and unticked is waiting, unless one of her
  marks covers it.
- No slip beneath a vital folder is set aside.
- "Always" never covers a file that was dragged out of the backup or a vital folder to a new path, with
  its name, size and date unchanged, whatever became of its copies or its old path.
- Setting aside changes no tick, written rule, estimate or vital warning.

**They wait.** A slip that's unticked when another listing is pasted stays a slip while its path is
listed, with its notes as they stood at that paste, and today's rule. One that's ticked then becomes
an ordinary file. Its date is that of the listing before it arrived. A file that arrives again, as by
moving, is a fresh slip. The summary and the heading count those that wait, since their earliest date.

**A fresh slip is taken to have moved out** if it has the name, size and date of any file that has gone
or changed since the listing before, and that was ticked, vital or itself a slip that had moved out.
That can be a false alarm, as for a move within a vital folder. A slip that's seen to be renamed out of
the backup or a vital folder has moved out too.

**They're grouped** under their type if it's excluded there. Any other goes under the highest folder
round it, below All files, that has no ticked file, or else under its own. Groups with a vital or "was
vital" slip come first, then those with one that moved out of the backup. In each lot, folders come by
path, and then types by name. Search finds any slip, waiting or not.

**They can be set aside.** "Set aside" marks just the slips of a row or a group, and not a fresh one at
the same path. "Always set aside" covers a type or a folder, now and later, but never a slip that
moved out of the backup or a vital folder, in one step or several. All files doesn't offer it, and a
type's mark ends with its exclusion. Any mark can be taken back, in the closed section of *Slipped*.
"Set aside" isn't offered on a slip beneath a vital folder, or on a group that has only such slips. On
a mixed group it marks them all, and the vital ones go on waiting.

Slips and marks are saved, copied, undone and forgotten with the ticks, and stay with their files when
the start moves. Replacing a wrong listing leaves the slips that the right one would have. Data from
before slips were kept opens with its present slips waiting.

Where that left a question, it's settled like this:

- The notes on the latest listing's slips follow today's ticks, until the next is pasted. But "Always"
  also passes over a move that left the backup or a vital folder as they were at the paste. Otherwise,
  ticking today's files again could hide a file that had been dragged out.
- If a slip is like several such files, its notes name one that was vital, or else one that was ticked.
  The tree and the count of changes still match each file that has gone with just one that arrives. So
  they can call a file new, while its slip says where it may have come from.
- A file that's both moved and edited between two listings looks new, so "Always" can cover it.
- A file's own mark is shown while it's a slip. If it's ticked and unticked before the next listing,
  it's set aside again.
- If a correction moves the start down to or into a folder that's always set aside, the mark stays
  with its files, and so is shown on All files. It can be taken back like any other.

## Its other rules and limits

- Marking a folder as vital ticks nothing, and doesn't override an excluded type. It warns. A folder
  beneath it says that it's vital already.
- The summary gives a folder's path where its name alone could be another's.
- A choice for a folder replaces those inside it, and the page says so and offers Undo. Exceptions
  last until they or their folder are unticked.
- For "Changes only", a file is taken to change every night if it's dated from the last weekday
  (Monday to Friday) before the listing's date, up to that date. So Sunday's and Monday's listings
  reach back to Friday, and *Space* names the day. The rest of the last 30 days is spread over a
  month. Holidays and growth aren't allowed for.
- The listing's date is that of its newest file, leaving out any that's more than a day in the
  future. A kilobyte is 1,000 bytes.
- A file has moved if one of the same name, size and date has gone. It has been renamed if it's the
  only match by size and date. One that replaces another takes over its tick, and the other counts
  as deleted.
- A later listing is compared with the one before it, under the ticks as they are now. One with the
  very same files is refused as a repeat, unless more of its lines are passed over.
- When a file goes from the listing, its own rule goes too, whether it was ticked or unticked. That's
  also so if it's only missing because its folder couldn't be listed. Correcting the listing brings
  the rule back, and moving on to another forgets it.
- A folder's choice outlasts its files, since it may only be empty for now. *Next month* marks such a
  folder "empty or gone".
- Absolute paths lose the folder that they all share, and the rules start from there, as *Rules*
  says. A later listing with files outside that folder moves the start up, after a warning. If that
  listing is corrected, the start moves to the right folder, and only choices outside that are
  dropped.
- If the start moves but the rules' text doesn't, as with only All files ticked, only the paste dialog
  warns. Nothing then says that the rules need downloading again.
- Replacing a first listing leaves the start where the right one alone would have put it, on its own
  first file's drive. Choices stay with their files, and only those outside are dropped. They don't
  come back if it's replaced again, but Undo has them.
- The rules have one source, so a listing has one drive. That's the old start's if any file is on it,
  and otherwise the first file's. Each line on another is reported, as needing a plan of its own. A
  network server counts as a drive, and `d:` is the same as `D:`. Paths that name no drive, such as
  relative ones, count as being on one of their own.
- If a listing has relative paths, or no file where the old top was, its own top is taken for the old
  one, which may have moved. A correction then keeps each choice with its place under that top, and
  not with its place on the disk. That's what gives the old ticks back to their own files. But if
  either listing is like that, a choice that was made under the wrong one may have to be made again.
- A line that can't be read is reported and passed over. While there's one, the page doesn't say that
  nothing vital is left out. A date such as 03/04/2026 isn't guessed at. Empty folders aren't shown.
- With spaces between the columns, a space at the end of a name is padding, and is dropped. The page's
  own commands keep it.
- With spaces between the columns, "9:30 PM reports/a" could be in "reports" or in "PM reports". So a
  line is reported if a time with a colon, and an hour from 1 to 12, is followed by the word AM or PM
  (in either case, with dots or without, after any space or none). Tabs or commas settle it. Lines
  from rsync and rclone have a 24-hour clock, and are read.
- Where a line's three cells could be two different files, as in `2024,2026-11-01,500`, it's read in
  the column order that all the clear three-column lines share, wherever they come. It's reported if
  there are none, or they differ, or it doesn't fit their order. Only lines with tabs, commas or
  semicolons between the columns count, and a header doesn't.
- Between tabs, a cell in double quotes is read as in CSV. With tabs or spaces, any other path that
  begins and ends with the same quote mark, single or double, is reported. A name that really does is
  read with `./` before it. Quotes elsewhere are part of the name, as single ones are in CSV.
- A line is reported if its path has U+FFFD (�), which a viewer shows for a name that isn't UTF-8. The
  name needs changing on the disk. A viewer that guesses at another encoding can't be detected: the
  file is then shown under a name that it doesn't have, and a rule with that name won't match it.
- A header has to name the size, the date and the path, in common English words. One in other
  words is reported as a line that was passed over.
- In a path with no forward slash, a backslash is taken to end a folder's name, as on Windows,
  unless the line is rsync's or rclone's.
- Typing a name in the tree goes to its row. Space ticks only once the typing has paused.
- After Start over, nothing that the browser stores has a file's or a folder's name. Undo works from
  memory, until the tab is closed or reloaded. The backup still has the last rules that were
  downloaded, so the reminder goes on, from their SHA-256 hash. That could confirm a guess at the
  whole of the rules, but can't be read. Rules that an older version stored are replaced by their
  hash as the page opens.
- A listing that was saved with a quoted or garbled path, or with two drives, opens as it was read then.
  Replace it to have those lines read again.
- If the browser's copy of the listing can't be read, the plan is kept for the next that's pasted.

### Known faults

REVIEWS.md has the input for each of these.

- A save that fails for lack of room can part the saved ticks from their files, with no notice of damage.
- With spaces between the columns, a time zone such as `+01:00` or `UTC` becomes part of the path, and a
  path that begins like a time, as `10:30 service/rota` does, loses its start.
- A number before the size, such as the count of links from `ls -go`, is joined on to it.
- A spaced line with a comma in its size, and a name that ends in a comma and a date, is read as CSV.
- A line for an empty folder, as from `du -ab`, is taken for a file. One for the top folder itself makes
  the rules start a folder too high.
- A later listing that's cut short gets no warning. Its missing files count as deleted, and lose their
  own ticks.
- If the first screen has been open for some days, the newest files are taken for future ones, so the
  estimate can be far too low. Reload it before pasting.
- Ticking an excluded file and then unticking it leaves it unticked by name. That shows only when its
  type is kept or allowed, and it's still left out.
- Only Download counts as taking the rules, and Copy doesn't. A saved copy doesn't remember the last
  download. Either way, nothing then says that the backup's rules are out of date.
- A number that *Space* refuses gets only "This isn't valid." Nights go up to 366, and gigabytes have to
  be whole.

## The code

In `site/src`, `core/` has the rules and their proofs, with no vars or views. `saved.stet` keeps the
workspace, `desk.stet` has what follows from it, and `views/` draws it.

The page uses Stet's look, tree_view, data_table, code_view, undo, uploads, icons, dialog, toasts,
tabs, tooltips and shortcuts. It leaves four parts that might have fitted:

- **panes,** since the two halves have to become one scrolling column on a phone.
- **diff_view,** since a diff of two listings would bury the few slips among the harmless changes.
- **combobox's MultiSelect** for types, since choosing one needs its size beside it, as in a table. The
  few that a folder could keep are switches, so that she sees them without opening a list.
- **data_table's GroupedTable** for slips, since it needs one unpaged list in a box that scrolls, and a
  group's buttons wouldn't fit under its narrow columns. Each group opens to a data_table of its own.
