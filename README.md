# What Gets Backed Up

This is a web page for someone who has more files than backup space. You paste a listing of your files
and tick what matters. The page writes the rules for rsync, estimates the space, and later shows which
new files those rules have missed.

There's no server, so your listings and ticks stay in the browser. The page is written in Stet, whose
pages are experimental, and it has been tried only in Chromium.

    stet run --watch    # serves it at http://127.0.0.1:8080
    stet prove          # proves the claims
    stet test           # runs the tests, some of them in Chromium
    stet release        # writes the site to site/dist

**No real rsync has run the rules,** so try them with `--dry-run` first.

## An example

1. Paste this listing, and press **Show the folders**. Each line has a size, a year-first date and a path.

       100 2026-10-01 /srv/share/Casework/notes.docx
       400 2026-10-01 /srv/share/Casework/interview.mp4
       200 2026-10-01 /srv/share/Finance/ledger.xlsx
       900 2026-10-01 /srv/share/Photos/gala.jpg

   All four are in /srv/share/, so that's the **start**: the folder that the rules start from. The tree
   calls it All files.
2. Tick Casework. Its box is solid, which means that new files there will join the backup. Then switch
   on **Vital folder**. A **vital** folder is one that must never be missed, so the page warns of any
   file beneath it that's left out.
3. Click the name Finance, and press **Tick only today's files**. Its box is dashed, which means that new
   files there will be missed. *Next month* lists such places.
4. In *Types*, exclude .mp4. The page warns that a vital file is left out, so open Casework and tick
   interview.mp4. It's now an **exception**: a file that's ticked although its type is excluded. For
   all such files in a folder, you could have that folder **keep** the type instead.
5. The backup has 3 files and 700 B, and *Space* estimates a run of nightly copies. *Rules* has these to
   download. The first that matches a file decides it, and `+ */` only lets rsync look in every folder.

       + */
       + /Casework/interview.mp4
       - *.[mM][pP]4
       + /Finance/ledger.xlsx
       + /Casework/**
       - *

6. Press **Paste a later listing**, paste this, and press **See what slipped**.

       100 2026-10-01 /srv/share/Casework/notes.docx
       400 2026-10-01 /srv/share/Casework/interview.mp4
       30 2026-11-02 /srv/share/Casework/letter.docx
       200 2026-10-01 /srv/share/Finance/ledger.xlsx
       50 2026-11-02 /srv/share/Finance/budget.xlsx
       900 2026-10-01 /srv/share/Photos/gala.jpg

   The letter has joined the backup. The budget is a **slip**: a new or moved file that's left out. Open
   the Finance line in *Slipped* to see that rule 6 is responsible. A slip waits there until you tick it,
   or **set it aside** as one that you meant to leave out.

**Try an example** opens a larger one. For your own files, the page gives commands that make a listing,
and it also reads `rsync --list-only`, `rclone lsl` and three columns of CSV. Press **Save a copy** when
you're done, since a browser may clear its storage within the month.

## What's proved, and what's only tested

These three are proved, for every plan and every path. The *plan* is all your ticks, excluded and kept
types, and vital folders.

- **The written rules select exactly the ticked files,** however oddly they're named, and a file's rule
  number is the line that decides it. That's of the finished text, as it's read by a short model of rsync
  that stays out of excluded folders. The proof stops at that model, in `core/rsync_model.stet`.
- **A new file follows its nearest explicit folder choice, unless its type is excluded** and no folder
  round it keeps that type. That holds of every path that isn't in the current listing, and of a later
  listing's new files when it's pasted. Neither inherits the choice for a deleted file of the same name.
- **An omitted file beneath a vital folder is counted on every folder above it,** whichever branches are
  open.

So is each rule below that's marked **Proved**. The proofs are of the functions in `core/`, and say
nothing of a call that panics. They rest on three things that are only tested:

- Each file's path, size and date are read rightly from its line. If a path is misread, the page can show
  a tick that the real file doesn't get. It's tested that a quoted or garbled path, or one on a second
  drive, is read as its real file or is reported.
- The *old start*, which is that of the listing before, is found in a later listing.
- The page can tell where a file has moved from, and that it has been renamed.

These are only tested too:

- What the page draws, including the warning on a closed branch, and the change that each control makes.
- Undo, saving, what Start over forgets, sharing a plan between tabs, and opening older data.
- That `desk.stet` gives the proved functions the current listing, the earlier one and the older slips
  lined up with it, and the plan that's in force. After each event in a test, it's checked that no rule
  names a file that isn't listed.
- A slip's notes and date, the order of the groups, what "Tick the folder" adds, and the slips, marks and
  keeping folders that are shown after a correction.
- Telling when a line is in doubt, and that no path is listed twice.
- The order of *Next month*, the totals for each type, the listing's date, the share of a month's changes
  that falls on each night, and the command that runs rsync.

The tests have three models of their own. `core/script.tests` runs the finished text through a second
small rsync, `core/workspace.tests` follows months of ticks and listings with no rules, and
`core/marks.tests` follows files from folder to folder, with their slips and marks.

Both models of rsync were written from knowledge of its manual. The listing commands for macOS and
Windows haven't been run, and nor have rsync and rclone, to see what they list.

## The page's rules and limits

### Ticks

The first of these that applies decides a file:

1. It's an exception.
2. Its type is excluded, and no folder round it keeps that type. A type is what follows the last dot in a
   name, in either case.
3. It was ticked or unticked by name.
4. It follows the nearest folder round it that has a choice.
5. Otherwise it's left out.

The sign in a box tells of today's files, and its fill of tomorrow's.

- **Proved:** A folder's totals are those of the files beneath it, and it's full, partial or empty
  accordingly.
- **Proved:** Ticking or unticking changes nothing outside that file or folder, and ticking a folder never
  takes a file out.
- A choice for a folder replaces those inside it, and the page says so and offers Undo. It's proved that
  this is noticed, and the count is only tested. An exception lasts until it or its folder is unticked.
- **Proved:** *Next month* names each listed folder that would miss a new file, or a folder round it, and
  does the same for an unticked or vital folder that's no longer listed. None is a false alarm. If such a
  folder's files are all ticked, it's in a blind spot. "No new file would be missed" is said only when
  that's so.
- A folder's choice outlasts its files, since it may only be empty for now. *Next month* marks such a
  folder "empty or gone".
- When a file goes from the listing, its own rule goes too, whether it was ticked or unticked, and even
  if its folder just couldn't be listed. Correcting the listing brings the rule back, and moving on to
  another forgets it.
- Marking a folder as vital ticks nothing, and doesn't override an excluded type. A folder beneath it says
  that it's vital already.
- The summary gives a folder's path where its name alone could be another's.
- In the tree, the arrow keys move, Space ticks, and Ctrl+Z undoes. Typing a name goes to its row, and
  Space ticks only once the typing has paused.

### Keeping a type in a folder

Pick any folder but All files to have it keep an excluded type, even if it has no such file yet. Files
of that type beneath it are then treated like its other files, now and later.

- **Proved:** Keeping a type, or stopping, changes the tick of no file of another type, and of none
  outside that folder. Once it's kept, a file of that type there is ticked if it's an exception, and
  otherwise by its own tick or its folder's. Keeping never takes a file out.
- **Proved:** Keeping a type that a folder didn't keep, and then stopping it, leaves the plan as it was.
- **Proved:** No tick ends the keeping of a type. Allowing the type again ends it in every folder, and
  leaves other types kept.
- An exception stays one while its type is kept. A file that's ticked by name meanwhile is no exception,
  so it's left out if the keeping stops.
- A folder can keep a type that's kept already from above, and goes on if the outer one stops.
- The picked folder says which types it keeps, and which a folder above it keeps already. *Types* names
  the folders that keep each type, listed or not. You can stop it in either place. *Next month* also
  says where each type is kept.
- It's written as a rule such as `+ /Casework/**.[mM][pP]4`, ahead of the type's own, with one more for
  each folder inside that has a choice.

### Slips

A later listing is compared with the one before it, under the ticks as they are now. One with the very
same files is refused as a repeat, unless more of its lines are passed over. A slip is *fresh* if it
arrived with the latest listing, and *older* otherwise.

- **Proved:** The slips are exactly the unticked files that have arrived, or were slips when the listing
  was pasted. A file has arrived if its path is new, or if it has changed to the size and date of one
  that has gone. So a file that's moved out of the backup to a new path is always a slip. If it replaces
  another file, it's a slip as long as it hasn't been edited, its old path is empty, and the two differ
  in size or date.
- **Proved:** A slip that stays listed and unticked is still a slip after each later listing, and waits
  unless one of your marks sets it aside. A correction leaves the older slips as they were.
- A slip that's ticked when a listing is pasted becomes an ordinary file. One that arrives again, as by
  moving, is fresh.
- A slip's date is that of the listing before it arrived. The summary and the heading count the slips that
  wait, since their earliest date. Search finds any slip, waiting or not.
- A fresh slip's notes follow today's ticks. An older one has its notes as they stood when the next
  listing was pasted, and today's rule.
- A file has moved if one of the same name, size and date has gone. It has been renamed if it's the only
  match by size and date. One that replaces another takes over its tick, and the other counts as deleted.
- If a slip is like several files that have gone or changed, its notes name one that was vital, or else
  one that was ticked. The tree and the count of changes match each file that has gone with just one
  that arrives. So they can call a file new, while its slip says where it may have come from.
- **Proved:** Every slip is in a group. That's its type's, if the type is excluded there. Otherwise it's
  the highest folder round it, below All files, that has no ticked file, or else its own folder.
- Groups with a "vital" or "was vital" slip come first. Next come those with the badge "moved out", for a
  slip that moved out of the backup. In each lot, folders come by path, and then types by name.

### Setting slips aside

"Set aside" puts a *mark* on the slips of one row or group. "Always set aside" marks a type or a folder,
now and later, but passes over a slip that *may be astray*, as one that was dragged by mistake would be.

- Setting aside changes no tick, written rule, estimate or vital warning. That's only tested, but the
  functions that work those out aren't given the marks.
- **Proved:** No slip beneath a vital folder is set aside. Any other is if it has a mark of its own. "Set
  aside" marks no slip but those that it's given, and a fresh slip begins with no mark of its own.
- A fresh slip may be astray if it has the name, size and date of any file that has gone or changed
  since the listing before, and that was ticked, vital or itself a slip that may be astray. That can be
  a false alarm, as for a move within a vital folder. A slip that's seen to be renamed out of the backup
  or a vital folder may be astray too, in one step or several. All this goes by today's plan and by the
  one at the paste, so that ticking today's files again can't hide a dragged file.
- **Proved:** "Always" covers the slips of its type or folder that aren't vital, unless they may be
  astray. It never covers a file that was dragged to a new path from the backup or a vital folder, with
  its name, size and date unchanged, whatever became of its copies or its old path. Nor does it cover
  such a slip that's dragged on again. That's proved for the listing in which it arrives, and that it's
  remembered through the months is only tested.
- A file that was both moved and edited looks new, and one whose old path has an identical file looks like
  a copy, so "Always" can cover those.
- A type's mark ends with its exclusion, and doesn't cover a slip where that type is kept. All files
  doesn't offer "Always".
- "Set aside" isn't offered on a slip beneath a vital folder, or on a group that has only such slips. On a
  mixed group it marks them all, and the vital ones go on waiting.
- Any mark can be taken back, in the closed section of *Slipped*. A file's own mark is shown while it's a
  slip. If it's ticked and unticked before the next listing, it's set aside again.

### The start, and correcting a listing

Absolute paths lose the folder that they all share, which is the start, as *Rules* says. A later listing
with files outside it moves the start up, after a warning. To *correct* a listing, paste the right one as
a later listing, and say that it replaces the wrong one. The start then moves to the right folder, and
only choices outside that are dropped.

- **Proved:** When a later listing starts from a higher folder, each tick, kept type and vital folder
  stays with its files, and nothing outside the old start is ticked. Marks stay with their files
  whenever the start moves.
- Slips stay with their files too, and a correction leaves those that the right listing would have had.
- **Proved:** A correction leaves ticks, kept types and vital folders with their files, if the wrong and
  the right listing agree on where the old start is on the disk. That's proved of every file that's
  under both their starts, and tested of the rest. If they don't agree, each choice in the old start has
  the same place beneath it as before.
- If a listing has relative paths, or no file where the old start was, its own start is taken for the old
  one, which may have moved. A correction then gives the old ticks back to their own files. But if either
  listing is like that, a choice that you made under the wrong one may end up on another path, and have to
  be made again.
- **Proved:** Pasting any wrong later listing and correcting it straight away leaves every file ticked and
  vital as if the right one had been pasted at first. If the wrong one started no higher than the old
  start, the plan is the very same.
- Replacing a first listing leaves the start where the right one alone would have put it, on its own
  first file's drive, and choices stay with their files. That's only tested, except that if the start
  moves down, it's proved that each file there is ticked and vital as it was. The dropped choices don't
  come back if it's replaced again, but Undo has them.
- If a correction moves the start down to or into a folder that keeps a type, or is always set aside, that
  stays with its files, and so is shown on All files. It can be stopped or taken back like any other.
- If the start moves but the rules' text doesn't, as with only All files ticked, only the paste dialog
  warns. Nothing then says that the rules need downloading again.

### Reading a listing

- **Proved:** Each line is read, or is reported by its number, or is taken for a folder, a blank, a
  header or a tool's note. Telling which is only tested, except that a header has no digit, slash, dot
  or colon, and that a line beginning `find: `, `stat: ` or `rsync: ` is never a blank, a header or a
  note.
- A line that's reported is passed over. While there's one, the page doesn't say that nothing vital is
  left out. A date such as 03/04/2026 isn't guessed at. Empty folders aren't shown.
- A header has to name the size, the date and the path, in common English words. Any other is reported.
- The listing's date is that of its newest file, leaving out any that's more than a day in the future. A
  kilobyte is 1,000 bytes.
- The rules have one source, so a listing has one drive. That's the old start's if any file is on it, and
  otherwise the first file's. Each line on another is reported, as needing a plan of its own. A network
  server counts as a drive, and `d:` is the same as `D:`. Paths that name no drive, such as relative ones,
  count as being on one of their own.
- In a path with no forward slash, a backslash is taken to end a folder's name, as on Windows, unless the
  line is rsync's or rclone's.
- With spaces between the columns, a space at the end of a name is padding, and is dropped. The page's own
  commands preserve it.
- With spaces between the columns, "9:30 PM reports/a" could be in "reports" or in "PM reports". So a
  line is reported if a time with a colon, and an hour from 1 to 12, is followed by the word AM or PM
  (in either case, with dots or without, after any space or none). Tabs or commas settle it. Lines from
  rsync and rclone have a 24-hour clock, and are read.
- Where a line's three cells could be two different files, as in `2024,2026-11-01,500`, it's read in the
  column order that all the clear three-column lines share, wherever they come. It's reported if there are
  none, or they differ, or it doesn't fit their order. Only lines with tabs, commas or semicolons between
  the columns count, and a header doesn't.
- Between tabs, a cell in double quotes is read as in CSV. With tabs or spaces, any other path that begins
  and ends with the same quote mark, single or double, is reported. A name that really does is read with
  `./` before it. Quotes elsewhere are part of the name, as single ones are in CSV.
- A line is reported if its path has U+FFFD (�), which a viewer shows for a name that isn't UTF-8. The
  name needs changing on the disk. A viewer that guesses at another encoding can't be detected: the file
  is then shown under a name that it doesn't have, and a rule with that name won't match it.

### Space

- **Proved:** The estimate is between one copy of what's ticked and a full copy each night, and the
  night on which space runs out is the first whose estimate doesn't fit.
- **Proved:** For "Changes only", a file is taken to change every night just if it's no later than the
  listing, and no weekday (Monday to Friday) lies between their dates. So Sunday's and Monday's listings
  reach back to Friday. The estimate has room for each such ticked file on every night.
- *Space* names the day that it reaches back to. The rest of the last 30 days is spread over a month.
  Holidays and growth aren't allowed for.

### Saving

- Kept types, slips and marks are saved, copied, undone and forgotten with the ticks.
- It's checked at run time that a saved plan or a copy has no path or type that couldn't be written as a
  rule, and keeps no type that isn't excluded, and that a copy lists no path twice. Otherwise it's
  refused.
- If the browser's copy of the listing can't be read, the plan waits for the next that's pasted.
- After Start over, nothing that the browser stores has a file's or a folder's name. Undo works from
  memory, until the tab is closed or reloaded. The backup still has the last rules that were downloaded,
  so the reminder to download them again goes on, from their SHA-256 hash. That could confirm a guess at
  the whole of the rules, but can't be read.
- Older data opens. If it's from before types could be kept, it gives the same rules, and if it's from
  before slips were saved, its present slips wait. Rules that it stored are replaced by their hash as
  the page opens. A listing with a quoted or garbled path, or with two drives, opens as it was read
  then, so replace it to have those lines read again.

## Known faults

None of these lines is reported, though each is misread:

- A time zone such as `+01:00` or `UTC` becomes part of the path, if there are spaces between the
  columns. So `300 2026-12-01 09:30 UTC Casework/c.docx` is in a folder called "UTC Casework".
- A spaced path that begins like a time loses that part. So `100 2026-10-01 10:30 service/rota.docx` is in
  "service", even if the folder is "10:30 service".
- A number before the size, such as the count of links from `ls -go`, is joined on to it. So
  `-rw-r--r-- 1 5000000000 2026-10-01 10:37 ./gala.mp4` has 15 GB.
- A spaced line with a comma in its size, and a name that ends in a comma and a date, is read as CSV. So
  `48,213 2026-10-01 Board/Minutes, 2026-09-01` has 48 B, in a folder called "213 2026-10-01 Board".
- A line for an empty folder, as from `du -ab --time`, is taken for a file. So ticking
  `4096 2026-10-01 ./Inbox` takes nothing that's put there. A line for the start itself, such as
  `4096 2026-10-01 /srv/share`, makes the rules start a folder too high.

There are these others:

- A save that fails for lack of room can spoil what was saved before, and is neither proved nor tested.
  If a later listing moves the start up and doesn't fit, a reload can open the old listing with the
  moved ticks. They then match no file, and there's no notice of damage.
- A later listing that's cut short gets no warning. Its missing files count as deleted, and lose their own
  ticks.
- If the first screen has been open for some days, the newest files are taken for future ones, so the
  estimate can be far too low. Reload it before pasting.
- Ticking an excluded file in a ticked folder and then unticking it leaves it unticked by name. That shows
  only when its type is kept or allowed, and it's still left out.
- Only Download counts as taking the rules, and Copy doesn't. A saved copy doesn't remember the last
  download. Either way, nothing then says that the backup's rules are out of date.
- A number that *Space* refuses, such as 730 nights or 62.5 GB, gets only "This isn't valid." Nights go
  up to 366, and gigabytes have to be whole.

## The code

In `site/src`, `core/` has the rules, with no vars or views, and `core/proofs/` has their longer proofs.
`saved.stet` stores the workspace, `desk.stet` has what follows from it, and `views/` draws it. The page
tests share the steps in `page_helpers.tests` and the listings in `stories/`.

Saved data has three names that the code doesn't use. `root` is the start, `kept` has the marks on older
slips, and `left_backup` is a slip's `moved_out`.

The page uses Stet's look, tree_view, data_table, code_view, undo, uploads, icons, dialog, toasts,
tabs, tooltips and shortcuts. It leaves four parts that might have fitted:

- **panes,** since the two halves have to become one scrolling column on a phone.
- **diff_view,** since a diff of two listings would bury the few slips among the harmless changes.
- **combobox's MultiSelect** for types, since choosing one needs its size beside it, as in a table. The
  few that a folder could keep are switches, so that you see them without opening a list.
- **data_table's GroupedTable** for slips, since it needs one unpaged list in a box that scrolls, and a
  group's buttons wouldn't fit under its narrow columns. Each group opens to a data_table of its own.
