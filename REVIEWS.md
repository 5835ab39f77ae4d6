# Reviews

## 2027-01-09, of 98e8340

I drove the released page in Chromium. There's no rsync, Excel or Windows here. I tried:

- Listings from find, stat, ls and du, and ones written by hand as PowerShell and spreadsheets write
  them, with odd names, dates from year 0 to 9999, and a petabyte.
- 1,470 random steps of ticks, types, keeping, vital marks, later listings and reloads, with names such
  as `[x]`, `**`, `b\c` and `é😀`. After each, the ticks, the downloaded rules (read by a matcher of my
  own), the vital count and the number of slips all agreed with a plain model.
- Undo by key, two tabs, corrections, a copy that's cut short, and a browser that runs out of room.
- 150,000 files, each ticked by name, and then a later listing. A change to the plan took 2 to 4 s, and
  a reload or opening the 56 MB copy took 11 s. Nothing was lost.

### Bugs, worst first

**1. A file in quotes between tabs is shown as backed up, but the rules leave it out.** Paste this,
with a tab for each →. It's how Excel saves a name with a comma as tab-delimited text, and the page
asks for "three columns from a spreadsheet".

    Casework/notes.docx→100→2026-10-01
    "Casework/Smith, J.mp4"→400→2026-10-01
    Events/gala.mp4→900→2026-10-01

Tick All files, exclude .mp4, and mark Casework vital.

- Right: the file is Casework/Smith, J.mp4, so one vital file is left out. Or else the line is reported.
  SPEC.md says that the rules select exactly what's shown as ticked, and that this raises a warning.
- Seen: no line is reported. There's a second folder, `"Casework`, with a ticked file of type `.mp4"`.
  The backup has 500 B, and Vital folders says "Nothing left out". The rules have `- *.[mM][pP]4`, which
  drops the real file. With `C:\Share\` before each path, that one line also loses the shared folder:
  the tree begins with `"C:` and `C:`.

**2. "Always set aside" can hide a file that was dragged out of a vital folder.** Paste this, tick
Finance, and mark it vital.

    100 2026-10-01 Downloads/ledger.xlsx
    100 2026-10-01 Finance/ledger.xlsx
    1 2026-10-01 Finance/k
    300 2026-10-01 Scratch/s.txt

Paste it again with `3 2026-11-02 Scratch/t.txt`, and press "Always set aside" on Scratch. She then clears
out Downloads, and someone drags the ledger to Scratch. So paste that listing without its first two
lines, and with `100 2026-10-01 Scratch/ledger.xlsx`.

- Right: the ledger waits. README.md says that "Always" never covers a slip that moved out of the backup
  or a vital folder, and excepts only one that was edited too. The only copy is now outside the backup.
- Seen: "No slip is waiting, and 2 are set aside", and Vital folders says "Nothing left out". With the
  first two lines swapped, the same files give a waiting slip that "was vital".
- It's hidden too with no copy in Downloads, if a program has made an empty file in its place:
  `0 2026-12-01 Finance/ledger.xlsx`. The unedited ledger in Scratch is then counted as new.

**3. A later listing that can't be saved can spoil the plan that was saved already.** Take October from
TICKET.md, with /srv/share/ before each path. Tick All files, exclude .mp4 and .tmp, keep .mp4 in
Casework, and mark it vital. After a reload the backup has 850 B. Leave the browser 20 kB of room (I used
DevTools' `Storage.overrideQuotaForOrigin`, and waited 35 s). Paste November with
`9 2026-11-02 /srv/note.mp4` and 20,000 more files in /srv/share/Events. The page says "Your changes
couldn't be saved on this device". Reload, and agree to leave.

- Right: October opens as it was, with 850 B. She was told only that the change would be lost.
- Seen: October opens with nothing ticked, and "Casework may have moved", but no notice of damage. The
  rules have `+ /share/**` and start from /srv/share/, so they copy nothing. Pasting November again, with
  room, gives `+ /share/share/**`, and still 0 B.

**4. A time zone becomes part of a folder's name, and a name like a time loses its start.** Paste:

    100 2026-10-01 09:30:00 +01:00 Casework/a.docx
    200 2026-12-01 09:30:00 +00:00 Casework/b.docx
    300 2026-12-01 09:30 UTC Casework/c.docx

- Right: one folder, Casework, as with `+0100`. Or else the lines are reported, as for AM and PM.
- Seen: nothing is reported, and there are three folders: `+00:00 Casework`, `+01:00 Casework` and
  `UTC Casework`. Ticking the last writes `+ /UTC Casework/**`, which copies no real file. Each line from
  `find . -type f -printf '%s %TF %TH:%TM %TZ %P\n'` is read like that one.
- The other way round, `100 2026-10-01 10:30 service/rota.docx` is read as service/rota.docx, even where
  the other lines have no time. Ticking it writes `+ /service/**`, which misses "10:30 service".

**5. A number before the size is joined on to it.** This is a line as
`find . -type f -exec ls -go --time-style=long-iso {} +` prints one, with its count of links:

    -rw-r--r-- 1 5000000000 2026-10-01 10:37 ./Events/gala.mp4

- Right: 5 GB, or the line is reported, as one from plain `ls -l` is.
- Seen: 15 GB, with nothing reported. Likewise `1 48213` is 148 kB. The estimate uses those sizes.

### For the owner to decide

I saw each of these. README.md names the first four, but they could still hurt.

- **A file that's moved and edited** looks new. Drag Finance/ledger.xlsx to a folder that's always set
  aside, and save it there: no slip waits, and Vital folders says "Nothing left out".
- **One month's "Permission denied" on a folder ends its files' own ticks.** An exception for
  Casework/a.mp4 leaves the rules, and doesn't return with the folder in the next listing. The file then
  waits as a slip, with nothing to say that she had ticked it.
- **Correcting a listing that has relative paths can misplace a choice.** After October in /srv/share/,
  paste one made in /srv with paths like share/Casework/a.mp4, keep .mp4 in share/Casework, and correct
  it. The videos are out again, and the rules keep .mp4 in a folder that doesn't exist.
- **Ticking an excluded file and then unticking it leaves a hidden choice.** The rules are just as they
  were, but "Keep .mp4 here" then leaves that file out, as unticked by name. She'd meet this by clearing
  her hand-made ticks before she keeps the type.
- **A listing that has lines for folders,** as from `du -ab --time`, shows an empty folder as a file.
  Ticking it writes `+ /Inbox`, which takes nothing that's put there, under "No blind spots". With absolute
  paths, the line for /srv/share itself makes the rules start from /srv/, so All files then covers
  folders that were never listed.
- **A saved copy doesn't remember the last download.** Open it in a cleared browser and change a tick:
  nothing says that the rules need downloading again.

## 2027-01-09, of df116fc

The code is the same as in the review above, so its five bugs are still open. I drove the released page
in Chromium, where that one hadn't looked. There's no rsync or Windows here. These held:

- Byte order marks, UTF-16, lines that end in a lone CR, and names with invisible characters, markup or
  either spelling of `é`. Each was read rightly, or was reported.
- The tree by keyboard, across a sort, a later listing and Undo. Ctrl+Z in the dialog, searching slips,
  bad numbers in *Space*, and every panel at a phone's width.
- A reload straight after a tick, blocked storage, a frozen tab, Back after another tab's change, and a
  later listing pasted in two tabs.
- 400,000 files that all moved and slipped. A change took under 2 s, a later listing about 20 s, and
  the 170 MB copy opened. Also 105 changes to a plan with 150,000 named files, 3,000 types, and a
  path 1,500 folders deep.

### Bugs, worst first

October is the listing in TICKET.md.

**1. A name that isn't UTF-8 is shown as backed up, but its rule names another file.** Old shares have
such names. In an empty folder, run this, and then the page's own command for Linux:

    mkdir Casework; echo x > Casework/notes.docx; echo x > Casework/$'Ren\xe9e.mp4'

Open listing.txt in the page, which says "That file isn't UTF-8 text. Open it, and paste what's in it."
Paste it as a UTF-8 viewer shows it, with `Ren�e.mp4` (U+FFFD). Tick All files, exclude .mp4, mark
Casework vital, and press "Tick them all".

- Right: the rules take the interview, or its line is reported as one that a rule can't name. SPEC.md
  says that the rules select exactly what's ticked, and she did just what the page told her to.
- Seen: no line is reported, 2 of 2 files are ticked, and Vital folders says "Nothing left out". The
  downloaded rule has the bytes EF BF BD where the name has E9, so the real file falls to
  `- *.[mM][pP]4`.

**2. A first listing that started too high can't be corrected, so the rules copy files that aren't
shown.** Paste October with /srv/share/ before each path, and `900000000000 2026-10-01 /srv/vm/disk.img`,
as if it were made one folder too high. Paste it again without that line, as a replacement for the wrong
one. Tick All files, and give 500 GB of space.

- Right: the rules start from /srv/share/. README.md says that absolute paths lose the folder that they
  all share. That's what happens if the same wrong listing is a later one, and is corrected.
- Seen: there's no warning, and the start is still /srv/, then and after the next month's listing. The
  rules have `+ /**` and the command's source is `'/srv/'`, so they take the 900 GB file. The page says
  "7 of 7 files", 1.82 kB, and "Fits in 500 GB".
- It's the same if a right first listing is replaced by the wrong one, and then put back.

**3. A later listing with a file on a second drive parts every choice from its files.** Paste October
with `D:\Share\` before each path, and backslashes. Tick Casework, and mark it vital: 805 B. Paste it
again as a later listing, with `20 2026-11-02 E:\Scans\a.pdf`.

- Right: 805 B, with a.pdf as the one slip. Or else that line is reported. README.md says that files
  outside the start move it up, and that ticks stay with their files. It excepts a listing with relative
  paths or with no file in the old top, and this is neither.
- Seen: the dialog says "None of these files was listed before", though seven of the eight were. Then the
  backup has 0 B, eight files have slipped, and "Casework may have moved".
- If she had ticked All files and unticked Events, all eight are now ticked, with Events and drive E:,
  and "Nothing slipped". The rules still have `- /Events/**`, and don't need downloading again. So her
  backup leaves out Events, which the page shows as ticked.

**4. If the first screen has been open for some days, the estimate leaves out the busiest files.** Open
the page on 9 January 2027, and leave it until the 12th (I moved `Date.now` on). Paste this, and tick All
files:

    5000000000 2027-01-12 Casework/clients.db
    100 2027-01-08 Casework/notes.docx

- Right: "as of Jan 12", and 150 GB for 30 nights, as a tab that's opened on the 12th gives. README.md
  leaves out only a date that's more than a day in the future.
- Seen: "as of Jan 8", and 5 GB, with no warning. It's the same after a reload.

**5. A spaced line with two commas can be read as CSV.** It takes a size with one comma, and a name that
ends in a comma and a date, so it's rare.

    48,213 2026-10-01 Board/Minutes, 2026-09-01
    100 2026-10-01 Board/a.docx

- Right: two files in Board, 48.3 kB. Or else the first line is reported.
- Seen: nothing is reported. There's a 48 B file in a folder called `213 2026-10-01 Board`.

The first bug of the review above also happens with spaces between the columns.
`find . -type f -exec stat -c '%s %y %N' {} +` quotes every name. No line is reported, the tree has a
folder `'.`, and "Tick only today's files" writes `+ /'./Casework/a.mp4'`, which copies nothing.

### For the owner to decide

I saw each of these.

- **A later listing that's cut short gets no warning.** Take October in /srv/share/, with .mp4 excluded,
  Casework vital and its videos ticked by hand. Paste only its first two lines, the second cut after
  `Casework/a`. *Slipped* counts "5 deleted", but Vital folders says "Nothing left out". She's told to
  download the rules again, and those drop both videos.
- **Copying the rules doesn't count as downloading them.** Take them with Copy in *Rules*, and change a
  tick: nothing says that the backup's rules are out of date.
- **A refused number in *Space* gets only "This isn't valid."** That's so for 730 nights, or 62.5 GB.
  Nothing tells her that the most is 366, or that gigabytes have to be whole.
