# Reviews

## 2027-01-09, of 98e8340

I drove the released page in Chromium. There's no rsync, Excel or Windows here. I tried:

- Listings from find, stat, ls and du, and ones written by hand as PowerShell and spreadsheets write
  them, with odd names, dates from year 0 to 9999, and a petabyte.
- 1,470 random steps of ticks, types, keeping, vital marks, later listings and reloads, with names such
  as `[x]`, `**`, `b\c` and `é😀`. After each, the ticks, the downloaded rules (read by a matcher of my
  own), the vital count and the number of slips all agreed with a plain model.
- Undo by key, two tabs, corrections, a copy that's cut short, and a browser that runs out of room.
- 150,000 files, each ticked by name, and then a later listing. A change to the plan took 2 to 4 s, and
  a reload or opening the 56 MB copy took 11 s. Nothing was lost.

### Bugs, worst first

**1. A file in quotes between tabs is shown as backed up, but the rules leave it out.** Paste this,
with a tab for each →. It's how Excel saves a name with a comma as tab-delimited text, and the page
asks for "three columns from a spreadsheet".

    Casework/notes.docx→100→2026-10-01
    "Casework/Smith, J.mp4"→400→2026-10-01
    Events/gala.mp4→900→2026-10-01

Tick All files, exclude .mp4, and mark Casework vital.

- Right: the file is Casework/Smith, J.mp4, so one vital file is left out. Or else the line is reported.
  SPEC.md says that the rules select exactly what's shown as ticked, and that this raises a warning.
- Seen: no line is reported. There's a second folder, `"Casework`, with a ticked file of type `.mp4"`.
  The backup has 500 B, and Vital folders says "Nothing left out". The rules have `- *.[mM][pP]4`, which
  drops the real file. With `C:\Share\` before each path, that one line also loses the shared folder:
  the tree begins with `"C:` and `C:`.

**2. "Always set aside" can hide a file that was dragged out of a vital folder.** Paste this, tick
Finance, and mark it vital.

    100 2026-10-01 Downloads/ledger.xlsx
    100 2026-10-01 Finance/ledger.xlsx
    1 2026-10-01 Finance/k
    300 2026-10-01 Scratch/s.txt

Paste it again with `3 2026-11-02 Scratch/t.txt`, and press "Always set aside" on Scratch. She then clears
out Downloads, and someone drags the ledger to Scratch. So paste that listing without its first two
lines, and with `100 2026-10-01 Scratch/ledger.xlsx`.

- Right: the ledger waits. README.md says that "Always" never covers a slip that moved out of the backup
  or a vital folder, and excepts only one that was edited too. The only copy is now outside the backup.
- Seen: "No slip is waiting, and 2 are set aside", and Vital folders says "Nothing left out". With the
  first two lines swapped, the same files give a waiting slip that "was vital".
- It's hidden too with no copy in Downloads, if a program has made an empty file in its place:
  `0 2026-12-01 Finance/ledger.xlsx`. The unedited ledger in Scratch is then counted as new.

**3. A later listing that can't be saved can spoil the plan that was saved already.** Take October from
TICKET.md, with /srv/share/ before each path. Tick All files, exclude .mp4 and .tmp, keep .mp4 in
Casework, and mark it vital. After a reload the backup has 850 B. Leave the browser 20 kB of room (I used
DevTools' `Storage.overrideQuotaForOrigin`, and waited 35 s). Paste November with
`9 2026-11-02 /srv/note.mp4` and 20,000 more files in /srv/share/Events. The page says "Your changes
couldn't be saved on this device". Reload, and agree to leave.

- Right: October opens as it was, with 850 B. She was told only that the change would be lost.
- Seen: October opens with nothing ticked, and "Casework may have moved", but no notice of damage. The
  rules have `+ /share/**` and start from /srv/share/, so they copy nothing. Pasting November again, with
  room, gives `+ /share/share/**`, and still 0 B.

**4. A time zone becomes part of a folder's name, and a name like a time loses its start.** Paste:

    100 2026-10-01 09:30:00 +01:00 Casework/a.docx
    200 2026-12-01 09:30:00 +00:00 Casework/b.docx
    300 2026-12-01 09:30 UTC Casework/c.docx

- Right: one folder, Casework, as with `+0100`. Or else the lines are reported, as for AM and PM.
- Seen: nothing is reported, and there are three folders: `+00:00 Casework`, `+01:00 Casework` and
  `UTC Casework`. Ticking the last writes `+ /UTC Casework/**`, which copies no real file. Each line from
  `find . -type f -printf '%s %TF %TH:%TM %TZ %P\n'` is read like that one.
- The other way round, `100 2026-10-01 10:30 service/rota.docx` is read as service/rota.docx, even where
  the other lines have no time. Ticking it writes `+ /service/**`, which misses "10:30 service".

**5. A number before the size is joined on to it.** This is a line as
`find . -type f -exec ls -go --time-style=long-iso {} +` prints one, with its count of links:

    -rw-r--r-- 1 5000000000 2026-10-01 10:37 ./Events/gala.mp4

- Right: 5 GB, or the line is reported, as one from plain `ls -l` is.
- Seen: 15 GB, with nothing reported. Likewise `1 48213` is 148 kB. The estimate uses those sizes.

### For the owner to decide

I saw each of these. README.md names the first four, but they could still hurt.

- **A file that's moved and edited** looks new. Drag Finance/ledger.xlsx to a folder that's always set
  aside, and save it there: no slip waits, and Vital folders says "Nothing left out".
- **One month's "Permission denied" on a folder ends its files' own ticks.** An exception for
  Casework/a.mp4 leaves the rules, and doesn't return with the folder in the next listing. The file then
  waits as a slip, with nothing to say that she had ticked it.
- **Correcting a listing that has relative paths can misplace a choice.** After October in /srv/share/,
  paste one made in /srv with paths like share/Casework/a.mp4, keep .mp4 in share/Casework, and correct
  it. The videos are out again, and the rules keep .mp4 in a folder that doesn't exist.
- **Ticking an excluded file and then unticking it leaves a hidden choice.** The rules are just as they
  were, but "Keep .mp4 here" then leaves that file out, as unticked by name. She'd meet this by clearing
  her hand-made ticks before she keeps the type.
- **A listing that has lines for folders,** as from `du -ab --time`, shows an empty folder as a file.
  Ticking it writes `+ /Inbox`, which takes nothing that's put there, under "No blind spots". With absolute
  paths, the line for /srv/share itself makes the rules start from /srv/, so All files then covers
  folders that were never listed.
- **A saved copy doesn't remember the last download.** Open it in a cleared browser and change a tick:
  nothing says that the rules need downloading again.
