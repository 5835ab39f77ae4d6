import test_tabs { BrowserTab, css, open_tab, role }
import ./page_helpers {
  backup, click_row, groups, move_on, office, open_groups, open_set_aside, open_with, set_aside,
  slipped_names, tick, tick_state, waiting, written_rules,
}
import ./stories/scattered
import ./stories/slipping
import ./stories/videos

with test_tabs

test "ticks are undone and redone, by button or by key" {
  tab = open_with(office)
  tick(tab, "Cases")
  tick(tab, "Money")
  tab.click("Undo")
  expect tick_state(tab, "Money") == "false" and tick_state(tab, "Cases") == "true"
  tab.press("ctrl+z")
  expect tick_state(tab, "Cases") == "false"
  tab.press("ctrl+shift+z")
  tab.click("Redo")
  expect tick_state(tab, "Money") == "true" and tab.is_disabled("Redo")
}

test "a tick that replaces choices out of sight offers to undo, but only until the next change" {
  tab = open_with(office)
  tick(tab, "Cases")
  tick(tab, "All files")
  expect tab.is_visible("That replaced 1 choice inside All files.")
  tab.click("Undo that")
  expect tick_state(tab, "Cases") == "true" and tick_state(tab, "Money") == "false"
  tick(tab, "All files")
  tick(tab, "Money")
  expect not tab.is_visible("Undo that")
}

test "unticking a folder says that it replaced an exception, and only then" {
  tab = open_with(office)
  tab.click(role(:tab, "Types"))
  tab.click("Exclude .mp4")
  click_row(tab, "Photos")
  tick(tab, "Photos")
  tick(tab, "Photos/fair.MP4")
  tick(tab, "Photos")
  expect tab.is_visible("That replaced 1 choice inside Photos.")
  tick(tab, "Photos/fair.MP4")
  tick(tab, "Photos")
  expect tick_state(tab, "Photos/fair.MP4") == "true" and not tab.is_visible("Undo that")
}

test "starting over asks first, and can be undone" {
  tab = open_with(office)
  tick(tab, "Cases")
  tab.click("Start over")
  tab.click("Cancel")
  expect tick_state(tab, "Cases") == "true"
  tab.click("Start over")
  tab.click("Forget them")
  expect tab.is_visible("Try an example")
  tab.click("Undo that")
  expect tick_state(tab, "Cases") == "true"
}

test "two tabs share one plan, and neither can undo the other's work" {
  first = open_with(office)
  second = open_tab("/")
  tick(first, "Cases")
  tick(second, "Money")
  expect tick_state(first, "Money") == "true" and tick_state(second, "Cases") == "true"
  expect first.is_disabled("Undo")
}

test "a plan that can't be read isn't passed off as an empty one" {
  tab = open_with(office)
  expect tab.count(css(".alert")) == 0
  tab.store_file("plans/current", `{"folders": 7}`.bytes)
  tab.reload()
  expect tab.has_text(css(".alert"), "can't be read")
}

test "the ticks outlast a listing that can't be read" {
  tab = open_with(office)
  tick(tab, "Cases")
  tab.store_file("listings/current", `{"entries": 7}`.bytes)
  tab.reload()
  tab.paste("Listing", office)
  tab.click("Show the folders")
  expect tick_state(tab, "Cases") == "true"
}

test "damage to one saved part loses no other, and starting over clears it" {
  damaged = each(
    "plans/current",
    "schedules/current",
    "listings/current",
    "listings/earlier",
    "backlogs/current",
    "marks/current",
  )
  tab = open_with(office)
  tick(tab, "Cases")
  tab.click(role(:tab, "Space"))
  tab.type("Nights to keep", "7")
  tab.press("enter")
  tab.store_file(damaged, "[".bytes)
  tab.reload()
  expect tab.has_text(css(".alert"), "can't be read")
  if damaged == "listings/current" {
    tab.paste("Listing", office)
    tab.click("Show the folders")
  }

  expect (tick_state(tab, "Cases") == "true") == (damaged != "plans/current")
  expect tab.is_visible("Space for 7 nights") == (damaged != "schedules/current")
  tab.click("Start over")
  tab.click("Forget them")
  expect tab.count(css(".alert")) == 0
}

const reminder = "The rules need downloading again"
const clients = "100 2026-11-01 Casework/Smith.docx\n7 2026-11-01 Photos/p.jpg"

// A test can't list a browser's files, so these have to be all that saved.stet stores.
const records: List<Text> = [
  "plans/current",
  "schedules/current",
  "listings/current",
  "listings/earlier",
  "backlogs/current",
  "marks/current",
  "downloads/rules",
]

fn everything_stored(tab: BrowserTab) -> Text {
  var stored = records.filter_map(key => tab.stored_file(key)?.text())
  for area in test_tabs.TabStorageArea.all {
    for key in tab.stored_keys(area) { stored.push("{key} {tab.stored(area, key) else ""}") }
  }

  stored.join("\n")
}

fn with_smith_ticked() -> BrowserTab {
  tab = open_with(clients)
  click_row(tab, "Casework")
  tick(tab, "Casework/Smith.docx")
  tab
}

fn start_over(tab: BrowserTab) {
  tab.click("Start over")
  tab.click("Forget them")
}

test "starting over forgets the names in the downloaded rules, but not what was downloaded" {
  tab = with_smith_ticked()
  _ = written_rules(tab)
  expect everything_stored(tab).contains("Casework/Smith")
  start_over(tab)
  stored = everything_stored(tab)
  expect not stored.contains("Smith") and not stored.contains("Casework")
  tab.click("Undo that")
  expect tick_state(tab, "Casework") == "true" and not tab.is_visible(reminder)
  tick(tab, "Photos")
  expect tab.is_visible(reminder)
}

// The rules for `with_smith_ticked`, as an older version of the page stored them.
const old_download = `"+ */\n+ /Casework/Smith.docx\n- *\n"`

type Trace = download | old_download | old_download_in_another_tab | damaged_records

test "however a name came to be stored, none is left after starting over" {
  tab = open_with(
    "1 2026-11-01 /Charity/Casework/Smith.docx\n1 2026-11-01 /Charity/Appeal/Jones.mp4"
  )
  tick(tab, "Appeal")
  click_row(tab, "Casework")
  tab.click("Vital folder")
  tick(tab, "Casework/Smith.docx")
  move_on(tab, "2 2026-12-01 /Charity/Casework/Smith.docx")
  match each(Trace.all) {
    :download => _ = written_rules(tab)
    :old_download => {
      tab.store_file("downloads/rules", old_download.bytes)
      tab.reload()
    }
    :old_download_in_another_tab => tab.store_file("downloads/rules", old_download.bytes)
    :damaged_records => {
      for key in records.filter(key => key != "listings/current") {
        tab.store_file(key, `["/Casework/Smith.docx`.bytes)
      }

      tab.reload()
    }
  }

  names = ["Charity", "Casework", "Smith", "Appeal", "Jones"]
  expect names.any(name => everything_stored(tab).contains(name))
  start_over(tab)
  stored = everything_stored(tab)
  expect names.filter(name => stored.contains(name)) == []
}

test "the reminder goes by the last download, old or new, through Start over and its Undo" {
  tab = with_smith_ticked()
  if each(true, false) {
    _ = written_rules(tab)
  } else {
    tab.store_file("downloads/rules", old_download.bytes)
  }

  tab.reload()
  expect not tab.is_visible(reminder)
  tick(tab, "Photos")
  start_over(tab)
  tab.click("Undo that")
  expect tab.is_visible(reminder)

  // Her backup still has the old rules, until the same ticks are made again.
  start_over(tab)
  tab.reload()
  tab.paste("Listing", clients)
  tab.click("Show the folders")
  expect tab.is_visible(reminder)
  click_row(tab, "Casework")
  tick(tab, "Casework/Smith.docx")
  expect not tab.is_visible(reminder)
}

const two_wait = "Since Oct 1, 2026, 2 files slipped, 30 B"

test "slips and marks are saved, copied, forgotten and undone with the ticks" {
  tab = slipping.with_two_marks(slipping.in_november())
  move_on(tab, slipping.december)
  tab.reload()
  tab.click(role(:tab, "Slipped"))
  expect waiting(tab) == two_wait and set_aside(tab) == "4 files, 98 B"
  tab.click("Save a copy")
  file = tab.downloads()[0]
  for key in ["backlogs/current", "marks/current"] {
    expect tab.stored_file(key)?.text().contains("Scratch") == true
  }

  start_over(tab)
  stored = everything_stored(tab)
  expect not stored.contains("Scratch") and not stored.contains("rota")
  tab.add_file(file.name, "application/json", file.body)
  tab.type("Open a saved copy…", file.name)
  expect waiting(tab) == two_wait and set_aside(tab) == "4 files, 98 B"
  open_set_aside(tab)
  tab.click("Take back the mark on .tmp")
  expect waiting(tab) == "Since Oct 1, 2026, 4 files slipped, 43 B"
  tab.click("Undo")
  expect waiting(tab) == two_wait
}

test "two tabs share their marks, and neither can undo the other's" {
  first = slipping.in_november()
  second = open_tab("/")
  second.click(role(:tab, "Slipped"))
  first.click("Always set aside Scratch")
  second.click("Set aside .tmp")
  expect waiting(first) == two_wait and waiting(second) == two_wait
  expect first.is_disabled("Undo")
}

test "older slips outlast a listing that can't be read" {
  damaged = each("listings/current", "listings/earlier")
  tab = slipping.with_two_marks(slipping.in_november())
  move_on(tab, slipping.december)
  tab.store_file(damaged, "[".bytes)
  tab.reload()
  if damaged == "listings/current" {
    tab.paste("Listing", slipping.december)
    tab.click("Show the folders")
  }

  tab.click(role(:tab, "Slipped"))
  expect waiting(tab) == two_wait and set_aside(tab) == "2 files, 41 B"
}

// As the page wrote them before it had a backlog.
const old_plan = `{"folders":{"/Finance/":true},"files":{},"excluded_types":[],"exceptions":[],"vital":["/Finance/"]}`
const old_earlier = `{"entries":[{"path":"/Finance/a","size":5,"modified":"2026-10-01"}],"root":"","as_of":"2026-10-01","skipped_lines":0}`

const old_current =
  old_earlier.replace("/Finance/", "/HR/").replace(`"as_of":"2026-10`, `"as_of":"2026-11`)

test "data from before the backlog opens with its slips waiting, and they go on waiting" {
  tab = open_tab("/")
  if each(true, false) {
    tab.store_file("plans/current", old_plan.bytes)
    tab.store_file("listings/earlier", old_earlier.bytes)
    tab.store_file("listings/current", old_current.bytes)
    tab.reload()
  } else {
    text = `{"plan":` + old_plan + `,"current":` + old_current + `,"earlier":` + old_earlier + "}"
    tab.add_file("old.json", "application/json", text.bytes)
    tab.type("Open a saved copy…", "old.json")
  }

  expect waiting(tab) == "Since Oct 1, 2026, 1 file slipped, 5 B" and tab.count(css(".alert")) == 0
  move_on(tab, "5 2026-10-01 HR/a\n6 2026-12-01 Finance/b")
  open_groups(tab)
  expect waiting(tab) == "Since Oct 1, 2026, 1 file slipped, 5 B" and tab.is_visible("was vital")
}

test "a kept type ends with its exclusion, and is undone, saved, copied and forgotten with the ticks" {
  tab = videos.kept_in_casework()
  for _ in 0..2 { tab.click("Exclude .mp4") }
  expect backup(tab) == "150 B in 2" and tab.count(css(".keeper")) == 0
  for _ in 0..2 { tab.click("Undo") }
  expect backup(tab) == "850 B in 4"
  tab.reload()
  expect backup(tab) == "850 B in 4"
  tab.click("Save a copy")
  file = tab.downloads()[0]
  expect tab.stored_file("plans/current")?.text().contains("Casework") == true
  start_over(tab)
  expect not everything_stored(tab).contains("Casework")
  tab.add_file(file.name, "application/json", file.body)
  tab.type("Open a saved copy…", file.name)
  expect backup(tab) == "850 B in 4"
}

test "two tabs share the types that are kept" {
  first = videos.excluded_in(videos.october)
  second = open_tab("/")
  click_row(second, "Events")
  first.click("Keep .mp4 here")
  second.click("Keep .mp4 here")
  expect backup(first) == "1.75 kB in 5" and backup(second) == "1.75 kB in 5"
  first.click("Exclude .mp4")
  expect not second.is_visible("Keep .mp4 here") and first.count(css(".keeper")) == 0
}

// As the last version without kept types wrote them.
const plan_before_keeps = `{"folders":{"/":true},"files":{"/C/b.txt":false},"excluded_types":["mp4"],"exceptions":["/C/a.mp4"],"vital":[]}`
const backlog_before_keeps = `{"root":"","notes":{},"plan":` + plan_before_keeps + "}"
const listing_before_keeps = `{"entries":[{"path":"/C/a.mp4","size":1,"modified":"2026-10-01"},{"path":"/C/b.txt","size":2,"modified":"2026-10-01"},{"path":"/C/c.mp4","size":4,"modified":"2026-11-02"},{"path":"/C/d.txt","size":8,"modified":"2026-11-02"}],"root":"","as_of":"2026-11-02","skipped_lines":0}`

test "data from before types could be kept opens with the same ticks and rules" {
  tab = open_tab("/")
  parts = [
    ("plans/current", "plan", plan_before_keeps),
    ("backlogs/current", "backlog", backlog_before_keeps),
    ("listings/current", "current", listing_before_keeps),
  ]

  if each(true, false) {
    for (key, _, text) in parts { tab.store_file(key, text.bytes) }
    tab.reload()
  } else {
    fields = parts.map(((_, name, text)) => "\"{name}\":{text}").join(",")
    tab.add_file("old.json", "application/json", "\{{fields}}".bytes)
    tab.type("Open a saved copy…", "old.json")
  }

  expect backup(tab) == "9 B in 2" and tab.count(css(".alert")) == 0
  expect written_rules(tab) == ["+ */", "+ /C/a.mp4", "- *.[mM][pP]4", "- /C/b.txt", "+ /**", "- *"]
}

const misread_listing = `{"entries":[{"path":"/\"C/a.mp4\"","size":1,"modified":"2026-10-01"},{"path":"/D:/Ren\ufffde.mp4","size":2,"modified":"2026-10-01"},{"path":"/E:/a.pdf","size":4,"modified":"2026-10-01"}],"root":"","as_of":"2026-10-01","skipped_lines":0}`

test "data with paths that would now be reported opens as it did" {
  tab = open_tab("/")
  tab.store_file("listings/current", misread_listing.bytes)
  tab.store_file("plans/current", plan_before_keeps.bytes)
  tab.reload()
  expect tab.texts(css(".tree .name")) == ["All files", `"C`, "D:", "E:"]
  expect backup(tab) == "5 B in 2"
}

// Has marks on a folder, an older slip and a fresh one, slips with every note, and a kept type.
fn with_every_part_in_use() -> BrowserTab {
  tab = scattered.in_november()
  tab.click("Always set aside Scratch")
  tab.click("Set aside Archive")
  move_on(tab, "{scattered.november}\n256 2026-12-01 Post/e.doc")
  tab.click("Set aside Post")
  tab.click(role(:tab, "Types"))
  tab.click("Exclude .doc")
  click_row(tab, "Board")
  tab.click("Keep .doc here")
  tab
}

const november_entries = [
  `{"path":"/Finance/k","size":1,"modified":"2026-10-01"}`,
  `{"path":"/Scratch/z.doc","size":2,"modified":"2026-10-01"}`,
  `{"path":"/Board/k","size":4,"modified":"2026-10-01"}`,
  `{"path":"/Scratch/m.doc","size":8,"modified":"2026-10-01"}`,
  `{"path":"/Inbox/n.doc","size":16,"modified":"2026-10-01"}`,
  `{"path":"/Scratch/b.doc","size":32,"modified":"2026-10-01"}`,
  `{"path":"/Scratch/a.doc","size":64,"modified":"2026-11-02"}`,
  `{"path":"/Archive/c.doc","size":128,"modified":"2026-11-02"}`,
].join(",")

// The copy that the page saved of that in January 2027. Its names are those in people's files.
const full_copy = [
  `{"plan":{"folders":{"/Finance/":true,"/Board/":true},"files":{},"excluded_types":["doc"],`,
  `"exceptions":[],"vital":["/Finance/"],"keeps":[{"folder":"/Board/","file_type":"doc"}]},`,
  `"schedule":{"nights":30,"method":"changes"},"current":{"entries":[`,
  november_entries,
  `,{"path":"/Post/e.doc","size":256,"modified":"2026-12-01"}],`,
  `"root":"","as_of":"2026-12-01","skipped_lines":0},"earlier":{"entries":[`,
  november_entries,
  `],"root":"","as_of":"2026-11-02","skipped_lines":0},"backlog":{"root":"","notes":{`,
  `"/Scratch/z.doc":{"since":"2026-10-01","origin":"/Finance/z.doc","was_vital":true,"left_backup":true,"may_be_astray":true},`,
  `"/Scratch/m.doc":{"since":"2026-10-01","origin":"/Board/m.doc","was_vital":false,"left_backup":true,"may_be_astray":true},`,
  `"/Inbox/n.doc":{"since":"2026-10-01","origin":"/Board/n.doc","was_vital":false,"left_backup":true,"may_be_astray":true},`,
  `"/Scratch/b.doc":{"since":"2026-10-01","origin":"/Old/b.doc","was_vital":false,"left_backup":false,"may_be_astray":false},`,
  `"/Scratch/a.doc":{"since":"2026-10-01","was_vital":false,"left_backup":false,"may_be_astray":false},`,
  `"/Archive/c.doc":{"since":"2026-10-01","was_vital":false,"left_backup":false,"may_be_astray":false}},`,
  `"plan":{"folders":{"/Finance/":true,"/Board/":true},"files":{},"excluded_types":[],`,
  `"exceptions":[],"vital":["/Finance/"],"keeps":[]}},`,
  `"marks":{"folders":["/Scratch/"],"file_types":[],"kept":["/Archive/c.doc"],"fresh":["/Post/e.doc"]}}`,
].join("")

fn expect_every_part(tab: BrowserTab) {
  tab.click(role(:tab, "Slipped"))
  expect groups(tab) == [".doc: 3 files, 26 B"] and set_aside(tab) == "4 files, 480 B"
  expect slipped_names(tab) == ["z.doc", "n.doc", "m.doc"]
  open_set_aside(tab)
  expect tab.texts(css(".set-aside .offers")) == ["Take back 2 marks"]
  expect written_rules(tab) == [
    "+ */",
    "+ /Board/**.[dD][oO][cC]",
    "- *.[dD][oO][cC]",
    "+ /Board/**",
    "+ /Finance/**",
    "- *",
  ]
}

test "a copy is written with the names that it has always had" {
  tab = with_every_part_in_use()
  tab.click("Save a copy")
  expect tab.downloads()[0].text() == full_copy
  expect_every_part(tab)
}

test "a copy that was saved with those names opens with every part" {
  tab = open_tab("/")
  tab.add_file("old.json", "application/json", full_copy.bytes)
  tab.type("Open a saved copy…", "old.json")
  expect_every_part(tab)
}
