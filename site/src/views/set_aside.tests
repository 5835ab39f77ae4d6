import test_tabs { BrowserTab, becomes_true, css, role }
import ../page_helpers {
  click_row, figure, groups, in_share, move_on, open_groups, open_set_aside, open_with, paste_later,
  replace_listing, set_aside, tick, waiting, written_rules,
}
import ../stories/slipping
import ../stories/videos

with test_tabs

const hr_alone = "Since Oct 1, 2026, 2 files slipped, 30 B"

test "Always covers later slips and changes no rule, and taking it back brings back every month's" {
  tab = slipping.in_november()
  rules = written_rules(tab)
  figures = ["rules", "space", "vital"].map(it => figure(tab, it))
  tab.click(role(:tab, "Slipped"))
  for name in ["Scratch", ".tmp"] { tab.click("Always set aside {name}") }
  expect not tab.is_visible("The rules need downloading again")
  expect written_rules(tab) == rules
  expect ["rules", "space", "vital"].map(it => figure(tab, it)) == figures

  move_on(tab, slipping.december)
  expect waiting(tab) == hr_alone and set_aside(tab) == "4 files, 98 B"
  expect not tab.is_visible("Take back the mark on Scratch")
  tab.click("Tick the folder HR")
  expect tab.is_visible("No slip is waiting, and 4 are set aside")
  expect waiting(tab) == "" and tab.count(css(".of-future")) == 1
  open_set_aside(tab)
  expect tab.texts(css(".always .scope")) == ["Scratch", ".tmp"]
  tab.click("Take back the mark on Scratch")
  expect waiting(tab) == "Since Oct 1, 2026, 2 files slipped, 85 B"
  expect groups(tab) == ["Scratch: 2 files, 85 B"]
}

test "Set aside marks one slip, and not a fresh one at its path" {
  tab = slipping.in_november()
  open_groups(tab)
  tab.click("Set aside Scratch/t.txt")
  move_on(tab, slipping.december)
  expect waiting(tab) == "Since Oct 1, 2026, 5 files slipped, 93 B"
  expect groups(tab)[1] == "Scratch: 1 file, 50 B" and set_aside(tab) == "1 file, 35 B"
  move_on(tab, slipping.december.replace("35 2026-11-02 Scratch/t.txt\n", ""))
  move_on(tab, slipping.december)
  expect groups(tab)[1] == "Scratch: 2 files, 85 B" and set_aside(tab) == ""
  open_groups(tab)
  expect tab.texts(css("tr:has([aria-label='Show Scratch/t.txt']) .since"))
    == ["slipped since Dec 1, 2026"]
}

test "a group's slips are marked together, and are taken back together or singly" {
  tab = slipping.in_november()
  tab.click("Set aside HR")
  move_on(tab, "{slipping.november}\n3 2026-12-01 HR/later")
  expect groups(tab)[0] == "HR: 1 file, 3 B" and set_aside(tab) == "2 files, 30 B"
  open_set_aside(tab)
  tab.click(css(".set-aside .opener"))
  tab.click("Take back the mark on HR/pay.xlsx")
  expect groups(tab)[0] == "HR: 2 files, 13 B"
  tab.click("Take back the files' own marks under HR")
  expect groups(tab)[0] == "HR: 3 files, 33 B" and set_aside(tab) == ""
}

test "a slip beneath a vital folder waits whatever its marks, and says why" {
  tab = slipping.in_november()
  move_on(tab, "{slipping.december}\n8 2026-12-01 Finance/w.tmp")
  tab.click("Set aside .tmp")
  _ = slipping.with_two_marks(tab)
  expect groups(tab) == [".tmp: 1 file, 8 B", "HR: 2 files, 30 B"]
  expect figure(tab, "vital")[0] == "1 file left out"
  open_groups(tab)
  expect tab.texts(css(".standing")) == ["Waits whatever its marks, since Finance is vital"]
  click_row(tab, "Scratch")
  tab.click("Vital folder")
  expect groups(tab) == ["Scratch: 2 files, 85 B", ".tmp: 1 file, 8 B", "HR: 2 files, 30 B"]
  expect figure(tab, "vital")[0] == "4 files left out"
  tab.click("Vital folder")
  expect waiting(tab) == "Since Oct 1, 2026, 3 files slipped, 38 B"

  // Its mark does nothing for now, but is there to be seen with the others.
  open_set_aside(tab)
  expect tab.texts(css(".set-aside .file")) == ["w.tmp"]
}

test "Set aside isn't offered where every slip would go on waiting" {
  tab = videos.excluded_in(videos.october)
  tab.click("Vital folder")
  move_on(tab, videos.november)
  open_groups(tab)
  offered = ["Casework/Jones/d.mp4", "Casework/y.tmp", "Events/e.mp4", ".tmp", ".mp4"]
  expect offered.filter(it => tab.is_visible("Set aside {it}")) == ["Events/e.mp4", ".mp4"]
  expect tab.is_visible("Always set aside .tmp")
  tab.click("Set aside .mp4")
  expect waiting(tab) == "Since Oct 1, 2026, 2 files slipped, 26 B"
  expect set_aside(tab) == "1 file, 30 B" and not tab.is_visible("Set aside .mp4")
}

test "Always doesn't cover a slip that left a vital folder, however far it goes" {
  tab = slipping.with_two_marks(slipping.in_november())
  for folder in ["Scratch", "Scratch/Old"] {
    move_on(tab, slipping.december.replace("Finance/a.xlsx", "{folder}/a.xlsx"))
    expect groups(tab) == ["Scratch: 1 file, 100 B", "HR: 2 files, 30 B"]
    open_groups(tab)
    expect tab.texts(css(".history .badge")) == ["was vital", "new", "new"]
    expect tab.texts(css(".standing"))
      == ["“Always” doesn't cover it, since it may have been moved by mistake"]
  }

  tab.click("Set aside Scratch/Old/a.xlsx")
  expect waiting(tab) == hr_alone and set_aside(tab) == "5 files, 198 B"
}

test "All files can be ticked or set aside, but not always" {
  tab = slipping.in_november()
  move_on(tab, "{slipping.november}\n9 2026-11-02 top.txt")
  expect tab.is_visible("Tick the folder All files") and tab.is_visible("Set aside All files")
  expect tab.is_visible("Always set aside HR") and not tab.is_visible("Always set aside All files")
}

test "allowing a type again ends its mark" {
  tab = slipping.with_two_marks(slipping.in_november())
  tab.click(role(:tab, "Types"))
  for _ in 0..2 { tab.click("Exclude .tmp") }
  expect waiting(tab) == "Since Oct 1, 2026, 3 files slipped, 36 B"
}

test "search finds a slip that's set aside" {
  tab = slipping.with_two_marks(slipping.in_november())
  tab.type("Search every slip", "t.txt")
  expect becomes_true(
    2s,
    () => tab.texts(css(".omitted-files :is(.file, .standing)")) == ["t.txt", "Always set aside"],
  )
}

test "slips and marks stay with their files when the start moves, and through corrections" {
  tab = slipping.planned_in(in_share(slipping.october))
  move_on(tab, in_share(slipping.november))
  _ = slipping.with_two_marks(tab)
  move_on(tab, "{in_share(slipping.december)}\n5 2026-12-01 /srv/note.txt")
  expect groups(tab) == ["All files: 1 file, 5 B", "share/HR: 2 files, 30 B"]
  expect set_aside(tab) == "4 files, 98 B"
  replace_listing(tab, "Dec 1, 2026", in_share(slipping.october))
  expect waiting(tab) == "" and set_aside(tab) == "0 files, 0 B"
  replace_listing(tab, "Oct 1, 2026", in_share(slipping.december))
  expect waiting(tab) == hr_alone and set_aside(tab) == "4 files, 98 B"
}

test "a group of many pages is set aside whole, and leaves the few that matter" {
  photos = List.filled_by(2000, n => "1000 2026-11-02 Photos/Day {n % 7}/{n}.jpg").join("\n")
  tab = slipping.planned_in(slipping.october)
  move_on(tab, "{slipping.november}\n{photos}")
  tab.click(css(".opener > strong", text: "Photos"))
  expect tab.count(css(".omitted-files .file")) == 25
  tab.click("Set aside Photos")
  move_on(tab, "{slipping.december}\n{photos}")
  expect waiting(tab) == "Since Oct 1, 2026, 6 files slipped, 128 B"
  expect set_aside(tab) == "2,000 files, 2 MB"
}

const downloaded = "100 2026-10-01 Downloads/ledger.xlsx"
const filed = "100 2026-10-01 Finance/ledger.xlsx"
const others = "1 2026-10-01 Finance/k\n300 2026-10-01 Scratch/s.txt"
const dragged = "{others}\n3 2026-11-02 Scratch/t.txt\n100 2026-10-01 Scratch/ledger.xlsx"

// Finance is ticked and vital, and Scratch is always set aside.
fn with_ledgers(ledgers: Str) -> BrowserTab {
  tab = open_with("{ledgers}\n{others}")
  tick(tab, "Finance")
  tab.click("Vital folder")
  move_on(tab, "{ledgers}\n{others}\n3 2026-11-02 Scratch/t.txt")
  tab.click("Always set aside Scratch")
  tab
}

fn expect_the_ledger_to_wait(tab: BrowserTab) {
  tab.click(role(:tab, "Slipped"))
  expect groups(tab) == ["Scratch: 1 file, 100 B"] and set_aside(tab) == "1 file, 3 B"
  open_groups(tab)
  expect tab.texts(css(".history > *"))
    == ["was vital", "moved from Finance, and out of the backup"]
}

test "Always doesn't cover a file that left a vital folder as its copy was deleted" {
  tab = with_ledgers(each("{downloaded}\n{filed}", "{filed}\n{downloaded}"))
  move_on(tab, dragged)
  expect_the_ledger_to_wait(tab)
}

test "Always covers a copy of a vital file that has stayed as it was" {
  tab = with_ledgers("{downloaded}\n{filed}")
  move_on(tab, "{filed}\n{dragged}")
  expect tab.is_visible("No slip is waiting, and 2 are set aside")
}

test "Always doesn't cover a file that left a vital folder, though another has its old path" {
  last = "{dragged}\n0 2026-12-01 Finance/ledger.xlsx"
  tab = with_ledgers(filed)
  move_on(tab, last)
  expect_the_ledger_to_wait(tab)
  tab.reload()
  expect_the_ledger_to_wait(tab)

  // The very same listing is refused, so it's also pasted with one more file.
  paste_later(tab, last)
  expect tab.is_disabled("See what slipped")
  tab.press("escape")
  expect_the_ledger_to_wait(tab)
  move_on(tab, "{last}\n2 2026-12-02 Finance/new")
  expect_the_ledger_to_wait(tab)
}
