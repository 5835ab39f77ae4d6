import test_tabs { BrowserTab, css, role }
import ../page_helpers {
  backup, click_row, figure, in_share, move_on, office, open_with, replace_listing, tick,
  tick_state, waiting, written_rules,
}
import ../stories/videos

with test_tabs

fn row(tab: BrowserTab, number: Int) -> List<Text> {
  tab.texts(css("tbody tr:nth-of-type({number}) td"))[..4].list()
}

test "excluding a type unticks it in either case, and one file can be an exception" {
  tab = open_with(office)
  tick(tab, "All files")
  click_row(tab, "Cases")
  tab.click("Vital folder")
  tab.click(role(:tab, "Types"))
  expect row(tab, 1) == [".mp4", "2", "4.2 GB", "4.2 GB"]
  expect tab.texts(css(".type")) == [".mp4", ".db", ".xlsx", ".jpg", ".docx"]

  tab.click("Exclude .mp4")
  expect figure(tab, "rules") == ["1.68 GB", "4 of 6 files, leaving out 4.2 GB"]
  expect figure(tab, "vital")[0] == "1 file left out" and tab.is_visible("1 vital")

  click_row(tab, "Photos")
  expect tick_state(tab, "Photos/fair.MP4") == "false"
  tick(tab, "Photos/fair.MP4")
  expect row(tab, 1)[1..] == ["2", "4.2 GB", "4 GB"] and tab.is_visible("exception")
  expect written_rules(tab) == ["+ */", "+ /Photos/fair.MP4", "- *.[mM][pP]4", "+ /**", "- *"]
}

test "a type that no file has yet can be excluded, and allowed again" {
  tab = open_with(office)
  tab.click(role(:tab, "Types"))
  tab.type("Another type", "tar.gz")
  tab.press("enter")
  expect tab.is_visible("Give one ending, from a name's last dot: .gz for site.tar.gz.")
  tab.type("Another type", "*.BAK")
  tab.press("enter")
  expect tab.is_checked("Exclude .bak") and tab.value("Another type") == ""
  tab.click("Exclude .bak")
  expect written_rules(tab) == ["+ */", "- *"]
}

fn keepers(tab: BrowserTab) -> List<Text> {
  tab.click(role(:tab, "Types"))
  tab.texts(css(".keeper small"))
}

test "a kept type is still excluded, and says where it's kept" {
  tab = videos.kept_in_casework()
  expect keepers(tab) == ["kept in Casework"] and tab.is_checked("Exclude .mp4")
  expect row(tab, 1)[0].contains("kept in Casework")
    and row(tab, 1)[1..] == ["4", "1.67 kB", "700 B"]
  tab.click(role(:tab, "Next month"))
  expect tab.texts(css(".types .badge")) == [".mp4, except in Casework", ".tmp"]
}

test "keeping a type settles its slips, and stopping it here brings them back" {
  tab = videos.excluded_in(videos.october)
  move_on(tab, videos.november)
  expect waiting(tab) == "Since Oct 1, 2026, 3 files slipped, 56 B"
  tab.click("Keep .mp4 here")
  expect waiting(tab) == "Since Oct 1, 2026, 2 files slipped, 36 B"
  tab.click(role(:tab, "Types"))
  tab.click("Stop keeping .mp4 in Casework")
  expect waiting(tab) == "Since Oct 1, 2026, 3 files slipped, 56 B"
  expect keepers(tab) == [] and not tab.is_checked("Keep .mp4 here")
}

test "a folder can keep several types, and several folders one" {
  tab = videos.excluded_in(videos.october)
  tab.click("Vital folder")
  expect figure(tab, "vital")[0] == "3 files left out"
  tab.click("Keep .mp4 here")
  expect figure(tab, "vital")[0] == "1 file left out"
  tab.click("Keep .tmp here")
  expect figure(tab, "vital")[0] == "Nothing left out" and backup(tab) == "855 B in 5"
  expect tab.is_visible("It keeps .mp4 and .tmp, and treats those like its other files.")
  click_row(tab, "Events")
  tab.click("Keep .mp4 here")
  expect backup(tab) == "1.75 kB in 6"
  expect keepers(tab) == ["kept in Casework", "kept in Events", "kept in Casework"]
  tab.click("Stop keeping .mp4 in Casework")
  expect keepers(tab) == ["kept in Events", "kept in Casework"] and backup(tab) == "1.05 kB in 4"
}

test "a folder that keeps a type is named when neither is listed any more" {
  tab = videos.kept_in_casework()
  move_on(tab, "50 2026-11-02 Events/plan.docx")
  expect keepers(tab) == ["kept in Casework empty or gone"]
  tab.click("Stop keeping .mp4 in Casework")
  expect keepers(tab) == [] and tab.is_checked("Exclude .mp4")
}

test "a kept type stays with its folder when the start moves up, and back" {
  tab = videos.excluded_in(in_share(videos.october))
  tab.click("Keep .mp4 here")
  move_on(tab, "{in_share(videos.november)}\n9 2026-11-02 /srv/note.mp4")
  expect keepers(tab) == ["kept in share/Casework"] and backup(tab) == "870 B in 5"
  replace_listing(tab, "Nov 2, 2026", in_share(videos.november))
  expect keepers(tab) == ["kept in Casework"] and backup(tab) == "870 B in 5"
}
