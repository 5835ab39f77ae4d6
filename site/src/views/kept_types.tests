import test_tabs { BrowserTab, css, role }
import ../page_helpers {
  backup, click_row, figure, groups, in_share, move_on, open_groups, replace_listing, tick,
  tick_state, waiting, written_rules,
}
import ../stories/videos

with test_tabs

fn said(tab: BrowserTab) -> List<Text> { tab.texts(css(".keeping")) }
fn offered(tab: BrowserTab) -> List<Text> { tab.texts(css(".keep-switches label")) }

test "keeping a type backs up its files beneath that folder, and no others" {
  tab = videos.excluded_in(videos.october)
  _ = written_rules(tab)
  expect backup(tab) == "150 B in 2" and said(tab) == []
  expect offered(tab) == ["Keep .mp4 here", "Keep .tmp here"]
  tab.click("Keep .mp4 here")
  expect backup(tab) == "850 B in 4"
    and said(tab) == ["It keeps .mp4, and treats those like its other files."]
  expect tab.is_visible("The rules need downloading again")
  expect written_rules(tab)
    == ["+ */", "+ /Casework/**.[mM][pP]4", "- *.[mM][pP]4", "- *.[tT][mM][pP]", "+ /**", "- *"]

  for name in ["Casework old", "Events", "Smith"] { click_row(tab, name) }
  expect said(tab) == ["Casework keeps .mp4 already."] and not tab.is_checked("Keep .mp4 here")
  expect tick_state(tab, each("Casework/a.mp4", "Casework/Smith/b.MP4")) == "true"
  for place in ["Casework/x.tmp", "Casework old/c.mp4", "Events/gala.mp4"] {
    expect tick_state(tab, place) == "false"
  }

  click_row(tab, "b.MP4")
  expect tab.texts(css(".why"))
    == ["Backed up, since All files is ticked and .mp4 files are kept here. Rule 2"]
  tab.click(role(:tab, "Space"))
  tab.type("Each night saves", "A full copy")
  expect tab.is_visible("Space for 30 nights") and figure(tab, "space")[0] == "25.5 kB"
}

test "a later file of a kept type joins the backup, and those elsewhere slip" {
  tab = videos.kept_in_casework()
  move_on(tab, videos.november)
  click_row(tab, "Jones")
  expect tick_state(tab, "Casework/Jones/d.mp4") == "true"
  expect waiting(tab) == "Since Oct 1, 2026, 2 files slipped, 36 B"
  expect groups(tab) == [".mp4: 1 file, 30 B", ".tmp: 1 file, 6 B"]
  open_groups(tab)
  expect tab.texts(css(".omitted-files .file")) == ["e.mp4", "y.tmp"]
}

test "a kept type's slip in an unticked folder is that folder's, with the rule that leaves it out" {
  tab = videos.kept_in_casework()
  tick(tab, "Casework/Smith")
  move_on(tab, "{videos.october}\n8 2026-11-02 Casework/Smith/f.mp4")
  expect groups(tab) == ["Casework/Smith: 1 file, 8 B"]
  open_groups(tab)
  expect tab.texts(css(".why-out > *")) == ["Rule 2", "Smith is unticked"]
  expect written_rules(tab)[1] == "- /Casework/Smith/**.[mM][pP]4"
}

test "an exception stays one while its type is kept, and after" {
  tab = videos.excluded_in(videos.october)
  tick(tab, "Casework/a.mp4")
  rules = written_rules(tab)
  for name in ["Smith", "Casework"] { click_row(tab, name) }
  tab.click("Keep .mp4 here")
  click_row(tab, "Casework")
  expect backup(tab) == "850 B in 4" and tab.is_visible("exception")
  tab.click("Keep .mp4 here")
  expect tick_state(tab, "Casework/a.mp4") == "true"
  expect tick_state(tab, "Casework/Smith/b.MP4") == "false"
  expect backup(tab) == "550 B in 3" and written_rules(tab) == rules
}

test "a folder with no such file can keep a type, and All files can't" {
  tab = videos.excluded_in(videos.october)
  click_row(tab, "Events")
  tab.click("Keep .tmp here")
  move_on(tab, "{videos.october}\n4 2026-11-02 Events/z.tmp")
  expect backup(tab) == "154 B in 3"
  click_row(tab, "All files")
  expect offered(tab) == [] and said(tab) == []
}

test "All files can stop keeping a type that a correction left there" {
  tab = videos.excluded_in(in_share(videos.october))
  move_on(tab, "{in_share(videos.november)}\n9 2026-11-02 /srv/note.mp4")
  click_row(tab, "share")
  tab.click("Keep .mp4 here")
  replace_listing(tab, "Nov 2, 2026", in_share(videos.november))
  click_row(tab, "All files")
  expect backup(tab) == "1.87 kB in 8" and offered(tab) == ["Keep .mp4 here"]
  tab.click("Keep .mp4 here")
  expect backup(tab) == "150 B in 2" and offered(tab) == []
}
