import test_tabs { BrowserTab, css, open_tab, role }
import ../page_helpers {
  backup, click_row, figure, in_share, move_on, office, open_with, paste_later, paste_replacement,
  replace_listing, tick, tick_state, written_rules,
}
import ../stories/videos

with test_tabs

test "the rules that are downloaded are those of the ticks" {
  tab = open_with(office)
  expect written_rules(tab) == ["+ */", "- *"]
  tick(tab, "Cases")
  click_row(tab, "Cases")
  tick(tab, "Cases/2026")
  click_row(tab, "Money")
  tab.click("Tick only today's files")
  expect written_rules(tab)
    == ["+ */", "+ /Money/ledger.xlsx", "- /Cases/2026/**", "+ /Cases/**", "- *"]
  expect tab.is_visible("5 rules, in order") and tab.has_text(css(".rules"), "- /Cases/2026/**")
}

test "a row names the line that decides it" {
  tab = open_with(office)
  tick(tab, "Photos")
  tick(tab, "Money")
  click_row(tab, "Photos")
  expect tab.texts(css(".why .rule-link")) == ["Rule 3"]
  tab.click("Rule 3")
  expect tab.is_visible("4 rules, in order")
  expect tab.texts(css(".rules [aria-current=true]")) == ["+ /Photos/**"]
  expect written_rules(tab)[2] == "+ /Photos/**"
  click_row(tab, "Cases")
  expect tab.texts(css(".why .rule-link")) == ["Rule 4"]
}

test "the page says when the downloaded rules are no longer those of the ticks" {
  reminder = "The rules need downloading again"
  tab = open_with(office)
  tick(tab, "Cases")
  expect not tab.is_visible(reminder)
  _ = written_rules(tab)
  tick(tab, "Money")
  expect tab.is_visible(reminder) and tab.count(css(".stale")) == 1
  tab.click("Undo")
  expect not tab.is_visible(reminder)
  tab.click("Redo")
  tab.reload()
  tab.click(reminder)
  tab.click("Download")
  expect not tab.is_visible(reminder)
}

fn with_one_file_unticked() -> BrowserTab {
  tab = open_with("1 2027-01-01 Finance/a.xlsx\n2 2027-01-01 Finance/k")
  tick(tab, "All files")
  click_row(tab, "Finance")
  tick(tab, "Finance/a.xlsx")
  expect written_rules(tab) == ["+ */", "- /Finance/a.xlsx", "+ /**", "- *"]
  tab
}

test "a deleted file's rule goes with it, so a new file of that name isn't missed" {
  tab = with_one_file_unticked()
  other = open_tab("/")
  move_on(tab, "2 2027-01-01 Finance/k")
  tab.click(role(:tab, "Next month"))
  expect tab.is_visible("No new file would be missed, wherever it's put.")
  expect tab.is_visible("The rules need downloading again")
  expect written_rules(tab) == ["+ */", "+ /**", "- *"]
  expect written_rules(other) == ["+ */", "+ /**", "- *"]
  tab.click("Undo")
  expect written_rules(tab) == ["+ */", "- /Finance/a.xlsx", "+ /**", "- *"]
}

test "a file's rule comes back if it was only missing from a wrong listing" {
  tab = with_one_file_unticked()
  move_on(tab, "2 2027-01-01 Finance/k\n3 2027-01-01 Photos/p")
  tick(tab, "Photos")
  replace_listing(tab, "Jan 1, 2027", "1 2027-01-01 Finance/a.xlsx\n3 2027-01-01 Photos/p")
  expect written_rules(tab) == ["+ */", "- /Finance/a.xlsx", "- /Photos/**", "+ /**", "- *"]
}

test "the page says which folder the rules start from, when that isn't the one that was listed" {
  tab = open_with(
    `"D:\Share\Office\Cases\a","5","2027-01-01"` + "\n" + `"D:\Share\Office\b","6","2027-01-01"`
  )
  tick(tab, "Cases")
  expect written_rules(tab) == ["+ */", "+ /Cases/**", "- *"]
  expect tab.has_text(css("[role=tabpanel]"), "D:/Share/Office/")
}

test "whatever folder the rules start from is named, and so is any change to it" {
  (before, after) = each(
    ("/srv/share/Office/", "/srv/share/Admin/"),
    ("D:/Share/Office/", "D:/Share/"),
    ("//server/share/", "Z:/"),
  )

  tab = open_with("1 2027-01-01 {before}a\n1 2027-01-01 {before}b")
  tab.click(role(:tab, "Rules"))
  expect tab.texts(css(".source code")) == [before]
  paste_later(tab, "1 2027-01-02 {before}a\n1 2027-01-01 {before}b")
  expect tab.count(css(".doubt")) == 0
  tab.type("Listing", "1 2027-01-01 {after}a\n1 2027-01-02 {after}c")
  expect tab.texts(css(".doubt code")) == [after, before]
  tab.click("See what slipped")
  tab.click(role(:tab, "Rules"))
  expect tab.texts(css(".source code")) == [after]
}

fn start_of(tab: BrowserTab) -> List<Text> {
  tab.click(role(:tab, "Rules"))
  tab.texts(css(".source code"))
}

fn on_drive_d() -> Text {
  in_share(videos.october).replace("/srv/share/", "D:/Share/").replace("/", `\`)
}

const scan = `20 2026-11-02 E:\Scans\a.pdf`
const on_another_drive = "isn't on this listing's drive or server, so it needs a plan of its own"

test "a later listing's line on a second drive is passed over, and moves no tick" {
  tab = open_with(on_drive_d())
  for place in ["All files", "Events"] { tick(tab, place) }
  rules = written_rules(tab)
  paste_later(tab, "{scan}\n{on_drive_d()}")
  expect tab.texts(css(".skipped li")) == ["Line 1 {on_another_drive}: {scan}"]
  tab.click("See what slipped")
  expect backup(tab) == "875 B in 5" and tick_state(tab, "Events") == "false"
  expect tab.is_visible("1 line passed over")
  expect start_of(tab) == ["D:/Share/"] and written_rules(tab) == rules
  paste_later(tab, "{scan}\n{on_drive_d()}")
  expect tab.is_visible("This is the listing that you already have.")
}

test "a first listing is on its first file's drive" {
  tab = open_tab("/")
  tab.paste("Listing", "{on_drive_d()}\n{scan}")
  expect tab.texts(css(".skipped li")) == ["Line 8 {on_another_drive}: {scan}"]
  tab.click("Show the folders")
  expect start_of(tab) == ["D:/Share/"]
}

fn too_high() -> Text {
  "{in_share(videos.october)}\n900000000000 2026-10-01 /srv/vm/disk.img"
}

test "replacing a first listing that started too high moves the start down, with its choices" {
  tab = open_with(too_high())
  tick(tab, "vm")
  click_row(tab, "share")
  tick(tab, "share/Casework")
  tab.click("Vital folder")
  paste_replacement(tab, "Oct 1, 2026", in_share(videos.october))
  expect tab.count(css(".doubt")) == 1 and tab.texts(css(".doubt code")) == ["/srv/share/", "/srv/"]
  tab.click("Replace it")
  expect start_of(tab) == ["/srv/share/"]
  expect tab.has_text(css(".command"), "'/srv/share/' DESTINATION/")
  expect written_rules(tab) == ["+ */", "+ /Casework/**", "- *"]
  expect backup(tab) == "805 B in 4" and figure(tab, "vital") == ["Nothing left out", "In Casework"]
  tab.click("Undo")
  expect start_of(tab) == ["/srv/"] and tick_state(tab, "vm") == "true"
}

test "a right first listing that's replaced and then put back has the start and rules that it had" {
  tab = open_with(in_share(videos.october))
  tick(tab, "Casework")
  rules = written_rules(tab)
  replace_listing(tab, "Oct 1, 2026", too_high())
  expect start_of(tab) == ["/srv/"]
  replace_listing(tab, "Oct 1, 2026", in_share(videos.october))
  expect start_of(tab) == ["/srv/share/"] and written_rules(tab) == rules
}
