import test_tabs { BrowserTab, css, open_tab, role }

pub fn open_example() -> BrowserTab {
  tab = open_tab("/")
  tab.click("Try an example")
  tab
}

pub fn tick(tab: BrowserTab, place: Str) { tab.click("Back up {place}") }

pub fn tick_state(tab: BrowserTab, place: Str) -> Text? {
  tab.attribute("Back up {place}", "aria-checked")
}

// Clicks a row's name, which picks it, and opens or closes a folder.
pub fn click_row(tab: BrowserTab, name: Str) { tab.click(css(".tree .name", text: name)) }

pub fn row_names(tab: BrowserTab) -> List<Text> { tab.texts(css(".tree .name")) }

// A listing whose sizes are easy to add up by hand. Its newest date is February 20.
pub const office = """
  1000000000 2027-02-20 Cases/clients.db
  200000000 2026-06-01 Cases/2026/Deep/interview.mp4
  30000000 2027-02-10 Cases/2026/notes.docx
  600000000 2027-01-25 Money/ledger.xlsx
  4000000000 2025-01-01 Photos/fair.MP4
  50000000 2025-01-01 Photos/fair.jpg
  """

pub fn open_with(listing: Str) -> BrowserTab {
  tab = open_tab("/")
  tab.paste("Listing", listing)
  tab.click("Show the folders")
  tab
}

// Leaves the dialog open, as `paste_replacement` does.
pub fn paste_later(tab: BrowserTab, listing: Str) {
  tab.click(role(:button, "Paste a later listing"))
  tab.paste("Listing", listing)
}

pub fn move_on(tab: BrowserTab, listing: Str) {
  paste_later(tab, listing)
  tab.click("See what slipped")
}

pub fn paste_replacement(tab: BrowserTab, date: Str, listing: Str) {
  paste_later(tab, listing)
  tab.click("It replaces the listing of {date}, which was wrong")
}

pub fn replace_listing(tab: BrowserTab, date: Str, listing: Str) {
  paste_replacement(tab, date, listing)
  tab.click("Replace it")
}

pub fn written_rules(tab: BrowserTab) -> List<Text> {
  tab.click(role(:tab, "Rules"))
  tab.click("Download")
  file = tab.downloads().last() else panic("nothing was downloaded")
  expect file.name == "backup-rules.txt"
  file.text().lines().map(line => "{line}")
}

// The folder that the rules start from, if the listing names one.
pub fn start_of(tab: BrowserTab) -> List<Text> {
  tab.click(role(:tab, "Rules"))
  tab.texts(css(".source code"))
}

// One of the figures along the top, and the words under it.
pub fn figure(tab: BrowserTab, panel: Str) -> List<Text> {
  tab.texts(css(".of-{panel} :is(strong, small)"))
}

// What the summary says of the slips that wait: since when, how many and how large.
pub fn waiting(tab: BrowserTab) -> Text {
  tab.texts(css(".of-slipped > *")).join(", ").trim_suffix(" that's new or moved isn't backed up")
}

// The line of each group of slips that waits, as in "HR: 2 files, 30 B".
pub fn groups(tab: BrowserTab) -> List<Text> {
  tab.texts(css(".waiting .opener > :is(strong, small)")).chunks(2).map(it => it.join(": "))
}

pub fn open_groups(tab: BrowserTab) {
  for name in tab.texts(css(".opener[aria-expanded=false] > strong")) {
    tab.click(css(".opener[aria-expanded=false] > strong", text: name))
  }
}

pub fn slipped_names(tab: BrowserTab) -> List<Text> {
  open_groups(tab)
  tab.texts(css(".omitted-files .file"))
}

// The count and the size on the closed section, or nothing if there's no such section.
pub fn set_aside(tab: BrowserTab) -> Text {
  tab.texts(css(".set-aside > summary")).join("").trim_prefix("Set aside: ")
}

pub fn open_set_aside(tab: BrowserTab) { tab.click(css(".set-aside > summary")) }

// Puts /srv/share/ before each path.
pub fn in_share(listing: Str) -> Text {
  listing.lines()
    .map(line => {
      words = line.split(' ').list()
      "{words[..2].join(" ")} /srv/share/{words[2..].join(" ")}"
    })
    .join("\n")
}

// The size of the backup and its number of files, as in "150 B in 2".
pub fn backup(tab: BrowserTab) -> Text {
  shown = figure(tab, "rules")
  "{shown[0]} in {shown[1].cut(' ').0}"
}
