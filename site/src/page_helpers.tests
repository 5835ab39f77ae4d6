import test_tabs { BrowserTab, css, open_tab, role }

pub fn open_example() -> BrowserTab {
  tab = open_tab("/")
  tab.click("Try an example")
  tab
}

pub fn tick(tab: BrowserTab, place: Str) { tab.click("Back up {place}") }

pub fn tick_state(tab: BrowserTab, place: Str) -> Text? {
  tab.attribute("Back up {place}", "aria-checked")
}

// Clicks a row's name, which picks it, and opens or closes a folder.
pub fn click_row(tab: BrowserTab, name: Str) { tab.click(css(".tree .name", text: name)) }

pub fn row_names(tab: BrowserTab) -> List<Text> { tab.texts(css(".tree .name")) }

// A listing whose sizes are easy to add up by hand. Its newest date is February 20.
pub const office = """
  1000000000 2027-02-20 Cases/clients.db
  200000000 2026-06-01 Cases/2026/Deep/interview.mp4
  30000000 2027-02-10 Cases/2026/notes.docx
  600000000 2027-01-25 Money/ledger.xlsx
  4000000000 2025-01-01 Photos/fair.MP4
  50000000 2025-01-01 Photos/fair.jpg
  """

pub fn open_with(listing: Str) -> BrowserTab {
  tab = open_tab("/")
  tab.paste("Listing", listing)
  tab.click("Show the folders")
  tab
}

pub fn paste_later(tab: BrowserTab, listing: Str) {
  tab.click(role(:button, "Paste a later listing"))
  tab.paste("Listing", listing)
}

pub fn written_rules(tab: BrowserTab) -> List<Text> {
  tab.click(role(:tab, "Rules"))
  tab.click("Download")
  file = tab.downloads().last() else panic("nothing was downloaded")
  expect file.name == "backup-rules.txt"
  file.text().lines().map(line => "{line}")
}

// One of the figures along the top, and the words under it.
pub fn figure(tab: BrowserTab, panel: Str) -> List<Text> {
  tab.texts(css(".of-{panel} :is(strong, small)"))
}
