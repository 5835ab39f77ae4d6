import test_tabs { BrowserTab, css, open_tab }

pub fn open_example() -> BrowserTab {
  tab = open_tab("/")
  tab.click("Try an example")
  tab
}

pub fn tick(tab: BrowserTab, place: Str) { tab.click("Back up {place}") }

pub fn tick_state(tab: BrowserTab, place: Str) -> Text? {
  tab.attribute("Back up {place}", "aria-checked")
}

// Clicks a row's name, which picks it, and opens or closes a folder.
pub fn click_row(tab: BrowserTab, name: Str) { tab.click(css(".tree .name", text: name)) }

pub fn row_names(tab: BrowserTab) -> List<Text> { tab.texts(css(".tree .name")) }
