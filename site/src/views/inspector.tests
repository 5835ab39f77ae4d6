import test_tabs { BrowserTab, css, role }
import ../page_helpers { click_row, move_on, office, open_with, tick, tick_state }

with test_tabs

fn chosen(tab: BrowserTab) -> List<Text> { tab.texts(css(".choices [aria-pressed=true]")) }

test "a folder can be ticked, have only its files ticked, or be left out" {
  tab = open_with(office)
  click_row(tab, "Cases")
  expect chosen(tab) == ["Leave it out"] and tab.is_visible("0 of 3 files ticked")

  tab.click("Tick only today's files")
  expect chosen(tab) == ["Tick only today's files"] and tab.is_visible("3 of 3 files ticked")
  expect tab.has_text(
    css(".why"),
    "A new file here would be missed, since no folder above it is ticked.",
  )

  tab.click("Tick the folder")
  expect chosen(tab) == ["Tick the folder"]
  click_row(tab, "2026")
  expect tab.has_text(
    css(".why"),
    "joins the backup unless its type is excluded, since Cases is ticked.",
  )

  tab.click("Leave it out")
  expect tick_state(tab, "Cases") == "mixed"
    and tab.has_text(css(".why"), "since 2026 is unticked.")
}

test "a file says why it's in or out" {
  tab = open_with(office)
  tick(tab, "All files")
  click_row(tab, "Money")
  click_row(tab, "ledger.xlsx")
  expect tab.is_visible("600 MB, changed Jan 25, 2027")
  expect tab.has_text(css(".why"), "Backed up, since All files is ticked.")
  tab.click("Leave it out")
  expect tab.has_text(css(".why"), "Left out, since it's unticked by name.")
  expect tick_state(tab, "Money/ledger.xlsx") == "false"
}

// Has the inspector show Finance/Old, which has gone, while the tree is on Finance/k.
fn showing_a_gone_folder() -> BrowserTab {
  tab = open_with("1 2027-01-01 Finance/Old/a.xlsx\n2 2027-01-01 Finance/k")
  tick(tab, "All files")
  click_row(tab, "Finance")
  tick(tab, "Finance/Old")
  move_on(tab, "2 2027-01-01 Finance/k")
  click_row(tab, "k")
  tab.click(role(:tab, "Next month"))
  tab.click("Show Finance/Old")
  tab
}

test "a click on a row brings the inspector back from a folder that has gone" {
  tab = showing_a_gone_folder()
  click_row(tab, "k")
  expect tab.texts(css(".inspector h2")) == ["Finance/k"]
}

test "the highlighted row is the inspector's, however a row is used" {
  tab = showing_a_gone_folder()
  expect tab.texts(css(".inspector h2")) == ["Finance/Old"] and tab.count(css(".picked")) == 0
  match each("click", "tick", "space", "enter") {
    "click" => click_row(tab, "k")
    "tick" => tick(tab, "Finance/k")
    key => tab.press_in("Folders and files", key)
  }

  expect tab.texts(css(".picked .name")) == ["k"]
  expect tab.texts(css(".inspector h2")) == ["Finance/k"]
}

test "a folder beneath a vital one says that it's vital already" {
  said: List<Text> = ["It's vital already, since it's beneath Cases."]
  tab = open_with(office)
  click_row(tab, "Cases")
  tab.click("Vital folder")
  expect tab.count(css(".vital-already")) == 0
  for name in ["2026", "Deep"] { click_row(tab, name) }
  expect tab.texts(css(".vital-already")) == said
  tab.click("Vital folder")
  expect tab.texts(css(".vital-already")) == said
  click_row(tab, "Money")
  expect tab.count(css(".vital-already")) == 0
}
