import test_tabs { css, open_tab }
import ./page_helpers { click_row, open_example, row_names, tick, tick_state }

with test_tabs

test "the tree is in order of name, or of size" {
  tab = open_example()
  expect row_names(tab)
    == ["All files", "Casework", "Finance", "Fundraising", "Governance", "IT", "Photos", "Scratch"]
  tab.click("Largest first")
  expect row_names(tab)[1..4] == ["IT", "Photos", "Casework"]
}

test "Space ticks the current row without opening it" {
  tab = open_example()
  tab.focus("Folders and files")
  tab.press("end")
  tab.press("space")
  expect tick_state(tab, "Scratch") == "true" and row_names(tab).size == 8
  tab.press("right")
  tab.press("down")
  tab.press("space")
  expect tick_state(tab, "Scratch/Lunch rota.xlsx") == "false"
  expect tick_state(tab, "Scratch") == "false"
}

test "after a click on a tick, Space acts on that row, once" {
  tab = open_example()
  tick(tab, "IT")
  tab.press("space")
  expect tick_state(tab, "IT") == "false"
}

test "ticks are still there after a reload" {
  tab = open_example()
  tick(tab, "IT")
  tab.reload()
  expect tick_state(tab, "IT") == "true"
}
