import test_tabs { css, open_tab }
import ../page_helpers { figure, open_example, written_rules }

with test_tabs

test "a saved copy carries the whole plan to another browser" {
  office = open_example()
  office.click("Skip ahead to January")
  office.click("Save a copy")
  file = office.downloads()[0]

  home = open_tab("/", browser: "home")
  home.add_file(file.name, "application/json", file.body)
  home.type("Open a saved copy…", file.name)
  for panel in ["rules", "space", "vital", "slipped"] {
    expect figure(home, panel) == figure(office, panel)
  }

  expect figure(home, "slipped")[0] == "8 files slipped"
  expect written_rules(home) == written_rules(office)
}

test "some other file is turned down" {
  tab = open_tab("/")
  tab.add_file("notes.json", "application/json", `{"notes": []}`.bytes)
  tab.type("Open a saved copy…", "notes.json")
  expect tab.is_visible("That isn't a copy that this page saved.")
    and tab.is_visible("Try an example")
}
