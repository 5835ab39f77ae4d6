// Two months of a share that has videos in Casework and elsewhere.
import test_tabs { BrowserTab, role }
import ../page_helpers { click_row, open_with, tick }

pub const october = """
  100 2026-10-01 Casework/notes.docx
  400 2026-10-01 Casework/a.mp4
  300 2026-10-01 Casework/Smith/b.MP4
  5 2026-10-01 Casework/x.tmp
  70 2026-10-01 Casework old/c.mp4
  900 2026-10-01 Events/gala.mp4
  50 2026-10-01 Events/plan.docx
  """

pub const november = """
  {october}
  20 2026-11-02 Casework/Jones/d.mp4
  30 2026-11-02 Events/e.mp4
  6 2026-11-02 Casework/y.tmp
  """

// Ticks All files, excludes .mp4 and .tmp, and picks Casework.
pub fn excluded_in(first: Str) -> BrowserTab {
  tab = open_with(first)
  tick(tab, "All files")
  tab.click(role(:tab, "Types"))
  for name in [".mp4", ".tmp"] { tab.click("Exclude {name}") }
  click_row(tab, "Casework")
  tab
}

pub fn kept_in_casework() -> BrowserTab {
  tab = excluded_in(october)
  tab.click("Keep .mp4 here")
  tab
}
