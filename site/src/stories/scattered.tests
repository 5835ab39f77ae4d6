// A month in which files move out of a vital folder, a ticked one and an unticked one.
import test_tabs { BrowserTab }
import ../page_helpers { move_on, open_with, tick }

const october = """
  1 2026-10-01 Finance/k
  2 2026-10-01 Finance/z.doc
  4 2026-10-01 Board/k
  8 2026-10-01 Board/m.doc
  16 2026-10-01 Board/n.doc
  32 2026-10-01 Old/b.doc
  """

pub const november = """
  1 2026-10-01 Finance/k
  2 2026-10-01 Scratch/z.doc
  4 2026-10-01 Board/k
  8 2026-10-01 Scratch/m.doc
  16 2026-10-01 Inbox/n.doc
  32 2026-10-01 Scratch/b.doc
  64 2026-11-02 Scratch/a.doc
  128 2026-11-02 Archive/c.doc
  """

// Finance and Board are ticked, and Finance is vital.
pub fn in_november() -> BrowserTab {
  tab = open_with(october)
  tick(tab, "Finance")
  tab.click("Vital folder")
  tick(tab, "Board")
  move_on(tab, november)
  tab
}
