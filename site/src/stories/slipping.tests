// Three months of a share in which new files turn up outside the ticks.
import test_tabs { BrowserTab, role }
import ../page_helpers { move_on, open_with, tick }

pub const october = """
  100 2026-10-01 Finance/a.xlsx
  1 2026-10-01 Finance/k
  200 2026-10-01 Casework/c.docx
  300 2026-10-01 Scratch/s.txt
  """

pub const november = """
  {october}
  10 2026-11-02 HR/pay.xlsx
  20 2026-11-02 HR/Staff/rota.docx
  35 2026-11-02 Scratch/t.txt
  40 2026-11-02 Casework/d.docx
  6 2026-11-02 Casework/y.tmp
  """

pub const december = "{november}\n50 2026-12-01 Scratch/Old/u.txt\n7 2026-12-01 Casework/z.tmp"

// Ticks Finance and Casework, marks Finance vital and excludes .tmp.
pub fn planned_in(first: Str) -> BrowserTab {
  tab = open_with(first)
  tick(tab, "Finance")
  tab.click("Vital folder")
  tick(tab, "Casework")
  tab.click(role(:tab, "Types"))
  tab.type("Another type", "tmp")
  tab.click("Exclude it")
  tab
}

pub fn in_november() -> BrowserTab {
  tab = planned_in(october)
  move_on(tab, november)
  tab
}

// Always sets aside Scratch and .tmp.
pub fn with_two_marks(tab: BrowserTab) -> BrowserTab {
  for name in ["Scratch", ".tmp"] { tab.click("Always set aside {name}") }
  tab
}
