// A plan for the office's listing, and that listing a month on.
import test_tabs { BrowserTab, role }
import ../page_helpers { click_row, office, open_with, tick }

// The notes have moved, the fair's photo is deleted, and four files are new.
pub const later = """
  1000000000 2027-02-28 Cases/clients.db
  200000000 2026-06-01 Cases/2026/Deep/interview.mp4
  1000 2027-02-27 Cases/2027/letter.docx
  2000 2027-02-27 Cases/2027/call.MP4
  600000000 2027-01-25 Money/ledger.xlsx
  3000 2027-02-27 Money/budget.xlsx
  4000000000 2025-01-01 Photos/fair.MP4
  30000000 2027-02-10 Photos/notes.docx
  4000 2027-02-27 Volunteers/rota.xlsx
  """

// Ticks all but Photos, ticks only today's files in Money, marks Cases vital and excludes .mp4.
pub fn planned() -> BrowserTab {
  tab = open_with(office)
  tick(tab, "All files")
  tick(tab, "Photos")
  click_row(tab, "Money")
  tab.click("Tick only today's files")
  click_row(tab, "Cases")
  tab.click("Vital folder")
  tab.click(role(:tab, "Types"))
  tab.click("Exclude .mp4")
  tab
}
