// A made-up charity to try the page on. Its plan has the mistakes that are easy to make.
import time { Date }
import ./listing { Listing }
import ./plan { Plan }
import ./reader
import ./space { Schedule }
import ./workspace { Workspace }

// A run of `count` files. A # in the path stands for each one's number, and each is `days_apart`
// older than the next, back from `newest`.
data Batch { path: Text, kilobytes: Int, newest: Text, count: Int = 1, days_apart: Int = 7 }

fn one(path: Str, kilobytes: Int, modified: Str) -> Batch {
  Batch { path, kilobytes, newest: modified }
}

fn many(path: Str, kilobytes: Int, newest: Str, count: Int, days_apart: Int) -> Batch {
  Batch { path, kilobytes, newest, count, days_apart }
}

const december: List<Batch> = [
  many("Casework/Families/Case #.docx", 900, "2026-12-02", 48, 6),
  many("Casework/Families/Scans/Consent form #.pdf", 14_000, "2026-11-27", 36, 9),
  many("Casework/Safeguarding/Referral #.pdf", 2_400, "2026-11-20", 9, 30),
  many("Casework/Safeguarding/Interviews/Interview #.mp4", 610_000, "2026-10-14", 2, 45),
  one("Casework/Safeguarding/Interviews/Notes.docx", 310, "2026-10-15"),
  one("Casework/Clients.accdb", 740_000, "2026-12-04"),
  many("Finance/2025/Statement #.pdf", 1_900, "2025-12-31", 12, 30),
  many("Finance/2026/Statement #.pdf", 2_100, "2026-11-30", 11, 30),
  one("Finance/Gift Aid claims.xlsx", 3_800, "2026-11-18"),
  one("Finance/Ledger.qbw", 280_000, "2026-12-03"),
  many("Fundraising/Grants/Application #.docx", 5_200, "2026-11-25", 14, 21),
  many("Fundraising/Winter appeal/Leaflet draft #.pdf", 96_000, "2026-11-29", 6, 4),
  one("Fundraising/Winter appeal/~leaflet.tmp", 410_000, "2026-11-29"),
  many("Governance/Minutes/Trustees' meeting #.docx", 420, "2026-11-12", 16, 60),
  one("Governance/Constitution.pdf", 1_300, "2019-04-02"),
  one("Governance/Insurance certificate.pdf", 860, "2026-04-01"),
  one("Governance/Lease.pdf", 12_400, "2023-09-18"),
  many("IT/Installers/Windows #.iso", 5_600_000, "2025-03-10", 3, 400),
  many("IT/Old server/Mailbox #.pst", 2_800_000, "2021-06-30", 7, 2),
  many("Photos/Summer fair/IMG_10#.JPG", 14_000, "2026-07-18", 90, 0),
  many("Photos/Food bank/IMG_20#.jpg", 12_000, "2026-11-21", 45, 5),
  many("Photos/Camera originals/DSC_30#.NEF", 58_000, "2026-11-21", 70, 3),
  many("Photos/Camera originals/Clip #.mp4", 1_400_000, "2026-07-18", 8, 0),
  one("Scratch/Lunch rota.xlsx", 40, "2026-12-01"),
]

const added_in_january: List<Batch> = [
  many("Casework/Families/Case 5#.docx", 900, "2027-01-06", 5, 6),
  one("Casework/Safeguarding/Interviews/Interview 03.mp4", 655_000, "2026-12-17"),
  one("Finance/2026/Statement 12.pdf", 2_200, "2026-12-31"),
  one("Finance/2027/Budget.xlsx", 1_700, "2027-01-05"),
  one("Fundraising/Grants/Lottery bid.docx", 7_900, "2027-01-04"),
  many("Fundraising/Spring appeal/Donor list #.xlsx", 2_600, "2027-01-06", 2, 3),
  many("Photos/Christmas party/IMG_40#.JPG", 13_000, "2026-12-19", 12, 0),
  one("Photos/Camera originals/DSC_3099.NEF", 57_000, "2026-12-19"),
]

table moved_in_january(path: Str) -> Str? {
  "Governance/Lease.pdf"           => "Scratch/Lease.pdf"
  "Casework/Families/Case 07.docx" => "Scratch/Case 07.docx"
  "Scratch/Lunch rota.xlsx"        => "Governance/Lunch rota.xlsx"
  else                             => none
}

fn day(text: Str) -> Date { Date.parse(text) else panic("the example's dates are real") }

// The sizes in a batch vary a little, in a way that's the same each time.
fn Batch.files(self) -> List<(Int, Date, Text)> {
  List.filled_by(@count, at => {
    modified = day(@newest).plus_days((at + 1 - @count) * @days_apart) else panic("it's recent")
    (@kilobytes * (1000 - at * 137 % 400), modified, @path.replace("#", (at + 1).zero_pad(2)))
  })
}

fn line(size: Int, modified: Date, path: Str) -> Text { "{size}\t{modified}\t{path}\n" }

pub fn first_listing() -> Listing {
  files = december.flat_map(batch => batch.files())
  text = files.map(((size, modified, path)) => line(size, modified, path)).join("")
  reader.read(text, day("2026-12-04")).listing
}

pub fn later_listing() -> Listing {
  today = day("2027-01-08")
  files = (december + added_in_january).flat_map(batch => batch.files())
  lines = files.map(((size, modified, path)) => {
    is_in_daily_use = path.ends_with(".accdb") or path.ends_with(".qbw")
    line(size, if is_in_daily_use { today } else { modified }, moved_in_january(path) else path)
  })

  reader.read(lines.join(""), today).listing
}

pub fn workspace() -> Workspace {
  Workspace {
    ..Workspace.starting(first_listing()),
    plan: first_plan(),
    schedule: Schedule { capacity: 35 },
  }
}

fn first_plan() -> Plan {
  var chosen = Plan()
  for folder in [
    "/Casework/",
    "/Governance/",
    "/Photos/",
    "/Fundraising/Grants/",
    "/Fundraising/Winter appeal/",
  ] {
    chosen.tick_folder(folder)
  }

  chosen.untick_folder("/Photos/Camera originals/")
  chosen.tick_contents("/Finance/", first_listing().paths())
  for file_type in ["mp4", "tmp"] { chosen.set_type_excluded(file_type, true) }
  for folder in ["/Casework/", "/Finance/"] { chosen.set_vital(folder, true) }
  chosen
}
