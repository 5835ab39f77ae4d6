import ./helpers { day, listing_of }
import ./plan { Plan }

test "a file's pace goes by its age on the listing's own day" {
  dates = ["2027-01-09", "2027-01-08", "2027-01-07", "2026-12-11", "2026-12-10", "2099-01-01"]
  expect dates.map(date => pace_of(day(date), day("2027-01-09")))
    == [:nightly, :nightly, :monthly, :monthly, :still, :still]
}

test "each day of the week reaches back to the weekday before it" {
  // November 23 is a Monday.
  week = day("2026-11-23").through(day("2026-11-29"))
  expect week.map(as_of => first_nightly_day(as_of).day) == [20, 23, 24, 25, 26, 27, 27]
  expect first_nightly_day(day("2029-01-01")) == day("2028-12-29")
  expect first_nightly_day(day(each("0000-01-01", "0000-01-02", "0000-01-03"))) == day("0000-01-01")
}

test "only ticked files count, and a month's changes are spread over its nights" {
  files =
    listing_of(["1000 2027-01-09 a.db", "301 2026-12-20 b", "50000 2020-01-01 c", "7 2027-01-09 d"])
  var plan = Plan()
  plan.tick_folder("/")
  plan.set_file("/d", false)
  load = load_of(survey.survey(plan, files.entries).verdicts, files.as_of)
  expect load == Load { bytes: 51_301, nightly: 1000, monthly: 301 }
  expect load.after(1, :changes) == 51_301
  expect load.after(7, :changes) == 51_301 + 6 * 1011
  expect load.after(7, :full) == 7 * 51_301
}

test "a run that fills the space exactly still fits" {
  load = Load { bytes: 2 * sizes.gigabyte }
  expect load.runs_out_on(Schedule { nights: 5, method: :full, capacity: 10 }) is none
  expect load.runs_out_on(Schedule { nights: 6, method: :full, capacity: 10 }) == 6
  expect load.runs_out_on(Schedule { capacity: 1 }) == 1
  expect load.runs_out_on(Schedule { capacity: none }) is none
}
