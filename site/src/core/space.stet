// Estimates the room that a run of nightly copies needs.
import json { Json }
import time { Date }
import ./sizes
import ./survey { Verdict }

pub type Nights = Int where 1 <= it <= 366, "Give from 1 to 366 nights."
pub type Gigabytes = Int where 1 <= it <= 1_000_000, "Give a whole number of gigabytes."

pub table Method | title: Str {
  changes        | "Changes only"
  full           | "A full copy"
}

pub data Schedule { nights: Nights = 30, method: Method = :changes, capacity: Gigabytes? = none }

pub Schedule is Json

pub const recent_days = 30

// A listing shows only each file's last change, so a database that's rewritten daily would pass for
// one change a month. Whatever changed on or after the last weekday before the listing's date is
// taken to change every night.
pub type Pace = nightly | monthly | still

pub fn pace_of(modified: Date, as_of: Date) -> Pace {
  // A file that's changed on every working day is nightly, whichever day it's listed on. One that
  // has sat unchanged through a whole working day isn't.
  claim (result == :nightly) == (modified <= as_of and not has_weekday_between(modified, as_of))

  age = time.days_between(modified, as_of)
  prove was_weekday(as_of, days_since_weekday(as_of))
  if not 0 <= age < recent_days { return :still }
  if age <= days_since_weekday(as_of) { :nightly } else { :monthly }
}

pub fn first_nightly_day(as_of: Date) -> Date {
  claim every modified: Date {
    (pace_of(modified, as_of) == :nightly) == (result <= modified <= as_of)
  }

  // The calendar begins on a Saturday, so its first weekend has no Friday before it.
  as_of.plus_days(-days_since_weekday(as_of)) else as_of.with_day(1)
}

// Monday and Sunday reach back to Friday, and any other day to the one before it.
fn days_since_weekday(day: Date) -> Int {
  match day.weekday() {
    1 => 3
    7 => 2
    else => 1
  }
}

spec fn has_weekday_between(first: Date, last: Date) -> Bool {
  any back in 1..time.days_between(first, last) { was_weekday(last, back) }
}

// Whether it was a weekday this many days before `day`.
spec fn was_weekday(day: Date, back: Int) -> Bool { (day.weekday() - back - 1).floor_mod(7) < 5 }

// The bytes that are ticked, and how many of them change at each pace.
pub data Load { bytes: Int = 0, nightly: Int = 0, monthly: Int = 0 }
  where nightly >= 0 and monthly >= 0 and monthly <= bytes - nightly

pub fn load_of(verdicts: [Verdict], as_of: Date) -> Load {
  claim result.bytes == verdicts.sum(it => if it.is_ticked() { it.entry.size } else { 0 })
  claim result.nightly == verdicts.sum(it => bytes_at(:nightly, it, as_of))
  claim result.monthly == verdicts.sum(it => bytes_at(:monthly, it, as_of))

  var bytes = 0, nightly = 0, monthly = 0
  for verdict in verdicts {
    if not verdict.is_ticked() { continue }
    bytes += verdict.entry.size
    match pace_of(verdict.entry.modified, as_of) {
      :nightly => nightly += verdict.entry.size
      :monthly => monthly += verdict.entry.size
      :still => {}
    }
  }

  Load { bytes, nightly, monthly }
}

spec fn bytes_at(pace: Pace, verdict: Verdict, as_of: Date) -> Int {
  is_counted = verdict.is_ticked() and pace_of(verdict.entry.modified, as_of) == pace
  if is_counted { verdict.entry.size } else { 0 }
}

// What each night after the first adds.
pub fn Load.per_night(self, method: Method) -> Int {
  match method {
    :full => @bytes
    :changes => @nightly + @monthly.ceil_div(recent_days)
  }
}

pub fn Load.after(self, nights: Int, method: Method) -> Int {
  require nights >= 1

  // It's never less than one copy of what's ticked, nor more than a full copy each night.
  claim @bytes <= result <= @bytes * nights
  claim if method == :full { result == @bytes * nights }

  // There's room for a fresh copy of each nightly file on every night.
  claim result >= @bytes + (nights - 1) * @nightly

  @bytes + (nights - 1) * @per_night(method)
}

// Returns the first night whose copy doesn't fit, if there's one in the run.
pub fn Load.runs_out_on(self, schedule: Schedule) -> Int? {
  claim if schedule.capacity is some(capacity) {
    every night in 1..=schedule.nights {
      (@bytes + (night - 1) * @per_night(schedule.method) > capacity * sizes.gigabyte)
        == (result is some(first) and first <= night)
    }
  }

  // There's no alarm without a limit, or for a night outside the run.
  claim if result is some(first) {
    schedule.capacity is not none and 1 <= first <= schedule.nights
  }

  room = try schedule.capacity * sizes.gigabyte
  for night in 1..schedule.nights + 1 {
    if @after(night, schedule.method) > room { return night }
  }

  none
}
