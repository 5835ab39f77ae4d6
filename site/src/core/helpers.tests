import time { Date }
import ./listing { Listing }
import ./paths
import ./reader

pub fn day(text: Str) -> Date { Date.parse(text) else panic("not a date") }

pub fn listing_of(lines: [Str]) -> Listing {
  reader.read(lines.join("\n"), day("2027-01-09")).listing
}

// Lists a file at each place. They share one old date, and each is as large as its name is long. So
// one that changes its folder has moved, and one that changes to a name as long has been renamed.
// Given a month of 2026, there's also Ticked/diary, which dates the listing to the first of it.
pub fn listing_with(places: [Text], month: Int? = none) -> Listing {
  var lines = List<Text>()
  if month is some(number) { lines.push("99 2026-{number.zero_pad(2)}-01 Ticked/diary") }
  for place in places {
    lines.push("{paths.name_of(place).size} 2025-01-01 ./{place.trim_prefix("/")}")
  }

  listing_of([lines.join("\n")])
}
