import time { Date }
import ./listing { Listing }

pub fn day(text: Str) -> Date { Date.parse(text) else panic("not a date") }

pub fn listing_of(lines: [Str]) -> Listing {
  listing.read(lines.join("\n"), day("2027-01-09")).listing
}
