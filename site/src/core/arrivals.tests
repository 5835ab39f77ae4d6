import ./helpers { listing_of }

fn moves_between(earlier: [Str], later: [Str]) -> List<(Text, Text)> {
  compare(listing_of(earlier), listing_of(later)).moves.map((to, from) => (from, to))
}

test "a file with the same name, size and date has moved, and one that's still there was copied" {
  earlier = ["5 2026-01-01 A/x", "5 2026-01-01 A/y", "7 2026-01-01 A/copied"]
  later = ["5 2026-01-01 B/y", "5 2026-01-01 B/x", "7 2026-01-01 A/copied", "7 2026-01-01 B/copied"]
  expect moves_between(earlier, later) == [("/A/y", "/B/y"), ("/A/x", "/B/x")]
}

test "a rename is believed only when nothing else fits" {
  expect moves_between(["5 2026-01-01 a"], ["5 2026-01-01 b"]) == [("/a", "/b")]
  expect moves_between(["5 2026-01-01 a"], ["5 2026-01-01 b", "5 2026-01-01 c"]) == []
  expect moves_between(["0 2026-01-01 a"], ["0 2026-01-01 b"]) == []
  expect moves_between(["5 2026-01-01 a"], ["5 2026-01-02 B/a"]) == []
}

test "one file moves to one place at most" {
  earlier = listing_of(["5 2026-01-01 A/x", "9 2026-01-01 A/deleted"])
  found = compare(earlier, listing_of(["5 2026-01-01 B/x", "5 2026-01-01 C/x", "5 2026-01-01 C/y"]))
  expect (found.arrived.size, found.moves.size, found.deleted) == (3, 1, 1)
}

test "a file that's only edited, or happens to match one that has gone, hasn't arrived" {
  earlier = listing_of(["5 2026-01-01 A/x", "5 2026-01-01 B/x", "9 2026-01-01 B/edited"])
  found = compare(earlier, listing_of(["5 2026-01-01 B/x", "5 2026-02-01 B/edited"]))
  expect found.arrived.is_empty() and found.deleted == 1
}
