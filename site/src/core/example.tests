test "both of the example's listings are read in full" {
  (first, later) = (first_listing(), later_listing())
  expect (first.entries.size, first.skipped_lines) == (386, 0)
  expect (later.entries.size, later.skipped_lines) == (410, 0)
}
