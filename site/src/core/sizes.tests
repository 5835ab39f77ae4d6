test "sizes are read with or without units" {
  expect read("48213") == 48_213
  expect read("1,048,213") == 1_048_213
  expect read("4.5 MB") == 4_500_000
  expect read("1.5K") == 1536
  expect read("2GiB") == 2_147_483_648
  expect read("3M") == 3_145_728 and read("1T") == 1_099_511_627_776
}

test "what might not be the size that it seems is refused" {
  expect read(each("", "-1", "1,5 GB", "1.234", "MB", "12 cats", "2026-01-01", "1001 TB")) is none
}

test "a plain number is read exactly" (bytes: ByteCount) { expect read("{bytes}") == bytes }

test "sizes are shown to three figures" {
  shown = [0, 999, 1000, 1234, 45_670_000, 999_499, 999_500, 250 * gigabyte].map(show)
  expect shown == ["0 B", "999 B", "1 kB", "1.23 kB", "45.7 MB", "999 kB", "1 MB", "250 GB"]
}
