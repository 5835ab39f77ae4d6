test "a type can be typed in the usual ways, one at a time" {
  expect read(each("mp4", " .MP4 ", "*.mp4")) == "mp4"
  expect read(each("", "*", "*.*", "tar.gz", "a/b", "mp4, iso", "mp?")) is none
}
