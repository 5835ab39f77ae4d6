import ./helpers { day, listing_of }

test "relative paths are kept whole, even when they all start in one folder" {
  found = listing_of(["10 2026-12-01 ./Docs/a.txt", "", "20 2026-12-03 Docs//b.txt\r"])
  expect found.paths() == ["/Docs/a.txt", "/Docs/b.txt"]
  expect (found.root, found.bytes(), found.as_of) == ("", 30, day("2026-12-03"))
}

test "a listing from Windows loses its header and its drive" {
  found = listing_of([
    `"FullName","Length","Date"`,
    `"D:\Share\Cases\a.txt","1","2026-12-01"`,
    `"D:\Share\Cash\b.txt","2","2026-12-01"`,
  ])

  expect found.paths() == ["/Cases/a.txt", "/Cash/b.txt"]
  expect (found.root, found.skipped_lines) == ("D:/Share/", 0)
}

test "a later listing keeps the earlier root when only one folder is left" {
  later = read("1 2026-12-01 /srv/share/Cases/a.txt", day("2027-01-09"), known_root: "/srv/share/")
  expect later.listing.paths() == ["/Cases/a.txt"]
}

test "folders aren't taken for files" {
  found = listing_of([
    "drwxr-xr-x  4,096 2026/12/01 09:00:00 Empty",
    "4096 2026-12-01 .",
    "4096 2026-12-01 ./Docs",
    "4096 2026-12-01 ./Other/",
    "1 2026-12-01 ./Docs/a\\b.txt",
  ])

  expect (found.paths(), found.skipped_lines) == (["/Docs/a\\b.txt"], 0)
}

test "every line that's passed over is reported" {
  text = """
    1 2026-12-01 a.txt
    find: './Private': Permission denied
    2 2026-12-02 ./a.txt
    1 2026-12-01 ../b.txt
    1000TB 2026-12-01 c.txt
    """
  reading = read(text, day("2027-01-09"))
  expect reading.skipped.map(it => (it.number, it.problem))
    == [(2, :shape), (3, :repeat), (4, :path), (5, :size)]
  expect (reading.listing.bytes(), reading.listing.skipped_lines) == (1, 4)
}

test "a date in the future doesn't become the listing's own" {
  found = listing_of(["1 2027-01-05 a.txt", "1 2099-01-01 b.jpg"])
  expect found.as_of == day("2027-01-05") and found.entries.size == 2
}

type Piece = Int where 0 <= it < 8

test "however paths are spelled, no two entries share one" (spellings: List<List<Piece>>) {
  pieces = ["/", "//", `\`, ".", "a", "é", "C:", " "]
  written = spellings.map(spelling => "1\t2026-12-01\t{spelling.map(at => pieces[at]).join("")}")
  found = read(written.join("\n"), day("2027-01-09")).listing
  expect Set.of(found.paths()).size == found.entries.size
}

test "a path is the same file with or without its first slash" {
  expect listing_of(["1 2026-12-01 a.txt", "1 2026-12-01 /a.txt"]).paths() == ["/a.txt"]
}
