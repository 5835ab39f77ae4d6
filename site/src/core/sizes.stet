// Numbers of bytes, as listings spell them and as the page shows them.

// A petabyte is far beyond any office's files, so a larger number is a mistake in the listing.
pub const max_bytes = 1_000_000_000_000_000
pub const gigabyte = 1_000_000_000

pub type ByteCount = Int where 0 <= it <= max_bytes

// A lone letter is what `ls -h` and `du -h` print, and they count in 1,024s.
table bytes_in(unit: Str) -> Int? {
  "" or "b" or "bytes" => 1
  "kb"                 => 1_000
  "mb"                 => 1_000_000
  "gb"                 => 1_000_000_000
  "tb"                 => 1_000_000_000_000
  "k" or "kib"         => 1 << 10
  "m" or "mib"         => 1 << 20
  "g" or "gib"         => 1 << 30
  "t" or "tib"         => 1 << 40
  else                 => none
}

// Reads "48213", "48,213", "4.5 MB" or "12K".
pub fn read(text: Str) -> ByteCount? {
  number_size = text.bytes.skip(0, ascii_set("0123456789,."))
  if number_size == 0 { return none }
  (whole, fraction) = text[..number_size].cut('.')
  unit = try bytes_in(text[number_size..].trim().lower_ascii())
  if not is_grouped(whole) or (unit == 1 and fraction is not none) { return none }
  number = try text[..number_size].replace(",", "").to_float()
  ByteCount.of(try (number * F64(unit)).round().to_int())
}

// "1,5 GB" has a decimal comma, and mustn't be taken for 15.
fn is_grouped(digits: Str) -> Bool {
  groups = digits.split(',').list()
  not groups[0].is_empty() and groups[1..].all(group => group.size == 3)
}

const units: List<Text> = ["kB", "MB", "GB", "TB", "PB"]

// Shows a size to three figures, in units of 1,000 as disks are sold.
pub fn show(bytes: Int) -> Text {
  if bytes < 1000 { return "{bytes} B" }
  var amount = F64(bytes) / 1000.0, unit = 0
  while amount >= 999.5 and unit < units.size - 1 {
    amount /= 1000.0
    unit += 1
  }

  places = if amount >= 99.95 { 0 } else if amount >= 9.995 { 1 } else { 2 }
  "{amount.to_fixed(places).without_trailing_zeros()} {units[unit]}"
}
