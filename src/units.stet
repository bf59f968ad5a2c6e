// Counts and sizes, as people write and read them.

table Unit | symbol: Str | bytes: Int {
  byte     | "B"         | 1
  kibibyte | "KiB"       | 1 << 10
  mebibyte | "MiB"       | 1 << 20
  gibibyte | "GiB"       | 1 << 30
  tebibyte | "TiB"       | 1 << 40
  pebibyte | "PiB"       | 1 << 50
  kilobyte | "kB"        | 1_000
  megabyte | "MB"        | 1_000_000
  gigabyte | "GB"        | 1_000_000_000
  terabyte | "TB"        | 1_000_000_000_000
  petabyte | "PB"        | 1_000_000_000_000_000
}

const digit_set = ascii_set("0123456789_")

// Reads a whole number, such as 5000 or 5_000. Points and commas are refused, since "1.000" is a
// thousand in Chile and one elsewhere.
pub fn parse_count(text: Str) -> Size? { Size.of(try text.replace("_", "").parse_digits(10)) }

// Reads a number of bytes, such as 180, 4KiB or 2TB.
pub fn parse_size(text: Str) -> Size? {
  end = text.bytes.skip(0, digit_set)
  number = try parse_count(text[..end])
  if end == text.size { return number }
  unit = try Unit.all.first_where(each => each.symbol.equals_no_case_ascii(text[end..]))
  Size.of(try number.checked_mul(unit.bytes))
}

// Writes a count with its noun, as in "1 day" or "1,293 days".
pub fn counted(count: Size, noun: Str) -> Text {
  "{count.with_commas()} {noun}{if count == 1 { "" } else { "s" }}"
}

// Writes a size exactly, in the largest unit that divides it.
pub fn size_text(size: Size) -> Text {
  var best = Unit.byte
  for unit in Unit.all {
    if size > 0 and size % unit.bytes == 0 and unit.bytes > best.bytes { best = unit }
  }

  "{size / best.bytes}{best.symbol}"
}

// A size on the command line.
pub data ByteSize { bytes: Size }

pub ByteSize is Shown {
  fn text(self) -> Text { size_text(@bytes) }
}

pub ByteSize is FromText {
  misfit = "must be a whole number of bytes up to 64PiB, such as 512, 4KiB or 2TB"

  fn read(text: Str) -> ByteSize? { ByteSize { bytes: try parse_size(text) } }
}
