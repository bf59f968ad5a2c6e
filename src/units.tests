test parse_size {
  "180"                  => 180
  "1_500B"               => 1500
  "4KiB"                 => 4096
  "4kb"                  => 4000
  "2TB"                  => 2_000_000_000_000
  "64PiB"                => 0x100_0000_0000_0000
  "65PiB"                => none
  "9999999999999999PB"   => none
  "99999999999999999999" => none
  "4K"                   => none
  "1.000"                => none
  "1,5MB"                => none
  "-1"                   => none
  "KiB"                  => none
  "_"                    => none
  ""                     => none
}

test size_text {
  0                 => "0B"
  1500              => "1500B"
  65_536            => "64KiB"
  4_000_000_000_000 => "4TB"
}

test "a size reads back as it was written" (size: Size) {
  expect parse_size(size_text(size)) == size
}
