import ./geometry { Scheme }
import ./samples { forecast_of, small_layout }

const extents = small_layout(:extents, 96)
const indirect = small_layout(:indirect, 96)

// A day takes 4 records and 2 blocks. The root is inline for 5 days, and then takes a block.
const sample = "2 files name 3 size 50\n1 file name 7 size 600"

test "every byte of a small volume, worked by hand" {
  result = forecast_of(sample, extents, 40 * 512 + 7, :exactly(26))
  expect result.shortages() == [:records]
  expect result.usage == Usage {
    days: 6,
    records: 25,
    blocks: 13,
    space: Space {
      data_in_blocks: 6 * 600,
      data_inline: 6 * 100,
      superblock: 512,
      block_bitmap: 512,
      record_bitmap: 512,
      used_records: 25 * 128 - 6 * 100 - 6 * 40,
      unused_records: 128,
      table_padding: 2 * 128,
      folder_entries: 6 * 40 + 6 * 19,
      folder_slack: 512 - 6 * 19,
      file_slack: 6 * 424,
      unreachable: 7,
      free: (40 - 3 - 7 - 13) * 512,
    },
  }
}

test "the root's own block can be what ends the days" {
  result = forecast_of(sample, extents, (3 + 10 + 12) * 512, :exactly(40))
  expect result.usage.days == 5 and result.shortages() == [:blocks]
  expect forecast_of(sample, extents, (3 + 10 + 13) * 512, :exactly(40)).usage.days == 6
}

test "records and blocks can run out on the same day" {
  expect forecast_of(sample, extents, (3 + 3 + 4) * 512, :exactly(9)).shortages()
    == [:records, :blocks]
}

test "a file that's too long for its pointers means no days at all" {
  result = forecast_of("1 file name 1 size 2GiB", indirect, 1 << 40, :exactly(100))
  expect result.usage.days == 0 and result.shortages() == [:reach]
}

test "the root can outgrow its pointers" {
  result = forecast_of("1 file name 1 size 0", indirect, 1 << 40, :exactly(1 << 30))
  expect result.usage.days == 26 * (21 + 128 + 128 * 128 + 128 * 128 * 128)
  expect result.shortages() == [:reach]
}

test "the search finds the first day that doesn't fit" (
  blocks: u8,
  records: u8,
  size: u8,
  scheme: Scheme,
) {
  text = "1 file name 1 size {size}"
  layout = small_layout(scheme, 96)
  result = forecast_of(text, layout, (Int(blocks) + 80) * 512, :exactly(Int(records) + 1))
  for days in 0..=200 {
    expect holds(result.geometry, result.day.demand(), days) == (days <= result.usage.days)
  }
}
