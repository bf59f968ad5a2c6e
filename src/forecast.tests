import ./geometry { Layout, RecordCount, Scheme }
import ./workload

fn forecast(
  text: Str,
  device_size: Size,
  records: RecordCount,
  scheme: Scheme = :extents,
) -> Forecast {
  layout = Layout { block_size: 512, inline_size: 96, scheme }
  geometry = Geometry.of(layout, device_size, records) else panic("the device is large enough")
  Forecast.of(geometry, cost.of_day(layout, workload.parse(text)))
}

// A day takes 4 records and 2 blocks. The root is inline for 5 days, and then takes a block.
const sample = "2 files name 3 size 50\n1 file name 7 size 600"

test "every byte of a small volume, worked by hand" {
  result = forecast(sample, 40 * 512 + 7, records: 26)
  expect result.shortages() == [:records]
  expect result.usage == Usage {
    days: 6,
    records: 25,
    blocks: 13,
    space: Space {
      data_in_blocks: 6 * 600,
      data_inline: 6 * 100,
      superblock: 512,
      block_bitmap: 512,
      record_bitmap: 512,
      used_records: 25 * 128 - 6 * 100 - 6 * 40,
      unused_records: 128,
      table_padding: 2 * 128,
      folder_entries: 6 * 40 + 6 * 19,
      folder_slack: 512 - 6 * 19,
      file_slack: 6 * 424,
      unreachable: 7,
      free: (40 - 3 - 7 - 13) * 512,
    },
  }
}

test "the root's own block can be what ends the days" {
  result = forecast(sample, (3 + 10 + 12) * 512, records: 40)
  expect result.usage.days == 5 and result.shortages() == [:blocks]
  expect forecast(sample, (3 + 10 + 13) * 512, records: 40).usage.days == 6
}

test "records and blocks can run out on the same day" {
  expect forecast(sample, (3 + 3 + 4) * 512, records: 9).shortages() == [:records, :blocks]
}

test "a file that's too long for its pointers means no days at all" {
  result = forecast("1 file name 1 size 2GiB", 1 << 40, records: 100, scheme: :indirect)
  expect result.usage.days == 0 and result.shortages() == [:reach]
}

test "the root can outgrow its pointers" {
  result = forecast("1 file name 1 size 0", 1 << 40, records: 1 << 30, scheme: :indirect)
  expect result.usage.days == 26 * (21 + 128 + 128 * 128 + 128 * 128 * 128)
  expect result.shortages() == [:reach]
}

test "the search finds the first day that doesn't fit" (
  blocks: u8,
  records: u8,
  size: u8,
  scheme: Scheme,
) {
  text = "1 file name 1 size {size}"
  result = forecast(text, (Int(blocks) + 80) * 512, Int(records) + 1, scheme)
  for days in 0..=200 {
    expect holds(result.geometry, result.day.demand(), days) == (days <= result.usage.days)
  }
}
