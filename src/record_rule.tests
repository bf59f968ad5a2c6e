import ./forecast { Forecast }
import ./geometry { Layout, Scheme }
import ./samples { small_layout }
import ./workload

test "a rule reads back as it was written" (rule: RecordRule) {
  expect RecordRule.read("{rule}") == rule
}

test "a volume can't have no records" {
  expect RecordRule.read(each("0", "1/0", "1/", "2/4KiB", "many", "")) is none

  layout = small_layout(:extents)
  day = cost.of_day(layout, workload.parse("1 file name 1 size 0"))
  expect RecordRule.one_per(4096).geometry(4095, day.demand()) is none
  expect RecordRule.one_per(4096).geometry(40_960, day.demand())?.records == 10
}

test "no count of records holds more days than the fitted one" (
  blocks: u8,
  small_files: u8,
  large_size: u16,
  inline_size: u8,
  scheme: Scheme,
) {
  layout = small_layout(scheme, inline_size)
  device_size = (Int(blocks) + 5) * 512
  text = "{small_files % 8} files name 5 size 40\n1 file name 9 size {large_size % 4000}"
  day = cost.of_day(layout, workload.parse(text))
  fitted =
    RecordRule.fitted.geometry(device_size, day.demand()) else panic("five blocks are enough")
  days = Forecast.of(fitted, day).usage.days
  for records in 1..=device_size / 64 {
    other = Geometry.of(layout, device_size, records) else break
    expect Forecast.of(other, day).usage.days <= days
  }
}

test "the room after the last whole day isn't all given to blocks" {
  layout = Layout { block_size: 4096, inline_size: 0, scheme: :extents }
  day = cost.of_day(layout, workload.parse("100_000 files name 9 size 4KiB"))
  fitted = RecordRule.fitted.geometry(800_000_000, day.demand()) else panic("it's large enough")
  expect Forecast.of(fitted, day).usage.days == 1
  expect 190_000 < fitted.records < 195_000
}
