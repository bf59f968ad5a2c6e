import ./geometry { Layout, Scheme }
import ./record_rule { RecordRule }
import ./samples { forecast_of, small_layout }
import ./volume
import ./workload

const readings = "3 folders name 2\n  100 files name 20 size 180\n  1 file name 9 size 90kB"
const extents = small_layout(:extents, 224)

test "a volume that fits in memory is built at full size" {
  full_size = forecast_of(readings, extents, 1 << 30)
  expect to_fit(full_size, memory_needed(full_size)) == full_size
  expect to_fit(full_size, memory_needed(full_size) - 1).geometry.device_size == 1 << 29
}

test "a model keeps the share of records, and stays within its memory" {
  full_size = forecast_of(readings, small_layout(each(Scheme.all), 224), 1 << 40)
  model = to_fit(full_size, 2_000_000)
  factor = (1 << 40) / model.geometry.device_size
  expect model.geometry.records == full_size.geometry.records.ceil_div(factor)

  var built = volume.format(model.geometry)
  loop {
    built.add_day(workload.parse(readings)) catch _ { break }
  }

  expect 800_000 < built.disk.stored_blocks() * (512 + bytes_per_kept_block) <= 2_000_000
}

test "a model of a device that's beyond its pointers' reach has half of the volume's blocks" {
  full_size = forecast_of(readings, small_layout(:chain, 224), 1 << 50)
  expect to_fit(full_size, memory_needed(full_size) - 1).geometry.blocks == 1 << 31
}

test "the estimate of memory covers the disk's blocks, and the audit's copy of the bitmaps" {
  // These are mostly bitmap, chain or pointers, mostly folders' blocks, and mostly records.
  (text, device_size) = each(
    ("1 file name 9 size 3MB", 20_000_000),
    ("300 files name 255 size 0", 1_000_000),
    ("9 folders name 1\n  9 files name 1 size 0", 500_000),
  )
  model = forecast_of(text, small_layout(each(Scheme.all), 224), device_size)
  var built = volume.format(model.geometry)
  loop {
    built.add_day(workload.parse(text)) catch _ { break }
  }

  bitmaps = model.geometry.block_bitmap_blocks + model.geometry.record_bitmap_blocks
  kept = (built.disk.stored_blocks() + bitmaps) * (512 + bytes_per_kept_block)
  expect kept <= memory_needed(model) <= kept * 5 / 4
}

test "a day that's too large says how much memory would do" {
  full_size = forecast_of("5_000_000_000 files name 20 size 100", extents, 1 << 50)
  _ = to_fit(full_size, 1 << 30) catch TooLarge { needed } {
    expect to_fit(full_size, needed).usage.days == 1
    expect to_fit(full_size, needed - 1) fails TooLarge { .. }
    return
  }

  expect false
}

test "the largest volumes are scaled without overflow" {
  text = each("1 file name 1 size 0", "{1 << 46} files name 255 size 1", "1 file name 1 size 63PiB")
  expect to_fit(forecast_of(text, extents, 1 << 56), 0) fails TooLarge { .. }
}

type Power = Int where 0 <= it <= 50
type Few = Int where 1 <= it <= 9

// Sizes are drawn by their powers of two, so that either resource can far outlast the other.
data Winner {
  files: Few,
  file_size: (Few, Power),
  has_large_blocks: Bool,
  inline_size: u8,
  scheme: Scheme,
  device_size: (Few, Power),
  records: (Few, Power)?,
}

// Returns none unless it holds a day.
fn Winner.forecast(self) -> Forecast? {
  block_size = if @has_large_blocks { 65_536 } else { 512 }
  layout = Layout { block_size, inline_size: @inline_size, scheme: @scheme }
  text = "{@files} files name 9 size {@file_size.0 << (@file_size.1 / 2)}"
  day = cost.of_day(layout, workload.parse(text))
  rule: RecordRule = if @records is some((few, power)) { :exactly(few << power) } else { :fitted }
  device_size = @device_size.0 << (52 - @device_size.1)
  winner = Forecast.of(try rule.geometry(device_size, day.demand()), day)
  if winner.usage.days > 0 { winner } else { none }
}

// Returns a small volume of the winner's layout that holds at least two days.
fn two_days_of(winner: Forecast) -> Forecast {
  var device_size: Size = 512
  loop {
    if RecordRule.fitted.geometry(device_size, winner.day.demand()) is some(geometry) {
      small = Forecast.of(geometry, winner.day)
      if small.usage.days >= 2 { return small }
    }

    device_size *= 2
  }
}

test "the memory that's asked for is a day's, whatever the winner has to spare" (drawn: Winner) {
  winner = drawn.forecast() else return
  _ = to_fit(winner, 0) catch TooLarge { needed } {
    expect needed < memory_needed(two_days_of(winner))
    expect to_fit(winner, needed).usage.days == 1
    expect to_fit(winner, needed - 1) fails TooLarge { .. }
    return
  }

  expect false
}

test "a model in any memory runs out as the winner does" (drawn: Winner, memory: (Few, Power)) {
  winner = drawn.forecast() else return
  model = to_fit(winner, memory.0 << (memory.1 / 2 + 10)) catch TooLarge { .. } { return }
  expect 1 <= model.usage.days <= winner.usage.days

  is_root_limit = winner.shortages() == [:reach] or winner.day.cost.blocks() == 0
  if winner.shortages().has(:records) or not is_root_limit {
    expect model.shortages().all(resource => winner.shortages().has(resource))
  }
}
