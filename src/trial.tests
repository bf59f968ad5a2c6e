import ./geometry { Geometry, Layout, Scheme }
import ./record_rule { RecordRule }
import ./samples { Step, forecast_of, small_layout, text_of }

fn built(text: Str, layout: Layout, device_size: Size, rule: RecordRule) -> Trial {
  run(forecast_of(text, layout, device_size, rule), workload.parse(text))
}

type Inline = Int where 0 <= it <= 480
type Steps = List<Step> where it.size <= 12

test "any workload measures as it was forecast, and runs out when and how it was forecast" (
  steps: Steps,
  inline_size: Inline,
  scheme: Scheme,
  has_large_blocks: Bool,
  spare_bytes: u16,
  records: u8?,
) {
  text = "1 file name 1 size 0\n{text_of(steps)}"
  layout = Layout { block_size: if has_large_blocks { 4096 } else { 512 }, inline_size, scheme }
  rule: RecordRule = if records is some(count) { :exactly(Int(count) * 4 + 1) } else { :fitted }
  trial = built(text, layout, 700_000 + Int(spare_bytes) * 7, rule)
  expect trial.measured.space.total() == trial.forecast.geometry.device_size
}

// A trial stops at the first thing that runs out, so it can't show that all of those named do.
test "what's named as running out is what one more day takes too much of, on a larger volume" {
  text = "2 files name 200 size 40\n1 file name 9 size 3000"
  layout = small_layout(each(Scheme.all), each(0, 96))
  larger = Geometry.of(layout, 1_000_000, 100) else panic("it can be formatted")
  var roomy = volume.format(larger), taken = List<Usage>()
  for _ in 0..10 {
    roomy.add_day(workload.parse(text))
    taken.push(audit.measure(roomy.disk).usage)
  }

  for blocks in 14..60 {
    for records in 1..30 {
      forecast = forecast_of(text, layout, blocks * 512, :exactly(records))
      next_day = taken[forecast.usage.days]
      var expected = List<Resource>()
      if next_day.records > records { expected.push(:records) }
      if next_day.blocks > forecast.geometry.heap_blocks { expected.push(:blocks) }
      expect forecast.shortages() == expected
    }
  }
}

test "files at each edge of the inline capacity, a block and a level of pointers" {
  layout = small_layout(each(Scheme.all), 32)
  for edge in [32, 512, 5 * 512, (5 + 128) * 512, (5 + 128 + 128 * 128) * 512] {
    for size in edge - 1..=edge + 1 {
      trial = built("1 file name 9 size {size}", layout, size * 5 / 2 + 8192, :exactly(20))
      expect trial.measured.days >= 2
    }
  }
}

test "a file at each edge of its tree of extents" {
  size = each(1, 2, 42, 84) * 32_768 * 512 + each(0, 1)
  trial = built("1 file name 9 size {size}", small_layout(:extents), size * 3 / 2, :exactly(20))
  expect trial.measured.days == 1 and trial.refused_for == :blocks
}

test "folders at each edge of their pointers" {
  layout = small_layout(each(Scheme.all), each(0, 264))

  // A name of 255 bytes leaves no room in its block for another.
  for count in [1, 2, 3, 5, 6, 42, 43, 84, 85, 133, 134] {
    trial = built("{count} files name 255 size 0", layout, (count + 10) * 2500, :fitted)
    expect trial.measured.days >= 2
  }
}

test "a folder with three levels of extents" {
  trial =
    built("{2 * 42 * 42 + 1} files name 255 size 0", small_layout(:extents), 3_000_000, :fitted)
  expect trial.measured.space.pointer_blocks == (85 + 3 + 1) * 512
}

test "the root grows between the blocks of the days" {
  trial = built("1 file name 1 size 600", small_layout(each(Scheme.all), 32), 5_000_000, :fitted)
  expect trial.measured.days > 26 * (5 + 128)
}

test "a file that's too long for its pointers is refused for that" {
  set_time_limit(120s)
  longest = (5 + 128 + 128 * 128 + 128 * 128 * 128) * 512
  trial =
    built("1 file name 1 size {longest + 1}", small_layout(:indirect), 1_200_000_000, :exactly(9))
  expect trial.measured.days == 0 and trial.refused_for == :reach
}

test "a file that's too long can run out of blocks before it runs out of pointers" {
  longest = (5 + 128 + 128 * 128 + 128 * 128 * 128) * 512
  trial = built(
    "1 file name 1 size {longest + 1}",
    small_layout(:indirect),
    longest + 500_000,
    :exactly(9),
  )
  expect trial.refused_for == :blocks and trial.forecast.shortages() == [:blocks, :reach]
}

test "deep folders need no stack" {
  text = List.filled_by(1000, depth => "{" ".repeat(depth)}1 folder name 1").join("\n")
  expect built(text, small_layout(:extents, 32), 100_000, :fitted).measured.records == 1002
}

test "a forecast for another workload doesn't pass" {
  forecast = forecast_of("2 files name 9 size 900", small_layout(:extents), 100_000, :exactly(10))
  expect run(forecast, workload.parse("2 files name 9 size 900")) succeeds
  expect run(forecast, workload.parse("2 files name 9 size 901")) fails :usage(_, _)
  expect run(forecast, workload.parse("2 files name 8 size 900")) fails :usage(_, _)
  expect run(forecast, workload.parse("3 files name 9 size 900")) fails :ran_out(3, :records)
}

test "a mismatch shows both sets of figures" {
  forecast = forecast_of("1 file name 9 size 900", small_layout(:extents), 100_000, :exactly(3))
  _ = run(forecast, workload.parse("1 file name 9 size 901")) catch e {
    expect "{e}".contains("data_in_blocks: 900") and "{e}".contains("data_in_blocks: 901")
    return
  }

  expect false
}

test "a forecast that promises too few days, or the wrong shortage, doesn't pass" {
  forecast = forecast_of("9 files name 1 size 0", small_layout(:extents), 100_000, :exactly(5))
  expect forecast.usage.days == 0
  expect run(forecast, workload.parse("1 file name 1 size 0")) fails :extra_day
  expect run(forecast, workload.parse("1 file name 1 size 1MB")) fails :wrong_shortage(:blocks)
}

// Two days fit. The root is record 0, the first day 1, and its files 2 and 3.
const two_files = "1 file name 9 size 900\n1 file name 9 size 0"

fn two_days() -> (Forecast, Disk) {
  forecast = forecast_of(two_files, small_layout(:extents), 100_000, :exactly(8))
  var filled = volume.format(forecast.geometry)
  for _ in 0..2 { filled.add_day(workload.parse(two_files)) }
  (forecast, filled.disk)
}

test "a volume that's as forecast doesn't pass unless it has the workload's files" {
  (forecast, disk) = two_days()
  expect check(disk, forecast, workload.parse(two_files)) == forecast.usage

  // Each of these differs in just one of its files, its records and its bytes.
  other = each(
    "1 file name 9 size 900\n1 folder name 9",
    "{two_files}\n1 folder name 9",
    "1 file name 9 size 900\n1 file name 9 size 1",
  )
  expect check(disk, forecast, workload.parse(other)) fails :contents
}

test "a damaged volume doesn't pass" {
  (forecast, sound) = two_days()
  var disk = copy sound
  disk.set_bits(1, 100, 1)
  expect check(disk, forecast, workload.parse(two_files)) fails :damaged(:block_bitmap)
}

test "each mismatch says what went wrong" {
  (mismatch, text) = each(
    (Mismatch.ran_out(3, :blocks), "it ran out of blocks early, on day 3"),
    (Mismatch.damaged(:bad_entry), "a folder's entry is cut short"),
    (Mismatch.contents, "it doesn't hold the workload's files"),
    (Mismatch.extra_day, "it holds a day more than was forecast"),
    (Mismatch.wrong_shortage(:records), "it ran out of records, which wasn't forecast"),
  )
  expect "{mismatch}" == text
}
