// Ways to choose how many records a volume is formatted with.
import ./cost { Day }
import ./geometry { Geometry, RecordCount }
import ./units

type Spacing = Size where it >= 1

// `one_per` is a record for every so many bytes of the device, which is how most formatters choose.
pub type RecordRule = fitted | one_per(Spacing) | exactly(RecordCount)

pub RecordRule is Shown {
  fn text(self) -> Text {
    match self {
      :fitted => "fitted"
      :one_per(spacing) => "1/{units.size_text(spacing)}"
      :exactly(count) => "{count}"
    }
  }
}

pub RecordRule is FromText {
  misfit = "must be `fitted`, a count such as 5000000, or a ratio such as 1/16KiB"

  fn read(text: Str) -> RecordRule? {
    if text == "fitted" { return :fitted }
    if text.strip_prefix("1/") is some(size) {
      return :one_per(try Spacing.of(try units.parse_size(size)))
    }

    :exactly(try RecordCount.of(try units.parse_count(text)))
  }
}

// Returns none if the device can't be formatted by this rule.
pub fn RecordRule.geometry(self, device_size: Size, day: Day) -> Geometry? {
  records = match self {
    :fitted => fitted_count(device_size, day)
    :one_per(spacing) => try RecordCount.of(device_size / spacing)
    :exactly(count) => count
  }

  Geometry.of(day.layout, device_size, records)
}

// Returns the most records that still leave enough blocks for the files that they would describe.
// No other count holds more days, and what's left after the last whole day is shared between
// records and blocks as the workload would use it.
fn fitted_count(device_size: Size, day: Day) -> RecordCount {
  most = device_size / day.layout.record_size()

  // The position i stands for i + 2 records, since one is the least that there can be.
  1 + most.partition_point(i => leaves_enough_blocks(device_size, day, i + 2))
}

fn leaves_enough_blocks(device_size: Size, day: Day, records: RecordCount) -> Bool {
  geometry = Geometry.of(day.layout, device_size, records) else return false
  items = records - 1  // The root takes one.
  spare_blocks = geometry.heap_blocks - cost.of_root(day.layout, items / day.cost.records).blocks()
  i128(items) * day.cost.blocks() <= i128(spare_blocks) * day.cost.records
}
