// Ways to choose how many records a volume is formatted with.
part proofs/record_rule

import ./cost { Demand }
import ./forecast { fits }
import ./geometry { Geometry, RecordCount }
import ./needs
import ./units

type Spacing = Size where it >= 1

// `one_per` is a record for every so many bytes of the device, which is how most formatters choose.
pub type RecordRule = fitted | one_per(Spacing) | exactly(RecordCount)

pub RecordRule is Shown {
  fn text(self) -> Text {
    match self {
      :fitted => "fitted"
      :one_per(spacing) => "1/{units.size_text(spacing)}"
      :exactly(count) => "{count}"
    }
  }
}

pub RecordRule is FromText {
  misfit = "must be `fitted`, a count such as 5000000, or a ratio such as 1/16KiB"

  fn read(text: Str) -> RecordRule? {
    if text == "fitted" { return :fitted }
    if text.strip_prefix("1/") is some(size) {
      return :one_per(try Spacing.of(try units.parse_size(size)))
    }

    :exactly(try RecordCount.of(try units.parse_count(text)))
  }
}

pub spec fn RecordRule.allows(self, volume: Geometry) -> Bool {
  match self {
    :fitted => true
    :one_per(spacing) => volume.records == volume.device_size / spacing
    :exactly(count) => volume.records == count
  }
}

pub spec fn holds_as_many(volume: Geometry, other: Geometry, demand: Demand) -> Bool {
  every days: Size {
    if fits(other, demand, days) { fits(volume, demand, days) }
  }
}

// Returns none if the device can't be formatted by this rule.
pub fn RecordRule.geometry(self, device_size: Size, demand: Demand) -> Geometry? {
  claim if result is some(volume) { volume.is_on(demand.layout, device_size) and @allows(volume) }
  claim every other: Geometry {
    if other.is_on(demand.layout, device_size) and @allows(other) { result is not none }
  }

  // Any days that fit with another count of records fit with the fitted one.
  claim every other: Geometry {
    if self is :fitted and other.is_on(demand.layout, device_size) {
      result is some(fitted) and holds_as_many(fitted, other, demand)
    }
  } by {
    if result is some(fitted) {
      prove every days: Size {
        if fits(other, demand, days) { fits(fitted, demand, days) }
      } by {
        fitted_holds_as_many(fitted, other, demand, days)
      }
    }
  }

  records = match self {
    :fitted => fitted_count(device_size, demand)
    :one_per(spacing) => try RecordCount.of(device_size / spacing)
    :exactly(count) => count
  }

  Geometry.of(demand.layout, device_size, records)
}

// Returns the most records that still leave enough blocks for the files that they would describe.
// What's left after the last whole day is shared between records and blocks as the workload would
// use it.
fn fitted_count(device_size: Size, demand: Demand) -> RecordCount {
  claim is_last_with_enough_blocks(device_size, demand, result)

  // One record is the least that there can be, so it's the answer if no count leaves enough.
  var enough: RecordCount = 1, too_many: RecordCount = device_size / demand.layout.record_size() + 2
  proof records_take_room(device_size, demand, too_many)
  while too_many - enough > 1 {
    invariant enough < too_many and not has_enough_blocks(device_size, demand, too_many)
    invariant enough == 1 or has_enough_blocks(device_size, demand, enough)

    middle = (enough + too_many) / 2
    if leaves_enough_blocks(device_size, demand, middle) {
      enough = middle
    } else {
      too_many = middle
    }
  }

  enough
}

fn leaves_enough_blocks(device_size: Size, demand: Demand, records: RecordCount) -> Bool {
  claim result == has_enough_blocks(device_size, demand, records)

  geometry = Geometry.of(demand.layout, device_size, records) else return false
  items = records - 1  // The root takes one.
  spare_blocks = geometry.heap_blocks - cost.of_root(demand.layout, items / demand.records).blocks()
  i128(items) * demand.blocks <= i128(spare_blocks) * demand.records
}
