// How many days a volume will hold, what will run out, and where its bytes will have gone by then.
import ./cost { Cost, Day }
import ./geometry { Geometry }
import ./space { Space, Usage }

// `reach` is the length of the longest file or folder that a record's pointers can describe.
pub type Resource = records | blocks | reach

pub type Forecast {
  pub readonly geometry: Geometry,
  pub readonly day: Day,
  pub readonly usage: Usage,
}
  // The day's cost was worked out for this volume's own layout.
  claim @day.layout == @geometry.layout

  // The days that are promised fit, and one more doesn't.
  claim holds(@geometry, @day, @usage.days)
  claim not holds(@geometry, @day, @usage.days + 1)

  // Every file and folder of those days has a record, and no more is used than the volume has.
  claim @usage.days * @day.cost.records < @usage.records <= @geometry.records
  claim @usage.days * @day.cost.blocks() <= @usage.blocks <= @geometry.heap_blocks

  // Data, overhead and free space add up exactly to the size of the device.
  claim @usage.space.data() + @usage.space.overhead() + @usage.space.free == @geometry.device_size

pub fn Forecast.of(geometry: Geometry, day: Day) -> Forecast {
  proved require day.layout == geometry.layout
  claim result.geometry == geometry and result.day == day

  // Each day takes a record and so does the root, so there are fewer days than records.
  var fitting: Size = 0, too_many: Size = geometry.records
  while too_many - fitting > 1 {
    invariant fitting < too_many
    invariant holds(geometry, day, fitting) and not holds(geometry, day, too_many)

    middle = (fitting + too_many) / 2
    if holds(geometry, day, middle) { fitting = middle } else { too_many = middle }
  }

  Forecast { geometry, day, usage: usage_after(geometry, day, fitting) }
}

// Returns what there isn't enough of for the first day that doesn't fit.
pub fn Forecast.shortages(self) -> List<Resource> {
  Resource.all.filter(resource => lacks(@geometry, @day, @usage.days + 1, resource))
}

pub fn holds(geometry: Geometry, day: Day, days: Size) -> Bool {
  not lacks(geometry, day, days, :records)
    and not lacks(geometry, day, days, :blocks)
    and not lacks(geometry, day, days, :reach)
}

fn lacks(geometry: Geometry, day: Day, days: Size, resource: Resource) -> Bool {
  match resource {
    :records => 1 + i128(days) * day.cost.records > geometry.records
    :blocks => i128(days) * day.cost.blocks() + cost.of_root(geometry.layout, days).blocks()
      > geometry.heap_blocks
    :reach =>
      days > 0 and (day.cost.is_out_of_reach or cost.of_root(geometry.layout, days).is_out_of_reach)
  }
}

fn usage_after(geometry: Geometry, day: Day, days: Size) -> Usage {
  used = cost.of_root(geometry.layout, days).plus(days, day.cost)
  Usage { days, records: used.records, blocks: used.blocks(), space: space_of(geometry, used) }
}

// No part is worked out as what's left of the device, so their sum checks them all.
fn space_of(geometry: Geometry, used: Cost) -> Space {
  claim result.total() == geometry.device_size

  block_size = geometry.layout.block_size
  record_size = geometry.layout.record_size()
  Space {
    data_in_blocks: used.file_bytes_in_blocks,
    data_inline: used.file_bytes_inline,
    superblock: block_size,
    block_bitmap: geometry.block_bitmap_blocks * block_size,
    record_bitmap: geometry.record_bitmap_blocks * block_size,
    chain_table: geometry.chain_blocks * block_size,
    used_records: used.records * record_size - used.file_bytes_inline - used.entry_bytes_inline,
    unused_records: (geometry.records - used.records) * record_size,
    table_padding: geometry.table_blocks * block_size - geometry.records * record_size,
    folder_entries: used.entry_bytes_in_blocks + used.entry_bytes_inline,
    folder_slack: used.folder_blocks * block_size - used.entry_bytes_in_blocks,
    pointer_blocks: used.pointer_blocks * block_size,
    file_slack: used.file_blocks * block_size - used.file_bytes_in_blocks,
    unreachable: geometry.device_size - geometry.blocks * block_size,
    free: (geometry.heap_blocks - used.blocks()) * block_size,
  }
}
