// How many days a volume will hold, what will run out, and where its bytes will have gone by then.
import ./cost { Cost, Day, Demand }
import ./geometry { Geometry }
import ./needs { Needs }
import ./space { Space, Usage }
import ./workload { Workload }

// `reach` is the length of the longest file or folder that a record's pointers can describe.
pub type Resource = records | blocks | reach

pub type Forecast {
  pub readonly geometry: Geometry,
  pub readonly day: Day,
  pub readonly usage: Usage,
}
  // The day's cost was worked out for this volume's own layout.
  claim @day.layout == @geometry.layout

  // Every day that's promised fits, and no later one does.
  claim every days: Size {
    fits(@geometry, @day.demand(), days) == (days <= @usage.days)
  }

  // The records, blocks and data that are used are just what the root and those days need.
  claim @usage.records == needs_after(@day, @usage.days).records
  claim @usage.blocks == needs_after(@day, @usage.days).blocks()
  claim @usage.space.data() == @usage.days * @day.cost.needs().file_bytes()

  // All of the heap's other blocks are free.
  claim @usage.space.free == (@geometry.heap_blocks - @usage.blocks) * @geometry.layout.block_size

  // Every file and folder of those days has a record, and no more is used than the volume has.
  claim @usage.days * @day.cost.records < @usage.records <= @geometry.records
  claim @usage.days * @day.cost.blocks() <= @usage.blocks <= @geometry.heap_blocks

  // Data, overhead and free space add up exactly to the size of the device.
  claim @usage.space.data() + @usage.space.overhead() + @usage.space.free == @geometry.device_size

// A volume that's filled with one workload alone.
pub data Filling { workload: read Workload, forecast: Forecast }

pub spec fn needs_after(day: Day, days: Int) -> Needs {
  needs.of_root(day.layout, days).plus(days, day.cost.needs())
}

pub spec fn runs_out(geometry: Geometry, demand: Demand, days: Int, resource: Resource) -> Bool {
  root = needs.of_root(demand.layout, days)
  match resource {
    :records => root.records + days * demand.records > geometry.records
    :blocks => root.blocks() + days * demand.blocks > geometry.heap_blocks
    :reach => root.is_out_of_reach or (days > 0 and demand.is_out_of_reach)
  }
}

pub spec fn fits(geometry: Geometry, demand: Demand, days: Int) -> Bool {
  not runs_out(geometry, demand, days, :records)
    and not runs_out(geometry, demand, days, :blocks)
    and not runs_out(geometry, demand, days, :reach)
}

proof fn fewer_days_fit(geometry: Geometry, demand: Demand, fewer: Int, more: Int) {
  require 0 <= fewer <= more
  claim if fits(geometry, demand, more) { fits(geometry, demand, fewer) }

  needs.root_only_grows(demand.layout, fewer, more)
}

pub fn Forecast.of(geometry: Geometry, day: Day) -> Forecast {
  proved require day.layout == geometry.layout
  claim result.geometry == geometry and result.day == day

  Forecast { geometry, day, usage: usage_after(geometry, day, days_held(geometry, day.demand())) }
}

pub fn days_held(geometry: Geometry, demand: Demand) -> Size {
  claim every days: Size { fits(geometry, demand, days) == (days <= result) }

  // Each day takes a record and so does the root, so there are fewer days than records.
  var fitting: Size = 0, too_many: Size = geometry.records
  while too_many - fitting > 1 {
    invariant fits(geometry, demand, fitting) and not fits(geometry, demand, too_many)

    middle = (fitting + too_many) / 2
    if holds(geometry, demand, middle) { fitting = middle } else { too_many = middle }
  }

  prove every days: Size { fits(geometry, demand, days) == (days <= fitting) } by {
    if days <= fitting {
      fewer_days_fit(geometry, demand, days, fitting)
    } else {
      // If a later day fitted, so would the one that the search found too many.
      fewer_days_fit(geometry, demand, too_many, days)
    }
  }

  fitting
}

// Returns what there isn't enough of for the first day that doesn't fit.
pub fn Forecast.shortages(self) -> List<Resource> {
  // Something is always named, and what's named is just what runs out on that day.
  claim not result.is_empty()
  claim every resource: Resource {
    result.has(resource) == runs_out(@geometry, @day.demand(), @usage.days + 1, resource)
  }

  shortages_for(@geometry, @day.demand(), @usage.days + 1)
}

pub fn shortages_for(geometry: Geometry, demand: Demand, days: Size) -> List<Resource> {
  claim every resource: Resource {
    result.has(resource) == runs_out(geometry, demand, days, resource)
  }

  root = cost.of_root(demand.layout, days)
  Resource.all.filter(resource => lacks(geometry, root, demand, days, resource))
}

fn holds(geometry: Geometry, demand: Demand, days: Size) -> Bool {
  claim result == fits(geometry, demand, days)

  root = cost.of_root(demand.layout, days)
  not Resource.all.any(resource => lacks(geometry, root, demand, days, resource))
}

fn lacks(geometry: Geometry, root: Cost, demand: Demand, days: Size, resource: Resource) -> Bool {
  match resource {
    :records => root.records + i128(days) * demand.records > geometry.records
    :blocks => root.blocks() + i128(days) * demand.blocks > geometry.heap_blocks
    :reach => root.is_out_of_reach or (days > 0 and demand.is_out_of_reach)
  }
}

fn usage_after(geometry: Geometry, day: Day, days: Size) -> Usage {
  used = cost.of_root(geometry.layout, days).plus(days, day.cost)
  Usage { days, records: used.records, blocks: used.blocks(), space: space_of(geometry, used) }
}

// No part is worked out as what's left of the device, so their sum checks them all.
fn space_of(geometry: Geometry, used: Cost) -> Space {
  claim result.total() == geometry.device_size

  block_size = geometry.layout.block_size
  record_size = geometry.layout.record_size()
  Space {
    data_in_blocks: used.file_bytes_in_blocks,
    data_inline: used.file_bytes_inline,
    superblock: block_size,
    block_bitmap: geometry.block_bitmap_blocks * block_size,
    record_bitmap: geometry.record_bitmap_blocks * block_size,
    chain_table: geometry.chain_blocks * block_size,
    used_records: used.records * record_size - used.file_bytes_inline - used.entry_bytes_inline,
    unused_records: (geometry.records - used.records) * record_size,
    table_padding: geometry.table_blocks * block_size - geometry.records * record_size,
    folder_entries: used.entry_bytes_in_blocks + used.entry_bytes_inline,
    folder_slack: used.folder_blocks * block_size - used.entry_bytes_in_blocks,
    pointer_blocks: used.pointer_blocks * block_size,
    file_slack: used.file_blocks * block_size - used.file_bytes_in_blocks,
    unreachable: geometry.device_size - geometry.blocks * block_size,
    free: (geometry.heap_blocks - used.blocks()) * block_size,
  }
}
