// Chooses how large a volume to build, since the simulated disk keeps all but the contents of files
// in memory.
import ./cost
import ./forecast { Forecast }
import ./geometry { Geometry }

// What the disk spends on finding a block that it keeps, and the audit on queuing a record.
const bytes_per_kept_block = 96
const bytes_per_queued_record = 16

// `needed` is the memory for the smallest volume that was tried and holds a day.
pub data TooLarge { needed: Int }

// Returns the forecast itself if its volume can be built in this much memory. Otherwise it halves
// the device and the records together until it can be, and returns the forecast for that model.
pub fn to_fit(full_size: Forecast, memory: Size) -> Forecast fails TooLarge {
  claim if succeeds { result.geometry.layout == full_size.geometry.layout }
  claim if succeeds { result.day == full_size.day }
  claim if succeeds and full_size.usage.days > 0 { result.usage.days > 0 }

  // It's scaled down only if it has to be, and then until it fits.
  claim if memory_needed(full_size) <= memory { succeeds and result == full_size }
  claim if succeeds { memory_needed(result) <= memory }

  var model = full_size
  while memory_needed(model) > memory {
    invariant model.day == full_size.day
    invariant if memory_needed(full_size) <= memory { model == full_size }

    model = halved(model) else fail TooLarge { needed: memory_needed(model) }
  }

  model
}

// Returns none if half of the volume wouldn't hold a day.
fn halved(model: Forecast) -> Forecast? {
  whole = model.geometry
  half = try Geometry.of(whole.layout, whole.device_size / 2, whole.records.ceil_div(2))
  smaller = Forecast.of(half, model.day)
  if smaller.usage.days > 0 { smaller } else { none }
}

// An estimate, which allows for the day that's begun and doesn't fit.
fn memory_needed(model: Forecast) -> Int {
  geometry = model.geometry
  days = model.usage.days + 1
  records = min(1 + days * model.day.cost.records, geometry.records)
  written_blocks = cost.of_root(geometry.layout, model.usage.days).blocks()
    + days * (model.day.cost.folder_blocks + model.day.cost.pointer_blocks)

  // The audit has its own copy of each bitmap.
  blocks = 1
    + 2 * (geometry.block_bitmap_blocks + geometry.record_bitmap_blocks)
    + geometry.chain_blocks
    + records.ceil_div(geometry.layout.records_per_block())
    + min(written_blocks, geometry.heap_blocks)
  blocks * (geometry.layout.block_size + bytes_per_kept_block)
    + (model.day.cost.records + days) * bytes_per_queued_record
}
