// Chooses how large a volume to build, since the simulated disk keeps all but the contents of files
// in memory.
import ./cost { Day }
import ./forecast { Forecast, Resource, fits, needs_after, runs_out }
import ./geometry { Geometry }
import ./needs

// What the disk spends on finding a block that it keeps, and the audit on queuing a record.
const bytes_per_kept_block = 96
const bytes_per_queued_record = 16

// `needed` is the memory for the smallest model, which holds one day.
pub data TooLarge { needed: Int }

// Returns the forecast itself if its volume can be built in this much memory. Otherwise it halves
// the volume and its records together until it can be, and returns the forecast for that model. If
// a half wouldn't hold a day, or would run out of something else, the days are halved instead.
pub fn to_fit(full_size: Forecast, memory: Size) -> Forecast fails TooLarge {
  require full_size.usage.days > 0
  claim if succeeds { result.geometry.layout == full_size.geometry.layout }
  claim if succeeds { result.day == full_size.day and result.usage.days > 0 }

  // It's scaled down only if it has to be, and then until it fits.
  claim if memory_needed(full_size) <= memory { succeeds and result == full_size }
  claim if succeeds { memory_needed(result) <= memory }

  // A model runs out of nothing that the full size has enough of.
  claim if succeeds and can_be_modeled(full_size) { runs_out_like(result, full_size) }

  if memory_needed(full_size) <= memory { return full_size }
  needed = memory_needed(cut_to_days(full_size, 1))
  if needed > memory { fail TooLarge { needed } }

  var model = full_size
  while memory_needed(model) > memory {
    invariant model.day == full_size.day and model.usage.days > 0
    invariant if can_be_modeled(full_size) { runs_out_like(model, full_size) }

    model = halved(model, full_size) else cut_to_days(full_size, max(model.usage.days / 2, 1))
  }

  model
}

// Two limits are in the root folder alone, and a model has too few days to reach them: its
// pointers, and its blocks where the days themselves take none.
spec fn can_be_modeled(full_size: Forecast) -> Bool {
  is_limited_by(full_size, :records)
    or (is_limited_by(full_size, :blocks) and full_size.day.cost.blocks() > 0)
}

spec fn runs_out_like(model: Forecast, full_size: Forecast) -> Bool {
  every resource: Resource {
    if is_limited_by(model, resource) { is_limited_by(full_size, resource) }
  }
}

spec fn is_limited_by(volume: Forecast, resource: Resource) -> Bool {
  runs_out(volume.geometry, volume.day.demand(), volume.usage.days + 1, resource)
}

// Returns a model that holds these days. It has just what they take of whatever the full size runs
// out of, and enough of the rest for one more.
fn cut_to_days(full_size: Forecast, days: Size) -> Forecast {
  require days <= full_size.usage.days
  claim result.day == full_size.day and result.usage.days == days
  claim if can_be_modeled(full_size) { runs_out_like(result, full_size) }

  day = full_size.day
  shortages = full_size.shortages()
  heap_blocks = blocks_for(day, if shortages.has(:blocks) { days } else { days + 1 })

  // It has to run out of something, so that's records unless it's blocks alone.
  has_spare_records = not shortages.has(:records) and blocks_for(day, days + 1) > heap_blocks
  records = 1 + (if has_spare_records { days + 1 } else { days }) * day.cost.records
  geometry = full_size.geometry.cut_to(records, heap_blocks)

  // The next day needs no less of the root, so it lacks whatever has no day to spare.
  proof needs.root_only_grows(day.layout, days, days + 1)
  prove fits(geometry, day.demand(), days) and not fits(geometry, day.demand(), days + 1)
  Forecast.of(geometry, day)
}

fn blocks_for(day: Day, days: Size) -> Int {
  claim result == needs_after(day, days).blocks()

  cost.of_root(day.layout, days).blocks() + days * day.cost.blocks()
}

// Returns none if half of the model wouldn't hold a day, or wouldn't run out as the full size does.
fn halved(model: Forecast, full_size: Forecast) -> Forecast? {
  whole = model.geometry
  size = whole.blocks * whole.layout.block_size  // The device may be beyond its pointers' reach.
  half = try Geometry.of(whole.layout, size / 2, whole.records.ceil_div(2))
  smaller = Forecast.of(half, model.day)
  is_alike = smaller.shortages().all(resource => full_size.shortages().has(resource))
  if smaller.usage.days > 0 and is_alike { smaller } else { none }
}

// An estimate, which allows for the day that's begun and doesn't fit.
fn memory_needed(model: Forecast) -> Int {
  geometry = model.geometry
  days = model.usage.days + 1
  records = min(1 + days * model.day.cost.records, geometry.records)
  written_blocks = cost.of_root(geometry.layout, model.usage.days).blocks()
    + days * (model.day.cost.folder_blocks + model.day.cost.pointer_blocks)

  // The audit has its own copy of each bitmap.
  blocks = 1
    + 2 * (geometry.block_bitmap_blocks + geometry.record_bitmap_blocks)
    + geometry.chain_blocks
    + records.ceil_div(geometry.layout.records_per_block())
    + min(written_blocks, geometry.heap_blocks)
  blocks * (geometry.layout.block_size + bytes_per_kept_block)
    + (model.day.cost.records + days) * bytes_per_queued_record
}
