part of record_rule

spec fn has_enough_blocks(device_size: Size, day: Demand, records: Int) -> Bool {
  if not (1 <= records <= 1 << 56) { return false }
  volume = Geometry.of(day.layout, device_size, records) else return false
  root = needs.of_root(day.layout, (records - 1) / day.records)
  (records - 1) * day.blocks <= (volume.heap_blocks - root.blocks()) * day.records
}

spec fn is_last_with_enough_blocks(device_size: Size, day: Demand, records: Int) -> Bool {
  (records == 1 or has_enough_blocks(device_size, day, records))
    and not has_enough_blocks(device_size, day, records + 1)
}

proof fn records_take_room(device_size: Size, day: Demand, records: Int) {
  claim if has_enough_blocks(device_size, day, records) {
    records * day.layout.record_size() <= device_size
  }

  if 1 <= records <= 1 << 56 and Geometry.of(day.layout, device_size, records) is some(volume) {
    spec layout = day.layout
    prove layout.records_per_block() * layout.record_size() <= layout.block_size
    prove records * layout.record_size() <= volume.table_blocks * layout.block_size
  }
}

proof fn fitted_holds_as_many(fitted: Geometry, other: Geometry, day: Demand, days: Size) {
  require fitted.layout == day.layout and other.is_on(day.layout, fitted.device_size)
  require Geometry.of(day.layout, fitted.device_size, fitted.records) == fitted
  require is_last_with_enough_blocks(fitted.device_size, day, fitted.records)
  require fits(other, day, days)
  claim fits(fitted, day, days)

  spec per_day = day.records
  spec blocks = day.blocks
  spec root = needs.of_root(day.layout, days).blocks()
  if fitted.records <= days * per_day {
    needs.root_only_grows(day.layout, fitted.records / per_day, days)
    prove fitted.records * blocks <= days * blocks * per_day
    prove fitted.records * blocks <= (other.heap_blocks - root) * per_day

    // So if it had too few records, the search would have gone on to one more.
    prove has_enough_blocks(fitted.device_size, day, fitted.records + 1)
  } else if fitted.records > 1 {
    // It has the records for these days, and it left blocks for all that its records could
    // describe.
    needs.root_only_grows(day.layout, days, (fitted.records - 1) / per_day)
    prove days * blocks * per_day <= (fitted.records - 1) * blocks
  }
}
