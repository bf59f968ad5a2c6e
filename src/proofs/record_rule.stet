part of record_rule

spec fn has_enough_blocks(device_size: Size, demand: Demand, records: Int) -> Bool {
  if not (1 <= records <= 1 << 56) { return false }
  volume = Geometry.of(demand.layout, device_size, records) else return false
  root = needs.of_root(demand.layout, (records - 1) / demand.records)
  (records - 1) * demand.blocks <= (volume.heap_blocks - root.blocks()) * demand.records
}

spec fn is_last_with_enough_blocks(device_size: Size, demand: Demand, records: Int) -> Bool {
  (records == 1 or has_enough_blocks(device_size, demand, records))
    and not has_enough_blocks(device_size, demand, records + 1)
}

proof fn records_take_room(device_size: Size, demand: Demand, records: Int) {
  claim if has_enough_blocks(device_size, demand, records) {
    records * demand.layout.record_size() <= device_size
  }

  if 1 <= records <= 1 << 56 and Geometry.of(demand.layout, device_size, records) is some(volume) {
    spec layout = demand.layout
    prove layout.records_per_block() * layout.record_size() <= layout.block_size
    prove records * layout.record_size() <= volume.table_blocks * layout.block_size
  }
}

proof fn fitted_holds_as_many(fitted: Geometry, other: Geometry, demand: Demand, days: Size) {
  require fitted.layout == demand.layout and other.is_on(demand.layout, fitted.device_size)
  require Geometry.of(demand.layout, fitted.device_size, fitted.records) == fitted
  require is_last_with_enough_blocks(fitted.device_size, demand, fitted.records)
  require fits(other, demand, days)
  claim fits(fitted, demand, days)

  spec per_day = demand.records
  spec blocks = demand.blocks
  spec root = needs.of_root(demand.layout, days).blocks()
  if fitted.records <= days * per_day {
    needs.root_only_grows(demand.layout, fitted.records / per_day, days)
    prove fitted.records * blocks <= days * blocks * per_day
    prove fitted.records * blocks <= (other.heap_blocks - root) * per_day

    // So if it had too few records, the search would have gone on to one more.
    prove has_enough_blocks(fitted.device_size, demand, fitted.records + 1)
  } else if fitted.records > 1 {
    // It has the records for these days, and it left blocks for all that its records could
    // describe.
    needs.root_only_grows(demand.layout, days, (fitted.records - 1) / per_day)
    prove days * blocks * per_day <= (fitted.records - 1) * blocks
  }
}
