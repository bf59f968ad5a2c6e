import random
import ./audit
import ./forecast { Forecast }
import ./geometry { RecordCount, Scheme }
import ./samples { small_layout }
import ./volume
import ./workload { NameSize }

fn promised(
  workloads: [Workload],
  layout: Layout,
  device_size: Size,
  records: RecordCount,
) -> Promise {
  geometry = Geometry.of(layout, device_size, records) else panic("the device is large enough")
  Promise.of(geometry, peak_demand(layout, workloads))
}

test "one workload can take the records, and another the blocks" {
  // A day of the first takes 201 records and 5 blocks, and one of the second 4 and 60.
  workloads =
    ["200 files name 12 size 90", "3 files name 12 size 20000"].map(text => workload.parse(text))
  layout = Layout { block_size: 1024, inline_size: 96, scheme: :extents }
  result = promised(workloads, layout, 300_000, 681)
  expect (result.days, result.records_used, result.blocks_used) == (3, 1 + 3 * 201, 3 * 60)
  expect result.shortages() == [:records, :blocks]
}

test "a file that's too long means no days, though its workload takes the most of nothing" {
  var workloads =
    ["9 files name 1 size 1GB", "1 file name 1 size 0"].map(text => workload.parse(text))
  workloads.insert(each(0..3), workload.parse("1 file name 1 size 2GB"))
  layout = small_layout(:indirect)
  result = promised(workloads, layout, 1 << 40, 1000)
  expect result.days == 0 and result.shortages() == [:reach]
}

data DrawnWorkload { folders: u8, small_files: u8, name_size: NameSize, large_size: u16 }
type DrawnWorkloads = List<DrawnWorkload> where 1 <= it.size <= 4

data Drawn {
  drawn_workloads: DrawnWorkloads,
  inline_size: u8,
  scheme: Scheme,
  blocks: u8,
  records: u8,
}

fn Drawn.workloads(self) -> List<Workload> {
  @drawn_workloads.map(drawn => workload.parse("""
    1 file name 9 size {drawn.large_size % 9000}
    {drawn.folders % 3} folders name 4
      {drawn.small_files % 6} files name {drawn.name_size} size 40
    """))
}

fn Drawn.promise(self) -> Promise {
  layout = Layout { block_size: 512, inline_size: @inline_size, scheme: @scheme }
  records = Int(@records) + 1
  table_blocks = records.ceil_div(layout.records_per_block())
  promised(@workloads(), layout, (8 + table_blocks + @blocks) * 512, records)
}

test "a promise is the worst of each workload's own forecast" (drawn: Drawn) {
  result = drawn.promise()
  geometry = result.geometry
  alone =
    drawn.workloads().map(workload => Forecast.of(geometry, cost.of_day(geometry.layout, workload)))
  expect result.days == alone.map(one => one.usage.days).min()

  shortest = alone.filter(one => one.usage.days == result.days)
  expect result.shortages()
    == Resource.all.filter(resource => shortest.any(one => one.shortages().has(resource)))
}

test "what's said to be used is the most that's measured for any workload" (drawn: Drawn) {
  result = drawn.promise()
  measured = drawn.workloads().map(workload => {
    var built = volume.format(result.geometry)
    for _ in 0..result.days { built.add_day(workload) }
    audit.measure(built.disk).usage
  })

  expect result.records_used == measured.map(usage => usage.records).max()
  expect result.blocks_used == measured.map(usage => usage.blocks).max()
}

test "a built volume takes the promised days of any mix" (drawn: Drawn, seed: u64) {
  result = drawn.promise()
  workloads = drawn.workloads()
  var built = volume.format(result.geometry), rng = random.new(seed)
  for _ in 0..result.days {
    expect built.add_day(workloads[rng.below(workloads.size)]) succeeds
  }

  usage = audit.measure(built.disk).usage
  expect usage.days == result.days
  expect usage.records <= result.records_used and usage.blocks <= result.blocks_used
}
