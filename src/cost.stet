// What files and folders take up under a layout. It's all arithmetic on counts, so the work depends
// on how many lines a workload has, and not on how many files.
part proofs/cost

import ./geometry {
  Layout, RecordCount, day_name_size, entry_header_size, indirect_levels, max_extent_blocks,
}
import ./needs { Needs, Packing }
import ./workload { Group, NameSize, Shape, Workload }

pub data Cost {
  records: Size = 0,
  file_blocks: Size = 0,
  folder_blocks: Size = 0,
  pointer_blocks: Size = 0,
  file_bytes_in_blocks: Size = 0,
  file_bytes_inline: Size = 0,
  entry_bytes_in_blocks: Int = 0,
  entry_bytes_inline: Int = 0,
  is_out_of_reach: Bool = false,  // A file or folder is longer than a record's pointers can reach.
}

pub spec fn Cost.needs(self) -> Needs {
  Needs {
    records: @records,
    file_blocks: @file_blocks,
    folder_blocks: @folder_blocks,
    pointer_blocks: @pointer_blocks,
    file_bytes_in_blocks: @file_bytes_in_blocks,
    file_bytes_inline: @file_bytes_inline,
    entry_bytes_in_blocks: @entry_bytes_in_blocks,
    entry_bytes_inline: @entry_bytes_inline,
    is_out_of_reach: @is_out_of_reach,
  }
}

pub fn Cost.blocks(self) -> Int { @file_blocks + @folder_blocks + @pointer_blocks }

// Returns this cost together with `count` of another.
pub fn Cost.plus(self, count: Size, other: Cost) -> Cost {
  Cost {
    records: @records + count * other.records,
    file_blocks: @file_blocks + count * other.file_blocks,
    folder_blocks: @folder_blocks + count * other.folder_blocks,
    pointer_blocks: @pointer_blocks + count * other.pointer_blocks,
    file_bytes_in_blocks: @file_bytes_in_blocks + count * other.file_bytes_in_blocks,
    file_bytes_inline: @file_bytes_inline + count * other.file_bytes_inline,
    entry_bytes_in_blocks: @entry_bytes_in_blocks + count * other.entry_bytes_in_blocks,
    entry_bytes_inline: @entry_bytes_inline + count * other.entry_bytes_inline,
    is_out_of_reach: @is_out_of_reach or (count > 0 and other.is_out_of_reach),
  }
}

// The cost of a day's folder and all that's in it, apart from its entry in the root. Only `of_day`
// makes one, so a cost can't be passed off as another layout's.
pub type Day { pub readonly layout: Layout, pub readonly cost: Cost }
  claim @cost.records >= 1

// The cost is just what the workload needs. So whatever the layout, each file and folder has one
// record, and no byte is lost or counted twice.
pub spec fn Day.is_of(self, workload: Workload) -> Bool {
  @cost.needs() == needs.of_day(@layout, workload)
    and @cost.records == workload.files + workload.folders
    and @cost.needs().file_bytes() == workload.bytes
}

// What a day takes of the things that can run out, which is all that decides how many days fit.
pub data Demand { layout: Layout, records: RecordCount, blocks: Int, is_out_of_reach: Bool }
  where blocks >= 0

pub fn Day.demand(self) -> Demand {
  spec needed = @cost.needs()
  claim result.layout == @layout and result.is_out_of_reach == needed.is_out_of_reach
  claim result.records == needed.records and result.blocks == needed.blocks()

  Demand {
    layout: @layout,
    records: @cost.records,
    blocks: @cost.blocks(),
    is_out_of_reach: @cost.is_out_of_reach,
  }
}

pub fn of_day(layout: Layout, workload: Workload) -> Day {
  claim result.layout == layout and result.is_of(workload)

  proof totals_of_shapes(layout, workload.shapes)
  var cost = Cost {}
  for shapes_done, shape in workload.shapes {
    invariant cost.needs() == needs.of_shapes(layout, workload.shapes[..shapes_done])

    spec earlier = cost.needs()
    var entries = Entries {}
    for done, group in shape.groups {
      invariant entries.packing() == needs.packed(layout, shape.groups[..done])
      invariant cost.needs()
        == earlier.plus(shape.copies, needs.of_files(layout, shape.groups[..done]))

      entries.add(layout, group.count, group.name_size)
      if group.content is :files(size) { cost.add_files(layout, shape.copies * group.count, size) }
    }

    cost.add_folders(layout, shape.copies, entries)
  }

  Day { layout, cost }
}

pub fn of_root(layout: Layout, days: Size) -> Cost {
  claim result.needs() == needs.of_root(layout, days)

  var entries = Entries {}, cost = Cost {}
  entries.add(layout, days, day_name_size)
  cost.add_folders(layout, 1, entries)
  cost
}

fn Cost.add_files(edit self, layout: Layout, count: Size, size: Size) {
  proved require count > 0
  claim @needs() == (old self).needs().plus(count, needs.of_file(layout, size))

  @records += count
  if size <= layout.inline_size {
    @file_bytes_inline += count * size
    return
  }

  blocks = size.ceil_div(layout.block_size)
  @file_bytes_in_blocks += count * size
  @file_blocks += count * blocks
  @add_pointers(layout, count, blocks, extents: blocks.ceil_div(max_extent_blocks))
}

fn Cost.add_folders(edit self, layout: Layout, count: Size, entries: Entries) {
  proved require count > 0 or entries.bytes == 0
  claim @needs() == (old self).needs().plus(count, needs.of_folder(layout, entries.packing()))

  @records += count
  if entries.bytes <= layout.inline_size {
    @entry_bytes_inline += count * entries.bytes
    return
  }

  @entry_bytes_in_blocks += count * entries.bytes
  @folder_blocks += count * entries.blocks
  @add_pointers(layout, count, entries.blocks, extents: entries.blocks)
}

// Adds the pointer blocks of `count` records, each of which has this many blocks and extents.
fn Cost.add_pointers(edit self, layout: Layout, count: Size, blocks: Size, extents: Size) {
  match layout.scheme {
    :indirect => {
      @pointer_blocks += count * indirect_blocks(layout, blocks)
      if blocks > indirect_reach(layout) { @is_out_of_reach = true }
    }
    :extents => @pointer_blocks += count * extent_tree_blocks(layout, extents)
    :chain => {}  // Its table is set aside when the volume is formatted.
  }
}

// Returns the most blocks that one record can have.
fn indirect_reach(layout: Layout) -> Int {
  claim result == needs.indirect_reach(layout)

  var total: Int = layout.direct_pointers()
  for depth in 1..=indirect_levels { total += layout.pointers_per_block().pow(depth) }
  total
}

// Counts the pointer blocks for as many of the blocks as are within reach.
fn indirect_blocks(layout: Layout, blocks: Size) -> Size {
  claim result == needs.indirect_blocks(layout, blocks)

  var left = blocks - layout.direct_pointers(), total = 0, reach = 1
  for depth in 1..=indirect_levels {
    if left <= 0 { break }
    reach *= layout.pointers_per_block()
    var level = min(left, reach)
    for _ in 0..depth {
      level = level.ceil_div(layout.pointers_per_block())
      total += level
    }

    left -= reach
  }

  total
}

fn extent_tree_blocks(layout: Layout, extents: Size) -> Size {
  claim result == needs.extent_blocks(layout, extents)

  var level = extents, total = 0
  while level > layout.extents_per_body() {
    invariant total + needs.extent_blocks(layout, level) == needs.extent_blocks(layout, extents)

    level = level.ceil_div(layout.extents_per_block())
    total += level
  }

  total
}

// A folder's entries, packed in order. `room` is what's left of the last block.
data Entries { bytes: Int = 0, blocks: Size = 0, room: Size = 0 }

spec fn Entries.packing(self) -> Packing { Packing { bytes: @bytes, blocks: @blocks, room: @room } }

fn Entries.add(edit self, layout: Layout, count: Size, name_size: NameSize) {
  claim @packing() == (old self).packing().with_entries(layout, count, name_size)

  size = entry_header_size + name_size
  spec before = @packing()
  @bytes += count * size
  if count * size <= @room {
    proof entries_that_fit(before, layout, count, name_size)
    @room -= count * size
    return
  }

  left = count - @room / size
  per_block = layout.block_size / size
  new_blocks = left.ceil_div(per_block)
  in_last_block = left - (new_blocks - 1) * per_block
  proof entries_that_spill(before, layout, count, name_size, new_blocks, in_last_block)
  @blocks += new_blocks
  @room = layout.block_size - in_last_block * size
}
