// What files and folders need, stated as plainly as it can be, for claims. None of it runs, so it
// can go an entry at a time where cost.stet takes a short cut. Keep the two apart, so that one slip
// can't change both.
part proofs/needs

import ./geometry { Layout, day_name_size, entry_header_size, max_extent_blocks }
import ./workload { Group, NameSize, Shape, Workload }

pub spec data Needs {
  records: Int = 0,
  file_blocks: Int = 0,
  folder_blocks: Int = 0,
  pointer_blocks: Int = 0,
  file_bytes_in_blocks: Int = 0,
  file_bytes_inline: Int = 0,
  entry_bytes_in_blocks: Int = 0,
  entry_bytes_inline: Int = 0,
  is_out_of_reach: Bool = false,
}

pub spec fn Needs.blocks(self) -> Int { @file_blocks + @folder_blocks + @pointer_blocks }
pub spec fn Needs.file_bytes(self) -> Int { @file_bytes_in_blocks + @file_bytes_inline }

pub spec fn Needs.plus(self, count: Int, other: Needs) -> Needs {
  Needs {
    records: @records + count * other.records,
    file_blocks: @file_blocks + count * other.file_blocks,
    folder_blocks: @folder_blocks + count * other.folder_blocks,
    pointer_blocks: @pointer_blocks + count * other.pointer_blocks,
    file_bytes_in_blocks: @file_bytes_in_blocks + count * other.file_bytes_in_blocks,
    file_bytes_inline: @file_bytes_inline + count * other.file_bytes_inline,
    entry_bytes_in_blocks: @entry_bytes_in_blocks + count * other.entry_bytes_in_blocks,
    entry_bytes_inline: @entry_bytes_inline + count * other.entry_bytes_inline,
    is_out_of_reach: @is_out_of_reach or (count > 0 and other.is_out_of_reach),
  }
}

// A day's folder and all that's in it, apart from its entry in the root.
pub spec fn of_day(layout: Layout, workload: Workload) -> Needs {
  of_shapes(layout, workload.shapes)
}

// The root folder alone, with an entry for each day.
pub spec fn of_root(layout: Layout, days: Int) -> Needs {
  of_folder(layout, Packing {}.with_entries(layout, days, day_name_size))
}

// One day of each of these in turn, apart from their entries in the root.
pub spec fn of_days(layout: Layout, mix: [Workload]) -> Needs {
  workload = mix.last() else return Needs {}
  of_days(layout, mix[..mix.size - 1]).plus(1, of_day(layout, workload))
}

pub proof fn root_only_grows(layout: Layout, fewer: Int, more: Int) {
  require 0 <= fewer <= more
  claim 0 <= of_root(layout, fewer).blocks() <= of_root(layout, more).blocks()
  claim if of_root(layout, fewer).is_out_of_reach { of_root(layout, more).is_out_of_reach }

  spec small = Packing {}.with_entries(layout, fewer, day_name_size)
  spec large = Packing {}.with_entries(layout, more, day_name_size)
  packing_only_grows(layout, fewer, more, day_name_size)
  indirect_blocks_only_grow(layout, small.blocks, large.blocks)
  extent_blocks_only_grow(layout, small.blocks, large.blocks)
}

// Each copy of a shape is a folder and the files that are directly in it.
pub spec fn of_shapes(layout: Layout, shapes: [Shape]) -> Needs {
  shape = shapes.last() else return Needs {}
  of_shapes(layout, shapes[..shapes.size - 1])
    .plus(shape.copies, of_files(layout, shape.groups))
    .plus(shape.copies, of_folder(layout, packed(layout, shape.groups)))
}

pub spec fn of_files(layout: Layout, groups: [Group]) -> Needs {
  group = groups.last() else return Needs {}
  earlier = of_files(layout, groups[..groups.size - 1])
  if group.content is :files(size) {
    earlier.plus(group.count, of_file(layout, size))
  } else {
    earlier
  }
}

pub spec fn of_file(layout: Layout, size: Int) -> Needs {
  if size <= layout.inline_size { return Needs { records: 1, file_bytes_inline: size } }
  blocks = size.ceil_div(layout.block_size)
  Needs {
    ..of_pointers(layout, blocks, blocks.ceil_div(max_extent_blocks)),
    records: 1,
    file_blocks: blocks,
    file_bytes_in_blocks: size,
  }
}

// A folder has an extent for each of its blocks.
pub spec fn of_folder(layout: Layout, entries: Packing) -> Needs {
  if entries.bytes <= layout.inline_size {
    return Needs { records: 1, entry_bytes_inline: entries.bytes }
  }

  Needs {
    ..of_pointers(layout, entries.blocks, entries.blocks),
    records: 1,
    folder_blocks: entries.blocks,
    entry_bytes_in_blocks: entries.bytes,
  }
}

pub spec fn of_pointers(layout: Layout, blocks: Int, extents: Int) -> Needs {
  match layout.scheme {
    :indirect => Needs {
      pointer_blocks: indirect_blocks(layout, blocks),
      is_out_of_reach: blocks > indirect_reach(layout),
    }
    :extents => Needs { pointer_blocks: extent_blocks(layout, extents) }
    :chain => Needs {}
  }
}

// A folder's entries. `room` is what's left of the last block.
pub spec data Packing { bytes: Int = 0, blocks: Int = 0, room: Int = 0 }

// An entry goes in the last block if it fits, and otherwise it starts a new one.
pub spec fn Packing.with_entry(self, layout: Layout, name_size: NameSize) -> Packing {
  size = entry_header_size + name_size
  if size <= @room {
    Packing { bytes: @bytes + size, blocks: @blocks, room: @room - size }
  } else {
    Packing { bytes: @bytes + size, blocks: @blocks + 1, room: layout.block_size - size }
  }
}

pub spec fn Packing.with_entries(self, layout: Layout, count: Int, name_size: NameSize) -> Packing {
  if count <= 0 { return self }
  @with_entries(layout, count - 1, name_size).with_entry(layout, name_size)
}

pub spec fn packed(layout: Layout, groups: [Group]) -> Packing {
  group = groups.last() else return Packing {}
  packed(layout, groups[..groups.size - 1]).with_entries(layout, group.count, group.name_size)
}

// The pointer blocks for this many blocks of contents, or for as many as are within reach. The
// first few need none, and the rest fill trees that are one, two and three levels deep.
pub spec fn indirect_blocks(layout: Layout, blocks: Int) -> Int {
  width = layout.pointers_per_block()
  rest = blocks - layout.direct_pointers()
  single = rest.clamp(0, width)
  double = (rest - width).clamp(0, width * width)
  triple = (rest - width - width * width).clamp(0, width * width * width)
  tree_blocks(single, width, 1) + tree_blocks(double, width, 2) + tree_blocks(triple, width, 3)
}

pub spec fn tree_blocks(leaves: Int, width: Int, depth: Int) -> Int {
  require width > 0

  if depth <= 0 { return 0 }
  level = leaves.ceil_div(width)
  level + tree_blocks(level, width, depth - 1)
}

pub spec fn indirect_reach(layout: Layout) -> Int {
  width = layout.pointers_per_block()
  layout.direct_pointers() + width + width * width + width * width * width
}

// Extents that don't fit in the body go in blocks, and each of those takes an extent's slot in
// turn.
pub spec fn extent_blocks(layout: Layout, extents: Int) -> Int {
  decreases extents

  if extents <= layout.extents_per_body() { return 0 }
  level = extents.ceil_div(layout.extents_per_block())
  level + extent_blocks(layout, level)
}
