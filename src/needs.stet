// What files and folders need, stated as plainly as it can be, for claims. None of it runs, so it
// can go an entry at a time where cost.stet takes a short cut. Keep the two apart, so that one slip
// can't change both.
import ./geometry { Layout, entry_header_size }
import ./workload { Group, NameSize }

// A folder's entries. `room` is what's left of the last block.
pub spec data Packing { bytes: Int = 0, blocks: Int = 0, room: Int = 0 }

// An entry goes in the last block if it fits, and otherwise it starts a new one.
pub spec fn Packing.with_entry(self, layout: Layout, name_size: NameSize) -> Packing {
  size = entry_header_size + name_size
  if size <= @room {
    Packing { bytes: @bytes + size, blocks: @blocks, room: @room - size }
  } else {
    Packing { bytes: @bytes + size, blocks: @blocks + 1, room: layout.block_size - size }
  }
}

pub spec fn Packing.with_entries(self, layout: Layout, count: Int, name_size: NameSize) -> Packing {
  if count <= 0 { return self }
  @with_entries(layout, count - 1, name_size).with_entry(layout, name_size)
}

// The pointer blocks for this many blocks of contents, or for as many as are within reach. The
// first few need none, and the rest fill trees that are one, two and three levels deep.
pub spec fn indirect_blocks(layout: Layout, blocks: Int) -> Int {
  width = layout.pointers_per_block()
  rest = blocks - layout.direct_pointers()
  single = rest.clamp(0, width)
  double = (rest - width).clamp(0, width * width)
  triple = (rest - width - width * width).clamp(0, width * width * width)
  tree_blocks(single, width, 1) + tree_blocks(double, width, 2) + tree_blocks(triple, width, 3)
}

pub spec fn tree_blocks(leaves: Int, width: Int, depth: Int) -> Int {
  require width > 0

  if depth <= 0 { return 0 }
  level = leaves.ceil_div(width)
  level + tree_blocks(level, width, depth - 1)
}

pub spec fn indirect_reach(layout: Layout) -> Int {
  width = layout.pointers_per_block()
  layout.direct_pointers() + width + width * width + width * width * width
}

// Extents that don't fit in the body go in blocks, and each of those takes an extent's slot in
// turn.
pub spec fn extent_blocks(layout: Layout, extents: Int) -> Int {
  decreases extents

  if extents <= layout.extents_per_body() { return 0 }
  level = extents.ceil_div(layout.extents_per_block())
  level + extent_blocks(layout, level)
}
