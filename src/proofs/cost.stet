part of cost

proof fn entries_that_fit(start: Packing, layout: Layout, count: Int, name_size: NameSize) {
  spec size = entry_header_size + name_size

  require 0 <= count and count * size <= start.room

  claim start.with_entries(layout, count, name_size)
    == Packing { ..start, bytes: start.bytes + count * size, room: start.room - count * size }

  if count > 0 { entries_that_fit(start, layout, count - 1, name_size) }
}

// The entries use up the room that there was, and fill each of the new blocks but the last.
proof fn entries_that_spill(
  start: Packing,
  layout: Layout,
  count: Int,
  name_size: NameSize,
  new_blocks: Int,
  in_last_block: Int,
) {
  spec size = entry_header_size + name_size
  spec per_block = layout.block_size / size

  require start.room >= 0 and new_blocks >= 1 and 1 <= in_last_block <= per_block
  require count == start.room / size + (new_blocks - 1) * per_block + in_last_block

  claim start.with_entries(layout, count, name_size) == Packing {
    bytes: start.bytes + count * size,
    blocks: start.blocks + new_blocks,
    room: layout.block_size - in_last_block * size,
  }

  decreases count

  if in_last_block > 1 {
    entries_that_spill(start, layout, count - 1, name_size, new_blocks, in_last_block - 1)
  } else if new_blocks > 1 {
    entries_that_spill(start, layout, count - 1, name_size, new_blocks - 1, per_block)
  } else {
    entries_that_fit(start, layout, count - 1, name_size)
  }
}
