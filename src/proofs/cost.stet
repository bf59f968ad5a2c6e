part of cost

proof fn entries_that_fit(start: Packing, layout: Layout, count: Int, name_size: NameSize) {
  spec size = entry_header_size + name_size

  require 0 <= count and count * size <= start.room

  claim start.with_entries(layout, count, name_size)
    == Packing { ..start, bytes: start.bytes + count * size, room: start.room - count * size }

  if count > 0 { entries_that_fit(start, layout, count - 1, name_size) }
}

// The entries use up the room that there was, and fill each of the new blocks but the last.
proof fn entries_that_spill(
  start: Packing,
  layout: Layout,
  count: Int,
  name_size: NameSize,
  new_blocks: Int,
  in_last_block: Int,
) {
  spec size = entry_header_size + name_size
  spec per_block = layout.block_size / size

  require start.room >= 0 and new_blocks >= 1 and 1 <= in_last_block <= per_block
  require count == start.room / size + (new_blocks - 1) * per_block + in_last_block

  claim start.with_entries(layout, count, name_size) == Packing {
    bytes: start.bytes + count * size,
    blocks: start.blocks + new_blocks,
    room: layout.block_size - in_last_block * size,
  }

  decreases count

  if in_last_block > 1 {
    entries_that_spill(start, layout, count - 1, name_size, new_blocks, in_last_block - 1)
  } else if new_blocks > 1 {
    entries_that_spill(start, layout, count - 1, name_size, new_blocks - 1, per_block)
  } else {
    entries_that_fit(start, layout, count - 1, name_size)
  }
}

proof fn totals_of_shapes(layout: Layout, shapes: [Shape]) {
  spec total = needs.of_shapes(layout, shapes)
  claim total.records
    == shapes.sum(shape => shape.copies)
      + shapes.sum(shape => shape.copies * shape.groups.sum(group => group.files()))
  claim total.file_bytes()
    == shapes.sum(shape => shape.copies * shape.groups.sum(group => group.bytes()))

  if shapes.last() is some(shape) {
    totals_of_shapes(layout, shapes[..shapes.size - 1])
    totals_of_files(layout, shape.groups)
  }
}

proof fn totals_of_files(layout: Layout, groups: [Group]) {
  spec total = needs.of_files(layout, groups)
  claim total.records == groups.sum(group => group.files())
  claim total.file_bytes() == groups.sum(group => group.bytes())

  if groups.size > 0 { totals_of_files(layout, groups[..groups.size - 1]) }
}
