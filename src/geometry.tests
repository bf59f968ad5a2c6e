fn layout(block_size: BlockSize, inline_size: Size, scheme: Scheme) -> Layout {
  Layout { block_size, inline_size, scheme }
}

test "the regions of a small volume, worked by hand" {
  // A block has 4,096 bits, 128 links, or two records of 232 bytes.
  geometry = Geometry.of(layout(512, 200, :chain), 5000 * 512 + 100, 4097) else panic("it fits")
  expect geometry.blocks == 5000
  expect (geometry.block_bitmap_blocks, geometry.record_bitmap_blocks) == (2, 2)
  expect (geometry.chain_blocks, geometry.table_blocks) == (40, 2049)
  expect geometry.heap_blocks == 5000 - 1 - 2 - 2 - 40 - 2049
}

test "the smallest volume is four blocks" {
  expect Geometry.of(layout(512, 0, :extents), 2048, 8)?.heap_blocks == 0
  expect Geometry.of(layout(512, 0, :extents), 2047, 8) is none
  expect Geometry.of(layout(512, 0, :extents), 2048, 9) is none
  expect Geometry.of(layout(512, 0, :extents), 0, 1) is none
}

test "32-bit pointers reach only part of a large device" {
  expect Geometry.of(layout(512, 0, each(Scheme.indirect, :chain)), 1 << 42, 1)?.blocks == 1 << 32
  expect Geometry.of(layout(512, 0, :extents), 1 << 42, 1)?.blocks == 1 << 33
}

test "a record has to fit in a block" {
  expect Layout.of(512, 480, :extents)?.record_size() == 512
  expect Layout.of(512, 481, :extents) is none
}

test "a volume is cut to just the records and blocks that are asked for" (records: u16, heap: u32) {
  layout = Layout { block_size: 512, inline_size: 0, scheme: each(Scheme.all) }
  whole = Geometry.of(layout, 1 << 50, 1 << 20) else panic("it can be formatted")
  cut = whole.cut_to(Int(records) + 1, heap / 2)
  expect (cut.records, cut.heap_blocks) == (Int(records) + 1, heap / 2)
  expect cut.device_size == cut.blocks * 512
}
