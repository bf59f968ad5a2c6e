// The dimensions of a volume. Its regions are whole blocks, in this order:
//
//   superblock     one block, which says where the rest are
//   block bitmap   a bit for each block
//   record bitmap  a bit for each record
//   chain table    under the chain scheme only, the next block after each block
//   record table   a record for each file and folder, none of which crosses a block's edge
//   heap           the blocks of files, folders and pointers
//
// A record is a header and a body. The body holds a small file or folder itself, which is then
// "inline", and otherwise the pointers that lead to its blocks.
import ./units

pub const header_size = 32
pub const min_body_size = 32

pub const pointer_size = 4
pub const indirect_levels = 3

pub const extent_size = 12
pub const max_extent_blocks = 32_768

// A folder's entry is the name's length, the record's number and the name. None crosses a block's
// edge.
pub const entry_header_size = 9

// The root folder has a folder for each day, whose name is as long as 2027-01-07.
pub const day_name_size = 10

// How a record finds its blocks, and how many blocks of a device its pointers can address.
// - indirect: as in ext2, a pointer to each block, with the last three in the body leading through
//   one, two and three levels of pointer blocks.
// - extents: as in ext4, runs of blocks, in a tree once the body is full. A folder grows a block at
//   a time, and has an extent for each.
// - chain: as in FAT, the first block, and one table that links each block to the next.
pub table Scheme | max_blocks: Size {
  indirect       | 1 << 32
  extents        | 1 << 56
  chain          | 1 << 32
}

pub type BlockSize = Int where 512 <= it <= 1 << 20 and it.is_power_of_two()

pub data Layout { block_size: BlockSize, inline_size: Size, scheme: Scheme }
  where header_size + inline_size <= block_size

// Returns none if a record wouldn't fit in a block.
pub fn Layout.of(block_size: BlockSize, inline_size: Size, scheme: Scheme) -> Layout? {
  if header_size + inline_size > block_size { return none }
  Layout { block_size, inline_size, scheme }
}

pub fn Layout.body_size(self) -> Size { max(@inline_size, min_body_size) }
pub fn Layout.record_size(self) -> Size { header_size + @body_size() }
pub fn Layout.records_per_block(self) -> Size { @block_size / @record_size() }
pub fn Layout.direct_pointers(self) -> Size { @body_size() / pointer_size - indirect_levels }
pub fn Layout.pointers_per_block(self) -> Size { @block_size / pointer_size }
pub fn Layout.extents_per_body(self) -> Size { @body_size() / extent_size }
pub fn Layout.extents_per_block(self) -> Size { @block_size / extent_size }

pub fn Layout.description(self) -> Text {
  "{units.size_text(@block_size)} blocks, {@record_size()}-byte records "
    + "with {@inline_size} bytes inline, {@scheme.name}"
}

// The root folder needs a record.
pub type RecordCount = Size where it >= 1

pub type Geometry {
  pub readonly layout: Layout,
  pub readonly device_size: Size,
  pub readonly records: RecordCount,
  pub readonly blocks: Size,
  pub readonly block_bitmap_blocks: Size,
  pub readonly record_bitmap_blocks: Size,
  pub readonly chain_blocks: Size,
  pub readonly table_blocks: Size,
  pub readonly heap_blocks: Size,
}
  // The regions fill the volume, which is inside the device and within its pointers' reach.
  claim 1
      + @block_bitmap_blocks
      + @record_bitmap_blocks
      + @chain_blocks
      + @table_blocks
      + @heap_blocks
    == @blocks
  claim @blocks * @layout.block_size <= @device_size and @blocks <= @layout.scheme.max_blocks

  // No region is too small for what it has to hold.
  claim @block_bitmap_blocks * @layout.block_size * 8 >= @blocks
  claim @record_bitmap_blocks * @layout.block_size * 8 >= @records
  claim @table_blocks * @layout.records_per_block() >= @records
  claim if @layout.scheme is :chain { @chain_blocks * @layout.block_size >= @blocks * pointer_size }

  // Nor does one have a block to spare, and no block that could be used is left out. A build can't
  // show this, since the builder is given the same dimensions as the forecast.
  claim (@block_bitmap_blocks - 1) * @layout.block_size * 8 < @blocks
  claim (@record_bitmap_blocks - 1) * @layout.block_size * 8 < @records
  claim (@table_blocks - 1) * @layout.records_per_block() < @records
  claim if @layout.scheme is :chain {
    (@chain_blocks - 1) * @layout.block_size < @blocks * pointer_size
  } else {
    @chain_blocks == 0
  }
  claim (@blocks + 1) * @layout.block_size > @device_size or @blocks == @layout.scheme.max_blocks

pub spec fn Geometry.is_on(self, layout: Layout, device_size: Size) -> Bool {
  @layout == layout and @device_size == device_size
}

// Returns none if the device is too small to be formatted this way.
pub fn Geometry.of(layout: Layout, device_size: Size, records: RecordCount) -> Geometry? {
  claim if result is some(volume) {
    volume.is_on(layout, device_size) and volume.records == records
  }

  // It's refused only if no volume has that many records, and fewer never leave a smaller heap.
  claim every other: Geometry {
    if other.is_on(layout, device_size) and other.records >= records {
      result is some(volume) and volume.heap_blocks >= other.heap_blocks
    }
  }

  block_size = layout.block_size
  blocks = min(device_size / block_size, layout.scheme.max_blocks)
  block_bitmap_blocks = blocks.ceil_div(block_size * 8)
  record_bitmap_blocks = records.ceil_div(block_size * 8)
  chain_size = if layout.scheme is :chain { blocks * pointer_size } else { 0 }
  chain_blocks = chain_size.ceil_div(block_size)
  table_blocks = records.ceil_div(layout.records_per_block())
  fixed_blocks = 1 + block_bitmap_blocks + record_bitmap_blocks + chain_blocks + table_blocks
  prove every other: Geometry {
    if other.is_on(layout, device_size) and other.records >= records {
      other.blocks == blocks and other.heap_blocks <= blocks - fixed_blocks
    }
  } by {
    prove other.blocks == blocks
    prove other.block_bitmap_blocks >= block_bitmap_blocks
    prove other.record_bitmap_blocks >= record_bitmap_blocks
    prove other.chain_blocks >= chain_blocks
    prove other.table_blocks >= table_blocks
  }

  Geometry {
    layout,
    device_size,
    records,
    blocks,
    block_bitmap_blocks,
    record_bitmap_blocks,
    chain_blocks,
    table_blocks,
    heap_blocks: try Size.of(blocks - fixed_blocks),
  }
}

// Returns this volume with fewer records and a smaller heap, on a device that's cut down to match.
pub fn Geometry.cut_to(self, records: RecordCount, heap_blocks: Size) -> Geometry {
  require records <= @records and heap_blocks <= @heap_blocks
  claim result.layout == @layout and result.records == records and result.heap_blocks == heap_blocks

  // Each cut shrinks the bitmap and the chain table too, which gives a little back to the heap.
  var blocks = @blocks
  loop {
    volume = Geometry.of(@layout, blocks * @layout.block_size, records)
      else panic("only spare blocks are cut")
    if volume.heap_blocks == heap_blocks { return volume }
    blocks -= volume.heap_blocks - heap_blocks
  }
}
