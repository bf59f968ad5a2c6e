// The bytes of a superblock and of a record's header, which the builder writes and the audit reads.
// geometry.stet describes the volume that they're in.
import ./geometry { BlockSize, Geometry, Layout, Scheme, header_size }

const magic: Str = "VOLGEOM1"

pub const block_bitmap_at = 1
pub const root_record = 0

// No file can have block 1, so it marks the end of a chain.
pub const end_of_chain = 1

// A field that ends in `_at` is the first block of a region.
pub data Superblock {
  layout: Layout,
  blocks: Size,
  records: Size,
  record_bitmap_at: Size,
  chain_at: Size,
  table_at: Size,
  heap_at: Size,
}

pub fn Superblock.of(geometry: Geometry) -> Superblock {
  record_bitmap_at = block_bitmap_at + geometry.block_bitmap_blocks
  chain_at = record_bitmap_at + geometry.record_bitmap_blocks
  table_at = chain_at + geometry.chain_blocks
  Superblock {
    layout: geometry.layout,
    blocks: geometry.blocks,
    records: geometry.records,
    record_bitmap_at,
    chain_at,
    table_at,
    heap_at: table_at + geometry.table_blocks,
  }
}

pub fn Superblock.record_address(self, record: Size) -> Size {
  per_block = @layout.records_per_block()
  (@table_at + record / per_block) * @layout.block_size + record % per_block * @layout.record_size()
}

// The magic is followed by nine numbers of eight bytes each.
pub fn Superblock.store(self, edit block: [u8]) {
  block[..8].copy_from(magic)
  numbers: [Int; 9] = [
    @layout.block_size,
    @layout.inline_size,
    Int(@layout.scheme),
    @blocks,
    @records,
    @record_bitmap_at,
    @chain_at,
    @table_at,
    @heap_at,
  ]
  for index, number in numbers { block.store_le64(8 + 8 * index, u64(number)) }
}

pub fn Superblock.load(block: [u8]) -> Superblock? {
  if not block.starts_with(magic) { return none }
  block_size = try BlockSize.of(try load_size(block, 8))
  scheme = try Scheme.all.get(try load_size(block, 24))
  Superblock {
    layout: try Layout.of(block_size, try load_size(block, 16), scheme),
    blocks: try load_size(block, 32),
    records: try load_size(block, 40),
    record_bitmap_at: try load_size(block, 48),
    chain_at: try load_size(block, 56),
    table_at: try load_size(block, 64),
    heap_at: try load_size(block, 72),
  }
}

pub fn load_size(bytes: [u8], at: Int) -> Size? { Size.of(try bytes.le64(at)) }

pub type Kind = file | folder

pub data Header {
  kind: Kind,
  is_inline: Bool = true,
  depth: u8 = 0,     // The levels of blocks in its tree of extents.
  size: Size = 0,    // A folder's size is where its last entry ends.
  mapped: Size = 0,  // How many extents it has, or under the other schemes how many blocks.
}

// A first byte of 0 is an unused record. Bytes 3 to 7 and 24 to 31 are set aside for a mode, an
// owner and a time.
pub fn Header.store(self, edit record: [u8]) {
  require record.size >= header_size

  record[0] = u8(Int(@kind) + 1)
  record[1] = u8(Int(@is_inline))
  record[2] = @depth
  record.store_le64(8, u64(@size))
  record.store_le64(16, u64(@mapped))
}

pub fn Header.load(record: [u8]) -> Header? {
  require record.size >= header_size

  Header {
    kind: try Kind.all.get(Int(record[0]) - 1),
    is_inline: record[1] != 0,
    depth: record[2],
    size: try load_size(record, 8),
    mapped: try load_size(record, 16),
  }
}
