// Measures a volume from the bytes on its disk alone, as a file system checker would. It walks the
// folders from the root, follows every pointer, and compares what it reached with the bitmaps.
import bitset { BitSet }
import ./disk { Disk }
import ./encoding { Header, Superblock, block_bitmap_at, end_of_chain, load_size }
import ./geometry { entry_header_size, extent_size, header_size, indirect_levels, pointer_size }
import ./space { Space, Usage }

pub data Audit { usage: Usage, files: Size }

pub table Damage | message: LogLine {
  superblock     | "the superblock can't be read"
  bad_record     | "an entry names a record that's missing, or that another entry names"
  bad_block      | "a pointer leads outside the heap, or to a block that's already in use"
  bad_length     | "a record's size doesn't match its blocks"
  bad_entry      | "a folder's entry is cut short"
  block_bitmap   | "the block bitmap doesn't match the blocks in use"
  record_bitmap  | "the record bitmap doesn't match the records in use"
}

data Run { first: Size, count: Size }

type Walk {
  disk: read Disk,
  superblock: Superblock,
  seen_blocks: BitSet = BitSet(),
  seen_records: BitSet = BitSet(),
  unread_records: List<Size> = [],
  runs: List<Run> = [],  // The blocks of the record that's being read.
  space: Space = Space {},
  files: Size = 0,
}

pub fn measure(disk: Disk) -> Audit fails Damage {
  superblock = Superblock.load(disk.block(0)) else fail Damage.superblock
  var walk = Walk { disk, superblock }
  _ = walk.seen_blocks.add_range(0, superblock.heap_at)
  walk.read_record(encoding.root_record)
  days = walk.unread_records.size
  while walk.unread_records.pop() is some(record) { walk.read_record(record) }

  if not walk.bitmap_matches(block_bitmap_at, superblock.record_bitmap_at, walk.seen_blocks) {
    fail Damage.block_bitmap
  }

  if not walk.bitmap_matches(superblock.record_bitmap_at, superblock.chain_at, walk.seen_records) {
    fail Damage.record_bitmap
  }

  usage = Usage {
    days,
    records: walk.seen_records.count(),
    blocks: walk.seen_blocks.count() - superblock.heap_at,
    space: walk.whole_space(),
  }

  Audit { usage, files: walk.files }
}

fn Walk.bitmap_matches(self, first_block: Size, end_block: Size, seen: BitSet) -> Bool {
  words = seen.key()
  words_per_block = @disk.block_size / 8
  for offset in 0..end_block - first_block {
    block = @disk.block(first_block + offset)
    for word in 0..words_per_block {
      expected = words.get(offset * words_per_block + word) else 0  // A set omits its last zeros.
      if block.load_le64(word * 8) != expected { return false }
    }
  }

  words.size <= (end_block - first_block) * words_per_block
}

// Adds the parts of the device that no record leads to.
fn Walk.whole_space(self) -> Space {
  Superblock { layout, blocks, records, record_bitmap_at, chain_at, table_at, heap_at } =
    @superblock
  block_size = layout.block_size
  Space {
    ..@space,
    superblock: block_bitmap_at * block_size,
    block_bitmap: (record_bitmap_at - block_bitmap_at) * block_size,
    record_bitmap: (chain_at - record_bitmap_at) * block_size,
    chain_table: (table_at - chain_at) * block_size,
    unused_records: (records - @seen_records.count()) * layout.record_size(),
    table_padding: (heap_at - table_at) * block_size - records * layout.record_size(),
    unreachable: @disk.size - blocks * block_size,
    free: (blocks - @seen_blocks.count()) * block_size,
  }
}

fn Walk.read_record(edit self, number: Size) {
  if number >= @superblock.records or not @seen_records.add(number) { fail Damage.bad_record }
  disk = @disk
  layout = @superblock.layout
  record = disk.bytes(@superblock.record_address(number), layout.record_size())
  header = Header.load(record) else fail Damage.bad_record
  body = record[header_size..]
  if header.kind is :file { @files += 1 }

  if header.is_inline {
    if header.size > layout.inline_size { fail Damage.bad_length }
    @space.used_records += record.size - header.size
    match header.kind {
      :file => @space.data_inline += header.size
      :folder => if @read_entries(body) != header.size { fail Damage.bad_length }
    }

    return
  }

  @space.used_records += record.size
  @find_runs(header, body)
  slack = @runs.sum(run => run.count) * layout.block_size - header.size
  if not (0 <= slack < layout.block_size) { fail Damage.bad_length }
  match header.kind {
    :file => {
      @space.data_in_blocks += header.size
      @space.file_slack += slack
    }
    :folder => for run in copy @runs {
      for block in run.first..run.first + run.count {
        used = @read_entries(disk.block(block))
        @space.folder_slack += layout.block_size - used
      }
    }
  }
}

// Queues the records that these entries name, and returns how many bytes the entries take.
fn Walk.read_entries(edit self, bytes: [u8]) -> Size {
  var at = 0
  while at < bytes.size and bytes[at] != 0 {
    end = at + entry_header_size + bytes[at]
    if end > bytes.size { fail Damage.bad_entry }
    @unread_records.push(load_size(bytes, at + 1) else fail Damage.bad_record)
    at = end
  }

  @space.folder_entries += at
  at
}

fn Walk.find_runs(edit self, header: Header, body: [u8]) {
  @runs.clear()
  match @superblock.layout.scheme {
    :indirect => {
      direct = @superblock.layout.direct_pointers()
      @follow_pointers(body[..direct * pointer_size], 0)
      for level in 0..indirect_levels {
        at = (direct + level) * pointer_size
        @follow_pointers(body[at..at + pointer_size], level + 1)
      }
    }
    :extents => @follow_extents(body, header.depth)
    :chain => {
      links = @superblock.chain_at * @disk.block_size
      var block: Size = body.load_le32(0)
      while block != end_of_chain {
        @add_run(block, 1)
        block = @disk.bytes(links + block * pointer_size, pointer_size).load_le32(0)
      }
    }
  }
}

// `depth` is how many levels of blocks lie between these slots and the contents.
fn Walk.follow_pointers(edit self, slots: [u8], depth: Int) fails Damage {
  disk = @disk
  for at in 0..slots.size by pointer_size {
    block = slots.load_le32(at)
    if block == 0 { break }
    if depth == 0 {
      @add_run(block, 1)
    } else {
      @add_pointer_block(block)
      @follow_pointers(disk.block(block), depth - 1)
    }
  }
}

fn Walk.follow_extents(edit self, slots: [u8], depth: Int) fails Damage {
  disk = @disk
  for at in 0..=slots.size - extent_size by extent_size {
    block = load_size(slots, at) else fail Damage.bad_block
    if block == 0 { break }
    if depth == 0 {
      @add_run(block, slots.load_le32(at + 8))
    } else {
      @add_pointer_block(block)
      @follow_extents(disk.block(block), depth - 1)
    }
  }
}

fn Walk.add_pointer_block(edit self, block: Size) {
  @mark_seen(block, 1)
  @space.pointer_blocks += @disk.block_size
}

fn Walk.add_run(edit self, first: Size, count: Size) {
  @mark_seen(first, count)
  if edit @runs.last() is some(last) and last.first + last.count == first {
    last.count += count
  } else {
    @runs.push(Run { first, count })
  }
}

// The blocks before the heap are seen from the start, so a pointer to one of them is refused too.
fn Walk.mark_seen(edit self, first: Size, count: Size) {
  if first + count > @superblock.blocks or @seen_blocks.add_range(first, first + count) != count {
    fail Damage.bad_block
  }
}
