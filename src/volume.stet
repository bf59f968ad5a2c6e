// Formats a simulated disk and fills it, a file at a time. It knows nothing of the forecast's
// arithmetic, so that each checks the other. The blocks of a file's contents are allocated and
// linked but left as zeros, which costs no memory.
import ./disk { Disk }
import ./encoding { Header, Kind, Superblock, block_bitmap_at, end_of_chain }
import ./forecast { Resource }
import ./geometry {
  Geometry, day_name_size, entry_header_size, extent_size, header_size, indirect_levels,
  max_extent_blocks, pointer_size,
}
import ./workload { NameSize, Workload }

// Nothing is ever deleted, so records and blocks are handed out in order.
pub type Volume {
  pub readonly disk: Disk,
  superblock: Superblock,
  next_record: Size,
  next_block: Size,
  root: Node,
}

// A file or folder that's being written. Its body is edited on the disk, and `close` writes its
// header.
data Node { address: Size, header: Header, last_block: Size = 0, room: Size = 0 }

fn Node.body(self) -> Size { @address + header_size }

// Folders of one shape, whose records are allocated but not yet written.
data Unwritten { shape: Size, first_record: Size, count: Size }

pub fn format(geometry: Geometry) -> Volume {
  superblock = Superblock.of(geometry)
  var disk = Disk(geometry.device_size, geometry.layout.block_size)
  superblock.store(edit disk.block_to_write(0))
  disk.set_bits(block_bitmap_at, 0, superblock.heap_at)
  disk.set_bits(superblock.record_bitmap_at, encoding.root_record, 1)

  root = new_node(superblock, encoding.root_record, :folder)
  var volume = Volume { disk, superblock, next_record: 1, next_block: superblock.heap_at, root }
  volume.close(root)
  volume
}

// If this fails, the day is left half written, and the volume is of no more use.
pub fn Volume.add_day(edit self, workload: Workload) fails Resource {
  day_record = @allocate_records(1)
  var root = @root
  @add_entry(edit root, day_record, day_name_size)
  @close(root)
  @root = root

  var unwritten: List<Unwritten> = [Unwritten { shape: 0, first_record: day_record, count: 1 }]
  while unwritten.pop() is some(next) {
    if next.count > 1 {
      unwritten.push(Unwritten {
        ..next,
        first_record: next.first_record + 1,
        count: next.count - 1,
      })
    }

    var folder = new_node(@superblock, next.first_record, :folder)
    for group in workload.shapes[next.shape].groups {
      first_record = @allocate_records(group.count)
      for record in first_record..first_record + group.count {
        @add_entry(edit folder, record, group.name_size)
        if group.content is :files(size) { @write_file(record, size) }
      }

      if group.content is :folders(shape) {
        unwritten.push(Unwritten { shape, first_record, count: group.count })
      }
    }

    @close(folder)
  }
}

fn new_node(superblock: Superblock, record: Size, kind: Kind) -> Node {
  Node { address: superblock.record_address(record), header: Header { kind } }
}

fn Volume.close(edit self, node: Node) {
  node.header.store(edit @disk.bytes_to_write(node.address, header_size))
}

fn Volume.allocate_records(edit self, count: Size) -> Size {
  if count > @superblock.records - @next_record { fail Resource.records }
  @disk.set_bits(@superblock.record_bitmap_at, @next_record, count)
  replace(edit @next_record, @next_record + count)
}

fn Volume.allocate_blocks(edit self, count: Size) -> Size {
  if count > @superblock.blocks - @next_block { fail Resource.blocks }
  @disk.set_bits(block_bitmap_at, @next_block, count)
  replace(edit @next_block, @next_block + count)
}

fn Volume.block_address(self, block: Size) -> Size { block * @disk.block_size }

fn Volume.write_file(edit self, record: Size, size: Size) {
  var file = new_node(@superblock, record, :file)
  file.header.size = size
  if size > @superblock.layout.inline_size {
    file.header.is_inline = false
    count = size.ceil_div(@disk.block_size)
    first = @allocate_blocks(count)
    @link(edit file, first, count)
  }

  @close(file)
}

fn Volume.add_entry(edit self, edit folder: Node, record: Size, name_size: NameSize) {
  size = entry_header_size + name_size
  if folder.header.is_inline and folder.header.size + size > @superblock.layout.inline_size {
    block = @move_body_to_block(folder)
    folder.header.is_inline = false
    folder.room = @disk.block_size - folder.header.size
    @link(edit folder, block, 1)
  }

  var address = folder.body() + folder.header.size
  if not folder.header.is_inline {
    if size > folder.room {
      block = @allocate_blocks(1)
      @link(edit folder, block, 1)
      folder.header.size += folder.room
      folder.room = @disk.block_size
    }

    address = @block_address(folder.last_block + 1) - folder.room
    folder.room -= size
  }

  folder.header.size += size
  edit entry = @disk.bytes_to_write(address, size)
  entry[0] = u8(name_size)
  entry.store_le64(1, u64(record))
  entry[entry_header_size..].fill('n')  // A workload gives only the lengths of names.
}

// Empties a record's body into the start of a new block, and returns the block.
fn Volume.move_body_to_block(edit self, node: Node) -> Size {
  block = @allocate_blocks(1)
  size = @superblock.layout.body_size()
  body = copy @disk.bytes(node.body(), size)
  @disk.block_to_write(block)[..size].copy_from(body)
  @disk.bytes_to_write(node.body(), size).fill(0)
  block
}

// Adds a run of blocks to the end of a file or folder.
fn Volume.link(edit self, edit node: Node, first: Size, count: Size) {
  match @superblock.layout.scheme {
    :indirect => for block in first..first + count { @add_pointer(edit node, block) }
    :extents => for done in 0..count by max_extent_blocks {
      @add_extent(edit node, first + done, min(count - done, max_extent_blocks))
    }
    :chain => @add_to_chain(edit node, first, count)
  }

  node.last_block = first + count - 1
}

fn Volume.add_pointer(edit self, edit node: Node, block: Size) {
  address = @pointer_address(node, node.header.mapped)
  @store_pointer(address, block)
  node.header.mapped += 1
}

// Returns where the pointer to a node's block at this position goes.
fn Volume.pointer_address(edit self, node: Node, position: Size) -> Size {
  layout = @superblock.layout
  direct = layout.direct_pointers()
  if position < direct { return node.body() + position * pointer_size }

  var index = position - direct, reach = 1
  for level in 0..indirect_levels {
    reach *= layout.pointers_per_block()
    if index < reach {
      return @descend(node.body() + (direct + level) * pointer_size, index, reach, pointer_size)
    }

    index -= reach
  }

  fail Resource.reach
}

fn Volume.add_extent(edit self, edit node: Node, first: Size, count: Size) {
  layout = @superblock.layout
  var reach = layout.extents_per_block().pow(node.header.depth)
  if node.header.mapped == layout.extents_per_body() * reach {
    block = @move_body_to_block(node)
    @store_pointer(node.body(), block)
    node.header.depth += 1
    reach *= layout.extents_per_block()
  }

  top = node.body() + node.header.mapped / reach * extent_size
  address = @descend(top, node.header.mapped % reach, reach, extent_size)
  edit extent = @disk.bytes_to_write(address, extent_size)
  extent.store_le64(0, u64(first))
  extent.store_le32(8, u32(count))
  node.header.mapped += 1
}

// Starts at the slot of a tree that leads to `reach` leaves, and returns the address of the leaf at
// this index. It allocates the blocks on the way that are missing.
fn Volume.descend(edit self, top: Size, index: Size, reach: Size, slot_size: Size) -> Size {
  slots_per_block = @disk.block_size / slot_size
  var address = top, below = reach
  while below > 1 {
    var block = @load_pointer(address)
    if block == 0 {
      block = @allocate_blocks(1)
      @store_pointer(address, block)
    }

    below /= slots_per_block
    address = @block_address(block) + index / below % slots_per_block * slot_size
  }

  address
}

// The body holds the chain's first block.
fn Volume.add_to_chain(edit self, edit node: Node, first: Size, count: Size) {
  links = @block_address(@superblock.chain_at)
  tail = if node.header.mapped == 0 { node.body() } else { links + node.last_block * pointer_size }
  @store_pointer(tail, first)

  last = first + count - 1
  for block in first..last { @store_pointer(links + block * pointer_size, block + 1) }
  @store_pointer(links + last * pointer_size, end_of_chain)
  node.header.mapped += count
}

// A block's number takes eight bytes in a tree of extents, and four under the other schemes.
fn Volume.store_pointer(edit self, address: Size, block: Size) {
  if @superblock.layout.scheme is :extents {
    @disk.bytes_to_write(address, 8).store_le64(0, u64(block))
  } else {
    @disk.bytes_to_write(address, pointer_size).store_le32(0, u32(block))
  }
}

fn Volume.load_pointer(self, address: Size) -> Size {
  if @superblock.layout.scheme is :extents {
    Size(@disk.bytes(address, 8).load_le64(0))
  } else {
    @disk.bytes(address, pointer_size).load_le32(0)
  }
}
