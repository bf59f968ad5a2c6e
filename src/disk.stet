// A simulated device. It keeps only the blocks that have been written, and the rest read as zeros.
// Numbers are little-endian, addresses count bytes, and no access may cross a block's edge.
import ./geometry { BlockSize }

// At this one size the allocator takes a seventh more than it's asked for, and --memory's margin is
// a tenth. So such blocks are allocated in pairs. test/memory.sh measures every size.
const paired_size = 8192

// Where a block's bytes are kept. A slab holds one block, or a pair.
data Place { slab: Size, at: Size }

pub type Disk {
  pub readonly size: Size,
  pub readonly block_size: BlockSize,
  written: Map<Int, Place>,
  slabs: List<List<u8>>,
  zeros: List<u8>,
  last_written: (Size, Place)? = none,  // A run of writes to one block looks it up only once.
}

pub fn Disk.new(size: Size, block_size: BlockSize) -> Disk {
  Disk { size, block_size, written: Map(), slabs: [], zeros: List.filled(block_size, u8(0)) }
}

pub fn Disk.stored_blocks(self) -> Size { @written.size }

pub fn Disk.block(self, number: Size) -> [u8] {
  require (number + 1) * @block_size <= @size

  place = @written.get(number) else return @zeros
  @slabs[place.slab][place.at..place.at + @block_size]
}

pub fn Disk.block_to_write(edit self, number: Size) -> edit [u8] {
  require (number + 1) * @block_size <= @size

  place = match @last_written {
    some((last, its_place)) if last == number => its_place
    else => @written.get(number) else @make_room(number)
  }

  @last_written = (number, place)
  @slabs[place.slab][place.at..place.at + @block_size]
}

fn Disk.make_room(edit self, number: Size) -> Place {
  per_slab = if @block_size == paired_size { 2 } else { 1 }
  place = Place { slab: @written.size / per_slab, at: @written.size % per_slab * @block_size }
  if place.at == 0 { @slabs.push(List.filled(per_slab * @block_size, u8(0))) }
  @written[number] = place
  place
}

pub fn Disk.bytes(self, address: Size, count: Size) -> [u8] {
  at = address & (@block_size - 1)
  @block(address >> @block_size.trailing_zeros())[at..at + count]
}

pub fn Disk.bytes_to_write(edit self, address: Size, count: Size) -> edit [u8] {
  at = address & (@block_size - 1)
  @block_to_write(address >> @block_size.trailing_zeros())[at..at + count]
}

// Sets a range of bits in the bitmap that starts at this block.
pub fn Disk.set_bits(edit self, bitmap: Size, first: Size, count: Size) {
  end = first + count
  var bit = first
  while bit < end {
    width = min(end - bit, 64 - bit % 64)
    mask = (u64.max_value() >> (64 - width)) << (bit % 64)
    edit word = @bytes_to_write(bitmap * @block_size + bit / 64 * 8, 8)
    word.store_le64(0, word.load_le64(0) | mask)
    bit += width
  }
}
