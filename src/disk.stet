// A simulated device. It keeps only the blocks that have been written, and the rest read as zeros.
// Numbers are little-endian, addresses count bytes, and no access may cross a block's edge.
import ./geometry { BlockSize }

pub type Disk {
  pub readonly size: Size,
  pub readonly block_size: BlockSize,
  written: Map<Int, List<u8>>,
  zeros: List<u8>,
}

pub fn Disk.new(size: Size, block_size: BlockSize) -> Disk {
  Disk { size, block_size, written: Map(), zeros: List.filled(block_size, u8(0)) }
}

pub fn Disk.stored_blocks(self) -> Size { @written.size }

pub fn Disk.block(self, number: Size) -> [u8] {
  require (number + 1) * @block_size <= @size

  if @written.get(number) is some(bytes) { bytes } else { @zeros }
}

pub fn Disk.block_to_write(edit self, number: Size) -> edit [u8] {
  require (number + 1) * @block_size <= @size

  block_size = @block_size
  @written.get_or_insert_by(number, () => List.filled(block_size, u8(0)))[..]
}

pub fn Disk.bytes(self, address: Size, count: Size) -> [u8] {
  at = address & (@block_size - 1)
  @block(address >> @block_size.trailing_zeros())[at..at + count]
}

pub fn Disk.bytes_to_write(edit self, address: Size, count: Size) -> edit [u8] {
  at = address & (@block_size - 1)
  @block_to_write(address >> @block_size.trailing_zeros())[at..at + count]
}

// Sets a range of bits in the bitmap that starts at this block.
pub fn Disk.set_bits(edit self, bitmap: Size, first: Size, count: Size) {
  end = first + count
  var bit = first
  while bit < end {
    width = min(end - bit, 64 - bit % 64)
    mask = (u64.max_value() >> (64 - width)) << (bit % 64)
    edit word = @bytes_to_write(bitmap * @block_size + bit / 64 * 8, 8)
    word.store_le64(0, word.load_le64(0) | mask)
    bit += width
  }
}
