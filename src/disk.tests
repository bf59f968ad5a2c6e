test "a huge disk stores only what's written" {
  var disk = Disk(1 << 56, 512)
  last = (1 << 56) - 2
  disk.bytes_to_write(last, 2).copy_from([7, 9])
  expect disk.bytes(last - 1, 3) == [0, 7, 9]
  expect disk.block(5).all(byte => byte == 0)
  expect disk.stored_blocks() == 1
}

test "a range of bits is set, and no others" (first: u16, count: u8) {
  // This range is often across the edge of a word, and sometimes of a block.
  start = 3900 + Int(first) % 300
  var disk = Disk(4 * 512, 512)
  disk.set_bits(1, start, count)
  for bit in 0..2 * 4096 {
    is_set = (disk.bytes(512 + bit / 8, 1)[0] >> (bit % 8)) & 1 == 1
    expect is_set == (start <= bit < start + count)
  }
}

test "blocks keep their own bytes whether or not they share a slab" {
  block_size: BlockSize = each(512, paired_size, 1 << 20)
  count = 5
  var disk = Disk(1 << 40, block_size)
  for number in reverse 1..=count {
    edit block = disk.block_to_write(number)
    expect block.size == block_size and block.load_le64(0) == 0
    block.store_le64(0, u64(number))
    block.store_le64(block_size - 8, u64(number))
  }

  // Block 0 was never written.
  for number in 0..=count {
    block = disk.block(number)
    expect block.size == block_size
    expect block.load_le64(0) == u64(number) and block.load_le64(block_size - 8) == u64(number)
  }

  expect disk.stored_blocks() == count
}
