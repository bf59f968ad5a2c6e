test "a huge disk stores only what's written" {
  var disk = Disk(1 << 56, 512)
  last = (1 << 56) - 2
  disk.bytes_to_write(last, 2).copy_from([7, 9])
  expect disk.bytes(last - 1, 3) == [0, 7, 9]
  expect disk.block(5).all(byte => byte == 0)
  expect disk.stored_blocks() == 1
}

test "a range of bits is set, and no others" (first: u16, count: u8) {
  // This range is often across the edge of a word, and sometimes of a block.
  start = 3900 + Int(first) % 300
  var disk = Disk(4 * 512, 512)
  disk.set_bits(1, start, count)
  for bit in 0..2 * 4096 {
    is_set = (disk.bytes(512 + bit / 8, 1)[0] >> (bit % 8)) & 1 == 1
    expect is_set == (start <= bit < start + count)
  }
}
