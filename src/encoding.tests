test "a superblock reads back" (superblock: Superblock) {
  var block = [u8(0); 512]
  expect Superblock.load(block) is none
  superblock.store(edit block)
  expect Superblock.load(block) == superblock
}

test "a header reads back" (header: Header) {
  var record = [u8(0); header_size]
  expect Header.load(record) is none
  header.store(edit record)
  expect Header.load(record) == header
}

test "a record that would cross a block's edge starts the next block" {
  layout = Layout { block_size: 512, inline_size: 200, scheme: :extents }
  superblock = Superblock.of(Geometry.of(layout, 8192, 5) else panic("it fits"))
  expect [0, 1, 2].map(record => superblock.record_address(record)) == [1536, 1768, 2048]
}
