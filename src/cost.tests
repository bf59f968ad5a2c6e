import ./geometry { Scheme }
import ./samples { small_layout }

test "a day, worked by hand" {
  described = workload.parse("""
    2 folders name 1
      30 files name 11 size 96
      1 file name 11 size 3000
    """)
  expect of_day(small_layout(:indirect, 96), described).cost == Cost {
    records: 1 + 2 + 62,
    file_blocks: 2 * 6,
    folder_blocks: 2 * 2,
    file_bytes_in_blocks: 6000,
    file_bytes_inline: 60 * 96,
    entry_bytes_in_blocks: 62 * 20,
    entry_bytes_inline: 2 * 10,
  }

  expect of_day(small_layout(:indirect, 95), described).cost.file_blocks == 2 * 6 + 60
  expect of_day(small_layout(:indirect), described).cost.pointer_blocks == 2
}

test "indirect blocks, at the edge of each level" {
  layout = small_layout(:indirect)
  single = 5 + 128
  double = single + 128 * 128
  triple = double + 128 * 128 * 128
  expect [5, 6, single].map(n => indirect_blocks(layout, n)) == [0, 1, 1]
  expect [single + 1, double].map(n => indirect_blocks(layout, n)) == [3, 130]
  expect [double + 1, triple].map(n => indirect_blocks(layout, n)) == [133, 130 + 1 + 128 + 16_384]
  expect indirect_reach(layout) == triple
  expect indirect_blocks(layout, triple + 1) == indirect_blocks(layout, triple)
}

test "extent blocks, at the edge of each level" {
  expect [2, 3, 42, 43, 84, 85].map(n => extent_tree_blocks(small_layout(:extents), n))
    == [0, 1, 1, 2, 2, 4]
}

test "packing a group at once is like packing its entries one by one" (groups: [(u8, NameSize)]) {
  var entries = Entries {}, blocks: List<Int> = []
  for (count, name_size) in groups {
    entries.add(small_layout(:chain), count, name_size)
    for _ in 0..count {
      if blocks.last() is not some(used) or used + 9 + name_size > 512 { blocks.push(0) }
      blocks[blocks.size - 1] += 9 + name_size
    }
  }

  expect (entries.blocks, entries.bytes) == (blocks.size, blocks.sum())
}

test "the largest days don't overflow" {
  layout = Layout { block_size: each(512, 1 << 20), inline_size: 0, scheme: each(Scheme.all) }
  most = (1 << 50) - 1
  expect of_day(layout, workload.parse("{most} files name 255 size 64")).cost.file_blocks == most
  expect of_day(layout, workload.parse("1 file name 1 size 64PiB")).cost.is_out_of_reach
    == (layout.scheme is :indirect and layout.block_size == 512)
}
