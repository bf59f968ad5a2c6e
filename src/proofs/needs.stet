part of needs

proof fn packing_only_grows(layout: Layout, fewer: Int, more: Int, name_size: NameSize) {
  spec small = Packing {}.with_entries(layout, fewer, name_size)
  spec large = Packing {}.with_entries(layout, more, name_size)

  require 0 <= fewer <= more

  claim 0 <= small.blocks <= large.blocks and small.bytes <= large.bytes

  decreases more

  if more > 0 {
    packing_only_grows(layout, min(fewer, more - 1), more - 1, name_size)
  }
}

proof fn indirect_blocks_only_grow(layout: Layout, fewer: Int, more: Int) {
  require fewer <= more
  claim 0 <= indirect_blocks(layout, fewer) <= indirect_blocks(layout, more)

  spec width = layout.pointers_per_block()
  spec small = fewer - layout.direct_pointers()
  spec large = more - layout.direct_pointers()

  // The single indirect tree.
  tree_only_grows(small.clamp(0, width), large.clamp(0, width), width, 1)

  // The double.
  tree_only_grows(
    (small - width).clamp(0, width * width),
    (large - width).clamp(0, width * width),
    width,
    2,
  )

  // The triple.
  tree_only_grows(
    (small - width - width * width).clamp(0, width * width * width),
    (large - width - width * width).clamp(0, width * width * width),
    width,
    3,
  )
}

proof fn tree_only_grows(fewer: Int, more: Int, width: Int, depth: Int) {
  require 0 <= fewer <= more and width > 0
  claim 0 <= tree_blocks(fewer, width, depth) <= tree_blocks(more, width, depth)
  decreases depth

  if depth > 0 {
    tree_only_grows(fewer.ceil_div(width), more.ceil_div(width), width, depth - 1)
  }
}

proof fn extent_blocks_only_grow(layout: Layout, fewer: Int, more: Int) {
  require 0 <= fewer <= more
  claim 0 <= extent_blocks(layout, fewer) <= extent_blocks(layout, more)
  decreases more

  spec width = layout.extents_per_block()
  if more > layout.extents_per_body() {
    extent_blocks_only_grow(layout, fewer.ceil_div(width), more.ceil_div(width))
  }
}
