fn advise(text: Str, device_size: Size, choices: Choices = Choices {}) -> Advice? {
  Advice.of(try_all(choices, [workload.parse(text)], device_size))
}

test "every combination whose record fits its block is tried" {
  advice = advise("9 files name 9 size 9", 1 << 40, Choices { record_rules: [:fitted] })
  expect advice?.candidates.size == (5 + 6 + 7 + 5 * 8) * 3
}

test "just the combinations that can be formatted are tried, in order" {
  // A 4KiB block leaves no room for a chain's table, and the larger count of records never fits.
  choices = Choices {
    block_sizes: [4096, 512],
    inline_sizes: [992, 0],
    schemes: [:chain, :extents],
    record_rules: [:exactly(4), :exactly(1000), :one_per(16_384)],
  }

  tried = try_all(choices, [workload.parse("1 file name 1 size 1")], 16_384).map(candidate => {
    layout = candidate.layout()
    "{layout.block_size} {layout.inline_size} {layout.scheme.name} {candidate.rule}"
  })

  expect tried == [
    "4096 992 extents 4",
    "4096 992 extents 1/16KiB",
    "4096 0 extents 4",
    "4096 0 extents 1/16KiB",
    "512 0 chain 4",
    "512 0 chain 1/16KiB",
    "512 0 extents 4",
    "512 0 extents 1/16KiB",
  ]
}

test "small files are kept in the smallest record that holds them" {
  advice = advise("100_000 files name 20 size 180", 1 << 40) else panic("there are candidates")
  expect advice.winner.layout().inline_size == 224 and advice.winner.rule == :fitted
}

test "huge files get extents, which need the fewest pointers" {
  advice = advise("1 file name 20 size 1GiB", 1 << 44) else panic("there are candidates")
  expect advice.winner.layout().scheme == :extents and advice.winner.days() == 16_383
}

test "a tie goes to the one with more room, in either order" {
  rules = each([RecordRule.exactly(250), :exactly(290)], [RecordRule.exactly(290), :exactly(250)])
  choices = Choices { block_sizes: [512], inline_sizes: [0], record_rules: rules }
  advice = advise("99 files name 1 size 0", 1 << 20, choices) else panic("there are candidates")
  expect advice.candidates.all(candidate => candidate.days() == 2)
  expect advice.winner.rule == :exactly(290)
}

test "a tie goes by blocks if they're the fuller, and then to the first that was tried" {
  // A day has 100 blocks of data, and a chain's table takes two from the heap.
  first = each(Scheme.all)
  choices = Choices {
    block_sizes: [512],
    inline_sizes: [224],
    schemes: [first, :chain, :indirect],
    record_rules: [:exactly(30)],
  }

  advice =
    advise("2 files name 1 size 25KiB", 256 * 512, choices) else panic("there are candidates")
  expect advice.candidates.all(candidate => candidate.days() == 2)
  expect advice.winner.layout().scheme == if first is :extents { :extents } else { :indirect }
}

test "a device that's too small for any format gets no advice" {
  expect advise("1 file name 1 size 1", each(0, 2047)) is none
}

test "the extremes of every input are compared without overflow" {
  most = (1 << 50) - 1
  text = each("1 file name 1 size 0", "{most} files name 255 size 64", "1 file name 1 size 64PiB")
  choices = Choices {
    block_sizes: [512, 1 << 20],
    inline_sizes: [0, 480, (1 << 20) - 32, 1 << 56],
    record_rules: [:fitted, :one_per(1), :exactly(1), :exactly(1 << 49), :exactly(1 << 56)],
  }

  expect advise(text, each(2048, 1 << 56), choices) is not none
}

test "the winner holds the most days" (count: u32, size: u32, device_size: Size) {
  choices = Choices { block_sizes: [512, 4096], inline_sizes: [0, 224] }
  advice =
    advise("{Int(count) + 1} files name 8 size {size % 70_000}", device_size, choices) else return
  expect advice.winner.days() == advice.candidates.map(candidate => candidate.days()).max()
}

test "the most files of one workload and the most bytes of another don't overflow" {
  texts = ["{(1 << 50) - 1} files name 255 size 64", "1 file name 1 size 64PiB"]
  tried = try_all(Choices {}, texts.map(text => workload.parse(text)), 1 << 56)
  expect Advice.of(tried)?.winner.days() == 0
}

test "no count of records holds more days of both workloads than the fitted one" (
  blocks: u8,
  small_files: u8,
  large_size: u16,
  inline_size: u8,
  scheme: Scheme,
) {
  both = [
    "{small_files % 8 + 1} files name 5 size 40",
    "1 file name 9 size {large_size % 4000}",
  ].map(text => workload.parse(text))
  device_size = (Int(blocks) + 5) * 512
  var record_rules = List.filled_by(device_size / 64, index => RecordRule.exactly(index + 1))
  record_rules.insert(0, :fitted)
  choices = Choices {
    block_sizes: [512],
    inline_sizes: [inline_size],
    schemes: [scheme],
    record_rules,
  }

  tried = try_all(choices, both, device_size)
  fewest = tried.map(
    one => min(
      one.promise.filled_with(both[0]).usage.days,
      one.promise.filled_with(both[1]).usage.days,
    )
  )
  expect tried.map(one => one.days()) == fewest
  expect tried[0].rule == :fitted and tried[0].days() == fewest.max()
}
