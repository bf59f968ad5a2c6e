import ./workload as workloads

fn advise(text: Str, device_size: Size, choices: Choices = Choices {}) -> Advice? {
  Advice.of(try_all(choices, workloads.parse(text), device_size))
}

test "every combination whose record fits its block is tried" {
  advice = advise("9 files name 9 size 9", 1 << 40, Choices { record_rules: [:fitted] })
  expect advice?.candidates.size == (5 + 6 + 7 + 5 * 8) * 3
}

test "small files are kept in the smallest record that holds them" {
  advice = advise("100_000 files name 20 size 180", 1 << 40) else panic("there are candidates")
  expect advice.winner.layout().inline_size == 224 and advice.winner.rule == :fitted
}

test "huge files get extents, which need the fewest pointers" {
  advice = advise("1 file name 20 size 1GiB", 1 << 44) else panic("there are candidates")
  expect advice.winner.layout().scheme == :extents and advice.winner.days() == 16_383
}

test "a tie goes to the one with more room, in either order" {
  rules = each([RecordRule.exactly(250), :exactly(290)], [RecordRule.exactly(290), :exactly(250)])
  choices = Choices { block_sizes: [512], inline_sizes: [0], record_rules: rules }
  advice = advise("99 files name 1 size 0", 1 << 20, choices) else panic("there are candidates")
  expect advice.candidates.all(candidate => candidate.days() == 2)
  expect advice.winner.rule == :exactly(290)
}

test "a device that's too small for any format gets no advice" {
  expect advise("1 file name 1 size 1", each(0, 2047)) is none
}

test "the extremes of every input are compared without overflow" {
  most = (1 << 50) - 1
  text = each("1 file name 1 size 0", "{most} files name 255 size 64", "1 file name 1 size 64PiB")
  choices = Choices {
    block_sizes: [512, 1 << 20],
    inline_sizes: [0, 480, (1 << 20) - 32, 1 << 56],
    record_rules: [:fitted, :one_per(1), :exactly(1), :exactly(1 << 49), :exactly(1 << 56)],
  }

  expect advise(text, each(2048, 1 << 56), choices) is not none
}

test "the winner holds the most days" (count: u32, size: u32, device_size: Size) {
  choices = Choices { block_sizes: [512, 4096], inline_sizes: [0, 224] }
  advice =
    advise("{Int(count) + 1} files name 8 size {size % 70_000}", device_size, choices) else return
  expect advice.winner.days() == advice.candidates.map(candidate => candidate.days()).max()
}
