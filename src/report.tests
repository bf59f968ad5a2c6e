import ./advice { Advice }

test percent {
  0, 7                                      => "0.0%"
  2, 3                                      => "66.6%"
  1, 1000                                   => "0.1%"
  1, 1001                                   => "0.0%"
  9999, 10_000                              => "99.9%"
  0xff_ffff_ffff_ffff, 0x100_0000_0000_0000 => "99.9%"
  7, 7                                      => "100.0%"
  0, 0                                      => "-"
}

test "each figure of the space is on its own line" {
  // No two figures are the same, and nor are their shares.
  space = Space {
    data_in_blocks: 3000,
    data_inline: 1500,
    superblock: 10,
    block_bitmap: 20,
    record_bitmap: 30,
    chain_table: 40,
    used_records: 50,
    unused_records: 60,
    table_padding: 70,
    folder_entries: 80,
    folder_slack: 90,
    pointer_blocks: 100,
    file_slack: 110,
    unreachable: 129,
    free: 4711,
  }

  expect space_table(space) == """
                                   bytes   share
    Data                           4,500   45.0%
      in blocks                    3,000   30.0%
      inline                       1,500   15.0%
    Overhead                         789    7.8%
      superblock                      10    0.1%
      block bitmap                    20    0.2%
      record bitmap                   30    0.3%
      chain table                     40    0.4%
      records in use                  50    0.5%
      unused records                  60    0.6%
      padding between records         70    0.7%
      folder entries                  80    0.8%
      slack in folders' blocks        90    0.9%
      pointer blocks                 100    1.0%
      slack in files' blocks         110    1.1%
      past the last usable block     129    1.2%
    Free                           4,711   47.1%
    Device                        10,000  100.0%

    """
}

// Returns the cells of each row below the heading. Two spaces or more come between cells.
fn cells_of(table_text: Str) -> List<List<Text>> {
  table_text.lines()[1..].map(line => {
    line.split_text("  ").filter(cell => not cell.is_blank()).map(cell => copy cell.trim())
  })
}

fn expected_share(part: Size, whole: Size) -> Text {
  if whole == 0 { return "-" }
  "{part * 100 / whole}.{part * 1000 / whole % 10}%"
}

// This is written apart from `candidate_row`, so that a slip in one isn't in both.
fn expected_row(label: Str, candidate: Candidate) -> List<Text> {
  volume = candidate.promise.geometry
  promise = candidate.promise
  lacking = promise.shortages().map(resource => resource.name).join(" and ")
  [
    label,
    promise.days.with_commas(),
    if volume.layout.block_size == 512 { "512B" } else { "{volume.layout.block_size / 1024}KiB" },
    "{volume.layout.inline_size}",
    volume.layout.scheme.name,
    volume.records.with_commas(),
    expected_share(promise.records_used, volume.records),
    expected_share(promise.blocks_used, volume.heap_blocks),
    lacking.replace("reach", "pointers"),
  ]
}

// An inline capacity of 992 doesn't fit the smaller block, and one of 8,000 fits neither.
const some_choices = Choices {
  block_sizes: [512, 4096],
  inline_sizes: [0, 992, 8000],
  record_rules: [:fitted, :one_per(16_384), :exactly(5000)],
}

fn tried_with(
  choices: Choices,
  small_files: u8,
  large_size: u32,
  device_size: u32,
) -> List<Candidate> {
  text = "{small_files} files name 20 size 700\n1 file name 9 size {large_size % 3_000_000}"
  advice.try_all(choices, [workload.parse(text)], device_size)
}

test "each choice's row is the winner of a run that has only that choice" (
  small_files: u8,
  large_size: u32,
  device_size: u32,
) {
  runs: List<(Str, Choices)> = [
    ("512B blocks", Choices { ..some_choices, block_sizes: [512] }),
    ("4KiB blocks", Choices { ..some_choices, block_sizes: [4096] }),
    ("0 inline", Choices { ..some_choices, inline_sizes: [0] }),
    ("992 inline", Choices { ..some_choices, inline_sizes: [992] }),
    ("extents", Choices { ..some_choices, schemes: [:extents] }),
    ("indirect", Choices { ..some_choices, schemes: [:indirect] }),
    ("chain", Choices { ..some_choices, schemes: [:chain] }),
    ("fitted records", Choices { ..some_choices, record_rules: [:fitted] }),
    ("1/16KiB records", Choices { ..some_choices, record_rules: [:one_per(16_384)] }),
    ("5000 records", Choices { ..some_choices, record_rules: [:exactly(5000)] }),
  ]
  expected = runs.filter_map(((label, choices)) => {
    best = try Advice.of(tried_with(choices, small_files, large_size, device_size))
    expected_row(label, best.winner)
  })

  tried = tried_with(some_choices, small_files, large_size, device_size)
  expect cells_of(best_for_each_choice(tried, some_choices)) == expected
}

test "the ranking has every candidate once, from the winner down" (
  small_files: u8,
  large_size: u32,
  device_size: u32,
) {
  var left = tried_with(some_choices, small_files, large_size, device_size)
  for index, row in cells_of(ranking(left)) {
    best = Advice.of(left) else panic("there are more rows than candidates")
    expect row == expected_row("{index + 1}", best.winner)
    left.remove(left.find(best.winner) else panic("the winner was tried"))
  }

  expect left.is_empty()
}
