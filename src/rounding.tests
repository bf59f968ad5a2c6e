import server/scenarios { CommandResult, run_command }
import ./advice { Advice, Choices }
import ./command { lines_starting, one_kib_layout, whole_report, with_tool }
import ./record_rule { RecordRule }
import ./samples { day_txt }
import ./workload

fn winner_by(rule: RecordRule, texts: [Text], device_size: Size) -> Candidate {
  choices = Choices {
    block_sizes: [1024],
    inline_sizes: [224],
    schemes: [:extents],
    record_rules: [rule],
  }

  tried = advice.try_all(choices, texts.map(text => workload.parse(text)), device_size)
  Advice.of(tried)?.winner else panic("the device is large enough")
}

// Returns the lines of a report that come before `Recommended: `, and the rest.
fn cut_at_recommendation(report_text: Str) -> (Str, Str) {
  (comparison, some(rest)) = report_text.cut_text("Recommended: ") else panic("a day fits")
  (comparison, rest)
}

test "a rounding reads back as it was written" (rounding: Rounding) {
  expect Rounding.read("{rounding}") == rounding
}

test "a rounding is written as a count of at least 1" {
  expect Rounding.read("1")?.step == 1
  expect Rounding.read("100_000")?.step == 100_000
  expect Rounding.read("{1 << 56}")?.step == 1 << 56
  expect Rounding.read("{(1 << 56) + 1}") is none
  expect Rounding.read(each("0", "-100", "1,000", "1.000", "1kB", "_", "")) is none
}

test "--round takes a count of at least 1" with scenarios {
  with_tool(() => {
    for count in ["0", "-100", "1.5", "1,000", "1kB", "fitted", "_", "''", ""] {
      result = run_command("day.txt --device 23200000 --round {count}")
      expect result.exit_code == 2 and result.stdout == "" and result.stderr.contains("--round")
    }
  })
}

test "a count goes to the nearest multiple, and a half goes up" {
  (count, step, nearest) = each(
    (15_849, 100, 15_800),
    (15_850, 100, 15_900),
    (15_900, 100, 15_900),
    (7, 1, 7),
    (7, 5, 5),
    (8, 5, 10),
    (49, 100, 0),
    (50, 100, 100),
    (1 << 56, 1 << 56, 1 << 56),
    (1 << 56, 5 << 53, 5 << 54),
  )
  expect Rounding { step }.nearest(count) == nearest
}

// With the root, 15 days take 15,676 records.
test "a fitted count is rounded unless that costs a day or can't be formatted" {
  fitted = winner_by(:fitted, [day_txt], 23_200_000)
  expect (fitted.promise.geometry.records, fitted.days()) == (15_850, 15)

  records_by: List<(RecordCount, Int?)> = [
    (1, 15_850),
    (100, 15_900),
    (15_676, 15_676),  // This has just the records that the days take,
    (15_675, none),    // and this is one short.
    (16_672, 16_672),  // This leaves just the blocks that the days take,
    (16_673, none),    // and this is one short.
    (100_000, none),   // The nearest multiple is 0.
  ]
  for (step, records) in records_by {
    result = Recommendation.of(fitted, Rounding { step })
    expect (result.outcome is :refused(_)) == (records is none)
    expect result.promise.geometry.records == (records else 15_850)
  }
}

test "a count isn't rounded up to more than the device can be formatted with" {
  fitted = winner_by(:fitted, ["1 file name 1 size 0"], 1_000_000)
  expect 2500 < fitted.promise.geometry.records < 4000
  expect Recommendation.of(fitted, Rounding { step: 5000 })
    == Recommendation { promise: fitted.promise, outcome: :refused(5000) }
}

test "a number or a ratio keeps its count" {
  winner = winner_by(each(RecordRule.exactly(15_850), :one_per(1500)), [day_txt], 23_200_000)
  expect Recommendation.of(winner, Rounding { step: each(100, 100_000) })
    == Recommendation { promise: winner.promise, outcome: :kept }
}

test "rounding gives what asking for the nearest multiple would, if that holds as many days" (
  blocks: u8,
  small_files: u8,
  large_size: u16,
  step_less_one: u8,
) {
  both: List<Text> = [
    "{small_files % 40 + 1} files name 5 size 40",
    "1 file name 9 size {large_size % 9000}",
  ]
  device_size = (Int(blocks) + 5) * 1024
  fitted = winner_by(:fitted, both, device_size)
  count = fitted.promise.geometry.records
  step = Int(step_less_one) + 1

  var nearest = 0
  for multiple in 0..=count + step by step {
    if (multiple - count).abs() <= (nearest - count).abs() { nearest = multiple }
  }

  is_possible = nearest > 0 and Geometry.of(fitted.layout(), device_size, nearest) is not none
  asked = if is_possible { winner_by(:exactly(nearest), both, device_size) } else { none }
  expected = if asked?.days() == fitted.days() { asked?.promise } else { none }
  result = Recommendation.of(fitted, Rounding { step })
  expect (result.outcome == :refused(nearest)) == (expected is none)
  expect result.promise == (expected else fitted.promise)
}

test "a half is rounded up, and the rounded volume is built" with scenarios {
  with_tool(() => {
    result = run_command("day.txt --device 23200000 {one_kib_layout} --records fitted --round 100")
    expect result.stdout.contains("Rounded from 15,850 records to 15,900.")
    expect result.stdout.contains("Built at full size.")
    expect result == CommandResult { stdout: whole_report("half_rounded_up.txt") }
  })
}

test "a rounded volume can run out of blocks alone" with scenarios {
  with_tool(() => {
    result = run_command(
      "day.txt --device 200000000 {one_kib_layout} --records fitted --round 1000 --no-build"
    )
    expect result.stdout.contains("On day 131 it runs out of blocks.")
    expect result == CommandResult { stdout: whole_report("rounded_out_of_blocks.txt") }
  })
}

test "a count is rounded once for several workloads, and built for each" with scenarios {
  with_tool(() => {
    result = run_command(
      "day.txt busy.txt --device 100000000 --block-size 1024 --block-size 4096 --inline 224 "
        + "--pointers extents --records fitted --records 1/4096 --round 1000"
    )
    expect lines_starting(result.stdout, "Rounded") == ["Rounded from 97,019 records to 97,000."]
    expect result.stdout.count("Built at full size.") == 2
    expect result == CommandResult { stdout: whole_report("rounded_for_several.txt") }
  })
}

test "a rounded count is reported on and built as if it had been asked for" with scenarios {
  with_tool(() => {
    (names, unrounded, records) =
      each(("day.txt", "136,651", 137_000), ("day.txt busy.txt", "194,039", 194_000))
    command = "{names} --device 200MB {one_kib_layout} --memory {each("1GiB", "5MB", "1kB")}"
    rounded = run_command("{command} --round 1_000")
    asked = run_command("{command} --records {records}")
    expect rounded.exit_code == asked.exit_code and rounded.stderr == asked.stderr

    // The comparison and each workload's best alone are those of a run that isn't rounded.
    plain = run_command(command).stdout
    var bests = lines_starting(plain, "The best")
    var expected: List<Str> = cut_at_recommendation(asked.stdout).1.lines().map(line => {
      if line.starts_with("The best") { bests.remove(0) } else { line }
    })

    news = "Rounded from {unrounded} records to {records.with_commas()}."
    expected.insert(1, news)
    (comparison, rest) = cut_at_recommendation(rounded.stdout)
    expect comparison == cut_at_recommendation(plain).0
    expect rest.lines() == expected
  })
}

test "a count that's already round isn't said to be rounded" with scenarios {
  with_tool(() => {
    result = run_command(
      "day.txt --device 20200000 {one_kib_layout} --records fitted --round 100 --no-build"
    )
    expect result.stdout.contains(" of 13,800 ") and not result.stdout.contains("Rounded")
    expect result == CommandResult { stdout: whole_report("already_round.txt") }
  })
}

test "a winner that came from a number isn't rounded" with scenarios {
  with_tool(() => {
    result = run_command(
      "day.txt --device 23200000 {one_kib_layout} "
        + "--records 15850 --records 1/4096 --round 100 --no-build"
    )
    expect result.stdout.contains(" of 15,850 ") and not result.stdout.contains("Rounded")
    expect result == CommandResult { stdout: whole_report("number_not_rounded.txt") }
  })
}

test "a winner that came from a ratio isn't rounded" with scenarios {
  with_tool(() => {
    result = run_command(
      "day.txt --device 23200000 {one_kib_layout} --records 1/1500 --round 100 --no-build"
    )
    expect result.stdout.contains(" of 15,466 ") and not result.stdout.contains("Rounded")
    expect result == CommandResult { stdout: whole_report("ratio_not_rounded.txt") }
  })
}

test "--round changes nothing if no candidate holds a day" with scenarios {
  with_tool(() => {
    command = "day.txt --device {each("0", "1MB")}"
    result = run_command("{command} --round {each(100, 100_000)}")
    expect result.exit_code == 1 and result == run_command(command)
  })
}

test "a multiple that wouldn't hold the days isn't recommended, and standard error says so"
    with scenarios {
  with_tool(() => {
    (names, step, nearest, days) = each(
      ("day.txt", 5000, "15,000", "15 days"),    // It would run out of records,
      ("day.txt", 10_000, "20,000", "15 days"),  // or of blocks,
      ("day.txt", 100_000, "0", "15 days"),      // or have no record for the root.
      ("day.txt", 1 << 56, "0", "15 days"),
      ("day.txt busy.txt", 10_000, "20,000", "13 days"),
    )
    command = "{names} --device 23200000 {one_kib_layout}"
    expect run_command("{command} --round {step}") == CommandResult {
      exit_code: 0,
      stdout: run_command(command).stdout,
      stderr: "advisor: the record count wasn't rounded: the nearest multiple, {nearest}, "
        + "wouldn't hold {days}\n",
    }
  })
}

test "a count that can't be rounded is reported as it was fitted" with scenarios {
  with_tool(() => {
    result = run_command(
      "day.txt --device 23200000 {one_kib_layout} --records fitted --round 5000 --no-build"
    )
    expect result == CommandResult {
      stdout: whole_report("rounding_refused.txt"),
      stderr: "advisor: the record count wasn't rounded: the nearest multiple, 15,000, "
        + "wouldn't hold 15 days\n",
    }
  })
}
