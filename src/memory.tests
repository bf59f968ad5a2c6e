// These test the estimates. The scripts in test/ measure the real peak.
import server/scenarios { CommandResult, run_command }
import ./builds { run_builds }
import ./command { one_kib_layout, whole_report, with_tool }
import ./forecast { Filling }
import ./samples { day_txt, forecast_of, sensors_txt, small_layout }

// The sizes of the arguments for this many options like `--records 100000000`.
fn option_sizes(count: Size) -> List<Size> { List.filled(2 * count, Size(9)) }

fn print_argument_sizes() -> u8 {
  Console.print("{argument_sizes()}")
  0
}

test "the margin's two shares are those that NOTES.md gives" {
  expect uncounted_bytes == 12 << 20 and uncounted_argument_bytes == 14 << 20
}

test "10,000 lines and 10,000 candidates take nothing from a build, however they're given" {
  line = each("1 file name 9 size 9\n", "1 folder name 9\n")
  count = each(1, 100, 10_000)
  workloads = List.filled(count, workload.parse(line.repeat(10_000 / count)))
  names = List.filled(count, Size(100))
  expect held_by(workloads, names + option_sizes(10_000), path_bytes: count * 100) == 0
}

test "60,000 options take nothing from the build of a short workload" {
  expect held_by([workload.parse(day_txt)], option_sizes(60_000), 0) == 0
}

test "every kind of line counts as held, in every workload" {
  (line, bytes) =
    each(("1 file name 9 size 9\n", 32), ("1 folder name 9\n", 96), ("0 folders name 9\n", 64))
  workloads = List.filled(500, workload.parse("1 folder name 9\n" + "  {line}".repeat(1000)))
  one_more = held_by(workloads, [], 0) - held_by(workloads[1..], [], 0)
  expect 1000 * bytes <= one_more <= 1000 * bytes + 2000
}

test "a longer command line counts for what it was measured to take, beyond the margin's share" {
  (sizes, path_bytes, measured) = each(
    (option_sizes(100_000), 0, 40_000_000),
    (List.filled(1500, Size(3770)), 1500 * 3770, 48_000_000),
    (List.filled(9999, Size(4)), 9999 * 2060, 53_000_000),
  )
  held = held_by([workload.parse(day_txt)], sizes, path_bytes)
  expect held >= measured - (uncounted_bytes + uncounted_argument_bytes)
}

test "the arguments that count as held are the same with any --memory" with scenarios {
  memory = each("", "--memory 1 ", "--memory 1000MiB ", "--memory=1000MiB ")
  scenarios.run(print_argument_sizes, autostart: false, () => {
    expect run_command("sensors.txt {memory}--device 40MB").stdout == "[11, 8, 4]\n"
  })
}

test "a build gets only the memory that isn't held, and asks for both" with scenarios {
  sensors = workload.parse(sensors_txt)
  layout = small_layout(:extents, 224)
  filling = Filling { workload: sensors, forecast: forecast_of(sensors_txt, layout, 4_000_000) }
  (limit, code, expected) = each(
    (0, 3, "advisor: the winner wasn't built: that takes --memory 101MiB\n"),
    (100 << 20, 3, "advisor: the winner wasn't built: that takes --memory 101MiB\n"),
    (101 << 20, 0, "Built as a scale model"),
    (104 << 20, 0, "Built at full size"),
  )
  result = run_builds([filling], Budget { limit, held: 100 << 20 })
  expect result.exit_code == code and (result.stdout + result.stderr).starts_with(expected)
}

test "short workloads each get a model with all of --memory" with scenarios {
  with_tool(() => {
    result = run_command(
      "day.txt busy.txt --device 1000000000 {one_kib_layout} --records fitted --memory 3MB"
    )
    expect result.stdout.count("Built as a scale model, of 7,812,096 bytes") == 2
    expect result == CommandResult { stdout: whole_report("models_with_all_memory.txt") }
  })
}

test "the memory that's asked for is enough, and a mebibyte less isn't" with scenarios {
  with_tool(() => {
    command = "- --device 6MB --block-size 4KiB --inline 4064 --pointers extents --records 700"
    input = "600 files name 9 size 0"
    expect run_command("{command} --memory 2MiB", input: input).stderr
      == "advisor: the winner wasn't built: that takes --memory 3MiB\n"
    expect run_command("{command} --memory 3MiB", input: input).exit_code == 0
  })
}

test "a day that's too large for the usual memory is compared, and asks for more" with scenarios {
  with_tool(() => {
    result = run_command(
      "- --device 4000000000000 --block-size 512 --inline 224 --pointers extents --records fitted",
      input: "5000000 files name 20 size 180\n",
    )
    expect result == CommandResult {
      exit_code: 3,
      stdout: whole_report("day_too_large.txt"),
      stderr: "advisor: the winner wasn't built: that takes --memory 1703MiB\n",
    }
  })
}
