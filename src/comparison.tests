// How the command lists the candidates, and what it does if none will do.
import runtime
import server/scenarios { CommandResult, run_command }
import ./command { lines_starting, whole_report, with_tool }

// Steps stand in for time, since they're the same on any machine.
fn steps_so_far() -> Int {
  runtime.read(:test_steps) else panic("a test counts its steps")
}

fn steps_per_candidate(command: Str, option: Str, values: Size) -> Int {
  sweep = List.filled_by(values, index => "{option} {index + 1}").join(" ")
  before = steps_so_far()
  result = run_command("{command} {sweep}")
  steps = steps_so_far() - before
  expect result.stdout.contains("Candidates tried: {values}\n")
  steps / values
}

test "--all ranks each candidate once" with scenarios {
  with_tool(() => {
    choices = "--block-size 1KiB --block-size 1024 --inline 0 --inline 200 --records fitted"
    lines = run_command("sensors.txt --device 4MB --all {choices}").stdout.lines()
    expect lines[1] == "Candidates tried: 6"
    expect lines[4..10].map(line => line.words().get(3) else "")
      == ["200", "200", "200", "0", "0", "0"]
  })
}

test "many candidates are summed up by choice, unless --all is given" with scenarios {
  with_tool(() => {
    expect run_command("sensors.txt --device 4MB").stdout.lines()[3].starts_with("Best with")
    expect run_command("sensors.txt --device 4MB --all").stdout.lines()[3].starts_with("Rank")

    few = run_command("sensors.txt --device 4MB --block-size 512 --inline 0")
    expect few.stdout.lines()[3].starts_with("Rank")

    counts = List.filled_by(13, index => "--records {500 + index}").join(" ")
    thirteen =
      run_command("sensors.txt --device 4MB --block-size 512 --inline 0 --pointers chain {counts}")
    expect thirteen.stdout.lines()[3].starts_with("Best with")
  })
}

test "each record count has one row, in the order given, unless it can't be formatted"
    with scenarios {
  with_tool(() => {
    result = run_command(
      "day.txt --device 23200000 --block-size 1024 --block-size 512 --inline 224 --inline 0 "
        + "--records 20000 --records 19000 --records 18000 --records 17000 --records 16000 "
        + "--records 15000 --records 14000 --records 13000 --records 12000 --records 11000 "
        + "--records 10000 --records 900000000 --records fitted --records 16000 --no-build"
    )
    expect lines_starting(result.stdout, "16000 records").size == 1
    expect lines_starting(result.stdout, "900000000 records").is_empty()
    expect result == CommandResult { stdout: whole_report("row_for_each_count.txt") }
  })
}

test "each inline capacity has a row, in the order given, unless it fits no block" with scenarios {
  with_tool(() => {
    result = run_command(
      "day.txt --device 23200000 --block-size 1024 --block-size 512 --inline 32 --inline 0 "
        + "--inline 1 --inline 179 --inline 180 --inline 181 --inline 224 --inline 480 "
        + "--inline 481 --inline 992 --inline 993 --pointers chain --pointers extents "
        + "--records fitted --records 5000 --no-build"
    )
    expect lines_starting(result.stdout, "992 inline").size == 1
    expect lines_starting(result.stdout, "993 inline").is_empty()
    expect result == CommandResult { stdout: whole_report("row_for_each_capacity.txt") }
  })
}

test "a tie in a row goes to the value that was given first" with scenarios {
  with_tool(() => {
    result = run_command(
      "day.txt --device 23200000 --block-size 1024 --block-size 512 --inline 20 --inline 0 "
        + "--inline 32 --inline 1 --records fitted --no-build"
    )
    expect result.stdout.contains("64-byte records with 20 bytes inline")
    expect result == CommandResult { stdout: whole_report("tie_in_a_row.txt") }
  })
}

test "a file that's too long for a scheme is reported as that" with scenarios {
  with_tool(() => {
    one_layout = "- --device 1TB --block-size 512 --inline 0 --pointers indirect --records fitted"
    result = run_command(one_layout, input: "1 file name 1 size 2GiB")
    expect result.exit_code == 1 and result.stdout.contains("  pointers\n")
  })
}

test "a device that holds no day exits with 1, and nothing is recommended" with scenarios {
  with_tool(() => {
    result = run_command("sensors.txt --device 100kB")
    expect result.exit_code == 1 and result.stderr == "advisor: no candidate holds a whole day\n"
    expect not result.stdout.contains("Recommended")

    unformatted = run_command("sensors.txt --device 0")
    expect unformatted.exit_code == 1 and unformatted.stderr.contains("can be formatted")
  })
}

test "a record that fits no block exits with 1, and nothing is printed" with scenarios {
  with_tool(() => {
    expect run_command("day.txt --device 1GB --block-size 512 --inline 481") == CommandResult {
      exit_code: 1,
      stderr: "advisor: no candidate can be formatted: a record has to fit in a block, "
        + "and the tables on the device\n",
    }
  })
}

// The other two options have only a few values each.
test "a candidate takes about as long among thousands as among a hundred" with scenarios {
  with_tool(() => {
    (swept, fixed) = each(("--records", "--inline 0"), ("--inline", "--records 1000"))
    run = each("large.txt", "large.txt --all", "large.txt large.txt")
    command = "{run} --device 1GB --no-build --block-size 64KiB --pointers extents {fixed}"
    expect steps_per_candidate(command, swept, 4000) < 2 * steps_per_candidate(command, swept, 100)
  })
}
