// These tests run the real main on a simulated machine.
import runtime
import server/scenarios { CommandResult, run_command, start_command }
import ./command { lines_starting, one_kib_layout, whole_report, with_tool }
import ./cost
import ./forecast { Forecast }
import ./geometry { Scheme }
import ./samples { forecast_of, lab_txt, sensors_txt, small_layout }

// forecast.tests works out this volume by hand. Under the chain scheme, its table takes a block.
test "the whole report of a small volume" with scenarios {
  with_tool(() => {
    result = run_command(
      "- --device 20487 --block-size 512 --inline 96 --records 26",
      input: "2 files name 3 size 50\n1 file name 7 size 600",
    )
    expect result.stdout.contains("It holds 6 days. On day 7 it runs out of records.")
    expect result == CommandResult { stdout: whole_report("small_volume.txt") }
  })
}

// Returns the number on the line of the report that has this label.
fn bytes_of(report_text: Str, label: Str) -> Int {
  line = report_text.lines().first_where(each => each.starts_with("{label}  "))
    else panic("the report has no line for {label}")
  printed_bytes(line)
}

fn printed_bytes(line: Str) -> Int {
  [.., bytes, _] = line.words().list() else panic("a line ends with its bytes and its share")
  bytes.replace(",", "").to_int() else panic("{bytes} isn't a number")
}

test "the printed parts add up to the device" with scenarios {
  with_tool(() => {
    scheme = each(Scheme.all).name
    text = run_command("sensors.txt --device 4000123 --records 1/1KiB --pointers {scheme}").stdout
    expect bytes_of(text, "Device") == 4_000_123
    expect ["Data", "Overhead", "Free"].sum(label => bytes_of(text, label)) == 4_000_123

    parts = text.lines().filter(line => line.starts_with("  ") and line.ends_with("%"))
    expect parts.sum(line => printed_bytes(line)) + bytes_of(text, "Free") == 4_000_123
  })
}

test "the report says what runs out first" with scenarios {
  with_tool(() => {
    one_layout = "sensors.txt --device 4MB --block-size 512 --inline 224 --pointers extents"
    expect run_command("{one_layout} --records 500").stdout
      .contains("It holds 2 days. On day 3 it runs out of records.\nRecords used: 419 of 500")
    expect run_command("{one_layout} --records 15000").stdout
      .contains("It holds 1 day. On day 2 it runs out of blocks.")
  })
}

test "a file that's too long for a scheme is reported as that" with scenarios {
  with_tool(() => {
    one_layout = "- --device 1TB --block-size 512 --inline 0 --pointers indirect --records fitted"
    result = run_command(one_layout, input: "1 file name 1 size 2GiB")
    expect result.exit_code == 1 and result.stdout.contains("  pointers\n")
  })
}

test "--all ranks each candidate once" with scenarios {
  with_tool(() => {
    choices = "--block-size 1KiB --block-size 1024 --inline 0 --inline 200 --records fitted"
    lines = run_command("sensors.txt --device 4MB --all {choices}").stdout.lines()
    expect lines[1] == "Candidates tried: 6"
    expect lines[4..10].map(line => line.words().get(3) else "")
      == ["200", "200", "200", "0", "0", "0"]
  })
}

test "many candidates are summed up by choice, unless --all is given" with scenarios {
  with_tool(() => {
    expect run_command("sensors.txt --device 4MB").stdout.lines()[3].starts_with("Best with")
    expect run_command("sensors.txt --device 4MB --all").stdout.lines()[3].starts_with("Rank")

    few = run_command("sensors.txt --device 4MB --block-size 512 --inline 0")
    expect few.stdout.lines()[3].starts_with("Rank")

    counts = List.filled_by(13, index => "--records {500 + index}").join(" ")
    thirteen =
      run_command("sensors.txt --device 4MB --block-size 512 --inline 0 --pointers chain {counts}")
    expect thirteen.stdout.lines()[3].starts_with("Best with")
  })
}

// Steps stand in for time, since they're the same on any machine.
fn steps_so_far() -> Int {
  runtime.read(:test_steps) else panic("a test counts its steps")
}

fn steps_per_candidate(command: Str, option: Str, values: Size) -> Int {
  sweep = List.filled_by(values, index => "{option} {index + 1}").join(" ")
  before = steps_so_far()
  result = run_command("{command} {sweep}")
  steps = steps_so_far() - before
  expect result.stdout.contains("Candidates tried: {values}\n")
  steps / values
}

// The other two options have only a few values each.
test "a candidate takes about as long among thousands as among a hundred" with scenarios {
  with_tool(() => {
    (swept, fixed) = each(("--records", "--inline 0"), ("--inline", "--records 1000"))
    run = each("large.txt", "large.txt --all", "large.txt large.txt")
    command = "{run} --device 1GB --no-build --block-size 64KiB --pointers extents {fixed}"
    expect steps_per_candidate(command, swept, 4000) < 2 * steps_per_candidate(command, swept, 100)
  })
}

test "the examples in README.md" with scenarios {
  with_tool(() => {
    command = "- --device 4TB --no-build"
    expect run_command(command, input: lab_txt).stdout.contains("""
      Recommended: 512B blocks, 256-byte records with 224 bytes inline, extents
      It holds 1,293 days. On day 1,294 it runs out of records and blocks.
      Records used: 523,924,894 of 524,252,379 (99.9%)
      Blocks used: 7,543,623,238 of 7,548,338,468 (99.9%)
      """)

    expect run_command("{command} --round 10_000_000", input: lab_txt).stdout
      == run_command(command, input: lab_txt).stdout
    expect run_command("{command} --records 520_000_000", input: lab_txt).stdout
      .contains("It holds 1,283 days.")

    usual = "{command} --block-size 4KiB --inline 0 --records 1/16KiB"
    text = run_command(usual, input: lab_txt).stdout
    expect text.contains("It holds 602 days. On day 603 it runs out of records.\n")
    expect text.lines().any(line => line.starts_with("Blocks used") and line.contains("(68."))
  })
}

test "the limits in README.md" with scenarios {
  with_tool(() => {
    in_order = workload.parse("1000 files name 119 size 20\n1000 files name 55 size 20")
    tried = advice.try_all(Choices {}, [in_order], 1_000_000_000)
    best = Advice.of(tried) else panic("there are candidates")
    promised = best.winner.promise.filled_with(in_order)
    in_turn = workload.parse("1 file name 119 size 20\n1 file name 55 size 20\n".repeat(1000))
    held = Forecast.of(promised.geometry, cost.of_day(promised.geometry.layout, in_turn))
    expect (promised.usage.days, held.usage.days) == (3113, 3048)

    (option, days) = each(("", "140,223"), ("--inline 100", "247,857"))
    small = "100_000 files name 20 size 100"
    expect run_command("- --device 4TB --no-build {option}", input: small).stdout
      .contains("It holds {days} days.")
  })
}

test "a device that holds no day exits with 1, and nothing is recommended" with scenarios {
  with_tool(() => {
    result = run_command("sensors.txt --device 100kB")
    expect result.exit_code == 1 and result.stderr == "advisor: no candidate holds a whole day\n"
    expect not result.stdout.contains("Recommended")

    unformatted = run_command("sensors.txt --device 0")
    expect unformatted.exit_code == 1 and unformatted.stderr.contains("can be formatted")
  })
}

test "a reader that goes away ends the tool with 141" with scenarios {
  with_tool(() => {
    process = start_command("sensors.txt --device 4MB")
    process.close_output()
    expect process.wait_for_exit(1m) == 141
  })
}

test "the best for a workload alone is what the same options recommend for it" with scenarios {
  with_tool(() => {
    options =
      "--device 9MB --no-build {each("--all", "--records 1/16KiB", "--block-size 4KiB --inline 0")}"
    names = ["small.txt", "sensors.txt", "large.txt"]
    expected = names.map(name => {
      (_, some(rest)) =
        run_command("{name} {options}").stdout.cut_text("It holds ") else panic("it holds a day")
      "The best for this workload alone holds {rest.cut('.').0}."
    })

    lines = run_command("{names.join(" ")} {options}").stdout.lines()
    expect lines.filter(line => line.starts_with("The best")).join("\n") == expected.join("\n")
  })
}

test "one format for the lab and for twice its readings, as in README.md" with scenarios {
  with_tool(() => {
    result = run_command("lab.txt fast.txt --device 4000000000000 --no-build")
    expect result.stdout.contains("With 940,133,462 records, it holds at least 1,252 days")
    expect result == CommandResult { stdout: whole_report("lab_and_fast.txt") }
  })
}

test "a repeated name is reported each time, and any workload's shortage is named" with scenarios {
  with_tool(() => {
    result = run_command(
      "small.txt - small.txt --device 3000000000 --block-size 512 --inline 0 "
        + "--pointers indirect --pointers extents --records 150 --records 1000 --no-build",
      input: "1 files name 8 size 2000000000\n",
    )
    expect result.stdout.count("Filled with small.txt:") == 2
    expect result.stdout.contains("  records and pointers\n")
    expect result == CommandResult { stdout: whole_report("repeated_name.txt") }
  })
}

test "a tie goes by the most that any workload uses" with scenarios {
  with_tool(() => {
    result = run_command(
      "small.txt large.txt --device 300000 --block-size 1024 --inline 96 "
        + "--pointers extents --records 604 --records 800 --records 660 --records fitted --no-build"
    )
    expect result.stdout.contains("With 681 records, it holds at least 3 days")
    expect result == CommandResult { stdout: whole_report("tie_between_workloads.txt") }
  })
}

test "candidates that hold no day of every workload are listed, and it exits with 1"
    with scenarios {
  with_tool(() => {
    result = run_command(
      "small.txt large.txt --device 80000 --block-size 1024 --inline 96 "
        + "--pointers extents --records fitted --records 5 --records 202"
    )
    expect result.stdout.contains("Candidates tried: 3\n")
    expect result == CommandResult {
      exit_code: 1,
      stdout: whole_report("no_day_of_every_workload.txt"),
      stderr: "advisor: no candidate holds a whole day\n",
    }
  })
}

test "a round count for the lab, as in README.md" with scenarios {
  with_tool(() => {
    result = run_command("lab.txt --device 4000000000000 --round 100_000 --no-build")
    expect result.stdout.contains("Rounded from 524,252,379 records to 524,300,000.")
    expect result == CommandResult { stdout: whole_report("lab_rounded.txt") }
  })
}

test "each record count has one row, in the order given, unless it can't be formatted"
    with scenarios {
  with_tool(() => {
    result = run_command(
      "day.txt --device 23200000 --block-size 1024 --block-size 512 --inline 224 --inline 0 "
        + "--records 20000 --records 19000 --records 18000 --records 17000 --records 16000 "
        + "--records 15000 --records 14000 --records 13000 --records 12000 --records 11000 "
        + "--records 10000 --records 900000000 --records fitted --records 16000 --no-build"
    )
    expect lines_starting(result.stdout, "16000 records").size == 1
    expect lines_starting(result.stdout, "900000000 records").is_empty()
    expect result == CommandResult { stdout: whole_report("row_for_each_count.txt") }
  })
}

test "each inline capacity has a row, in the order given, unless it fits no block" with scenarios {
  with_tool(() => {
    result = run_command(
      "day.txt --device 23200000 --block-size 1024 --block-size 512 --inline 32 --inline 0 "
        + "--inline 1 --inline 179 --inline 180 --inline 181 --inline 224 --inline 480 "
        + "--inline 481 --inline 992 --inline 993 --pointers chain --pointers extents "
        + "--records fitted --records 5000 --no-build"
    )
    expect lines_starting(result.stdout, "992 inline").size == 1
    expect lines_starting(result.stdout, "993 inline").is_empty()
    expect result == CommandResult { stdout: whole_report("row_for_each_capacity.txt") }
  })
}

test "a tie in a row goes to the value that was given first" with scenarios {
  with_tool(() => {
    result = run_command(
      "day.txt --device 23200000 --block-size 1024 --block-size 512 --inline 20 --inline 0 "
        + "--inline 32 --inline 1 --records fitted --no-build"
    )
    expect result.stdout.contains("64-byte records with 20 bytes inline")
    expect result == CommandResult { stdout: whole_report("tie_in_a_row.txt") }
  })
}

test "the part of a device that's beyond 32-bit pointers is overhead" with scenarios {
  with_tool(() => {
    result = run_command(
      "- --device 4000000000000 --block-size 512 --inline 0 --pointers indirect --pointers chain "
        + "--records fitted --no-build",
      input: "100 files name 16 size 30000000\n",
    )
    expect bytes_of(result.stdout, "  past the last usable block")
      == 4_000_000_000_000 - (512 << 32)
    expect result == CommandResult { stdout: whole_report("past_the_pointers.txt") }
  })
}

test "a record that fits no block exits with 1, and nothing is printed" with scenarios {
  with_tool(() => {
    expect run_command("day.txt --device 1GB --block-size 512 --inline 481") == CommandResult {
      exit_code: 1,
      stderr: "advisor: no candidate can be formatted: a record has to fit in a block, "
        + "and the tables on the device\n",
    }
  })
}
