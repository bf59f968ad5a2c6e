// The examples and figures in README.md.
import server/scenarios { CommandResult, run_command }
import ./advice { Advice, Choices }
import ./command { whole_report, with_tool }
import ./cost
import ./forecast { Forecast }
import ./samples { lab_txt }
import ./workload

test "the examples in README.md" with scenarios {
  with_tool(() => {
    command = "- --device 4TB --no-build"
    expect run_command(command, input: lab_txt).stdout.contains("""
      Recommended: 512B blocks, 256-byte records with 224 bytes inline, extents
      It holds 1,293 days. On day 1,294 it runs out of records and blocks.
      Records used: 523,924,894 of 524,252,379 (99.9%)
      Blocks used: 7,543,623,238 of 7,548,338,468 (99.9%)
      """)

    expect run_command("{command} --round 10_000_000", input: lab_txt).stdout
      == run_command(command, input: lab_txt).stdout
    expect run_command("{command} --records 520_000_000", input: lab_txt).stdout
      .contains("It holds 1,283 days.")

    usual = "{command} --block-size 4KiB --inline 0 --records 1/16KiB"
    text = run_command(usual, input: lab_txt).stdout
    expect text.contains("It holds 602 days. On day 603 it runs out of records.\n")
    expect text.lines().any(line => line.starts_with("Blocks used") and line.contains("(68."))
  })
}

test "a round count for the lab, as in README.md" with scenarios {
  with_tool(() => {
    result = run_command("lab.txt --device 4000000000000 --round 100_000 --no-build")
    expect result.stdout.contains("Rounded from 524,252,379 records to 524,300,000.")
    expect result == CommandResult { stdout: whole_report("lab_rounded.txt") }
  })
}

test "one format for the lab and for twice its readings, as in README.md" with scenarios {
  with_tool(() => {
    result = run_command("lab.txt fast.txt --device 4000000000000 --no-build")
    expect result.stdout.contains("With 940,133,462 records, it holds at least 1,252 days")
    expect result == CommandResult { stdout: whole_report("lab_and_fast.txt") }
  })
}

test "the limits in README.md" with scenarios {
  with_tool(() => {
    in_order = workload.parse("1000 files name 119 size 20\n1000 files name 55 size 20")
    tried = advice.try_all(Choices {}, [in_order], 1_000_000_000)
    best = Advice.of(tried) else panic("there are candidates")
    promised = best.winner.promise.filled_with(in_order)
    in_turn = workload.parse("1 file name 119 size 20\n1 file name 55 size 20\n".repeat(1000))
    held = Forecast.of(promised.geometry, cost.of_day(promised.geometry.layout, in_turn))
    expect (promised.usage.days, held.usage.days) == (3113, 3048)

    (option, days) = each(("", "140,223"), ("--inline 100", "247,857"))
    small = "100_000 files name 20 size 100"
    expect run_command("- --device 4TB --no-build {option}", input: small).stdout
      .contains("It holds {days} days.")
  })
}
