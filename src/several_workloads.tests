// How the command compares and recommends for several workloads. builds.tests has their builds.
import server/scenarios { CommandResult, run_command }
import ./command { lines_starting, whole_report, with_tool }

test "a repeated name is reported each time, and any workload's shortage is named" with scenarios {
  with_tool(() => {
    result = run_command(
      "small.txt - small.txt --device 3000000000 --block-size 512 --inline 0 "
        + "--pointers indirect --pointers extents --records 150 --records 1000 --no-build",
      input: "1 files name 8 size 2000000000\n",
    )
    expect result.stdout.count("Filled with small.txt:") == 2
    expect result.stdout.contains("  records and pointers\n")
    expect result == CommandResult { stdout: whole_report("repeated_name.txt") }
  })
}

test "the best for a workload alone is what the same options recommend for it" with scenarios {
  with_tool(() => {
    options =
      "--device 9MB --no-build {each("--all", "--records 1/16KiB", "--block-size 4KiB --inline 0")}"
    names = ["small.txt", "sensors.txt", "large.txt"]
    expected = names.map(name => {
      (_, some(rest)) =
        run_command("{name} {options}").stdout.cut_text("It holds ") else panic("it holds a day")
      "The best for this workload alone holds {rest.cut('.').0}."
    })

    text = run_command("{names.join(" ")} {options}").stdout
    expect lines_starting(text, "The best").join("\n") == expected.join("\n")
  })
}

test "a tie goes by the most that any workload uses" with scenarios {
  with_tool(() => {
    result = run_command(
      "small.txt large.txt --device 300000 --block-size 1024 --inline 96 "
        + "--pointers extents --records 604 --records 800 --records 660 --records fitted --no-build"
    )
    expect result.stdout.contains("With 681 records, it holds at least 3 days")
    expect result == CommandResult { stdout: whole_report("tie_between_workloads.txt") }
  })
}

test "candidates that hold no day of every workload are listed, and it exits with 1"
    with scenarios {
  with_tool(() => {
    result = run_command(
      "small.txt large.txt --device 80000 --block-size 1024 --inline 96 "
        + "--pointers extents --records fitted --records 5 --records 202"
    )
    expect result.stdout.contains("Candidates tried: 3\n")
    expect result == CommandResult {
      exit_code: 1,
      stdout: whole_report("no_day_of_every_workload.txt"),
      stderr: "advisor: no candidate holds a whole day\n",
    }
  })
}
