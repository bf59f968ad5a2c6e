import server/scenarios { CommandResult, run_command }
import ./command { lines_starting, whole_report, with_tool }
import ./samples { forecast_of, sensors_txt, small_layout }

const layout = small_layout(:extents, 224)
const one_file = "1 file name 9 size 900"
const many_files = "1_000_000 files name 9 size 0"

// Runs the builds alone, as a command.
pub fn run_builds(fillings: [Filling], budget: Budget, names: Names = :lone) -> CommandResult {
  var ended = CommandResult {}
  scenarios.run(() => build_each(fillings, budget, names), autostart: false, () => {
    ended = run_command("")
  })

  ended
}

test "the winner is built, and the report says at what size" with scenarios {
  with_tool(() => {
    full = run_command("sensors.txt --device 4MB")
    expect full.exit_code == 0 and full.stdout.contains("Built at full size.")

    model = run_command("sensors.txt --device 4GB --memory 1MB")
    expect model.exit_code == 0 and model.stdout.contains("Built as a scale model")
    expect not model.stdout.contains("Built at full size")
  })
}

test "the build says what the extra day ran out of" with scenarios {
  with_tool(() => {
    (records, resource) = each((500, "records"), (15_000, "blocks"))
    expect run_command(
      "sensors.txt --device 4MB --block-size 512 --inline 224 --records {records}"
    ).stdout.ends_with("one more day ran out of {resource}.\n")
  })
}

test "a winner that isn't built isn't said to be" with scenarios {
  with_tool(() => {
    skipped = run_command("sensors.txt --device 4MB --no-build")
    expect skipped.exit_code == 0 and skipped.stdout.contains("Recommended")
    expect not skipped.stdout.contains("Built")
    expect run_command("sensors.txt --device 4MB --memory 1kB") == CommandResult {
      exit_code: 3,
      stdout: skipped.stdout,
      stderr: "advisor: the winner wasn't built: that takes --memory 1MiB\n",
    }
  })
}

test "a winner is built if a day fits in memory, however large its device is" with scenarios {
  with_tool(() => {
    (options, input) = each(
      ("--records 300", sensors_txt),
      ("--block-size 512 --pointers chain", "1 file name 9 size 1MB"),
    )
    result = run_command("- --device 64PiB --memory 1MB {options}", input: input)
    expect result.stderr == "" and result.exit_code == 0
    expect result.stdout.contains("Built as a scale model")
  })
}

test "a scale model's figures are those of a device of that size" with scenarios {
  with_tool(() => {
    one_layout = "sensors.txt --block-size 512 --inline 224 --pointers extents"
    model = run_command("{one_layout} --device 64MB --records 8000 --memory 1MB").stdout
    small = run_command("{one_layout} --device 16MB --records 2000").stdout
    (_, some(figures)) = small.cut_text("Built at full size.\n") else panic("it was built")
    expect model.contains("It holds 38 days.")
    expect model.ends_with(
      "Built as a scale model, of 16,000,000 bytes and 2,000 records.\n"
        + "The full size would take more --memory.\n{figures}"
    )
  })
}

test "a scale model runs out of what the report says that the winner does" with scenarios {
  with_tool(() => {
    (options, input, resource) = each(
      ("--block-size 512 --inline 0 --pointers chain --records 1/2KiB", sensors_txt, "blocks"),
      ("--block-size 1KiB --inline 32 --pointers extents", "1 file name 1 size 0", "records"),
    )
    text = run_command("- --device 64TB --memory 1MB {options}", input: input).stdout
    expect text.contains(" it runs out of {resource}.\n")
    expect text.ends_with("one more day ran out of {resource}.\n")
  })
}

// The root folder outgrows its pointers only after 54 million days.
test "the report says so if a model can't run out as the winner does" with scenarios {
  with_tool(() => {
    command = "- --device 1TB --memory 1MB --block-size 512 --inline 0 --pointers indirect"
    text = run_command(command, input: "1 file name 1 size 0").stdout
    expect text.contains(" it runs out of pointers.\n")
    expect text.ends_with(
      "one more day ran out of records.\n"
        + "The full size runs out of pointers instead, which this model doesn't show.\n"
    )
    expect run_command("{command} --records fitted", input: "1 file name 1 size 0")
      == CommandResult { stdout: whole_report("model_unlike_winner.txt") }
  })
}

test "the winner is built once for each workload" with scenarios {
  with_tool(() => {
    result = run_command(
      "small.txt large.txt --device 2000000 --block-size 1024 --inline 0 --inline 96 "
        + "--pointers extents --records fitted --records 1/4096"
    )
    expect lines_starting(result.stdout, "Build of")
      == ["Build of small.txt:", "Build of large.txt:"]
    expect result == CommandResult { stdout: whole_report("each_workload_built.txt") }
  })
}

test "each workload is built as it would be alone, and one that's too large leaves no gap"
    with scenarios {
  with_tool(() => {
    options = "--device 1GB --block-size 4KiB --inline 96 --pointers extents "
      + "--records 200000 --memory 500kB"
    var names: List<Str> = ["./few.txt", "large.txt", "./few.txt"]
    builds = names.map(name => {
      (_, some(summary)) =
        run_command("{name} {options}").stdout.cut_text("Built ") else panic("it was built")
      "Build of {name}:\nBuilt {summary}"
    })

    names.insert(each(0, 1, 3), "many.txt")
    command = "{names.join(" ")} {options}"
    expect run_command(command) == CommandResult {
      exit_code: 3,
      stdout: run_command("{command} --no-build").stdout + builds.join("\n"),
      stderr: run_command("many.txt {options}").stderr.replace("advisor: ", "advisor: many.txt: "),
    }
  })
}

test "a workload that's too large to build doesn't stop the next" with scenarios {
  with_tool(() => {
    result = run_command(
      "many.txt few.txt --device 1000000000 --block-size 4096 --inline 96 "
        + "--pointers extents --records 200000 --memory 2MB"
    )
    expect lines_starting(result.stdout, "Build of") == ["Build of few.txt:"]
    expect result == CommandResult {
      exit_code: 3,
      stdout: whole_report("one_workload_too_large.txt"),
      stderr: "advisor: many.txt: the winner wasn't built: that takes --memory 10MiB\n",
    }
  })
}

// No input can cause a mismatch, so these build a forecast that's for another workload.
test "a volume that isn't as forecast exits with 4, and isn't said to be built" with scenarios {
  sensors = workload.parse(sensors_txt)
  wrong = Filling { workload: sensors, forecast: forecast_of(one_file, layout, 100_000) }
  result = run_builds([wrong], Budget { limit: 1 << 30, held: 0 })
  expect result.exit_code == 4 and result.stdout == ""
  expect result.stderr.starts_with("advisor: this is a bug: the built volume isn't as forecast: ")
}

test "a mismatch names its workload and exits with 4, even after a 3" with scenarios {
  one = workload.parse(one_file)
  many = workload.parse(many_files)
  sensors = workload.parse(sensors_txt)
  too_large = Filling { workload: many, forecast: forecast_of(many_files, layout, 1 << 30) }
  sound = Filling { workload: one, forecast: forecast_of(one_file, layout, 100_000) }
  wrong = Filling { workload: sensors, forecast: sound.forecast }
  result = run_builds(
    [too_large, sound, wrong, too_large],
    Budget { limit: 1 << 20, held: 0 },
    :several(["many", "one", "sensors", "many"]),
  )
  expect result.exit_code == 4
  expect result.stdout.starts_with("Build of one:\n") and result.stdout.count("Build of") == 1

  [first, second] = result.stderr.lines() else panic("a mismatch ends the run")
  expect first.starts_with("advisor: many: the winner wasn't built: that takes --memory ")
  expect second.starts_with("advisor: sensors: this is a bug: the built volume isn't as forecast: ")
}
