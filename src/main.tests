// These tests run the real main on a simulated machine.
import server/scenarios { CommandResult, run_command, start_command }

const lab = "4 folders name 7\n  50 files name 28 size 180\n  1 file name 12 size 20kB\n"

fn with_tool(scene: fn()) {
  files: List<(Str, [u8])> = [
    ("lab", lab),
    ("small.txt", "200 files name 12 size 90\n"),
    ("large.txt", "3 files name 12 size 20000\n"),
    ("many.txt", "50000 files name 12 size 90\n"),
    ("few.txt", "500 files name 12 size 20000\n"),
    ("typo.txt", "3 files name 12 size 20000\n1 file name 256 size 1\n"),
    ("día libre", ""),
  ]
  scenarios.run(main, autostart: false, files: files, scene)
}

test "the workload comes from a file or from standard input" with scenarios {
  with_tool(() => {
    expect run_command("lab --device 4MB").stdout
      .starts_with("Each day: 204 files, 5 folders, 116,000 bytes\n")
    expect run_command("- --device 4MB", input: lab) == run_command("lab --device 4MB")
  })
}

test "a workload that can't be read exits with 2" with scenarios {
  with_tool(() => {
    expect run_command("x --device 4MB")
      == CommandResult { exit_code: 2, stderr: "advisor: \"x\": no such file or folder\n" }
    expect run_command("- --device 4MB", input: "# Nothing yet.")
      == CommandResult { exit_code: 2, stderr: "advisor: the workload has no files or folders\n" }
    expect run_command("- --device 4MB", input: "\n1 folder name 0") == CommandResult {
      exit_code: 2,
      stderr: "advisor: line 2: a name is from 1 to 255 bytes long\n",
    }
  })
}

// forecast.tests works out this volume by hand. Under the chain scheme, its table takes a block.
test "the whole report of a small volume" with scenarios {
  with_tool(() => {
    result = run_command(
      "- --device 20487 --block-size 512 --inline 96 --records 26",
      input: "2 files name 3 size 50\n1 file name 7 size 600",
    )
    expect result.exit_code == 0 and result.stderr == ""
    expect result.stdout == """
      Each day: 3 files, 1 folder, 700 bytes
      Candidates tried: 3

      Rank  days  block  inline  pointers  records   used  blocks used  runs out of
      1        6   512B      96  extents        26  96.1%        43.3%  records
      2        6   512B      96  indirect       26  96.1%        43.3%  records
      3        6   512B      96  chain          26  96.1%        44.8%  records

      Recommended: 512B blocks, 128-byte records with 96 bytes inline, extents
      It holds 6 days. On day 7 it runs out of records.
      Records used: 25 of 26 (96.1%)
      Blocks used: 13 of 30 (43.3%)

                                     bytes   share
      Data                           4,200   20.5%
        in blocks                    3,600   17.5%
        inline                         600    2.9%
      Overhead                       7,583   37.0%
        superblock                     512    2.4%
        block bitmap                   512    2.4%
        record bitmap                  512    2.4%
        chain table                      0    0.0%
        records in use               2,360   11.5%
        unused records                 128    0.6%
        padding between records        256    1.2%
        folder entries                 354    1.7%
        slack in folders' blocks       398    1.9%
        pointer blocks                   0    0.0%
        slack in files' blocks       2,544   12.4%
        past the last usable block       7    0.0%
      Free                           8,704   42.4%
      Device                        20,487  100.0%

      Built at full size.
                      predicted  measured
      days                    6         6
      records                25        25
      blocks                 13        13
      data bytes          4,200     4,200
      overhead bytes      7,583     7,583
      free bytes          8,704     8,704
      Every kind of overhead matches too, and one more day ran out of records.

      """
  })
}

// Returns the number on the line of the report that has this label.
fn bytes_of(report_text: Str, label: Str) -> Int {
  line = report_text.lines().first_where(each => each.starts_with("{label}  "))
    else panic("the report has no line for {label}")
  printed_bytes(line)
}

fn printed_bytes(line: Str) -> Int {
  [.., bytes, _] = line.words().list() else panic("a line ends with its bytes and its share")
  bytes.replace(",", "").to_int() else panic("{bytes} isn't a number")
}

test "the printed parts add up to the device" with scenarios {
  with_tool(() => {
    scheme = each(Scheme.all).name
    text = run_command("lab --device 4000123 --records 1/1KiB --pointers {scheme}").stdout
    expect bytes_of(text, "Device") == 4_000_123
    expect ["Data", "Overhead", "Free"].sum(label => bytes_of(text, label)) == 4_000_123

    parts = text.lines().filter(line => line.starts_with("  ") and line.ends_with("%"))
    expect parts.sum(line => printed_bytes(line)) + bytes_of(text, "Free") == 4_000_123
  })
}

test "the report says what runs out first" with scenarios {
  with_tool(() => {
    one_layout = "lab --device 4MB --block-size 512 --inline 224 --pointers extents"
    expect run_command("{one_layout} --records 500").stdout
      .contains("It holds 2 days. On day 3 it runs out of records.\nRecords used: 419 of 500")
    expect run_command("{one_layout} --records 15000").stdout
      .contains("It holds 1 day. On day 2 it runs out of blocks.")
  })
}

test "a file that's too long for a scheme is reported as that" with scenarios {
  with_tool(() => {
    one_layout = "- --device 1TB --block-size 512 --inline 0 --pointers indirect --records fitted"
    result = run_command(one_layout, input: "1 file name 1 size 2GiB")
    expect result.exit_code == 1 and result.stdout.contains("  pointers\n")
  })
}

test "--all ranks each candidate once" with scenarios {
  with_tool(() => {
    choices = "--block-size 1KiB --block-size 1024 --inline 0 --inline 200 --records fitted"
    lines = run_command("lab --device 4MB --all {choices}").stdout.lines()
    expect lines[1] == "Candidates tried: 6"
    expect lines[4..10].map(line => line.words().get(3) else "")
      == ["200", "200", "200", "0", "0", "0"]
  })
}

test "many candidates are summed up by choice, unless --all is given" with scenarios {
  with_tool(() => {
    expect run_command("lab --device 4MB").stdout.lines()[3].starts_with("Best with")
    expect run_command("lab --device 4MB --all").stdout.lines()[3].starts_with("Rank")

    few = run_command("lab --device 4MB --block-size 512 --inline 0")
    expect few.stdout.lines()[3].starts_with("Rank")

    counts = List.filled_by(13, index => "--records {500 + index}").join(" ")
    thirteen = run_command("lab --device 4MB --block-size 512 --inline 0 --pointers chain {counts}")
    expect thirteen.stdout.lines()[3].starts_with("Best with")
  })
}

test "the usual choices and memory are those that README.md gives" with scenarios {
  with_tool(() => {
    blocks = ["512", "1KiB", "2KiB", "4KiB", "8KiB", "16KiB", "32KiB", "64KiB"].map(
      size => "--block-size {size}"
    )
    inline = [32, 64, 128, 256, 512, 1024, 2048, 4096].map(record => "--inline {record - 32}")
    records = ["fitted", "1/4KiB", "1/16KiB", "1/64KiB"].map(rule => "--records {rule}")
    schemes = "--pointers extents --pointers indirect --pointers chain"
    named = "{(blocks + inline + records).join(" ")} {schemes}"
    expect run_command("lab --device 1GB --no-build")
      == run_command("lab --device 1GB --no-build {named}")
    expect run_command("--help").stdout.contains("1GiB")
    expect run_command("--help").stdout.contains("--memory SIZE")
  })
}

const example_lab: [u8] = embed "../examples/lab.txt"

test "the examples in README.md" with scenarios {
  with_tool(() => {
    command = "- --device 4TB --no-build"
    expect run_command(command, input: example_lab).stdout.contains("""
      Recommended: 512B blocks, 256-byte records with 224 bytes inline, extents
      It holds 1,293 days. On day 1,294 it runs out of records and blocks.
      Records used: 523,924,894 of 524,252,379 (99.9%)
      Blocks used: 7,543,623,238 of 7,548,338,468 (99.9%)
      """)

    usual = "{command} --block-size 4KiB --inline 0 --records 1/16KiB"
    text = run_command(usual, input: example_lab).stdout
    expect text.contains("It holds 602 days. On day 603 it runs out of records.\n")
    expect text.lines().any(line => line.starts_with("Blocks used") and line.contains("(68."))
  })
}

test "a device that holds no day exits with 1, and nothing is recommended" with scenarios {
  with_tool(() => {
    result = run_command("lab --device 100kB")
    expect result.exit_code == 1 and result.stderr == "advisor: no candidate holds a whole day\n"
    expect not result.stdout.contains("Recommended")

    unformatted = run_command("lab --device 0")
    expect unformatted.exit_code == 1 and unformatted.stderr.contains("can be formatted")
  })
}

test "the winner is built, and the report says at what size" with scenarios {
  with_tool(() => {
    full = run_command("lab --device 4MB")
    expect full.exit_code == 0 and full.stdout.contains("Built at full size.")

    model = run_command("lab --device 4GB --memory 1MB")
    expect model.exit_code == 0 and model.stdout.contains("Built as a scale model")
    expect not model.stdout.contains("Built at full size")
  })
}

test "a scale model's figures are those of a device of that size" with scenarios {
  with_tool(() => {
    one_layout = "lab --block-size 512 --inline 224 --pointers extents"
    model = run_command("{one_layout} --device 64MB --records 8000 --memory 1MB").stdout
    small = run_command("{one_layout} --device 16MB --records 2000").stdout
    (_, some(figures)) = small.cut_text("Built at full size.\n") else panic("it was built")
    expect model.contains("It holds 38 days.")
    expect model.ends_with(
      "Built as a scale model, of 16,000,000 bytes and 2,000 records.\n"
        + "The full size would take more --memory.\n{figures}"
    )
  })
}

test "the build says what the extra day ran out of" with scenarios {
  with_tool(() => {
    (records, resource) = each((500, "records"), (15_000, "blocks"))
    expect run_command("lab --device 4MB --block-size 512 --inline 224 --records {records}").stdout
      .ends_with("one more day ran out of {resource}.\n")
  })
}

test "a scale model runs out of what the report says that the winner does" with scenarios {
  with_tool(() => {
    (options, day, resource) = each(
      ("--block-size 512 --inline 0 --pointers chain --records 1/2KiB", lab, "blocks"),
      ("--block-size 1KiB --inline 32 --pointers extents", "1 file name 1 size 0", "records"),
    )
    text = run_command("- --device 64TB --memory 1MB {options}", input: day).stdout
    expect text.contains(" it runs out of {resource}.\n")
    expect text.ends_with("one more day ran out of {resource}.\n")
  })
}

// The root folder outgrows its pointers only after 54 million days.
test "the report says so if a model can't run out as the winner does" with scenarios {
  with_tool(() => {
    command = "- --device 1TB --memory 1MB --block-size 512 --inline 0 --pointers indirect"
    text = run_command(command, input: "1 file name 1 size 0").stdout
    expect text.contains(" it runs out of pointers.\n")
    expect text.ends_with(
      "one more day ran out of records.\n"
        + "The full size runs out of pointers instead, which this model doesn't show.\n"
    )
  })
}

test "a winner that isn't built isn't said to be" with scenarios {
  with_tool(() => {
    skipped = run_command("lab --device 4MB --no-build")
    expect skipped.exit_code == 0 and skipped.stdout.contains("Recommended")
    expect not skipped.stdout.contains("Built")
    expect run_command("lab --device 4MB --memory 1kB") == CommandResult {
      exit_code: 3,
      stdout: skipped.stdout,
      stderr: "advisor: the winner wasn't built: that takes --memory 1MiB\n",
    }
  })
}

test "the memory that's asked for is enough, and a mebibyte less isn't" with scenarios {
  with_tool(() => {
    command = "- --device 6MB --block-size 4KiB --inline 4064 --pointers extents --records 700"
    day = "600 files name 9 size 0"
    expect run_command("{command} --memory 2MiB", input: day).stderr
      == "advisor: the winner wasn't built: that takes --memory 3MiB\n"
    expect run_command("{command} --memory 3MiB", input: day).exit_code == 0
  })
}

test "a winner is built if a day fits in memory, however large its device is" with scenarios {
  with_tool(() => {
    (options, day) =
      each(("--records 300", lab), ("--block-size 512 --pointers chain", "1 file name 9 size 1MB"))
    result = run_command("- --device 64PiB --memory 1MB {options}", input: day)
    expect result.stderr == "" and result.exit_code == 0
    expect result.stdout.contains("Built as a scale model")
  })
}

fn forecast_of(day: Workload, device_size: Size) -> Forecast {
  best =
    Advice.of(advice.try_all(Choices {}, [day], device_size)) else panic("there are candidates")
  best.winner.filled_with(day)
}

// No input can cause a mismatch, so these build a forecast that's for another workload.
test "a volume that isn't as forecast exits with 4, and isn't said to be built" with scenarios {
  wrong = forecast_of(workload.parse("1 file name 9 size 900"), 100_000)
  day = workload.parse(lab)
  scenarios.run(
    () => build_each([Filling { name: none, workload: day, forecast: wrong }], 1 << 30),
    autostart: false,
    () => {
      result = run_command("")
      expect result.exit_code == 4 and result.stdout == ""
      expect result.stderr.starts_with(
        "advisor: this is a bug: the built volume isn't as forecast: "
      )
    },
  )
}

test "a mismatch names its workload and exits with 4, even after a 3" with scenarios {
  one = workload.parse("1 file name 9 size 900")
  many = workload.parse("1_000_000 files name 9 size 0")
  day = workload.parse(lab)
  too_large = Filling { name: "many", workload: many, forecast: forecast_of(many, 1 << 30) }
  sound = Filling { name: "one", workload: one, forecast: forecast_of(one, 100_000) }
  wrong = Filling { name: "lab", workload: day, forecast: sound.forecast }
  scenarios.run(
    () => build_each([too_large, sound, wrong, too_large], 1 << 20),
    autostart: false,
    () => {
      result = run_command("")
      expect result.exit_code == 4
      expect result.stdout.starts_with("Build of one:\n") and result.stdout.count("Build of") == 1

      [first, second] = result.stderr.lines() else panic("a mismatch ends the run")
      expect first.starts_with("advisor: many: the winner wasn't built: that takes --memory ")
      expect second.starts_with("advisor: lab: this is a bug: the built volume isn't as forecast: ")
    },
  )
}

test "a wrong option exits with 2" with scenarios {
  with_tool(() => {
    for option in ["--block-size 1000", "--inline -1", "--pointers tree", "--records 0"] {
      result = run_command("lab --device 4MB {option}")
      expect result.exit_code == 2 and result.stderr.contains(option.cut(' ').0)
    }

    expect run_command("lab").exit_code == 2
  })
}

test "a reader that goes away ends the tool with 141" with scenarios {
  with_tool(() => {
    process = start_command("lab --device 4MB")
    process.close_output()
    expect process.wait_for_exit(1m) == 141
  })
}

test "the first workload that can't be read is named, and nothing is printed" with scenarios {
  with_tool(() => {
    (names, message) = each(
      ("small.txt typo.txt missing.txt", "typo.txt: line 2: a name is from 1 to 255 bytes long"),
      ("small.txt missing.txt typo.txt", "\"missing.txt\": no such file or folder"),
      ("small.txt small.txt - typo.txt", "-: the workload has no files or folders"),
      ("'día libre' small.txt", "día libre: the workload has no files or folders"),
    )
    expect run_command("{names} --device 2MB")
      == CommandResult { exit_code: 2, stderr: "advisor: {message}\n" }
  })
}

test "there has to be a workload, and standard input can be only one" with scenarios {
  with_tool(() => {
    names = each("- -", "- small.txt -")
    expect run_command("{names} --device 2MB", input: "200 files name 12 size 90\n")
      == CommandResult { exit_code: 2, stderr: "advisor: - can be given only once (see --help)\n" }

    expect run_command("--device 2MB") == CommandResult {
      exit_code: 2,
      stderr: "advisor: too few arguments for WORKLOAD...: expected at least 1 (see --help)\n",
    }
  })
}

test "each workload is built as it would be alone, and one that's too large leaves no gap"
    with scenarios {
  with_tool(() => {
    options = "--device 1GB --block-size 4KiB --inline 96 --pointers extents --records 200000 --memory 500kB"
    var names: List<Str> = ["./few.txt", "large.txt", "./few.txt"]
    builds = names.map(name => {
      (_, some(summary)) =
        run_command("{name} {options}").stdout.cut_text("Built ") else panic("it was built")
      "Build of {name}:\nBuilt {summary}"
    })

    names.insert(each(0, 1, 3), "many.txt")
    command = "{names.join(" ")} {options}"
    expect run_command(command) == CommandResult {
      exit_code: 3,
      stdout: run_command("{command} --no-build").stdout + builds.join("\n"),
      stderr: run_command("many.txt {options}").stderr.replace("advisor: ", "advisor: many.txt: "),
    }
  })
}

test "the best for a workload alone is what the same options recommend for it" with scenarios {
  with_tool(() => {
    options =
      "--device 9MB --no-build {each("--all", "--records 1/16KiB", "--block-size 4KiB --inline 0")}"
    names = ["small.txt", "lab", "large.txt"]
    expected = names.map(name => {
      (_, some(rest)) =
        run_command("{name} {options}").stdout.cut_text("It holds ") else panic("it holds a day")
      "The best for this workload alone holds {rest.cut('.').0}."
    })

    lines = run_command("{names.join(" ")} {options}").stdout.lines()
    expect lines.filter(line => line.starts_with("The best")).join("\n") == expected.join("\n")
  })
}
