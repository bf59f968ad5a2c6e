// These tests run the real main on a simulated machine.
import runtime
import server/scenarios { CommandResult, run_command, start_command }
import ./cost

const lab = "4 folders name 7\n  50 files name 28 size 180\n  1 file name 12 size 20kB\n"

fn with_tool(scene: fn()) {
  files: List<(Str, [u8])> = [
    ("lab", lab),
    ("lab.txt", example_lab),
    ("fast.txt", example_fast),
    ("small.txt", "200 files name 12 size 90\n"),
    ("large.txt", "3 files name 12 size 20000\n"),
    ("many.txt", "50000 files name 12 size 90\n"),
    ("few.txt", "500 files name 12 size 20000\n"),
    ("day.txt", "4 folders name 6\n  250 files name 20 size 180\n  10 files name 12 size 30000\n"),
    ("busy.txt", "4 folders name 6\n  400 files name 20 size 180\n  6 files name 12 size 30000\n"),
    ("typo.txt", "3 files name 12 size 20000\n1 file name 256 size 1\n"),
    ("día libre", ""),
  ]
  scenarios.run(main, autostart: false, files: files, scene)
}

test "the workload comes from a file or from standard input" with scenarios {
  with_tool(() => {
    expect run_command("lab --device 4MB").stdout
      .starts_with("Each day: 204 files, 5 folders, 116,000 bytes\n")
    expect run_command("- --device 4MB", input: lab) == run_command("lab --device 4MB")
  })
}

test "a workload that can't be read exits with 2" with scenarios {
  with_tool(() => {
    expect run_command("x --device 4MB")
      == CommandResult { exit_code: 2, stderr: "advisor: \"x\": no such file or folder\n" }
    expect run_command("- --device 4MB", input: "# Nothing yet.")
      == CommandResult { exit_code: 2, stderr: "advisor: the workload has no files or folders\n" }
    expect run_command("- --device 4MB", input: "\n1 folder name 0") == CommandResult {
      exit_code: 2,
      stderr: "advisor: line 2: a name is from 1 to 255 bytes long\n",
    }
  })
}

// forecast.tests works out this volume by hand. Under the chain scheme, its table takes a block.
test "the whole report of a small volume" with scenarios {
  with_tool(() => {
    result = run_command(
      "- --device 20487 --block-size 512 --inline 96 --records 26",
      input: "2 files name 3 size 50\n1 file name 7 size 600",
    )
    expect result.exit_code == 0 and result.stderr == ""
    expect result.stdout == """
      Each day: 3 files, 1 folder, 700 bytes
      Candidates tried: 3

      Rank  days  block  inline  pointers  records   used  blocks used  runs out of
      1        6   512B      96  extents        26  96.1%        43.3%  records
      2        6   512B      96  indirect       26  96.1%        43.3%  records
      3        6   512B      96  chain          26  96.1%        44.8%  records

      Recommended: 512B blocks, 128-byte records with 96 bytes inline, extents
      It holds 6 days. On day 7 it runs out of records.
      Records used: 25 of 26 (96.1%)
      Blocks used: 13 of 30 (43.3%)

                                     bytes   share
      Data                           4,200   20.5%
        in blocks                    3,600   17.5%
        inline                         600    2.9%
      Overhead                       7,583   37.0%
        superblock                     512    2.4%
        block bitmap                   512    2.4%
        record bitmap                  512    2.4%
        chain table                      0    0.0%
        records in use               2,360   11.5%
        unused records                 128    0.6%
        padding between records        256    1.2%
        folder entries                 354    1.7%
        slack in folders' blocks       398    1.9%
        pointer blocks                   0    0.0%
        slack in files' blocks       2,544   12.4%
        past the last usable block       7    0.0%
      Free                           8,704   42.4%
      Device                        20,487  100.0%

      Built at full size.
                      predicted  measured
      days                    6         6
      records                25        25
      blocks                 13        13
      data bytes          4,200     4,200
      overhead bytes      7,583     7,583
      free bytes          8,704     8,704
      Every kind of overhead matches too, and one more day ran out of records.

      """
  })
}

// Returns the number on the line of the report that has this label.
fn bytes_of(report_text: Str, label: Str) -> Int {
  line = report_text.lines().first_where(each => each.starts_with("{label}  "))
    else panic("the report has no line for {label}")
  printed_bytes(line)
}

fn printed_bytes(line: Str) -> Int {
  [.., bytes, _] = line.words().list() else panic("a line ends with its bytes and its share")
  bytes.replace(",", "").to_int() else panic("{bytes} isn't a number")
}

test "the printed parts add up to the device" with scenarios {
  with_tool(() => {
    scheme = each(Scheme.all).name
    text = run_command("lab --device 4000123 --records 1/1KiB --pointers {scheme}").stdout
    expect bytes_of(text, "Device") == 4_000_123
    expect ["Data", "Overhead", "Free"].sum(label => bytes_of(text, label)) == 4_000_123

    parts = text.lines().filter(line => line.starts_with("  ") and line.ends_with("%"))
    expect parts.sum(line => printed_bytes(line)) + bytes_of(text, "Free") == 4_000_123
  })
}

test "the report says what runs out first" with scenarios {
  with_tool(() => {
    one_layout = "lab --device 4MB --block-size 512 --inline 224 --pointers extents"
    expect run_command("{one_layout} --records 500").stdout
      .contains("It holds 2 days. On day 3 it runs out of records.\nRecords used: 419 of 500")
    expect run_command("{one_layout} --records 15000").stdout
      .contains("It holds 1 day. On day 2 it runs out of blocks.")
  })
}

test "a file that's too long for a scheme is reported as that" with scenarios {
  with_tool(() => {
    one_layout = "- --device 1TB --block-size 512 --inline 0 --pointers indirect --records fitted"
    result = run_command(one_layout, input: "1 file name 1 size 2GiB")
    expect result.exit_code == 1 and result.stdout.contains("  pointers\n")
  })
}

test "--all ranks each candidate once" with scenarios {
  with_tool(() => {
    choices = "--block-size 1KiB --block-size 1024 --inline 0 --inline 200 --records fitted"
    lines = run_command("lab --device 4MB --all {choices}").stdout.lines()
    expect lines[1] == "Candidates tried: 6"
    expect lines[4..10].map(line => line.words().get(3) else "")
      == ["200", "200", "200", "0", "0", "0"]
  })
}

test "many candidates are summed up by choice, unless --all is given" with scenarios {
  with_tool(() => {
    expect run_command("lab --device 4MB").stdout.lines()[3].starts_with("Best with")
    expect run_command("lab --device 4MB --all").stdout.lines()[3].starts_with("Rank")

    few = run_command("lab --device 4MB --block-size 512 --inline 0")
    expect few.stdout.lines()[3].starts_with("Rank")

    counts = List.filled_by(13, index => "--records {500 + index}").join(" ")
    thirteen = run_command("lab --device 4MB --block-size 512 --inline 0 --pointers chain {counts}")
    expect thirteen.stdout.lines()[3].starts_with("Best with")
  })
}

// Steps stand in for time, since they're the same on any machine.
fn steps_so_far() -> Int {
  runtime.read(:test_steps) else panic("a test counts its steps")
}

fn steps_per_candidate(command: Str, option: Str, values: Size) -> Int {
  sweep = List.filled_by(values, index => "{option} {index + 1}").join(" ")
  before = steps_so_far()
  result = run_command("{command} {sweep}")
  steps = steps_so_far() - before
  expect result.stdout.contains("Candidates tried: {values}\n")
  steps / values
}

// The other two options have only a few values each.
test "a candidate takes about as long among thousands as among a hundred" with scenarios {
  with_tool(() => {
    (swept, fixed) = each(("--records", "--inline 0"), ("--inline", "--records 1000"))
    run = each("large.txt", "large.txt --all", "large.txt large.txt")
    command = "{run} --device 1GB --no-build --block-size 64KiB --pointers extents {fixed}"
    expect steps_per_candidate(command, swept, 4000) < 2 * steps_per_candidate(command, swept, 100)
  })
}

test "the usual choices and memory are those that README.md gives" with scenarios {
  with_tool(() => {
    blocks = ["512", "1KiB", "2KiB", "4KiB", "8KiB", "16KiB", "32KiB", "64KiB"].map(
      size => "--block-size {size}"
    )
    inline = [32, 64, 128, 256, 512, 1024, 2048, 4096].map(record => "--inline {record - 32}")
    records = ["fitted", "1/4KiB", "1/16KiB", "1/64KiB"].map(rule => "--records {rule}")
    schemes = "--pointers extents --pointers indirect --pointers chain"
    named = "{(blocks + inline + records).join(" ")} {schemes}"
    expect run_command("lab --device 1GB --no-build")
      == run_command("lab --device 1GB --no-build {named}")
    expect run_command("--help").stdout.contains("1GiB")
    expect run_command("--help").stdout.contains("--memory SIZE")
  })
}

const example_lab: [u8] = embed "../examples/lab.txt"
const example_fast: [u8] = embed "../examples/fast.txt"

test "the examples in README.md" with scenarios {
  with_tool(() => {
    command = "- --device 4TB --no-build"
    expect run_command(command, input: example_lab).stdout.contains("""
      Recommended: 512B blocks, 256-byte records with 224 bytes inline, extents
      It holds 1,293 days. On day 1,294 it runs out of records and blocks.
      Records used: 523,924,894 of 524,252,379 (99.9%)
      Blocks used: 7,543,623,238 of 7,548,338,468 (99.9%)
      """)

    expect run_command("{command} --round 10_000_000", input: example_lab).stdout
      == run_command(command, input: example_lab).stdout
    expect run_command("{command} --records 520_000_000", input: example_lab).stdout
      .contains("It holds 1,283 days.")

    usual = "{command} --block-size 4KiB --inline 0 --records 1/16KiB"
    text = run_command(usual, input: example_lab).stdout
    expect text.contains("It holds 602 days. On day 603 it runs out of records.\n")
    expect text.lines().any(line => line.starts_with("Blocks used") and line.contains("(68."))
  })
}

test "the limits in README.md" with scenarios {
  with_tool(() => {
    in_order = "1000 files name 119 size 20\n1000 files name 55 size 20"
    promised = forecast_of(workload.parse(in_order), 1_000_000_000)
    in_turn = workload.parse("1 file name 119 size 20\n1 file name 55 size 20\n".repeat(1000))
    held = Forecast.of(promised.geometry, cost.of_day(promised.geometry.layout, in_turn))
    expect (promised.usage.days, held.usage.days) == (3113, 3048)

    (option, days) = each(("", "140,223"), ("--inline 100", "247,857"))
    small = "100_000 files name 20 size 100"
    expect run_command("- --device 4TB --no-build {option}", input: small).stdout
      .contains("It holds {days} days.")
  })
}

test "a device that holds no day exits with 1, and nothing is recommended" with scenarios {
  with_tool(() => {
    result = run_command("lab --device 100kB")
    expect result.exit_code == 1 and result.stderr == "advisor: no candidate holds a whole day\n"
    expect not result.stdout.contains("Recommended")

    unformatted = run_command("lab --device 0")
    expect unformatted.exit_code == 1 and unformatted.stderr.contains("can be formatted")
  })
}

test "the winner is built, and the report says at what size" with scenarios {
  with_tool(() => {
    full = run_command("lab --device 4MB")
    expect full.exit_code == 0 and full.stdout.contains("Built at full size.")

    model = run_command("lab --device 4GB --memory 1MB")
    expect model.exit_code == 0 and model.stdout.contains("Built as a scale model")
    expect not model.stdout.contains("Built at full size")
  })
}

test "a scale model's figures are those of a device of that size" with scenarios {
  with_tool(() => {
    one_layout = "lab --block-size 512 --inline 224 --pointers extents"
    model = run_command("{one_layout} --device 64MB --records 8000 --memory 1MB").stdout
    small = run_command("{one_layout} --device 16MB --records 2000").stdout
    (_, some(figures)) = small.cut_text("Built at full size.\n") else panic("it was built")
    expect model.contains("It holds 38 days.")
    expect model.ends_with(
      "Built as a scale model, of 16,000,000 bytes and 2,000 records.\n"
        + "The full size would take more --memory.\n{figures}"
    )
  })
}

test "the build says what the extra day ran out of" with scenarios {
  with_tool(() => {
    (records, resource) = each((500, "records"), (15_000, "blocks"))
    expect run_command("lab --device 4MB --block-size 512 --inline 224 --records {records}").stdout
      .ends_with("one more day ran out of {resource}.\n")
  })
}

test "a scale model runs out of what the report says that the winner does" with scenarios {
  with_tool(() => {
    (options, day, resource) = each(
      ("--block-size 512 --inline 0 --pointers chain --records 1/2KiB", lab, "blocks"),
      ("--block-size 1KiB --inline 32 --pointers extents", "1 file name 1 size 0", "records"),
    )
    text = run_command("- --device 64TB --memory 1MB {options}", input: day).stdout
    expect text.contains(" it runs out of {resource}.\n")
    expect text.ends_with("one more day ran out of {resource}.\n")
  })
}

// The root folder outgrows its pointers only after 54 million days.
test "the report says so if a model can't run out as the winner does" with scenarios {
  with_tool(() => {
    command = "- --device 1TB --memory 1MB --block-size 512 --inline 0 --pointers indirect"
    text = run_command(command, input: "1 file name 1 size 0").stdout
    expect text.contains(" it runs out of pointers.\n")
    expect text.ends_with(
      "one more day ran out of records.\n"
        + "The full size runs out of pointers instead, which this model doesn't show.\n"
    )
  })
}

test "a winner that isn't built isn't said to be" with scenarios {
  with_tool(() => {
    skipped = run_command("lab --device 4MB --no-build")
    expect skipped.exit_code == 0 and skipped.stdout.contains("Recommended")
    expect not skipped.stdout.contains("Built")
    expect run_command("lab --device 4MB --memory 1kB") == CommandResult {
      exit_code: 3,
      stdout: skipped.stdout,
      stderr: "advisor: the winner wasn't built: that takes --memory 1MiB\n",
    }
  })
}

test "the memory that's asked for is enough, and a mebibyte less isn't" with scenarios {
  with_tool(() => {
    command = "- --device 6MB --block-size 4KiB --inline 4064 --pointers extents --records 700"
    day = "600 files name 9 size 0"
    expect run_command("{command} --memory 2MiB", input: day).stderr
      == "advisor: the winner wasn't built: that takes --memory 3MiB\n"
    expect run_command("{command} --memory 3MiB", input: day).exit_code == 0
  })
}

test "a winner is built if a day fits in memory, however large its device is" with scenarios {
  with_tool(() => {
    (options, day) =
      each(("--records 300", lab), ("--block-size 512 --pointers chain", "1 file name 9 size 1MB"))
    result = run_command("- --device 64PiB --memory 1MB {options}", input: day)
    expect result.stderr == "" and result.exit_code == 0
    expect result.stdout.contains("Built as a scale model")
  })
}

fn forecast_of(day: Workload, device_size: Size) -> Forecast {
  best =
    Advice.of(advice.try_all(Choices {}, [day], device_size)) else panic("there are candidates")
  best.winner.filled_with(day)
}

// No input can cause a mismatch, so these build a forecast that's for another workload.
test "a volume that isn't as forecast exits with 4, and isn't said to be built" with scenarios {
  wrong = forecast_of(workload.parse("1 file name 9 size 900"), 100_000)
  day = workload.parse(lab)
  scenarios.run(
    () => build_each([Filling { name: none, workload: day, forecast: wrong }], 1 << 30, held: 0),
    autostart: false,
    () => {
      result = run_command("")
      expect result.exit_code == 4 and result.stdout == ""
      expect result.stderr.starts_with(
        "advisor: this is a bug: the built volume isn't as forecast: "
      )
    },
  )
}

test "a mismatch names its workload and exits with 4, even after a 3" with scenarios {
  one = workload.parse("1 file name 9 size 900")
  many = workload.parse("1_000_000 files name 9 size 0")
  day = workload.parse(lab)
  too_large = Filling { name: "many", workload: many, forecast: forecast_of(many, 1 << 30) }
  sound = Filling { name: "one", workload: one, forecast: forecast_of(one, 100_000) }
  wrong = Filling { name: "lab", workload: day, forecast: sound.forecast }
  scenarios.run(
    () => build_each([too_large, sound, wrong, too_large], 1 << 20, held: 0),
    autostart: false,
    () => {
      result = run_command("")
      expect result.exit_code == 4
      expect result.stdout.starts_with("Build of one:\n") and result.stdout.count("Build of") == 1

      [first, second] = result.stderr.lines() else panic("a mismatch ends the run")
      expect first.starts_with("advisor: many: the winner wasn't built: that takes --memory ")
      expect second.starts_with("advisor: lab: this is a bug: the built volume isn't as forecast: ")
    },
  )
}

test "a build gets only the memory that isn't held, and asks for both" with scenarios {
  day = workload.parse(lab)
  filling = Filling { name: none, workload: day, forecast: forecast_of(day, 4_000_000) }
  (memory, code, expected) = each(
    (0, 3, "advisor: the winner wasn't built: that takes --memory 101MiB\n"),
    (100 << 20, 3, "advisor: the winner wasn't built: that takes --memory 101MiB\n"),
    (101 << 20, 0, "Built as a scale model"),
    (104 << 20, 0, "Built at full size"),
  )
  scenarios.run(() => build_each([filling], memory, held: 100 << 20), autostart: false, () => {
    result = run_command("")
    expect result.exit_code == code and (result.stdout + result.stderr).starts_with(expected)
  })
}

fn print_argument_sizes() -> u8 {
  Console.print("{argument_sizes()}")
  0
}

test "the arguments that count as held are the same with any --memory" with scenarios {
  memory = each("", "--memory 1 ", "--memory 1000MiB ", "--memory=1000MiB ")
  scenarios.run(print_argument_sizes, autostart: false, () => {
    expect run_command("lab {memory}--device 40MB").stdout == "[3, 8, 4]\n"
  })
}

test "a wrong option exits with 2" with scenarios {
  with_tool(() => {
    for option in ["--block-size 1000", "--inline -1", "--pointers tree", "--records 0"] {
      result = run_command("lab --device 4MB {option}")
      expect result.exit_code == 2 and result.stderr.contains(option.cut(' ').0)
    }

    expect run_command("lab").exit_code == 2
  })
}

test "an option that takes one value can't be given twice, and nothing is read" with scenarios {
  with_tool(() => {
    (options, name) = each(
      ("--device 4TB --device 1TB --no-build", "--device"),
      ("--device=4TB --device 4TB --no-build", "--device"),
      ("--round 1000 --device 200MB --round 100 --no-build", "--round"),
      ("--device 20MB --memory 64MiB --memory 64MiB", "--memory"),
    )
    expect run_command("{each("day.txt", "missing.txt")} {options}")
      == CommandResult { exit_code: 2, stderr: "advisor: {name} was given twice (see --help)\n" }
  })
}

test "a reader that goes away ends the tool with 141" with scenarios {
  with_tool(() => {
    process = start_command("lab --device 4MB")
    process.close_output()
    expect process.wait_for_exit(1m) == 141
  })
}

test "--help says what --memory covers" with scenarios {
  with_tool(() => {
    help = run_command("--help").stdout
    expect help.contains("the whole run may use while it builds")
    expect help.contains("--memory covers each build together with the workloads")
    expect help.contains("Reading and comparing aren't limited")
  })
}

test "--help shows how to give several workloads" with scenarios {
  with_tool(() => {
    help = run_command("--help").stdout
    expect help.starts_with("usage: advisor [options] WORKLOAD...\n")
    expect help.contains("advisor lab.txt fast.txt --device 4TB")
  })
}

test "the first workload that can't be read is named, and nothing is printed" with scenarios {
  with_tool(() => {
    (names, message) = each(
      ("small.txt typo.txt missing.txt", "typo.txt: line 2: a name is from 1 to 255 bytes long"),
      ("small.txt missing.txt typo.txt", "\"missing.txt\": no such file or folder"),
      ("small.txt small.txt - typo.txt", "-: the workload has no files or folders"),
      ("'día libre' small.txt", "día libre: the workload has no files or folders"),
    )
    expect run_command("{names} --device 2MB")
      == CommandResult { exit_code: 2, stderr: "advisor: {message}\n" }
  })
}

test "there has to be a workload, and standard input can be only one" with scenarios {
  with_tool(() => {
    names = each("- -", "- small.txt -")
    expect run_command("{names} --device 2MB", input: "200 files name 12 size 90\n")
      == CommandResult { exit_code: 2, stderr: "advisor: - can be given only once (see --help)\n" }

    expect run_command("--device 2MB") == CommandResult {
      exit_code: 2,
      stderr: "advisor: too few arguments for WORKLOAD...: expected at least 1 (see --help)\n",
    }
  })
}

test "each workload is built as it would be alone, and one that's too large leaves no gap"
    with scenarios {
  with_tool(() => {
    options = "--device 1GB --block-size 4KiB --inline 96 --pointers extents --records 200000 --memory 500kB"
    var names: List<Str> = ["./few.txt", "large.txt", "./few.txt"]
    builds = names.map(name => {
      (_, some(summary)) =
        run_command("{name} {options}").stdout.cut_text("Built ") else panic("it was built")
      "Build of {name}:\nBuilt {summary}"
    })

    names.insert(each(0, 1, 3), "many.txt")
    command = "{names.join(" ")} {options}"
    expect run_command(command) == CommandResult {
      exit_code: 3,
      stdout: run_command("{command} --no-build").stdout + builds.join("\n"),
      stderr: run_command("many.txt {options}").stderr.replace("advisor: ", "advisor: many.txt: "),
    }
  })
}

test "the best for a workload alone is what the same options recommend for it" with scenarios {
  with_tool(() => {
    options =
      "--device 9MB --no-build {each("--all", "--records 1/16KiB", "--block-size 4KiB --inline 0")}"
    names = ["small.txt", "lab", "large.txt"]
    expected = names.map(name => {
      (_, some(rest)) =
        run_command("{name} {options}").stdout.cut_text("It holds ") else panic("it holds a day")
      "The best for this workload alone holds {rest.cut('.').0}."
    })

    lines = run_command("{names.join(" ")} {options}").stdout.lines()
    expect lines.filter(line => line.starts_with("The best")).join("\n") == expected.join("\n")
  })
}

test "one format for the lab and for twice its readings, as in README.md" with scenarios {
  with_tool(() => {
    result = run_command("lab.txt fast.txt --device 4000000000000 --no-build")
    expect result.exit_code == 0
    expect result.stderr == ""
    expect result.stdout == """
      Each day of lab.txt: 404,200 files, 1,001 folders, 3,024,928,000 bytes
      Each day of fast.txt: 749,800 files, 1,001 folders, 3,087,136,000 bytes
      Candidates tried: 681

      Best with         days  block  inline  pointers      records   used  blocks used  runs out of
      512B blocks      1,252   512B     224  extents   940,133,462  99.9%        99.9%  records and blocks
      1KiB blocks      1,241   1KiB     224  extents   931,923,485  99.9%        99.9%  records and blocks
      2KiB blocks      1,241   2KiB     224  extents   931,956,382  99.9%        99.9%  records and blocks
      4KiB blocks      1,196   4KiB     224  extents   897,990,912  99.9%        99.9%  records and blocks
      8KiB blocks      1,115   8KiB     224  extents   837,829,445  99.9%        99.9%  records and blocks
      16KiB blocks       984  16KiB     224  extents   738,819,454  99.9%        99.9%  records and blocks
      32KiB blocks       895  32KiB    2016  extents   672,474,535  99.9%        99.9%  records and blocks
      64KiB blocks       889  64KiB    2016  extents   667,772,069  99.9%        99.9%  records and blocks
      0 inline         1,175   512B       0  extents   882,196,143  99.9%        99.9%  records and blocks
      32 inline        1,175   512B      32  extents   882,196,143  99.9%        99.9%  records and blocks
      96 inline        1,158   512B      96  extents   869,914,185  99.9%        99.9%  records and blocks
      224 inline       1,252   512B     224  extents   940,133,462  99.9%        99.9%  records and blocks
      480 inline       1,181   512B     480  extents   886,770,435  99.9%        99.9%  records and blocks
      992 inline       1,053   1KiB     992  extents   790,681,624  99.9%        99.9%  records and blocks
      2016 inline        898   2KiB    2016  extents   674,887,276  99.9%        99.9%  records and blocks
      4064 inline        667   4KiB    4064  extents   501,250,947  99.9%        99.9%  records and blocks
      extents          1,252   512B     224  extents   940,133,462  99.9%        99.9%  records and blocks
      indirect         1,238   2KiB     224  indirect  929,687,377  99.9%        99.9%  records and blocks
      chain            1,238   2KiB     224  chain     930,136,044  99.9%        99.9%  records and blocks
      fitted records   1,252   512B     224  extents   940,133,462  99.9%        99.9%  records and blocks
      1/4KiB records   1,249   512B     224  extents   976,562,500  96.0%        99.9%  blocks
      1/16KiB records    325   512B       0  extents   244,140,625  99.9%        27.3%  records
      1/64KiB records     81   512B       0  extents    61,035,156  99.6%         6.8%  records

      Recommended: 512B blocks, 256-byte records with 224 bytes inline, extents
      With 940,133,462 records, it holds at least 1,252 days of any mix.

      Filled with lab.txt:
      It holds 1,258 days. On day 1,259 it runs out of blocks.
      Records used: 509,742,859 of 940,133,462 (54.2%)
      Blocks used: 7,339,426,167 of 7,340,296,394 (99.9%)
      The best for this workload alone holds 1,293 days.

                                                bytes   share
      Data                          3,805,359,424,000   95.1%
        in blocks                   3,727,101,760,000   93.1%
        inline                         78,257,664,000    1.9%
      Overhead                        194,195,019,776    4.8%
        superblock                                512    0.0%
        block bitmap                      976,562,688    0.0%
        record bitmap                     117,516,800    0.0%
        chain table                                 0    0.0%
        records in use                 52,236,507,904    1.3%
        unused records                110,179,994,368    2.7%
        padding between records                     0    0.0%
        folder entries                 18,523,067,502    0.4%
        slack in folders' blocks        1,290,638,738    0.0%
        pointer blocks                    618,333,184    0.0%
        slack in files' blocks         10,252,398,080    0.2%
        past the last usable block                  0    0.0%
      Free                                445,556,224    0.0%
      Device                        4,000,000,000,000  100.0%

      Filled with fast.txt:
      It holds 1,252 days. On day 1,253 it runs out of records and blocks.
      Records used: 940,002,853 of 940,133,462 (99.9%)
      Blocks used: 7,339,276,635 of 7,340,296,394 (99.9%)
      The best for this workload alone holds 1,252 days.

                                                bytes   share
      Data                          3,865,094,272,000   96.6%
        in blocks                   3,709,325,440,000   92.7%
        inline                        155,768,832,000    3.8%
      Overhead                        134,383,611,392    3.3%
        superblock                                512    0.0%
        block bitmap                      976,562,688    0.0%
        record bitmap                     117,516,800    0.0%
        chain table                                 0    0.0%
        records in use                 84,871,898,368    2.1%
        unused records                     33,435,904    0.0%
        padding between records                     0    0.0%
        folder entries                 34,444,296,588    0.8%
        slack in folders' blocks        2,505,633,908    0.0%
        pointer blocks                  1,230,767,104    0.0%
        slack in files' blocks         10,203,499,520    0.2%
        past the last usable block                  0    0.0%
      Free                                522,116,608    0.0%
      Device                        4,000,000,000,000  100.0%


      """
  })
}

test "the winner is built once for each workload" with scenarios {
  with_tool(() => {
    result = run_command(
      "small.txt large.txt --device 2000000 --block-size 1024 --inline 0 --inline 96 "
        + "--pointers extents --records fitted --records 1/4096"
    )
    expect result.exit_code == 0
    expect result.stderr == ""
    expect result.stdout == """
      Each day of small.txt: 200 files, 1 folder, 18,000 bytes
      Each day of large.txt: 3 files, 1 folder, 60,000 bytes
      Candidates tried: 4

      Rank  days  block  inline  pointers  records   used  blocks used  runs out of
      1       22   1KiB      96  extents     4,600  96.1%        96.0%  records and blocks
      2        8   1KiB       0  extents     1,792  89.7%        89.7%  records and blocks
      3        2   1KiB       0  extents       488  82.5%        21.5%  records
      4        2   1KiB      96  extents       488  82.5%         6.3%  records

      Recommended: 1KiB blocks, 128-byte records with 96 bytes inline, extents
      With 4,600 records, it holds at least 22 days of any mix.

      Filled with small.txt:
      It holds 22 days. On day 23 it runs out of records.
      Records used: 4,423 of 4,600 (96.1%)
      Blocks used: 111 of 1,375 (8.0%)
      The best for this workload alone holds 64 days.

                                        bytes   share
      Data                            396,000   19.8%
        in blocks                           0    0.0%
        inline                        396,000   19.8%
      Overhead                        309,664   15.4%
        superblock                      1,024    0.0%
        block bitmap                    1,024    0.0%
        record bitmap                   1,024    0.0%
        chain table                         0    0.0%
        records in use                170,144    8.5%
        unused records                 22,656    1.1%
        padding between records             0    0.0%
        folder entries                 92,818    4.6%
        slack in folders' blocks       20,846    1.0%
        pointer blocks                      0    0.0%
        slack in files' blocks              0    0.0%
        past the last usable block        128    0.0%
      Free                          1,294,336   64.7%
      Device                        2,000,000  100.0%

      Filled with large.txt:
      It holds 22 days. On day 23 it runs out of blocks.
      Records used: 89 of 4,600 (1.9%)
      Blocks used: 1,321 of 1,375 (96.0%)
      The best for this workload alone holds 32 days.

                                        bytes   share
      Data                          1,320,000   66.0%
        in blocks                   1,320,000   66.0%
        inline                              0    0.0%
      Overhead                        624,704   31.2%
        superblock                      1,024    0.0%
        block bitmap                    1,024    0.0%
        record bitmap                   1,024    0.0%
        chain table                         0    0.0%
        records in use                 10,006    0.5%
        unused records                577,408   28.8%
        padding between records             0    0.0%
        folder entries                  1,804    0.0%
        slack in folders' blocks          606    0.0%
        pointer blocks                      0    0.0%
        slack in files' blocks         31,680    1.5%
        past the last usable block        128    0.0%
      Free                             55,296    2.7%
      Device                        2,000,000  100.0%

      Build of small.txt:
      Built at full size.
                      predicted   measured
      days                   22         22
      records             4,423      4,423
      blocks                111        111
      data bytes        396,000    396,000
      overhead bytes    309,664    309,664
      free bytes      1,294,336  1,294,336
      Every kind of overhead matches too, and one more day ran out of records.

      Build of large.txt:
      Built at full size.
                      predicted   measured
      days                   22         22
      records                89         89
      blocks              1,321      1,321
      data bytes      1,320,000  1,320,000
      overhead bytes    624,704    624,704
      free bytes         55,296     55,296
      Every kind of overhead matches too, and one more day ran out of blocks.

      """
  })
}

test "a repeated name is reported each time, and any workload's shortage is named" with scenarios {
  with_tool(() => {
    result = run_command(
      "small.txt - small.txt --device 3000000000 --block-size 512 --inline 0 "
        + "--pointers indirect --pointers extents --records 150 --records 1000 --no-build",
      input: "1 files name 8 size 2000000000\n",
    )
    expect result.exit_code == 0
    expect result.stderr == ""
    expect result.stdout == """
      Each day of small.txt: 200 files, 1 folder, 18,000 bytes
      Each day of -: 1 file, 1 folder, 2,000,000,000 bytes
      Each day of small.txt: 200 files, 1 folder, 18,000 bytes
      Candidates tried: 4

      Rank  days  block  inline  pointers  records   used  blocks used  runs out of
      1        1   512B       0  extents     1,000  20.2%        66.6%  blocks
      2        0   512B       0  indirect    1,000   0.1%         0.0%  pointers
      3        0   512B       0  indirect      150   0.6%         0.0%  records and pointers
      4        0   512B       0  extents       150   0.6%         0.0%  records

      Recommended: 512B blocks, 64-byte records with 0 bytes inline, extents
      With 1,000 records, it holds at least 1 day of any mix.

      Filled with small.txt:
      It holds 4 days. On day 5 it runs out of records.
      Records used: 805 of 1,000 (80.5%)
      Blocks used: 841 of 5,857,817 (0.0%)
      The best for this workload alone holds 4 days.

                                            bytes   share
      Data                                 72,000    0.0%
        in blocks                          72,000    0.0%
        inline                                  0    0.0%
      Overhead                          1,156,288    0.0%
        superblock                            512    0.0%
        block bitmap                      732,672    0.0%
        record bitmap                         512    0.0%
        chain table                             0    0.0%
        records in use                     51,520    0.0%
        unused records                     12,480    0.0%
        padding between records                 0    0.0%
        folder entries                     16,876    0.0%
        slack in folders' blocks            2,068    0.0%
        pointer blocks                      2,048    0.0%
        slack in files' blocks            337,600    0.0%
        past the last usable block              0    0.0%
      Free                          2,998,771,712   99.9%
      Device                        3,000,000,000  100.0%

      Filled with -:
      It holds 1 day. On day 2 it runs out of blocks.
      Records used: 3 of 1,000 (0.3%)
      Blocks used: 3,906,256 of 5,857,817 (66.6%)
      The best for this workload alone holds 1 day.

                                            bytes   share
      Data                          2,000,000,000   66.6%
        in blocks                   2,000,000,000   66.6%
        inline                                  0    0.0%
      Overhead                            800,768    0.0%
        superblock                            512    0.0%
        block bitmap                      732,672    0.0%
        record bitmap                         512    0.0%
        chain table                             0    0.0%
        records in use                        192    0.0%
        unused records                     63,808    0.0%
        padding between records                 0    0.0%
        folder entries                         36    0.0%
        slack in folders' blocks              988    0.0%
        pointer blocks                      2,048    0.0%
        slack in files' blocks                  0    0.0%
        past the last usable block              0    0.0%
      Free                            999,199,232   33.3%
      Device                        3,000,000,000  100.0%

      Filled with small.txt:
      It holds 4 days. On day 5 it runs out of records.
      Records used: 805 of 1,000 (80.5%)
      Blocks used: 841 of 5,857,817 (0.0%)
      The best for this workload alone holds 4 days.

                                            bytes   share
      Data                                 72,000    0.0%
        in blocks                          72,000    0.0%
        inline                                  0    0.0%
      Overhead                          1,156,288    0.0%
        superblock                            512    0.0%
        block bitmap                      732,672    0.0%
        record bitmap                         512    0.0%
        chain table                             0    0.0%
        records in use                     51,520    0.0%
        unused records                     12,480    0.0%
        padding between records                 0    0.0%
        folder entries                     16,876    0.0%
        slack in folders' blocks            2,068    0.0%
        pointer blocks                      2,048    0.0%
        slack in files' blocks            337,600    0.0%
        past the last usable block              0    0.0%
      Free                          2,998,771,712   99.9%
      Device                        3,000,000,000  100.0%


      """
  })
}

test "a tie goes by the most that any workload uses" with scenarios {
  with_tool(() => {
    result = run_command(
      "small.txt large.txt --device 300000 --block-size 1024 --inline 96 "
        + "--pointers extents --records 604 --records 800 --records 660 --records fitted --no-build"
    )
    expect result.exit_code == 0
    expect result.stderr == ""
    expect result.stdout == """
      Each day of small.txt: 200 files, 1 folder, 18,000 bytes
      Each day of large.txt: 3 files, 1 folder, 60,000 bytes
      Candidates tried: 4

      Rank  days  block  inline  pointers  records    used  blocks used  runs out of
      1        3   1KiB      96  extents       681   88.6%        88.6%  records and blocks
      2        3   1KiB      96  extents       660   91.5%        87.3%  records and blocks
      3        3   1KiB      96  extents       800   75.5%        95.2%  records and blocks
      4        3   1KiB      96  extents       604  100.0%        84.5%  records and blocks

      Recommended: 1KiB blocks, 128-byte records with 96 bytes inline, extents
      With 681 records, it holds at least 3 days of any mix.

      Filled with small.txt:
      It holds 3 days. On day 4 it runs out of records.
      Records used: 604 of 681 (88.6%)
      Blocks used: 15 of 203 (7.3%)
      The best for this workload alone holds 9 days.

                                      bytes   share
      Data                           54,000   18.0%
        in blocks                         0    0.0%
        inline                       54,000   18.0%
      Overhead                       53,488   17.8%
        superblock                    1,024    0.3%
        block bitmap                  1,024    0.3%
        record bitmap                 1,024    0.3%
        chain table                       0    0.0%
        records in use               23,255    7.7%
        unused records                9,856    3.2%
        padding between records         896    0.2%
        folder entries               12,657    4.2%
        slack in folders' blocks      2,760    0.9%
        pointer blocks                    0    0.0%
        slack in files' blocks            0    0.0%
        past the last usable block      992    0.3%
      Free                          192,512   64.1%
      Device                        300,000  100.0%

      Filled with large.txt:
      It holds 3 days. On day 4 it runs out of blocks.
      Records used: 13 of 681 (1.9%)
      Blocks used: 180 of 203 (88.6%)
      The best for this workload alone holds 4 days.

                                      bytes   share
      Data                          180,000   60.0%
        in blocks                   180,000   60.0%
        inline                            0    0.0%
      Overhead                       96,448   32.1%
        superblock                    1,024    0.3%
        block bitmap                  1,024    0.3%
        record bitmap                 1,024    0.3%
        chain table                       0    0.0%
        records in use                1,418    0.4%
        unused records               85,504   28.5%
        padding between records         896    0.2%
        folder entries                  246    0.0%
        slack in folders' blocks          0    0.0%
        pointer blocks                    0    0.0%
        slack in files' blocks        4,320    1.4%
        past the last usable block      992    0.3%
      Free                           23,552    7.8%
      Device                        300,000  100.0%


      """
  })
}

test "a workload that's too large to build doesn't stop the next" with scenarios {
  with_tool(() => {
    result = run_command(
      "many.txt few.txt --device 1000000000 --block-size 4096 --inline 96 "
        + "--pointers extents --records 200000 --memory 2MB"
    )
    expect result.exit_code == 3
    expect result.stderr
      == "advisor: many.txt: the winner wasn't built: that takes --memory 10MiB\n"
    expect result.stdout == """
      Each day of many.txt: 50,000 files, 1 folder, 4,500,000 bytes
      Each day of few.txt: 500 files, 1 folder, 10,000,000 bytes
      Candidates tried: 1

      Rank  days  block  inline  pointers  records   used  blocks used  runs out of
      1        3   4KiB      96  extents   200,000  75.0%         3.1%  records

      Recommended: 4KiB blocks, 128-byte records with 96 bytes inline, extents
      With 200,000 records, it holds at least 3 days of any mix.

      Filled with many.txt:
      It holds 3 days. On day 4 it runs out of records.
      Records used: 150,004 of 200,000 (75.0%)
      Blocks used: 774 of 237,874 (0.3%)
      The best for this workload alone holds 3 days.

                                            bytes   share
      Data                             13,500,000    1.3%
        in blocks                               0    0.0%
        inline                         13,500,000    1.3%
      Overhead                         15,338,400    1.5%
        superblock                          4,096    0.0%
        block bitmap                       32,768    0.0%
        record bitmap                      28,672    0.0%
        chain table                             0    0.0%
        records in use                  5,700,455    0.5%
        unused records                  6,399,488    0.6%
        padding between records                 0    0.0%
        folder entries                  3,150,057    0.3%
        slack in folders' blocks            8,016    0.0%
        pointer blocks                     12,288    0.0%
        slack in files' blocks                  0    0.0%
        past the last usable block          2,560    0.0%
      Free                            971,161,600   97.1%
      Device                        1,000,000,000  100.0%

      Filled with few.txt:
      It holds 95 days. On day 96 it runs out of blocks.
      Records used: 47,596 of 200,000 (23.7%)
      Blocks used: 237,786 of 237,874 (99.9%)
      The best for this workload alone holds 95 days.

                                            bytes   share
      Data                            950,000,000   95.0%
        in blocks                     950,000,000   95.0%
        inline                                  0    0.0%
      Overhead                         49,639,552    4.9%
        superblock                          4,096    0.0%
        block bitmap                       32,768    0.0%
        record bitmap                      28,672    0.0%
        chain table                             0    0.0%
        records in use                  6,092,288    0.6%
        unused records                 19,507,712    1.9%
        padding between records                 0    0.0%
        folder entries                    999,305    0.0%
        slack in folders' blocks          172,151    0.0%
        pointer blocks                          0    0.0%
        slack in files' blocks         22,800,000    2.2%
        past the last usable block          2,560    0.0%
      Free                                360,448    0.0%
      Device                        1,000,000,000  100.0%

      Build of few.txt:
      Built as a scale model, of 249,999,360 bytes and 50,000 records.
      The full size would take more --memory.
                        predicted     measured
      days                     23           23
      records              11,524       11,524
      blocks               57,570       57,570
      data bytes      230,000,000  230,000,000
      overhead bytes   12,229,248   12,229,248
      free bytes        7,770,112    7,770,112
      Every kind of overhead matches too, and one more day ran out of blocks.

      """
  })
}

test "candidates that hold no day of every workload are listed, and it exits with 1"
    with scenarios {
  with_tool(() => {
    result = run_command(
      "small.txt large.txt --device 80000 --block-size 1024 --inline 96 "
        + "--pointers extents --records fitted --records 5 --records 202"
    )
    expect result.exit_code == 1
    expect result.stderr == "advisor: no candidate holds a whole day\n"
    expect result.stdout == """
      Each day of small.txt: 200 files, 1 folder, 18,000 bytes
      Each day of large.txt: 3 files, 1 folder, 60,000 bytes
      Candidates tried: 3

      Rank  days  block  inline  pointers  records   used  blocks used  runs out of
      1        0   1KiB      96  extents       202   0.4%         0.0%  blocks
      2        0   1KiB      96  extents       176   0.5%         0.0%  records and blocks
      3        0   1KiB      96  extents         5  20.0%         0.0%  records


      """
  })
}

const one_kib_layout = "--block-size 1024 --inline 224 --pointers extents"

test "--round takes a count of at least 1, and --help shows it" with scenarios {
  with_tool(() => {
    expect run_command("--help").stdout.contains("--round COUNT")
    for count in ["0", "-100", "1.5", "1,000", "1kB", "fitted", "_", "''", ""] {
      result = run_command("day.txt --device 23200000 --round {count}")
      expect result.exit_code == 2 and result.stdout == "" and result.stderr.contains("--round")
    }
  })
}

// Returns the lines of a report that come before `Recommended: `, and the rest.
fn cut_at_recommendation(report_text: Str) -> (Str, Str) {
  (comparison, some(rest)) = report_text.cut_text("Recommended: ") else panic("a day fits")
  (comparison, rest)
}

test "a rounded count is reported on and built as if it had been asked for" with scenarios {
  with_tool(() => {
    (names, unrounded, records) =
      each(("day.txt", "136,651", 137_000), ("day.txt busy.txt", "194,039", 194_000))
    command = "{names} --device 200MB {one_kib_layout} --memory {each("1GiB", "5MB", "1kB")}"
    rounded = run_command("{command} --round 1_000")
    asked = run_command("{command} --records {records}")
    expect rounded.exit_code == asked.exit_code and rounded.stderr == asked.stderr

    // The comparison and each workload's best alone are those of a run that isn't rounded.
    plain = run_command(command).stdout
    var bests = plain.lines().filter(line => line.starts_with("The best"))
    var expected: List<Str> = cut_at_recommendation(asked.stdout).1.lines().map(line => {
      if line.starts_with("The best") { bests.remove(0) } else { line }
    })

    news = "Rounded from {unrounded} records to {records.with_commas()}."
    expected.insert(1, news)
    (comparison, rest) = cut_at_recommendation(rounded.stdout)
    expect comparison == cut_at_recommendation(plain).0
    expect rest.lines() == expected
  })
}

test "a multiple that wouldn't hold the days isn't recommended, and standard error says so"
    with scenarios {
  with_tool(() => {
    (names, step, nearest, days) = each(
      ("day.txt", 5000, "15,000", "15 days"),    // It would run out of records,
      ("day.txt", 10_000, "20,000", "15 days"),  // or of blocks,
      ("day.txt", 100_000, "0", "15 days"),      // or have no record for the root.
      ("day.txt", 1 << 56, "0", "15 days"),
      ("day.txt busy.txt", 10_000, "20,000", "13 days"),
    )
    command = "{names} --device 23200000 {one_kib_layout}"
    expect run_command("{command} --round {step}") == CommandResult {
      exit_code: 0,
      stdout: run_command(command).stdout,
      stderr: "advisor: the record count wasn't rounded: the nearest multiple, {nearest}, "
        + "wouldn't hold {days}\n",
    }
  })
}

test "--round changes nothing if no candidate holds a day" with scenarios {
  with_tool(() => {
    command = "day.txt --device {each("0", "1MB")}"
    result = run_command("{command} --round {each(100, 100_000)}")
    expect result.exit_code == 1 and result == run_command(command)
  })
}

test "a round count for the lab, as in README.md" with scenarios {
  with_tool(() => {
    result = run_command("lab.txt --device 4000000000000 --round 100_000 --no-build")
    expect result.exit_code == 0
    expect result.stderr == ""
    expect result.stdout == """
      Each day: 404,200 files, 1,001 folders, 3,024,928,000 bytes
      Candidates tried: 681

      Best with         days  block  inline  pointers      records   used  blocks used  runs out of
      512B blocks      1,293   512B     224  extents   524,252,379  99.9%        99.9%  records and blocks
      1KiB blocks      1,281   1KiB     224  extents   519,439,413  99.9%        99.9%  records and blocks
      2KiB blocks      1,281   2KiB     224  extents   519,457,311  99.9%        99.9%  records and blocks
      4KiB blocks      1,234   4KiB     224  extents   500,231,105  99.9%        99.9%  records and blocks
      8KiB blocks      1,149   8KiB     224  extents   465,713,728  99.9%        99.9%  records and blocks
      16KiB blocks     1,068  16KiB    2016  extents   433,097,832  99.9%        99.9%  records and blocks
      32KiB blocks     1,064  32KiB    2016  extents   431,286,817  99.9%        99.9%  records and blocks
      64KiB blocks     1,055  64KiB    2016  extents   427,707,449  99.9%        99.9%  records and blocks
      0 inline         1,253   512B       0  extents   507,958,270  99.9%        99.9%  records and blocks
      32 inline        1,253   512B      32  extents   507,958,270  99.9%        99.9%  records and blocks
      96 inline        1,243   512B      96  extents   503,862,215  99.9%        99.9%  records and blocks
      224 inline       1,293   512B     224  extents   524,252,379  99.9%        99.9%  records and blocks
      480 inline       1,251   512B     480  extents   507,310,885  99.9%        99.9%  records and blocks
      992 inline       1,165   2KiB     992  extents   472,356,312  99.9%        99.9%  records and blocks
      2016 inline      1,072   2KiB    2016  extents   434,730,547  99.9%        99.9%  records and blocks
      4064 inline        877   4KiB    4064  extents   355,437,527  99.9%        99.9%  records and blocks
      extents          1,293   512B     224  extents   524,252,379  99.9%        99.9%  records and blocks
      indirect         1,278   2KiB     224  indirect  518,151,250  99.9%        99.9%  records and blocks
      chain            1,279   2KiB     224  chain     518,442,684  99.9%        99.9%  records and blocks
      fitted records   1,293   512B     224  extents   524,252,379  99.9%        99.9%  records and blocks
      1/4KiB records   1,255   512B     224  extents   976,562,500  52.0%        99.9%  blocks
      1/16KiB records    602   512B       0  extents   244,140,625  99.9%        47.8%  records
      1/64KiB records    150   512B       0  extents    61,035,156  99.5%        11.8%  records

      Recommended: 512B blocks, 256-byte records with 224 bytes inline, extents
      Rounded from 524,252,379 records to 524,300,000.
      It holds 1,293 days. On day 1,294 it runs out of records and blocks.
      Records used: 523,924,894 of 524,300,000 (99.9%)
      Blocks used: 7,543,623,238 of 7,548,314,647 (99.9%)

                                                bytes   share
      Data                          3,911,231,904,000   97.7%
        in blocks                   3,830,796,960,000   95.7%
        inline                         80,434,944,000    2.0%
      Overhead                         86,366,094,592    2.1%
        superblock                                512    0.0%
        block bitmap                      976,562,688    0.0%
        record bitmap                      65,537,536    0.0%
        chain table                                 0    0.0%
        records in use                 53,689,828,864    1.3%
        unused records                     96,027,136    0.0%
        padding between records                     0    0.0%
        folder entries                 19,038,415,167    0.4%
        slack in folders' blocks        1,326,546,625    0.0%
        pointer blocks                    635,536,384    0.0%
        slack in files' blocks         10,537,639,680    0.2%
        past the last usable block                  0    0.0%
      Free                              2,402,001,408    0.0%
      Device                        4,000,000,000,000  100.0%


      """
  })
}

test "a half is rounded up, and the rounded volume is built" with scenarios {
  with_tool(() => {
    result = run_command("day.txt --device 23200000 {one_kib_layout} --records fitted --round 100")
    expect result.exit_code == 0
    expect result.stderr == ""
    expect result.stdout == """
      Each day: 1,040 files, 5 folders, 1,380,000 bytes
      Candidates tried: 1

      Rank  days  block  inline  pointers  records   used  blocks used  runs out of
      1       15   1KiB     224  extents    15,850  98.9%        98.8%  records and blocks

      Recommended: 1KiB blocks, 256-byte records with 224 bytes inline, extents
      Rounded from 15,850 records to 15,900.
      It holds 15 days. On day 16 it runs out of records and blocks.
      Records used: 15,676 of 15,900 (98.5%)
      Blocks used: 18,481 of 18,675 (98.9%)

                                         bytes   share
      Data                          20,700,000   89.2%
        in blocks                   18,000,000   77.5%
        inline                       2,700,000   11.6%
      Overhead                       2,301,344    9.9%
        superblock                       1,024    0.0%
        block bitmap                     3,072    0.0%
        record bitmap                    2,048    0.0%
        chain table                          0    0.0%
        records in use               1,312,156    5.6%
        unused records                  57,344    0.2%
        padding between records              0    0.0%
        folder entries                 448,785    1.9%
        slack in folders' blocks        44,659    0.1%
        pointer blocks                       0    0.0%
        slack in files' blocks         432,000    1.8%
        past the last usable block         256    0.0%
      Free                             198,656    0.8%
      Device                        23,200,000  100.0%

      Built at full size.
                       predicted    measured
      days                    15          15
      records             15,676      15,676
      blocks              18,481      18,481
      data bytes      20,700,000  20,700,000
      overhead bytes   2,301,344   2,301,344
      free bytes         198,656     198,656
      Every kind of overhead matches too, and one more day ran out of records.

      """
  })
}

test "a rounded volume can run out of blocks alone" with scenarios {
  with_tool(() => {
    result = run_command(
      "day.txt --device 200000000 {one_kib_layout} " + "--records fitted --round 1000 --no-build"
    )
    expect result.exit_code == 0
    expect result.stderr == ""
    expect result.stdout == """
      Each day: 1,040 files, 5 folders, 1,380,000 bytes
      Candidates tried: 1

      Rank  days  block  inline  pointers  records   used  blocks used  runs out of
      1      130   1KiB     224  extents   136,651  99.4%        99.4%  records and blocks

      Recommended: 1KiB blocks, 256-byte records with 224 bytes inline, extents
      Rounded from 136,651 records to 137,000.
      It holds 130 days. On day 131 it runs out of blocks.
      Records used: 135,851 of 137,000 (99.1%)
      Blocks used: 160,163 of 161,020 (99.4%)

                                          bytes   share
      Data                          179,400,000   89.7%
        in blocks                   156,000,000   78.0%
        inline                       23,400,000   11.7%
      Overhead                       19,722,432    9.8%
        superblock                        1,024    0.0%
        block bitmap                     24,576    0.0%
        record bitmap                    17,408    0.0%
        chain table                           0    0.0%
        records in use               11,370,056    5.6%
        unused records                  294,144    0.1%
        padding between records               0    0.0%
        folder entries                3,889,470    1.9%
        slack in folders' blocks        381,242    0.1%
        pointer blocks                        0    0.0%
        slack in files' blocks        3,744,000    1.8%
        past the last usable block          512    0.0%
      Free                              877,568    0.4%
      Device                        200,000,000  100.0%


      """
  })
}

test "a count is rounded once for several workloads, and built for each" with scenarios {
  with_tool(() => {
    result = run_command(
      "day.txt busy.txt --device 100000000 --block-size 1024 --block-size 4096 --inline 224 --pointers extents "
        + "--records fitted --records 1/4096 --round 1000"
    )
    expect result.exit_code == 0
    expect result.stderr == ""
    expect result.stdout == """
      Each day of day.txt: 1,040 files, 5 folders, 1,380,000 bytes
      Each day of busy.txt: 1,624 files, 5 folders, 1,008,000 bytes
      Candidates tried: 4

      Rank  days  block  inline  pointers  records   used  blocks used  runs out of
      1       59   1KiB     224  extents    97,019  99.0%        99.0%  records and blocks
      2       56   4KiB     224  extents    92,506  98.6%        98.6%  records and blocks
      3       14   1KiB     224  extents    24,414  93.4%        18.8%  records
      4       14   4KiB     224  extents    24,414  93.4%        20.0%  records

      Recommended: 1KiB blocks, 256-byte records with 224 bytes inline, extents
      Rounded from 97,019 records to 97,000.
      With 97,000 records, it holds at least 59 days of any mix.

      Filled with day.txt:
      It holds 59 days. On day 60 it runs out of blocks.
      Records used: 61,656 of 97,000 (63.5%)
      Blocks used: 72,690 of 73,381 (99.0%)
      The best for this workload alone holds 65 days.

                                          bytes   share
      Data                           81,420,000   81.4%
        in blocks                    70,800,000   70.8%
        inline                       10,620,000   10.6%
      Overhead                       17,872,416   17.8%
        superblock                        1,024    0.0%
        block bitmap                     12,288    0.0%
        record bitmap                    12,288    0.0%
        chain table                           0    0.0%
        records in use                5,160,396    5.1%
        unused records                9,048,064    9.0%
        padding between records               0    0.0%
        folder entries                1,765,221    1.7%
        slack in folders' blocks        173,679    0.1%
        pointer blocks                        0    0.0%
        slack in files' blocks        1,699,200    1.6%
        past the last usable block          256    0.0%
      Free                              707,584    0.7%
      Device                        100,000,000  100.0%

      Filled with busy.txt:
      It holds 59 days. On day 60 it runs out of records.
      Records used: 96,112 of 97,000 (99.0%)
      Blocks used: 45,314 of 73,381 (61.7%)
      The best for this workload alone holds 83 days.

                                          bytes   share
      Data                           59,472,000   59.4%
        in blocks                    42,480,000   42.4%
        inline                       16,992,000   16.9%
      Overhead                       11,787,392   11.7%
        superblock                        1,024    0.0%
        block bitmap                     12,288    0.0%
        record bitmap                    12,288    0.0%
        chain table                           0    0.0%
        records in use                7,609,132    7.6%
        unused records                  227,328    0.2%
        padding between records               0    0.0%
        folder entries                2,771,997    2.7%
        slack in folders' blocks        133,559    0.1%
        pointer blocks                        0    0.0%
        slack in files' blocks        1,019,520    1.0%
        past the last usable block          256    0.0%
      Free                           28,740,608   28.7%
      Device                        100,000,000  100.0%

      Build of day.txt:
      Built at full size.
                       predicted    measured
      days                    59          59
      records             61,656      61,656
      blocks              72,690      72,690
      data bytes      81,420,000  81,420,000
      overhead bytes  17,872,416  17,872,416
      free bytes         707,584     707,584
      Every kind of overhead matches too, and one more day ran out of blocks.

      Build of busy.txt:
      Built at full size.
                       predicted    measured
      days                    59          59
      records             96,112      96,112
      blocks              45,314      45,314
      data bytes      59,472,000  59,472,000
      overhead bytes  11,787,392  11,787,392
      free bytes      28,740,608  28,740,608
      Every kind of overhead matches too, and one more day ran out of records.

      """
  })
}

test "a count that's already round isn't said to be rounded" with scenarios {
  with_tool(() => {
    result = run_command(
      "day.txt --device 20200000 {one_kib_layout} " + "--records fitted --round 100 --no-build"
    )
    expect result.exit_code == 0
    expect result.stderr == ""
    expect result.stdout == """
      Each day: 1,040 files, 5 folders, 1,380,000 bytes
      Candidates tried: 1

      Rank  days  block  inline  pointers  records   used  blocks used  runs out of
      1       13   1KiB     224  extents    13,800  98.4%        98.4%  records and blocks

      Recommended: 1KiB blocks, 256-byte records with 224 bytes inline, extents
      It holds 13 days. On day 14 it runs out of records and blocks.
      Records used: 13,586 of 13,800 (98.4%)
      Blocks used: 16,017 of 16,270 (98.4%)

                                         bytes   share
      Data                          17,940,000   88.8%
        in blocks                   15,600,000   77.2%
        inline                       2,340,000   11.5%
      Overhead                       2,000,928    9.9%
        superblock                       1,024    0.0%
        block bitmap                     3,072    0.0%
        record bitmap                    2,048    0.0%
        chain table                          0    0.0%
        records in use               1,137,236    5.6%
        unused records                  54,784    0.2%
        padding between records              0    0.0%
        folder entries                 388,947    1.9%
        slack in folders' blocks        38,841    0.1%
        pointer blocks                       0    0.0%
        slack in files' blocks         374,400    1.8%
        past the last usable block         576    0.0%
      Free                             259,072    1.2%
      Device                        20,200,000  100.0%


      """
  })
}

test "a winner that came from a number isn't rounded" with scenarios {
  with_tool(() => {
    result = run_command(
      "day.txt --device 23200000 {one_kib_layout} "
        + "--records 15850 --records 1/4096 --round 100 --no-build"
    )
    expect result.exit_code == 0
    expect result.stderr == ""
    expect result.stdout == """
      Each day: 1,040 files, 5 folders, 1,380,000 bytes
      Candidates tried: 2

      Rank  days  block  inline  pointers  records   used  blocks used  runs out of
      1       15   1KiB     224  extents    15,850  98.9%        98.8%  records and blocks
      2        5   1KiB     224  extents     5,664  92.2%        29.0%  records

      Recommended: 1KiB blocks, 256-byte records with 224 bytes inline, extents
      It holds 15 days. On day 16 it runs out of records and blocks.
      Records used: 15,676 of 15,850 (98.9%)
      Blocks used: 18,481 of 18,687 (98.8%)

                                         bytes   share
      Data                          20,700,000   89.2%
        in blocks                   18,000,000   77.5%
        inline                       2,700,000   11.6%
      Overhead                       2,289,056    9.8%
        superblock                       1,024    0.0%
        block bitmap                     3,072    0.0%
        record bitmap                    2,048    0.0%
        chain table                          0    0.0%
        records in use               1,312,156    5.6%
        unused records                  44,544    0.1%
        padding between records            512    0.0%
        folder entries                 448,785    1.9%
        slack in folders' blocks        44,659    0.1%
        pointer blocks                       0    0.0%
        slack in files' blocks         432,000    1.8%
        past the last usable block         256    0.0%
      Free                             210,944    0.9%
      Device                        23,200,000  100.0%


      """
  })
}

test "a winner that came from a ratio isn't rounded" with scenarios {
  with_tool(() => {
    result = run_command(
      "day.txt --device 23200000 {one_kib_layout} " + "--records 1/1500 --round 100 --no-build"
    )
    expect result.exit_code == 0
    expect result.stderr == ""
    expect result.stdout == """
      Each day: 1,040 files, 5 folders, 1,380,000 bytes
      Candidates tried: 1

      Rank  days  block  inline  pointers  records   used  blocks used  runs out of
      1       14   1KiB     224  extents    15,466  94.6%        91.8%  records

      Recommended: 1KiB blocks, 256-byte records with 224 bytes inline, extents
      It holds 14 days. On day 15 it runs out of records.
      Records used: 14,631 of 15,466 (94.6%)
      Blocks used: 17,249 of 18,783 (91.8%)

                                         bytes   share
      Data                          19,320,000   83.2%
        in blocks                   16,800,000   72.4%
        inline                       2,520,000   10.8%
      Overhead                       2,309,184    9.9%
        superblock                       1,024    0.0%
        block bitmap                     3,072    0.0%
        record bitmap                    2,048    0.0%
        chain table                          0    0.0%
        records in use               1,224,696    5.2%
        unused records                 213,760    0.9%
        padding between records            512    0.0%
        folder entries                 418,866    1.8%
        slack in folders' blocks        41,750    0.1%
        pointer blocks                       0    0.0%
        slack in files' blocks         403,200    1.7%
        past the last usable block         256    0.0%
      Free                           1,570,816    6.7%
      Device                        23,200,000  100.0%


      """
  })
}

test "short workloads each get a model with all of --memory" with scenarios {
  with_tool(() => {
    result = run_command(
      "day.txt busy.txt --device 1000000000 --block-size 1024 --inline 224 "
        + "--pointers extents --records fitted --memory 3MB"
    )
    expect result.exit_code == 0 and result.stderr == ""
    expect result.stdout == """
      Each day of day.txt: 1,040 files, 5 folders, 1,380,000 bytes
      Each day of busy.txt: 1,624 files, 5 folders, 1,008,000 bytes
      Candidates tried: 1

      Rank  days  block  inline  pointers  records   used  blocks used  runs out of
      1      595   1KiB     224  extents   970,205  99.9%        99.9%  records and blocks

      Recommended: 1KiB blocks, 256-byte records with 224 bytes inline, extents
      With 970,205 records, it holds at least 595 days of any mix.

      Filled with day.txt:
      It holds 595 days. On day 596 it runs out of blocks.
      Records used: 621,776 of 970,205 (64.0%)
      Blocks used: 733,052 of 733,770 (99.9%)
      The best for this workload alone holds 653 days.

                                            bytes   share
      Data                            821,100,000   82.1%
        in blocks                     714,000,000   71.4%
        inline                        107,100,000   10.7%
      Overhead                        178,164,768   17.8%
        superblock                          1,024    0.0%
        block bitmap                      122,880    0.0%
        record bitmap                     121,856    0.0%
        chain table                             0    0.0%
        records in use                 52,038,956    5.2%
        unused records                 89,197,824    8.9%
        padding between records               768    0.0%
        folder entries                 17,801,805    1.7%
        slack in folders' blocks        1,743,143    0.1%
        pointer blocks                          0    0.0%
        slack in files' blocks         17,136,000    1.7%
        past the last usable block            512    0.0%
      Free                                735,232    0.0%
      Device                        1,000,000,000  100.0%

      Filled with busy.txt:
      It holds 595 days. On day 596 it runs out of records.
      Records used: 969,256 of 970,205 (99.9%)
      Blocks used: 456,972 of 733,770 (62.2%)
      The best for this workload alone holds 830 days.

                                            bytes   share
      Data                            599,760,000   59.9%
        in blocks                     428,400,000   42.8%
        inline                        171,360,000   17.1%
      Overhead                        116,798,848   11.6%
        superblock                          1,024    0.0%
        block bitmap                      122,880    0.0%
        record bitmap                     121,856    0.0%
        chain table                             0    0.0%
        records in use                 76,733,836    7.6%
        unused records                    242,944    0.0%
        padding between records               768    0.0%
        folder entries                 27,954,885    2.7%
        slack in folders' blocks        1,338,543    0.1%
        pointer blocks                          0    0.0%
        slack in files' blocks         10,281,600    1.0%
        past the last usable block            512    0.0%
      Free                            283,441,152   28.3%
      Device                        1,000,000,000  100.0%

      Build of day.txt:
      Built as a scale model, of 7,812,096 bytes and 7,580 records.
      The full size would take more --memory.
                      predicted   measured
      days                    4          4
      records             4,181      4,181
      blocks              4,928      4,928
      data bytes      5,520,000  5,520,000
      overhead bytes  1,469,824  1,469,824
      free bytes        822,272    822,272
      Every kind of overhead matches too, and one more day ran out of blocks.

      Build of busy.txt:
      Built as a scale model, of 7,812,096 bytes and 7,580 records.
      The full size would take more --memory.
                      predicted   measured
      days                    4          4
      records             6,517      6,517
      blocks              3,072      3,072
      data bytes      4,032,000  4,032,000
      overhead bytes  1,057,280  1,057,280
      free bytes      2,722,816  2,722,816
      Every kind of overhead matches too, and one more day ran out of records.

      """
  })
}

test "each record count has one row, in the order given, unless it can't be formatted"
    with scenarios {
  with_tool(() => {
    result = run_command(
      "day.txt --device 23200000 --block-size 1024 --block-size 512 --inline 224 --inline 0 "
        + "--records 20000 --records 19000 --records 18000 --records 17000 --records 16000 "
        + "--records 15000 --records 14000 --records 13000 --records 12000 --records 11000 "
        + "--records 10000 --records 900000000 --records fitted --records 16000 --no-build"
    )
    expect result.exit_code == 0 and result.stderr == ""
    expect result.stdout == """
      Each day: 1,040 files, 5 folders, 1,380,000 bytes
      Candidates tried: 144

      Best with       days  block  inline  pointers  records   used  blocks used  runs out of
      1KiB blocks       15   1KiB     224  extents    15,850  98.9%        98.8%  records and blocks
      512B blocks       15   512B     224  extents    16,064  97.5%        97.5%  records and blocks
      224 inline        15   512B     224  extents    16,064  97.5%        97.5%  records and blocks
      0 inline          12   512B       0  extents    13,297  94.3%        94.3%  records and blocks
      extents           15   512B     224  extents    16,064  97.5%        97.5%  records and blocks
      indirect          15   1KiB     224  indirect   15,850  98.9%        98.8%  records and blocks
      chain             15   512B     224  chain      15,938  98.3%        98.3%  records and blocks
      20000 records     14   512B     224  extents    20,000  73.1%        96.1%  blocks
      19000 records     14   512B     224  extents    19,000  77.0%        94.8%  blocks
      18000 records     14   512B     224  extents    18,000  81.2%        93.5%  blocks
      17000 records     15   512B     224  extents    17,000  92.2%        98.8%  blocks
      16000 records     15   512B     224  extents    16,000  97.9%        97.4%  records and blocks
      15000 records     14   1KiB     224  extents    15,000  97.5%        91.2%  records
      14000 records     13   1KiB     224  extents    14,000  97.0%        83.6%  records
      13000 records     12   1KiB     224  extents    13,000  96.4%        76.2%  records
      12000 records     11   1KiB     224  extents    12,000  95.8%        68.9%  records
      11000 records     10   1KiB     224  extents    11,000  95.0%        61.9%  records
      10000 records      9   1KiB     224  extents    10,000  94.0%        55.0%  records
      fitted records    15   512B     224  extents    16,064  97.5%        97.5%  records and blocks

      Recommended: 512B blocks, 256-byte records with 224 bytes inline, extents
      It holds 15 days. On day 16 it runs out of records and blocks.
      Records used: 15,676 of 16,064 (97.5%)
      Blocks used: 36,361 of 37,263 (97.5%)

                                         bytes   share
      Data                          20,700,000   89.2%
        in blocks                   18,000,000   77.5%
        inline                       2,700,000   11.6%
      Overhead                       2,038,176    8.7%
        superblock                         512    0.0%
        block bitmap                     6,144    0.0%
        record bitmap                    2,048    0.0%
        chain table                          0    0.0%
        records in use               1,312,156    5.6%
        unused records                  99,328    0.4%
        padding between records              0    0.0%
        folder entries                 448,785    1.9%
        slack in folders' blocks        44,147    0.1%
        pointer blocks                       0    0.0%
        slack in files' blocks         124,800    0.5%
        past the last usable block         256    0.0%
      Free                             461,824    1.9%
      Device                        23,200,000  100.0%


      """
  })
}

test "each inline capacity has a row, in the order given, unless it fits no block" with scenarios {
  with_tool(() => {
    result = run_command(
      "day.txt --device 23200000 --block-size 1024 --block-size 512 --inline 32 --inline 0 "
        + "--inline 1 --inline 179 --inline 180 --inline 181 --inline 224 --inline 480 "
        + "--inline 481 --inline 992 --inline 993 --pointers chain --pointers extents "
        + "--records fitted --records 5000 --no-build"
    )
    expect result.exit_code == 0 and result.stderr == ""
    expect result.stdout == """
      Each day: 1,040 files, 5 folders, 1,380,000 bytes
      Candidates tried: 72

      Best with       days  block  inline  pointers  records   used  blocks used  runs out of
      1KiB blocks       15   1KiB     180  extents    15,850  98.9%        98.8%  records and blocks
      512B blocks       15   512B     224  extents    16,064  97.5%        97.5%  records and blocks
      32 inline         12   512B      32  extents    13,297  94.3%        94.3%  records and blocks
      0 inline          12   512B       0  extents    13,297  94.3%        94.3%  records and blocks
      1 inline          12   512B       1  extents    13,297  94.3%        94.3%  records and blocks
      179 inline        11   512B     179  extents    11,982  95.9%        95.9%  records and blocks
      180 inline        15   512B     180  extents    16,042  97.7%        97.7%  records and blocks
      181 inline        15   512B     181  extents    16,042  97.7%        97.7%  records and blocks
      224 inline        15   512B     224  extents    16,064  97.5%        97.5%  records and blocks
      480 inline        13   512B     480  extents    13,645  99.5%        99.5%  records and blocks
      481 inline         9   1KiB     481  extents    10,395  90.4%        90.4%  records and blocks
      992 inline         9   1KiB     992  extents    10,395  90.4%        90.4%  records and blocks
      chain             15   512B     180  chain      15,938  98.3%        98.3%  records and blocks
      extents           15   512B     224  extents    16,064  97.5%        97.5%  records and blocks
      fitted records    15   512B     224  extents    16,064  97.5%        97.5%  records and blocks
      5000 records       4   1KiB      32  chain       5,000  83.6%        40.1%  records

      Recommended: 512B blocks, 256-byte records with 224 bytes inline, extents
      It holds 15 days. On day 16 it runs out of records and blocks.
      Records used: 15,676 of 16,064 (97.5%)
      Blocks used: 36,361 of 37,263 (97.5%)

                                         bytes   share
      Data                          20,700,000   89.2%
        in blocks                   18,000,000   77.5%
        inline                       2,700,000   11.6%
      Overhead                       2,038,176    8.7%
        superblock                         512    0.0%
        block bitmap                     6,144    0.0%
        record bitmap                    2,048    0.0%
        chain table                          0    0.0%
        records in use               1,312,156    5.6%
        unused records                  99,328    0.4%
        padding between records              0    0.0%
        folder entries                 448,785    1.9%
        slack in folders' blocks        44,147    0.1%
        pointer blocks                       0    0.0%
        slack in files' blocks         124,800    0.5%
        past the last usable block         256    0.0%
      Free                             461,824    1.9%
      Device                        23,200,000  100.0%


      """
  })
}

test "a tie in a row goes to the value that was given first" with scenarios {
  with_tool(() => {
    result = run_command(
      "day.txt --device 23200000 --block-size 1024 --block-size 512 --inline 20 --inline 0 "
        + "--inline 32 --inline 1 --records fitted --no-build"
    )
    expect result.exit_code == 0 and result.stderr == ""
    expect result.stdout == """
      Each day: 1,040 files, 5 folders, 1,380,000 bytes
      Candidates tried: 24

      Best with       days  block  inline  pointers  records   used  blocks used  runs out of
      1KiB blocks        9   1KiB      20  extents    10,280  91.4%        91.4%  records and blocks
      512B blocks       12   512B      20  extents    13,297  94.3%        94.3%  records and blocks
      20 inline         12   512B      20  extents    13,297  94.3%        94.3%  records and blocks
      0 inline          12   512B       0  extents    13,297  94.3%        94.3%  records and blocks
      32 inline         12   512B      32  extents    13,297  94.3%        94.3%  records and blocks
      1 inline          12   512B       1  extents    13,297  94.3%        94.3%  records and blocks
      extents           12   512B      20  extents    13,297  94.3%        94.3%  records and blocks
      indirect          12   512B      20  indirect   13,150  95.3%        95.3%  records and blocks
      chain             12   512B      20  chain      13,208  94.9%        94.9%  records and blocks
      fitted records    12   512B      20  extents    13,297  94.3%        94.3%  records and blocks

      Recommended: 512B blocks, 64-byte records with 20 bytes inline, extents
      It holds 12 days. On day 13 it runs out of records and blocks.
      Records used: 12,541 of 13,297 (94.3%)
      Blocks used: 41,149 of 43,632 (94.3%)

                                         bytes   share
      Data                          16,560,000   71.3%
        in blocks                   16,560,000   71.3%
        inline                               0    0.0%
      Overhead                       5,368,704   23.1%
        superblock                         512    0.0%
        block bitmap                     6,144    0.0%
        record bitmap                    2,048    0.0%
        chain table                          0    0.0%
        records in use                 802,624    3.4%
        unused records                  48,384    0.2%
        padding between records            448    0.0%
        folder entries                 359,028    1.5%
        slack in folders' blocks        40,844    0.1%
        pointer blocks                  24,576    0.1%
        slack in files' blocks       4,083,840   17.6%
        past the last usable block         256    0.0%
      Free                           1,271,296    5.4%
      Device                        23,200,000  100.0%


      """
  })
}

test "the whole report when a count can't be rounded" with scenarios {
  with_tool(() => {
    result = run_command(
      "day.txt --device 23200000 --block-size 1024 --inline 224 --pointers extents "
        + "--records fitted --round 5000 --no-build"
    )
    expect result.exit_code == 0 and result.stderr.contains("wasn't rounded")
    expect result.stdout == """
      Each day: 1,040 files, 5 folders, 1,380,000 bytes
      Candidates tried: 1

      Rank  days  block  inline  pointers  records   used  blocks used  runs out of
      1       15   1KiB     224  extents    15,850  98.9%        98.8%  records and blocks

      Recommended: 1KiB blocks, 256-byte records with 224 bytes inline, extents
      It holds 15 days. On day 16 it runs out of records and blocks.
      Records used: 15,676 of 15,850 (98.9%)
      Blocks used: 18,481 of 18,687 (98.8%)

                                         bytes   share
      Data                          20,700,000   89.2%
        in blocks                   18,000,000   77.5%
        inline                       2,700,000   11.6%
      Overhead                       2,289,056    9.8%
        superblock                       1,024    0.0%
        block bitmap                     3,072    0.0%
        record bitmap                    2,048    0.0%
        chain table                          0    0.0%
        records in use               1,312,156    5.6%
        unused records                  44,544    0.1%
        padding between records            512    0.0%
        folder entries                 448,785    1.9%
        slack in folders' blocks        44,659    0.1%
        pointer blocks                       0    0.0%
        slack in files' blocks         432,000    1.8%
        past the last usable block         256    0.0%
      Free                             210,944    0.9%
      Device                        23,200,000  100.0%


      """
  })
}
