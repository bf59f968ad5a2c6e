import server/scenarios { CommandResult, run_command }
import ./command { whole_report, with_tool }

test "the usual choices are those that README.md gives" with scenarios {
  with_tool(() => {
    blocks = ["512", "1KiB", "2KiB", "4KiB", "8KiB", "16KiB", "32KiB", "64KiB"].map(
      size => "--block-size {size}"
    )
    inline = [32, 64, 128, 256, 512, 1024, 2048, 4096].map(record => "--inline {record - 32}")
    records = ["fitted", "1/4KiB", "1/16KiB", "1/64KiB"].map(rule => "--records {rule}")
    schemes = "--pointers extents --pointers indirect --pointers chain"
    named = "{(blocks + inline + records).join(" ")} {schemes}"
    expect run_command("sensors.txt --device 1GB --no-build")
      == run_command("sensors.txt --device 1GB --no-build {named}")
  })
}

test "a wrong option exits with 2" with scenarios {
  with_tool(() => {
    for option in ["--block-size 1000", "--inline -1", "--pointers tree", "--records 0"] {
      result = run_command("sensors.txt --device 4MB {option}")
      expect result.exit_code == 2 and result.stderr.contains(option.cut(' ').0)
    }

    expect run_command("sensors.txt").exit_code == 2
  })
}

test "a size with a point exits with 2" with scenarios {
  with_tool(() => {
    result = run_command("day.txt --device 1.5TB")
    expect result.exit_code == 2 and result.stdout == "" and result.stderr.contains("--device")
  })
}

test "an option that takes one value can't be given twice, and nothing is read" with scenarios {
  with_tool(() => {
    (options, name) = each(
      ("--device 4TB --device 1TB --no-build", "--device"),
      ("--device=4TB --device 4TB --no-build", "--device"),
      ("--round 1000 --device 200MB --round 100 --no-build", "--round"),
      ("--device 20MB --memory 64MiB --memory 64MiB", "--memory"),
    )
    expect run_command("{each("described.txt", "missing.txt")} {options}")
      == CommandResult { exit_code: 2, stderr: "advisor: {name} was given twice (see --help)\n" }
  })
}

test "--all and --no-build can be given twice" with scenarios {
  with_tool(() => {
    once = "day.txt --device 23200000 --block-size 512 --block-size 1024 --inline 0 --inline 224 "
      + "--pointers extents --pointers chain --records fitted --records 1/4096 --all --no-build"
    result = run_command("{once} --all --no-build")
    expect result == run_command(once)
    expect result == CommandResult { stdout: whole_report("flags_given_twice.txt") }
  })
}

test "--help shows how to give several workloads" with scenarios {
  with_tool(() => {
    help = run_command("--help").stdout
    expect help.starts_with("usage: advisor [options] WORKLOAD...\n")
    expect help.contains("advisor lab.txt fast.txt --device 4TB")
  })
}

test "--help says what --memory covers, and how much it usually is" with scenarios {
  with_tool(() => {
    help = run_command("--help").stdout
    expect help.contains("--memory SIZE") and help.contains("1GiB")
    expect help.contains("the whole run may use while it builds")
    expect help.contains("--memory covers each build together with the workloads")
    expect help.contains("Reading and comparing aren't limited")
  })
}

test "--help shows --round" with scenarios {
  with_tool(() => {
    expect run_command("--help").stdout.contains("--round COUNT")
  })
}
