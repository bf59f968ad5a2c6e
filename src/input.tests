import server/scenarios { CommandResult, run_command }
import ./command { whole_report, with_tool }
import ./samples { sensors_txt }

test "the workload comes from a file or from standard input" with scenarios {
  with_tool(() => {
    expect run_command("sensors.txt --device 4MB").stdout
      .starts_with("Each day: 204 files, 5 folders, 116,000 bytes\n")
    expect run_command("- --device 4MB", input: sensors_txt)
      == run_command("sensors.txt --device 4MB")
  })
}

test "a workload can mix line ends, tabs, comments, empty bins and units" with scenarios {
  with_tool(() => {
    result = run_command(
      "- --device 40MiB --block-size 8KiB --inline 200 --pointers chain --records fitted",
      input: "\u{feff}# One day\r\n3 folders name 7  # instruments\r"
        + "\t1_200 files name 28 size 180B\r\n"
        + "\t0 files name 9 size 1PiB\n\n\t2 folder name 4\r\t\t1 file name 9 size 20KiB\r\n"
        + "2 files name 12 size 1mb",
    )
    expect result.stdout.starts_with("Each day: 3,608 files, 10 folders, 2,770,880 bytes\n")
    expect result == CommandResult { stdout: whole_report("every_spelling.txt") }
  })
}

test "there has to be a workload, and standard input can be only one" with scenarios {
  with_tool(() => {
    names = each("- -", "- small.txt -")
    expect run_command("{names} --device 2MB", input: "200 files name 12 size 90\n")
      == CommandResult { exit_code: 2, stderr: "advisor: - can be given only once (see --help)\n" }

    expect run_command("--device 2MB") == CommandResult {
      exit_code: 2,
      stderr: "advisor: too few arguments for WORKLOAD...: expected at least 1 (see --help)\n",
    }
  })
}

test "a workload that can't be read exits with 2" with scenarios {
  with_tool(() => {
    expect run_command("x --device 4MB")
      == CommandResult { exit_code: 2, stderr: "advisor: \"x\": no such file or folder\n" }
    expect run_command("- --device 4MB", input: "# Nothing yet.")
      == CommandResult { exit_code: 2, stderr: "advisor: the workload has no files or folders\n" }
    expect run_command("- --device 4MB", input: "\n1 folder name 0") == CommandResult {
      exit_code: 2,
      stderr: "advisor: line 2: a name is from 1 to 255 bytes long\n",
    }
  })
}

test "a line that's level with no earlier one exits with 2" with scenarios {
  with_tool(() => {
    text = "4 folders name 6\n    250 files name 20 size 180\n  10 files name 12 size 30000\n"
    expect run_command("- --device 1GB", input: text) == CommandResult {
      exit_code: 2,
      stderr: "advisor: line 3: a line must be level with an earlier one, "
        + "or indented under a line of folders\n",
    }
  })
}

test "the first workload that can't be read is named, and nothing is printed" with scenarios {
  with_tool(() => {
    (names, message) = each(
      ("small.txt typo.txt missing.txt", "typo.txt: line 2: a name is from 1 to 255 bytes long"),
      ("small.txt missing.txt typo.txt", "\"missing.txt\": no such file or folder"),
      ("small.txt small.txt - typo.txt", "-: the workload has no files or folders"),
      ("'día libre' small.txt", "día libre: the workload has no files or folders"),
    )
    expect run_command("{names} --device 2MB")
      == CommandResult { exit_code: 2, stderr: "advisor: {message}\n" }
  })
}
