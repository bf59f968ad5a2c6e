// These tests run the real main on a simulated machine.
import server/scenarios { CommandResult, run_command, start_command }

const lab = "4 folders name 7\n  50 files name 28 size 180\n  1 file name 12 size 20kB\n"

fn with_tool(scene: fn()) {
  scenarios.run(main, autostart: false, files: [("lab", lab)], scene)
}

test "the workload comes from a file or from standard input" with scenarios {
  with_tool(() => {
    expect run_command("lab").stdout.starts_with("Each day: 204 files, 5 folders, 116,000 bytes\n")
    expect run_command("-", input: lab) == run_command("lab")
  })
}

test "a workload that can't be read exits with 2" with scenarios {
  with_tool(() => {
    expect run_command("x")
      == CommandResult { exit_code: 2, stderr: "advisor: \"x\": no such file or folder\n" }
    expect run_command("-", input: "\n1 folder name 0") == CommandResult {
      exit_code: 2,
      stderr: "advisor: line 2: a name is from 1 to 255 bytes long\n",
    }
  })
}

test "a reader that goes away ends the tool with 141" with scenarios {
  with_tool(() => {
    process = start_command("lab")
    process.close_output()
    expect process.wait_for_exit(1m) == 141
  })
}
