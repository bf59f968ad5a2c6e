// A plain run, and what it reports of its winner. command.tests lists the other topics.
import server/scenarios { CommandResult, run_command, start_command }
import ./command { whole_report, with_tool }
import ./geometry { Scheme }

// Returns the number on the line of the report that has this label.
fn bytes_of(report_text: Str, label: Str) -> Int {
  line = report_text.lines().first_where(each => each.starts_with("{label}  "))
    else panic("the report has no line for {label}")
  printed_bytes(line)
}

fn printed_bytes(line: Str) -> Int {
  [.., bytes, _] = line.words().list() else panic("a line ends with its bytes and its share")
  bytes.replace(",", "").to_int() else panic("{bytes} isn't a number")
}

// forecast.tests works out this volume by hand. Under the chain scheme, its table takes a block.
test "the whole report of a small volume" with scenarios {
  with_tool(() => {
    result = run_command(
      "- --device 20487 --block-size 512 --inline 96 --records 26",
      input: "2 files name 3 size 50\n1 file name 7 size 600",
    )
    expect result.stdout.contains("It holds 6 days. On day 7 it runs out of records.")
    expect result == CommandResult { stdout: whole_report("small_volume.txt") }
  })
}

test "the report says what runs out first" with scenarios {
  with_tool(() => {
    one_layout = "sensors.txt --device 4MB --block-size 512 --inline 224 --pointers extents"
    expect run_command("{one_layout} --records 500").stdout
      .contains("It holds 2 days. On day 3 it runs out of records.\nRecords used: 419 of 500")
    expect run_command("{one_layout} --records 15000").stdout
      .contains("It holds 1 day. On day 2 it runs out of blocks.")
  })
}

test "the printed parts add up to the device" with scenarios {
  with_tool(() => {
    scheme = each(Scheme.all).name
    text = run_command("sensors.txt --device 4000123 --records 1/1KiB --pointers {scheme}").stdout
    expect bytes_of(text, "Device") == 4_000_123
    expect ["Data", "Overhead", "Free"].sum(label => bytes_of(text, label)) == 4_000_123

    parts = text.lines().filter(line => line.starts_with("  ") and line.ends_with("%"))
    expect parts.sum(line => printed_bytes(line)) + bytes_of(text, "Free") == 4_000_123
  })
}

test "the part of a device that's beyond 32-bit pointers is overhead" with scenarios {
  with_tool(() => {
    result = run_command(
      "- --device 4000000000000 --block-size 512 --inline 0 --pointers indirect --pointers chain "
        + "--records fitted --no-build",
      input: "100 files name 16 size 30000000\n",
    )
    expect bytes_of(result.stdout, "  past the last usable block")
      == 4_000_000_000_000 - (512 << 32)
    expect result == CommandResult { stdout: whole_report("past_the_pointers.txt") }
  })
}

test "a reader that goes away ends the tool with 141" with scenarios {
  with_tool(() => {
    process = start_command("sensors.txt --device 4MB")
    process.close_output()
    expect process.wait_for_exit(1m) == 141
  })
}
