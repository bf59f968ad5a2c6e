// The command line of the volume geometry advisor.
import cli
import io
import ./workload

// Finds the volume geometry that holds the most days of a workload.
data Options { workload: cli.FileOrDash }

Options is cli.Cli { workload as "WORKLOAD" }

fn read_workload(file: cli.FileOrDash) -> workload.Workload {
  workload.parse(io.reader_or_stdin(file.path()).read_all().utf8_lossy())
}

fn main() -> u8 {
  options = cli.read<Options>("advisor") catch e { return cli.report(e) }
  day = read_workload(options.workload) catch e { return io.report(2, "advisor: {e}") }
  Console.print("Each day: {day.summary()}")
  0
}
