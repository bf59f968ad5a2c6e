// The command line of the volume geometry advisor.
import cli
import io
import system
import ./advice { Advice, Choices }
import ./forecast { Forecast }
import ./geometry { BlockSize, Scheme }
import ./record_rule { RecordRule }
import ./report
import ./scale { TooLarge }
import ./trial { Mismatch }
import ./units { ByteSize }
import ./workload { Workload }

// A list of this many is no longer than a list of the best for each choice would be.
const few_candidates = 12

type BlockOption = ByteSize
  where BlockSize.of(it.bytes) is not none, "must be a power of two from 512 to 1MiB"

// Finds the volume geometry that holds the most days of a workload, and checks it by building it.
// WORKLOAD is a file, or - for standard input, that describes one day in lines such as
// `24 folders name 7` and, indented under it, `5000 files name 28 size 180`. Where an option can be
// repeated, repeat it to compare several values, or leave it out to compare the usual ones.
data Options {
  workload: cli.FileOrDash,
  device: ByteSize,  // the size of the device, such as 4TB or 512GiB
  block_size: List<BlockOption>,  // a block size to try, such as 4KiB
  inline: List<ByteSize>,  // how many bytes of a small file a record can hold
  pointers: List<Scheme>,  // a pointer scheme to try
  records: List<RecordRule>,  // a record count to try: fitted, a number, or a ratio such as 1/16KiB
  all: Bool,  // list every candidate
  memory: ByteSize = ByteSize { bytes: 1 << 30 },  // about how much memory the build may use
  no_build: Bool,  // only compare
}

Options is cli.Cli {
  workload as "WORKLOAD",
  device as "--device SIZE",
  block_size as "--block-size SIZE",
  inline as "--inline SIZE",
  pointers as "--pointers",
  records as "--records COUNT",
  memory as "--memory SIZE"
}

table Exit  | code: u8 {
  done      | 0
  no_fit    | 1
  bad_input | 2
  not_built | 3
  mismatch  | 4
}

// The winner, filled with one workload alone. The name is none if there's no other workload.
data Filling { name: Str?, workload: read Workload, forecast: Forecast }

fn Options.choices(self) -> Choices {
  usual = Choices {}
  Choices {
    block_sizes: given_or(@block_size.map(size => BlockSize(size.bytes)), usual.block_sizes),
    inline_sizes: given_or(@inline.map(size => size.bytes), usual.inline_sizes),
    schemes: given_or(@pointers, usual.schemes),
    record_rules: given_or(@records, usual.record_rules),
  }
}

fn given_or<T: Key + Copy>(given: [T], usual: [T]) -> List<T> {
  Set.of(if given.is_empty() { usual } else { given }).keys()
}

fn read_workload(file: cli.FileOrDash) -> Workload {
  workload.parse(io.reader_or_stdin(file.path()).read_all().utf8_lossy())
}

fn complain(exit: Exit, message: LogLine) -> u8 { io.report(exit.code, "advisor: {message}") }

fn about(name: Str?, message: LogLine) -> LogLine {
  if name is some(typed) { "{system.unquoted_line(typed)}: {message}" } else { message }
}

fn main() -> u8 {
  // What's compared is the workload that was read, on the device and with the choices asked for.
  claim before advice.try_all(compared, described, device_size) {
    any cli.read<Options>(_, _, _, _, _) returned given {
      compared == given.choices() and device_size == given.device.bytes
    }
      and any read_workload(_) returned parsed {
        described.size == 1 and identical(parsed, described[0])
      }
  }

  // What's recommended was tried, holds a day, and holds as many as any other that was tried.
  claim before report.recommendation(shown) {
    shown.usage.days > 0 and any advice.try_all(_, _, _) returned all {
      (any one in all { one.promise.geometry == shown.geometry })
        and every other in all { other.days() <= shown.usage.days }
    }
  }

  // The table of bytes is the recommended candidate's, and so is the build.
  claim before report.space_table(space) {
    any report.recommendation(shown) returned _ { space == shown.usage.space }
  }

  claim before build(built, described, _) {
    (any report.recommendation(shown) returned _ { built == shown }) and built.day.is_of(described)
  }

  options = cli.read<Options>("advisor") catch e { return cli.report(e) }
  day = read_workload(options.workload) catch e { return complain(:bad_input, "{e}") }
  choices = options.choices()
  tried = advice.try_all(choices, [day], options.device.bytes)
  best = Advice.of(tried) else return complain(
    :no_fit,
    "no candidate can be formatted: a record has to fit in a block, and the tables on the device",
  )

  lists_all = options.all or tried.size <= few_candidates
  Console.print("Each day: {day.summary()}")
  Console.print("Candidates tried: {tried.size}\n")
  Console.print(
    if lists_all { report.ranking(tried) } else { report.best_for_each_choice(tried, choices) }
  )
  if best.winner.days() == 0 { return complain(:no_fit, "no candidate holds a whole day") }

  filled = best.winner.filled_with(day)
  Console.print(report.recommendation(filled))
  Console.print(report.space_table(filled.usage.space))
  if options.no_build { return Exit.done.code }
  build_each([Filling { name: none, workload: day, forecast: filled }], options.memory.bytes)
}

fn build_each(fillings: [Filling], memory: Size) -> u8 {
  var code = Exit.done.code, gap = ""
  for filling in fillings {
    summary = build(filling.forecast, filling.workload, memory) catch e {
      match e {
        TooLarge(model) => {
          needed = model.needed.ceil_div(1 << 20)
          message: LogLine = "the winner wasn't built: that takes --memory {needed}MiB"
          code = complain(:not_built, about(filling.name, message))
          continue
        }
        Mismatch(reason) => {
          message: LogLine = "this is a bug: the built volume isn't as forecast: {reason}"
          return complain(:mismatch, about(filling.name, message))
        }
      }
    }

    if filling.name is some(name) { Console.print("{gap}Build of {name}:") }
    Console.print(summary)
    gap = "\n"
  }

  code
}

// Returns the build's summary. Its volume is gone by then, so the next can use all of the memory.
fn build(winner: Forecast, day: Workload, memory: Size) -> Text {
  // A build is reported only after a trial of the winner's layout has passed on this workload.
  claim before report.trial_summary(shown, recommended) {
    recommended == winner
      and shown.forecast.day == winner.day
      and any trial.run(_, used) returned outcome { shown == outcome and identical(used, day) }
  }

  claim if succeeds { trial.run returned _ }

  model = scale.to_fit(winner, memory)

  // The comparison can be read while the build runs. Lost output is reported when the program ends.
  _ = Stdout.flush()
  report.trial_summary(trial.run(model, day), winner)
}
