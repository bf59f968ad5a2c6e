// The volume geometry advisor. It compares formats, recommends the winner and builds it.
// The claims at the end of this file are about a whole run of `main`.
import cli
import ./advice { Advice, Candidate, Choices }
import ./builds
import ./exit { Exit, complain }
import ./input { Names, read_workloads }
import ./memory { Budget }
import ./options { Options }
import ./report { NoFit }
import ./rounding { Recommendation }
import ./show
import ./workload { Workload }

fn main() -> u8 {
  options = Options.read() catch e { return cli.report(e) }
  workloads = read_workloads(options.workloads) catch e { return complain(:bad_input, e.message) }
  names = Names.of(options.workloads)

  // This takes some memory itself, so it's done before there are candidates to add to.
  budget = Budget.of(options, workloads)

  choices = options.choices()
  winner = compare(options, choices, workloads, names) catch e {
    return complain(:no_fit, e.message)
  }

  recommended = Recommendation.of(winner, options.round)
  fillings = recommended.promise.filled_with_each(workloads)
  show.recommendation(recommended, fillings, choices, names)
  if options.no_build { return Exit.done.code }

  budget.give_back_freed_memory()
  builds.build_each(fillings, budget, names)
}

// Prints the candidates, and returns only the winner, so that the rest take no memory from the
// builds.
fn compare(options: Options, choices: Choices, workloads: [Workload], names: Names) -> Candidate {
  tried =
    Advice.of(advice.try_all(choices, workloads, options.device.bytes)) else fail NoFit.no_format
  show.comparison(tried.candidates, choices, workloads, names, options.all)
  if tried.winner.days() == 0 { fail NoFit.no_whole_day }
  tried.winner
}

// What's compared is the workloads that were read, on the device and with the choices asked for.
// After the recommendation, `show.describe` compares each alone, and has its own claim for that.
claim before advice.try_all(compared, workloads, device_size) {
  if report.recommendation never called {
    were_read(workloads) and any cli.read<Options>(_, _, _, _, _) returned given {
      compared == given.choices() and device_size == given.device.bytes
    }
  }
}

// What's recommended was tried, apart from the rounding that was asked for. Rounded or not, it
// holds a day, and holds as many as any that was tried.
claim before show.recommendation(recommended, _, offered, _) {
  recommended.promise.days > 0 and any advice.try_all(compared, _, _) returned all {
    compared == offered
      and (any cli.read<Options>(_, _, _, _, _) returned given {
        any one in all { recommended.comes_from(one, given.round) }
      })
      and every other in all { other.promise.days <= recommended.promise.days }
  }
}

// Each workload has a forecast of its own on the recommended volume.
claim before show.recommendation(recommended, shown, _, _) {
  any read_workloads(_) returned parsed {
    shown.size == parsed.size and every at, filling in shown {
      identical(filling.workload, parsed[at])
        and filling.forecast.geometry == recommended.promise.geometry
        and filling.forecast.day.is_of(parsed[at])
    }
  }
}

// No workload is shown to last fewer days than were promised.
claim before show.recommendation(recommended, shown, _, _) {
  every filling in shown { filling.forecast.usage.days >= recommended.promise.days }
}

// What's built is what was shown.
claim before builds.build_each(built, _, _) {
  any show.recommendation(_, shown, _, _) returned _ { identical(built, shown) }
}

// The builds go by the --memory that was given, and allow for every workload that was read.
claim before builds.build_each(_, budget, _) {
  (any cli.read<Options>(_, _, _, _, _) returned given { budget.limit == given.memory.bytes })
    and any memory.held_by(counted, _, _) returned held {
      held == budget.held and were_read(counted)
    }
}

spec fn were_read(workloads: [Workload]) -> Bool {
  any read_workloads(_) returned parsed { identical(parsed, workloads) }
}
