// The command line of the volume geometry advisor.
import cli
import io
import ./advice { Advice, Choices }
import ./builds { build_each }
import ./exit { Exit, complain }
import ./forecast { Filling }
import ./input { Names, read_workloads }
import ./memory { Budget }
import ./options { Options }
import ./report
import ./rounding { Recommendation }
import ./workload { Workload }

// A list of this many is no longer than a list of the best for each choice would be.
const few_candidates = 12

fn main() -> u8 {
  // What's compared is the workloads that were read, on the device and with the choices asked for.
  // After the recommendation, `describe` compares each alone, and has its own claim for that.
  claim before advice.try_all(compared, described, device_size) {
    if report.recommendation never called {
      any cli.read<Options>(_, _, _, _, _) returned given {
        compared == given.choices() and device_size == given.device.bytes
      } and any read_workloads(_) returned parsed { identical(parsed, described) }
    }
  }

  // What's recommended was tried, apart from the rounding that was asked for. Rounded or not, it
  // holds a day, and holds as many as any that was tried.
  claim before recommend(recommended, _, offered, _) {
    recommended.promise.days > 0 and any advice.try_all(compared, _, _) returned all {
      compared == offered
        and (any cli.read<Options>(_, _, _, _, _) returned given {
          any one in all { recommended.comes_from(one, given.round) }
        })
        and every other in all { other.promise.days <= recommended.promise.days }
    }
  }

  // Each workload has a forecast of its own on the recommended volume.
  claim before recommend(recommended, shown, _, _) {
    any read_workloads(_) returned parsed {
      shown.size == parsed.size and every at, filling in shown {
        identical(filling.workload, parsed[at])
          and filling.forecast.geometry == recommended.promise.geometry
          and filling.forecast.day.is_of(parsed[at])
      }
    }
  }

  // No workload is shown to last fewer days than were promised.
  claim before recommend(recommended, shown, _, _) {
    every filling in shown { filling.forecast.usage.days >= recommended.promise.days }
  }

  // What's built is what was shown.
  claim before build_each(built, _, _) {
    any recommend(_, shown, _, _) returned _ { identical(built, shown) }
  }

  // The builds go by the --memory that was given, and allow for every workload that was read.
  claim before build_each(_, budget, _) {
    (any cli.read<Options>(_, _, _, _, _) returned given { budget.limit == given.memory.bytes })
      and any read_workloads(_) returned parsed {
        any memory.held_by(counted, _, _) returned bytes {
          bytes == budget.held and identical(counted, parsed)
        }
      }
  }

  options = Options.read() catch e { return cli.report(e) }
  workloads = read_workloads(options.workloads) catch e { return complain(:bad_input, e.message) }
  names = Names.of(options.workloads)

  // This takes some memory itself, so it's done before there are candidates to add to.
  budget = Budget.of(options, workloads)

  choices = options.choices()
  tried = advice.try_all(choices, workloads, options.device.bytes)
  best = Advice.of(tried) else return complain(
    :no_fit,
    "no candidate can be formatted: a record has to fit in a block, and the tables on the device",
  )

  for at, workload in workloads { Console.print(report.each_day(names.at(at), workload)) }

  lists_all = options.all or tried.size <= few_candidates
  Console.print("Candidates tried: {tried.size}\n")
  Console.print(
    if lists_all { report.ranking(tried) } else { report.best_for_each_choice(tried, choices) }
  )
  if best.winner.days() == 0 { return complain(:no_fit, "no candidate holds a whole day") }

  recommended = Recommendation.of(best.winner, options.round)
  fillings = List.filled_by(workloads.size, at => Filling {
    workload: workloads[at],
    forecast: recommended.promise.filled_with(workloads[at]),
  })

  recommend(recommended, fillings, choices, names)
  if options.no_build { return Exit.done.code }

  // The builds share the memory with the input, but needn't with the candidates.
  _ = take tried
  _ = take best

  budget.give_back_freed_memory()
  build_each(fillings, budget, names)
}

fn recommend(recommended: Recommendation, fillings: [Filling], choices: Choices, names: Names) {
  claim before report.recommendation(shown) { shown == recommended.promise }
  claim before report.any_mix(shown) { shown == recommended.promise }

  // The count is said to be rounded just when it was.
  claim (report.rounded called) == (recommended.outcome is :rounded(_))
  claim before report.rounded(from, shown) {
    recommended.outcome == :rounded(from) and shown == recommended.promise
  }

  // Each workload is described once, in the order given.
  claim describe.calls.size == fillings.size
  claim before describe(shown, offered, _) {
    identical(shown, fillings[describe.calls.size]) and offered == choices
  }

  Recommendation { promise, outcome } = recommended
  if outcome is :refused(nearest) {
    io.print_error("advisor: {report.not_rounded(promise, nearest)}")
  }

  Console.print(report.recommendation(promise))
  if outcome is :rounded(from) { Console.print(report.rounded(from, promise)) }
  if names is :several(_) { Console.print(report.any_mix(promise)) }
  for at, filling in fillings { describe(filling, choices, names.at(at)) }
}

fn describe(filling: Filling, choices: Choices, name: Str?) {
  // The days and the table of bytes are this workload's own.
  claim before report.days_and_use(shown) { shown == filling.forecast }
  claim before report.space_table(space) { space == filling.forecast.usage.space }

  // Its best alone is for the same choices and device.
  claim before report.filled_with(_, _, alone) {
    any advice.best_days_alone(compared, workload, device_size) returned days {
      days == alone
        and compared == choices
        and identical(workload, filling.workload)
        and device_size == filling.forecast.geometry.device_size
    }
  }

  forecast = filling.forecast
  if name is some(typed) {
    alone = advice.best_days_alone(choices, filling.workload, forecast.geometry.device_size)
      else panic("what can be formatted doesn't depend on the workload")
    Console.print(report.filled_with(typed, forecast, alone))
  } else {
    Console.print(report.days_and_use(forecast))
  }

  Console.print(report.space_table(forecast.usage.space))
}
