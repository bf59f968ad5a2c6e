// Builds the recommended volume, or a model of it, for each workload, and prints how that went.
import ./exit { Exit, complain }
import ./forecast { Filling, Forecast }
import ./input { Names }
import ./memory { Budget }
import ./report
import ./scale { TooLarge }
import ./trial { Mismatch }
import ./workload { Workload }

// Returns the exit code.
pub fn build_each(fillings: [Filling], budget: Budget, names: Names) -> u8 {
  // Each workload is built in turn with all of the memory that isn't held, and it's done only if
  // every build passed.
  claim before build(built, workload, allowed) {
    filling = fillings[build.calls.size]
    built == filling.forecast
      and identical(workload, filling.workload)
      and allowed == max(budget.limit - budget.held, 0)
  }

  claim if result != Exit.mismatch.code { build.calls.size == fillings.size }
  claim (result != Exit.done.code) == (build failed _)

  var code = Exit.done.code, is_first = true
  for at, filling in fillings {
    summary = build(filling.forecast, filling.workload, budget.left_for_a_build()) catch e {
      match e {
        TooLarge(model) => {
          enough = budget.limit_that_leaves(model.needed)
          code = complain(:not_built, names.about(at, report.not_built(enough)))
          continue
        }
        Mismatch(reason) => return complain(:mismatch, names.about(at, report.mismatch(reason)))
      }
    }

    if names.at(at) is some(name) { Console.print(report.build_heading(name, is_first)) }
    Console.print(summary)
    is_first = false
  }

  code
}

// Returns the build's summary. Its volume is gone by then, so the next can use the same memory.
fn build(winner: Forecast, workload: Workload, memory: Size) -> Text {
  // A build is reported only after a trial of the winner's layout has passed on this workload.
  claim before report.trial_summary(shown, recommended) {
    recommended == winner
      and shown.forecast.day == winner.day
      and any trial.run(_, used) returned outcome { shown == outcome and identical(used, workload) }
  }

  claim if succeeds { trial.run returned _ }
  claim before scale.to_fit(full_size, allowed) { full_size == winner and allowed == memory }

  model = scale.to_fit(winner, memory)

  // The comparison can be read while the build runs. Lost output is reported when the program ends.
  _ = Stdout.flush()
  report.trial_summary(trial.run(model, workload), winner)
}
