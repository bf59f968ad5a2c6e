// Prints the comparison and the recommendation. report.stet has their text.
import io
import ./advice { Candidate, Choices }
import ./forecast { Filling }
import ./input { Names }
import ./report
import ./rounding { Recommendation }
import ./workload { Workload }

pub fn comparison(
  tried: [Candidate],
  choices: Choices,
  workloads: [Workload],
  names: Names,
  lists_all: Bool,
) {
  for at, workload in workloads { Console.print(report.each_day(names.at(at), workload)) }
  Console.print(report.count_tried(tried))
  Console.print(report.candidates(tried, choices, lists_all))
}

pub fn recommendation(
  recommended: Recommendation,
  fillings: [Filling],
  choices: Choices,
  names: Names,
) {
  claim before report.recommendation(shown) { shown == recommended.promise }
  claim before report.any_mix(shown) { shown == recommended.promise }

  // The count is said to be rounded just when it was.
  claim (report.rounded called) == (recommended.outcome is :rounded(_))
  claim before report.rounded(from, shown) {
    recommended.outcome == :rounded(from) and shown == recommended.promise
  }

  // Each workload is described once, in the order given.
  claim describe.calls.size == fillings.size
  claim before describe(shown, offered, _) {
    identical(shown, fillings[describe.calls.size]) and offered == choices
  }

  Recommendation { promise, outcome } = recommended
  if outcome is :refused(nearest) {
    io.print_error("advisor: {report.not_rounded(promise, nearest)}")
  }

  Console.print(report.recommendation(promise))
  if outcome is :rounded(from) { Console.print(report.rounded(from, promise)) }
  if names is :several(_) { Console.print(report.any_mix(promise)) }
  for at, filling in fillings { describe(filling, choices, names.at(at)) }
}

fn describe(filling: Filling, choices: Choices, name: Str?) {
  // The days and the table of bytes are this workload's own.
  claim before report.days_and_use(shown) { shown == filling.forecast }
  claim before report.space_table(space) { space == filling.forecast.usage.space }

  // Its best alone is for the same choices and device.
  claim before report.filled_with(_, _, alone) {
    any advice.best_days_alone(compared, workload, device_size) returned days {
      days == alone
        and compared == choices
        and identical(workload, filling.workload)
        and device_size == filling.forecast.geometry.device_size
    }
  }

  forecast = filling.forecast
  if name is some(typed) {
    alone = advice.best_days_alone(choices, filling.workload, forecast.geometry.device_size)
      else panic("what can be formatted doesn't depend on the workload")
    Console.print(report.filled_with(typed, forecast, alone))
  } else {
    Console.print(report.days_and_use(forecast))
  }

  Console.print(report.space_table(forecast.usage.space))
}
