// Puts a forecast to the test, by building the volume and measuring it.
import ./audit { Damage }
import ./forecast { Forecast, Resource }
import ./space { Usage }
import ./volume
import ./workload { Workload }

// Only `run` makes one of these, so a report can't speak of a build that didn't pass.
pub type Trial {
  pub readonly forecast: Forecast,
  pub readonly measured: Usage,
  pub readonly refused_for: Resource,
}
  claim @measured == @forecast.usage

// Each of these is a bug in this program.
pub type Mismatch =
  | ran_out(day: Int, resource: Resource)
  | damaged(Damage)
  | usage(forecast: Usage, measured: Usage)
  | contents
  | extra_day
  | wrong_shortage(Resource)

Mismatch is Shown {
  fn text(self) -> LogLine {
    match self {
      :ran_out(day, resource) => "it ran out of {resource.name} early, on day {day}"
      :damaged(damage) => damage.message
      :usage(forecast, measured) => "the forecast was {forecast}, and the measurement {measured}"
      :contents => "it doesn't hold the workload's files"
      :extra_day => "it holds a day more than was forecast"
      :wrong_shortage(resource) => "it ran out of {resource.name}, which wasn't forecast"
    }
  }
}

pub fn run(forecast: Forecast, workload: Workload) -> Trial fails Mismatch {
  claim if succeeds { result.forecast == forecast }

  days = forecast.usage.days
  var built = volume.format(forecast.geometry)
  for day in 1..=days {
    built.add_day(workload) catch resource { fail Mismatch.ran_out(day, resource) }
  }

  found = audit.measure(built.disk) catch damage { fail Mismatch.damaged(damage) }
  if found.usage != forecast.usage { fail Mismatch.usage(forecast.usage, found.usage) }
  if found.files != days * workload.files
      or found.usage.records != 1 + days * (workload.files + workload.folders)
      or found.usage.space.data() != days * workload.bytes {
    fail Mismatch.contents
  }

  built.add_day(workload) catch resource {
    if not forecast.shortages().has(resource) { fail Mismatch.wrong_shortage(resource) }
    return Trial { forecast, measured: found.usage, refused_for: resource }
  }

  fail Mismatch.extra_day
}
