// Puts a forecast to the test, by building the volume and measuring it.
import ./audit { Audit, Damage }
import ./disk { Disk }
import ./forecast { Forecast, Resource }
import ./space { Usage }
import ./volume { Volume }
import ./workload { Workload }

// Only `run` makes one of these, so a report can't speak of a build that didn't pass.
pub type Trial {
  pub readonly forecast: Forecast,
  pub readonly measured: Usage,
  pub readonly refused_for: Resource,
}
  claim @measured == @forecast.usage
  claim @forecast.shortages().has(@refused_for)

// Each of these is a bug in this program.
pub type Mismatch =
  | ran_out(day_number: Int, resource: Resource)
  | damaged(Damage)
  | usage(forecast: Usage, measured: Usage)
  | contents
  | extra_day
  | wrong_shortage(Resource)

Mismatch is Shown {
  fn text(self) -> LogLine {
    match self {
      :ran_out(day_number, resource) => "it ran out of {resource.name} early, on day {day_number}"
      :damaged(damage) => damage.message
      :usage(forecast, measured) => "the forecast was {forecast}, and the measurement {measured}"
      :contents => "it doesn't hold the workload's files"
      :extra_day => "it holds a day more than was forecast"
      :wrong_shortage(resource) => "it ran out of {resource.name}, which wasn't forecast"
    }
  }
}

pub fn run(forecast: Forecast, workload: Workload) -> Trial fails Mismatch {
  claim if succeeds { result.forecast == forecast }

  // A trial passes only if a volume of this geometry was read back, and had the workload's files.
  claim before volume.format(geometry) { geometry == forecast.geometry }
  claim if succeeds {
    any audit.measure(_) returned found {
      result.measured == found.usage and has_days_of(found, workload, forecast.usage.days)
    }
  }

  // It took each day that was forecast, and refused the next.
  claim if succeeds { Volume.add_day.calls.size == forecast.usage.days + 1 }
  claim if succeeds { Volume.add_day failed _ }

  var built = volume.format(forecast.geometry)
  for day_number in 1..=forecast.usage.days {
    built.add_day(workload) catch resource { fail Mismatch.ran_out(day_number, resource) }
  }

  measured = check(built.disk, forecast, workload)
  built.add_day(workload) catch resource {
    if not forecast.shortages().has(resource) { fail Mismatch.wrong_shortage(resource) }
    return Trial { forecast, measured, refused_for: resource }
  }

  fail Mismatch.extra_day
}

spec fn has_days_of(found: Audit, workload: Workload, days: Int) -> Bool {
  found.files == days * workload.files
    and found.usage.records == 1 + days * workload.folders + found.files
    and found.usage.space.data() == days * workload.bytes
}

// Returns what's measured on a filled disk. The forecast and the builder could both misread the
// workload in the same way, so the disk is compared with the workload's totals too.
fn check(disk: Disk, forecast: Forecast, workload: Workload) -> Usage fails Mismatch {
  days = forecast.usage.days
  found = audit.measure(disk) catch damage { fail Mismatch.damaged(damage) }
  if found.usage != forecast.usage { fail Mismatch.usage(forecast.usage, found.usage) }
  if found.files != days * workload.files
      or found.usage.records != 1 + days * (workload.files + workload.folders)
      or found.usage.space.data() != days * workload.bytes {
    fail Mismatch.contents
  }

  found.usage
}
