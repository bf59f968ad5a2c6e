// What a promise means for the workloads themselves. These rules are stated by what each workload
// needs, so they don't rest on the idea of a peak day.
part of promise

spec fn Promise.is_for(self, workloads: [Workload]) -> Bool { is_peak_of(@peak, workloads) }

spec fn is_short_of(volume: Geometry, needed: Needs, resource: Resource) -> Bool {
  match resource {
    :records => needed.records > volume.records
    :blocks => needed.blocks() > volume.heap_blocks
    :reach => needed.is_out_of_reach
  }
}

spec fn has_room(volume: Geometry, needed: Needs) -> Bool {
  needed.records <= volume.records
    and needed.blocks() <= volume.heap_blocks
    and not needed.is_out_of_reach
}

spec fn needs_alone(volume: Geometry, workload: Workload, days: Int) -> Needs {
  needs.of_root(volume.layout, days).plus(days, needs.of_day(volume.layout, workload))
}

// Whichever of the workloads each day turns out to be, in any order, the promised days fit.
pub proof fn any_mix_fits(promise: Promise, workloads: [Workload], mix: [Workload]) {
  spec layout = promise.geometry.layout

  require promise.is_for(workloads)
  require mix.size <= promise.days and every workload in mix { workloads.has(workload) }

  claim has_room(
    promise.geometry,
    needs.of_root(layout, mix.size).plus(1, needs.of_days(layout, mix)),
  )

  mix_within_peak(promise.peak, mix)
}

proof fn mix_within_peak(peak: Demand, mix: [Workload]) {
  spec needed = needs.of_days(peak.layout, mix)

  require every workload in mix { covers(peak, needs.of_day(peak.layout, workload)) }

  claim needed.records <= mix.size * peak.records and needed.blocks() <= mix.size * peak.blocks
  claim if needed.is_out_of_reach { mix.size > 0 and peak.is_out_of_reach }

  if mix.size > 0 { mix_within_peak(peak, mix[..mix.size - 1]) }
}

// No more could be promised, since one of the workloads wouldn't last another day.
pub proof fn one_more_day_may_not_fit(promise: Promise, workloads: [Workload]) {
  spec volume = promise.geometry

  require promise.is_for(workloads)

  claim any workload in workloads {
    not has_room(volume, needs_alone(volume, workload, promise.days + 1))
  }

  prove not fits(volume, promise.peak, promise.days + 1)
}

pub proof fn names_what_any_lacks(promise: Promise, workloads: [Workload], resource: Resource) {
  spec volume = promise.geometry

  require promise.is_for(workloads)

  claim promise.shortages().has(resource) == any workload in workloads {
    is_short_of(volume, needs_alone(volume, workload, promise.days + 1), resource)
  }

  peak_runs_out_with_any(volume, promise.peak, workloads, promise.days + 1, resource)
}

proof fn peak_runs_out_with_any(
  volume: Geometry,
  peak: Demand,
  workloads: [Workload],
  days: Int,
  resource: Resource,
) {
  require days > 0 and peak.layout == volume.layout and is_peak_of(peak, workloads)

  claim runs_out(volume, peak, days, resource) == any workload in workloads {
    is_short_of(volume, needs_alone(volume, workload, days), resource)
  } by {
    cases resource
  }
}

pub proof fn uses_the_most_of_any(promise: Promise, workloads: [Workload]) {
  spec volume = promise.geometry

  require promise.is_for(workloads)

  claim every workload in workloads {
    used = needs_alone(volume, workload, promise.days)
    used.records <= promise.records_used and used.blocks() <= promise.blocks_used
  }

  claim any workload in workloads {
    needs_alone(volume, workload, promise.days).records == promise.records_used
  }

  claim any workload in workloads {
    needs_alone(volume, workload, promise.days).blocks() == promise.blocks_used
  }
}
