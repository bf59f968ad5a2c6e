// How many days a volume is sure to hold, if each may turn out to be any of several workloads.
// Records and blocks run out separately, so it's enough to count a peak day, which takes the most
// of each.
part proofs/promise

import ./cost { Demand }
import ./forecast { Filling, Forecast, Resource, fits, runs_out }
import ./geometry { Geometry, Layout }
import ./needs { Needs }
import ./workload { Workload }

// No workload needs more of anything, and each figure is one that some workload needs.
pub spec fn is_peak_of(peak: Demand, workloads: [Workload]) -> Bool {
  layout = peak.layout
  (every workload in workloads { covers(peak, needs.of_day(layout, workload)) })
    and (any workload in workloads { needs.of_day(layout, workload).records == peak.records })
    and (any workload in workloads { needs.of_day(layout, workload).blocks() == peak.blocks })
    and (any workload in workloads {
      needs.of_day(layout, workload).is_out_of_reach == peak.is_out_of_reach
    })
}

pub spec fn covers(peak: Demand, needed: Needs) -> Bool {
  needed.records <= peak.records
    and needed.blocks() <= peak.blocks
    and (peak.is_out_of_reach or not needed.is_out_of_reach)
}

pub fn peak_demand(layout: Layout, workloads: [Workload]) -> Demand {
  require workloads.size > 0
  claim result.layout == layout and is_peak_of(result, workloads)

  var peak = cost.of_day(layout, workloads[0]).demand()
  for at in 1..workloads.size {
    demand = cost.of_day(layout, workloads[at]).demand()
    peak = Demand {
      layout,
      records: max(peak.records, demand.records),
      blocks: max(peak.blocks, demand.blocks),
      is_out_of_reach: peak.is_out_of_reach or demand.is_out_of_reach,
    }
  }

  peak
}

pub type Promise {
  pub readonly geometry: Geometry,
  pub readonly peak: Demand,
  pub readonly days: Size,
  pub readonly records_used: Size,
  pub readonly blocks_used: Size,
}
  claim @peak.layout == @geometry.layout

  // Every peak day that's promised fits, and no later one does.
  claim every days: Size { fits(@geometry, @peak, days) == (days <= @days) }

  // What's used is just what the root and those days take.
  claim @records_used == 1 + @days * @peak.records
  claim @blocks_used == needs.of_root(@peak.layout, @days).blocks() + @days * @peak.blocks

pub fn Promise.of(geometry: Geometry, peak: Demand) -> Promise {
  proved require peak.layout == geometry.layout
  claim result.geometry == geometry and result.peak == peak

  days = forecast.days_held(geometry, peak)
  root = cost.of_root(peak.layout, days)
  Promise {
    geometry,
    peak,
    days,
    records_used: root.records + days * peak.records,
    blocks_used: root.blocks() + days * peak.blocks,
  }
}

// Returns everything that any workload lacks on the day after those that are promised.
pub fn Promise.shortages(self) -> List<Resource> {
  claim not result.is_empty()
  claim every resource: Resource {
    result.has(resource) == runs_out(@geometry, @peak, @days + 1, resource)
  }

  forecast.shortages_for(@geometry, @peak, @days + 1)
}

pub fn Promise.filled_with(self, workload: Workload) -> Forecast {
  claim result.geometry == @geometry and result.day.is_of(workload)
  claim if covers(@peak, result.day.cost.needs()) { result.usage.days >= @days }

  // However many days it holds, every file and folder has a record, and every byte is counted once.
  claim result.usage.records == 1 + result.usage.days * (workload.files + workload.folders)
  claim result.usage.space.data() == result.usage.days * workload.bytes

  Forecast.of(@geometry, cost.of_day(@geometry.layout, workload))
}

pub fn Promise.filled_with_each(self, workloads: [Workload]) -> List<Filling> {
  claim if is_peak_of(@peak, workloads) {
    every filling in result { filling.forecast.usage.days >= @days }
  }

  List.filled_by(workloads.size, at => Filling {
    workload: workloads[at],
    forecast: @filled_with(workloads[at]),
  })
}
