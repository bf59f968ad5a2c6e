// Tries every combination of the choices, and picks the one that promises the most days.
import parallel
import ./cost { Demand }
import ./geometry { BlockSize, Geometry, Layout, Scheme }
import ./promise { Promise }
import ./record_rule { RecordRule }
import ./workload { Workload }

// The usual inline capacities, apart from 0, fill records whose sizes are powers of two.
pub data Choices {
  block_sizes: List<BlockSize> = [512, 1024, 2048, 4096, 8192, 16_384, 32_768, 65_536],
  inline_sizes: List<Size> = [0, 32, 96, 224, 480, 992, 2016, 4064],
  schemes: List<Scheme> = [:extents, :indirect, :chain],
  record_rules: List<RecordRule> = [:fitted, :one_per(4096), :one_per(16_384), :one_per(65_536)],
}

pub spec fn Choices.offer(self, layout: Layout) -> Bool {
  @block_sizes.has(layout.block_size)
    and @inline_sizes.has(layout.inline_size)
    and @schemes.has(layout.scheme)
}

pub type Candidate { pub readonly rule: RecordRule, pub readonly promise: Promise }
  claim @rule.allows(@promise.geometry)

  // No other count of records holds more days than the fitted one.
  claim every other: Promise {
    if @rule is :fitted
        and other.peak == @promise.peak
        and other.geometry.device_size == @promise.geometry.device_size {
      other.days <= @promise.days
    }
  }

// Returns none if the device can't be formatted by this rule.
fn Candidate.of(rule: RecordRule, device_size: Size, peak: Demand) -> Candidate? {
  claim if result is some(candidate) {
    candidate.rule == rule
      and candidate.promise.peak == peak
      and candidate.promise.geometry.device_size == device_size
  }

  claim if can_format(device_size, peak.layout, rule) { result is not none }

  Candidate { rule, promise: Promise.of(try rule.geometry(device_size, peak), peak) }
}

pub spec fn can_format(device_size: Size, layout: Layout, rule: RecordRule) -> Bool {
  any volume: Geometry { volume.is_on(layout, device_size) and rule.allows(volume) }
}

pub fn Candidate.days(self) -> Size { @promise.days }
pub fn Candidate.layout(self) -> Layout { @promise.geometry.layout }

// Sorts the best first. Of two that hold as many days, the better has more room left in whichever
// of its records and blocks is fuller.
pub fn Candidate.rank(self) -> (Int, Int) {
  records = billionths(@promise.records_used, @promise.geometry.records)
  blocks = billionths(@promise.blocks_used, @promise.geometry.heap_blocks)
  (-@days(), max(records, blocks))
}

fn billionths(part: Size, whole: Size) -> Int {
  if part == 0 { 0 } else { Int(i128(part) * 1_000_000_000 / whole) }
}

pub type Advice { pub readonly candidates: List<Candidate>, pub readonly winner: Candidate }
  // The recommended candidate was tried, and holds at least as many days as any other.
  claim @candidates.has(@winner)
  claim every other in @candidates { other.promise.days <= @winner.promise.days }

// Returns none if there are no candidates.
pub fn Advice.of(take candidates: List<Candidate>) -> Advice? {
  claim (result is none) == candidates.is_empty()
  claim if result is some(advice) { advice.candidates == candidates }

  winner = try candidates.min_by(candidate => candidate.rank())
  Advice { candidates, winner }
}

// Returns the days that these choices would recommend if there were no other workload.
pub fn best_days_alone(choices: Choices, workload: Workload, device_size: Size) -> Size? {
  claim any try_all(compared, described, size) returned all {
    compared == choices
      and size == device_size
      and described.size == 1
      and identical(described[0], workload)
      and (result is none) == all.is_empty()
      and if result is some(days) {
        (any one in all { one.days() == days }) and every other in all { other.days() <= days }
      }
  }

  Advice.of(try_all(choices, [workload], device_size))?.winner.days()
}

// Returns a candidate for each combination that the device can be formatted with.
pub fn try_all(choices: Choices, workloads: [Workload], device_size: Size) -> List<Candidate> {
  require workloads.size > 0

  // Each is one that was asked for, and its promise is for these workloads on this device.
  claim every candidate in result { candidate.answers(choices, workloads, device_size) }

  // No combination is left out, unless no volume on this device could have it.
  claim every layout: Layout {
    if choices.offer(layout) {
      has_each_rule(result, choices.record_rules, layout, device_size)
    }
  }

  // Only this reads the workloads' lines, and it's nearly all of the work if there are many.
  peaks = parallel.map(choices.layouts(), layout => promise.peak_demand(layout, workloads))

  var candidates = List<Candidate>()
  for peaks_done, peak in peaks {
    invariant every candidate in candidates { candidate.answers(choices, workloads, device_size) }
    invariant every earlier in peaks[..peaks_done] {
      has_each_rule(candidates, choices.record_rules, earlier.layout, device_size)
    }

    for done, rule in choices.record_rules {
      invariant every earlier in peaks[..peaks_done] {
        has_each_rule(candidates, choices.record_rules, earlier.layout, device_size)
      }

      invariant has_each_rule(candidates, choices.record_rules[..done], peak.layout, device_size)

      if Candidate.of(rule, device_size, peak) is some(candidate) { candidates.push(candidate) }
    }
  }

  candidates
}

pub spec fn Candidate.answers(
  self,
  choices: Choices,
  workloads: [Workload],
  device_size: Size,
) -> Bool {
  layout = @promise.geometry.layout
  choices.offer(layout)
    and choices.record_rules.has(@rule)
    and @promise.geometry.device_size == device_size
    and promise.is_peak_of(@promise.peak, workloads)
}

pub spec fn has_each_rule(
  tried: [Candidate],
  rules: [RecordRule],
  layout: Layout,
  device_size: Size,
) -> Bool {
  every rule in rules {
    if can_format(device_size, layout, rule) {
      any candidate in tried {
        candidate.rule == rule and candidate.promise.geometry.layout == layout
      }
    }
  }
}

fn Choices.layouts(self) -> List<Layout> {
  claim every layout: Layout { result.has(layout) == @offer(layout) }

  var layouts = List<Layout>()
  for block_size in @block_sizes {
    for inline_size in @inline_sizes {
      for scheme in @schemes {
        if Layout.of(block_size, inline_size, scheme) is some(layout) { layouts.push(layout) }
      }
    }
  }

  layouts
}
