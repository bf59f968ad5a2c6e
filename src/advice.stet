// Tries every combination of the choices, and picks the one that holds the most days.
import parallel
import ./cost
import ./forecast { Forecast }
import ./geometry { BlockSize, Layout, Scheme }
import ./record_rule { RecordRule }
import ./workload { Workload }

// The usual inline capacities, apart from 0, fill records whose sizes are powers of two.
pub data Choices {
  block_sizes: List<BlockSize> = [512, 1024, 2048, 4096, 8192, 16_384, 32_768, 65_536],
  inline_sizes: List<Size> = [0, 32, 96, 224, 480, 992, 2016, 4064],
  schemes: List<Scheme> = [:extents, :indirect, :chain],
  record_rules: List<RecordRule> = [:fitted, :one_per(4096), :one_per(16_384), :one_per(65_536)],
}

pub data Candidate { rule: RecordRule, forecast: Forecast }

pub fn Candidate.days(self) -> Size { @forecast.usage.days }
pub fn Candidate.layout(self) -> Layout { @forecast.geometry.layout }

// Sorts the best first. Of two that hold as many days, the better has more room left in whichever
// of its records and blocks is fuller.
pub fn Candidate.rank(self) -> (Int, Int) {
  records = billionths(@forecast.usage.records, @forecast.geometry.records)
  blocks = billionths(@forecast.usage.blocks, @forecast.geometry.heap_blocks)
  (-@days(), max(records, blocks))
}

fn billionths(part: Size, whole: Size) -> Int {
  if part == 0 { 0 } else { Int(i128(part) * 1_000_000_000 / whole) }
}

pub type Advice { pub readonly candidates: List<Candidate>, pub readonly winner: Candidate }
  // The recommended candidate was tried, and holds at least as many days as any other.
  claim @candidates.has(@winner)
  claim every other in @candidates { other.forecast.usage.days <= @winner.forecast.usage.days }

// Returns none if there are no candidates.
pub fn Advice.of(candidates: [Candidate]) -> Advice? {
  claim (result is none) == candidates.is_empty()
  claim if result is some(advice) { advice.candidates == candidates }

  Advice { candidates, winner: try candidates.min_by(candidate => candidate.rank()) }
}

// Returns a candidate for each combination that the device can be formatted with.
pub fn try_all(choices: Choices, workload: Workload, device_size: Size) -> List<Candidate> {
  // Only this reads the workload's lines, and it's nearly all of the work if there are many.
  days = parallel.map(choices.layouts(), layout => cost.of_day(layout, workload))

  var candidates = List<Candidate>()
  for day in days {
    for rule in choices.record_rules {
      if rule.geometry(device_size, day) is some(geometry) {
        candidates.push(Candidate { rule, forecast: Forecast.of(geometry, day) })
      }
    }
  }

  candidates
}

fn Choices.layouts(self) -> List<Layout> {
  var layouts = List<Layout>()
  for block_size in @block_sizes {
    for inline_size in @inline_sizes {
      for scheme in @schemes {
        if Layout.of(block_size, inline_size, scheme) is some(layout) { layouts.push(layout) }
      }
    }
  }

  layouts
}
