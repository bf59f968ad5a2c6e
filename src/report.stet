// The text of the report, and of the messages that go with it.
import unicode { Align }
import ./advice { Candidate, Choices }
import ./forecast { Forecast, Resource }
import ./geometry { RecordCount }
import ./promise { Promise }
import ./space { Space, Usage }
import ./trial { Mismatch, Trial }
import ./units
import ./workload { Workload }

// A list of this many is no longer than a list of the best for each choice would be.
const few_candidates = 12

pub fn each_day(name: Str?, workload: Workload) -> Text {
  opening = if name is some(typed) { "Each day of {typed}" } else { "Each day" }
  "{opening}: {workload.summary()}"
}

pub fn count_tried(tried: [Candidate]) -> Text { "Candidates tried: {tried.size}\n" }

pub fn candidates(tried: [Candidate], choices: Choices, lists_all: Bool) -> Text {
  if lists_all or tried.size <= few_candidates {
    ranking(tried)
  } else {
    best_for_each_choice(tried, choices)
  }
}

// Why nothing is recommended.
pub table NoFit | message: LogLine {
  no_format     | "no candidate can be formatted: a record has to fit in a block, and the tables on the device"
  no_whole_day  | "no candidate holds a whole day"
}

pub fn recommendation(winner: Promise) -> Text {
  "Recommended: {winner.geometry.layout.description()}"
}

pub fn rounded(from: RecordCount, winner: Promise) -> Text {
  "Rounded from {from.with_commas()} records to {winner.geometry.records.with_commas()}."
}

pub fn not_rounded(winner: Promise, nearest: Int) -> Text {
  "the record count wasn't rounded: the nearest multiple, {nearest.with_commas()}, "
    + "wouldn't hold {units.counted(winner.days, "day")}"
}

pub fn any_mix(winner: Promise) -> Text {
  "With {winner.geometry.records.with_commas()} records, "
    + "it holds at least {units.counted(winner.days, "day")} of any mix.\n"
}

pub fn filled_with(name: Str, forecast: Forecast, best_days_alone: Size) -> Text {
  "Filled with {name}:\n{days_and_use(forecast)}"
    + "The best for this workload alone holds {units.counted(best_days_alone, "day")}.\n"
}

pub fn days_and_use(forecast: Forecast) -> Text {
  geometry = forecast.geometry
  usage = forecast.usage
  "It holds {units.counted(usage.days, "day")}. "
    + "On day {(usage.days + 1).with_commas()} it runs out of {shortage_text(forecast.shortages())}.\n"
    + "Records used: {share_text(usage.records, geometry.records)}\n"
    + "Blocks used: {share_text(usage.blocks, geometry.heap_blocks)}\n"
}

pub fn space_table(space: Space) -> Text {
  lines: List<(Str, Int)> = [
    ("Data", space.data()),
    ("  in blocks", space.data_in_blocks),
    ("  inline", space.data_inline),
    ("Overhead", space.overhead()),
    ("  superblock", space.superblock),
    ("  block bitmap", space.block_bitmap),
    ("  record bitmap", space.record_bitmap),
    ("  chain table", space.chain_table),
    ("  records in use", space.used_records),
    ("  unused records", space.unused_records),
    ("  padding between records", space.table_padding),
    ("  folder entries", space.folder_entries),
    ("  slack in folders' blocks", space.folder_slack),
    ("  pointer blocks", space.pointer_blocks),
    ("  slack in files' blocks", space.file_slack),
    ("  past the last usable block", space.unreachable),
    ("Free", space.free),
    ("Device", space.total()),
  ]
  var rows: List<List<Text>> = [["", "bytes", "share"]]
  for (label, bytes) in lines {
    rows.push([label, bytes.with_commas(), percent(bytes, space.total())])
  }

  unicode.format_table(rows, [:left, :right, :right])
}

// A blank line parts each build from the one before it.
pub fn build_heading(name: Str, is_first: Bool) -> Text {
  gap = if is_first { "" } else { "\n" }
  "{gap}Build of {name}:"
}

pub fn not_built(enough_memory: Int) -> LogLine {
  "the winner wasn't built: that takes --memory {enough_memory.ceil_div(1 << 20)}MiB"
}

pub fn mismatch(reason: Mismatch) -> LogLine {
  "this is a bug: the built volume isn't as forecast: {reason}"
}

pub fn trial_summary(passed: Trial, recommended: Forecast) -> Text {
  built = passed.forecast.geometry
  opening = if built == recommended.geometry {
    "Built at full size."
  } else {
    "Built as a scale model, of {built.device_size.with_commas()} bytes and "
      + "{built.records.with_commas()} records.\nThe full size would take more --memory."
  }

  rows: List<List<Text>> = [
    ["", "predicted", "measured"],
    usage_row("days", passed, usage => usage.days),
    usage_row("records", passed, usage => usage.records),
    usage_row("blocks", passed, usage => usage.blocks),
    usage_row("data bytes", passed, usage => usage.space.data()),
    usage_row("overhead bytes", passed, usage => usage.space.overhead()),
    usage_row("free bytes", passed, usage => usage.space.free),
  ]
  shortages = recommended.shortages()
  caveat = if shortages.has(passed.refused_for) {
    ""
  } else {
    "\nThe full size runs out of {shortage_text(shortages)} instead, which this model doesn't show."
  }

  "{opening}\n{unicode.format_table(rows, [:left, :right, :right])}"
    + "Every kind of overhead matches too, and one more day ran out of "
    + "{resource_text(passed.refused_for)}.{caveat}"
}

fn usage_row(label: Str, passed: Trial, figure: fn(Usage) -> Int) -> List<Text> {
  [label, figure(passed.forecast.usage).with_commas(), figure(passed.measured).with_commas()]
}

// Shows what each choice costs, by the best candidate that makes it.
fn best_for_each_choice(tried: [Candidate], choices: Choices) -> Text {
  var rows: List<List<Text>> = [heading("Best with")]
  by_block = best_by(tried, each => each.layout().block_size)
  for size in choices.block_sizes {
    add_best(edit rows, "{units.size_text(size)} blocks", by_block.get(size))
  }

  by_inline = best_by(tried, each => each.layout().inline_size)
  for size in choices.inline_sizes { add_best(edit rows, "{size} inline", by_inline.get(size)) }

  by_scheme = best_by(tried, each => each.layout().scheme)
  for scheme in choices.schemes { add_best(edit rows, scheme.name, by_scheme.get(scheme)) }

  by_rule = best_by(tried, each => each.rule)
  for rule in choices.record_rules { add_best(edit rows, "{rule} records", by_rule.get(rule)) }

  unicode.format_table(rows, alignments)
}

// Finds the best candidate for every value of a choice, in one pass. A tie goes to the first.
fn best_by<K: Key + Copy>(tried: [Candidate], choice: fn(Candidate) -> K) -> Map<K, Candidate> {
  var bests = Map<K, Candidate>()
  for candidate in tried {
    edit best = bests.get_or_insert(choice(candidate), candidate)
    if candidate.rank() < best.rank() { best = candidate }
  }

  bests
}

fn add_best(edit rows: List<List<Text>>, label: Str, best: Candidate?) {
  if best is some(candidate) { rows.push(candidate_row(label, candidate)) }
}

fn ranking(tried: [Candidate]) -> Text {
  var rows: List<List<Text>> = [heading("Rank")]
  for index, candidate in tried.sorted_by(each => each.rank()) {
    rows.push(candidate_row("{index + 1}", candidate))
  }

  unicode.format_table(rows, alignments)
}

const alignments: List<Align> = [:left, :right, :right, :right, :left, :right, :right, :right]

fn heading(label: Str) -> List<Text> {
  [label, "days", "block", "inline", "pointers", "records", "used", "blocks used", "runs out of"]
}

fn candidate_row(label: Str, candidate: Candidate) -> List<Text> {
  promise = candidate.promise
  geometry = promise.geometry
  [
    label,
    promise.days.with_commas(),
    units.size_text(geometry.layout.block_size),
    "{geometry.layout.inline_size}",
    geometry.layout.scheme.name,
    geometry.records.with_commas(),
    percent(promise.records_used, geometry.records),
    percent(promise.blocks_used, geometry.heap_blocks),
    shortage_text(promise.shortages()),
  ]
}

table resource_text(resource: Resource) -> Str {
  :records => "records"
  :blocks  => "blocks"
  :reach   => "pointers"
}

fn shortage_text(shortages: [Resource]) -> Text {
  shortages.map(resource => resource_text(resource)).join(" and ")
}

fn share_text(part: Size, whole: Size) -> Text {
  "{part.with_commas()} of {whole.with_commas()} ({percent(part, whole)})"
}

fn percent(part: Size, whole: Size) -> Text {
  if whole == 0 { return "-" }
  tenths = thousandths(part, whole)
  "{tenths / 10}.{tenths % 10}%"
}

fn thousandths(part: Size, whole: Size) -> i128 {
  require whole > 0

  // A share is rounded down, so 100.0% means all of it.
  claim result * whole <= part * 1000 < (result + 1) * whole
  claim (result >= 1000) == (part >= whole)

  i128(part) * 1000 / whole
}
