// The workloads, layouts and forecasts that the tests of several modules start from.
import ./cost
import ./forecast { Forecast }
import ./geometry { Layout, Scheme }
import ./record_rule { RecordRule }
import ./workload { NameSize }

pub const lab_txt: [u8] = embed "../examples/lab.txt"
pub const fast_txt: [u8] = embed "../examples/fast.txt"

pub const sensors_txt =
  "4 folders name 7\n  50 files name 28 size 180\n  1 file name 12 size 20kB\n"

// A day of this takes 1,045 records.
pub const day_txt =
  "4 folders name 6\n  250 files name 20 size 180\n  10 files name 12 size 30000\n"

// With no inline capacity, a body has 5 direct pointers or 2 extents. A block has 128 or 42.
pub fn small_layout(scheme: Scheme, inline_size: Size = 0) -> Layout {
  Layout { block_size: 512, inline_size, scheme }
}

pub fn forecast_of(
  text: Str,
  layout: Layout,
  device_size: Size,
  rule: RecordRule = :fitted,
) -> Forecast {
  day = cost.of_day(layout, workload.parse(text))
  Forecast.of(rule.geometry(device_size, day.demand()) else panic("it can be formatted"), day)
}

pub type FileCount = Int where 0 <= it <= 40
pub type FolderCount = Int where 0 <= it <= 3

// A step in drawing a nested workload. Each is a line, apart from `close`, which ends a folder.
pub type Step =
  | small_files(FileCount, NameSize, u8)
  | files(FileCount, NameSize, u16)
  | open(FolderCount, NameSize)
  | close

pub fn text_of(steps: [Step], line_end: Str = "\n") -> Text {
  var text = "", depth = 0
  for step in steps {
    indent = "  ".repeat(depth)
    line = match step {
      :small_files(count, name, size) => "{count} files name {name} size {size}"
      :files(count, name, size) => "{count} files name {name} size {size}"
      :open(count, name) => {
        depth += 1
        "{count} folders name {name}"
      }
      :close => {
        depth = max(depth - 1, 0)
        continue
      }
    }

    text.add("{indent}{line}{line_end}")
  }

  text
}
