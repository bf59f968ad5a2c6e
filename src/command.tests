// Helpers for the tests that run the real main on a simulated machine. Those tests are with their
// topics: main, options, input, comparison, several_workloads, rounding, builds, memory and readme.
import server/scenarios
import ./main
import ./samples { day_txt, fast_txt, lab_txt, sensors_txt }

pub const one_kib_layout = "--block-size 1024 --inline 224 --pointers extents"

pub fn with_tool(scene: fn()) {
  files: List<(Str, [u8])> = [
    ("sensors.txt", sensors_txt),
    ("lab.txt", lab_txt),
    ("fast.txt", fast_txt),
    ("small.txt", "200 files name 12 size 90\n"),
    ("large.txt", "3 files name 12 size 20000\n"),
    ("many.txt", "50000 files name 12 size 90\n"),
    ("few.txt", "500 files name 12 size 20000\n"),
    ("day.txt", day_txt),
    ("busy.txt", "4 folders name 6\n  400 files name 20 size 180\n  6 files name 12 size 30000\n"),
    ("typo.txt", "3 files name 12 size 20000\n1 file name 256 size 1\n"),
    ("día libre", ""),
  ]
  scenarios.run(main.main, autostart: false, files: files, scene)
}

const whole_reports = embed "whole_reports/"

// Returns all that a run is expected to print, from the file of this name in whole_reports/.
pub fn whole_report(name: Str) -> Text {
  (_, bytes) =
    whole_reports.first_where(((each, _)) => each == name) else panic("there's no {name}")
  bytes.utf8() else panic("a report is text")
}

pub fn lines_starting(text: Str, start: Str) -> List<Str> {
  text.lines().filter(line => line.starts_with(start))
}
