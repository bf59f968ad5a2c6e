// Reads the workloads that the command line names.
import cli
import io
import system
import ./workload { Invalid, Workload }

// What the report and the messages call the workloads, in the order given. A lone one needs no name
// to tell it from the others. All that's printed differently for several workloads goes by this.
pub type Names = lone | several(List<Str>)

pub fn Names.of(files: [cli.FileOrDash]) -> Names {
  if files.size > 1 { :several(files.map(file => file.text())) } else { :lone }
}

pub fn Names.at(self, at: Size) -> Str? {
  if self is :several(names) { names[at] } else { none }
}

// Begins a message with the name of the workload that it's about.
pub fn Names.about(self, at: Size, message: LogLine) -> LogLine {
  if @at(at) is some(name) { "{system.unquoted_line(name)}: {message}" } else { message }
}

pub data BadWorkload { message: LogLine }

// A name that's repeated is read only once, since it may be a pipe.
pub fn read_workloads(files: [cli.FileOrDash]) -> List<Workload> {
  claim if succeeds {
    result.size == files.size and every workload in result {
      any read_workload(_) returned parsed { identical(parsed, workload) }
    }
  }

  var workloads = List<Workload>(), first_at = Map<Text, Size>()
  for at, file in files {
    first = first_at.get_or_insert(file.text(), at)
    if first < at {
      workloads.push(workloads[first])
      continue
    }

    workload = read_workload(file) catch e {
      fail BadWorkload {
        message: match e {
          io.Error(unreadable) => "{unreadable}"  // This has the file's name already.
          Invalid(invalid) => Names.of(files).about(at, "{invalid}")
        },
      }
    }

    // Copying drops the lists' spare room, which memory.stet doesn't count.
    workloads.push(copy workload)
  }

  workloads
}

fn read_workload(file: cli.FileOrDash) -> Workload {
  workload.parse(io.reader_or_stdin(file.path()).read_all().utf8_lossy())
}
