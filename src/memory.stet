// How --memory is shared. The input, which is the workloads and the command line, holds some of it
// for the whole run, and each build may use the rest. scale.stet estimates what a build takes.
import cli
import io
import tasks
import ./options { Options }
import ./workload { Workload }

// What a workload takes in memory, with the allocator's rounding. A workload's own share includes
// its forecast, and a shape's includes the builder's note of the folders that it has yet to write.
const bytes_per_workload = 1024
const bytes_per_shape = 64
const bytes_per_group = 32

// For the whole run, the runtime keeps copies of each argument, and of each workload's full path.
const bytes_per_argument = 160
const bytes_per_argument_byte = 6
const bytes_per_path_byte = 3

// A run may go over --memory by a tenth and 32MiB. This much of that is for what's held, which is
// enough for any 10,000 lines. The command line has its own share as well.
const uncounted_bytes = 12 << 20
const uncounted_argument_bytes = 14 << 20

// `limit` is --memory, and `held` is what the input keeps of it from every build.
pub data Budget { limit: Size, held: Size }

pub fn Budget.of(options: Options, workloads: [Workload]) -> Budget {
  held = held_by(workloads, argument_sizes(), options.workloads.sum(full_path_size))
  Budget { limit: options.memory.bytes, held }
}

pub fn Budget.left_for_a_build(self) -> Size { max(@limit - @held, 0) }

// Returns the --memory that would leave this many bytes for a build.
pub fn Budget.limit_that_leaves(self, bytes: Int) -> Int { @held + bytes }

// Without a limit, the runtime keeps memory that was freed, even if a build can't use it again.
// The limit only has it give that back, and never stops main.
pub fn Budget.give_back_freed_memory(self) { tasks.set_process_memory_limit(@limit) }

// An estimate of what the input takes, beyond its shares of the margin.
fn held_by(workloads: [Workload], argument_sizes: [Size], path_bytes: Size) -> Size {
  for_workloads = workloads.sum(workload => {
    bytes_per_workload
      + workload.shapes.sum(shape => bytes_per_shape + shape.groups.size * bytes_per_group)
  })

  for_arguments = argument_sizes.sum(size => bytes_per_argument + size * bytes_per_argument_byte)
    + path_bytes * bytes_per_path_byte
  max(for_workloads + max(for_arguments - uncounted_argument_bytes, 0) - uncounted_bytes, 0)
}

// This leaves out --memory, so that giving what was asked for doesn't change what's needed.
fn argument_sizes() -> List<Size> {
  var sizes = List<Size>(), is_memory_value = false
  for argument in Env.args() {
    if not (is_memory_value or argument.starts_with("--memory")) { sizes.push(argument.size) }
    is_memory_value = argument == "--memory"
  }

  sizes
}

// Standard input has no full path. If there's none to be found, as for a pipe, the name stands in.
fn full_path_size(file: cli.FileOrDash) -> Int {
  path = file.path() else return 0
  full_path = io.real_path(path) catch _ { return file.text().size }
  full_path.size
}
