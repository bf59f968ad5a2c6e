// The command line. The comments on `Options` and its fields are the text of --help.
import cli
import ./advice { Choices }
import ./geometry { BlockSize, Scheme }
import ./record_rule { RecordRule }
import ./rounding { Rounding }
import ./units { ByteSize }

type BlockOption = ByteSize
  where BlockSize.of(it.bytes) is not none, "must be a power of two from 512 to 1MiB"

type WorkloadFiles = List<cli.FileOrDash> where it.size > 0

// Finds the volume geometry that holds the most days of a workload, and checks it by building it.
// WORKLOAD is a file, or - for standard input, that describes one day in lines such as
// `24 folders name 7` and, indented under it, `5000 files name 28 size 180`. Where an option can be
// repeated, repeat it to compare several values, or leave it out to compare the usual ones.
// Give several workloads, as in `advisor lab.txt fast.txt --device 4TB`, to find the one format
// that's sure to hold the most days of any mix of them. Only one of them can be -.
// --memory covers each build together with the workloads that were read and the command line.
// Reading and comparing aren't limited by it.
pub data Options {
  workloads: WorkloadFiles,
  device: ByteSize,  // the size of the device, such as 4TB or 512GiB
  block_size: List<BlockOption>,  // a block size to try, such as 4KiB
  inline: List<ByteSize>,  // how many bytes of a small file a record can hold
  pointers: List<Scheme>,  // a pointer scheme to try
  records: List<RecordRule>,  // a record count to try: fitted, a number, or a ratio such as 1/16KiB
  round: Rounding?,  // round a fitted record count to the nearest multiple, unless that costs a day
  all: Bool,  // list every candidate

  // about how much memory the whole run may use while it builds
  memory: ByteSize = ByteSize { bytes: 1 << 30 },
  no_build: Bool,  // only compare
} where workloads.count(file => file.file() is none) <= 1, "- can be given only once"

Options is cli.Cli {
  workloads as "WORKLOAD",
  device as "--device SIZE",
  block_size as "--block-size SIZE",
  inline as "--inline SIZE",
  pointers as "--pointers",
  records as "--records COUNT",
  round as "--round COUNT",
  memory as "--memory SIZE"
}

pub fn Options.read() -> Options { cli.read<Options>("advisor", reject_repeats: true) }

pub fn Options.choices(self) -> Choices {
  usual = Choices {}
  Choices {
    block_sizes: given_or(@block_size.map(size => BlockSize(size.bytes)), usual.block_sizes),
    inline_sizes: given_or(@inline.map(size => size.bytes), usual.inline_sizes),
    schemes: given_or(@pointers, usual.schemes),
    record_rules: given_or(@records, usual.record_rules),
  }
}

fn given_or<T: Key + Copy>(given: [T], usual: [T]) -> List<T> {
  Set.of(if given.is_empty() { usual } else { given }).keys()
}
