import ./geometry { RecordCount, Scheme }
import ./samples { small_layout }

// A record is 64 bytes, and holds 32 of them inline.
fn formatted(scheme: Scheme, blocks: Size, records: RecordCount = 8) -> Volume {
  layout = small_layout(scheme, 32)
  format(Geometry.of(layout, blocks * 512, records) else panic("the device is large enough"))
}

// Returns a volume with one day of one file. The root is record 0, the day 1 and the file 2.
fn with_file(scheme: Scheme, file_blocks: Size) -> Volume {
  var volume = formatted(scheme, file_blocks + 100)
  volume.add_day(workload.parse("1 file name 3 size {file_blocks * 512}"))
  volume
}

fn Volume.body_of(self, record: Size) -> [u8] {
  @disk.bytes(@superblock.record_address(record) + header_size, 32)
}

fn words(bytes: [u8]) -> List<Int> { bytes.load_le32s(word => Int(word)) }

test "a small folder is inline, and the bitmaps mark what's used" {
  volume = with_file(:extents, 3)
  expect volume.body_of(1)[..13] == [3, 2, 0, 0, 0, 0, 0, 0, 0, 'n', 'n', 'n', 0]
  expect volume.disk.block(1)[..2] == [0b111_1111, 0]
  expect volume.disk.block(2)[..2] == [0b111, 0]
}

test "a folder moves to a block when it outgrows its record" {
  var volume = formatted(:indirect, 10)
  for _ in 0..2 { volume.add_day(workload.parse("1 file name 3 size 0")) }
  expect words(volume.body_of(0)) == [4, 0, 0, 0, 0, 0, 0, 0]
  expect volume.disk.block(4)[..2] == [10, 1] and volume.disk.block(4)[19..21] == [10, 3]
}

test "indirect pointers go on in a block of their own" {
  volume = with_file(:indirect, 7)
  expect words(volume.body_of(2)) == [4, 5, 6, 7, 8, 11, 0, 0]
  expect words(volume.disk.block(11))[..3] == [9, 10, 0]
}

test "a third extent moves them all into a block" {
  volume = with_file(:extents, 2 * 32_768 + 5)
  first = volume.superblock.heap_at
  leaf = first + 2 * 32_768 + 5
  expect words(volume.body_of(2)) == [leaf, 0, 0, 0, 0, 0, 0, 0]
  expect words(volume.disk.block(leaf))[..10]
    == [first, 0, 32_768, first + 32_768, 0, 32_768, first + 65_536, 0, 5, 0]
}

test "a chain links each block to the next" {
  volume = with_file(:chain, 3)
  expect words(volume.body_of(2))[0] == 5
  expect words(volume.disk.block(3))[4..9] == [0, 6, 7, end_of_chain, 0]
}

test "a full volume says what it lacks" {
  two_blocks = workload.parse("1 file name 3 size 1024")
  expect formatted(:extents, 6, records: 3).add_day(two_blocks) succeeds
  expect formatted(:extents, 5, records: 3).add_day(two_blocks) fails :blocks
  expect formatted(:extents, 6, records: 2).add_day(two_blocks) fails :records
}
