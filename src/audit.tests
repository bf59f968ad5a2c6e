import ./cost
import ./forecast { Forecast }
import ./geometry { Geometry, Scheme }
import ./samples { small_layout }
import ./volume
import ./workload

// The root is record 0, the day 1, and the files 2 and 3. Under extents and indirect pointers, the
// bitmaps are blocks 1 and 2, the records are in 3, and the files have 4 to 5 and 6 to 7.
const two_files = "2 files name 3 size 1000"

fn geometry_of(scheme: Scheme) -> Geometry {
  Geometry.of(small_layout(scheme, 32), 20 * 512 + 9, 5) else panic("the device is large enough")
}

fn filled(scheme: Scheme) -> Disk {
  var built = volume.format(geometry_of(scheme))
  built.add_day(workload.parse(two_files))
  built.disk
}

fn damaged(address: Size, byte: u8, scheme: Scheme = :extents) -> Disk {
  var disk = filled(scheme)
  disk.bytes_to_write(address, 1)[0] = byte
  disk
}

fn record_at(number: Size) -> Size { 3 * 512 + number * 64 }

test "a volume measures as it was forecast" {
  geometry = geometry_of(each(Scheme.all))
  usage = Forecast.of(geometry, cost.of_day(geometry.layout, workload.parse(two_files))).usage
  expect (usage.days, usage.records, usage.blocks) == (1, 4, 4)
  expect measure(filled(geometry.layout.scheme)) == Audit { usage, files: 2 }
}

test "a leaked or unmarked block or record is found" {
  expect measure(damaged(512 + 1, 1)) fails :block_bitmap
  expect measure(damaged(512, 0b0111_1111)) fails :block_bitmap
  expect measure(damaged(1024, 0b1_1111)) fails :record_bitmap
  expect measure(damaged(1024, 0b0111)) fails :record_bitmap
}

test "a block that's shared or outside the heap is found" {
  block = each(u8(3), 4, 20)
  scheme = each(Scheme.extents, :indirect)
  expect measure(damaged(record_at(3) + header_size, block, scheme)) fails :bad_block
}

test "a chain that loops is found" {
  expect measure(damaged(3 * 512 + 6 * pointer_size, 5, :chain)) fails :bad_block
}

test "a damaged record or entry is found" {
  expect measure(damaged(0, 0)) fails :superblock
  expect measure(damaged(record_at(2), 0)) fails :bad_record
  expect measure(damaged(record_at(1) + header_size + 1, each(u8(0), 3, 5))) fails :bad_record
  expect measure(damaged(record_at(1) + header_size, 200)) fails :bad_entry
  expect measure(damaged(record_at(2) + 9, each(u8(1), 4))) fails :bad_length
}

test "an inline record whose size isn't what it holds is found" {
  expect measure(damaged(record_at(2) + 1, 1)) fails :bad_length
  expect measure(damaged(record_at(1) + 8, each(u8(23), 25))) fails :bad_length
}

test "a number that's too large for any record or block is found" {
  expect measure(damaged(record_at(1) + header_size + 8, 255)) fails :bad_record
  expect measure(damaged(record_at(2) + header_size + 7, 255)) fails :bad_block
}
