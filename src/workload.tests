import ./samples { FolderCount, Step, text_of }

const nested = """
  # A comment, and then a blank line.

  24 folders name 7
    5_000 files name 28 size 180  # for each hour
    3 folders name 4
      1 file name 9 size 2KiB
    1 folder name 3
  2 files name 12 size 1MB
  """

test "counts multiply down the folders" {
  workload = parse(nested)
  expect workload.files == 24 * 5000 + 24 * 3 + 2
  expect workload.folders == 1 + 24 + 24 * 3 + 24
  expect workload.bytes == 24 * 5000 * 180 + 24 * 3 * 2048 + 2_000_000
  expect workload.shapes.map(shape => shape.copies) == [1, 24, 72, 24]
  expect workload.shapes[0].groups == [
    Group { count: 24, name_size: 7, content: :folders(1) },
    Group { count: 2, name_size: 12, content: :files(1_000_000) },
  ]
}

test "a group of none is left out, with all that's under it" {
  workload = parse("0 folders name 1\n  9 files name 1 size 1PiB\n1 file name 1 size 5")
  expect (workload.files, workload.folders, workload.bytes) == (1, 1, 5)
  expect workload.shapes.map(shape => shape.groups.size) == [1, 0]
}

test "a file from Windows is read, and so are tabs" {
  expect parse("\u{feff}2 folders name 1\r\n\t3 files name 1 size 0\r\n").files == 6
}

test "a line of spaces is skipped, however far it's indented" {
  expect parse("2 folders name 1\n \n  3 files name 1 size 0\n    \n1 file name 1 size 0").files
    == 7
}

test "a comment ends with its line, even if that ends in a carriage return alone" {
  expect parse("40 folders name 12  # instruments\r  360 files name 28 size 180\r").files == 14_400
}

test "a mistake is reported with its line" {
  expect parse("") fails :empty
  expect parse("0 files name 1 size 1") fails :empty
  expect parse("\n3 files size 1") fails :line(2, :bad_form)
  expect parse("5.000 files name 1 size 1") fails :line(1, :bad_count)
  expect parse("1 file name 0 size 1") fails :line(1, :bad_name)
  expect parse("1 folder name 256") fails :line(1, :bad_name)
  expect parse("1 folder name logs") fails :line(1, :bad_name)
  expect parse("1 file name 1 size 4K") fails :line(1, :bad_size)
}

test "an indent that could mean two things is refused" {
  expect parse("1 file name 1 size 1\n  1 folder name 1") fails :line(2, :bad_indent)
  expect parse("1 folder name 1\n  1 folder name 1\n 1 folder name 1") fails :line(3, :bad_indent)
  expect parse("1 folder name 1\n\t1 folder name 1\n  1 folder name 1") fails :line(3, :bad_indent)
}

test "a day that no device could hold is refused before it overflows" {
  expect parse("1 file name 1 size 64PiB") succeeds
  expect parse("1 file name 1 size 64PiB\n1 file name 1 size 1") fails :line(2, :too_large)
  expect parse("{(1 << 50) - 1} folders name 1") succeeds
  expect parse("{1 << 50} folders name 1") fails :line(1, :too_large)
  expect parse("{1 << 40} folders name 1\n {1 << 40} folders name 1") fails :line(2, :too_large)
}

test "the summary counts in the singular and the plural" {
  expect parse("1 file name 1 size 2kB").summary() == "1 file, 1 folder, 2,000 bytes"
}

type Steps = List<Step> where it.size <= 16

// Lists each group by the lengths of the names on its path, with how many a day has in all.
fn Workload.listing(self, shape: Size = 0, folder: Str = "") -> List<(Text, Int)> {
  var listing = List<(Text, Int)>()
  for group in @shapes[shape].groups {
    path = "{folder}/{group.name_size}"
    total = @shapes[shape].copies * group.count
    match group.content {
      :files(size) => listing.push(("{path} of {size}", total))
      :folders(inner) => {
        listing.push((path, total))
        listing.append(@listing(inner, path))
      }
    }
  }

  listing
}

// Works out the same listing from the steps alone, without their text.
fn expected_listing(steps: Steps) -> List<(Text, Int)> {
  var expected = List<(Text, Int)>(), open = List<(NameSize, FolderCount)>()
  for step in steps {
    var folder = "", copies = 1
    for (name, count) in open {
      folder.add("/{name}")
      copies *= count
    }

    match step {
      :small_files(count, name, size) =>
        expected.push(("{folder}/{name} of {size}", copies * count))
      :files(count, name, size) => expected.push(("{folder}/{name} of {size}", copies * count))
      :open(count, name) => {
        expected.push(("{folder}/{name}", copies * count))
        open.push((name, count))
      }
      :close => _ = open.pop()
    }
  }

  expected.retain(((_, total)) => total > 0)
  expected
}

test "each line is read into the folder that it's indented under" (steps: Steps) {
  text = text_of(steps, line_end: each("", "  # a comment") + each("\n", "\r\n", "\r"))
  expected = expected_listing(steps)
  if expected.is_empty() {
    expect parse(text) fails :empty
  } else {
    expect parse(text).listing() == expected
  }

  // A mistake after them is reported on the right line.
  lines = steps.count(step => step is not :close)
  _ = parse("{text}oops") catch e {
    expect e == :line(lines + 1, :bad_form)
    return
  }

  expect false
}
