// One day of results, as counts. Each line of a description is a group of like files or folders,
// and the lines that are indented under a group of folders say what's in each of them:
//
//   24 folders name 7
//     5000 files name 28 size 180
//     2 files name 12 size 40MiB
import ./units { counted }

// A folder's entry has one byte for the length of its name.
pub type NameSize = Int where 1 <= it <= 255

// This many of the smallest records would fill the largest device.
const max_items = 1 << 50

pub type Content = files(size: Size) | folders(shape: Size)
pub data Group { count: Size, name_size: NameSize, content: Content }

// What one kind of folder holds, and how many such folders a day has.
pub data Shape { copies: Size, groups: List<Group> = [] }

pub type Workload {
  pub readonly shapes: List<Shape>,  // The first is the day's own folder.
  pub readonly files: Size,
  pub readonly folders: Size,
  pub readonly bytes: Size,
}
  // The totals count every copy of every shape.
  claim @folders == @shapes.sum(shape => shape.copies)
  claim @files == @shapes.sum(shape => shape.copies * shape.groups.sum(group => group.files()))
  claim @bytes == @shapes.sum(shape => shape.copies * shape.groups.sum(group => group.bytes()))

  // The forecast multiplies by `copies`, while the builder walks down from the day's folder. They
  // agree, since a shape has a copy for each folder of that shape in the shapes before it.
  claim @shapes.size > 0 and @shapes[0].copies == 1
  claim every at in 1..@shapes.size { @shapes[at].copies == folders_of_shape(@shapes, at) }
  claim every at, shape in @shapes {
    every group in shape.groups {
      if group.content is :folders(inner) { at < inner < @shapes.size }
    }
  }

  // Every group stands for something that's really there.
  claim every shape in @shapes {
    every group in shape.groups { shape.copies > 0 and group.count > 0 }
  }

pub spec fn Group.files(self) -> Int {
  if @content is :files(_) { @count } else { 0 }
}

pub spec fn Group.bytes(self) -> Int {
  if @content is :files(size) { @count * size } else { 0 }
}

spec fn folders_of_shape(shapes: [Shape], at: Int) -> Int {
  shapes.sum(shape => shape.copies * shape.folders_of(at))
}

spec fn Shape.folders_of(self, at: Int) -> Int { @groups.sum(group => group.folders_of(at)) }

spec fn Group.folders_of(self, at: Int) -> Int {
  if @content is :folders(inner) and inner == at { @count } else { 0 }
}

pub table Problem | message: LogLine {
  bad_form        | "expected `COUNT files name LENGTH size SIZE` or `COUNT folders name LENGTH`"
  bad_count       | "a count is a whole number, such as 5000 or 5_000"
  bad_name        | "a name is from 1 to 255 bytes long"
  bad_size        | "a size is a whole number of bytes up to 64PiB, such as 180, 4KiB or 2MB"
  bad_indent      | "a line must be level with an earlier one, or indented under a line of folders"
  too_large       | "one day is more than the largest device, of 64PiB, could hold"
}

pub type Invalid = line(number: Int, problem: Problem) | empty

Invalid is Shown {
  fn text(self) -> LogLine {
    match self {
      :line(number, problem) => "line {number}: {problem.message}"
      :empty => "the workload has no files or folders"
    }
  }
}

// A line of the description, whose file size is none if it's a group of folders.
data Line { count: Size, name_size: NameSize, file_size: Size? }

// The lines that have this indent belong to this shape.
data Level { indent: Text, shape: Size }

pub fn parse(text: Str) -> Workload fails Invalid {
  var workload = Workload { shapes: [Shape { copies: 1 }], files: 0, folders: 1, bytes: 0 }
  var levels = List<Level>()
  var new_shape: Size? = 0

  // `lines` doesn't end a line at a CR alone, so a comment would run on past it.
  plain_text = text.trim_prefix("\u{feff}").replace("\r\n", "\n").replace("\r", "\n")
  for index, whole_line in plain_text.lines() {
    (line, _) = whole_line.cut('#')
    if line.is_blank() { continue }
    indent = line[..line.size - line.trim_start().size]
    {
      parent = find_parent(edit levels, indent, new_shape)
      new_shape = workload.add(parent, parse_line(line))
    } catch problem {
      fail Invalid.line(index + 1, problem)
    }
  }

  if workload.shapes[0].groups.is_empty() { fail Invalid.empty }
  workload
}

fn parse_line(line: Str) -> Line {
  match line.words().list() {
    [count, "file" | "files", "name", name, "size", size] => Line {
      count: parse_count(count),
      name_size: parse_name_size(name),
      file_size: units.parse_size(size) else fail Problem.bad_size,
    }
    [count, "folder" | "folders", "name", name] => Line {
      count: parse_count(count),
      name_size: parse_name_size(name),
      file_size: none,
    }
    else => fail Problem.bad_form
  }
}

fn parse_count(word: Str) -> Size { units.parse_count(word) else fail Problem.bad_count }

fn parse_name_size(word: Str) -> NameSize {
  number = units.parse_count(word) else fail Problem.bad_name
  NameSize.of(number) else fail Problem.bad_name
}

// Returns the shape that a line belongs to. `new_shape` is the one that the line before it began.
fn find_parent(edit levels: List<Level>, indent: Str, new_shape: Size?) -> Size {
  is_deeper = levels.last() is not some(last)
    or (indent.size > last.indent.size and indent.starts_with(last.indent))
  if is_deeper {
    shape = new_shape else fail Problem.bad_indent
    levels.push(Level { indent, shape })
    return shape
  }

  depth = levels.find_last_where(level => level.indent == indent) else fail Problem.bad_indent
  levels.truncate(depth + 1)
  levels[depth].shape
}

// Returns the new shape if the line is a group of folders.
fn Workload.add(edit self, parent: Size, line: Line) -> Size? {
  total = @shapes[parent].copies.checked_mul(line.count) else fail Problem.too_large
  if total > max_items - @files - @folders { fail Problem.too_large }

  spec before = @shapes
  prove every shape in before { shape.folders_of(before.size) == 0 }
  prove folders_of_shape(before, before.size) == 0

  content: Content = if line.file_size is some(size) {
    @bytes = Size.of(i128(total) * size + @bytes) else fail Problem.too_large
    @files += total
    :files(size)
  } else {
    @folders += total
    @shapes.push(Shape { copies: total })
    :folders(@shapes.size - 1)
  }

  // A histogram may have empty bins. They mustn't count as, say, a file that's too large.
  if total > 0 {
    @shapes[parent].groups.push(Group { count: line.count, name_size: line.name_size, content })
  }

  // The new group is the only one that names the new shape.
  prove every at in 1..@shapes.size {
    folders_of_shape(@shapes, at)
      == folders_of_shape(before, at) + if at == before.size { total } else { 0 }
  } by {
    prove @shapes[parent].folders_of(at)
      == before[parent].folders_of(at)
        + if at == before.size and total > 0 { line.count } else { 0 }
  }

  if content is :folders(shape) { shape } else { none }
}

pub fn Workload.summary(self) -> Text {
  [counted(@files, "file"), counted(@folders, "folder"), counted(@bytes, "byte")].join(", ")
}
