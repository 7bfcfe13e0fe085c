// The index file: a set of *columns*, each a list of numbers that can be read one at a time. A
// column's numbers all take as many bytes as its largest needs. All are little-endian.
//
//     8 bytes     the format's magic, from the module `formats`
//     most        the columns, starting with the story's text
//     15 each     for each column, where it starts (7), its count of numbers (7), their width (1)
//     the rest    the checksums that the module `pages` adds
must only panic explicitly

import io
import ./damage { Damaged }
import ./fast_append
import ./formats { magic_size }
import ./line_kinds { Dialect }
import ./pages { Pages, Window, page_size }

// A column whose comment begins "its" has a number for each of the things that its group is about.
pub type Column =
  | text                 // the story's file, as it was written
  // Scenes
  | scene_offsets        // where in the text its heading is
  | scene_numbers        // its heading's line number, rising
  | body_sizes           // its heading and prose, in lines
  | bytes_to_choices     // from its heading to its first choice, or 0 if that isn't saved
  | numbers_to_choices   // the same in lines of the file
  | passage_counts       // 1 more than its lines of prose that follow a reveal
  | choice_starts        // its first choice, and then the number of choices
  | heading_records      // 1 more than the record at its heading, or 0 if it's unreachable
  | first_records        // the first record that belongs to one of its lines
  | record_counts        // how many do
  | dominator_scenes     // the scene of the line that dominates its heading
  | dominator_positions  // that line's position
  | scene_name_starts
  | scene_name_sizes
  | scene_names
  | scene_slots  // a hash table of 1 more than each scene, as the module `names` lays it out
  // Choices
  | choice_targets
  // Waypoints, in the order of the text
  | waypoint_scenes
  | waypoint_positions
  | waypoint_offsets
  | waypoint_numbers
  // Facts
  | fact_name_starts
  | fact_name_sizes
  | fact_names
  | fact_slots
  | reveal_starts  // its first reveal, and then the number of reveals
  // Reveals, by fact and then in the order of the text
  | reveal_scenes
  | reveal_positions
  // Records
  | record_bases      // the earlier record that its delta is added to, and 0 for record 0
  | record_positions  // its line's position
  | record_snapshots  // 1 more than the number of its snapshot, or 0 if it has none
  | delta_starts
  | delta_sizes
  | deltas
  | snapshots

// A list of byte strings.
pub table Strings | starts: Column     | sizes: Column     | bytes: Column {
  scene_names     | :scene_name_starts | :scene_name_sizes | :scene_names
  fact_names      | :fact_name_starts  | :fact_name_sizes  | :fact_names
  deltas          | :delta_starts      | :delta_sizes      | :deltas
}

// Seven bytes hold any size or position.
const max_width = 7
const entry_size = 2 * max_width + 1
const directory_size = Column.all.size * entry_size

type Width = Int where 1 <= it <= max_width

data Entry { start: Size = 0, count: Size = 0, width: Width = 1 }

// What an index's columns hold. The claims on writing an index and on reading one meet here.
pub spec data Contents { columns: List<List<Int>> }

pub spec fn Contents.all(self, column: Column) -> [Int] { @columns.get(Int(column)) else [] }

pub spec fn Contents.at(self, column: Column, position: Int) -> Int {
  @all(column).get(position) else -1
}

pub spec fn Contents.bytes(self, column: Column, start: Int, size: Int) -> [u8] {
  if not 0 <= start <= start + size <= @all(column).size { return [] }
  @all(column)[start..start + size].map(number => u8.wrap(number))
}

pub spec fn Contents.with_column(self, column: Column, numbers: [Int]) -> Contents {
  opaque

  claim every other: Column {
    result.all(other) == if other == column { numbers } else { @all(other) }
  }

  Contents { columns: Column.all.map(other => if other == column { numbers } else { @all(other) }) }
}

pub spec fn Contents.differs_only_in(self, column: Column, earlier: Contents) -> Bool {
  every other: Column { other == column or @all(other) == earlier.all(other) }
}

pub spec fn numbers_of(bytes: [u8]) -> [Int] { bytes.map(byte => Int(byte)) }

// Columns can be added in any order. One that isn't added is empty. Each call passes any bytes that
// are ready for the file to `out`.
pub type Writer {
  pages: pages.Writer = pages.Writer.new(),
  entries: [Entry; Column.all.size] = [Entry {}; Column.all.size],
  pub readonly added: ProofOnly<Contents> = proof_only(Contents { columns: [] }),
}

pub fn Writer.new<E>(out: fn([u8]) fails E) -> Writer {
  claim if succeeds {
    every column: Column { result.added.all(column) == [] }
  }

  var writer = Writer {}
  writer.pages.add(formats.current.magic, out)
  writer
}

// Adding this many bytes at a time is quickest.
pub fn Writer.room(self) -> Size { @pages.room() }

// Adds a column of bytes, or more of the one that was added last.
pub fn Writer.add_bytes<E>(edit self, column: Column, bytes: [u8], out: fn([u8]) fails E) {
  claim @added == (old @added).with_column(column, (old @added).all(column) + numbers_of(bytes))

  @added = proof_only(@added.with_column(column, @added.all(column) + numbers_of(bytes)))
  edit entry = @entries[Int(column)]
  if entry.count == 0 { entry.start = @pages.size }
  @pages.add(bytes, out)
  entry.count = Size.of(@pages.size - entry.start) else panic("the file only grows")
}

const numbers_at_once = 1024

pub inline fn Writer.add_numbers<E>(
  edit self,
  column: Column,
  count: Size,
  number_at: fn(Size) -> Int,
  out: fn([u8]) fails E,
) {
  claim if succeeds {
    @added.differs_only_in(column, old @added) and @added.all(column).size == count
  }

  claim if succeeds {
    every n in 0..count { @added.at(column, n) == number_at(n) }
  }

  var all_bits = u64(0)
  spec var numbers: [Int] = []
  for position in 0..count {
    invariant numbers.size == position and every n in 0..position { numbers[n] == number_at(n) }

    number = number_at(position)
    all_bits |= u64.wrap(number)
    spec numbers = numbers + [number]
  }

  @added = proof_only(@added.with_column(column, numbers))
  width = Width.of(max(all_bits.bit_width().ceil_div(8), 1)) else panic("a number fits in 7 bytes")
  @entries[Int(column)] = Entry { start: @pages.size, count, width }

  var packed = [u8(0); 8 * numbers_at_once]
  for first in 0..count by numbers_at_once {
    size = min(numbers_at_once, count - first)
    for n in 0..size { packed.store_le64(n * width, u64.wrap(number_at(first + n))) }
    @pages.add(packed[..size * width], out)
  }
}

pub fn Writer.finish<E>(take self, out: fn([u8]) fails E) {
  for entry in @entries {
    @pages.add(u64(entry.start).le_bytes()[..max_width], out)
    @pages.add(u64(entry.count).le_bytes()[..max_width], out)
    @pages.add([u8(entry.width)], out)
  }

  @pages.finish(out)
}

// Every read fails with `Damaged` if it's outside its column, since one column's numbers are the
// positions in another.
pub type Reader {
  pages: Pages,
  views: [View; Column.all.size],
  pub readonly dialect: Dialect,
  reads: ProofOnly<Reads>,
}

// All that a reader has given out.
spec data Reads { all: List<Read> }

spec data Read { column: Column, start: Int, numbers: List<Int> }

spec fn Reads.with_read(self, column: Column, start: Int, numbers: [Int]) -> Reads {
  Reads { all: @all + [Read { column, start, numbers }] }
}

// Says whether every read so far has agreed with some contents. That the file's bytes give back
// what the writer was given is only tested, so claims about an index's answers suppose this.
pub spec fn Reader.agrees_with(self, contents: Contents) -> Bool {
  opaque

  (every column: Column { @count(column) == contents.all(column).size })
    and every one in @reads.all { contents.has(one.column, one.start, one.numbers) }
}

pub spec fn Contents.has(self, column: Column, start: Int, numbers: [Int]) -> Bool {
  0 <= start <= @all(column).size - numbers.size
    and @all(column)[start..start + numbers.size] == numbers
}

pub proof fn agreeing_on_counts(reader: Reader) {
  claim every contents: Contents {
    if reader.agrees_with(contents) {
      every column: Column { reader.count(column) == contents.all(column).size }
    }
  }
}

// A column, and the part of it that was read last.
type View { entry: Entry, window: Window = Window.new(), bytes_loaded: Size = 0 }

// The file has to be an index in any format but the first.
pub fn Reader.open(take file: io.File) -> Reader { Reader.of(Pages.open(file)) }

pub fn Reader.of(take pages: Pages) -> Reader {
  var window = Window.new()

  // The version decides which lines count, so it's only taken from a page that has been checked.
  pages.load(edit window, 0, magic_size)
  dialect = (formats.of_bytes(window.bytes) else formats.current).dialect

  directory_start = Size.of(pages.size - directory_size) else fail Damaged {}
  pages.load(edit window, directory_start, pages.size)
  directory = window.bytes.last_items(directory_size)
  if directory.size != directory_size { panic("a window has what was loaded") }

  var views = [View { entry: Entry {} }; Column.all.size]
  for column in 0..views.size {
    at = column * entry_size
    entry = Entry {
      start: to_size(directory.load_le64(at), max_width),
      count: to_size(directory.load_le64(at + max_width), max_width),
      width: Width.of(directory[at + 2 * max_width]) else fail Damaged {},
    }

    if entry.start + entry.count * entry.width > directory_start { fail Damaged {} }
    views[column].entry = entry
  }

  Reader { pages, views, dialect, reads: proof_only(Reads { all: [] }) }
}

inline fn to_size(word: u64, width: Width) -> Size {
  Size(word & (u64(0xff_ffff_ffff_ffff) >> (8 * (max_width - width))))
}

pub inline fn Reader.count(self, column: Column) -> Size { @views[Int(column)].entry.count }

// The directory comes after every column, so there are always eight bytes to read.
pub inline fn Reader.number(edit self, column: Column, position: Int) -> Size {
  claim every other: Column { @count(other) == (old self).count(other) }
  claim every contents: Contents {
    if succeeds and @agrees_with(contents) {
      (old self).agrees_with(contents) and result == contents.at(column, position)
    }
  }

  edit view = @views[Int(column)]
  if not 0 <= position < view.entry.count { fail Damaged {} }

  at = view.entry.start + position * view.entry.width
  word = view.window.bytes.le64(at - view.window.start) else {
    view.load(edit @pages, at, at + 8)
    view.window.bytes.le64(at - view.window.start) else panic("a window has what was loaded")
  }

  number = to_size(word, view.entry.width)
  @reads = proof_only(@reads.with_read(column, position, [number]))
  number
}

// Returns all of a column whose numbers count scenes, choices or reveals.
pub fn Reader.all_numbers(edit self, column: Column) -> List<u32> {
  var numbers = List.filled(@count(column), u32(0))
  width = @views[Int(column)].entry.width
  if width > 4 { fail Damaged {} }

  for first in 0..numbers.size by numbers_at_once {
    edit view = @views[Int(column)]
    edit part = numbers[first..].first_items(numbers_at_once)
    at = view.reach(edit @pages, view.entry.start + first * width, part.size * width + 4)
    packed = view.window.bytes[at..]
    for n in 0..part.size {
      part[n] = u32.wrap(to_size(u64(packed.load_le32(n * width)), width))
    }
  }

  numbers
}

// Passes `use` a column's bytes from `start`: `size` of them, and any more that are in memory.
pub inline fn Reader.with_bytes_from<T: Owned, E>(
  edit self,
  column: Column,
  start: Size,
  size: Size,
  use: fn([u8]) -> T fails E,
) -> T {
  edit view = @views[Int(column)]
  if start + size > view.entry.count { fail Damaged {} }

  at = view.reach(edit @pages, view.entry.start + start, size)
  use(view.window.bytes[at..].first_items(view.entry.count - start))
}

pub inline fn Reader.with_bytes<T: Owned, E>(
  edit self,
  column: Column,
  start: Size,
  size: Size,
  use: fn([u8]) -> T fails E,
) -> T {
  edit view = @views[Int(column)]
  if start + size > view.entry.count { fail Damaged {} }

  at = view.reach(edit @pages, view.entry.start + start, size)
  bytes = @views[Int(column)].window.bytes[at..at + size]
  @reads = proof_only(@reads.with_read(column, start, numbers_of(bytes)))
  use(bytes)
}

pub inline fn Reader.with_string<T: Owned, E>(
  edit self,
  strings: Strings,
  position: Int,
  use: fn([u8]) -> T fails E,
) -> T {
  start = @number(strings.starts, position)
  size = @number(strings.sizes, position)
  @with_bytes(strings.bytes, start, size, use)
}

// Adds bytes to `out`, and is quickest if there are at most `usual_size` of them.
pub inline fn Reader.copy_bytes(
  edit self,
  column: Column,
  start: Size,
  size: Size,
  usual_size: Size,
  edit out: List<u8>,
) {
  @with_bytes_from(
    column,
    start,
    size,
    bytes => fast_append.add_first(edit out, bytes, size, usual_size),
  )
}

pub inline fn Reader.copy_name(edit self, names: Strings, position: Int, edit out: List<u8>) {
  start = @number(names.starts, position)
  size = @number(names.sizes, position)
  @copy_bytes(names.bytes, start, size, 32, edit out)
}

// Reads and checks the whole of a list's columns, so that no later read of them can find damage.
pub fn Reader.load_all(edit self, strings: Strings) {
  for column in [strings.starts, strings.sizes, strings.bytes] {
    edit view = @views[Int(column)]
    view.load(
      edit @pages,
      view.entry.start,
      view.entry.start + view.entry.count * view.entry.width + 8,
    )
  }
}

// Finds the first position from `start` up to `end` for which `is_before` is false, by a binary
// search, or else returns `end`.
pub inline fn Reader.partition_point<E>(
  edit self,
  start: Size,
  end: Size,
  is_before: fn(edit Reader, Size) -> Bool fails E,
) -> Size {
  var low: Size = start, high: Size = end
  while low < high {
    middle = low + (high - low) / 2
    if is_before(edit self, middle) { low = middle + 1 } else { high = middle }
  }

  low
}

// Makes sure that the window has `size` of the file's bytes from `start`, and returns where.
inline fn View.reach(edit self, edit pages: Pages, start: Int, size: Size) -> Size {
  if not @window.start <= start <= @window.start + @window.bytes.size - size {
    @load(edit pages, start, start + size)
  }

  start - @window.start
}

const max_gap = 16 * page_size
const max_read_ahead = 64 * page_size

// Reads more than it's asked to if that's likely to save reads: further ahead each time while a
// column is read in order, and all of it once jumping around has cost more than that would.
fn View.load(edit self, edit pages: Pages, start: Int, end: Int) {
  claim if succeeds {
    @window.start <= start and end <= @window.start + @window.bytes.size
  }

  column_size = @entry.count * @entry.width
  column_end = @entry.start + column_size + 8
  var from = start, to = end
  if @bytes_loaded > 2 * column_size {
    (from, to) = (min(start, @entry.start), max(end, column_end))
  } else if @bytes_loaded > 0
      and @window.start <= start <= @window.start + @window.bytes.size + max_gap {
    to = max(end, min(start + min(2 * @window.bytes.size, max_read_ahead), column_end))
  }

  pages.load(edit @window, Size.of(from) else fail Damaged {}, Size.of(to) else fail Damaged {})

  // This is only compared with twice the column's size, so it can stop at the largest Size.
  @bytes_loaded = min(@bytes_loaded + @window.bytes.size, 1 << 56)
}
