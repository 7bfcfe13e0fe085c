// The file of an index in the first format: a set of *columns*, each a list of numbers that can be
// read one at a time. A column's numbers all take as many bytes as its largest needs. All are
// little-endian.
//
//     8 bytes     the first format's magic, from the module `formats`
//     7 bytes     the size of all this, which the module `pages` then divides into pages
//     15 each     for each column, where it starts (7), how many numbers it has (7), their width (1)
//     the rest    the columns
must only panic explicitly

import io
import ../damage { Damaged }
import ../formats { NotAnIndex, magic_size }
import ./pages { Pages }

pub type Column =
  | line_numbers  // each line's number in the story's file, rising
  | line_text_starts
  | line_texts
  | scene_starts  // each scene's first line, rising
  | scene_name_starts
  | scene_names
  | scenes_by_name  // the scenes, sorted by the bytes of their names
  | fact_name_starts
  | fact_names
  | facts_by_name
  | passage_starts      // each passage's first line, rising
  | passage_records     // 1 more than each passage's record, or 0 if it's unreachable
  | passage_dominators  // the line that dominates each one's first, or 0 if it has none
  | record_bases        // the earlier record that each one's delta is added to, and 0 for record 0
  | delta_starts
  | deltas
  | snapshot_starts
  | snapshots  // each record's, which for most is empty
  | exit_starts
  | exits  // for each passage, the passages that can come next
  | revealer_starts
  | revealers  // for each fact, the passages that reveal it

// A list of byte strings. String i is the bytes from `starts[i]` up to `starts[i + 1]`.
pub table Strings | starts: Column     | bytes: Column {
  line_texts      | :line_text_starts  | :line_texts
  scene_names     | :scene_name_starts | :scene_names
  fact_names      | :fact_name_starts  | :fact_names
  deltas          | :delta_starts      | :deltas
  snapshots       | :snapshot_starts   | :snapshots
}

// Seven bytes hold any size or position.
pub const max_width = 7
pub const entry_size = 2 * max_width + 1
pub const entries_start = magic_size + max_width

pub type Width = Int where 1 <= it <= max_width

pub data Entry { start: Size = 0, count: Size = 0, width: Width = 1 }

fn to_number(bytes: [u8]) -> Size {
  Size.of(bytes.load_le64_padded()) else panic("a number has at most 7 bytes")
}

// Every read fails with `Damaged` if it's outside its column, since one column's numbers are the
// positions in another.
pub type Reader { pages: Pages, entries: [Entry; Column.all.size] }
  claim every entry in @entries { entry.start + entry.count * entry.width <= @pages.size }

pub fn Reader.open(take file: io.File) -> Reader {
  if formats.of_file(file) is not :first { fail NotAnIndex {} }

  var pages = Pages.open(file), entries = [Entry {}; Column.all.size]
  if to_number(pages.read(magic_size, max_width)) != pages.size { fail Damaged {} }

  for column in 0..entries.size {
    bytes = pages.read(entries_start + column * entry_size, entry_size)
    entry = Entry {
      start: to_number(bytes[..max_width]),
      count: to_number(bytes[max_width..2 * max_width]),
      width: Width.of(bytes[2 * max_width]) else fail Damaged {},
    }

    if entry.start + entry.count * entry.width > pages.size { fail Damaged {} }
    entries[column] = entry
  }

  Reader { pages, entries }
}

pub fn Reader.count(self, column: Column) -> Size { @entries[Int(column)].count }

pub fn Reader.number(edit self, column: Column, position: Size) -> Size {
  to_number(@bytes(column, position, position + 1))
}

pub fn Reader.numbers(edit self, column: Column, start: Size, end: Size) -> List<Int> {
  bytes = @bytes(column, start, end)
  bytes.chunks(@entries[Int(column)].width).map(chunk => Int(to_number(chunk)))
}

pub fn Reader.all_numbers(edit self, column: Column) -> List<Int> {
  @numbers(column, 0, @count(column))
}

pub fn Reader.string(edit self, strings: Strings, position: Size) -> List<u8> {
  (start, end) = @bounds(strings, position)
  @bytes(strings.bytes, start, end)
}

// Returns where a string starts and ends in its column of bytes.
pub fn Reader.bounds(edit self, strings: Strings, position: Size) -> (Size, Size) {
  next = Size.of(position + 1) else fail Damaged {}
  (@number(strings.starts, position), @number(strings.starts, next))
}

// Counts the numbers before the first for which `is_before` is false, by a binary search.
pub fn Reader.partition_point<E>(
  edit self,
  column: Column,
  is_before: fn(edit Reader, Size) -> Bool fails E,
) -> Size {
  var low: Size = 0, high = @count(column)
  while low < high {
    middle = low + (high - low) / 2
    number = @number(column, middle)
    if is_before(edit self, number) { low = middle + 1 } else { high = middle }
  }

  low
}

// Returns the bytes of a column's numbers from `start` up to `end`.
fn Reader.bytes(edit self, column: Column, start: Int, end: Int) -> List<u8> {
  entry = @entries[Int(column)]
  if not 0 <= start <= end <= entry.count { fail Damaged {} }

  at = Size.of(entry.start + start * entry.width) else panic("`open` checked the column")
  size = Size.of((end - start) * entry.width) else panic("`open` checked the column")
  @pages.read(at, size)
}
