// Writes an index in the first format, as src/v1/columns.stet and src/v1/pages.stet lay it out.
must only panic explicitly

import ../formats { Format }
import ../v1/columns { Column, Entry, Strings, Width, entries_start, entry_size, max_width }
import ../v1/pages { checksum, room_per_page }

pub const header_size = entries_start + Column.all.size * entry_size

// Columns can be added in any order. One that isn't added is empty.
pub type Writer {
  contents: List<u8> = [0; header_size],
  entries: [Entry; Column.all.size] = [Entry {}; Column.all.size],
}

pub fn Writer.new() -> Writer { Writer {} }

pub fn Writer.add_numbers(edit self, column: Column, numbers: [Int]) {
  largest = u64.of(numbers.max() else 0) else panic("a column has no negative numbers")
  width = Width.of(max(largest.bit_width().ceil_div(8), 1)) else panic("a number fits in 7 bytes")
  @entries[Int(column)] = Entry { start: @contents.size, count: numbers.size, width }
  for number in numbers { put_number(edit @contents, number, width) }
}

pub fn Writer.add_strings(edit self, strings: Strings, items: [[u8]]) {
  start = @contents.size
  var starts: List<Int> = [0]
  for item in items {
    @contents.extend(item)
    starts.push(@contents.size - start)
  }

  @entries[Int(strings.bytes)] = Entry { start, count: @contents.size - start }
  @add_numbers(strings.starts, starts)
}

// Returns the file's contents, for `write_pages`.
pub fn Writer.finish(take self) -> List<u8> {
  var header = copy Format.first.magic.bytes
  put_number(edit header, @contents.size, max_width)
  for entry in @entries {
    put_number(edit header, entry.start, max_width)
    put_number(edit header, entry.count, max_width)
    put_number(edit header, entry.width, 1)
  }

  if header.size > @contents.size { panic("room was left for the header") }
  @contents[..header.size].copy_from(header)
  @contents
}

inline fn put_number(edit bytes: List<u8>, number: Int, width: Width) {
  word = u64.of(number) else panic("a column has no negative numbers")
  bytes.extend(word.le_bytes()[..width])
}

// Passes the file's bytes to `add`.
pub fn write_pages<E>(contents: [u8], add: fn([u8]) fails E) {
  for number in 0..contents.size.ceil_div(room_per_page) {
    page = contents[number * room_per_page..].first_items(room_per_page)
    add(page)
    add(checksum(number, page).le_bytes())
  }
}
