// The formats of index that `knows` has written, all of which it still reads. An index begins with
// its format's `magic`.
must only panic explicitly

import io
import ./line_kinds { Dialect }

// Every format's magic begins with this, and no story can.
pub const signature = "knows\u{0}"

pub const magic_size = 8

// src/v1 reads the first. The rest share the layout in columns.stet, and only differ in which lines
// of the story's text are checks.
pub table Format | magic: Str           | dialect: Dialect {
  first          | "{signature}\u{1}\n" | :no_checks
  second         | "{signature}\u{2}\n" | :no_checks
  third          | "{signature}\u{3}\n" | :blanks_in_names
  fourth         | "{signature}\u{4}\n" | :current
}

// The one that `index` writes.
pub const current = Format.fourth

// The file isn't an index, or is in a format that's newer than this program.
pub data NotAnIndex {}

pub fn of_bytes(start: [u8]) -> Format? {
  Format.all.first_where(format => start.starts_with(format.magic))
}

// Fails with `NotAnIndex` if it has none of these formats.
pub fn of_file(file: io.File) -> Format {
  start = file.read_exact(0, magic_size) else fail NotAnIndex {}
  of_bytes(start) else fail NotAnIndex {}
}

test "each format is known by its first bytes" {
  for format in Format.all {
    expect format.magic.size == magic_size and of_bytes("{format.magic}more") == format
  }

  expect of_bytes(each("", "== a story\n", signature, "knows\u{0}\u{5}\n")) is none
}
