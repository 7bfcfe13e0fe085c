// Finds lines in the copy of the story's text that an index has. Only headings and marks have their
// places saved, so any other line is found by reading on from the nearest one above it.
must only panic explicitly

import masks
import ./columns { Reader }
import ./damage { Damaged }
import ./story { mark_spacing }
import ./syntax

// `position` counts from the scene's heading, which has 0, and `number` is as an editor shows it.
// `offset` and `size` give the line in the text, with its indentation but not its line feed.
pub data Line {
  scene: Size,
  position: Size,
  number: Size,
  offset: Size,
  size: Size,
  is_plain: Bool,  // it's all printable ASCII, with no space at either end
}

pub fn heading(edit columns: Reader, scene: Size) -> Line {
  offset = columns.number(:scene_offsets, scene)
  number = columns.number(:scene_numbers, scene)
  line_from(edit columns, scene, 0, number, offset)
}

// Counts a scene's lines.
pub fn scene_size(edit columns: Reader, scene: Size) -> Size {
  first_choice = columns.number(:choice_starts, scene)
  choice_count = columns.number(:choice_starts, scene + 1) - first_choice
  Size.of(columns.number(:body_sizes, scene) + choice_count) else fail Damaged {}
}

// The scene has to have a line at this position.
pub fn line_at(edit columns: Reader, scene: Size, position: Size) -> Line {
  var line = heading(edit columns, scene)
  if position > 0 and is_long(edit columns, line) {
    passed = columns.partition_point(
      0,
      columns.count(:mark_scenes),
      (edit it, mark) => (it.number(:mark_scenes, mark), it.number(:mark_positions, mark))
        <= (scene, position),
    )
    line = last_mark(edit columns, passed, scene) else line
  }

  while line.position < position { line = next(edit columns, line) }
  line
}

// Finds a line by its number in the story's file.
pub fn numbered(edit columns: Reader, number: Int) -> Line? {
  begun = columns.partition_point(
    0,
    columns.count(:scene_numbers),
    (edit it, scene) => it.number(:scene_numbers, scene) <= number,
  )
  scene = try Size.of(begun - 1)
  var line = heading(edit columns, scene)
  if is_long(edit columns, line) {
    passed = columns.partition_point(
      0,
      columns.count(:mark_numbers),
      (edit it, mark) => it.number(:mark_numbers, mark) <= number,
    )
    line = last_mark(edit columns, passed, scene) else line
  }

  size = scene_size(edit columns, scene)
  while line.number < number and line.position + 1 < size { line = next(edit columns, line) }
  if line.number == number { line } else { none }
}

// Returns the line after one that isn't its scene's last.
pub inline fn next(edit columns: Reader, line: Line) -> Line {
  position = Size.of(line.position + 1) else fail Damaged {}
  line_from(edit columns, line.scene, position, line.number + 1, line.offset + line.size + 1)
}

// Returns the first line that's at or after an offset, given the file's line number there.
inline fn line_from(
  edit columns: Reader,
  scene: Size,
  position: Size,
  first_number: Int,
  first_offset: Int,
) -> Line {
  var number = Size.of(first_number) else fail Damaged {}
  var offset = Size.of(first_offset) else fail Damaged {}
  loop {
    found = columns.with_bytes_from(:text, offset, 1, bytes => measure_short(bytes))
      else measure(edit columns, offset)
    if found.is_line {
      return Line { scene, position, number, offset, size: found.size, is_plain: found.is_plain }
    }

    number = Size.of(number + 1) else fail Damaged {}
    offset = Size.of(offset + found.size + 1) else fail Damaged {}
  }
}

// Passes `use` a line's text, without the white space around it.
pub inline fn with_text<T: Owned, E>(
  edit columns: Reader,
  line: Line,
  use: fn([u8]) -> T fails E,
) -> T {
  columns.with_bytes(:text, line.offset, line.size, bytes => use(syntax.trimmed(bytes)))
}

// One of the file's lines, which may not be one of the story's.
data Measured { size: Size, is_line: Bool, is_plain: Bool }

// Measures the line that `bytes` begin with, if it's printable ASCII and well before their end.
inline fn measure_short(bytes: [u8]) -> Measured? {
  var at: Size = 0
  loop {
    block = try bytes.slice(at, at + 64)
    unprintable = masks.bitmask_x64(k => block[k] is not ' '..='~')
    if unprintable != 0 {
      size = at + unprintable.trailing_zeros()
      if bytes.get(size) != '\n' { return none }

      text = syntax.trimmed(bytes[..size])
      return Measured { size, is_line: syntax.is_line(text), is_plain: text.size == size }
    }

    at += 64
  }
}

fn measure(edit columns: Reader, offset: Size) -> Measured {
  left = Size.of(columns.count(:text) - offset) else fail Damaged {}
  var wanted: Size = 1
  loop {
    (found, is_whole) = columns.with_bytes_from(:text, offset, wanted, bytes => {
      size = bytes.find_or_end('\n')
      text = syntax.trimmed(bytes[..size])
      is_plain = text.size == size and is_printable(text)
      (
        Measured { size, is_line: syntax.is_line(text), is_plain },
        size < bytes.size or size == left,
      )
    })

    if is_whole { return found }
    wanted = min(2 * found.size, left)
  }
}

pub inline fn is_printable(text: [u8]) -> Bool { text.skip(0, printable) == text.size }

const printable = ascii_set_where(byte => byte is ' '..='~')

// Says whether a heading's scene may have marks.
fn is_long(edit columns: Reader, heading: Line) -> Bool {
  is_last = heading.scene + 1 == columns.count(:scene_offsets)
  end = if is_last {
    columns.count(:text)
  } else {
    columns.number(:scene_offsets, heading.scene + 1)
  }

  end - heading.offset > mark_spacing
}

// Returns the line at the last of the first `count` marks, if that's in this scene.
fn last_mark(edit columns: Reader, count: Size, scene: Size) -> Line? {
  if count == 0 or columns.number(:mark_scenes, count - 1) != scene { return none }

  position = columns.number(:mark_positions, count - 1)
  number = columns.number(:mark_numbers, count - 1)
  offset = columns.number(:mark_offsets, count - 1)
  line_from(edit columns, scene, position, number, offset)
}
