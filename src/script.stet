// Finds lines in the copy of the story's text that an index has. Only headings, first choices and
// waypoints have their places saved, so any other line is found by reading on from the nearest one
// above it.
must only panic explicitly

import masks
import ./columns { Reader }
import ./damage { Damaged }
import ./line_kinds { Dialect }
import ./story { Waypoint, waypoint_spacing }
import ./syntax

// `position` counts from the scene's heading, which has 0, and `number` is as an editor shows it.
// `offset` and `size` give the line in the text, with its indentation but not its line feed.
pub data Line {
  scene: Size,
  position: Size,
  number: Size,
  offset: Size,
  size: Size,
  is_plain: Bool,  // it's all printable ASCII, with no space at either end
}

pub inline fn heading(edit columns: Reader, scene: Size) -> Line {
  start = heading_start(edit columns, scene)
  line_from(edit columns, start)
}

inline fn heading_start(edit columns: Reader, scene: Size) -> Waypoint {
  offset = columns.number(:scene_offsets, scene)
  Waypoint { scene, position: 0, offset, number: columns.number(:scene_numbers, scene) }
}

// Counts a scene's lines.
pub fn scene_size(edit columns: Reader, scene: Size) -> Size {
  first_choice = columns.number(:choice_starts, scene)
  choice_count = columns.number(:choice_starts, scene + 1) - first_choice
  Size.of(columns.number(:body_sizes, scene) + choice_count) else fail Damaged {}
}

// The scene has to have a line at this position.
pub simd fn line_at(edit columns: Reader, scene: Size, position: Size) -> Line {
  claim if succeeds { result.scene == scene and result.position == position }

  var start = heading_start(edit columns, scene)
  may_have_waypoints = is_long(edit columns, start)
  body_size = columns.number(:body_sizes, scene)
  bytes = if position >= body_size { columns.number(:bytes_to_choices, scene) } else { 0 }
  if bytes > 0 {
    number = start.number + columns.number(:numbers_to_choices, scene)
    start = Waypoint { scene, position: body_size, offset: start.offset + bytes, number }
  }

  if may_have_waypoints and start.position < position {
    passed = columns.partition_point(
      0,
      columns.count(:waypoint_scenes),
      (edit it, waypoint) => (
        it.number(:waypoint_scenes, waypoint),
        it.number(:waypoint_positions, waypoint),
      ) <= (scene, position),
    )
    start = later_waypoint(edit columns, passed, start)
  }

  var line = line_from(edit columns, start)
  while line.position < position { line = next(edit columns, line) }
  if line.position != position { fail Damaged {} }
  line
}

// Finds a line by its number in the story's file.
pub fn numbered(edit columns: Reader, number: Int) -> Line? {
  begun = columns.partition_point(
    0,
    columns.count(:scene_numbers),
    (edit it, scene) => it.number(:scene_numbers, scene) <= number,
  )
  scene = try Size.of(begun - 1)
  var start = heading_start(edit columns, scene)
  if is_long(edit columns, start) {
    passed = columns.partition_point(
      0,
      columns.count(:waypoint_numbers),
      (edit it, waypoint) => it.number(:waypoint_numbers, waypoint) <= number,
    )
    start = later_waypoint(edit columns, passed, start)
  }

  var line = line_from(edit columns, start)
  size = scene_size(edit columns, scene)
  while line.number < number and line.position + 1 < size { line = next(edit columns, line) }
  if line.number == number { line } else { none }
}

// Returns the line after one that isn't its scene's last.
pub inline fn next(edit columns: Reader, line: Line) -> Line {
  line_from(edit columns, Waypoint {
    scene: line.scene,
    position: line.position + 1,
    offset: line.offset + line.size + 1,
    number: line.number + 1,
  })
}

// Returns the first line at or after a waypoint, passing over any facts, checks, comments and
// blanks.
inline fn line_from(edit columns: Reader, start: Waypoint) -> Line {
  scene = Size.of(start.scene) else fail Damaged {}
  position = Size.of(start.position) else fail Damaged {}
  var number = Size.of(start.number) else fail Damaged {}
  var offset = Size.of(start.offset) else fail Damaged {}
  dialect = columns.dialect
  loop {
    found = columns.with_bytes_from(:text, offset, 1, bytes => measure_short(bytes, dialect))
      else measure(edit columns, offset)
    if found.is_line {
      return Line { scene, position, number, offset, size: found.size, is_plain: found.is_plain }
    }

    number = Size.of(number + 1) else fail Damaged {}
    offset = Size.of(offset + found.size + 1) else fail Damaged {}
  }
}

// Passes `use` a line's text, without the white space around it.
pub inline fn with_text<T: Owned, E>(
  edit columns: Reader,
  line: Line,
  use: fn([u8]) -> T fails E,
) -> T {
  columns.with_bytes(:text, line.offset, line.size, bytes => use(syntax.trimmed(bytes)))
}

// One of the file's lines, which may not be one of the story's.
data Measured { size: Size, is_line: Bool, is_plain: Bool }

// Measures the line that `bytes` begin with, if it's printable ASCII and well before their end.
inline fn measure_short(bytes: [u8], dialect: Dialect) -> Measured? {
  var at: Size = 0
  loop {
    block = try bytes.slice(at, at + 64)
    unprintable = masks.bitmask_x64(k => block[k] is not ' '..='~')
    if unprintable != 0 {
      size = at + unprintable.trailing_zeros()
      if bytes.get(size) != '\n' { return none }

      text = syntax.trimmed(bytes[..size])
      return Measured {
        size,
        is_line: line_kinds.is_line(text, dialect),
        is_plain: text.size == size,
      }
    }

    at += 64
  }
}

fn measure(edit columns: Reader, offset: Size) -> Measured {
  left = Size.of(columns.count(:text) - offset) else fail Damaged {}
  dialect = columns.dialect
  var wanted: Size = 1
  loop {
    (found, is_whole) = columns.with_bytes_from(:text, offset, wanted, bytes => {
      size = bytes.find_or_end('\n')
      text = syntax.trimmed(bytes[..size])
      is_plain = text.size == size and is_printable(text)
      (
        Measured { size, is_line: line_kinds.is_line(text, dialect), is_plain },
        size < bytes.size or size == left,
      )
    })

    if is_whole { return found }
    wanted = min(2 * found.size, left)
  }
}

pub inline fn is_printable(text: [u8]) -> Bool { text.skip(0, printable) == text.size }

const printable = ascii_set_where(byte => byte is ' '..='~')

// Says whether a heading's scene may have waypoints.
inline fn is_long(edit columns: Reader, heading: Waypoint) -> Bool {
  is_last = heading.scene + 1 == columns.count(:scene_offsets)
  end = if is_last {
    columns.count(:text)
  } else {
    columns.number(:scene_offsets, heading.scene + 1)
  }

  end - heading.offset > waypoint_spacing
}

// Returns the last of the first `count` waypoints, if that's further down the same scene than
// `start`.
fn later_waypoint(edit columns: Reader, count: Size, start: Waypoint) -> Waypoint {
  if count == 0 or columns.number(:waypoint_scenes, count - 1) != start.scene { return start }

  position = columns.number(:waypoint_positions, count - 1)
  if position <= start.position { return start }

  offset = columns.number(:waypoint_offsets, count - 1)
  Waypoint {
    scene: start.scene,
    position,
    offset,
    number: columns.number(:waypoint_numbers, count - 1),
  }
}
