// Searches a story for a line that `line_kinds.odd_break_refusal` refuses. Such lines are rare, so
// this is done for many lines at once, and not as the parser gets to each.
import unicode
import ./line_kinds
import ./mistakes { Problem }

// `start` is where the line begins.
pub data Misread { start: Size, problem: Problem }

// Returns the first such line.
pub fn find_misread_line(text: Str) -> Misread? {
  if not may_have_odd_break(text) { return none }

  var start = 0
  for line in text.split('\n') {
    if line_kinds.odd_break_refusal(unicode.trim(line)) is some(problem) {
      return Misread { start, problem }
    }

    start += line.size + 1
  }

  none
}

// A shortcut past the search. It looks for the last two bytes of each kind of break, with no
// branch, and is false for text that has only LF or CR LF.
simd fn may_have_odd_break(text: [u8]) -> Bool {
  if text.is_empty() { return false }

  var found = u8(0)
  for at in 0..text.size - 1 {
    (byte, next) = (text[at], text[at + 1])
    found |= u8(
      Int(
        ((byte -% 0x0b < 3) & (next != '\n'))
          | ((byte == 0xc2) & (next == 0x85))
          | ((byte == 0x80) & (next | 1 == 0xa9))
      )
    )
  }

  found != 0
}

test "a break may come at either end of a line, or before prose or a comment" {
  for line in ["\u{c}== a", "-> a\r\r", "One.\u{2028}Two.", "-> a: Go\u{b}- on", "One.\r# Two"] {
    expect find_misread_line("== a\r\n{line}\n") is none
  }
}

test "a break is refused before a heading, a choice or facts, or among facts" {
  for line in ["One.\r== b", "# One\u{85} -> a", "One.\u{2029}\r\u{200f}+ x", "+ x\rTwo"] {
    expect find_misread_line("== a\r\n{line}\n") == Misread { start: 6, problem: :odd_break }
  }
}

test "a break is refused before a check or in one, though a mark that's prose does no harm" {
  expect find_misread_line("== a\n{each("One.\r? x", "# One\u{85}!x", "? x\rTwo", "!\u{b}x")}")
    == Misread { start: 5, problem: :odd_break }
  expect find_misread_line("== a\n{each("One.\r?", "One.\r?!", "?!\rTwo", "? x\r")}\n") is none
}

test "a break is refused in prose before a full-width mark" {
  expect find_misread_line("== a\nOne.\u{2028}{each("＋ x", "！x", "－＞ a", "＝＝ b")}")
    == Misread { start: 5, problem: :wide_mark }
  expect find_misread_line("== a\nOne.\u{2028}{each("！？", "＃ Two")}\n") is none
}
