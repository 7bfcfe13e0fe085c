// Only a line feed ends one of a story's lines, but editors also start a new line at a few other
// characters. This finds where one of those would make a story differ from how it looks.
import unicode
import ./mistakes { Problem }
import ./syntax

// `start` is where the line begins.
pub data Misread { start: Size, problem: Problem }

// Returns the first line that such a break would change.
pub fn find_misread_line(text: Str) -> Misread? {
  if not may_have_odd_break(text) { return none }

  var start = 0
  for line in text.split('\n') {
    if problem_in(unicode.trim(line)) is some(problem) { return Misread { start, problem } }
    start += line.size + 1
  }

  none
}

// Prose after a break would be read as names in a line of facts or a check, and does no harm
// elsewhere.
fn problem_in(line: Str) -> Problem? {
  parts = unicode.split_where(line, char => is_odd_break(char))
  if parts[1..].any(part => lists_facts(line) or begins_with_markup(part)) { return :odd_break }

  hides_wide_mark = parts[1..].any(
    part => syntax.may_have_wide_mark(part) and begins_with_markup(syntax.narrowed(part))
  )
  if hides_wide_mark and syntax.is_prose(line) { :wide_mark } else { none }
}

fn is_odd_break(char: Char) -> Bool { Int(char) is 0x0b..=0x0d | 0x85 | 0x2028 | 0x2029 }

fn begins_with_markup(part: Str) -> Bool {
  seen = syntax.visible_part(part)
  seen.starts_with("=") or syntax.begins_with_arrow(seen) or lists_facts(seen)
}

fn lists_facts(text: Str) -> Bool { text.starts_with("+") or syntax.is_check(text) }

// Looks for the last two bytes of each kind of break, with no branch. Text with CR LF passes.
simd fn may_have_odd_break(text: [u8]) -> Bool {
  if text.is_empty() { return false }

  var found = u8(0)
  for at in 0..text.size - 1 {
    (byte, next) = (text[at], text[at + 1])
    found |= u8(
      Int(
        ((byte -% 0x0b < 3) & (next != '\n'))
          | ((byte == 0xc2) & (next == 0x85))
          | ((byte == 0x80) & (next | 1 == 0xa9))
      )
    )
  }

  found != 0
}

test "a break may come at either end of a line, or before prose or a comment" {
  for line in ["\u{c}== a", "-> a\r\r", "One.\u{2028}Two.", "-> a: Go\u{b}- on", "One.\r# Two"] {
    expect find_misread_line("== a\r\n{line}\n") is none
  }
}

test "but not before a heading, a choice or facts, or among facts" {
  for line in ["One.\r== b", "# One\u{85} -> a", "One.\u{2029}\r\u{200f}+ x", "+ x\rTwo"] {
    expect find_misread_line("== a\r\n{line}\n") == Misread { start: 6, problem: :odd_break }
  }
}

test "nor before a check or in one, though a mark that's prose does no harm" {
  expect find_misread_line("== a\n{each("One.\r? x", "# One\u{85}!x", "? x\rTwo", "!\u{b}x")}")
    == Misread { start: 5, problem: :odd_break }
  expect find_misread_line("== a\n{each("One.\r?", "One.\r?!", "?!\rTwo", "? x\r")}\n") is none
}

test "nor in prose before a full-width mark" {
  expect find_misread_line("== a\nOne.\u{2028}{each("＋ x", "！x", "－＞ a", "＝＝ b")}")
    == Misread { start: 5, problem: :wide_mark }
  expect find_misread_line("== a\nOne.\u{2028}{each("！？", "＃ Two")}\n") is none
}
