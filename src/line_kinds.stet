// What kind of line is this, and is it refused? The parser and the lookups both get the answer from
// here. The kinds come first, then the refusals, and last some shortcuts that only save time.
//
// All text here is one line of a story's file, without the white space around it. A line's *mark*
// is what it begins with to show its kind, such as "->" or "?".
must only panic explicitly

import masks
import unicode
import ./mistakes { Problem }
import ./syntax { is_invisible, visible_part }

// The kinds

pub table Kind | mark_size: Size {
  blank        | 0
  comment      | 1
  heading      | 2
  choice       | 2
  facts        | 1
  check        | 1
  prose        | 0
}

// The kind whose mark begins with a character.
table kind_begun_by(first: Char) -> Kind {
  '#'        => :comment
  '='        => :heading
  '-'        => :choice
  '+'        => :facts
  '?' or '!' => :check
  else       => :prose
}

// A line with only part of a mark, such as "= inn" or "?!", is prose. `refusal` may still stop it.
pub inline fn kind_of(text: [u8]) -> Kind {
  first = text.first() else return :blank
  match kind_begun_by(Char(first)) {
    :heading if not text.starts_with("==") => :prose
    :choice if not text.starts_with("->") => :prose
    :check if not syntax.may_begin_names(text[1..]) => :prose
    kind => kind
  }
}

// Which lines were checks when a story was indexed. An index keeps the text as it was written.
pub type Dialect =
  | no_checks        // what looks like one is prose
  | blanks_in_names  // a name could begin with a character that `looks_blank`
  | current

// Says whether text is one of the lines that a story is played through, and that commands count.
pub inline fn is_line(text: [u8], dialect: Dialect) -> Bool {
  if dialect is :blanks_in_names and is_check_on_a_blank(text) { return false }

  match kind_of(text) {
    :blank | :comment | :facts => false
    :heading | :choice | :prose => true
    :check => dialect is :no_checks
  }
}

fn is_check_on_a_blank(text: [u8]) -> Bool {
  text.first() is some(first)
    and kind_begun_by(Char(first)) is :check
    and text.decode_char(1) is some((char, _))
    and syntax.looks_blank(char)
}

// The refusals. A line may have several faults, and the first that's found picks the message, so
// changing their order changes what a writer is told. The parser asks `odd_break_refusal` first,
// then `refusal`, and only then looks at the line's names.

// Only a line feed ends a line, but editors also start a new one at a few other characters. This
// refuses a line if that makes it differ from how it looks. Prose after a break would be read as
// names in a line of facts or a check, and does no harm elsewhere.
pub fn odd_break_refusal(text: Str) -> Problem? {
  parts = unicode.split_where(text, char => is_odd_break(char))
  if parts.size < 2 { return none }
  if kind_of(text) is :facts | :check { return :odd_break }

  suspects = parts[1..].filter(part => may_be_a_slip(part))
  if suspects.any(part => looks_like_markup(part)) { return :odd_break }

  hides_wide_mark = suspects.any(part => looks_like_markup(syntax.narrowed(part)))
  if hides_wide_mark and is_prose(text) { :wide_mark } else { none }
}

fn is_odd_break(char: Char) -> Bool { Int(char) is 0x0b..=0x0d | 0x85 | 0x2028 | 0x2029 }

// Says whether part of a line looks like a heading, a choice, facts or a check, or a try at one.
fn looks_like_markup(part: Str) -> Bool {
  seen = visible_part(part)
  kind_of(seen) is :facts | :check or begins_like_heading(seen) or begins_like_choice(seen)
}

// What's above a line in its story.
pub data Place { is_in_scene: Bool, is_below_choice: Bool, is_below_comment: Bool }

// Says why a line is refused for how it begins or where it is, if it is.
pub inline fn refusal(text: [u8], kind: Kind, place: Place) -> Problem? {
  if kind is :blank | :comment | :heading { return none }

  // Reading a slip such as "=> inn" as prose would silently change the routes.
  is_suspect = kind is :prose and may_be_a_slip(text)
  if is_suspect and disguise(text) is some(char) { return :disguised_line(char) }
  if is_suspect and has_wide_mark(text) { return :wide_mark }
  if not place.is_in_scene { return :no_scene }
  if is_suspect and begins_like_heading(text) { return :bad_heading }
  if is_suspect and begins_like_choice(text) { return :bad_arrow }
  if kind is :prose and place.is_below_choice { return :prose_after_choice }
  if kind is :facts and text.size == kind.mark_size { return :no_facts }

  // The comment may be the line that these belong to.
  if kind is :facts and place.is_below_comment { return :facts_below_comment }
  if kind is :check and place.is_below_comment { return :check_below_comment }
  none
}

// Says whether text would be accepted as prose, leaving aside the rule for full-width marks.
fn is_prose(text: [u8]) -> Bool {
  is_unmarked(text) and not begins_like_choice(text) and disguise(text) is none
}

fn is_unmarked(text: [u8]) -> Bool { kind_of(text) is :prose and not begins_like_heading(text) }

fn begins_like_heading(text: [u8]) -> Bool { text.starts_with("=") }

// Says whether text begins with anything that may be meant for "->", such as "-->", "— >" or "→".
// Invisible characters don't count.
fn begins_like_choice(text: [u8]) -> Bool {
  var has_dash = false, at = 0
  while text.decode_char(at) is some((char, size)) {
    at += size
    if is_dash(char) {
      has_dash = true
    } else if not char.is_space() and not is_invisible(char) {
      return char == if has_dash { '>' } else { '→' }
    }
  }

  false
}

fn is_dash(char: Char) -> Bool { char is '-' | '–' | '—' }

// If text would be read as prose, but looks like another kind of line, returns the first of the
// invisible characters that are to blame.
fn disguise(bytes: [u8]) -> Char? {
  text = try bytes.utf8()
  if not is_unmarked(text) or is_unmarked(visible_part(text)) { return none }
  text.chars.first_where(char => is_invisible(char))
}

// Says whether text is prose only because it begins with a full-width mark, as "？ key" does.
fn has_wide_mark(text: [u8]) -> Bool {
  is_prose(text) and not is_prose(syntax.narrowed(text.utf8_lossy()))
}

// The shortcuts. None of these adds a rule, and each is tested against the rules above.

// A shortcut past the tests for a slip, which are slow. It's false only for text that's prose
// whether or not its invisible characters count, and in either width, and it reads no more than it
// takes to see that.
fn may_be_a_slip(text: [u8]) -> Bool {
  var has_dash = false, at = 0
  while text.decode_char(at) is some((written, size)) {
    at += size
    char = syntax.narrow(written)
    if is_dash(char) {
      has_dash = true
    } else if not char.is_space() and not is_invisible(char) {
      if has_dash { return char == '>' }
      if kind_begun_by(char) is :prose { return char == '→' }
      if kind_begun_by(char) is not :check { return true }

      // No name begins with a digit or with this punctuation, so "?!" and "！？" are prose. But
      // "！" does begin one after a mark that's already ASCII.
      (next, _) = text.decode_char(at) else return false
      return (if char == written { next } else { syntax.narrow(next) }) is not '!'..='@'
    }
  }

  not has_dash
}

// A shortcut past `kind_of` and `refusal`. It says of each byte whether a line of the file that
// begins with it has to be prose, and can only be refused for its place.
pub const is_plain_prose: List<Bool> =
  List.filled_by(256, byte => '!' <= u8(byte) <= '~' and kind_begun_by(Char(u8(byte))) is :prose)

// A shortcut past `kind_of`, `refusal` and trimming, for a line inside a scene. If the rest of the
// file begins with a line like "== inn", "-> inn" or "-> inn: Go", this returns the name's size.
pub inline fn usual_name_size(rest: [u8]) -> Size? {
  if rest.size < 3 + 32 + 1 { return none }

  opening = rest.load_le32(0) & 0xff_ffff
  is_choice = opening == "-> ".bytes.load_le64_padded()
  if not is_choice and opening != "== ".bytes.load_le64_padded() { return none }

  size = masks.bitmask_x32(k => rest[3 + k] == ':' or rest[3 + k] is not '!'..='~').trailing_zeros()
  after = rest[3 + size]
  if after == '\n' or (after == ':' and is_choice) { size } else { none }
}
