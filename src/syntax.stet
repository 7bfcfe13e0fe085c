// The rules for a single line of a story's file. An index keeps the text as it was written, so
// lookups need them too.
must only panic explicitly

import unicode

// Removes the white space around a line or a name, as `unicode.trim` does for text.
pub inline fn trimmed(bytes: [u8]) -> [u8] {
  if bytes.size > 0 and is_visible_ascii(bytes[0]) and is_visible_ascii(bytes[bytes.size - 1]) {
    bytes
  } else {
    trimmed_end(trimmed_start(bytes))
  }
}

// Which lines were checks when a story was indexed.
pub type Dialect =
  | no_checks        // what looks like one is prose
  | blanks_in_names  // a name could begin with a character that `looks_blank`
  | current

// Says whether trimmed text is a heading, prose or a choice, and not facts, a check, a comment or a
// blank.
pub inline fn is_line(text: [u8], dialect: Dialect) -> Bool {
  if text.is_empty() or text[0] is '#' | '+' { return false }
  if text[0] is not '?' | '!' { return true }

  match dialect {
    :no_checks => true
    :blanks_in_names if text.decode_char(1) is some((char, _)) and looks_blank(char) => false
    :blanks_in_names | :current => not is_check(text)
  }
}

// Says whether trimmed text is a check, such as "? key" or "!key", and not prose such as "?!".
pub inline fn is_check(text: [u8]) -> Bool {
  text.size > 1 and text[0] is '?' | '!' and may_begin_names(text[1..])
}

fn may_begin_names(text: [u8]) -> Bool {
  (char, size) = text.decode_char(0) else return false
  char.is_space() or is_name(text[..size])
}

// A name can't start with a digit or hold a colon, so "12" and "mill:2" can each mean one line.
pub fn is_name(name: [u8]) -> Bool {
  if name.is_empty() or name[0] is '0'..='9' | '_' | '-' | '.' { return false }

  // Beyond ASCII, any visible character will do, since many scripts need more than letters.
  rest = name[name.skip(0, ascii_in_names)..]
  if rest.is_empty() { return true }
  text = rest.utf8() else return false
  var follows_ascii = true
  for char in text.chars {
    is_allowed = if Int(char) < 128 {
      ascii_in_names.has(u8(Int(char)))
    } else if is_invisible(char) {
      shapes_a_letter(char) and not follows_ascii
    } else {
      not char.is_space()
    }

    if not is_allowed { return false }
    follows_ascii = Int(char) < 128
  }

  true
}

// Says whether a name has what a sentence would put between facts or after them. A scene's may.
pub fn is_punctuated(name: [u8]) -> Bool {
  name.ends_with(".") or name.contains("，") or name.contains("、") or name.contains("。")
}

// Says whether an editor may show nothing at all for a character.
pub fn is_invisible(char: Char) -> Bool {
  not char.is_space()
    and (char.is_unsafe_to_print() or unicode.is_default_ignorable(char) or looks_blank(char))
}

// The Braille blank, and the marks that stand for an annotation or an object. Unicode counts these
// as visible.
fn looks_blank(char: Char) -> Bool { Int(char) is 0x2800 | 0xfff9..=0xfffc }

// The joiners and variation selectors, which some scripts and emoji are spelled with.
fn shapes_a_letter(char: Char) -> Bool {
  Int(char) is 0x180b..=0x180f | 0x200c | 0x200d | 0xfe00..=0xfe0f | 0xe_0100..=0xe_01ef
}

// If trimmed text would be read as prose, but looks like another kind of line, returns the first of
// the invisible characters that are to blame.
pub fn disguise(text: [u8]) -> Char? {
  var first: Char? = none, has_dash = false, at = 0
  while text.decode_char(at) is some((char, size)) {
    at += size
    if is_invisible(char) {
      first = first else char
    } else if has_dash {
      return if char == '>' { first } else { none }
    } else if char == '-' {
      has_dash = true
    } else if char is '?' | '!' {
      return disguise_of_check(text)
    } else if not char.is_space() {
      return if char is '=' | '+' | '#' { first } else { none }
    }
  }

  if has_dash { none } else { first }
}

// What follows the mark decides whether this is a check, so a character there may be to blame too.
fn disguise_of_check(bytes: [u8]) -> Char? {
  if is_check(bytes) { return none }

  text = try bytes.utf8()
  if is_check(visible_part(text)) {
    text.chars.first_where(char => is_invisible(char))
  } else {
    none
  }
}

// Returns text as it looks, and trimmed.
pub fn visible_part(text: Str) -> Text {
  unicode.trim(unicode.split_where(text, char => is_invisible(char)).join(""))
}

// Says whether trimmed text begins with anything that may be meant for "->", such as "-->", "— >"
// or "→". Invisible characters don't count.
pub fn begins_with_arrow(text: [u8]) -> Bool {
  var has_dash = false, at = 0
  while text.decode_char(at) is some((char, size)) {
    at += size
    if is_dash(char) {
      has_dash = true
    } else if not char.is_space() and not is_invisible(char) {
      return char == if has_dash { '>' } else { '→' }
    }
  }

  false
}

// Says whether trimmed text is prose, and isn't refused for how it begins.
pub fn is_prose(text: [u8]) -> Bool {
  is_line(text, :current)
    and not text.starts_with("=")
    and not begins_with_arrow(text)
    and disguise(text) is none
}

// Says whether trimmed text is prose only because it begins with a full-width mark, as "？ key"
// does.
pub fn has_wide_mark(text: [u8]) -> Bool {
  may_have_wide_mark(text) and is_prose(text) and not is_prose(narrowed(text.utf8_lossy()))
}

// Looks only at how text begins. Most Chinese or Japanese prose has full-width characters, and this
// saves narrowing it.
pub fn may_have_wide_mark(text: [u8]) -> Bool {
  var at = 0
  while text.decode_char(at) is some((char, size)) {
    at += size
    match char {
      '＃' | '＝' | '＋' | '＞' | '>' => return true
      '？' | '！' => return text.decode_char(at) is not some(('？' | '！', _))
      '－' => {}
      else => if not is_dash(char) and not char.is_space() and not is_invisible(char) { break }
    }
  }

  false
}

// Replaces each full-width character with its ASCII twin.
pub fn narrowed(text: Str) -> Text {
  var narrow = ""
  for char in text.chars {
    narrow.push_char(if char is '！'..='～' { Char(u8(Int(char) - 0xfee0)) } else { char })
  }

  narrow
}

fn is_dash(char: Char) -> Bool { char is '-' | '–' | '—' }

const ascii_in_names =
  ascii_set_where(c => c is 'a'..='z' | 'A'..='Z' | '0'..='9' | '_' | '-' | '.')

inline fn is_visible_ascii(byte: u8) -> Bool { byte is '!'..='~' }

inline fn is_ascii_space(byte: u8) -> Bool { byte is ' ' | '\t'..='\r' }

fn trimmed_start(bytes: [u8]) -> [u8] {
  var rest = bytes
  while rest.size > 0 {
    if is_ascii_space(rest[0]) {
      rest = rest[1..]
    } else if rest[0] >= 0x80 and rest.decode_char(0) is some((char, size)) and char.is_space() {
      rest = rest[size..]
    } else {
      break
    }
  }

  rest
}

fn trimmed_end(bytes: [u8]) -> [u8] {
  var rest = bytes
  while rest.size > 0 {
    var last = rest.size - 1
    if rest[last] < 0x80 {
      if not is_ascii_space(rest[last]) { break }
    } else {
      while last > 0 and rest[last] & 0xc0 == 0x80 { last -= 1 }
      (char, _) = rest.decode_char(last) else break
      if not char.is_space() { break }
    }

    rest = rest[..last]
  }

  rest
}
