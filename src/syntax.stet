// The characters of a story's text: white space, names, and those that are invisible or full-width.
// The module `line_kinds` builds on these.
must only panic explicitly

import unicode

// Removes the white space around a line or a name, as `unicode.trim` does for text.
pub inline fn trimmed(bytes: [u8]) -> [u8] {
  if bytes.size > 0 and is_visible_ascii(bytes[0]) and is_visible_ascii(bytes[bytes.size - 1]) {
    bytes
  } else {
    trimmed_end(trimmed_start(bytes))
  }
}

// Says whether what follows a "?" or a "!" makes a check, as in "? key" or "!key" but not "?!".
pub fn may_begin_names(text: [u8]) -> Bool {
  (char, size) = text.decode_char(0) else return false
  char.is_space() or is_name(text[..size])
}

// A name can't start with a digit or hold a colon, so "12" and "mill:2" can each mean one line.
pub fn is_name(name: [u8]) -> Bool {
  if name.is_empty() or name[0] is '0'..='9' | '_' | '-' | '.' { return false }

  // Beyond ASCII, any visible character will do, since many scripts need more than letters.
  rest = name[name.skip(0, ascii_in_names)..]
  if rest.is_empty() { return true }
  text = rest.utf8() else return false
  var follows_ascii = true
  for char in text.chars {
    is_allowed = if Int(char) < 128 {
      ascii_in_names.has(u8(Int(char)))
    } else if is_invisible(char) {
      shapes_a_letter(char) and not follows_ascii
    } else {
      not char.is_space()
    }

    if not is_allowed { return false }
    follows_ascii = Int(char) < 128
  }

  true
}

// Says whether a name has what a sentence would put between facts or after them. A scene's may.
pub fn is_punctuated(name: [u8]) -> Bool {
  name.ends_with(".") or name.contains("，") or name.contains("、") or name.contains("。")
}

// Says whether an editor may show nothing at all for a character.
pub fn is_invisible(char: Char) -> Bool {
  not char.is_space()
    and (char.is_unsafe_to_print() or unicode.is_default_ignorable(char) or looks_blank(char))
}

// The Braille blank, and the marks that stand for an annotation or an object. Unicode counts these
// as visible.
pub fn looks_blank(char: Char) -> Bool { Int(char) is 0x2800 | 0xfff9..=0xfffc }

// The joiners and variation selectors, which some scripts and emoji are spelled with.
fn shapes_a_letter(char: Char) -> Bool {
  Int(char) is 0x180b..=0x180f | 0x200c | 0x200d | 0xfe00..=0xfe0f | 0xe_0100..=0xe_01ef
}

// Returns text as it looks, and trimmed.
pub fn visible_part(text: Str) -> Text {
  unicode.trim(unicode.split_where(text, char => is_invisible(char)).join(""))
}

// Replaces each full-width character with its ASCII twin.
pub fn narrowed(text: Str) -> Text {
  var narrower = ""
  for char in text.chars { narrower.push_char(narrow(char)) }
  narrower
}

pub inline fn narrow(char: Char) -> Char {
  if char is '！'..='～' { Char(u8(Int(char) - 0xfee0)) } else { char }
}

const ascii_in_names =
  ascii_set_where(c => c is 'a'..='z' | 'A'..='Z' | '0'..='9' | '_' | '-' | '.')

inline fn is_visible_ascii(byte: u8) -> Bool { byte is '!'..='~' }

inline fn is_ascii_space(byte: u8) -> Bool { byte is ' ' | '\t'..='\r' }

fn trimmed_start(bytes: [u8]) -> [u8] {
  var rest = bytes
  while rest.size > 0 {
    if is_ascii_space(rest[0]) {
      rest = rest[1..]
    } else if rest[0] >= 0x80 and rest.decode_char(0) is some((char, size)) and char.is_space() {
      rest = rest[size..]
    } else {
      break
    }
  }

  rest
}

fn trimmed_end(bytes: [u8]) -> [u8] {
  var rest = bytes
  while rest.size > 0 {
    var last = rest.size - 1
    if rest[last] < 0x80 {
      if not is_ascii_space(rest[last]) { break }
    } else {
      while last > 0 and rest[last] & 0xc0 == 0x80 { last -= 1 }
      (char, _) = rest.decode_char(last) else break
      if not char.is_space() { break }
    }

    rest = rest[..last]
  }

  rest
}
