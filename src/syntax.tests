import unicode

test "trimming agrees with unicode.trim" (text: Text) {
  expect trimmed(text) == unicode.trim(text).bytes
}

test "trimming agrees with unicode.trim for each character up to the last kind of space" {
  for code in 0..=0x3001 {
    char = try Char.of(u32(code))
    for text in ["{char}", "{char}a", "é{char}", " {char} a {char}\r"] {
      expect trimmed(text) == unicode.trim(text).bytes
    }
  }
}

test "what makes a name" {
  for name in ["a", "Inn_2-b.c", "château", "秘密"] { expect is_name(name) }
  for name in ["", "2a", "_a", "a b", "a:b", "é,", "b\u{a0}c", "a\u{202e}"] {
    expect not is_name(name)
  }
}

test "a name's only invisible characters are those that its letters are spelled with" {
  for name in ["نامه\u{200c}ها", "葛\u{e0100}", "key_🗝\u{fe0f}"] { expect is_name(name) }
  for name in ["\u{200b}", "\u{200d}é", "key\u{200d}", "é\u{200b}", "mil\u{ad}ler", "\u{3164}"] {
    expect not is_name(name)
  }
}
