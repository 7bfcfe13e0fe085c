test kind_of {
  ""           => :blank
  "# -> inn"   => :comment
  "==inn"      => :heading
  "-> inn: Go" => :choice
  "+"          => :facts
  "!key"       => :check
  "= inn"      => :prose
  "--> inn"    => :prose
  "* -> inn"   => :prose
  "1. -> inn"  => :prose
  "?? dead"    => :prose
  "// -> mill" => :prose
}

test "prose may have invisible characters, as long as it looks like prose" {
  for text in ["\u{200f}שלום", "\u{200f}- שלום", "\u{200b}-", "a\u{200b}-> b", "- \u{200b}> b"] {
    expect disguise(text) is none
  }
}

test "what makes a check" {
  for text in ["? a", "!a", "?\ta b", "!\u{a0}a", "?é", "? 2"] { expect kind_of(text) is :check }
  for text in ["", "?", "!", "?!", "!!a", "?2", "?_a", "!-a", "?.", "!\"Hi\"", "¿a", "a ? b"] {
    expect kind_of(text) is not :check
  }
}

test "an invisible character may hide a check from either side of its mark" {
  for text in ["\u{200b}? a", "!\u{200b}a", "?\u{200b} a"] { expect disguise(text) == '\u{200b}' }
  for text in ["\u{200f}?!", "\u{200f}?", "!\u{200f}", "?\u{200b}2"] {
    expect disguise(text) is none
  }
}

const in_body = Place { is_in_scene: true, is_below_choice: false, is_below_comment: false }

fn refusal_at(place: Place, text: Str) -> Problem? { refusal(text, kind_of(text), place) }

test "of a line's faults, the first in `refusal` picks the message" {
  outside = Place { is_in_scene: false, is_below_choice: true, is_below_comment: true }
  expect refusal_at(outside, "\u{200b}-> a") == :disguised_line('\u{200b}')
  expect refusal_at(outside, "－＞ a") == :wide_mark
  expect refusal_at(outside, each("=> a", "--> a", "+", "? x", "-> a", "Prose.")) == :no_scene

  inside = Place { ..outside, is_in_scene: true }
  expect refusal_at(inside, "=> a") == :bad_heading
  expect refusal_at(inside, "--> a") == :bad_arrow
  expect refusal_at(inside, "Prose.") == :prose_after_choice
  expect refusal_at(inside, "+") == :no_facts
  expect refusal_at(inside, "+ x") == :facts_below_comment
  expect refusal_at(inside, "? x") == :check_below_comment
}

// Every text of up to three of the characters that the rules tell apart.
fn short_texts() -> List<Text> {
  parts = "#=+->?!a1@:＃＝＋－＞？！ａ１—→é \u{200b}".chars.map(char => "{char}") + [""]
  parts.flat_map(first => parts.flat_map(second => parts.map(third => first + second + third)))
}

test "`may_be_a_slip` lets no slip by" {
  for text in short_texts() {
    if may_be_a_slip(text) { continue }

    expect not looks_like_markup(text) and not looks_like_markup(syntax.narrowed(text))
    line = unicode.trim(text)
    if kind_of(line) is :prose { expect is_prose(line) and not has_wide_mark(line) }
  }
}

test "`is_plain_prose` passes only prose that isn't refused" {
  for text in short_texts() {
    if text.is_empty() or not is_plain_prose[text[0]] { continue }

    line = unicode.trim(text)
    expect kind_of(line) is :prose and is_prose(line) and not has_wide_mark(line)
  }
}

test "`usual_name_size` finds only headings and choices that aren't refused, and their names" {
  mark = each("== ", "-> ", "=> ", "--> ")
  for text in short_texts() {
    size = usual_name_size("{mark}{text}\n{"#".repeat(40)}") else continue
    line = unicode.trim("{mark}{text}")
    kind = kind_of(line)
    expect kind is :heading | :choice and refusal_at(in_body, line) is none

    after_mark = line[kind.mark_size..]
    name = if kind is :choice { after_mark.cut(':').0 } else { after_mark }
    expect text[..size] == unicode.trim(name)
  }
}
