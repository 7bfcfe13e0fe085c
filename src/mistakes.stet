// The ways in which a text can fail to be a story.
import ./syntax

pub data Mistake { line_number: Int, problem: Problem }

pub type Problem =
  | not_utf8
  | no_scene
  | bad_heading
  | bad_arrow
  | disguised_line(Char)
  | wide_mark
  | odd_break
  | bad_name(Text)
  | punctuated_fact(Text)
  | no_facts
  | facts_below_comment
  | check_below_comment
  | unknown_fact(Text)
  | repeated_scene(Text)
  | unknown_scene(Text)
  | prose_after_choice

Problem is Shown {
  fn text(self) -> Text {
    match self {
      :not_utf8 => "this isn't UTF-8 text"
      :no_scene => "a story has to begin with a heading, such as \"== opening\""
      :bad_heading => "a heading has to begin with ==, and a choice with ->"
      :bad_arrow => "a choice has to begin with ->, and no other arrow"
      :disguised_line(char) =>
        "an invisible character, {code_of(char)}, makes this line prose: remove it"
      :wide_mark => "a full-width mark makes this line prose: retype the mark in ASCII"
      :odd_break => "this line has a break inside it, such as a lone CR: end lines with LF or CR LF"
      :bad_name(name) => "\"{spelled_out(name)}\" isn't a name: use one word of letters, digits, _ - and . that starts with a letter"
      :punctuated_fact(name) =>
        "\"{name}\" isn't a fact's name: put only spaces between facts, and no full stop after them"
      :no_facts => "+ has to be followed by the names of facts"
      :facts_below_comment =>
        "these facts are below a comment: move the comment, or comment out the facts too"
      :check_below_comment =>
        "this check is below a comment: move the comment, or comment out the check too"
      :unknown_fact(name) => "no line reveals a fact named {name}"
      :repeated_scene(name) => "there's already a scene named {name}"
      :unknown_scene(name) => "there's no scene named {name}"
      :prose_after_choice => "prose can't follow a scene's choices, so give it a heading"
    }
  }
}

fn spelled_out(name: Str) -> Text {
  name.chars
    .map(char => if syntax.is_invisible(char) { "<{code_of(char)}>" } else { "{char}" })
    .join("")
}

fn code_of(char: Char) -> Text { "U+{Int(char).hex(4).upper_ascii()}" }
