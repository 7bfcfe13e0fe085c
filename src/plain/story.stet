// Reads a story's text into a graph, for tests to compare the real parser with. It has all of
// today's rules, including checks and refusals that came after the first format.
//
//     == mill                    a scene's heading. The first scene is the opening
//     The wheel has stopped.     prose
//       + wheel_stopped          the facts that the line above reveals
//       ? rain                   a check on that line, which may also begin with !
//     -> inn: Run for help       a choice, which leads to another scene
//     # a comment
//
// Headings, prose and choices are the story's *lines*. The graph's nodes are *passages*: runs of
// lines that are always played together, of which only the last can reveal anything. So the player
// knows the same at every line of a passage. Lines, passages, scenes and facts are all numbered
// from 0, in the order of the text, and passage 0 is the opening.
import unicode
import ../mistakes
import ../v1/groups { Groups }

// `number` is the line's place in the file, from 1, as an editor shows it.
pub data Line { number: Int, text: Str }

// `line` is the number of the line that's checked, among the story's.
pub data Check { line: Int, mark: u8, fact: Str }

pub data Story {
  lines: List<Line>,
  scene_names: List<Str>,
  scene_starts: List<Int>,  // each scene's first line
  fact_names: List<Str>,
  passage_starts: List<Int>,  // each passage's first line
  exits: Groups,              // for each passage, the passages that can come next
  revealers: Groups,          // for each fact, the passages that reveal it
  checks: List<Check>,
}

// Returns the line after a passage's last.
pub fn Story.passage_end(self, passage: Int) -> Int {
  if passage + 1 < @passage_starts.size { @passage_starts[passage + 1] } else { @lines.size }
}

// Fails with a `Mistake` if the text isn't a story.
pub fn parse(source: [u8]) -> Story {
  text = source.utf8() else {
    bad_byte = source.find_invalid_utf8() else panic("the source isn't UTF-8")
    line_number = 1 + source[..bad_byte].count(byte => byte == '\n')
    fail mistakes.Mistake { line_number, problem: :not_utf8 }
  }

  var draft = Draft {}
  for index, untrimmed in text.lines() {
    line = Line { number: index + 1, text: unicode.trim(untrimmed) }
    draft.add(line) catch problem { fail mistakes.Mistake { line_number: line.number, problem } }
  }

  draft.finish()
}

// A story as far as it has been read.
type Draft {
  lines: List<Line> = [],
  scenes: Map<Str, Int> = Map(),  // each scene's first passage
  facts: Map<Str, ()> = Map(),
  passage_starts: List<Int> = [],
  exits: List<(Int, Int)> = [],     // (passage, next passage)
  reveals: List<(Int, Int)> = [],   // (fact, passage)
  choices: List<(Int, Str)> = [],   // (passage, scene), since the scene may be further down
  checks: List<(Check, Int)> = [],  // each with the number of its own line in the file
  scene_tail: Int = 0,              // the passage that this scene's choices follow
  last_text: Str = "",              // the last line of the file that wasn't blank
}

fn Draft.add(edit self, line: Line) {
  from line

  if has_misleading_break(line.text) { fail mistakes.Problem.odd_break }
  if is_prose(line.text) and not is_prose(in_ascii(line.text)) { fail mistakes.Problem.wide_mark }
  if line.text.is_empty() { return }

  above = replace(edit @last_text, line.text)
  if line.text.starts_with("#") { return }

  if line.text.strip_prefix("==") is some(name) {
    @add_heading(line, checked_name(name))
  } else if not is_marked_up(line.text) and is_marked_up(visible_part(line.text)) {
    char = line.text.chars.first_where(char => is_invisible(char)) else panic("the two differ")
    fail mistakes.Problem.disguised_line(char)
  } else if @scenes.is_empty() {
    fail mistakes.Problem.no_scene
  } else if line.text.strip_prefix("->") is some(choice) {
    @add_choice(line, checked_name(choice.cut(':').0))
  } else if line.text.strip_prefix("+") is some(names) {
    @add_reveals(names, above)
  } else if is_check(line.text) {
    @add_checks(line, above)
  } else if line.text.starts_with("=") {
    // Reading a mistyped "= inn" or "=> inn" as prose would silently change the routes.
    fail mistakes.Problem.bad_heading
  } else if is_arrow(visible_part(line.text)) {
    fail mistakes.Problem.bad_arrow
  } else {
    @add_prose(line)
  }
}

fn has_misleading_break(text: Str) -> Bool {
  unicode.split_where(text, char => is_break(char))[1..].any(part => {
    below = visible_part(part)
    is_list_of_facts(text) or is_list_of_facts(below) or below.starts_with("=") or is_arrow(below)
  })
}

// Says whether trimmed text would be accepted as prose.
fn is_prose(text: Str) -> Bool {
  seen = visible_part(text)
  not (is_marked_up(text) or is_marked_up(seen) or is_arrow(seen) or has_misleading_break(text))
}

fn in_ascii(text: Str) -> Text {
  text.chars
    .map(char => if 0xff01 <= Int(char) <= 0xff5e {
      Char(u8(Int(char) - 0xff01 + '!'))
    } else {
      char
    })
    .map(char => "{char}")
    .join("")
}

fn is_break(char: Char) -> Bool {
  char is '\u{b}' | '\u{c}' | '\r' | '\u{85}' | '\u{2028}' | '\u{2029}'
}

// Says whether trimmed text is anything but prose.
fn is_marked_up(text: Str) -> Bool {
  text.is_empty() or text[0] is '#' | '=' | '+' or text.starts_with("->") or is_check(text)
}

fn is_list_of_facts(text: Str) -> Bool { text.starts_with("+") or is_check(text) }

// A mark is prose if it stands alone, or is followed at once by what can't begin a name.
fn is_check(text: Str) -> Bool {
  ['?' | '!', next, ..] = text.char_list() else return false
  next.is_space() or (is_name_char(next) and next is not '0'..='9' | '_' | '-' | '.')
}

// Says whether trimmed text begins with "→", or has just dashes and spaces before its first ">".
fn is_arrow(text: Str) -> Bool {
  (shaft, after) = text.cut('>')
  text.starts_with("→")
    or (after is not none
      and not shaft.is_empty()
      and shaft.chars.all(char => char is '-' | '–' | '—' or char.is_space()))
}

fn visible_part(text: Str) -> Text {
  unicode.trim(unicode.split_where(text, char => is_invisible(char)).join(""))
}

fn is_invisible(char: Char) -> Bool {
  char is '\u{2800}' | '\u{fff9}' | '\u{fffa}' | '\u{fffb}' | '\u{fffc}'
    or (not char.is_space() and (char.is_unsafe_to_print() or unicode.is_default_ignorable(char)))
}

fn Draft.add_heading(edit self, line: Line, name: Str) {
  from line, name

  @scene_tail = @start_passage(line)
  if @scenes.put(name, @scene_tail) is not none { fail mistakes.Problem.repeated_scene(name) }
}

fn Draft.add_choice(edit self, line: Line, scene: Str) {
  from line, scene

  passage = @start_passage(line)
  @exits.push((@scene_tail, passage))
  @choices.push((passage, scene))
}

fn Draft.add_prose(edit self, line: Line) {
  from line

  if @last_passage() != @scene_tail { fail mistakes.Problem.prose_after_choice }

  if @reveals.last() is some((_, revealer)) and revealer == @scene_tail {
    passage = @start_passage(line)
    @exits.push((@scene_tail, passage))
    @scene_tail = passage
  } else {
    @lines.push(line)
  }
}

fn Draft.add_reveals(edit self, names: Str, above: Str) {
  from names

  if names.is_empty() { fail mistakes.Problem.no_facts }
  if above.starts_with("#") { fail mistakes.Problem.facts_below_comment }

  for name in names.words() {
    fact = @facts.position_or_insert(checked_fact(name), ())
    @reveals.push((fact, @last_passage()))
  }
}

fn Draft.add_checks(edit self, line: Line, above: Str) {
  from line

  if above.starts_with("#") { fail mistakes.Problem.check_below_comment }

  for name in line.text[1..].words() {
    check = Check { line: @lines.size - 1, mark: line.text[0], fact: checked_fact(name) }
    if not @checks.any(earlier => earlier.0 == check) { @checks.push((check, line.number)) }
  }
}

fn Draft.start_passage(edit self, line: Line) -> Int {
  from line

  @passage_starts.push(@lines.size)
  @lines.push(line)
  @last_passage()
}

fn Draft.last_passage(self) -> Int { @passage_starts.size - 1 }

fn Draft.finish(take self) -> Story {
  if @scenes.is_empty() { fail mistakes.Mistake { line_number: 1, problem: :no_scene } }

  var unknown = List<mistakes.Mistake>()
  for (passage, scene) in @choices {
    if @scenes.get(scene) is some(target) {
      @exits.push((passage, target))
    } else {
      line_number = @lines[@passage_starts[passage]].number
      unknown.push(mistakes.Mistake { line_number, problem: :unknown_scene(scene) })
    }
  }

  for (check, line_number) in @checks {
    if not @facts.has(check.fact) {
      unknown.push(mistakes.Mistake { line_number, problem: :unknown_fact(check.fact) })
    }
  }

  if unknown.min_by(mistake => mistake.line_number) is some(first) { fail first }

  Story {
    scene_names: @scenes.keys(),
    scene_starts: @scenes.map((_, passage) => @passage_starts[passage]),
    fact_names: @facts.keys(),
    exits: Groups.of_pairs(@passage_starts.size, @exits),
    revealers: Groups.of_pairs(@facts.size, @reveals),
    passage_starts: @passage_starts,
    lines: @lines,
    checks: @checks.map(found => found.0),
  }
}

// A name can't start with a digit or hold a colon, so "12" and "mill:2" can each mean one line.
fn checked_name(untrimmed: Str) -> Str {
  name = unicode.trim(untrimmed)
  if name.is_empty() or name[0] is '0'..='9' | '_' | '-' | '.' {
    fail mistakes.Problem.bad_name(name)
  }

  chars = name.char_list()
  for at, char in chars {
    is_spelling = is_joiner_or_selector(char) and at > 0 and Int(chars[at - 1]) >= 128
    if not is_name_char(char) and not is_spelling { fail mistakes.Problem.bad_name(name) }
  }

  name
}

fn checked_fact(untrimmed: Str) -> Str {
  name = checked_name(untrimmed)
  if name.ends_with(".") or name.chars.any(char => char is '，' | '、' | '。') {
    fail mistakes.Problem.punctuated_fact(name)
  }

  name
}

// Beyond ASCII, any visible character will do, since many scripts need more than letters.
fn is_name_char(char: Char) -> Bool {
  if Int(char) < 128 {
    char is 'a'..='z' | 'A'..='Z' | '0'..='9' | '_' | '-' | '.'
  } else {
    not char.is_space() and not is_invisible(char)
  }
}

fn is_joiner_or_selector(char: Char) -> Bool {
  Int(char) is 0x180b..=0x180f | 0x200c | 0x200d | 0xfe00..=0xfe0f | 0xe_0100..=0xe_01ef
}
