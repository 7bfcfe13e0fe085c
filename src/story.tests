import random
import unicode
import ./model { random_story }
import ./plain/story as plain

test "scenes, choices and reveals are numbered in the order of the text" {
  (story, outline) = parse("""
    # A comment
    == road
    It rains.
      + rain cold
    A fork.

    -> mill: Go left
      + left
    -> road
    == mill
      + cold
    """)

  expect outline.headings.map(heading => heading.number) == [2, 10]
  expect story.scenes.map(scene => scene.body_size) == [3, 1]
  expect story.choices == Groups { starts: [0, 2, 2], items: [1, 0] }
  expect story.reveals_in(0).map(found => (found.position, found.fact)) == [(1, 0), (1, 1), (3, 2)]
  expect story.reveals_in(1) == [Reveal { position: 0, scene: 1, fact: 1 }]
}

test "checks belong to the line above, count once there, and don't number the facts" {
  (story, outline) = parse("""
    == road
      !cold
    ?!
      ? cold rain cold
      + rain cold
      ! cold

      ?rain
    -> road
      ? rain
    """)

  expect story.scene_size(0) == 3 and outline.fact_names.at(0) == "rain".bytes
  expect outline.checks.map(check => (check.position, check.wanted, check.fact)) == [
    (0, :impossible, 1),
    (1, :certain, 1),
    (1, :certain, 0),
    (1, :impossible, 1),
    (2, :certain, 0),
  ]
}

test "a long scene has waypoints, which say where its lines are" {
  source = "\u{feff}== a\n" + "Some prose.\n\n".repeat(400) + "-> a: Again\n".repeat(400)
  (_, outline) = parse(source)
  expect outline.headings[0].offset == 3
    and outline.waypoints.size == source.size / waypoint_spacing
  for waypoint in outline.waypoints {
    expect waypoint.number == 1 + count_breaks(source[..waypoint.offset])
    expect waypoint.position == source[..waypoint.offset].lines().count(line => not line.is_empty())
  }
}

test "every line feed is found" (dense: List<Bool>, copies: u8) {
  block = dense.map(is_break => if is_break { u8('\n') } else { 'a' }).repeat(copies % 32)
  var breaks = [u16(0); block_size + 64]
  count = find_breaks(block.first_items(block_size), edit breaks)
  expect breaks[..count].map(at => Int(at)) == block.first_items(block_size).find_all_bytes("\n")
  expect find_breaks([u8('\n'); block_size], edit breaks) == block_size
}

// What both parsers find, in the same terms.
type Reading =
  | story(scenes: List<(Text, Int, Int)>, facts: List<Text>, checks: List<(Int, Bool, Text)>)
  | mistake(Mistake)

fn read_plainly(source: [u8]) -> Reading {
  story = plain.parse(source) catch mistake { return :mistake(mistake) }
  var scenes = List<(Text, Int, Int)>()
  for scene, start in story.scene_starts {
    end = story.scene_starts.get(scene + 1) else story.lines.size
    scenes.push((story.scene_names[scene], story.lines[start].number, end - start))
  }

  checks = story.checks.map(check => (check.line, check.mark == '?', "{check.fact}"))
  :story(scenes, story.fact_names.map(name => "{name}"), checks)
}

fn read_in_pieces(source: [u8], piece_size: Int) -> Reading {
  (story, outline) = {
    var parser = Parser.new()
    for piece in source.chunks(piece_size) { parser.add(piece) }
    parser.finish()
  } catch mistake {
    return :mistake(mistake)
  }

  scenes = List.filled_by(story.scenes.size, n => {
    heading = outline.headings[n]
    (outline.scene_names.at(heading.name).utf8_lossy(), heading.number, story.scene_size(n))
  })

  facts = outline.fact_names
  names = List.filled_by(facts.count(), fact => facts.at(fact).utf8_lossy())
  checks = outline.checks.map(
    it => (count_above(story, it.scene, it.position), it.wanted is :certain, names[it.fact])
  )
  :story(scenes, names, checks)
}

// Returns the number that a line has among all of the story's.
fn count_above(story: Story, scene: Int, position: Int) -> Int {
  List.filled_by(scene, earlier => story.scene_size(earlier)).sum() + position
}

const good_lines: List<Text> = [
  "",
  "# c",
  "Prose.",
  "- dash",
  "“Été”",
  "+ x",
  "+y é\tz",
  "\u{feff}Prose.",
  "\u{200f}- dash",
  "+ é\u{200d}x",
  "Soft\u{2028}break",
  "Two\u{2028}-\u{2028}> breaks",
  "— Who > whom?",
  "> LOOK → up",
  "? x",
  "!x",
  "?é\tx x\n+ x é",
  "!\u{a0}y\n? z y\n+ z y",
  "?!",
  "?",
  "!2",
]

const odd_lines: List<Text> = [
  "==",
  "== a",
  "==b",
  "== 1",
  "=",
  "=> a",
  "->",
  "-> a",
  "->b:",
  "-> c : d",
  "-> a b",
  "-> a: Go",
  "== b",
  "== b:",
  "-> b",
  "== ",
  "-> :",
  "-> a_name_that_has_thirty_two_bytes: Go",
  "== a_name_that_has_thirty_two_bytes",
  "== a_name_of_more_than_thirty_two_bytes",
  "+",
  "+ 2",
  "+ x.",
  "+ x.y x、y",
  "+ 2。",
  "! x，y",
  "?。",
  "== x.\n+ x.",
  "+ x \u{a0} y",
  "+ x\u{b}y",
  "+ \u{2003}x",
  "-",
  "\u{feff}",
  "\u{feff}== c",
  "\u{200f} \u{1}-> a",
  "-\u{200b}> a",
  "-\u{200b} > a",
  "\u{ad}+ x",
  "\u{2060}# c",
  "+ x\u{200d}",
  "+ é\u{200b}",
  "# c\r-> a",
  "Prose.\u{85}\u{c} \u{200f}+ x",
  "-> a: Go\u{2029}== c",
  "--> a",
  "\u{200f}→ a",
  "–\u{a0}—\r>",
  "Prose.\r— > a",
  "? 2",
  "! x,",
  "? x \u{a0} y",
  "?…",
  "! !",
  "?-x",
  "\u{200f}? x",
  "!\u{200b}x",
  "?\u{200b} x",
  "? \u{200b}",
  "\u{200f}?!",
  "\u{200f}? \u{200f}",
  "!\u{200b}",
  "-\u{200b}?x",
  "?\u{2028}x",
  "? x\rProse.",
  "Prose.\r!x",
  "Prose.\r?!",
  "Prose.\r?\rx",
  "# c\u{85} \u{200f}?\u{200b} x",
]

const spaces: List<Text> = ["", "", " ", "\t", "\r", "\u{b}", "\u{a0}", " \u{3000}"]

test "stories and mistakes are read as the plain parser reads them" (seed: Int) {
  var rng = random.new(seed)
  for _ in 0..20 {
    var source = copy ["", "== a\n", "\u{feff}== a\n"][rng.below(3)].bytes
    for _ in 0..rng.below(9) {
      lines = if rng.chance(0.3) { odd_lines[..] } else { good_lines[..] }
      line = "{try rng.choice(spaces)}{try rng.choice(lines)}{try rng.choice(spaces)}\n"
      source.extend(if rng.chance(0.1) { widened(line, edit rng) } else { line })
    }

    // The parser has a quicker way with lines that aren't near the end of a piece.
    if rng.chance(0.5) {
      source.extend("# This comment is here to keep the last line from the end.\n")
    }

    if rng.chance(0.3) { source.truncate(rng.below(source.size + 1)) }
    if rng.chance(0.1) { source.insert(rng.below(source.size + 1), 0xff) }
    expect read_in_pieces(source, 1 + rng.below(if rng.chance(0.5) { 40 } else { 400 }))
      == read_plainly(source)
  }
}

// What the parser makes of a text. It has either a story and its checks, or the line that's
// refused.
data Parsed {
  story: Story? = none,

  // For each check, the number that its line has among all of the story's, and what it asks.
  checks: List<(Int, Bool, Int)>? = none,
  refused_line: Int? = none,
}

fn parsed(source: [u8]) -> Parsed {
  (story, outline) = parse(source) catch mistake {
    return Parsed { refused_line: mistake.line_number }
  }

  checks = outline.checks.map(
    it => (count_above(story, it.scene, it.position), it.wanted is :certain, Int(it.fact))
  )
  Parsed { story, checks }
}

// These show as nothing, though Unicode gives them no property that says so.
const blanks: List<Char> = ['\u{2800}', '\u{fff9}', '\u{fffa}', '\u{fffb}', '\u{fffc}']

// Unicode has most of these below U+3200, and keeps the rest in a few blocks.
const unseen: List<Char> = [(0, 0x3200), (0xfe00, 0x1_0000), (0xe_0000, 0xe_0200)]
    .flat_map(((start, end)) => List.filled_by(end - start, n => start + n))
    .filter_map(code => Char.of(u32(code)))
    .filter(char => unicode.is_default_ignorable(char) or (Int(char) < 32 and not char.is_space()))
  + blanks

test "an unseen character, wherever it is, is refused or changes nothing" (seed: Int) {
  var rng = random.new(seed)
  source = random_story(seed, max_scenes: 3).source() + "# The end.\n"
  story = parsed(source).story else panic("a random story is valid")
  for at in 0..=source.size {
    read = parsed("{source[..at]}{try rng.choice(unseen)}{source[at..]}").story
    expect read is none or read == story
  }
}

test "a blank is read as any other unseen character is, at every place in every kind of line" {
  blank = each(blanks)
  for line in good_lines + odd_lines {
    chars = line.chars.map(char => "{char}")
    for at in 0..=chars.size {
      above = "== a\n+ x\n{chars[..at].join("")}"
      below = "{chars[at..].join("")}\n== b\n"
      expect parsed("{above}{blank}{below}") == parsed("{above}\u{3164}{below}")
      expect read_in_pieces("{above}{blank}{below}", 400) == read_plainly("{above}{blank}{below}")
    }
  }
}

test "a story is refused, or has the same choices and reveals, however a line ends" (seed: Int) {
  source = random_story(seed, max_scenes: 3).source().replace("\n\n", "\n")
  story = parsed(source).story else panic("a random story is valid")
  for ending in ["\r\n", "\r", "\u{b}", "\u{c}", "\u{85}", "\u{2028}", "\u{2029}"] {
    for at in source.find_all_bytes("\n") {
      read = parsed("{source[..at]}{ending}{source[at + 1..]}").story else continue
      expect read.choices == story.choices
      expect read.reveals.map(it => (it.scene, it.fact))
        == story.reveals.map(it => (it.scene, it.fact))
    }
  }
}

test "no check is lost or moved by an unseen character, wherever it is" (seed: Int) {
  var rng = random.new(seed)
  (source, checks) = random_story(seed, max_scenes: 3).source_with_checks(seed)
  expected = checks.map(check => (check.line, check.mark == "?", check.fact))
  expect parsed(source).checks == expected
  for at in 0..=source.size {
    read = parsed("{source[..at]}{try rng.choice(unseen)}{source[at..]}").checks
    expect read is none or read == expected
  }
}

test "no check is lost or moved by an odd line break before it or in it" (seed: Int) {
  (source, _) = random_story(seed, max_scenes: 3).source_with_checks(seed)
  for line_break in ["\r", "\u{b}", "\u{c}", "\u{85}", "\u{2028}", "\u{2029}"] {
    for mark in source.find_all_bytes("?") + source.find_all_bytes("!") {
      start = try source[..mark].find_last('\n')
      end = mark + source[mark..].find_or_end('\n')
      expect parsed("{source[..start]}{line_break}{source[start + 1..]}").checks is none
      expect parsed("{source[..end]}{line_break}f0{source[end..]}").checks is none
    }
  }
}

test "no check is moved by commenting out its line" (seed: Int) {
  (source, checks) = random_story(seed, max_scenes: 3).source_with_checks(seed)
  for check in checks {
    var rows = source.lines().map(row => "{row}")
    rows[check.number - 1] = "# {rows[check.number - 1]}\n"
    expect parsed(rows.join("\n")).checks is none
  }
}

// An arrow as a writer or an editor might make it.
fn random_arrow(edit rng: random.Rng) -> Text {
  dashes = ["-", "–", "—"]
  var parts: List<Text> = ["→"]
  if rng.chance(0.8) {
    shaft = ["-", "–", "—", " ", "\t", "\u{a0}", "\u{3000}"]
    parts = [dashes[rng.below(dashes.size)]]
    for _ in 0..rng.below(4) { parts.push(shaft[rng.below(shaft.size)]) }
    parts.push(">")
  }

  parts
    .map(part => if rng.chance(0.2) { "{unseen[rng.below(unseen.size)]} {part}" } else { part })
    .join("")
}

test "a choice is refused or kept, however its arrow is drawn" (seed: Int) {
  var rng = random.new(seed)
  source = random_story(seed, max_scenes: 3).source()
  story = parsed(source).story else panic("a random story is valid")
  for at in source.find_all_bytes("->") {
    for above in ["", "# A comment\n", "# A comment\u{2028}"] {
      read = parsed("{source[..at]}{above}{random_arrow(edit rng)}{source[at + 2..]}").story
      expect read is none or read == story
    }
  }
}

test "prose with dashes and arrows that aren't meant for a choice stays prose" {
  prose = each(
    "— Who's there?",
    "> LOOK",
    "North → the mill.",
    "- a list > a line",
    "---",
    "— → inn",
    "<- back",
    "⇒ inn",
    "\u{200f}– שלום >",
  )
  expect parsed("== a\n{prose}\n+ x").story == parsed("== a\nProse.\n+ x").story
}

// Types some of a text's ASCII as a Chinese or Japanese keyboard would.
fn widened(text: Str, edit rng: random.Rng) -> Text {
  var wide = ""
  for char in text.chars {
    is_wide = char is '!'..='~' and rng.chance(0.5)
    wide.push_char(
      if is_wide { Char.of(u32(Int(char) + 0xfee0)) else panic("it has a twin") } else { char }
    )
  }

  wide
}

test "a line that's typed in full width is refused, or means what it does in ASCII" (seed: Int) {
  var rng = random.new(seed)
  (source, _) = random_story(seed, max_scenes: 3).source_with_checks(seed)
  rows = source.replace("Prose.", each("Prose.", "?!", "- Prose.\n# Note.\nProse.")).lines()
  whole = rows.join("\n")
  for at, row in rows {
    // Only the marks are retyped, since a name in full width is another name.
    size = row.bytes.skip(0, markup)
    var retyped = rows.map(other => "{other}")
    retyped[at] = widened(row[..size], edit rng) + row[size..]
    read = parsed(retyped.join("\n"))
    expect read.story is none or read == parsed(whole)
  }
}

const markup = ascii_set(" #=+->?!")

fn is_prose(line: Str) -> Bool {
  parsed("== a\n{line}\n+ x").story == parsed("== a\nProse.\n+ x").story
}

test "prose with full-width characters is accepted just if it's prose in ASCII too" (seed: Int) {
  var rng = random.new(seed)
  for line in good_lines + odd_lines {
    ascii = "{try rng.choice(spaces)}{line.cut('\n').0}"
    wide = widened(ascii, edit rng)
    if is_prose(wide) { expect is_prose(ascii) }

    // After a mark that's still ASCII, any full-width character begins a name.
    if is_prose(ascii) and not wide.contains("?") and not wide.contains("!") {
      expect is_prose(wide)
    }
  }
}

test "every short line of marks in either width is read as the plain parser reads it" {
  marks = "#=+->?!a1.＃＝＋－＞？！ａ１．—→ \u{200b}\u{2028}".chars.map(char => "{char}")
  above = each("== a\n", "== a\nProse.\u{2028}")
  first = each(marks)
  for second in marks {
    for third in marks {
      source = "{above}{first}{second}{third}\n"
      expect read_in_pieces(source, 400) == read_plainly(source)
    }
  }
}

test "facts and checks that are punctuated like a sentence are refused, at their own line" (
  seed: Int,
) {
  var rng = random.new(seed)
  (source, _) = random_story(seed, max_scenes: 3).source_with_checks(seed)
  for at in source.find_all_bytes("f") {
    end = at + (try source[at..].find_in(gaps))
    is_last = source[end] == '\n'
    for mark in [",", ";", ".", "...", "，", "、", "。"] {
      // A full stop with no space after it would join two names into one, like "mill.key".
      is_joined = not is_last and not mark.ends_with(".") and rng.chance(0.5)
      expect parsed("{source[..end]}{mark}{source[end + Int(is_joined)..]}").refused_line
        == 1 + count_breaks(source[..at])
    }
  }
}

const gaps = ascii_set(" \n")

test "a scene's name may have a sentence's punctuation, and a fact's a full stop inside it" {
  scene = each("end.", "a，b", "、", "終。")
  expect parsed("== {scene}\n+ mill.key\n? mill.key\n-> {scene}").story
    == parsed("== a\n+ x\n-> a").story
}

test "a mark with full-width punctuation after it is still a check, and so is refused" {
  expect parsed("== a\n{each("?", "!")}{each("，", "、", "。")}").refused_line == 2
}

fn revealing_lines(story: Story) -> List<Int> {
  story.reveals.map(found => count_above(story, found.scene, found.position))
}

test "whichever lines are commented out, facts stay with their own line" (seed: Int) {
  var rng = random.new(seed)
  model = random_story(seed, max_scenes: 3)
  for _ in 0..20 {
    var source = "", owners = List<Int>(), kept = 0, has_orphans = false, has_headings = true
    for line in model.lines {
      is_cut = rng.chance(0.15)
      source.add("{if is_cut { " #" } else { "" }}{line.text}\n{" \r\n".repeat(rng.below(3))}")
      if is_cut and line.text.starts_with("==") { has_headings = false }
      if is_cut and rng.chance(0.5) {
        for fact in line.facts { source.add("# + f{fact}\n") }
      } else {
        for fact in line.facts {
          source.add("+ f{fact}\n")
          if is_cut { has_orphans = true } else { owners.push(kept) }
        }
      }

      if not is_cut { kept += 1 }
    }

    if parsed(source).story is some(story) {
      expect revealing_lines(story) == owners
    } else {
      expect has_orphans or not has_headings
    }
  }
}

test "`fits_together` passes what the parser makes, and refuses what the analysis couldn't use" {
  (whole, _) = parse("== a\n+ x\nProse.\n+ y\n-> b\n+ x\n== b\n== c\n+ y")
  expect whole.fits_together()

  var broken = whole
  match each(0..7) {
    0 => broken.reveals.swap(0, 1)
    1 => broken.reveals[2].position = 3
    2 => broken.reveals[3].scene = 1
    3 => broken.fact_count = 1
    4 => broken.scenes[1].body_size = 0
    5 => broken.scenes[1].first_reveal = 2
    else => broken.choices.items[0] = 3
  }

  expect not broken.fits_together()
}
