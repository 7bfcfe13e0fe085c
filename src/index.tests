import system { FakeDisk }
import ./formats
import ./indexes { file_of, index_of, open }
import ./model { Model, random_story }
import ./pages
import ./playing { Step }
import ./report

with Fs, Disk, FileInfo, FileControl = FakeDisk.new()

type SmallLimit = Int where 0 <= it <= 8

// Finds one of a model's lines, which count from 0 through the whole story.
fn Index.model_line(edit self, line: Int) -> Line {
  @find_line("{2 * line + 1}") else panic("a model's lines have the odd numbers")
}

fn Index.text(edit self, line: Line) -> Text {
  script.with_text(edit @columns, line, text => text.utf8_lossy())
}

test "every lookup agrees with the model" (seed: Int, max_deltas: SmallLimit) {
  model = random_story(seed)
  var index = index_of(model.source(), max_deltas)
  lines = List.filled_by(model.lines.size, line => index.model_line(line))
  expect index.fact_count() == model.fact_count
  for fact in 0..model.fact_count {
    expect index.find_fact("f{fact}") == fact
    expect lines.map(line => index.verdict(line, fact)) == model.verdicts(fact)
  }
}

test "every lookup agrees with the model in an index that was never saved" (seed: Int) {
  model = random_story(seed)
  var index = Index.in_memory(file_of(model.source().replace("Prose.", "Prose. ".repeat(100))))
  lines = List.filled_by(model.lines.size, line => index.model_line(line))
  for fact in 0..model.fact_count {
    expect lines.map(line => index.verdict(line, fact)) == model.verdicts(fact)
  }
}

test "all of a line's verdicts at once agree with the model" (seed: Int, max_deltas: SmallLimit) {
  model = random_story(seed)
  var index = index_of(model.source(), max_deltas)
  by_fact = List.filled_by(model.fact_count, fact => model.verdicts(fact))
  for number, reached in model.verdicts(0) {
    line = index.model_line(number)
    expect index.verdicts(line)
      == reached.map(_ => by_fact.filter_map(verdicts => verdicts[number]))
  }
}

test "a line stores just what differs from its dominator" (seed: Int) {
  model = random_story(seed)
  var index = index_of(model.source())
  lines = List.filled_by(model.lines.size, line => index.model_line(line))
  by_fact = List.filled_by(model.fact_count, fact => model.verdicts(fact))
  for number, reached in model.verdicts(0) {
    line = lines[number]
    expect index.is_reachable(line.scene) == (reached is not none)
    if reached is none { continue }

    dominator = model.dominator(number)
    expect index.dominator(line)
      == dominator.map(above => Spot { scene: lines[above].scene, position: lines[above].position })

    var runs = List<Run>()
    (first, end) = index.records_in(line.scene)
    for record in first..end {
      if index.position_of(record) == line.position { runs.append(index.delta(record)) }
    }

    for fact, verdicts in by_fact {
      before = if dominator is some(above) { verdicts[above] } else { some(Verdict.impossible) }
      stored = runs.first_where(run => run.start <= fact < run.end).map(run => run.verdict())
      expect stored == if verdicts[number] == before { none } else { verdicts[number] }
    }
  }
}

test "every line is found by its number, and by its scene" (seed: Int, indent: u8) {
  // Indenting the lines gives the scenes waypoints, and makes some lines longer than a page.
  model = random_story(seed)
  var index = index_of(model.source().replace("\n", "\n" + "     ".repeat(indent)))
  var scene = "", position: Size = 0
  for number, written in model.lines {
    if written.text.strip_prefix("== ") is some(name) { (scene, position) = (name, 0) }
    line = index.model_line(number)
    expect line.position == position and index.text(line) == written.text
    expect index.find_line("{scene}:{position}") == line
    expect index.find_line("{2 * number + 2}") is none
    position += 1
  }
}

test "what isn't in the story isn't found" {
  var index = index_of("== mill\nQuiet.\n+ key\n== église\n== Inn")
  expect ["mill", "église", "Inn"].map(name => index.find_line(name)?.number) == [1, 4, 5]
  for reference in ["", "0", "6", "mil", "zoo", "mill:", "mill:2", "mill:-1", "Inn:1", "key"] {
    expect index.find_line(reference) is none
  }

  expect index.find_line("mill:99999999999999999999") is none
  for name in ["", "a", "Key", "keys", "mill"] { expect index.find_fact(name) is none }
}

test "a lookup in a long scene doesn't read the lines far above it" {
  var file = file_of("== long\n" + "A line of prose.\n".repeat(1000))
  file[3 * pages.page_size] ^= 1
  var index = open(file)
  expect index.find_line("long:900")?.number == 901 and index.find_line("901")?.position == 900
  expect index.find_line("long:200") fails Damaged {}
}

test "choices are found, however far below their heading they are" {
  prose_size = each(0, 300, 5000)
  var index = index_of("== a\n" + "A line of prose.\n".repeat(prose_size) + "-> a\n\n".repeat(900))
  for choice in [0, 1, 500, 899] {
    expect index.find_line("a:{1 + prose_size + choice}")?.number == 2 + prose_size + 2 * choice
  }
}

test "damage to the version doesn't turn checks into prose" {
  var file = file_of("== a\n{"A line of prose.\n".repeat(200)}== b\n? x\nOne.\n+ x\nTwo.\n")
  file[formats.signature.size] = 2
  expect open(file) fails Damaged {}
}

// Returns a file without its checksums.
fn contents_of(file: [u8]) -> List<u8> {
  copy file[..file.size - 4 * file.size.ceil_div(pages.page_size + 4)]
}

fn open_forged(contents: [u8]) -> Index {
  var file = List<u8>(), writer = pages.Writer.new()
  writer.add(contents, bytes => file.extend(bytes))
  writer.finish(bytes => file.extend(bytes))
  open(file)
}

test "a lookup doesn't read the deltas above a snapshot" {
  var source = "== long\n"
  for fact in 0..100 { source.add("A line.\n+ f{fact}\n") }

  // The first fact's delta is one byte, which comes just before the second's. Spoil it.
  var contents = contents_of(file_of(source, 9))
  at = try contents.find_last_bytes([0b0_10, 0b1_10, 0b10_10])
  contents[at] = 0x80
  var index = open_forged(contents)
  for position in 2..=100 {
    line = try index.find_line("long:{position}")
    if position < 2 + 9 {
      expect index.verdict(line, 0) fails Damaged {}
    } else {
      expect index.verdict(line, 0) == :certain
    }
  }
}

// Plays the model's story from its opening, taking the route's choices. A step is a model's line,
// and whether it reveals the fact. Returns the steps that a route should list, up to its last line.
fn play(model: Model, steps: [(Int, Bool)], fact: Int) -> List<(Int, Bool)> {
  goal = steps[steps.size - 1].0
  var choices = steps[..steps.size - 1].filter(step => model.lines[step.0].text.starts_with("->"))
  var played = List<(Int, Bool)>(), line = 0
  loop {
    if choices.is_empty() and line == goal { return played + [(line, false)] }

    here = model.lines[line]
    reveals = here.facts.has(fact)
    if played.is_empty() or reveals or here.text.starts_with("->") { played.push((line, reveals)) }
    if here.text.starts_with("->") { expect choices.remove(0).0 == line }
    if model.lines[here.next[0]].text.starts_with("->") {
      line = if choices.is_empty() { goal } else { choices[0].0 }
      expect here.next.has(line)
    } else {
      line = here.next[0]
    }
  }
}

test "a route can be played, and exists just when the verdict says so" (seed: Int, pick: u8) {
  model = random_story(seed)
  if model.fact_count == 0 { return }

  var index = index_of(model.source())
  fact = Int(pick) % model.fact_count
  for number, verdict in model.verdicts(fact) {
    line = index.model_line(number)
    found = index.routes(line, fact)
    expect found.missing.is_empty() == (verdict is none | some(:certain))
    expect found.revealing.is_empty() == (verdict is none | some(:impossible))
    for (route, with_fact) in [(found.missing, false), (found.revealing, true)] {
      if route.is_empty() { continue }

      steps = route.map(step => {
        listed = script.line_at(edit index.columns, step.spot.scene, step.spot.position)
        (listed.number / 2, step.reveals)
      })

      expect steps == play(model, steps, fact) and steps[steps.size - 1].0 == number
      expect steps.any(step => step.1) == with_fact
    }
  }
}

// Returns the model's lines along a route.
fn Index.model_lines(edit self, route: [Step]) -> List<Int> {
  route.map(step => script.line_at(edit @columns, step.spot.scene, step.spot.position).number / 2)
}

test "a brief route agrees with the model, and does what it says whatever the player picks" (
  seed: Int,
) {
  model = random_story(seed, max_facts: 1, near_chance: 0.8)
  var index = index_of(model.source())
  for number in 0..model.lines.size {
    line = index.model_line(number)
    for fact in 0..min(model.fact_count, 3) {
      full = index.routes(line, fact)
      found = index.routes(line, fact, :brief)
      for (whole, brief, with_fact) in [
        (full.missing, found.missing, false),
        (full.revealing, found.revealing, true),
      ] {
        lines = index.model_lines(brief)
        expect lines == model.brief(index.model_lines(whole), fact)
        if whole.is_empty() { continue }

        expect brief.any(step => step.reveals) == with_fact
        for player in 0..4 {
          expect model.learns_by_following(lines, fact, player) == with_fact
        }
      }
    }
  }
}

// Returns all that the commands print about a story whose first fact is "first".
fn all_answers(file: [u8]) -> List<Text?> {
  var index = open(file) catch Damaged(_) { return List.filled(4, none) }
  List.filled_by(4, question => answer_to(edit index, question) catch Damaged(_) { none })
}

fn answer_to(edit index: Index, question: Int) -> Text? {
  var out = List<u8>()
  if question == 0 {
    report.lines(edit index, bytes => out.extend(bytes))
    return out.utf8_lossy()
  }

  line = index.find_line("end:1") else return "no such line"
  fact = index.find_fact("first") else return "no such fact"
  if question == 1 {
    report.facts(edit index, line, bytes => out.extend(bytes))
  } else if question == 2 {
    verdict = index.verdict(line, fact)
    out.extend(report.answer(edit index, line, "first", verdict))
  } else {
    found = index.routes(line, fact)
    out.extend(report.routes(edit index, found, "first").join(""))
  }

  out.utf8_lossy()
}

test "wherever a file is damaged or cut short, an answer is refused or is still right" {
  set_time_limit(120s)
  var source = "== start\n-> end\n-> long\n== long\n+ first\n"
  for fact in 0..40 { source.add("{"A line of prose. ".repeat(3)}\n+ f{fact}\n") }
  source.add("-> end\n== end\nThe end.\n")
  var file = file_of(source, 2), answered = 0
  right = all_answers(file)
  expect file.size > 3 * pages.page_size and right.all(answer => answer is not none)

  for at in 0..file.size {
    original = file[at]
    file[at] ^= u8(1) << (at % 8)
    answers = all_answers(file)
    for question, answer in answers { expect answer is none or answer == right[question] }
    answered += answers.count(answer => answer is not none)
    file[at] = original
    expect all_answers(file[..at]).all(answer => answer is none)
  }

  // Damage in a page that a question doesn't read is no reason to refuse it.
  expect answered > 0
}

// Asks every kind of question, and returns how many were refused.
fn count_refusals(contents: [u8]) -> Int {
  var index = open_forged(contents) catch _ { return 1 }
  var refusals = 0
  report.lines(edit index, _ => {}) catch _ { refusals += 1 }
  _ = index.find_fact("y") catch _ { refusals += 1 }
  for reference in ["a", "a:1", "4", "b", "b:1", "c", "9", "d"] {
    line = (index.find_line(reference) catch _ { none }) else {
      refusals += 1
      continue
    }

    _ = index.verdict(line, 1) catch _ { refusals += 1 }
    report.facts(edit index, line, _ => {}) catch _ { refusals += 1 }
    for detail in Detail.all {
      {
        found = index.routes(line, 1, detail)
        _ = report.routes(edit index, found, "y")
      } catch _ {
        refusals += 1
      }
    }
  }

  refusals
}

test "wrong bytes behind a good checksum can't crash or hang a lookup" {
  set_time_limit(120s)
  source = "== a\n+ x\n-> b\n-> c\n== b\n+ y z\n-> c\n== c\n-> b\n== d"
  var contents = contents_of(file_of(source, 1)), refusals = 0
  expect count_refusals(contents) == 0

  for at in 0..contents.size {
    original = contents[at]
    for wrong in [original ^ 1, original ^ 6, original ^ 0xff] {
      contents[at] = wrong
      refusals += count_refusals(contents)
    }

    contents[at] = original
  }

  expect refusals > 0
}
