import system { FakeDisk }
import ../model { Model, random_story }
import ../plain/indexer
import ../plain/story
import ../plain/writer { write_pages }

with Fs, Disk, FileInfo, FileControl = FakeDisk.new()

fn open(contents: [u8]) -> Index {
  var file = List<u8>()
  write_pages(contents, bytes => file.extend(bytes))
  Fs.files["index"] = file
  Index.open("index")
}

type SmallLimit = Int where 0 <= it <= 8

fn index_of(source: Str, max_deltas: Size = 64) -> Index {
  open(indexer.build(story.parse(source), max_deltas).contents)
}

test "every lookup agrees with the model" (seed: Int, max_deltas: SmallLimit) {
  model = random_story(seed)
  var index = index_of(model.source(), max_deltas)
  expect index.line_count() == model.lines.size and index.fact_count() == model.fact_count
  for fact in 0..model.fact_count {
    expect index.find_fact("f{fact}") == fact
    for line, expected in model.verdicts(fact) { expect index.verdict(line, fact) == expected }
  }
}

test "all of a line's verdicts at once agree with the model" (seed: Int, max_deltas: SmallLimit) {
  model = random_story(seed)
  var index = index_of(model.source(), max_deltas)
  by_fact = List.filled_by(model.fact_count, fact => model.verdicts(fact))
  for line, reached in model.verdicts(0) {
    expected = reached.map(_ => by_fact.filter_map(verdicts => verdicts[line]))
    expect index.verdicts(line) == expected
  }
}

test "a line stores just what differs from its dominator" (seed: Int) {
  model = random_story(seed)
  var index = index_of(model.source())
  by_fact = List.filled_by(model.fact_count, fact => model.verdicts(fact))
  for line, reached in model.verdicts(0) {
    expect (index.changes(line) is none) == (reached is none)
    changes = index.changes(line) else continue
    expect changes.dominator == model.dominator(line)
    for fact, verdicts in by_fact {
      before = if changes.dominator is some(above) {
        verdicts[above]
      } else {
        some(Verdict.impossible)
      }

      stored =
        changes.runs.first_where(run => run.start <= fact < run.end).map(run => run.verdict())
      expect stored == if verdicts[line] == before { none } else { verdicts[line] }
    }
  }
}

test "every line is found by its number, and by its scene" (seed: Int) {
  model = random_story(seed)
  var index = index_of(model.source()), scene = "", position: Size = 0
  for line, written in model.lines {
    if written.text.strip_prefix("== ") is some(name) { (scene, position) = (name, 0) }
    expect index.line(line) == Line { number: 2 * line + 1, scene, position, text: written.text }
    expect index.find_line("{2 * line + 1}") == line and index.find_line("{2 * line + 2}") is none
    expect index.find_line("{scene}:{position}") == line
    position += 1
  }
}

test "what isn't in the story isn't found" {
  var index = index_of("== mill\nQuiet.\n+ key\n== église\n== Inn")
  expect index.find_line("mill") == 0 and index.find_line("église") == 2
  expect index.find_line("Inn") == 3
  for reference in ["", "0", "6", "mil", "zoo", "mill:", "mill:2", "mill:-1", "Inn:1", "key"] {
    expect index.find_line(reference) is none
  }

  expect index.find_line("mill:99999999999999999999") is none
  for name in ["", "a", "Key", "keys", "mill"] { expect index.find_fact(name) is none }
}

test "a lookup doesn't read the deltas above a snapshot" {
  var source = "== long\n"
  for fact in 0..100 { source.add("A line.\n+ f{fact}\n") }

  // The first fact's delta is one byte, which comes just before the second's. Spoil it.
  var contents = indexer.build(story.parse(source), 9).contents
  at = try contents.find_bytes([0b0_10, 0b1_10, 0b10_10])
  contents[at] = 0x80
  var index = open(contents)
  for line in 2..2 + 9 { expect index.verdict(line, 0) fails Damaged {} }
  for line in 2 + 9..=100 { expect index.verdict(line, 0) == :certain }
}

// Plays the model's story from its opening, taking the route's choices. Returns the steps that a
// route should list, up to the route's last line.
fn play(model: Model, steps: [Step], fact: Int) -> List<Step> {
  var choices =
    steps[..steps.size - 1].filter(step => model.lines[step.line].text.starts_with("->"))
  var played = List<Step>(), line: Size = 0
  loop {
    if choices.is_empty() and line == steps[steps.size - 1].line { return played + [Step { line }] }

    here = model.lines[line]
    reveals = here.facts.has(fact)
    if played.is_empty() or reveals or here.text.starts_with("->") {
      played.push(Step { line, reveals })
    }

    if here.text.starts_with("->") { expect choices.remove(0).line == line }
    if model.lines[here.next[0]].text.starts_with("->") {
      line = if choices.is_empty() { steps[steps.size - 1].line } else { choices[0].line }
      expect here.next.has(line)
    } else {
      line = here.next[0]
    }
  }
}

test "a route can be played, and exists just when the verdict says so" (seed: Int, pick: u8) {
  model = random_story(seed)
  if model.fact_count == 0 { return }

  var index = index_of(model.source())
  fact = Int(pick) % model.fact_count
  for line, verdict in model.verdicts(fact) {
    missing = index.route(line, fact, with_fact: false)
    revealing = index.route(line, fact, with_fact: true)
    expect (missing is not none) == (verdict is some(:possible | :impossible))
    expect (revealing is not none) == (verdict is some(:possible | :certain))
    for (route, with_fact) in [(missing, false), (revealing, true)] {
      steps = route else continue
      expect steps == play(model, steps, fact) and steps[steps.size - 1].line == line
      expect steps.any(step => step.reveals) == with_fact
    }
  }
}

// Asks every kind of question about a line, and returns how many were refused.
fn count_refusals(contents: [u8], line: Size) -> Int {
  var index = open(contents) catch _ { return 1 }
  var refusals = 0
  _ = index.find_line("b:1") catch _ { refusals += 1 }
  _ = index.find_fact("y") catch _ { refusals += 1 }
  _ = index.line(line) catch _ { refusals += 1 }
  _ = index.verdict(line, 1) catch _ { refusals += 1 }
  _ = index.verdicts(line) catch _ { refusals += 1 }
  _ = index.changes(line) catch _ { refusals += 1 }
  _ = index.route(line, 1, with_fact: line % 2 == 0) catch _ { refusals += 1 }
  refusals
}

test "wrong bytes behind a good checksum can't crash or hang a lookup" {
  set_time_limit(120s)
  source = "== a\n+ x\n-> b\n-> c\n== b\n+ y z\n-> c\n== c\n-> b\n== d"
  var contents = indexer.build(story.parse(source), 1).contents, refusals = 0
  for line in 0..8 { expect count_refusals(contents, line) == 0 }

  for at in 0..contents.size {
    original = contents[at]
    for wrong in [original ^ 1, original ^ 6, original ^ 0xff] {
      contents[at] = wrong
      for line in 0..8 { refusals += count_refusals(contents, line) }
    }

    contents[at] = original
  }

  expect refusals > 0
}
