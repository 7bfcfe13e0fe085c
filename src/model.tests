// Random stories, and what the spec says about them. This works on single lines, one fact at a
// time, and calls none of the program's code.
import random
import ./verdicts { Verdict }

// `next` has the lines that can follow this one, and `facts` the numbers of those that it reveals.
pub data Line { text: Text, facts: List<Int>, next: List<Int> }

// Fact n is named "f{n}", and facts are numbered in the order of their first mention.
pub data Model { lines: List<Line> = [], fact_count: Int = 0 }

// A line that reveals anything reveals up to `max_facts` facts, most of them for the first time.
// `near_chance` is how likely a choice is to lead to one of the next two scenes.
pub fn random_story(
  seed: Int,
  max_facts: Int = 2,
  max_scenes: Int = 9,
  near_chance: F64 = 0.6,
) -> Model {
  var rng = random.new(seed), model = Model {}
  var headings = List<Int>(), choices = List<(Int, Int)>()
  scene_count = 1 + rng.below(max_scenes)
  for scene in 0..scene_count {
    headings.push(model.lines.size)
    var tail = model.add_line("== s{scene}", none, edit rng, max_facts)
    for _ in 0..rng.below(3) { tail = model.add_line("Prose.", tail, edit rng, max_facts) }
    for _ in 0..rng.between(if scene == 0 { 1 } else { 0 }, 3) {
      is_near = scene + 1 < scene_count and rng.chance(near_chance)
      target = if is_near {
        min(scene + 1 + rng.below(2), scene_count - 1)
      } else {
        rng.below(scene_count)
      }

      choices.push((model.add_line("-> s{target}: Go", tail, edit rng, max_facts), target))
    }
  }

  for (choice, target) in choices { model.lines[choice].next.push(headings[target]) }
  model
}

fn Model.add_line(edit self, text: Str, after: Int?, edit rng: random.Rng, max_facts: Int) -> Int {
  var facts = List<Int>()
  for _ in 0..if rng.chance(0.4) { 1 + rng.below(max_facts) } else { 0 } {
    if @fact_count > 0 and rng.chance(0.4) {
      facts.push(rng.below(@fact_count))
    } else {
      facts.push(@fact_count)
      @fact_count += 1
    }
  }

  if after is some(previous) { @lines[previous].next.push(@lines.size) }
  @lines.push(Line { text, facts, next: [] })
  @lines.size - 1
}

// Line n is at line 2n + 1 of the text, and is followed by its facts or a blank line.
pub fn Model.source(self) -> Text {
  var source = ""
  for line in @lines {
    names = line.facts.map(fact => " f{fact}").join("")
    source.add("{line.text}\n{if names.is_empty() { "" } else { "+" }}{names}\n")
  }

  source
}

// `number` is where the line that's checked is in the text.
pub data Check { line: Int, number: Int, mark: Text, fact: Int }

// Returns a text that also has random checks, before and after each line's facts, and lists them
// without their repeats.
pub fn Model.source_with_checks(self, seed: Int) -> (Text, List<Check>) {
  var rng = random.new(seed), rows = List<Text>(), checks = List<Check>()
  for line, written in @lines {
    rows.push(written.text)
    number = rows.size
    for _ in 0..if @fact_count > 0 { rng.below(3) } else { 0 } {
      mark = if rng.chance(0.5) { "?" } else { "!" }
      facts = List.filled_by(1 + rng.below(3), _ => rng.below(@fact_count))
      rows.push("{" ".repeat(rng.below(2))}{mark}{" ".repeat(rng.below(2))}{names_of(facts)}")
      for fact in facts { checks.push_unique(Check { line, number, mark, fact }) }
    }

    if not written.facts.is_empty() {
      rows.insert(rng.between(number, rows.size), "+ {names_of(written.facts)}")
    }
  }

  (rows.join("\n") + "\n", checks)
}

fn names_of(facts: [Int]) -> Text { facts.map(fact => "f{fact}").join(" ") }

// Returns the verdict on a fact at each line, or none for a line that's unreachable. It follows
// every route, and notes at each line whether one has arrived with the fact, and one without.
pub fn Model.verdicts(self, fact: Int) -> List<Verdict?> {
  var arrived = List.filled(@lines.size, [false, false])
  var waiting: List<(Int, Bool)> = [(0, false)]
  while waiting.pop() is some((line, knows)) {
    if replace(edit arrived[line][Int(knows)], true) { continue }
    knows_after = knows or @lines[line].facts.has(fact)
    for next in @lines[line].next { waiting.push((next, knows_after)) }
  }

  arrived.map(ways => verdict_of(some_miss: ways[0], some_reveal: ways[1]))
}

// Says whether a route reaches `line` without passing `avoiding` on the way.
pub fn Model.reaches(self, line: Int, avoiding: Int) -> Bool {
  var seen = Set<Int>(), waiting: List<Int> = [0]
  while waiting.pop() is some(here) {
    if here == line { return true }
    if here == avoiding or seen.has(here) { continue }
    seen.add(here)
    waiting.extend(@lines[here].next)
  }

  false
}

// The last line that every route to a reachable line has to pass, which is the one that can't be
// reached without each of the others.
pub fn Model.dominator(self, line: Int) -> Int? {
  needed = List.filled_by(@lines.size, n => n).filter(other => not @reaches(line, avoiding: other))
  needed.first_where(last => needed.all(other => other == last or not @reaches(last, other)))
}

// Returns all of the choices in a choice's scene, or nothing for any other line.
fn Model.choices_beside(self, line: Int) -> List<Line> {
  if not @lines[line].text.starts_with("->") { return [] }

  above = @lines.first_where(other => other.next.has(line)) else panic("a choice follows a line")
  above.next.map(choice => @lines[choice])
}

// Returns the lines that a brief route lists, given those of the full one.
pub fn Model.brief(self, route: [Int], fact: Int) -> List<Int> {
  goal = route.last() else return []
  way = route[..route.size - 1]
  var stays = way.map(line => Set.of(@choices_beside(line).map(choice => choice.next)).size != 1)
  reveals = List.filled_by(way.size, at => at).filter(at => @lines[way[at]].facts.has(fact))
  if reveals.is_empty() {
    for at, line in way {
      if @choices_beside(line).any(choice => choice.facts.has(fact)) { stays[at] = true }
    }
  } else if not reveals.any(at => stays[at]) {
    stays[reveals[0]] = true
  }

  List.filled_by(way.size, at => at).filter(at => stays[at]).map(at => way[at]) + [goal]
}

// Plays the story until all of these lines have been seen in order, picking any choice if the next
// of them isn't on offer. Says whether the player knows the fact before the last.
pub fn Model.learns_by_following(self, lines: [Int], fact: Int, seed: Int) -> Bool {
  var rng = random.new(seed), line = 0, seen = 0, knows = false
  for _ in 0..2 * @lines.size {
    if line == lines[seen] { seen += 1 }
    if seen == lines.size { return knows }

    here = @lines[line]
    knows = knows or here.facts.has(fact)
    line = if here.next.has(lines[seen]) {
      lines[seen]
    } else {
      rng.choice(here.next) else panic("the player came to an ending")
    }
  }

  panic("the player is lost")
}

table verdict_of(some_miss: Bool, some_reveal: Bool) -> Verdict? {
  false | false => none
  false | true  => :certain
  true  | true  => :possible
  true  | false => :impossible
}
