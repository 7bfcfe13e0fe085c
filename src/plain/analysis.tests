import ../model { Model, random_story }
import ./story
import ../verdicts { Verdict, read_delta }

// Returns every verdict at every passage, by applying each delta to its dominator's verdicts.
fn replay(parsed: story.Story) -> List<List<Verdict>?> {
  flow = Flow.of(parsed.exits)
  nothing_known = List.filled(parsed.fact_names.size, Verdict.impossible)
  var rows = List<List<Verdict>>()
  for place, delta in find_deltas(flow, parsed.revealers) {
    var row = if place == 0 { copy nothing_known } else { copy rows[flow.dominators[place]] }
    for run in read_delta(delta, row.size) {
      // A delta holds nothing but real changes.
      expect row[run.start..run.end].all(before => Int(before) < Int(run.verdict()))
      row[run.start..run.end].fill(run.verdict())
    }

    rows.push(row)
  }

  flow.places.map(place => place.map(found => copy rows[found]))
}

fn compare_with_model(model: Model) {
  source = model.source()
  parsed = story.parse(source)
  rows = replay(parsed)
  for fact in 0..model.fact_count {
    for line, expected in model.verdicts(fact) {
      passage = parsed.passage_starts.partition_point(start => start <= line) - 1
      expect rows[passage].map(row => row[fact]) == expected
    }
  }
}

test "the deltas add up to the model's verdicts" (seed: Int) {
  compare_with_model(random_story(seed))
}

test "the deltas agree with the model with several batches of facts" {
  models = List.filled_by(12, seed => random_story(seed, max_facts: 300))
  expect models.any(model => model.fact_count > 2 * batch_size)
  for model in models { compare_with_model(model) }
}

test "the deltas agree with the model in large tangles of loops" {
  for seed in 0..20 { compare_with_model(random_story(seed, max_scenes: 80)) }
}

test "a route that misses a fact is found when it enters a loop from the far end" {
  parsed = story.parse("""
    == start
    -> a
      + key
    -> c
    == a
    -> b
    == b
    -> a
    -> c
    == c
    -> b
    """)

  rows = replay(parsed)
  for row in rows[3..] { expect row == [Verdict.possible] }
}

test "one run can span words and batches" {
  names = List.filled_by(1100, fact => "f{fact}").join(" ")
  source = "== a\n+ {names}\nAfter."
  parsed = story.parse(source)
  deltas = find_deltas(Flow.of(parsed.exits), parsed.revealers)
  expect read_delta(deltas[1], 1100) == [Run { start: 0, end: 1100, is_certain: true }]
}

test "a loop back to the opening makes a fact possible there" {
  expect replay(story.parse("== a\n+ key\n-> a")) == [[Verdict.possible], [Verdict.certain]]
}
