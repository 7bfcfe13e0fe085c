import ./model { Model, random_story }
import ./plain/analysis as plain_analysis
import ./plain/flow as plain_flow
import ./plain/story as plain_story
import ./story

// Checks each heading's delta against the plain analysis, and each reveal against the model.
fn compare_with_model(model: Model) {
  source = model.source()
  (parsed, _) = story.parse(source)
  flow = Flow.of(parsed.choices)
  var analysis = Analysis.new(parsed, flow)

  plain = plain_story.parse(source)
  passages = plain_flow.Flow.of(plain.exits)
  plain_deltas = plain_analysis.find_deltas(passages, plain.revealers)
  for place, here in flow.places {
    var delta = List<u8>()
    analysis.visit(parsed, flow, place, edit delta)
    heading = plain.scene_starts[here.scene]
    passage = plain.passage_starts.partition_point(start => start < heading)
    expect passages.places[passage].map(found => plain_deltas[found][..]) == delta[..]
  }

  for number, found in parsed.reveals {
    if found.position >= parsed.scenes[found.scene].body_size { continue }
    before = model.verdicts(found.fact)[plain.scene_starts[found.scene] + found.position]
    is_repeat = parsed.reveals[..number].has(found)
    expect analysis.is_news[number] == (before is some(:impossible | :possible) and not is_repeat)
  }
}

test "the deltas are those of the plain analysis" (seed: Int) {
  compare_with_model(random_story(seed))
}

test "the deltas are the plain analysis's with several batches of facts" {
  set_time_limit(120s)
  models = List.filled_by(12, seed => random_story(seed, max_facts: 300))
  expect models.any(model => model.fact_count > 2 * batch_size)
  for model in models { compare_with_model(model) }
}

test "the deltas are the plain analysis's in large tangles of loops" {
  for seed in 0..20 { compare_with_model(random_story(seed, max_scenes: 80)) }
}

test "the deltas are the plain analysis's in long stories with many chapters" {
  set_time_limit(120s)
  models = List.filled_by(60, seed => random_story(seed, max_scenes: 60, near_chance: 0.95))
  expect models.count(model => Flow.of(story.parse(model.source()).0.choices).gates.size > 3) > 10
  for model in models { compare_with_model(model) }
}
