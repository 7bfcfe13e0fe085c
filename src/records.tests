import ./model { random_story }
import ./plain/indexer as plain_indexer
import ./plain/story as plain_story
import ./story

// Counts the deltas that a lookup reads, if it starts at `start` and finds its fact in none.
fn chain_length(bases: [Int], chosen: [Int], start: Int) -> Int {
  if chosen.has(start) { return 0 }
  if start == 0 { 1 } else { 1 + chain_length(bases, chosen, bases[start]) }
}

fn choose(bases: [Int], max_deltas: Size) -> List<Int> {
  records = bases.map(base => Record { delta_end: 0, position: 0, base: u32(base) })
  choose_snapshots(records, max_deltas)
}

type SmallLimit = Int where 0 <= it <= 4

test "no chain is too long, and snapshots are rare" (steps_up: List<u8>, max_deltas: SmallLimit) {
  var bases: List<Int> = [0]
  for step in steps_up { bases.push(max(bases.size - 1 - Int(step) % 4, 0)) }

  chosen = choose(bases, max_deltas)
  for record in 0..bases.size { expect chain_length(bases, chosen, record) <= max_deltas }
  expect chosen.size * (max_deltas + 1) <= bases.size
}

test "a hub's choices share one snapshot" {
  bases = List.filled_by(1000, record => (record - 1).clamp(0, 2))
  expect choose(bases, 3) == [0] and choose(bases, 1) == [0, 2]
}

test "as much is stored as the plain indexer stores" (seed: Int, max_deltas: SmallLimit) {
  source = random_story(seed, max_scenes: 30).source()
  (parsed, _) = story.parse(source)
  flow = Flow.of(parsed.choices)
  records = Records.of(parsed, flow)
  snapshots = records.snapshots(parsed.fact_count, max_deltas)

  plain = plain_indexer.build(plain_story.parse(source), max_deltas)
  expect records.deltas.size == plain.delta_bytes
  expect snapshots.count == plain.snapshot_count and snapshots.bytes.size == plain.snapshot_bytes
}
