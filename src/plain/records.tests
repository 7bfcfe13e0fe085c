// Counts the deltas that a lookup reads, if it starts at `start` and finds its fact in none.
fn chain_length(bases: [Int], is_chosen: [Bool], start: Int) -> Int {
  if is_chosen[start] { return 0 }
  if start == 0 { 1 } else { 1 + chain_length(bases, is_chosen, bases[start]) }
}

type SmallLimit = Int where 0 <= it <= 4

test "no chain is too long, and snapshots are rare" (steps_up: List<u8>, max_deltas: SmallLimit) {
  var bases: List<Int> = [0]
  for step in steps_up { bases.push(max(bases.size - 1 - Int(step) % 4, 0)) }

  is_chosen = choose_snapshots(bases, max_deltas)
  for record in 0..bases.size { expect chain_length(bases, is_chosen, record) <= max_deltas }
  expect is_chosen.count(chosen => chosen) * (max_deltas + 1) <= bases.size
}

test "a hub's choices share one snapshot" {
  bases = List.filled_by(1000, record => (record - 1).clamp(0, 2))
  expect choose_snapshots(bases, 3) == List.filled_by(1000, record => record == 0)
  expect choose_snapshots(bases, 1) == List.filled_by(1000, record => record == 0 or record == 2)
}
