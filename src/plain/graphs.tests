// Graphs for tests, and a slow, plain way to ask about them.
import random
import ../v1/groups { Groups }

// Most edges are short, which gives deep trees of dominators, and loops with several ways in.
pub fn random_graph(seed: Int) -> Groups {
  var rng = random.new(seed), edges = List<(Int, Int)>()
  size = 1 + rng.below(24)
  for node in 0..size {
    for _ in 0..1 + rng.below(3) {
      target = if rng.chance(0.15) { rng.below(size) } else { node - 1 + rng.below(5) }
      if 0 <= target < size { edges.push((node, target)) }
    }
  }

  Groups.of_pairs(size, edges)
}

// Says which nodes can be reached from `start`, without entering the node `avoiding`.
pub fn reached_from(exits: Groups, start: Int, avoiding: Int? = none) -> List<Bool> {
  var reached = List.filled(exits.key_count(), false), waiting: List<Int> = [start]
  while waiting.pop() is some(node) {
    if reached[node] or avoiding == node { continue }
    reached[node] = true
    waiting.extend(exits.at(node))
  }

  reached
}
