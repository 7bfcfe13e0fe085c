import ./graphs { random_graph, reached_from }

// Checks the search and the dominators against their definitions.
fn expect_right_dominators(exits: Groups) {
  found = search(exits)
  reached = reached_from(exits, 0)
  expect found.nodes.sorted() == List.filled_by(reached.size, n => n).filter(n => reached[n])

  without = List.filled_by(reached.size, node => reached_from(exits, 0, avoiding: node))
  for rank, dominator_rank in found.dominators() {
    if rank == 0 { continue }
    node = found.nodes[rank]
    dominator = found.nodes[dominator_rank]

    // Every route passes it, and it's the last such node: the others are all needed to reach it.
    expect dominator != node and not without[dominator][node]
    for other in found.nodes {
      if other != node and not without[other][node] { expect not without[other][dominator] }
    }
  }
}

test "a dominator is the last node that every route passes" (seed: Int) {
  expect_right_dominators(random_graph(seed))
}

test "every graph of four nodes" {
  for mask in 0..1 << 12 {
    // Edges to node 0 can't change any dominator, so these have none.
    edges = List.filled_by(12, bit => bit).filter(bit => (mask >> bit) & 1 == 1)
    expect_right_dominators(Groups.of_pairs(4, edges.map(bit => (bit / 3, 1 + bit % 3))))
  }
}

test "a very deep graph doesn't use up the stack" {
  size = 100_000
  ring = Groups.of_pairs(size, List.filled_by(size, node => (node, max((node + 1) % size, 1))))
  expect search(ring).dominators() == List.filled_by(size, rank => max(rank - 1, 0))
}
