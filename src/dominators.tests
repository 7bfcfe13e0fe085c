import ./graphs { graph_of, random_graph, reached_from }

// Checks the search and the dominators against their definitions.
fn expect_right_dominators(exits: Groups) {
  found = Survey.of(exits)
  expect found.ranks.map(rank => rank != nothing) == reached_from(exits, 0)

  without = List.filled_by(exits.key_count(), node => reached_from(exits, 0, avoiding: node))
  for rank, ranked in found.ranked {
    node = ranked.node
    expect found.ranks[node] == rank
    if rank == 0 { continue }

    // Every route passes it, and it's the last such node: the others are all needed to reach it.
    dominator = found.ranked[ranked.dominator].node
    expect dominator != node and not without[dominator][node]
    for other in found.ranked.map(it => it.node) {
      if other != node and not without[other][node] { expect not without[other][dominator] }
    }

    var needed_edge = nothing
    for edge, target in exits.items {
      if target == node and not reached_from(exits, 0, without_edge: edge)[node] {
        needed_edge = u32(edge)
      }
    }

    expect ranked.only_way_in == needed_edge
  }
}

test "a dominator is the last node that every route passes" (seed: Int) {
  expect_right_dominators(random_graph(seed))
}

test "every graph of four nodes" {
  for mask in 0..1 << 12 {
    // Edges to node 0 can't change any dominator, so these have none.
    edges = List.filled_by(12, bit => bit).filter(bit => (mask >> bit) & 1 == 1)
    expect_right_dominators(graph_of(4, edges.map(bit => (bit / 3, 1 + bit % 3))))
  }
}

test "regions come whole, and edges only lead forward from them" (seed: Int) {
  exits = random_graph(seed)
  found = Survey.of(exits)
  reaches = List.filled_by(exits.key_count(), node => reached_from(exits, node))
  in_order = found.order.map(rank => found.ranked[rank])
  expect found.order.sorted() == List.filled_by(found.ranked.size, rank => u32(rank))
  for place, here in in_order {
    expect here.region == found.order[place] or here.region == in_order[place - 1].region
    for earlier in in_order[..place] {
      expect (earlier.region == here.region) == reaches[here.node][earlier.node]
      if earlier.region == here.region { expect reaches[earlier.node][here.node] }
    }
  }
}

test "a very deep graph doesn't use up the stack" {
  size = 100_000
  ring = graph_of(size, List.filled_by(size, node => (node, max((node + 1) % size, 1))))
  expect Survey.of(ring).ranked.map(ranked => Int(ranked.dominator))
    == List.filled_by(size, rank => max(rank - 1, 0))
}
