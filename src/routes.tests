import ./graphs { graph_of, random_graph }

// Finds the length of a shortest route, by trying to shorten every route until none can be.
fn shortest_length(graph: Graph, goal: u32, with_fact: Bool) -> Int? {
  var lengths = Map.of_pairs([((u32(0), false), 0)]), is_settled = false
  while not is_settled {
    is_settled = true
    for (scene, has_fact), length in copy lengths {
      for choice in graph.choices.starts[scene]..graph.choices.starts[scene + 1] {
        next = (graph.choices.items[choice], has_fact or graph.reveals[choice])
        through_here = length + graph.passage_counts[scene] + 1
        if lengths.get(next) is some(known) and known <= through_here { continue }
        lengths[next] = through_here
        is_settled = false
      }
    }
  }

  lengths.get((goal, with_fact))
}

test "a shortest route is found whenever there's any" (seed: Int, step: u8, with_fact: Bool) {
  choices = random_graph(seed)
  graph = Graph {
    passage_counts: List.filled_by(choices.key_count(), scene => u32(1 + scene % 3)),
    reveals: List.filled_by(choices.items.size, choice => (choice + 1) % (Int(step) + 1) == 0),
    choices,
  }

  var search = Search.new(graph)
  for goal in 0..u32(graph.passage_counts.size) {
    route = search.find(graph, goal, with_fact)
    length = route.map(hops => hops.sum(hop => Int(graph.passage_counts[hop.scene]) + 1))
    expect length == shortest_length(graph, goal, with_fact)
  }
}

test "a route may have to pass its goal and come back" {
  ring = Graph {
    choices: graph_of(3, [(0, 1), (1, 2), (2, 1)]),
    passage_counts: [1, 1, 1],
    reveals: [false, false, true],
  }

  var search = Search.new(ring)
  expect search.find(ring, 1, true).map(route => route.map(hop => hop.scene)) == [0, 1, 2]
  expect search.find(ring, 1, false) == [Hop { scene: 0, choice: 0 }]
}

test "a hub can have more choices than the queue had room for" {
  size = 5000
  edges = List.filled_by(size - 2, n => (0, n + 1)) + [(size - 2, size - 1)]
  hub = Graph {
    choices: graph_of(size, edges),
    passage_counts: List.filled(size, 2),
    reveals: List.filled(edges.size, false),
  }

  var search = Search.new(hub)
  expect search.find(hub, u32(size - 1), false).map(route => route.map(hop => hop.scene))
    == [0, u32(size - 2)]
}
