import ../plain/graphs { random_graph }

// Counts the passages of a shortest route, by trying all routes of each length in turn.
fn shortest_size(exits: Groups, goal: Goal) -> Int? {
  var ends = Set.of([(0, false)])
  for size in 1..=2 * exits.key_count() {
    if ends.has((goal.passage, goal.with_fact)) { return size }

    var next_ends = Set<(Int, Bool)>()
    for (passage, has_fact) in ends {
      for next in exits.at(passage) { next_ends.add((next, has_fact or goal.reveals[passage])) }
    }

    ends = next_ends
  }

  none
}

test "a shortest route is found whenever there's any" (seed: Int, step: u8, with_fact: Bool) {
  exits = random_graph(seed)
  reveals = List.filled_by(exits.key_count(), passage => (passage + 1) % (Int(step) + 1) == 0)
  for passage in 0..reveals.size {
    goal = Goal { reveals, passage, with_fact }
    expect find(exits, goal).map(route => route.size) == shortest_size(exits, goal)
  }
}

test "a route may have to pass its goal and come back" {
  ring = Groups.of_pairs(3, [(0, 1), (1, 2), (2, 1)])
  goal = Goal { reveals: [false, false, true], passage: 1, with_fact: true }
  expect find(ring, goal) == [0, 1, 2, 1]
  expect find(ring, Goal { ..goal, with_fact: false }) == [0, 1]
}
