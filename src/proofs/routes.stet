part of routes

// Why the search's links can be traced back, and why it misses no state.

// Each state is deeper than the one that led to it, so tracing a route back comes to an end.
spec data Depths { of: List<Int> }

spec fn Depths.with_step(self, before: Int, state: Int) -> Depths {
  if not 0 <= before < @of.size or not 0 <= state < @of.size { return self }
  Depths { of: @of.with_item_at(state, @of[before] + 1) }
}

pub spec fn Search.is_for(self, graph: Graph) -> Bool {
  @head <= @tail <= @queue.size
    and is_traceable(graph, @came_from, @depths)
    and is_frontier(graph, @came_from, @queue[@head..@tail])
}

spec fn next_state(graph: Graph, state: Int, choice: Int) -> Int {
  if not 0 <= choice < graph.choices.items.size { return 0 }
  2 * graph.choices.items[choice] + Int(state % 2 == 1 or walks.is_tagged(graph.reveals, choice))
}

spec fn is_seen(came_from: [u32], state: Int) -> Bool {
  0 <= state < came_from.size and came_from[state] != 0
}

spec fn has_step(graph: Graph, before: Int, state: Int) -> Bool {
  any choice in 0..graph.choices.items.size {
    graph.choices.has(before / 2, choice) and next_state(graph, before, choice) == state
  }
}

spec fn is_traceable(graph: Graph, came_from: [u32], depths: Depths) -> Bool {
  graph.is_whole()
    and came_from.size == depths.of.size == 2 * graph.passage_counts.size
    and is_seen(came_from, 0)
    and (every depth in depths.of { depth >= 0 })
    and every state in 1..came_from.size {
      if is_seen(came_from, state) { comes_from(graph, came_from, depths, state) }
    }
}

spec fn comes_from(graph: Graph, came_from: [u32], depths: Depths, state: Int) -> Bool {
  if not 0 <= state < came_from.size or came_from.size != depths.of.size { return false }

  before = came_from[state] - 1
  is_seen(came_from, before)
    and depths.of[before] < depths.of[state]
    and has_step(graph, before, state)
}

spec fn is_finished(graph: Graph, came_from: [u32], state: Int) -> Bool {
  every choice in 0..graph.choices.items.size {
    if graph.choices.has(state / 2, choice) { is_seen(came_from, next_state(graph, state, choice)) }
  }
}

spec fn is_waiting(waiting: [Visit], state: Int) -> Bool {
  any visit in waiting { visit.state == state }
}

// Only a state that's waiting can lead to one that hasn't been seen.
spec fn is_frontier(graph: Graph, came_from: [u32], waiting: [Visit]) -> Bool {
  (every visit in waiting { is_seen(came_from, visit.state) })
    and every state in 0..came_from.size {
      if is_seen(came_from, state) {
        is_waiting(waiting, state) or is_finished(graph, came_from, state)
      }
    }
}

spec fn has_room(graph: Graph, queue: [Visit], head: Int, tail: Int) -> Bool {
  if not 0 <= head < tail <= queue.size { return false }

  scene = queue[head].state / 2
  scene + 1 < graph.choices.starts.size
    and tail + graph.choices.starts[scene + 1] - graph.choices.starts[scene] < queue.size
}

spec fn unseen(came_from: [u32]) -> Int { came_from.count(entry => entry == 0) }

spec fn steps_left(waiting: [Visit]) -> Int { waiting.sum(visit => Int(visit.passages_left) + 1) }

spec fn has_moved_on(
  came_before: [u32],
  waited: [Visit],
  came_from: [u32],
  waiting: [Visit],
) -> Bool {
  unseen(came_from) < unseen(came_before)
    or (unseen(came_from) == unseen(came_before) and steps_left(waiting) < steps_left(waited))
}

// `hops` go from `start` to `end`, but are listed last first.
spec fn is_walk_back(graph: Graph, hops: [Hop], start: Int, end: Int) -> Bool {
  start == (if hops.size == 0 { end } else { Int(hops[hops.size - 1].scene) })
    and every i, hop in hops {
      graph.choices.has(hop.scene, hop.choice)
        and graph.choices.items[hop.choice] == if i == 0 { end } else { Int(hops[i - 1].scene) }
    }
}

proof fn waiting_longer(graph: Graph, came_from: [u32], waiting: [Visit], again: Visit) {
  require is_frontier(graph, came_from, waiting) and waiting.size > 0
  require again.state == waiting[0].state and again.passages_left < waiting[0].passages_left
  claim is_frontier(graph, came_from, waiting[1..] + [again])
  claim steps_left(waiting[1..] + [again]) < steps_left(waiting)
}

proof fn seeing_a_state(
  graph: Graph,
  came_from: [u32],
  depths: Depths,
  waiting: [Visit],
  choice: Int,
  found: Visit,
) {
  require is_traceable(graph, came_from, depths) and is_frontier(graph, came_from, waiting)
  require waiting.size > 0 and graph.choices.has(waiting[0].state / 2, choice)
  require found.state == next_state(graph, waiting[0].state, choice)
  require found.state < came_from.size and came_from[found.state] == 0
  claim is_traceable(
    graph,
    came_from.with_item_at(found.state, waiting[0].state + 1),
    depths.with_step(waiting[0].state, found.state),
  )
  claim is_frontier(
    graph,
    came_from.with_item_at(found.state, waiting[0].state + 1),
    waiting + [found],
  )
}

proof fn leaving_a_state(graph: Graph, came_from: [u32], waiting: [Visit]) {
  require is_frontier(graph, came_from, waiting) and waiting.size > 0
  require is_finished(graph, came_from, waiting[0].state)
  claim is_frontier(graph, came_from, waiting[1..])
  claim steps_left(waiting[1..]) < steps_left(waiting)
}

// Once nothing is waiting, the search has seen all that a walk can arrive at.
proof fn finds_all(graph: Graph, came_from: [u32]) {
  require graph.is_whole() and is_seen(came_from, 0) and is_frontier(graph, came_from, [])
  claim every scene in 0..graph.passage_counts.size {
    (if arrives(graph.choices, graph.reveals, scene, false) { is_seen(came_from, 2 * scene) })
      and (if arrives(graph.choices, graph.reveals, scene, true) {
        is_seen(came_from, 2 * scene + 1)
      })
  }

  scenes = range_list(0, graph.passage_counts.size)
  bound = Bound {
    without_tag: scenes.map(scene => is_seen(came_from, 2 * scene)),
    with_tag: scenes.map(scene => is_seen(came_from, 2 * scene + 1)),
  }

  walks.arrives_only_within(graph.choices, graph.reveals, bound)
}
