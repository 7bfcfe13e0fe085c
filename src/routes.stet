// Finds example routes from the opening to a scene, which miss a fact or reveal it.
part proofs/routes

import ./groups { Groups }
import ./walks { Bound, Hop, arrives, is_walk, takes_tag }

// A route's length counts its choices, and the passages of the scenes that it leaves.
pub data Graph {
  choices: read Groups,
  passage_counts: List<u32>,  // for each scene
  reveals: List<Bool>,        // for each choice, whether it or its scene's body reveals the fact
}

pub spec fn Graph.is_whole(self) -> Bool {
  @choices.forms_graph()
    and @passage_counts.size == @choices.starts.size - 1
    and @reveals.size == @choices.items.size
}

// A breadth-first search that may visit each scene twice: once with the fact, and once without. It
// only goes as far as it has to, and carries on from there when it's asked for another route.
//
// A *state* is twice a scene's number, plus 1 if the fact is known there.
pub type Search {
  came_from: List<u32>,  // for each state, 1 more than the one that first led to it, or 0
  queue: List<Visit>,    // only the visits from `head` up to `tail` are in use
  head: Size = 0,
  tail: Size = 1,
  depths: ProofOnly<Depths>,
}

// A state, and how many of its scene's passages are left before the choices.
data Visit { state: u32 = 0, passages_left: u32 = 0 }

pub fn Search.new(graph: Graph) -> Search {
  proved require graph.is_whole()
  claim result.is_for(graph)

  var came_from = List.filled(2 * graph.passage_counts.size, u32(0))
  came_from[0] = 1
  Search {
    came_from,
    queue: [Visit { state: 0, passages_left: graph.passage_counts[0] }],
    depths: proof_only(Depths { of: came_from.map(_ => 0) }),
  }
}

// Returns the hops of a shortest route to a scene's heading, if there is one.
pub fn Search.find(edit self, graph: Graph, goal: u32, with_fact: Bool) -> List<Hop>? {
  proved require @is_for(graph) and goal < graph.passage_counts.size
  claim @is_for(graph)
  claim never panics
  claim terminates

  // A route is found whenever there is one.
  claim (result is not none) == arrives(graph.choices, graph.reveals, goal, with_fact)

  // It only takes the story's choices, and passes the fact just if that was asked for.
  claim if result is some(route) {
    is_walk(graph.choices, route, goal) and takes_tag(graph.reveals, route) == with_fact
  }

  state = state_of(goal, with_fact)
  while @came_from[state] == 0 {
    decreases (unseen(@came_from), steps_left(@queue[@head..@tail]))

    if @head == @tail {
      proof finds_all(graph, @came_from)
      return none
    }

    @make_room(graph)
    (@head, @tail) = advance(graph, edit @came_from, edit @queue, @head, @tail, edit @depths)
  }

  route = @trace_back(graph, state)
  route
}

// Moves the visits to the front of the queue, and leaves room for at least the first one's choices.
fn Search.make_room(edit self, graph: Graph) {
  proved require @is_for(graph) and @head < @tail
  claim @head < @tail and has_room(graph, @queue, @head, @tail)
  claim @queue[@head..@tail] == old @queue[@head..@tail]

  size = @tail - @head
  @queue.copy_items(@head, 0, size)
  @queue.grow_to(2 * size + graph.choices.at(@queue[0].state / 2).size + 1024, Visit {})
  (@head, @tail) = (0, size)
}

// Moves visits on by one step each, until the queue is empty or full, and returns its new bounds.
// They keep their order, which decides between routes that are equally short: the one with the
// earlier choice wins.
fn advance(
  graph: Graph,
  edit came_from: [u32],
  edit queue: [Visit],
  first: Size,
  end: Size,
  edit depths: ProofOnly<Depths>,
) -> (Size, Size) {
  proved require first < end and has_room(graph, queue, first, end)
  proved require is_traceable(graph, came_from, depths)
    and is_frontier(graph, came_from, queue[first..end])
  claim result.0 <= result.1 <= queue.size
  claim is_traceable(graph, came_from, depths)
  claim is_frontier(graph, came_from, queue[result.0..result.1])
  claim has_moved_on(old came_from, old queue[first..end], came_from, queue[result.0..result.1])

  var head: Size = first, tail: Size = end
  while head < tail {
    invariant if head == first {
      tail == end and queue == old queue and came_from == old came_from
    } else {
      has_moved_on(old came_from, old queue[first..end], came_from, queue[head..tail])
    }

    spec (came_before, waiting) = (came_from, queue[head..tail])
    visit = queue[head]
    first_choice = Int(graph.choices.starts[visit.state / 2])
    end_choice = Int(graph.choices.starts[visit.state / 2 + 1])
    if tail + end_choice - first_choice >= queue.size { break }

    head += 1
    if visit.passages_left > 0 {
      queue[tail] = Visit { ..visit, passages_left: visit.passages_left - 1 }
      tail += 1
      proof waiting_longer(graph, came_from, waiting, queue[tail - 1])
      continue
    }

    // Whether a state is new can't be predicted, so it's written either way.
    spec old_tail = tail
    for choice in first_choice..end_choice {
      invariant old_tail <= tail <= old_tail + choice - first_choice
      invariant queue[head - 1..old_tail] == waiting
      invariant is_traceable(graph, came_from, depths)
      invariant is_frontier(graph, came_from, queue[head - 1..tail])
      invariant every done in first_choice..choice {
        came_from[next_state(graph, visit.state, done)] != 0
      }

      invariant unseen(came_from) == unseen(came_before) - (tail - old_tail)

      spec (came_earlier, waited) = (came_from, queue[head - 1..tail])
      state = state_after(graph, visit.state, choice)
      before = came_from[state]
      is_new = Int(before == 0)
      came_from[state] = before | ((visit.state + 1) * u32(is_new))
      queue[tail] = Visit { state, passages_left: graph.passage_counts[state / 2] }
      tail += is_new

      // This is only for the proof, so it adds no branch.
      if is_new == 1 {
        proof seeing_a_state(graph, came_earlier, depths, waited, choice, queue[tail - 1])
        prove came_from == came_earlier.with_item_at(state, visit.state + 1)
        depths = proof_only(depths.with_step(visit.state, state))
      }

      prove if is_new == 0 {
        came_from == came_earlier and queue[head - 1..tail] == waited
      }
    }

    proof leaving_a_state(graph, came_from, queue[head - 1..tail])
  }

  (head, tail)
}

fn Search.trace_back(self, graph: Graph, last: u32) -> List<Hop> {
  proved require is_traceable(graph, @came_from, @depths)
  proved require last < @came_from.size and @came_from[last] != 0
  claim is_walk(graph.choices, result, last / 2)
  claim takes_tag(graph.reveals, result) == (last % 2 == 1)

  var route = List<Hop>(), state = last
  while state != 0 {
    invariant is_walk_back(graph, route, state / 2, last / 2)
    invariant (state % 2 == 1 or takes_tag(graph.reveals, route)) == (last % 2 == 1)
    decreases @depths.of[state]

    before = @came_from[state] - 1
    var choice = graph.choices.starts[before / 2]
    while state_after(graph, before, choice) != state {
      invariant any later in choice..graph.choices.starts[before / 2 + 1] {
        next_state(graph, before, later) == state
      }

      decreases graph.choices.items.size - choice

      choice += 1
    }

    route.push(Hop { scene: before / 2, choice })
    state = before
  }

  route.reverse()
  route
}

inline fn state_of(scene: u32, has_fact: Bool) -> u32 { 2 * scene + u32(Int(has_fact)) }

inline fn state_after(graph: Graph, state: u32, choice: Int) -> u32 {
  claim result == next_state(graph, state, choice)

  state_of(graph.choices.items[choice], graph.reveals[choice]) | (state & 1)
}
