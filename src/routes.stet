// Finds example routes from the opening to a scene, which miss a fact or reveal it.
import ./groups { Groups }

// A route's length counts its choices, and the passages of the scenes that it leaves.
pub data Graph {
  choices: Groups,
  passage_counts: List<u32>,  // for each scene
  reveals: List<Bool>,        // for each choice, whether it or its scene's body reveals the fact
}

// A choice that a route takes, which is `graph.choices.items[choice]`.
pub data Hop { scene: u32, choice: u32 }

// Says whether a hop is one of its scene's choices, and leads to `target`.
pub fn Graph.leads(self, hop: Hop, target: u32) -> Bool {
  @choices.starts.get(hop.scene) is some(first)
    and @choices.starts.get(Int(hop.scene) + 1) is some(end)
    and first <= hop.choice < end
    and @choices.items.get(hop.choice) == target
}

// A breadth-first search that may visit each scene twice: once with the fact, and once without. It
// only goes as far as it has to, and carries on from there when it's asked for another route.
//
// A *state* is twice a scene's number, plus 1 if the fact is known there.
pub type Search {
  came_from: List<u32>,  // for each state, 1 more than the one that first led to it, or 0
  queue: List<Visit>,    // only the visits from `head` up to `tail` are in use
  head: Size = 0,
  tail: Size = 1,
}

// A state, and how many of its scene's passages are left before the choices.
data Visit { state: u32 = 0, passages_left: u32 = 0 }

pub fn Search.new(graph: Graph) -> Search {
  var came_from = List.filled(2 * graph.passage_counts.size, u32(0))
  came_from[0] = 1
  Search { came_from, queue: [Visit { state: 0, passages_left: graph.passage_counts[0] }] }
}

// Returns the hops of a shortest route to a scene's heading, if there is one.
pub fn Search.find(edit self, graph: Graph, goal: u32, with_fact: Bool) -> List<Hop>? {
  // The route starts at the opening, ends at the goal, and only takes choices that the story has.
  claim if result is some(route) {
    scene_at(route, 0, goal) == 0
      and every i in 0..route.size { graph.leads(route[i], scene_at(route, i + 1, goal)) }
  }

  // It passes the fact if that was asked for, and otherwise it doesn't.
  claim if result is some(route) {
    with_fact == any i in 0..route.size { graph.reveals.get(route[i].choice) == true }
  }

  route = try @search(graph, goal, with_fact)
  if not is_route(graph, route, goal, with_fact) {
    panic("the search found a route that isn't real")
  }

  route
}

fn scene_at(route: [Hop], position: Int, goal: u32) -> u32 {
  if route.get(position) is some(hop) { hop.scene } else { goal }
}

fn is_route(graph: Graph, route: [Hop], goal: u32, with_fact: Bool) -> Bool {
  if scene_at(route, 0, goal) != 0 { return false }

  var has_fact = false
  for i in 0..route.size {
    if not graph.leads(route[i], scene_at(route, i + 1, goal)) { return false }
    if graph.reveals.get(route[i].choice) == true { has_fact = true }
  }

  has_fact == with_fact
}

fn Search.search(edit self, graph: Graph, goal: u32, with_fact: Bool) -> List<Hop>? {
  state = state_of(goal, with_fact)
  while @came_from[state] == 0 {
    if @head == @tail { return none }

    @make_room(graph)
    (@head, @tail) = advance(graph, edit @came_from, edit @queue, @head, @tail)
  }

  @trace_back(graph, state)
}

// Moves the visits to the front of the queue, and leaves room for at least the first one's choices.
fn Search.make_room(edit self, graph: Graph) {
  size = @tail - @head
  @queue.copy_items(@head, 0, size)
  @queue.grow_to(2 * size + graph.choices.at(@queue[0].state / 2).size + 1024, Visit {})
  (@head, @tail) = (0, size)
}

// Moves visits on by one step each, until the queue is empty or full, and returns its new bounds.
// They keep their order, which decides between routes that are equally short: the one with the
// earlier choice wins.
fn advance(
  graph: Graph,
  edit came_from: [u32],
  edit queue: [Visit],
  first: Size,
  end: Size,
) -> (Size, Size) {
  var head: Size = first, tail: Size = end
  while head < tail {
    visit = queue[head]
    first_choice = Int(graph.choices.starts[visit.state / 2])
    end_choice = Int(graph.choices.starts[visit.state / 2 + 1])
    if tail + end_choice - first_choice >= queue.size { break }

    head += 1
    if visit.passages_left > 0 {
      queue[tail] = Visit { ..visit, passages_left: visit.passages_left - 1 }
      tail += 1
      continue
    }

    // Whether a state is new can't be predicted, so it's written either way.
    for choice in first_choice..end_choice {
      state = state_after(graph, visit.state, choice)
      before = came_from[state]
      is_new = Int(before == 0)
      came_from[state] = before | ((visit.state + 1) * u32(is_new))
      queue[tail] = Visit { state, passages_left: graph.passage_counts[state / 2] }
      tail += is_new
    }
  }

  (head, tail)
}

fn Search.trace_back(self, graph: Graph, last: u32) -> List<Hop> {
  var route = List<Hop>(), state = last
  while state != 0 {
    before = @came_from[state] - 1
    var choice = graph.choices.starts[before / 2]
    while state_after(graph, before, choice) != state { choice += 1 }
    route.push(Hop { scene: before / 2, choice })
    state = before
  }

  route.reverse()
  route
}

inline fn state_of(scene: u32, has_fact: Bool) -> u32 { 2 * scene + u32(Int(has_fact)) }

inline fn state_after(graph: Graph, state: u32, choice: Int) -> u32 {
  state_of(graph.choices.items[choice], graph.reveals[choice]) | (state & 1)
}
