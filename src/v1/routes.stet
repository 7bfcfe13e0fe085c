// Finds an example route from the opening to a passage, which misses a fact or reveals it.
import ./groups { Groups }

// A route to look for. `reveals` says of each passage whether it reveals the fact.
pub data Goal { reveals: List<Bool>, passage: Size, with_fact: Bool }

// Returns the passages along a shortest such route, if there is one.
pub fn find(exits: Groups, goal: Goal) -> List<Int>? {
  // The route starts at the opening, ends at the goal, and only takes steps that the story has.
  claim if result is some(route) {
    route.size > 0
      and route[0] == 0
      and route[route.size - 1] == goal.passage
      and every i in 1..route.size { exits.links(route[i - 1], route[i]) }
  }

  // It passes the fact before its end if that was asked for, and otherwise it doesn't.
  claim if result is some(route) {
    goal.with_fact == any i in 0..route.size - 1 { goal.reveals.get(route[i]) == true }
  }

  route = try search(exits, goal)
  if not is_route(exits, goal, route) { panic("the search found a route that isn't real") }
  route
}

fn is_route(exits: Groups, goal: Goal, route: [Int]) -> Bool {
  if route.first() != 0 or route.last() != goal.passage { return false }

  var has_fact = false
  for i in 1..route.size {
    if not exits.links(route[i - 1], route[i]) { return false }
    if goal.reveals.get(route[i - 1]) == true { has_fact = true }
  }

  has_fact == goal.with_fact
}

// One way of arriving at a passage. `previous` is the position of the visit that it came from.
data Visit { passage: Int, has_fact: Bool, previous: Int? }

// A breadth-first search that may visit each passage twice: once with the fact, and once without.
fn search(exits: Groups, goal: Goal) -> List<Int>? {
  var visits: List<Visit> = [Visit { passage: 0, has_fact: false, previous: none }]
  var is_seen = List.filled(goal.reveals.size, [false, false])
  var at = 0
  while visits.get(at) is some(visit) {
    if visit.passage == goal.passage and visit.has_fact == goal.with_fact {
      return trace_back(visits, at)
    }

    has_fact = visit.has_fact or goal.reveals[visit.passage]
    for passage in exits.at(visit.passage) {
      if not replace(edit is_seen[passage][Int(has_fact)], true) {
        visits.push(Visit { passage, has_fact, previous: at })
      }
    }

    at += 1
  }

  none
}

fn trace_back(visits: [Visit], last: Int) -> List<Int> {
  var route = List<Int>()
  var next: Int? = last
  while next is some(at) {
    route.push(visits[at].passage)
    next = visits[at].previous
  }

  route.reverse()
  route
}
