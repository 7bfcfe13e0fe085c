// Finds an example route from the opening to a passage, which misses a fact or reveals it.
import ./groups { Groups }

// A route to look for. `reveals` says of each passage whether it reveals the fact.
pub data Goal { reveals: List<Bool>, passage: Size, with_fact: Bool }

pub spec fn Goal.fits(self, exits: Groups) -> Bool {
  exits.is_graph() and 0 < @reveals.size == exits.starts.size - 1
}

// Returns the passages along a shortest such route, if there is one.
pub fn find(exits: Groups, goal: Goal) -> List<Int>? {
  proved require goal.fits(exits)
  claim never panics
  claim if result is some(route) {
    every passage in route { 0 <= passage < goal.reveals.size }
  }

  // The route starts at the opening, ends at the goal, and only takes steps that the story has.
  claim if result is some(route) {
    route.size > 0
      and route[0] == 0
      and route[route.size - 1] == goal.passage
      and every i in 1..route.size { is_linked(exits, route[i - 1], route[i]) }
  }

  // It passes the fact before its end if that was asked for, and otherwise it doesn't.
  claim if result is some(route) {
    goal.with_fact == any i in 0..route.size - 1 { goal.reveals.get(route[i]) == true }
  }

  search(exits, goal)
}

// One way of arriving at a passage. `previous` is the position of the visit that it came from.
data Visit { passage: Int, has_fact: Bool, previous: Int? }

// A breadth-first search that may visit each passage twice: once with the fact, and once without.
fn search(exits: Groups, goal: Goal) -> List<Int>? {
  proved require goal.fits(exits)
  claim if result is some(route) {
    leads_on(exits, goal, route, 0, false, goal.passage, goal.with_fact)
  }

  var visits: List<Visit> = [Visit { passage: 0, has_fact: false, previous: none }]
  var is_seen = List.filled(goal.reveals.size, [false, false])
  var at = 0
  while visits.get(at) is some(visit) {
    invariant 0 <= at and is_seen.size == goal.reveals.size and are_visits(exits, goal, visits)

    if visit.passage == goal.passage and visit.has_fact == goal.with_fact {
      return trace_back(visits, at, proof_only(exits), proof_only(goal))
    }

    has_fact = visit.has_fact or goal.reveals[visit.passage]
    for passage in exits.at(visit.passage) {
      if not replace(edit is_seen[passage][Int(has_fact)], true) {
        visits.push(Visit { passage, has_fact, previous: at })
      }
    }

    at += 1
  }

  none
}

fn trace_back(
  visits: [Visit],
  last: Int,
  exits: ProofOnly<Groups>,
  goal: ProofOnly<Goal>,
) -> List<Int> {
  proved require 0 <= last < visits.size and are_visits(exits, goal, visits)
  claim leads_on(exits, goal, result, 0, false, visits[last].passage, visits[last].has_fact)

  var route = List<Int>()
  var next: Int? = last
  while next is some(at) {
    invariant if next is some(earlier) {
      0 <= earlier < visits.size
        and leads_on(
          exits,
          goal,
          [visits[earlier].passage] + route.reversed(),
          visits[earlier].passage,
          visits[earlier].has_fact,
          visits[last].passage,
          visits[last].has_fact,
        )
    } else {
      leads_on(exits, goal, route.reversed(), 0, false, visits[last].passage, visits[last].has_fact)
    }

    route.push(visits[at].passage)

    next = visits[at].previous
  }

  route.reverse()
  route
}

// The rest is for the proofs.

spec fn is_linked(exits: Groups, source: Int, target: Int) -> Bool {
  0 <= source < exits.starts.size - 1
    and 0 <= exits.starts[source] <= exits.starts[source + 1] <= exits.items.size
    and exits.items[exits.starts[source]..exits.starts[source + 1]].has(target)
}

spec fn are_visits(exits: Groups, goal: Goal, visits: [Visit]) -> Bool {
  every at in 0..visits.size { is_visit(exits, goal, visits, at) }
}

spec fn is_visit(exits: Groups, goal: Goal, visits: [Visit], at: Int) -> Bool {
  visit = visits.get(at) else return false
  if not 0 <= visit.passage < goal.reveals.size { return false }

  earlier = visit.previous else return visit.passage == 0 and not visit.has_fact
  0 <= earlier < at
    and is_linked(exits, visits[earlier].passage, visit.passage)
    and visit.has_fact
      == (visits[earlier].has_fact or goal.reveals.get(visits[earlier].passage) == true)
}

spec fn leads_on(
  exits: Groups,
  goal: Goal,
  route: [Int],
  start: Int,
  had_fact: Bool,
  end: Int,
  has_fact: Bool,
) -> Bool {
  route.first() == start
    and route.last() == end
    and (every passage in route { 0 <= passage < goal.reveals.size })
    and (every i in 1..route.size { is_linked(exits, route[i - 1], route[i]) })
    and has_fact == (had_fact or any i in 0..route.size - 1 { goal.reveals.get(route[i]) == true })
}
