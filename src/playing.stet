// Works out the lines that an example route lists, from the parts of an index that it's given.
part brief, proofs/playing

import ./damage { Damaged }
import ./groups { Groups }
import ./routes { Graph, Search }
import ./verdicts { Verdict }
import ./walks { Hop, arrives, is_tagged, is_walk, scene_before, takes_tag }

// Which line is meant. `position` counts from the scene's heading, which has 0.
pub data Spot { scene: Size, position: Size }

Spot is Ordered

// A line along a route, and whether it reveals the fact that was asked about.
pub data Step { spot: Spot, reveals: Bool = false }

// A shortest route to a line that misses a fact, and one that reveals it. Each lists the opening,
// each choice, each line that reveals the fact, and the line itself, or is empty if there's none.
pub data Routes { missing: List<Step> = [], revealing: List<Step> = [] }

// All that a route needs to know about a story and one fact.
pub data Plot {
  choices: Groups,
  body_sizes: List<u32>,  // for each scene, its heading and prose, in lines
  reveals: List<Spot>,    // the lines that reveal the fact, in the order of the text
}

// Says whether a player could see just these lines on the way to `goal`, and so learn the fact, or
// not learn it. A line doesn't know its own facts, so the last step reveals nothing.
pub spec fn Plot.is_route(self, steps: [Step], goal: Spot, with_fact: Bool) -> Bool {
  steps.size > 0
    and steps[0].spot == Spot { scene: 0, position: 0 }
    and steps[steps.size - 1] == Step { spot: goal, reveals: false }
    and (every i in 1..steps.size { @can_follow(steps[i - 1], steps[i].spot) })
    and with_fact == any step in steps { step.reveals }
}

// A step says that it reveals the fact just if it does. The next is further down its scene, or if
// it's a choice, in the scene that it leads to. No line between them is a choice, or reveals the
// fact.
spec fn Plot.can_follow(self, step: Step, next: Spot) -> Bool {
  Spot { scene, position } = step.spot
  if step.reveals != @reveals.has(step.spot) or not @has_line(step.spot) { return false }
  if position < @body_sizes[scene] {
    return next.scene == scene and next.position > position and @is_quiet(position + 1, next)
  }

  choice = @choices.starts[scene] + position - @body_sizes[scene]
  @choices.has(scene, choice) and next.scene == @choices.items[choice] and @is_quiet(0, next)
}

// No line of a scene's body reveals the fact, from one position until `end`.
spec fn Plot.is_quiet(self, start: Int, end: Spot) -> Bool {
  every spot in @reveals {
    not (spot.scene == end.scene and start <= spot.position < end.position and @is_in_body(spot))
  }
}

spec fn Plot.is_in_body(self, spot: Spot) -> Bool {
  spot.scene < @body_sizes.size and spot.position < @body_sizes[spot.scene]
}

pub spec fn Plot.has_line(self, spot: Spot) -> Bool {
  scene = spot.scene
  scene < @body_sizes.size
    and scene + 1 < @choices.starts.size
    and spot.position < @body_sizes[scene] + @choices.starts[scene + 1] - @choices.starts[scene]
}

pub spec fn Plot.is_whole(self) -> Bool {
  @choices.forms_graph()
    and @body_sizes.size == @choices.starts.size - 1
    and (every size in @body_sizes { size > 0 })
    and (every spot in @reveals { @has_line(spot) })
    and is_in_order(@reveals)
}

spec fn is_in_order(spots: [Spot]) -> Bool {
  every j in 0..spots.size {
    every i in 0..j { is_above(spots[i], spots[j]) }
  }
}

spec fn is_above(a: Spot, b: Spot) -> Bool {
  a.scene < b.scene or (a.scene == b.scene and a.position < b.position)
}

// `verdict` only saves looking for a route that it rules out. Fails with `Damaged` if these can't
// be the parts of a story.
pub fn Plot.routes(self, take passage_counts: List<u32>, goal: Spot, verdict: Verdict) -> Routes {
  claim never panics
  claim terminates
  claim succeeds
    == (@is_whole() and @has_line(goal) and old passage_counts.size == @body_sizes.size)

  // Each route can be played, and misses or reveals the fact as it says.
  claim if succeeds {
    (result.missing.is_empty() or @is_route(result.missing, goal, false))
      and (result.revealing.is_empty() or @is_route(result.revealing, goal, true))
  }

  // A route is found whenever there is one.
  claim every steps: List<Step> {
    if succeeds and verdict is not :certain and @is_route(steps, goal, false) {
      not result.missing.is_empty()
    }
  }

  claim every steps: List<Step> {
    if succeeds and verdict is not :impossible and @is_route(steps, goal, true) {
      not result.revealing.is_empty()
    }
  }

  if not @fits_together() or not @contains(goal) or passage_counts.size != @body_sizes.size {
    fail Damaged {}
  }

  // If the line's own scene reveals the fact above it, then every route does, by any way there.
  above = min(goal.position, @body_sizes[goal.scene])
  is_given = @reveals.any(spot => spot.scene == goal.scene and spot.position < above)
  tags = if is_given { List.filled(@choices.items.size, false) } else { @revealing_choices() }
  graph = Graph { choices: @choices, passage_counts, reveals: tags }
  proof routes_are_walks(self, graph.reveals, goal)

  var search = Search.new(graph), found = Routes {}
  scene = u32(goal.scene)
  if verdict is not :certain and not is_given and search.find(graph, scene, false) is some(hops) {
    found.missing = @steps(hops, goal)
  }

  if verdict is not :impossible and search.find(graph, scene, not is_given) is some(hops) {
    found.revealing = @steps(hops, goal)
  }

  found
}

fn Plot.fits_together(self) -> Bool {
  claim result == @is_whole()

  if not @choices.is_graph() or @body_sizes.size != @choices.key_count() { return false }
  if @body_sizes.min() == 0 { return false }

  for at, spot in @reveals {
    if not @contains(spot) or (at > 0 and @reveals[at - 1] >= spot) { return false }
  }

  true
}

fn Plot.contains(self, spot: Spot) -> Bool {
  proved require @choices.forms_graph() and @body_sizes.size == @choices.starts.size - 1
  claim result == @has_line(spot)

  spot.scene < @body_sizes.size
    and spot.position - @body_sizes[spot.scene] < @choices.at(spot.scene).size
}

// Says of each choice whether it or its scene's body reveals the fact.
fn Plot.revealing_choices(self) -> List<Bool> {
  proved require @is_whole()
  claim result.size == @choices.items.size and @is_tagging(result, @reveals)

  var tags = List.filled(@choices.items.size, false)
  var last_body: Size? = none
  for done, spot in @reveals {
    invariant if last_body is some(scene) {
      any earlier in @reveals[..done] { earlier.scene == scene and @is_in_body(earlier) }
    }

    first = Int(@choices.starts[spot.scene])
    choice = spot.position - @body_sizes[spot.scene]
    if choice >= 0 {
      tags[first + choice] = true
    } else if replace(edit last_body, spot.scene) != spot.scene {
      tags[first..@choices.starts[spot.scene + 1]].fill(true)
    }
  }

  tags
}

fn Plot.steps(self, hops: [Hop], goal: Spot) -> List<Step> {
  proved require @is_whole() and @has_line(goal) and is_walk(@choices, hops, goal.scene)
  claim @is_route(result, goal, @is_learned(hops) or not @is_quiet(0, goal))

  var steps = List<Step>()
  steps.reserve(hops.size + 2)
  for done, hop in hops {
    invariant @leads_to(steps, scene_before(hops, done, goal.scene))
    invariant has_reveal(steps) == @is_learned(hops[..done])

    position = Int(@body_sizes[hop.scene]) + hop.choice - @choices.starts[hop.scene]
    spot = Spot { scene: hop.scene, position }
    here = reveals_in(@reveals, hop.scene)
    @add_reveals(edit steps, here, spot)
    steps.push(Step { spot, reveals: here.has(spot) })
  }

  @add_reveals(edit steps, reveals_in(@reveals, goal.scene), goal)
  steps.push(Step { spot: goal })
  steps
}

inline fn reveals_in(reveals: [Spot], scene: Size) -> [Spot] {
  proved require is_in_order(reveals)
  claim is_scene_of(result, reveals, scene)

  rest = reveals[reveals.partition_point(spot => spot.scene < scene)..]
  rest[..rest.partition_point(spot => spot.scene == scene)]
}

// Adds the steps that come between entering a scene and one of its lines. `here` has the scene's
// reveals.
inline fn Plot.add_reveals(self, edit steps: List<Step>, here: [Spot], end: Spot) {
  proved require @is_whole() and @has_line(end)
  proved require is_scene_of(here, @reveals, end.scene) and @leads_to(steps, end.scene)
  claim @can_end_at(steps, end)
  claim has_reveal(steps) == (has_reveal(old steps) or not @is_quiet(0, end))

  opening = Spot { scene: 0, position: 0 }
  if steps.is_empty() and end != opening and here.first() != opening {
    steps.push(Step { spot: opening })
  }

  above = min(end.position, @body_sizes[end.scene])
  spec entered = steps
  prove has_reveal(entered) == has_reveal(old steps)
  for done, spot in here {
    invariant @is_trail(steps)
    invariant if done == 0 {
      steps == entered
    } else {
      steps.last() == Step { spot: here[done - 1], reveals: true }
        and here[done - 1].position < above
    }

    if spot.position >= above { break }
    steps.push(Step { spot, reveals: true })
  }
}
