part of playing

// How a route's steps and the search's walks stand for each other.

spec fn has_reveal(steps: [Step]) -> Bool {
  any step in steps { step.reveals }
}

// Says whether taking a choice passes one of these lines.
spec fn Plot.is_revealed_by(self, reveals: [Spot], scene: Int, choice: Int) -> Bool {
  0 <= scene < min(@body_sizes.size, @choices.starts.size) and any spot in reveals {
    spot.scene == scene
      and (@is_in_body(spot)
        or spot.position - @body_sizes[scene] == choice - @choices.starts[scene])
  }
}

spec fn Plot.is_learned(self, hops: [Hop]) -> Bool {
  any hop in hops { @is_revealed_by(@reveals, hop.scene, hop.choice) }
}

spec fn Plot.is_tagging(self, tags: [Bool], reveals: [Spot]) -> Bool {
  every scene in 0..@body_sizes.size {
    every choice in 0..@choices.items.size {
      if @choices.has(scene, choice) {
        is_tagged(tags, choice) == @is_revealed_by(reveals, scene, choice)
      }
    }
  }
}

spec fn is_scene_of(here: [Spot], reveals: [Spot], scene: Int) -> Bool {
  is_in_order(here)
    and (every spot in here { spot.scene == scene and reveals.has(spot) })
    and every spot in reveals {
      if spot.scene == scene { here.has(spot) }
    }
}

// The first steps of a route.
spec fn Plot.is_trail(self, steps: [Step]) -> Bool {
  (steps.size == 0 or steps[0].spot == Spot { scene: 0, position: 0 })
    and every i in 1..steps.size { @can_follow(steps[i - 1], steps[i].spot) }
}

// The steps bring the player to a scene's heading.
spec fn Plot.leads_to(self, steps: [Step], scene: Int) -> Bool {
  0 <= scene < @body_sizes.size and @can_end_at(steps, Spot { scene, position: 0 })
}

spec fn Plot.can_end_at(self, steps: [Step], end: Spot) -> Bool {
  if steps.size == 0 { return end == Spot { scene: 0, position: 0 } }
  @is_trail(steps) and @can_follow(steps[steps.size - 1], end)
}

// Whatever line a route gets to, the search can get to its scene.
proof fn routes_are_walks(plot: Plot, tags: [Bool], goal: Spot) {
  require plot.is_whole()
  require if plot.is_quiet(0, goal) {
    plot.is_tagging(tags, plot.reveals)
  } else {
    not tags.has(true)
  }

  claim every steps: List<Step> {
    if plot.is_route(steps, goal, false) {
      plot.is_quiet(0, goal) and arrives(plot.choices, tags, goal.scene, false)
    }
  }

  claim every steps: List<Step> {
    if plot.is_route(steps, goal, true) {
      arrives(plot.choices, tags, goal.scene, plot.is_quiet(0, goal))
    }
  }

  prove every steps: List<Step> {
    if plot.is_route(steps, goal, false) or plot.is_route(steps, goal, true) {
      is_walked(plot, tags, steps[..steps.size - 1], goal)
        and has_reveal(steps) == has_reveal(steps[..steps.size - 1])
    }
  } by {
    a_trail_is_walked(plot, tags, steps[..steps.size - 1], goal)
  }
}

spec fn is_walked(plot: Plot, tags: [Bool], steps: [Step], end: Spot) -> Bool {
  (plot.is_quiet(0, end) or has_reveal(steps))
    and (if not tags.has(true) { arrives(plot.choices, tags, end.scene, false) })
    and if plot.is_tagging(tags, plot.reveals) {
      if plot.is_quiet(0, end) {
        arrives(plot.choices, tags, end.scene, has_reveal(steps))
      } else {
        arrives(plot.choices, tags, end.scene, false)
          or arrives(plot.choices, tags, end.scene, true)
      }
    }
}

proof fn a_trail_is_walked(plot: Plot, tags: [Bool], steps: [Step], end: Spot) {
  require plot.is_whole() and plot.can_end_at(steps, end)
  claim is_walked(plot, tags, steps, end)
  decreases steps.size

  if steps.last() is some(last) {
    earlier = steps[..steps.size - 1]
    a_trail_is_walked(plot, tags, earlier, last.spot)
    Spot { scene, position } = last.spot
    if not plot.is_in_body(last.spot) {
      choice = plot.choices.starts[scene] + position - plot.body_sizes[scene]
      walks.arrives_one_hop_on(plot.choices, tags, scene, choice)
    }
  }
}
