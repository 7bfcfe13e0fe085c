// Leaves the small talk out of a route. That's any choice in a scene whose choices all lead to the
// same scene, so that the player can pick any of them.
part of playing

// How much of a route is listed.
pub type Detail = full | brief

// Some two of a scene's choices lead to different scenes.
spec fn Plot.is_fork(self, scene: Int) -> Bool {
  any a in 0..@choices.items.size {
    any b in 0..@choices.items.size {
      @choices.has(scene, a) and @choices.has(scene, b) and @choices.items[a] != @choices.items[b]
    }
  }
}

spec fn Plot.leads_one_way(self, spot: Spot) -> Bool {
  not @is_in_body(spot) and not @is_fork(spot.scene)
}

// Says whether a brief route leaves out one of the full route's steps.
spec fn Plot.leaves_out(self, route: [Step], at: Int) -> Bool {
  0 <= at < route.size - 1 and @leads_one_way(route[at].spot) and not @decides_fact(route, at)
}

// It's the first of a route's reveals, which are all small talk. Or the route has none, but one of
// this scene's choices does.
spec fn Plot.decides_fact(self, route: [Step], at: Int) -> Bool {
  here = route.get(at) else return false
  if has_reveal(route) {
    here.reveals and every other, step in route {
      if step.reveals { at <= other and @leads_one_way(step.spot) }
    }
  } else {
    any spot in @reveals { spot.scene == here.spot.scene and not @is_in_body(spot) }
  }
}

// The steps before `end` that aren't left out.
spec fn Plot.steps_kept(self, route: [Step], end: Int) -> [Step] {
  decreases end

  if not 0 < end <= route.size { return [] }
  @steps_kept(route, end - 1) + if @leaves_out(route, end - 1) { [] } else { [route[end - 1]] }
}

// Returns the steps that a brief route lists. Small talk stays if it decides whether the route
// reveals the fact, since a route has to do what it says.
pub fn Plot.brief(self, route: [Step]) -> List<Step> {
  proved require @is_whole() and every step in route { @has_line(step.spot) }
  claim never panics
  claim result == @steps_kept(route, route.size)

  // No fork is lost, nor the route's end, and it still shows whether it reveals the fact.
  claim result.filter(step => @is_fork(step.spot.scene))
    == route.filter(step => @is_fork(step.spot.scene))
  claim result.last() == route.last()
  claim has_reveal(result) == has_reveal(route)

  shown_reveal = route.find_where(step => step.reveals and not @is_small_talk(step.spot))
    else route.find_where(step => step.reveals)

  var kept = List<Step>()
  for at, step in route {
    invariant kept == @steps_kept(route, at)
    invariant kept.filter(it => @is_fork(it.spot.scene))
      == route[..at].filter(it => @is_fork(it.spot.scene))
    invariant if at == route.size { kept.last() == route.last() }
    invariant if has_reveal(kept) { has_reveal(route) }
    invariant if shown_reveal is some(shown) and shown < at { has_reveal(kept) }

    if at == route.size - 1
        or not @is_small_talk(step.spot)
        or at == shown_reveal
        or (shown_reveal is none and @has_revealing_choice(step.spot.scene)) {
      kept.push(step)
    }
  }

  kept
}

fn Plot.is_small_talk(self, spot: Spot) -> Bool {
  proved require @is_whole() and @has_line(spot)
  claim result == @leads_one_way(spot)

  if spot.position < @body_sizes[spot.scene] { return false }

  targets = @choices.at(spot.scene)
  targets.all(target => target == targets[0])
}

fn Plot.has_revealing_choice(self, scene: Size) -> Bool {
  proved require @is_whole() and scene < @body_sizes.size
  claim result == any spot in @reveals { spot.scene == scene and not @is_in_body(spot) }

  reveals_in(@reveals, scene).any(spot => spot.position >= @body_sizes[scene])
}

// Whichever of a scene's choices the player picks where a step is left out, they get to the same
// line, and miss or reveal the fact as the route says.
pub proof fn any_pick_will_do(
  plot: Plot,
  route: [Step],
  played: [Step],
  goal: Spot,
  with_fact: Bool,
) {
  require plot.is_whole() and plot.is_route(route, goal, with_fact) and played.size == route.size
  require every at, step in played {
    if plot.leaves_out(route, at) {
      step.spot.scene == route[at].spot.scene
        and plot.has_line(step.spot)
        and not plot.is_in_body(step.spot)
        and step.reveals == plot.reveals.has(step.spot)
    } else {
      step == route[at]
    }
  }

  claim plot.is_route(played, goal, with_fact)
}
