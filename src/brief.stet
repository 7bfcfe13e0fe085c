// Leaves the small talk out of a route. That's any choice in a scene whose choices all lead to the
// same scene, so that the player can pick any of them.
part of playing

// How much of a route is listed.
pub type Detail = full | brief

// Returns the steps that a brief route lists. Small talk stays if it decides whether the route
// reveals the fact, since a route has to do what it says.
pub fn Plot.brief(self, route: [Step]) -> List<Step> {
  shown_reveal = route.find_where(step => step.reveals and not @is_small_talk(step.spot))
    else route.find_where(step => step.reveals)

  var kept = List<Step>()
  for at, step in route {
    if at == route.size - 1
        or not @is_small_talk(step.spot)
        or at == shown_reveal
        or (shown_reveal is none and @has_revealing_choice(step.spot.scene)) {
      kept.push(step)
    }
  }

  kept
}

fn Plot.is_small_talk(self, spot: Spot) -> Bool {
  if spot.position < @body_sizes[spot.scene] { return false }

  targets = @choices.at(spot.scene)
  targets.all(target => target == targets[0])
}

fn Plot.has_revealing_choice(self, scene: Size) -> Bool {
  reveals_in(@reveals, scene).any(spot => spot.position >= @body_sizes[scene])
}
