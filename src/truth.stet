// What the rules say of a fact at a line, in terms of the story's routes. The claims on the
// analysis and on the records are held to this, and none of it is part of the program.
import ./check_list { Check }
import ./story { Reveal, Story }
import ./verdicts { Verdict }
import ./walks { arrives, is_tagged, is_reachable }

// What a lookup should answer, which is none if no route reaches the line.
pub spec fn answer(story: Story, scene: Int, position: Int, fact: Int) -> Verdict? {
  if is_reachable(story.choices, scene) { verdict(story, scene, position, fact) } else { none }
}

// The verdict on a fact just before a reachable line.
pub spec fn verdict(story: Story, scene: Int, position: Int, fact: Int) -> Verdict {
  if is_revealed_above(story, scene, position, fact) or not can_miss(story, scene, fact) {
    return :certain
  }

  if can_reveal(story, scene, fact) { :possible } else { :impossible }
}

// A check's line is reachable, and every route to it has revealed the fact, or else none has.
pub spec fn is_met(story: Story, check: Check) -> Bool {
  Check { scene, position, fact, wanted } = check
  is_given = is_revealed_above(story, scene, position, fact)
  is_reachable(story.choices, scene) and match wanted {
    :certain => is_given or not can_miss(story, scene, fact)
    :impossible => not is_given and not can_reveal(story, scene, fact)
  }
}

// Some route gets to the scene's heading without the fact.
pub spec fn can_miss(story: Story, scene: Int, fact: Int) -> Bool {
  arrives(story.choices, revealing(story, fact), scene, false)
}

// Some route gets there with it.
pub spec fn can_reveal(story: Story, scene: Int, fact: Int) -> Bool {
  arrives(story.choices, revealing(story, fact), scene, true)
}

// A line of the scene's own body reveals the fact, above this position.
pub spec fn is_revealed_above(story: Story, scene: Int, position: Int, fact: Int) -> Bool {
  any found in story.reveals {
    found.fact == fact
      and found.scene == scene
      and found.position < min(position, body_size(story, scene))
  }
}

// Tags each choice that reveals a fact, or whose scene's body does.
pub spec fn revealing(story: Story, fact: Int) -> [Bool] {
  opaque

  claim every choice: Int { is_tagged(result, choice) == reveals(story, choice, fact) }

  range_list(0, story.choices.items.size).map(choice => reveals(story, choice, fact))
}

pub spec fn reveals(story: Story, choice: Int, fact: Int) -> Bool {
  any found in story.reveals { found.fact == fact and passes(story, choice, found) }
}

// Says whether a player who takes a choice has passed a reveal in its scene.
pub spec fn passes(story: Story, choice: Int, found: Reveal) -> Bool {
  story.choices.has(found.scene, choice)
    and (found.position < body_size(story, found.scene)
      or found.position == position_of(story, found.scene, choice))
}

pub spec fn position_of(story: Story, scene: Int, choice: Int) -> Int {
  body_size(story, scene) + choice - (story.choices.starts.get(scene) else 0)
}

pub spec fn body_size(story: Story, scene: Int) -> Int { story.scenes.get(scene)?.body_size else 0 }

pub spec fn scene_size(story: Story, scene: Int) -> Int {
  position_of(story, scene, story.choices.starts.get(scene + 1) else 0)
}

// Says whether a line is the last that every route to a scene's heading has to pass. It's in the
// last scene that they all pass, and is the choice by which they all first arrive, if there is one.
// Otherwise it's the end of that scene's body.
pub spec fn is_dominator(story: Story, above: Int, position: Int, scene: Int) -> Bool {
  opaque

  choices = story.choices
  walks.is_dominator(choices, above, scene)
    and if position < body_size(story, above) {
      position == body_size(story, above) - 1 and every choice in 0..choices.items.size {
        not walks.is_only_way_in(choices, choice, scene)
      }
    } else {
      choice = (choices.starts.get(above) else 0) + position - body_size(story, above)
      choices.has(above, choice) and walks.is_only_way_in(choices, choice, scene)
    }
}

// What a line stores of a fact, given the verdicts at its dominator and at the line itself.
pub spec fn change(before: Verdict, now: Verdict) -> Verdict {
  if now == before { :impossible } else { now }
}

// A reveal in a scene's body, of a fact that was short of certain until then.
pub spec fn is_news(story: Story, number: Int) -> Bool {
  found = story.reveals.get(number) else return false
  found.position < body_size(story, found.scene)
    and is_first(story, number)
    and can_miss(story, found.scene, found.fact)
}

// No earlier reveal in its scene has the same fact.
pub spec fn is_first(story: Story, number: Int) -> Bool {
  found = story.reveals.get(number) else return false
  every earlier in story.reveals[..number] {
    earlier.scene != found.scene or earlier.fact != found.fact
  }
}
