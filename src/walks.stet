// What the claims mean by a route through the scenes. Only `Hop` is part of the program.
//
// A *walk* starts at the opening, scene 0, and may repeat scenes and choices. A question about
// every walk is put by *tagging* some choices, such as those that reveal a fact, and asking whether
// a walk can arrive having taken one, or having taken none.
part proofs/walks

import ./groups { Groups }

// A walk leaves `scene` by a choice, which leads to `choices.items[choice]`.
pub data Hop { scene: u32, choice: u32 }

pub spec data Walk { hops: List<Hop> }

pub spec fn is_walk(choices: Groups, hops: [Hop], end: Int) -> Bool {
  scene_before(hops, 0, end) == 0 and every i, hop in hops {
    choices.has(hop.scene, hop.choice)
      and choices.items[hop.choice] == scene_before(hops, i + 1, end)
  }
}

pub spec fn scene_before(hops: [Hop], position: Int, end: Int) -> Int {
  if 0 <= position < hops.size { hops[position].scene } else { end }
}

pub spec fn is_tagged(tags: [Bool], choice: Int) -> Bool {
  0 <= choice < tags.size and tags[choice]
}

pub spec fn takes_tag(tags: [Bool], hops: [Hop]) -> Bool {
  any hop in hops { is_tagged(tags, hop.choice) }
}

// Says whether some walk arrives at a scene having taken a tagged choice, or else having taken
// none.
pub spec fn arrives(choices: Groups, tags: [Bool], scene: Int, with_tag: Bool) -> Bool {
  opaque

  any walk: Walk {
    is_walk(choices, walk.hops, scene) and takes_tag(tags, walk.hops) == with_tag
  }
}

pub spec fn leads(choices: Groups, source: Int, target: Int) -> Bool {
  any choice in 0..choices.items.size {
    choices.has(source, choice) and choices.items[choice] == target
  }
}

pub spec fn is_reachable(choices: Groups, scene: Int) -> Bool { arrives(choices, [], scene, false) }

// Says whether every walk to a scene has to pass another. Each scene dominates itself.
pub spec fn dominates(choices: Groups, passed: Int, scene: Int) -> Bool {
  opaque

  passed == scene or not arrives(choices, leaving(choices, passed), scene, false)
}

// Tags the choices of one scene.
spec fn leaving(choices: Groups, scene: Int) -> [Bool] {
  claim every choice: Int { is_tagged(result, choice) == choices.has(scene, choice) }

  range_list(0, choices.items.size).map(choice => choices.has(scene, choice))
}

// Says whether `passed` is the last scene that every walk to another has to pass.
pub spec fn is_dominator(choices: Groups, passed: Int, scene: Int) -> Bool {
  passed != scene
    and dominates(choices, passed, scene)
    and every other in 0..choices.starts.size - 1 {
      if other != scene and dominates(choices, other, scene) { dominates(choices, other, passed) }
    }
}

// Says whether a walk can take a choice to arrive at a scene for the first time.
pub spec fn is_way_in(choices: Groups, choice: Int, scene: Int) -> Bool {
  any source in 0..choices.starts.size - 1 {
    choices.has(source, choice)
      and choices.items[choice] == scene
      and not dominates(choices, scene, source)
  }
}

// Says whether that's true of one choice alone.
pub spec fn is_only_way_in(choices: Groups, choice: Int, scene: Int) -> Bool {
  is_way_in(choices, choice, scene) and every other in 0..choices.items.size {
    if is_way_in(choices, other, scene) { other == choice }
  }
}

// `passed` is a scene's dominator. `way_in` is its only way in, which is one of the dominator's
// choices, or else is the largest u32 and there are several.
pub spec fn is_entered_by(choices: Groups, passed: Int, way_in: u32, scene: Int) -> Bool {
  opaque

  is_dominator(choices, passed, scene)
    and (way_in == u32.max_value() or choices.has(passed, way_in))
    and every choice in 0..choices.items.size {
      is_only_way_in(choices, choice, scene) == (choice == way_in)
    }
}

pub spec data Tags { of: List<Bool> }

// Whatever can have been tagged on the way to one scene can have been on the way to the other.
pub spec fn feeds(choices: Groups, source: Int, target: Int) -> Bool {
  opaque

  every tags: Tags {
    if arrives(choices, tags.of, source, true) { arrives(choices, tags.of, target, true) }
  }
}
