// What the claims mean by a route through the scenes. Only `Hop` is part of the program.
//
// A *walk* starts at the opening, scene 0, and may repeat scenes and choices. A question about
// every walk is put by
// *marking* some choices, such as those that reveal a fact, and asking whether a walk can
// arrive having taken one, or having taken none.
import ./groups { Groups }

// A walk leaves `scene` by a choice, which leads to `choices.items[choice]`.
pub data Hop { scene: u32, choice: u32 }

pub spec data Walk { hops: List<Hop> }

pub spec fn is_walk(choices: Groups, hops: [Hop], end: Int) -> Bool {
  scene_before(hops, 0, end) == 0 and every i, hop in hops {
    choices.has(hop.scene, hop.choice)
      and choices.items[hop.choice] == scene_before(hops, i + 1, end)
  }
}

pub spec fn scene_before(hops: [Hop], position: Int, end: Int) -> Int {
  if 0 <= position < hops.size { hops[position].scene } else { end }
}

pub spec fn is_marked(marks: [Bool], choice: Int) -> Bool {
  0 <= choice < marks.size and marks[choice]
}

pub spec fn takes_mark(marks: [Bool], hops: [Hop]) -> Bool {
  any hop in hops { is_marked(marks, hop.choice) }
}

// Says whether some walk arrives at a scene having taken a marked choice, or else having taken
// none.
pub spec fn arrives(choices: Groups, marks: [Bool], scene: Int, with_mark: Bool) -> Bool {
  opaque

  any walk: Walk {
    is_walk(choices, walk.hops, scene) and takes_mark(marks, walk.hops) == with_mark
  }
}

pub spec fn is_reachable(choices: Groups, scene: Int) -> Bool { arrives(choices, [], scene, false) }

// The lemmas below are all that other proofs need to know about `arrives`.

pub proof fn arrives_at_the_start(choices: Groups, marks: [Bool]) {
  claim arrives(choices, marks, 0, false)

  arrives_by(choices, marks, Walk { hops: [] }, 0)
}

pub proof fn arrives_one_hop_on(choices: Groups, marks: [Bool], scene: Int, choice: Int) {
  require choices.has(scene, choice) and scene <= u32.max_value()
  claim if arrives(choices, marks, scene, false) {
    arrives(choices, marks, choices.items[choice], is_marked(marks, choice))
  }

  claim if arrives(choices, marks, scene, true) {
    arrives(choices, marks, choices.items[choice], true)
  }

  if arrives(choices, marks, scene, false) { one_hop_on(choices, marks, scene, choice, false) }
  if arrives(choices, marks, scene, true) { one_hop_on(choices, marks, scene, choice, true) }
}

proof fn one_hop_on(choices: Groups, marks: [Bool], scene: Int, choice: Int, had: Bool) {
  require choices.has(scene, choice) and scene <= u32.max_value()
  require arrives(choices, marks, scene, had)
  claim arrives(choices, marks, choices.items[choice], had or is_marked(marks, choice))

  prove every walk: Walk {
    if is_walk(choices, walk.hops, scene) and takes_mark(marks, walk.hops) == had {
      arrives(choices, marks, choices.items[choice], had or is_marked(marks, choice))
    }
  } by {
    longer = Walk { hops: walk.hops + [Hop { scene: u32(scene), choice: u32(choice) }] }
    prove takes_mark(marks, longer.hops) == (had or is_marked(marks, choice))
    arrives_by(choices, marks, longer, choices.items[choice])
  }
}

pub proof fn arrives_by(choices: Groups, marks: [Bool], walk: Walk, end: Int) {
  require is_walk(choices, walk.hops, end)
  claim arrives(choices, marks, end, takes_mark(marks, walk.hops))
}

// Some scenes where a walk might be without a mark, and some where it might be with one.
pub spec data Bound { without_mark: List<Bool>, with_mark: List<Bool> }

pub spec fn Bound.has(self, scene: Int, with_mark: Bool) -> Bool {
  if with_mark { is_marked(@with_mark, scene) } else { is_marked(@without_mark, scene) }
}

// No choice leads out of it.
pub spec fn Bound.is_closed(self, choices: Groups, marks: [Bool]) -> Bool {
  @has(0, false) and every scene in 0..choices.starts.size {
    every choice in 0..choices.items.size {
      if choices.has(scene, choice) {
        (if @has(scene, false) { @has(choices.items[choice], is_marked(marks, choice)) })
          and (if @has(scene, true) { @has(choices.items[choice], true) })
      }
    }
  }
}

pub proof fn arrives_only_within(choices: Groups, marks: [Bool], bound: Bound) {
  require bound.is_closed(choices, marks)
  claim every scene: Int {
    if arrives(choices, marks, scene, false) { bound.has(scene, false) }
  }

  claim every scene: Int {
    if arrives(choices, marks, scene, true) { bound.has(scene, true) }
  }

  prove every scene: Int {
    every walk: Walk {
      if is_walk(choices, walk.hops, scene) { bound.has(scene, takes_mark(marks, walk.hops)) }
    }
  } by {
    ends_within(choices, marks, bound, walk.hops, scene)
  }
}

proof fn ends_within(choices: Groups, marks: [Bool], bound: Bound, hops: [Hop], end: Int) {
  require bound.is_closed(choices, marks) and is_walk(choices, hops, end)
  claim bound.has(end, takes_mark(marks, hops))
  decreases hops.size

  if hops.last() is some(last) {
    earlier = hops[..hops.size - 1]
    ends_within(choices, marks, bound, earlier, last.scene)
    prove takes_mark(marks, hops) == (takes_mark(marks, earlier) or is_marked(marks, last.choice))
  }
}
