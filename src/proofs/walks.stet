part of walks

// The facts about walks that the other proofs use.

pub proof fn arrives_one_hop_on(choices: Groups, tags: [Bool], scene: Int, choice: Int) {
  require choices.has(scene, choice) and scene <= u32.max_value()
  claim if arrives(choices, tags, scene, false) {
    arrives(choices, tags, choices.items[choice], is_tagged(tags, choice))
  }

  claim if arrives(choices, tags, scene, true) {
    arrives(choices, tags, choices.items[choice], true)
  }

  if arrives(choices, tags, scene, false) { one_hop_on(choices, tags, scene, choice, false) }
}

proof fn one_hop_on(choices: Groups, tags: [Bool], scene: Int, choice: Int, had: Bool) {
  require choices.has(scene, choice) and scene <= u32.max_value()
  require arrives(choices, tags, scene, had)
  claim arrives(choices, tags, choices.items[choice], had or is_tagged(tags, choice))

  prove every walk: Walk {
    if is_walk(choices, walk.hops, scene) and takes_tag(tags, walk.hops) == had {
      arrives(choices, tags, choices.items[choice], had or is_tagged(tags, choice))
    }
  } by {
    longer = Walk { hops: walk.hops + [Hop { scene: u32(scene), choice: u32(choice) }] }
    prove takes_tag(tags, longer.hops) == (had or is_tagged(tags, choice))
  }
}

// Some scenes where a walk might be without a tag, and some where it might be with one.
pub spec data Bound { without_tag: List<Bool>, with_tag: List<Bool> }

pub spec fn Bound.has(self, scene: Int, with_tag: Bool) -> Bool {
  if with_tag { is_tagged(@with_tag, scene) } else { is_tagged(@without_tag, scene) }
}

// No choice leads out of it.
pub spec fn Bound.is_closed(self, choices: Groups, tags: [Bool]) -> Bool {
  @has(0, false) and every scene in 0..choices.starts.size {
    every choice in 0..choices.items.size {
      if choices.has(scene, choice) {
        (if @has(scene, false) { @has(choices.items[choice], is_tagged(tags, choice)) })
          and (if @has(scene, true) { @has(choices.items[choice], true) })
      }
    }
  }
}

pub proof fn arrives_only_within(choices: Groups, tags: [Bool], bound: Bound) {
  require bound.is_closed(choices, tags)
  claim every scene: Int {
    if arrives(choices, tags, scene, false) { bound.has(scene, false) }
  }

  claim every scene: Int {
    if arrives(choices, tags, scene, true) { bound.has(scene, true) }
  }

  prove every scene: Int {
    every walk: Walk {
      if is_walk(choices, walk.hops, scene) { bound.has(scene, takes_tag(tags, walk.hops)) }
    }
  } by {
    ends_within(choices, tags, bound, walk.hops, scene)
  }
}

proof fn ends_within(choices: Groups, tags: [Bool], bound: Bound, hops: [Hop], end: Int) {
  require bound.is_closed(choices, tags) and is_walk(choices, hops, end)
  claim bound.has(end, takes_tag(tags, hops))
  decreases hops.size

  if hops.last() is some(last) {
    earlier = hops[..hops.size - 1]
    ends_within(choices, tags, bound, earlier, last.scene)
  }
}

pub spec fn is_passed_on(choices: Groups, tags: [Bool], scene: Int, choice: Int) -> Bool {
  if not choices.has(scene, choice) { return true }

  target = choices.items[choice]
  (if arrives(choices, tags, scene, false) {
    arrives(choices, tags, target, is_tagged(tags, choice))
  }) and if arrives(choices, tags, scene, true) { arrives(choices, tags, target, true) }
}

pub proof fn arrivals_are_closed(choices: Groups, tags: [Bool]) {
  require choices.forms_graph()
  claim arrives(choices, tags, 0, false)
  claim every scene in 0..choices.starts.size {
    every choice in 0..choices.items.size { is_passed_on(choices, tags, scene, choice) }
  } by {
    if choices.has(scene, choice) { arrives_one_hop_on(choices, tags, scene, choice) }
  }
}

pub spec fn scenes_of(choices: Groups) -> [Int] { range_list(0, max(choices.starts.size - 1, 0)) }

pub proof fn a_choice_has_one_scene(choices: Groups, scene: Int, choice: Int) {
  require choices.is_packed() and choices.has(scene, choice)
  claim every other in 0..choices.starts.size {
    if choices.has(other, choice) { other == scene }
  }
}

// Whatever is tagged, a walk to a reachable scene has either taken a tag or not.
pub proof fn tags_keep_reachability(choices: Groups, tags: [Bool]) {
  require choices.forms_graph()
  claim every scene in 0..choices.starts.size - 1 {
    is_reachable(choices, scene)
      == (arrives(choices, tags, scene, false) or arrives(choices, tags, scene, true))
  }
}

pub proof fn dominating_the_start(choices: Groups, passed: Int) {
  claim dominates(choices, passed, passed) and dominates(choices, passed, 0) == (passed == 0)
}

pub proof fn dominating_a_source(choices: Groups, passed: Int, scene: Int, choice: Int) {
  require choices.forms_graph() and choices.has(scene, choice)
  require passed != choices.items[choice] and dominates(choices, passed, choices.items[choice])
  claim dominates(choices, passed, scene)

  arrives_one_hop_on(choices, leaving(choices, passed), scene, choice)
}

// If only `passed` has choices that lead out of some scenes, then it dominates all the rest.
pub proof fn dominating_the_rest(choices: Groups, passed: Int, free: [Bool]) {
  require choices.forms_graph() and is_tagged(free, 0)
  require every scene in 0..choices.starts.size {
    every choice in 0..choices.items.size {
      if choices.has(scene, choice) and is_tagged(free, scene) and scene != passed {
        is_tagged(free, choices.items[choice])
      }
    }
  }

  claim every scene: Int { is_tagged(free, scene) or dominates(choices, passed, scene) }

  all = scenes_of(choices).map(_ => true)
  arrives_only_within(choices, leaving(choices, passed), Bound { without_tag: free, with_tag: all })
}

pub spec fn can_leave_untagged(choices: Groups, tags: [Bool], scene: Int) -> Bool {
  arrives(choices, tags, scene, false) and any choice in 0..choices.items.size {
    choices.has(scene, choice) and not is_tagged(tags, choice)
  }
}

// A walk that has taken no tag took none as far as any scene that it had to pass.
pub proof fn untagged_past_a_dominator(choices: Groups, tags: [Bool], passed: Int, scene: Int) {
  require choices.forms_graph() and passed != scene and dominates(choices, passed, scene)
  require 0 <= scene < choices.starts.size - 1
  claim if arrives(choices, tags, scene, false) { can_leave_untagged(choices, tags, passed) }

  if not can_leave_untagged(choices, tags, passed) {
    exits = leaving(choices, passed)
    arrivals_are_closed(choices, tags)
    arrivals_are_closed(choices, exits)
    arrives_only_within(choices, tags, Bound {
      without_tag: scenes_of(choices)
        .map(at => arrives(choices, tags, at, false) and arrives(choices, exits, at, false)),
      with_tag: scenes_of(choices).map(_ => true),
    })
  }
}

pub proof fn dominating_in_turn(choices: Groups, first: Int, second: Int, third: Int) {
  require choices.forms_graph() and 0 <= third < choices.starts.size - 1
  require dominates(choices, first, second) and dominates(choices, second, third)
  claim dominates(choices, first, third)

  if second != third {
    untagged_past_a_dominator(choices, leaving(choices, first), second, third)
  }
}

pub proof fn feeding_a_target(choices: Groups, scene: Int, choice: Int) {
  require choices.forms_graph() and choices.has(scene, choice)
  claim feeds(choices, scene, choices.items[choice])

  prove every tags: Tags { is_passed_on(choices, tags.of, scene, choice) } by {
    arrives_one_hop_on(choices, tags.of, scene, choice)
  }
}

pub proof fn feeding_in_turn(choices: Groups, first: Int, second: Int, third: Int) {
  require feeds(choices, first, second) and feeds(choices, second, third)
  claim feeds(choices, first, third)
}

pub proof fn feeding_a_tag(choices: Groups, tags: Tags, source: Int, target: Int) {
  require feeds(choices, source, target)
  claim if arrives(choices, tags.of, source, true) { arrives(choices, tags.of, target, true) }
}

pub proof fn following_a_choice(choices: Groups, source: Int, target: Int) {
  require choices.forms_graph() and leads(choices, source, target)
  claim feeds(choices, source, target)
  claim every passed: Int {
    if passed != target and dominates(choices, passed, target) {
      dominates(choices, passed, source)
    }
  }

  if range_list(0, choices.items.size)
        .first_where(it => choices.has(source, it) and choices.items[it] == target)
      is some(choice) {
    feeding_a_target(choices, source, choice)
  }
}

pub proof fn what_enters(choices: Groups, passed: Int, way_in: u32, scene: Int) {
  require is_entered_by(choices, passed, way_in, scene)
  claim is_dominator(choices, passed, scene)
    and (way_in == u32.max_value() or choices.has(passed, way_in))
}
