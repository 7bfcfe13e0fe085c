part of walks

// The facts about walks that the other proofs use.

pub proof fn arrives_at_the_start(choices: Groups, marks: [Bool]) {
  claim arrives(choices, marks, 0, false)
}

pub proof fn arrives_one_hop_on(choices: Groups, marks: [Bool], scene: Int, choice: Int) {
  require choices.has(scene, choice) and scene <= u32.max_value()
  claim if arrives(choices, marks, scene, false) {
    arrives(choices, marks, choices.items[choice], is_marked(marks, choice))
  }

  claim if arrives(choices, marks, scene, true) {
    arrives(choices, marks, choices.items[choice], true)
  }

  if arrives(choices, marks, scene, false) { one_hop_on(choices, marks, scene, choice, false) }
}

proof fn one_hop_on(choices: Groups, marks: [Bool], scene: Int, choice: Int, had: Bool) {
  require choices.has(scene, choice) and scene <= u32.max_value()
  require arrives(choices, marks, scene, had)
  claim arrives(choices, marks, choices.items[choice], had or is_marked(marks, choice))

  prove every walk: Walk {
    if is_walk(choices, walk.hops, scene) and takes_mark(marks, walk.hops) == had {
      arrives(choices, marks, choices.items[choice], had or is_marked(marks, choice))
    }
  } by {
    longer = Walk { hops: walk.hops + [Hop { scene: u32(scene), choice: u32(choice) }] }
    prove takes_mark(marks, longer.hops) == (had or is_marked(marks, choice))
  }
}

pub proof fn arrives_by(choices: Groups, marks: [Bool], walk: Walk, end: Int) {
  require is_walk(choices, walk.hops, end)
  claim arrives(choices, marks, end, takes_mark(marks, walk.hops))
}

// Some scenes where a walk might be without a mark, and some where it might be with one.
pub spec data Bound { without_mark: List<Bool>, with_mark: List<Bool> }

pub spec fn Bound.has(self, scene: Int, with_mark: Bool) -> Bool {
  if with_mark { is_marked(@with_mark, scene) } else { is_marked(@without_mark, scene) }
}

// No choice leads out of it.
pub spec fn Bound.is_closed(self, choices: Groups, marks: [Bool]) -> Bool {
  @has(0, false) and every scene in 0..choices.starts.size {
    every choice in 0..choices.items.size {
      if choices.has(scene, choice) {
        (if @has(scene, false) { @has(choices.items[choice], is_marked(marks, choice)) })
          and (if @has(scene, true) { @has(choices.items[choice], true) })
      }
    }
  }
}

pub proof fn arrives_only_within(choices: Groups, marks: [Bool], bound: Bound) {
  require bound.is_closed(choices, marks)
  claim every scene: Int {
    if arrives(choices, marks, scene, false) { bound.has(scene, false) }
  }

  claim every scene: Int {
    if arrives(choices, marks, scene, true) { bound.has(scene, true) }
  }

  prove every scene: Int {
    every walk: Walk {
      if is_walk(choices, walk.hops, scene) { bound.has(scene, takes_mark(marks, walk.hops)) }
    }
  } by {
    ends_within(choices, marks, bound, walk.hops, scene)
  }
}

proof fn ends_within(choices: Groups, marks: [Bool], bound: Bound, hops: [Hop], end: Int) {
  require bound.is_closed(choices, marks) and is_walk(choices, hops, end)
  claim bound.has(end, takes_mark(marks, hops))
  decreases hops.size

  if hops.last() is some(last) {
    earlier = hops[..hops.size - 1]
    ends_within(choices, marks, bound, earlier, last.scene)
  }
}

pub spec fn is_passed_on(choices: Groups, marks: [Bool], scene: Int, choice: Int) -> Bool {
  if not choices.has(scene, choice) { return true }

  target = choices.items[choice]
  (if arrives(choices, marks, scene, false) {
    arrives(choices, marks, target, is_marked(marks, choice))
  }) and if arrives(choices, marks, scene, true) { arrives(choices, marks, target, true) }
}

pub proof fn arrivals_are_closed(choices: Groups, marks: [Bool]) {
  require choices.forms_graph()
  claim arrives(choices, marks, 0, false)
  claim every scene in 0..choices.starts.size {
    every choice in 0..choices.items.size { is_passed_on(choices, marks, scene, choice) }
  } by {
    if choices.has(scene, choice) { arrives_one_hop_on(choices, marks, scene, choice) }
  }
}

pub spec fn scenes_of(choices: Groups) -> [Int] { range_list(0, max(choices.starts.size - 1, 0)) }

pub proof fn a_choice_has_one_scene(choices: Groups, scene: Int, choice: Int) {
  require choices.is_packed() and choices.has(scene, choice)
  claim every other in 0..choices.starts.size {
    if choices.has(other, choice) { other == scene }
  }
}

// Whatever is marked, a walk to a reachable scene has either taken a mark or not.
pub proof fn marks_keep_reachability(choices: Groups, marks: [Bool]) {
  require choices.forms_graph()
  claim every scene in 0..choices.starts.size - 1 {
    is_reachable(choices, scene)
      == (arrives(choices, marks, scene, false) or arrives(choices, marks, scene, true))
  }
}

pub proof fn dominating_the_start(choices: Groups, passed: Int) {
  claim dominates(choices, passed, passed) and dominates(choices, passed, 0) == (passed == 0)
}

pub proof fn dominating_a_source(choices: Groups, passed: Int, scene: Int, choice: Int) {
  require choices.forms_graph() and choices.has(scene, choice)
  require passed != choices.items[choice] and dominates(choices, passed, choices.items[choice])
  claim dominates(choices, passed, scene)

  arrives_one_hop_on(choices, leaving(choices, passed), scene, choice)
}

// If only `passed` has choices that lead out of some scenes, then it dominates all the rest.
pub proof fn dominating_the_rest(choices: Groups, passed: Int, free: [Bool]) {
  require choices.forms_graph() and is_marked(free, 0)
  require every scene in 0..choices.starts.size {
    every choice in 0..choices.items.size {
      if choices.has(scene, choice) and is_marked(free, scene) and scene != passed {
        is_marked(free, choices.items[choice])
      }
    }
  }

  claim every scene: Int { is_marked(free, scene) or dominates(choices, passed, scene) }

  all = scenes_of(choices).map(_ => true)
  arrives_only_within(choices, leaving(choices, passed), Bound {
    without_mark: free,
    with_mark: all,
  })
}

pub spec fn can_leave_unmarked(choices: Groups, marks: [Bool], scene: Int) -> Bool {
  arrives(choices, marks, scene, false) and any choice in 0..choices.items.size {
    choices.has(scene, choice) and not is_marked(marks, choice)
  }
}

// A walk that has taken no mark took none as far as any scene that it had to pass.
pub proof fn unmarked_past_a_dominator(choices: Groups, marks: [Bool], passed: Int, scene: Int) {
  require choices.forms_graph() and passed != scene and dominates(choices, passed, scene)
  require 0 <= scene < choices.starts.size - 1
  claim if arrives(choices, marks, scene, false) { can_leave_unmarked(choices, marks, passed) }

  if not can_leave_unmarked(choices, marks, passed) {
    exits = leaving(choices, passed)
    arrivals_are_closed(choices, marks)
    arrivals_are_closed(choices, exits)
    arrives_only_within(choices, marks, Bound {
      without_mark: scenes_of(choices)
        .map(at => arrives(choices, marks, at, false) and arrives(choices, exits, at, false)),
      with_mark: scenes_of(choices).map(_ => true),
    })
  }
}

pub proof fn dominating_in_turn(choices: Groups, first: Int, second: Int, third: Int) {
  require choices.forms_graph() and 0 <= third < choices.starts.size - 1
  require dominates(choices, first, second) and dominates(choices, second, third)
  claim dominates(choices, first, third)

  if second != third {
    unmarked_past_a_dominator(choices, leaving(choices, first), second, third)
  }
}

pub proof fn the_unreachable_are_dominated(choices: Groups, passed: Int, scene: Int) {
  require choices.forms_graph() and 0 <= scene < choices.starts.size - 1
  claim is_reachable(choices, scene) or dominates(choices, passed, scene)
}

pub proof fn feeding_itself(choices: Groups, scene: Int) { claim feeds(choices, scene, scene) }

pub proof fn feeding_a_target(choices: Groups, scene: Int, choice: Int) {
  require choices.forms_graph() and choices.has(scene, choice)
  claim feeds(choices, scene, choices.items[choice])

  prove every marks: Marks { is_passed_on(choices, marks.of, scene, choice) } by {
    arrives_one_hop_on(choices, marks.of, scene, choice)
  }
}

pub proof fn feeding_in_turn(choices: Groups, first: Int, second: Int, third: Int) {
  require feeds(choices, first, second) and feeds(choices, second, third)
  claim feeds(choices, first, third)
}

pub proof fn feeding_a_mark(choices: Groups, marks: Marks, source: Int, target: Int) {
  require feeds(choices, source, target)
  claim if arrives(choices, marks.of, source, true) { arrives(choices, marks.of, target, true) }
}

pub proof fn following_a_choice(choices: Groups, source: Int, target: Int) {
  require choices.forms_graph() and leads(choices, source, target)
  claim feeds(choices, source, target)
  claim every passed: Int {
    if passed != target and dominates(choices, passed, target) {
      dominates(choices, passed, source)
    }
  }

  if range_list(0, choices.items.size)
        .first_where(it => choices.has(source, it) and choices.items[it] == target)
      is some(choice) {
    feeding_a_target(choices, source, choice)
  }
}

pub proof fn what_enters(choices: Groups, passed: Int, way_in: u32, scene: Int) {
  require is_entered_by(choices, passed, way_in, scene)
  claim is_dominator(choices, passed, scene)
    and (way_in == u32.max_value() or choices.has(passed, way_in))
}
