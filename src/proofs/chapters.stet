part of analysis

// Why a chapter can be analyzed by itself.

spec data Scope { story: Story, flow: Flow }

spec fn Scope.holds(self) -> Bool { @story.is_whole() and @flow.is_of(@story.choices) }

spec fn Scope.misses(self, place: Int, fact: Int) -> Bool {
  truth.can_miss(@story, @flow.scene(place), fact)
}

spec fn Scope.reveals(self, place: Int, fact: Int) -> Bool {
  truth.can_reveal(@story, @flow.scene(place), fact)
}

spec fn Scope.place(self, scene: Int) -> Int { @flow.scene_places.get(scene) else nothing }

spec fn Scope.has(self, place: Int, choice: Int) -> Bool {
  @story.choices.has(@flow.scene(place), choice)
}

spec fn Scope.target(self, choice: Int) -> Int { @place(@story.choices.items.get(choice) else -1) }

spec fn Scope.is_revealed_by(self, choice: Int, fact: Int) -> Bool {
  walks.is_tagged(truth.revealing(@story, fact), choice)
}

spec fn Scope.at_heading(self, place: Int, fact: Int) -> Verdict {
  if not @misses(place, fact) {
    :certain
  } else if @reveals(place, fact) {
    :possible
  } else {
    :impossible
  }
}

// A route can pass this reveal and stay in a region.
spec fn Scope.is_in_loop(self, found: Reveal, region: Int) -> Bool {
  @place(found.scene) != nothing
    and @flow.region(@place(found.scene)) == region
    and any choice in 0..@story.choices.items.size {
      truth.passes(@story, choice, found) and @flow.region(@target(choice)) == region
    }
}

spec fn Scope.loops(self, region: Int, fact: Int) -> Bool {
  any found in @story.reveals { found.fact == fact and @is_in_loop(found, region) }
}

spec fn Scope.has_loop_facts(self, loop_facts: Groups) -> Bool {
  opaque

  loop_facts.is_packed()
    and loop_facts.starts.size == @flow.places.size + 1
    and every region in 0..@flow.places.size {
      every fact: u32 {
        loop_facts.items_of(region).has(fact) == @loops(region, fact)
      }
    }
}

// What's true of each choice of a reachable scene.
spec fn Scope.is_followed(self, place: Int, choice: Int, fact: Int) -> Bool {
  target = @target(choice)
  0 <= target < @flow.places.size
    and @flow.leads(@story.choices, place, target)
    and @story.choices.items.get(choice) is some(scene)
    and @flow.scene(target) == scene
    and (if @misses(place, fact) and not @is_revealed_by(choice, fact) { @misses(target, fact) })
    and if @reveals(place, fact) or @is_revealed_by(choice, fact) { @reveals(target, fact) }
}

spec fn Scope.has_basics(self, fact: Int) -> Bool {
  size = @flow.places.size
  @misses(0, fact)
    and (every place in 0..size {
      (@misses(place, fact) or @reveals(place, fact))
        and @reveals(place, fact) == @reveals(@flow.region(place), fact)
    })
    and every place in 0..size {
      every choice in 0..@story.choices.items.size {
        if @has(place, choice) { @is_followed(place, choice, fact) }
      }
    }
}

proof fn the_basics(scope: Scope, fact: Int) {
  require scope.holds()
  claim scope.has_basics(fact)

  (choices, flow, tags) = (scope.story.choices, scope.flow, truth.revealing(scope.story, fact))
  walks.arrivals_are_closed(choices, tags)
  walks.tags_keep_reachability(choices, tags)
  prove every place in 0..flow.places.size {
    (scope.misses(place, fact) or scope.reveals(place, fact))
      and scope.reveals(place, fact) == scope.reveals(flow.region(place), fact)
  } by {
    walks.feeding_a_tag(
      choices,
      walks.Tags { of: tags },
      flow.scene(place),
      flow.scene(flow.region(place)),
    )
    walks.feeding_a_tag(
      choices,
      walks.Tags { of: tags },
      flow.scene(flow.region(place)),
      flow.scene(place),
    )
  }
}

// From a dominator down, a verdict can only rise.
proof fn verdicts_rise(scope: Scope, passed: Int, place: Int, fact: Int) {
  require scope.holds() and 0 <= passed < place < scope.flow.places.size
  require scope.flow.dominates(scope.story.choices, passed, place)
  claim if scope.reveals(passed, fact) { scope.reveals(place, fact) }
  claim if scope.misses(place, fact) {
    scope.misses(passed, fact)
      and not truth.is_revealed_above(
        scope.story,
        scope.flow.scene(passed),
        truth.body_size(scope.story, scope.flow.scene(passed)),
        fact,
      )
  }

  (choices, flow, tags) = (scope.story.choices, scope.flow, truth.revealing(scope.story, fact))
  walks.feeding_a_tag(choices, walks.Tags { of: tags }, flow.scene(passed), flow.scene(place))
  walks.untagged_past_a_dominator(choices, tags, flow.scene(passed), flow.scene(place))
}

spec fn Scope.is_fed(self, region: Int, fact: Int) -> Bool {
  any source in 0..region {
    any choice in 0..@story.choices.items.size {
      @has(source, choice)
        and @flow.region(@target(choice)) == region
        and (@reveals(source, fact) or @is_revealed_by(choice, fact))
    }
  }
}

// A fact is possible in a region just if a loop there reveals it, or a choice brings it in.
proof fn revealing_in_a_region(scope: Scope, region: Int, fact: Int) {
  require scope.holds() and 0 <= region < scope.flow.places.size
  claim if scope.loops(region, fact) {
    scope.reveals(region, fact) and scope.flow.region(region) == region
  }

  claim if scope.flow.region(region) == region and scope.reveals(region, fact) {
    scope.loops(region, fact) or scope.is_fed(region, fact)
  }

  (choices, flow) = (scope.story.choices, scope.flow)
  the_basics(scope, fact)

  if not scope.loops(region, fact) and not scope.is_fed(region, fact) {
    bound = walks.Bound {
      without_tag: flow.scene_places.map(place => place != nothing),
      with_tag: flow.scene_places.map(
        place => place != nothing and scope.reveals(place, fact) and flow.region(place) != region
      ),
    }

    prove every scene in 0..choices.starts.size {
      every choice in 0..choices.items.size {
        if choices.has(scene, choice) and bound.has(scene, false) {
          bound.has(choices.items[choice], false)
            and if bound.has(scene, true) or scope.is_revealed_by(choice, fact) {
              bound.has(choices.items[choice], true)
            }
        }
      }
    } by {
      prove scope.is_followed(scope.place(scene), choice, fact)
    }

    walks.arrives_only_within(choices, truth.revealing(scope.story, fact), bound)
  }
}

// A chapter's places run from `gate` up to `end`, which is the next gate, or else past the last.
spec data Span { scope: Scope, gate: Int, end: Int }

spec fn Span.last(self) -> Int { min(@end, @scope.flow.places.size - 1) }

spec fn Span.holds(self) -> Bool {
  Scope { story, flow } = @scope
  @scope.holds()
    and 0 <= @gate < @end <= flow.places.size
    and flow.is_gate(story.choices, @gate)
    and (@end == flow.places.size or flow.is_gate(story.choices, @end))
}

// No choice of the chapter takes a route that misses the fact out of these nodes.
spec fn Span.is_closed(self, nodes: [Bool], fact: Int) -> Bool {
  walks.is_tagged(nodes, 0) and every place in @gate..@end {
    every choice in 0..@scope.story.choices.items.size {
      if @scope.has(place, choice)
          and walks.is_tagged(nodes, place - @gate)
          and not @scope.is_revealed_by(choice, fact) {
        walks.is_tagged(nodes, max(@scope.target(choice) - @gate, 0))
      }
    }
  }
}

spec fn Span.has_dominators_in(self, nodes: [Bool], place: Int) -> Bool {
  every passed in @gate..@last() + 1 {
    if @scope.flow.dominates(@scope.story.choices, passed, place) {
      walks.is_tagged(nodes, passed - @gate)
    }
  }
}

// A route that comes back from a later chapter only gets to places that it had passed already. So
// the chapter's own choices lead to every place where the fact can be missed.
proof fn missing_in_a_chapter(span: Span, nodes: [Bool], fact: Int) {
  require span.holds() and span.is_closed(nodes, fact)
  claim every place in span.gate..span.last() + 1 {
    if span.scope.misses(place, fact) { walks.is_tagged(nodes, place - span.gate) }
  }

  scope = span.scope
  (choices, flow) = (scope.story.choices, scope.flow)
  the_basics(scope, fact)
  prove every place in 0..flow.places.size { flow.dominates(choices, place, place) }

  bound = walks.Bound {
    without_tag: flow.scene_places.map(
      place => place != nothing and span.has_dominators_in(nodes, place)
    ),
    with_tag: flow.scene_places.map(_ => true),
  }

  prove every scene in 0..choices.starts.size {
    every choice in 0..choices.items.size {
      if choices.has(scene, choice)
          and bound.has(scene, false)
          and not scope.is_revealed_by(choice, fact) {
        bound.has(choices.items[choice], false)
      }
    }
  } by {
    (place, target) = (scope.place(scene), scope.target(choice))
    prove scope.is_followed(place, choice, fact)
    walks.following_a_choice(choices, scene, choices.items[choice])
    prove span.has_dominators_in(nodes, place)
    prove if span.gate <= target <= span.last() { walks.is_tagged(nodes, target - span.gate) }
    prove span.has_dominators_in(nodes, target)
  }

  walks.arrives_only_within(choices, truth.revealing(scope.story, fact), bound)
}

// The chapter has no choice and no loop that reveals the fact.
spec fn Span.is_silent(self, fact: Int) -> Bool {
  (every place in @gate + 1..@last() + 1 { not @scope.loops(place, fact) })
    and every place in @gate..@end {
      every choice in 0..@scope.story.choices.items.size {
        if @scope.has(place, choice) { not @scope.is_revealed_by(choice, fact) }
      }
    }
}

// Only a fact that a chapter reveals, and that wasn't certain at its gate, can change in it.
proof fn staying_as_at_the_gate(span: Span, place: Int, fact: Int) {
  require span.holds() and span.gate <= place <= span.last()
  require span.is_silent(fact) or not span.scope.misses(span.gate, fact)
  claim span.scope.at_heading(place, fact) == span.scope.at_heading(span.gate, fact)
  decreases place

  scope = span.scope
  the_basics(scope, fact)
  if place > span.gate {
    verdicts_rise(scope, span.gate, place, fact)
    revealing_in_a_region(scope, place, fact)
    prove every earlier in span.gate..place {
      scope.at_heading(earlier, fact) == scope.at_heading(span.gate, fact)
    } by {
      staying_as_at_the_gate(span, earlier, fact)
    }

    prove scope.flow.has_earlier_source(scope.story.choices, place)
    prove any source in span.gate..place { scope.flow.leads(scope.story.choices, source, place) }
    prove if scope.misses(span.gate, fact) { scope.misses(place, fact) }
  }
}

// The rest says what `Chapter.load` does.

spec fn is_in_body(event: Event) -> Bool { event.kind is :before_last_prose | :last_prose }

// `starts` has the first edge of each node that has been loaded.
spec fn Span.is_event(self, starts: [u32], event: Event) -> Bool {
  if event.kind is :in_loop {
    return 0 < event.at <= @last() - @gate and @scope.loops(@gate + event.at, event.fact)
  }

  found = @scope.story.reveals.get(event.reveal_number) else return false
  node = @scope.place(found.scene) - @gate
  choice = found.position - truth.body_size(@scope.story, found.scene)
  0 <= node < min(starts.size, @end - @gate) and event.fact == found.fact and match event.kind {
    :choice => choice >= 0 and event.at == starts[node] + choice
    :last_prose => choice == -1 and event.at == node
    else => choice < -1 and event.at == node
  }
}

spec fn are_in_order(events: [Event]) -> Bool {
  every j in 0..events.size {
    every i in 0..j {
      if is_in_body(events[i]) and is_in_body(events[j]) and events[i].at == events[j].at {
        events[i].reveal_number < events[j].reveal_number
      }
    }
  }
}

spec fn has_reveal(events: [Event], number: Int) -> Bool {
  any event in events { event.kind is not :in_loop and event.reveal_number == number }
}

spec fn has_event(events: [Event], kind: EventKind, at: Int, fact: Int) -> Bool {
  any event in events { event.kind == kind and event.at == at and event.fact == fact }
}

// Says whether the events have all that the first `count` nodes reveal of a fact.
spec fn Span.has_events(self, events: [Event], count: Int, fact: Int) -> Bool {
  (every node in 1..count {
    if @scope.loops(@gate + node, fact) { has_event(events, :in_loop, node, fact) }
  })
    and every number, found in @scope.story.reveals {
      if found.fact == fact and @gate <= @scope.place(found.scene) < min(@gate + count, @end) {
        has_reveal(events, number)
      }
    }
}

spec fn Span.is_node(self, node: Int, here: Node) -> Bool {
  place = @scope.flow.places.get(@gate + node) else return false
  here.dominator == max(place.dominator - @gate, 0)
    and here.region == max(place.region - @gate, 0)
    and here.has_one_way_in == (place.only_way_in != nothing)
}

spec fn Span.first_choice(self, node: Int) -> Int {
  @scope.story.choices.starts.get(@scope.flow.scene(@gate + node)) else 0
}

spec fn Span.choice_count(self, node: Int) -> Int {
  if @gate + node >= @end { return 0 }
  (@scope.story.choices.starts.get(@scope.flow.scene(@gate + node) + 1) else 0)
    - @first_choice(node)
}

// `starts` ends with the count of `items`.
spec fn Span.are_exits(self, starts: [Int], items: [u32]) -> Bool {
  starts.size > 0
    and starts[0] == 0
    and starts[starts.size - 1] == items.size
    and (every later in 0..starts.size {
      every earlier in 0..later { starts[earlier] <= starts[later] }
    })
    and (every node in 0..starts.size - 1 {
      starts[node + 1] == starts[node] + @choice_count(node)
    })
    and every node in 0..starts.size - 1 {
      every edge in 0..items.size {
        if starts[node] <= edge < starts[node + 1] {
          items[edge] == max(@scope.target(@first_choice(node) + edge - starts[node]) - @gate, 0)
        }
      }
    }
}

spec fn widened(numbers: [u32]) -> [Int] { numbers.map(number => Int(number)) }

spec fn Chapter.is_loaded(self) -> Bool {
  span = @span
  span.holds()
    and @nodes.size == span.last() - span.gate + 1
    and (every node, here in @nodes { span.is_node(node, here) })
    and @exits.starts.size == @nodes.size + 1
    and span.are_exits(widened(@exits.starts), @exits.items)
    and are_in_order(@events)
    and (every event in @events {
      span.is_event(@exits.starts, event) and @misses(0, event.fact)
    })
    and every fact: Int {
      if @misses(0, fact) { span.has_events(@events, @nodes.size, fact) }
    }
}

spec fn Chapter.misses(self, node: Int, fact: Int) -> Bool {
  @span.scope.misses(@span.gate + node, fact)
}

spec fn Chapter.reveals(self, node: Int, fact: Int) -> Bool {
  @span.scope.reveals(@span.gate + node, fact)
}

spec fn Scope.are_verdicts(self, verdicts: [Verdict], place: Int) -> Bool {
  verdicts.size == @story.fact_count
    and every fact, verdict in verdicts { verdict == @at_heading(place, fact) }
}

spec fn is_rising(numbers: [u32]) -> Bool {
  every later in 0..numbers.size {
    every earlier in 0..later { numbers[earlier] < numbers[later] }
  }
}

spec fn are_bits(bits: [u32], facts: [u32]) -> Bool {
  (every bit, fact in facts { bits.get(fact) is some(own) and own == bit })
    and every fact, bit in bits {
      bit == nothing or (facts.get(bit) is some(own) and own == fact)
    }
}

spec fn Chapter.is_numbered(self) -> Bool {
  are_bits(@bits, @facts)
    and is_rising(@facts)
    and (every event in @events { @facts.has(event.fact) })
    and (every fact in @facts {
      any event in @events { event.fact == fact }
    })
    and @batch_events.is_packed()
    and @batch_events.starts.size == @facts.size.ceil_div(batch_size) + 1
    and every batch in 0..@batch_events.starts.size - 1 {
      @is_batch(@batch_events.items_of(batch), batch)
    }
}

spec fn Chapter.batch_of(self, event: Event) -> Int {
  (@bits.get(event.fact) else nothing) / batch_size
}

spec fn Chapter.is_batch(self, numbers: [u32], batch: Int) -> Bool {
  is_rising(numbers)
    and (every number in numbers {
      number < @events.size and @batch_of(@events[number]) == batch
    })
    and every number, event in @events {
      if @batch_of(event) == batch {
        any listed in numbers { listed == number }
      }
    }
}

spec fn span_of(story: Story, flow: Flow, gate: Int, next_gate: u32?) -> Span {
  Span { scope: Scope { story, flow }, gate, end: next_gate else flow.places.size }
}

// The events are those of the first `count` nodes.
spec fn Span.has_loaded(self, events: [Event], starts: [u32], count: Int) -> Bool {
  opaque

  are_in_order(events)
    and (every event in events {
      @is_event(starts, event) and (not is_in_body(event) or event.at < count)
    })
    and every fact: Int { @has_events(events, count, fact) }
}

// The same, with just the loop's events for one more node.
spec fn Span.has_looped(self, events: [Event], starts: [u32], node: Int) -> Bool {
  @has_loaded(events, starts, node) and every fact: Int {
    if node > 0 and @scope.loops(@gate + node, fact) { has_event(events, :in_loop, node, fact) }
  }
}

spec fn loop_events(facts: [u32], node: u32) -> [Event] {
  facts.map(fact => Event { kind: :in_loop, at: node, fact })
}

proof fn loading_loops(
  span: Span,
  loop_facts: Groups,
  earlier: [Event],
  starts: [u32],
  start: u32,
  node: u32,
  events: [Event],
) {
  require span.holds() and span.scope.has_loop_facts(loop_facts) and span.gate + node <= span.last()
  require span.has_loaded(earlier, starts, node)
  require events
    == if node > 0 {
      earlier + loop_events(loop_facts.items_of(span.gate + node), node)
    } else {
      earlier
    }

  claim span.has_looped(events, starts + [start], node)
  claim if span.gate + node == span.end { span.has_loaded(events, starts + [start], node + 1) }

  facts = loop_facts.items_of(span.gate + node)
  prove if node > 0 {
    every at, fact in facts {
      events[earlier.size + at] == Event { kind: :in_loop, at: node, fact }
    }
  }

  prove every fact: Int {
    if node > 0 and span.scope.loops(span.gate + node, fact) {
      has_event(events, :in_loop, node, fact)
    }
  } by {
    prove facts.has(u32(fact))
  }
}

proof fn loading_exits(
  span: Span,
  starts: [u32],
  items: [u32],
  more_starts: [u32],
  more_items: [u32],
) {
  require span.are_exits(widened(starts) + [items.size], items)
  require widened(more_starts) == widened(starts) + [items.size] and items.is_prefix_of(more_items)
  require more_items.size == items.size + span.choice_count(starts.size)
  require every edge in items.size..more_items.size {
    more_items[edge]
      == max(span.scope.target(span.first_choice(starts.size) + edge - items.size) - span.gate, 0)
  }

  claim span.are_exits(widened(more_starts) + [more_items.size], more_items)
}

// The events go on with those of `count` reveals, from the one numbered `first`.
spec fn Span.has_added(
  self,
  earlier: [Event],
  events: [Event],
  starts: [u32],
  first: Int,
  count: Int,
) -> Bool {
  events.size == earlier.size + count
    and earlier.is_prefix_of(events)
    and every at in earlier.size..events.size {
      event = events[at]
      event.kind is not :in_loop
        and event.reveal_number == first + at - earlier.size
        and @is_event(starts, event)
    }
}

proof fn loading_reveals(span: Span, earlier: [Event], events: [Event], starts: [u32], node: Int) {
  require span.holds()
    and 0 <= node < span.end - span.gate
    and span.has_looped(earlier, starts, node)
  require span.has_added(
    earlier,
    events,
    starts,
    span.scope.story.first_reveal(span.scope.flow.scene(span.gate + node)),
    span.scope.story.first_reveal(span.scope.flow.scene(span.gate + node) + 1)
      - span.scope.story.first_reveal(span.scope.flow.scene(span.gate + node)),
  )
  claim span.has_loaded(events, starts, node + 1)

  (story, scene) = (span.scope.story, span.scope.flow.scene(span.gate + node))
  prove story.has_scene(scene)
  prove every at, event in earlier { events[at] == event }
  prove every at in earlier.size..events.size {
    not is_in_body(events[at]) or events[at].at == node
  }

  prove every number, found in story.reveals {
    if found.scene == scene { has_reveal(events, number) }
  } by {
    prove events[earlier.size + number - story.first_reveal(scene)].reveal_number == number
  }
}

spec fn uncertain(events: [Event], at_gate: [Verdict]) -> [Event] {
  events.filter(event => at_gate.get(event.fact) is not some(:certain))
}

proof fn leaving_out_the_certain(
  span: Span,
  at_gate: [Verdict],
  all: [Event],
  events: [Event],
  starts: [u32],
  more_starts: [u32],
) {
  require span.holds()
    and span.scope.are_verdicts(at_gate, span.gate)
    and starts.is_prefix_of(more_starts)
  require span.has_loaded(all, starts, span.last() - span.gate + 1)
    and events == uncertain(all, at_gate)
  claim are_in_order(events)
  claim every event in events {
    span.is_event(more_starts, event) and span.scope.misses(span.gate, event.fact)
  }

  claim every fact: Int {
    if span.scope.misses(span.gate, fact) {
      span.has_events(events, span.last() - span.gate + 1, fact)
    }
  }

  prove every found in span.scope.story.reveals {
    span.scope.story.has_scene(found.scene) and found.fact < at_gate.size
  }

  prove every event in all { event.fact < at_gate.size }
}
