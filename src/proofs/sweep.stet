part of analysis

// Why a sweep ends with the right verdicts. What it adds to `possible` or takes from `certain`
// always has a route to show for it, and when it stops, no choice can add or take any more.

spec fn Chapter.region(self, node: Int) -> Int { @nodes.get(node)?.region else 0 }

spec fn Chapter.target(self, edge: Int) -> Int { @exits.items.get(edge) else 0 }

spec fn Chapter.in_body(self, node: Int, fact: Int) -> Bool {
  has_event(@events, :before_last_prose, node, fact) or has_event(@events, :last_prose, node, fact)
}

spec fn Chapter.is_revealed_by(self, node: Int, edge: Int, fact: Int) -> Bool {
  @in_body(node, fact) or has_event(@events, :choice, edge, fact)
}

spec fn Chapter.choice(self, node: Int, edge: Int) -> Int {
  @span.first_choice(node) + edge - (@exits.starts.get(node) else 0)
}

spec fn Chapter.is_graph(self) -> Bool {
  @nodes.size > 0
    and @exits.is_packed()
    and @exits.starts.size == @nodes.size + 1
    and (every target in @exits.items { target < @nodes.size })
    and every node in 0..@nodes.size {
      @region(node) <= node and @region(@region(node)) == @region(node)
    }
}

spec fn Chapter.is_fed(self, region: Int, fact: Int) -> Bool {
  any source in 0..region {
    any edge in 0..@exits.items.size {
      @exits.has(source, edge)
        and @region(@target(edge)) == region
        and (@reveals(source, fact) or @is_revealed_by(source, edge, fact))
    }
  }
}

// How the truth about a fact passes along the chapter's own edges.
spec fn Chapter.is_true_of(self, fact: Int) -> Bool {
  @misses(0, fact)
    and (every node in 0..@nodes.size { @is_true_at(node, fact) })
    and every node in 0..@nodes.size {
      every edge in 0..@exits.items.size {
        if @exits.has(node, edge) { @is_true_along(node, edge, fact) }
      }
    }
}

spec fn Chapter.is_true_at(self, node: Int, fact: Int) -> Bool {
  is_looped = has_event(@events, :in_loop, node, fact)
  @reveals(node, fact) == @reveals(@region(node), fact)
    and (if is_looped { @reveals(node, fact) })
    and if node > 0 and @region(node) == node and @reveals(node, fact) {
      is_looped or @is_fed(node, fact)
    }
}

spec fn Chapter.is_true_along(self, node: Int, edge: Int, fact: Int) -> Bool {
  (if @misses(node, fact) and not @is_revealed_by(node, edge, fact) {
    @misses(@target(edge), fact)
  })
    and if @reveals(node, fact) or @is_revealed_by(node, edge, fact) {
      @reveals(@target(edge), fact)
    }
}

proof fn edges_are_choices(chapter: Chapter, node: Int, edge: Int) {
  require chapter.is_loaded() and chapter.exits.has(node, edge)
  claim chapter.span.gate + node < chapter.span.end and chapter.exits.is_packed()
  claim chapter.span.scope.has(chapter.span.gate + node, chapter.choice(node, edge))
  claim chapter.target(edge)
    == max(chapter.span.scope.target(chapter.choice(node, edge)) - chapter.span.gate, 0)
  claim chapter.target(edge) < chapter.nodes.size

  starts = widened(chapter.exits.starts)
  prove every at, start in chapter.exits.starts { starts[at] == start }
  the_basics(chapter.span.scope, 0)
  prove chapter.span.scope.is_followed(chapter.span.gate + node, chapter.choice(node, edge), 0)
}

proof fn choices_are_edges(chapter: Chapter, place: Int, choice: Int) {
  require chapter.is_loaded() and chapter.span.gate <= place < chapter.span.end
  require chapter.span.scope.has(place, choice)
  claim chapter.exits.has(place - chapter.span.gate, edge_of(chapter, place, choice))
  claim chapter.choice(place - chapter.span.gate, edge_of(chapter, place, choice)) == choice
}

spec fn edge_of(chapter: Chapter, place: Int, choice: Int) -> Int {
  node = place - chapter.span.gate
  (chapter.exits.starts.get(node) else 0) + choice - chapter.span.first_choice(node)
}

proof fn bodies_are_events(chapter: Chapter, node: Int, fact: Int) {
  require chapter.is_loaded()
    and chapter.misses(0, fact)
    and 0 <= node < chapter.span.end - chapter.span.gate
  claim has_event(chapter.events, :before_last_prose, node, fact)
    == chapter.span.scope.is_in_body(chapter.span.gate + node, 1, fact)
  claim chapter.in_body(node, fact)
    == chapter.span.scope.is_in_body(chapter.span.gate + node, 0, fact)

  span = chapter.span
  prove span.has_events(chapter.events, chapter.nodes.size, fact)
}

// The place's body reveals the fact, leaving out some of its last lines.
spec fn Scope.is_in_body(self, place: Int, left_out: Int, fact: Int) -> Bool {
  scene = @flow.scene(place)
  truth.is_revealed_above(@story, scene, truth.body_size(@story, scene) - left_out, fact)
}

proof fn revealing_choices_are_events(chapter: Chapter, node: Int, edge: Int, fact: Int) {
  require chapter.is_loaded() and chapter.misses(0, fact) and chapter.exits.has(node, edge)
  claim chapter.is_revealed_by(node, edge, fact)
    == chapter.span.scope.is_revealed_by(chapter.choice(node, edge), fact)

  (span, choice) = (chapter.span, chapter.choice(node, edge))
  (story, scene) = (span.scope.story, span.scope.flow.scene(span.gate + node))
  edges_are_choices(chapter, node, edge)
  bodies_are_events(chapter, node, fact)
  walks.a_choice_has_one_scene(story.choices, scene, choice)
  prove every event in chapter.events {
    if event.kind is :choice and event.at == edge {
      truth.passes(story, choice, story.reveals[event.reveal_number])
    }
  } by {
    found = story.reveals[event.reveal_number]
    (place, own) = (
      span.scope.place(found.scene),
      story.choices.starts[found.scene] + found.position - truth.body_size(story, found.scene),
    )
    prove story.has_scene(found.scene) and span.scope.has(place, own)
  }

  prove every number, found in story.reveals {
    if found.fact == fact
        and found.scene == scene
        and found.position == truth.position_of(story, scene, choice) {
      has_reveal(chapter.events, number) and has_event(chapter.events, :choice, edge, fact)
    }
  }
}

proof fn a_chapter_is_a_graph(chapter: Chapter) {
  require chapter.is_loaded()
  claim chapter.is_graph()

  starts = widened(chapter.exits.starts)
  prove every at, start in chapter.exits.starts { starts[at] == start }
  prove every node in 0..chapter.nodes.size + 1 {
    every edge in 0..chapter.exits.items.size {
      if edge < starts[node] { chapter.target(edge) < chapter.nodes.size }
    }
  } by {
    if node > 0 and chapter.exits.has(node - 1, edge) { edges_are_choices(chapter, node - 1, edge) }
  }

  prove every edge in 0..chapter.exits.items.size {
    edge < starts[chapter.nodes.size] and chapter.target(edge) < chapter.nodes.size
  }

  prove every node in 0..chapter.nodes.size {
    chapter.region(node)
      == max(chapter.span.scope.flow.region(chapter.span.gate + node) - chapter.span.gate, 0)
  }
}

proof fn a_chapter_is_true(chapter: Chapter, fact: Int) {
  require chapter.is_loaded() and chapter.misses(0, fact)
  claim chapter.is_true_of(fact)

  (span, scope) = (chapter.span, chapter.span.scope)
  the_basics(scope, fact)
  prove every node in 0..chapter.nodes.size {
    chapter.region(node) == max(scope.flow.region(span.gate + node) - span.gate, 0)
  }

  prove every node in 0..chapter.nodes.size {
    every edge in 0..chapter.exits.items.size {
      if chapter.exits.has(node, edge) { chapter.is_true_along(node, edge, fact) }
    }
  } by {
    edges_are_choices(chapter, node, edge)
    revealing_choices_are_events(chapter, node, edge, fact)
    prove scope.is_followed(span.gate + node, chapter.choice(node, edge), fact)
  }

  prove every node in 0..chapter.nodes.size { chapter.is_true_at(node, fact) } by {
    revealing_in_a_region(scope, span.gate + node, fact)
    prove every source in 0..span.gate + node {
      every choice in 0..scope.story.choices.items.size {
        if node > 0
            and scope.has(source, choice)
            and scope.flow.region(scope.target(choice)) == span.gate + node
            and (scope.reveals(source, fact) or scope.is_revealed_by(choice, fact)) {
          chapter.is_fed(node, fact)
        }
      }
    } by {
      choices_are_edges(chapter, source, choice)
      edges_are_choices(chapter, source - span.gate, edge_of(chapter, source, choice))
    }
  }
}

// A batch's spare bits stand for fact -1, which nothing reveals.
spec fn Chapter.fact(self, batch: Int, bit: Int) -> Int {
  @facts.get(batch * batch_size + bit) else -1
}

// A fact's position in `facts`, or -1.
spec fn Chapter.position(self, fact: Int) -> Int {
  if @bits.get(fact) is some(bit) and @facts.get(bit) is some(own) and own == fact {
    Int(bit)
  } else {
    -1
  }
}

spec fn Chapter.is_in(self, batch: Int, fact: Int) -> Bool {
  batch >= 0 and batch * batch_size <= @position(fact) < (batch + 1) * batch_size
}

proof fn nothing_reveals_a_spare_bit(scope: Scope, place: Int) {
  require scope.holds() and 0 <= place < scope.flow.places.size
  claim scope.misses(place, -1) and not scope.reveals(place, -1)

  the_basics(scope, -1)
  all = scope.flow.scene_places.map(_ => true)
  walks.arrives_only_within(scope.story.choices, truth.revealing(scope.story, -1), walks.Bound {
    without_tag: all,
    with_tag: [],
  })
}

spec fn Chapter.is_ready(self) -> Bool {
  opaque

  @is_loaded() and @is_numbered()
}

spec fn Chapter.is_true_in(self, batch: Int) -> Bool {
  @is_graph() and every bit in 0..batch_size { @is_true_of(@fact(batch, bit)) }
}

proof fn a_batch_is_true(chapter: Chapter, batch: Int) {
  require chapter.is_ready()
  claim chapter.is_true_in(batch)

  a_chapter_is_a_graph(chapter)
  nothing_reveals_a_spare_bit(chapter.span.scope, chapter.span.gate)
  prove every bit in 0..batch_size { chapter.is_true_of(chapter.fact(batch, bit)) } by {
    a_chapter_is_true(chapter, chapter.fact(batch, bit))
  }
}

spec fn is_set(word: u64, bit: Int) -> Bool { 0 <= bit < 64 and (word >> bit) & 1 == 1 }

spec fn has(set: FactSet, bit: Int) -> Bool {
  opaque

  0 <= bit < batch_size and is_set(set[bit / 64], bit % 64)
}

proof fn the_plain_sets() {
  claim every bit in 0..batch_size { has(all_facts, bit) and not has(no_facts, bit) }
}

spec fn Sweep.certain(self, node: Int) -> FactSet { @known.get(node)?.certain else no_facts }

spec fn Sweep.possible(self, node: Int) -> FactSet { @known.get(node)?.possible else no_facts }

spec fn Sweep.slot(self, kind: EventKind, at: Int) -> Int {
  match kind {
    :before_last_prose => @before_last_prose.get(at) else 0
    :last_prose => @last_prose.get(at) else 0
    :choice => @choice.get(at) else 0
    :in_loop => 0
  }
}

spec fn Sweep.set(self, kind: EventKind, at: Int) -> FactSet {
  @sets.get(@slot(kind, at)) else no_facts
}

spec fn Sweep.is_idle(self) -> Bool {
  @queue.size == 0 and every queued in @is_queued { not queued }
}

// Only the empty set is shared.
spec fn Sweep.has_slots(self) -> Bool {
  @sets.first() == no_facts and every kind: EventKind {
    every at: Int {
      @slot(kind, at) < @sets.size and every other_kind: EventKind {
        every other: Int {
          if @slot(kind, at) != 0 and @slot(kind, at) == @slot(other_kind, other) {
            kind == other_kind and at == other
          }
        }
      }
    }
  }
}

spec fn Sweep.has_sets(self, chapter: Chapter, events: [Event]) -> Bool {
  every kind: EventKind {
    every at: Int {
      every bit in 0..batch_size {
        if kind is not :in_loop {
          has(@set(kind, at), bit) == has_event(events, kind, at, chapter.fact(@batch, bit))
        }
      }
    }
  }
}

// The state before the spread, once it has taken in some of the chapter's events.
spec fn Sweep.has_taken(self, chapter: Chapter, events: [Event]) -> Bool {
  @known.size == chapter.nodes.size
    and @has_slots()
    and @has_sets(chapter, events)
    and every node in 0..@known.size {
      every bit in 0..batch_size {
        fact = chapter.fact(@batch, bit)
        has(@certain(node), bit) == (node > 0)
          and has(@possible(node), bit)
            == (has_event(events, :in_loop, node, fact) or (node == 0 and chapter.reveals(0, fact)))
      }
    }
}

spec fn Chapter.has_none_in(self, batch: Int, start: Int, end: Int) -> Bool {
  0 <= start <= end <= @events.size
    and every number in start..end { not @is_in(batch, @events[number].fact) }
}

proof fn skipping_events(sweep: Sweep, chapter: Chapter, start: Int, end: Int) {
  require chapter.is_ready() and sweep.batch >= 0 and chapter.has_none_in(sweep.batch, start, end)
  require sweep.has_taken(chapter, chapter.events[..start])
  claim sweep.has_taken(chapter, chapter.events[..end])
}

// Where a batch's next event is, or else the end of the events.
spec fn Chapter.next_event(self, batch: Int, done: Int) -> Int {
  @batch_events.items_of(batch).get(done) else @events.size
}

proof fn walking_a_batch(chapter: Chapter, batch: Int) {
  require chapter.is_ready() and 0 <= batch < chapter.facts.size.ceil_div(batch_size)
  claim chapter.has_none_in(batch, 0, chapter.next_event(batch, 0))
  claim every done, number in chapter.batch_events.items_of(batch) {
    chapter.has_none_in(batch, number + 1, chapter.next_event(batch, done + 1))
      and chapter.is_in(batch, chapter.events[number].fact)
  }

  prove chapter.is_batch(chapter.batch_events.items_of(batch), batch)
}

spec fn Scope.is_first(self, number: Int) -> Bool { truth.is_first(@story, number) }

proof fn being_first(chapter: Chapter, number: Int) {
  require chapter.is_ready()
    and 0 <= number < chapter.events.size
    and is_in_body(chapter.events[number])
  claim chapter.span.scope.is_first(chapter.events[number].reveal_number)
    == not (has_event(
      chapter.events[..number],
      :before_last_prose,
      chapter.events[number].at,
      chapter.events[number].fact,
    )
      or has_event(
        chapter.events[..number],
        :last_prose,
        chapter.events[number].at,
        chapter.events[number].fact,
      ))

  (span, event) = (chapter.span, chapter.events[number])
  story = span.scope.story
  prove span.is_event(chapter.exits.starts, event)
    and span.has_events(chapter.events, chapter.nodes.size, event.fact)
  found = story.reveals[event.reveal_number]
  prove story.has_scene(found.scene)
}

// One of the first `count` events is in the batch, and is this reveal in a scene's body.
spec fn Chapter.touches(self, batch: Int, count: Int, number: Int) -> Bool {
  any at, event in @events {
    at < count and is_in_body(event) and event.reveal_number == number and @is_in(batch, event.fact)
  }
}

spec fn Sweep.is_sound(self, chapter: Chapter) -> Bool {
  @known.size == chapter.nodes.size
    and (every bit in 0..batch_size { not has(@certain(0), bit) })
    and every node in 0..@known.size {
      every bit in 0..batch_size {
        has(@certain(node), bit) or chapter.misses(node, chapter.fact(@batch, bit))
      }
    }
}

// Whatever is missed at the start of an edge, and isn't revealed along it, is missed at its end.
spec fn Sweep.is_pushed(self, chapter: Chapter, node: Int, edge: Int, certain: FactSet) -> Bool {
  every bit in 0..batch_size {
    if has(@certain(chapter.target(edge)), bit) {
      has(certain, bit) or chapter.is_revealed_by(node, edge, chapter.fact(@batch, bit))
    }
  }
}

spec fn Sweep.is_settled(self, chapter: Chapter, node: Int) -> Bool {
  every edge in 0..chapter.exits.items.size {
    if chapter.exits.has(node, edge) { @is_pushed(chapter, node, edge, @certain(node)) }
  }
}

spec fn Sweep.has_queue(self, swept: Int) -> Bool {
  (every node in @queue.items() { node < swept }) and every node, queued in @is_queued {
    if queued {
      any listed in @queue.items() { listed == node }
    }
  }
}

// Of the nodes before `swept`, only those in the queue have anything to push.
spec fn Sweep.is_narrowing(self, chapter: Chapter, swept: Int, busy: Int) -> Bool {
  swept <= chapter.nodes.size
    and @is_sound(chapter)
    and @has_queue(swept)
    and every node in 0..swept {
      node == busy or walks.is_tagged(@is_queued, node) or @is_settled(chapter, node)
    }
}

// Some of a node's edges have pushed what was certain there.
spec fn Sweep.is_pushing(
  self,
  chapter: Chapter,
  swept: Int,
  node: Int,
  certain: FactSet,
  next_edge: Int,
) -> Bool {
  @is_narrowing(chapter, swept, node)
    and 0 <= node < swept
    and (walks.is_tagged(@is_queued, node) or @certain(node) == certain)
    and (every bit in 0..batch_size {
      has(certain, bit) or chapter.misses(node, chapter.fact(@batch, bit))
    })
    and every edge in 0..next_edge {
      if chapter.exits.has(node, edge) { @is_pushed(chapter, node, edge, certain) }
    }
}

// What `narrow` does.
spec fn Sweep.narrows_to(self, after: Sweep, target: Int, arriving: FactSet, swept: Int) -> Bool {
  after.batch == @batch
    and after.known.size == @known.size
    and (if @has_queue(swept) { after.has_queue(swept) })
    and (every bit in 0..batch_size {
      has(after.certain(target), bit) == (has(@certain(target), bit) and has(arriving, bit))
    })
    and every node in 0..@known.size {
      after.possible(node) == @possible(node)
        and (if walks.is_tagged(@is_queued, node) { walks.is_tagged(after.is_queued, node) })
        and (after.certain(node) == @certain(node)
          or (node == target and (node >= swept or walks.is_tagged(after.is_queued, node))))
    }
}

proof fn pushing_an_edge(
  chapter: Chapter,
  before: Sweep,
  after: Sweep,
  swept: Int,
  node: Int,
  certain: FactSet,
  edge: Int,
  arriving: FactSet,
) {
  require chapter.is_true_in(before.batch) and chapter.exits.has(node, edge)
  require before.is_pushing(chapter, swept, node, certain, edge)
  require before.narrows_to(after, chapter.target(edge), arriving, swept)
  require every bit in 0..batch_size {
    has(arriving, bit)
      == (has(certain, bit) or chapter.is_revealed_by(node, edge, chapter.fact(before.batch, bit)))
  }

  claim after.is_pushing(chapter, swept, node, certain, edge + 1)
}

// The edges before this one of `node` have brought what they make possible to their regions.
spec fn Sweep.is_gathering(self, chapter: Chapter, done: Int, next_edge: Int) -> Bool {
  opaque

  every bit in 0..batch_size { @is_gathering_bit(chapter, done, next_edge, bit) }
}

spec fn Sweep.is_gathering_bit(
  self,
  chapter: Chapter,
  done: Int,
  next_edge: Int,
  bit: Int,
) -> Bool {
  fact = chapter.fact(@batch, bit)
  (every node in 0..chapter.nodes.size {
    if chapter.reveals(node, fact) {
      has(@possible(node), bit)
        or (node >= max(done, 1)
          and not (chapter.region(node) == node
            and has_event(chapter.events, :in_loop, node, fact)))
    } else {
      not has(@possible(node), bit)
    }
  })
    and every node in 0..done {
      every edge in 0..next_edge {
        if chapter.exits.has(node, edge)
            and (chapter.reveals(node, fact) or chapter.is_revealed_by(node, edge, fact)) {
          has(@possible(chapter.region(chapter.target(edge))), bit)
        }
      }
    }
}

proof fn sharing_a_region(chapter: Chapter, before: Sweep, after: Sweep, node: Int) {
  require chapter.is_true_in(before.batch)
    and 0 <= node < chapter.nodes.size
    and after.batch == before.batch
  require before.is_gathering(chapter, node, chapter.exits.starts[node])
  require every other in 0..chapter.nodes.size {
    after.possible(other)
      == before.possible(if other == node { chapter.region(node) } else { other })
  }

  claim after.is_gathering(chapter, node + 1, chapter.exits.starts[node])
  claim every bit in 0..batch_size {
    has(after.possible(node), bit) == chapter.reveals(node, chapter.fact(before.batch, bit))
  }
}

proof fn gathering_an_edge(chapter: Chapter, before: Sweep, after: Sweep, node: Int, edge: Int) {
  require chapter.is_true_in(before.batch)
    and chapter.exits.has(node, edge)
    and after.batch == before.batch
  require before.is_gathering(chapter, node + 1, edge)
  require every other in 0..chapter.nodes.size {
    other == chapter.region(chapter.target(edge)) or after.possible(other) == before.possible(other)
  }

  require every bit in 0..batch_size {
    (region, fact) = (chapter.region(chapter.target(edge)), chapter.fact(before.batch, bit))
    has(after.possible(region), bit)
      == (has(before.possible(region), bit)
        or chapter.reveals(node, fact)
        or chapter.is_revealed_by(node, edge, fact))
  }

  claim after.is_gathering(chapter, node + 1, edge + 1)
}

spec fn Sweep.is_right(self, chapter: Chapter) -> Bool {
  @known.size == chapter.nodes.size and every node in 0..@known.size {
    every bit in 0..batch_size {
      fact = chapter.fact(@batch, bit)
      has(@certain(node), bit) == not chapter.misses(node, fact)
        and has(@possible(node), bit) == chapter.reveals(node, fact)
    }
  }
}

proof fn ending_a_spread(chapter: Chapter, sweep: Sweep, edge_count: Int) {
  require chapter.is_ready() and chapter.is_true_in(sweep.batch) and sweep.is_idle()
  require sweep.is_narrowing(chapter, chapter.nodes.size, -1)
    and sweep.is_gathering(chapter, chapter.nodes.size, edge_count)
  claim sweep.is_right(chapter)

  prove every bit in 0..batch_size {
    every node in 0..chapter.nodes.size {
      has(sweep.certain(node), bit) == not chapter.misses(node, chapter.fact(sweep.batch, bit))
        and has(sweep.possible(node), bit) == chapter.reveals(node, chapter.fact(sweep.batch, bit))
    }
  } by {
    missing_no_more(chapter, sweep, bit)
  }
}

proof fn missing_no_more(chapter: Chapter, sweep: Sweep, bit: Int) {
  require chapter.is_loaded()
    and 0 <= bit < batch_size
    and chapter.misses(0, chapter.fact(sweep.batch, bit))
  require not has(sweep.certain(0), bit)
    and every node in 0..chapter.nodes.size { sweep.is_settled(chapter, node) }
  claim every node in 0..chapter.nodes.size {
    if chapter.misses(node, chapter.fact(sweep.batch, bit)) { not has(sweep.certain(node), bit) }
  }

  (span, fact) = (chapter.span, chapter.fact(sweep.batch, bit))
  nodes = range_list(0, chapter.nodes.size).map(node => not has(sweep.certain(node), bit))
  prove every place in span.gate..span.end {
    every choice in 0..span.scope.story.choices.items.size {
      if span.scope.has(place, choice)
          and walks.is_tagged(nodes, place - span.gate)
          and not span.scope.is_revealed_by(choice, fact) {
        walks.is_tagged(nodes, max(span.scope.target(choice) - span.gate, 0))
      }
    }
  } by {
    (node, edge) = (place - span.gate, edge_of(chapter, place, choice))
    edges_are_choices(chapter, node, edge)
    revealing_choices_are_events(chapter, node, edge, fact)
  }

  missing_in_a_chapter(span, nodes, fact)
}

// The spread changes only `known` and the queue.
spec fn Sweep.has_same_sets(self, other: Sweep) -> Bool {
  @batch == other.batch
    and @sets == other.sets
    and @before_last_prose == other.before_last_prose
    and @last_prose == other.last_prose
    and @choice == other.choice
}

proof fn finding_a_bit(chapter: Chapter, batch: Int, fact: Int) {
  require chapter.is_ready() and chapter.is_in(batch, fact)
  claim chapter.bits.get(fact) is some(own) and every bit in 0..batch_size {
    (chapter.fact(batch, bit) == fact) == (bit == own % batch_size)
  }
}

proof fn starting_the_events(chapter: Chapter, sweep: Sweep) {
  require sweep.known.size == chapter.nodes.size and sweep.sets == [no_facts]
  require every kind: EventKind {
    every at: Int { sweep.slot(kind, at) == 0 }
  }

  require every node in 1..sweep.known.size {
    sweep.certain(node) == all_facts and sweep.possible(node) == no_facts
  }

  require sweep.certain(0) == no_facts
  require every bit in 0..batch_size {
    has(sweep.possible(0), bit) == chapter.reveals(0, chapter.fact(sweep.batch, bit))
  }

  claim sweep.has_taken(chapter, chapter.events[..0])

  the_plain_sets()
}

// What `add_event` does.
spec fn Sweep.takes(self, after: Sweep, event: Event, bit: Int) -> Bool {
  (slot, new_slot) = (@slot(event.kind, event.at), after.slot(event.kind, event.at))
  after.batch == @batch
    and after.known.size == @known.size
    and (every node in 0..@known.size {
      after.certain(node) == @certain(node)
        and if event.kind is :in_loop and node == event.at {
          every other in 0..batch_size {
            has(after.possible(node), other) == (other == bit or has(@possible(node), other))
          }
        } else {
          after.possible(node) == @possible(node)
        }
    })
    and (every kind: EventKind {
      every at: Int {
        (kind == event.kind and at == event.at) or after.slot(kind, at) == @slot(kind, at)
      }
    })
    and if event.kind is :in_loop {
      after.sets == @sets
    } else {
      new_slot == (if slot == 0 { @sets.size } else { slot })
        and after.sets.size == max(@sets.size, new_slot + 1)
        and (every other in 0..@sets.size {
          other == new_slot or after.sets[other] == @sets[other]
        })
        and every other in 0..batch_size {
          has(after.set(event.kind, event.at), other)
            == (other == bit or has(@set(event.kind, event.at), other))
        }
    }
}

proof fn taking_an_event(chapter: Chapter, before: Sweep, after: Sweep, number: Int, bit: Int) {
  require 0 <= number < chapter.events.size and before.has_taken(chapter, chapter.events[..number])
  require every other in 0..batch_size {
    (chapter.fact(before.batch, other) == chapter.events[number].fact) == (other == bit)
  }

  require before.takes(after, chapter.events[number], bit)
  claim after.has_taken(chapter, chapter.events[..number + 1])

  event = chapter.events[number]
  prove every kind: EventKind {
    every at: Int {
      every other in 0..batch_size {
        fact = chapter.fact(before.batch, other)
        has_event(chapter.events[..number + 1], kind, at, fact)
          == (has_event(chapter.events[..number], kind, at, fact)
            or (kind == event.kind and at == event.at and other == bit))
      }
    }
  }

  prove every kind: EventKind {
    every at: Int {
      (kind == event.kind and at == event.at) or after.set(kind, at) == before.set(kind, at)
    }
  }
}
