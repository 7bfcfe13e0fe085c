part of analysis

// Why the right verdicts give the right deltas, from a word's bits up to the whole analysis.

// A bit belongs to the same run as the one before it.
spec fn is_continued(gaps: u64, certain: u64, possible: u64, bit: Int) -> Bool {
  not is_set(gaps, bit)
    and ((is_set(certain, bit) and is_set(certain, bit - 1))
      or (is_set(possible, bit) and is_set(possible, bit - 1)))
}

// `firsts` and `lasts` have the runs from bit `done` on.
spec fn are_left(
  gaps: u64,
  certain: u64,
  possible: u64,
  done: Int,
  firsts: u64,
  lasts: u64,
) -> Bool {
  0 <= done <= 64 and not is_continued(gaps, certain, possible, done) and every bit in 0..64 {
    is_left = bit >= done and (is_set(certain, bit) or is_set(possible, bit))
    is_set(firsts, bit) == (is_left and not is_continued(gaps, certain, possible, bit))
      and is_set(lasts, bit) == (is_left and not is_continued(gaps, certain, possible, bit + 1))
  }
}

proof fn the_lowest_bit(word: u64) {
  claim word == 0 or is_set(word, word.trailing_zeros())
  claim every bit in 0..64 {
    if is_set(word, bit) { word.trailing_zeros() <= bit }
  }

  claim every bit in 0..64 {
    is_set(word & (word -% 1), bit) == (is_set(word, bit) and bit != word.trailing_zeros())
  }
}

spec fn is_next_run(
  gaps: u64,
  certain: u64,
  possible: u64,
  done: Int,
  first: Int,
  end: Int,
) -> Bool {
  0 <= done <= first < end <= 64 and every bit in 0..64 {
    (if done <= bit < first { not is_set(certain, bit) and not is_set(possible, bit) })
      and (if first <= bit < end {
        is_set(certain, bit) == is_set(certain, first)
          and is_set(possible, bit) != is_set(certain, bit)
      })
      and if first < bit < end { not is_set(gaps, bit) }
  }
}

proof fn the_next_run(gaps: u64, certain: u64, possible: u64, done: Int, firsts: u64, lasts: u64) {
  require certain & possible == 0
    and firsts != 0
    and are_left(gaps, certain, possible, done, firsts, lasts)
  claim is_next_run(
    gaps,
    certain,
    possible,
    done,
    firsts.trailing_zeros(),
    lasts.trailing_zeros() + 1,
  )
  claim are_left(
    gaps,
    certain,
    possible,
    lasts.trailing_zeros() + 1,
    firsts & (firsts -% 1),
    lasts & (lasts -% 1),
  )

  the_lowest_bit(firsts)
  the_lowest_bit(lasts)
  (first, last) = (firsts.trailing_zeros(), lasts.trailing_zeros())
  prove every bit in done..first { not is_set(certain, bit) and not is_set(possible, bit) } by {
    prove not is_set(firsts, bit)
  }

  prove every bit in first..min(last, 63) + 1 {
    is_set(certain, bit) == is_set(certain, first)
      and is_set(possible, bit) != is_set(certain, bit)
      and (bit == first or is_continued(gaps, certain, possible, bit))
  } by {
    if bit > first {
      prove not is_set(lasts, bit - 1) and is_continued(gaps, certain, possible, bit)
    }
  }

  prove last < 63 or is_set(lasts, 63)
}

proof fn the_last_run(gaps: u64, certain: u64, possible: u64, done: Int, lasts: u64) {
  require are_left(gaps, certain, possible, done, 0, lasts)
  claim every bit in done..64 { not is_set(certain, bit) and not is_set(possible, bit) } by {
    prove not is_set(0, bit)
  }
}

spec fn are_runs(facts: [u32], gaps: u64, certain: u64, possible: u64) -> Bool {
  certain & possible == 0
    and is_rising(facts)
    and (every bit in 0..64 {
      if is_set(certain, bit) or is_set(possible, bit) { bit < facts.size }
    })
    and every bit in 1..min(64, facts.size) {
      is_set(gaps, bit) or facts[bit] == facts[bit - 1] + 1
    }
}

spec fn is_listed(facts: [u32], word: u64, end: Int, fact: Int) -> Bool {
  any bit, listed in facts { bit < end and is_set(word, bit) and listed == fact }
}

spec fn has_runs(
  before: DeltaWriter,
  after: DeltaWriter,
  facts: [u32],
  certain: u64,
  possible: u64,
  done: Int,
) -> Bool {
  every fact: Int {
    after.rise(fact)
      == if is_listed(facts, certain, done, fact) {
        Verdict.certain
      } else if is_listed(facts, possible, done, fact) {
        :possible
      } else {
        before.rise(fact)
      }
  }
}

proof fn adding_a_run(
  start: DeltaWriter,
  before: DeltaWriter,
  after: DeltaWriter,
  facts: [u32],
  gaps: u64,
  certain: u64,
  possible: u64,
  done: Int,
  first: Int,
  end: Int,
) {
  require are_runs(facts, gaps, certain, possible)
    and is_next_run(gaps, certain, possible, done, first, end)
  require has_runs(start, before, facts, certain, possible, done) and first < facts.size
  require every fact: Int {
    after.rise(fact)
      == if not facts[first] <= fact < facts[first] + end - first {
        before.rise(fact)
      } else if is_set(certain, first) {
        :certain
      } else {
        :possible
      }
  }

  claim has_runs(start, after, facts, certain, possible, end)

  prove is_set(certain, end - 1) or is_set(possible, end - 1)
  prove every bit in first..end { facts[bit] == facts[first] + bit - first }
  prove every fact in facts[first]..facts[first] + end - first {
    is_listed(facts, certain, end, fact) == is_set(certain, first)
      and (is_set(certain, first) or is_listed(facts, possible, end, fact))
  } by {
    bit = first + fact - facts[first]
    prove facts[bit] == fact
      and is_set(certain, bit) == is_set(certain, first)
      and is_set(possible, bit) != is_set(certain, bit)
  }
}

spec fn Chapter.change(self, node: Int, fact: Int) -> Verdict {
  change_at(@span.scope.story, @span.scope.flow, @span.gate + node, fact)
}

spec fn Chapter.has_batch(self, batch: Int, facts: [u32]) -> Bool {
  0 <= batch * batch_size < @facts.size
    and facts == @facts[batch * batch_size..min((batch + 1) * batch_size, @facts.size)]
}

// A node's writer has the changes of the chapter's first `count` facts.
spec fn Chapter.has_rise(self, count: Int, node: Int, writer: DeltaWriter) -> Bool {
  every fact in 0..@span.scope.story.fact_count {
    writer.rise(fact)
      == if 0 < node < @nodes.size and 0 <= @position(fact) < count {
        @change(node, fact)
      } else {
        :impossible
      }
  }
}

spec fn Chapter.has_rises(self, count: Int, writers: [DeltaWriter]) -> Bool {
  writers.size >= @nodes.size and every node, writer in writers { @has_rise(count, node, writer) }
}

// What's known at a heading's dominator, and that it can't be higher than at the heading.
proof fn rising_from_a_dominator(scope: Scope, place: Int, fact: Int) {
  require scope.holds() and 0 < place < scope.flow.places.size
  claim truth.verdict(scope.story, scope.flow.scene(place), 0, fact)
    == scope.at_heading(place, fact)
  claim verdict_above(scope.story, scope.flow, place, fact)
    == if scope.is_above(place, fact) {
      Verdict.certain
    } else {
      scope.at_heading(scope.flow.places[place].dominator, fact)
    }

  claim verdicts.higher(
    verdict_above(scope.story, scope.flow, place, fact),
    scope.at_heading(place, fact),
  ) == scope.at_heading(place, fact)
  claim scope.flow.dominates(scope.story.choices, scope.flow.places[place].dominator, place)

  here = scope.flow.places[place]
  walks.what_enters(
    scope.story.choices,
    scope.flow.scene(here.dominator),
    here.only_way_in,
    here.scene,
  )
  verdicts_rise(scope, here.dominator, place, fact)
}

// The scene that dominates a place reveals the fact, above the line that does.
spec fn Scope.is_above(self, place: Int, fact: Int) -> Bool {
  here = @flow.places.get(place) else return false
  @is_in_body(here.dominator, Int(here.only_way_in == nothing), fact)
}

pub proof fn headings_only_rise(story: Story, flow: Flow, place: Int) {
  require story.is_whole() and flow.is_of(story.choices) and 0 <= place < flow.places.size
  claim every fact: Int {
    now = truth.verdict(story, flow.scene(place), 0, fact)
    verdicts.higher(verdict_above(story, flow, place, fact), now) == now
      and change_at(story, flow, place, fact)
        == truth.change(verdict_above(story, flow, place, fact), now)
  } by {
    if place > 0 { rising_from_a_dominator(Scope { story, flow }, place, fact) }
  }
}

proof fn dominating_within(span: Span, place: Int) {
  require span.holds() and span.gate < place <= span.last()
  claim span.gate <= span.scope.flow.places[place].dominator < place
}

// How `write_deltas` works out a change from the sweep's bits.
spec fn Sweep.change(self, node: Int, above: Int, early: Int, late: Int, bit: Int) -> Verdict {
  is_revealed = has(@sets.get(early) else no_facts, bit) or has(@sets.get(late) else no_facts, bit)
  if has(@certain(node), bit) and not has(@certain(above), bit) and not is_revealed {
    return :certain
  }

  if has(@possible(node), bit) and not has(@possible(above), bit) and not is_revealed {
    :possible
  } else {
    :impossible
  }
}

spec fn Sweep.has_changes(self, chapter: Chapter, node: Int, early: Int, late: Int) -> Bool {
  above = chapter.nodes.get(node)?.dominator else 0
  every bit in 0..batch_size {
    fact = chapter.fact(@batch, bit)
    @change(node, above, early, late, bit) == chapter.change(node, fact)
      and (fact >= 0 or chapter.change(node, fact) is :impossible)
  }
}

proof fn finding_changes(chapter: Chapter, sweep: Sweep, node: Int, early: Int, late: Int) {
  require chapter.is_ready() and sweep.is_right(chapter) and sweep.has_sets(chapter, chapter.events)
  require 0 < node < chapter.nodes.size and sweep.sets.first() == no_facts
  require early == sweep.slot(:before_last_prose, chapter.nodes[node].dominator)
  require late
    == if chapter.nodes[node].has_one_way_in {
      sweep.slot(:last_prose, chapter.nodes[node].dominator)
    } else {
      0
    }

  claim sweep.has_changes(chapter, node, early, late)

  (span, above) = (chapter.span, chapter.nodes[node].dominator)
  dominating_within(span, span.gate + node)
  prove span.is_node(node, chapter.nodes[node])
  the_plain_sets()
  a_batch_is_true(chapter, sweep.batch)
  nothing_reveals_a_spare_bit(span.scope, span.gate + node)
  nothing_reveals_a_spare_bit(span.scope, span.gate + above)
  prove every bit in 0..batch_size {
    fact = chapter.fact(sweep.batch, bit)
    sweep.change(node, above, early, late, bit) == chapter.change(node, fact)
      and (fact >= 0 or chapter.change(node, fact) is :impossible)
  } by {
    own = chapter.fact(sweep.batch, bit)
    the_basics(span.scope, own)
    bodies_are_events(chapter, above, own)
    rising_from_a_dominator(span.scope, span.gate + node, own)
    prove has(sweep.set(:before_last_prose, above), bit)
      == has_event(chapter.events, :before_last_prose, above, own)
    prove has(sweep.set(:last_prose, above), bit)
      == has_event(chapter.events, :last_prose, above, own)
  }
}

spec fn Chapter.has_words(
  self,
  batch: Int,
  node: Int,
  word: Int,
  certain: u64,
  possible: u64,
) -> Bool {
  0 <= word < set_words and certain & possible == 0 and every bit in 0..64 {
    fact = @fact(batch, 64 * word + bit)
    is_set(certain, bit) == (@change(node, fact) is :certain)
      and is_set(possible, bit) == (@change(node, fact) is :possible)
      and (fact >= 0 or @change(node, fact) is :impossible)
  }
}

proof fn changing_a_word(
  chapter: Chapter,
  sweep: Sweep,
  node: Int,
  early: Int,
  late: Int,
  word: Int,
  certain: u64,
  possible: u64,
) {
  require 0 <= node < chapter.nodes.size and sweep.has_changes(chapter, node, early, late)
  require 0 <= word < set_words and 0 <= early < sweep.sets.size and 0 <= late < sweep.sets.size
  require certain
    == sweep.certain(node)[word]
      & ~(sweep.certain(chapter.nodes[node].dominator)[word]
        | (sweep.sets[early][word] | sweep.sets[late][word]))
  require possible
    == sweep.possible(node)[word]
      & ~(sweep.possible(chapter.nodes[node].dominator)[word]
        | (sweep.sets[early][word] | sweep.sets[late][word])
        | certain)
  claim chapter.has_words(sweep.batch, node, word, certain, possible)
}

proof fn checking_a_word(
  chapter: Chapter,
  batch: Int,
  facts: [u32],
  node: Int,
  word: Int,
  gaps: FactSet,
  certain: u64,
  possible: u64,
) {
  require chapter.is_ready() and chapter.has_batch(batch, facts) and 64 * word < facts.size
  require chapter.has_words(batch, node, word, certain, possible)
  require every bit in 1..facts.size { has(gaps, bit) or facts[bit] == facts[bit - 1] + 1 }
  claim are_runs(facts[64 * word..], gaps[word], certain, possible)
}

proof fn writing_a_word(
  chapter: Chapter,
  batch: Int,
  facts: [u32],
  node: Int,
  word: Int,
  certain: u64,
  possible: u64,
  before: DeltaWriter,
  after: DeltaWriter,
) {
  require chapter.is_ready()
    and chapter.has_batch(batch, facts)
    and 64 * word < facts.size
    and 0 < node < chapter.nodes.size
  require chapter.has_words(batch, node, word, certain, possible)
  require chapter.has_rise(batch * batch_size + 64 * word, node, before)
  require has_runs(before, after, facts[64 * word..], certain, possible, 64)
  claim chapter.has_rise(batch * batch_size + 64 * (word + 1), node, after)

  (start, rest) = (batch * batch_size + 64 * word, facts[64 * word..])

  prove every fact in 0..chapter.span.scope.story.fact_count {
    bit = chapter.position(fact) - start
    is_listed(rest, certain, 64, fact) == (0 <= bit < 64 and chapter.change(node, fact) is :certain)
      and is_listed(rest, possible, 64, fact)
        == (0 <= bit < 64 and chapter.change(node, fact) is :possible)
  }
}

// An event in a body gives its reveal this flag, and any other changes nothing.
spec fn Chapter.notes(self, number: Int, flag: Bool, before: [Bool], after: [Bool]) -> Bool {
  event = @events.get(number) else return false
  if not is_in_body(event) { return after == before }
  event.reveal_number < before.size and after == before.with_item_at(event.reveal_number, flag)
}

spec fn Chapter.has_firsts(self, batch: Int, count: Int, before: [Bool], after: [Bool]) -> Bool {
  after.size == before.size and every number, flag in after {
    flag
      == if @touches(batch, count, number) { @span.scope.is_first(number) } else { before[number] }
  }
}

spec fn Chapter.is_missed(self, number: Int) -> Bool {
  @span.scope.story.reveals.get(number) is some(found)
    and truth.can_miss(@span.scope.story, found.scene, found.fact)
}

spec fn Chapter.has_news(self, batch: Int, count: Int, before: [Bool], after: [Bool]) -> Bool {
  after.size == before.size and every number, flag in after {
    flag == (before[number] and (@is_missed(number) or not @touches(batch, count, number)))
  }
}

proof fn noting_a_first(
  chapter: Chapter,
  batch: Int,
  at: Int,
  next: Int,
  start: [Bool],
  before: [Bool],
  after: [Bool],
) {
  require 0 <= at
    and chapter.has_none_in(batch, at + 1, next)
    and chapter.is_in(batch, chapter.events[at].fact)
  require chapter.has_firsts(batch, at, start, before)
  require chapter.notes(
    at,
    chapter.span.scope.is_first(chapter.events[at].reveal_number),
    before,
    after,
  )
  claim chapter.has_firsts(batch, next, start, after)
}

proof fn noting_news(
  chapter: Chapter,
  batch: Int,
  at: Int,
  next: Int,
  start: [Bool],
  before: [Bool],
  after: [Bool],
) {
  require 0 <= at
    and chapter.has_none_in(batch, at + 1, next)
    and chapter.is_in(batch, chapter.events[at].fact)
  require chapter.is_ready() and chapter.has_news(batch, at, start, before)
  require if is_in_body(chapter.events[at])
      and not chapter.misses(chapter.events[at].at, chapter.events[at].fact) {
    chapter.notes(at, false, before, after)
  } else {
    after == before
  }

  claim chapter.has_news(batch, next, start, after)
}

// `is_news` is settled for the earlier chapters, and for this one's first `count` facts.
spec fn Chapter.has_flags(self, count: Int, is_news: [Bool]) -> Bool {
  scope = @span.scope
  is_news.size == scope.story.reveals.size and every number, found in scope.story.reveals {
    place = scope.place(found.scene)
    is_news[number]
      == (truth.is_news(scope.story, number)
        and (place < @span.gate or (place < @span.end and 0 <= @position(found.fact) < count)))
  }
}

proof fn ending_the_news(
  chapter: Chapter,
  batch: Int,
  start: [Bool],
  firsts: [Bool],
  is_news: [Bool],
) {
  require chapter.is_ready() and batch >= 0 and chapter.has_flags(batch * batch_size, start)
  require chapter.has_firsts(batch, chapter.events.size, start, firsts)
  require chapter.has_news(batch, chapter.events.size, firsts, is_news)
  claim chapter.has_flags((batch + 1) * batch_size, is_news)

  (span, story) = (chapter.span, chapter.span.scope.story)
  prove every number, found in story.reveals {
    chapter.touches(batch, chapter.events.size, number)
      == (span.gate <= span.scope.place(found.scene) < span.end
        and found.position < truth.body_size(story, found.scene)
        and chapter.is_in(batch, found.fact))
  } by {
    if chapter.is_in(batch, found.fact) {
      prove chapter.misses(0, found.fact)
        and span.has_events(chapter.events, chapter.nodes.size, found.fact)
    }
  }
}

// The chapter's first `count` facts have their verdicts at its last node.
spec fn Chapter.has_verdicts(self, count: Int, at_gate: [Verdict]) -> Bool {
  at_gate.size == @span.scope.story.fact_count and every fact, verdict in at_gate {
    verdict == @span.scope.at_heading(
      if 0 <= @position(fact) < count { @span.last() } else { @span.gate },
      fact,
    )
  }
}

spec fn Chapter.has_swept(
  self,
  batches: Int,
  at_gate: [Verdict],
  is_news: [Bool],
  writers: [DeltaWriter],
) -> Bool {
  count = batches * batch_size
  @has_verdicts(count, at_gate) and @has_flags(count, is_news) and @has_rises(count, writers)
}

proof fn starting_a_batch(
  chapter: Chapter,
  batch: Int,
  at_gate: [Verdict],
  is_news: [Bool],
  writers: [DeltaWriter],
) {
  require chapter.is_ready() and batch >= 0 and chapter.has_swept(batch, at_gate, is_news, writers)
  claim chapter.nodes.size == chapter.span.last() - chapter.span.gate + 1
    and chapter.nodes.size > 0
    and not chapter.reveals(0, -1)
  claim are_bits(chapter.bits, chapter.facts) and chapter.batch_events.is_packed()
  claim every event in chapter.events { not is_in_body(event) or event.at < chapter.nodes.size }
  claim every bit in 0..batch_size { not has(no_facts, bit) }
  claim every fact in chapter.facts {
    chapter.misses(0, fact)
      and if chapter.reveals(0, fact) { chapter.reveals(chapter.nodes.size - 1, fact) }
  } by {
    if chapter.nodes.size > 1 {
      verdicts_rise(chapter.span.scope, chapter.span.gate, chapter.span.last(), fact)
    }
  }
}

// `is_news` is settled for the places before `end`.
spec fn Scope.has_flags(self, end: Int, is_news: [Bool]) -> Bool {
  is_news.size == @story.reveals.size and every number, found in @story.reveals {
    is_news[number] == (truth.is_news(@story, number) and @place(found.scene) < end)
  }
}

// The writers, which count from `gate`, have the deltas of the places from `start` to `last`.
spec fn Scope.has_writers(self, gate: Int, start: Int, last: Int, writers: [DeltaWriter]) -> Bool {
  last - gate < writers.size and every node, writer in writers {
    every fact in 0..@story.fact_count {
      writer.rise(fact)
        == if start <= gate + node <= last {
          change_at(@story, @flow, gate + node, fact)
        } else {
          :impossible
        }
    }
  }
}

// A fact that has no bit is the same all through the chapter.
proof fn having_no_bit(chapter: Chapter, fact: Int) {
  require chapter.is_ready() and chapter.position(fact) < 0
  claim every node in 0..chapter.nodes.size {
    chapter.span.scope.at_heading(chapter.span.gate + node, fact)
      == chapter.span.scope.at_heading(chapter.span.gate, fact)
  }

  claim every node in 1..chapter.nodes.size { chapter.change(node, fact) is :impossible }
  claim every found in chapter.span.scope.story.reveals {
    if found.fact == fact
        and chapter.span.gate <= chapter.span.scope.place(found.scene) < chapter.span.end {
      not chapter.misses(chapter.span.scope.place(found.scene) - chapter.span.gate, fact)
    }
  }

  (span, scope) = (chapter.span, chapter.span.scope)
  prove every event in chapter.events { event.fact != fact }
  if chapter.misses(0, fact) {
    prove span.has_events(chapter.events, chapter.nodes.size, fact)
    prove every number, found in scope.story.reveals {
      if found.fact == fact { not has_reveal(chapter.events, number) }
    }

    prove every place in span.gate..span.end {
      every choice in 0..scope.story.choices.items.size {
        if scope.has(place, choice) { not scope.is_revealed_by(choice, fact) }
      }
    } by {
      walks.a_choice_has_one_scene(scope.story.choices, scope.flow.scene(place), choice)
    }

    prove every place in span.gate + 1..span.last() + 1 { not scope.loops(place, fact) } by {
      prove not has_event(chapter.events, :in_loop, place - span.gate, fact)
    }
  }

  prove every place in span.gate..span.last() + 1 {
    scope.at_heading(place, fact) == scope.at_heading(span.gate, fact)
  } by {
    staying_as_at_the_gate(span, place, fact)
  }

  prove every node in 1..chapter.nodes.size { chapter.change(node, fact) is :impossible } by {
    dominating_within(span, span.gate + node)
    rising_from_a_dominator(scope, span.gate + node, fact)
  }
}

proof fn ending_a_chapter(
  chapter: Chapter,
  at_gate: [Verdict],
  is_news: [Bool],
  writers: [DeltaWriter],
) {
  require chapter.is_ready()
    and chapter.has_swept(chapter.facts.size.ceil_div(batch_size), at_gate, is_news, writers)
  claim chapter.span.scope.are_verdicts(at_gate, chapter.span.last())
    and chapter.span.scope.has_flags(chapter.span.end, is_news)
  claim chapter.span.scope.has_writers(
    chapter.span.gate,
    chapter.span.gate + 1,
    chapter.span.last(),
    writers,
  )
  claim are_bits(chapter.bits, chapter.facts)

  (span, scope) = (chapter.span, chapter.span.scope)
  prove every fact in 0..scope.story.fact_count {
    if chapter.position(fact) < 0 {
      scope.at_heading(span.last(), fact) == scope.at_heading(span.gate, fact)
        and every node in 1..chapter.nodes.size { chapter.change(node, fact) is :impossible }
    }
  } by {
    having_no_bit(chapter, fact)
  }

  prove every number, found in scope.story.reveals {
    if chapter.position(found.fact) < 0 and span.gate <= scope.place(found.scene) < span.end {
      not truth.is_news(scope.story, number)
    }
  } by {
    having_no_bit(chapter, found.fact)
  }
}

proof fn at_the_opening(scope: Scope, loop_facts: Groups, fact: Int) {
  require scope.holds() and scope.has_loop_facts(loop_facts)
  claim scope.at_heading(0, fact)
    == if any listed in loop_facts.items_of(0) { listed == fact } {
      Verdict.possible
    } else {
      :impossible
    }

  claim change_at(scope.story, scope.flow, 0, fact) == scope.at_heading(0, fact)

  the_basics(scope, fact)
  revealing_in_a_region(scope, 0, fact)
  if 0 <= fact <= nothing {
    prove loop_facts.items_of(0).has(u32(fact)) == scope.loops(0, fact)
  }
}

// The next place to visit is `place`.
pub spec fn Analysis.is_at(self, story: Story, flow: Flow, place: Int) -> Bool {
  @has_state(story, flow) and @has_writers(story, flow, place) and @gate <= place <= @end(flow)
}

spec fn Analysis.end(self, flow: Flow) -> Int {
  flow.gates.get(@next_chapter) else flow.places.size
}

spec fn Analysis.last(self, flow: Flow) -> Int { min(@end(flow), flow.places.size - 1) }

spec fn Analysis.has_writers(self, story: Story, flow: Flow, start: Int) -> Bool {
  Scope { story, flow }.has_writers(@gate, start, @last(flow), @writers)
}

spec fn Analysis.has_state(self, story: Story, flow: Flow) -> Bool {
  scope = Scope { story, flow }
  scope.holds()
    and scope.has_loop_facts(@loop_facts)
    and scope.are_verdicts(@at_gate, @last(flow))
    and scope.has_flags(@end(flow), @is_news)
    and are_bits(@chapter.bits, @chapter.facts)
    and @sweep.is_idle()
}
