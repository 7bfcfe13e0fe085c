// Works out what every route and some route has revealed before each heading, and keeps only how
// that differs from the heading's dominator.
//
// Within a chapter, only the facts that it reveals can change, so each chapter is swept with just
// those. They're taken in batches of 512, so that a set of them fills one cache line.
part proofs/chapters, proofs/sweep, proofs/deltas

import ./dominators { nothing }
import ./flow { Flow }
import ./groups { Groups }
import ./story { Reveal, Story }
import ./truth
import ./verdicts { DeltaWriter, Run, Verdict }
import ./walks

const set_words = 8
const batch_size = 64 * set_words

// Some of a batch's facts, with a bit for each.
type FactSet = [u64; set_words]

const no_facts: FactSet = [0; set_words]
const all_facts: FactSet = [u64.max_value(); set_words]

// What has been revealed before a heading. `certain` leaves out what was certain at the gate.
data Knowledge { certain: FactSet, possible: FactSet }

// Chapters are only analyzed as their places are asked for, so one chapter's deltas are held at
// most.
pub type Analysis {
  // For each reveal in a scene's body, whether its fact was short of certain until then.
  pub readonly is_news: List<Bool>,
  loop_facts: Groups,
  at_gate: List<Verdict>,  // each fact's verdict at the next chapter's gate
  next_chapter: Size = 0,
  gate: Size = 0,  // this chapter's
  chapter: Chapter,
  sweep: Sweep = Sweep {},
  writers: List<DeltaWriter>,  // for each of the chapter's nodes
}

pub fn Analysis.new(story: Story, flow: Flow) -> Analysis {
  proved require story.is_whole() and flow.is_of(story.choices)
  claim result.is_at(story, flow, 0)

  loop_facts = find_loop_facts(story, flow)
  spec scope = Scope { story, flow }

  // The opening has no dominator, but a loop back to it can make facts possible there.
  var at_gate = List.filled(story.fact_count, Verdict.impossible), opening = DeltaWriter.new()
  for done, fact in loop_facts.at(0) {
    invariant every other, verdict in at_gate {
      verdict
        == if any listed in loop_facts.items_of(0)[..done] { listed == other } {
          Verdict.possible
        } else {
          :impossible
        }
    }

    at_gate[fact] = :possible
  }

  prove every fact, verdict in at_gate { verdict == scope.at_heading(0, fact) } by {
    at_the_opening(scope, loop_facts, fact)
  }

  for fact, verdict in at_gate {
    invariant every other in 0..at_gate.size {
      opening.rise(other)
        == if other < fact and at_gate[other] is :possible { Verdict.possible } else { :impossible }
    }

    if verdict is :possible {
      opening.add(Run { start: fact, end: fact + 1, is_certain: false })
    }
  }

  prove every fact in 0..story.fact_count {
    opening.rise(fact) == change_at(story, flow, 0, fact)
  } by {
    at_the_opening(scope, loop_facts, fact)
  }

  Analysis {
    is_news: List.filled(story.reveals.size, false),
    loop_facts,
    at_gate,
    chapter: Chapter {
      bits: List.filled(story.fact_count, nothing),
      span: proof_only(Span { scope: Scope { story, flow }, gate: 0, end: 0 }),
    },
    writers: [opening],
  }
}

// The line that dominates a place's heading is its only way in, or else the last in the body of the
// scene that dominates it. This is that line's position.
pub spec fn dominator_position(story: Story, flow: Flow, place: Int) -> Int {
  here = flow.places.get(place) else return 0
  scene = flow.scene(here.dominator)
  if here.only_way_in == nothing {
    truth.body_size(story, scene) - 1
  } else {
    truth.position_of(story, scene, here.only_way_in)
  }
}

// The verdict just before that line. Nothing is known before the opening.
pub spec fn verdict_above(story: Story, flow: Flow, place: Int, fact: Int) -> Verdict {
  if not 0 < place < flow.places.size { return :impossible }
  truth.verdict(
    story,
    flow.scene(flow.places[place].dominator),
    dominator_position(story, flow, place),
    fact,
  )
}

pub spec fn change_at(story: Story, flow: Flow, place: Int, fact: Int) -> Verdict {
  opaque

  truth.change(
    verdict_above(story, flow, place, fact),
    truth.verdict(story, flow.scene(place), 0, fact),
  )
}

// Adds the delta of a place's heading to `deltas`, and settles `is_news` for its body. Each place
// has to be visited once, in order.
pub inline fn Analysis.visit(
  edit self,
  story: Story,
  flow: Flow,
  place: Size,
  edit deltas: List<u8>,
) {
  proved require @is_at(story, flow, place) and place < flow.places.size
  claim @is_at(story, flow, place + 1) and (old deltas).is_prefix_of(deltas)
  claim every fact in 0..story.fact_count {
    verdicts.rise_in(deltas[old deltas.size..], fact) == change_at(story, flow, place, fact)
  }

  claim every number, found in story.reveals {
    if found.scene == flow.scene(place) { @is_news.get(number) == truth.is_news(story, number) }
  }

  @writers[place - @gate].move_to(edit deltas)
  if flow.gates.get(@next_chapter) == u32(place) { @analyze_next_chapter(story, flow) }
}

fn Analysis.analyze_next_chapter(edit self, story: Story, flow: Flow) {
  proved require @next_chapter < flow.gates.size and @has_state(story, flow)
  proved require @has_writers(story, flow, flow.gates[@next_chapter] + 1)
  claim @next_chapter == old @next_chapter + 1
    and @is_at(story, flow, flow.gates[old @next_chapter] + 1)

  gate = flow.gates[@next_chapter]
  (@gate, @next_chapter) = (gate, @next_chapter + 1)
  @chapter.load(story, flow, @loop_facts, gate, flow.gates.get(@next_chapter), @at_gate)
  @writers.grow_to(@chapter.size(), DeltaWriter.new())
  for batch in 0..@chapter.facts.size.ceil_div(batch_size) {
    @sweep.run(@chapter, batch, edit @at_gate, edit @is_news, edit @writers)
  }

  proof ending_a_chapter(@chapter, @at_gate, @is_news, @writers)
}

// A route can go all around a loop before any of its lines, so whatever the loop reveals is
// possible throughout. Returns those facts for the first place of each region.
fn find_loop_facts(story: Story, flow: Flow) -> Groups {
  claim if Scope { story, flow }.holds() { Scope { story, flow }.has_loop_facts(result) }

  spec scope = Scope { story, flow }
  var pairs = List<(u32, u32)>()
  for done, found in story.reveals {
    invariant if scope.holds() {
      every pair in pairs { scope.loops(pair.0, pair.1) }
    }

    invariant if scope.holds() {
      every earlier in story.reveals[..done] {
        own = scope.flow.region(scope.place(earlier.scene))
        if scope.is_in_loop(earlier, own) {
          any pair in pairs { pair.0 == own and pair.1 == earlier.fact }
        }
      }
    }

    place = flow.scene_places[found.scene]
    if place == nothing { continue }

    choice = Int(found.position) - story.scenes[found.scene].body_size
    targets = story.choices.at(found.scene)
    ways_on = if choice < 0 { targets } else { targets[choice..choice + 1] }
    region = flow.places[place].region
    spec first = story.choices.starts[found.scene] + max(choice, 0)
    prove every edge in 0..story.choices.items.size {
      if scope.holds() {
        truth.passes(story, edge, found) == (first <= edge < first + ways_on.size)
      }
    }

    prove every at, scene in ways_on { story.choices.items[first + at] == scene }
    if ways_on.any(scene => flow.places[flow.scene_places[scene]].region == region) {
      pairs.push((region, found.fact))
    }
  }

  prove every region in 0..flow.places.size {
    every fact: u32 {
      if scope.holds() {
        groups.items_with(pairs, region).has(fact) == scope.loops(region, fact)
      }
    }
  } by {
    groups.items_come_from_pairs(pairs, region)
  }

  Groups.of_pairs(flow.places.size, pairs)
}

// One chapter's graph. Its *nodes* are its places, counted from its gate, and node 0 also stands
// for any earlier place. The next gate is the last node, but what it reveals belongs to the next
// chapter.
type Chapter {
  nodes: List<Node> = [],
  exits: Groups = Groups { starts: [], items: [] },
  facts: List<u32> = [],  // those that it reveals and that weren't certain at its gate, rising
  bits: List<u32>,        // each fact's position in `facts`, or `nothing`
  events: List<Event> = [],
  batch_events: Groups = Groups { starts: [], items: [] },
  span: ProofOnly<Span>,
}

data Node { dominator: u32, region: u32, has_one_way_in: Bool }

// Somewhere that a fact is revealed. `at` is a node, or for a choice, an edge.
data Event { kind: EventKind, at: u32, fact: u32, reveal_number: u32 = 0 }

type EventKind = before_last_prose | last_prose | choice | in_loop

fn Chapter.size(self) -> Size { @nodes.size }

fn Chapter.load(
  edit self,
  story: Story,
  flow: Flow,
  loop_facts: Groups,
  gate: u32,
  next_gate: u32?,
  at_gate: [Verdict],
) {
  proved require span_of(story, flow, gate, next_gate).holds()
  proved require Scope { story, flow }.has_loop_facts(loop_facts)
  proved require Scope { story, flow }.are_verdicts(at_gate, gate) and are_bits(@bits, @facts)
  claim @span == span_of(story, flow, gate, next_gate) and @is_ready()

  spec span = span_of(story, flow, gate, next_gate)
  @span = proof_only(span)
  @nodes.clear()
  @events.clear()
  @exits.starts.clear()
  @exits.items.clear()
  for index, place in flow.places[gate..(next_gate else u32(flow.places.size - 1)) + 1] {
    invariant @nodes.size == @exits.starts.size == index
    invariant span.are_exits(widened(@exits.starts) + [@exits.items.size], @exits.items)
    invariant span.has_loaded(@events, @exits.starts, index)

    node = u32(index)
    @nodes.push(Node {
      dominator: place.dominator.saturating_sub(gate),
      region: place.region.saturating_sub(gate),
      has_one_way_in: place.only_way_in != nothing,
    })

    spec (earlier, starts, items) = (@events, @exits.starts, @exits.items)
    if node > 0 {
      for fact in loop_facts.at(gate + node) {
        @events.push(Event { kind: :in_loop, at: node, fact })
      }
    }

    first_edge = @exits.items.size
    @exits.starts.push(u32(first_edge))
    proof loading_loops(span, loop_facts, earlier, starts, u32(first_edge), node, @events)
    if next_gate == gate + node {
      proof loading_exits(span, starts, items, @exits.starts, @exits.items)
      break
    }

    for done, scene in story.choices.at(place.scene) {
      invariant @exits.items.size == first_edge + done and items.is_prefix_of(@exits.items)

      @exits.items.push(flow.scene_places[scene].saturating_sub(gate))
    }

    proof loading_exits(span, starts, items, @exits.starts, @exits.items)
    scene = story.scenes[place.scene]
    spec looped = @events
    for offset, found in story.reveals_in(place.scene) {
      invariant span.has_added(looped, @events, @exits.starts, scene.first_reveal, offset)

      choice = Int(found.position) - scene.body_size
      @events.push(Event {
        kind: if choice >= 0 {
          :choice
        } else if choice == -1 {
          :last_prose
        } else {
          :before_last_prose
        },
        at: if choice >= 0 { u32(first_edge + choice) } else { node },
        fact: found.fact,
        reveal_number: scene.first_reveal + u32(offset),
      })
    }

    proof loading_reveals(span, looped, @events, @exits.starts, node)
  }

  spec starts = @exits.starts
  @exits.starts.push(u32(@exits.items.size))
  prove widened(@exits.starts) == widened(starts) + [@exits.items.size]
  spec all = @events
  @events.retain(event => at_gate[event.fact] is not :certain)
  proof leaving_out_the_certain(span, at_gate, all, @events, starts, @exits.starts)
  @number_facts()
}

fn Chapter.number_facts(edit self) {
  proved require are_bits(@bits, @facts)
  claim @is_numbered()

  for fact in @facts {
    invariant @bits.size == old @bits.size

    @bits[fact] = nothing
  }

  @facts.clear()
  for done, event in @events {
    invariant every fact in @facts {
      fact < @bits.size and @bits[fact] == 0 and @facts.count_of(fact) == 1
    }

    invariant every fact, bit in @bits {
      bit == nothing or any listed in @facts { listed == fact }
    }

    invariant every earlier in @events[..done] { @facts.has(earlier.fact) }
    invariant every fact in @facts {
      any other in @events { other.fact == fact }
    }

    if replace(edit @bits[event.fact], 0) == nothing { @facts.push(event.fact) }
  }

  @facts.sort()
  for bit, fact in @facts {
    invariant every earlier in 0..bit { @bits[@facts[earlier]] == earlier }
    invariant every other, own in @bits {
      own == nothing or any listed in @facts { listed == other }
    }

    @bits[fact] = u32(bit)
  }

  batches = List.filled_by(@events.size, n => (@bits[@events[n].fact] / batch_size, u32(n)))
  @batch_events = Groups.of_pairs(@facts.size.ceil_div(batch_size), batches)
  prove every batch in 0..@batch_events.starts.size - 1 {
    @is_batch(groups.items_with(batches, batch), batch)
  } by {
    groups.items_come_from_pairs(batches, batch)
    groups.items_keep_their_order(batches, batch)
  }
}

// The state of one batch's sweep through a chapter. Its lists are used again by the next.
type Sweep {
  known: List<Knowledge> = [],

  // What's revealed where, as positions in `sets`. Most places share the empty set at position 0.
  before_last_prose: List<u32> = [],  // for each node
  last_prose: List<u32> = [],         // for each node
  choice: List<u32> = [],             // for each edge
  sets: List<FactSet> = [],
  queue: Deque<u32> = Deque(),  // the nodes that need another look, each at most once
  is_queued: List<Bool> = [],
  batch: ProofOnly<Int> = proof_only(0),
}

// Adds a batch's facts to each node's delta, and moves their verdicts in `at_gate` to the next
// gate.
simd fn Sweep.run(
  edit self,
  chapter: Chapter,
  batch: Int,
  edit at_gate: [Verdict],
  edit is_news: [Bool],
  edit writers: [DeltaWriter],
) {
  proved require @is_idle()
    and chapter.is_ready()
    and 0 <= batch < chapter.facts.size.ceil_div(batch_size)
  proved require chapter.has_swept(batch, at_gate, is_news, writers)
  claim @is_idle() and chapter.has_swept(batch + 1, at_gate, is_news, writers)

  facts = chapter.facts[batch * batch_size..].first_items(batch_size)
  @batch = proof_only(batch)
  @reset(chapter)
  proof starting_a_batch(chapter, batch, at_gate, is_news, writers)
  proof walking_a_batch(chapter, batch)
  prove every bit in 0..batch_size { chapter.fact(batch, bit) == (facts.get(bit) else -1) }
  spec blank = self
  for bit, fact in facts {
    invariant @known.size == blank.known.size and @certain(0) == blank.certain(0)
    invariant every node in 1..@known.size { @known[node] == blank.known[node] }
    invariant every other in 0..batch_size {
      has(@possible(0), other) == (other < bit and chapter.reveals(0, chapter.fact(batch, other)))
    }

    if at_gate[fact] is :possible { add_bit(edit @known[0].possible, bit) }
  }

  proof starting_the_events(chapter, self)
  proof skipping_events(self, chapter, 0, chapter.next_event(batch, 0))
  for done, number in chapter.batch_events.at(batch) {
    invariant @is_idle() and @batch == batch
    invariant @has_taken(chapter, chapter.events[..chapter.next_event(batch, done)])
    invariant chapter.has_firsts(batch, chapter.next_event(batch, done), old is_news, is_news)

    spec earlier_news = is_news
    @add_event(chapter, number, edit is_news)
    proof skipping_events(self, chapter, number + 1, chapter.next_event(batch, done + 1))
    proof noting_a_first(
      chapter,
      batch,
      number,
      chapter.next_event(batch, done + 1),
      old is_news,
      earlier_news,
      is_news,
    )
  }

  prove chapter.events[..chapter.events.size] == chapter.events
  @spread(chapter)

  spec firsts = is_news
  for done, number in chapter.batch_events.at(batch) {
    invariant chapter.has_news(batch, chapter.next_event(batch, done), firsts, is_news)

    spec earlier_news = is_news
    event = chapter.events[number]
    proof finding_a_bit(chapter, batch, event.fact)
    if event.kind is :before_last_prose | :last_prose
        and has_bit(@known[event.at].certain, chapter.bits[event.fact] % batch_size) {
      is_news[event.reveal_number] = false
    }

    proof noting_news(
      chapter,
      batch,
      number,
      chapter.next_event(batch, done + 1),
      firsts,
      earlier_news,
      is_news,
    )
  }

  @write_deltas(chapter, facts, edit writers)
  last = @known[chapter.size() - 1]
  for bit, fact in facts {
    invariant chapter.has_verdicts(batch * batch_size + bit, at_gate)

    prove chapter.position(fact) == batch * batch_size + bit and chapter.fact(batch, bit) == fact
    prove has(last.possible, bit) == chapter.reveals(chapter.nodes.size - 1, fact)
    prove has(last.certain, bit) == not chapter.misses(chapter.nodes.size - 1, fact)
    if has_bit(last.possible, bit) { at_gate[fact] = :possible }
    if has_bit(last.certain, bit) { at_gate[fact] = :certain }
  }

  proof ending_the_news(chapter, batch, old is_news, firsts, is_news)
}

inline fn Sweep.reset(edit self, chapter: Chapter) {
  claim @known.size == chapter.nodes.size and @sets == [no_facts] and @is_idle() == old @is_idle()
  claim every kind: EventKind {
    every at: Int { @slot(kind, at) == 0 }
  }

  claim every node in 0..@known.size {
    @certain(node) == (if node > 0 { all_facts } else { no_facts }) and @possible(node) == no_facts
  }

  refill(edit @known, chapter.size(), Knowledge { certain: all_facts, possible: no_facts })
  @known[0].certain = no_facts
  refill(edit @before_last_prose, chapter.size(), 0)
  refill(edit @last_prose, chapter.size(), 0)
  refill(edit @choice, chapter.exits.items.size, 0)
  refill(edit @sets, 1, no_facts)
  @is_queued.grow_to(chapter.size(), false)
}

inline fn refill<T: Plain>(edit items: List<T>, size: Size, item: T) {
  items.clear()
  items.grow_to(size, item)
}

inline fn Sweep.add_event(edit self, chapter: Chapter, number: Size, edit is_news: [Bool]) {
  proved require chapter.is_ready()
    and number < chapter.events.size
    and chapter.is_in(@batch, chapter.events[number].fact)
  proved require @has_taken(chapter, chapter.events[..number])
  claim @has_taken(chapter, chapter.events[..number + 1])
  claim chapter.notes(
    number,
    chapter.span.scope.is_first(chapter.events[number].reveal_number),
    old is_news,
    is_news,
  )

  event = chapter.events[number]
  bit = chapter.bits[event.fact] % batch_size
  proof finding_a_bit(chapter, @batch, event.fact)
  prove if is_in_body(event) {
    chapter.span.scope.is_first(event.reveal_number)
      == not (has(@set(:before_last_prose, event.at), bit) or has(@set(:last_prose, event.at), bit))
  } by {
    being_first(chapter, number)
  }

  match event.kind {
    :in_loop => add_bit(edit @known[event.at].possible, bit)
    :choice => add_to_set(edit @sets, edit @choice[event.at], bit)
    :before_last_prose | :last_prose => {
      is_news[event.reveal_number] = not has_bit(@sets[@before_last_prose[event.at]], bit)
        and not has_bit(@sets[@last_prose[event.at]], bit)
      edit slot = if event.kind is :last_prose {
        @last_prose[event.at]
      } else {
        @before_last_prose[event.at]
      }

      add_to_set(edit @sets, edit slot, bit)
    }
  }

  proof taking_an_event(chapter, old self, self, number, bit)
}

inline fn add_to_set(edit sets: List<FactSet>, edit slot: u32, bit: Size) {
  proved require sets.first() == no_facts and slot < sets.size
  claim slot == (if old slot == 0 { old sets.size } else { Int(old slot) })
    and sets.size == max(old sets.size, slot + 1)
  claim every other in 0..old sets.size { other == slot or sets[other] == (old sets)[other] }
  claim every other in 0..batch_size {
    has(sets[slot], other) == (other == bit or has((old sets)[old slot], other))
  }

  if slot == 0 {
    slot = u32(sets.size)
    sets.push(no_facts)
  }

  add_bit(edit sets[slot], bit)
}

// Pushes what's known along each edge. What's possible is gathered at a region's first node, before
// which come all the ways into the region.
inline fn Sweep.spread(edit self, chapter: Chapter) {
  proved require chapter.is_ready() and @is_idle() and @has_taken(chapter, chapter.events)
  claim @is_right(chapter)
    and @is_idle()
    and @has_same_sets(old self)
    and @has_sets(chapter, chapter.events)

  proof a_batch_is_true(chapter, @batch)
  for node, here in chapter.nodes {
    // Each earlier node has pushed all that it knows, unless it's in the queue.
    invariant @is_narrowing(chapter, node, -1)
      and @is_gathering(chapter, node, chapter.exits.starts[node])

    if here.region == node { @narrow_around_loops(chapter, node) }

    spec unshared = self
    @known[node].possible = @known[here.region].possible
    proof sharing_a_region(chapter, unshared, self, node)
    spec own = @certain(node)
    body = @revealed_in_body(node)
    certain = union(@known[node].certain, body)
    possible = union(@known[node].possible, body)
    for edge in Int(chapter.exits.starts[node])..Int(chapter.exits.starts[node + 1]) {
      invariant @is_pushing(chapter, node + 1, node, own, edge)
        and @is_gathering(chapter, node + 1, edge)

      spec before = self
      target = chapter.exits.items[edge]
      chosen = @sets[@choice[edge]]
      @narrow(target, union(certain, chosen), node + 1)
      proof pushing_an_edge(
        chapter,
        before,
        self,
        node + 1,
        node,
        own,
        edge,
        union(certain, chosen),
      )
      edit gathered = @known[chapter.nodes[target].region].possible
      gathered = union(gathered, union(possible, chosen))
      proof gathering_an_edge(chapter, before, self, node, edge)
    }
  }

  @narrow_around_loops(chapter, chapter.size())
  proof ending_a_spread(chapter, self, chapter.exits.items.size)
}

// Takes a fact's certainty away wherever a route that misses it can get to, from the nodes before
// `swept`. There's only work here if a loop has several ways in.
//
// A change is pushed along the edges that leave its node, so each edge is followed at most once for
// each fact that's lost. Working out a node again from all of its entrances would be quadratic for
// a hub that every room leads back to.
inline fn Sweep.narrow_around_loops(edit self, chapter: Chapter, swept: Int) {
  proved require chapter.is_true_in(@batch)
    and @has_sets(chapter, chapter.events)
    and @is_narrowing(chapter, swept, -1)
  claim @is_narrowing(chapter, swept, -1) and @is_idle()
  claim every node in 0..chapter.nodes.size { @possible(node) == (old self).possible(node) }

  while @queue.pop_front() is some(node) {
    invariant @is_narrowing(chapter, swept, -1)

    @is_queued[node] = false
    spec own = @certain(node)
    certain = union(@known[node].certain, @revealed_in_body(node))
    for edge in Int(chapter.exits.starts[node])..Int(chapter.exits.starts[node + 1]) {
      invariant @is_pushing(chapter, swept, node, own, edge)

      spec before = self
      arriving = union(certain, @sets[@choice[edge]])
      @narrow(chapter.exits.items[edge], arriving, swept)
      proof pushing_an_edge(chapter, before, self, swept, node, own, edge, arriving)
    }
  }
}

inline fn Sweep.narrow(edit self, node: u32, arriving: FactSet, swept: Int) {
  claim (old self).narrows_to(self, node, arriving, swept)

  before = @known[node].certain
  narrowed = intersection(before, arriving)
  @known[node].certain = narrowed
  if node < swept and differ(narrowed, before) and not replace(edit @is_queued[node], true) {
    @queue.push_back(node)
  }
}

inline fn Sweep.revealed_in_body(self, node: Int) -> FactSet {
  claim every bit in 0..batch_size {
    has(result, bit)
      == (has(@set(:before_last_prose, node), bit) or has(@set(:last_prose, node), bit))
  }

  union(@sets[@before_last_prose[node]], @sets[@last_prose[node]])
}

// A heading's dominator is its one way in, or else the last line in the body of its node's
// dominator.
inline fn Sweep.write_deltas(self, chapter: Chapter, facts: [u32], edit writers: [DeltaWriter]) {
  proved require chapter.is_ready()
    and @is_right(chapter)
    and @has_sets(chapter, chapter.events)
    and @sets.first() == no_facts
  proved require chapter.has_batch(@batch, facts)
    and chapter.has_rises(@batch * batch_size, writers)
  claim chapter.has_rises((@batch + 1) * batch_size, writers)

  var after_gaps = no_facts
  for bit in 1..facts.size {
    if facts[bit] != facts[bit - 1] + 1 { add_bit(edit after_gaps, bit) }
  }

  word_count = facts.size.ceil_div(64)
  for node in 1..chapter.size() {
    invariant every other, writer in writers {
      chapter.has_rise((@batch + Int(other < node)) * batch_size, other, writer)
    }

    above = chapter.nodes[node].dominator
    early = @before_last_prose[above]
    late = if chapter.nodes[node].has_one_way_in { @last_prose[above] } else { 0 }
    proof finding_changes(chapter, self, node, early, late)
    for word in 0..word_count {
      invariant chapter.has_rise(@batch * batch_size + 64 * word, node, writers[node])

      revealed = @sets[early][word] | @sets[late][word]
      to_certain = @known[node].certain[word] & ~(@known[above].certain[word] | revealed)
      to_possible =
        @known[node].possible[word] & ~(@known[above].possible[word] | revealed | to_certain)
      proof changing_a_word(chapter, self, node, early, late, word, to_certain, to_possible)
      proof checking_a_word(chapter, @batch, facts, node, word, after_gaps, to_certain, to_possible)
      spec writer = writers[node]
      add_runs(edit writers[node], facts[64 * word..], after_gaps[word], to_certain, to_possible)
      proof writing_a_word(
        chapter,
        @batch,
        facts,
        node,
        word,
        to_certain,
        to_possible,
        writer,
        writers[node],
      )
    }
  }
}

// Adds the runs of consecutive facts in two words that have no bit in common.
inline fn add_runs(
  edit writer: DeltaWriter,
  facts: [u32],
  after_gaps: u64,
  to_certain: u64,
  to_possible: u64,
) {
  proved require are_runs(facts, after_gaps, to_certain, to_possible)
  claim has_runs(old writer, writer, facts, to_certain, to_possible, 64)

  continued =
    ((to_certain & (to_certain <<% 1)) | (to_possible & (to_possible <<% 1))) & ~after_gaps
  var firsts = (to_certain | to_possible) & ~continued
  var lasts = (to_certain | to_possible) & ~(continued >> 1)
  spec var done = 0
  while firsts != 0 {
    // The runs below bit `done` have been added, and the two masks have the rest.
    invariant are_left(after_gaps, to_certain, to_possible, done, firsts, lasts)
      and has_runs(old writer, writer, facts, to_certain, to_possible, done)

    first = firsts.trailing_zeros()
    spec (end, before) = (lasts.trailing_zeros() + 1, writer)
    proof the_next_run(after_gaps, to_certain, to_possible, done, firsts, lasts)
    start = Int(facts[first])
    writer.add(Run {
      start,
      end: start + 1 + lasts.trailing_zeros() - first,
      is_certain: (to_certain >> first) & 1 == 1,
    })

    proof adding_a_run(
      old writer,
      before,
      writer,
      facts,
      after_gaps,
      to_certain,
      to_possible,
      done,
      first,
      end,
    )
    (firsts, lasts) = (firsts & (firsts - 1), lasts & (lasts -% 1))
    spec done = end
  }

  proof the_last_run(after_gaps, to_certain, to_possible, done, lasts)
}

inline fn add_bit(edit set: FactSet, bit: Size) {
  claim every other in 0..batch_size { has(set, other) == (other == bit or has(old set, other)) }

  set[bit / 64] |= u64(1) << (bit % 64)
}

inline fn has_bit(set: FactSet, bit: Size) -> Bool {
  claim result == has(set, bit)

  (set[bit / 64] >> (bit % 64)) & 1 == 1
}

inline fn union(a: FactSet, b: FactSet) -> FactSet {
  claim every bit in 0..batch_size { has(result, bit) == (has(a, bit) or has(b, bit)) }

  var either = no_facts
  for word in 0..set_words { either[word] = a[word] | b[word] }
  either
}

inline fn intersection(a: FactSet, b: FactSet) -> FactSet {
  claim every bit in 0..batch_size { has(result, bit) == (has(a, bit) and has(b, bit)) }

  var both = no_facts
  for word in 0..set_words { both[word] = a[word] & b[word] }
  both
}

inline fn differ(a: FactSet, b: FactSet) -> Bool {
  claim result == (a != b)

  var differences = u64(0)
  for word in 0..set_words { differences |= a[word] ^ b[word] }
  differences != 0
}
