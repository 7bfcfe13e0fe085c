// Works out what every route and some route has revealed before each heading, and keeps only how
// that differs from the heading's dominator.
//
// Within a chapter, only the facts that it reveals can change, so each chapter is swept with just
// those. They're taken in batches of 512, so that a set of them fills one cache line.
import ./dominators { nothing }
import ./flow { Flow }
import ./groups { Groups }
import ./story { Story }
import ./verdicts { DeltaWriter, Run, Verdict }

const set_words = 8
const batch_size = 64 * set_words

// Some of a batch's facts, with a bit for each.
type FactSet = [u64; set_words]

const no_facts: FactSet = [0; set_words]
const all_facts: FactSet = [u64.max_value(); set_words]

// What has been revealed before a heading. `certain` leaves out what was certain at the gate.
data Knowledge { certain: FactSet, possible: FactSet }

// Chapters are only analyzed as their places are asked for, so one chapter's deltas are held at
// most.
pub type Analysis {
  // For each reveal in a scene's body, whether its fact was short of certain until then.
  pub readonly is_news: List<Bool>,
  loop_facts: Groups,
  at_gate: List<Verdict>,  // each fact's verdict at the next chapter's gate
  next_chapter: Size = 0,
  gate: Size = 0,  // this chapter's
  chapter: Chapter,
  sweep: Sweep = Sweep {},
  writers: List<DeltaWriter>,  // for each of the chapter's nodes
}

pub fn Analysis.new(story: Story, flow: Flow) -> Analysis {
  loop_facts = find_loop_facts(story, flow)

  // The opening has no dominator, but a loop back to it can make facts possible there.
  var at_gate = List.filled(story.fact_count, Verdict.impossible), opening = DeltaWriter.new()
  for fact in loop_facts.at(0) { at_gate[fact] = :possible }
  for fact, verdict in at_gate {
    if verdict is :possible {
      opening.add(Run { start: fact, end: fact + 1, is_certain: false })
    }
  }

  Analysis {
    is_news: List.filled(story.reveals.size, false),
    loop_facts,
    at_gate,
    chapter: Chapter { bits: List.filled(story.fact_count, nothing) },
    writers: [opening],
  }
}

// Adds the delta of a place's heading to `deltas`, and settles `is_news` for its body. Each place
// has to be visited once, in order.
pub inline fn Analysis.visit(
  edit self,
  story: Story,
  flow: Flow,
  place: Size,
  edit deltas: List<u8>,
) {
  @writers[place - @gate].move_to(edit deltas)
  if flow.gates.get(@next_chapter) == u32(place) { @analyze_next_chapter(story, flow) }
}

fn Analysis.analyze_next_chapter(edit self, story: Story, flow: Flow) {
  gate = flow.gates[@next_chapter]
  (@gate, @next_chapter) = (gate, @next_chapter + 1)
  @chapter.load(story, flow, @loop_facts, gate, flow.gates.get(@next_chapter), @at_gate)
  @writers.grow_to(@chapter.size(), DeltaWriter.new())
  for batch in 0..@chapter.facts.size.ceil_div(batch_size) {
    @sweep.run(@chapter, batch, edit @at_gate, edit @is_news, edit @writers)
  }
}

// A route can go all around a loop before any of its lines, so whatever the loop reveals is
// possible throughout. Returns those facts for the first place of each region.
fn find_loop_facts(story: Story, flow: Flow) -> Groups {
  var pairs = List<(u32, u32)>()
  for found in story.reveals {
    place = flow.scene_places[found.scene]
    if place == nothing { continue }

    choice = Int(found.position) - story.scenes[found.scene].body_size
    targets = story.choices.at(found.scene)
    ways_on = if choice < 0 { targets } else { targets[choice..choice + 1] }
    region = flow.places[place].region
    if ways_on.any(scene => flow.places[flow.scene_places[scene]].region == region) {
      pairs.push((region, found.fact))
    }
  }

  Groups.of_pairs(flow.places.size, pairs)
}

// One chapter's graph. Its *nodes* are its places, counted from its gate, and node 0 also stands
// for any earlier place. The next gate is the last node, but what it reveals belongs to the next
// chapter.
type Chapter {
  nodes: List<Node> = [],
  exits: Groups = Groups { starts: [], items: [] },
  facts: List<u32> = [],  // those that it reveals and that weren't certain at its gate, rising
  bits: List<u32>,        // each fact's position in `facts`, or `nothing`
  events: List<Event> = [],
  batch_events: Groups = Groups { starts: [], items: [] },
}

data Node { dominator: u32, region: u32, has_one_way_in: Bool }

// Somewhere that a fact is revealed. `at` is a node, or for a choice, an edge.
data Event { kind: EventKind, at: u32, fact: u32, reveal_number: u32 = 0 }

type EventKind = before_last_prose | last_prose | choice | in_loop

fn Chapter.size(self) -> Size { @nodes.size }

fn Chapter.load(
  edit self,
  story: Story,
  flow: Flow,
  loop_facts: Groups,
  gate: u32,
  next_gate: u32?,
  at_gate: [Verdict],
) {
  @nodes.clear()
  @events.clear()
  @exits.starts.clear()
  @exits.items.clear()
  for index, place in flow.places[gate..(next_gate else u32(flow.places.size - 1)) + 1] {
    node = u32(index)
    @nodes.push(Node {
      dominator: place.dominator.saturating_sub(gate),
      region: place.region.saturating_sub(gate),
      has_one_way_in: place.only_way_in != nothing,
    })

    if node > 0 {
      for fact in loop_facts.at(gate + node) {
        @events.push(Event { kind: :in_loop, at: node, fact })
      }
    }

    first_edge = @exits.items.size
    @exits.starts.push(u32(first_edge))
    if next_gate == gate + node { break }

    for scene in story.choices.at(place.scene) {
      @exits.items.push(flow.scene_places[scene].saturating_sub(gate))
    }

    scene = story.scenes[place.scene]
    for offset, found in story.reveals_in(place.scene) {
      choice = Int(found.position) - scene.body_size
      @events.push(Event {
        kind: if choice >= 0 {
          :choice
        } else if choice == -1 {
          :last_prose
        } else {
          :before_last_prose
        },
        at: if choice >= 0 { u32(first_edge + choice) } else { node },
        fact: found.fact,
        reveal_number: scene.first_reveal + u32(offset),
      })
    }
  }

  @exits.starts.push(u32(@exits.items.size))
  @events.retain(event => at_gate[event.fact] is not :certain)
  @number_facts()
}

fn Chapter.number_facts(edit self) {
  for fact in @facts { @bits[fact] = nothing }
  @facts.clear()
  for event in @events {
    if replace(edit @bits[event.fact], 0) == nothing { @facts.push(event.fact) }
  }

  @facts.sort()
  for bit, fact in @facts { @bits[fact] = u32(bit) }
  @batch_events = Groups.of_pairs(
    @facts.size.ceil_div(batch_size),
    List.filled_by(@events.size, n => (@bits[@events[n].fact] / batch_size, u32(n))),
  )
}

// The state of one batch's sweep through a chapter. Its lists are used again by the next.
type Sweep {
  known: List<Knowledge> = [],

  // What's revealed where, as positions in `sets`. Most places share the empty set at position 0.
  before_last_prose: List<u32> = [],  // for each node
  last_prose: List<u32> = [],         // for each node
  choice: List<u32> = [],             // for each edge
  sets: List<FactSet> = [],
  queue: Deque<u32> = Deque(),  // the nodes that need another look, each at most once
  is_queued: List<Bool> = [],
}

// Adds a batch's facts to each node's delta, and moves their verdicts in `at_gate` to the next
// gate.
simd fn Sweep.run(
  edit self,
  chapter: Chapter,
  batch: Int,
  edit at_gate: [Verdict],
  edit is_news: [Bool],
  edit writers: [DeltaWriter],
) {
  facts = chapter.facts[batch * batch_size..].first_items(batch_size)
  @reset(chapter)
  for bit, fact in facts {
    if at_gate[fact] is :possible { add_bit(edit @known[0].possible, bit) }
  }

  for number in chapter.batch_events.at(batch) {
    @add_event(chapter, chapter.events[number], edit is_news)
  }

  @spread(chapter)

  for number in chapter.batch_events.at(batch) {
    event = chapter.events[number]
    if event.kind is :before_last_prose | :last_prose
        and has_bit(@known[event.at].certain, chapter.bits[event.fact] % batch_size) {
      is_news[event.reveal_number] = false
    }
  }

  @write_deltas(chapter, facts, edit writers)
  last = @known[chapter.size() - 1]
  for bit, fact in facts {
    if has_bit(last.possible, bit) { at_gate[fact] = :possible }
    if has_bit(last.certain, bit) { at_gate[fact] = :certain }
  }
}

inline fn Sweep.reset(edit self, chapter: Chapter) {
  refill(edit @known, chapter.size(), Knowledge { certain: all_facts, possible: no_facts })
  @known[0].certain = no_facts
  refill(edit @before_last_prose, chapter.size(), 0)
  refill(edit @last_prose, chapter.size(), 0)
  refill(edit @choice, chapter.exits.items.size, 0)
  refill(edit @sets, 1, no_facts)
  @is_queued.grow_to(chapter.size(), false)
}

inline fn refill<T: Plain>(edit items: List<T>, size: Size, item: T) {
  items.clear()
  items.grow_to(size, item)
}

inline fn Sweep.add_event(edit self, chapter: Chapter, event: Event, edit is_news: [Bool]) {
  bit = chapter.bits[event.fact] % batch_size
  match event.kind {
    :in_loop => add_bit(edit @known[event.at].possible, bit)
    :choice => add_to_set(edit @sets, edit @choice[event.at], bit)
    :before_last_prose | :last_prose => {
      is_news[event.reveal_number] = not has_bit(@sets[@before_last_prose[event.at]], bit)
        and not has_bit(@sets[@last_prose[event.at]], bit)
      edit slot = if event.kind is :last_prose {
        @last_prose[event.at]
      } else {
        @before_last_prose[event.at]
      }

      add_to_set(edit @sets, edit slot, bit)
    }
  }
}

inline fn add_to_set(edit sets: List<FactSet>, edit slot: u32, bit: Size) {
  if slot == 0 {
    slot = u32(sets.size)
    sets.push(no_facts)
  }

  add_bit(edit sets[slot], bit)
}

// Pushes what's known along each edge. What's possible is gathered at a region's first node, before
// which come all the ways into the region.
inline fn Sweep.spread(edit self, chapter: Chapter) {
  for node, here in chapter.nodes {
    if here.region == node { @narrow_around_loops(chapter, node) }

    @known[node].possible = @known[here.region].possible
    body = @revealed_in_body(node)
    certain = union(@known[node].certain, body)
    possible = union(@known[node].possible, body)
    for edge in Int(chapter.exits.starts[node])..Int(chapter.exits.starts[node + 1]) {
      target = chapter.exits.items[edge]
      chosen = @sets[@choice[edge]]
      @narrow(target, union(certain, chosen), node + 1)
      edit gathered = @known[chapter.nodes[target].region].possible
      gathered = union(gathered, union(possible, chosen))
    }
  }

  @narrow_around_loops(chapter, chapter.size())
}

// Takes a fact's certainty away wherever a route that misses it can get to, from the nodes before
// `swept`. There's only work here if a loop has several ways in.
//
// A change is pushed along the edges that leave its node, so each edge is followed at most once for
// each fact that's lost. Working out a node again from all of its entrances would be quadratic for
// a hub that every room leads back to.
inline fn Sweep.narrow_around_loops(edit self, chapter: Chapter, swept: Int) {
  while @queue.pop_front() is some(node) {
    @is_queued[node] = false
    certain = union(@known[node].certain, @revealed_in_body(node))
    for edge in Int(chapter.exits.starts[node])..Int(chapter.exits.starts[node + 1]) {
      @narrow(chapter.exits.items[edge], union(certain, @sets[@choice[edge]]), swept)
    }
  }
}

inline fn Sweep.narrow(edit self, node: u32, arriving: FactSet, swept: Int) {
  before = @known[node].certain
  narrowed = intersection(before, arriving)
  @known[node].certain = narrowed
  if node < swept and differ(narrowed, before) and not replace(edit @is_queued[node], true) {
    @queue.push_back(node)
  }
}

inline fn Sweep.revealed_in_body(self, node: Int) -> FactSet {
  union(@sets[@before_last_prose[node]], @sets[@last_prose[node]])
}

// A heading's dominator is its one way in, or else the last line in the body of its node's
// dominator.
inline fn Sweep.write_deltas(self, chapter: Chapter, facts: [u32], edit writers: [DeltaWriter]) {
  var after_gaps = no_facts
  for bit in 1..facts.size {
    if facts[bit] != facts[bit - 1] + 1 { add_bit(edit after_gaps, bit) }
  }

  word_count = facts.size.ceil_div(64)
  for node in 1..chapter.size() {
    above = chapter.nodes[node].dominator
    early = @before_last_prose[above]
    late = if chapter.nodes[node].has_one_way_in { @last_prose[above] } else { 0 }
    for word in 0..word_count {
      revealed = @sets[early][word] | @sets[late][word]
      to_certain = @known[node].certain[word] & ~(@known[above].certain[word] | revealed)
      to_possible =
        @known[node].possible[word] & ~(@known[above].possible[word] | revealed | to_certain)
      add_runs(edit writers[node], facts[64 * word..], after_gaps[word], to_certain, to_possible)
    }
  }
}

// Adds the runs of consecutive facts in two words that have no bit in common.
inline fn add_runs(
  edit writer: DeltaWriter,
  facts: [u32],
  after_gaps: u64,
  to_certain: u64,
  to_possible: u64,
) {
  continued =
    ((to_certain & (to_certain <<% 1)) | (to_possible & (to_possible <<% 1))) & ~after_gaps
  var firsts = (to_certain | to_possible) & ~continued
  var lasts = (to_certain | to_possible) & ~(continued >> 1)
  while firsts != 0 {
    first = firsts.trailing_zeros()
    start = Int(facts[first])
    writer.add(Run {
      start,
      end: start + 1 + lasts.trailing_zeros() - first,
      is_certain: (to_certain >> first) & 1 == 1,
    })

    (firsts, lasts) = (firsts & (firsts - 1), lasts & (lasts -% 1))
  }
}

inline fn add_bit(edit set: FactSet, bit: Size) { set[bit / 64] |= u64(1) << (bit % 64) }

inline fn has_bit(set: FactSet, bit: Size) -> Bool { (set[bit / 64] >> (bit % 64)) & 1 == 1 }

inline fn union(a: FactSet, b: FactSet) -> FactSet {
  var either = no_facts
  for word in 0..set_words { either[word] = a[word] | b[word] }
  either
}

inline fn intersection(a: FactSet, b: FactSet) -> FactSet {
  var both = no_facts
  for word in 0..set_words { both[word] = a[word] & b[word] }
  both
}

inline fn differ(a: FactSet, b: FactSet) -> Bool {
  var differences = u64(0)
  for word in 0..set_words { differences |= a[word] ^ b[word] }
  differences != 0
}
