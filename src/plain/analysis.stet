// Works out what every route and some route has revealed before each passage, and returns only how
// that differs from the passage's dominator.
//
// The whole table of passages and facts is never in memory. Facts are taken in batches of 512, so
// that a set of them fills one cache line, and each batch takes one sweep through the story.
import ./flow { Flow }
import ../v1/groups { Groups }
import ../verdicts { DeltaWriter, Run }

const set_words = 8
const batch_size = 64 * set_words

// Some of a batch's facts, with a bit for each.
type FactSet = [u64; set_words]

const no_facts: FactSet = [0; set_words]
const all_facts: FactSet = [u64.max_value(); set_words]

// What has been revealed before a passage. A fact that's certain is in `possible` too.
data Knowledge { certain: FactSet = no_facts, possible: FactSet = no_facts }

// Returns the delta of each place in the flow. `revealers` has the passages that reveal each fact.
pub fn find_deltas(flow: Flow, revealers: Groups) -> List<List<u8>> {
  var writers = List.filled(flow.passages.size, DeltaWriter.new())
  var known = List.filled(flow.passages.size, Knowledge {})
  for first_fact in 0..revealers.key_count() by batch_size {
    sweep(flow, Batch.new(flow, revealers, first_fact), edit known, edit writers)
  }

  var deltas = List<List<u8>>()
  for writer in take writers { deltas.push(writer.finish()) }
  deltas
}

// What each place reveals of a batch's facts. Most reveal none, and share the empty set in slot 0.
type Batch { first_fact: Int, slots: List<Int>, sets: List<FactSet> }

fn Batch.new(flow: Flow, revealers: Groups, first_fact: Int) -> Batch {
  var slots = List.filled(flow.passages.size, 0), sets: List<FactSet> = [no_facts]
  for bit in 0..min(batch_size, revealers.key_count() - first_fact) {
    for passage in revealers.at(first_fact + bit) {
      place = flow.places[passage] else continue
      if slots[place] == 0 {
        slots[place] = sets.size
        sets.push(no_facts)
      }

      sets[slots[place]][bit / 64] |= u64(1) << (bit % 64)
    }
  }

  Batch { first_fact, slots, sets }
}

inline fn Batch.revealed_at(self, place: Int) -> FactSet { @sets[@slots[place]] }

// Overwrites `known` with a batch's facts, a region at a time, and adds them to the deltas.
simd fn sweep(flow: Flow, batch: Batch, edit known: [Knowledge], edit writers: [DeltaWriter]) {
  var queue = Queue { is_queued: List.filled(known.size, false) }
  for region in 0..flow.region_starts.size - 1 {
    start = flow.region_starts[region]
    end = flow.region_starts[region + 1]

    possible = possible_in_region(flow, batch, known, start, end)
    for place in start..end {
      known[place] = Knowledge {
        certain: certain_on_entry(flow, batch, known, start, place),
        possible,
      }

      if not flow.loop_exits.at(place).is_empty() { queue.push(place) }
    }

    narrow_around_loops(flow, batch, edit known, edit queue)
    for place in start..end {
      // The opening has no dominator, but a loop back to it can make facts possible there.
      above = if place == 0 { Knowledge {} } else { known[flow.dominators[place]] }
      add_rises(edit writers[place], batch.first_fact, above, known[place])
    }
  }
}

// A route can go all around a region before any of its passages, so they all have the same answer.
inline fn possible_in_region(
  flow: Flow,
  batch: Batch,
  known: [Knowledge],
  start: Int,
  end: Int,
) -> FactSet {
  var possible = no_facts
  for place in start..end {
    for source in flow.entrances.at(place) {
      possible = union(possible, batch.revealed_at(source))
      if source < start { possible = union(possible, known[source].possible) }
    }
  }

  possible
}

// What's certain on every way into `place` from before its region, which begins at `start`. That's
// every fact if there's no such way.
inline fn certain_on_entry(
  flow: Flow,
  batch: Batch,
  known: [Knowledge],
  start: Int,
  place: Int,
) -> FactSet {
  var certain = if place == 0 { no_facts } else { all_facts }
  for source in flow.entrances.at(place) {
    if source < start {
      certain = intersection(certain, certain_after(batch, known, source))
    }
  }

  certain
}

// Takes a fact's certainty away wherever a route that misses it can get to, within a region.
//
// A change is pushed along the edges that leave its place, so each edge is followed at most once
// for each fact that's lost. Working out a place again from all of its entrances would be quadratic
// for a hub that every room leads back to.
inline fn narrow_around_loops(
  flow: Flow,
  batch: Batch,
  edit known: [Knowledge],
  edit queue: Queue,
) {
  while queue.pop() is some(place) {
    leaving = certain_after(batch, known, place)
    for next in flow.loop_exits.at(place) {
      narrowed = intersection(known[next].certain, leaving)
      if differ(narrowed, known[next].certain) {
        known[next].certain = narrowed
        queue.push(next)
      }
    }
  }
}

inline fn certain_after(batch: Batch, known: [Knowledge], place: Int) -> FactSet {
  union(known[place].certain, batch.revealed_at(place))
}

// Adds the facts whose verdict is higher in `here` than in `above`.
inline fn add_rises(edit writer: DeltaWriter, first_fact: Int, above: Knowledge, here: Knowledge) {
  if not differ(above.certain, here.certain) and not differ(above.possible, here.possible) {
    return
  }

  for word in 0..set_words {
    to_certain = here.certain[word] & ~above.certain[word]
    to_possible = here.possible[word] & ~above.possible[word] & ~to_certain
    add_runs(edit writer, first_fact + 64 * word, to_certain, to_possible)
  }
}

// Adds the runs of ones in two words that have no bit in common.
fn add_runs(edit writer: DeltaWriter, first_fact: Int, to_certain: u64, to_possible: u64) {
  var left = to_certain | to_possible
  while left != 0 {
    low = left.trailing_zeros()
    is_certain = (to_certain >> low) & 1 == 1
    bits = if is_certain { to_certain } else { to_possible }
    high = low + (~(bits >> low)).trailing_zeros()
    writer.add(Run { start: first_fact + low, end: first_fact + high, is_certain })
    left = if high < 64 { left >> high << high } else { 0 }
  }
}

// The places that need another look, each at most once.
type Queue { places: Deque<Int> = Deque(), is_queued: List<Bool> }

fn Queue.push(edit self, place: Int) {
  if not replace(edit @is_queued[place], true) { @places.push_back(place) }
}

fn Queue.pop(edit self) -> Int? {
  place = try @places.pop_front()
  @is_queued[place] = false
  place
}

inline fn union(a: FactSet, b: FactSet) -> FactSet {
  var either = no_facts
  for word in 0..set_words { either[word] = a[word] | b[word] }
  either
}

inline fn intersection(a: FactSet, b: FactSet) -> FactSet {
  var both = no_facts
  for word in 0..set_words { both[word] = a[word] & b[word] }
  both
}

inline fn differ(a: FactSet, b: FactSet) -> Bool {
  var differences = u64(0)
  for word in 0..set_words { differences |= a[word] ^ b[word] }
  differences != 0
}
