// Answers questions from an index file, reading only the few pages that each one needs. Any call
// may fail with `Damaged`.
must only panic explicitly

import io
import ./columns { Column, Reader, Strings }
import ./damage { Damaged }
import ./groups { Groups }
import ./names
import ./routes { Graph, Search }
import ./script { Line }
import ./snapshot
import ./verdicts { Run, Verdict, read_delta }
import ./walks { Hop }

pub type Index { pub columns: Reader }

// Which line is meant. `position` counts from the scene's heading, which has 0.
pub data Spot { scene: Size, position: Size }

Spot is Ordered

// A line along a route, and whether it reveals the fact that was asked about.
pub data Step { spot: Spot, reveals: Bool = false }

// A shortest route to a line that misses a fact, and one that reveals it. Each lists the opening,
// each choice, each line that reveals the fact, and the line itself, or is empty if there's none.
pub data Routes { missing: List<Step> = [], revealing: List<Step> = [] }

// The file has to begin with `columns.magic`.
pub fn Index.open(take file: io.File) -> Index { Index { columns: Reader.open(file) } }

pub fn Index.scene_count(self) -> Size { @columns.count(:scene_numbers) }

pub fn Index.fact_count(self) -> Size { @columns.count(:fact_name_starts) }

pub fn Index.find_fact(edit self, name: Str) -> Size? { @find_name(:fact_names, :fact_slots, name) }

// Finds a line by its number in the story's file, or as "mill:2", or as "mill" for the heading.
pub fn Index.find_line(edit self, reference: Str) -> Line? {
  if reference.parse_digits(10) is some(number) { return script.numbered(edit @columns, number) }

  (name, digits) = reference.cut(':')
  position = try Size.of(try (digits else "0").parse_digits(10))
  scene = try @find_name(:scene_names, :scene_slots, name)
  if position >= script.scene_size(edit @columns, scene) { return none }
  script.line_at(edit @columns, scene, position)
}

// What the player knows of a fact just before a line, or none if the line is unreachable.
pub fn Index.verdict(edit self, line: Line, fact: Size) -> Verdict? {
  var record = try @record_at(line)

  // The nearest change is the one that stands.
  loop {
    if @snapshot_start(record) is some(start) {
      byte = @columns.number(:snapshots, start + fact / snapshot.facts_per_byte)
      return snapshot.verdict_in(u8.of(byte) else fail Damaged {}, fact)
    }

    if @delta(record).first_where(run => run.start <= fact < run.end) is some(run) {
      return run.verdict()
    }

    record = @base_of(record) else return :impossible
  }
}

// Like `verdict`, for all of the facts at once.
pub fn Index.verdicts(edit self, line: Line) -> List<Verdict>? {
  var next = @record_at(line)
  if next is none { return none }

  fact_count = @fact_count()
  var packed = List.filled(snapshot.size_for(fact_count), u8(0))
  while next is some(record) {
    if @snapshot_start(record) is some(start) {
      @columns.with_bytes(:snapshots, start, packed.size, saved => snapshot.add(edit packed, saved))
      break
    }

    snapshot.add_delta(edit packed, @delta(record))
    next = @base_of(record)
  }

  snapshot.unpack(packed, fact_count)
}

pub fn Index.is_reachable(edit self, scene: Size) -> Bool {
  @columns.number(:heading_records, scene) > 0
}

// Returns the start and the end of the records that belong to a scene's lines, which are in order.
pub inline fn Index.records_in(edit self, scene: Size) -> (Size, Size) {
  first = @columns.number(:first_records, scene)
  (first, Size.of(first + @columns.number(:record_counts, scene)) else fail Damaged {})
}

// Returns the position of a record's line in its scene.
pub inline fn Index.position_of(edit self, record: Size) -> Size {
  @columns.number(:record_positions, record)
}

// Returns the last line that all routes to a reachable line have to pass. The opening has none.
pub fn Index.dominator(edit self, line: Line) -> Spot? {
  if line.position > 0 {
    before = min(line.position, @columns.number(:body_sizes, line.scene))
    return Spot { scene: line.scene, position: Size.of(before - 1) else fail Damaged {} }
  }

  if line.scene == 0 { return none }
  Spot {
    scene: @columns.number(:dominator_scenes, line.scene),
    position: @columns.number(:dominator_positions, line.scene),
  }
}

// Returns the facts whose verdicts at a record's line differ from those just before its dominator.
pub fn Index.delta(edit self, record: Size) -> List<Run> {
  claim if succeeds {
    every run in result { run.end <= old @fact_count() }
  }

  fact_count = @fact_count()
  @columns.with_string(:deltas, record, bytes => read_delta(bytes, fact_count))
}

// Unlike a lookup, this reads all of the story's choices.
pub fn Index.routes(edit self, line: Line, fact: Size) -> Routes {
  verdict = @verdict(line, fact) else return Routes {}
  goal = Spot { scene: line.scene, position: line.position }
  reveals = @reveals_of(fact)

  // If the line's own scene reveals the fact above it, then every route does, by any way there.
  body_size = @columns.number(:body_sizes, goal.scene)
  is_given =
    reveals.any(spot => spot.scene == goal.scene and spot.position < min(goal.position, body_size))
  graph = @graph(if is_given { [] } else { reveals[..] })
  scene = u32.of(goal.scene) else fail Damaged {}
  if scene >= graph.passage_counts.size { fail Damaged {} }

  var search = Search.new(graph), found = Routes {}
  if verdict is not :certain and search.find(graph, scene, false) is some(hops) {
    found.missing = @steps(graph, hops, goal, [])
  }

  if verdict is not :impossible and search.find(graph, scene, not is_given) is some(hops) {
    found.revealing = @steps(graph, hops, goal, reveals)
  }

  found
}

// Returns the lines that reveal a fact, in the order of the text.
fn Index.reveals_of(edit self, fact: Size) -> List<Spot> {
  var spots = List<Spot>()
  for n in @columns.number(:reveal_starts, fact)..@columns.number(:reveal_starts, fact + 1) {
    spots.push(Spot {
      scene: @columns.number(:reveal_scenes, n),
      position: @columns.number(:reveal_positions, n),
    })
  }

  spots.dedup()
  spots
}

fn Index.graph(edit self, reveals: [Spot]) -> Graph {
  choices = Groups {
    starts: @columns.all_numbers(:choice_starts),
    items: @columns.all_numbers(:choice_targets),
  }

  passage_counts = @columns.all_numbers(:passage_counts)
  if not choices.is_graph() or passage_counts.size != choices.starts.size - 1 { fail Damaged {} }

  // The search takes a step for each passage, and all but a scene's first follow a reveal.
  passages = passage_counts.sum(count => i128(count))
  if passages > passage_counts.size + @columns.count(:reveal_scenes) { fail Damaged {} }

  var is_revealing = List.filled(choices.items.size, false)
  var last_body: Size? = none
  for spot in reveals {
    first = choices.starts.get(spot.scene) else fail Damaged {}
    end = choices.starts.get(spot.scene + 1) else fail Damaged {}
    if not first <= end <= is_revealing.size { fail Damaged {} }

    choice = spot.position - @columns.number(:body_sizes, spot.scene)
    if choice >= 0 {
      edit flag = is_revealing[first..end].get(choice) else fail Damaged {}
      flag = true
    } else if replace(edit last_body, spot.scene) != spot.scene {
      is_revealing[first..end].fill(true)
    }
  }

  Graph { choices, passage_counts, reveals: is_revealing }
}

fn Index.steps(edit self, graph: Graph, hops: [Hop], goal: Spot, reveals: [Spot]) -> List<Step> {
  var steps = List<Step>()
  steps.reserve(hops.size + 2)
  for hop in hops {
    body_size = @columns.number(:body_sizes, hop.scene)
    first = graph.choices.starts.get(hop.scene) else panic("a route has the graph's scenes")
    position = Size.of(body_size + hop.choice - first) else fail Damaged {}
    here = reveals_in(reveals, hop.scene)
    add_reveals(edit steps, here, body_size)
    steps.push(Step {
      spot: Spot { scene: hop.scene, position },
      reveals: here.any(spot => spot.position == position),
    })
  }

  body_size = @columns.number(:body_sizes, goal.scene)
  add_reveals(edit steps, reveals_in(reveals, goal.scene), min(goal.position, body_size))
  steps.push(Step { spot: goal })

  opening = Spot { scene: 0, position: 0 }
  if steps[0].spot != opening { steps.insert(0, Step { spot: opening }) }
  steps
}

inline fn reveals_in(reveals: [Spot], scene: Size) -> [Spot] {
  rest = reveals[reveals.partition_point(spot => spot.scene < scene)..]
  rest[..rest.partition_point(spot => spot.scene == scene)]
}

inline fn add_reveals(edit steps: List<Step>, reveals: [Spot], end_position: Size) {
  for spot in reveals {
    if spot.position < end_position { steps.push(Step { spot, reveals: true }) }
  }
}

// Returns none if the line is unreachable.
fn Index.record_at(edit self, line: Line) -> Size? {
  at_heading = try Size.of(@columns.number(:heading_records, line.scene) - 1)
  (first, end) = @records_in(line.scene)

  // If one choice has a record then they all do, so this never finds another choice's.
  passed = @columns.partition_point(
    first,
    end,
    (edit it, record) => it.number(:record_positions, record) <= line.position,
  )
  if passed > first { passed - 1 } else { at_heading }
}

fn Index.base_of(edit self, record: Size) -> Size? {
  // So a walk toward the opening ends, whatever the file says.
  claim if succeeds and result is some(base) { base < record }

  if record == 0 { return none }
  base = @columns.number(:record_bases, record)
  if base >= record { fail Damaged {} }
  base
}

// Returns where a record's snapshot is in the column of snapshots, if it has one.
fn Index.snapshot_start(edit self, record: Size) -> Size? {
  number = try Size.of(@columns.number(:record_snapshots, record) - 1)
  start = number.checked_mul(snapshot.size_for(@fact_count())) else fail Damaged {}
  Size.of(start) else fail Damaged {}
}

fn Index.find_name(edit self, strings: Strings, slots: Column, name: Str) -> Size? {
  slot_count = @columns.count(slots)
  var slot = names.first_slot(name, slot_count)
  for _ in 0..slot_count {
    named = try Size.of(@columns.number(slots, slot) - 1)
    if @columns.with_string(strings, named, saved => saved == name.bytes) { return named }
    slot = names.next_slot(slot, slot_count)
  }

  fail Damaged {}
}
