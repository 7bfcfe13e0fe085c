// Answers questions from an index file, reading only the few pages that each one needs. Any call
// may fail with `Damaged`.
must only panic explicitly

import io
import ./columns { Column, Reader, Strings }
import ./damage { Damaged }
import ./groups { Groups }
import ./names
import ./playing { Plot, Routes, Spot }
import ./script { Line }
import ./snapshot
import ./verdicts { Run, Verdict, read_delta }

pub type Index { pub columns: Reader }

// The file has to begin with `columns.magic`.
pub fn Index.open(take file: io.File) -> Index { Index { columns: Reader.open(file) } }

pub fn Index.scene_count(self) -> Size { @columns.count(:scene_numbers) }

pub fn Index.fact_count(self) -> Size { @columns.count(:fact_name_starts) }

pub fn Index.find_fact(edit self, name: Str) -> Size? { @find_name(:fact_names, :fact_slots, name) }

// Finds a line by its number in the story's file, or as "mill:2", or as "mill" for the heading.
pub fn Index.find_line(edit self, reference: Str) -> Line? {
  if reference.parse_digits(10) is some(number) { return script.numbered(edit @columns, number) }

  (name, digits) = reference.cut(':')
  position = try Size.of(try (digits else "0").parse_digits(10))
  scene = try @find_name(:scene_names, :scene_slots, name)
  if position >= script.scene_size(edit @columns, scene) { return none }
  script.line_at(edit @columns, scene, position)
}

// What the player knows of a fact just before a line, or none if the line is unreachable.
pub fn Index.verdict(edit self, line: Line, fact: Size) -> Verdict? {
  var record = try @record_at(line)

  // The nearest change is the one that stands.
  loop {
    if @snapshot_start(record) is some(start) {
      byte = @columns.number(:snapshots, start + fact / snapshot.facts_per_byte)
      return snapshot.verdict_in(u8.of(byte) else fail Damaged {}, fact)
    }

    if @delta(record).first_where(run => run.start <= fact < run.end) is some(run) {
      return run.verdict()
    }

    record = @base_of(record) else return :impossible
  }
}

// Like `verdict`, for all of the facts at once.
pub fn Index.verdicts(edit self, line: Line) -> List<Verdict>? {
  var next = @record_at(line)
  if next is none { return none }

  fact_count = @fact_count()
  var packed = List.filled(snapshot.size_for(fact_count), u8(0))
  while next is some(record) {
    if @snapshot_start(record) is some(start) {
      @columns.with_bytes(:snapshots, start, packed.size, saved => snapshot.add(edit packed, saved))
      break
    }

    snapshot.add_delta(edit packed, @delta(record))
    next = @base_of(record)
  }

  snapshot.unpack(packed, fact_count)
}

pub fn Index.is_reachable(edit self, scene: Size) -> Bool {
  @columns.number(:heading_records, scene) > 0
}

// Returns the start and the end of the records that belong to a scene's lines, which are in order.
pub inline fn Index.records_in(edit self, scene: Size) -> (Size, Size) {
  first = @columns.number(:first_records, scene)
  (first, Size.of(first + @columns.number(:record_counts, scene)) else fail Damaged {})
}

// Returns the position of a record's line in its scene.
pub inline fn Index.position_of(edit self, record: Size) -> Size {
  @columns.number(:record_positions, record)
}

// Returns the last line that all routes to a reachable line have to pass. The opening has none.
pub fn Index.dominator(edit self, line: Line) -> Spot? {
  if line.position > 0 {
    before = min(line.position, @columns.number(:body_sizes, line.scene))
    return Spot { scene: line.scene, position: Size.of(before - 1) else fail Damaged {} }
  }

  if line.scene == 0 { return none }
  Spot {
    scene: @columns.number(:dominator_scenes, line.scene),
    position: @columns.number(:dominator_positions, line.scene),
  }
}

// Returns the facts whose verdicts at a record's line differ from those just before its dominator.
pub fn Index.delta(edit self, record: Size) -> List<Run> {
  claim if succeeds {
    every run in result { run.end <= old @fact_count() }
  }

  fact_count = @fact_count()
  @columns.with_string(:deltas, record, bytes => read_delta(bytes, fact_count))
}

// Unlike a lookup, this reads all of the story's choices.
pub fn Index.routes(edit self, line: Line, fact: Size) -> Routes {
  verdict = @verdict(line, fact) else return Routes {}
  plot = Plot {
    choices: Groups {
      starts: @columns.all_numbers(:choice_starts),
      items: @columns.all_numbers(:choice_targets),
    },
    body_sizes: @columns.all_numbers(:body_sizes),
    reveals: @reveals_of(fact),
  }

  // The search takes a step for each passage, and all but a scene's first follow a reveal.
  passage_counts = @columns.all_numbers(:passage_counts)
  passages = passage_counts.sum(count => i128(count))
  if passages > passage_counts.size + @columns.count(:reveal_scenes) { fail Damaged {} }

  plot.routes(passage_counts, Spot { scene: line.scene, position: line.position }, verdict)
}

// Returns the lines that reveal a fact, in the order of the text.
fn Index.reveals_of(edit self, fact: Size) -> List<Spot> {
  var spots = List<Spot>()
  for n in @columns.number(:reveal_starts, fact)..@columns.number(:reveal_starts, fact + 1) {
    spots.push(Spot {
      scene: @columns.number(:reveal_scenes, n),
      position: @columns.number(:reveal_positions, n),
    })
  }

  spots.dedup()
  spots
}

// Returns none if the line is unreachable.
fn Index.record_at(edit self, line: Line) -> Size? {
  at_heading = try Size.of(@columns.number(:heading_records, line.scene) - 1)
  (first, end) = @records_in(line.scene)

  // If one choice has a record then they all do, so this never finds another choice's.
  passed = @columns.partition_point(
    first,
    end,
    (edit it, record) => it.number(:record_positions, record) <= line.position,
  )
  if passed > first { passed - 1 } else { at_heading }
}

fn Index.base_of(edit self, record: Size) -> Size? {
  // So a walk toward the opening ends, whatever the file says.
  claim if succeeds and result is some(base) { base < record }

  if record == 0 { return none }
  base = @columns.number(:record_bases, record)
  if base >= record { fail Damaged {} }
  base
}

// Returns where a record's snapshot is in the column of snapshots, if it has one.
fn Index.snapshot_start(edit self, record: Size) -> Size? {
  number = try Size.of(@columns.number(:record_snapshots, record) - 1)
  start = number.checked_mul(snapshot.size_for(@fact_count())) else fail Damaged {}
  Size.of(start) else fail Damaged {}
}

fn Index.find_name(edit self, strings: Strings, slots: Column, name: Str) -> Size? {
  slot_count = @columns.count(slots)
  var slot = names.first_slot(name, slot_count)
  for _ in 0..slot_count {
    named = try Size.of(@columns.number(slots, slot) - 1)
    if @columns.with_string(strings, named, saved => saved == name.bytes) { return named }
    slot = names.next_slot(slot, slot_count)
  }

  fail Damaged {}
}
