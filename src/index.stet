// Answers questions from an index file, reading only the few pages that each one needs. Any call
// may fail with `Damaged`.
must only panic explicitly

import io
import ./columns { Column, Contents, Reader, Strings }
import ./damage { Damaged }
import ./groups { Groups }
import ./names
import ./pages { Pages }
import ./playing { Detail, Plot, Routes, Spot }
import ./saved
import ./script { Line }
import ./snapshot
import ./story { Story }
import ./truth
import ./verdicts { Run, Verdict, are_apart, higher, read_delta, rise_in_runs }
import ./walks

pub type Index { pub columns: Reader }

// The file has to be an index in any format but the first.
pub fn Index.open(take file: io.File) -> Index { Index { columns: Reader.open(file) } }

// Answers from the bytes of an index that was never saved.
pub fn Index.in_memory(take file: List<u8>) -> Index {
  Index { columns: Reader.of(Pages.in_memory(file)) }
}

pub fn Index.scene_count(self) -> Size { @columns.count(:scene_numbers) }

pub fn Index.fact_count(self) -> Size { @columns.count(:fact_name_starts) }

pub fn Index.find_fact(edit self, name: Str) -> Size? { @find_name(:fact_names, :fact_slots, name) }

pub fn Index.fact_name(edit self, fact: Size) -> Text {
  @columns.with_string(:fact_names, fact, bytes => bytes.utf8_lossy())
}

// Finds a line by its number in the story's file, or as "mill:2", or as "mill" for the heading.
pub fn Index.find_line(edit self, reference: Str) -> Line? {
  if reference.parse_digits(10) is some(number) { return script.numbered(edit @columns, number) }

  (name, digits) = reference.cut(':')
  position = try Size.of(try (digits else "0").parse_digits(10))
  scene = try @find_name(:scene_names, :scene_slots, name)
  if position >= script.scene_size(edit @columns, scene) { return none }
  script.line_at(edit @columns, scene, position)
}

// Supposes that a reader has been given back what the indexer wrote for a story, which has this
// line.
pub spec fn has_read(columns: Reader, contents: Contents, story: Story, line: Line) -> Bool {
  columns.agrees_with(contents)
    and saved.is_index_of(contents, story)
    and line.scene < story.scenes.size
    and line.position < truth.scene_size(story, line.scene)
}

// What the player knows of a fact just before a line, or none if the line is unreachable.
pub fn Index.verdict(edit self, line: Line, fact: Size) -> Verdict? {
  // The answer is the one that the rules give.
  claim every contents: Contents {
    every story: Story {
      if succeeds and has_read(@columns, contents, story, line) and fact < story.fact_count {
        result == truth.answer(story, line.scene, line.position, fact)
      }
    }
  }

  // It reads no more deltas than the indexer allowed for.
  claim every contents: Contents {
    every limit: Size {
      if succeeds and @columns.agrees_with(contents) and saved.has_short_chains(contents, limit) {
        Index.delta.calls.size <= limit
      }
    }
  }

  // So what's supposed after many lookups held for each of them.
  claim every contents: Contents {
    if succeeds and @columns.agrees_with(contents) { (old @columns).agrees_with(contents) }
  }

  var record = try @record_at(line)

  // The nearest change is the one that stands.
  loop {
    invariant every contents: Contents {
      every limit: Size {
        if @columns.agrees_with(contents) and saved.has_short_chains(contents, limit) {
          Index.delta.calls.size + saved.chain_length(contents, record) <= limit
        }
      }
    }

    invariant every contents: Contents {
      if @columns.agrees_with(contents)
          and saved.is_orderly(contents)
          and fact < saved.fact_count(contents) {
        saved.verdict_at(contents, line.scene, line.position, fact)
          == saved.verdict(contents, record, fact)
      }
    }

    if @snapshot_start(record) is some(start) {
      byte = @columns.number(:snapshots, start + fact / snapshot.facts_per_byte)
      return snapshot.verdict_in(u8.of(byte) else fail Damaged {}, fact)
    }

    if @delta(record).first_where(run => run.start <= fact < run.end) is some(run) {
      return run.verdict()
    }

    record = @base_of(record) else return :impossible
  }
}

// Like `verdict`, for all of the facts at once.
pub fn Index.verdicts(edit self, line: Line) -> List<Verdict>? {
  claim every contents: Contents {
    every story: Story {
      if succeeds and has_read(@columns, contents, story, line) {
        (result is none or result?.size == story.fact_count) and every fact in 0..story.fact_count {
          result?.get(fact) == truth.answer(story, line.scene, line.position, fact)
        }
      }
    }
  }

  // It reads no more deltas than the indexer allowed for.
  claim every contents: Contents {
    every limit: Size {
      if succeeds and @columns.agrees_with(contents) and saved.has_short_chains(contents, limit) {
        Index.delta.calls.size <= limit
      }
    }
  }

  var next = @record_at(line)
  if next is none { return none }

  fact_count = @fact_count()
  var packed = List.filled(snapshot.size_for(fact_count), u8(0))
  while next is some(record) {
    invariant every contents: Contents {
      every limit: Size {
        if @columns.agrees_with(contents) and saved.has_short_chains(contents, limit) {
          Index.delta.calls.size
              + (if next is some(left) { saved.chain_length(contents, left) } else { 0 })
            <= limit
        }
      }
    }

    invariant packed.size == snapshot.size_for(fact_count) and @fact_count() == fact_count
    invariant every contents: Contents {
      every fact in 0..fact_count {
        if @columns.agrees_with(contents) and saved.is_orderly(contents) {
          saved.verdict_at(contents, line.scene, line.position, fact) == higher(
            snapshot.verdict_of(packed, fact),
            if next is some(left) { saved.verdict(contents, left, fact) } else { :impossible },
          )
        }
      }
    }

    if @snapshot_start(record) is some(start) {
      @columns.with_bytes(:snapshots, start, packed.size, bytes => snapshot.add(edit packed, bytes))
      break
    }

    snapshot.add_delta(edit packed, @delta(record))
    next = @base_of(record)
  }

  proof columns.agreeing_on_counts(@columns)

  // Without this step, the proof only just passes.
  prove every contents: Contents {
    every fact in 0..fact_count {
      if @columns.agrees_with(contents) and saved.is_orderly(contents) {
        saved.verdict_at(contents, line.scene, line.position, fact)
          == snapshot.verdict_of(packed, fact)
      }
    }
  }

  snapshot.unpack(packed, fact_count)
}

pub fn Index.is_reachable(edit self, scene: Size) -> Bool {
  claim every contents: Contents {
    if succeeds and @columns.agrees_with(contents) {
      result == (contents.at(:heading_records, scene) > 0)
    }
  }

  @columns.number(:heading_records, scene) > 0
}

// Returns the start and the end of the records that belong to a scene's lines, which are in order.
pub inline fn Index.records_in(edit self, scene: Size) -> (Size, Size) {
  first = @columns.number(:first_records, scene)
  (first, Size.of(first + @columns.number(:record_counts, scene)) else fail Damaged {})
}

// Returns the position of a record's line in its scene.
pub inline fn Index.position_of(edit self, record: Size) -> Size {
  @columns.number(:record_positions, record)
}

// Returns the last line that all routes to a reachable line have to pass. The opening has none.
pub fn Index.dominator(edit self, line: Line) -> Spot? {
  claim every contents: Contents {
    every story: Story {
      if succeeds
          and @columns.agrees_with(contents)
          and saved.has_dominators(contents, story)
          and line.position == 0
          and 0 < line.scene < story.scenes.size
          and walks.is_reachable(story.choices, line.scene) {
        result is some(above) and truth.is_dominator(story, above.scene, above.position, line.scene)
      }
    }
  }

  if line.position > 0 {
    before = min(line.position, @columns.number(:body_sizes, line.scene))
    return Spot { scene: line.scene, position: Size.of(before - 1) else fail Damaged {} }
  }

  if line.scene == 0 { return none }
  Spot {
    scene: @columns.number(:dominator_scenes, line.scene),
    position: @columns.number(:dominator_positions, line.scene),
  }
}

// Returns the facts whose verdicts at a record's line differ from those just before its dominator.
pub fn Index.delta(edit self, record: Size) -> List<Run> {
  claim if succeeds {
    are_apart(result) and every run in result { run.end <= old @fact_count() }
  }

  claim @fact_count() == old @fact_count()
  claim every contents: Contents {
    if succeeds and @columns.agrees_with(contents) {
      (old @columns).agrees_with(contents) and every fact: Int {
        rise_in_runs(result, fact) == saved.rise(contents, record, fact)
      }
    }
  }

  fact_count = @fact_count()
  @columns.with_string(:deltas, record, bytes => read_delta(bytes, fact_count))
}

// Unlike a lookup, this reads all of the story's choices.
pub fn Index.routes(edit self, line: Line, fact: Size, detail: Detail = :full) -> Routes {
  verdict = @verdict(line, fact) else return Routes {}
  plot = Plot {
    choices: Groups {
      starts: @columns.all_numbers(:choice_starts),
      items: @columns.all_numbers(:choice_targets),
    },
    body_sizes: @columns.all_numbers(:body_sizes),
    reveals: @reveals_of(fact),
  }

  // The search takes a step for each passage, and all but a scene's first follow a reveal.
  passage_counts = @columns.all_numbers(:passage_counts)
  passages = passage_counts.sum(count => i128(count))
  if passages > passage_counts.size + @columns.count(:reveal_scenes) { fail Damaged {} }

  found = plot.routes(passage_counts, Spot { scene: line.scene, position: line.position }, verdict)
  match detail {
    :full => found
    :brief => Routes { missing: plot.brief(found.missing), revealing: plot.brief(found.revealing) }
  }
}

// Returns the lines that reveal a fact, in the order of the text.
fn Index.reveals_of(edit self, fact: Size) -> List<Spot> {
  var spots = List<Spot>()
  for n in @columns.number(:reveal_starts, fact)..@columns.number(:reveal_starts, fact + 1) {
    spots.push(Spot {
      scene: @columns.number(:reveal_scenes, n),
      position: @columns.number(:reveal_positions, n),
    })
  }

  spots.dedup()
  spots
}

// Returns none if the line is unreachable.
fn Index.record_at(edit self, line: Line) -> Size? {
  claim every contents: Contents {
    if succeeds and @columns.agrees_with(contents) and saved.is_orderly(contents) {
      if result is some(record) {
        contents.at(:heading_records, line.scene) > 0
          and record == saved.record_at(
            contents,
            line.scene,
            saved.end_record(contents, line.scene),
            line.position,
          )
      } else {
        contents.at(:heading_records, line.scene) == 0
      }
    }
  }

  at_heading = try Size.of(@columns.number(:heading_records, line.scene) - 1)
  (first, end) = @records_in(line.scene)

  // If one choice has a record then they all do, so this never finds another choice's.
  spec before = @columns
  var passed: Size = first, high: Size = end
  while passed < high {
    invariant first <= passed <= high <= end
    invariant every contents: Contents {
      if @columns.agrees_with(contents) and saved.is_orderly(contents) {
        before.agrees_with(contents)
          and (passed == first or contents.at(:record_positions, passed - 1) <= line.position)
          and every record in high..end { contents.at(:record_positions, record) > line.position }
      }
    }

    middle = passed + (high - passed) / 2
    if @position_of(middle) <= line.position { passed = middle + 1 } else { high = middle }
  }

  prove every contents: Contents {
    if @columns.agrees_with(contents) and saved.is_orderly(contents) {
      saved.record_at(contents, line.scene, end, line.position)
        == saved.record_at(contents, line.scene, passed, line.position)
    }
  } by {
    saved.finding_a_record(contents, line.scene, end, line.position, passed)
  }

  if passed > first { passed - 1 } else { at_heading }
}

fn Index.base_of(edit self, record: Size) -> Size? {
  // So a walk toward the opening ends, whatever the file says.
  claim if succeeds and result is some(base) { base < record }

  if record == 0 { return none }
  base = @columns.number(:record_bases, record)
  if base >= record { fail Damaged {} }
  base
}

// Returns where a record's snapshot is in the column of snapshots, if it has one.
fn Index.snapshot_start(edit self, record: Size) -> Size? {
  claim @fact_count() == old @fact_count()
  claim every contents: Contents {
    if succeeds and @columns.agrees_with(contents) {
      number = contents.at(:record_snapshots, record)
      (old @columns).agrees_with(contents)
        and number >= 0
        and if result is some(start) {
          number > 0 and start == (number - 1) * saved.snapshot_size(contents)
        } else {
          number == 0
        }
    }
  }

  proof columns.agreeing_on_counts(@columns)
  number = try Size.of(@columns.number(:record_snapshots, record) - 1)
  start = number.checked_mul(snapshot.size_for(@fact_count())) else fail Damaged {}
  Size.of(start) else fail Damaged {}
}

fn Index.find_name(edit self, strings: Strings, slots: Column, name: Str) -> Size? {
  slot_count = @columns.count(slots)
  var slot = names.first_slot(name, slot_count)
  for _ in 0..slot_count {
    named = try Size.of(@columns.number(slots, slot) - 1)
    if @columns.with_string(strings, named, bytes => bytes == name.bytes) { return named }
    slot = names.next_slot(slot, slot_count)
  }

  fail Damaged {}
}
