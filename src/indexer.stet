// Makes a story's index as the story is read. The module `index` reads it.
part proofs/indexer

import ./analysis
import ./check_list { Check }
import ./columns { Column, Contents, Writer }
import ./dominators { nothing }
import ./flow { Flow }
import ./groups { Groups }
import ./records { Records, Snapshots, chain_length }
import ./saved
import ./snapshot
import ./story { Outline, Parser, Story }
import ./truth
import ./walks

// What to tell the person who asked for an index.
pub data Summary {
  lines: Int,
  unreachable_lines: Int,
  scenes: Int,
  facts: Int,
  delta_bytes: Int,
  snapshots: Int,
  snapshot_bytes: Int,
}

// Each call passes any bytes that are ready for the file to `out`.
pub type Indexer { parser: Parser, writer: Writer }
  claim has_no_records(@writer.added)

pub fn Indexer.new<E>(out: fn([u8]) fails E) -> Indexer {
  Indexer { parser: Parser.new(), writer: Writer.new(out) }
}

// Adding this many bytes next is quickest.
pub fn Indexer.room(self) -> Size { @writer.room() }

pub fn Indexer.facts_so_far(self) -> Size { @parser.facts_so_far() }

// Adds the next bytes of the story's file.
pub fn Indexer.add<E>(edit self, piece: [u8], out: fn([u8]) fails E) {
  @parser.add(piece)
  @writer.add_bytes(:text, piece, out)
}

// No lookup in the index will read more than `max_deltas` deltas. Also returns the story's checks,
// which an index doesn't list. Fails with a `Mistake` if the text isn't a story.
pub fn Indexer.finish<E>(
  take self,
  max_deltas: Size,
  out: fn([u8]) fails E,
) -> (Summary, List<Check>) {
  Indexer { parser, writer: started } = take self
  var writer = started
  (story, outline) = parser.finish()
  if not story.fits_together() { panic("the parser makes a whole story") }

  checks = copy outline.checks
  add_outline(edit writer, outline, out)
  add_graph(edit writer, story, out)
  summary = add_analysis(edit writer, story, max_deltas, out)
  writer.finish(out)
  (summary, checks)
}

fn add_analysis<E>(
  edit writer: Writer,
  story: Story,
  max_deltas: Size,
  out: fn([u8]) fails E,
) -> Summary {
  proved require story.is_whole() and has_no_records(writer.added)
  proved require saved.fact_count(writer.added) == story.fact_count

  // The columns give every line the rules' verdicts or its label, and every heading its dominator.
  claim if succeeds {
    saved.is_index_of(writer.added, story) and saved.has_dominators(writer.added, story)
  }

  claim if succeeds and story.fact_count > 0 { saved.has_short_chains(writer.added, max_deltas) }

  flow = Flow.of(story.choices)
  add_dominators(edit writer, story, flow, out)

  records = Records.of(story, flow)
  snapshots = records.snapshots(story.fact_count, max_deltas)
  add_records(edit writer, records, snapshots, out)
  proof saving_records(story, flow, records, snapshots, writer.added)
  proof saving_chains(records, snapshots, writer.added)

  var lines = 0, unreachable_lines = 0
  for scene, place in flow.scene_places {
    lines += story.scene_size(scene)
    if place == nothing { unreachable_lines += story.scene_size(scene) }
  }

  Summary {
    lines,
    unreachable_lines,
    scenes: story.scenes.size,
    facts: story.fact_count,
    delta_bytes: records.deltas.size,
    snapshots: snapshots.count,
    snapshot_bytes: snapshots.bytes.size,
  }
}

// This takes the outline, so that the analysis can have its memory.
fn add_outline<E>(edit writer: Writer, take outline: Outline, out: fn([u8]) fails E) {
  claim if succeeds and has_no_records(old writer.added) { has_no_records(writer.added) }
  claim if succeeds {
    saved.fact_count(writer.added) == old outline.fact_names.starts.size - 1
  }

  headings = outline.headings
  add_each(edit writer, :scene_offsets, headings, heading => heading.offset, out)
  add_each(edit writer, :scene_numbers, headings, heading => heading.number, out)
  add_each(edit writer, :bytes_to_choices, headings, heading => heading.bytes_to_choices, out)
  add_each(edit writer, :numbers_to_choices, headings, heading => heading.numbers_to_choices, out)

  add_each(edit writer, :waypoint_scenes, outline.waypoints, waypoint => waypoint.scene, out)
  add_each(edit writer, :waypoint_positions, outline.waypoints, waypoint => waypoint.position, out)
  add_each(edit writer, :waypoint_offsets, outline.waypoints, waypoint => waypoint.offset, out)
  add_each(edit writer, :waypoint_numbers, outline.waypoints, waypoint => waypoint.number, out)

  // A free slot has entry 0, so looking the entries up in this list needs no branch.
  outline.named_scenes.insert(0, 0)
  scenes = outline.scene_names
  add_each(edit writer, :scene_slots, scenes.slots, slot => outline.named_scenes[slot.entry], out)
  add_each(edit writer, :scene_name_starts, headings, heading => scenes.starts[heading.name], out)
  add_each(edit writer, :scene_name_sizes, headings, heading => scenes.at(heading.name).size, out)
  writer.add_bytes(:scene_names, scenes.bytes, out)

  facts = outline.fact_names
  add_each(edit writer, :fact_slots, facts.slots, slot => slot.entry, out)
  writer.add_numbers(:fact_name_starts, facts.count(), fact => facts.starts[fact], out)
  writer.add_numbers(:fact_name_sizes, facts.count(), fact => facts.at(fact).size, out)
  writer.add_bytes(:fact_names, facts.bytes, out)
}

fn add_graph<E>(edit writer: Writer, story: Story, out: fn([u8]) fails E) {
  claim if succeeds {
    keeps(writer.added, old writer.added, [:deltas, :snapshots, :fact_name_starts])
  }

  add_each(edit writer, :body_sizes, story.scenes, scene => scene.body_size, out)
  add_list(edit writer, :passage_counts, count_passages(story), out)
  add_list(edit writer, :choice_starts, story.choices.starts, out)
  add_list(edit writer, :choice_targets, story.choices.items, out)

  reveals = story.reveals
  by_fact =
    Groups.of_pairs(story.fact_count, List.filled_by(reveals.size, n => (reveals[n].fact, u32(n))))
  add_list(edit writer, :reveal_starts, by_fact.starts, out)
  add_each(edit writer, :reveal_scenes, by_fact.items, n => reveals[n].scene, out)
  add_each(edit writer, :reveal_positions, by_fact.items, n => reveals[n].position, out)
}

// A *passage* is a run of lines of which only the last can reveal anything.
fn count_passages(story: Story) -> List<u32> {
  var counts = List.filled(story.scenes.size, u32(1))
  for number, found in story.reveals {
    is_repeat = story.reveals.get(number - 1) is some(last)
      and last.scene == found.scene
      and last.position == found.position
    if not is_repeat and found.position + 1 < story.scenes[found.scene].body_size {
      counts[found.scene] += 1
    }
  }

  counts
}

// A heading's dominator is its one way in, or else the last line in the body of its scene's.
fn add_dominators<E>(edit writer: Writer, story: Story, flow: Flow, out: fn([u8]) fails E) {
  proved require story.is_whole() and flow.is_of(story.choices)
  claim if succeeds { saved.has_dominators(writer.added, story) }
  claim if succeeds {
    keeps(writer.added, old writer.added, [:deltas, :snapshots, :fact_name_starts])
  }

  var lines = List.filled(story.scenes.size, (u32(0), u32(0)))
  for done, place in flow.places[1..] {
    invariant every scene, at in flow.scene_places {
      if 0 < at <= done {
        truth.is_dominator(story, lines[scene].0, lines[scene].1, scene)
      }
    }

    above = flow.places[place.dominator].scene
    past_body = if place.only_way_in == nothing {
      0
    } else {
      place.only_way_in + 1 - story.choices.starts[above]
    }

    lines[place.scene] = (above, story.scenes[above].body_size - 1 + past_body)
    proof placing_a_dominator(story, flow, done + 1)
  }

  add_each(edit writer, :dominator_scenes, lines, line => line.0, out)
  add_each(edit writer, :dominator_positions, lines, line => line.1, out)
}

fn add_records<E>(edit writer: Writer, all: Records, snapshots: Snapshots, out: fn([u8]) fails E) {
  proved require has_no_records(writer.added)
  claim if succeeds { has_records(writer.added, all, snapshots) }
  claim if succeeds {
    keeps(writer.added, old writer.added, [
      :dominator_scenes,
      :dominator_positions,
      :fact_name_starts,
    ])
  }

  scenes = all.of_scene
  add_each(
    edit writer,
    :heading_records,
    scenes,
    own => if own.heading == nothing { 0 } else { own.heading + 1 },
    out,
  )
  add_each(edit writer, :first_records, scenes, own => own.first, out)
  add_each(edit writer, :record_counts, scenes, own => own.end - own.first, out)
  add_each(edit writer, :record_bases, all.records, record => record.base, out)
  add_each(edit writer, :record_positions, all.records, record => record.position, out)
  add_list(edit writer, :record_snapshots, snapshots.numbers, out)
  writer.add_numbers(:delta_starts, all.records.size, record => all.delta_start(record), out)
  writer.add_numbers(:delta_sizes, all.records.size, record => all.delta(record).size, out)
  writer.add_bytes(:deltas, all.deltas, out)
  writer.add_bytes(:snapshots, snapshots.bytes, out)
}

fn add_list<E>(edit writer: Writer, column: Column, numbers: [u32], out: fn([u8]) fails E) {
  claim if succeeds {
    writer.added.differs_only_in(column, old writer.added)
      and writer.added.all(column).size == numbers.size
  }

  claim if succeeds {
    every n, number in numbers { writer.added.at(column, n) == number }
  }

  add_each(edit writer, column, numbers, number => number, out)
}

inline fn add_each<T, E>(
  edit writer: Writer,
  column: Column,
  items: [T],
  number_of: fn(T) -> Int,
  out: fn([u8]) fails E,
) {
  writer.add_numbers(column, items.size, n => number_of(items[n]), out)
}
