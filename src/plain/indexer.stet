// Makes a story's index in the first format, which src/v1 reads.
//
// This folder is the *plain design*, and only tests use it. It's slow and simple, so they compare
// the program with it, and it has to stay apart from the code that it checks. It began as the first
// indexer, but its parser is kept up to date with today's rules.
import ./analysis
import ./flow { Flow }
import ./records { Records }
import ./story { Story }
import ../v1/columns { Column, Strings }
import ./writer { Writer }

// `contents` is for `writer.write_pages`, and the rest says how much was stored.
pub data Built { contents: List<u8>, delta_bytes: Int, snapshot_count: Int, snapshot_bytes: Int }

// No lookup in the index will read more than `max_deltas` deltas.
pub fn build(story: Story, max_deltas: Size) -> Built {
  flow = Flow.of(story.exits)
  records = Records.of(flow, analysis.find_deltas(flow, story.revealers))
  snapshots = records.snapshots(story.fact_names.size, max_deltas)

  var writer = Writer.new()
  add_text(edit writer, story)
  add_graph(edit writer, story)
  add_dominators(edit writer, story, flow)
  add_records(edit writer, flow, records)
  writer.add_strings(:snapshots, snapshots.map(snapshot => snapshot[..]))
  Built {
    contents: writer.finish(),
    delta_bytes: records.deltas.sum(delta => delta.size),
    snapshot_count: snapshots.count(snapshot => not snapshot.is_empty()),
    snapshot_bytes: snapshots.sum(snapshot => snapshot.size),
  }
}

fn add_text(edit writer: Writer, story: Story) {
  writer.add_numbers(:line_numbers, story.lines.map(line => line.number))
  writer.add_strings(:line_texts, story.lines.map(line => line.text.bytes))
  writer.add_numbers(:scene_starts, story.scene_starts)
  writer.add_numbers(:passage_starts, story.passage_starts)
  add_names(edit writer, :scene_names, :scenes_by_name, story.scene_names)
  add_names(edit writer, :fact_names, :facts_by_name, story.fact_names)
}

fn add_names(edit writer: Writer, strings: Strings, by_name: Column, names: [Str]) {
  writer.add_strings(strings, names.map(name => name.bytes))
  writer.add_numbers(by_name, List.filled_by(names.size, n => n).sorted_by(n => names[n]))
}

// Only example routes need these columns.
fn add_graph(edit writer: Writer, story: Story) {
  writer.add_numbers(:exit_starts, story.exits.starts)
  writer.add_numbers(:exits, story.exits.items)
  writer.add_numbers(:revealer_starts, story.revealers.starts)
  writer.add_numbers(:revealers, story.revealers.items)
}

fn add_dominators(edit writer: Writer, story: Story, flow: Flow) {
  var lines = List.filled(flow.places.size, 0)
  for place in 1..flow.passages.size {
    lines[flow.passages[place]] = story.passage_end(flow.passages[flow.dominators[place]]) - 1
  }

  writer.add_numbers(:passage_dominators, lines)
}

fn add_records(edit writer: Writer, flow: Flow, records: Records) {
  writer.add_numbers(:passage_records, flow.places.map(place => if place is some(found) {
    records.of_place[found] + 1
  } else {
    0
  }))

  writer.add_numbers(:record_bases, records.bases)
  writer.add_strings(:deltas, records.deltas.map(delta => delta[..]))
}
