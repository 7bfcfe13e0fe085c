// Answers questions from an index file, reading only the few pages that each one needs. Any call
// may fail with `Damaged`.
must only panic explicitly

import io
import ./columns { Column, Reader, Strings }
import ../damage { Damaged }
import ./groups { Groups }
import ./routes { Goal }
import ../snapshot
import ../verdicts { Run, Verdict, read_delta }

pub type Index { columns: Reader }

// A line as its writer knows it. `position` counts from the scene's heading, which has 0.
pub data Line { number: Size, scene: Text, position: Size, text: Text }

// What the index stores for a line: its dominator, and the facts whose verdicts differ from those
// just before that line. Only the opening has no dominator.
pub data Changes { dominator: Size?, runs: List<Run> }

// A line along a route, and whether it reveals the fact that was asked about.
pub data Step { line: Size, reveals: Bool = false }

pub fn Index.open(path: Path) -> Index { Index { columns: Reader.open(io.open(path)) } }

pub fn Index.line_count(self) -> Size { @columns.count(:line_numbers) }

pub fn Index.fact_count(self) -> Size { @columns.count(:facts_by_name) }

pub fn Index.line(edit self, line: Size) -> Line {
  scene = @part_with(:scene_starts, line)
  Line {
    number: @columns.number(:line_numbers, line),
    scene: @text(:scene_names, scene),
    position: Size.of(line - @columns.number(:scene_starts, scene)) else fail Damaged {},
    text: @text(:line_texts, line),
  }
}

pub fn Index.fact_name(edit self, fact: Size) -> Text { @text(:fact_names, fact) }

pub fn Index.find_fact(edit self, name: Str) -> Size? {
  @find_name(:fact_names, :facts_by_name, name)
}

// Finds a line by its number in the story's file, or as "mill:2", or as "mill" for the heading.
pub fn Index.find_line(edit self, reference: Str) -> Size? {
  if reference.parse_digits(10) is some(wanted) {
    line = @columns.partition_point(:line_numbers, (edit _, number) => number < wanted)
    is_found = line < @line_count() and @columns.number(:line_numbers, line) == wanted
    return if is_found { line } else { none }
  }

  (name, digits) = reference.cut(':')
  position = try Size.of(try (digits else "0").parse_digits(10))
  scene = try @find_name(:scene_names, :scenes_by_name, name)
  line = try Size.of(@columns.number(:scene_starts, scene) + position)
  if line < @line_count() and @part_with(:scene_starts, line) == scene { line } else { none }
}

// What the player knows of a fact just before a line, or none if the line is unreachable.
pub fn Index.verdict(edit self, line: Size, fact: Size) -> Verdict? {
  var record = try @record_of(@passage_with(line))

  // The nearest change is the one that stands.
  loop {
    if @snapshot_start(record) is some(start) {
      at = Size.of(start + fact / snapshot.facts_per_byte) else fail Damaged {}
      byte = u8.of(@columns.number(:snapshots, at)) else fail Damaged {}
      return snapshot.verdict_in(byte, fact)
    }

    if @delta(record).first_where(run => run.start <= fact < run.end) is some(run) {
      return run.verdict()
    }

    record = @base_of(record) else return :impossible
  }
}

// Like `verdict`, for all of the facts at once.
pub fn Index.verdicts(edit self, line: Size) -> List<Verdict>? {
  var next = @record_of(@passage_with(line))
  if next is none { return none }

  fact_count = @fact_count()
  var packed = List.filled(snapshot.size_for(fact_count), u8(0)), runs = List<Run>()
  while next is some(record) {
    saved = @columns.string(:snapshots, record)
    if not saved.is_empty() {
      if saved.size != packed.size { fail Damaged {} }
      packed = saved
      break
    }

    runs.append(read_delta(@columns.string(:deltas, record), fact_count))
    next = @base_of(record)
  }

  snapshot.add_delta(edit packed, runs)
  snapshot.unpack(packed, fact_count)
}

// Returns none if the line is unreachable.
pub fn Index.changes(edit self, line: Size) -> Changes? {
  passage = @passage_with(line)
  record = try @record_of(passage)
  if line == 0 { return Changes { dominator: none, runs: @delta(record) } }
  if line > @columns.number(:passage_starts, passage) {
    return Changes { dominator: line - 1, runs: [] }
  }

  dominator = @columns.number(:passage_dominators, passage)
  shares_record = @record_of(@passage_with(dominator)) == record
  Changes { dominator, runs: if shares_record { [] } else { @delta(record) } }
}

// Returns a shortest route to a line that reveals a fact on the way, or one that doesn't. It lists
// the opening, each choice, each line that reveals the fact, and the line itself. Unlike a lookup,
// this reads all of the story's choices.
pub fn Index.route(edit self, line: Size, fact: Size, with_fact: Bool) -> List<Step>? {
  exits = @exits()
  reveals = @revealers(fact, exits.key_count())
  passages = try routes.find(exits, Goal { reveals, passage: @passage_with(line), with_fact })

  var steps = List<Step>()
  for i in 1..passages.size {
    passage = Size.of(passages[i - 1]) else panic("a route has the graph's passages")
    step = Step { line: @last_line_of(passage), reveals: reveals.get(passage) == true }

    // Only a choice leads to a heading.
    next = Size.of(passages[i]) else panic("a route has the graph's passages")
    is_choice = @is_heading(@columns.number(:passage_starts, next))
    if is_choice or step.reveals { steps.push(step) }
  }

  steps.push(Step { line })
  if steps[0].line != 0 { steps.insert(0, Step { line: 0 }) }
  steps
}

fn Index.exits(edit self) -> Groups {
  starts = @columns.all_numbers(:exit_starts)
  if starts.size < 2 { fail Damaged {} }
  Groups.of_saved_graph(starts, @columns.all_numbers(:exits)) else fail Damaged {}
}

// Says of each passage whether it reveals a fact.
fn Index.revealers(edit self, fact: Size, passage_count: Size) -> List<Bool> {
  start = @columns.number(:revealer_starts, fact)
  end = @columns.number(:revealer_starts, Size.of(fact + 1) else fail Damaged {})

  var reveals = List.filled(passage_count, false)
  for passage in @columns.numbers(:revealers, start, end) {
    if not 0 <= passage < reveals.size { fail Damaged {} }
    reveals[passage] = true
  }

  reveals
}

fn Index.is_heading(edit self, line: Size) -> Bool {
  @columns.number(:scene_starts, @part_with(:scene_starts, line)) == line
}

fn Index.last_line_of(edit self, passage: Size) -> Size {
  next = passage + 1
  end = if next < @columns.count(:passage_starts) {
    @columns.number(:passage_starts, next)
  } else {
    @line_count()
  }

  Size.of(end - 1) else fail Damaged {}
}

fn Index.passage_with(edit self, line: Size) -> Size { @part_with(:passage_starts, line) }

// Returns none if the passage is unreachable.
fn Index.record_of(edit self, passage: Size) -> Size? {
  Size.of(@columns.number(:passage_records, passage) - 1)
}

fn Index.base_of(edit self, record: Size) -> Size? {
  // So a walk toward the opening ends, whatever the file says.
  claim if succeeds and result is some(base) { base < record }

  if record == 0 { return none }
  base = @columns.number(:record_bases, record)
  if base >= record { fail Damaged {} }
  base
}

// Returns where a record's snapshot is in the column of snapshots, if it has one.
fn Index.snapshot_start(edit self, record: Size) -> Size? {
  (start, end) = @columns.bounds(:snapshots, record)
  if start == end { return none }
  if end - start != snapshot.size_for(@fact_count()) { fail Damaged {} }
  start
}

fn Index.delta(edit self, record: Size) -> List<Run> {
  read_delta(@columns.string(:deltas, record), @fact_count())
}

// Finds the scene or the passage that has a line, given the column of their first lines.
fn Index.part_with(edit self, starts: Column, line: Size) -> Size {
  started = @columns.partition_point(starts, (edit _, start) => start <= line)
  Size.of(started - 1) else fail Damaged {}
}

fn Index.find_name(edit self, names: Strings, by_name: Column, name: Str) -> Size? {
  position = @columns.partition_point(
    by_name,
    (edit reader, named) => reader.string(names, named).less(name),
  )
  if position == @columns.count(by_name) { return none }

  named = @columns.number(by_name, position)
  if @columns.string(names, named) == name.bytes { named } else { none }
}

fn Index.text(edit self, strings: Strings, position: Size) -> Text {
  @columns.string(strings, position).into_text() else fail Damaged {}
}
