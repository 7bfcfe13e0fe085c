// Words the program's answers. Each is checked to be UTF-8, as its parts come from a file.
import printf
import ./damage { Damaged }
import ./index { Index, Routes, Spot, Step }
import ./indexer { Summary }
import ./script { Line }
import ./verdicts { Run, Verdict }

const number_width = 6
const label_width = 12
const text_column = number_width + 2 + label_width + 2

const unreachable = "unreachable: no route leads to this line\n"

pub fn summary(built: Summary) -> Text {
  lines = built.lines.with_noun("line", "lines")
  scenes = built.scenes.with_noun("scene", "scenes")
  facts = built.facts.with_noun("fact", "facts")
  changes = built.delta_bytes.with_noun("byte", "bytes")
  snapshots = built.snapshots.with_noun("snapshot", "snapshots")
  snapshot_bytes = built.snapshot_bytes.with_noun("byte", "bytes")
  """
    {lines} ({built.unreachable_lines.with_commas()} unreachable), {scenes}, {facts}
    {changes} of changes, and {snapshot_bytes} in {snapshots}

    """
}

// The first word is the verdict, for scripts. `verdict` is none if the line is unreachable.
pub fn answer(edit index: Index, line: Line, fact: Str, verdict: Verdict?) -> Text {
  var out = List<u8>()
  out.extend(match verdict {
    some(:certain) => "certain: every route reveals {fact} before this line\n"
    some(:possible) => "possible: only some routes reveal {fact} before this line\n"
    some(:impossible) => "impossible: no route reveals {fact} before this line\n"
    none => unreachable
  })

  add_quoted(edit out, edit index, line)
  out.push('\n')
  checked(out)
}

// Shows the route that misses a fact and the one that reveals it. A missing route has no text.
pub fn routes(edit index: Index, found: Routes, fact: Str) -> [Text; 2] {
  var missing = Listing.new(found.missing, "misses")
  var revealing = Listing.new(found.revealing, "reveals")

  // Both routes mostly run down the story's text and share their lines, so listing them side by
  // side reads that text once.
  var quoted = List<u8>()
  loop {
    first = missing.rest.first()?.spot
    second = revealing.rest.first()?.spot
    spot = if first is some(a) and second is some(b) {
      min(a, b)
    } else {
      first else second else break
    }

    quoted.clear()
    add_quoted(
      edit quoted,
      edit index,
      script.line_at(edit index.columns, spot.scene, spot.position),
    )
    missing.add_if_next(spot, quoted, fact)
    revealing.add_if_next(spot, quoted, fact)
  }

  [checked(missing.text), checked(revealing.text)]
}

// A route's text so far, and the steps that are left.
type Listing { text: List<u8>, rest: [Step] }

fn Listing.new(steps: [Step], verb: Str) -> Listing {
  from steps

  var text = List<u8>()
  if not steps.is_empty() { text.extend("\nA route that {verb} it:\n") }
  Listing { text, rest: steps }
}

inline fn Listing.add_if_next(edit self, spot: Spot, quoted: [u8], fact: Str) {
  step = @rest.first() else return
  if step.spot != spot { return }

  @text.extend(quoted)
  if step.reveals { @text.extend("  [+ {fact}]") }
  @text.push('\n')
  @rest = @rest[1..]
}

// Lists every fact's verdict at a line, from the certain ones down.
pub fn facts(edit index: Index, line: Line) -> List<Text> {
  verdicts = index.verdicts(line) else return [unreachable]

  var lists = [List<u8>(), List<u8>(), List<u8>()]
  for fact, verdict in verdicts {
    edit out = lists[Int(verdict)]
    out.extend(verdict_labels[Int(verdict)])
    index.columns.with_string(:fact_names, fact, name => out.extend(name))
    out.push('\n')
  }

  List.filled_by(lists.size, n => checked(lists[lists.size - 1 - n].take()))
}

const verdict_labels: List<Text> = Verdict.all.map(verdict => verdict.name.pad_end(12))

const print_size = 64 * 1024

// Shows every line, and below it how what's known there differs from its dominator.
pub fn lines<E>(edit index: Index, print: fn([u8]) fails E) {
  var out = List<u8>()
  for scene in 0..index.scene_count() {
    is_reachable = index.is_reachable(scene)
    size = script.scene_size(edit index.columns, scene)
    (first_record, end) = index.records_in(scene)
    var record = first_record, line = script.heading(edit index.columns, scene)
    loop {
      add_quoted(edit out, edit index, line)
      if not is_reachable { out.extend("  [unreachable]") }
      out.push('\n')
      if record < end and index.position_of(record) == line.position {
        add_changes(edit out, edit index, line, index.delta(record))
        record += 1
      }

      if out.size >= print_size {
        print(out.utf8() else fail Damaged {})
        out.clear()
      }

      if line.position + 1 >= size { break }
      line = script.next(edit index.columns, line)
    }
  }

  print(checked(out))
}

fn add_changes(edit out: List<u8>, edit index: Index, line: Line, runs: [Run]) {
  if runs.is_empty() { return }

  out.grow_by(text_column + 2, ' ')
  if index.dominator(line) is some(dominator) {
    out.extend("[since ")
    add_label(edit out, edit index, dominator)
  } else {
    out.extend("[on a return here")
  }

  var separator = ": "
  for verdict in [Verdict.certain, Verdict.possible] {
    if not runs.any(run => run.verdict() == verdict) { continue }

    out.extend(replace(edit separator, "; "))
    out.extend(verdict.name)
    for run in runs {
      if run.verdict() != verdict { continue }
      for fact in run.start..run.end {
        out.push(' ')
        index.columns.with_string(:fact_names, fact, name => out.extend(name))
      }
    }
  }

  out.extend("]\n")
}

// Shows a line with both of the names that a command takes for it.
fn add_quoted(edit out: List<u8>, edit index: Index, line: Line) {
  var limit = 10
  for _ in 1..number_width {
    if line.number < limit { out.push(' ') }
    limit *= 10
  }

  out.extend_number(line.number, 10)
  out.extend("  ")

  label_start = out.size
  add_label(edit out, edit index, Spot { scene: line.scene, position: line.position })
  width = out[label_start..].count(byte => byte & 0xc0 != 0x80)
  out.grow_by(max(label_width - width, 0) + 2, ' ')

  script.with_text(edit index.columns, line, text => if text.skip(0, printable) == text.size {
    out.extend(text)
  } else {
    out.extend(printf.replace_control_chars(text.utf8() else fail Damaged {}))
  })
}

const printable = ascii_set_where(byte => byte is ' '..='~')

inline fn add_label(edit out: List<u8>, edit index: Index, spot: Spot) {
  index.columns.with_string(:scene_names, spot.scene, name => out.extend(name))
  if spot.position > 0 {
    out.push(':')
    out.extend_number(spot.position, 10)
  }
}

fn checked(take bytes: List<u8>) -> Text { bytes.into_text() else fail Damaged {} }
