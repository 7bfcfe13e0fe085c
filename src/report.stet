// Words the program's answers. One whose parts come from an index file is tested to be UTF-8. What
// `failures` prints isn't, since it has the name of the story's file byte for byte.
must only panic explicitly

part proofs/report

import printf
import ./check_runner { Failure }
import ./damage { Damaged }
import ./fast_append
import ./index { Index }
import ./indexer { Summary }
import ./playing { Detail, Routes, Spot, Step }
import ./printing
import ./script { Line }
import ./verdicts { Run, Verdict }

const number_width = 6
const label_width = 12
const text_column = number_width + 2 + label_width + 2

const unreachable = "unreachable: no route leads to this line\n"

pub fn summary(built: Summary) -> Text {
  lines = built.lines.with_noun("line", "lines")
  scenes = built.scenes.with_noun("scene", "scenes")
  facts = built.facts.with_noun("fact", "facts")
  changes = built.delta_bytes.with_noun("byte", "bytes")
  snapshots = built.snapshots.with_noun("snapshot", "snapshots")
  snapshot_bytes = built.snapshot_bytes.with_noun("byte", "bytes")
  """
    {lines} ({built.unreachable_lines.with_commas()} unreachable), {scenes}, {facts}
    {changes} of changes, and {snapshot_bytes} in {snapshots}

    """
}

// The first word is the verdict, for scripts. `verdict` is none if the line is unreachable.
pub fn answer(edit index: Index, line: Line, fact: Str, verdict: Verdict?) -> Text {
  var out = List<u8>()
  out.extend(match verdict {
    some(:certain) => "certain: every route reveals {fact} before this line\n"
    some(:possible) => "possible: only some routes reveal {fact} before this line\n"
    some(:impossible) => "impossible: no route reveals {fact} before this line\n"
    none => unreachable
  })

  var quoter = Quoter {}
  quoter.add(edit out, edit index, line)
  out.push('\n')
  as_text(out)
}

// Shows the route that misses a fact and the one that reveals it. A missing route has no text.
pub fn routes(edit index: Index, found: Routes, fact: Str) -> [Text; 2] {
  var quoter = Quoter {}
  list_routes(edit index, edit quoter, found, fact, with_titles: true)
}

simd fn list_routes(
  edit index: Index,
  edit quoter: Quoter,
  found: Routes,
  fact: Str,
  with_titles: Bool,
) -> [Text; 2] {
  claim if succeeds {
    is_listing(result[0], title_of("misses", with_titles), found.missing, fact, quoter.made)
      and is_listing(
        result[1],
        title_of("reveals", with_titles),
        found.revealing,
        fact,
        quoter.made,
      )
  }

  var missing = Listing.new(found.missing, "misses", with_titles)
  var revealing = Listing.new(found.revealing, "reveals", with_titles)

  // Both routes mostly run down the story's text and share their lines, so listing them side by
  // side reads that text once.
  var quoted = List<u8>()
  loop {
    first = missing.rest.first()?.spot
    second = revealing.rest.first()?.spot
    spot = if first is some(a) and second is some(b) {
      min(a, b)
    } else {
      first else second else break
    }

    quoted.clear()
    line = script.line_at(edit index.columns, spot.scene, spot.position)
    spec (earlier, was_missing, was_revealing) = (quoter.made, missing, revealing)
    quoter.add(edit quoted, edit index, line)
    missing.add_if_next(spot, quoted, fact)
    revealing.add_if_next(spot, quoted, fact)
    proof listing_a_step(
      was_missing,
      missing,
      title_of("misses", with_titles),
      found.missing,
      fact,
      earlier,
      Quote { spot, text: quoted },
    )

    proof listing_a_step(
      was_revealing,
      revealing,
      title_of("reveals", with_titles),
      found.revealing,
      fact,
      earlier,
      Quote { spot, text: quoted },
    )
  }

  [as_text(missing.text), as_text(revealing.text)]
}

// How a `Quoter` showed a line.
spec data Quote { spot: Spot, text: List<u8> }

spec data Quotes { all: List<Quote> }

// Below its title, the text has each of a route's steps once, in order, as it was quoted, and
// nothing else.
spec fn is_listing(text: [u8], title: [u8], steps: [Step], fact: Str, made: Quotes) -> Bool {
  any quotes: Quotes {
    quotes.all.size == steps.size
      and are_quotes(quotes.all, steps, made)
      and text == listed(title, steps, quotes.all, fact)
  }
}

spec fn are_quotes(quotes: [Quote], steps: [Step], made: Quotes) -> Bool {
  every at, quote in quotes { made.all.has(quote) and steps.get(at)?.spot == quote.spot }
}

spec fn listed(title: [u8], steps: [Step], quotes: [Quote], fact: Str) -> [u8] {
  decreases quotes.size

  if steps.size == 0 { return [] }
  last = quotes.last() else return title
  listed(title, steps, quotes[..quotes.size - 1], fact)
    + last.text
    + ending(steps.get(quotes.size - 1)?.reveals == true, fact)
}

spec fn title_of(verb: Str, is_shown: Bool) -> [u8] {
  if is_shown { "\nA route that ".bytes + verb.bytes + " it:\n".bytes } else { [] }
}

spec fn ending(reveals: Bool, fact: Str) -> [u8] {
  if reveals { "  [+ ".bytes + fact.bytes + "]\n".bytes } else { "\n".bytes }
}

// A route's text so far, and the steps that are left.
type Listing { text: List<u8>, rest: [Step], quotes: ProofOnly<Quotes> }

fn Listing.new(steps: [Step], verb: Str, with_title: Bool) -> Listing {
  from steps

  var text = List<u8>()
  text.reserve(steps.size * 128)
  if with_title and not steps.is_empty() { text.extend("\nA route that {verb} it:\n") }
  Listing { text, rest: steps, quotes: proof_only(Quotes { all: [] }) }
}

inline fn Listing.add_if_next(edit self, spot: Spot, quoted: [u8], fact: Str) {
  claim (old self).becomes(self, Quote { spot, text: quoted }, fact)

  step = @rest.first() else return
  if step.spot != spot { return }

  @text.extend(quoted)
  if step.reveals { @text.extend("  [+ {fact}]") }
  @text.push('\n')
  @rest = @rest[1..]
  @quotes = proof_only(Quotes { all: @quotes.all + [Quote { spot, text: quoted }] })
}

// Says what's wrong with each check that didn't pass. `route_detail` is none if no route is to be
// shown.
pub fn failures<E>(
  edit index: Index,
  story_name: [u8],
  all: [Failure],
  route_detail: Detail?,
  print: fn([u8]) fails E,
) {
  var out = List<u8>()
  for failure in all {
    Failure { check, line, verdict } = failure
    fact = index.fact_name(check.fact)
    out.extend(story_name)
    out.extend(":{line.number}: ")
    index.columns.copy_name(:scene_names, line.scene, edit out)
    add_position(edit out, line.position)
    out.extend(" needs {fact} to be {check.wanted.name}, but ")
    if verdict is some(found) {
      out.extend("it's {found.name}\n")
      if route_detail is some(detail) {
        add_route_against(edit out, edit index, failure, fact, detail)
      }
    } else {
      out.extend("the line is unreachable\n")
    }

    if out.size >= printing.piece_size { print(out.take()) }
  }

  print(out)
}

// Adds one of the routes that `ask --route` shows, without its title.
fn add_route_against(
  edit out: List<u8>,
  edit index: Index,
  failure: Failure,
  fact: Str,
  detail: Detail,
) {
  both = index.routes(failure.line, failure.check.fact, detail)
  against = match failure.check.wanted {
    :certain => Routes { missing: both.missing }
    :impossible => Routes { revealing: both.revealing }
  }

  if against == Routes {} { panic("a check that fails has a route against it") }

  var quoter = Quoter {}
  for rows in list_routes(edit index, edit quoter, against, fact, with_titles: false) {
    out.extend(rows)
  }
}

pub fn tally(check_count: Size, all: [Failure]) -> Text {
  checks = check_count.with_noun("check", "checks")
  passed = (check_count - all.size).with_commas()
  failed = all.count(failure => failure.verdict is not none).with_commas()
  unreached = all.count(failure => failure.verdict is none).with_commas()
  "{checks}: {passed} passed, {failed} failed, {unreached} unreachable\n"
}

// Lists every fact's verdict at a line, from the certain ones down. If the index is damaged, that's
// found before anything is printed.
pub fn facts<E>(edit index: Index, line: Line, print: fn([u8]) fails E) {
  verdicts = index.verdicts(line) else return print(unreachable)
  index.columns.load_all(:fact_names)

  var out = List<u8>()
  out.reserve(printing.piece_size + 1024)
  for wanted in reverse Verdict.all {
    label = wanted.name.pad_end(16)
    for fact, verdict in verdicts {
      if verdict != wanted { continue }

      fast_append.add_first(edit out, label, 12, 16)
      index.columns.copy_name(:fact_names, fact, edit out)
      out.push('\n')
      if out.size >= printing.piece_size { flush(edit out, print) }
    }
  }

  flush(edit out, print)
}

fn flush<E>(edit out: List<u8>, print: fn([u8]) fails E) {
  print(out.utf8() else fail Damaged {})
  out.clear()
}

// Shows every line, and below it how what's known there differs from its dominator.
pub simd fn lines<E>(edit index: Index, print: fn([u8]) fails E) {
  var out = List<u8>(), quoter = Quoter {}
  for scene in 0..index.scene_count() {
    is_reachable = index.is_reachable(scene)
    size = script.scene_size(edit index.columns, scene)
    (first_record, end) = index.records_in(scene)
    var record = first_record, line = script.heading(edit index.columns, scene)
    loop {
      quoter.add(edit out, edit index, line)
      if not is_reachable { out.extend("  [unreachable]") }
      out.push('\n')
      if record < end and index.position_of(record) == line.position {
        add_changes(edit out, edit index, line, index.delta(record))
        record += 1
      }

      if out.size >= printing.piece_size { flush(edit out, print) }
      if line.position + 1 >= size { break }
      line = script.next(edit index.columns, line)
    }
  }

  flush(edit out, print)
}

fn add_changes(edit out: List<u8>, edit index: Index, line: Line, runs: [Run]) {
  if runs.is_empty() { return }

  out.extend([u8(' '); text_column + 2])
  if index.dominator(line) is some(dominator) {
    out.extend("[since ")
    index.columns.copy_name(:scene_names, dominator.scene, edit out)
    add_position(edit out, dominator.position)
  } else {
    out.extend("[on a return here")
  }

  var separator = ": "
  for verdict in [Verdict.certain, Verdict.possible] {
    if not runs.any(run => run.verdict() == verdict) { continue }

    out.extend(replace(edit separator, "; "))
    out.extend(verdict.name)
    for run in runs {
      if run.verdict() != verdict { continue }
      for fact in run.start..run.end {
        out.push(' ')
        index.columns.copy_name(:fact_names, fact, edit out)
      }
    }
  }

  out.extend("]\n")
}

// Shows lines with both of the names that a command takes for them. It remembers the last one's
// scene, whose name is followed by padding here, and how many characters that name has.
type Quoter {
  scene: Size? = none,
  name: List<u8> = [],
  name_size: Size = 0,
  name_width: Size = 0,
  made: ProofOnly<Quotes> = proof_only(Quotes { all: [] }),
}

inline fn Quoter.add(edit self, edit out: List<u8>, edit index: Index, line: Line) {
  claim if succeeds {
    (old out).is_prefix_of(out)
      and @made.all
        == old @made.all + [
          Quote {
            spot: Spot { scene: line.scene, position: line.position },
            text: out[old out.size..],
          },
        ]
  }

  spec start = out.size
  if @scene != line.scene { @enter(edit index, line.scene) }

  fast_append.add_number(edit out, line.number, number_width)
  out.extend("  ")
  fast_append.add_first(edit out, @name, @name_size, 32)
  name_end = out.size
  add_position(edit out, line.position)
  fast_append.add_spaces(edit out, max(label_width - @name_width - (out.size - name_end), 0) + 2)
  if line.is_plain {
    index.columns.copy_bytes(:text, line.offset, line.size, 96, edit out)
  } else {
    add_text(edit out, edit index, line)
  }

  spec spot = Spot { scene: line.scene, position: line.position }
  @made = proof_only(Quotes { all: @made.all + [Quote { spot, text: out[start..] }] })
}

inline fn Quoter.enter(edit self, edit index: Index, scene: Size) {
  @name.clear()
  index.columns.copy_name(:scene_names, scene, edit @name)
  (@scene, @name_size) = (scene, @name.size)
  @name_width = @name.first_items(4 * label_width).count(byte => byte & 0xc0 != 0x80)
  @name.extend([u8(0); 32])
}

inline fn add_position(edit out: List<u8>, position: Size) {
  if position > 0 {
    out.push(':')
    fast_append.add_number(edit out, position, 1)
  }
}

fn add_text(edit out: List<u8>, edit index: Index, line: Line) {
  script.with_text(edit index.columns, line, text => if script.is_printable(text) {
    out.extend(text)
  } else {
    out.extend(printf.replace_control_chars(text.utf8() else fail Damaged {}))
  })
}

fn as_text(take bytes: List<u8>) -> Text { bytes.into_text() else fail Damaged {} }
