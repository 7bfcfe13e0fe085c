// Runs a story's checks. It makes the story's index in memory, and asks that what `ask` would.
import ./checks { Check }
import ./index { Index }
import ./indexer { Indexer }
import ./script { Line }
import ./verdicts { Verdict }

// A check that didn't pass. `verdict` is none if its line is unreachable.
pub data Failure { check: Check, line: Line, verdict: Verdict? }

// Fails with a `Mistake` if the text isn't a story.
pub fn read_story(take source: List<u8>) -> (Index, List<Check>) {
  var file = List<u8>()
  var indexer = Indexer.new(bytes => file.extend(bytes))
  indexer.add(source, bytes => file.extend(bytes))
  max_deltas = max_deltas_for(indexer.facts_so_far())
  (_, checks) = indexer.finish(max_deltas, bytes => file.extend(bytes))
  (Index.in_memory(file), checks)
}

// Many lookups want short chains, but each snapshot has every fact. This keeps the snapshots to
// about 512 bytes for each delta at most. No answer depends on it.
fn max_deltas_for(fact_count: Size) -> Size { max(8, fact_count / 2048) }

// Returns the checks that don't pass, in their order.
pub fn failures(edit index: Index, checks: [Check]) -> List<Failure> {
  lines = find_lines(edit index, checks)
  var found = List<Failure>()
  for done, check in checks {
    verdict = index.verdict(lines[done], check.fact)
    if verdict != check.wanted.verdict { found.push(Failure { check, line: lines[done], verdict }) }
  }

  found
}

// A line may be long and have many checks, so it's only found once.
fn find_lines(edit index: Index, checks: [Check]) -> List<Line> {
  var lines = List<Line>()
  for check in checks {
    line = match lines.last() {
      some(last) if last.scene == check.scene and last.position == check.position => last
      else => script.line_at(edit index.columns, check.scene, check.position)
    }

    lines.push(line)
  }

  lines
}
