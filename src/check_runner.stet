// Runs a story's checks. It makes the story's index in memory, and asks that what `ask` would.
import ./check_list { Check }
import ./columns { Contents }
import ./index { Index }
import ./indexer { Indexer }
import ./saved
import ./script { Line }
import ./story { Story }
import ./truth
import ./verdicts { Verdict }

// A check that didn't pass. `verdict` is none if its line is unreachable.
pub data Failure { check: Check, line: Line, verdict: Verdict? }

// Fails with a `Mistake` if the text isn't a story.
pub fn read_story(take source: List<u8>) -> (Index, List<Check>) {
  var file = List<u8>()
  var indexer = Indexer.new(bytes => file.extend(bytes))
  indexer.add(source, bytes => file.extend(bytes))
  max_deltas = max_deltas_for(indexer.facts_so_far())
  (_, checks) = indexer.finish(max_deltas, bytes => file.extend(bytes))
  (Index.in_memory(file), checks)
}

// Many lookups want short chains, but each snapshot has every fact, so they're further apart in a
// story with more of those, up to the usual limit. No answer depends on this.
fn max_deltas_for(fact_count: Size) -> Size { (fact_count / 2048).clamp(8, 64) }

// Supposes that these are the columns of a story's index, and checks on its lines and facts.
spec fn are_of(contents: Contents, checks: [Check], story: Story) -> Bool {
  story.choices.forms_graph()
    and story.scenes.size == story.choices.starts.size - 1
    and saved.is_index_of(contents, story)
    and every check in checks {
      check.scene < story.scenes.size
        and check.position < truth.scene_size(story, check.scene)
        and check.fact < story.fact_count
    }
}

// The failures are just the checks that aren't met, in order, each with its own line and verdict.
spec fn are_failures(found: [Failure], checks: [Check], story: Story) -> Bool {
  found.map(failure => failure.check) == checks.filter(check => not truth.is_met(story, check))
    and every failure in found {
      Failure { check, line, verdict } = failure
      line.scene == check.scene
        and line.position == check.position
        and verdict == truth.answer(story, check.scene, check.position, check.fact)
    }
}

// Returns the checks that don't pass.
pub fn failures(edit index: Index, checks: [Check]) -> List<Failure> {
  claim every contents: Contents {
    every story: Story {
      if succeeds and index.columns.agrees_with(contents) and are_of(contents, checks, story) {
        are_failures(result, checks, story)
      }
    }
  }

  lines = find_lines(edit index, checks)
  var found = List<Failure>()
  for done, check in checks {
    invariant every contents: Contents {
      every story: Story {
        if index.columns.agrees_with(contents) and are_of(contents, checks, story) {
          are_failures(found, checks[..done], story)
        }
      }
    }

    verdict = index.verdict(lines[done], check.fact)
    proof judging(check)
    if verdict != check.wanted.verdict { found.push(Failure { check, line: lines[done], verdict }) }
  }

  found
}

proof fn judging(check: Check) {
  claim every story: Story {
    if story.choices.forms_graph() and check.scene < story.choices.starts.size - 1 {
      truth.is_met(story, check)
        == (truth.answer(story, check.scene, check.position, check.fact) == check.wanted.verdict)
    }
  }
}

// A line may be long and have many checks, so it's only found once.
fn find_lines(edit index: Index, checks: [Check]) -> List<Line> {
  claim if succeeds {
    result.size == checks.size and every n, check in checks {
      result[n].scene == check.scene and result[n].position == check.position
    }
  }

  var lines = List<Line>()
  for check in checks {
    line = match lines.last() {
      some(last) if last.scene == check.scene and last.position == check.position => last
      else => script.line_at(edit index.columns, check.scene, check.position)
    }

    lines.push(line)
  }

  lines
}
