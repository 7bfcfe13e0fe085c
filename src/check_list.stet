// The checks that a story carries, and how the parser gathers them.
import ./mistakes { Mistake }
import ./names { Names }
import ./verdicts { Verdict }

pub table Wanted | verdict: Verdict {
  certain        | :certain
  impossible     | :impossible
}

// What a fact's verdict has to be, just before the line at `position` in a scene.
pub data Check { scene: Size, position: Size, fact: Size, wanted: Wanted }

// Numbers its names apart from the facts. A check may come above its fact's first reveal, and
// mustn't change the order in which facts are listed.
pub type Gatherer {
  first_mentions: Map<List<u8>, Int> = Map(),  // each name's line number
  checks: Set<Check> = Set(),                  // with a name's position for each `fact`
}

pub fn Gatherer.new() -> Gatherer { Gatherer {} }

// `number` is that of the check's own line in the file. A repeat is left out.
pub fn Gatherer.add(
  edit self,
  scene: Size,
  position: Size,
  wanted: Wanted,
  name: [u8],
  number: Int,
) {
  fact = @first_mentions.position_or_insert(name, number)
  @checks.add(Check { scene, position, fact, wanted })
}

// Returns the checks in the order of the text. Fails with the first that's on an unknown fact.
pub fn Gatherer.finish(self, fact_names: Names) -> List<Check> {
  var facts = List<Size>()
  for name, line_number in @first_mentions {
    fact = fact_names.find(name)
      else fail Mistake { line_number, problem: :unknown_fact(name.utf8_lossy()) }
    facts.push(fact)
  }

  @checks.map(check => Check { ..check, fact: facts[check.fact] })
}
