// Answers from an index in the first format, which earlier versions of `knows` wrote.
//
// This folder has the whole first design. Its indexer is no longer part of the program, and is kept
// as the plain version that tests compare the fast one with.
import io
import ../printing
import ../refusals
import ../verdicts { Verdict }
import ./index { Index }
import ./report

pub fn ask(path: Path, reference: Str, name: Str, with_routes: Bool) -> Verdict? {
  var index = Index.open(path)
  line = index.find_line(reference) else fail refusals.unknown_line(reference)
  fact = index.find_fact(name) else fail refusals.unknown_fact(name)
  verdict = index.verdict(line, fact)
  var answer = report.answer(index.line(line), name, verdict)
  if with_routes {
    for with_fact in [false, true] {
      steps = index.route(line, fact, with_fact) else continue
      answer.add(report.route(edit index, steps, name, with_fact))
    }
  }

  printing.print(answer)
  verdict
}

pub fn list_facts(path: Path, reference: Str) {
  var index = Index.open(path)
  line = index.find_line(reference) else fail refusals.unknown_line(reference)
  printing.print(report.facts(edit index, line))
}

pub fn list_lines(path: Path) {
  var index = Index.open(path)
  io.with_stdout(add => for line in 0..index.line_count() { add(report.listed(edit index, line)) })
}
