// Answers from an index in the first format, which earlier versions of `knows` wrote.
//
// This folder is part of the program, and only reads that format. Tests make such indexes with the
// plain design in src/plain, and compare these answers with those from the current format.
import io
import ./index { Index }
import ../printing
import ../refusals
import ./report
import ../verdicts { Verdict }

pub fn ask(path: Path, reference: Str, name: Str, with_routes: Bool) -> Verdict? {
  var index = Index.open(path)
  line = index.find_line(reference) else fail refusals.unknown_line(reference)
  fact = index.find_fact(name) else fail refusals.unknown_fact(name)
  verdict = index.verdict(line, fact)
  var answer = report.answer(index.line(line), name, verdict)
  if with_routes {
    for with_fact in [false, true] {
      steps = index.route(line, fact, with_fact) else continue
      answer.add(report.route(edit index, steps, name, with_fact))
    }
  }

  printing.print(answer)
  verdict
}

pub fn list_facts(path: Path, reference: Str) {
  var index = Index.open(path)
  line = index.find_line(reference) else fail refusals.unknown_line(reference)
  printing.print(report.facts(edit index, line))
}

pub fn list_lines(path: Path) {
  var index = Index.open(path)
  io.with_stdout(add => for line in 0..index.line_count() { add(report.listed(edit index, line)) })
}
