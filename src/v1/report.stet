// Words the answers from an index in the first format.
import printf
import ./index { Changes, Index, Line, Step }
import ../verdicts { Verdict }

const number_width = 6
const label_width = 12
const text_column = number_width + 2 + label_width + 2

const unreachable = "unreachable: no route leads to this line"

// The first word is the verdict, for scripts. `verdict` is none if the line is unreachable.
pub fn answer(line: Line, fact: Str, verdict: Verdict?) -> Text {
  headline = match verdict {
    some(:certain) => "certain: every route reveals {fact} before this line"
    some(:possible) => "possible: only some routes reveal {fact} before this line"
    some(:impossible) => "impossible: no route reveals {fact} before this line"
    none => unreachable
  }

  "{headline}\n{quoted(line)}\n"
}

// Lists every fact's verdict at a line, from the certain ones down.
pub fn facts(edit index: Index, line: Size) -> Text {
  verdicts = index.verdicts(line) else return "{unreachable}\n"

  var text = ""
  for wanted in reverse Verdict.all {
    for fact, verdict in verdicts {
      if verdict == wanted {
        text.add("{verdict.name.pad_end(10)}  {index.fact_name(fact)}\n")
      }
    }
  }

  text
}

// Shows a line, and below it how what's known there differs from its dominator.
pub fn listed(edit index: Index, line: Size) -> Text {
  shown = quoted(index.line(line))
  changes = index.changes(line) else return "{shown}  [unreachable]\n"
  if changes.runs.is_empty() { return "{shown}\n" }

  "{shown}\n{" ".repeat(text_column + 2)}[{described(edit index, changes)}]\n"
}

fn described(edit index: Index, changes: Changes) -> Text {
  var parts = List<Text>()
  for verdict in [Verdict.certain, Verdict.possible] {
    var names = ""
    for run in changes.runs {
      if run.verdict() != verdict { continue }
      for fact in run.start..run.end { names.add(" {index.fact_name(fact)}") }
    }

    if not names.is_empty() { parts.push("{verdict.name}{names}") }
  }

  dominator = changes.dominator else return "on a return here: {parts.join("; ")}"
  "since {label(index.line(dominator))}: {parts.join("; ")}"
}

pub fn route(edit index: Index, steps: [Step], fact: Str, with_fact: Bool) -> Text {
  var text = "\nA route that {if with_fact { "reveals" } else { "misses" }} it:\n"
  for step in steps {
    text.add("{quoted(index.line(step.line))}{if step.reveals { "  [+ {fact}]" } else { "" }}\n")
  }

  text
}

// Shows a line with both of the names that a command takes for it.
fn quoted(line: Line) -> Text {
  number = "{line.number}".pad_start(number_width)
  "{number}  {label(line).pad_end(label_width)}  {printf.replace_control_chars(line.text)}"
}

fn label(line: Line) -> Text {
  if line.position == 0 { line.scene } else { "{line.scene}:{line.position}" }
}
