// The command line of `knows`. README.md describes it.
import cli
import io
import system
import ./v1/columns { NotAnIndex }
import ./damage { Damaged }
import ./v1/index { Index }
import ./v1/indexer
import ./v1/pages
import ./v1/report
import ./v1/story
import ./mistakes

// Says which of a branching story's facts are certain, possible or impossible at each line. A LINE
// is a line number in the story's file, or SCENE:N for the Nth line below a scene's heading.
type Command =
  | index(story: cli.File, Indexing)  // index a story
  // say whether a fact is known before a line
  | ask(index: cli.File, line: Text, fact: Text, Asking)
  | facts(index: cli.File, line: Text)  // list every fact's verdict before a line
  | lines(index: cli.File)  // list every line, with what has changed since its dominator

data Indexing {
  out: cli.File,          // where to save the index
  max_deltas: Size = 64,  // add snapshots so that no lookup reads more lines' changes than this
}

data Asking {
  route: Bool,  // show a route that misses the fact, and one that reveals it, if they exist
}

Command is cli.Cli
Asking is cli.Cli { route as "-r --route" }
Indexing is cli.Cli { out as "-o --out INDEX" }

const not_certain: u8 = 1
const trouble: u8 = 2

// The command can't be carried out, for a reason that's worded for the user.
type Refused { message: Text }

fn main() -> u8 {
  command = cli.read<Command>("knows") catch e { return cli.report(e) }
  run(command) catch failure {
    return match failure {
      Refused(refused) => io.report(trouble, "knows: {system.unquoted_line(refused.message)}")
      io.Error(e) => io.report(trouble, "knows: {e}")
    }
  }
}

// Returns the exit code.
fn run(command: Command) -> u8 {
  match command {
    :index(story_file, options) => save_index(story_file, options)
    :ask(file, line, fact, options) =>
      with_index(file, (edit index) => ask(edit index, line, fact, options))
    :facts(file, line) => with_index(file, (edit index) => list_facts(edit index, line))
    :lines(file) => with_index(file, (edit index) => list_lines(edit index))
  }
}

fn save_index(story_file: cli.File, options: Indexing) -> u8 {
  out = options.out.path()
  if io.is_same_file(story_file.path(), out) {
    fail Refused { message: "the index would overwrite the story" }
  }

  source = io.read(story_file.path())
  parsed = story.parse(source) catch mistakes.Mistake(mistake) {
    fail Refused { message: "{story_file.text()}:{mistake.line_number}: {mistake.problem}" }
  }

  built = indexer.build(parsed, options.max_deltas)
  io.save_with(out, add => pages.write(built.contents, bytes => add(bytes)))
  io.write_stdout(report.summary(parsed, built))
  0
}

// Opens an index for `use`, and words any failure that's the file's fault.
fn with_index(file: cli.File, use: fn(edit Index) -> u8 fails Damaged | Refused | io.Error) -> u8 {
  {
    var index = Index.open(file.path())
    use(edit index)
  } catch failure {
    match failure {
      NotAnIndex(_) => fail Refused {
        message: "{file.text()} isn't an index: make one with `knows index`",
      }
      Damaged(_) => fail Refused { message: "{file.text()} is damaged: index the story again" }
      Refused(refused) => fail refused
      io.Error(e) => fail e
    }
  }
}

fn ask(edit index: Index, reference: Str, name: Str, options: Asking) -> u8 {
  line = line_named(edit index, reference)
  fact = index.find_fact(name) else fail Refused { message: "no line reveals a fact named {name}" }
  verdict = index.verdict(line, fact)
  var answer = report.answer(index.line(line), name, verdict)
  if options.route {
    for with_fact in [false, true] {
      steps = index.route(line, fact, with_fact) else continue
      answer.add(report.route(edit index, steps, name, with_fact))
    }
  }

  io.write_stdout(answer)
  if verdict is some(:certain) { 0 } else { not_certain }
}

fn list_facts(edit index: Index, reference: Str) -> u8 {
  line = line_named(edit index, reference)
  io.write_stdout(report.facts(edit index, line))
  0
}

fn list_lines(edit index: Index) -> u8 {
  io.with_stdout(add => for line in 0..index.line_count() { add(report.listed(edit index, line)) })
  0
}

fn line_named(edit index: Index, reference: Str) -> Size {
  index.find_line(reference)
    else fail Refused { message: "{reference} isn't a heading, a line of prose or a choice" }
}
