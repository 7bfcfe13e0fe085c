// The command line of `knows`. README.md describes it.
//
// Nothing here uses threads or tasks, since linking them in makes every `ask` start more slowly.
import cli
import io
import system
import ./check_runner
import ./damage { Damaged }
import ./formats { NotAnIndex }
import ./index { Index }
import ./indexer
import ./mistakes { Mistake }
import ./playing { Detail }
import ./printing
import ./refusals { Refused }
import ./report
import ./safe_save
import ./steady
import ./v1/commands as v1
import ./verdicts { Verdict }

// Says which of a branching story's facts are certain, possible or impossible at each line. A LINE
// is a line number in the story's file, or SCENE:N for the Nth line below a scene's heading.
type Command =
  | index(story: cli.File, Indexing)  // index a story
  // report each of a story's ? and ! checks that doesn't pass
  | check(story: cli.File, Checking)
  // say whether a fact is known before a line
  | ask(index: cli.File, line: Text, fact: Text, Asking)
  | facts(index: cli.File, line: Text)  // list every fact's verdict before a line
  | lines(index: cli.File)  // list every line, with what has changed since its dominator

data Indexing {
  out: cli.File,          // where to save the index
  max_deltas: Size = 64,  // add snapshots so that no lookup reads more lines' changes than this
}

data Checking {
  route: Bool,  // show a route against each check that fails
  brief: Bool,  // show those routes without their small talk
}

data Asking {
  route: Bool,  // show a route that misses the fact, and one that reveals it, if they exist
  brief: Bool,  // show those routes without their small talk
}

Command is cli.Cli
Checking is cli.Cli { route as "-r --route", brief as "-b --brief" }
Asking is cli.Cli { route as "-r --route", brief as "-b --brief" }
Indexing is cli.Cli { out as "-o --out INDEX" }

// What `--route` and `--brief` ask for. It's none if no route is to be shown.
table detail_for(route: Bool, brief: Bool) -> Detail? {
  _     | true  => :brief
  true  | false => :full
  false | false => none
}

const not_certain: u8 = 1
const not_passed: u8 = 1
const trouble: u8 = 2
const output_closed: u8 = 141  // what a shell reports when a closed pipe ends a program

fn main() -> u8 {
  command = cli.read<Command>("knows") catch e { return cli.report(e) }
  run(command) catch failure {
    return match failure {
      Refused(refused) => io.report(trouble, "knows: {system.unquoted_line(refused.message)}")
      io.Error(e) if e.reason is :closed => output_closed
      io.Error(e) => io.report(trouble, "knows: {e}")
    }
  }
}

// Returns the exit code.
fn run(command: Command) -> u8 {
  // However the story is read, the code that's proved to keep chains short gets the user's limit.
  // `check` takes none, and keeps within the default.
  claim before indexer.add_analysis(max_deltas: limit) {
    (command is :check(_, _) and limit <= 64)
      or (command is :index(_, options) and limit == options.max_deltas)
  }

  match command {
    :index(story_file, options) => {
      summary = safe_save.save_index(story_file, options.out, options.max_deltas)
      io.write_stdout(report.summary(summary))
    }
    :check(story_file, options) => if not check(story_file, options) { return not_passed }
    :ask(file, line, fact, options) => {
      verdict = blaming(file, () => ask(file.path(), line, fact, options))
      if verdict is not some(:certain) { return not_certain }
    }
    :facts(file, line) => blaming(file, () => list_facts(file.path(), line))
    :lines(file) => blaming(file, () => list_lines(file.path()))
  }

  0
}

// Says whether all of a story's checks passed.
fn check(story_file: cli.File, options: Checking) -> Bool {
  claim never uses files except [files.read]

  source = steady.read_all(story_file.path())
  {
    var (index, checks) = check_runner.read_story(source) catch Mistake(mistake) {
      fail refusals.mistake_in(story_file.text(), mistake)
    }

    failures = check_runner.failures(edit index, checks)
    name = story_file.setting().exact_bytes()
    detail = detail_for(options.route, options.brief)
    report.failures(edit index, name, failures, detail, text => printing.print(text))
    io.write_stdout(report.tally(checks.size, failures))
    failures.is_empty()
  } catch Damaged(_) {
    panic("an index that has just been made can be read")
  }
}

// Words any failure of `use` that's the fault of an index file.
fn blaming<T>(file: cli.File, use: fn() -> T fails NotAnIndex | Damaged | Refused | io.Error) -> T {
  use() catch failure {
    match failure {
      NotAnIndex(_) => fail Refused {
        message: "{file.text()} isn't an index: make one with `knows index`",
      }
      Damaged(_) => fail Refused { message: "{file.text()} is damaged: index the story again" }
      Refused(refused) => fail refused
      io.Error(e) => fail e
    }
  }
}

// Returns none if the file is in the first format, which src/v1 reads.
fn open_index(path: Path) -> Index? {
  file = io.open(path)
  if formats.of_file(file) is :first { none } else { Index.open(file) }
}

fn ask(path: Path, reference: Str, name: Str, options: Asking) -> Verdict? {
  // No bytes in an index can crash this or the other two commands, even behind good checksums.
  claim never panics

  wanted = detail_for(options.route, options.brief)
  var index = open_index(path) else return v1.ask(path, reference, name, wanted is not none)
  line = index.find_line(reference) else fail refusals.unknown_line(reference)
  fact = index.find_fact(name) else fail refusals.unknown_fact(name)
  verdict = index.verdict(line, fact)
  answer = report.answer(edit index, line, name, verdict)
  var routes: [Text; 2] = ["", ""]
  if wanted is some(detail) {
    found = index.routes(line, fact, detail)
    routes = report.routes(edit index, found, name)
  }

  io.write_stdout(answer)
  for route in routes { printing.print(route) }
  verdict
}

fn list_facts(path: Path, reference: Str) {
  claim never panics

  var index = open_index(path) else return v1.list_facts(path, reference)
  line = index.find_line(reference) else fail refusals.unknown_line(reference)
  report.facts(edit index, line, bytes => io.write_stdout(bytes))
}

fn list_lines(path: Path) {
  claim never panics

  var index = open_index(path) else return v1.list_lines(path)
  io.with_stdout(add => report.lines(edit index, add))
}
