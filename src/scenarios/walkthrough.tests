// Commands run in turn on a small story, as a writer would use them.
import server/scenarios { CommandResult, read_file, run_command, write_file }
import ../main { refusal, with_tool }

with scenarios

const gate_story = """
  == road
  -> gate: Walk
  -> gate: Run
    + winded
  == gate
  The gate creaks.
    + creak
  -> road: Turn back
  -> inn
  == inn
  Warm at last.
  == cellar
    + secret
  -> inn

  """

test "a story with a loop, small talk and an unreachable scene is indexed and asked about" {
  with_tool(() => {
    write_file("gate.story", gate_story)
    expect run_command("index gate.story -o gate.index") == CommandResult {
      stdout: """
        11 lines (2 unreachable), 4 scenes, 3 facts
        4 bytes of changes, and 0 bytes in 0 snapshots

        """,
    }

    expect run_command("lines gate.index") == CommandResult {
      stdout: """
             1  road          == road
                                [on a return here: possible winded creak]
             2  road:1        -> gate: Walk
             3  road:2        -> gate: Run
             5  gate          == gate
             6  gate:1        The gate creaks.
             8  gate:2        -> road: Turn back
                                [since gate:1: certain creak]
             9  gate:3        -> inn
                                [since gate:1: certain creak]
            10  inn           == inn
            11  inn:1         Warm at last.
            12  cellar        == cellar  [unreachable]
            14  cellar:1      -> inn  [unreachable]

        """,
    }

    expect run_command("facts gate.index 11")
      == CommandResult { stdout: "certain     creak\npossible    winded\nimpossible  secret\n" }

    expect run_command("ask gate.index inn:1 winded --brief") == CommandResult {
      exit_code: 1,
      stdout: """
        possible: only some routes reveal winded before this line
            11  inn:1         Warm at last.

        A route that misses it:
             1  road          == road
             2  road:1        -> gate: Walk
             9  gate:3        -> inn
            11  inn:1         Warm at last.

        A route that reveals it:
             1  road          == road
             3  road:2        -> gate: Run  [+ winded]
             9  gate:3        -> inn
            11  inn:1         Warm at last.

        """,
    }

    expect run_command("ask gate.index cellar:1 secret --route") == CommandResult {
      exit_code: 1,
      stdout: "unreachable: no route leads to this line\n    14  cellar:1      -> inn\n",
    }

    expect run_command("ask gate.index 7 creak")
      == refusal("7 isn't a heading, a line of prose or a choice")

    write_file("notes.txt", "my new chapter\n")
    expect run_command("index gate.story -o notes.txt")
      == refusal("notes.txt isn't an index: remove it first, or choose another name")
    expect read_file("notes.txt") == "my new chapter\n"
  })
}

const readme: Str = embed "../../README.md"
const inn_story: Str = embed "../../examples/inn.story"

// Returns text as README.md shows it in a block.
fn indented(text: Str) -> Text {
  text.lines().map(line => if line.is_empty() { "\n" } else { "    {line}\n" }).join("")
}

test "the examples in README.md run as shown" {
  expect readme.contains("\n\n{indented(inn_story)}\n")

  with_tool(() => {
    write_file("examples/inn.story", inn_story)
    write_file("tmp/knows", "")
    examples = readme.split_text("    $ tmp/knows ")[1..]
    expect examples.size == 4
    for example in examples {
      (arguments, below) = example.cut('\n')
      result = run_command(arguments)
      rest = below?.strip_prefix(indented(result.stdout))
      expect result.stderr == ""
        and rest is some(after)
        and not after.trim_prefix("\n").starts_with("    ")
    }
  })
}
