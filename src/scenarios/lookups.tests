// What `ask`, `facts` and `lines` print, and what they refuse.
import server/scenarios { CommandResult, read_file_bytes, run_command, write_file }
import ../main { miller, refusal, with_tool }

with scenarios

test "`ask` gives each verdict, with its exit code" {
  with_tool(() => {
    expect run_command("ask index square:2 miller_dead") == CommandResult {
      stdout: """
        certain: every route reveals miller_dead before this line
            29  square:2      "Nobody leaves until I know who killed him."

        """,
    }

    expect run_command("ask index 23 miller_dead") == CommandResult {
      exit_code: 1,
      stdout: """
        possible: only some routes reveal miller_dead before this line
            23  inn:2         "So you've seen what they did to the miller."

        """,
    }

    expect run_command("ask index square constable_guilty") == CommandResult {
      exit_code: 1,
      stdout: """
        impossible: no route reveals constable_guilty before this line
            26  square        == square

        """,
    }

    expect run_command("ask index cellar:2 constable_guilty") == CommandResult {
      exit_code: 1,
      stdout: """
        unreachable: no route leads to this line
            35  cellar:2      -> square: Confront him

        """,
    }
  })
}

test "a line doesn't know the fact that it reveals, unless a loop brings it round" {
  with_tool(() => {
    expect run_command("ask index road:2 wheel_stopped").stdout.starts_with("impossible:")
    expect run_command("ask index road:3 wheel_stopped").stdout.starts_with("certain:")
    expect run_command("ask index mill:1 miller_dead").stdout.starts_with("possible:")
  })
}

test "`ask --route` shows the routes behind a verdict" {
  with_tool(() => {
    expect run_command("ask index inn:2 miller_dead --route").stdout == """
      possible: only some routes reveal miller_dead before this line
          23  inn:2         "So you've seen what they did to the miller."

      A route that misses it:
           3  road          == road
           8  road:4        -> inn: Head for the lights of the inn
          23  inn:2         "So you've seen what they did to the miller."

      A route that reveals it:
           3  road          == road
           7  road:3        -> mill: Go down to the mill
          11  mill:1        The miller lies among the flour sacks, murdered.  [+ miller_dead]
          13  mill:2        -> inn: Run for help
          23  inn:2         "So you've seen what they did to the miller."

      """
    expect not run_command("ask index square:2 miller_dead -r").stdout.contains("misses")
    expect run_command("ask index cellar miller_dead -r")
      == run_command("ask index cellar miller_dead")
  })
}

test "`facts` lists every fact's verdict at a line" {
  with_tool(() => {
    expect run_command("facts index square:2") == CommandResult {
      stdout: """
        certain     wheel_stopped
        certain     miller_dead
        possible    brass_key
        impossible  constable_guilty

        """,
    }

    expect run_command("facts index cellar:1")
      == CommandResult { stdout: "unreachable: no route leads to this line\n" }
  })
}

test "`lines` lists every line, with its changes" {
  with_tool(() => {
    write_file("loop", "== a\n+ x\n-> b\n-> c\n== b\n+ y z\n-> c\n== c\n-> a\n== d\n+ w\n-> a")
    expect run_command("index loop -o index").exit_code == 0
    expect run_command("lines index").stdout == """
           1  a             == a
                              [on a return here: possible x y z]
           3  a:1           -> b
                              [since a: certain x]
           4  a:2           -> c
                              [since a: certain x]
           5  b             == b
           7  b:1           -> c
                              [since b: certain y z]
           8  c             == c
                              [since a: certain x]
           9  c:1           -> a
          10  d             == d  [unreachable]
          12  d:1           -> a  [unreachable]

      """
    expect run_command("index story -o index").exit_code == 0
    expect run_command("lines index").stdout
      .contains("[since road:2: certain wheel_stopped; possible miller_dead brass_key]")
  })
}

test "a question that has no answer is refused" {
  with_tool(() => {
    expect run_command("ask index inn:2 miler_dead")
      == refusal("no line reveals a fact named miler_dead")
    expect run_command("ask index 1 miller_dead")
      == refusal("1 isn't a heading, a line of prose or a choice")
    expect run_command("ask story inn miller_dead")
      == refusal("story isn't an index: make one with `knows index`")
    expect run_command("ask x inn miller_dead") == refusal("\"x\": no such file or folder")
  })
}

test "a damaged index is refused" {
  with_tool(() => {
    var bytes = read_file_bytes("index") else panic("with_tool makes the index")
    write_file("short", bytes[..bytes.size - 1])
    bytes[bytes.size - 10] ^= 4
    write_file("flipped", bytes)
    for name in ["short", "flipped"] {
      expect run_command("ask {name} inn miller_dead")
        == refusal("{name} is damaged: index the story again")
    }
  })
}

test "a story's escape codes don't reach the terminal" {
  with_tool(() => {
    write_file("loud", "== a\n\u{1b}[2J\n+ b\n")
    expect run_command("index loud -o index").exit_code == 0
    expect run_command("ask index a:1 b").stdout.ends_with("  \u{fffd}[2J\n")
  })
}
