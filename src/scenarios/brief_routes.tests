// Which rows `--brief` leaves out of a route, in `ask` and in `check`.
import server/scenarios { CommandResult, run_command, write_file }
import ../main { miller, with_tool }
import ../model { random_story }

with scenarios

const talk_story = """
  == road
  Dusk falls.
  -> gate: Walk
  -> gate: Run
    + winded
  == gate
  -> mill: Go down to the mill
  -> lane: Take the lane
  == mill
  The miller lies murdered.
    + dead
  -> lane: Run for help
  == lane
  -> inn: Knock
  -> inn: Walk in
  == inn
  "So you've seen the miller."
    ? dead
  "All is well at the mill."
    ! dead
  -> square: Leave
  == square
  == cellar
    ? dead

  """

test "`ask --brief` leaves the small talk out of its routes" {
  with_tool(() => {
    write_file("inn.story", talk_story)
    expect run_command("index inn.story -o index") == CommandResult {
      stdout: """
        19 lines (1 unreachable), 7 scenes, 2 facts
        3 bytes of changes, and 0 bytes in 0 snapshots

        """,
    }

    expect run_command("ask index inn:1 dead {each("-b", "--brief")}") == CommandResult {
      exit_code: 1,
      stdout: """
        possible: only some routes reveal dead before this line
            17  inn:1         "So you've seen the miller."

        A route that misses it:
             1  road          == road
             8  gate:2        -> lane: Take the lane
            17  inn:1         "So you've seen the miller."

        A route that reveals it:
             1  road          == road
             7  gate:1        -> mill: Go down to the mill
            10  mill:1        The miller lies murdered.  [+ dead]
            17  inn:1         "So you've seen the miller."

        """,
    }

    expect run_command("ask index cellar dead -b") == run_command("ask index cellar dead")
  })
}

test "a brief route keeps the line that was asked about, and `--route` changes nothing" {
  with_tool(() => {
    write_file("inn.story", talk_story)
    expect run_command("index inn.story -o index").exit_code == 0
    expect run_command("ask index lane:2 dead --brief --route") == CommandResult {
      exit_code: 1,
      stdout: """
        possible: only some routes reveal dead before this line
            15  lane:2        -> inn: Walk in

        A route that misses it:
             1  road          == road
             8  gate:2        -> lane: Take the lane
            15  lane:2        -> inn: Walk in

        A route that reveals it:
             1  road          == road
             7  gate:1        -> mill: Go down to the mill
            10  mill:1        The miller lies murdered.  [+ dead]
            15  lane:2        -> inn: Walk in

        """,
    }
  })
}

test "a brief route keeps small talk that decides the fact" {
  with_tool(() => {
    write_file("inn.story", talk_story)
    expect run_command("index inn.story -o index").exit_code == 0
    expect run_command("ask index inn winded -b").stdout == """
      possible: only some routes reveal winded before this line
          16  inn           == inn

      A route that misses it:
           1  road          == road
           3  road:2        -> gate: Walk
           8  gate:2        -> lane: Take the lane
          16  inn           == inn

      A route that reveals it:
           1  road          == road
           4  road:3        -> gate: Run  [+ winded]
           8  gate:2        -> lane: Take the lane
          16  inn           == inn

      """
  })
}

test "a route that reveals the fact keeps no more small talk than it needs to show that" {
  with_tool(() => {
    write_file("draft", "== a\n-> b\n+ x\n== b\n-> c\n+ x\n== c\nOne.\n+ x\nTwo.\n")
    expect run_command("index draft -o index").exit_code == 0
    expect run_command("ask index c:1 x -b").stdout.cut_text("reveals it:\n").1 == """
           1  a             == a
           2  a:1           -> b  [+ x]
           8  c:1           One.

      """
    expect run_command("ask index c:2 x -b").stdout.cut_text("reveals it:\n").1 == """
           1  a             == a
           8  c:1           One.  [+ x]
          10  c:2           Two.

      """
  })
}

test "`check --brief` leaves out small talk, which `--route` still shows" {
  with_tool(() => {
    write_file("inn.story", talk_story)
    expect run_command("check inn.story --brief") == CommandResult {
      exit_code: 1,
      stdout: """
        inn.story:17: inn:1 needs dead to be certain, but it's possible
             1  road          == road
             8  gate:2        -> lane: Take the lane
            17  inn:1         "So you've seen the miller."
        inn.story:19: inn:2 needs dead to be impossible, but it's possible
             1  road          == road
             7  gate:1        -> mill: Go down to the mill
            10  mill:1        The miller lies murdered.  [+ dead]
            19  inn:2         "All is well at the mill."
        inn.story:23: cellar needs dead to be certain, but the line is unreachable
        3 checks: 0 passed, 2 failed, 1 unreachable

        """,
    }

    expect run_command("check inn.story --route") == CommandResult {
      exit_code: 1,
      stdout: """
        inn.story:17: inn:1 needs dead to be certain, but it's possible
             1  road          == road
             3  road:2        -> gate: Walk
             8  gate:2        -> lane: Take the lane
            14  lane:1        -> inn: Knock
            17  inn:1         "So you've seen the miller."
        inn.story:19: inn:2 needs dead to be impossible, but it's possible
             1  road          == road
             3  road:2        -> gate: Walk
             7  gate:1        -> mill: Go down to the mill
            10  mill:1        The miller lies murdered.  [+ dead]
            12  mill:2        -> lane: Run for help
            14  lane:1        -> inn: Knock
            19  inn:2         "All is well at the mill."
        inn.story:23: cellar needs dead to be certain, but the line is unreachable
        3 checks: 0 passed, 2 failed, 1 unreachable

        """,
    }
  })
}

test "no choice is small talk if any two of its scene's lead apart" {
  with_tool(() => {
    write_file(
      "yard.story",
      """
          == yard
          -> hall: Nod
          -> hall: Bow
          -> well: Slip away
          == hall
          -> stair
          == stair
          You climb.
            ? key
          == well
            + key
          -> stair

          """,
    )
    expect run_command("check yard.story -b") == CommandResult {
      exit_code: 1,
      stdout: """
        yard.story:8: stair:1 needs key to be certain, but it's possible
             1  yard          == yard
             2  yard:1        -> hall: Nod
             8  stair:1       You climb.
        1 check: 0 passed, 1 failed, 0 unreachable

        """,
    }
  })
}

test "the line that's checked is small talk when a loop passes it earlier" {
  with_tool(() => {
    write_file(
      "loop.story",
      """
          == hall
          -> attic: Climb
            ! key
          == attic
          A key glints.
            + key
          -> hall: Go down

          """,
    )
    expect run_command("check loop.story -r -b") == CommandResult {
      exit_code: 1,
      stdout: """
        loop.story:2: hall:1 needs key to be impossible, but it's possible
             1  hall          == hall
             5  attic:1       A key glints.  [+ key]
             2  hall:1        -> attic: Climb
        1 check: 0 passed, 1 failed, 0 unreachable

        """,
    }
  })
}

test "`--brief` changes nothing but which of a route's rows are printed" (seed: Int) {
  (source, _) = random_story(seed).source_with_checks(seed)
  with_tool(() => {
    write_file("draft", source)
    full = run_command("check draft --route")
    brief = run_command("check draft --brief")
    expect (brief.exit_code, brief.stderr) == (full.exit_code, "")

    var left = brief.stdout.lines()
    for row in full.stdout.lines() {
      if left.first() == row { _ = left.remove(0) } else { expect row.contains("  -> ") }
    }

    expect left.is_empty()
  })
}
