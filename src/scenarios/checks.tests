// What `check` prints, and its exit code.
import server/scenarios { CommandResult, run_command, write_file }
import ../main { file_names, miller, with_tool }
import ../model { Model, random_story }

with scenarios

const inn_story = """
  == road
  Dusk falls.
  -> mill: Go down to the mill
  -> inn: Head for the inn
  == mill
  The miller lies murdered.
    ! dead
    + dead
  -> inn: Run for help
    ? dead
  == inn
  "So you've seen the miller."
    ? dead
  "All is well at the mill."
    ! dead
  -> square: Accuse the constable
    ? guilty
  == square
  == cellar
    ? dead
  His coat is white with flour.
    + guilty

  """

// Returns the SCENE or SCENE:N of one of a model's lines.
fn label_of(model: Model, line: Int) -> Text {
  heading = model.lines[..line + 1].find_last_where(above => above.text.starts_with("=="))
    else panic("a story begins with a heading")
  scene = model.lines[heading].text[3..]
  if line == heading { scene } else { "{scene}:{line - heading}" }
}

test "`check` reports each check that doesn't pass, and writes no file" {
  with_tool(() => {
    write_file("inn.story", inn_story)
    before = file_names()
    expect run_command("check inn.story") == CommandResult {
      exit_code: 1,
      stdout: """
        inn.story:12: inn:1 needs dead to be certain, but it's possible
        inn.story:14: inn:2 needs dead to be impossible, but it's possible
        inn.story:16: inn:3 needs guilty to be certain, but it's impossible
        inn.story:19: cellar needs dead to be certain, but the line is unreachable
        6 checks: 2 passed, 3 failed, 1 unreachable

        """,
    }

    expect file_names() == before
  })
}

test "`check` exits with 0 if all checks pass, or there are none" {
  with_tool(() => {
    for (source, tally) in [
      (
        "== road\n  ! key dead\n?!\n  + dead\n?\n  ? dead\n  + key\n!\n-> inn\n  ? key\n== inn\n",
        "4 checks: 4 passed",
      ),
      ("== road\n  + dead\nYou mourn.\n  ? dead\n", "1 check: 1 passed"),
      ("== road\n?!\n", "0 checks: 0 passed"),
    ] {
      write_file("draft", source)
      expect run_command("check draft")
        == CommandResult { stdout: "{tally}, 0 failed, 0 unreachable\n" }
    }
  })
}

test "no check passes on an unreachable line, and the file is named as it was given" {
  with_tool(() => {
    write_file("my draft", "== a\n== b\n! x\n+ x")
    expect run_command("check './my draft'") == CommandResult {
      exit_code: 1,
      stdout: """
        ./my draft:2: b needs x to be impossible, but the line is unreachable
        1 check: 0 passed, 0 failed, 1 unreachable

        """,
    }
  })
}

test "`check --route` shows a route against each check that fails" {
  with_tool(() => {
    write_file("inn.story", inn_story)
    expect run_command("check inn.story {each("--route", "-r")}") == CommandResult {
      exit_code: 1,
      stdout: """
        inn.story:12: inn:1 needs dead to be certain, but it's possible
             1  road          == road
             4  road:3        -> inn: Head for the inn
            12  inn:1         "So you've seen the miller."
        inn.story:14: inn:2 needs dead to be impossible, but it's possible
             1  road          == road
             3  road:2        -> mill: Go down to the mill
             6  mill:1        The miller lies murdered.  [+ dead]
             9  mill:2        -> inn: Run for help
            14  inn:2         "All is well at the mill."
        inn.story:16: inn:3 needs guilty to be certain, but it's impossible
             1  road          == road
             4  road:3        -> inn: Head for the inn
            16  inn:3         -> square: Accuse the constable
        inn.story:19: cellar needs dead to be certain, but the line is unreachable
        6 checks: 2 passed, 3 failed, 1 unreachable

        """,
    }
  })
}

test "a route may go round a loop, and a repeated check counts once" {
  with_tool(() => {
    write_file(
      "hall.story",
      """
        == hall
          !key
        A key glints.
          + key
          ? key key
          ! key
          ?key
        You pocket it.
          ! key
          ? key
        -> hall: Look again

        """,
    )
    expect run_command("check hall.story --route") == CommandResult {
      exit_code: 1,
      stdout: """
        hall.story:1: hall needs key to be impossible, but it's possible
             1  hall          == hall
             3  hall:1        A key glints.  [+ key]
            11  hall:3        -> hall: Look again
             1  hall          == hall
        hall.story:3: hall:1 needs key to be certain, but it's possible
             1  hall          == hall
             3  hall:1        A key glints.
        hall.story:3: hall:1 needs key to be impossible, but it's possible
             1  hall          == hall
             3  hall:1        A key glints.  [+ key]
            11  hall:3        -> hall: Look again
             3  hall:1        A key glints.
        hall.story:8: hall:2 needs key to be impossible, but it's certain
             1  hall          == hall
             3  hall:1        A key glints.  [+ key]
             8  hall:2        You pocket it.
        5 checks: 1 passed, 4 failed, 0 unreachable

        """,
    }
  })
}

test "`check` agrees with the model" (seed: Int) {
  model = random_story(seed)
  (source, checks) = model.source_with_checks(seed)
  var expected = "", passed = 0, failed = 0, unreachable = 0
  for it in checks {
    wanted = if it.mark == "?" { "certain" } else { "impossible" }
    need = "draft:{it.number}: {label_of(model, it.line)} needs f{it.fact} to be {wanted}"
    match model.verdicts(it.fact)[it.line] {
      some(verdict) if verdict.name == wanted => passed += 1
      some(verdict) => {
        expected.add("{need}, but it's {verdict.name}\n")
        failed += 1
      }
      none => {
        expected.add("{need}, but the line is unreachable\n")
        unreachable += 1
      }
    }
  }

  expected.add(if checks.size == 1 { "1 check" } else { "{checks.size} checks" })
  expected.add(": {passed} passed, {failed} failed, {unreachable} unreachable\n")
  with_tool(() => {
    write_file("draft", source)
    expect run_command("check draft")
      == CommandResult { exit_code: if passed == checks.size { 0 } else { 1 }, stdout: expected }
  })
}

test "`check` shows the same routes as `ask`" (seed: Int) {
  option = each("--route", "--brief")
  (source, _) = random_story(seed, max_scenes: 4).source_with_checks(seed)
  with_tool(() => {
    write_file("draft", source)
    expect run_command("index draft -o index").exit_code == 0
    plain = run_command("check draft")
    var expected = ""
    for row in plain.stdout.lines() {
      expected.add("{row}\n")
      [_, label, "needs", fact, _, _, wanted, "but", "it's", _] = row.words().list() else continue
      title = "A route that {if wanted == "certain," { "misses" } else { "reveals" }} it:\n"
      answer = run_command("ask index {label} {fact} {option}").stdout
      below = answer.cut_text(title).1 else panic("a check that fails has a route against it")
      expected.add(below.cut_text("\nA route").0)
    }

    expect run_command("check draft {option}") == CommandResult { ..plain, stdout: expected }
  })
}
