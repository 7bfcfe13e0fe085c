// Which stories are refused, and in what words. src/story.tests tries many more on the parser.
import server/scenarios { CommandResult, read_file_bytes, run_command, write_file }
import ../main { miller, refusal, with_tool }

with scenarios

// Checks that a story is refused, and that the old index is kept.
fn expect_mistake(source: Str, line_number: Int, problem: Str) {
  before = read_file_bytes("index")
  write_file("draft", source)
  for command in ["index draft -o index", "check draft"] {
    expect run_command(command) == refusal("draft:{line_number}: {problem}")
  }

  expect read_file_bytes("index") == before
}

test "a character that can't be seen doesn't change what's certain" {
  with_tool(() => {
    write_file(
      "pasted",
      each(
        "== a\n\u{200f}-> c\n-> b\n== b\n+ key\n-> c\n== c",
        "== a\nThe end.\n\u{feff}== cut\n+ key\nA second file, joined to the first.",
        "== a\n-> b\n+ key\n-> b\n+ key\u{200b}\n== b",
      ),
    )
    expect run_command("index pasted -o index").exit_code == 2
  })
}

test "a refusal for an invisible character says which it is" {
  with_tool(() => {
    write_file("draft", "== a\n\u{feff}== b")
    expect run_command("index draft -o index")
      == refusal("draft:2: an invisible character, U+FEFF, makes this line prose: remove it")
    write_file("draft", "== a\u{200b}")
    expect run_command("index draft -o index").stderr.contains("\"a<U+200B>\" isn't a name")
  })
}

test "a Braille blank or an object's placeholder doesn't hide a choice, a check or a fact" {
  with_tool(() => {
    expect_mistake(
      "== road\n\u{2800}-> inn\n-> mill\n== mill\n+ dead\n-> inn\n== inn\n? dead\n",
      2,
      "an invisible character, U+2800, makes this line prose: remove it",
    )
    expect_mistake(
      "== road\nYou mourn.\n\u{fffc}? dead\nThe miller lies murdered.\n  + dead\n",
      3,
      "an invisible character, U+FFFC, makes this line prose: remove it",
    )
    expect_mistake(
      "== road\nThe miller lies murdered.\n  + dead\u{2800}\n",
      3,
      "\"dead<U+2800>\" isn't a name: use one word of letters, digits, _ - and . that starts with a letter",
    )
  })
}

test "a choice isn't lost behind another kind of line break" {
  with_tool(() => {
    line_break = each("\r", "\u{2028}")
    write_file("pasted", "== a\n-> b: Go{line_break}-> c: Skip it\n== b\n+ key\n-> c\n== c")
    expect run_command("index pasted -o index").exit_code == 2
  })
}

test "a full-width mark doesn't hide a check, facts or a scene" {
  with_tool(() => {
    for (source, line_number) in [
      ("== road\nYou mourn.\n  ？ dead\nThe miller lies murdered.\n  + dead\n", 3),
      ("== road\n+ dead\nAll is well.\n！dead\n", 4),
      ("== road\n！？\nThe miller lies murdered.\n  ＋ dead\n", 4),
      ("== road\n-> road\n＝＝ mill\n", 3),
      ("＝＝ mill\n", 1),
    ] {
      expect_mistake(
        source,
        line_number,
        "a full-width mark makes this line prose: retype the mark in ASCII",
      )
    }
  })
}

test "Chinese, Japanese and Braille prose is welcome" {
  with_tool(() => {
    write_file(
      "prose.story",
      """
        == road
        ！？
        ？？？「誰だ」
        ？
        \u{2800}The mill is dark.
        ⠓⠊\u{2800}⠞⠓⠑⠗⠑
        ＊\u{3000}＊\u{3000}＊
        一＋一＝二。
          + mill.key 鍵
        -> end.: 行く？
          ? mill.key
        == end.
          ! 鍵

        """,
    )
    expect run_command("check prose.story") == CommandResult {
      exit_code: 1,
      stdout: """
        prose.story:12: end. needs 鍵 to be impossible, but it's certain
        2 checks: 1 passed, 1 failed, 0 unreachable

        """,
    }
  })
}

test "punctuation doesn't turn a fact into another" {
  with_tool(() => {
    for (source, line_number, name) in [
      (
        "== road\nThe miller lies murdered.\n  + dead，key\nAll is well.\n  ! dead\n  + dead\n",
        3,
        "dead，key",
      ),
      ("== road\n  + mill.key\nThe miller lies murdered.\n  + seen dead.\n", 4, "dead."),
      ("== road\n  ! dead。\nThe miller lies murdered.\n  + dead。\n", 2, "dead。"),
    ] {
      expect_mistake(
        source,
        line_number,
        "\"{name}\" isn't a fact's name: put only spaces between facts, and no full stop after them",
      )
    }
  })
}

test "a choice isn't lost to a mistyped arrow" {
  with_tool(() => {
    for (source, line_number) in [
      ("== road\n--> inn: Walk on\n-> mill\n== mill\n+ dead\n-> inn\n== inn\n", 2),
      ("== road\n- > inn\n== inn\n", 2),
      ("== road\nA fork.\n  → inn: Walk on\n== inn\n", 3),
      ("== road\n# Two ways on.\n— > inn\n-> road\n== inn\n", 3),
      ("== road\n-> road\n–> inn\n== inn\n", 3),
    ] {
      expect_mistake(source, line_number, "a choice has to begin with ->, and no other arrow")
    }
  })
}

test "dashes, arrows and comments are welcome where they hide nothing" {
  with_tool(() => {
    write_file(
      "draft",
      """
        == road
        — Who's there?
        > LOOK
        - a list > a line
        North → the mill.

          + seen
        # A note below the facts.
        -> inn
        # -> mill
        #   + dead
        == inn

        """,
    )
    expect run_command("index draft -o index") == CommandResult {
      stdout: """
        7 lines (0 unreachable), 2 scenes, 1 fact
        1 byte of changes, and 0 bytes in 0 snapshots

        """,
    }

    expect run_command("lines index").stdout == """
           1  road          == road
           2  road:1        — Who's there?
           3  road:2        > LOOK
           4  road:3        - a list > a line
           5  road:4        North → the mill.
           9  road:5        -> inn
                              [since road:4: certain seen]
          12  inn           == inn

      """
  })
}

test "a mark that doesn't begin its line, or a doubled `?`, is prose" {
  with_tool(() => {
    write_file(
      "prose.story",
      """
        == road
        * -> inn
        1. -> inn
        ?? dead
        // -> mill
          + dead
        -> mill: Go\u{2028}－＞ inn
        == mill
          ? dead
        == inn
          ? dead

        """,
    )
    expect run_command("check prose.story") == CommandResult {
      exit_code: 1,
      stdout: """
        prose.story:10: inn needs dead to be certain, but the line is unreachable
        2 checks: 1 passed, 0 failed, 1 unreachable

        """,
    }
  })
}

test "a commented-out line's facts don't go to the line above it" {
  with_tool(() => {
    problem = "these facts are below a comment: move the comment, or comment out the facts too"
    expect_mistake("== road\n-> inn\n# -> mill\n  + dead\n== inn\n", 4, problem)
    expect_mistake("== road\n-> inn\n# -> mill\n\n  + dead\n== inn\n", 5, problem)
    expect_mistake("== road\n+ wet\n# Just a note.\n+ cold\n", 4, problem)
  })
}

test "a mistake in a check is refused, at the check's own line" {
  with_tool(() => {
    expect_mistake(
      "== road\n  + dead\nYou walk on.\n# You mourn.\n  ? dead\n",
      5,
      "this check is below a comment: move the comment, or comment out the check too",
    )
    expect_mistake(
      "== road\nAll is well.\n  ! daed\nThe miller lies murdered.\n  + dead\n",
      3,
      "no line reveals a fact named daed",
    )
    expect_mistake("== a\n+ dead\n! daed\n-> b\n? daed", 3, "no line reveals a fact named daed")
    expect_mistake("== a\n+ dead\n-> b\n! daed", 3, "there's no scene named b")
  })
}

test "a mistake in the story leaves the old index alone" {
  with_tool(() => {
    before = read_file_bytes("index")
    write_file("draft", "== a\n-> b\n")
    expect run_command("index draft -o index") == refusal("draft:2: there's no scene named b")
    expect read_file_bytes("index") == before
    expect run_command("index draft -o nowhere/index")
      == refusal("draft:2: there's no scene named b")
  })
}

test "text that isn't UTF-8 is reported ahead of an earlier mistake" {
  with_tool(() => {
    write_file("draft", concat(["== a\n--> a\nProse.\n", [0xff]]))
    expect run_command(each("check draft", "index draft -o index"))
      == refusal("draft:4: this isn't UTF-8 text")
  })
}
