// Indexes that earlier versions made answer as they did.
import server/scenarios { run_command, write_file }
import ../main { first_format, refusal, with_tool }

with scenarios

// An earlier version made this from "== road", "--> inn", "-> inn", "# -> mill", "+ dead", "==
// inn".
const slips_now_refused: [u8] = embed "../../test/old_indexes/slips_now_refused.index"

// An earlier version made this one too, in the second format.
const prose_like_checks: [u8] = embed "../../test/old_indexes/prose_like_checks.index"

// This one is in the third format. Its lines 5 and 7 are "?\u{2800}2" and "!\u{fffc}".
const checks_like_prose: [u8] = embed "../../test/old_indexes/checks_like_prose.index"

test "an index in the first format gives the same answers" {
  with_tool(() => {
    write_file("old", first_format)
    for question in [
      "ask INDEX inn:2 miller_dead --route",
      "ask INDEX 29 miller_dead",
      "ask INDEX cellar brass_key",
      "ask INDEX inn key",
      "ask INDEX inn:9 key",
      "facts INDEX square:2",
      "lines INDEX",
    ] {
      expect run_command(question.replace("INDEX", "old"))
        == run_command(question.replace("INDEX", "index"))
    }

    write_file("old", first_format[..first_format.size - 1])
    expect run_command("lines old") == refusal("old is damaged: index the story again")
  })
}

test "an index in the first format never has brief routes" {
  with_tool(() => {
    write_file("old", first_format)
    expect run_command("ask old inn:2 miller_dead --brief")
      == run_command("ask index inn:2 miller_dead --route")
  })
}

test "an index of a story that's now refused answers as it did" {
  with_tool(() => {
    write_file("old", slips_now_refused)
    expect run_command("ask old inn dead").exit_code == 0
    expect run_command("lines old").stdout == """
           1  road          == road
           2  road:1        --> inn
           3  road:2        -> inn
           6  inn           == inn
                              [since road:2: certain dead]

      """
  })
}

test "an index whose prose now looks like checks answers as it did" {
  with_tool(() => {
    write_file("old", prose_like_checks)
    expect run_command("lines old").stdout == """
           1  road          == road
           2  road:1        ? dead
           3  road:2        !Hola
           5  road:3        -> inn
                              [since road:2: certain dead]
           6  inn           == inn
           7  inn:1         ! dead é
           8  inn:2         The end.

      """
    expect run_command("ask old {each("7", "inn:1")} dead --route").stdout == """
      certain: every route reveals dead before this line
           7  inn:1         ! dead é

      A route that reveals it:
           1  road          == road
           3  road:2        !Hola  [+ dead]
           5  road:3        -> inn
           7  inn:1         ! dead é

      """
    expect run_command("ask old inn:1 dead --brief").stdout
      == run_command("ask old inn:1 dead --route").stdout
        .replace("     5  road:3        -> inn\n", "")
    expect run_command("facts old 2").stdout == "impossible  dead\n"
  })
}

test "an index whose checks now look like prose answers as it did" {
  with_tool(() => {
    write_file("old", checks_like_prose)
    expect run_command("lines old").stdout == """
           1  road          == road
           2  road:1        \u{2800}-> inn
           3  road:2        ＋ lost
           6  road:3        One.
                              [since road:2: certain \u{2800}2 \u{fffc} dead. a，b]
           9  road:4        Two.
          10  inn           == inn  [unreachable]

      """
    expect run_command("ask old {each("9", "road:4")} dead.").stdout == """
      certain: every route reveals dead. before this line
           9  road:4        Two.

      """
  })
}

test "a mark with a blank after it is prose in a new index, though it once was a check" {
  with_tool(() => {
    write_file("draft", "== a\n?\u{2800}2\n!\u{fffc}\n+ x\n\u{2800}The end.\n")
    expect run_command("index draft -o index").exit_code == 0
    expect run_command("lines index").stdout == """
           1  a             == a
           2  a:1           ?\u{2800}2
           3  a:2           !\u{fffc}
           5  a:3           \u{2800}The end.
                              [since a:2: certain x]

      """
  })
}
