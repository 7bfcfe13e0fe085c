// What `index` prints, and where it puts snapshots.
import server/scenarios { CommandResult, run_command, write_file }
import ../main { refusal, with_tool }

with scenarios

// Indexes a story whose opening and each of `reveals` lines store a delta, all in one chain.
fn index_chain(reveals: Int, options: Str) -> Text {
  source = "== a\n" + List.filled_by(reveals, n => "x\n+ f{n}\n").join("") + "End.\n"
  write_file("chain", source)
  run_command("index chain -o index {options}").stdout
}

type Limit = Int where 2 <= it <= 1000

test "`index` says what it found" {
  with_tool(() => {
    expect run_command("index story -o index") == CommandResult {
      stdout: """
        22 lines (3 unreachable), 6 scenes, 4 facts
        11 bytes of changes, and 0 bytes in 0 snapshots

        """,
    }
  })
}

test "a lower limit on deltas adds snapshots" {
  with_tool(() => {
    expect run_command("index story -o index --max-deltas 0").stdout.ends_with(" in 9 snapshots\n")
    expect run_command("index story -o index --max-deltas -1").exit_code == 2
  })
}

test "a chain gets its first snapshot just past the limit, which is 64 by default" {
  with_tool(() => {
    expect index_chain(3, "--max-deltas 1") == """
      5 lines (0 unreachable), 1 scene, 3 facts
      3 bytes of changes, and 2 bytes in 2 snapshots

      """
    expect index_chain(63, "").ends_with(" in 0 snapshots\n")
    expect index_chain(64, "") == """
      66 lines (0 unreachable), 1 scene, 64 facts
      96 bytes of changes, and 16 bytes in 1 snapshot

      """
  })
}

test "a chain gets its first snapshot just past any limit that's given" (limit: Limit) {
  with_tool(() => {
    expect index_chain(limit - 1, "--max-deltas {limit}").ends_with(" in 0 snapshots\n")
    expect index_chain(limit, "--max-deltas {limit}").ends_with(" in 1 snapshot\n")
  })
}

test "`index` doesn't mind a check that fails, and checks aren't lines" {
  with_tool(() => {
    write_file("draft", "== a\n  ? key\n?!\n  + key\n  !key\nThe end.\n")
    expect run_command("index draft -o index").stdout.starts_with("3 lines")
    expect run_command("lines index").stdout == """
           1  a             == a
           3  a:1           ?!
           6  a:2           The end.
                              [since a:1: certain key]

      """
    expect run_command("ask index 5 key")
      == refusal("5 isn't a heading, a line of prose or a choice")
  })
}
