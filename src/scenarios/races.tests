// Commands that overlap with a writer's save, or with one another.
import sim
import server/scenarios {
  CommandResult, HostProcess, check_concurrent, read_file, read_file_bytes, run_command,
  set_disk_fault, start_command, wait, write_file,
}
import ../main {
  delete, file_names, hidden_files, refusal, visible_files, with_long_story, with_tool,
}

with scenarios

// Runs a command, and calls `meddle` just before its nth file operation. Also returns what that
// returned, or none if the command has fewer operations.
fn interrupt<T>(arguments: Str, n: Int, meddle: concurrent fn() -> T) -> (CommandResult, T?) {
  sim.pause_at_file_operation(n, 1m, () => run_command(arguments), _ => meddle())
}

// Starts some runs, which each get as far as syncing their own hidden file.
fn start_overlapping(count: Int) -> List<HostProcess> {
  before = file_names()
  set_disk_fault(:slow(10s))
  runs = List.filled_by(count, _ => start_command("index story -o index"))
  wait(1s)
  set_disk_fault(:ok)
  expect hidden_files().size == count and visible_files() == before
  runs
}

// What a command printed, and the index that it left.
data Outcome { result: CommandResult, index: List<u8>? }

table Concurrent | arguments: Str {
  index_story    | "index story -o index"
  index_other    | "index other -o index"
  ask            | "ask index inn:2 miller_dead"
}

test "writing is kept if it's saved to the output while a slow disk takes the index" {
  with_tool(() => {
    set_disk_fault(:slow(10s))
    running = start_command("index story -o out")
    wait(1s)
    write_file("out", "my new chapter\n")
    expect running.wait_for_exit(60s) == 2
    expect running.stderr()
      == "knows: out isn't an index: remove it first, or choose another name\n"
    expect running.stdout() == "" and file_names() == ["index", "other", "out", "story"]
    expect read_file("out") == "my new chapter\n"
  })
}

test "writing that's saved to the output is kept, at any point but the instant of the rename" {
  with_long_story("", () => {
    expect run_command("index long -o index").exit_code == 0
    whole = read_file_bytes("index") else panic("it has just been made")
    earlier_size = each(none, 0, whole.size)
    var operation = 0, losses = 0
    loop {
      operation += 1
      delete("out")
      if earlier_size is some(size) { write_file("out", whole[..size]) }
      (result, some(was_written)) = interrupt("index long -o out", operation, () => {
        is_written = hidden_files().any(name => read_file_bytes(name) == whole)
        write_file("out", "my new chapter\n")
        is_written
      }) else break

      expect file_names() == ["index", "long", "other", "out", "story"]
      if read_file("out") != "my new chapter\n" {
        expect was_written
        losses += 1
      } else if losses == 0 {
        expect result == refusal("out isn't an index: remove it first, or choose another name")
      }
    }

    // Those two are a sync that has nothing left to write, and the rename itself.
    expect operation > 20 and losses <= 2
  })
}

test "a story that's saved during a run is read as it was before or after, or else is refused" {
  arguments = each("check long", "index long -o index", "index long -o nowhere/index")
  prose = ("Some prose. ".repeat(100) + "\n").repeat(60)
  before = "== a\n{prose}+ dead\n-> b\n== b\n! dead\n"
  after = each(
    "== a\n+ dead\n{prose}-> b\n== b\n? dead\n",
    "== a\n+ dead\n{prose}More.\n-> b\n== b\n? dead\n",
    "{before}? dead\n",
    "== a\n{prose}",
    "",
  )

  with_tool(() => {
    old_index = read_file_bytes("index") else panic("with_tool makes the index")
    refused = Outcome {
      result: refusal("\"long\": it has changed since it was read"),
      index: old_index,
    }

    wholes = [after, before].map(version => {
      write_file("index", old_index)
      write_file("long", version)
      result = run_command(arguments)
      Outcome { result, index: read_file_bytes("index") }
    })

    var outcomes = List<Outcome>()
    loop {
      write_file("index", old_index)
      write_file("long", before)
      wait(1s)
      (result, some(_)) =
        interrupt(arguments, outcomes.size + 1, () => write_file("long", after)) else break
      expect file_names() == ["index", "long", "other", "story"]
      outcomes.push(Outcome { result, index: read_file_bytes("index") })
    }

    // A save comes ahead of the reading, during it or after it. Reading again wouldn't do for one
    // that came during it, since that may be half done.
    stages = outcomes.map(outcome => [wholes[0], refused, wholes[1]].find(outcome) else -1)
    expect stages.is_sorted() and stages[0] == 0 and stages.has(1)
  })
}

test "of two runs that were killed together, one's file stays, and is safe to delete" {
  with_tool(() => {
    before = file_names()
    for running in start_overlapping(2) { running.signal(:kill) }
    wait(1s)
    expect run_command("index story -o index").exit_code == 0
    expect hidden_files().size == 1 and visible_files() == before

    delete(hidden_files()[0])
    expect run_command("ask index square:2 miller_dead").exit_code == 0
    expect run_command("index story -o index").exit_code == 0
    expect file_names() == before
  })
}

test "whichever runs are killed, the next one is silent and leaves the rest alone" {
  with_tool(() => {
    before = file_names()
    var survivors = List<HostProcess>()
    for running in start_overlapping(3) {
      if each(true, false) { running.signal(:kill) } else { survivors.push(running) }
    }

    wait(1s)
    expect run_command("index story -o index") is CommandResult { exit_code: 0, stderr: "", .. }
    left = hidden_files().size - survivors.size
    expect 0 <= left <= 3 - survivors.size and visible_files() == before
    for running in survivors { expect running.wait_for_exit(60s) == 0 }
    expect hidden_files().size == left and visible_files() == before
  })
}

test "two commands at once act as if one ran after the other" (
  first: Concurrent,
  second: Concurrent,
) {
  with_tool(() => check_concurrent(first.arguments, second.arguments))
}
