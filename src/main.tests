// Runs the real main on a simulated machine. The tests that do so are in src/scenarios, by subject,
// and this has the helpers that they share.
import server/scenarios { CommandResult, main_host, run_command, start_command, write_file }

pub const miller: Str = embed "../examples/miller.story"

pub const first_format: [u8] = embed "../test/old_indexes/miller.index"

// Runs a test's commands on a machine that has the example story, and its index.
pub fn with_tool(scene: fn()) {
  files = [("story", miller.bytes), ("other", "== inn\n+ miller_dead\nOne.\nTwo.\n".bytes)]
  scenarios.run(main, autostart: false, files: files, () => {
    expect run_command("index story -o index").exit_code == 0
    scene()
  })
}

// Adds a story whose index takes several writes.
pub fn with_long_story(ending: Str, scene: fn()) {
  prose = "Some prose. ".repeat(100) + "\n"
  with_tool(() => {
    write_file("long", "== inn\n+ miller_dead\n{prose.repeat(250)}{ending}")
    scene()
  })
}

pub fn refusal(message: Str) -> CommandResult {
  CommandResult { exit_code: 2, stderr: "knows: {message}\n" }
}

// Lists all of the machine's files, in order.
pub fn file_names() -> List<Text> { main_host().edit_disk(disk => disk.files.keys()).sorted() }

pub fn hidden_files() -> List<Text> { file_names().filter(name => name.starts_with(".")) }

pub fn visible_files() -> List<Text> { file_names().filter(name => not name.starts_with(".")) }

pub fn delete(name: Str) {
  main_host().edit_disk(disk => { _ = disk.files.swap_remove(name) })
}

test "every command stops quietly once nobody reads its output" with scenarios {
  with_tool(() => {
    write_file("old", first_format)
    arguments = each(
      "ask INDEX inn:2 miller_dead",
      "ask INDEX inn:2 miller_dead --route",
      "ask INDEX inn:2 miller_dead --brief",
      "facts INDEX square:2",
      "facts INDEX cellar",
      "lines INDEX",
      "index story -o INDEX",
      "check story",
    )
    command = start_command(arguments.replace("INDEX", each("index", "old")))
    command.close_output()
    expect (command.wait_for_exit(5s), command.stderr()) == (141, "")
  })
}
