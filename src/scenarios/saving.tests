// What `index` may replace, and what it leaves behind if it's refused, fails or is killed.
import server/scenarios {
  check_all_or_nothing, main_host, read_file, read_file_bytes, run_command, write_file,
}
import ../main {
  delete, file_names, first_format, hidden_files, miller, refusal, visible_files, with_long_story,
  with_tool,
}

with scenarios

test "the story is never overwritten" {
  with_tool(() => {
    expect run_command("index story -o ./story") == refusal("the index would overwrite the story")
    expect read_file("story") == miller
  })
}

test "no writing is overwritten, however the story gets to the program" (writing: Text) {
  // A draft, a single chapter or a template needn't be a valid story, so any text file will do.
  if writing.is_empty() or writing.contains("\u{0}") { return }

  with_tool(() => {
    write_file("draft", writing)
    for source in ["draft", "story", "/dev/stdin"] {
      expect run_command("index {source} -o draft", input: miller).exit_code == 2
      expect read_file("draft") == writing
    }
  })
}

test "an old index, a damaged one or an empty file is replaced, and nothing else" {
  with_tool(() => {
    index = read_file_bytes("index") else panic("with_tool makes the index")
    for earlier in [first_format, index[..100], index[..0]] {
      write_file("out", earlier)
      expect run_command("index story -o out").exit_code == 0
      expect read_file_bytes("out") == index
    }

    expect run_command("index story -o other")
      == refusal("other isn't an index: remove it first, or choose another name")
  })
}

test "whatever fails, the index is the old one or the new one" {
  with_tool(() => {
    check_all_or_nothing("index other -o index", reads: ["ask index inn:2 miller_dead"])
  })
}

test "a run that's refused leaves nothing behind, however far it got" {
  with_long_story(each("--> inn", "# Cut.\n+ x", "-> nowhere"), () => {
    before = file_names()
    expect run_command("index long -o {each("index", "new")}").exit_code == 2
    expect file_names() == before
  })
}

test "a run that fills the disk leaves nothing behind" {
  with_long_story("", () => {
    before = file_names()
    room = each(0, 1000, 200_000)
    main_host().edit_disk(disk => { disk.free_bytes = room })
    expect run_command("index long -o index") == refusal("\"index\": the disk is full")
    expect file_names() == before
  })
}

// The disk fails just once, since no program could clear up if the removal failed as well.
test "a run that fails, at any of its calls to the disk, leaves at most an empty file" {
  with_long_story("", () => {
    before = file_names()
    var passing_calls = 0, failures = 0
    while main_host()
        .edit_disk(disk => replace(edit disk.failing_calls, [passing_calls]))
        .is_empty() {
      code = run_command("index long -o index").exit_code
      expect code is 0 | 2
      for name in hidden_files() {
        expect code == 2 and read_file(name) == ""
        delete(name)
      }

      expect file_names() == before
      failures += Int(code == 2)
      passing_calls += 1
    }

    expect failures > 5
  })
}

test "a killed run's file gives no answer unless it's whole, and the next run removes it" {
  with_long_story("", () => {
    expect run_command("index long -o index").exit_code == 0
    whole = read_file_bytes("index")
    before = file_names()
    simulate(only: [:crash], () => { _ = run_command("index long -o index") })
    expect visible_files() == before
    for name in hidden_files() {
      if read_file_bytes(name) == whole { continue }
      for question in ["ask {name} inn:1 miller_dead", "facts {name} inn", "lines {name}"] {
        result = run_command(question)
        expect result.exit_code == 2 and result.stdout == ""
      }
    }

    expect run_command("index story -o index").exit_code == 0
    expect file_names() == before
  })
}
