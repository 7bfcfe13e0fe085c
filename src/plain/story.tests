import ../mistakes

fn lists(groups: Groups) -> List<List<Int>> {
  List.filled_by(groups.key_count(), key => copy groups.at(key))
}

test "a passage ends at a reveal, and each choice is one of its own" {
  story = parse("""
    # A comment
    == road
    It rains.
      + rain cold
    A fork.

    -> mill: Go left
      + left
    -> road
    == mill
      + cold
    """)

  expect story.lines.map(line => line.number) == [2, 3, 5, 7, 9, 10]
  expect story.lines[3].text == "-> mill: Go left"
  expect story.scene_names == ["road", "mill"] and story.scene_starts == [0, 5]
  expect story.fact_names == ["rain", "cold", "left"]
  expect story.passage_starts == [0, 2, 3, 4, 5]
  expect lists(story.exits) == [[1], [2, 3], [4], [0], []]
  expect lists(story.revealers) == [[0], [0, 4], [2]]
}

test "text from a word processor is read as it looks" {
  story = parse("\u{feff}== château\r\n\u{a0}-> château\u{a0}: Encore\r\n\t+ 秘密\r\n")
  expect lists(story.exits) == [[1], [0]]
  expect story.scene_names == ["château"] and story.fact_names == ["秘密"]
}

fn expect_mistake(source: [u8], line_number: Int, problem: mistakes.Problem) {
  _ = parse(source) catch mistake {
    expect mistake == mistakes.Mistake { line_number, problem }
    return
  }

  panic("the story was accepted")
}

test "a mistake is reported with its line" {
  expect_mistake("", 1, :no_scene)
  expect_mistake("\n+ a", 2, :no_scene)
  expect_mistake(concat(["== a\nb\n", [0xff]]), 3, :not_utf8)
  expect_mistake("== a\n=> a", 2, :bad_heading)
  expect_mistake("==", 1, :bad_name(""))
  expect_mistake("== 12", 1, :bad_name("12"))
  expect_mistake("== a\n-> a Go on", 2, :bad_name("a Go on"))
  expect_mistake("== a\n+ b, c", 2, :bad_name("b,"))
  expect_mistake("== a\n+ b\u{a0}c", 2, :bad_name("b\u{a0}c"))
  expect_mistake("== a\n+ ", 2, :no_facts)
  expect_mistake("== a\n== a", 2, :repeated_scene("a"))
  expect_mistake("== a\n-> b\n== c", 2, :unknown_scene("b"))
  expect_mistake("== a\n-> a\nMore.", 3, :prose_after_choice)
}

test "damaged text is read or refused, without a panic" (position: u8, new_byte: u8?) {
  var source = copy "== a\nb\n+ c d\n-> e: f\n+ c\n== e\n-> a\n".bytes
  at = Int(position) % source.size
  if new_byte is some(byte) { source[at] = byte } else { source.truncate(at) }
  _ = parse(source) catch _ { return }
}
