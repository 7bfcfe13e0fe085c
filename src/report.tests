import io
import system { FakeDisk }
import ./indexes { index_of }
import ./model { random_story }
import ./plain/indexer as plain_indexer
import ./plain/story as plain_story
import ./plain/writer as plain_writer
import ./v1/index as plain_index
import ./v1/report as plain_report

with Fs, Disk, FileInfo, FileControl = FakeDisk.new()

const miller: [u8] = embed "../examples/miller.story"

fn plain_index_of(source: [u8]) -> plain_index.Index {
  built = plain_indexer.build(plain_story.parse(source), 3)
  io.save_with("plain", add => plain_writer.write_pages(built.contents, bytes => add(bytes)))
  plain_index.Index.open("plain")
}

// Asks both designs everything about a story, and expects the same words, and so the same routes.
fn compare_with_plain(source: [u8], max_facts: Int = 3) {
  var index = index_of(source, 3), plain = plain_index_of(source)
  var listed = List<u8>(), plainly_listed = ""
  lines(edit index, bytes => listed.extend(bytes))
  for number in 0..plain.line_count() {
    plainly_listed.add(plain_report.listed(edit plain, number))
    line = index.find_line("{plain.line(number).number}") else panic("both have the same lines")
    var listed_facts = List<u8>()
    facts(edit index, line, bytes => listed_facts.extend(bytes))
    expect listed_facts.utf8_lossy() == plain_report.facts(edit plain, number)

    for fact in 0..min(plain.fact_count(), max_facts) {
      name = plain.fact_name(fact)
      verdict = index.verdict(line, fact)
      expect answer(edit index, line, name, verdict)
        == plain_report.answer(plain.line(number), name, plain.verdict(number, fact))

      found = index.routes(line, fact)
      for n, shown in routes(edit index, found, name) {
        steps = plain.route(number, fact, with_fact: n == 1)
        expect shown == (steps.map(it => plain_report.route(edit plain, it, name, n == 1)) else "")
      }
    }
  }

  expect listed.utf8_lossy() == plainly_listed
}

test "the example reads as it does in the plain design" { compare_with_plain(miller, max_facts: 4) }

test "random stories read as they do in the plain design" (seed: Int) {
  compare_with_plain(random_story(seed).source())
}

test "stories with many equally short routes read as they do in the plain design" {
  set_time_limit(120s)
  for seed in 0..6 {
    compare_with_plain(random_story(seed, max_scenes: 40, near_chance: 0.9).source(), max_facts: 2)
  }
}

test "unusual text reads as it does in the plain design" {
  long_name = "a_scene_with_a_name_that_is_much_longer_than_its_column"
  compare_with_plain(concat([
    "\u{feff}==château\r\n\u{a0} “Été”\u{3000}\r\n\t+ 秘密 秘密 b\r\n",
    "A\ttab, \u{7f} and \u{202e}.\n",
    "# {"long ".repeat(1000)}\n{"Long. ".repeat(1000)}\n{"Short.\n".repeat(105)}  + c\n",
    "-> {long_name}\u{a0}: Go\n+ b\n== {long_name}\n-> château",
  ]))
}

// Returns all that `lines`, `facts` and `ask --route` print about a story, for each line number.
fn all_answers(source: Str) -> Text {
  var index = index_of(source, 3), out = List<u8>()
  lines(edit index, bytes => out.extend(bytes))
  for number in 1..=source.count("\n") {
    line = index.find_line("{number}") else {
      out.extend("{number} is refused\n")
      continue
    }

    facts(edit index, line, bytes => out.extend(bytes))
    fact = index.find_fact("f0") else continue
    verdict = index.verdict(line, fact)
    out.extend(answer(edit index, line, "f0", verdict))
    found = index.routes(line, fact)
    out.extend(routes(edit index, found, "f0").join(""))
  }

  out.utf8_lossy()
}

test "a story's checks change no answer, any more than blank lines would" (seed: Int, indent: u8) {
  // Indenting gives the scenes waypoints, and a CR takes a line the slower way.
  (written, _) = random_story(seed).source_with_checks(seed)
  source = written.replace("\n", each("\n", "\r\n") + "  ".repeat(indent)).replace("Prose.", "?!")
  blanked = source.split('\n')
    .map(row => if row.trim() != "?!" and row.trim().get(0) is some('?' | '!') {
      ""
    } else {
      "{row}"
    })

  expect all_answers(source) == all_answers(blanked.join("\n"))
}
