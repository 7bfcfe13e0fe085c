import system { FakeDisk }
import ./indexer
import ./model { Model, random_story }
import ./pages
import ./story

with Fs, Disk, FileInfo, FileControl = FakeDisk.new()

fn open(contents: [u8]) -> Index {
  var file = List<u8>()
  pages.write(contents, bytes => file.extend(bytes))
  Fs.files["index"] = file
  Index.open("index")
}

fn index_of(source: Str) -> Index { open(indexer.build(story.parse(source)).contents) }

test "every lookup agrees with the model" (seed: Int) {
  model = random_story(seed)
  var index = index_of(model.source())
  expect index.line_count() == model.lines.size and index.fact_count() == model.fact_count
  for fact in 0..model.fact_count {
    expect index.find_fact("f{fact}") == fact
    for line, expected in model.verdicts(fact) { expect index.verdict(line, fact) == expected }
  }
}

test "every line is found by its number, and by its scene" (seed: Int) {
  model = random_story(seed)
  var index = index_of(model.source()), scene = "", position: Size = 0
  for line, written in model.lines {
    if written.text.strip_prefix("== ") is some(name) { (scene, position) = (name, 0) }
    expect index.line(line) == Line { number: 2 * line + 1, scene, position, text: written.text }
    expect index.find_line("{2 * line + 1}") == line and index.find_line("{2 * line + 2}") is none
    expect index.find_line("{scene}:{position}") == line
    position += 1
  }
}

test "what isn't in the story isn't found" {
  var index = index_of("== mill\nQuiet.\n+ key\n== église\n== Inn")
  expect index.find_line("mill") == 0 and index.find_line("église") == 2
  expect index.find_line("Inn") == 3
  for reference in ["", "0", "6", "mil", "zoo", "mill:", "mill:2", "mill:-1", "Inn:1", "key"] {
    expect index.find_line(reference) is none
  }

  expect index.find_line("mill:99999999999999999999") is none
  for name in ["", "a", "Key", "keys", "mill"] { expect index.find_fact(name) is none }
}
