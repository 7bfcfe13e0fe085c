// Reads a story's text into a graph, a piece at a time, and keeps none of its prose.
//
//     == mill                    a scene's heading. The first scene is the opening
//     The wheel has stopped.     prose
//       + wheel_stopped          the facts that the line above reveals
//     -> inn: Run for help       a choice, which leads to another scene
//     # a comment
//
// Headings, prose and choices are the story's *lines*, and a line's *position* counts from its
// scene's heading, which has 0. The heading and the prose are the scene's *body*. Scenes, choices
// and facts are numbered from 0, in the order of the text.
import masks
import ./groups { Groups }
import ./mistakes { Mistake, Problem }
import ./names { Names }
import ./syntax

// `offset` is where the heading is in the file, and `number` its line there, as an editor shows it.
pub data Scene { offset: Int, number: Int, body_size: Int = 0, name: u32, first_reveal: u32 }

pub data Reveal { position: Int, scene: u32, fact: u32 }

// Where a line of a long scene is, so that a lookup doesn't have to read on from the heading.
pub data Mark { scene: Int, position: Int, offset: Int, number: Int }

// Every line begins within this many bytes of a heading or a mark.
pub const mark_spacing = 2048

pub data Story {
  scenes: List<Scene>,
  choices: Groups,  // for each scene, the scenes that its choices lead to
  reveals: List<Reveal>,
  marks: List<Mark>,
  scene_names: Names,       // numbered by their first mention, which may be in a choice
  named_scenes: List<u32>,  // the scene that has each of those names
  fact_names: Names,
}

pub inline fn Story.reveals_in(self, scene: Int) -> [Reveal] {
  end = if @scenes.get(scene + 1) is some(next) { Int(next.first_reveal) } else { @reveals.size }
  @reveals[@scenes[scene].first_reveal..end]
}

// Counts a scene's lines.
pub fn Story.scene_size(self, scene: Int) -> Int {
  @scenes[scene].body_size + @choices.at(scene).size
}

// Fails with a `Mistake` if the text isn't a story.
pub fn parse(source: [u8]) -> Story {
  var parser = Parser.new()
  parser.add(source)
  parser.finish()
}

pub type Parser {
  unfinished_line: List<u8> = [],
  offset: Int = 0,  // where the next whole line begins
  number: Int = 1,  // and its number
  mistake: Mistake? = none,
  scenes: List<Scene> = [],
  choice_starts: List<u32> = [],
  targets: List<u32> = [],  // names, since the scene may be further down
  reveals: List<Reveal> = [],
  marks: List<Mark> = [],
  scene_names: Names = Names.new(),
  named: List<Named> = [],
  fact_names: Names = Names.new(),
  scene_size: Int = 0,  // the lines so far in the last scene
  takes_prose: Bool = false,
  next_mark: Int = 0,
}

// What's known so far of a scene's name.
type Named = scene(u32) | first_chosen_at(Int)

pub fn Parser.new() -> Parser { Parser {} }

// Reads the next bytes of the file, which may end anywhere. A mistake waits for `finish`, since
// text that isn't UTF-8 is reported ahead of any other, even from further down.
pub fn Parser.add(edit self, piece: [u8]) {
  last_break = piece.find_last('\n') else {
    @unfinished_line.extend(piece)
    return
  }

  first_break = piece.find_or_end('\n')
  @unfinished_line.extend(piece[..first_break + 1])
  @add_whole_lines(@unfinished_line.take())
  @add_whole_lines(piece[first_break + 1..last_break + 1])
  @unfinished_line.extend(piece[last_break + 1..])
}

pub fn Parser.finish(take self) -> Story {
  @add("\n")
  if @mistake is some(mistake) { fail mistake }
  if @scenes.is_empty() { fail Mistake { line_number: 1, problem: :no_scene } }
  @end_body()

  var named_scenes = List.filled(@named.size, u32(0))
  for name, named in @named {
    named_scenes[name] = match named {
      :scene(scene) => scene
      :first_chosen_at(line_number) => fail Mistake {
        line_number,
        problem: :unknown_scene(@scene_names.at(name).utf8_lossy()),
      }
    }
  }

  for edit target in @targets { target = named_scenes[target] }
  @choice_starts.push(u32(@targets.size))
  Story {
    scenes: @scenes,
    choices: Groups { starts: @choice_starts, items: @targets },
    reveals: @reveals,
    marks: @marks,
    scene_names: @scene_names,
    named_scenes,
    fact_names: @fact_names,
  }
}

fn Parser.add_whole_lines(edit self, text: [u8]) {
  if @mistake?.problem is some(:not_utf8) { return }

  if text.utf8() is none {
    bad_byte = text.find_invalid_utf8() else panic("the text isn't UTF-8")
    @mistake = Mistake { line_number: @number + count_breaks(text[..bad_byte]), problem: :not_utf8 }
  }

  if @mistake is none {
    first_number = @number
    lines = if @offset == 0 { text.strip_prefix("\u{feff}") else text } else { text }
    @offset += text.size - lines.size
    @add_lines(lines) catch problem {
      @mistake = Mistake { line_number: @number, problem }
      @number = first_number
    }
  }

  if @mistake is not none { @number += count_breaks(text) }
}

fn count_breaks(text: [u8]) -> Int { text.count(byte => byte == '\n') }

const block_size = 4096

fn Parser.add_lines(edit self, text: [u8]) {
  var breaks = [u16(0); block_size + 64], start = 0
  for block in 0..text.size by block_size {
    count = find_breaks(text[block..].first_items(block_size), edit breaks)
    for at in breaks[..count] {
      end = block + at
      @add_line(syntax.trimmed(text[start..end]))
      @offset += end + 1 - start
      @number += 1
      start = end + 1
    }
  }
}

// Lists where a block's line feeds are, and returns their count.
simd fn find_breaks(block: [u8], edit breaks: [u16; block_size + 64]) -> Size {
  require block.size <= block_size

  var count: Size = 0, at: Size = 0
  while at + 64 <= block.size {
    var found = masks.bitmask_x64(k => block[at + k] == '\n')
    end = count + found.count_ones()

    // Writing four, however few there are, saves a branch that can't be predicted.
    loop {
      for edit entry in breaks[count..count + 4] {
        entry = u16(at + found.trailing_zeros())
        found = masks.clear_first_set_bit(found)
      }

      count += 4
      if found == 0 { break }
    }

    (count, at) = (end, at + 64)
  }

  for last in at..block.size {
    breaks[count] = u16(last)
    count += Int(block[last] == '\n')
  }

  count
}

inline fn Parser.add_line(edit self, text: [u8]) {
  match text.first() else return {
    '#' => {}
    '=' => @add_heading(text)
    '-' if text.starts_with("->") => @add_choice(text[2..])
    '+' => @add_reveals(text[1..])
    else => {
      if not @takes_prose { fail @unless_before_scenes(:prose_after_choice) }
      @count_line()
    }
  }
}

fn Parser.add_heading(edit self, text: [u8]) {
  // Reading a mistyped "= inn" or "=> inn" as prose would silently change the routes.
  written = text.strip_prefix("==") else fail @unless_before_scenes(:bad_heading)
  name = @scene_name(written)
  if @named[name] is :scene(_) {
    fail Problem.repeated_scene(@scene_names.at(name).utf8_lossy())
  }

  @end_body()
  @named[name] = :scene(u32(@scenes.size))
  @scenes.push(Scene { offset: @offset, number: @number, name, first_reveal: u32(@reveals.size) })
  @choice_starts.push(u32(@targets.size))
  (@scene_size, @takes_prose, @next_mark) = (1, true, @offset + mark_spacing)
}

fn Parser.add_choice(edit self, text: [u8]) {
  if @scenes.is_empty() { fail Problem.no_scene }

  name = @scene_name(text.cut(':').0)
  @targets.push(name)
  @end_body()
  @count_line()
}

fn Parser.add_reveals(edit self, names: [u8]) {
  if @scenes.is_empty() { fail Problem.no_scene }
  if names.is_empty() { fail Problem.no_facts }

  for word in names.words() {
    name = syntax.trimmed(word)
    check_name(name)
    fact = @fact_names.number_of(name)
    @reveals.push(Reveal { position: @scene_size - 1, scene: u32(@scenes.size - 1), fact })
  }
}

// Returns the number of the name in a heading or a choice.
inline fn Parser.scene_name(edit self, written: [u8]) -> u32 {
  name = syntax.trimmed(written.strip_prefix(" ") else written)
  number = @scene_names.number_of(name)
  if number == @named.size {
    check_name(name)
    @named.push(:first_chosen_at(@number))
  }

  number
}

inline fn Parser.count_line(edit self) {
  if @offset >= @next_mark {
    scene = @scenes.size - 1
    @marks.push(Mark { scene, position: @scene_size, offset: @offset, number: @number })
    @next_mark = @offset + mark_spacing
  }

  @scene_size += 1
}

inline fn Parser.end_body(edit self) {
  if @takes_prose { @scenes[@scenes.size - 1].body_size = @scene_size }
  @takes_prose = false
}

fn Parser.unless_before_scenes(self, problem: Problem) -> Problem {
  if @scenes.is_empty() { :no_scene } else { problem }
}

fn check_name(name: [u8]) {
  if not syntax.is_name(name) { fail Problem.bad_name(name.utf8_lossy()) }
}
