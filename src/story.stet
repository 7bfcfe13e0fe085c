// Reads a story's text into a graph, a piece at a time, and keeps none of its prose.
//
//     == mill                    a scene's heading. The first scene is the opening
//     The wheel has stopped.     prose
//       + wheel_stopped          the facts that the line above reveals
//       ? rain                   a check, that a fact is certain before that line
//       ! miller_dead            or that it's impossible there
//     -> inn: Run for help       a choice, which leads to another scene
//     # a comment
//
// Headings, prose and choices are the story's *lines*, and a line's *position* counts from its
// scene's heading, which has 0. The heading and the prose are the scene's *body*. Scenes, choices
// and facts are numbered from 0, in the order of the text.
import masks
import ./check_list { Check, Gatherer, Wanted }
import ./groups { Groups }
import ./line_kinds { Place, is_plain_prose }
import ./mistakes { Mistake, Problem }
import ./names { Names }
import ./odd_breaks
import ./syntax

pub data Scene { body_size: u32 = 0, first_reveal: u32 }

// `offset` is where a heading is in the file, and `number` its line there, as an editor shows it.
pub data Heading {
  offset: Int,
  number: Int,
  name: u32 = 0,

  // How far below it the first choice is, or 0 if there's none or it's too far for these.
  bytes_to_choices: u16 = 0,
  numbers_to_choices: u16 = 0,
}

pub data Reveal { position: u32, scene: u32, fact: u32 }

// Where a line of a long scene is, so that a lookup doesn't have to read on from the heading.
pub data Waypoint { scene: Int, position: Int, offset: Int, number: Int }

// Every line begins within this many bytes of a heading or a waypoint.
pub const waypoint_spacing = 2048

// What the analysis needs.
pub data Story {
  scenes: List<Scene>,
  choices: Groups,  // for each scene, the scenes that its choices lead to
  reveals: List<Reveal>,
  fact_count: Size,
}

// What a lookup needs, to find a line or a name, and the lookups that the story itself asks for.
pub data Outline {
  headings: List<Heading>,
  waypoints: List<Waypoint>,
  scene_names: Names,       // numbered by their first mention, which may be in a choice
  named_scenes: List<u32>,  // 1 more than the scene that has each of those names
  fact_names: Names,
  checks: List<Check>,
}

// What the analysis takes for granted.
pub spec fn Story.is_whole(self) -> Bool {
  @choices.forms_graph()
    and @scenes.size == @choices.starts.size - 1
    and (every scene in 0..@scenes.size { @has_scene(scene) })
    and every number, found in @reveals {
      found.scene < @scenes.size
        and @first_reveal(found.scene) <= number < @first_reveal(found.scene + 1)
    }
}

pub spec fn Story.first_reveal(self, scene: Int) -> Int {
  @scenes.get(scene)?.first_reveal else @reveals.size
}

pub spec fn Story.has_scene(self, scene: Int) -> Bool {
  (first, end) = (@first_reveal(scene), @first_reveal(scene + 1))
  0 <= scene < min(@scenes.size, @choices.starts.size - 1)
    and @scenes[scene].body_size > 0
    and first <= end <= @reveals.size
    and every number in first..end {
      found = @reveals[number]
      found.scene == scene
        and found.fact < @fact_count
        and found.position
          < @scenes[scene].body_size + @choices.starts[scene + 1] - @choices.starts[scene]
        and every earlier in first..number { @reveals[earlier].position <= found.position }
    }
}

// The parser isn't proved, so this tests what it made.
pub fn Story.fits_together(self) -> Bool {
  claim if result { @is_whole() }

  if not @choices.is_graph() or @scenes.size != @choices.key_count() { return false }

  var number: Size = 0
  for scene, here in @scenes {
    invariant every earlier in 0..scene - 1 { @has_scene(earlier) }
    invariant scene == 0 or if @first_reveal(scene) == number { @has_scene(scene - 1) }
    invariant every earlier in 0..number {
      own = @reveals[earlier].scene
      own < scene
        and @first_reveal(own) <= earlier
        and (own + 1 == scene or earlier < @first_reveal(own + 1))
    }

    if here.body_size == 0 or here.first_reveal != number { return false }
    var position = u32(0)
    while @reveals.get(number) is some(found) and found.scene == scene {
      invariant every passed in here.first_reveal..number {
        own = @reveals[passed]
        own.scene == scene
          and own.fact < @fact_count
          and own.position <= position
          and own.position < here.body_size + @choices.starts[scene + 1] - @choices.starts[scene]
          and every earlier in here.first_reveal..passed {
            @reveals[earlier].position <= own.position
          }
      }

      if found.fact >= @fact_count or not position <= found.position < @scene_size(scene) {
        return false
      }

      (position, number) = (found.position, number + 1)
    }
  }

  number == @reveals.size
}

pub inline fn Story.reveals_in(self, scene: Int) -> [Reveal] {
  end = if @scenes.get(scene + 1) is some(next) { Int(next.first_reveal) } else { @reveals.size }
  @reveals[@scenes[scene].first_reveal..end]
}

// Counts a scene's lines.
pub fn Story.scene_size(self, scene: Int) -> Int {
  Int(@scenes[scene].body_size) + @choices.at(scene).size
}

// Fails with a `Mistake` if the text isn't a story.
pub fn parse(source: [u8]) -> (Story, Outline) {
  var parser = Parser.new()
  parser.add(source)
  parser.finish()
}

pub type Parser {
  unfinished_line: List<u8> = [],
  offset: Int = 0,  // where the next whole line begins
  number: Int = 1,  // and its number
  mistake: Mistake? = none,
  scenes: List<Scene> = [],
  headings: List<Heading> = [],
  choice_starts: List<u32> = [],
  targets: List<u32> = [],  // names, since the scene may be further down
  reveals: List<Reveal> = [],
  waypoints: List<Waypoint> = [],
  scene_names: Names = Names.new(),
  named_scenes: List<u32> = [],    // 0 until the name's heading is found
  first_mentions: List<Int> = [],  // each name's line number
  fact_names: Names = Names.new(),
  checks: Gatherer = Gatherer.new(),
  scene_size: Int = 0,       // the lines so far in the last scene
  size_at_comment: Int = 0,  // and those above its last comment, or 0 if it has none
  is_in_body: Bool = false,
  choice_count: u32 = 0,  // including those that are still to be looked up
  reveal_count: u32 = 0,
  next_waypoint: Int = 0,
  plain_prose_until: Int = 0,  // prose before this offset is allowed, and needs no waypoint
}

pub fn Parser.new() -> Parser { Parser {} }

pub fn Parser.facts_so_far(self) -> Size { @fact_names.count() }

// Reads the next bytes of the file, which may end anywhere. A mistake waits for `finish`, since
// text that isn't UTF-8 is reported ahead of any other, even from further down.
pub fn Parser.add(edit self, piece: [u8]) {
  last_break = piece.find_last('\n') else {
    @unfinished_line.extend(piece)
    return
  }

  first_break = piece.find_or_end('\n')
  @unfinished_line.extend(piece[..first_break + 1])
  @add_whole_lines(@unfinished_line.take())
  @add_whole_lines(piece[first_break + 1..last_break + 1])
  @unfinished_line.extend(piece[last_break + 1..])
}

pub fn Parser.finish(take self) -> (Story, Outline) {
  claim if succeeds { result.0.fact_count == result.1.fact_names.starts.size - 1 }

  @add("\n")
  if @mistake is some(mistake) { fail mistake }
  if @scenes.is_empty() { fail Mistake { line_number: 1, problem: :no_scene } }
  @end_body()

  unknown_scene = @named_scenes.find(0).map(name => Mistake {
    line_number: @first_mentions[name],
    problem: :unknown_scene(@scene_names.at(name).utf8_lossy()),
  })

  checks = @checks.finish(@fact_names) catch mistake {
    if unknown_scene is some(other) and other.line_number < mistake.line_number { fail other }
    fail mistake
  }

  if unknown_scene is some(mistake) { fail mistake }

  for edit target in @targets { target = @named_scenes[target] - 1 }
  @choice_starts.push(u32(@targets.size))
  story = Story {
    scenes: @scenes,
    choices: Groups { starts: @choice_starts, items: @targets },
    reveals: @reveals,
    fact_count: @fact_names.count(),
  }

  outline = Outline {
    headings: @headings,
    waypoints: @waypoints,
    scene_names: @scene_names,
    named_scenes: @named_scenes,
    fact_names: @fact_names,
    checks,
  }

  (story, outline)
}

fn Parser.add_whole_lines(edit self, text: [u8]) {
  if @mistake?.problem is some(:not_utf8) { return }

  checked = text.utf8() else {
    bad_byte = text.find_invalid_utf8() else panic("the text isn't UTF-8")
    @mistake = Mistake { line_number: @number + count_breaks(text[..bad_byte]), problem: :not_utf8 }
    return
  }

  if @mistake is none {
    first_number = @number
    lines = if @offset == 0 { checked.trim_prefix("\u{feff}") } else { checked }
    @offset += text.size - lines.size
    misread = odd_breaks.find_misread_line(lines)
    {
      @add_lines(lines[..misread?.start else lines.size])
      if misread?.problem is some(problem) { fail Mistake { line_number: @number, problem } }
    } catch mistake {
      (@mistake, @number) = (mistake, first_number)
    }
  }

  if @mistake is not none { @number += count_breaks(text) }
}

fn count_breaks(text: [u8]) -> Int { text.count(byte => byte == '\n') }

const block_size = 4096

// A name in a line. Looking one up has to wait for memory, so a block's are looked up together.
data Mention { name: [u8], number: Int, hash: u32, kind: MentionKind }

type MentionKind = heading(scene: u32) | choice | fact(position: u32, scene: u32)

fn Parser.add_lines(edit self, text: [u8]) {
  var breaks = [u16(0); block_size + 64], mentions = List<Mention>()
  var start = 0, number = @number
  first_offset = @offset
  for block in 0..text.size by block_size {
    count = find_breaks(text[block..].first_items(block_size), edit breaks)
    for at in breaks[..count] {
      end = block + at
      if is_plain_prose[text[start]] and first_offset + start < @plain_prose_until {
        // This shortcut does all that `add_line` would.
        @scene_size += 1
      } else if start < end {
        (@offset, @number) = (first_offset + start, number)
        @add_line(text[start..], end - start, edit mentions) catch problem {
          @look_up(mentions)
          fail Mistake { line_number: number, problem }
        }
      }

      (start, number) = (end + 1, number + 1)
    }

    @look_up(mentions)
    mentions.clear()
  }

  (@offset, @number) = (first_offset + start, number)
}

// Lists where a block's line feeds are, and returns their count.
simd fn find_breaks(block: [u8], edit breaks: [u16; block_size + 64]) -> Size {
  require block.size <= block_size

  var count: Size = 0, at: Size = 0
  while at + 64 <= block.size {
    var found = masks.bitmask_x64(k => block[at + k] == '\n')
    end = count + found.count_ones()

    // Writing four, however few there are, saves a branch that can't be predicted.
    loop {
      for edit entry in breaks[count..count + 4] {
        entry = u16(at + found.trailing_zeros())
        found = masks.clear_first_set_bit(found)
      }

      count += 4
      if found == 0 { break }
    }

    (count, at) = (end, at + 64)
  }

  for last in at..block.size {
    breaks[count] = u16(last)
    count += Int(block[last] == '\n')
  }

  count
}

// The line is the first `size` bytes of `rest`.
inline fn Parser.add_line(edit self, rest: [u8], size: Size, edit mentions: List<Mention>) {
  from rest

  // This is a shortcut for most headings and choices.
  if line_kinds.usual_name_size(rest) is some(name_size) and not @scenes.is_empty() {
    name = rest[3..3 + name_size]
    if rest[0] == '-' {
      @add_choice(name, edit mentions)
    } else {
      @add_heading(name, edit mentions)
    }

    return
  }

  text = syntax.trimmed(rest[..size])
  kind = line_kinds.kind_of(text)
  if line_kinds.refusal(text, kind, @place()) is some(problem) { fail problem }

  after_mark = text[kind.mark_size..]
  match kind {
    :blank => {}
    :comment => @size_at_comment = @scene_size
    :heading => @add_heading(syntax.trimmed(after_mark), edit mentions)
    :choice => @add_choice(syntax.trimmed(after_mark.cut(':').0), edit mentions)
    :facts => @add_reveals(after_mark, edit mentions)
    :check => @add_checks(if text[0] == '?' { :certain } else { :impossible }, after_mark)
    :prose => @count_line()
  }
}

inline fn Parser.place(self) -> Place {
  Place {
    is_in_scene: not @scenes.is_empty(),
    is_below_choice: not @is_in_body,
    is_below_comment: @size_at_comment == @scene_size,
  }
}

inline fn Parser.add_heading(edit self, name: [u8], edit mentions: List<Mention>) {
  from name

  @end_body()
  hash = @scene_names.prepare(name)
  mentions.push(Mention { name, number: @number, hash, kind: :heading(u32(@scenes.size)) })
  @scenes.push(Scene { first_reveal: @reveal_count })
  @headings.push(Heading { offset: @offset, number: @number })
  @choice_starts.push(@choice_count)
  (@scene_size, @size_at_comment) = (1, 0)
  @is_in_body = true
  @next_waypoint = @offset + waypoint_spacing
  @plain_prose_until = @next_waypoint
}

inline fn Parser.add_choice(edit self, name: [u8], edit mentions: List<Mention>) {
  from name

  mentions.push(Mention { name, number: @number, hash: @scene_names.prepare(name), kind: :choice })
  @choice_count += 1
  edit heading = @headings[@headings.size - 1]
  if @is_in_body and u16.of(@offset - heading.offset) is some(bytes) {
    (heading.bytes_to_choices, heading.numbers_to_choices) = (bytes, u16(@number - heading.number))
  }

  @end_body()
  @count_line()
}

fn Parser.add_reveals(edit self, names: [u8], edit mentions: List<Mention>) {
  from names

  for word in names.words() {
    name = syntax.trimmed(word)
    kind = MentionKind.fact(u32(@scene_size - 1), u32(@scenes.size - 1))
    mentions.push(Mention { name, number: @number, hash: @fact_names.prepare(name), kind })
    @reveal_count += 1
  }
}

fn Parser.add_checks(edit self, wanted: Wanted, names: [u8]) {
  for word in names.words() {
    name = syntax.trimmed(word)
    refuse_bad_fact_name(name)
    @checks.add(@scenes.size - 1, @scene_size - 1, wanted, name, @number)
  }
}

inline fn Parser.count_line(edit self) {
  if @offset >= @next_waypoint {
    scene = @scenes.size - 1
    @waypoints.push(Waypoint { scene, position: @scene_size, offset: @offset, number: @number })
    @next_waypoint = @offset + waypoint_spacing
    if @is_in_body { @plain_prose_until = @next_waypoint }
  }

  @scene_size += 1
}

inline fn Parser.end_body(edit self) {
  if @is_in_body { @scenes[@scenes.size - 1].body_size = u32(@scene_size) }
  (@is_in_body, @plain_prose_until) = (false, 0)
}

fn Parser.look_up(edit self, mentions: [Mention]) {
  for mention in mentions {
    match mention.kind {
      :choice => {
        name = @scene_name(mention)
        @targets.push(name)
      }
      :heading(scene) => {
        name = @scene_name(mention)
        if replace(edit @named_scenes[name], scene + 1) != 0 {
          fail Mistake {
            line_number: mention.number,
            problem: :repeated_scene(mention.name.utf8_lossy()),
          }
        }

        @headings[scene].name = name
      }
      :fact(position, scene) => {
        old_count = @fact_names.count()
        fact = @fact_names.number_of(mention.name, mention.hash)
        if fact == old_count {
          refuse_bad_fact_name(mention.name) catch problem {
            fail Mistake { line_number: mention.number, problem }
          }
        }

        @reveals.push(Reveal { position, scene, fact })
      }
    }
  }
}

inline fn Parser.scene_name(edit self, mention: Mention) -> u32 {
  name = @scene_names.number_of(mention.name, mention.hash)
  if name == @named_scenes.size {
    refuse_bad_name(mention.name) catch problem {
      fail Mistake { line_number: mention.number, problem }
    }

    @named_scenes.push(0)
    @first_mentions.push(mention.number)
  }

  name
}

fn refuse_bad_name(name: [u8]) {
  if not syntax.is_name(name) { fail Problem.bad_name(name.utf8_lossy()) }
}

fn refuse_bad_fact_name(name: [u8]) {
  refuse_bad_name(name)
  if syntax.is_punctuated(name) { fail Problem.punctuated_fact(name.utf8_lossy()) }
}
