part of records

// Why each line ends up with a record that has its verdicts, a scene at a time.

spec fn Records.is_packed(self) -> Bool {
  (@records.last()?.delta_end else 0) <= @deltas.size
    and (every record in @records { 0 <= record.delta_end <= @deltas.size })
    and every record in 1..@records.size { @records[record].base < record }
}

spec fn Records.is_closed(self) -> Bool {
  @is_packed() and (@records.last()?.delta_end else 0) == @deltas.size
}

// Adding records leaves the earlier ones as they were.
spec fn Records.is_kept_in(self, later: Records) -> Bool {
  @records.is_prefix_of(later.records) and every record in 0..@records.size {
    every fact: Int {
      later.verdict(record, fact) == @verdict(record, fact)
        and later.rise(record, fact) == @rise(record, fact)
    }
  }
}

proof fn adding_keeps(earlier: Records, later: Records) {
  require earlier.is_packed()
    and earlier.records.is_prefix_of(later.records)
    and earlier.deltas.is_prefix_of(later.deltas)
  claim earlier.is_kept_in(later)

  prove every record in 0..earlier.records.size {
    every fact: Int { later.rise(record, fact) == earlier.rise(record, fact) }
  }
}

// One reachable scene.
spec data Setting { story: Story, flow: Flow, scene: Int }

spec fn Setting.body_size(self) -> Int { truth.body_size(@story, @scene) }

spec fn Setting.size(self) -> Int { truth.scene_size(@story, @scene) }

spec fn Setting.now(self, position: Int, fact: Int) -> Verdict {
  truth.verdict(@story, @scene, position, fact)
}

spec fn Setting.before(self, position: Int, fact: Int) -> Verdict {
  verdict_before(@story, @flow, @scene, position, fact)
}

spec fn Setting.is_known_at(self, all: Records, record: Int, position: Int) -> Bool {
  0 <= record < all.records.size
    and every fact in 0..@story.fact_count { all.verdict(record, fact) == @now(position, fact) }
}

spec fn Setting.is_unchanged(self, position: Int) -> Bool {
  every fact in 0..@story.fact_count { @before(position, fact) == @now(position, fact) }
}

spec fn Setting.has_record(self, all: Records, record: Int) -> Bool {
  position = all.position(record)
  @is_known_at(all, record, position) and every fact in 0..@story.fact_count {
    all.rise(record, fact) == truth.change(@before(position, fact), @now(position, fact))
  }
}

spec fn SceneRecords.last_in_body(self) -> Int {
  if @first < @first_choice { @first_choice - 1 } else { Int(@heading) }
}

// The scene's lines have their records, as far as the one at `limit`.
spec fn Setting.has_lines(self, all: Records, own: SceneRecords, limit: Int) -> Bool {
  opaque

  last = min(limit, @body_size() - 1)
  0 <= limit
    and own.first <= own.first_choice <= own.end <= all.records.size
    and @is_known_at(all, own.heading, 0)
    and @is_known_at(all, own.last_in_body(), last)
    and (every record in own.first..own.end { @has_record(all, record) })
    and (every later in own.first..own.end {
      every earlier in own.first..later { all.position(earlier) < all.position(later) }
    })
    and (every record in own.first..own.first_choice { all.position(record) <= last })
    and (every record in own.first_choice..own.end {
      all.position(record) == @body_size() + record - own.first_choice
    })
    and (own.first_choice == own.end
      or (limit >= @size() and own.end - own.first_choice == @size() - @body_size()))
    and every position in 0..min(limit + 1, @size()) {
      @is_unchanged(position)
        or any record in own.first..own.end { all.position(record) == position }
    }
}

proof fn keeping_lines(
  setting: Setting,
  earlier: Records,
  later: Records,
  own: SceneRecords,
  limit: Int,
) {
  require setting.has_lines(earlier, own, limit) and earlier.is_kept_in(later)
  claim setting.has_lines(later, own, limit)
}

// The facts that are news after a line, of the reveals before `end`.
spec fn Setting.is_news(self, position: Int, end: Int, fact: Int) -> Bool {
  any number, found in @story.reveals {
    number < end
      and found.scene == @scene
      and found.position == position
      and found.fact == fact
      and truth.is_news(@story, number)
  }
}

proof fn the_next_line(setting: Setting, position: Int, fact: Int) {
  require setting.story.is_whole() and 0 <= position
  claim if setting.is_news(position, setting.story.reveals.size, fact) {
    position < setting.body_size()
      and setting.now(position, fact) is not :certain
      and setting.now(position + 1, fact) is :certain
  } else {
    setting.now(position + 1, fact) == setting.now(position, fact)
  }
}

proof fn skipping_lines(
  setting: Setting,
  all: Records,
  own: SceneRecords,
  limit: Int,
  further: Int,
) {
  require setting.story.is_whole()
    and setting.body_size() > 0
    and setting.has_lines(all, own, limit)
    and limit <= further
  require every number, found in setting.story.reveals {
    if found.scene == setting.scene and limit <= found.position < further {
      not truth.is_news(setting.story, number)
    }
  }

  require limit < setting.body_size() or limit >= setting.size()
  claim setting.has_lines(all, own, further)

  prove every position in limit..further + 1 {
    every fact in 0..setting.story.fact_count {
      setting.now(position, fact) == setting.now(limit, fact)
    }
  } by {
    if position > limit { the_next_line(setting, position - 1, fact) }
  }
}

// `later` has more records, from `start` on, for the lines after `position`, with that line's news.
spec fn Setting.has_news(self, later: Records, start: Int, position: Int, base: Int) -> Bool {
  every record in start..later.records.size {
    later.position(record) == position + 1 + record - start
      and later.records[record].base == base
      and every fact in 0..@story.fact_count {
        later.rise(record, fact)
          == if @is_news(position, @story.reveals.size, fact) {
            Verdict.certain
          } else {
            :impossible
          }
      }
  }
}

proof fn adding_news(
  setting: Setting,
  earlier: Records,
  later: Records,
  own: SceneRecords,
  more: SceneRecords,
  position: Int,
  limit: Int,
) {
  require setting.story.is_whole() and 0 <= position < setting.body_size() <= setting.size()
  require setting.has_lines(earlier, own, position)
    and own.end == earlier.records.size
    and earlier.is_kept_in(later)
  require setting.has_news(later, own.end, position, own.last_in_body())
  require more.heading == own.heading and more.first == own.first and more.end == later.records.size
  require if position + 1 < setting.body_size() {
    more.first_choice == more.end and more.end == own.end + 1 and limit == position + 1
  } else {
    more.first_choice == own.first_choice
      and more.end == own.end + setting.size() - setting.body_size()
      and limit == setting.size()
  }

  claim setting.has_lines(later, more, limit)

  keeping_lines(setting, earlier, later, own, position)
  prove every record in own.end..more.end {
    every fact in 0..setting.story.fact_count {
      later.verdict(record, fact) == setting.now(later.position(record), fact)
        and later.rise(record, fact) == truth.change(
          setting.before(later.position(record), fact),
          setting.now(later.position(record), fact),
        )
    }
  } by {
    the_next_line(setting, position, fact)
  }

  prove every line in position + 1..min(limit + 1, setting.size()) {
    any record in more.first..more.end { later.position(record) == line }
  } by {
    prove later.position(own.end + line - position - 1) == line
  }
}

// How far a scene's lines are settled, before one of its reveals.
spec fn Setting.limit(self, number: Int) -> Int {
  if number < @story.first_reveal(@scene + 1)
      and @story.reveals.get(number) is some(found)
      and found.position < @body_size() {
    Int(found.position)
  } else {
    @size()
  }
}

spec fn News.is_blank(self) -> Bool {
  every fact: Int { @writer.rise(fact) is :impossible }
}

spec fn Setting.has_flags(self, is_news: [Bool]) -> Bool {
  every number, found in @story.reveals {
    if found.scene == @scene { is_news.get(number) == truth.is_news(@story, number) }
  }
}

// The scene's records so far, if they run to the end of the list.
spec fn Records.own(self, heading: u32, first: u32, first_choice: u32) -> SceneRecords {
  SceneRecords { heading, first, first_choice, end: u32.wrap(@records.size) }
}

proof fn what_lines_give(setting: Setting, all: Records, own: SceneRecords, limit: Int) {
  require setting.has_lines(all, own, limit)
  claim own.first <= own.first_choice <= own.end <= all.records.size
    and own.last_in_body() < all.records.size
  claim own.heading < all.records.size and (own.first_choice == own.end or limit >= setting.size())
}

// The scenes of the first `count` places have their records.
spec fn Records.has_places(self, story: Story, flow: Flow, count: Int) -> Bool {
  @of_scene.size == flow.scene_places.size and every scene, place in flow.scene_places {
    setting = Setting { story, flow, scene }
    if place < count {
      setting.has_lines(self, @of_scene[scene], setting.size())
    } else {
      @of_scene[scene].heading == nothing
    }
  }
}

proof fn finding_a_base(story: Story, flow: Flow, all: Records, place: Int, base: Int) {
  require story.is_whole()
    and flow.is_of(story.choices)
    and 0 < place < flow.places.size
    and all.has_places(story, flow, place)
  require base == all.record_above(story, flow, flow.places[place])
  claim 0 <= base < all.records.size
  claim every fact in 0..story.fact_count {
    all.verdict(base, fact) == analysis.verdict_above(story, flow, place, fact)
  }

  here = flow.places[place]
  setting = Setting { story, flow, scene: flow.scene(here.dominator) }
  (own, position) = (all.of_scene[setting.scene], analysis.dominator_position(story, flow, place))
  prove setting.has_lines(all, own, setting.size()) and story.has_scene(setting.scene)
  if here.only_way_in != nothing {
    prove setting.body_size() <= position < setting.size()
    prove if own.first_choice < own.end {
      setting.has_record(all, base) and all.position(base) == position
    } else {
      setting.is_unchanged(position)
    }
  }
}

spec fn Records.record_above(self, story: Story, flow: Flow, place: Place) -> Int {
  scene = flow.scene(place.dominator)
  own = @of_scene.get(scene) else return 0
  if place.only_way_in == nothing or own.first_choice >= own.end { return own.last_in_body() }
  own.first_choice + place.only_way_in - (story.choices.starts.get(scene) else 0)
}

proof fn adding_a_heading(
  story: Story,
  flow: Flow,
  place: Int,
  earlier: Records,
  later: Records,
  base: u32,
  own: SceneRecords,
) {
  require story.is_whole() and flow.is_of(story.choices) and 0 <= place < flow.places.size
  require earlier.is_closed()
    and earlier.is_kept_in(later)
    and earlier.deltas.is_prefix_of(later.deltas)
  require (place == 0) == (earlier.records.size == 0)
    and (base < earlier.records.size or (place == 0 and base == 0))
  require every fact in 0..story.fact_count {
    earlier.verdict(base, fact) == analysis.verdict_above(story, flow, place, fact)
      and rise_in(later.deltas[earlier.deltas.size..], fact)
        == analysis.change_at(story, flow, place, fact)
  }

  require own.first == earlier.records.size
    and own.first_choice == own.end
    and own.end == later.records.size
  require if own.end == own.first {
    own.heading == base and later.deltas.size == earlier.deltas.size and place > 0
  } else {
    own.heading == own.first
      and own.end == own.first + 1
      and later.records[own.first].delta_end == later.deltas.size
      and later.records[own.first].position == 0
      and later.records[own.first].base == base
  }

  claim Setting { story, flow, scene: flow.scene(place) }.has_lines(later, own, 0)

  setting = Setting { story, flow, scene: flow.scene(place) }
  analysis.headings_only_rise(story, flow, place)
  prove every fact in 0..story.fact_count {
    later.verdict(own.heading, fact) == setting.now(0, fact)
      and if own.end == own.first {
        setting.before(0, fact) == setting.now(0, fact)
      } else {
        later.rise(own.first, fact) == truth.change(setting.before(0, fact), setting.now(0, fact))
      }
  }
}

proof fn adding_a_place(
  story: Story,
  flow: Flow,
  place: Int,
  earlier: Records,
  later: Records,
  own: SceneRecords,
  last: Records,
) {
  require flow.has_reachable_scenes(story.choices)
    and 0 <= place < flow.places.size
    and earlier.has_places(story, flow, place)
  require earlier.is_packed()
    and earlier.records.is_prefix_of(later.records)
    and earlier.deltas.is_prefix_of(later.deltas)
  require later.is_packed() and last.records == later.records and last.deltas == later.deltas
  require Setting { story, flow, scene: flow.scene(place) }.has_lines(
    later,
    own,
    truth.scene_size(story, flow.scene(place)),
  )
  require last.of_scene == earlier.of_scene.with_item_at(flow.scene(place), own)
  require own.first == earlier.records.size
    and own.end == later.records.size
    and earlier.only_rise(story.fact_count)
  claim last.has_places(story, flow, place + 1) and last.only_rise(story.fact_count)

  adding_keeps(earlier, last)
  prove every record in own.first..own.end {
    Setting { story, flow, scene: flow.scene(place) }.has_record(later, record)
  }

  prove every scene, at in flow.scene_places {
    if at <= place {
      Setting { story, flow, scene }.has_lines(
        last,
        last.of_scene[scene],
        truth.scene_size(story, scene),
      )
    }
  } by {
    keeping_lines(
      Setting { story, flow, scene },
      if at == place { later } else { earlier },
      last,
      last.of_scene[scene],
      truth.scene_size(story, scene),
    )
  }
}

// What `last_record` finds, if the positions rise.
proof fn finding_a_record(all: Records, own: SceneRecords, end: Int, position: Int) {
  require own.first <= end
  claim found_in(all, own, end, position, all.last_record(own, end, position))
  decreases end

  if own.first < end { finding_a_record(all, own, end - 1, position) }
}

spec fn found_in(all: Records, own: SceneRecords, end: Int, position: Int, found: Int) -> Bool {
  (found == own.heading and every record in own.first..end { all.position(record) > position })
    or (own.first <= found < end
      and all.position(found) <= position
      and every record in found + 1..end { all.position(record) > position })
}

proof fn looking_up_a_line(setting: Setting, all: Records, own: SceneRecords, position: Int) {
  require setting.has_lines(all, own, setting.size())
    and 0 <= position < setting.size()
    and setting.body_size() > 0
  claim setting.is_known_at(all, all.last_record(own, own.end, position), position)
  decreases position

  found = all.last_record(own, own.end, position)
  if position > 0 and not (own.first <= found < own.end and all.position(found) == position) {
    looking_up_a_line(setting, all, own, position - 1)
    finding_a_record(all, own, own.end, position - 1)
  }
}

proof fn all_lines_are_right(story: Story, flow: Flow, all: Records, scene: Int) {
  require story.is_whole()
    and flow.is_of(story.choices)
    and all.has_places(story, flow, flow.places.size)
  require 0 <= scene < story.scenes.size and walks.is_reachable(story.choices, scene)
  require all.records.size <= nothing
  claim all.has_scene(story, flow, scene)

  (setting, own) = (Setting { story, flow, scene }, all.of_scene[scene])
  prove story.has_scene(scene) and setting.has_lines(all, own, setting.size())
  prove every position in 0..setting.size() {
    setting.is_known_at(all, all.last_record(own, own.end, position), position)
  } by {
    looking_up_a_line(setting, all, own, position)
  }

  prove every record in own.first..own.end { setting.has_record(all, record) }
}

spec fn is_listed(facts: [u32], fact: Int) -> Bool {
  any listed in facts { listed == fact }
}

spec fn Setting.are_news(self, facts: [u32], position: Int, end: Int) -> Bool {
  every fact: Int { is_listed(facts, fact) == @is_news(position, end, fact) }
}

proof fn passing_a_reveal(setting: Setting, number: Int, listed: [u32], facts: [u32]) {
  require setting.story.is_whole() and setting.story.has_scene(setting.scene)
  require setting.story.first_reveal(setting.scene)
    <= number
    < setting.story.first_reveal(setting.scene + 1)
  require setting.are_news(listed, setting.limit(number), number)
  require facts
    == if truth.is_news(setting.story, number) {
      listed + [setting.story.reveals[number].fact]
    } else {
      listed
    }

  claim setting.are_news(facts, setting.limit(number), number + 1)
    and setting.limit(number) <= setting.limit(number + 1)
  claim facts.size == 0 or setting.limit(number) < setting.body_size()
  claim if setting.limit(number) < setting.limit(number + 1) {
    setting.are_news(facts, setting.limit(number), setting.story.reveals.size)
      and setting.are_news([], setting.limit(number + 1), number + 1)
      and every at, found in setting.story.reveals {
        if found.scene == setting.scene
            and setting.limit(number) <= found.position < setting.limit(number + 1)
            and truth.is_news(setting.story, at) {
          found.position == setting.limit(number) and is_listed(facts, found.fact)
        }
      }
  }
}
