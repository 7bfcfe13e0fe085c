// Turns the dominator tree into the tree of *records* that an index stores.
//
// A line with no changes shares its dominator's record, so a lookup only visits the dominators
// where something changed. Record 0 is the opening's, and is added to a state where nothing is
// known. A few records also have a snapshot, at which a lookup can stop.
part proofs/records

import ./analysis { Analysis, verdict_above }
import ./dominators { nothing }
import ./flow { Flow, Place }
import ./snapshot
import ./story { Story }
import ./truth
import ./verdicts { DeltaWriter, Run, Verdict, higher, read_delta, rise_in, rise_in_runs }
import ./walks

pub data Records { records: List<Record>, of_scene: List<SceneRecords>, deltas: List<u8> }

// Its delta begins where the last record's ends, and is added to the earlier record `base`.
// `position` is that of its line in its scene.
pub data Record { delta_end: Int, position: u32, base: u32 }

// The records that belong to a scene's own lines are those from `first` up to `end`.
pub data SceneRecords {
  heading: u32 = nothing,  // maybe its dominator's, and `nothing` if the scene is unreachable
  first: u32 = 0,
  first_choice: u32 = 0,  // each choice has a record from here, unless this is `end`
  end: u32 = 0,
}

// The highest verdict that a fact has in a record's delta, or in those that it's added to.
pub spec fn Records.verdict(self, record: Int, fact: Int) -> Verdict {
  decreases record

  if not 0 <= record < @records.size { return :impossible }

  base = @records[record].base
  higher(@rise(record, fact), if base < record { @verdict(base, fact) } else { :impossible })
}

pub spec fn Records.position(self, record: Int) -> Int { @records.get(record)?.position else -1 }

// What a record's own delta says of a fact.
pub spec fn Records.rise(self, record: Int, fact: Int) -> Verdict {
  if not 0 <= record < @records.size { return :impossible }

  start = if record == 0 { 0 } else { @records[record - 1].delta_end }
  end = @records[record].delta_end
  if 0 <= start <= end <= @deltas.size { rise_in(@deltas[start..end], fact) } else { :impossible }
}

// The record that a lookup starts from: the last of the scene's that isn't below the line, or else
// its heading's.
pub spec fn Records.last_record(self, own: SceneRecords, end: Int, position: Int) -> Int {
  decreases end

  if end <= own.first { return own.heading }
  if @position(end - 1) <= position { end - 1 } else { @last_record(own, end - 1, position) }
}

pub spec fn Records.are_of(self, story: Story, flow: Flow) -> Bool {
  @of_scene.size == story.scenes.size
    and (every record in 1..@records.size { @records[record].base < record })
    and @only_rise(story.fact_count)
    and every scene in 0..story.scenes.size { @has_scene(story, flow, scene) }
}

pub spec fn Records.has_scene(self, story: Story, flow: Flow, scene: Int) -> Bool {
  own = @of_scene.get(scene) else return false
  if not walks.is_reachable(story.choices, scene) { return own.heading == nothing }

  own.heading < min(@records.size, nothing)
    and own.first <= own.end <= @records.size
    and @has_verdicts(story, scene)
    and @has_changes(story, flow, scene)
}

// Each of a scene's lines has the verdicts that the rules give it.
pub spec fn Records.has_verdicts(self, story: Story, scene: Int) -> Bool {
  own = @of_scene.get(scene) else return false
  every position in 0..truth.scene_size(story, scene) {
    every fact in 0..story.fact_count {
      @verdict(@last_record(own, own.end, position), fact)
        == truth.verdict(story, scene, position, fact)
    }
  }
}

// A scene's records are in the order of its lines, and each stores just what differs from its
// line's dominator. A line that has none doesn't differ.
pub spec fn Records.has_changes(self, story: Story, flow: Flow, scene: Int) -> Bool {
  own = @of_scene.get(scene) else return false
  (every record in own.first + 1..own.end { @position(record - 1) < @position(record) })
    and every position in 0..truth.scene_size(story, scene) {
      every fact in 0..story.fact_count {
        change = truth.change(
          verdict_before(story, flow, scene, position, fact),
          truth.verdict(story, scene, position, fact),
        )
        (every record in own.first..own.end {
          if @position(record) == position { @rise(record, fact) == change }
        })
          and (change is :impossible
            or any record in own.first..own.end { @position(record) == position })
      }
    }
}

// So a lookup can stop at the first delta that has its fact.
pub spec fn Records.only_rise(self, fact_count: Int) -> Bool {
  every record in 0..@records.size {
    every fact in 0..fact_count {
      @rise(record, fact) is :impossible or @rise(record, fact) == @verdict(record, fact)
    }
  }
}

// The verdict just before a line's dominator. Below a heading, that's the nearest line above it in
// the scene's body.
spec fn verdict_before(story: Story, flow: Flow, scene: Int, position: Int, fact: Int) -> Verdict {
  if position == 0 {
    return verdict_above(story, flow, flow.scene_places.get(scene) else 0, fact)
  }

  truth.verdict(story, scene, min(position, truth.body_size(story, scene)) - 1, fact)
}

pub fn Records.of(story: Story, flow: Flow) -> Records {
  proved require story.is_whole() and flow.is_of(story.choices)
  claim result.are_of(story, flow) by {
    prove every scene in 0..story.scenes.size { result.has_scene(story, flow, scene) } by {
      if walks.is_reachable(story.choices, scene) {
        all_lines_are_right(story, flow, result, scene)
      }
    }
  }

  var all = Records {
    records: [],
    of_scene: List.filled(story.scenes.size, SceneRecords {}),
    deltas: [],
  }

  var analysis = Analysis.new(story, flow), news = News {}
  for place, here in flow.places {
    // The earlier places have their records, and a place's dominator is one of them.
    invariant all.has_places(story, flow, place) and all.only_rise(story.fact_count)

    spec earlier = all
    first = u32(all.records.size)
    delta_start = all.deltas.size
    analysis.visit(story, flow, place, edit all.deltas)
    base = if place == 0 { u32(0) } else { all.above_heading(story, flow, here) }
    prove if place > 0 {
      base < earlier.records.size and every fact in 0..story.fact_count {
        earlier.verdict(base, fact) == verdict_above(story, flow, place, fact)
      }
    } by {
      finding_a_base(story, flow, earlier, place, base)
    }

    heading = if place == 0 or all.deltas.size > delta_start { all.add(0, base) } else { base }
    proof adding_keeps(earlier, all)
    proof adding_a_heading(
      story,
      flow,
      place,
      earlier,
      all,
      base,
      all.own(heading, first, u32.wrap(all.records.size)),
    )
    first_choice = all.add_below_heading(
      story,
      here.scene,
      heading,
      analysis.is_news,
      edit news,
      proof_only(flow),
      proof_only(first),
    )
    spec later = all
    all.of_scene[here.scene] = SceneRecords {
      heading,
      first,
      first_choice,
      end: u32(all.records.size),
    }

    proof adding_a_place(story, flow, place, earlier, later, all.of_scene[here.scene], all)
  }

  all
}

// The facts that one line makes certain.
type News { facts: List<u32> = [], writer: DeltaWriter = DeltaWriter.new() }

// What a line reveals is news to the next line of prose, or else to each choice. Adds those lines'
// records, and returns where the choices' begin.
inline fn Records.add_below_heading(
  edit self,
  story: Story,
  scene: Int,
  heading: u32,
  is_news: [Bool],
  edit news: News,
  flow: ProofOnly<Flow>,
  first: ProofOnly<u32>,
) -> u32 {
  proved require story.is_whole()
    and story.has_scene(scene)
    and Setting { story, flow, scene }.has_flags(is_news)
  proved require news.is_blank()
    and news.facts.is_empty()
    and @is_closed()
    and @records.size <= nothing
  proved require Setting { story, flow, scene }.has_lines(
    self,
    @own(heading, first, u32.wrap(@records.size)),
    0,
  )
  proved require @own(heading, first, u32.wrap(@records.size)).last_in_body() == heading
  claim news.is_blank() and news.facts.is_empty() and @is_closed() and @records.size <= nothing
  claim (old @records).is_prefix_of(@records) and (old @deltas).is_prefix_of(@deltas)
  claim Setting { story, flow, scene }.has_lines(
    self,
    @own(heading, first, result),
    truth.scene_size(story, scene),
  )

  var base = heading, first_choice = u32(@records.size)
  reveals = story.reveals_in(scene)
  spec (setting, start) = (Setting { story, flow, scene }, story.first_reveal(scene))
  prove reveals == story.reveals[start..story.first_reveal(scene + 1)]
  for number, found in reveals {
    invariant news.is_blank() and @is_closed() and @records.size <= nothing
    invariant (old @records).is_prefix_of(@records) and (old @deltas).is_prefix_of(@deltas)
    invariant base == @own(heading, first, first_choice).last_in_body()

    spec (earlier, own, listed) = (self, @own(heading, first, first_choice), news.facts)
    spec (limit, further) = (setting.limit(start + number), setting.limit(start + number + 1))
    proof what_lines_give(setting, self, own, limit)
    if is_news[story.scenes[scene].first_reveal + number] { news.facts.push(found.fact) }
    proof passing_a_reveal(setting, start + number, listed, news.facts)
    if news.facts.is_empty() or reveals.get(number + 1)?.position == found.position {
      proof skipping_lines(setting, self, own, limit, further)
      continue
    }

    news.facts.sort()
    prove setting.are_news(news.facts, limit, story.reveals.size) and limit == found.position
    next = found.position + 1
    if next < story.scenes[scene].body_size {
      base = @add_news(edit news, next, base)
      first_choice = base + 1
    } else {
      for position in next..u32(story.scene_size(scene)) {
        invariant @records.size == own.end + position - next
          and setting.has_news(self, own.end, limit, base)

        _ = @add_news(edit news, position, base)
      }
    }

    spec settled = if next < setting.body_size() { Int(next) } else { setting.size() }
    proof adding_news(
      setting,
      earlier,
      self,
      own,
      @own(heading, first, first_choice),
      limit,
      settled,
    )
    proof skipping_lines(setting, self, @own(heading, first, first_choice), settled, further)
    news.facts.clear()
  }

  first_choice
}

fn Records.add_news(edit self, edit news: News, position: u32, base: u32) -> u32 {
  proved require news.is_blank() and @is_closed() and base < @records.size
  claim news.is_blank()
    and news.facts == old news.facts
    and @is_closed()
    and @records.size <= nothing
  claim (old self).is_kept_in(self) and (old @deltas).is_prefix_of(@deltas)
  claim result == old @records.size and @records.size == result + 1
  claim @position(result) == position and @records[result].base == base
  claim every fact: Int {
    @rise(result, fact) == if is_listed(news.facts, fact) { Verdict.certain } else { :impossible }
  }

  for done, fact in news.facts {
    invariant every other: Int {
      news.writer.rise(other)
        == if is_listed(news.facts[..done], other) { Verdict.certain } else { :impossible }
    }

    news.writer.add(Run { start: fact, end: Int(fact) + 1, is_certain: true })
  }

  news.writer.move_to(edit @deltas)
  record = @add(position, base)
  record
}

// Adds the record of the delta that has just been added.
inline fn Records.add(edit self, position: u32, base: u32) -> u32 {
  @records.push(Record { delta_end: @deltas.size, position, base })
  u32(@records.size) - 1  // so that no record is `nothing`
}

// Returns the record of the line that dominates a heading.
inline fn Records.above_heading(self, story: Story, flow: Flow, place: Place) -> u32 {
  claim result == @record_above(story, flow, place)

  scene = flow.places[place.dominator].scene
  own = @of_scene[scene]
  if place.only_way_in != nothing and own.first_choice < own.end {
    own.first_choice + (place.only_way_in - story.choices.starts[scene])
  } else if own.first < own.first_choice {
    own.first_choice - 1
  } else {
    own.heading
  }
}

pub data Snapshots {
  numbers: List<u32>,  // for each record, 1 more than the number of its snapshot, or 0 for none
  bytes: List<u8> = [],
  count: u32 = 0,
}

// Says whether each snapshot has its record's verdict on every fact.
pub spec fn Snapshots.agree_with(self, records: Records, fact_count: Size) -> Bool {
  @numbers.size == records.records.size
    and @bytes.size == @count * snapshot.size_for(fact_count)
    and (every number in @numbers { number <= @count })
    and every record, number in @numbers {
      every fact in 0..fact_count {
        if number > 0 {
          @verdict(number - 1, fact_count, fact) == records.verdict(record, fact)
        }
      }
    }
}

pub spec fn Snapshots.verdict(self, number: Int, fact_count: Size, fact: Int) -> Verdict {
  start = number * snapshot.size_for(fact_count)
  snapshot.verdict_of(@bytes, start * snapshot.facts_per_byte + fact)
}

// Counts the deltas from a record up to the nearest one that has a snapshot, or else the opening.
pub spec fn chain_length(records: [Record], has_snapshot: [Bool], record: Int) -> Int {
  decreases record

  if not 0 <= record < records.size or has_snapshot.get(record) == true { return 0 }

  base = records[record].base
  if base < record { 1 + chain_length(records, has_snapshot, base) } else { 1 }
}

// Makes the snapshots that are needed for no lookup to read more than `max_deltas` deltas.
pub fn Records.snapshots(self, fact_count: Size, max_deltas: Size) -> Snapshots {
  proved require every record in 1..@records.size { @records[record].base < record }
  claim result.agree_with(self, fact_count)

  // No lookup reads a long chain, and that takes few snapshots.
  claim every record in 0..@records.size {
    fact_count == 0 or chain_length(@records, result.numbers.map(n => n > 0), record) <= max_deltas
  }

  claim result.count * (max_deltas + 1) <= @records.size

  var snapshots = Snapshots { numbers: List.filled(@records.size, 0) }
  if fact_count == 0 { return snapshots }

  chosen = choose_snapshots(@records, max_deltas)
  for done, record in chosen {
    invariant snapshots.agree_with(self, fact_count) and snapshots.count == done
    invariant every earlier in chosen[..done] { snapshots.numbers[earlier] > 0 }

    @add_snapshot(record, fact_count, edit snapshots)
  }

  snapshots
}

// Works from the leaves up, and chooses a record only when a chain below it would be too long. So
// there's at most one snapshot for every `max_deltas + 1` records. Choosing by depth would be
// simpler, but could give one to each of a hub's thousand choices.
fn choose_snapshots(records: [Record], max_deltas: Size) -> List<Int> {
  proved require every record in 1..records.size { records[record].base < record }
  claim every record in result { 0 <= record < records.size }
  claim every has_snapshot: List<Bool> {
    if every record in result { has_snapshot.get(record) == true } {
      every record in 0..records.size { chain_length(records, has_snapshot, record) <= max_deltas }
    }
  }

  claim result.size * (max_deltas + 1) <= records.size

  // The most deltas that a lookup has read by the time that it gets to each record.
  var deltas_read = List.filled(records.size, u32(0)), chosen = List<Int>()
  for number, record in reverse records {
    invariant every count in deltas_read { count <= max_deltas }
    invariant every other in number..records.size {
      chosen.has(other)
        or if other == 0 {
          deltas_read[0] < max_deltas
        } else {
          deltas_read[records[other].base] > deltas_read[other]
        }
    }

    invariant deltas_read[..number].sum() + chosen.size * (max_deltas + 1) <= records.size - number

    if deltas_read[number] == max_deltas {
      chosen.push(number)
    } else if number > 0 {
      deltas_read[record.base] = max(deltas_read[record.base], deltas_read[number] + 1)
    }
  }

  prove every has_snapshot: List<Bool> {
    if every record in chosen { has_snapshot.get(record) == true } {
      every record in 0..records.size {
        chain_length(records, has_snapshot, record) + deltas_read[record] <= max_deltas
      }
    }
  }

  chosen.reverse()
  chosen
}

// Makes a record's snapshot, from its chain of deltas and the nearest of the earlier snapshots.
fn Records.add_snapshot(self, record: Int, fact_count: Size, edit snapshots: Snapshots) {
  proved require snapshots.agree_with(self, fact_count)
  proved require every other in 1..@records.size { @records[other].base < other }
  claim snapshots.agree_with(self, fact_count) and snapshots.count == old snapshots.count + 1
  claim snapshots.numbers == (old snapshots.numbers).with_item_at(record, snapshots.count)

  size = snapshot.size_for(fact_count)
  start = snapshots.bytes.size
  snapshots.bytes.grow_by(size, 0)

  var runs = List<Run>(), link = record
  loop {
    invariant every fact in 0..fact_count {
      higher(rise_in_runs(runs, fact), @verdict(link, fact)) == @verdict(record, fact)
    }

    if snapshots.numbers[link] > 0 {
      snapshots.bytes.copy_items((Int(snapshots.numbers[link]) - 1) * size, start, size)
      break
    }

    runs.append(read_delta(@delta(link), fact_count) catch _ { panic("a new delta can be read") })
    if link == 0 { break }
    link = @records[link].base
  }

  snapshot.add_delta(edit snapshots.bytes[start..], runs)

  snapshots.count += 1
  snapshots.numbers[record] = snapshots.count
}

pub inline fn Records.delta_start(self, record: Int) -> Int {
  if record == 0 { 0 } else { @records[record - 1].delta_end }
}

pub inline fn Records.delta(self, record: Int) -> [u8] {
  @deltas[@delta_start(record)..@records[record].delta_end]
}
