// Turns the dominator tree into the tree of *records* that an index stores.
//
// A line with no changes shares its dominator's record, so a lookup only visits the dominators
// where something changed. Record 0 is the opening's, and is added to a state where nothing is
// known. A few records also have a snapshot, at which a lookup can stop.
import ./analysis { Analysis }
import ./dominators { nothing }
import ./flow { Flow, Place }
import ./snapshot
import ./story { Story }
import ./verdicts { DeltaWriter, Run, Verdict, higher, read_delta, rise_in, rise_in_runs }

pub data Records { records: List<Record>, of_scene: List<SceneRecords>, deltas: List<u8> }

// Its delta begins where the last record's ends, and is added to the earlier record `base`.
// `position` is that of its line in its scene.
pub data Record { delta_end: Int, position: u32, base: u32 }

// The records that belong to a scene's own lines are those from `first` up to `end`.
pub data SceneRecords {
  heading: u32 = nothing,  // maybe its dominator's, and `nothing` if the scene is unreachable
  first: u32 = 0,
  first_choice: u32 = 0,  // each choice has a record from here, unless this is `end`
  end: u32 = 0,
}

// The highest verdict that a fact has in a record's delta, or in those that it's added to.
pub spec fn Records.verdict(self, record: Int, fact: Int) -> Verdict {
  decreases record

  if not 0 <= record < @records.size { return :impossible }

  base = @records[record].base
  higher(@rise(record, fact), if base < record { @verdict(base, fact) } else { :impossible })
}

// What a record's own delta says of a fact.
pub spec fn Records.rise(self, record: Int, fact: Int) -> Verdict {
  if not 0 <= record < @records.size { return :impossible }

  start = if record == 0 { 0 } else { @records[record - 1].delta_end }
  end = @records[record].delta_end
  if 0 <= start <= end <= @deltas.size { rise_in(@deltas[start..end], fact) } else { :impossible }
}

pub fn Records.of(story: Story, flow: Flow) -> Records {
  proved require story.is_whole() and flow.is_of(story.choices)

  var all = Records {
    records: [],
    of_scene: List.filled(story.scenes.size, SceneRecords {}),
    deltas: [],
  }

  var analysis = Analysis.new(story, flow), news = News {}
  for place, here in flow.places {
    invariant analysis.is_at(story, flow, place)

    first = u32(all.records.size)
    delta_start = all.deltas.size
    analysis.visit(story, flow, place, edit all.deltas)
    base = if place == 0 { u32(0) } else { all.above_heading(story, flow, here) }
    heading = if place == 0 or all.deltas.size > delta_start { all.add(0, base) } else { base }
    first_choice = all.add_below_heading(story, here.scene, heading, analysis.is_news, edit news)
    all.of_scene[here.scene] = SceneRecords {
      heading,
      first,
      first_choice,
      end: u32(all.records.size),
    }
  }

  all
}

// The facts that one line makes certain.
type News { facts: List<u32> = [], writer: DeltaWriter = DeltaWriter.new() }

// What a line reveals is news to the next line of prose, or else to each choice. Adds those lines'
// records, and returns where the choices' begin.
inline fn Records.add_below_heading(
  edit self,
  story: Story,
  scene: Int,
  heading: u32,
  is_news: [Bool],
  edit news: News,
) -> u32 {
  var base = heading, first_choice = u32(@records.size)
  reveals = story.reveals_in(scene)
  for number, found in reveals {
    if is_news[story.scenes[scene].first_reveal + number] { news.facts.push(found.fact) }
    if news.facts.is_empty() or reveals.get(number + 1)?.position == found.position { continue }

    news.facts.sort()
    next = found.position + 1
    if next < story.scenes[scene].body_size {
      base = @add_news(edit news, next, base)
      first_choice = base + 1
    } else {
      for position in next..u32(story.scene_size(scene)) {
        _ = @add_news(edit news, position, base)
      }
    }

    news.facts.clear()
  }

  first_choice
}

fn Records.add_news(edit self, edit news: News, position: u32, base: u32) -> u32 {
  for fact in news.facts {
    news.writer.add(Run { start: fact, end: Int(fact) + 1, is_certain: true })
  }

  news.writer.move_to(edit @deltas)
  @add(position, base)
}

// Adds the record of the delta that has just been added.
inline fn Records.add(edit self, position: u32, base: u32) -> u32 {
  @records.push(Record { delta_end: @deltas.size, position, base })
  u32(@records.size - 1)
}

// Returns the record of the line that dominates a heading.
inline fn Records.above_heading(self, story: Story, flow: Flow, place: Place) -> u32 {
  scene = flow.places[place.dominator].scene
  own = @of_scene[scene]
  if place.only_way_in != nothing and own.first_choice < own.end {
    own.first_choice + (place.only_way_in - story.choices.starts[scene])
  } else if own.first < own.first_choice {
    own.first_choice - 1
  } else {
    own.heading
  }
}

pub data Snapshots {
  numbers: List<u32>,  // for each record, 1 more than the number of its snapshot, or 0 for none
  bytes: List<u8> = [],
  count: u32 = 0,
}

// Says whether each snapshot has its record's verdict on every fact.
spec fn Snapshots.agree_with(self, records: Records, fact_count: Size) -> Bool {
  @numbers.size == records.records.size
    and @bytes.size == @count * snapshot.size_for(fact_count)
    and (every number in @numbers { number <= @count })
    and every record, number in @numbers {
      every fact in 0..fact_count {
        if number > 0 {
          @verdict(number - 1, fact_count, fact) == records.verdict(record, fact)
        }
      }
    }
}

spec fn Snapshots.verdict(self, number: Int, fact_count: Size, fact: Int) -> Verdict {
  start = number * snapshot.size_for(fact_count)
  snapshot.verdict_of(@bytes, start * snapshot.facts_per_byte + fact)
}

// Counts the deltas from a record up to the nearest one that has a snapshot, or else the opening.
spec fn chain_length(records: [Record], has_snapshot: [Bool], record: Int) -> Int {
  decreases record

  if not 0 <= record < records.size or has_snapshot.get(record) == true { return 0 }

  base = records[record].base
  if base < record { 1 + chain_length(records, has_snapshot, base) } else { 1 }
}

// Makes the snapshots that are needed for no lookup to read more than `max_deltas` deltas.
pub fn Records.snapshots(self, fact_count: Size, max_deltas: Size) -> Snapshots {
  require every record in 1..@records.size { @records[record].base < record }

  claim result.agree_with(self, fact_count)

  // No lookup reads a long chain, and that takes few snapshots.
  claim every record in 0..@records.size {
    fact_count == 0 or chain_length(@records, result.numbers.map(n => n > 0), record) <= max_deltas
  }

  claim result.count * (max_deltas + 1) <= @records.size

  var snapshots = Snapshots { numbers: List.filled(@records.size, 0) }
  if fact_count == 0 { return snapshots }

  chosen = choose_snapshots(@records, max_deltas)
  for done, record in chosen {
    invariant snapshots.agree_with(self, fact_count) and snapshots.count == done
    invariant every earlier in chosen[..done] { snapshots.numbers[earlier] > 0 }

    @add_snapshot(record, fact_count, edit snapshots)
  }

  snapshots
}

// Works from the leaves up, and chooses a record only when a chain below it would be too long. So
// there's at most one snapshot for every `max_deltas + 1` records. Choosing by depth would be
// simpler, but could give one to each of a hub's thousand choices.
fn choose_snapshots(records: [Record], max_deltas: Size) -> List<Int> {
  proved require every record in 1..records.size { records[record].base < record }
  claim every record in result { 0 <= record < records.size }
  claim every has_snapshot: List<Bool> {
    if every record in result { has_snapshot.get(record) == true } {
      every record in 0..records.size { chain_length(records, has_snapshot, record) <= max_deltas }
    }
  }

  claim result.size * (max_deltas + 1) <= records.size

  // The most deltas that a lookup has read by the time that it gets to each record.
  var deltas_read = List.filled(records.size, u32(0)), chosen = List<Int>()
  for number, record in reverse records {
    invariant every count in deltas_read { count <= max_deltas }
    invariant every other in chosen { 0 <= other < records.size }
    invariant every other in number..records.size {
      chosen.has(other)
        or if other == 0 {
          deltas_read[0] < max_deltas
        } else {
          deltas_read[records[other].base] > deltas_read[other]
        }
    }

    invariant deltas_read[..number].sum() + chosen.size * (max_deltas + 1) <= records.size - number

    if deltas_read[number] == max_deltas {
      chosen.push(number)
    } else if number > 0 {
      deltas_read[record.base] = max(deltas_read[record.base], deltas_read[number] + 1)
    }
  }

  prove every has_snapshot: List<Bool> {
    if every record in chosen { has_snapshot.get(record) == true } {
      every record in 0..records.size {
        chain_length(records, has_snapshot, record) + deltas_read[record] <= max_deltas
      }
    }
  }

  chosen.reverse()
  chosen
}

// Makes a record's snapshot, from its chain of deltas and the nearest of the earlier snapshots.
fn Records.add_snapshot(self, record: Int, fact_count: Size, edit snapshots: Snapshots) {
  proved require snapshots.agree_with(self, fact_count)
  proved require every other in 1..@records.size { @records[other].base < other }
  claim snapshots.agree_with(self, fact_count) and snapshots.count == old snapshots.count + 1
  claim snapshots.numbers == (old snapshots.numbers).with_item_at(record, snapshots.count)

  size = snapshot.size_for(fact_count)
  start = snapshots.bytes.size
  snapshots.bytes.grow_by(size, 0)

  var runs = List<Run>(), link = record
  spec blank = snapshots
  loop {
    invariant identical(snapshots, blank)
    invariant every fact in 0..fact_count {
      higher(rise_in_runs(runs, fact), @verdict(link, fact)) == @verdict(record, fact)
    }

    if snapshots.numbers[link] > 0 {
      snapshots.bytes.copy_items((Int(snapshots.numbers[link]) - 1) * size, start, size)
      break
    }

    runs.append(read_delta(@delta(link), fact_count) catch _ { panic("a new delta can be read") })
    if link == 0 { break }
    link = @records[link].base
  }

  prove every fact in 0..fact_count {
    higher(snapshot.verdict_of(snapshots.bytes[start..], fact), rise_in_runs(runs, fact))
      == @verdict(record, fact)
  }

  snapshot.add_delta(edit snapshots.bytes[start..], runs)
  prove snapshots.bytes[..start] == old snapshots.bytes
  prove every fact in 0..fact_count {
    snapshots.verdict(snapshots.count, fact_count, fact) == @verdict(record, fact)
  }

  prove every number in 0..snapshots.count {
    every fact in 0..fact_count {
      snapshots.verdict(number, fact_count, fact)
        == (old snapshots).verdict(number, fact_count, fact)
    }
  }

  snapshots.count += 1
  snapshots.numbers[record] = snapshots.count
}

pub inline fn Records.delta_start(self, record: Int) -> Int {
  if record == 0 { 0 } else { @records[record - 1].delta_end }
}

pub inline fn Records.delta(self, record: Int) -> [u8] {
  @deltas[@delta_start(record)..@records[record].delta_end]
}
