part of indexer

// Why the columns say the same as the records that they're written from.

spec fn has_no_records(contents: Contents) -> Bool {
  contents.all(:deltas).size == 0 and contents.all(:snapshots).size == 0
}

spec fn keeps(contents: Contents, earlier: Contents, kept: [Column]) -> Bool {
  every column in kept { contents.all(column) == earlier.all(column) }
}

proof fn placing_a_dominator(story: Story, flow: Flow, place: Int) {
  require story.is_whole() and flow.is_of(story.choices) and 0 < place < flow.places.size
  claim truth.is_dominator(
    story,
    flow.scene(flow.places[place].dominator),
    analysis.dominator_position(story, flow, place),
    flow.scene(place),
  )
  claim flow.places[place].only_way_in == nothing
    or story.choices.has(flow.scene(flow.places[place].dominator), flow.places[place].only_way_in)
}

// What `add_records` writes.
spec fn has_records(contents: Contents, all: Records, snapshots: Snapshots) -> Bool {
  contents.all(:heading_records).size == all.of_scene.size
    and contents.all(:record_snapshots).size == snapshots.numbers.size
    and contents.all(:deltas) == columns.numbers_of(all.deltas)
    and contents.all(:snapshots) == columns.numbers_of(snapshots.bytes)
    and (every scene, own in all.of_scene {
      contents.at(:heading_records, scene)
          == (if own.heading == nothing { 0 } else { own.heading + 1 })
        and contents.at(:first_records, scene) == own.first
        and contents.at(:record_counts, scene) == own.end - own.first
    })
    and (every record, number in snapshots.numbers {
      contents.at(:record_snapshots, record) == number
    })
    and every record, own in all.records {
      start = if record == 0 { 0 } else { all.records[record - 1].delta_end }
      contents.at(:record_bases, record) == own.base
        and contents.at(:record_positions, record) == own.position
        and contents.at(:delta_starts, record) == start
        and contents.at(:delta_sizes, record) == own.delta_end - start
    }
}

proof fn saving_a_record(
  all: Records,
  snapshots: Snapshots,
  contents: Contents,
  fact_count: Size,
  record: Int,
) {
  require has_records(contents, all, snapshots) and snapshots.agree_with(all, fact_count)
  require saved.fact_count(contents) == fact_count and 0 <= record < all.records.size
  claim snapshots.numbers[record] == 0
    or saved.snapshot_of(contents, record).size == saved.snapshot_size(contents)
  claim every fact in 0..fact_count {
    saved.rise(contents, record, fact) == all.rise(record, fact)
      and saved.verdict(contents, record, fact) == all.verdict(record, fact)
  }

  decreases record

  if all.records[record].base < record {
    saving_a_record(all, snapshots, contents, fact_count, all.records[record].base)
  }

  (number, size) = (snapshots.numbers[record], saved.snapshot_size(contents))
  if number > 0 {
    prove size == snapshot.size_for(fact_count)
      and 0 <= (number - 1) * size
      and number * size <= snapshots.bytes.size
  }
}

proof fn saving_a_scene(
  all: Records,
  snapshots: Snapshots,
  contents: Contents,
  scene: Int,
  end: Int,
  position: Int,
) {
  require has_records(contents, all, snapshots)
    and 0 <= scene < all.of_scene.size
    and end <= all.records.size
  require all.of_scene[scene].heading < min(all.records.size, nothing)
  claim saved.record_at(contents, scene, end, position)
    == all.last_record(all.of_scene[scene], end, position)
  claim 0 <= all.last_record(all.of_scene[scene], end, position) < all.records.size
  decreases end

  if end > 0 {
    saving_a_scene(all, snapshots, contents, scene, end - 1, position)
  }
}

proof fn rising_positions(all: Records, first: Int, end: Int) {
  require every record in first + 1..end { all.position(record - 1) < all.position(record) }
  claim every later in first..end {
    every earlier in first..later { all.position(earlier) < all.position(later) }
  }
}

proof fn saving_records(
  story: Story,
  flow: Flow,
  all: Records,
  snapshots: Snapshots,
  contents: Contents,
) {
  require all.are_of(story, flow) and snapshots.agree_with(all, story.fact_count)
  require has_records(contents, all, snapshots) and saved.fact_count(contents) == story.fact_count
  claim saved.is_index_of(contents, story)

  prove every record in 0..all.records.size {
    (snapshots.numbers[record] == 0
        or saved.snapshot_of(contents, record).size == saved.snapshot_size(contents))
      and every fact in 0..story.fact_count {
        saved.rise(contents, record, fact) == all.rise(record, fact)
          and saved.verdict(contents, record, fact) == all.verdict(record, fact)
      }
  } by {
    saving_a_record(all, snapshots, contents, story.fact_count, record)
  }

  prove every scene, own in all.of_scene {
    every later in own.first..own.end {
      every earlier in own.first..later {
        own.heading == nothing
          or contents.at(:record_positions, earlier) < contents.at(:record_positions, later)
      }
    }
  } by {
    prove all.has_scene(story, flow, scene)
    if own.heading != nothing { rising_positions(all, own.first, own.end) }
  }

  prove every scene in 0..story.scenes.size {
    every position in 0..truth.scene_size(story, scene) {
      every fact in 0..story.fact_count {
        saved.verdict_at(contents, scene, position, fact)
          == truth.answer(story, scene, position, fact)
      }
    }
  } by {
    if all.of_scene[scene].heading != nothing {
      saving_a_scene(all, snapshots, contents, scene, all.of_scene[scene].end, position)
    }
  }
}

proof fn saving_chains(all: Records, snapshots: Snapshots, contents: Contents) {
  require has_records(contents, all, snapshots) and snapshots.numbers.size == all.records.size
  claim every record in 0..all.records.size {
    saved.chain_length(contents, record)
      == chain_length(all.records, snapshots.numbers.map(n => n > 0), record)
  }
}
