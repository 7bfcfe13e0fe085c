// What an index's columns mean. The indexer is proved to write columns that give the right
// verdicts when they're read this way, and the lookups are proved to read them this way.
import ./columns { Contents }
import ./snapshot
import ./story { Story }
import ./truth
import ./verdicts { Verdict, higher, rise_in }
import ./walks

pub spec fn is_index_of(contents: Contents, story: Story) -> Bool {
  fact_count(contents) == story.fact_count
    and is_orderly(contents)
    and every scene in 0..story.scenes.size {
      every position in 0..truth.scene_size(story, scene) {
        every fact in 0..story.fact_count {
          verdict_at(contents, scene, position, fact) == truth.answer(story, scene, position, fact)
        }
      }
    }
}

pub spec fn has_dominators(contents: Contents, story: Story) -> Bool {
  every scene in 1..story.scenes.size {
    if walks.is_reachable(story.choices, scene) {
      truth.is_dominator(
        story,
        contents.at(:dominator_scenes, scene),
        contents.at(:dominator_positions, scene),
        scene,
      )
    }
  }
}

// It's none if the line is labeled unreachable.
pub spec fn verdict_at(contents: Contents, scene: Int, position: Int, fact: Int) -> Verdict? {
  if contents.at(:heading_records, scene) == 0 { return none }
  verdict(contents, record_at(contents, scene, end_record(contents, scene), position), fact)
}

// The last of a scene's records before `end` that isn't below a line, or else its heading's.
pub spec fn record_at(contents: Contents, scene: Int, end: Int, position: Int) -> Int {
  decreases end

  if end <= max(contents.at(:first_records, scene), 0) {
    return contents.at(:heading_records, scene) - 1
  }

  if contents.at(:record_positions, end - 1) <= position {
    end - 1
  } else {
    record_at(contents, scene, end - 1, position)
  }
}

pub spec fn end_record(contents: Contents, scene: Int) -> Int {
  contents.at(:first_records, scene) + contents.at(:record_counts, scene)
}

// The highest verdict in a record's chain of deltas, which ends at a snapshot or the opening.
pub spec fn verdict(contents: Contents, record: Int, fact: Int) -> Verdict {
  decreases record

  if contents.at(:record_snapshots, record) > 0 {
    return snapshot.verdict_of(snapshot_of(contents, record), fact)
  }

  base = contents.at(:record_bases, record)
  higher(
    rise(contents, record, fact),
    if 0 <= base < record { verdict(contents, base, fact) } else { :impossible },
  )
}

// Counts the deltas in that chain.
pub spec fn chain_length(contents: Contents, record: Int) -> Int {
  claim result >= 0
  decreases record

  if contents.at(:record_snapshots, record) != 0 { return 0 }

  base = contents.at(:record_bases, record)
  if 0 <= base < record { 1 + chain_length(contents, base) } else { 1 }
}

pub spec fn has_short_chains(contents: Contents, max_deltas: Int) -> Bool {
  every record: Int { chain_length(contents, record) <= max_deltas }
}

pub spec fn rise(contents: Contents, record: Int, fact: Int) -> Verdict {
  rise_in(
    contents.bytes(:deltas, contents.at(:delta_starts, record), contents.at(:delta_sizes, record)),
    fact,
  )
}

pub spec fn snapshot_of(contents: Contents, record: Int) -> [u8] {
  size = snapshot_size(contents)
  contents.bytes(:snapshots, (contents.at(:record_snapshots, record) - 1) * size, size)
}

pub spec fn snapshot_size(contents: Contents) -> Int {
  fact_count(contents).ceil_div(snapshot.facts_per_byte)
}

pub spec fn fact_count(contents: Contents) -> Int { contents.all(:fact_name_starts).size }

// What lets a lookup search a scene's records by halves, and stop at the first delta with its fact.
pub spec fn is_orderly(contents: Contents) -> Bool {
  (every scene in 0..contents.all(:heading_records).size {
    every later in contents.at(:first_records, scene)..end_record(contents, scene) {
      every earlier in contents.at(:first_records, scene)..later {
        contents.at(:heading_records, scene) == 0
          or contents.at(:record_positions, earlier) < contents.at(:record_positions, later)
      }
    }
  })
    and every record in 0..contents.all(:record_snapshots).size {
      (contents.at(:record_snapshots, record) <= 0
          or snapshot_of(contents, record).size == snapshot_size(contents))
        and every fact in 0..fact_count(contents) {
          rise(contents, record, fact) is :impossible
            or rise(contents, record, fact) == verdict(contents, record, fact)
        }
    }
}

pub proof fn finding_a_record(
  contents: Contents,
  scene: Int,
  end: Int,
  position: Int,
  passed: Int,
) {
  require 0 <= contents.at(:first_records, scene) <= passed <= end
  require every record in passed..end { contents.at(:record_positions, record) > position }
  claim record_at(contents, scene, end, position) == record_at(contents, scene, passed, position)
  decreases end

  if passed < end { finding_a_record(contents, scene, end - 1, position, passed) }
}
