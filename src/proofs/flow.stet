part of flow

// Why the gates are gates, and why sorting by chapter keeps what's known of the survey.

spec fn is_spine(survey: Survey, spine: [u32]) -> Bool {
  spine.first() == 0 and every depth in 1..spine.size {
    0 < spine[depth] < survey.ranked.size
      and survey.ranked[spine[depth]].dominator == spine[depth - 1]
  }
}

spec fn has_depth(choices: Groups, survey: Survey, spine: [u32], rank: Int, depth: Int) -> Bool {
  0 <= depth < spine.size
    and every at, passed in spine { survey.dominates(choices, passed, rank) == (at <= depth) }
}

spec fn is_rising(ranks: [u32]) -> Bool {
  every later in 0..ranks.size {
    every earlier in 0..later { ranks[earlier] < ranks[later] }
  }
}

proof fn going_down_the_spine(
  choices: Groups,
  survey: Survey,
  spine: [u32],
  rank: Int,
  above: Int,
) {
  require survey.is_of(choices) and is_spine(survey, spine) and is_rising(spine)
  require 0 < rank < survey.ranked.size
  require has_depth(choices, survey, spine, survey.ranked[rank].dominator, above)
  claim has_depth(
    choices,
    survey,
    spine,
    rank,
    above + Int(spine.get(above + 1) is some(next) and next == rank),
  )

  here = survey.ranked[rank]
  walks.what_enters(choices, survey.node(here.dominator), here.only_way_in, here.node)
  prove every passed in spine {
    if survey.dominates(choices, passed, here.dominator) { survey.dominates(choices, passed, rank) }
  } by {
    walks.dominating_in_turn(choices, survey.node(passed), survey.node(here.dominator), here.node)
  }
}

spec fn is_exit_above(spine: [u32], depths: [u32], target: Int, lowest: Int) -> Bool {
  depths.get(target) is some(depth)
    and spine.get(depth) is some(own)
    and (own == target or lowest <= depth)
}

spec fn has_no_exit_below(
  choices: Groups,
  survey: Survey,
  spine: [u32],
  depths: [u32],
  source: Int,
  lowest: Int,
) -> Bool {
  every target in 0..survey.ranked.size {
    if survey.leads(choices, source, target) { is_exit_above(spine, depths, target, lowest) }
  }
}

spec fn are_gate_depths(gate_depths: [Int], depth_chapters: [u32]) -> Bool {
  (depth_chapters.size == 0 or gate_depths.first() == 0)
    and (every at in gate_depths { 0 <= at < depth_chapters.size })
    and (every later in 0..gate_depths.size {
      every earlier in 0..later { gate_depths[earlier] < gate_depths[later] }
    })
    and every depth, own in depth_chapters {
      own < gate_depths.size
        and every chapter, at in gate_depths { (at <= depth) == (chapter <= own) }
    }
}

// What `find_chapters` returns. A rank's *home* is the last gate that dominates it, or is itself.
spec data Cut { chapters: List<u32>, gates: List<u32> }

spec fn Cut.chapter(self, rank: Int) -> Int { @chapters.get(rank) else -1 }

spec fn Cut.gate(self, chapter: Int) -> Int { @gates.get(chapter) else -1 }

spec fn Cut.home(self, rank: Int) -> Int { @chapter(rank) + Int(@gate(@chapter(rank) + 1) == rank) }

spec fn Cut.is_of(self, choices: Groups, survey: Survey) -> Bool {
  @chapters.size == survey.ranked.size
    and are_homes(choices, survey, @gates, range_list(0, @chapters.size).map(rank => @home(rank)))
    and every chapter in 1..@gates.size { @chapter(@gate(chapter)) == chapter - 1 }
}

spec fn are_homes(choices: Groups, survey: Survey, gates: [u32], homes: [Int]) -> Bool {
  gates.first() == 0
    and is_rising(gates)
    and homes.size == survey.ranked.size
    and (every chapter, gate in gates { gate < homes.size and homes[gate] == chapter })
    and (every rank, home in homes {
      0 <= home < gates.size and every chapter, gate in gates {
        survey.dominates(choices, gate, rank) == (chapter <= home)
      }
    })
    and every source in 0..homes.size {
      every target in 0..homes.size {
        if survey.leads(choices, source, target) and homes[target] < homes[source] {
          survey.dominates(choices, target, source)
        }
      }
    }
}

proof fn choosing_gates(
  choices: Groups,
  survey: Survey,
  spine: [u32],
  depths: [u32],
  gate_depths: [Int],
  depth_chapters: [u32],
  gates: [u32],
  homes: [u32],
) {
  require survey.is_of(choices) and is_spine(survey, spine) and is_rising(spine)
  require depths.size == homes.size == survey.ranked.size and depth_chapters.size == spine.size
  require every rank, depth in depths {
    has_depth(choices, survey, spine, rank, depth) and homes[rank] == depth_chapters[depth]
  }

  require are_gate_depths(gate_depths, depth_chapters) and gates.size == gate_depths.size
  require every chapter, at in gate_depths {
    gates[chapter] == spine[at] and every source, depth in depths {
      if depth >= at {
        has_no_exit_below(choices, survey, spine, depths, source, at)
      }
    }
  }

  claim are_homes(choices, survey, gates, homes.map(home => Int(home)))

  prove every at, rank in spine { depths[rank] == at } by {
    prove survey.dominates(choices, spine[depths[rank]], rank) and spine[depths[rank]] <= rank
  }

  prove every chapter, gate in gates { homes[gate] == chapter } by {
    prove gate_depths[homes[gate]] <= gate_depths[chapter]
  }

  prove every source in 0..homes.size {
    every target in 0..homes.size {
      if survey.leads(choices, source, target) and homes[target] < homes[source] {
        survey.dominates(choices, target, source)
      }
    }
  } by {
    at = gate_depths[homes[source]]
    prove depths[target] < at <= depths[source]
  }
}

spec fn Cut.count_in(self, ranks: [u32], chapter: Int) -> Int {
  ranks.count(rank => @chapter(rank) == chapter)
}

spec fn Cut.count_before(self, ranks: [u32], chapter: Int) -> Int {
  ranks.count(rank => 0 <= @chapter(rank) < chapter)
}

proof fn counting_a_chapter(cut: Cut, ranks: [u32], chapter: Int) {
  require chapter >= 0
  claim cut.count_before(ranks, chapter + 1)
    == cut.count_before(ranks, chapter) + cut.count_in(ranks, chapter)
}

// The variables of the counting sort.
spec data Sort {
  gates: List<u32>,
  next_places: List<u32>,
  rank_places: List<u32>,
  places: List<Place>,
}

spec fn Sort.place(self, rank: Int) -> Int { @rank_places.get(rank) else -1 }

spec fn Sort.start(self, chapter: Int) -> Int { @gates.get(chapter) else @places.size }

spec fn Sort.last(self, chapter: Int) -> Int { @next_places.get(chapter) else -1 }

// Says whether the first `count` ranks of the survey's order are in their places.
spec fn Sort.has_placed(self, survey: Survey, cut: Cut, count: Int) -> Bool {
  opaque

  size = survey.ranked.size
  0 < count <= survey.order.size
    and @rank_places.size == @places.size == size
    and @gates.size == cut.gates.size
    and @next_places.size == @gates.size + 1
    and @start(0) == 0
    and (every later in 0..@gates.size + 1 {
      every earlier in 0..later { @start(earlier) < @start(later) }
    })
    and (every chapter in 0..@gates.size { @has_counted(survey, cut, count, chapter) })
    and (every rank in 0..size {
      if survey.position(rank) < count { @has_rank(survey, cut, rank) }
    })
    and (every later in 0..size {
      every earlier in 0..size {
        if survey.position(earlier) < survey.position(later) < count
            and cut.home(earlier) == cut.home(later) {
          @place(earlier) < @place(later)
        }
      }
    })
    and every chapter in 0..@gates.size {
      every place in 0..size {
        if @start(chapter) < place <= @last(chapter) { @is_filled(survey, count, place) }
      }
    }
}

// A chapter has room for just the ranks that are still to come, and the next gate.
spec fn Sort.has_counted(self, survey: Survey, cut: Cut, count: Int, chapter: Int) -> Bool {
  is_gate_to_come = chapter + 1 < cut.gates.size and survey.position(cut.gate(chapter + 1)) >= count
  0 <= count <= survey.order.size
    and @start(chapter) <= @last(chapter) < @start(chapter + 1)
    and @last(chapter) + 1 + cut.count_in(survey.order[count..], chapter)
      == @start(chapter + 1) + Int(is_gate_to_come)
}

spec fn Sort.has_rank(self, survey: Survey, cut: Cut, rank: Int) -> Bool {
  (place, home) = (@place(rank), cut.home(rank))
  @places.get(place) is some(here)
    and survey.ranked.get(rank) is some(ranked)
    and (if cut.gate(home) == rank {
      place == @start(home)
    } else {
      @start(home) < place <= @last(home)
    })
    and here.scene == ranked.node
    and here.region == @place(ranked.region)
    and (rank == 0
      or (here.dominator == @place(ranked.dominator) and here.only_way_in == ranked.only_way_in))
}

spec fn Sort.rank_at(self, survey: Survey, place: Int) -> Int {
  survey.ranks.get(@places.get(place)?.scene else nothing) else -1
}

spec fn Sort.is_filled(self, survey: Survey, count: Int, place: Int) -> Bool {
  rank = @rank_at(survey, place)
  0 <= rank < survey.ranked.size and survey.position(rank) < count and @place(rank) == place
}

proof fn starting_to_sort(choices: Groups, survey: Survey, cut: Cut, sort: Sort) {
  require survey.is_of(choices) and cut.is_of(choices, survey)
  require sort.gates.size == cut.gates.size and sort.next_places.size == cut.gates.size + 1
  require every chapter, gate in sort.gates {
    gate == cut.count_before(survey.order[1..], chapter) and sort.next_places[chapter] == gate
  }

  require sort.rank_places.size == sort.places.size == survey.ranked.size
  require sort.rank_places[0] == 0 and sort.places[0].scene == 0 and sort.places[0].region == 0
  claim sort.has_placed(survey, cut, 1)

  (rest, count) = (survey.order[1..], cut.gates.size)
  prove every rank in rest { 0 <= cut.chapter(rank) <= cut.home(rank) < count }
  prove every chapter in 0..count { sort.has_counted(survey, cut, 1, chapter) } by {
    counting_a_chapter(cut, rest, chapter)
    if chapter + 1 < count {
      prove rest[survey.position(cut.gate(chapter + 1)) - 1] == cut.gate(chapter + 1)
    }
  }

  prove every chapter in 0..count { sort.start(chapter) < sort.start(chapter + 1) }

  prove every later in 0..count + 1 {
    every earlier in 0..later { sort.start(earlier) < sort.start(later) }
  }
}

proof fn placing(choices: Groups, survey: Survey, cut: Cut, count: Int, before: Sort, after: Sort) {
  require survey.is_of(choices) and cut.is_of(choices, survey) and 0 < count < survey.order.size
  require before.has_placed(survey, cut, count)
    and before.becomes(after, survey, cut, survey.order[count])
  claim after.has_placed(survey, cut, count + 1)

  rank = survey.order[count]
  (chapter, home, place, size) =
    (cut.chapter(rank), cut.home(rank), after.place(rank), survey.ranked.size)
  prove survey.position(rank) == count and rank > 0 and 0 <= chapter <= home < cut.gates.size
  prove every other in 0..cut.gates.size { after.has_counted(survey, cut, count + 1, other) } by {
    prove cut.count_in(survey.order[count..], other)
      == cut.count_in(survey.order[count + 1..], other) + Int(other == chapter)
    next_gate = cut.gate(other + 1)
    if other + 1 < cut.gates.size and survey.position(next_gate) > count {
      prove cut.count_in(survey.order[count + 1..], other) > 0
    }
  }

  prove after.has_counted(survey, cut, count + 1, home)
    and after.start(home) <= place < after.start(home + 1)
  prove every other in 0..size {
    if survey.position(other) < count { before.place(other) != place }
  } by {
    prove before.has_rank(survey, cut, other)
      and before.has_counted(survey, cut, count, cut.home(other))
  }

  prove survey.has_region(choices, rank) and after.has_rank(survey, cut, rank)
  prove every other in 0..size {
    if survey.position(other) < count { after.has_rank(survey, cut, other) }
  } by {
    ranked = survey.ranked[other]
    prove before.has_rank(survey, cut, other)
      and survey.has_region(choices, other)
      and ranked.region != rank
    if other > 0 {
      walks.what_enters(choices, survey.node(ranked.dominator), ranked.only_way_in, ranked.node)
    }
  }

  prove every other in 0..size {
    if survey.position(other) < count and cut.home(other) == home { after.place(other) < place }
  } by {
    prove before.has_rank(survey, cut, other) and survey.dominates(choices, cut.gate(home), other)
  }

  prove after.is_filled(survey, count + 1, place)
  prove every other in 0..size {
    if before.is_filled(survey, count, other) { after.is_filled(survey, count + 1, other) }
  }
}

// One pass of the sort's loop.
spec fn Sort.becomes(self, after: Sort, survey: Survey, cut: Cut, rank: Int) -> Bool {
  (chapter, place) = (cut.chapter(rank), after.place(rank))
  is_gate = cut.gate(chapter + 1) == rank
  after.gates == @gates
    and 0 <= chapter < min(@next_places.size, after.next_places.size)
    and 0 <= rank < min(@rank_places.size, min(after.rank_places.size, survey.ranked.size))
    and 0 <= place < min(@places.size, after.places.size)
    and place == (if is_gate { @start(chapter + 1) } else { @last(chapter) + 1 })
    and after.next_places
      == (if is_gate {
        @next_places
      } else {
        @next_places.with_item_at(chapter, after.rank_places[rank])
      })
    and after.rank_places == @rank_places.with_item_at(rank, after.rank_places[rank])
    and after.places == @places.with_item_at(place, after.places[place])
    and after.places[place].scene == survey.ranked[rank].node
    and after.places[place].dominator == after.place(survey.ranked[rank].dominator)
    and after.places[place].region == after.place(survey.ranked[rank].region)
    and after.places[place].only_way_in == survey.ranked[rank].only_way_in
}

// The places are the ranks, by their homes and then in the survey's order.
spec fn Sort.is_sorted(self, survey: Survey, cut: Cut) -> Bool {
  size = survey.ranked.size
  @places.size == @rank_places.size == size
    and @place(0) == 0
    and @gates.size == cut.gates.size
    and (every chapter, gate in @gates { @place(cut.gate(chapter)) == gate })
    and (every rank in 0..size { @has_rank(survey, cut, rank) })
    and (every place in 0..size { @is_filled(survey, size, place) })
    and every first in 0..size {
      every second in 0..size {
        (@place(first) < @place(second)) == comes_before(survey, cut, first, second)
      }
    }
}

spec fn comes_before(survey: Survey, cut: Cut, first: Int, second: Int) -> Bool {
  cut.home(first) < cut.home(second)
    or (cut.home(first) == cut.home(second) and survey.position(first) < survey.position(second))
}

proof fn ending_the_sort(choices: Groups, survey: Survey, cut: Cut, sort: Sort) {
  require survey.is_of(choices) and cut.is_of(choices, survey)
  require sort.has_placed(survey, cut, survey.ranked.size)
  claim sort.is_sorted(survey, cut)

  size = survey.ranked.size
  prove every rank in 0..size {
    0 <= survey.position(rank) < size and sort.has_rank(survey, cut, rank)
  }

  prove every chapter in 0..cut.gates.size {
    sort.place(cut.gate(chapter)) == sort.start(chapter)
      and sort.last(chapter) + 1 == sort.start(chapter + 1)
  }

  prove every chapter in 0..cut.gates.size + 1 {
    every place in 0..size {
      if place < sort.start(chapter) { sort.is_filled(survey, size, place) }
    }
  } by {
    if chapter > 0 { prove sort.has_rank(survey, cut, cut.gate(chapter - 1)) }
  }

  prove sort.start(cut.gates.size) == size
}

// What a choice says of the homes at its ends.
proof fn crossing_a_gate(choices: Groups, survey: Survey, cut: Cut, source: Int, target: Int) {
  require survey.is_of(choices)
    and cut.is_of(choices, survey)
    and survey.leads(choices, source, target)
  require 0 <= source < survey.ranked.size and 0 <= target < survey.ranked.size
  claim if cut.home(source) < cut.home(target) {
    cut.gate(cut.home(target)) == target and cut.home(source) + 1 == cut.home(target)
  }

  claim if cut.home(target) < cut.home(source) {
    survey.dominates(choices, target, source) and target < source
  }

  claim survey.region(source) == survey.region(target)
    or comes_before(survey, cut, source, survey.region(target))

  walks.following_a_choice(choices, survey.node(source), survey.node(target))
  (home, gate) = (cut.home(target), cut.gate(cut.home(source)))
  prove survey.dominates(choices, cut.gate(home), target)
    and survey.dominates(choices, gate, source)
  if home > 0 { prove survey.dominates(choices, cut.gate(home - 1), target) }
  prove survey.has_region(choices, target) and survey.has_region(choices, gate)
  prove survey.is_passed(choices, gate, source)
  if cut.home(source) <= home { prove survey.is_passed(choices, gate, target) }
}

proof fn passing_first(choices: Groups, survey: Survey, cut: Cut, passed: Int, rank: Int) {
  require survey.is_of(choices)
    and cut.is_of(choices, survey)
    and survey.dominates(choices, passed, rank)
  require 0 <= passed < survey.ranked.size and 0 <= rank < survey.ranked.size
  claim not comes_before(survey, cut, rank, passed) and survey.is_passed(choices, passed, rank)

  gate = cut.gate(cut.home(passed))
  walks.dominating_in_turn(choices, survey.node(gate), survey.node(passed), survey.node(rank))
}

proof fn following_a_parent(choices: Groups, survey: Survey, cut: Cut, rank: Int) {
  require survey.is_of(choices) and cut.is_of(choices, survey) and 0 <= rank < survey.ranked.size
  claim not comes_before(survey, cut, rank, survey.region(rank))
  claim rank == 0 or any parent in 0..rank {
    survey.leads(choices, parent, rank) and comes_before(survey, cut, parent, rank)
  }

  decreases rank

  prove survey.has_region(choices, rank) and (rank == 0 or survey.has_parent(choices, rank))

  found = range_list(0, rank).first_where(
    parent => survey.leads(choices, parent, rank)
      and survey.position(parent) < survey.position(rank)
      and (survey.region(rank) == rank or survey.region(parent) == survey.region(rank))
  )
  if found is some(parent) {
    crossing_a_gate(choices, survey, cut, parent, rank)
    following_a_parent(choices, survey, cut, parent)
  }
}

spec fn Sort.makes(self, survey: Survey, flow: Flow) -> Bool {
  flow.places == @places
    and flow.gates == @gates
    and flow.scene_places.size == survey.ranks.size
    and every scene, rank in survey.ranks {
      flow.scene_places[scene] == if rank == nothing { Int(nothing) } else { @place(rank) }
    }
}

proof fn sorting(choices: Groups, survey: Survey, cut: Cut, sort: Sort, flow: Flow) {
  require survey.is_of(choices) and cut.is_of(choices, survey)
  require sort.has_placed(survey, cut, survey.ranked.size) and sort.makes(survey, flow)
  claim flow.is_of(choices)

  ending_the_sort(choices, survey, cut, sort)
  sorted_regions(choices, survey, cut, sort, flow)
  sorted_dominators(choices, survey, cut, sort, flow)
  prove every chapter, gate in flow.gates {
    gate < flow.places.size and flow.is_gate(choices, gate)
  } by {
    sorted_gate(choices, survey, cut, sort, flow, chapter)
  }
}

proof fn sorted_scenes(choices: Groups, survey: Survey, cut: Cut, sort: Sort, flow: Flow) {
  require survey.is_ranking(choices) and sort.is_sorted(survey, cut) and sort.makes(survey, flow)
  claim flow.has_reachable_scenes(choices)
  claim every place in 0..flow.places.size {
    rank = sort.rank_at(survey, place)
    0 <= rank < survey.ranked.size
      and sort.place(rank) == place
      and flow.scene(place) == survey.node(rank)
  }

  claim every rank in 0..survey.ranked.size {
    0 <= sort.place(rank) < flow.places.size
      and flow.scene(sort.place(rank)) == survey.node(rank)
      and flow.region(sort.place(rank)) == sort.place(survey.region(rank))
  }
}

proof fn sorted_dominators(choices: Groups, survey: Survey, cut: Cut, sort: Sort, flow: Flow) {
  require survey.is_of(choices) and cut.is_of(choices, survey)
  require sort.is_sorted(survey, cut) and sort.makes(survey, flow)
  claim flow.has_reachable_scenes(choices) and flow.has_dominators(choices)

  prove every place in 0..flow.places.size {
    every passed in 0..flow.places.size {
      if flow.dominates(choices, passed, place) {
        passed <= place and flow.feeds(choices, passed, place)
      }
    }
  } by {
    passing_first(choices, survey, cut, sort.rank_at(survey, passed), sort.rank_at(survey, place))
  }

  prove every place in 1..flow.places.size {
    here = flow.places[place]
    here.dominator < place
      and walks.is_entered_by(choices, flow.scene(here.dominator), here.only_way_in, here.scene)
  } by {
    rank = sort.rank_at(survey, place)
    ranked = survey.ranked[rank]
    walks.what_enters(choices, survey.node(ranked.dominator), ranked.only_way_in, ranked.node)
  }
}

proof fn sorted_regions(choices: Groups, survey: Survey, cut: Cut, sort: Sort, flow: Flow) {
  require survey.is_of(choices) and cut.is_of(choices, survey)
  require sort.is_sorted(survey, cut) and sort.makes(survey, flow)
  claim flow.has_regions(choices)

  sorted_scenes(choices, survey, cut, sort, flow)
  prove every place in 0..flow.places.size {
    first = flow.region(place)
    first <= place
      and flow.region(first) == first
      and flow.feeds(choices, first, place)
      and flow.feeds(choices, place, first)
      and (place == 0 or flow.has_earlier_source(choices, place))
  } by {
    rank = sort.rank_at(survey, place)
    following_a_parent(choices, survey, cut, rank)
  }

  prove every source in 0..flow.places.size {
    every target in 0..flow.places.size {
      if flow.leads(choices, source, target) {
        flow.region(source) == flow.region(target) or source < flow.region(target)
      }
    }
  } by {
    crossing_a_gate(
      choices,
      survey,
      cut,
      sort.rank_at(survey, source),
      sort.rank_at(survey, target),
    )
  }
}

proof fn sorted_gate(
  choices: Groups,
  survey: Survey,
  cut: Cut,
  sort: Sort,
  flow: Flow,
  chapter: Int,
) {
  require survey.is_of(choices) and cut.is_of(choices, survey) and 0 <= chapter < flow.gates.size
  require sort.is_sorted(survey, cut) and sort.makes(survey, flow)
  claim flow.gates[chapter] < flow.places.size and flow.is_gate(choices, flow.gates[chapter])

  sorted_scenes(choices, survey, cut, sort, flow)
  (gate, own) = (flow.gates[chapter], cut.gate(chapter))
  prove cut.home(own) == chapter and sort.place(own) == gate
  prove every rank in 0..survey.ranked.size {
    (gate <= sort.place(rank)) == (chapter <= cut.home(rank))
      and survey.dominates(choices, own, rank) == (chapter <= cut.home(rank))
  } by {
    if survey.dominates(choices, own, rank) { passing_first(choices, survey, cut, own, rank) }
  }

  prove every place in gate..flow.places.size {
    flow.dominates(choices, gate, place)
      and (gate <= flow.region(place) or flow.region(place) == flow.region(gate))
  } by {
    rank = sort.rank_at(survey, place)
    prove survey.is_passed(choices, own, rank) and survey.has_region(choices, rank)
  }

  prove every source in 0..flow.places.size {
    every target in 0..flow.places.size {
      if flow.leads(choices, source, target) {
        if source < gate {
          target <= gate
        } else {
          target > gate or flow.dominates(choices, target, source)
        }
      }
    }
  } by {
    crossing_a_gate(
      choices,
      survey,
      cut,
      sort.rank_at(survey, source),
      sort.rank_at(survey, target),
    )
  }
}
