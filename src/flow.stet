// Puts the reachable scenes in the order in which facts flow through them, and cuts that order into
// chapters that can be analyzed one at a time.
//
// A *place* is a position in that order, and a dominator comes before all that it dominates. A
// *gate* is a place that dominates every later one, and whose later places only lead to earlier
// ones that dominate them. So whatever is revealed before a gate reaches later places only by way
// of it. A *chapter* runs from one gate to the next. The opening is place 0, and the first gate.
part proofs/flow

import ./dominators { Survey, nothing }
import ./groups { Groups }
import ./walks

pub data Flow {
  places: List<Place>,
  scene_places: List<u32>,  // each scene's place, or `nothing` if it's unreachable
  gates: List<u32>,
}

// Apart from a gate, which comes last in the chapter that it ends, a chapter's places keep the
// order of a `Survey`. So an edge only leads backward within a region.
pub data Place {
  scene: u32,
  dominator: u32,    // its place, and 0 for the opening
  region: u32,       // the first place of its region
  only_way_in: u32,  // the choice by which every route first arrives, or `nothing`
}

pub spec fn Flow.scene(self, place: Int) -> Int { @places.get(place)?.scene else -1 }

pub spec fn Flow.region(self, place: Int) -> Int { @places.get(place)?.region else -1 }

pub spec fn Flow.leads(self, choices: Groups, source: Int, target: Int) -> Bool {
  walks.leads(choices, @scene(source), @scene(target))
}

pub spec fn Flow.dominates(self, choices: Groups, passed: Int, place: Int) -> Bool {
  walks.dominates(choices, @scene(passed), @scene(place))
}

pub spec fn Flow.feeds(self, choices: Groups, source: Int, target: Int) -> Bool {
  walks.feeds(choices, @scene(source), @scene(target))
}

pub spec fn Flow.is_of(self, choices: Groups) -> Bool {
  @has_reachable_scenes(choices)
    and @has_dominators(choices)
    and @has_regions(choices)
    and @has_gates(choices)
}

// A scene has a place just if a route reaches it, and no two have the same one.
pub spec fn Flow.has_reachable_scenes(self, choices: Groups) -> Bool {
  choices.forms_graph()
    and @scene_places.size == choices.starts.size - 1
    and @places.size < nothing
    and @scene(0) == 0
    and (every place, here in @places {
      @scene_places.get(here.scene) is some(own) and own == place
    })
    and every scene, place in @scene_places {
      (place != nothing) == walks.is_reachable(choices, scene)
        and (place == nothing or @scene(place) == scene)
    }
}

pub spec fn Flow.has_dominators(self, choices: Groups) -> Bool {
  (every place in 1..@places.size {
    here = @places[place]
    here.dominator < place
      and walks.is_entered_by(choices, @scene(here.dominator), here.only_way_in, here.scene)
  })
    and every place in 0..@places.size {
      every passed in 0..@places.size {
        if @dominates(choices, passed, place) { passed <= place and @feeds(choices, passed, place) }
      }
    }
}

// Whatever can be revealed before one of a region's places can be before all of them, and every
// choice into a region comes before its first place.
pub spec fn Flow.has_regions(self, choices: Groups) -> Bool {
  (every place in 0..@places.size {
    first = @region(place)
    first <= place
      and @region(first) == first
      and @feeds(choices, first, place)
      and @feeds(choices, place, first)
  })
    and (every place in 1..@places.size { @has_earlier_source(choices, place) })
    and every source in 0..@places.size {
      every target in 0..@places.size {
        if @leads(choices, source, target) {
          @region(source) == @region(target) or source < @region(target)
        }
      }
    }
}

pub spec fn Flow.has_earlier_source(self, choices: Groups, place: Int) -> Bool {
  opaque

  any source in 0..place { @leads(choices, source, place) }
}

pub spec fn Flow.has_gates(self, choices: Groups) -> Bool {
  @gates.first() == 0
    and (every later in 0..@gates.size {
      every earlier in 0..later { @gates[earlier] < @gates[later] }
    })
    and every gate in @gates { gate < @places.size and @is_gate(choices, gate) }
}

pub spec fn Flow.is_gate(self, choices: Groups, gate: Int) -> Bool {
  (every place in gate..@places.size {
    @dominates(choices, gate, place) and (gate <= @region(place) or @region(place) == @region(gate))
  })
    and every source in 0..@places.size {
      every target in 0..@places.size {
        if @leads(choices, source, target) {
          if source < gate {
            target <= gate
          } else {
            target > gate or @dominates(choices, target, source)
          }
        }
      }
    }
}

pub fn Flow.of(choices: Groups) -> Flow {
  proved require choices.forms_graph()
  claim result.is_of(choices)

  var survey = Survey.of(choices)
  (chapters, gate_ranks) = find_chapters(choices, survey)

  // This is a counting sort by chapter. Each one's places come after its gate.
  var next_places = List.filled(gate_ranks.size + 1, u32(0))
  spec cut = Cut { chapters, gates: gate_ranks }
  spec rest = survey.order[1..]
  for done, rank in survey.order[1..] {
    invariant next_places.size == gate_ranks.size + 1 and next_places[0] == 0
    invariant every chapter in 0..gate_ranks.size {
      next_places[chapter + 1] == cut.count_in(rest[..done], chapter)
    }

    next_places[chapters[rank] + 1] += 1
  }

  for chapter in 1..gate_ranks.size {
    invariant every other in 0..gate_ranks.size {
      next_places[other]
        == if other < chapter {
          cut.count_before(rest, other)
        } else {
          cut.count_in(rest, other - 1)
        }
    }

    next_places[chapter] += next_places[chapter - 1]
  }

  gates = copy next_places[..gate_ranks.size]

  var rank_places = List.filled(chapters.size, u32(0))
  var places =
    List.filled(chapters.size, Place { scene: 0, dominator: 0, region: 0, only_way_in: nothing })
  proof starting_to_sort(choices, survey, cut, Sort { gates, next_places, rank_places, places })
  for done, rank in survey.order[1..] {
    // The ranks so far are in their places, and each chapter has just enough room for the rest.
    invariant Sort { gates, next_places, rank_places, places }.has_placed(survey, cut, done + 1)

    spec before = Sort { gates, next_places, rank_places, places }
    chapter = chapters[rank]
    place = if gate_ranks.get(chapter + 1) == rank {
      gates[chapter + 1]
    } else {
      next_places[chapter] += 1
      next_places[chapter]
    }

    rank_places[rank] = place
    ranked = survey.ranked[rank]
    places[place] = Place {
      scene: ranked.node,
      dominator: rank_places[ranked.dominator],
      region: rank_places[ranked.region],
      only_way_in: ranked.only_way_in,
    }

    proof placing(choices, survey, cut, done + 1, before, Sort {
      gates,
      next_places,
      rank_places,
      places,
    })
  }

  spec surveyed = survey
  var scene_places = take survey.ranks
  for edit entry in scene_places {
    if entry != nothing { entry = rank_places[entry] }
  }

  flow = Flow { places, scene_places, gates }
  proof sorting(
    choices,
    surveyed,
    cut,
    Sort { gates: flow.gates, next_places, rank_places, places: flow.places },
    flow,
  )
  flow
}

// Returns the chapter that leads into each rank, and the rank of each chapter's gate.
fn find_chapters(choices: Groups, survey: Survey) -> (List<u32>, List<u32>) {
  proved require survey.is_of(choices)
  claim Cut { chapters: result.0, gates: result.1 }.is_of(choices, survey)

  spine = find_spine(survey)

  // A rank's depth is that of the last rank on the spine that dominates it, or is itself.
  var depths = List.filled(survey.ranked.size, u32(0))
  for rank in 1..depths.size {
    invariant every other in 0..rank { has_depth(choices, survey, spine, other, depths[other]) }

    proof going_down_the_spine(choices, survey, spine, rank, depths[survey.ranked[rank].dominator])
    above = depths[survey.ranked[rank].dominator]
    depths[rank] = above + u32(Int(spine.get(above + 1) == u32(rank)))
  }

  // For each depth, the lowest that one of its edges leads to, leaving out edges to the spine.
  var lowest_exits = List.filled(spine.size, nothing)
  for rank, ranked in survey.ranked {
    invariant every source in 0..rank {
      has_no_exit_below(choices, survey, spine, depths, source, lowest_exits[depths[source]])
    }

    var lowest = nothing
    for done, scene in choices.at(ranked.node) {
      invariant every choice in choices.starts[ranked.node]..choices.starts[ranked.node] + done {
        is_exit_above(spine, depths, survey.ranks[choices.items[choice]], lowest)
      }

      target = survey.ranks[scene]
      depth = depths[target]
      lowest = min(lowest, if spine[depth] == target { nothing } else { depth })
    }

    lowest_exits[depths[rank]] = min(lowest_exits[depths[rank]], lowest)
  }

  spec own_exits = lowest_exits
  for depth in reverse 1..spine.size {
    invariant every upper in 0..spine.size {
      every lower in upper..spine.size {
        if upper >= depth - 1 or upper == lower { lowest_exits[upper] <= own_exits[lower] }
      }
    }

    lowest_exits[depth - 1] = min(lowest_exits[depth - 1], lowest_exits[depth])
  }

  var gate_ranks = List<u32>(), depth_chapters = List<u32>()
  spec var gate_depths: [Int] = []
  for depth, rank in spine {
    invariant depth_chapters.size == depth and gate_depths.size == gate_ranks.size
    invariant are_gate_depths(gate_depths, depth_chapters)
    invariant every chapter, at in gate_depths {
      gate_ranks[chapter] == spine[at] and lowest_exits[at] >= at
    }

    spec gate_depths = if lowest_exits[depth] >= depth {
      gate_depths + [depth]
    } else {
      gate_depths
    }

    if lowest_exits[depth] >= depth { gate_ranks.push(rank) }
    depth_chapters.push(u32(gate_ranks.size - 1))
  }

  spec rank_depths = depths
  for edit entry in depths { entry = depth_chapters[entry] }
  spec homes = depths
  proof choosing_gates(
    choices, survey, spine, rank_depths, gate_depths, depth_chapters, gate_ranks, homes,
  )
  for rank in gate_ranks[1..] {
    invariant depths.size == homes.size

    depths[rank] -= 1
  }

  prove every rank, home in homes {
    Cut { chapters: depths, gates: gate_ranks }.home(rank) == home
  }

  (depths, gate_ranks)
}

// Returns the ranks that may be gates: the path down the dominator tree that always takes the child
// that dominates the most.
fn find_spine(survey: Survey) -> List<u32> {
  claim is_spine(survey, result)

  size = survey.ranked.size
  var sizes = List.filled(size, u32(1)), largest_children = List.filled(size, u32(0))
  sizes[0] = 0  // Rank 0 is nobody's child, so here it stands for none.
  for rank in reverse 1..size {
    invariant every parent, child in largest_children {
      child == 0 or (child < size and survey.ranked[child].dominator == parent)
    }

    dominator = survey.ranked[rank].dominator
    if dominator != 0 { sizes[dominator] += sizes[rank] }
    largest = largest_children[dominator]
    largest_children[dominator] = if sizes[rank] > sizes[largest] { u32(rank) } else { largest }
  }

  var spine: List<u32> = [0]
  while largest_children[spine[spine.size - 1]] != 0 {
    spine.push(largest_children[spine[spine.size - 1]])
  }

  spine
}
