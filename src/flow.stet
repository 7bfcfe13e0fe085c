// Puts the reachable scenes in the order in which facts flow through them, and cuts that order into
// chapters that can be analyzed one at a time.
//
// A *place* is a position in that order, and a dominator comes before all that it dominates. A
// *gate* is a place that dominates every later one, and whose later places only lead to earlier
// ones that dominate them. So whatever is revealed before a gate reaches later places only by way
// of it. A *chapter* runs from one gate to the next. The opening is place 0, and the first gate.
import ./dominators { Survey, nothing }
import ./groups { Groups }

pub data Flow {
  places: List<Place>,
  scene_places: List<u32>,  // each scene's place, or `nothing` if it's unreachable
  gates: List<u32>,
}

// Apart from a gate, which comes last in the chapter that it ends, a chapter's places keep the
// order of a `Survey`. So an edge only leads backward within a region.
pub data Place {
  scene: u32,
  dominator: u32,    // its place, and 0 for the opening
  region: u32,       // the first place of its region
  only_way_in: u32,  // the choice by which every route first arrives, or `nothing`
}

pub fn Flow.of(choices: Groups) -> Flow {
  var survey = Survey.of(choices)
  (chapters, gate_ranks) = find_chapters(choices, survey)

  // This is a counting sort by chapter. Each one's places come after its gate.
  var next_places = List.filled(gate_ranks.size + 1, u32(0))
  for rank in 1..chapters.size { next_places[chapters[rank] + 1] += 1 }
  for chapter in 1..gate_ranks.size { next_places[chapter] += next_places[chapter - 1] }
  gates = copy next_places[..gate_ranks.size]

  var rank_places = List.filled(chapters.size, u32(0))
  var places =
    List.filled(chapters.size, Place { scene: 0, dominator: 0, region: 0, only_way_in: nothing })
  for rank in survey.order[1..] {
    chapter = chapters[rank]
    place = if gate_ranks.get(chapter + 1) == rank {
      gates[chapter + 1]
    } else {
      next_places[chapter] += 1
      next_places[chapter]
    }

    rank_places[rank] = place
    ranked = survey.ranked[rank]
    places[place] = Place {
      scene: ranked.node,
      dominator: rank_places[ranked.dominator],
      region: rank_places[ranked.region],
      only_way_in: ranked.only_way_in,
    }
  }

  var scene_places = take survey.ranks
  for edit entry in scene_places {
    if entry != nothing { entry = rank_places[entry] }
  }

  Flow { places, scene_places, gates }
}

// Returns the chapter that leads into each rank, and the rank of each chapter's gate.
fn find_chapters(choices: Groups, survey: Survey) -> (List<u32>, List<u32>) {
  spine = find_spine(survey)

  // A rank's depth is that of the last rank on the spine that dominates it, or is itself.
  var depths = List.filled(survey.ranked.size, u32(0))
  for rank in 1..depths.size {
    above = depths[survey.ranked[rank].dominator]
    depths[rank] = above + u32(Int(spine.get(above + 1) == u32(rank)))
  }

  // For each depth, the lowest that one of its edges leads to, leaving out edges to the spine.
  var lowest_exits = List.filled(spine.size, nothing)
  for rank, ranked in survey.ranked {
    var lowest = nothing
    for scene in choices.at(ranked.node) {
      target = survey.ranks[scene]
      depth = depths[target]
      lowest = min(lowest, if spine[depth] == target { nothing } else { depth })
    }

    lowest_exits[depths[rank]] = min(lowest_exits[depths[rank]], lowest)
  }

  for depth in reverse 1..spine.size {
    lowest_exits[depth - 1] = min(lowest_exits[depth - 1], lowest_exits[depth])
  }

  var gate_ranks = List<u32>(), depth_chapters = List<u32>()
  for depth, rank in spine {
    if lowest_exits[depth] >= depth { gate_ranks.push(rank) }
    depth_chapters.push(u32(gate_ranks.size - 1))
  }

  for edit entry in depths { entry = depth_chapters[entry] }
  for rank in gate_ranks[1..] { depths[rank] -= 1 }
  (depths, gate_ranks)
}

// Returns the ranks that may be gates: the path down the dominator tree that always takes the child
// that dominates the most.
fn find_spine(survey: Survey) -> List<u32> {
  size = survey.ranked.size
  var sizes = List.filled(size, u32(1)), largest_children = List.filled(size, u32(0))
  sizes[0] = 0  // Rank 0 is nobody's child, so here it stands for none.
  for rank in reverse 1..size {
    dominator = survey.ranked[rank].dominator
    if dominator != 0 { sizes[dominator] += sizes[rank] }
    largest = largest_children[dominator]
    largest_children[dominator] = if sizes[rank] > sizes[largest] { u32(rank) } else { largest }
  }

  var spine: List<u32> = [0]
  while largest_children[spine[spine.size - 1]] != 0 {
    spine.push(largest_children[spine[spine.size - 1]])
  }

  spine
}
