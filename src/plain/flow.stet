// Puts the reachable passages in the order in which facts flow through them.
//
// A *place* is a position in that order. A *region* is a strongly connected component: passages
// that can all lead to one another, or a single one that's in no loop. Each region's places are
// consecutive, no edge leads back to an earlier region, and a dominator comes before all that it
// dominates. So the opening has place 0.
import ./dominators { Search, search }
import ../v1/groups { Groups }

pub data Flow {
  passages: List<Int>,       // the passage at each place
  places: List<Int?>,        // each passage's place, or none if it's unreachable
  dominators: List<Int>,     // the place of each place's dominator, and 0 for the opening
  entrances: Groups,         // the places that lead to each place
  loop_exits: Groups,        // the places that each place leads to, within its own region
  region_starts: List<Int>,  // each region's first place, and then the number of places
}

pub fn Flow.of(exits: Groups) -> Flow {
  found = search(exits)
  (region_count, region_of_rank) = find_regions(found)

  // Within a region, reverse postorder makes most edges point forward.
  regions = Groups.of_pairs(
    region_count,
    found.finished.reversed().map(rank => (region_of_rank[rank], rank)),
  )
  ranks = regions.items

  var place_of_rank = List.filled(ranks.size, 0)
  var places: List<Int?> = List.filled(exits.key_count(), none)
  for place, rank in ranks {
    place_of_rank[rank] = place
    places[found.nodes[rank]] = place
  }

  var entrances = List<(Int, Int)>(), loop_exits = List<(Int, Int)>()
  for place, rank in ranks {
    for source in found.entrances.at(rank) {
      entrances.push((place, place_of_rank[source]))
      if region_of_rank[source] == region_of_rank[rank] {
        loop_exits.push((place_of_rank[source], place))
      }
    }
  }

  dominator_of_rank = found.dominators()
  Flow {
    passages: ranks.map(rank => found.nodes[rank]),
    places,
    dominators: ranks.map(rank => place_of_rank[dominator_of_rank[rank]]),
    entrances: Groups.of_pairs(ranks.size, entrances),
    loop_exits: Groups.of_pairs(ranks.size, loop_exits),
    region_starts: regions.starts,
  }
}

const no_region = -1

// Returns the number of regions, and each rank's region. This is Kosaraju's algorithm: following
// edges backward from the rank that finished last finds the regions from first to last.
fn find_regions(found: Search) -> (Size, List<Int>) {
  var regions = List.filled(found.nodes.size, no_region), waiting = List<Int>()
  var count: Size = 0
  for head in reverse found.finished {
    if regions[head] != no_region { continue }

    waiting.push(head)
    while waiting.pop() is some(rank) {
      regions[rank] = count
      for source in found.entrances.at(rank) {
        if regions[source] == no_region { waiting.push(source) }
      }
    }

    count += 1
  }

  (count, regions)
}
