// Finds each node's dominator: the last node that every route to it has to pass. Routes start at
// node 0. Nothing here recurses, since a story can be a million passages deep.
import ../v1/groups { Groups }

// A depth-first search. It gives each node that it reaches a *rank*, in the order that it enters
// them, and everything else here is in terms of ranks.
pub data Search {
  nodes: List<Int>,     // the node that has each rank
  parents: List<Int>,   // where the search came from, or 0 for rank 0
  finished: List<Int>,  // the ranks, in the order that the search left them
  entrances: Groups,    // the ranks that have an edge to each rank
}

const unranked = -1

data Frame { node: Int, next_edge: Int }

pub fn search(exits: Groups) -> Search {
  var nodes: List<Int> = [0], parents: List<Int> = [0], finished = List<Int>()
  var ranks = List.filled(exits.key_count(), unranked), edges = List<(Int, Int)>()
  var stack: List<Frame> = [Frame { node: 0, next_edge: 0 }]
  ranks[0] = 0
  while stack.pop() is some(frame) {
    rank = ranks[frame.node]
    target = exits.at(frame.node).get(frame.next_edge) else {
      finished.push(rank)
      continue
    }

    stack.push(Frame { ..frame, next_edge: frame.next_edge + 1 })
    if ranks[target] == unranked {
      ranks[target] = nodes.size
      nodes.push(target)
      parents.push(rank)
      stack.push(Frame { node: target, next_edge: 0 })
    }

    edges.push((ranks[target], rank))
  }

  Search { entrances: Groups.of_pairs(nodes.size, edges), nodes, parents, finished }
}

const end_of_bucket = -1

// Returns the rank of each rank's dominator, and 0 for rank 0, which has none. This is Lengauer and
// Tarjan's algorithm, which takes O(edges × log nodes) whatever the story's shape.
pub fn Search.dominators(self) -> List<Int> {
  size = @nodes.size
  var forest = Forest.new(@parents), dominators = List.filled(size, 0)

  // A rank's bucket is a linked list of the ranks whose semidominator it is.
  var buckets = List.filled(size, end_of_bucket), next_in_bucket = List.filled(size, end_of_bucket)
  for rank in reverse 0..size {
    var waiting = buckets[rank]
    while waiting != end_of_bucket {
      lowest = forest.lowest_above(waiting, rank)
      dominators[waiting] = if forest.semidominators[lowest] < rank { lowest } else { rank }
      waiting = next_in_bucket[waiting]
    }

    var semidominator = @parents[rank]
    for entrance in @entrances.at(rank) {
      semidominator = min(semidominator, forest.semidominators[forest.lowest_above(entrance, rank)])
    }

    forest.semidominators[rank] = semidominator
    next_in_bucket[rank] = replace(edit buckets[semidominator], rank)
  }

  // Any entry that isn't the semidominator names a lower rank that has the same dominator.
  for rank in 1..size {
    if dominators[rank] != forest.semidominators[rank] {
      dominators[rank] = dominators[dominators[rank]]
    }
  }

  dominators
}

// The search's tree, with its paths compressed as they're used.
type Forest {
  ancestors: List<Int>,
  lowest: List<Int>,  // who has the lowest semidominator, from a rank up to just below its ancestor
  semidominators: List<Int>,
  path: List<Int> = [],  // scratch space
}

fn Forest.new(parents: [Int]) -> Forest {
  ranks = List.filled_by(parents.size, rank => rank)
  Forest { ancestors: parents, lowest: ranks, semidominators: ranks }
}

// Of `start` and its ancestors that rank above `limit`, returns one with the lowest semidominator.
// It returns `start` if there are none. `limit` can't rise from one call to the next.
fn Forest.lowest_above(edit self, start: Int, limit: Int) -> Int {
  var top = start
  while @ancestors[top] > limit {
    @path.push(top)
    top = @ancestors[top]
  }

  while @path.pop() is some(rank) {
    candidate = @lowest[@ancestors[rank]]
    if @semidominators[candidate] < @semidominators[@lowest[rank]] { @lowest[rank] = candidate }
    @ancestors[rank] = @ancestors[top]
  }

  @lowest[start]
}
