// Finds each node's dominator: the last node that every route to it has to pass. Routes start at
// node 0. Nothing here recurses, since a story can be a million scenes deep.
part proofs/search, proofs/dominators, proofs/survey

import ./groups { Groups }
import ./walks

// Stands for no node, rank or edge.
pub const nothing = u32.max_value()

// A depth-first search gives each node that it reaches a *rank*, in the order that it enters them.
// A *region* is a strongly connected component: nodes that can all lead to one another, or a single
// one that's in no loop.
pub data Survey {
  ranks: List<u32>,  // each node's, or `nothing` if it can't be reached
  ranked: List<Ranked>,

  // The ranks, a region at a time, so that no edge leads back to an earlier region. Within a region
  // they're in reverse postorder, which makes most edges point forward.
  order: List<u32>,
  positions: ProofOnly<Positions>,
}

pub data Ranked {
  node: u32,
  dominator: u32,         // its rank, and 0 for rank 0, which has none
  region: u32 = nothing,  // the region's lowest rank, which is also its first in `order`
  only_way_in: u32,       // the edge by which every route first arrives, or `nothing`
}

// Says whether a rank's `dominator` and `only_way_in` are what they're meant to be.
pub spec fn has_dominator(exits: Groups, ranked: [Ranked], rank: Int) -> Bool {
  if not 0 <= rank < ranked.size or ranked[rank].dominator >= rank { return false }

  here = ranked[rank]
  walks.is_entered_by(exits, ranked[here.dominator].node, here.only_way_in, here.node)
}

pub fn Survey.of(exits: Groups) -> Survey {
  proved require exits.forms_graph()
  claim result.ranks.size == exits.starts.size - 1
  claim every node, rank in result.ranks { (rank != nothing) == walks.is_reachable(exits, node) }
  claim every rank in 1..result.ranked.size { has_dominator(exits, result.ranked, rank) }
  claim result.is_of(exits)

  var search = Search.new(exits.key_count())
  search.explore(exits)
  spec (tree, regions) = (search.trace.tree, regions_of(search.ranked, search.trace.positions))
  search.find_dominators(proof_only(exits))
  survey = Survey {
    ranks: search.ranks,
    ranked: search.ranked,
    order: search.order,
    positions: proof_only(Positions { of: regions.positions.map(it => regions.of.size - 1 - it) }),
  }

  proof surveying(exits, tree, regions, survey)
  survey
}

type Search {
  ranks: List<u32>,
  ranked: List<Ranked> = [],
  order: List<u32> = [],
  forest: List<Link> = [],
  back_edges: List<BackEdge> = [],
  trace: ProofOnly<Trace> =
    proof_only(Trace { tree: Tree { vertices: [], arcs: [] }, back: [], positions: [] }),
}

// A rank's part in the search's tree, whose paths are compressed as they're used.
data Link {
  ancestor: u32,
  lowest: u32,  // who has the lowest semidominator, from this rank up to just below its ancestor
  semidominator: u32,
  last_back_edge: u32 = nothing,
}

// The edges that lead to a rank from higher ones are a linked list.
data BackEdge { source: u32, previous: u32 }

// `reach` is the lowest rank in an unfinished region that the search has led to from here.
data Frame { rank: u32, reach: u32, next_edge: u32, end_edge: u32 }

fn Search.new(node_count: Size) -> Search {
  claim result.ranks.size == node_count and result.is_new()

  var search = Search { ranks: List.filled(node_count, nothing) }
  search.ranked.reserve_exact(node_count)
  search.order.reserve_exact(node_count)
  search.forest.reserve_exact(node_count)
  search
}

// This is Tarjan's algorithm for the regions, which it finishes from last to first.
fn Search.explore(edit self, exits: Groups) {
  proved require exits.forms_graph() and @ranks.size == exits.starts.size - 1 and @is_new()
  claim @trace.tree.is_whole(exits, @ranks) and @has_notes(@trace.tree, @trace.back)
  claim regions_of(@ranked, @trace.positions).are_whole(exits, @trace.tree, @order.reversed())

  @trace = proof_only(Trace.before(exits))
  var stack = List<Frame>(), unfinished = List<u32>()
  var frame = @enter(exits, 0, parent: 0, edge: nothing)
  loop {
    invariant @has_notes(@trace.tree, @trace.back)
    invariant @ranks.count(rank => rank == nothing) + @ranked.size == @ranks.size

    spec (now, ranks) = (@progress(stack + [frame], unfinished), @ranks)
    proof before_an_edge(exits, ranks, now)
    prove now.top() == frame and now.below() == stack
    if frame.next_edge < frame.end_edge {
      node = exits.items[frame.next_edge]
      frame.next_edge += 1
      rank = @ranks[node]
      if rank == nothing {
        spec moved = frame
        stack.push(frame)
        frame = @enter(exits, node, parent: frame.rank, edge: frame.next_edge - 1)
        proof entering(exits, ranks, now, moved, frame, @progress(stack + [frame], unfinished))
      } else {
        @note_edge(frame.rank, rank, proof_only(frame.next_edge - 1))
        if @ranked[rank].region == nothing { frame.reach = min(frame.reach, rank) }
        proof crossing(exits, ranks, now, rank, frame, @progress(stack + [frame], unfinished))
      }
    } else {
      proof leaving(exits, ranks, now)
      @trace = proof_only(Trace { ..@trace, tree: @trace.tree.leaving(frame.rank) })
      prove @has_notes(@trace.tree, @trace.back)
      unfinished.push(frame.rank)
      if frame.reach == frame.rank {
        @finish_region(frame.rank, edit unfinished)
        proof finishing(exits, ranks, now, @order[now.order.size..], @progress(stack, unfinished))
      }

      parent = stack.pop() else break
      frame = Frame { ..parent, reach: min(parent.reach, frame.reach) }
      prove if now.top().reach != now.top().rank {
        @progress(stack + [frame], unfinished).holds(exits, ranks)
      } by {
        returning(exits, ranks, now, frame, @progress(stack + [frame], unfinished))
      }
    }
  }

  @order.reverse()
}

inline fn Search.enter(edit self, exits: Groups, node: u32, parent: u32, edge: u32) -> Frame {
  claim if (old self).can_follow(edge, parent) and old @ranked.size < nothing {
    @has_notes(@trace.tree, @trace.back)
  } by {
    prove every rank in 0..old @ranked.size { @has_note(@trace.tree, rank) }
    prove @trace.tree.arc(edge) == Arc { source: parent, target: old @ranked.size }
    prove @has_note(@trace.tree, old @ranked.size)
  }

  rank = u32(@ranked.size)
  @ranks[node] = rank
  @ranked.push(Ranked { node, dominator: 0, only_way_in: edge })
  @forest.push(Link { ancestor: parent, lowest: rank, semidominator: parent })
  @trace = proof_only(@trace.with_child(node, parent, edge))
  Frame { rank, reach: rank, next_edge: exits.starts[node], end_edge: exits.starts[node + 1] }
}

// Notes an edge that isn't in the search's tree.
inline fn Search.note_edge(edit self, source: u32, target: u32, edge: ProofOnly<Int>) {
  proved require @can_follow(edge, source) and target < @ranked.size
  claim @has_notes(@trace.tree, @trace.back)
  claim @trace.tree == (old @trace.tree).with_arc(edge, source, target)
  claim regions_of(@ranked, @trace.positions) == regions_of(old @ranked, old @trace.positions)

  @trace = proof_only(@trace.with_arc(edge, source, target))
  edit link = @forest[target]
  if source < target {
    link.semidominator = min(link.semidominator, source)
    @ranked[target].only_way_in = nothing
  } else if source > target {
    @back_edges.push(BackEdge { source, previous: link.last_back_edge })
    link.last_back_edge = u32(@back_edges.size - 1)
  }

  prove @trace.tree.arc(edge) == Arc { source, target }
  prove @has_note(@trace.tree, target)
  prove every rank in 0..@ranked.size { @has_note(@trace.tree, rank) }
}

inline fn Search.finish_region(edit self, first: u32, edit unfinished: List<u32>) {
  proved require @has_notes(@trace.tree, @trace.back) and @trace.tree.is_nested()
  proved require regions_of(@ranked, @trace.positions).has_pending(@trace.tree, unfinished)
  proved require unfinished.last() == first and @trace.tree.at(first).end == @ranked.size
  proved require every rank in 0..@ranked.size {
    if @trace.tree.is_open(rank) { rank < first }
  }

  claim @has_notes(@trace.tree, @trace.back) and @trace.tree == old @trace.tree
  claim (old @order).is_prefix_of(@order)
    and unfinished + @order[old @order.size..] == old unfinished
  claim every rank in unfinished { rank < first }
  claim regions_of(old @ranked, old @trace.positions).is_finished_as(
    regions_of(@ranked, @trace.positions),
    first,
    @order[old @order.size..],
    old @order.size,
  )

  var start = unfinished.size - 1
  while start > 0 and unfinished[start - 1] > first {
    invariant 0 <= start < unfinished.size and every rank in unfinished[start..] { rank >= first }

    start -= 1
  }

  prove every i in 0..start { unfinished[i] < first }
  for done, rank in unfinished[start..] {
    invariant @order == old @order + unfinished[start..start + done]
    invariant @ranked.size == @trace.positions.size == old @ranked.size
    invariant every i in 0..done {
      @trace.positions[unfinished[start + i]] == old @order.size + i
    }

    invariant every other in 0..@ranked.size {
      if unfinished[start..start + done].has(u32.wrap(other)) {
        @ranked[other] == Ranked { ..old @ranked[other], region: first }
      } else {
        @ranked[other] == old @ranked[other]
          and @trace.positions[other] == old @trace.positions[other]
      }
    }

    @ranked[rank].region = first
    @trace =
      proof_only(Trace { ..@trace, positions: @trace.positions.with_item_at(rank, @order.size) })
    @order.push(rank)
  }

  prove @order[old @order.size..] == unfinished[start..]
  unfinished.truncate(start)
}

// This is Lengauer and Tarjan's algorithm, which takes O(edges × log nodes) whatever the shape.
fn Search.find_dominators(edit self, exits: ProofOnly<Groups>) {
  proved require @trace.tree.is_whole(exits, @ranks) and @has_notes(@trace.tree, @trace.back)
  claim is_kept(@forest, @ranked, old @forest, old @ranked, 0)
  claim every rank in 1..@ranked.size { has_dominator(exits, @ranked, rank) }

  size = @ranked.size
  spec (tree, back) = (@trace.tree, @trace.back)
  proof all_dominators_are_above(exits, tree)

  // A rank's bucket is a linked list of the ranks whose semidominator it is.
  var buckets = List.filled(size, nothing), next_in_bucket = List.filled(size, nothing)
  var path = List<u32>()
  for index in reverse 0..size {
    invariant tree.is_compressed(@forest, index - 1)
    invariant tree.has_semis(exits, semis_of(@forest), index - 1)
    invariant tree.has_ways_in(exits, semis_of(@forest), @ranked, index)
    invariant tree.has_hints(semis_of(@forest), @ranked, index - 1, 0)
    invariant are_buckets(semis_of(@forest), buckets, next_in_bucket, index)

    rank = u32(index)
    spec semis = semis_of(@forest)
    prove (old self).has_note(tree, rank)
    var waiting = buckets[rank]
    while waiting != nothing {
      invariant path.is_empty() and is_kept(@forest, @ranked, old @forest, old @ranked, index + 1)
      invariant tree.is_compressed(@forest, rank) and semis_of(@forest) == semis
      invariant tree.has_ways_in(exits, semis, @ranked, index + 1)
      invariant tree.has_hints(semis, @ranked, rank, waiting)
      invariant waiting == nothing or (rank < waiting < size and semis[waiting] == rank)

      lowest = lowest_above(edit @forest, waiting, rank, edit path, proof_only(tree))
      @ranked[waiting].dominator = if @forest[lowest].semidominator < rank { lowest } else { rank }
      prove tree.is_semi(exits, semis, rank, waiting)
      prove tree.is_hint(semis, @ranked[waiting].dominator, waiting)
      waiting = next_in_bucket[waiting]
    }

    var semidominator = @forest[rank].semidominator, edge = @forest[rank].last_back_edge
    prove if rank > 0 {
      tree.is_above(semidominator, rank)
        and tree.covers(exits, semidominator, rank)
        and (@ranked[rank].only_way_in != nothing or tree.has_second_way(exits, rank))
    } by {
      starting_a_semi(exits, tree, semidominator, rank)
    }

    prove is_last_into(tree, back, rank, edge, back.size)
    while edge != nothing {
      invariant path.is_empty() and is_kept(@forest, @ranked, old @forest, old @ranked, index)
      invariant tree.is_compressed(@forest, rank) and semis_of(@forest) == semis
      invariant tree.has_ways_in(exits, semis, @ranked, index + 1)
      invariant tree.has_hints(semis, @ranked, rank, nothing)
      invariant edge == nothing or (edge < back.size and tree.arc(back[edge]).target == rank)
      invariant semidominator <= semis[rank]
      invariant rank == 0
        or (tree.is_above(semidominator, rank) and tree.covers(exits, semidominator, rank))
      invariant rank == 0
        or if @ranked[rank].only_way_in == nothing {
          tree.has_second_way(exits, rank)
        } else {
          @ranked[rank].only_way_in == old @ranked[rank].only_way_in
        }

      invariant every i, arc in back {
        if tree.arc(arc).target == rank and (edge == nothing or i > edge) {
          tree.allows(semis, semidominator, arc)
            and tree.is_settled(semis, @ranked[rank].only_way_in, arc)
        }
      }

      lowest =
        lowest_above(edit @forest, @back_edges[edge].source, rank, edit path, proof_only(tree))
      proof following_a_back_edge(exits, tree, semis, back[edge], lowest)
      candidate = @forest[lowest].semidominator
      semidominator = min(semidominator, candidate)

      // Otherwise this rank dominates the edge's source, so no route first arrives by that edge.
      if candidate < rank { @ranked[rank].only_way_in = nothing }
      prove is_last_into(tree, back, rank, @back_edges[edge].previous, edge)
      edge = @back_edges[edge].previous
    }

    prove rank == 0 or tree.is_semi(exits, semis, semidominator, rank)
    prove rank == 0 or tree.has_way_in(exits, semis, @ranked[rank].only_way_in, rank)
    proof settling_a_semi(exits, tree, @forest, rank, semidominator)
    proof keeping_hints(exits, tree, semis, @ranked, rank, semidominator)
    @forest[rank].semidominator = semidominator
    prove semis_of(@forest) == semis.with_item_at(rank, semidominator)
    next_in_bucket[rank] = replace(edit buckets[semidominator], rank)
  }

  // Any entry that isn't the semidominator names a lower rank that has the same dominator.
  spec (semis, hinted) = (semis_of(@forest), @ranked)
  for rank in 1..size {
    invariant every other in 1..size {
      if other < rank {
        @ranked[other] == Ranked { ..hinted[other], dominator: @ranked[other].dominator }
          and tree.is_dominator(exits, semis, @ranked[other].dominator, other)
      } else {
        @ranked[other] == hinted[other]
      }
    }

    dominator = @ranked[rank].dominator
    prove tree.is_hint(semis, dominator, rank) and tree.is_semi(exits, semis, semis[rank], rank)
    if dominator != @forest[rank].semidominator {
      proof following_a_hint(exits, tree, semis, rank, dominator, @ranked[dominator].dominator)
      @ranked[rank].dominator = @ranked[dominator].dominator
    }
  }

  prove every rank in 1..size { has_dominator(exits, @ranked, rank) } by {
    here = @ranked[rank]
    prove (old self).has_note(tree, rank) and (old self).has_note(tree, here.dominator)
    a_dominator_is_right(exits, tree, @ranks, semis, here.dominator, rank)
    a_way_in_is_right(exits, tree, @ranks, semis, here.only_way_in, here.dominator, rank)
  }
}

// Of `start` and its ancestors that rank above `limit`, returns one with the lowest semidominator.
// `limit` can't rise from one call to the next, and `path` is scratch space.
inline fn lowest_above(
  edit forest: [Link],
  start: u32,
  limit: u32,
  edit path: List<u32>,
  tree: ProofOnly<Tree>,
) -> u32 {
  proved require tree.is_nested() and tree.is_compressed(forest, limit)
  proved require limit < start < forest.size and path.is_empty()
  claim tree.is_lowest(semis_of(forest), limit, start, result)
  claim tree.is_compressed(forest, limit) and path.is_empty()
  claim semis_of(forest) == semis_of(old forest)
  claim every rank, link in forest { link.last_back_edge == (old forest)[rank].last_back_edge }

  var top = start
  while forest[top].ancestor > limit {
    invariant limit < top < forest.size and is_path(forest, path, start, top)

    path.push(top)
    top = forest[top].ancestor
  }

  root = forest[top].ancestor
  var lowest = forest[top].lowest
  spec semis = semis_of(forest)
  spec var below = top
  while path.pop() is some(rank) {
    invariant tree.is_compressed(forest, limit) and semis_of(forest) == semis

    invariant limit < below < forest.size and is_path(forest, path, start, below)

    own = forest[rank].lowest
    prove tree.is_linked(semis, limit, rank, below, own)
    if forest[own].semidominator <= forest[lowest].semidominator { lowest = own }
    prove tree.is_linked(semis, limit, rank, root, lowest)
    (forest[rank].ancestor, forest[rank].lowest) = (root, lowest)
    prove semis_of(forest) == semis
    spec below = rank
  }

  lowest
}
