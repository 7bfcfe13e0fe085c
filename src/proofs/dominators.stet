part of dominators

// The proof has two halves. A rank *guards* a descendant if no semidominator on the tree's path
// between them is above it, and then it dominates it. A rank *covers* another if it has all of that
// one's other dominators. Each rank's dominator does both.

spec fn Tree.dominates(self, exits: Groups, passed: Int, rank: Int) -> Bool {
  walks.dominates(exits, @at(passed).node, @at(rank).node)
}

spec fn Tree.covers(self, exits: Groups, cover: Int, rank: Int) -> Bool {
  every passed in 0..rank {
    if @dominates(exits, passed, rank) { @dominates(exits, passed, cover) }
  }
}

spec fn semis_of(forest: [Link]) -> [u32] { forest.map(link => link.semidominator) }

spec fn semi(semis: [u32], rank: Int) -> Int { semis.get(rank) else 0 }

// No rank on the path down to `rank` from just below `top` has a semidominator under `floor`.
spec fn Tree.has_floor(self, semis: [u32], top: Int, rank: Int, floor: Int) -> Bool {
  every between in 0..@vertices.size {
    if top < between and @is_above(between, rank) { floor <= semi(semis, between) }
  }
}

spec fn Tree.guards(self, semis: [u32], top: Int, rank: Int) -> Bool {
  @is_above(top, rank) and @has_floor(semis, top, rank, top)
}

// `lowest` has the lowest semidominator on that path.
spec fn Tree.is_lowest(self, semis: [u32], top: Int, rank: Int, lowest: Int) -> Bool {
  top < lowest and @is_above(lowest, rank) and @has_floor(semis, top, rank, semi(semis, lowest))
}

// The ranks above `limit` have their final semidominators, and paths are only compressed over them.
spec fn Tree.is_compressed(self, forest: [Link], limit: Int) -> Bool {
  forest.size == @vertices.size and every rank in 1..forest.size {
    @is_linked(semis_of(forest), limit, rank, forest[rank].ancestor, forest[rank].lowest)
  }
}

spec fn Tree.is_linked(
  self,
  semis: [u32],
  limit: Int,
  rank: Int,
  ancestor: Int,
  lowest: Int,
) -> Bool {
  @is_above(ancestor, rank)
    and @is_lowest(semis, ancestor, rank, lowest)
    and every between in 0..rank {
      if ancestor < between and @is_above(between, rank) { between > limit }
    }
}

// What a semidominator has to allow for, of one edge into its rank.
spec fn Tree.allows(self, semis: [u32], floor: Int, edge: Int) -> Bool {
  Arc { source, target } = @arc(edge)
  if source < target { floor <= source } else { @has_floor(semis, target, source, floor) }
}

spec fn Tree.is_semi(self, exits: Groups, semis: [u32], found: Int, rank: Int) -> Bool {
  found < rank
    and @is_above(found, rank)
    and @covers(exits, found, rank)
    and every edge in 0..@arcs.size {
      if @arc(edge).source >= 0 and @arc(edge).target == rank { @allows(semis, found, edge) }
    }
}

spec fn Tree.has_semis(self, exits: Groups, semis: [u32], limit: Int) -> Bool {
  semis.size == @vertices.size and every rank in 1..semis.size {
    if rank > limit { @is_semi(exits, semis, semis[rank], rank) }
  }
}

// Once this is true of every edge into a rank, its `only_way_in` is right.
spec fn Tree.is_settled(self, semis: [u32], way_in: u32, edge: Int) -> Bool {
  Arc { source, target } = @arc(edge)
  way_in == nothing
    or edge == way_in
    or (source >= target and @has_floor(semis, target, source, target))
}

spec fn Tree.has_second_way(self, exits: Groups, rank: Int) -> Bool {
  any edge in 0..@arcs.size {
    arc = @arc(edge)
    edge != @at(rank).entry
      and arc.source >= 0
      and arc.target == rank
      and not @dominates(exits, rank, arc.source)
  }
}

spec fn Tree.has_way_in(self, exits: Groups, semis: [u32], way_in: u32, rank: Int) -> Bool {
  (if way_in == nothing { @has_second_way(exits, rank) } else { way_in == @at(rank).entry })
    and every edge in 0..@arcs.size {
      if @arc(edge).source >= 0 and @arc(edge).target == rank { @is_settled(semis, way_in, edge) }
    }
}

// What the first pass leaves in a rank's `dominator`.
spec fn Tree.is_hint(self, semis: [u32], hint: Int, rank: Int) -> Bool {
  top = semi(semis, rank)
  if hint == top {
    @guards(semis, top, rank)
  } else {
    hint < rank and @is_lowest(semis, top, rank, hint)
  }
}

spec fn Tree.is_dominator(self, exits: Groups, semis: [u32], found: Int, rank: Int) -> Bool {
  found < rank and @guards(semis, found, rank) and @covers(exits, found, rank)
}

// A bucket lists, lowest first, the ranks from `from` on that have this semidominator.
spec fn is_first_in(semis: [u32], bucket: Int, from: Int, found: u32) -> Bool {
  (found == nothing or (from <= found < semis.size and semis[found] == bucket))
    and every rank in 0..semis.size {
      if from <= rank and semis[rank] == bucket { found <= rank }
    }
}

spec fn are_buckets(semis: [u32], buckets: [u32], nexts: [u32], from: Int) -> Bool {
  buckets.size == nexts.size == semis.size
    and (every bucket, first in buckets { is_first_in(semis, bucket, from, first) })
    and every rank, next in nexts {
      if rank >= from { is_first_in(semis, semis[rank], rank + 1, next) }
    }
}

spec fn Tree.is_searched(self, exits: Groups) -> Bool {
  exits.forms_graph() and @is_nested() and @at(0).node == 0 and every edge in 0..@arcs.size {
    arc = @arc(edge)
    arc.source == -1
      or (exits.has(@at(arc.source).node, edge) and exits.items[edge] == @at(arc.target).node)
  }
}

spec fn Tree.has_distinct_nodes(self, exits: Groups) -> Bool {
  every rank in 0..@vertices.size {
    0 <= @at(rank).node < exits.starts.size - 1
      and every other in 0..rank { @at(other).node != @at(rank).node }
  }
}

spec fn Tree.is_sound(self, exits: Groups) -> Bool {
  @is_searched(exits) and @has_distinct_nodes(exits)
}

proof fn an_edge_covers(exits: Groups, tree: Tree, edge: Int) {
  require tree.is_sound(exits) and tree.arc(edge).source >= 0
  claim every passed in 0..tree.vertices.size {
    if passed != tree.arc(edge).target and tree.dominates(exits, passed, tree.arc(edge).target) {
      tree.dominates(exits, passed, tree.arc(edge).source)
    }
  } by {
    if passed != tree.arc(edge).target and tree.dominates(exits, passed, tree.arc(edge).target) {
      walks.dominating_a_source(
        exits,
        tree.at(passed).node,
        tree.at(tree.arc(edge).source).node,
        edge,
      )
    }
  }
}

// The tree's path to a rank passes all of its dominators.
proof fn dominators_are_above(exits: Groups, tree: Tree, passed: Int, rank: Int) {
  require tree.is_sound(exits) and tree.has(passed) and tree.has(rank)
  require tree.dominates(exits, passed, rank)
  claim passed <= rank
  claim every between in passed..rank + 1 {
    if tree.is_above(between, rank) { tree.dominates(exits, passed, between) }
  }

  decreases rank

  if rank > 0 and passed != rank {
    an_edge_covers(exits, tree, tree.at(rank).entry)
    dominators_are_above(exits, tree, passed, tree.at(rank).parent)
  }
}

spec fn Tree.has_dominators_above(self, exits: Groups) -> Bool {
  every rank in 0..@vertices.size {
    every passed in 0..@vertices.size {
      if @dominates(exits, passed, rank) {
        passed <= rank and every between in passed..rank + 1 {
          if @is_above(between, rank) { @dominates(exits, passed, between) }
        }
      }
    }
  }
}

proof fn all_dominators_are_above(exits: Groups, tree: Tree) {
  require tree.is_sound(exits)
  claim tree.has_dominators_above(exits)

  prove every rank in 0..tree.vertices.size {
    every passed in 0..tree.vertices.size {
      if tree.dominates(exits, passed, rank) {
        passed <= rank and every between in passed..rank + 1 {
          if tree.is_above(between, rank) { tree.dominates(exits, passed, between) }
        }
      }
    }
  } by {
    if tree.dominates(exits, passed, rank) { dominators_are_above(exits, tree, passed, rank) }
  }
}

// The path down to a rank crosses any lower one that isn't below it.
proof fn crossing_a_rank(tree: Tree, semis: [u32], limit: Int, rank: Int, floor: Int) {
  require tree.is_nested() and 0 <= limit < rank and tree.has(rank)
  require tree.has_floor(semis, limit, rank, floor)
  require every above in limit + 1..tree.vertices.size {
    semi(semis, above) <= tree.at(above).parent
  }

  claim every top in 0..floor + 1 {
    if tree.is_above(top, limit) { tree.is_above(top, rank) }
  }

  decreases rank

  parent = tree.at(rank).parent
  if parent > limit { crossing_a_rank(tree, semis, limit, parent, floor) }
}

// Only a guard itself has edges into what it guards.
proof fn a_guard_keeps_out(exits: Groups, tree: Tree, semis: [u32], top: Int, edge: Int) {
  require tree.is_nested() and tree.has_semis(exits, semis, 0) and tree.arc(edge).source >= 0
  require top != tree.arc(edge).target and tree.guards(semis, top, tree.arc(edge).target)
  claim tree.guards(semis, top, tree.arc(edge).source)

  Arc { source, target } = tree.arc(edge)
  if source > target { crossing_a_rank(tree, semis, target, source, semis[target]) }
}

proof fn a_guard_dominates(
  exits: Groups,
  tree: Tree,
  ranks: [u32],
  semis: [u32],
  top: Int,
  rank: Int,
) {
  require tree.is_whole(exits, ranks) and tree.has_semis(exits, semis, 0)
  require tree.guards(semis, top, rank)
  claim tree.dominates(exits, top, rank)

  free = ranks.map(own => own != nothing and (own == top or not tree.guards(semis, top, own)))
  prove every node in 0..exits.starts.size {
    every edge in 0..exits.items.size {
      if exits.has(node, edge) and walks.is_tagged(free, node) and node != tree.at(top).node {
        walks.is_tagged(free, exits.items[edge])
      }
    }
  } by {
    if exits.has(node, edge) and walks.is_tagged(free, node) {
      prove tree.arc(edge) == Arc { source: ranks[node], target: ranks[exits.items[edge]] }
      if top != tree.arc(edge).target and tree.guards(semis, top, tree.arc(edge).target) {
        a_guard_keeps_out(exits, tree, semis, top, edge)
      }
    }
  }

  walks.dominating_the_rest(exits, tree.at(top).node, free)
}

// A rank has the same dominator as the lowest one on the path from its semidominator.
proof fn following_a_hint(
  exits: Groups,
  tree: Tree,
  semis: [u32],
  rank: Int,
  hint: Int,
  found: Int,
) {
  require tree.is_nested() and tree.has_dominators_above(exits) and tree.has_semis(exits, semis, 0)
  require 0 < rank < semis.size and tree.is_lowest(semis, semis[rank], rank, hint)
  require tree.is_dominator(exits, semis, found, hint)
  claim tree.is_dominator(exits, semis, found, rank)
}

// Giving a rank its final semidominator leaves what's known of the higher ones as it was.
proof fn settling_a_semi(exits: Groups, tree: Tree, forest: [Link], rank: Int, found: u32) {
  require tree.is_nested() and tree.has(rank) and tree.is_compressed(forest, rank)
  require tree.has_semis(exits, semis_of(forest), rank)
  require rank == 0 or tree.is_semi(exits, semis_of(forest), found, rank)
  claim tree.is_compressed(
    forest.with_item_at(rank, Link { ..forest[rank], semidominator: found }),
    rank - 1,
  )
  claim tree.has_semis(exits, semis_of(forest).with_item_at(rank, found), rank - 1)

  semis = semis_of(forest).with_item_at(rank, found)
  prove every other in 1..forest.size {
    tree.is_linked(semis, rank - 1, other, forest[other].ancestor, forest[other].lowest)
  }
}

// What a back edge's lowest semidominator says of the edge's target.
proof fn following_a_back_edge(exits: Groups, tree: Tree, semis: [u32], edge: Int, lowest: Int) {
  require tree.is_sound(exits) and tree.has_dominators_above(exits)
  require 0 <= tree.arc(edge).target < tree.arc(edge).source
  require tree.has_semis(exits, semis, tree.arc(edge).target)
  require tree.is_lowest(semis, tree.arc(edge).target, tree.arc(edge).source, lowest)
  claim tree.covers(exits, semi(semis, lowest), tree.arc(edge).target)
  claim if semi(semis, lowest) < tree.arc(edge).target {
    tree.is_above(semi(semis, lowest), tree.arc(edge).target)
      and not tree.dominates(exits, tree.arc(edge).target, tree.arc(edge).source)
  }

  an_edge_covers(exits, tree, edge)
}

// What `note_edge` left for a rank is right, as far as the edges from lower ranks go.
proof fn starting_a_semi(exits: Groups, tree: Tree, found: Int, rank: Int) {
  require tree.is_sound(exits)
    and tree.has_dominators_above(exits)
    and 0 < rank < tree.vertices.size
  require 0 <= found and tree.is_lowest_source(found, rank)
  claim tree.is_above(found, rank) and tree.covers(exits, found, rank)
  claim if tree.has_shortcut(rank) { tree.has_second_way(exits, rank) }

  prove every edge in 0..tree.arcs.size {
    if tree.arc(edge) == Arc { source: found, target: rank } { tree.covers(exits, found, rank) }
  } by {
    if tree.arc(edge).source >= 0 { an_edge_covers(exits, tree, edge) }
  }
}

// This puts the two halves together, in terms of walks.
proof fn a_dominator_is_right(
  exits: Groups,
  tree: Tree,
  ranks: [u32],
  semis: [u32],
  found: Int,
  rank: Int,
) {
  require tree.is_whole(exits, ranks) and tree.has_semis(exits, semis, 0)
  require tree.is_dominator(exits, semis, found, rank)
  claim walks.is_dominator(exits, tree.at(found).node, tree.at(rank).node)

  a_guard_dominates(exits, tree, ranks, semis, found, rank)
  all_dominators_are_above(exits, tree)
  prove every other, own in ranks {
    if own == nothing { not walks.dominates(exits, other, tree.at(rank).node) }
  } by {
    if own == nothing { only_ranks_dominate(exits, tree, ranks, other, rank) }
  }
}

proof fn only_ranks_dominate(exits: Groups, tree: Tree, ranks: [u32], node: Int, rank: Int) {
  require tree.is_whole(exits, ranks) and tree.has(rank) and ranks.get(node) == nothing
  claim not walks.dominates(exits, node, tree.at(rank).node)
  decreases rank

  vertex = tree.at(rank)
  if rank > 0 and walks.dominates(exits, node, vertex.node) {
    walks.dominating_a_source(exits, node, tree.at(vertex.parent).node, vertex.entry)
    only_ranks_dominate(exits, tree, ranks, node, vertex.parent)
  }
}

// In terms of the tree, a way in is an arc whose target doesn't dominate its source.
proof fn ways_in_are_arcs(exits: Groups, tree: Tree, ranks: [u32], rank: Int) {
  require tree.is_whole(exits, ranks) and tree.has(rank)
  claim every edge in 0..exits.items.size {
    arc = tree.arc(edge)
    walks.is_way_in(exits, edge, tree.at(rank).node)
      == (arc.source >= 0 and arc.target == rank and not tree.dominates(exits, rank, arc.source))
  }

  ranked_are_reachable(exits, tree, ranks)
  prove every node, own in ranks {
    own != nothing or walks.dominates(exits, tree.at(rank).node, node)
  }
}

proof fn a_way_in_is_right(
  exits: Groups,
  tree: Tree,
  ranks: [u32],
  semis: [u32],
  way_in: u32,
  found: Int,
  rank: Int,
) {
  require tree.is_whole(exits, ranks)
    and tree.has_semis(exits, semis, 0)
    and 0 < rank < tree.vertices.size
  require tree.has_way_in(exits, semis, way_in, rank)
    and tree.is_dominator(exits, semis, found, rank)
  claim every edge in 0..exits.items.size {
    walks.is_only_way_in(exits, edge, tree.at(rank).node) == (edge == way_in)
  }

  claim way_in == nothing or exits.has(tree.at(found).node, way_in)

  all_dominators_are_above(exits, tree)
  ways_in_are_arcs(exits, tree, ranks, rank)
  vertex = tree.at(rank)
  prove walks.is_way_in(exits, vertex.entry, vertex.node)
  if way_in != nothing {
    prove every edge in 0..exits.items.size {
      if edge != way_in and tree.arc(edge).source >= 0 and tree.arc(edge).target == rank {
        tree.dominates(exits, rank, tree.arc(edge).source)
      }
    } by {
      source = tree.arc(edge).source
      if edge != way_in and source >= 0 and tree.arc(edge).target == rank {
        if source > rank { crossing_a_rank(tree, semis, rank, source, rank) }
        a_guard_dominates(exits, tree, ranks, semis, rank, source)
      }
    }

    one_way_in_dominates(exits, tree, ranks, rank)
  }
}

proof fn one_way_in_dominates(exits: Groups, tree: Tree, ranks: [u32], rank: Int) {
  require tree.is_whole(exits, ranks) and 0 < rank < tree.vertices.size
  require every edge in 0..exits.items.size {
    if edge != tree.at(rank).entry
        and tree.arc(edge).source >= 0
        and tree.arc(edge).target == rank {
      tree.dominates(exits, rank, tree.arc(edge).source)
    }
  }

  claim tree.dominates(exits, tree.at(rank).parent, rank)

  all_dominators_are_above(exits, tree)
  free = ranks.map(own => own != nothing and not tree.dominates(exits, rank, own))
  prove every node in 0..exits.starts.size {
    every edge in 0..exits.items.size {
      if exits.has(node, edge)
          and walks.is_tagged(free, node)
          and node != tree.at(tree.at(rank).parent).node {
        walks.is_tagged(free, exits.items[edge])
      }
    }
  } by {
    if exits.has(node, edge) and walks.is_tagged(free, node) { an_edge_covers(exits, tree, edge) }
  }

  walks.dominating_the_rest(exits, tree.at(tree.at(rank).parent).node, free)
}

// The first pass has yet to touch the ranks below `end`.
spec fn is_kept(
  forest: [Link],
  ranked: [Ranked],
  first: [Link],
  first_ranked: [Ranked],
  end: Int,
) -> Bool {
  forest.size == ranked.size == first.size == first_ranked.size and every rank in 0..forest.size {
    forest[rank].last_back_edge == first[rank].last_back_edge
      and ranked[rank].node == first_ranked[rank].node
      and ranked[rank].region == first_ranked[rank].region
      and if rank < end or rank == 0 {
        forest[rank].semidominator == first[rank].semidominator
          and ranked[rank] == first_ranked[rank]
      }
  }
}

spec fn Tree.has_ways_in(self, exits: Groups, semis: [u32], ranked: [Ranked], from: Int) -> Bool {
  every rank in 1..ranked.size {
    if rank >= from { @has_way_in(exits, semis, ranked[rank].only_way_in, rank) }
  }
}

// The buckets above `bucket` have been emptied, and that one up to `waiting`.
spec fn Tree.has_hints(self, semis: [u32], ranked: [Ranked], bucket: Int, waiting: Int) -> Bool {
  every rank in 1..ranked.size {
    if rank > bucket
        and (semi(semis, rank) > bucket or (semi(semis, rank) == bucket and rank < waiting)) {
      @is_hint(semis, ranked[rank].dominator, rank)
    }
  }
}

// Each rank's ancestor is the next, from `start` up to `top`.
spec fn is_path(forest: [Link], path: [u32], start: Int, top: Int) -> Bool {
  start == (path.first() else top)
    and (every i, rank in path {
      top < rank < forest.size and forest[rank].ancestor == (path.get(i + 1) else top)
    })
    and every j in 0..path.size {
      every i in 0..j { path[i] > path[j] }
    }
}

proof fn keeping_hints(
  exits: Groups,
  tree: Tree,
  semis: [u32],
  ranked: [Ranked],
  rank: Int,
  found: u32,
) {
  require 0 <= rank < semis.size < nothing
    and semis.size == ranked.size
    and (rank == 0 or found < rank)
  require tree.has_hints(semis, ranked, rank, nothing)
    and tree.has_ways_in(exits, semis, ranked, rank)
  claim tree.has_hints(semis.with_item_at(rank, found), ranked, rank - 1, 0)
  claim tree.has_ways_in(exits, semis.with_item_at(rank, found), ranked, rank)
}
