part of dominators

// The depth-first search's tree, with a vertex for each rank and an arc for each edge. A rank's
// descendants are the ranks from it up to its `end`, which is `nothing` until the search leaves it.
spec data Tree { vertices: List<Vertex>, arcs: List<Arc> }

spec data Vertex { node: Int, parent: Int, entry: Int, end: Int }

// Its ends are ranks, or -1 until the search follows it.
spec data Arc { source: Int, target: Int }

spec fn Tree.has(self, rank: Int) -> Bool { 0 <= rank < @vertices.size }

spec fn Tree.at(self, rank: Int) -> Vertex {
  if @has(rank) { @vertices[rank] } else { Vertex { node: -1, parent: -1, entry: -1, end: -1 } }
}

spec fn Tree.arc(self, edge: Int) -> Arc {
  if 0 <= edge < @arcs.size { @arcs[edge] } else { Arc { source: -1, target: -1 } }
}

spec fn Tree.is_above(self, ancestor: Int, rank: Int) -> Bool {
  0 <= ancestor <= rank < @at(ancestor).end and @has(rank)
}

spec fn Tree.is_open(self, rank: Int) -> Bool { @at(rank).end == nothing }

spec fn Tree.feeds(self, exits: Groups, source: Int, target: Int) -> Bool {
  walks.feeds(exits, @at(source).node, @at(target).node)
}

spec fn Tree.with_arc(self, edge: Int, source: Int, target: Int) -> Tree {
  if not 0 <= edge < @arcs.size { return self }
  Tree { ..self, arcs: @arcs.with_item_at(edge, Arc { source, target }) }
}

spec fn Tree.with_child(self, node: Int, parent: Int, entry: Int) -> Tree {
  Tree {
    vertices: @vertices + [Vertex { node, parent, entry, end: nothing }],
    arcs: @with_arc(entry, parent, @vertices.size).arcs,
  }
}

spec fn Tree.leaving(self, rank: Int) -> Tree {
  if not @has(rank) { return self }
  Tree {
    ..self,
    vertices: @vertices.with_item_at(rank, Vertex { ..@at(rank), end: @vertices.size }),
  }
}

spec fn Tree.is_nested(self) -> Bool {
  size = @vertices.size
  0 < size < nothing
    and size <= @at(0).end
    and (every rank in 0..size { rank < @at(rank).end <= size or @is_open(rank) })
    and (every rank in 1..size {
      vertex = @at(rank)
      0 <= vertex.parent < rank < @at(vertex.parent).end
        and @arc(vertex.entry) == Arc { source: vertex.parent, target: rank }
    })
    and (every rank in 0..size {
      every above in 0..rank {
        if rank < @at(above).end {
          @at(rank).end <= @at(above).end and above <= @at(rank).parent
        }
      }
    })
    and every edge in 0..@arcs.size {
      arc = @arc(edge)
      arc.source == -1
        or (@has(arc.source) and @has(arc.target) and arc.target < @at(arc.source).end)
    }
}

// Its vertices and arcs are the graph's, and it has all the arcs of each rank that it has left.
spec fn Tree.is_part_of(self, exits: Groups, ranks: [u32]) -> Bool {
  exits.forms_graph()
    and ranks.size == exits.starts.size - 1
    and @arcs.size == exits.items.size
    and @at(0).node == 0
    and (every rank in 0..@vertices.size { ranks.get(@at(rank).node) is some(own) and own == rank })
    and (every node, rank in ranks { rank == nothing or @at(rank).node == node })
    and (every edge in 0..@arcs.size {
      arc = @arc(edge)
      arc.source == -1
        or (exits.has(@at(arc.source).node, edge) and exits.items[edge] == @at(arc.target).node)
    })
    and every rank in 0..@vertices.size {
      every edge in 0..@arcs.size {
        if not @is_open(rank) and exits.has(@at(rank).node, edge) { @arc(edge).source == rank }
      }
    }
}

// The frames are the open ranks, from the root down.
spec fn Tree.has_frames(self, exits: Groups, frames: [Frame]) -> Bool {
  frames.size > 0
    and frames[0].rank == 0
    and (every i in 1..frames.size { @at(frames[i].rank).parent == frames[i - 1].rank })
    and (every j in 0..frames.size {
      every i in 0..j { frames[i].rank < frames[j].rank }
    })
    and (every rank in 0..@vertices.size {
      if @is_open(rank) { rank <= frames[frames.size - 1].rank }
    })
    and every frame in frames { @has_frame(exits, frame) }
}

spec fn Tree.has_frame(self, exits: Groups, frame: Frame) -> Bool {
  node = @at(frame.rank).node
  @is_open(frame.rank)
    and 0 <= node < exits.starts.size - 1
    and exits.starts[node] <= frame.next_edge <= frame.end_edge == exits.starts[node + 1]
    and every edge in 0..@arcs.size {
      if exits.has(node, edge) {
        @arc(edge).source == if edge < frame.next_edge { Int(frame.rank) } else { -1 }
      }
    }
}

// What `note_edge` has saved for `find_dominators`. `back` has the edge that each BackEdge is.
spec fn Search.has_notes(self, tree: Tree, back: [Int]) -> Bool {
  @ranked.size == @forest.size == tree.vertices.size
    and (every rank in 0..@ranked.size { @has_note(tree, rank) })
    and has_back_edges(tree, @forest.map(link => link.last_back_edge), @back_edges, back)
}

spec fn Search.has_note(self, tree: Tree, rank: Int) -> Bool {
  if not 0 <= rank < min(@ranked.size, @forest.size) { return false }

  (ranked, link, vertex) = (@ranked[rank], @forest[rank], tree.at(rank))
  ranked.node == vertex.node
    and ranked.dominator == 0
    and link.ancestor == vertex.parent
    and link.lowest == rank
    and if rank == 0 {
      link.semidominator == 0 and link.ancestor == 0 and ranked.only_way_in == nothing
    } else {
      tree.is_lowest_source(link.semidominator, rank)
        and ranked.only_way_in == if tree.has_shortcut(rank) { Int(nothing) } else { vertex.entry }
    }
}

spec fn Tree.is_lowest_source(self, source: Int, rank: Int) -> Bool {
  source < rank
    and (any edge in 0..@arcs.size { @arc(edge) == Arc { source, target: rank } })
    and every edge in 0..@arcs.size {
      if @arc(edge).source >= 0 and @arc(edge).target == rank { source <= @arc(edge).source }
    }
}

// An edge that isn't in the tree leads to this rank from a lower one.
spec fn Tree.has_shortcut(self, rank: Int) -> Bool {
  any edge in 0..@arcs.size {
    edge != @at(rank).entry and 0 <= @arc(edge).source < rank and @arc(edge).target == rank
  }
}

spec fn has_back_edges(tree: Tree, lasts: [u32], back_edges: [BackEdge], back: [Int]) -> Bool {
  back.size == back_edges.size <= tree.arcs.count(arc => arc.source != -1)
    and (every edge in 0..tree.arcs.size {
      if 0 <= tree.arc(edge).target < tree.arc(edge).source { back.has(edge) }
    })
    and (every rank, last in lasts { is_last_into(tree, back, rank, last, back.size) })
    and every i in 0..back.size {
      arc = tree.arc(back[i])
      0 <= arc.target < arc.source == back_edges[i].source
        and is_last_into(tree, back, arc.target, back_edges[i].previous, i)
    }
}

// Says whether `found` is the last back edge to a rank, of those before `end`.
spec fn is_last_into(tree: Tree, back: [Int], rank: Int, found: u32, end: Int) -> Bool {
  end <= back.size
    and (found == nothing or (found < end and tree.arc(back[found]).target == rank))
    and every i in 0..end {
      if tree.arc(back[i]).target == rank { found != nothing and i <= found }
    }
}

// Each rank's region, and its position in `order`. Both are `nothing` until its region is finished.
spec data Regions { of: List<u32>, positions: List<Int> }

spec fn Regions.region(self, rank: Int) -> Int { @of.get(rank) else nothing }

spec fn Regions.position(self, rank: Int) -> Int { @positions.get(rank) else nothing }

spec fn Regions.is_done(self, rank: Int) -> Bool { @region(rank) != nothing }

spec fn Regions.is_pending(self, rank: Int) -> Bool { 0 <= rank < @of.size and not @is_done(rank) }

spec fn regions_of(ranked: [Ranked], positions: [Int]) -> Regions {
  Regions { of: ranked.map(it => it.region), positions }
}

// The ranks whose regions aren't finished are open, or else are in `unfinished`, children first.
spec fn Regions.has_pending(self, tree: Tree, unfinished: [u32]) -> Bool {
  @of.size == @positions.size == tree.vertices.size
    and (every rank in 0..@of.size {
      @is_pending(rank) == (tree.is_open(rank) or unfinished.has(u32.wrap(rank)))
    })
    and (every rank in 1..@of.size {
      if @is_pending(rank) { @is_pending(tree.at(rank).parent) }
    })
    and (every rank in unfinished { tree.has(rank) and not tree.is_open(rank) })
    and every j in 0..unfinished.size {
      every i in 0..j { tree.is_left_before(unfinished[i], unfinished[j]) }
    }
}

spec fn Tree.is_left_before(self, first: Int, second: Int) -> Bool {
  @at(first).end <= second or second < first < @at(second).end
}

// A frame answers for the pending ranks from its own up to the next frame's.
spec fn Regions.have_reaches(self, exits: Groups, tree: Tree, frames: [Frame]) -> Bool {
  every i, frame in frames {
    @have_reach(
      exits,
      tree,
      frame.rank,
      frame.reach,
      if i + 1 < frames.size { Int(frames[i + 1].rank) } else { @of.size },
    )
  }
}

spec fn Regions.have_reach(
  self,
  exits: Groups,
  tree: Tree,
  rank: Int,
  reach: Int,
  end: Int,
) -> Bool {
  reach <= rank
    and @is_pending(reach)
    and tree.feeds(exits, rank, reach)
    and (every other in 0..end {
      if @is_pending(other) { tree.feeds(exits, other, rank) }
    })
    and every edge in 0..tree.arcs.size {
      arc = tree.arc(edge)
      if rank <= arc.source < end and @is_pending(arc.source) and @is_pending(arc.target) {
        reach <= arc.target
      }
    }
}

// The finished regions are in `order`, last first.
spec fn Regions.are_in(self, exits: Groups, tree: Tree, order: [u32]) -> Bool {
  (every i, rank in order { @is_done(rank) and @position(rank) == i })
    and (every rank in 0..@of.size {
      if @is_done(rank) { @has_done(exits, tree, order, rank) }
    })
    and every edge in 0..tree.arcs.size {
      Arc { source, target } = tree.arc(edge)
      if @is_done(source) {
        @is_done(target)
          and (@region(source) == @region(target) or @position(@region(target)) < @position(source))
      }
    }
}

spec fn Regions.has_done(self, exits: Groups, tree: Tree, order: [u32], rank: Int) -> Bool {
  (region, parent) = (@region(rank), tree.at(rank).parent)
  order.get(@position(rank)) is some(listed)
    and listed == rank
    and region <= rank
    and @region(region) == region
    and tree.feeds(exits, rank, region)
    and (region == rank or @region(parent) == region)
    and if rank > 0 and @is_done(parent) { @position(rank) < @position(parent) }
}

// What `finish_region` does: the pending ranks from `first` on go to the end of the order.
spec fn Regions.is_finished_as(
  self,
  after: Regions,
  first: Int,
  members: [u32],
  start: Int,
) -> Bool {
  after.of.size == after.positions.size == @of.size
    and (every i, rank in members {
      @is_pending(rank) and rank >= first and after.position(rank) == start + i
    })
    and every rank in 0..@of.size {
      if @is_pending(rank) and rank >= first {
        after.region(rank) == first and members.has(u32.wrap(rank))
      } else {
        after.region(rank) == @region(rank) and after.position(rank) == @position(rank)
      }
    }
}

// All that `explore` knows, but for the notes.
spec data Progress {
  tree: Tree,
  regions: Regions,
  frames: List<Frame>,
  unfinished: List<u32>,
  order: List<u32>,
}

spec fn Progress.holds(self, exits: Groups, ranks: [u32]) -> Bool {
  opaque

  @tree.is_nested()
    and @tree.is_part_of(exits, ranks)
    and @tree.has_frames(exits, @frames)
    and @regions.has_pending(@tree, @unfinished)
    and @regions.have_reaches(exits, @tree, @frames)
    and @regions.are_in(exits, @tree, @order)
    and @order.size + @unfinished.size + @frames.size == @tree.vertices.size
}

spec fn Progress.top(self) -> Frame {
  @frames.last() else Frame { rank: 0, reach: 0, next_edge: 0, end_edge: 0 }
}

spec fn Progress.below(self) -> [Frame] { @frames[..max(@frames.size - 1, 0)] }

// The top frame's next edge is new to the tree.
proof fn before_an_edge(exits: Groups, ranks: [u32], now: Progress) {
  require now.holds(exits, ranks)
  claim now.tree.is_nested() and now.tree.is_part_of(exits, ranks) and now.frames.size > 0
  claim now.tree.has_frame(exits, now.top()) and now.regions.of.size == now.tree.vertices.size
}

proof fn entering(
  exits: Groups,
  ranks: [u32],
  now: Progress,
  moved: Frame,
  entered: Frame,
  next: Progress,
) {
  require now.holds(exits, ranks) and moved.next_edge <= moved.end_edge
  require moved.next_edge == now.top().next_edge + 1
    and moved == Frame { ..now.top(), next_edge: moved.next_edge }
  require now.top().next_edge < exits.items.size
    and exits.forms_graph()
    and ranks.size == exits.starts.size - 1
  require ranks[exits.items[now.top().next_edge]] == nothing
  require entered.rank == entered.reach == now.tree.vertices.size and entered.rank + 1 < nothing
  require entered.next_edge == exits.starts[exits.items[now.top().next_edge]]
  require entered.end_edge == exits.starts[exits.items[now.top().next_edge] + 1]
  require next == Progress {
    ..now,
    tree: now.tree.with_child(exits.items[now.top().next_edge], moved.rank, now.top().next_edge),
    regions: Regions {
      of: now.regions.of + [nothing],
      positions: now.regions.positions + [nothing],
    },
    frames: now.below() + [moved, entered],
  }

  claim next.holds(exits, ranks.with_item_at(exits.items[now.top().next_edge], entered.rank))

  (edge, tree, rank) = (now.top().next_edge, now.tree, moved.rank)
  (source, node) = (tree.at(rank).node, exits.items[edge])
  before_an_edge(exits, ranks, now)
  walks.feeding_a_target(exits, source, edge)
  prove next.tree.is_nested()
  prove next.tree.is_part_of(exits, ranks.with_item_at(node, entered.rank))

  prove next.tree.has_frame(exits, entered) and next.tree.has_frame(exits, moved)
  prove every frame in now.below() { next.tree.has_frame(exits, frame) }
  prove next.tree.has_frames(exits, next.frames)
  prove next.regions.has_pending(next.tree, next.unfinished)
  prove now.regions.have_reach(exits, tree, rank, moved.reach, entered.rank)

  prove next.regions.have_reach(exits, next.tree, entered.rank, entered.rank, entered.rank + 1)
  prove next.regions.have_reach(exits, next.tree, rank, moved.reach, entered.rank)
  prove next.regions.have_reaches(exits, next.tree, next.frames)
  prove next.regions.are_in(exits, next.tree, next.order)
}

proof fn crossing(
  exits: Groups,
  ranks: [u32],
  now: Progress,
  target: u32,
  moved: Frame,
  next: Progress,
) {
  require now.holds(exits, ranks) and moved.next_edge <= moved.end_edge
  require moved.next_edge == now.top().next_edge + 1
    and moved.rank == now.top().rank
    and moved.end_edge == now.top().end_edge
  require exits.items.get(now.top().next_edge) is some(node)
    and ranks.get(node) == target
    and target != nothing
  require moved.reach
    == if now.regions.is_done(target) { now.top().reach } else { min(now.top().reach, target) }
  require next == Progress {
    ..now,
    tree: now.tree.with_arc(now.top().next_edge, moved.rank, target),
    frames: now.below() + [moved],
  }

  claim next.holds(exits, ranks)

  before_an_edge(exits, ranks, now)
  (edge, source) = (now.top().next_edge, now.tree.at(moved.rank).node)
  walks.a_choice_has_one_scene(exits, source, edge)
  walks.feeding_a_target(exits, source, edge)
  prove next.tree.is_nested()
  prove next.tree.is_part_of(exits, ranks)
  prove next.tree.has_frame(exits, moved)
  prove every frame in now.below() { next.tree.has_frame(exits, frame) }
  prove next.tree.has_frames(exits, next.frames)
  prove next.regions.has_pending(next.tree, next.unfinished)
  prove now.regions.have_reach(exits, now.tree, moved.rank, now.top().reach, now.regions.of.size)
  prove next.regions.have_reach(exits, next.tree, moved.rank, moved.reach, now.regions.of.size)
  prove next.regions.have_reaches(exits, next.tree, next.frames)
  prove next.regions.are_in(exits, next.tree, next.order)
}

// What's known once the search has left its top frame, and before it finishes any region.
proof fn leaving(exits: Groups, ranks: [u32], now: Progress) {
  require now.holds(exits, ranks) and now.top().next_edge >= now.top().end_edge
  claim now.tree.leaving(now.top().rank).is_nested()
  claim now.tree.leaving(now.top().rank).is_part_of(exits, ranks)
  claim now.frames.size == 1 or now.tree.leaving(now.top().rank).has_frames(exits, now.below())
  claim now.regions.has_pending(now.tree.leaving(now.top().rank), now.unfinished + [now.top().rank])
  claim now.regions.are_in(exits, now.tree.leaving(now.top().rank), now.order)
  claim now.regions.have_reach(
    exits,
    now.tree,
    now.top().rank,
    now.top().reach,
    now.regions.of.size,
  )
  claim (now.frames.size == 1) == (now.top().rank == 0)
  claim every rank in 0..now.tree.vertices.size {
    if now.tree.leaving(now.top().rank).is_open(rank) { rank < now.top().rank }
  }

  before_an_edge(exits, ranks, now)
  left = now.tree.leaving(now.top().rank)
  prove every frame in now.below() { left.has_frame(exits, frame) }
  prove every rank in now.unfinished { left.is_left_before(rank, now.top().rank) }
}

proof fn returning(exits: Groups, ranks: [u32], now: Progress, parent: Frame, next: Progress) {
  require now.holds(exits, ranks) and now.top().next_edge >= now.top().end_edge
  require now.top().reach != now.top().rank and now.frames.size > 1
  require parent == Frame {
    ..now.frames[now.frames.size - 2],
    reach: min(now.frames[now.frames.size - 2].reach, now.top().reach),
  }

  require next == Progress {
    ..now,
    tree: now.tree.leaving(now.top().rank),
    frames: now.frames[..now.frames.size - 2] + [parent],
    unfinished: now.unfinished + [now.top().rank],
  }

  claim next.holds(exits, ranks)

  leaving(exits, ranks, now)
  (tree, top) = (now.tree, now.top())
  prove now.regions.have_reach(
    exits,
    tree,
    parent.rank,
    now.frames[now.frames.size - 2].reach,
    top.rank,
  )
  (above, here, reach) =
    (tree.at(parent.rank).node, tree.at(top.rank).node, tree.at(top.reach).node)
  prove tree.at(top.rank).parent == parent.rank
  walks.feeding_in_turn(exits, above, here, reach)
  prove every other in 0..now.regions.of.size {
    if now.regions.is_pending(other) { walks.feeds(exits, tree.at(other).node, above) }
  }

  prove next.regions.have_reach(exits, next.tree, parent.rank, parent.reach, now.regions.of.size)
  prove next.regions.have_reaches(exits, next.tree, next.frames)
  prove next.tree.has_frame(exits, parent)
}

proof fn finishing(exits: Groups, ranks: [u32], now: Progress, members: [u32], next: Progress) {
  require now.holds(exits, ranks) and now.top().next_edge >= now.top().end_edge
  require now.top().reach == now.top().rank
  require next.tree == now.tree.leaving(now.top().rank) and next.frames == now.below()
  require next.unfinished + members == now.unfinished + [now.top().rank]
  require every rank in next.unfinished { rank < now.top().rank }
  require next.order == now.order + members
  require now.regions.is_finished_as(next.regions, now.top().rank, members, now.order.size)
  claim if now.frames.size > 1 {
    next.holds(exits, ranks) and next.top().reach < now.top().reach
  }

  claim if now.frames.size == 1 {
    next.tree.is_whole(exits, ranks) and next.regions.are_whole(exits, next.tree, next.order)
  }

  leaving(exits, ranks, now)
  before_an_edge(exits, ranks, now)
  (tree, first, all) = (next.tree, now.top().rank, now.unfinished + [now.top().rank])
  prove members.size > 0 and members[members.size - 1] == first

  prove next.regions.has_pending(tree, next.unfinished)
  prove every j in 0..members.size {
    every i in 0..j { tree.is_left_before(members[i], members[j]) }
  }

  prove every rank in members {
    if rank != first {
      tree.is_above(first, rank) and members.has(u32.wrap(tree.at(rank).parent))
    }
  }

  prove every rank in members { next.regions.has_done(exits, tree, next.order, rank) }
  prove every rank in 0..tree.vertices.size {
    if now.regions.is_done(rank) { next.regions.has_done(exits, tree, next.order, rank) }
  }

  prove next.regions.are_in(exits, tree, next.order)
  prove every i, frame in next.frames {
    next.regions.have_reach(
      exits,
      tree,
      frame.rank,
      frame.reach,
      if i + 1 < next.frames.size { Int(next.frames[i + 1].rank) } else { tree.vertices.size },
    )
  } by {
    prove now.regions.have_reach(exits, now.tree, frame.rank, frame.reach, now.frames[i + 1].rank)
  }
}

spec fn Tree.is_whole(self, exits: Groups, ranks: [u32]) -> Bool {
  @is_nested()
    and @is_part_of(exits, ranks)
    and every rank in 0..@vertices.size { not @is_open(rank) }
}

spec fn Regions.are_whole(self, exits: Groups, tree: Tree, order: [u32]) -> Bool {
  order.size == @of.size == @positions.size == tree.vertices.size
    and @are_in(exits, tree, order)
    and every rank in 0..@of.size { @is_done(rank) }
}

// What the search keeps for its proofs.
spec data Trace { tree: Tree, back: List<Int>, positions: List<Int> }

spec fn Search.progress(self, frames: [Frame], unfinished: [u32]) -> Progress {
  Progress {
    tree: @trace.tree,
    regions: regions_of(@ranked, @trace.positions),
    frames,
    unfinished,
    order: @order,
  }
}

spec fn Trace.before(exits: Groups) -> Trace {
  arcs = exits.items.map(_ => Arc { source: -1, target: -1 })
  Trace { tree: Tree { vertices: [], arcs }, back: [], positions: [] }
}

spec fn Trace.with_child(self, node: Int, parent: Int, edge: Int) -> Trace {
  Trace { ..self, tree: @tree.with_child(node, parent, edge), positions: @positions + [nothing] }
}

spec fn Trace.with_arc(self, edge: Int, source: Int, target: Int) -> Trace {
  back = if source > target { @back + [edge] } else { @back }
  Trace { ..self, tree: @tree.with_arc(edge, source, target), back }
}

spec fn Search.is_new(self) -> Bool {
  @ranked.size + @order.size + @forest.size + @back_edges.size == 0
    and every rank in @ranks { rank == nothing }
}

spec fn Search.can_follow(self, edge: Int, source: Int) -> Bool {
  tree = @trace.tree
  @has_notes(tree, @trace.back)
    and tree.is_nested()
    and tree.has(source)
    and 0 <= edge < tree.arcs.size <= nothing
    and tree.arc(edge).source == -1
}

proof fn ranked_are_reachable(exits: Groups, tree: Tree, ranks: [u32]) {
  require tree.is_whole(exits, ranks)
  claim every node, rank in ranks { (rank != nothing) == walks.is_reachable(exits, node) }

  walks.arrivals_are_closed(exits, [])
  prove every rank in 0..tree.vertices.size { walks.is_reachable(exits, tree.at(rank).node) } by {
    vertex = tree.at(rank)
    prove walks.is_passed_on(exits, [], tree.at(vertex.parent).node, vertex.entry)
  }

  ranked = ranks.map(rank => rank != nothing)
  walks.arrives_only_within(exits, [], walks.Bound { without_tag: ranked, with_tag: [] })
}
