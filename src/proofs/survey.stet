part of dominators

// What other modules' proofs know of a survey.

// Where each rank is in `order`.
pub spec data Positions { of: List<Int> }

pub spec fn Survey.position(self, rank: Int) -> Int { @positions.of.get(rank) else -1 }

pub spec fn Survey.node(self, rank: Int) -> Int { @ranked.get(rank)?.node else -1 }

pub spec fn Survey.region(self, rank: Int) -> Int { @ranked.get(rank)?.region else -1 }

pub spec fn Survey.leads(self, exits: Groups, source: Int, target: Int) -> Bool {
  walks.leads(exits, @node(source), @node(target))
}

pub spec fn Survey.dominates(self, exits: Groups, passed: Int, rank: Int) -> Bool {
  walks.dominates(exits, @node(passed), @node(rank))
}

pub spec fn Survey.feeds(self, exits: Groups, source: Int, target: Int) -> Bool {
  walks.feeds(exits, @node(source), @node(target))
}

pub spec fn Survey.is_of(self, exits: Groups) -> Bool {
  size = @ranked.size
  @is_ranking(exits)
    and @is_ordered()
    and @ranked[0].dominator == 0
    and (every rank in 1..size {
      has_dominator(exits, @ranked, rank) and @has_parent(exits, rank)
    })
    and (every rank in 0..size { @has_region(exits, rank) })
    and (every rank in 0..size {
      every passed in 0..size {
        if @dominates(exits, passed, rank) { @is_passed(exits, passed, rank) }
      }
    })
    and every source in 0..size {
      every target in 0..size {
        if @leads(exits, source, target) {
          @region(source) == @region(target) or @position(source) < @position(@region(target))
        }
      }
    }
}

pub spec fn Survey.is_ranking(self, exits: Groups) -> Bool {
  exits.forms_graph()
    and @ranks.size == exits.starts.size - 1
    and 0 < @ranked.size < nothing
    and @node(0) == 0
    and (every rank, here in @ranked { @ranks.get(here.node) is some(own) and own == rank })
    and every node, rank in @ranks {
      (rank != nothing) == walks.is_reachable(exits, node)
        and (rank == nothing or @node(rank) == node)
    }
}

pub spec fn Survey.is_ordered(self) -> Bool {
  @order.size == @ranked.size
    and @position(0) == 0
    and (every at, rank in @order { rank < @ranked.size and @position(rank) == at })
    and every rank in 0..@ranked.size {
      @order.get(@position(rank)) is some(listed) and listed == rank
    }
}

pub spec fn Survey.has_parent(self, exits: Groups, rank: Int) -> Bool {
  opaque

  any parent in 0..rank {
    @leads(exits, parent, rank)
      and @position(parent) < @position(rank)
      and (@region(rank) == rank or @region(parent) == @region(rank))
  }
}

pub spec fn Survey.has_region(self, exits: Groups, rank: Int) -> Bool {
  first = @region(rank)
  0 <= first <= rank
    and @region(first) == first
    and @position(first) <= @position(rank)
    and @feeds(exits, first, rank)
    and @feeds(exits, rank, first)
}

pub spec fn Survey.is_passed(self, exits: Groups, passed: Int, rank: Int) -> Bool {
  passed <= rank
    and @position(passed) <= @position(rank)
    and @feeds(exits, passed, rank)
    and (@region(passed) == @region(rank) or @dominates(exits, passed, @region(rank)))
}

spec fn Survey.follows(self, exits: Groups, tree: Tree, regions: Regions) -> Bool {
  size = @ranked.size
  tree.is_whole(exits, @ranks)
    and regions.are_whole(exits, tree, @order.reversed())
    and size == tree.vertices.size
    and every rank in 0..size {
      @node(rank) == tree.at(rank).node
        and @region(rank) == regions.region(rank)
        and @position(rank) == size - 1 - regions.position(rank)
    }
}

proof fn down_the_tree(exits: Groups, tree: Tree, regions: Regions, survey: Survey, rank: Int) {
  require survey.follows(exits, tree, regions) and tree.has(rank)
  claim survey.has_region(exits, rank) and survey.position(0) <= survey.position(rank)
  claim rank == 0 or survey.has_parent(exits, rank)
  claim every passed in 0..survey.ranked.size {
    if survey.dominates(exits, passed, rank) { survey.is_passed(exits, passed, rank) }
  }

  decreases rank

  Vertex { node, parent, entry, .. } = tree.at(rank)
  prove regions.has_done(exits, tree, survey.order.reversed(), rank)
  if rank == 0 {
    prove every passed in 1..survey.ranked.size { not survey.dominates(exits, passed, 0) } by {
      walks.dominating_the_start(exits, survey.node(passed))
    }
  } else {
    down_the_tree(exits, tree, regions, survey, parent)
    walks.following_a_choice(exits, survey.node(parent), node)
    prove every above in 0..survey.ranked.size {
      if survey.feeds(exits, above, parent) { survey.feeds(exits, above, rank) }
    }
  }
}

proof fn surveying(exits: Groups, tree: Tree, regions: Regions, survey: Survey) {
  require survey.follows(exits, tree, regions) and survey.ranked[0].dominator == 0
  require every rank in 1..survey.ranked.size { has_dominator(exits, survey.ranked, rank) }
  claim survey.is_of(exits)

  size = survey.ranked.size
  ranked_are_reachable(exits, tree, survey.ranks)
  prove survey.is_ranking(exits)
  prove every rank in 0..size {
    survey.has_region(exits, rank)
      and survey.position(0) <= survey.position(rank)
      and (rank == 0 or survey.has_parent(exits, rank))
      and every passed in 0..size {
        if survey.dominates(exits, passed, rank) { survey.is_passed(exits, passed, rank) }
      }
  } by {
    down_the_tree(exits, tree, regions, survey, rank)
  }

  prove every at, rank in survey.order { rank < size and survey.position(rank) == at }

  prove every rank in 0..size {
    survey.order.get(survey.position(rank)) is some(listed) and listed == rank
  }

  prove survey.position(survey.order[0]) == 0
  prove survey.is_ordered()
}
