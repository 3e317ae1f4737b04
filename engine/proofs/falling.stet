// What holds during a repair. Making a node loose breaks two rules for a while. It strands the
// node's children, until they're checked or their doubts are resolved, and the links to it offer
// more than it has, until those offers are queued and spread. Ranks stay in order throughout.
part of dates

// The node in question has lost its keeper, so nothing is asked of that.
spec fn is_ranked_except(graph: Graph, lost: NodeIndex) -> Bool {
  every node: NodeIndex { node == lost or is_ranked_at(graph, node) }
}

spec fn differs_only_in_ranks(graph: Graph, before: Graph) -> Bool {
  graph.has_shape_of(before)
    and graph.total_days() == before.total_days()
    and every node: NodeIndex {
      graph.day(node) == before.day(node) and graph.keeper(node) == before.keeper(node)
    }
}

// Whether the days and the open cases are as they were, and no new keeper has stranded its node.
spec fn is_rerouted(graph: Graph, before: Graph) -> Bool {
  graph.has_shape_of(before)
    and graph.total_days() == before.total_days()
    and has_same_cases(graph, before)
    and every node: NodeIndex {
      graph.day(node) == before.day(node)
        and (graph.keeper(node) == before.keeper(node) or not is_stranded(graph, node))
    }
}

// Whether `lost`, at this rank, can take a keeper from `source` without closing a loop.
spec fn is_ahead(graph: Graph, source: NodeIndex, lost: NodeIndex, rank: Int) -> Bool {
  graph.day(source) != graph.day(lost) or graph.rank(source) < rank
}

spec fn is_spare(graph: Graph, link: LinkIndex, lost: NodeIndex, rank: Int) -> Bool {
  offer_of(graph, link) == graph.day(lost) and is_ahead(graph, graph.source(link), lost, rank)
}

// Whether these are `source` and its ancestors, as far as they're ranked too high to keep `lost`.
spec fn is_climb(
  graph: Graph,
  source: NodeIndex,
  lost: NodeIndex,
  rank: Int,
  path: [NodeIndex],
) -> Bool {
  (path.size == 0 or path[0] == source)
    and (every i, at in path {
      at != lost and graph.day(at) == graph.day(lost) and graph.rank(at) >= rank - i
    })
    and every i in 1..path.size {
      graph.keeper(path[i - 1]) != no_link and path[i] == parent(graph, path[i - 1])
    }
}

// Whether a node with this rank would still come after its parent.
spec fn can_take_rank(graph: Graph, node: NodeIndex, rank: Int) -> Bool {
  above = parent(graph, node)
  graph.keeper(node) == no_link or graph.day(above) != graph.day(node) or graph.rank(above) < rank
}

// A node's latest place in the list of loose ones, counting from 1, or 0 if it isn't there.
spec fn Dates.loose_at(self, node: NodeIndex) -> Int { lists.recency(@loose, node) }

// Whether a node is stranded, and the queue of doubts doesn't know it.
spec fn Dates.is_overlooked(self, node: NodeIndex) -> Bool {
  keeper = @graph.keeper(node)
  is_stranded(@graph, node) and not @doubts.has(keeper, @graph.expiry(keeper))
}

// Whether the only days to have changed are those of new loose nodes, none of which had a day after
// `last`, and only their children are newly stranded.
spec fn Dates.has_fallen_from(self, before: Dates, last: Day) -> Bool {
  @graph.has_shape_of(before.graph)
    and (@lists_offers() or not before.lists_offers())
    and @loose.size >= before.loose.size
    and @graph.total_days() + @loose.size <= before.graph.total_days() + before.loose.size
    and (every node: NodeIndex {
      if @graph.day(node) == before.graph.day(node) {
        @loose_at(node) == before.loose_at(node)
      } else {
        @graph.day(node) == unreached
          and before.graph.day(node) <= last
          and @loose_at(node) > before.loose.size
      }
    })
    and (every node: NodeIndex {
      if is_stranded(@graph, node) { is_stranded(before.graph, node) or @graph.day(node) <= last }
    })
    and every node: NodeIndex {
      if @is_overlooked(node) {
        (before.is_overlooked(node) and @graph.keeper(node) == before.graph.keeper(node))
          or @loose_at(parent(@graph, node)) > before.loose.size
      }
    }
}

// What lets a repair take away this day, and any earlier one.
spec fn Dates.can_loosen(self, day: Day) -> Bool {
  is_ranked(@graph)
    and unreached < day
    and (every node: NodeIndex {
      if is_stranded(@graph, node) { @graph.day(node) <= day }
    })
    and @has_real_doubts()
}

spec fn Dates.has_real_doubts(self) -> Bool {
  every link: LinkIndex {
    every day: Day {
      if @doubts.has(link, day) { @graph.has_link(link) and day == @graph.expiry(link) }
    }
  }
}

// Whether every stranded node is in doubt, or else its parent is loose and is yet to be checked.
spec fn Dates.has_checked(self, done: Int) -> Bool {
  0 <= done <= @loose.size
    and (every node: NodeIndex {
      if @loose_at(node) > done { @graph.day(node) == unreached }
    })
    and every node: NodeIndex {
      if @is_overlooked(node) { @loose_at(parent(@graph, node)) > done }
    }
}

// Whether every link is handled, apart from those to loose nodes that are yet to look for offers.
spec fn Dates.has_queued(self, done: Int) -> Bool {
  opaque

  every link: LinkIndex { @is_handled(link) or @loose_at(@graph.target(link)) > done }
}

// Loose nodes are only filed once it's known whether they get a day back.
spec fn Dates.has_filed_the_rest(self) -> Bool {
  opaque

  every node: NodeIndex {
    (@loose_at(node) == 0 or @graph.has_node(node))
      and (@is_filed(node) or (@graph.day(node) == unreached and @loose_at(node) > 0))
  }
}

// What holds each time that a repair turns to another day, when `done` loose nodes are dealt with.
spec fn Dates.is_repairing(self, day: Day, done: Int) -> Bool {
  is_ranked(@graph)
    and (every node: NodeIndex {
      if is_stranded(@graph, node) { @graph.day(node) <= day }
    })
    and @has_real_doubts()
    and @has_doubts_only_before(day)
    and @has_real_offers()
    and @lists_offers()
    and @offers.has_none_after(day)
    and @settled.size == 0
    and @has_checked(done)
    and @has_queued(done)
    and @has_filed_the_rest()
    and (day != unreached or done == @loose.size)
}

spec fn Dates.has_doubts_only_before(self, end: Day) -> Bool {
  every link: LinkIndex {
    every day: Day {
      if @doubts.has(link, day) { unreached < day < end }
    }
  }
}

proof fn falling_keeps_the_rest(before: Dates, after: Dates, day: Day, done: Int) {
  require after.has_fallen_from(before, day), 0 <= done <= before.loose.size
  require identical(after.offers, before.offers), identical(after.nodes_due, before.nodes_due)
  require before.settled.size == 0, after.settled.size == 0
  require before.has_queued(done), before.has_filed_the_rest()
  claim after.has_queued(done)
  claim after.has_filed_the_rest()

  prove every link: LinkIndex {
    if before.is_handled(link) {
      after.is_handled(link) or after.loose_at(after.graph.target(link)) > done
    }
  }
}

proof fn rising_keeps_the_rest(before: Dates, after: Dates) {
  require after.has_risen_from(before), after.loose == before.loose
  require every link: LinkIndex { after.stays_handled(before, link) }
  require before.has_queued(before.loose.size), before.has_filed_the_rest()
  claim after.has_queued(after.loose.size)
  claim after.has_filed_the_rest()
}
