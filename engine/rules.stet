// What has to be true of the dates, between changes and during them. None of this is compiled.
part of dates

// What holds between changes. The first three lines make each node's day the one that would be
// calculated from scratch: no chain outlasts it, and its keepers form a chain that lasts that long.
pub spec fn Dates.is_valid(self) -> Bool {
  (every link: LinkIndex { is_respected(@graph, link) })
    and (every node: NodeIndex { not is_stranded(@graph, node) })
    and is_ranked(@graph)
    and (every node: NodeIndex { @is_filed(node) })
    and @links_are_filed()
    and @is_idle()
}

pub spec fn is_open(graph: Graph, node: NodeIndex) -> Bool {
  graph.day(node) == forever and graph.keeper(node) == no_link
}

pub spec fn has_same_cases(graph: Graph, before: Graph) -> Bool {
  every node: NodeIndex { is_open(graph, node) == is_open(before, node) }
}

// The last day on which a node is kept. One that nothing reaches is kept through today.
pub spec fn Dates.kept_through(self, node: NodeIndex) -> Day { max(@graph.day(node), @today()) }

spec fn offer_of(graph: Graph, link: LinkIndex) -> Day {
  min(graph.expiry(link), graph.day(graph.source(link)))
}

// Whether a link offers no more than its target has.
pub spec fn is_respected(graph: Graph, link: LinkIndex) -> Bool {
  not graph.has_link(link) or offer_of(graph, link) <= graph.day(graph.target(link))
}

// The source of a node's keeper.
spec fn parent(graph: Graph, node: NodeIndex) -> NodeIndex { graph.source(graph.keeper(node)) }

// Whether a node still has a day that its parent has lost.
spec fn is_stranded(graph: Graph, node: NodeIndex) -> Bool {
  graph.keeper(node) != no_link and graph.day(parent(graph, node)) < graph.day(node)
}

// Whether a node's keeper leads to it, lasts as long as it does, and doesn't close a loop.
spec fn is_ranked_at(graph: Graph, node: NodeIndex) -> Bool {
  (day, keeper, above) = (graph.day(node), graph.keeper(node), parent(graph, node))
  if keeper == no_link { return day == unreached or day == forever }

  graph.enters(keeper, node)
    and unreached < day <= graph.expiry(keeper)
    and (graph.day(above) != day or graph.rank(above) < graph.rank(node))
}

spec fn is_ranked(graph: Graph) -> Bool {
  opaque

  every node: NodeIndex { is_ranked_at(graph, node) }
}

spec fn Dates.is_filed(self, node: NodeIndex) -> Bool {
  @nodes_due.due(u32(node)) == if @graph.has_node(node) { @kept_through(node) } else { forever }
}

spec fn Dates.links_are_filed(self) -> Bool {
  @links_due.today == @today() and are_filed(@graph, @links_due)
}

spec fn are_filed(graph: Graph, calendar: Calendar) -> Bool {
  every link: LinkIndex {
    if graph.has_link(link) {
      calendar.due(u32(link)) == graph.expiry(link)
        and is_current(graph.expiry(link), calendar.today)
    } else {
      calendar.due(u32(link)) == forever
    }
  }
}

// Whether this stands for an expiry that hasn't passed.
pub spec fn is_current(day: Day, today: Day) -> Bool { today <= day and days.is_expiry(day) }

spec fn Dates.is_idle(self) -> Bool {
  @settled.size == 0 and @offers.is_empty() and @doubts.is_empty()
}

// A number that falls from each node to its parent, so following keepers comes to an end.
pub spec fn depth(graph: Graph, node: NodeIndex) -> Int {
  (Int(forever) - Int(graph.day(node))) * (1 << 64) + graph.rank(node) - Int.min_value()
}

// A node's day is always some link's expiry, so it's a date that hasn't passed, or else `forever`.
pub proof fn day_is_current(dates: Dates, node: NodeIndex) {
  require dates.is_valid()
  decreases depth(dates.graph, node)
  claim dates.graph.day(node) == unreached or is_current(dates.graph.day(node), dates.today())

  prove is_ranked_at(dates.graph, node) and not is_stranded(dates.graph, node)

  if dates.graph.keeper(node) != no_link {
    prove is_respected(dates.graph, dates.graph.keeper(node))
    day_is_current(dates, parent(dates.graph, node))
  }
}

// While days rise

// Whether a link is respected, or will be looked at before `spread` is done with its offer.
spec fn Dates.is_handled(self, link: LinkIndex) -> Bool {
  is_respected(@graph, link)
    or @is_settled(@graph.source(link))
    or @offers.has(link, offer_of(@graph, link))
}

// Whether this link is handled, unless it wasn't before and its offer hasn't changed.
spec fn Dates.stays_handled(self, before: Dates, link: LinkIndex) -> Bool {
  @is_handled(link)
    or (not before.is_handled(link) and offer_of(@graph, link) == offer_of(before.graph, link))
}

spec fn Dates.is_settled(self, node: NodeIndex) -> Bool { @settled.items().has(node) }

// Giving a node the very day of one that it has stranded could close a loop. A later day can't.
spec fn is_past_stranded(graph: Graph, day: Day) -> Bool {
  every node: NodeIndex {
    if is_stranded(graph, node) { graph.day(node) < day }
  }
}

spec fn Dates.can_spread(self) -> Bool {
  is_ranked(@graph) and @has_real_offers() and every node: NodeIndex {
    if @is_settled(node) {
      @graph.has_node(node) and is_past_stranded(@graph, @graph.day(node))
    }
  }
}

spec fn Dates.has_real_offers(self) -> Bool {
  every link: LinkIndex {
    every day: Day {
      if @offers.has(link, day) { @graph.has_link(link) }
    }
  }
}

// Whether each node is as it was, or has a later day from a keeper that really offers it.
spec fn Dates.has_risen_from(self, before: Dates) -> Bool {
  @graph.has_shape_of(before.graph) and @today() == before.today() and every node: NodeIndex {
    if @graph.day(node) == before.graph.day(node) {
      @graph.keeper(node) == before.graph.keeper(node)
        and @nodes_due.due(u32(node)) == before.nodes_due.due(u32(node))
    } else {
      @graph.day(node) > before.graph.day(node)
        and @graph.keeper(node) != no_link
        and not is_stranded(@graph, node)
        and @is_filed(node)
    }
  }
}

// This falls whenever a settled node makes its offers, so spreading ends.
spec fn Dates.rise_left(self) -> Int { @graph.headroom() + @settled.size }

// While days fall

// The node in question has lost its keeper, so nothing is asked of that.
spec fn is_ranked_except(graph: Graph, lost: NodeIndex) -> Bool {
  every node: NodeIndex { node == lost or is_ranked_at(graph, node) }
}

spec fn differs_only_in_ranks(graph: Graph, before: Graph) -> Bool {
  graph.has_shape_of(before)
    and graph.total_days() == before.total_days()
    and every node: NodeIndex {
      graph.day(node) == before.day(node) and graph.keeper(node) == before.keeper(node)
    }
}

// Whether `node` can take a keeper from `source` without closing a loop.
spec fn is_ahead(graph: Graph, source: NodeIndex, node: NodeIndex) -> Bool {
  graph.day(source) != graph.day(node) or graph.rank(source) < graph.rank(node)
}

// Whether these are `source` and its ancestors, as far as they're ranked too high to keep `node`.
spec fn is_climb(graph: Graph, source: NodeIndex, node: NodeIndex, path: [NodeIndex]) -> Bool {
  (path.size == 0 or path[0] == source)
    and (every i, at in path {
      at != node and graph.day(at) == graph.day(node) and graph.rank(at) >= graph.rank(node) - i
    })
    and every i in 1..path.size {
      graph.keeper(path[i - 1]) != no_link and path[i] == parent(graph, path[i - 1])
    }
}

// Whether a node with this rank would still come after its parent.
spec fn can_take_rank(graph: Graph, node: NodeIndex, rank: Int) -> Bool {
  above = parent(graph, node)
  graph.keeper(node) == no_link or graph.day(above) != graph.day(node) or graph.rank(above) < rank
}

// A node's latest place in the list of loose ones, counting from 1, or 0 if it isn't there.
spec fn Dates.loose_at(self, node: NodeIndex) -> Int { lists.recency(@loose, node) }

// Whether a node is stranded, and the queue of doubts doesn't know it.
spec fn Dates.is_overlooked(self, node: NodeIndex) -> Bool {
  keeper = @graph.keeper(node)
  is_stranded(@graph, node) and not @doubts.has(keeper, @graph.expiry(keeper))
}

// Whether the only days to have changed are those of new loose nodes, none of which had a day after
// `last`, and only their children are newly stranded.
spec fn Dates.has_fallen_from(self, before: Dates, last: Day) -> Bool {
  @graph.has_shape_of(before.graph)
    and @loose.size >= before.loose.size
    and @graph.total_days() + @loose.size <= before.graph.total_days() + before.loose.size
    and (every node: NodeIndex {
      if @graph.day(node) == before.graph.day(node) {
        @loose_at(node) == before.loose_at(node)
      } else {
        @graph.day(node) == unreached
          and before.graph.day(node) <= last
          and @loose_at(node) > before.loose.size
      }
    })
    and (every node: NodeIndex {
      if is_stranded(@graph, node) { is_stranded(before.graph, node) or @graph.day(node) <= last }
    })
    and every node: NodeIndex {
      if @is_overlooked(node) {
        (before.is_overlooked(node) and @graph.keeper(node) == before.graph.keeper(node))
          or @loose_at(parent(@graph, node)) > before.loose.size
      }
    }
}

// What lets a repair take away this day, and any earlier one.
spec fn Dates.can_loosen(self, day: Day) -> Bool {
  is_ranked(@graph)
    and unreached < day
    and (every node: NodeIndex {
      if is_stranded(@graph, node) { @graph.day(node) <= day }
    })
    and @has_real_doubts()
}

spec fn Dates.has_real_doubts(self) -> Bool {
  every link: LinkIndex {
    every day: Day {
      if @doubts.has(link, day) { @graph.has_link(link) and day == @graph.expiry(link) }
    }
  }
}

// Whether every stranded node is in doubt, or else its parent is loose and is yet to be checked.
spec fn Dates.has_checked(self, done: Int) -> Bool {
  0 <= done <= @loose.size
    and (every node: NodeIndex {
      if @loose_at(node) > done { @graph.day(node) == unreached }
    })
    and every node: NodeIndex {
      if @is_overlooked(node) { @loose_at(parent(@graph, node)) > done }
    }
}

// Whether a link is handled, or else one that's as good is, whose source's day is after `floor` and
// so won't be lost.
spec fn Dates.is_covered(self, link: LinkIndex, floor: Int) -> Bool {
  @is_handled(link) or any better: LinkIndex { @stands_in(better, link, floor) }
}

spec fn Dates.stands_in(self, better: LinkIndex, link: LinkIndex, floor: Int) -> Bool {
  @graph.enters(better, @graph.target(link))
    and Int(@graph.day(@graph.source(better))) > floor
    and offer_of(@graph, better) >= offer_of(@graph, link)
    and @is_handled(better)
}

// Whether every link is covered, apart from those to loose nodes that are yet to look for offers.
spec fn Dates.has_queued(self, done: Int, floor: Int) -> Bool {
  opaque

  every link: LinkIndex {
    @is_covered(link, floor) or @loose_at(@graph.target(link)) > done
  }
}

// Loose nodes are only filed once it's known whether they get a day back.
spec fn Dates.has_filed_the_rest(self) -> Bool {
  opaque

  every node: NodeIndex {
    (@loose_at(node) == 0 or @graph.has_node(node))
      and (@is_filed(node) or (@graph.day(node) == unreached and @loose_at(node) > 0))
  }
}

// What holds each time that a repair turns to another day, when `done` loose nodes are dealt with.
spec fn Dates.is_repairing(self, day: Day, done: Int) -> Bool {
  is_ranked(@graph)
    and (every node: NodeIndex {
      if is_stranded(@graph, node) { @graph.day(node) <= day }
    })
    and @has_real_doubts()
    and @has_doubts_only_before(day)
    and @has_real_offers()
    and @offers.has_none_after(day)
    and @settled.size == 0
    and @has_checked(done)
    and @has_queued(done, Int(day))
    and @has_filed_the_rest()
    and (day != unreached or done == @loose.size)
}

spec fn Dates.has_doubts_only_before(self, end: Day) -> Bool {
  every link: LinkIndex {
    every day: Day {
      if @doubts.has(link, day) { unreached < day < end }
    }
  }
}

proof fn falling_keeps_the_rest(before: Dates, after: Dates, day: Day, done: Int) {
  require after.has_fallen_from(before, day), 0 <= done <= before.loose.size
  require identical(after.offers, before.offers), identical(after.nodes_due, before.nodes_due)
  require before.settled.size == 0, after.settled.size == 0
  require before.has_queued(done, Int(day)), before.has_filed_the_rest()
  claim after.has_queued(done, Int(day))
  claim after.has_filed_the_rest()

  prove every link: LinkIndex {
    if before.is_handled(link) {
      after.is_handled(link) or after.loose_at(after.graph.target(link)) > done
    }
  }

  prove every link: LinkIndex {
    every better: LinkIndex {
      if before.stands_in(better, link, Int(day)) {
        after.stands_in(better, link, Int(day)) or after.loose_at(after.graph.target(link)) > done
      }
    }
  }
}

proof fn rising_keeps_the_rest(before: Dates, after: Dates, floor: Int, lower: Int) {
  require after.has_risen_from(before), after.loose == before.loose, lower <= floor
  require every link: LinkIndex { after.stays_handled(before, link) }
  require before.has_queued(before.loose.size, floor), before.has_filed_the_rest()
  claim after.has_queued(after.loose.size, lower)
  claim after.has_filed_the_rest()

  prove every link: LinkIndex {
    every better: LinkIndex {
      if before.stands_in(better, link, floor) {
        after.is_handled(link) or after.stands_in(better, link, lower)
      }
    }
  }
}
