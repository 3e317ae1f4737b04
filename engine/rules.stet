// What has to be true of the dates between changes. None of this is compiled.
part of dates

// What holds between changes. The first three lines make each node's day the one that would be
// calculated from scratch: no chain outlasts it, and its keepers form a chain that lasts that long.
pub spec fn Dates.is_valid(self) -> Bool {
  (every link: LinkIndex { is_respected(@graph, link) })
    and (every node: NodeIndex { not is_stranded(@graph, node) })
    and is_ranked(@graph)
    and (every node: NodeIndex { @is_filed(node) })
    and @links_are_filed()
    and @lists_offers()
    and @is_idle()
}

pub spec fn is_open(graph: Graph, node: NodeIndex) -> Bool {
  graph.day(node) == forever and graph.keeper(node) == no_link
}

pub spec fn has_same_cases(graph: Graph, before: Graph) -> Bool {
  every node: NodeIndex { is_open(graph, node) == is_open(before, node) }
}

// The last day on which a node is kept. One that nothing reaches is kept through today.
pub spec fn Dates.kept_through(self, node: NodeIndex) -> Day { max(@graph.day(node), @today()) }

spec fn offer_of(graph: Graph, link: LinkIndex) -> Day {
  min(graph.expiry(link), graph.day(graph.source(link)))
}

// Whether a link offers no more than its target has.
pub spec fn is_respected(graph: Graph, link: LinkIndex) -> Bool {
  not graph.has_link(link) or offer_of(graph, link) <= graph.day(graph.target(link))
}

// The source of a node's keeper.
spec fn parent(graph: Graph, node: NodeIndex) -> NodeIndex { graph.source(graph.keeper(node)) }

// Whether a node still has a day that its parent has lost.
spec fn is_stranded(graph: Graph, node: NodeIndex) -> Bool {
  graph.keeper(node) != no_link and graph.day(parent(graph, node)) < graph.day(node)
}

// Whether a node's keeper leads to it, lasts as long as it does, and doesn't close a loop.
spec fn is_ranked_at(graph: Graph, node: NodeIndex) -> Bool {
  (day, keeper, above) = (graph.day(node), graph.keeper(node), parent(graph, node))
  if keeper == no_link { return day == unreached or day == forever }

  graph.enters(keeper, node)
    and unreached < day <= graph.expiry(keeper)
    and (graph.day(above) != day or graph.rank(above) < graph.rank(node))
}

spec fn is_ranked(graph: Graph) -> Bool {
  opaque

  every node: NodeIndex { is_ranked_at(graph, node) }
}

spec fn Dates.is_filed(self, node: NodeIndex) -> Bool {
  @nodes_due.due(u32(node)) == if @graph.has_node(node) { @kept_through(node) } else { forever }
}

spec fn Dates.links_are_filed(self) -> Bool {
  @links_due.today == @today() and are_filed(@graph, @links_due)
}

spec fn are_filed(graph: Graph, calendar: Calendar) -> Bool {
  every link: LinkIndex {
    if graph.has_link(link) {
      calendar.due(u32(link)) == graph.expiry(link)
        and is_current(graph.expiry(link), calendar.today)
    } else {
      calendar.due(u32(link)) == forever
    }
  }
}

// Whether this stands for an expiry that hasn't passed.
pub spec fn is_current(day: Day, today: Day) -> Bool { today <= day and days.is_expiry(day) }

spec fn Dates.is_idle(self) -> Bool {
  @settled.size == 0 and @offers.is_empty() and @doubts.is_empty()
}

// A number that falls from each node to its parent, so following keepers comes to an end.
pub spec fn depth(graph: Graph, node: NodeIndex) -> Int {
  (Int(forever) - Int(graph.day(node))) * (1 << 64) + graph.rank(node) - Int.min_value()
}

// A node's day is always some link's expiry, so it's a date that hasn't passed, or else `forever`.
pub proof fn day_is_current(dates: Dates, node: NodeIndex) {
  require dates.is_valid()
  decreases depth(dates.graph, node)
  claim dates.graph.day(node) == unreached or is_current(dates.graph.day(node), dates.today())

  if dates.graph.keeper(node) != no_link { day_is_current(dates, parent(dates.graph, node)) }
}

// A node's day depends only on the links and the open cases, and not on how they came about.
pub proof fn same_links_give_as_late_a_day(dates: Dates, other: Dates, node: NodeIndex) {
  require dates.is_valid(), other.is_valid(), has_same_cases(other.graph, dates.graph)
  require every link: LinkIndex {
    if dates.graph.has_link(link) {
      other.graph.has_link(link) and other.graph.has_same_link(dates.graph, link)
    }
  }

  decreases depth(dates.graph, node)
  claim other.graph.day(node) >= dates.graph.day(node)

  if dates.graph.keeper(node) != no_link {
    same_links_give_as_late_a_day(dates, other, parent(dates.graph, node))
  }
}
