// What holds while `spread` raises days. A link may offer more than its target has for a while, as
// long as its source, or an offer that's as good, is in a queue.
part of dates

// Whether a link is respected, or will be looked at before `spread` is done with its offer.
spec fn Dates.is_handled(self, link: LinkIndex) -> Bool {
  is_respected(@graph, link)
    or @is_settled(@graph.source(link))
    or @awaits(@graph.target(link), offer_of(@graph, link))
}

// Whether the queue has an offer to a node, of this day or a later one.
spec fn Dates.awaits(self, node: NodeIndex, day: Day) -> Bool {
  any link: LinkIndex {
    any its_day: Day {
      @offers.has(link, its_day) and @graph.target(link) == node and its_day >= day
    }
  }
}

// Whether this link is handled, unless it wasn't before and its offer hasn't changed, and is still
// listed if it was.
spec fn Dates.stays_handled(self, before: Dates, link: LinkIndex) -> Bool {
  (@is_listed(link) or not before.is_listed(link))
    and (@is_handled(link)
      or (not before.is_handled(link) and offer_of(@graph, link) == offer_of(before.graph, link)))
}

spec fn Dates.is_settled(self, node: NodeIndex) -> Bool { @settled.items().has(node) }

// Giving a node the very day of one that it has stranded could close a loop. A later day can't.
spec fn is_past_stranded(graph: Graph, day: Day) -> Bool {
  every node: NodeIndex {
    if is_stranded(graph, node) { graph.day(node) < day }
  }
}

spec fn Dates.can_spread(self) -> Bool {
  is_ranked(@graph) and @has_real_offers() and every node: NodeIndex {
    if @is_settled(node) {
      @graph.has_node(node) and is_past_stranded(@graph, @graph.day(node))
    }
  }
}

spec fn Dates.has_real_offers(self) -> Bool {
  every link: LinkIndex {
    every day: Day {
      if @offers.has(link, day) { @graph.has_link(link) }
    }
  }
}

// Whether each node is as it was, or has a later day from a keeper that really offers it.
spec fn Dates.has_risen_from(self, before: Dates) -> Bool {
  @graph.has_shape_of(before.graph) and @today() == before.today() and every node: NodeIndex {
    if @graph.day(node) == before.graph.day(node) {
      @graph.keeper(node) == before.graph.keeper(node)
        and @nodes_due.due(u32(node)) == before.nodes_due.due(u32(node))
    } else {
      @graph.day(node) > before.graph.day(node)
        and @graph.keeper(node) != no_link
        and not is_stranded(@graph, node)
        and @is_filed(node)
    }
  }
}

// This falls whenever a settled node makes its offers, so spreading ends.
spec fn Dates.rise_left(self) -> Int { @graph.headroom() + @settled.size }
