// Why a withdrawal's sweep removes just the nodes that have lost their last chain.
part of dates

pub spec fn is_unreached(graph: Graph, node: NodeIndex) -> Bool {
  graph.has_node(node) and graph.day(node) == unreached
}

// Whether just the links that lost an end have gone, and the rest are as they were.
pub spec fn has_lost_only_ends(graph: Graph, before: Graph) -> Bool {
  graph.has_only_lost_links(before)
    and every link: LinkIndex { graph.has_link(link) == still_joins(before, graph, link) }
}

// Whether each node that has gone is listed once, with today as its last day.
pub spec fn Dates.records_withdrawal(self, before: Graph, removed: [Removed]) -> Bool {
  lists_removed(before, @graph, removed) and every each in removed { each.last_day == @today() }
}

// Whether the only change since the case was closed is that some nodes have gone, with their links,
// and each of them was reached while it was open and not after.
spec fn Dates.has_lost_only_unreached(self, closed: Dates, open: Graph) -> Bool {
  @is_valid()
    and @today() == closed.today()
    and @graph.has_only_lost_nodes(closed.graph)
    and has_lost_only_ends(@graph, closed.graph)
    and every node: NodeIndex {
      if closed.graph.has_node(node) and not @graph.has_node(node) {
        open.day(node) != unreached and closed.graph.day(node) == unreached
      }
    }
}

// Whether the case, and each node that a removed one linked to, is gone, reached or waiting.
spec fn has_swept(graph: Graph, before: Graph, case: NodeIndex, waiting: [NodeIndex]) -> Bool {
  (not is_unreached(graph, case) or waiting.has(case)) and every link: LinkIndex {
    if before.has_link(link) and not graph.has_node(before.source(link)) {
      not is_unreached(graph, before.target(link)) or waiting.has(before.target(link))
    }
  }
}

// Along a node's old chain, each node is gone or still reached, and so the next one is too.
proof fn the_sweep_misses_nothing(before: Dates, after: Dates, case: NodeIndex, node: NodeIndex) {
  require before.is_valid(), after.is_valid()
  require has_lost_only_ends(after.graph, before.graph)
  require has_swept(after.graph, before.graph, case, [])
  require every each: NodeIndex {
    if each != case and is_open(before.graph, each) { is_open(after.graph, each) }
  }

  decreases depth(before.graph, node)
  claim before.graph.day(node) == unreached or not is_unreached(after.graph, node)

  if before.graph.keeper(node) != no_link {
    the_sweep_misses_nothing(before, after, case, parent(before.graph, node))
  }
}
