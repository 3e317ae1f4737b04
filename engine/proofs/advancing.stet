// Why freeing what's due leaves the other dates right.
part of dates

// Whether just the first of the due nodes are gone, with their links, and `removed` records those.
spec fn Dates.has_removed_due(
  self,
  before: Dates,
  due: [u32],
  left: Day,
  removed: [Removed],
) -> Bool {
  removed.size <= due.size
    and are_filed(@graph, @links_due)
    and @links_due.today == before.links_due.today
    and @graph.has_only_lost_nodes(before.graph)
    and @graph.has_only_lost_links(before.graph)
    and @shortlists.has_only_forgotten(before.shortlists)
    and @graph.nodes.count() == before.graph.nodes.count() - removed.size
    and (every link: LinkIndex {
      @graph.has_link(link) == still_joins(before.graph, @graph, link)
    })
    and (every i, item in due { @graph.has_node(NodeIndex(item)) == (i >= removed.size) })
    and (every node: NodeIndex {
      if before.graph.has_node(node) { @graph.has_node(node) or due.has(u32(node)) }
    })
    and every i, each in removed {
      each.handle.index == NodeIndex(due[i])
        and before.graph.nodes.finds(each.handle)
        and each.last_day == max(before.graph.day(each.handle.index), left)
    }
}

proof fn chains_stay_whole(before: Dates, after: Graph, to: Day) {
  require before.is_valid()
  require after.has_only_lost_nodes(before.graph), after.has_only_lost_links(before.graph)
  require every node: NodeIndex {
    after.has_node(node) == (before.graph.has_node(node) and before.kept_through(node) >= to)
  }

  require every link: LinkIndex {
    after.has_link(link)
      == (still_joins(before.graph, after, link) and before.graph.expiry(link) >= to)
  }

  claim is_ranked(after) and every node: NodeIndex { not is_stranded(after, node) }

  prove every node: NodeIndex { is_ranked_at(after, node) and not is_stranded(after, node) } by {
    prove is_ranked_at(before.graph, node) and not is_stranded(before.graph, node)
  }
}
