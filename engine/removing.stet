// Removes nodes, for both advancing and withdrawing. Those decide which nodes go, and take them off
// the calendar.
part of dates

// A node that has been removed, and the last day on which it was kept.
pub data Removed { handle: Handle<Node>, last_day: DatedDay }

// Removes a node, along with the links that leave it or lead to it.
inline fn Dates.remove_node(edit self, node: NodeIndex) {
  proved require @graph.has_node(node) and are_filed(@graph, @links_due)
  claim never panics
  claim terminates
  claim are_filed(@graph, @links_due) and @links_due.today == old @links_due.today
  claim @graph.nodes.has_removed(old @graph.nodes, node) and @graph.has_only_lost_nodes(old @graph)
  claim @graph.has_only_lost_links(old @graph) and @shortlists.has_only_forgotten(old @shortlists)
  claim every link: LinkIndex {
    @graph.has_link(link) == still_joins(old @graph, @graph, link)
  }

  loop {
    invariant @graph.has_nodes_of(old @graph) and @graph.has_only_lost_links(old @graph)
    invariant every link: LinkIndex {
      if (old @graph).has_link(link) and not @graph.has_link(link) {
        (old @graph).source(link) == node or (old @graph).target(link) == node
      }
    }

    decreases @graph.links.count()

    outgoing = @graph.first_out(node)
    link = if outgoing != no_link { outgoing } else { @graph.first_in(node) }
    if link == no_link { break }
    @discard_link(link)
  }

  @shortlists.forget(node)
  @graph.remove_node(node)
}

// Whether a link of the old graph has both of its ends in the new one.
pub spec fn still_joins(before: Graph, after: Graph, link: LinkIndex) -> Bool {
  before.has_link(link)
    and after.has_node(before.source(link))
    and after.has_node(before.target(link))
}

// Whether each node that has gone is listed once, and no other is.
pub spec fn lists_removed(before: Graph, after: Graph, removed: [Removed]) -> Bool {
  after.nodes.count() == before.nodes.count() - removed.size
    and removed.all_distinct(each => each.handle.index)
    and (every each in removed {
      before.nodes.finds(each.handle) and not after.has_node(each.handle.index)
    })
    and every node: NodeIndex {
      if before.has_node(node) and not after.has_node(node) {
        any each in removed { each.handle.index == node }
      }
    }
}
