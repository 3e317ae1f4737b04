// Withdraws a case: closes it, and at once removes what only it led to.
//
// Closing the case works out every date, so afterward a node is unreached just when no other open
// case leads to it. The search stops at a node that's still reached, since all that's behind it is
// reached too. What it removes keeps nothing, so no date has to be worked out again.
part of dates

// Returns the nodes that it has freed, each with today as its last day.
pub fn Dates.withdraw(edit self, case: NodeIndex) -> List<Expired> {
  proved require @is_valid() and is_open(@graph, case)

  @close_case(case)
  @remove_unreached_from(case)
}

fn Dates.remove_unreached_from(edit self, first: NodeIndex) -> List<Expired> {
  proved require @is_valid() and @graph.has_node(first)

  var expired = List<Expired>(), waiting: List<NodeIndex> = [first]
  while waiting.pop() is some(node) {
    // A node waits once for each link to it, so it may have gone already.
    if not @graph.nodes.is_in_use(node) or @graph.node(node).last_day != unreached { continue }

    waiting.extend(@graph.outgoing(node).map(link => @graph.link(link).target))
    expired.push(Expired { handle: @graph.nodes.handle(node), last_day: @today() })
    @remove_unreached(node)
  }

  expired
}

fn Dates.remove_unreached(edit self, node: NodeIndex) {
  proved require @is_valid() and @graph.has_node(node) and @graph.day(node) == unreached

  @nodes_due.unfile(u32(node))
  @remove_node(node)
}
