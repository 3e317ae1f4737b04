// Withdraws a case: closes it, and at once removes what only it led to.
//
// Closing the case works out every date, so afterward a node is unreached just when no other open
// case leads to it. A *sweep* from the case removes those. It stops at a node that's still reached,
// since all that's behind it is reached too. What it removes keeps nothing, so no date has to be
// worked out again.
part of dates

// Returns the nodes that it has freed, each with today as its last day.
pub fn Dates.withdraw(edit self, case: NodeIndex) -> List<Removed> {
  proved require @is_valid() and is_open(@graph, case)
  claim never panics except [shifted]
  claim terminates
  claim @is_valid() and @today() == (old self).today() and @records_withdrawal(old @graph, result)
  claim @graph.nodes.has_only_lost(old @graph.nodes) and has_lost_only_ends(@graph, old @graph)
  claim every node: NodeIndex {
    is_open(@graph, node) == (node != case and is_open(old @graph, node))
  }

  // Just the nodes that have lost their last chain are gone.
  claim every node: NodeIndex {
    if (old @graph).day(node) == unreached {
      @graph.has_node(node) == (old @graph).has_node(node)
    } else {
      not is_unreached(@graph, node)
    }
  }

  // A node that's still reached has lost none of its links.
  claim every link: LinkIndex {
    if (old @graph).has_link(link) and @graph.day((old @graph).source(link)) != unreached {
      @graph.has_link(link)
    }
  }

  @close_case(case)
  removed = @remove_unreached_from(case, proof_only(old @graph))
  prove every node: NodeIndex {
    (old @graph).day(node) == unreached or not is_unreached(@graph, node)
  } by {
    the_sweep_misses_nothing(old self, self, case, node)
  }

  removed
}

// `open` is the graph from before the case was closed.
fn Dates.remove_unreached_from(
  edit self,
  case: NodeIndex,
  open: ProofOnly<Graph>,
) -> List<Removed> {
  proved require @is_valid() and @graph.has_shape_of(open) and open.day(case) != unreached
  proved require every link: LinkIndex { is_respected(open, link) }
  claim never panics
  claim terminates
  claim @has_lost_only_unreached(old self, open) and @records_withdrawal(old @graph, result)
  claim has_swept(@graph, old @graph, case, [])

  var removed = List<Removed>(), waiting: List<NodeIndex> = [case]
  while waiting.pop() is some(node) {
    invariant @has_lost_only_unreached(old self, open) and @records_withdrawal(old @graph, removed)
    invariant has_swept(@graph, old @graph, case, waiting)
    invariant every each in waiting { open.day(each) != unreached }
    decreases (@graph.nodes.count(), waiting.size)

    // A node waits once for each link to it, so it may have gone already.
    if not @graph.nodes.is_in_use(node) or @graph.node(node).last_day != unreached { continue }

    waiting.extend(@graph.outgoing(node).map(link => @graph.link(link).target))
    removed.push(Removed { handle: @graph.nodes.handle(node), last_day: @today() })
    @remove_unreached(node)
  }

  removed
}

fn Dates.remove_unreached(edit self, node: NodeIndex) {
  proved require @is_valid() and is_unreached(@graph, node)
  claim never panics
  claim terminates
  claim @is_valid() and @today() == (old self).today()
  claim @graph.nodes.has_removed(old @graph.nodes, node) and @graph.has_only_lost_nodes(old @graph)
  claim has_lost_only_ends(@graph, old @graph)

  @nodes_due.unfile(u32(node))
  @remove_node(node)
  prove every each: NodeIndex { is_ranked_at(@graph, each) and not is_stranded(@graph, each) } by {
    prove is_ranked_at(old @graph, each) and not is_stranded(old @graph, each)
  }
}
