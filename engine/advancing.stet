// Advances the calendar, and removes what has come due.
//
// No date has to be worked out again. The whole chain of a node that stays lasts at least as long
// as the node does, so none of it is removed here.
part of dates

// Moves on to a day, and frees the nodes whose last day was before it. Returns them, earliest
// first.
pub fn Dates.advance(edit self, to: DatedDay) -> List<Removed> {
  proved require @is_valid() and to >= @today()
  claim never panics
  claim terminates
  claim @is_valid() and @today() == to
  claim @graph.has_only_lost_nodes(old @graph) and @graph.has_only_lost_links(old @graph)
  claim every node: NodeIndex {
    @graph.has_node(node) == ((old @graph).has_node(node) and (old self).kept_through(node) >= to)
  }

  claim every link: LinkIndex {
    @graph.has_link(link)
      == (still_joins(old @graph, @graph, link) and (old @graph).expiry(link) >= to)
  }

  claim lists_removed(old @graph, @graph, result)
  claim every each in result { (old self).is_record_of(each) and each.last_day < to }
  claim every j in 0..result.size {
    every i in 0..j { result[i].last_day <= result[j].last_day }
  }

  left = @today()
  @remove_lapsed_links(to)
  due = @nodes_due.advance(to)
  prove every item in due {
    (old @graph).has_node(NodeIndex(item))
      and (old self).kept_through(NodeIndex(item)) == (old @nodes_due).due(item)
  }

  removed = @remove_due_nodes(due, left)
  prove every node: NodeIndex {
    @graph.has_node(node) == ((old @graph).has_node(node) and (old self).kept_through(node) >= to)
  }

  proof chains_stay_whole(old self, @graph, to)
  removed
}

fn Dates.remove_lapsed_links(edit self, to: DatedDay) {
  proved require are_filed(@graph, @links_due) and to >= @links_due.today
  claim never panics
  claim terminates
  claim are_filed(@graph, @links_due) and @links_due.today == to
  claim @graph.has_nodes_of(old @graph) and @graph.has_only_lost_links(old @graph)
  claim every link: LinkIndex {
    @graph.has_link(link) == ((old @graph).has_link(link) and (old @graph).expiry(link) >= to)
  }

  lapsed = @links_due.advance(to)
  for at, item in lapsed {
    invariant @graph.has_nodes_of(old @graph) and @graph.has_only_lost_links(old @graph)
    invariant every i, each in lapsed { @graph.has_link(LinkIndex(each)) == (i >= at) }
    invariant every link: LinkIndex {
      if (old @graph).expiry(link) >= to { @graph.has_link(link) }
    }

    @graph.remove_link(LinkIndex(item))
  }
}

// `left` is the day that the calendar has just left.
fn Dates.remove_due_nodes(edit self, due: [u32], left: DatedDay) -> List<Removed> {
  proved require are_filed(@graph, @links_due) and due.all_distinct(item => item)
  proved require every item in due {
    @graph.has_node(NodeIndex(item)) and @graph.day(NodeIndex(item)) <= days.last_dated
  }

  claim never panics
  claim terminates
  claim result.size == due.size and @has_removed_due(old self, due, left, result)

  var removed = List<Removed>()
  removed.reserve(due.size)
  for at, item in due {
    invariant removed.size == at and @has_removed_due(old self, due, left, removed)

    node = NodeIndex(item)
    last_day = max(@graph.node(node).last_day, left)
    removed.push(Removed { handle: @graph.nodes.handle(node), last_day })
    @remove_node(node)
  }

  removed
}

pub spec fn Dates.is_record_of(self, removed: Removed) -> Bool {
  @graph.nodes.finds(removed.handle) and removed.last_day == @kept_through(removed.handle.index)
}
