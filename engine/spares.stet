// Finds a *spare*: another link that gives a node the very day that it has, so that losing its
// keeper changes nothing else.
//
// A link whose source is kept by way of the node itself is no spare, since taking it would close a
// loop. Ranks rule that out in constant time. Along any chain of keepers, either the day falls or
// the rank rises, so a source with a later day or a lower rank can't be behind the node.
part of dates

// The most steps that one climb may take, and that all of a repair's failed climbs may add up to.
// This only affects speed, since a node whose spare is missed gets its day back from the repair.
const max_climb = 16

// Returns no_link if there's none. The search goes round from where the old keeper was, so a much
// shared node that loses one keeper after another doesn't pass the same useless links each time.
fn Dates.find_spare(edit self, node: NodeIndex, next_in: LinkIndex) -> LinkIndex {
  day = @graph.node(node).last_day
  first = @graph.first_in(node)
  if first == no_link { return no_link }

  start = if next_in == no_link { first } else { next_in }
  var index = start
  loop {
    (link, next) = (@graph.link(index), @graph.next_in(index))
    @graph.links.prefetch(next)
    if link.expiry >= day and @offer(index) == day and @rank_ahead(link.source, node) {
      return index
    }

    index = if next == no_link { first } else { next }
    if index == start { return no_link }
  }
}

// Tries to show that `source` isn't behind `node`. If its rank is too high for that, this climbs
// its chain, and lowers the ranks there. That lets a large folder move deeper without a repair.
fn Dates.rank_ahead(edit self, source: NodeIndex, node: NodeIndex) -> Bool {
  day = @graph.node(node).last_day
  rank = @graph.node(node).rank
  var at = source, steps = 0
  while @graph.node(at).last_day == day and @graph.node(at).rank >= rank - steps {
    if at == node or steps == @climb_allowance {
      @climb_allowance -= steps
      return false
    }

    steps += 1
    at = @kept_by(at) else break
  }

  if @graph.node(at).last_day == unreached {
    @climb_allowance -= steps
    return false
  }

  at = source
  for step in 1..=steps {
    @graph.set_node(at, day, @graph.node(at).keeper, rank - step)
    at = @kept_by(at) else break
  }

  true
}

fn Dates.kept_by(self, node: NodeIndex) -> NodeIndex? {
  keeper = @graph.node(node).keeper
  if keeper == no_link { none } else { @graph.link(keeper).source }
}
