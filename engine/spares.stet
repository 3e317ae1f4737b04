// Finds a *spare*: another link that gives a node the very day that it has, so that losing its
// keeper changes nothing else.
//
// A link whose source is kept by way of the node itself is no spare, since taking it would close a
// loop. Ranks rule that out in constant time. Along any chain of keepers, either the day falls or
// the rank rises, so a source with a later day or a lower rank can't be behind the node.
part of dates

// Returns a spare for the node that has lost its keeper, or no_link if it finds none. Of a much
// shared node's links, it tries only the newest, and the one at the top of the shortlist.
fn Dates.find_spare(edit self, lost: NodeIndex) -> LinkIndex {
  proved require @graph.day(lost) > unreached and is_ranked_except(@graph, lost)
  claim never panics except [shifted]
  claim terminates
  claim differs_only_in_ranks(@graph, old @graph) and is_ranked_except(@graph, lost)
  claim if (old self).lists_offers() { @lists_offers() }
  claim @graph.rank(lost) == (old @graph).rank(lost)
  claim result == no_link
    or (@graph.enters(result, lost) and is_spare(@graph, result, lost, @graph.rank(lost)))

  rank = @graph.node(lost).rank
  var index = @graph.first_in(lost)
  for _ in 0..max_walk {
    if index == no_link { return no_link }
    next = @graph.next_in(index)
    @graph.links.prefetch(next)
    if @try_as_spare(index, lost, rank) { return index }
    index = next
  }

  best = @shortlists.best(@graph, lost)
  if best != no_link and @try_as_spare(best, lost, rank) { best } else { no_link }
}

// Tries to show that a link offers the lost node's day, from a source that's ahead of this rank.
inline fn Dates.try_as_spare(edit self, index: LinkIndex, lost: NodeIndex, rank: Int) -> Bool {
  proved require @graph.has_link(index)
  proved require @graph.day(lost) > unreached and is_ranked_except(@graph, lost)
  claim never panics except [shifted]
  claim terminates
  claim differs_only_in_ranks(@graph, old @graph) and is_ranked_except(@graph, lost)
  claim @graph.rank(lost) == (old @graph).rank(lost)
  claim if result { is_spare(@graph, index, lost, rank) }

  (link, day) = (@graph.link(index), @graph.node(lost).last_day)
  link.expiry >= day and offer(@graph, index) == day and @rank_ahead(link.source, lost, rank)
}

// Tries to show that `source` isn't behind `lost`. If its own rank isn't below `rank`, this climbs
// its chain, and lowers the ranks there. That lets a large folder move deeper without a repair.
fn Dates.rank_ahead(edit self, source: NodeIndex, lost: NodeIndex, rank: Int) -> Bool {
  proved require @graph.has_node(source) and @graph.day(lost) > unreached
  proved require is_ranked_except(@graph, lost)
  claim never panics except [shifted]
  claim terminates
  claim differs_only_in_ranks(@graph, old @graph) and is_ranked_except(@graph, lost)
  claim @graph.rank(lost) == (old @graph).rank(lost)
  claim if result { is_ahead(@graph, source, lost, rank) }

  day = @graph.node(lost).last_day
  var at = source, steps: Steps = 0
  spec var path = List<NodeIndex>()
  while @graph.node(at).last_day == day and @graph.node(at).rank >= shifted(rank, -steps) {
    // The path has one node for each step, and each of them needs a lower rank.
    invariant steps == path.size and is_climb(@graph, source, lost, rank, path)
    invariant if steps == 0 {
      at == source
    } else {
      @graph.keeper(path[steps - 1]) != no_link and at == parent(@graph, path[steps - 1])
    }

    decreases max_climb - steps

    if at == lost or steps == @budget.climb_allowance {
      @budget.climb_allowance -= steps
      return false
    }

    steps += 1
    spec path = path + [at]
    at = kept_by(@graph, at) else break
  }

  if @graph.node(at).last_day == unreached {
    @budget.climb_allowance -= steps
    return false
  }

  if steps > 0 { @lower_ranks(source, lost, rank, steps, proof_only(path)) }
  true
}

// Ranks `source` just below `rank`, its parent just below that, and so on for some steps.
fn Dates.lower_ranks(
  edit self,
  source: NodeIndex,
  lost: NodeIndex,
  rank: Int,
  steps: Steps,
  path: ProofOnly<List<NodeIndex>>,
) {
  proved require @graph.day(lost) > unreached and is_ranked_except(@graph, lost)
  proved require path.size == steps > 0 and is_climb(@graph, source, lost, rank, path)
  proved require can_take_rank(@graph, path[steps - 1], rank - steps)
  claim never panics except [shifted]
  claim terminates
  claim differs_only_in_ranks(@graph, old @graph) and is_ranked_except(@graph, lost)
  claim @graph.rank(source) < rank and @graph.rank(lost) == (old @graph).rank(lost)

  last_day = @graph.node(lost).last_day
  var at = source
  for step in 0..steps {
    invariant differs_only_in_ranks(@graph, old @graph)
      and @graph.rank(lost) == (old @graph).rank(lost)
    invariant every each: NodeIndex { @graph.rank(each) <= (old @graph).rank(each) }
    invariant every i in step..steps { @graph.rank(path[i]) >= rank - i }
    invariant step == steps or at == path[step]
    invariant step == 0 or @graph.rank(source) < rank
    invariant every each: NodeIndex {
      each == lost
        or is_ranked_at(@graph, each)
        or (0 < step < steps and each == path[step - 1] and @graph.rank(each) == rank - step)
    }

    @graph.set_node(at, last_day, @graph.node(at).keeper, shifted(rank, -1 - step))
    at = kept_by(@graph, at) else break
  }
}
