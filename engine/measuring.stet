// Measures a repair without making it, to tell whether a search for a detour is worth its time.
//
// Measuring changes no day and no keeper. But it tries spares as the repair would, so it may lower
// ranks, and make or prune shortlists.
part of dates

// A walk over the links that leave a node which the repair would make loose.
type Walk {
  next_link: LinkIndex,
  // The lowest rank on the way down to that node. A spare that isn't ahead of it might be lost in
  // its turn.
  lowest_rank: Int,
}

// Whether a repair with no detours would take this many steps. This goes through what the lost node
// and the loose ones keep until its day.
fn Dates.repair_would_take(edit self, steps: Int, lost: NodeIndex) -> Bool {
  proved require @graph.day(lost) > unreached and is_ranked_except(@graph, lost)
  claim never panics except [shifted]
  claim terminates
  claim differs_only_in_ranks(@graph, old @graph) and is_ranked_except(@graph, lost)
  claim if (old self).lists_offers() { @lists_offers() }

  Node { last_day, rank, .. } = @graph.node(lost)
  climb_allowance = @budget.climb_allowance
  var walks: List<Walk> = [Walk { next_link: @graph.first_out(lost), lowest_rank: rank }]
  var loose_left = @loose.size
  for _ in 0..steps {
    invariant differs_only_in_ranks(@graph, old @graph) and is_ranked_except(@graph, lost)
    invariant if (old self).lists_offers() { @lists_offers() }
    invariant every each in walks { each.next_link == no_link or @graph.has_link(each.next_link) }

    walk = walks.pop() else break
    link = walk.next_link
    if link != no_link {
      (next, child) = (@graph.next_out(link), @graph.link(link).target)
      if next != no_link { walks.push(Walk { ..walk, next_link: next }) }

      lowest_rank = min(walk.lowest_rank, @graph.node(child).rank)
      is_kept = @graph.node(child).keeper == link and @graph.node(child).last_day == last_day
      first = @graph.first_out(child)
      if is_kept and child != lost and first != no_link {
        if not @would_have_spare(child, lost, lowest_rank) {
          walks.push(Walk { next_link: first, lowest_rank })
        }
      }
    }

    // The loose nodes count too, as a small node's detour may be the way to a large one beside it.
    if walks.is_empty() and loose_left > 0 {
      loose_left -= 1
      node = @loose[loose_left]
      is_loose = @graph.nodes.is_in_use(node) and @graph.node(node).last_day == unreached
      next_link = if is_loose { @graph.first_out(node) } else { no_link }
      walks.push(Walk { next_link, lowest_rank: rank })
    }
  }

  // The climbs that failed here were only trials. If the repair's budget paid for them, it could
  // miss a spare that it would have found without being measured.
  @budget.climb_allowance = climb_allowance
  not walks.is_empty()
}

// Whether a node that the repair would come to has a spare that's ahead of this rank, among the
// links that `find_spare` would try. It still has its keeper, which isn't worth a climb.
fn Dates.would_have_spare(edit self, node: NodeIndex, lost: NodeIndex, rank: Int) -> Bool {
  proved require @graph.has_node(node)
  proved require @graph.day(lost) > unreached and is_ranked_except(@graph, lost)
  claim never panics except [shifted]
  claim terminates
  claim differs_only_in_ranks(@graph, old @graph) and is_ranked_except(@graph, lost)
  claim if (old self).lists_offers() { @lists_offers() }
  claim @graph.rank(lost) == (old @graph).rank(lost)
  claim if result {
    any link: LinkIndex {
      @graph.enters(link, node) and is_spare(@graph, link, lost, rank)
    }
  }

  keeper = @graph.node(node).keeper
  var index = @graph.first_in(node)
  for _ in 0..max_walk {
    if index == no_link { return false }
    next = @graph.next_in(index)
    @graph.links.prefetch(next)
    if index != keeper and @try_as_spare(index, lost, rank) { return true }
    index = next
  }

  best = @shortlists.best(@graph, node)
  best != no_link and best != keeper and @try_as_spare(best, lost, rank)
}
