// Works out new days after a node has lost what kept it.
//
// Unless it has a spare link or a detour, the node forgets its day and becomes *loose*, and so does
// each node that had that same day from it. Only then do they look for offers, so none can borrow
// its old day back from the others.
//
// A node that they kept until an earlier day is only *in doubt*. Days are dealt with from the
// latest down, so by the time that its own day comes up, its keeper may be good again. Then nothing
// behind it is visited at all.
part of dates

fn Dates.repair(edit self, first: NodeIndex) {
  proved require @graph.day(first) > unreached and is_ranked_except(@graph, first)
  proved require (every link: LinkIndex { is_respected(@graph, link) }) and @lists_offers()
  proved require every node: NodeIndex { node == first or not is_stranded(@graph, node) }
  proved require (every node: NodeIndex { @is_filed(node) }) and @links_are_filed() and @is_idle()
  claim never panics except [shifted]
  claim terminates
  claim @is_valid() and @today() == (old self).today() and @graph.has_shape_of(old @graph)
  claim every node: NodeIndex {
    is_open(@graph, node) == (node != first and is_open(old @graph, node))
  }

  var day = @graph.node(first).last_day, done = 0
  @loose.clear()
  spec cleared = self
  @replace_keeper(first)
  proof falling_keeps_the_rest(cleared, self, day, 0)

  spec begun = @graph
  while day != unreached {
    invariant @is_repairing(day, done) and has_same_cases(@graph, begun)
    decreases Int(day)

    (day, done) = @repair_day(day, done)
  }

  prove every link: LinkIndex {
    if @is_handled(link) { is_respected(@graph, link) }
  }

  prove every link: LinkIndex { is_respected(@graph, link) }
  @file_unreached()
  @budget.renew()
}

// Deals with the nodes that have lost this day, which are the loose ones from `start` on. Returns
// the next day in doubt, and where its loose nodes start.
inline fn Dates.repair_day(edit self, day: Day, start: Int) -> (Day, Int) {
  proved require day != unreached and @is_repairing(day, start)
  claim never panics except [shifted]
  claim terminates
  claim result.0 < day and @is_repairing(result.0, result.1) and has_same_cases(@graph, old @graph)
  claim @today() == (old self).today() and @graph.has_shape_of(old @graph)

  @check_loose(start, day)
  proof falling_keeps_the_rest(old self, self, day, start)
  @queue_offers_to_loose(start)

  // An offer for the next day in doubt has to wait, as it may come from a node that's in doubt.
  (next_day, done) = (@doubts.best_day(), @loose.size)
  spec queued = self

  // Every node that's still stranded is in doubt, so what spreads now is later than any of them.
  prove every node: NodeIndex {
    if is_stranded(@graph, node) { @graph.day(node) <= next_day }
  }

  @spread(floor: next_day)
  proof rising_keeps_the_rest(queued, self)
  prove @has_checked(done) and has_same_cases(@graph, old @graph)

  if next_day != unreached {
    spec risen = self
    @resolve_doubts(next_day)
    proof falling_keeps_the_rest(risen, self, next_day, done)
  }

  (next_day, done)
}

// Gives a node a spare link as its keeper, or else makes it loose.
fn Dates.replace_keeper(edit self, node: NodeIndex) {
  proved require @graph.day(node) > unreached and is_ranked_except(@graph, node)
  claim never panics except [shifted]
  claim terminates
  claim is_ranked(@graph) and not is_stranded(@graph, node)
  claim @has_fallen_from(old self, (old @graph).day(node))
  claim every each: NodeIndex {
    is_open(@graph, each) == (each != node and is_open(old @graph, each))
  }

  var spare = @find_spare(node)
  if spare == no_link { spare = @make_spare(node) }
  day = if spare == no_link { unreached } else { @graph.node(node).last_day }
  @graph.set_node(node, day, spare, @graph.node(node).rank)
  if spare == no_link {
    @graph.links.prefetch(@graph.first_out(node))
    @loose.push(node)
    prove every each: NodeIndex {
      @loose_at(each) == if each == node { @loose.size } else { (old self).loose_at(each) }
    }
  }
}

// Checks what each loose node from `start` on was keeping, including those that come loose now.
inline fn Dates.check_loose(edit self, start: Int, day: Day) {
  proved require @can_loosen(day) and @has_doubts_only_before(day) and @has_checked(start)
  proved require every node: NodeIndex { @loose_at(node) == 0 or @graph.has_node(node) }
  claim never panics except [shifted]
  claim terminates
  claim @can_loosen(day) and @has_doubts_only_before(day) and @has_checked(@loose.size)
  claim @has_fallen_from(old self, day) and has_same_cases(@graph, old @graph)

  var done = start
  while done < @loose.size {
    invariant @can_loosen(day) and @has_doubts_only_before(day) and @has_checked(done)
    invariant @has_fallen_from(old self, day) and has_same_cases(@graph, old @graph)
    decreases @graph.total_days() + @loose.size - done

    proof lists.recency_is_latest(@loose, done)
    @check_those_kept_by(@loose[done], day)
    done += 1
  }
}

// `old_day` is the day that the loose node had.
fn Dates.check_those_kept_by(edit self, node: NodeIndex, old_day: Day) {
  proved require @graph.has_node(node) and @graph.day(node) == unreached
  proved require @can_loosen(old_day) and @has_doubts_only_before(old_day)
  claim never panics except [shifted]
  claim terminates
  claim @can_loosen(old_day) and @has_doubts_only_before(old_day)
  claim @has_fallen_from(old self, old_day) and has_same_cases(@graph, old @graph)
  claim every child: NodeIndex {
    if @is_overlooked(child) { parent(@graph, child) != node }
  }

  var index = @graph.first_out(node)
  while index != no_link {
    invariant @can_loosen(old_day) and @has_doubts_only_before(old_day)
    invariant @has_fallen_from(old self, old_day) and has_same_cases(@graph, old @graph)
    invariant index == no_link or @graph.leaves(index, node)
    invariant every child: NodeIndex {
      if @is_overlooked(child) and parent(@graph, child) == node {
        @graph.is_to_come(index, @graph.keeper(child))
      }
    }

    decreases @graph.left_from(index)

    next = @graph.next_out(index)
    @graph.links.prefetch(next)
    @check_link(index, old_day)
    index = next
  }
}

inline fn Dates.check_link(edit self, index: LinkIndex, old_day: Day) {
  proved require @graph.has_link(index) and @graph.day(@graph.source(index)) == unreached
  proved require @can_loosen(old_day) and @has_doubts_only_before(old_day)
  claim never panics except [shifted]
  claim terminates
  claim @can_loosen(old_day) and @has_doubts_only_before(old_day)
  claim @has_fallen_from(old self, old_day) and has_same_cases(@graph, old @graph)
  claim every child: NodeIndex {
    if @is_overlooked(child) { @graph.keeper(child) != index }
  }

  link = @graph.link(index)
  if @graph.node(link.target).keeper != index { return }
  if link.expiry < old_day {
    @doubts.push(index, link.expiry)
  } else {
    @replace_keeper(link.target)
  }
}

fn Dates.resolve_doubts(edit self, day: Day) {
  proved require @can_loosen(day) and @doubts.has_none_after(day)
  claim never panics except [shifted]
  claim terminates
  claim @can_loosen(day) and @has_doubts_only_before(day)
  claim @has_fallen_from(old self, day) and has_same_cases(@graph, old @graph)

  while @doubts.best_day() == day {
    invariant @can_loosen(day) and @doubts.has_none_after(day)
    decreases @doubts.total_days()

    @resolve_doubt(day)
  }
}

inline fn Dates.resolve_doubt(edit self, day: Day) {
  proved require @can_loosen(day) and @doubts.best_day() == day
  claim never panics except [shifted]
  claim terminates
  claim @can_loosen(day) and @doubts.has_none_after(day)
  claim @doubts.total_days() < (old @doubts).total_days()
  claim @has_fallen_from(old self, day) and has_same_cases(@graph, old @graph)

  keeper = @doubts.pop()
  node = @graph.link(keeper).target

  // A detour may have given the node another keeper.
  if offer(@graph, keeper) < day and @graph.node(node).keeper == keeper { @replace_keeper(node) }
}

// Only a node's best offer is queued. If that's lost while it waits, `spread` finds the next best.
inline fn Dates.queue_offers_to_loose(edit self, start: Int) {
  proved require 0 <= start <= @loose.size and @has_real_offers()
  proved require @has_queued(start) and @has_filed_the_rest()
  proved require @settled.size == 0 and @lists_offers()
  claim never panics
  claim terminates
  claim @has_real_offers()
    and @has_queued(@loose.size)
    and @has_filed_the_rest()
    and @lists_offers()

  for at in start..@loose.size {
    // Only the links to loose nodes that are still to come can be unhandled.
    invariant every link: LinkIndex { @is_handled(link) or @loose_at(@graph.target(link)) > at }

    @queue_best_offer(@loose[at])
  }
}

fn Dates.queue_best_offer(edit self, node: NodeIndex) {
  proved require @graph.has_node(node) and @has_real_offers()
  proved require @settled.size == 0 and @lists_offers()
  claim never panics
  claim terminates
  claim @has_real_offers() and @lists_offers()
  claim every link: LinkIndex {
    if (old self).is_handled(link) or @graph.enters(link, node) { @is_handled(link) }
  }

  best = @best_link_to(node)
  if best != no_link { @queue_offer(best, offer(@graph, best)) }
}

// A loose node that got no day back is due today.
inline fn Dates.file_unreached(edit self) {
  proved require @has_filed_the_rest()
  claim never panics
  claim terminates
  claim @today() == (old self).today() and every node: NodeIndex { @is_filed(node) }

  for at, node in @loose {
    invariant every each: NodeIndex {
      @is_filed(each) or (@graph.day(each) == unreached and @loose_at(each) > at)
    }

    proof lists.recency_is_latest(@loose, at)
    if @graph.node(node).last_day == unreached { @nodes_due.file(u32(node), @nodes_due.today) }
  }
}
