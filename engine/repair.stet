// Works out new days after a node has lost what kept it.
//
// Unless it has a spare link, the node forgets its day and becomes *loose*, and so does each node
// that had that same day from it. Only then do they look for offers, so none can borrow its old day
// back from the others.
//
// A node that they kept until an earlier day is only *in doubt*. Days are dealt with from the
// latest down, so by the time that its own day comes up, its keeper may be good again. Then nothing
// behind it is visited at all.
part of dates

// `next_in` is the incoming link after the lost keeper, if there is one.
fn Dates.repair(edit self, first: NodeIndex, next_in: LinkIndex) {
  var day = @graph.node(first).last_day, done = 0
  @loose.clear()
  @climb_allowance = max_climb
  @replace_keeper(first, next_in)
  while day != unreached {
    start = done
    while done < @loose.size {
      @check_those_kept_by(@loose[done], day)
      done += 1
    }

    for at in start..done { @queue_offers_to(@loose[at], day) }

    // An offer for the next day in doubt has to wait, as it may come from a node that's in doubt.
    day = @doubts.best_day()
    @spread(floor: day)
    @resolve_doubts(day)
  }

  for node in @loose {
    if @graph.node(node).last_day == unreached { @nodes_due.file(u32(node), @nodes_due.today) }
  }
}

// Gives a node a spare link as its keeper, or else makes it loose.
fn Dates.replace_keeper(edit self, node: NodeIndex, next_in: LinkIndex) {
  spare = @find_spare(node, next_in)
  day = if spare == no_link { unreached } else { @graph.node(node).last_day }
  @graph.set_node(node, day, spare, @graph.node(node).rank)
  if spare == no_link {
    @graph.links.prefetch(@graph.first_out(node))
    @loose.push(node)
  }
}

// `old_day` is the day that the loose node had.
fn Dates.check_those_kept_by(edit self, node: NodeIndex, old_day: Day) {
  var index = @graph.first_out(node)
  while index != no_link {
    (link, next) = (@graph.link(index), @graph.next_out(index))
    @graph.links.prefetch(next)
    if @graph.node(link.target).keeper == index {
      if link.expiry < old_day {
        @doubts.push(index, link.expiry)
      } else {
        @replace_keeper(link.target, @graph.next_in(index))
      }
    }

    index = next
  }
}

fn Dates.resolve_doubts(edit self, day: Day) {
  while day != unreached and @doubts.best_day() == day {
    keeper = @doubts.pop()
    link = @graph.link(keeper)
    if @offer(keeper) < day { @replace_keeper(link.target, @graph.next_in(keeper)) }
  }
}

// A source whose day is `final_from` or later won't lose it, so only the best of their offers is
// needed. Any other source may still come loose.
fn Dates.queue_offers_to(edit self, node: NodeIndex, final_from: Day) {
  var best = no_link, best_day = unreached, index = @graph.first_in(node)
  while index != no_link {
    link = @graph.link(index)
    day = @offer(index)
    if day > best_day {
      if @graph.node(link.source).last_day >= final_from {
        (best, best_day) = (index, day)
      } else {
        @offers.push(index, day)
      }
    }

    index = @graph.next_in(index)
  }

  if best != no_link { @offers.push(best, best_day) }
}
