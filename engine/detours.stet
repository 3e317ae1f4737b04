// Finds a *detour* for a node that has lost its keeper and has no spare: a path of several links
// that gives it the very day that it has. The nodes on that path take its links as their keepers,
// and nothing else has to be visited. Some of them may have been behind the node, as when a thread
// of letters comes to be kept from its other end.
//
// The search goes backward from the node, nearest first. It could take far longer than the repair
// that it's meant to save, so it only goes on while that repair is seen to be several times larger,
// as budget.stet explains. All this only affects speed, since a node whose detour is missed gets
// its day back from the repair.
part of dates

// A node whose links a search has yet to try, and the rank that it would need on a detour.
type Visit { node: NodeIndex, rank: Int, candidates_tried: Size = 0 }

// Makes a spare for a node by way of a detour, or returns no_link.
inline fn Dates.make_spare(edit self, lost: NodeIndex) -> LinkIndex {
  proved require @graph.day(lost) > unreached and is_ranked_except(@graph, lost)
  claim never panics except [shifted]
  claim terminates
  claim is_rerouted(@graph, old @graph) and is_ranked_except(@graph, lost)
  claim if (old self).lists_offers() { @lists_offers() }
  claim result == no_link
    or (@graph.enters(result, lost) and is_spare(@graph, result, lost, @graph.rank(lost)))

  if not may_have_detour(@graph, lost) { return no_link }

  day = @graph.node(lost).last_day
  if @budget.searches.day != day { @budget.searches = Searches { day } }
  if @budget.searches.have_given_up or @budget.searches.hopeless.has(lost) { return no_link }

  detour = @find_detour(lost)
  last = detour.last() else return no_link
  @reroute(detour, lost)
  is_ready = @graph.leads_to(last, lost) and @try_as_spare(last, lost, @graph.node(lost).rank)
  if is_ready { last } else { no_link }
}

// Returns the links of a detour in order, or none at all.
fn Dates.find_detour(edit self, lost: NodeIndex) -> List<LinkIndex> {
  proved require @graph.day(lost) > unreached and is_ranked_except(@graph, lost)
  claim never panics except [shifted]
  claim terminates
  claim differs_only_in_ranks(@graph, old @graph) and is_ranked_except(@graph, lost)
  claim if (old self).lists_offers() { @lists_offers() }
  claim every link in result { @graph.has_link(link) }

  if not @justify_search(1, lost) { return [] }
  Node { last_day, rank, .. } = @graph.node(lost)

  // Each node that has been found, and its link toward the lost one.
  var onward = Map<NodeIndex, LinkIndex>(), visits = Deque<Visit>()
  visits.push_back(Visit { node: lost, rank })
  while visits.pop_front() is some(visit) {
    invariant if (old self).lists_offers() { @lists_offers() }
    invariant every each in visits.items() { @graph.has_node(each.node) }
    invariant every _, link in onward { @graph.has_link(link) }
    decreases Int.max_value() - @budget.searches.steps

    links = @links_to_try(visit)
    if not @justify_search(links.size + 1, lost) { return [] }
    for link in links {
      invariant every each in visits.items() { @graph.has_node(each.node) }
      invariant every _, each in onward { @graph.has_link(each) }

      source = @graph.link(link).source
      if source == lost or not is_worth_following(@graph, link) { continue }
      if onward.has(source) or @budget.searches.hopeless.has(source) { continue }
      onward[source] = link

      // A detour starts at a node that can't be behind the lost one, and leaves room for the ranks.
      found = @graph.node(source)
      if found.last_day > last_day or found.rank < visit.rank or @is_open_case(source) {
        return path_from(@graph, source, onward)
      }

      visits.push_back(Visit { node: source, rank: shifted(visit.rank, -1) })
    }

    // A much shared node takes turns with those found through it, since one of them may be near a
    // case.
    if links.size >= batch_size and Size.of(visit.candidates_tried + batch_size) is some(tried) {
      visits.push_back(Visit { ..visit, candidates_tried: tried })
    }
  }

  for node, _ in onward { @budget.searches.hopeless.add(node) }
  []
}

// Lists the links to a node. For a much shared one, it sifts out the next batch of candidates
// instead, and adds the keeper.
fn Dates.links_to_try(edit self, visit: Visit) -> List<LinkIndex> {
  proved require @graph.has_node(visit.node)
  claim never panics
  claim terminates
  claim if (old self).lists_offers() { @lists_offers() }
  claim every link in result { @graph.has_link(link) }

  var links = List<LinkIndex>(), index = @graph.first_in(visit.node)
  for _ in 0..max_walk {
    if index == no_link { return links }
    links.push(index)
    index = @graph.next_in(index)
  }

  links = @shortlists.sift_candidates(@graph, visit.node, visit.candidates_tried)
  keeper = @graph.node(visit.node).keeper
  if @graph.leads_to(keeper, visit.node) { links.push(keeper) }
  links
}

fn path_from(graph: Graph, start: NodeIndex, onward: Map<NodeIndex, LinkIndex>) -> List<LinkIndex> {
  proved require every _, link in onward { graph.has_link(link) }
  claim never panics
  claim terminates
  claim every link in result { graph.has_link(link) }

  var path = List<LinkIndex>(), at = start
  for _ in 0..onward.size {
    link = onward.get(at) else break
    path.push(link)
    at = graph.link(link).target
  }

  path
}

// Has each node before the lost one on a detour be kept by the link that leads to it there, and
// ranks them all below the lost one.
fn Dates.reroute(edit self, detour: [LinkIndex], lost: NodeIndex) {
  proved require @graph.has_node(lost) and is_ranked_except(@graph, lost)
  proved require every link in detour { @graph.has_link(link) }
  claim never panics except [shifted]
  claim terminates
  claim is_rerouted(@graph, old @graph) and is_ranked_except(@graph, lost)

  start = @graph.link(detour.first() else return).source
  start_rank = shifted(@graph.node(lost).rank, -detour.size)
  if @is_open_case(start) {
    @graph.set_node(start, forever, no_link, min(@graph.node(start).rank, start_rank))
  }

  for at, link in detour[..detour.size - 1] {
    invariant is_rerouted(@graph, old @graph) and is_ranked_except(@graph, lost)

    @change_keeper(link, shifted(start_rank, at + 1), proof_only(lost))
  }
}

// Makes a link its target's keeper, and lowers the target's rank.
fn Dates.change_keeper(edit self, index: LinkIndex, rank: Int, lost: ProofOnly<NodeIndex>) {
  proved require @graph.has_link(index) and is_ranked_except(@graph, lost)
  claim never panics
  claim is_rerouted(@graph, old @graph) and is_ranked_except(@graph, lost)

  link = @graph.link(index)
  (source, target) = (@graph.node(link.source), @graph.node(link.target))

  // Every link of a detour passes, but that's far simpler to test than to prove.
  is_as_good = target.keeper != no_link and offer(@graph, index) == target.last_day
  is_in_order = rank <= target.rank and (source.last_day > target.last_day or source.rank < rank)
  if is_as_good and is_in_order { @graph.set_node(link.target, target.last_day, index, rank) }
}
