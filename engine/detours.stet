// Finds a *detour* for a node that has lost its keeper and has no spare: a path of several links
// that gives it the very day that it has. The nodes on that path take its links as their keepers,
// and nothing else has to be visited. Some of them may have been behind the node, as when a thread
// of letters comes to be kept from its other end.
//
// The search goes backward from the node, nearest first. It could take far longer than the repair
// that it's meant to save, so it only goes on while that repair is seen to be several times larger.
// All this only affects speed, since a node whose detour is missed gets its day back from the
// repair.
part of dates

// A repair of fewer links than this is quicker than a search.
const small_repair = 64

// The searches that a repair has made for one day.
type Searches {
  day: Day = unreached,
  // The steps that they've taken, and how many they may take before the repair is measured again.
  steps: Size = 0,
  allowance: Int = 0,
  have_given_up: Bool = false,
  // The nodes that they've found to have no detour, so that none is searched twice in vain.
  hopeless: Set<NodeIndex> = Set(),
}

// A node whose links a search has yet to try, and the rank that it would need on a detour.
type Visit { node: NodeIndex, rank: Int, leads_tried: Size = 0 }

// Makes a spare for a node by way of a detour, or returns no_link.
inline fn Dates.make_spare(edit self, lost: NodeIndex) -> LinkIndex {
  proved require @graph.day(lost) > unreached and is_ranked_except(@graph, lost)
  claim never panics except [shifted]
  claim terminates
  claim is_rerouted(@graph, old @graph) and is_ranked_except(@graph, lost)
  claim if (old self).lists_offers() { @lists_offers() }
  claim result == no_link
    or (@graph.enters(result, lost) and is_spare(@graph, result, lost, @graph.rank(lost)))

  if not may_have_lead(@graph, lost) { return no_link }

  day = @graph.node(lost).last_day
  if @searches.day != day { @searches = Searches { day } }
  if @searches.have_given_up or @searches.hopeless.has(lost) { return no_link }

  detour = @find_detour(lost)
  last = detour.last() else return no_link
  @reroute(detour, lost)
  is_ready = @graph.leads_to(last, lost) and @try_as_spare(last, lost, @graph.node(lost).rank)
  if is_ready { last } else { no_link }
}

// Returns the links of a detour in order, or none at all.
fn Dates.find_detour(edit self, lost: NodeIndex) -> List<LinkIndex> {
  proved require @graph.day(lost) > unreached and is_ranked_except(@graph, lost)
  claim never panics except [shifted]
  claim terminates
  claim differs_only_in_ranks(@graph, old @graph) and is_ranked_except(@graph, lost)
  claim if (old self).lists_offers() { @lists_offers() }
  claim every link in result { @graph.has_link(link) }

  if not @spend(1, lost) { return [] }
  Node { last_day, rank, .. } = @graph.node(lost)

  // Each node that has been found, and its link toward the lost one.
  var onward = Map<NodeIndex, LinkIndex>(), visits = Deque<Visit>()
  visits.push_back(Visit { node: lost, rank })
  while visits.pop_front() is some(visit) {
    invariant if (old self).lists_offers() { @lists_offers() }
    invariant every each in visits.items() { @graph.has_node(each.node) }
    invariant every _, link in onward { @graph.has_link(link) }
    decreases Int.max_value() - @searches.steps

    links = @links_to_try(visit)
    if not @spend(links.size + 1, lost) { return [] }
    for link in links {
      invariant every each in visits.items() { @graph.has_node(each.node) }
      invariant every _, each in onward { @graph.has_link(each) }

      source = @graph.link(link).source
      if source == lost or not is_lead(@graph, link) { continue }
      if onward.has(source) or @searches.hopeless.has(source) { continue }
      onward[source] = link

      // A detour starts at a node that can't be behind the lost one, and leaves room for the ranks.
      found = @graph.node(source)
      if found.last_day > last_day or found.rank < visit.rank or @is_open_case(source) {
        return path_from(@graph, source, onward)
      }

      visits.push_back(Visit { node: source, rank: shifted(visit.rank, -1) })
    }

    // A much shared node takes turns with those found through it, since one of them may be near a
    // case.
    if links.size >= max_walk and Size.of(visit.leads_tried + max_walk) is some(leads_tried) {
      visits.push_back(Visit { ..visit, leads_tried })
    }
  }

  for node, _ in onward { @searches.hopeless.add(node) }
  []
}

// Lists a node's links. Of a much shared node's, it lists only its keeper and its next few leads.
fn Dates.links_to_try(edit self, visit: Visit) -> List<LinkIndex> {
  proved require @graph.has_node(visit.node)
  claim never panics
  claim terminates
  claim if (old self).lists_offers() { @lists_offers() }
  claim every link in result { @graph.has_link(link) }

  var links = List<LinkIndex>(), index = @graph.first_in(visit.node)
  for _ in 0..max_walk {
    if index == no_link { return links }
    links.push(index)
    index = @graph.next_in(index)
  }

  links = @shortlists.newest_leads(@graph, visit.node, visit.leads_tried)
  keeper = @graph.node(visit.node).keeper
  if @graph.leads_to(keeper, visit.node) { links.push(keeper) }
  links
}

fn path_from(graph: Graph, start: NodeIndex, onward: Map<NodeIndex, LinkIndex>) -> List<LinkIndex> {
  proved require every _, link in onward { graph.has_link(link) }
  claim never panics
  claim terminates
  claim every link in result { graph.has_link(link) }

  var path = List<LinkIndex>(), at = start
  for _ in 0..onward.size {
    link = onward.get(at) else break
    path.push(link)
    at = graph.link(link).target
  }

  path
}

// Has each node before the lost one on a detour be kept by the link that leads to it there, and
// ranks them all below the lost one.
fn Dates.reroute(edit self, detour: [LinkIndex], lost: NodeIndex) {
  proved require @graph.has_node(lost) and is_ranked_except(@graph, lost)
  proved require every link in detour { @graph.has_link(link) }
  claim never panics except [shifted]
  claim terminates
  claim is_rerouted(@graph, old @graph) and is_ranked_except(@graph, lost)

  start = @graph.link(detour.first() else return).source
  start_rank = shifted(@graph.node(lost).rank, -detour.size)
  if @is_open_case(start) {
    @graph.set_node(start, forever, no_link, min(@graph.node(start).rank, start_rank))
  }

  for at, link in detour[..detour.size - 1] {
    invariant is_rerouted(@graph, old @graph) and is_ranked_except(@graph, lost)

    @change_keeper(link, shifted(start_rank, at + 1), proof_only(lost))
  }
}

// Makes a link its target's keeper, and lowers the target's rank.
fn Dates.change_keeper(edit self, index: LinkIndex, rank: Int, lost: ProofOnly<NodeIndex>) {
  proved require @graph.has_link(index) and is_ranked_except(@graph, lost)
  claim never panics
  claim is_rerouted(@graph, old @graph) and is_ranked_except(@graph, lost)

  link = @graph.link(index)
  (source, target) = (@graph.node(link.source), @graph.node(link.target))

  // Every link of a detour passes, but that's far simpler to test than to prove.
  is_as_good = target.keeper != no_link and offer(@graph, index) == target.last_day
  is_in_order = rank <= target.rank and (source.last_day > target.last_day or source.rank < rank)
  if is_as_good and is_in_order { @graph.set_node(link.target, target.last_day, index, rank) }
}

// Counts some steps of a search, and returns whether it's worth going on. A day's searches never
// take more than a quarter as many steps as the repair has been seen to need.
fn Dates.spend(edit self, steps: Size, lost: NodeIndex) -> Bool {
  proved require @graph.day(lost) > unreached and is_ranked_except(@graph, lost)
  claim never panics except [shifted]
  claim terminates
  claim differs_only_in_ranks(@graph, old @graph) and is_ranked_except(@graph, lost)
  claim if (old self).lists_offers() { @lists_offers() }
  claim if result { @searches.steps == old @searches.steps + steps }

  @searches.steps = Size.of(@searches.steps + steps) else return false
  if @searches.steps <= @searches.allowance { return true }

  // Measuring starts over each time, so it looks far enough ahead for eight times as many steps.
  needed = max(32 * @searches.steps, small_repair)
  @searches.allowance = needed / 4
  @searches.have_given_up = not @repair_would_take(needed, lost)
  not @searches.have_given_up
}
