// Keeps every node's last day right as the graph changes.
//
// A link *offers* its target the earlier of its own expiry and its source's last day. A node's last
// day is its best offer, and the link that made it is its *keeper*. Following keepers backward
// always ends at an open case, which is why a loop can't keep itself.
part advancing, budget, detours, leads, measuring, removing, repair, rules, shortlists, spares
part withdrawing
part proofs/advancing, proofs/falling, proofs/rising, proofs/withdrawing

import ./calendar { Calendar }
import ./days { DatedDay, Day, forever, unreached }
import ./graph { Graph, LinkIndex, Node, NodeIndex, no_link }
import ./lists
import ./offers { Offers }
import ./slots { Handle }

// How far a node is first ranked after its parent. That leaves room to put others between them
// without lowering the rank of every node before them.
const rank_gap = 8

pub type Dates {
  pub readonly graph: Graph,
  // Each node is filed under its last day, and each link under its expiry.
  pub readonly nodes_due: Calendar,
  links_due: Calendar,
  shortlists: Shortlists = Shortlists {},
  // What the repair in progress may still spend on shortcuts. It's whole between repairs.
  budget: Budget = Budget {},
  // The rest is an update's working space, which is kept only to reuse its memory.
  offers: Offers = Offers.new(),
  settled: Deque<NodeIndex> = Deque(),
  loose: List<NodeIndex> = [],
  doubts: Offers = Offers.new(),
}

pub fn Dates.new(today: DatedDay) -> Dates {
  claim result.is_valid() and result.today() == today
  claim result.graph.nodes.extent() == 0 and result.graph.nodes.count() == 0
  claim result.graph.nodes.run == 0 and result.graph.links.run == 0
  claim every node: NodeIndex { not result.graph.has_node(node) }
  claim every link: LinkIndex { not result.graph.has_link(link) }

  Dates { graph: Graph.new(), nodes_due: Calendar.new(today), links_due: Calendar.new(today) }
}

// Works out all the days of a graph in which nothing is reached yet. The cases are opened together,
// so each node is settled once. Opening them one at a time could move every day again for each.
pub fn Dates.of(take graph: Graph, today: DatedDay, cases: [NodeIndex]) -> Dates {
  proved require every node: NodeIndex {
    graph.day(node) == unreached and graph.keeper(node) == no_link
  }

  proved require every link: LinkIndex {
    if graph.has_link(link) { is_current(graph.expiry(link), today) }
  }

  proved require (every node in cases { graph.has_node(node) }) and cases.all_distinct(node => node)
  claim never panics except [shifted]
  claim terminates
  claim result.is_valid() and result.today() == today and result.graph.has_shape_of(graph)
  claim every node: NodeIndex { is_open(result.graph, node) == cases.has(node) }

  var dates = Dates.filing(graph, today)
  spec filed = dates.graph
  for at, node in cases {
    invariant dates.graph.has_shape_of(filed) and dates.today() == today and dates.links_are_filed()
    invariant every i, each in cases { dates.is_settled(each) == (i < at) }
    invariant every each: NodeIndex {
      dates.is_filed(each)
        and dates.graph.keeper(each) == no_link
        and dates.graph.day(each) == (if dates.is_settled(each) { forever } else { unreached })
        and (cases.has(each) or not dates.is_settled(each))
    }

    dates.settle(node, forever, no_link, rank: 0)
  }

  prove every link: LinkIndex { dates.is_handled(link) }
  prove every each: NodeIndex {
    not is_stranded(dates.graph, each) and is_ranked_at(dates.graph, each)
  }

  dates.spread()

  // The queues may have held most of the graph, which is more than an update is likely to need.
  dates.offers = Offers.new()
  dates.settled = Deque()
  dates
}

// Files each link under its expiry, and each node under today.
fn Dates.filing(take graph: Graph, today: DatedDay) -> Dates {
  proved require every link: LinkIndex {
    if graph.has_link(link) { is_current(graph.expiry(link), today) }
  }

  claim never panics
  claim terminates
  claim identical(result.graph, graph) and result.today() == today and result.links_are_filed()
  claim result.is_idle() and result.shortlists.by_node.is_empty()
  claim every node: NodeIndex {
    result.nodes_due.due(u32(node)) == if graph.has_node(node) { today } else { forever }
  }

  var nodes_due = Calendar.new(today), links_due = Calendar.new(today)
  (nodes, links) = (graph.nodes.in_use(), graph.links.in_use())
  for at, node in nodes {
    invariant every i in 0..at { nodes_due.due(u32(nodes[i])) == today }
    invariant every each: NodeIndex { graph.has_node(each) or nodes_due.due(u32(each)) == forever }

    nodes_due.file(u32(node), today)
  }

  for at, link in links {
    invariant every i in 0..at { links_due.due(u32(links[i])) == graph.expiry(links[i]) }

    links_due.file(u32(link), graph.link(link).expiry)
  }

  Dates { graph, nodes_due, links_due }
}

pub fn Dates.today(self) -> DatedDay { @nodes_due.today }

pub fn Dates.is_open_case(self, node: NodeIndex) -> Bool {
  proved require @graph.has_node(node)
  claim never panics
  claim result == is_open(@graph, node)

  @graph.node(node).last_day == forever and @graph.node(node).keeper == no_link
}

// Returns the links of a node's best chain, from the open case onward.
pub fn Dates.chain(self, node: NodeIndex) -> List<LinkIndex> {
  proved require @is_valid() and @graph.day(node) != unreached
  claim never panics
  claim terminates
  claim every link in result {
    @graph.has_link(link) and @graph.expiry(link) >= @graph.day(node)
  }

  claim is_open(@graph, if result.size == 0 { node } else { @graph.source(result[0]) })
  claim every i, link in result {
    @graph.target(link) == if i + 1 == result.size { node } else { @graph.source(result[i + 1]) }
  }

  var links = List<LinkIndex>(), at = node
  while @graph.node(at).keeper != no_link {
    invariant @graph.day(at) >= @graph.day(node)
    invariant at == if links.size == 0 { node } else { @graph.source(links[links.size - 1]) }
    invariant every i, link in links {
      @graph.enters(link, if i == 0 { node } else { @graph.source(links[i - 1]) })
        and @graph.expiry(link) >= @graph.day(node)
    }

    decreases depth(@graph, at)

    keeper = @graph.node(at).keeper
    links.push(keeper)
    at = @graph.link(keeper).source
  }

  links.reverse()
  links
}

// Adds a node that nothing reaches yet, or returns none if there's no room.
pub fn Dates.add_node(edit self) -> NodeIndex? {
  proved require @is_valid()
  claim never panics
  claim terminates
  claim @is_valid() and @today() == (old self).today() and has_same_cases(@graph, old @graph)
  claim identical(@graph.links, old @graph.links)
  claim (result is none) == (old @graph.nodes).is_full()
  claim if result is some(node) {
    @graph.nodes.has_added(old @graph.nodes, node)
  } else {
    identical(self, old self)
  }

  node = try @graph.add_node()
  @nodes_due.file(u32(node), @today())
  node
}

pub fn Dates.open_case(edit self, node: NodeIndex) {
  proved require @is_valid() and @graph.has_node(node)
  claim never panics except [shifted]
  claim terminates
  claim @is_valid() and @today() == (old self).today() and @graph.has_shape_of(old @graph)
  claim every each: NodeIndex {
    is_open(@graph, each) == (each == node or is_open(old @graph, each))
  }

  if @graph.node(node).last_day == forever {
    // Its day doesn't change, so it makes no new offers, but a detour can start at it now. This has
    // to come first, while its keeper still says which node its parent is.
    @shortlists.relist_links_back(@graph, node)

    // It keeps its rank, which is below those of the nodes that it keeps.
    @graph.set_node(node, forever, no_link, @graph.node(node).rank)
    return
  }

  @settle(node, forever, no_link, rank: 0)
  prove every link: LinkIndex { @is_handled(link) }
  prove every each: NodeIndex { not is_stranded(@graph, each) and @is_filed(each) }
  @spread()
}

pub fn Dates.close_case(edit self, node: NodeIndex) {
  proved require @is_valid() and @graph.has_node(node)
  claim never panics except [shifted]
  claim terminates
  claim @is_valid() and @today() == (old self).today() and @graph.has_shape_of(old @graph)
  claim every each: NodeIndex {
    is_open(@graph, each) == (each != node and is_open(old @graph, each))
  }

  if @is_open_case(node) { @repair(node) }
}

// Returns none if there's no room.
pub fn Dates.add_link(edit self, source: NodeIndex, target: NodeIndex, expiry: Day) -> LinkIndex? {
  proved require @is_valid() and @graph.has_node(source) and @graph.has_node(target)
  proved require is_current(expiry, @today())
  claim never panics except [shifted]
  claim terminates
  claim @is_valid() and @today() == (old self).today() and has_same_cases(@graph, old @graph)
  claim @graph.nodes.has_handles_of(old @graph.nodes)
  claim (result is none) == (old @graph.links).is_full()
  claim if result is some(link) {
    @graph.links.has_added(old @graph.links, link)
      and @graph.source(link) == source
      and @graph.target(link) == target
      and @graph.expiry(link) == expiry
      and every other: LinkIndex { other == link or @graph.has_same_link(old @graph, other) }
  } else {
    identical(self, old self)
  }

  link = try @graph.add_link(source, target, expiry)
  @links_due.file(u32(link), expiry)
  @take_effect(link)
  link
}

pub fn Dates.extend_link(edit self, link: LinkIndex, expiry: Day) {
  proved require @is_valid() and @graph.has_link(link)
  proved require expiry >= @graph.expiry(link) and days.is_expiry(expiry)
  claim never panics except [shifted]
  claim terminates
  claim @is_valid() and @today() == (old self).today() and has_same_cases(@graph, old @graph)
  claim @graph.nodes.has_handles_of(old @graph.nodes)
    and @graph.links.has_handles_of(old @graph.links)
  claim @graph.source(link) == (old @graph).source(link)
    and @graph.target(link) == (old @graph).target(link)
  claim @graph.expiry(link) == expiry
  claim every other: LinkIndex { other == link or @graph.has_same_link(old @graph, other) }

  @graph.set_expiry(link, expiry)
  @links_due.file(u32(link), expiry)
  @take_effect(link)
}

pub fn Dates.remove_link(edit self, link: LinkIndex) {
  proved require @is_valid() and @graph.has_link(link)
  claim never panics except [shifted]
  claim terminates
  claim @is_valid() and @today() == (old self).today() and has_same_cases(@graph, old @graph)
  claim @graph.nodes.has_handles_of(old @graph.nodes)
    and @graph.links.has_removed(old @graph.links, link)
  claim every other: LinkIndex { other == link or @graph.has_same_link(old @graph, other) }

  target = @graph.link(link).target
  @discard_link(link)
  if @graph.node(target).keeper == link { @repair(target) }
}

fn Dates.discard_link(edit self, link: LinkIndex) {
  proved require @graph.has_link(link) and are_filed(@graph, @links_due)
  claim never panics
  claim terminates
  claim are_filed(@graph, @links_due) and @links_due.today == old @links_due.today
  claim @graph.has_nodes_of(old @graph) and @graph.links.has_removed(old @graph.links, link)
  claim every other: LinkIndex { other == link or @graph.has_same_link(old @graph, other) }

  @links_due.unfile(u32(link))
  @graph.remove_link(link)
}

// Passes on what a link offers, now that it's new or has been extended.
fn Dates.take_effect(edit self, link: LinkIndex) {
  proved require @graph.has_link(link) and is_ranked(@graph) and @links_are_filed() and @is_idle()
  proved require every other: LinkIndex {
    other == link or (is_respected(@graph, other) and @is_listed(other))
  }

  proved require every node: NodeIndex { not is_stranded(@graph, node) and @is_filed(node) }
  claim never panics except [shifted]
  claim terminates
  claim @is_valid() and @today() == (old self).today() and has_same_cases(@graph, old @graph)
  claim @graph.has_shape_of(old @graph)

  @shortlists.note(@graph, link)
  @consider(link, offer(@graph, link))
  @spread()
}

inline fn offer(graph: Graph, index: LinkIndex) -> Day {
  proved require graph.has_link(index)
  claim never panics
  claim result == offer_of(graph, index)

  link = graph.link(index)
  min(link.expiry, graph.node(link.source).last_day)
}

// Takes one step up a node's chain, to its parent. Returns none if the node has no keeper, or if
// that has just been removed.
inline fn kept_by(graph: Graph, node: NodeIndex) -> NodeIndex? {
  proved require graph.has_node(node)
  claim never panics
  claim result
    == if graph.enters(graph.keeper(node), node) { some(parent(graph, node)) } else { none }

  keeper = graph.node(node).keeper
  if graph.leads_to(keeper, node) { graph.link(keeper).source } else { none }
}

// Gives a link's target this day, if that's an improvement.
inline fn Dates.consider(edit self, index: LinkIndex, day: Day) {
  proved require @graph.has_link(index) and day == offer_of(@graph, index)
  proved require @can_spread() and is_past_stranded(@graph, day)
  claim never panics except [shifted]
  claim terminates
  claim @can_spread() and @has_risen_from(old self) and @rise_left() <= (old self).rise_left()
  claim is_respected(@graph, index) and every link: LinkIndex { @stays_handled(old self, link) }
  claim @graph.day(@graph.source(index)) == (old @graph).day(@graph.source(index))

  link = @graph.link(index)
  if day > @graph.node(link.target).last_day {
    @settle(link.target, day, index, shifted(@graph.node(link.source).rank, rank_gap))
  }
}

// Gives a node its final day for this update. `spread` then passes that on.
fn Dates.settle(edit self, index: NodeIndex, day: Day, keeper: LinkIndex, rank: Int) {
  proved require @graph.has_node(index) and day > @graph.day(index)
  claim never panics
  claim terminates
  claim @graph.has_shape_of(old @graph) and @today() == (old self).today()
  claim @graph.day(index) == day and @graph.keeper(index) == keeper and @graph.rank(index) == rank
  claim @is_filed(index) and @rise_left() <= (old self).rise_left()
  claim every node: NodeIndex {
    @is_settled(node) == (node == index or (old self).is_settled(node))
  }

  claim every other: NodeIndex {
    if other != index {
      @graph.has_same_node(old @graph, other)
        and @nodes_due.due(u32(other)) == (old @nodes_due).due(u32(other))
    }
  }

  @graph.set_node(index, day, keeper, rank)
  @graph.links.prefetch(@graph.first_out(index))
  @nodes_due.file(u32(index), day)
  @settled.push_back(index)
}

// Passes later days on to all that they reach. This is Dijkstra's algorithm for widest paths: the
// best offer is always taken first, so no node is settled twice.
// Offers of `floor` or earlier are left waiting.
fn Dates.spread(edit self, floor: Day = unreached) {
  proved require @can_spread() and @lists_offers()
  proved require every node: NodeIndex {
    if is_stranded(@graph, node) { @graph.day(node) <= floor }
  }

  claim never panics except [shifted]
  claim terminates
  claim @can_spread() and @has_risen_from(old self)
  claim every link: LinkIndex { @stays_handled(old self, link) }
  claim @settled.size == 0 and @offers.has_none_after(floor)

  loop {
    invariant @can_spread() and @has_risen_from(old self)

    // No offer is forgotten, so once the queues are empty every link is respected.
    invariant every link: LinkIndex { @stays_handled(old self, link) }
    decreases (@rise_left(), @offers.total_days())

    if @settled.size > 0 {
      @make_offers()
    } else if @offers.best_day() > floor {
      @take_best_offer()
    } else {
      return
    }
  }
}

inline fn Dates.take_best_offer(edit self) {
  proved require @can_spread() and @offers.best_day() > unreached
  proved require @settled.size == 0 and @lists_offers()
  proved require is_past_stranded(@graph, @offers.best_day())
  claim never panics except [shifted]
  claim terminates
  claim @can_spread() and @has_risen_from(old self)
  claim every link: LinkIndex { @stays_handled(old self, link) }
  claim @rise_left() <= (old self).rise_left() and @offers.total_days() < (old @offers).total_days()

  day = @offers.best_day()
  var link = @offers.pop()
  target = @graph.link(link).target
  if @graph.node(target).last_day >= day { return }

  // A repair may have taken the source's day away while the offer waited.
  if offer(@graph, link) < day { link = @best_link_to(target) }
  if link == no_link { return }

  offered = offer(@graph, link)
  if offered >= day { @consider(link, offered) } else { @queue_offer(link, offered) }
}

// Passes on the day of the node that was settled first.
fn Dates.make_offers(edit self) {
  proved require @can_spread() and @settled.size > 0
  claim never panics except [shifted]
  claim terminates
  claim @can_spread() and @has_risen_from(old self) and @rise_left() < (old self).rise_left()
  claim every link: LinkIndex { @stays_handled(old self, link) }

  node = @settled.pop_front() else never

  day = @graph.node(node).last_day
  var index = @graph.first_out(node)
  while index != no_link {
    invariant @graph.day(node) == day and is_past_stranded(@graph, day)
    invariant index == no_link or @graph.leaves(index, node)
    invariant every link: LinkIndex {
      @stays_handled(old self, link)
        or (@graph.leaves(link, node) and @graph.is_to_come(index, link))
    }

    decreases @graph.left_from(index)

    next = @graph.next_out(index)
    @graph.links.prefetch(next)
    @make_offer(index, day)
    index = next
  }
}

// `day` is the day of the link's source.
inline fn Dates.make_offer(edit self, index: LinkIndex, day: Day) {
  proved require @graph.has_link(index) and day == @graph.day(@graph.source(index))
  proved require @can_spread() and is_past_stranded(@graph, day)
  claim never panics except [shifted]
  claim terminates
  claim @can_spread() and @has_risen_from(old self) and @rise_left() <= (old self).rise_left()
  claim @is_handled(index) and @is_listed(index)
  claim every link: LinkIndex { @stays_handled(old self, link) }
  claim @graph.day(@graph.source(index)) == day

  @shortlists.note(@graph, index)
  link = @graph.link(index)
  if link.expiry >= day {
    // No waiting offer can beat this one, so it skips the heap.
    @consider(index, day)
  } else if link.expiry > @graph.node(link.target).last_day {
    @queue_offer(index, link.expiry)
  }
}

inline fn Dates.queue_offer(edit self, link: LinkIndex, day: Day) {
  proved require @graph.has_link(link) and day > unreached and @has_real_offers()
  claim never panics
  claim terminates
  claim @has_real_offers() and @offers.total_days() == (old @offers).total_days() + Int(day)
  claim every node: NodeIndex {
    every until: Day {
      if (old self).awaits(node, until) or (node == @graph.target(link) and until <= day) {
        @awaits(node, until)
      }
    }
  }

  @offers.push(link, day)
  prove @offers.has(link, day)
}

// A rank moves by a few at a time, so it would take centuries of changes for one to overflow. This
// is the one panic that the proofs allow.
pub inline fn shifted(rank: Int, change: Int) -> Int {
  claim result == rank + change

  rank.checked_add(change) else panic("a rank stays within 64 bits")
}
