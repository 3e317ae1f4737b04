// Keeps every node's last day right as the graph changes.
//
// A link *offers* its target the earlier of its own expiry and its source's last day. A node's last
// day is its best offer, and the link that made it is its *keeper*. Following keepers backward
// always ends at an open case, which is why a loop can't keep itself.
part repair, spares

import ./calendar { Calendar }
import ./days { DatedDay, Day, forever, unreached }
import ./graph { Graph, LinkIndex, NodeIndex, no_link }
import ./offers { Offers }

pub type Dates {
  pub readonly graph: Graph,
  // Each node is filed under its last day, and each link under its expiry.
  pub readonly nodes_due: Calendar,
  links_due: Calendar,
  // The rest is an update's working space, which is kept only to reuse its memory.
  offers: Offers = Offers.new(),
  settled: Deque<NodeIndex> = Deque(),
  loose: List<NodeIndex> = [],
  doubts: Offers = Offers.new(),
  climb_allowance: Int = 0,
}

pub fn Dates.new(today: DatedDay) -> Dates {
  Dates { graph: Graph.new(), nodes_due: Calendar.new(today), links_due: Calendar.new(today) }
}

pub fn Dates.today(self) -> DatedDay { @nodes_due.today }

pub fn Dates.is_open_case(self, node: NodeIndex) -> Bool {
  @graph.node(node).last_day == forever and @graph.node(node).keeper == no_link
}

// Returns the links of a node's best chain, from the open case onward.
pub fn Dates.chain(self, node: NodeIndex) -> List<LinkIndex> {
  var links = List<LinkIndex>(), at = node
  while @graph.node(at).keeper != no_link {
    links.push(@graph.node(at).keeper)
    at = @graph.link(@graph.node(at).keeper).source
  }

  links.reverse()
  links
}

// Adds a node that nothing reaches yet, or returns none if there's no room.
pub fn Dates.add_node(edit self) -> NodeIndex? {
  node = try @graph.add_node()
  @nodes_due.file(u32(node), @today())
  node
}

pub fn Dates.open_case(edit self, node: NodeIndex) {
  if @graph.node(node).last_day == forever {
    // It keeps its rank, which is below those of the nodes that it keeps.
    @graph.set_node(node, forever, no_link, @graph.node(node).rank)
    return
  }

  @settle(node, forever, no_link, rank: 0)
  @spread()
}

pub fn Dates.close_case(edit self, node: NodeIndex) {
  if @is_open_case(node) { @repair(node, no_link) }
}

// Returns none if there's no room.
pub fn Dates.add_link(edit self, source: NodeIndex, target: NodeIndex, expiry: Day) -> LinkIndex? {
  require expiry >= @today()

  link = try @graph.add_link(source, target, expiry)
  @take_effect(link)
  link
}

pub fn Dates.extend_link(edit self, link: LinkIndex, expiry: Day) {
  proved require @graph.has_link(link) and expiry >= @graph.expiry(link)

  @graph.set_expiry(link, expiry)
  @take_effect(link)
}

pub fn Dates.remove_link(edit self, link: LinkIndex) {
  (target, next_in) = (@graph.link(link).target, @graph.next_in(link))
  @discard_link(link)
  if @graph.node(target).keeper == link { @repair(target, next_in) }
}

// Moves on to a day, and frees the nodes whose last day was before it, earliest first. Each is
// shown to `on_free`, with that last day, while it's still in the graph.
//
// No date has to be worked out again. The whole chain of a node that stays lasts at least as long
// as the node does, so none of it is removed here.
pub fn Dates.advance(edit self, to: DatedDay, on_free: fn(Graph, NodeIndex, Day)) {
  for link in @links_due.advance(to) { @graph.remove_link(LinkIndex(link)) }

  left = @today()
  for item in @nodes_due.advance(to) {
    node = NodeIndex(item)
    on_free(@graph, node, max(@graph.node(node).last_day, left))
    while @graph.first_out(node) != no_link { @discard_link(@graph.first_out(node)) }
    while @graph.first_in(node) != no_link { @discard_link(@graph.first_in(node)) }
    @graph.remove_node(node)
  }
}

fn Dates.discard_link(edit self, link: LinkIndex) {
  @links_due.unfile(u32(link))
  @graph.remove_link(link)
}

// Files a link that's new or has been extended, and passes on what it now offers.
fn Dates.take_effect(edit self, link: LinkIndex) {
  @links_due.file(u32(link), @graph.link(link).expiry)
  @consider(link, @offer(link))
  @spread()
}

inline fn Dates.offer(self, index: LinkIndex) -> Day {
  link = @graph.link(index)
  min(link.expiry, @graph.node(link.source).last_day)
}

// Gives a link's target this day, if that's an improvement.
inline fn Dates.consider(edit self, index: LinkIndex, day: Day) {
  link = @graph.link(index)
  if day > @graph.node(link.target).last_day {
    @settle(link.target, day, index, @graph.node(link.source).rank + 1)
  }
}

// Gives a node its final day for this update. `spread` then passes that on.
fn Dates.settle(edit self, index: NodeIndex, day: Day, keeper: LinkIndex, rank: Int) {
  @graph.set_node(index, day, keeper, rank)
  @graph.links.prefetch(@graph.first_out(index))
  @nodes_due.file(u32(index), day)
  @settled.push_back(index)
}

// Passes later days on to all that they reach. This is Dijkstra's algorithm for widest paths: the
// best offer is always taken first, so no node is settled twice.
// Offers of `floor` or earlier are left waiting.
fn Dates.spread(edit self, floor: Day = unreached) {
  loop {
    while @settled.pop_front() is some(node) { @make_offers(node) }
    day = @offers.best_day()
    if day <= floor { return }
    link = @offers.pop()

    // A repair may have taken the source's day away while the offer waited.
    if @offer(link) == day { @consider(link, day) }
  }
}

fn Dates.make_offers(edit self, node: NodeIndex) {
  day = @graph.node(node).last_day
  var index = @graph.first_out(node)
  while index != no_link {
    (link, next) = (@graph.link(index), @graph.next_out(index))
    @graph.links.prefetch(next)
    if link.expiry >= day {
      // No waiting offer can beat this one, so it skips the heap.
      @consider(index, day)
    } else if link.expiry > @graph.node(link.target).last_day {
      @offers.push(index, link.expiry)
    }

    index = next
  }
}
