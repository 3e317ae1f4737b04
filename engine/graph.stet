// Nodes and the links between them. Each link is in two doubly linked lists, its source's outgoing
// and its target's incoming, so adding or removing one takes constant time and no node owns memory.
part ages, proofs/graph

import ./days { Day, forever, unreached }
import ./lists { Place, are_linked, is_from, makes_newest, recency }
import ./slots { Handle, Index, Slots }

pub type NodeIndex = Index<Node>
pub type LinkIndex = Index<Link>

pub const no_link = LinkIndex(slots.capacity)

// This module doesn't read a node's day, keeper or rank. They're here to share its cache line.
pub type Node {
  // The last day on which a chain reaches this node.
  pub readonly last_day: Day = unreached,
  // The last link of that chain. An open case has none, and nor does an unreached node.
  pub readonly keeper: LinkIndex = no_link,
  // Greater than the rank of its keeper's source, if the two have the same last day.
  pub readonly rank: Int = 0,
  first_out: LinkIndex = no_link,
  first_in: LinkIndex = no_link,
}

pub type Link {
  pub readonly source: NodeIndex,
  pub readonly target: NodeIndex,
  pub readonly expiry: Day,
  next_out: LinkIndex = no_link,
  next_in: LinkIndex = no_link,
  previous_out: LinkIndex = no_link,
  previous_in: LinkIndex = no_link,
}

pub type Graph { pub readonly nodes: Slots<Node>, pub readonly links: Slots<Link> }
  claim not @has_link(no_link) and not @has_node(NodeIndex(slots.capacity))
  claim every link: LinkIndex {
    if @has_link(link) { @has_node(@source(link)) and @has_node(@target(link)) }
  }
  claim has_lists(@nodes, @links, :outgoing) and has_lists(@nodes, @links, :incoming)

pub fn Graph.new() -> Graph {
  claim result.nodes.extent() == 0 and result.nodes.count() == 0
  claim result.nodes.run == 0 and result.links.run == 0
  claim every node: NodeIndex { not result.has_node(node) }
  claim every link: LinkIndex { not result.has_link(link) }

  Graph { nodes: Slots.new(), links: Slots.new() }
}

// Makes an empty graph for a new run, which holds these slots for what a save will put back.
pub fn Graph.holding(run: u32, nodes: [Bool], links: [Bool]) -> Graph {
  proved require nodes.size <= slots.capacity and links.size <= slots.capacity
  claim never panics
  claim terminates
  claim result.nodes.run == run and result.links.run == run and result.nodes.extent() == nodes.size
  claim every node: NodeIndex {
    not result.has_node(node) and result.nodes.is_held(node) == (nodes.get(Int(node)) == true)
  }

  claim every link: LinkIndex {
    not result.has_link(link) and result.links.is_held(link) == (links.get(Int(link)) == true)
  }

  Graph {
    nodes: Slots.holding(run, nodes, Node {}),
    links: Slots.holding(run, links, Link { source: 0, target: 0, expiry: unreached }),
  }
}

pub inline fn Graph.node(self, index: NodeIndex) -> read Node {
  proved require @has_node(index)
  claim never panics
  claim result.last_day == @day(index)
  claim result.keeper == @keeper(index) and result.rank == @rank(index)

  @nodes.at(index)
}

pub inline fn Graph.link(self, index: LinkIndex) -> read Link {
  proved require @has_link(index)
  claim never panics
  claim result.source == @source(index) and result.target == @target(index)
  claim result.expiry == @expiry(index)

  @links.at(index)
}

// The link may have been removed.
pub inline fn Graph.leads_to(self, link: LinkIndex, node: NodeIndex) -> Bool {
  claim never panics
  claim result == @enters(link, node)

  @links.is_in_use(link) and @links.at(link).target == node
}

pub inline fn Graph.set_node(edit self, index: NodeIndex, day: Day, keeper: LinkIndex, rank: Int) {
  proved require @has_node(index)
  claim never panics
  claim @has_shape_of(old self)
  claim @day(index) == day and @keeper(index) == keeper and @rank(index) == rank
  claim every other: NodeIndex { other == index or @has_same_node(old self, other) }
  claim @total_days() - (old self).total_days() == Int(day) - Int((old self).day(index))
  claim @total_days() + @headroom() == (old self).total_days() + (old self).headroom()

  edit node = @nodes.at(index)
  node.last_day = day
  node.keeper = keeper
  node.rank = rank
}

pub fn Graph.set_expiry(edit self, index: LinkIndex, expiry: Day) {
  proved require @has_link(index)
  claim never panics
  claim identical(@nodes, old @nodes) and @links.has_handles_of(old @links)
  claim @source(index) == (old self).source(index) and @target(index) == (old self).target(index)
  claim @expiry(index) == expiry
  claim every other: LinkIndex { other == index or @has_same_link(old self, other) }

  @links.at(index).expiry = expiry
}

// Returns none if there's no room.
pub fn Graph.add_node(edit self) -> NodeIndex? {
  claim never panics
  claim (result is none) == (old @nodes).is_full()
  claim if result is none { identical(self, old self) }
  claim identical(@links, old @links)
  claim if result is some(index) {
    @nodes.has_added(old @nodes, index)
      and @day(index) == unreached
      and @keeper(index) == no_link
      and every other: NodeIndex { other == index or @has_same_node(old self, other) }
  }

  @nodes.insert(Node {})
}

// Puts back a node from a save. Like a new one, it's unreached.
pub fn Graph.put_back_node(edit self, handle: Handle<Node>) {
  proved require @nodes.is_held(handle.index) and handle.run <= @nodes.run
  claim never panics
  claim identical(@links, old @links) and @nodes.has_put_back(old @nodes, handle)
  claim every node: NodeIndex { @has_same_node(old self, node) }

  @nodes.put_back(handle, Node {})
}

pub fn Graph.remove_node(edit self, index: NodeIndex) {
  proved require @has_node(index)
  proved require every link: LinkIndex { not @leaves(link, index) and not @enters(link, index) }
  claim never panics
  claim identical(@links, old @links) and @nodes.has_removed(old @nodes, index)
  claim every other: NodeIndex { other == index or @has_same_node(old self, other) }

  @nodes.remove(index)
}

// Returns none if there's no room.
pub fn Graph.add_link(edit self, source: NodeIndex, target: NodeIndex, expiry: Day) -> LinkIndex? {
  proved require @has_node(source) and @has_node(target)
  claim never panics
  claim (result is none) == (old @links).is_full()
  claim if result is none { identical(self, old self) }
  claim @has_nodes_of(old self)
  claim if result is some(index) {
    @links.has_added(old @links, index)
      and @source(index) == source
      and @target(index) == target
      and @expiry(index) == expiry
      and every other: LinkIndex { other == index or @has_same_link(old self, other) }
  }

  index = try @links.insert(@newest_link(source, target, expiry))
  splice_in(edit @nodes, edit @links, index, proof_only(old self))
  index
}

// Puts back a link from a save, as the newest.
pub fn Graph.put_back_link(
  edit self,
  handle: Handle<Link>,
  source: NodeIndex,
  target: NodeIndex,
  expiry: Day,
) {
  spec index = handle.index

  proved require @has_node(source) and @has_node(target)
  proved require @links.is_held(index) and handle.run <= @links.run
  claim never panics
  claim @has_nodes_of(old self) and @links.has_put_back(old @links, handle)
  claim @source(index) == source and @target(index) == target and @expiry(index) == expiry
  claim every other: LinkIndex { other == index or @has_same_link(old self, other) }

  @links.put_back(handle, @newest_link(source, target, expiry))
  splice_in(edit @nodes, edit @links, handle.index, proof_only(old self))
}

// A link that's ready to go at the front of its two lists.
inline fn Graph.newest_link(self, source: NodeIndex, target: NodeIndex, expiry: Day) -> Link {
  proved require @has_node(source) and @has_node(target)

  Link {
    source,
    target,
    expiry,
    next_out: @nodes.at(source).first_out,
    next_in: @nodes.at(target).first_in,
  }
}

// Makes a link that has just been stored the first of its source's list and its target's.
inline fn splice_in(
  edit nodes: Slots<Node>,
  edit links: Slots<Link>,
  index: LinkIndex,
  before: ProofOnly<Graph>,
) {
  proved require identical(nodes, before.nodes) and is_stored(before, links, index)
  claim never panics
  claim nodes.has_handles_of(old nodes) and links.has_handles_of(old links)
  claim is_spliced_in(before, nodes, links, index)
    and link_in(links, index) == link_in(old links, index)
  claim has_lists(nodes, links, :outgoing) and has_lists(nodes, links, :incoming)

  Link { source, target, next_out, next_in, .. } = links.at(index)
  prove next_out == node_in(old nodes, source).first_out
    and next_in == node_in(old nodes, target).first_in
  prove (next_out == no_link or before.links.has(next_out))
    and (next_in == no_link or before.links.has(next_in))

  nodes.at(source).first_out = index
  nodes.at(target).first_in = index
  prove nodes.has_handles_of(old nodes)
  prove every node: NodeIndex {
    was = node_in(old nodes, node)
    first_out = if node == source { index } else { was.first_out }
    first_in = if node == target { index } else { was.first_in }
    node_in(nodes, node) == Node { ..was, first_out, first_in }
  }

  if next_out != no_link { links.at(next_out).previous_out = index }
  if next_in != no_link { links.at(next_in).previous_in = index }
  prove links.has_handles_of(old links)
  prove every link: LinkIndex {
    was = link_in(old links, link)
    previous_out = if link == next_out { index } else { was.previous_out }
    previous_in = if link == next_in { index } else { was.previous_in }
    link == no_link or link_in(links, link) == Link { ..was, previous_out, previous_in }
  }

  // The steps above add up to a splice, which keeps the source's list and the target's.
  proof {
    prove is_spliced_in(before, nodes, links, index)
    splicing_in_keeps_lists(before, nodes, links, index, :outgoing)
    splicing_in_keeps_lists(before, nodes, links, index, :incoming)
  }
}

pub fn Graph.remove_link(edit self, index: LinkIndex) {
  proved require @has_link(index)
  claim never panics
  claim @has_nodes_of(old self) and @links.has_removed(old @links, index)
  claim every other: LinkIndex { other == index or @has_same_link(old self, other) }

  Link { source, target, next_out, next_in, previous_out, previous_in, .. } = @links.at(index)
  if previous_out == no_link {
    @nodes.at(source).first_out = next_out
  } else {
    @links.at(previous_out).next_out = next_out
  }

  if previous_in == no_link {
    @nodes.at(target).first_in = next_in
  } else {
    @links.at(previous_in).next_in = next_in
  }

  // Without these two steps the proof needs a saved search, which an importer doesn't get.
  prove @nodes.has_handles_of(old @nodes)
  prove every node: NodeIndex {
    was = node_in(old @nodes, node)
    first_out = if node == source and previous_out == no_link { next_out } else { was.first_out }
    first_in = if node == target and previous_in == no_link { next_in } else { was.first_in }
    node_in(@nodes, node) == Node { ..was, first_out, first_in }
  }

  spec halfway = @links
  prove halfway.has_handles_of(old @links)
  prove every link: LinkIndex {
    was = link_in(old @links, link)
    link == no_link
      or link_in(halfway, link) == Link {
        ..was,
        next_out: if link == previous_out { next_out } else { was.next_out },
        next_in: if link == previous_in { next_in } else { was.next_in },
      }
  }

  if next_out != no_link { @links.at(next_out).previous_out = previous_out }
  if next_in != no_link { @links.at(next_in).previous_in = previous_in }
  prove @links.has_handles_of(old @links)
  prove every link: LinkIndex {
    was = link_in(halfway, link)
    link == no_link
      or link_in(@links, link) == Link {
        ..was,
        previous_out: if link == next_out { previous_out } else { was.previous_out },
        previous_in: if link == next_in { previous_in } else { was.previous_in },
      }
  }

  spec bypassed = @links
  @links.remove(index)
  prove every link: LinkIndex {
    link == index or link_in(@links, link) == link_in(bypassed, link)
  }

  // The steps above add up to a splice, which keeps the source's list and the target's.
  proof {
    prove is_spliced_out(old self, @nodes, @links, index)
    splicing_out_keeps_lists(old self, @nodes, @links, index, :outgoing)
    splicing_out_keeps_lists(old self, @nodes, @links, index, :incoming)
  }
}

// A walk over a node's links starts at its first, and takes the next until that's no_link.
pub inline fn Graph.first_out(self, node: NodeIndex) -> LinkIndex {
  proved require @has_node(node)
  claim never panics
  claim result == no_link or @leaves(result, node)
  claim every link: LinkIndex {
    if @leaves(link, node) { @is_to_come(result, link) }
  }

  @nodes.at(node).first_out
}

pub inline fn Graph.next_out(self, link: LinkIndex) -> LinkIndex {
  proved require @has_link(link)
  claim never panics
  claim result == no_link or @leaves(result, @source(link))
  claim @left_from(result) < @left_from(link)
  claim every other: LinkIndex {
    if @leaves(other, @source(link)) and other != link {
      @is_to_come(result, other) == @is_to_come(link, other)
    }
  }

  @links.at(link).next_out
}

pub inline fn Graph.first_in(self, node: NodeIndex) -> LinkIndex {
  proved require @has_node(node)
  claim never panics
  claim result == no_link or @enters(result, node)
  claim every link: LinkIndex {
    if @enters(link, node) { @is_to_come(result, link) }
  }

  @nodes.at(node).first_in
}

pub inline fn Graph.next_in(self, link: LinkIndex) -> LinkIndex {
  proved require @has_link(link)
  claim never panics
  claim result == no_link or @enters(result, @target(link))
  claim @left_from(result) < @left_from(link)
  claim every other: LinkIndex {
    if @enters(other, @target(link)) and other != link {
      @is_to_come(result, other) == @is_to_come(link, other)
    }
  }

  @links.at(link).next_in
}

// Lists the links that leave a node, newest first.
pub fn Graph.outgoing(self, node: NodeIndex) -> List<LinkIndex> {
  proved require @has_node(node)
  claim never panics
  claim terminates
  claim every link in result { @leaves(link, node) }
  claim result.all_distinct(link => link)
  claim every link: LinkIndex {
    if @leaves(link, node) { result.has(link) }
  }

  var found = List<LinkIndex>(), at = @first_out(node)
  while at != no_link {
    invariant at == no_link or @leaves(at, node)
    invariant every link in found { @left_from(link) > @left_from(at) }
    invariant every link: LinkIndex {
      if @leaves(link, node) { found.has(link) or @is_to_come(at, link) }
    }

    decreases @left_from(at)

    found.push(at)
    at = @next_out(at)
  }

  found
}

// Lists the links that lead to a node, newest first.
pub fn Graph.incoming(self, node: NodeIndex) -> List<LinkIndex> {
  proved require @has_node(node)
  claim never panics
  claim terminates
  claim every link in result { @enters(link, node) }
  claim result.all_distinct(link => link)
  claim every link: LinkIndex {
    if @enters(link, node) { result.has(link) }
  }

  var found = List<LinkIndex>(), at = @first_in(node)
  while at != no_link {
    invariant at == no_link or @enters(at, node)
    invariant every link in found { @left_from(link) > @left_from(at) }
    invariant every link: LinkIndex {
      if @enters(link, node) { found.has(link) or @is_to_come(at, link) }
    }

    decreases @left_from(at)

    found.push(at)
    at = @next_in(at)
  }

  found
}

// The rest is the graph as proofs see it. A node or a link that isn't there reads as a blank one.

pub spec fn Graph.has_node(self, node: NodeIndex) -> Bool { @nodes.has(node) }

pub spec fn Graph.day(self, node: NodeIndex) -> Day { node_in(@nodes, node).last_day }

pub spec fn Graph.keeper(self, node: NodeIndex) -> LinkIndex { node_in(@nodes, node).keeper }

pub spec fn Graph.rank(self, node: NodeIndex) -> Int { node_in(@nodes, node).rank }

pub spec fn Graph.has_link(self, link: LinkIndex) -> Bool { @links.has(link) }

pub spec fn Graph.source(self, link: LinkIndex) -> NodeIndex { link_in(@links, link).source }

pub spec fn Graph.target(self, link: LinkIndex) -> NodeIndex { link_in(@links, link).target }

pub spec fn Graph.expiry(self, link: LinkIndex) -> Day { link_in(@links, link).expiry }

pub spec fn Graph.leaves(self, link: LinkIndex, node: NodeIndex) -> Bool {
  @has_link(link) and @source(link) == node
}

pub spec fn Graph.enters(self, link: LinkIndex, node: NodeIndex) -> Bool {
  @has_link(link) and @target(link) == node
}

// Whether a walk that has got to `at` has yet to pass a link of the same list.
pub spec fn Graph.is_to_come(self, at: LinkIndex, link: LinkIndex) -> Bool {
  is_from(@links.history, u32(at), u32(link))
}

// A limit on the steps that are left in a walk.
pub spec fn Graph.left_from(self, at: LinkIndex) -> Int {
  if at == no_link { 0 } else { recency(@links.history, u32(at)) + 1 }
}

pub spec fn Graph.has_same_node(self, before: Graph, node: NodeIndex) -> Bool {
  @day(node) == before.day(node)
    and @keeper(node) == before.keeper(node)
    and @rank(node) == before.rank(node)
}

pub spec fn Graph.has_same_link(self, before: Graph, link: LinkIndex) -> Bool {
  @source(link) == before.source(link)
    and @target(link) == before.target(link)
    and @expiry(link) == before.expiry(link)
}

// Whether only links have changed.
pub spec fn Graph.has_nodes_of(self, before: Graph) -> Bool {
  @nodes.has_handles_of(before.nodes) and every node: NodeIndex { @has_same_node(before, node) }
}

// Whether links have only been removed, and the rest are as they were.
pub spec fn Graph.has_only_lost_links(self, before: Graph) -> Bool {
  @links.has_only_lost(before.links) and every link: LinkIndex {
    if @has_link(link) { @has_same_link(before, link) }
  }
}

// The same of nodes.
pub spec fn Graph.has_only_lost_nodes(self, before: Graph) -> Bool {
  @nodes.has_only_lost(before.nodes) and every node: NodeIndex {
    if @has_node(node) { @has_same_node(before, node) }
  }
}

// Whether only days, keepers and ranks have changed.
pub spec fn Graph.has_shape_of(self, before: Graph) -> Bool {
  identical(@links, before.links) and @nodes.has_handles_of(before.nodes)
}

// Days can't go on falling for ever, since this would run out.
pub spec fn Graph.total_days(self) -> Int {
  opaque

  claim result >= 0

  @nodes.sum(node => Int(node.last_day))
}

// Nor can they go on rising.
pub spec fn Graph.headroom(self) -> Int {
  opaque

  claim result >= 0

  @nodes.sum(node => Int(forever) - Int(node.last_day))
}

spec fn node_in(nodes: Slots<Node>, index: NodeIndex) -> Node {
  opaque

  nodes.get(index) else Node {}
}

spec fn link_in(links: Slots<Link>, index: LinkIndex) -> Link {
  opaque

  links.get(index) else Link { source: 0, target: 0, expiry: unreached }
}
