// Nodes and the links between them. Each link is in two doubly linked lists, its source's outgoing
// and its target's incoming, so adding or removing one takes constant time and no node owns memory.
import ./days { Day, unreached }
import ./slots { Index, Slots }

pub type NodeIndex = Index<Node>
pub type LinkIndex = Index<Link>

pub const no_link = LinkIndex(slots.capacity)

// This module doesn't read a node's day, keeper or rank. They're here to share its cache line.
pub type Node {
  // The last day on which a chain reaches this node.
  pub last_day: Day = unreached,
  // The last link of that chain. An open case has none, and nor does an unreached node.
  pub keeper: LinkIndex = no_link,
  // Greater than the rank of its keeper's source, if the two have the same last day.
  pub rank: Int = 0,
  pub readonly first_out: LinkIndex = no_link,
  pub readonly first_in: LinkIndex = no_link,
}

pub type Link {
  pub readonly source: NodeIndex,
  pub readonly target: NodeIndex,
  pub expiry: Day,
  pub readonly next_out: LinkIndex,
  pub readonly next_in: LinkIndex,
  previous_out: LinkIndex = no_link,
  previous_in: LinkIndex = no_link,
}

pub type Graph { pub readonly nodes: Slots<Node>, pub readonly links: Slots<Link> }

pub fn Graph.new() -> Graph { Graph { nodes: Slots.new(), links: Slots.new() } }

pub fn Graph.node(self, index: NodeIndex) -> edit Node { @nodes.at(index) }

pub fn Graph.link(self, index: LinkIndex) -> edit Link { @links.at(index) }

// Returns none if there's no room.
pub fn Graph.add_node(edit self) -> NodeIndex? { @nodes.insert(Node {}) }

pub fn Graph.remove_node(edit self, index: NodeIndex) {
  require @node(index).first_out == no_link and @node(index).first_in == no_link

  @nodes.remove(index)
}

// Returns none if there's no room.
pub fn Graph.add_link(edit self, source: NodeIndex, target: NodeIndex, expiry: Day) -> LinkIndex? {
  next_out = @node(source).first_out
  next_in = @node(target).first_in
  index = try @links.insert(Link { source, target, expiry, next_out, next_in })
  @node(source).first_out = index
  @node(target).first_in = index
  if next_out != no_link { @link(next_out).previous_out = index }
  if next_in != no_link { @link(next_in).previous_in = index }
  index
}

pub fn Graph.remove_link(edit self, index: LinkIndex) {
  Link { source, target, next_out, next_in, previous_out, previous_in, .. } = @link(index)
  if previous_out == no_link {
    @node(source).first_out = next_out
  } else {
    @link(previous_out).next_out = next_out
  }

  if previous_in == no_link {
    @node(target).first_in = next_in
  } else {
    @link(previous_in).next_in = next_in
  }

  if next_out != no_link { @link(next_out).previous_out = previous_out }
  if next_in != no_link { @link(next_in).previous_in = previous_in }
  @links.remove(index)
}

// Lists the links that leave a node, newest first.
pub fn Graph.outgoing(self, node: NodeIndex) -> List<LinkIndex> {
  @follow(@node(node).first_out, link => link.next_out)
}

// Lists the links that lead to a node, newest first.
pub fn Graph.incoming(self, node: NodeIndex) -> List<LinkIndex> {
  @follow(@node(node).first_in, link => link.next_in)
}

// Lists a link and those that come after it, until `next` returns no_link.
pub fn Graph.follow(self, first: LinkIndex, next: fn(Link) -> LinkIndex) -> List<LinkIndex> {
  var found = List<LinkIndex>(), link = first
  while link != no_link {
    found.push(link)
    link = next(@link(link))
  }

  found
}
