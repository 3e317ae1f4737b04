// Why each node's two lists hold exactly its own links, whatever is added or removed.
part of graph

spec type Side = outgoing | incoming

spec fn has_lists(nodes: Slots<Node>, links: Slots<Link>, side: Side) -> Bool {
  opaque

  are_linked(links.history, node => first(nodes, side, node), link => place(links, side, link))
}

spec fn first(nodes: Slots<Node>, side: Side, index: u32) -> u32 {
  node = node_in(nodes, NodeIndex(index))
  u32(if side is :outgoing { node.first_out } else { node.first_in })
}

spec fn place(links: Slots<Link>, side: Side, index: u32) -> Place? {
  if not links.has(LinkIndex(index)) { return none }
  link_in(links, LinkIndex(index)).place(side)
}

spec fn Link.place(self, side: Side) -> Place {
  match side {
    :outgoing => Place { list: u32(@source), previous: u32(@previous_out), next: u32(@next_out) }
    :incoming => Place { list: u32(@target), previous: u32(@previous_in), next: u32(@next_in) }
  }
}

// Whether these are the graph's links and one more, which is ready to go at the front of its lists.
spec fn is_newest(before: Graph, links: Slots<Link>, index: LinkIndex) -> Bool {
  new = link_in(links, index)
  not before.has_link(index)
    and (every link: LinkIndex { links.has(link) == (link == index or before.has_link(link)) })
    and makes_newest(before.links.history, links.history, u32(index))
    and index != no_link
    and before.has_node(new.source)
    and before.has_node(new.target)
    and new.previous_out == no_link
    and new.previous_in == no_link
    and new.next_out == node_in(before.nodes, new.source).first_out
    and new.next_in == node_in(before.nodes, new.target).first_in
}

// Whether that link has only been stored, and no other has changed yet.
spec fn is_stored(before: Graph, links: Slots<Link>, index: LinkIndex) -> Bool {
  is_newest(before, links, index) and every link: LinkIndex {
    link == index or link_in(links, link) == link_in(before.links, link)
  }
}

// These two say exactly what adding and removing a link write.

spec fn is_spliced_in(
  before: Graph,
  nodes: Slots<Node>,
  links: Slots<Link>,
  index: LinkIndex,
) -> Bool {
  new = link_in(links, index)
  is_newest(before, links, index)
    and (every node: NodeIndex {
      was = node_in(before.nodes, node)
      first_out = if node == new.source { index } else { was.first_out }
      first_in = if node == new.target { index } else { was.first_in }
      node_in(nodes, node) == Node { ..was, first_out, first_in }
    })
    and every link: LinkIndex {
      was = link_in(before.links, link)
      previous_out = if link == new.next_out { index } else { was.previous_out }
      previous_in = if link == new.next_in { index } else { was.previous_in }
      if link != index and link != no_link {
        link_in(links, link) == Link { ..was, previous_out, previous_in }
      }
    }
}

spec fn is_spliced_out(
  before: Graph,
  nodes: Slots<Node>,
  links: Slots<Link>,
  index: LinkIndex,
) -> Bool {
  gap = link_in(before.links, index)
  links.has_removed(before.links, index)
    and links.history == before.links.history
    and (every node: NodeIndex {
      was = node_in(before.nodes, node)
      first_out = if node == gap.source and gap.previous_out == no_link {
        gap.next_out
      } else {
        was.first_out
      }

      first_in = if node == gap.target and gap.previous_in == no_link {
        gap.next_in
      } else {
        was.first_in
      }

      node_in(nodes, node) == Node { ..was, first_out, first_in }
    })
    and every link: LinkIndex {
      was = link_in(before.links, link)
      if link != index and link != no_link {
        link_in(links, link) == Link {
          ..was,
          next_out: if link == gap.previous_out { gap.next_out } else { was.next_out },
          next_in: if link == gap.previous_in { gap.next_in } else { was.next_in },
          previous_out: if link == gap.next_out { gap.previous_out } else { was.previous_out },
          previous_in: if link == gap.next_in { gap.previous_in } else { was.previous_in },
        }
      }
    }
}

proof fn splicing_in_keeps_lists(
  before: Graph,
  nodes: Slots<Node>,
  links: Slots<Link>,
  index: LinkIndex,
  side: Side,
) {
  require is_spliced_in(before, nodes, links, index)
  claim has_lists(nodes, links, side)

  lists.pushing_keeps_them_linked(
    before.links.history,
    node => first(before.nodes, side, node),
    link => place(before.links, side, link),
    links.history,
    node => first(nodes, side, node),
    link => place(links, side, link),
    u32(index),
    link_in(links, index).place(side).list,
  )
}

proof fn splicing_out_keeps_lists(
  before: Graph,
  nodes: Slots<Node>,
  links: Slots<Link>,
  index: LinkIndex,
  side: Side,
) {
  require is_spliced_out(before, nodes, links, index)
  claim has_lists(nodes, links, side)

  lists.removing_keeps_them_linked(
    before.links.history,
    node => first(before.nodes, side, node),
    link => place(before.links, side, link),
    node => first(nodes, side, node),
    link => place(links, side, link),
    u32(index),
    link_in(before.links, index).place(side),
  )
}
