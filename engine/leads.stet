// Tells a search for a detour where to look. A *lead* is a link that offers the very day that its
// target has, and so could be part of one.
//
// If a million pages link back to their folder, the only ones worth trying are those that something
// outside the folder links to. So a much shared node's shortlist has a list of leads too. A search
// drops the others from it as it meets them, and a page's link comes back when the page is cited.
// A lead that's missed costs a repair, and never a wrong day.
part of dates

// A link from a dead end, to which only its target links, doesn't count.
inline fn is_lead(graph: Graph, index: LinkIndex) -> Bool {
  proved require graph.has_link(index)
  claim never panics

  link = graph.link(index)
  day = graph.node(link.target).last_day
  if link.expiry < day or offer(graph, index) != day { return false }

  way_in = graph.first_in(link.source)
  way_in == no_link
    or way_in != graph.node(link.source).keeper
    or graph.next_in(way_in) != no_link
    or graph.link(way_in).source != link.target
}

// Most nodes that lose their keepers have no lead, and this is all that detours cost them.
inline fn may_have_lead(graph: Graph, node: NodeIndex) -> Bool {
  proved require graph.has_node(node)
  claim never panics
  claim terminates

  var index = graph.first_in(node)
  for _ in 0..max_walk {
    if index == no_link { return false }
    if is_lead(graph, index) { return true }
    index = graph.next_in(index)
  }

  true
}

// Returns up to max_walk of a node's leads, after skipping the newest that have been tried.
fn Shortlists.newest_leads(
  edit self,
  graph: Graph,
  node: NodeIndex,
  tried: Size,
) -> List<LinkIndex> {
  proved require graph.has_node(node)
  claim never panics
  claim terminates
  claim every link in result { graph.has_link(link) }
  claim every link: LinkIndex {
    if (old self).knows(graph, link) { @knows(graph, link) }
  }

  @by_node.get_or_insert_by(node, () => Shortlist.of(graph, node)).newest_leads(graph, node, tried)
}

fn Shortlist.newest_leads(
  edit self,
  graph: Graph,
  node: NodeIndex,
  tried: Size,
) -> List<LinkIndex> {
  claim never panics
  claim terminates
  claim identical(@listings, old @listings) and every link in result { graph.has_link(link) }

  var found = List<LinkIndex>()
  for at in reverse 0..max(@leads.size - tried, 0) {
    link = @leads[at]
    if graph.leads_to(link, node) and is_worth_trying(graph, link) {
      found.push(link)
      if found.size == max_walk { break }
    } else {
      @leads.swap_remove(at)
    }
  }

  found
}

// A lead stays on the list if something outside its target links to its source. So does one whose
// source has too many links to tell, or too many for it to be put back later.
fn is_worth_trying(graph: Graph, link: LinkIndex) -> Bool {
  proved require graph.has_link(link)
  claim never panics
  claim terminates

  (page, folder) = (graph.link(link).source, graph.link(link).target)
  day = graph.node(folder).last_day
  if page == folder or offer(graph, link) != day { return false }
  if graph.node(page).keeper == no_link { return true }

  var index = graph.first_in(page)
  for _ in 0..max_walk {
    if index == no_link { return not is_among_newest(graph, link) }
    if offer(graph, index) >= day and not is_just_behind(graph, graph.link(index).source, folder) {
      return true
    }

    index = graph.next_in(index)
  }

  true
}

// Whether a short climb from a node comes to `above`.
fn is_just_behind(graph: Graph, node: NodeIndex, above: NodeIndex) -> Bool {
  proved require graph.has_node(node)
  claim never panics
  claim terminates

  var at = node
  for _ in 0..max_climb {
    keeper = graph.node(at).keeper
    if at == above or not graph.leads_to(keeper, at) { break }
    at = graph.link(keeper).source
  }

  at == above
}

// A node has gained a second way to its day, so its links back to its parent may be leads again.
fn Shortlists.note_links_back(edit self, graph: Graph, node: NodeIndex) {
  proved require graph.has_node(node)
  claim never panics
  claim terminates
  claim every each: LinkIndex {
    if (old self).knows(graph, each) { @knows(graph, each) }
  }

  keeper = graph.node(node).keeper
  if not graph.leads_to(keeper, node) { return }
  above = graph.link(keeper).source
  if not @by_node.has(above) { return }

  var index = graph.first_out(node)
  for _ in 0..max_walk {
    if index == no_link { return }
    if graph.link(index).target == above { @add(graph, index) }
    index = graph.next_out(index)
  }
}

// Whether `note_links_back` would get as far as this one of its source's links.
fn is_among_newest(graph: Graph, link: LinkIndex) -> Bool {
  proved require graph.has_link(link)
  claim never panics
  claim terminates

  var index = graph.first_out(graph.link(link).source)
  for _ in 1..max_walk {
    if index == link or index == no_link { break }
    index = graph.next_out(index)
  }

  index == link
}
