// Tells a search for a detour where to look. A *lead* is a link that offers the very day that its
// target has, and so could be part of one.
//
// A search walks a node's links to find its leads, unless the node is much shared. If a million
// pages link back to their folder, those links are all leads, but only the pages that are cited
// from outside the folder can give it a detour. So such a node's shortlist has *candidates*:
// - Every link that makes an offer is listed, with no test.
// - A search *sifts* the list as it goes, and drops all but the leads from cited pages.
// - When a page comes to be cited, its links back to the folder are *relisted*.
//
// A lead that's missed costs a repair, and never a wrong day.
part of dates

// How many of a much shared node's candidates a search tries at a time. It mustn't be less than
// max_walk, or `find_detour` would take the links of a node that's only walked for a full batch.
const batch_size = max_walk

// How many of the newest links from a node can be relisted. An older one is never dropped merely
// because its page isn't cited, since nothing would bring it back.
const max_relisted = 32

inline fn is_lead(graph: Graph, index: LinkIndex) -> Bool {
  proved require graph.has_link(index)
  claim never panics

  link = graph.link(index)
  day = graph.node(link.target).last_day
  link.expiry >= day and offer(graph, index) == day
}

// A search follows any lead but one from a dead end, to which only the lead's own target links.
inline fn is_worth_following(graph: Graph, index: LinkIndex) -> Bool {
  proved require graph.has_link(index)
  claim never panics

  if not is_lead(graph, index) { return false }

  link = graph.link(index)
  way_in = graph.first_in(link.source)
  way_in == no_link
    or way_in != graph.node(link.source).keeper
    or graph.next_in(way_in) != no_link
    or graph.link(way_in).source != link.target
}

// Most nodes that lose their keepers have no lead to follow, and this is all that detours cost
// them.
inline fn may_have_detour(graph: Graph, node: NodeIndex) -> Bool {
  proved require graph.has_node(node)
  claim never panics
  claim terminates

  var index = graph.first_in(node)
  for _ in 0..max_walk {
    if index == no_link { return false }
    if is_worth_following(graph, index) { return true }
    index = graph.next_in(index)
  }

  true
}

// Returns a node's next batch of candidates, after skipping the newest that have been tried. Those
// that it meets on the way and that aren't worth keeping are dropped from the list.
fn Shortlists.sift_candidates(
  edit self,
  graph: Graph,
  node: NodeIndex,
  tried: Size,
) -> List<LinkIndex> {
  proved require graph.has_node(node)
  claim never panics
  claim terminates
  claim every link in result { graph.has_link(link) }
  claim every link: LinkIndex {
    if (old self).knows(graph, link) { @knows(graph, link) }
  }

  @by_node
    .get_or_insert_by(node, () => Shortlist.of(graph, node))
    .sift_candidates(graph, node, tried)
}

fn Shortlist.sift_candidates(
  edit self,
  graph: Graph,
  node: NodeIndex,
  tried: Size,
) -> List<LinkIndex> {
  claim never panics
  claim terminates
  claim identical(@listings, old @listings) and every link in result { graph.has_link(link) }

  var found = List<LinkIndex>()
  for at in reverse 0..max(@candidates.size - tried, 0) {
    link = @candidates[at]
    if graph.leads_to(link, node) and is_worth_keeping(graph, link) {
      found.push(link)
      if found.size == batch_size { break }
    } else {
      @candidates.swap_remove(at)
    }
  }

  found
}

// A candidate is kept if it's a lead whose page is an open case, or is cited from outside the
// folder. So is a lead whose page has too many links to tell, or that couldn't be relisted.
fn is_worth_keeping(graph: Graph, link: LinkIndex) -> Bool {
  proved require graph.has_link(link)
  claim never panics
  claim terminates

  (page, folder) = (graph.link(link).source, graph.link(link).target)
  if page == folder or not is_lead(graph, link) { return false }
  if graph.node(page).keeper == no_link { return true }

  day = graph.node(folder).last_day
  var index = graph.first_in(page)
  for _ in 0..max_walk {
    if index == no_link { return not can_be_relisted(graph, link) }
    if offer(graph, index) >= day and not is_just_behind(graph, graph.link(index).source, folder) {
      return true
    }

    index = graph.next_in(index)
  }

  true
}

// Whether a short climb from a node comes to `above`.
fn is_just_behind(graph: Graph, node: NodeIndex, above: NodeIndex) -> Bool {
  proved require graph.has_node(node)
  claim never panics
  claim terminates

  var at = node
  for _ in 0..max_climb {
    if at == above { break }
    at = kept_by(graph, at) else break
  }

  at == above
}

// Makes a node's links back to its parent candidates again. Call this when the node gains a way to
// its day other than its keeper, since they may have been dropped while it had none.
fn Shortlists.relist_links_back(edit self, graph: Graph, node: NodeIndex) {
  proved require graph.has_node(node)
  claim never panics
  claim terminates
  claim every each: LinkIndex {
    if (old self).knows(graph, each) { @knows(graph, each) }
  }

  above = kept_by(graph, node) else return
  if not @by_node.has(above) { return }

  var index = graph.first_out(node)
  for _ in 0..max_relisted {
    if index == no_link { return }
    if graph.link(index).target == above { @add(graph, index) }
    index = graph.next_out(index)
  }
}

// Whether `relist_links_back` would get as far as this one of its source's links. The two have to
// take the same walk, and dates.tests checks that they do.
fn can_be_relisted(graph: Graph, link: LinkIndex) -> Bool {
  proved require graph.has_link(link)
  claim never panics
  claim terminates

  var index = graph.first_out(graph.link(link).source)
  for _ in 0..max_relisted {
    if index == link { return true }
    if index == no_link { return false }
    index = graph.next_out(index)
  }

  false
}
