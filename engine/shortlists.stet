// Finds the best link to a node, however many it has.
//
// A few links are just walked. A much shared node gets a *shortlist* the first time that it needs
// one: a heap of what its links offer. Each new offer is added to it, and one that's out of date is
// only dropped when it comes to the top, so removing a link or losing a day costs nothing here.
part of dates

// The most links to one node that are walked. A node that has this many is *much shared*.
const max_walk = 32

// Of offers for one day, the one with the lowest rank is likeliest to be a spare. The rank is only
// a hint, so it may be out of date.
type Listing { link: LinkIndex, day: Day, rank: Int }

fn comes_first(a: Listing, b: Listing) -> Bool {
  a.day > b.day or (a.day == b.day and a.rank < b.rank)
}

type Shortlist {
  listings: Heap<Listing> = Heap(),
  // The links that may be leads for a detour, roughly oldest first. leads.stet sifts them.
  candidates: List<LinkIndex> = [],
  // How many more offers it will take. After that it's thrown away, so that old ones can't pile up.
  // This starts as the node's number of links, so those offers pay for making the next one.
  room: Size,
}
  claim is_heap(@listings.items(), comes_first)
  claim every each in @listings.items() { each.day > unreached }

type Shortlists { by_node: Map<NodeIndex, Shortlist> = Map() }

// Returns the link that offers a node most, or no_link if none offers it anything.
fn Dates.best_link_to(edit self, node: NodeIndex) -> LinkIndex {
  proved require @graph.has_node(node) and @settled.size == 0 and @lists_offers()
  claim never panics
  claim terminates
  claim is_best_link(@graph, result, node) and @lists_offers()

  var best = no_link, best_day = unreached, index = @graph.first_in(node)
  for _ in 0..max_walk {
    invariant index == no_link or @graph.enters(index, node)
    invariant if best == no_link {
      best_day == unreached
    } else {
      @graph.enters(best, node) and unreached < best_day == offer_of(@graph, best)
    }

    invariant every link: LinkIndex {
      if @graph.enters(link, node) {
        @graph.is_to_come(index, link) or offer_of(@graph, link) <= best_day
      }
    }

    if index == no_link { return best }
    day = offer(@graph, index)
    if day > best_day { (best, best_day) = (index, day) }
    index = @graph.next_in(index)
  }

  @shortlists.best(@graph, node)
}

// Returns the link at the top of a node's shortlist, or no_link if none offers it anything.
fn Shortlists.best(edit self, graph: Graph, node: NodeIndex) -> LinkIndex {
  proved require graph.has_node(node)
  claim never panics
  claim terminates
  claim result == no_link or (graph.enters(result, node) and offer_of(graph, result) > unreached)
  claim every link: LinkIndex {
    if (old self).knows(graph, link) { @knows(graph, link) }
  }

  claim every link: LinkIndex {
    if graph.enters(link, node) and (old self).knows(graph, link) {
      is_no_better(graph, link, result)
    }
  }

  @by_node.get_or_insert_by(node, () => Shortlist.of(graph, node)).best(graph, node)
}

// Has to be called whenever a link may offer something new.
inline fn Shortlists.note(edit self, graph: Graph, link: LinkIndex) {
  proved require graph.has_link(link)
  claim never panics
  claim terminates
  claim every each: LinkIndex {
    if each == link or (old self).knows(graph, each) { @knows(graph, each) }
  }

  if @by_node.is_empty() { return }
  @add(graph, link)

  // A second link that gives the target its day may be a citation from outside its folder. Then a
  // detour to the folder could go through the target.
  target = graph.link(link).target
  if graph.node(target).keeper != link and is_lead(graph, link) {
    @relist_links_back(graph, target)
  }
}

inline fn Shortlists.add(edit self, graph: Graph, link: LinkIndex) {
  proved require graph.has_link(link)
  claim never panics
  claim terminates
  claim every each: LinkIndex {
    if each == link or (old self).knows(graph, each) { @knows(graph, each) }
  }

  target = graph.link(link).target
  edit shortlist = @by_node.get(target) else return
  if shortlist.room == 0 { return @forget(target) }
  shortlist.room -= 1
  shortlist.add(graph, link)
}

fn Shortlists.forget(edit self, node: NodeIndex) {
  claim never panics
  claim terminates
  claim not @by_node.has(node) and @has_only_forgotten(old self)

  @by_node.swap_remove(node)
}

fn Shortlist.of(graph: Graph, node: NodeIndex) -> Shortlist {
  proved require graph.has_node(node)
  claim never panics
  claim terminates
  claim every link: LinkIndex {
    if graph.enters(link, node) { result.has(link, offer_of(graph, link)) }
  }

  links = graph.incoming(node)
  var shortlist = Shortlist { room: links.size }
  for at, link in links {
    invariant every i in 0..at { shortlist.has(links[i], offer_of(graph, links[i])) }

    shortlist.add(graph, link)
  }

  shortlist
}

fn Shortlist.add(edit self, graph: Graph, index: LinkIndex) {
  proved require graph.has_link(index)
  claim never panics
  claim terminates
  claim @has(index, offer_of(graph, index))
  claim every link: LinkIndex {
    every day: Day {
      if (old self).has(link, day) { @has(link, day) }
    }
  }

  day = offer(graph, index)
  if day == unreached { return }

  // A source with a later day can't be behind the target, whatever its rank.
  source = graph.node(graph.link(index).source)
  rank = if source.last_day > day { Int.min_value() } else { source.rank }
  @listings.push(Listing { link: index, day, rank }, comes_first)

  // Whether it's a lead can't be told yet, as its target may be about to take this very offer.
  @candidates.push(index)
}

fn Shortlist.best(edit self, graph: Graph, node: NodeIndex) -> LinkIndex {
  claim never panics
  claim terminates
  claim result == no_link or (graph.enters(result, node) and offer_of(graph, result) > unreached)
  claim every link: LinkIndex {
    if graph.enters(link, node) and (old self).has(link, offer_of(graph, link)) {
      @has(link, offer_of(graph, link)) and is_no_better(graph, link, result)
    }
  }

  while @listings.peek() is some(Listing { link, day, .. }) {
    invariant every each: LinkIndex {
      if graph.enters(each, node) and (old self).has(each, offer_of(graph, each)) {
        @has(each, offer_of(graph, each))
      }
    }

    decreases @listings.size

    // The link may be gone, and another may have its slot.
    if graph.leads_to(link, node) and offer(graph, link) == day { return link }
    @listings.pop(comes_first)
  }

  no_link
}

// An offer of nothing needs no listing.
spec fn Shortlist.has(self, link: LinkIndex, day: Day) -> Bool {
  opaque

  day == unreached or any each in @listings.items() { each.link == link and each.day == day }
}

spec fn Shortlists.has(self, node: NodeIndex, link: LinkIndex, day: Day) -> Bool {
  shortlist = @by_node.get(node) else return true
  day == unreached or shortlist.has(link, day)
}

// Whether a link's offer is on its target's shortlist, if that has one.
spec fn Shortlists.knows(self, graph: Graph, link: LinkIndex) -> Bool {
  not graph.has_link(link) or @has(graph.target(link), link, offer_of(graph, link))
}

spec fn Shortlists.has_only_forgotten(self, before: Shortlists) -> Bool {
  every node: NodeIndex {
    not @by_node.has(node) or identical(@by_node.get(node), before.by_node.get(node))
  }
}

// A settled node's links are noted when it makes its offers.
spec fn Dates.is_listed(self, link: LinkIndex) -> Bool {
  @shortlists.knows(@graph, link) or @is_settled(@graph.source(link))
}

spec fn Dates.lists_offers(self) -> Bool {
  every link: LinkIndex { @is_listed(link) }
}

// no_link stands for an offer of nothing.
spec fn is_no_better(graph: Graph, link: LinkIndex, best: LinkIndex) -> Bool {
  offer_of(graph, link) <= if best == no_link { unreached } else { offer_of(graph, best) }
}

spec fn is_best_link(graph: Graph, best: LinkIndex, node: NodeIndex) -> Bool {
  (best == no_link or (graph.enters(best, node) and offer_of(graph, best) > unreached))
    and every link: LinkIndex {
      if graph.enters(link, node) { is_no_better(graph, link, best) }
    }
}
