// What the collector's last days mean. With the claims on `chain`, which shows a chain that lasts
// until the last day, these say that each date is the one that would be calculated from scratch.
part of lapse

// No chain outlasts the last day of the object that it reaches.
pub proof fn no_chain_outlasts_the_last_day<T: Owned>(
  store: Collector<T>,
  chain: Chain,
  id: ObjectId,
  until: Expiry,
) {
  require store.is_chain(chain, id), chain.lasts(until)
  claim store.last_day(id) is some(last) and last.lasts(until)

  chain_gives_its_day(store, chain, id, until)
}

// A loop never extends its own life. Take any group of objects without an open case. If no link
// into it from outside lasts until some later day, then none of them does, whatever links they
// have among themselves.
pub proof fn a_loop_never_extends_its_own_life<T: Owned>(
  store: Collector<T>,
  group: [ObjectId],
  date: Date,
) {
  require date > store.today(), store.is_cut_off(group, date)
  claim every id in group { not store.has(id) or store.is_due_before(id, date) }

  prove every id in group { not store.has(id) or store.is_due_before(id, date) } by {
    if store.has(id) { cut_off_nodes_are_due(store, group, date, id) }
  }
}

// A snapshot has no last days, but it settles them all.
internal proof fn one_snapshot_gives_one_store<T: Owned>(
  store: Collector<T>,
  other: Collector<T>,
  saved: Snapshot,
) {
  require store.is_described_by(saved), other.is_described_by(saved), store.has_values_of(other)
  claim store.answers_as(other)

  slots.same_slots_have_one_count(store.dates.graph.nodes, other.dates.graph.nodes)
  prove every node: NodeIndex { store.dates.graph.day(node) == other.dates.graph.day(node) } by {
    dates.same_links_give_as_late_a_day(store.dates, other.dates, node)
    dates.same_links_give_as_late_a_day(other.dates, store.dates, node)
  }

  prove every id: ObjectId { store.has(id) == other.has(id) }
  prove store.has_objects_of(other)
  prove store.has_cases_of(other)
  prove store.has_links_of(other)
}

proof fn chain_gives_its_day<T: Owned>(
  store: Collector<T>,
  chain: Chain,
  id: ObjectId,
  until: Expiry,
) {
  require store.is_chain(chain, id), chain.lasts(until)
  claim store.has(id) and store.dates.graph.day(id.handle.index) >= days.from_expiry(until)

  prove every count in 0..=chain.links.size {
    store.has(chain.stop(count))
      and store.dates.graph.day(chain.stop(count).handle.index) >= days.from_expiry(until)
  }
}

// No link in a store has lapsed, so every chain lasts through today.
proof fn a_chain_reaches_its_object<T: Owned>(store: Collector<T>, chain: Chain, id: ObjectId) {
  require store.is_chain(chain, id)
  claim store.is_reached(id)

  prove chain.lasts(Expiry.through(store.today()))

  chain_gives_its_day(store, chain, id, Expiry.through(store.today()))
}

// Each stop on the chain is still reached, so it keeps its link to the next.
proof fn other_chains_stay_whole<T: Owned>(
  before: Collector<T>,
  after: Collector<T>,
  chain: Chain,
  id: ObjectId,
) {
  require before.is_chain(chain, id), after.is_open_case(chain.open_case)
  require after.has_only_lost_objects(before)
  require every link: LinkId {
    if before.get_link(link) is some(was) and after.is_reached(was.source) {
      after.get_link(link) == was
    }
  }

  claim after.is_chain(chain, id) and after.has(id)

  prove every link: LinkId {
    if before.get_link(link) is some(was) and after.is_reached(was.source) {
      after.is_reached(was.target)
    }
  }

  prove every i in 0..chain.links.size {
    if after.is_reached(chain.stop(i)) { after.is_reached(chain.stop(i + 1)) }
  }

  prove every count in 0..=chain.links.size { after.is_reached(chain.stop(count)) }
}

proof fn cut_off_nodes_are_due<T: Owned>(
  store: Collector<T>,
  group: [ObjectId],
  date: Date,
  id: ObjectId,
) {
  require store.is_cut_off(group, date), group.has(id), store.has(id)
  decreases dates.depth(store.dates.graph, id.handle.index)
  claim store.dates.graph.day(id.handle.index) < days.from_date(date)

  keeper = store.dates.graph.keeper(id.handle.index)
  if keeper != graph.no_link {
    link = store.get_link(store.link_id(keeper)) else never
    if group.has(link.source) { cut_off_nodes_are_due(store, group, date, link.source) }
  }
}
