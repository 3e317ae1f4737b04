// A collector for references that lapse on known dates. It always knows the last day on which each
// object will be reachable, so advancing the calendar frees objects without tracing.

pub module

part ids, laws, rules, saving

import time { Date }
import ./engine/dates { Dates, Removed }
import ./engine/days { Day }
import ./engine/graph { Graph, LinkIndex, NodeIndex }
import ./engine/slots
import ./formats/id_text
import ./formats/snapshot { Snapshot }

// Either Expiry.through(date), which includes that date, or Expiry.indefinite(). Expiries are
// ordered by how long they last, so `<`, `max` and `sorted` work on them.
pub type Expiry = days.Expiry

// An id never refers to anything else once its object or link is gone, or to anything in a store
// with another number, or to anything that another run made. The engine keeps no ids, so the
// store's number takes no room there.
pub type ObjectId { store_number: u32, handle: slots.Handle<graph.Node> }
pub type LinkId { store_number: u32, handle: slots.Handle<graph.Link> }

pub ObjectId is Equal
pub LinkId is Equal

// Why a call was refused. A call that's refused changes nothing. If :other_store applies, it's the
// one that's given.
pub type Refusal =
  | no_such_object
  | no_such_link
  | in_the_past
  | would_shorten
  | full
  | other_store
  | not_an_open_case

Refusal is Shown {
  fn text(self) -> Text {
    match self {
      :no_such_object => "no such object in this store"
      :no_such_link => "no such link in this store"
      :in_the_past => "the date is before the collector's today"
      :would_shorten => "the link already lasts longer than that"
      :full => "a collector holds at most {slots.capacity} objects, and as many links"
      :other_store => "the id belongs to another store"
      :not_an_open_case => "that object isn't an open case"
    }
  }
}

// A link as it stood when it was looked up.
pub data Link { id: LinkId, source: ObjectId, target: ObjectId, expiry: Expiry }

// Why an object is kept. The links lead from the open case to the object, and the earliest of their
// expiries is its last day. If the object is an open case itself, there are no links.
pub data Chain { open_case: ObjectId, links: List<Link> }

// An object that the calendar or a withdrawal has freed, and the last day on which it was kept.
pub data Freed<T: Owned> { id: ObjectId, value: T, last_day: Date }

// Holds objects of type T, and the links between them.
pub type Collector<T: Owned> {
  // The number that it was made with, which all its ids carry. A copy keeps it.
  pub readonly store_number: u32,
  dates: Dates,
  // Each object's value, at its node's index.
  values: List<T?> = [],
  // The number of objects that haven't been freed.
  pub readonly size: Size = 0,
}
  claim @dates.is_valid() and @dates.graph.links.run == @dates.graph.nodes.run
  claim @values.size == @dates.graph.nodes.extent() and @size == @dates.graph.nodes.count()
  claim every at, value in @values { (value is not none) == @dates.graph.has_node(NodeIndex(at)) }
  claim every pub method except [get] { @store_number == old @store_number }
  claim every pub method except [get] { @run_number() == (old self).run_number() }
  claim every pub method except [get] { @remembers_ids_of(old self) }

// The collector never reads a clock, so its caller says what day it is. Give each store its own
// number, since two that have the same one can't be told apart.
pub fn Collector.new(today: Date, store_number: u32) -> Collector<T> {
  claim never panics
  claim terminates
  claim result.today() == today and result.store_number == store_number and result.size == 0
  claim result.run_number() == 0
  claim every id: ObjectId { not result.has(id) }
  claim every id: LinkId { result.get_link(id) is none }

  Collector { store_number, dates: Dates.new(days.from_date(today)) }
}

pub fn Collector.today(self) -> Date {
  claim never panics
  claim terminates

  @dates.today().date()
}

// The number that the store was loaded with, or 0 if it's new. A copy keeps it.
pub fn Collector.run_number(self) -> u32 {
  claim never panics
  claim terminates

  @dates.graph.nodes.run
}

// Adds an object. Until a chain reaches it, its last day is today.
pub fn Collector.add(edit self, take value: T) -> ObjectId fails Refusal {
  claim never panics
  claim terminates
  claim if (old self).has_room_for_object() { succeeds } else { fails :full }
  claim if fails { identical(self, old self) }
  claim if succeeds {
    @has_added(old self, result, value) and not @is_open_case(result)
  }

  @object_id(@add_node(value))
}

// Adds an object that's an open case.
pub fn Collector.add_case(edit self, take value: T) -> ObjectId fails Refusal {
  claim never panics except [dates.shifted]
  claim terminates
  claim if (old self).has_room_for_object() { succeeds } else { fails :full }
  claim if fails { identical(self, old self) }
  claim if succeeds {
    @has_added(old self, result, value) and @is_open_case(result)
  }

  node = @add_node(value)
  @dates.open_case(node)
  @object_id(node)
}

// Makes an object an open case, if it isn't one. It's then kept indefinitely, and chains start at
// it.
pub fn Collector.open_case(edit self, id: ObjectId) fails Refusal {
  claim never panics except [dates.shifted]
  claim terminates
  claim if not @owns(id) {
    fails :other_store
  } else if not (old self).has(id) {
    fails :no_such_object
  } else {
    succeeds and @is_open_case(id)
  }

  claim if fails { identical(self, old self) }
  claim @has_objects_of(old self) and @has_links_of(old self) and @has_other_cases_of(old self, id)

  @dates.open_case(@node(id))
}

// Closes a case, if it's open. It's then an ordinary object, which is kept only if a chain from
// another case reaches it.
pub fn Collector.close_case(edit self, id: ObjectId) fails Refusal {
  claim never panics except [dates.shifted]
  claim terminates
  claim if not @owns(id) {
    fails :other_store
  } else if not (old self).has(id) {
    fails :no_such_object
  } else {
    succeeds and not @is_open_case(id)
  }

  claim if fails { identical(self, old self) }
  claim @has_objects_of(old self) and @has_links_of(old self) and @has_other_cases_of(old self, id)

  @dates.close_case(@node(id))
}

// Closes an open case, and frees it at once along with all that it leads to, however long the links
// had to run. Returns those in no promised order, each with today as their last day.
//
// Whatever another open case leads to stays, even if that's the withdrawn case itself.
pub fn Collector.withdraw(edit self, id: ObjectId) -> List<Freed<T>> fails Refusal {
  claim never panics except [dates.shifted]
  claim terminates
  claim if not @owns(id) {
    fails :other_store
  } else if not (old self).has(id) {
    fails :no_such_object
  } else if not (old self).is_open_case(id) {
    fails :not_an_open_case
  } else {
    succeeds and not @is_open_case(id)
  }

  claim if fails { identical(self, old self) }
  claim @today() == (old self).today() and @has_other_cases_of(old self, id)
  claim if succeeds {
    @has_only_lost_objects(old self) and @reports_withdrawal(old self, result)
  }

  // Every chain from another open case is left whole, so nothing that one reaches is freed.
  claim every chain: Chain {
    every other: ObjectId {
      if (old self).is_chain(chain, other) and chain.open_case != id {
        @is_chain(chain, other) and @has(other)
      }
    }
  } by {
    other_chains_stay_whole(old self, self, chain, other)
  }

  // Whatever the case led to is freed, unless a chain from another one still reaches it.
  claim every chain: Chain {
    every other: ObjectId {
      if (old self).is_chain(chain, other) and @has(other) { @is_reached(other) }
    }
  } by {
    a_chain_reaches_its_object(old self, chain, other)
  }

  // An object that had no chain stays.
  claim every other: ObjectId {
    if (old self).has(other) and not (old self).is_reached(other) { @has(other) }
  }

  node = @node(id)
  if not @dates.is_open_case(node) { fail :not_an_open_case }

  removed = @dates.withdraw(node)
  freed = hand_back(edit @values, edit @size, removed, @store_number, proof_only(@dates.graph))
  prove @has_only_lost_objects(old self)
  prove @reports_withdrawal(old self, freed)
  freed
}

// Adds a link from one object to another. Two objects may have any number of links between them.
pub fn Collector.link(
  edit self,
  source: ObjectId,
  target: ObjectId,
  expiry: Expiry,
) -> ignorable LinkId fails Refusal {
  claim never panics except [dates.shifted]
  claim terminates
  claim if not (@owns(source) and @owns(target)) {
    fails :other_store
  } else if not ((old self).has(source) and (old self).has(target)) {
    fails :no_such_object
  } else if not expiry.lasts(Expiry.through((old self).today())) {
    fails :in_the_past
  } else if not (old self).has_room_for_link() {
    fails :full
  } else {
    succeeds and @get_link(result) == Link { id: result, source, target, expiry }
  }

  claim if fails { identical(self, old self) }
  claim if succeeds {
    not (old self).has_issued_link(result)
      and result.run_number() == @run_number()
      and @has_other_links_of(old self, result)
  }

  claim @has_objects_of(old self) and @has_cases_of(old self)

  // A target from another store is the reason to give, even if the source has been freed.
  @check_store(target.store_number)
  link = @dates.add_link(@node(source), @node(target), @day_to_come(expiry)) else fail :full
  @link_id(link)
}

// Makes a link last longer. An earlier expiry is refused, so that a mistaken date can't lose an
// object. To shorten a link, add a new one and remove the old.
pub fn Collector.extend(edit self, id: LinkId, expiry: Expiry) fails Refusal {
  claim never panics except [dates.shifted]
  claim terminates
  claim if not @owns_link(id) {
    fails :other_store
  } else if (old self).get_link(id) is some(was) {
    if not expiry.lasts(Expiry.through((old self).today())) {
      fails :in_the_past
    } else if not expiry.lasts(was.expiry) {
      fails :would_shorten
    } else {
      succeeds and @get_link(id) == Link { ..was, expiry }
    }
  } else {
    fails :no_such_link
  }

  claim if fails { identical(self, old self) }
  claim @has_objects_of(old self) and @has_cases_of(old self) and @has_other_links_of(old self, id)

  link = @live_link(id)
  day = @day_to_come(expiry)
  if day < @dates.graph.link(link).expiry { fail :would_shorten }
  @dates.extend_link(link, day)
}

// Removes a link. An object that's left with no chain is still kept through today.
pub fn Collector.unlink(edit self, id: LinkId) fails Refusal {
  claim never panics except [dates.shifted]
  claim terminates
  claim if not @owns_link(id) {
    fails :other_store
  } else if (old self).get_link(id) is none {
    fails :no_such_link
  } else {
    succeeds
  }

  claim if fails { identical(self, old self) }
  claim @get_link(id) is none
  claim @has_objects_of(old self) and @has_cases_of(old self) and @has_other_links_of(old self, id)

  @dates.remove_link(@live_link(id))
}

// Moves the calendar to a date. It frees every object whose last day was before that date, and
// returns them, earliest first. Links that have lapsed go too, as do the freed objects' links.
pub fn Collector.advance(edit self, to: Date) -> List<Freed<T>> fails Refusal {
  claim never panics
  claim terminates
  claim if to < (old self).today() { fails :in_the_past } else { succeeds and @today() == to }
  claim if fails { identical(self, old self) }
  claim if succeeds {
    @has_kept_through(old self, to) and @reports_advance(old self, result)
  }

  // Nothing is freed while a complete chain reaches it.
  claim every chain: Chain {
    every id: ObjectId {
      if (old self).is_chain(chain, id) and chain.lasts(Expiry.through(to)) { @has(id) }
    }
  } by {
    no_chain_outlasts_the_last_day(old self, chain, id, Expiry.through(to))
  }

  // Once the calendar has moved, whatever is left has a chain to show.
  claim every id: ObjectId {
    if to > (old self).today() and @has(id) { @is_reached(id) }
  }

  day = days.from_date(to)
  if day < @dates.today() { fail :in_the_past }

  removed = @dates.advance(day)
  freed = hand_back(edit @values, edit @size, removed, @store_number, proof_only(@dates.graph))
  prove every id: ObjectId {
    (old self).is_due_before(id, to) == ((old self).has(id) and not @has(id))
  }

  prove every id: ObjectId {
    if @has(id) { @last_day(id) == (old self).last_day(id) }
  }

  prove @has_cases_of(old self)
  prove @has_kept_through(old self, to)
  prove every id: ObjectId {
    if (old self).has(id) and not @has(id) {
      any each in freed { each.id == id }
    }
  } by {
    prove (old @dates.graph).has_node(id.handle.index)
      and not @dates.graph.has_node(id.handle.index)
    prove any each in removed { each.handle.index == id.handle.index }
    prove any each in removed { each.handle == id.handle }
    prove any each in freed { each.id.handle == id.handle }
  }

  prove @reports_advance(old self, freed)
  freed
}

// Lists the objects that advancing to a date would free if nothing changed, earliest first.
pub fn Collector.due_before(self, date: Date) -> List<ObjectId> {
  claim never panics
  claim terminates
  claim every id in result { @is_due_before(id, date) }
  claim every id: ObjectId {
    if @is_due_before(id, date) { result.has(id) }
  }

  claim @lists_earliest_first(result)

  @dates.nodes_due.due_before(days.from_date(date)).map(item => @object_id(NodeIndex(item)))
}

// Lists all the objects, including the open cases, in no promised order.
pub fn Collector.objects(self) -> List<ObjectId> {
  claim never panics
  claim terminates
  claim every id: ObjectId { result.has(id) == @has(id) }
  claim result.all_distinct(id => id)

  @dates.graph.nodes.in_use().map(node => @object_id(node))
}

// Lists the open cases, in no promised order.
pub fn Collector.open_cases(self) -> List<ObjectId> {
  claim never panics
  claim terminates
  claim every id: ObjectId { result.has(id) == @is_open_case(id) }
  claim result.all_distinct(id => id)

  @objects().filter(id => @is_open_case(id))
}

// This and the lookups below treat an id from another store as one that's gone.
pub fn Collector.has(self, id: ObjectId) -> Bool {
  claim never panics
  claim terminates
  claim if result { @owns(id) }

  @find(id) is not none
}

// Returns the value itself and not a copy, so it can be changed in place.
pub fn Collector.get(self, id: ObjectId) -> edit T? { try @values[Int(try @find(id))] }

pub fn Collector.is_open_case(self, id: ObjectId) -> Bool {
  claim never panics
  claim terminates

  @find(id) is some(node) and @dates.is_open_case(node)
}

// Returns how long an object will be kept if nothing changes, or none if it has been freed.
pub fn Collector.last_day(self, id: ObjectId) -> Expiry? {
  claim never panics
  claim terminates
  claim (result is not none) == @has(id)
  claim if result is some(last) { last.lasts(Expiry.through(@today())) }

  node = try @find(id)
  proof dates.day_is_current(@dates, node)
  max(@dates.graph.node(node).last_day, @dates.today()).expiry()
}

// Returns the chain that keeps an object longest, or one of them if there's a tie. Returns none if
// the object has been freed, or has no chain and so will be freed when the calendar next moves.
pub fn Collector.chain(self, id: ObjectId) -> Chain? {
  claim never panics
  claim terminates
  claim (result is not none) == @is_reached(id)
  claim if result is some(chain) {
    @is_chain(chain, id) and @last_day(id) is some(last) and chain.lasts(last)
  }

  claim if result is none and @has(id) { @last_day(id) == Expiry.through(@today()) }
  claim every chain: Chain {
    if @is_chain(chain, id) { result is not none }
  } by {
    chain_gives_its_day(self, chain, id, Expiry.through(@today()))
  }

  node = try @find(id)
  if @dates.graph.node(node).last_day == days.unreached { return none }
  links = @dates.chain(node).map(link => @describe(link))
  Chain { open_case: links.first()?.source else id, links }
}

// Returns none if the link has lapsed or been removed, or one of its ends has been freed.
pub fn Collector.get_link(self, id: LinkId) -> Link? {
  claim never panics
  claim terminates
  claim (result is not none) == (@owns_link(id) and @dates.graph.links.finds(id.handle))
  claim if result is some(link) { link.id == id and @describes(link, id.handle.index) }
  claim if result is some(link) { @has(link.source) and @has(link.target) }

  link = @dates.graph.link(try @find_link(id))
  Link {
    id,
    source: @object_id(link.source),
    target: @object_id(link.target),
    expiry: link.expiry.expiry(),
  }
}

// Lists the links that leave an object, newest first. A freed object has none.
pub fn Collector.links_from(self, id: ObjectId) -> List<Link> {
  claim never panics
  claim terminates
  claim every link in result { @get_link(link.id) == link and link.source == id }
  claim result.all_distinct(link => link.id)
  claim every other: LinkId {
    if @get_link(other) is some(link) and link.source == id { result.has(link) }
  }

  node = @find(id) else return []
  @dates.graph.outgoing(node).map(link => @describe(link))
}

// Lists the links that lead to an object, newest first. A freed object has none.
pub fn Collector.links_to(self, id: ObjectId) -> List<Link> {
  claim never panics
  claim terminates
  claim every link in result { @get_link(link.id) == link and link.target == id }
  claim result.all_distinct(link => link.id)
  claim every other: LinkId {
    if @get_link(other) is some(link) and link.target == id { result.has(link) }
  }

  node = @find(id) else return []
  @dates.graph.incoming(node).map(link => @describe(link))
}

fn Collector.add_node(edit self, take value: T) -> NodeIndex fails Refusal {
  node = @dates.add_node() else fail :full
  if Int(node) == @values.size { @values.push(value) } else { @values[Int(node)] = value }
  @size += 1
  node
}

// Catches up with the engine after it has removed some nodes: takes their values, and lowers the
// size. Until then the collector's own claims don't hold, so this can't be one of its methods.
fn hand_back<T: Owned>(
  edit values: List<T?>,
  edit size: Size,
  removed: [Removed],
  store_number: u32,
  graph: ProofOnly<Graph>,
) -> List<Freed<T>> {
  proved require is_behind_by(values, size, graph, removed)
  claim never panics
  claim terminates
  claim result.size == removed.size and has_moved(old values, values, removed, result)
  claim every each in result { each.id.store_number == store_number }
  claim is_in_step(values, size, graph)
  claim every at, value in values {
    if graph.has_node(NodeIndex(at)) { identical(value, (old values)[at]) }
  }

  claim every gone in removed {
    any each in result { each.id.handle == gone.handle }
  }

  var freed = List<Freed<T>>()
  for at, each in removed {
    invariant freed.size == at and has_moved(old values, values, removed, freed)

    value = values[Int(each.handle.index)].take() else panic("every node has a value")
    freed.push(Freed {
      id: ObjectId { store_number, handle: each.handle },
      value,
      last_day: each.last_day.date(),
    })
  }

  size -= freed.size
  freed
}

fn Collector.describe(self, index: LinkIndex) -> Link {
  proved require @dates.graph.has_link(index)
  claim never panics
  claim terminates
  claim @describes(result, index)

  @get_link(@link_id(index)) else never
}

fn Collector.object_id(self, node: NodeIndex) -> ObjectId {
  proved require @dates.graph.has_node(node)

  ObjectId { store_number: @store_number, handle: @dates.graph.nodes.handle(node) }
}

fn Collector.link_id(self, link: LinkIndex) -> LinkId {
  proved require @dates.graph.has_link(link)

  LinkId { store_number: @store_number, handle: @dates.graph.links.handle(link) }
}

// Every id that a caller gives is looked up by one of these two.
fn Collector.find(self, id: ObjectId) -> NodeIndex? {
  if id.store_number != @store_number { return none }
  @dates.graph.nodes.find(id.handle)
}

fn Collector.find_link(self, id: LinkId) -> LinkIndex? {
  if id.store_number != @store_number { return none }
  @dates.graph.links.find(id.handle)
}

fn Collector.check_store(self, store_number: u32) fails Refusal {
  if store_number != @store_number { fail :other_store }
}

fn Collector.node(self, id: ObjectId) -> NodeIndex fails Refusal {
  @check_store(id.store_number)
  @find(id) else fail :no_such_object
}

fn Collector.live_link(self, id: LinkId) -> LinkIndex fails Refusal {
  @check_store(id.store_number)
  @find_link(id) else fail :no_such_link
}

fn Collector.day_to_come(self, expiry: Expiry) -> Day fails Refusal {
  day = days.from_expiry(expiry)
  if day < @dates.today() { fail :in_the_past }
  day
}
