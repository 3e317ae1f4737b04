// A collector for references that lapse on known dates. It always knows the last day on which each
// object will be reachable, so advancing the calendar frees objects without tracing.

pub module

import time { Date }
import ./engine/dates { Dates }
import ./engine/days { Day }
import ./engine/graph { LinkIndex, NodeIndex }
import ./engine/slots

// Either :through(date), which includes that date, or :indefinite.
pub type Expiry = days.Expiry

// An id never refers to anything else once its object or link is gone. Nothing ties it to one
// collector, so use it only with the one that it came from.
pub type ObjectId { handle: slots.Handle<graph.Node> }
pub type LinkId { handle: slots.Handle<graph.Link> }

pub ObjectId is Equal
pub LinkId is Equal

// Why a call was refused. A call that's refused changes nothing.
pub type Refusal = no_such_object | no_such_link | in_the_past | would_shorten | full

Refusal is Shown {
  fn text(self) -> Text {
    match self {
      :no_such_object => "the object has been freed"
      :no_such_link => "the link has lapsed or been removed"
      :in_the_past => "the date is before the collector's today"
      :would_shorten => "the link already lasts longer than that"
      :full => "a collector holds at most {slots.capacity} objects, and as many links"
    }
  }
}

// A link as it stood when it was looked up.
pub data Link { id: LinkId, source: ObjectId, target: ObjectId, expiry: Expiry }

// Why an object is kept. The links lead from the open case to the object, and the earliest of their
// expiries is its last day. If the object is an open case itself, there are no links.
pub data Chain { open_case: ObjectId, links: List<Link> }

// An object that the calendar has freed, and the last day on which it was kept.
pub data Freed<T: Owned> { id: ObjectId, value: T, last_day: Date }

// Holds objects of type T, and the links between them.
pub type Collector<T: Owned> {
  dates: Dates,
  // Each object's value, at its node's index.
  values: List<T?> = [],
  // The number of objects that haven't been freed.
  pub readonly size: Size = 0,
}

// The collector never reads a clock, so its caller says what day it is.
pub fn Collector.new(today: Date) -> Collector<T> {
  Collector { dates: Dates.new(days.from_date(today)) }
}

pub fn Collector.today(self) -> Date { @dates.today().date() }

// Adds an object. Until a chain reaches it, its last day is today.
pub fn Collector.add(edit self, take value: T) -> ObjectId fails Refusal {
  claim if fails { identical(self, old self) }

  @object_id(@add_node(value))
}

// Adds an object that's an open case.
pub fn Collector.add_case(edit self, take value: T) -> ObjectId fails Refusal {
  claim if fails { identical(self, old self) }

  node = @add_node(value)
  @dates.open_case(node)
  @object_id(node)
}

// Makes an object an open case, if it isn't one. It's then kept indefinitely, and chains start at
// it.
pub fn Collector.open_case(edit self, id: ObjectId) fails Refusal {
  claim fails == not (old self).has(id)
  claim if fails { identical(self, old self) }

  @dates.open_case(@node(id))
}

// Closes a case, if it's open. It's then an ordinary object, which is kept only if a chain from
// another case reaches it.
pub fn Collector.close_case(edit self, id: ObjectId) fails Refusal {
  claim fails == not (old self).has(id)
  claim if fails { identical(self, old self) }

  @dates.close_case(@node(id))
}

// Adds a link from one object to another. Two objects may have any number of links between them.
pub fn Collector.link(
  edit self,
  source: ObjectId,
  target: ObjectId,
  expiry: Expiry,
) -> ignorable LinkId fails Refusal {
  claim if not ((old self).has(source) and (old self).has(target)) { fails }
  claim if expiry is :through(date) and date < (old self).today() { fails }
  claim if fails { identical(self, old self) }

  link = @dates.add_link(@node(source), @node(target), @day_to_come(expiry)) else fail :full
  @link_id(link)
}

// Makes a link last longer. An earlier expiry is refused, so that a mistaken date can't lose an
// object. To shorten a link, add a new one and remove the old.
pub fn Collector.extend(edit self, id: LinkId, expiry: Expiry) fails Refusal {
  claim if fails { identical(self, old self) }

  link = @live_link(id)
  day = @day_to_come(expiry)
  if day < @dates.graph.link(link).expiry { fail :would_shorten }
  @dates.extend_link(link, day)
}

// Removes a link. An object that's left with no chain is still kept through today.
pub fn Collector.unlink(edit self, id: LinkId) fails Refusal {
  claim if fails { identical(self, old self) }

  @dates.remove_link(@live_link(id))
}

// Moves the calendar to a date. It frees every object whose last day was before that date, and
// returns them, earliest first. Links that have lapsed go too, as do the freed objects' links.
pub fn Collector.advance(edit self, to: Date) -> List<Freed<T>> fails Refusal {
  claim fails == (to < (old self).today())
  claim if succeeds { @today() == to }
  claim if fails { identical(self, old self) }

  day = days.from_date(to)
  if day < @dates.today() { fail :in_the_past }

  var freed = List<Freed<T>>()
  for each in @dates.advance(day) {
    value = @values[Int(each.handle.index)].take() else panic("every node has a value")
    freed.push(Freed {
      id: ObjectId { handle: each.handle },
      value,
      last_day: each.last_day.date(),
    })
  }

  @size -= freed.size
  freed
}

// Lists the objects that advancing to a date would free if nothing changed, earliest first.
pub fn Collector.due_before(self, date: Date) -> List<ObjectId> {
  @dates.nodes_due.due_before(days.from_date(date)).map(item => @object_id(NodeIndex(item)))
}

pub fn Collector.has(self, id: ObjectId) -> Bool { @find(id) is not none }

// Returns the value itself and not a copy, so it can be changed in place.
pub fn Collector.get(self, id: ObjectId) -> edit T? { try @values[Int(try @find(id))] }

pub fn Collector.is_open_case(self, id: ObjectId) -> Bool {
  @find(id) is some(node) and @dates.is_open_case(node)
}

// Returns how long an object will be kept if nothing changes, or none if it has been freed.
pub fn Collector.last_day(self, id: ObjectId) -> Expiry? {
  node = try @find(id)
  max(@dates.graph.node(node).last_day, @dates.today()).expiry()
}

// Returns the chain that keeps an object longest, or one of them if there's a tie. Returns none if
// the object has been freed, or has no chain and so will be freed when the calendar next moves.
pub fn Collector.chain(self, id: ObjectId) -> Chain? {
  node = try @find(id)
  if @dates.graph.node(node).last_day == days.unreached { return none }
  links = @dates.chain(node).map(link => @describe(link))
  Chain { open_case: links.first()?.source else id, links }
}

// Returns none if the link has lapsed or been removed, or one of its ends has been freed.
pub fn Collector.get_link(self, id: LinkId) -> Link? {
  @describe(try @dates.graph.links.find(id.handle))
}

// Lists the links that leave an object, newest first. A freed object has none.
pub fn Collector.links_from(self, id: ObjectId) -> List<Link> {
  node = @find(id) else return []
  @dates.graph.outgoing(node).map(link => @describe(link))
}

// Lists the links that lead to an object, newest first. A freed object has none.
pub fn Collector.links_to(self, id: ObjectId) -> List<Link> {
  node = @find(id) else return []
  @dates.graph.incoming(node).map(link => @describe(link))
}

fn Collector.add_node(edit self, take value: T) -> NodeIndex fails Refusal {
  node = @dates.add_node() else fail :full
  if Int(node) == @values.size { @values.push(value) } else { @values[Int(node)] = value }
  @size += 1
  node
}

fn Collector.describe(self, index: LinkIndex) -> Link {
  link = @dates.graph.link(index)
  Link {
    id: @link_id(index),
    source: @object_id(link.source),
    target: @object_id(link.target),
    expiry: link.expiry.expiry(),
  }
}

fn Collector.object_id(self, node: NodeIndex) -> ObjectId {
  ObjectId { handle: @dates.graph.nodes.handle(node) }
}

fn Collector.link_id(self, link: LinkIndex) -> LinkId {
  LinkId { handle: @dates.graph.links.handle(link) }
}

fn Collector.find(self, id: ObjectId) -> NodeIndex? { @dates.graph.nodes.find(id.handle) }

fn Collector.node(self, id: ObjectId) -> NodeIndex fails Refusal {
  @find(id) else fail :no_such_object
}

fn Collector.live_link(self, id: LinkId) -> LinkIndex fails Refusal {
  @dates.graph.links.find(id.handle) else fail :no_such_link
}

fn Collector.day_to_come(self, expiry: Expiry) -> Day fails Refusal {
  day = days.from_expiry(expiry)
  if day < @dates.today() { fail :in_the_past }
  day
}
