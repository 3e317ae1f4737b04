// The words that the collector's claims use. None of this is compiled.
part of lapse

// Chains

// Whether this chain starts at an open case, is made of links that exist and join up, and ends at
// this object.
pub spec fn Collector.is_chain(self, chain: Chain, id: ObjectId) -> Bool {
  @is_open_case(chain.open_case)
    and (every i, link in chain.links {
      @get_link(link.id) == link and link.source == chain.stop(i)
    })
    and id == chain.stop(chain.links.size)
}

// The object that a chain has got to after some of its links.
spec fn Chain.stop(self, count: Int) -> ObjectId {
  if 0 < count <= @links.size { @links[count - 1].target } else { @open_case }
}

// Whether a chain is complete until then.
pub spec fn Chain.lasts(self, until: Expiry) -> Bool {
  every link in @links { link.expiry.lasts(until) }
}

// Whether some chain reaches an object. The claims on `chain` show that this is what it means.
pub spec fn Collector.is_reached(self, id: ObjectId) -> Bool {
  @has(id) and @dates.graph.day(id.handle.index) != days.unreached
}

// Whether a group of objects has no open case, and no link from outside it that lasts until a date.
pub spec fn Collector.is_cut_off(self, group: [ObjectId], date: Date) -> Bool {
  (every id in group { not @is_open_case(id) }) and every id: LinkId {
    if @get_link(id) is some(link) and group.has(link.target) and not group.has(link.source) {
      not link.expiry.lasts(Expiry.through(date))
    }
  }
}

// What a call leaves alone

// Whether it's the same day, and the same objects hold the same values.
pub spec fn Collector.has_objects_of(self, before: Collector<T>) -> Bool {
  @today() == before.today()
    and @size == before.size
    and every id: ObjectId { @has_same_object(before, id) }
}

pub spec fn Collector.has_same_object(self, before: Collector<T>, id: ObjectId) -> Bool {
  @has(id) == before.has(id) and identical(@get(id), before.get(id))
}

pub spec fn Collector.has_cases_of(self, before: Collector<T>) -> Bool {
  every id: ObjectId { @is_open_case(id) == before.is_open_case(id) }
}

pub spec fn Collector.has_other_cases_of(self, before: Collector<T>, changed: ObjectId) -> Bool {
  every id: ObjectId {
    id == changed or @is_open_case(id) == before.is_open_case(id)
  }
}

pub spec fn Collector.has_links_of(self, before: Collector<T>) -> Bool {
  every id: LinkId { @get_link(id) == before.get_link(id) }
}

pub spec fn Collector.has_other_links_of(self, before: Collector<T>, changed: LinkId) -> Bool {
  every id: LinkId { id == changed or @get_link(id) == before.get_link(id) }
}

// Adding

// There's room until every one of the four billion slots is in use, or has been used two billion
// times.
pub spec fn Collector.has_room_for_object(self) -> Bool { not @dates.graph.nodes.is_full() }

pub spec fn Collector.has_room_for_link(self) -> Bool { not @dates.graph.links.is_full() }

// Whether the only change is an object with this value, under an id that's new.
pub spec fn Collector.has_added(self, before: Collector<T>, id: ObjectId, value: T) -> Bool {
  not before.has_issued(id)
    and id.run_number() == @run_number()
    and @has(id)
    and identical(@get(id), some(value))
    and @size == before.size + 1
    and @today() == before.today()
    and (every other: ObjectId { other == id or @has_same_object(before, other) })
    and @has_other_cases_of(before, id)
    and @has_links_of(before)
}

// Advancing

pub spec fn Collector.is_due_before(self, id: ObjectId, date: Date) -> Bool {
  @last_day(id) is some(last) and not last.lasts(Expiry.through(date))
}

// Whether these objects are all different, and in the order of their last days.
pub spec fn Collector.lists_earliest_first(self, ids: [ObjectId]) -> Bool {
  every j in 0..ids.size {
    every i in 0..j {
      ids[i] != ids[j]
        and @last_day(ids[i]) is some(earlier)
        and @last_day(ids[j]) is some(later)
        and later.lasts(earlier)
    }
  }
}

// Whether just the objects that were due before a date have gone, and just the links that lapsed
// before it or lost an end.
pub spec fn Collector.has_kept_through(self, before: Collector<T>, date: Date) -> Bool {
  (every id: ObjectId {
    if before.is_due_before(id, date) {
      not @has(id)
    } else {
      @has_same_object(before, id) and @last_day(id) == before.last_day(id)
    }
  })
    and @has_cases_of(before)
    and every id: LinkId {
      @get_link(id)
        == if before.get_link(id) is some(link)
            and link.expiry.lasts(Expiry.through(date))
            and @has(link.source)
            and @has(link.target) {
              some(link)
            } else {
              none
            }
    }
}

// Whether each object that has gone is listed once, with its value and last day, earliest first.
pub spec fn Collector.reports_advance(self, before: Collector<T>, freed: [Freed<T>]) -> Bool {
  @size == before.size - freed.size
    and (every each in freed {
      not @has(each.id)
        and identical(before.get(each.id), some(each.value))
        and before.last_day(each.id) == Expiry.through(each.last_day)
    })
    and (every id: ObjectId {
      if before.has(id) and not @has(id) {
        any each in freed { each.id == id }
      }
    })
    and every j in 0..freed.size {
      every i in 0..j {
        freed[i].id != freed[j].id and freed[i].last_day <= freed[j].last_day
      }
    }
}

// The earlier name of `reports_advance`, which importers' claims may use.
pub spec fn Collector.reports_losses(self, before: Collector<T>, freed: [Freed<T>]) -> Bool {
  @reports_advance(before, freed)
}

// Withdrawing

// Whether the objects that are left are as they were, and just the links that lost an end have
// gone.
pub spec fn Collector.has_only_lost_objects(self, before: Collector<T>) -> Bool {
  (every id: ObjectId { not @has(id) or @has_same_object(before, id) }) and every id: LinkId {
    @get_link(id)
      == if before.get_link(id) is some(link) and @has(link.source) and @has(link.target) {
        some(link)
      } else {
        none
      }
  }
}

// Whether each object that has gone is listed once, with its value, and today as its last day.
pub spec fn Collector.reports_withdrawal(self, before: Collector<T>, freed: [Freed<T>]) -> Bool {
  @size == before.size - freed.size
    and freed.all_distinct(each => each.id)
    and (every each in freed {
      @has_freed(each.id)
        and identical(before.get(each.id), some(each.value))
        and each.last_day == before.today()
    })
    and every id: ObjectId {
      if before.has(id) and not @has(id) {
        any each in freed { each.id == id }
      }
    }
}

// Ids

// Whether an id belongs to this store's number. What it stood for may have gone.
pub spec fn Collector.owns(self, id: ObjectId) -> Bool { id.store_number == @store_number }

pub spec fn Collector.owns_link(self, id: LinkId) -> Bool { id.store_number == @store_number }

// The run in which an id was given out.
pub spec fn ObjectId.run_number(self) -> u32 { @handle.run }

pub spec fn LinkId.run_number(self) -> u32 { @handle.run }

// Whether an id is one that the collector has given out, or one of another run, and so one that it
// will never give out from now on.
pub spec fn Collector.has_issued(self, id: ObjectId) -> Bool { @has(id) or @has_freed(id) }

pub spec fn Collector.has_freed(self, id: ObjectId) -> Bool {
  @owns(id) and @dates.graph.nodes.has_spent(id.handle)
}

pub spec fn Collector.has_issued_link(self, id: LinkId) -> Bool {
  (@owns_link(id) and @dates.graph.links.finds(id.handle)) or @has_dropped(id)
}

pub spec fn Collector.has_dropped(self, id: LinkId) -> Bool {
  @owns_link(id) and @dates.graph.links.has_spent(id.handle)
}

// Whether each slot is at least as far on as it was, so that no old id can come back into use.
pub spec fn Collector.remembers_ids_of(self, before: Collector<T>) -> Bool {
  @dates.graph.nodes.is_no_younger_than(before.dates.graph.nodes)
    and @dates.graph.links.is_no_younger_than(before.dates.graph.links)
}

// Whether this is how callers see one of the engine's links.
spec fn Collector.describes(self, link: Link, index: LinkIndex) -> Bool {
  graph = @dates.graph
  @owns_link(link.id)
    and @owns(link.source)
    and @owns(link.target)
    and link.id.handle.index == index
    and graph.links.finds(link.id.handle)
    and link.source.handle.index == graph.source(index)
    and graph.nodes.finds(link.source.handle)
    and link.target.handle.index == graph.target(index)
    and graph.nodes.finds(link.target.handle)
    and days.from_expiry(link.expiry) == graph.expiry(index)
}

// Whether there's a value for each of a graph's nodes and no others, and `size` counts them.
spec fn is_in_step<T: Owned>(values: [T?], size: Size, graph: Graph) -> Bool {
  values.size == graph.nodes.extent()
    and size == graph.nodes.count()
    and every at, value in values { (value is not none) == graph.has_node(NodeIndex(at)) }
}

// Whether they would be in step, but for the values of these removed nodes.
spec fn is_behind_by<T: Owned>(values: [T?], size: Size, graph: Graph, removed: [Removed]) -> Bool {
  values.size == graph.nodes.extent()
    and size == graph.nodes.count() + removed.size
    and removed.all_distinct(each => each.handle.index)
    and (every each in removed {
      values.get(Int(each.handle.index)) is some(some(_)) and not graph.has_node(each.handle.index)
    })
    and every at, value in values {
      (value is not none) == graph.has_node(NodeIndex(at))
        or any each in removed { Int(each.handle.index) == at }
    }
}

// Whether the values of the first of the removed nodes have moved to `freed`, and no others have.
spec fn has_moved<T: Owned>(
  before: [T?],
  after: [T?],
  removed: [Removed],
  freed: [Freed<T>],
) -> Bool {
  after.size == before.size
    and freed.size <= removed.size
    and (every i, each in freed {
      index = Int(removed[i].handle.index)
      each.id.handle == removed[i].handle
        and days.from_date(each.last_day) == removed[i].last_day
        and index < before.size
        and identical(before[index], some(each.value))
        and after[index] is none
    })
    and every index in 0..after.size {
      identical(after[index], before[index])
        or any i in 0..freed.size { Int(removed[i].handle.index) == index }
    }
}

// Saves

// Whether two stores have the same number, today, objects, values, cases, links and last days,
// under the same ids. Which chain is shown may differ, but not whether there is one.
pub spec fn Collector.answers_as(self, other: Collector<T>) -> Bool {
  @store_number == other.store_number
    and @has_objects_of(other)
    and @has_cases_of(other)
    and @has_links_of(other)
    and every id: ObjectId {
      @last_day(id) == other.last_day(id) and @is_reached(id) == other.is_reached(id)
    }
}

// Whether each slot holds the same value in both, or none.
internal spec fn Collector.has_values_of(self, other: Collector<T>) -> Bool {
  @values.size == other.values.size
    and every i, value in @values { identical(value, other.values[i]) }
}

// Whether a snapshot has this store's number and today, and just its objects, cases and links.
internal spec fn Collector.is_described_by(self, saved: Snapshot) -> Bool {
  graph = @dates.graph
  saved.store_number == @store_number
    and saved.today == @dates.today()
    and saved.objects.size == @values.size
    and (every node: NodeIndex {
      is_saved_node(graph, saved, node)
        and dates.is_open(graph, node) == (saved.object(u32(node))?.is_open_case == true)
    })
    and every link: LinkIndex { is_saved_link(graph, saved, link) }
}

// Whether a slot is vacant in both, or in use under the same id.
spec fn is_saved_node(graph: Graph, saved: Snapshot, node: NodeIndex) -> Bool {
  object = saved.object(u32(node)) else return not graph.has_node(node)
  graph.has_node(node)
    and graph.nodes.generation(node) == object.generation
    and graph.nodes.run_of(node) == object.run
}

spec fn is_saved_link(graph: Graph, saved: Snapshot, index: LinkIndex) -> Bool {
  link = saved.link(u32(index)) else return not graph.has_link(index)
  graph.has_link(index)
    and graph.links.generation(index) == link.generation
    and graph.links.run_of(index) == link.run
    and graph.source(index) == NodeIndex(link.source)
    and graph.target(index) == NodeIndex(link.target)
    and graph.expiry(index) == link.expiry
}

// Whether there's a value for each of a snapshot's objects, and no others.
spec fn has_slots_of<T: Owned>(values: [T?], saved: Snapshot) -> Bool {
  values.size == saved.objects.size
    and every i, value in values { (value is none) == (saved.objects[i] is none) }
}

spec fn has_only_filled<T: Plain>(after: slots.Slots<T>, before: slots.Slots<T>) -> Bool {
  after.run == before.run and after.extent() == before.extent()
}
