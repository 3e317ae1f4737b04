// Two stores that were filled in the same way, so that their ids would match if anything could.
import lapse { Collector, Expiry, LinkId, ObjectId }
import ./audit { date, through }

// A store with one open case, which holds one document indefinitely.
type Region { store: Collector<Text>, case: ObjectId, document: ObjectId, hold: LinkId }

fn Region.new(store_number: u32, case_name: Str, document_name: Str) -> Region {
  var store = Collector<Text>.new(date("2027-01-08"), store_number)
  (case, document) = (store.add_case(case_name), store.add(document_name))
  hold = store.link(case, document, Expiry.indefinite())
  Region { store, case, document, hold }
}

fn north_and_south() -> (Region, Region) {
  (Region.new(1, "audit", "receipt"), Region.new(2, "appeal", "letter"))
}

test "closing another store's case frees nothing here" {
  var (north, south) = north_and_south()
  expect north.store.close_case(south.case) fails :other_store
  expect north.store.open_case(south.case) fails :other_store
  expect north.store.advance(date("2027-01-09")).map(freed => freed.value) == []
  expect north.store.is_open_case(north.case)
}

test "another store's link can't be removed or extended" {
  var (north, south) = north_and_south()
  expect north.store.unlink(south.hold) fails :other_store
  expiry = each(Expiry.indefinite(), through("2027-06-30"), through("2027-01-01"))
  expect north.store.extend(south.hold, expiry) fails :other_store
  expect north.store.last_day(north.document) == Expiry.indefinite()
}

test "a link is refused if either end is another store's" {
  var (north, south) = north_and_south()
  expiry = each(Expiry.indefinite(), through("2027-01-01"))
  expect north.store.link(north.case, south.document, expiry) fails :other_store
  expect north.store.link(south.case, north.document, expiry) fails :other_store
  expect north.store.link(south.case, south.document, expiry) fails :other_store
  expect north.store.links_from(north.case).size == 1
}

test "belonging to another store comes before having been freed" {
  var (north, south) = north_and_south()
  draft = north.store.add("draft")
  expect north.store.advance(date("2027-01-09")).map(freed => freed.id) == [draft]
  expect north.store.link(draft, south.document, Expiry.indefinite()) fails :other_store
  expect north.store.link(draft, north.document, Expiry.indefinite()) fails :no_such_object
  expect south.store.open_case(draft) fails :other_store
}

test "another store's ids find nothing, and equal none of this store's" {
  (north, south) = north_and_south()
  (store, id) = (north.store, each(south.case, south.document))
  expect not store.has(id) and not store.is_open_case(id)
  expect store.get(id) is none and store.last_day(id) is none and store.chain(id) is none
  expect store.links_from(id).is_empty() and store.links_to(id).is_empty()
  expect store.get_link(south.hold) is none
  expect north.case != south.case and north.hold != south.hold
}

test "an id belongs to its store wherever it's returned" {
  (ours, theirs) = each((u32(0), u32(4_294_967_295)), (u32(4_294_967_295), u32(0)))
  var north = Region.new(ours, "audit", "receipt"), south = Region.new(theirs, "appeal", "letter")
  chain = north.store.chain(north.document) else panic("the audit holds the receipt")
  [link] = chain.links else panic("it holds it directly")
  expect chain.open_case == north.case and link.id == north.hold
  expect link.source == north.case and link.target == north.document
  expect south.store.unlink(link.id) fails :other_store
  for id in [chain.open_case, link.source, link.target] {
    expect south.store.close_case(id) fails :other_store
  }

  north.store.close_case(north.case)
  due = north.store.due_before(date("2027-01-09"))
  expect due.size == 2 and due.has(north.case) and due.has(north.document)
  expect not due.any(id => south.store.has(id))
  expect north.store.advance(date("2027-01-09")).map(freed => freed.id) == due
}

test "a store reads its number back" {
  number = each(u32(0), 4_294_967_295)
  expect Region.new(number, "audit", "receipt").store.store_number == number
}

test "a copy keeps its number, and the ids from before it was made" {
  north = Region.new(1, "audit", "receipt")
  var practice = copy north.store
  expect practice.store_number == 1
  practice.close_case(north.case)
  expect practice.advance(date("2027-01-09")).map(freed => freed.value).sorted()
    == ["audit", "receipt"]

  expect north.store.has(north.case) and north.store.has(north.document)
}
