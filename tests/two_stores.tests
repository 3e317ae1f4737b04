// Two stores that were filled in the same way, so that their ids would match if anything could.
import lapse { Collector, LinkId, ObjectId }
import time { Date }

fn date(text: Str) -> Date { Date.parse(text) else panic("{text} isn't a date") }

// A store with one open case, which holds one document indefinitely.
type Region { store: Collector<Text>, case: ObjectId, document: ObjectId, hold: LinkId }

fn Region.new(store_number: u32, case_name: Str, document_name: Str) -> Region {
  var store = Collector<Text>.new(date("2027-01-08"), store_number)
  (case, document) = (store.add_case(case_name), store.add(document_name))
  hold = store.link(case, document, :indefinite)
  Region { store, case, document, hold }
}

test "closing another store's case frees nothing here" {
  var north = Region.new(1, "audit", "receipt")
  south = Region.new(2, "appeal", "letter")
  north.store.close_case(south.case) catch _ {}
  expect north.store.advance(date("2027-01-09")).map(freed => freed.value) == []
  expect north.store.is_open_case(north.case)
}

test "a store reads its number back" {
  number = each(u32(0), 4_294_967_295)
  expect Region.new(number, "audit", "receipt").store.store_number == number
}

test "a copy keeps its number, and the ids from before it was made" {
  north = Region.new(1, "audit", "receipt")
  var practice = copy north.store
  expect practice.store_number == 1
  practice.close_case(north.case)
  expect practice.advance(date("2027-01-09")).map(freed => freed.value).sorted()
    == ["audit", "receipt"]

  expect north.store.has(north.case) and north.store.has(north.document)
}
