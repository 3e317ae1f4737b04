// Two stores that were filled in the same way, so that their ids would match if anything could.
import lapse { Collector, LinkId, ObjectId }
import time { Date }

fn date(text: Str) -> Date { Date.parse(text) else panic("{text} isn't a date") }

// A store with one open case, which holds one document indefinitely.
type Region { store: Collector<Text>, case: ObjectId, document: ObjectId, hold: LinkId }

fn Region.new(case_name: Str, document_name: Str) -> Region {
  var store = Collector<Text>.new(date("2027-01-08"))
  (case, document) = (store.add_case(case_name), store.add(document_name))
  hold = store.link(case, document, :indefinite)
  Region { store, case, document, hold }
}

test "closing another store's case frees nothing here" {
  var north = Region.new("audit", "receipt")
  south = Region.new("appeal", "letter")
  north.store.close_case(south.case) catch _ {}
  expect north.store.advance(date("2027-01-09")).map(freed => freed.value) == []
  expect north.store.is_open_case(north.case)
}
