import lapse { Collector, LinkId, ObjectId }
import ./audit { Audit, date }
import ./slips { slips }

test "each id has its own text, which reads back as an equal id" {
  ours = Audit.new()
  texts = ours.objects().map(id => "{id}") + ours.links().map(id => "{id}")
  expect Set.of(texts).size == 8
  for id in ours.objects() {
    expect ObjectId.parse("{id}") == id and LinkId.parse("{id}") is none
  }

  for id in ours.links() {
    expect LinkId.parse("{id}") == id and ObjectId.parse("{id}") is none
  }
}

// Callers have written these down, so they can't change.
test "the texts of ids are the ones that earlier versions gave" {
  ours = Audit.new()
  expect "{ours.letter}" == "obj-00000001-00000000-00000002-00000001-69fc"
  expect "{ours.letter_to_receipt}" == "lnk-00000001-00000000-00000003-00000001-fa43"
}

test "an id that's read from text still belongs to its store" {
  audit = ObjectId.parse("{Audit.new().audit}") else panic("that's an id's text")
  var other = Collector<Text>.new(date("2027-01-08"), store_number: 2)
  _ = other.add_case("appeal")
  expect other.close_case(audit) fails :other_store
}

test "a text with a space around it reads as none, and so does an empty one" {
  audit = Audit.new().audit
  text = each(" {audit}", "{audit} ", "{audit}\n", "{audit}".upper_ascii(), "")
  expect ObjectId.parse(text) is none and LinkId.parse(text) is none
}

test "an id that's retyped with a slip reads as none" {
  ours = Audit.new()
  for text in slips("{ours.audit}") + slips("{ours.audit_to_receipt}") {
    expect ObjectId.parse(text) is none and LinkId.parse(text) is none
  }
}
