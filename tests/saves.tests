import lapse { Collector, Expiry, LinkId, LoadRefusal, ObjectId }
import ./audit { Audit, date, load, save, through }

test "a loaded store answers as the saved one did" {
  ours = Audit.new()
  store = load(save(ours.store), 1)
  expect store.store_number == 1 and store.run_number() == 1
  expect store.today() == date("2027-01-08") and store.size == 4
  expect store.objects().size == 4 and ours.objects().all(id => store.objects().has(id))
  expect store.open_cases() == [ours.audit]
  expect ours.objects().filter_map(id => store.get(id)) == ["audit", "receipt", "letter", "draft"]
  expect store.last_day(ours.receipt) == through("2027-06-30")
  expect store.last_day(ours.letter) == through("2027-06-30")

  chain = store.chain(ours.letter) else panic("the audit keeps the letter")
  expect chain.open_case == ours.audit
  expect chain.links.map(link => link.id) == [ours.audit_to_receipt, ours.receipt_to_letter]
  expect store.chain(ours.draft) is none and store.last_day(ours.draft) == through("2027-01-08")
  expect ours.store.run_number() == 0
}

test "a loaded store goes on as the saved one would have, and apart from it" {
  ours = Audit.new()
  var store = load(save(ours.store), 1)
  store.unlink(ours.audit_to_receipt)
  for id in [ours.receipt, ours.letter] {
    expect store.last_day(id) == through("2027-03-31")
    expect ours.store.last_day(id) == through("2027-06-30")
  }

  freed = store.advance(date("2027-04-01")).map(each => (each.value, "{each.last_day}"))
  expect freed[0] == ("draft", "2027-01-08")
  expect freed[1..].sorted() == [("letter", "2027-03-31"), ("receipt", "2027-03-31")]
  expect store.objects() == [ours.audit]
}

test "links stay newest first and old ids stay gone, through reused slots and two loads" {
  var ours = Audit.new()
  expect ours.store.advance(date("2027-01-09")).map(freed => freed.id) == [ours.draft]
  ours.store.unlink(ours.audit_to_receipt)
  memo = ours.store.add("memo")
  ours.store.link(ours.audit, memo, Expiry.indefinite())

  var first = load(save(ours.store), 1)
  expect first.links_from(ours.audit).map(link => link.target) == [memo, ours.letter]
  notes = List.filled_by(100, n => first.add("note {n}"))
  holds = notes.map(note => first.link(memo, note, Expiry.indefinite()))
  for store in [first, load(save(first), 2)] {
    expect store.links_from(ours.audit).map(link => link.target) == [memo, ours.letter]
    expect store.get(ours.draft) is none and store.get_link(ours.audit_to_receipt) is none
    expect store.size == 104
    for n in 0..100 {
      expect store.get(notes[n]) == "note {n}" and store.get_link(holds[n])?.target == notes[n]
    }
  }
}

test "an id that the save never knew closes nothing" {
  var ours = Audit.new()
  behind = save(ours.store)
  lost_case = ours.store.add_case("appeal")
  texts = ("{lost_case}", "{ours.store.link(lost_case, ours.receipt, Expiry.indefinite())}")

  var store = load(behind, 1)
  inquiry = store.add_case("inquiry")
  hold = store.link(inquiry, ours.receipt, Expiry.indefinite())
  appeal = ObjectId.parse(texts.0) else panic("that's an object's id")
  citation = LinkId.parse(texts.1) else panic("that's a link's id")
  expect appeal != inquiry and citation != hold
  expect store.close_case(appeal) fails :no_such_object
  expect store.unlink(citation) fails :no_such_link
  expect store.is_open_case(inquiry) and store.last_day(ours.receipt) == Expiry.indefinite()

  var again = load(behind, 2)
  _ = again.add_case("review")
  expect not again.has(appeal) and not again.has(inquiry)
}

test "an id's text is the same after a load, and a copy keeps its run" {
  ours = Audit.new()
  var store = load(save(ours.store), 7)
  expect store.open_cases().map(id => "{id}") == ["{ours.audit}"]
  memo = store.add("memo")
  expect ObjectId.parse("{memo}") == memo

  var practice = copy store
  practice.close_case(ours.audit)
  expect practice.run_number() == 7 and store.is_open_case(ours.audit)
}

fn no_letters(bytes: [u8]) -> Text? {
  text = try bytes.utf8()
  if text == "letter" { none } else { text }
}

test "a run number has to be greater than the save's, and that comes before the values" {
  first = save(Audit.new().store)
  expect load(first, 0) fails :stale_run(0)
  second = save(load(first, 7))
  expect load(second, 7) fails :stale_run(7)
  expect load(second, 3) fails :stale_run(7)
  expect load(second, 4_294_967_295).run_number() == 4_294_967_295
  expect Collector<Text>.load(second, 8, no_letters) fails :rejected_value
  expect Collector<Text>.load(second, 7, no_letters) fails :stale_run(7)
}

fn expect_damaged(bytes: [u8]) {
  for run_number in [u32(0), 1] {
    expect Collector<Text>.load(bytes, run_number, _ => panic("nothing is read")) fails :damaged
  }
}

test "a save that's cut off, or has a byte added or changed, is refused as damaged" {
  whole = save(Audit.new().store)
  for size in 0..whole.size { expect_damaged(whole[..size]) }
  byte = u8(each(0..256))
  for at in 0..=whole.size { expect_damaged(concat([whole[..at], [byte], whole[at..]])) }
  for at, was in whole {
    if byte != was {
      expect_damaged(concat([whole[..at], [byte], whole[at + 1..]]))
    }
  }
}

test "an empty store with the last number and the last date loads" {
  store = load(save(Collector<Text>.new(date("9999-12-31"), store_number: 4_294_967_295)), 1)
  expect store.store_number == 4_294_967_295 and store.today() == date("9999-12-31")
  expect store.size == 0 and store.objects().is_empty()
}

test "an empty value and a very long one load" {
  var store = Collector<Text>.new(date("2027-01-08"), store_number: 1)
  text = "reçu\r\ndéjà\nété, noël".repeat(50_000)
  expect text.char_count() == 1_000_000
  (empty, long) = (store.add(""), store.add(text))
  loaded = load(save(store), 1)
  expect loaded.get(empty) == "" and loaded.get(long) == text
}

unique type Original { number: u8 }

test "a value that can't be copied is saved and loaded" {
  var store = Collector<Original>.new(date("2027-01-08"), store_number: 1)
  deed = store.add(Original { number: 7 })
  bytes = store.save(original => [original.number])
  loaded = Collector<Original>.load(bytes, 1, value => Original { number: try value.first() })
  expect loaded.get(deed)?.number == 7
}

test "a refused load says why" {
  expect "{LoadRefusal.damaged}" == "the bytes aren't a whole, undamaged save"
  expect "{LoadRefusal.stale_run(7)}"
    == "the run number has to be greater than the save's, which is 7"
  expect "{LoadRefusal.rejected_value}" == "the reader rejected a value in the save"
}

test "an id from a later run finds nothing in an earlier one" {
  behind = save(Audit.new().store)
  var later = load(behind, 5), earlier = load(behind, 3)
  (appeal, inquiry) = (later.add_case("appeal"), earlier.add_case("inquiry"))
  for store in [earlier, load(save(earlier), 4), load(save(earlier), 6)] {
    expect not store.has(appeal) and store.has(inquiry)
  }
}
