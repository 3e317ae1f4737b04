fn january(day: Int) -> Date { Date.of(2027, 1, day) else panic("January has that day") }

fn through(day: Int) -> Expiry { Expiry.through(january(day)) }

fn new_store() -> Collector<Text> { Collector.new(january(8), store_number: 1) }

test "an object's last day comes from the chain whose earliest expiry is latest" {
  var store = new_store()
  audit = store.add_case("audit")
  folder = store.add("folder")
  receipt = store.add("receipt")
  store.link(audit, folder, through(12))
  store.link(folder, receipt, Expiry.indefinite())
  expect store.last_day(receipt) == through(12)

  store.link(audit, receipt, through(10))
  expect store.last_day(receipt) == through(12)
  store.link(audit, receipt, through(20))
  expect store.last_day(receipt) == through(20) and store.last_day(folder) == through(12)
  expect store.last_day(audit) == Expiry.indefinite()
}

test "a link from the past is refused, and one that ends today isn't" {
  var store = new_store()
  audit = store.add_case("audit")
  receipt = store.add("receipt")
  expect store.link(audit, receipt, through(7)) fails :in_the_past
  store.link(audit, receipt, through(8))
  expect store.last_day(receipt) == through(8)
}

test "a value can be changed in place" {
  var store = new_store()
  letter = store.add("draft")
  if edit store.get(letter) is some(text) { text.add(", signed") }
  expect store.get(letter) == "draft, signed"
}

test "extending a link moves the dates behind it, as far as the next limit" {
  var store = new_store()
  audit = store.add_case("audit")
  folder = store.add("folder")
  receipt = store.add("receipt")
  hold = store.link(audit, folder, through(10))
  store.link(folder, receipt, through(20))
  store.extend(hold, Expiry.indefinite())
  expect store.last_day(folder) == Expiry.indefinite() and store.last_day(receipt) == through(20)
  expect store.extend(hold, through(31)) fails :would_shorten
}

test "a loop falls back on its next best chain, and not on itself" {
  var store = new_store()
  audit = store.add_case("audit")
  letter = store.add("letter")
  reply = store.add("reply")
  store.link(letter, reply, Expiry.indefinite())
  store.link(reply, letter, Expiry.indefinite())
  long = store.link(audit, letter, through(30))
  short = store.link(audit, reply, through(10))
  expect store.last_day(letter) == through(30) and store.last_day(reply) == through(30)

  store.unlink(long)
  expect store.last_day(letter) == through(10) and store.last_day(reply) == through(10)
  store.unlink(short)
  expect store.last_day(letter) == through(8) and store.last_day(reply) == through(8)
  expect store.unlink(short) fails :no_such_link
}

test "two cases that refer to each other are kept only while one is open" {
  var store = new_store()
  audit = store.add_case("audit")
  appeal = store.add_case("appeal")
  store.link(audit, appeal, Expiry.indefinite())
  store.link(appeal, audit, Expiry.indefinite())
  store.close_case(audit)
  expect store.last_day(audit) == Expiry.indefinite() and not store.is_open_case(audit)
  store.close_case(appeal)
  expect store.last_day(audit) == through(8) and store.last_day(appeal) == through(8)
}

fn Collector.free_before(edit self, day: Int) -> List<T> {
  var values = List<T>()
  for freed in take @advance(january(day)) { values.push(take freed.value) }
  values
}

test "an object is kept on its last day, and freed on the next" {
  var store = new_store()
  audit = store.add_case("audit")
  receipt = store.add("receipt")
  hold = store.link(audit, receipt, through(10))
  expect store.free_before(10) == [] and store.has(receipt)
  expect store.due_before(january(11)) == [receipt]
  expect store.advance(january(11))
    == [Freed { id: receipt, value: "receipt", last_day: january(10) }]

  // These take the freed slots, and the old ids mustn't find them.
  store.link(audit, store.add("invoice"), Expiry.indefinite())
  expect store.get(receipt) is none and store.last_day(receipt) is none
  expect store.link(audit, receipt, Expiry.indefinite()) fails :no_such_object
  expect store.unlink(hold) fails :no_such_link
}

test "a loop of indefinite links is freed when the link into it lapses" {
  var store = new_store()
  audit = store.add_case("audit")
  letter = store.add("letter")
  reply = store.add("reply")
  store.link(audit, letter, through(10))
  store.link(letter, letter, Expiry.indefinite())
  store.link(letter, reply, Expiry.indefinite())
  store.link(reply, letter, Expiry.indefinite())
  expect store.free_before(11).sorted() == ["letter", "reply"]
}

test "an object that loses its chain can be saved until the day ends" {
  var store = new_store()
  audit = store.add_case("audit")
  receipt = store.add("receipt")
  _ = store.add("stray")
  store.unlink(store.link(audit, receipt, Expiry.indefinite()))
  expect store.free_before(8) == []
  store.link(audit, receipt, through(9))
  expect store.free_before(9) == ["stray"]
}

test "a refusal says why" {
  expect "{Refusal.no_such_object}" == "no such object in this store"
  expect "{Refusal.no_such_link}" == "no such link in this store"
  expect "{Refusal.in_the_past}" == "the date is before the collector's today"
  expect "{Refusal.would_shorten}" == "the link already lasts longer than that"
  expect "{Refusal.full}" == "a collector holds at most 4294967295 objects, and as many links"
  expect "{Refusal.other_store}" == "the id belongs to another store"
  expect "{Refusal.not_an_open_case}" == "that object isn't an open case"
}

test "a new store is run 0" { expect new_store().run_number() == 0 }

test "the calendar can't go back" {
  var store = new_store()
  expect store.advance(january(7)) fails :in_the_past
  expect store.today() == january(8)
}

test "the calendar runs from the first date to the last" {
  first = Date { year: 0, month: 1, day: 1 }
  last = Date { year: 9999, month: 12, day: 31 }
  var store = Collector<Text>.new(first, store_number: 1)
  audit = store.add_case("audit")
  deed = store.add("deed")
  store.link(audit, deed, Expiry.through(last))
  store.link(audit, store.add("note"), Expiry.through(first))
  expect store.advance(last).map(freed => freed.last_day) == [first]
  expect store.last_day(deed) == Expiry.through(last)
    and store.last_day(audit) == Expiry.indefinite()
}

unique type Original { number: Int }

test "a value that can't be copied is handed back when it's freed" {
  var store = Collector<Original>.new(january(8), store_number: 1)
  _ = store.add(Original { number: 7 })
  expect store.free_before(9).map(original => original.number) == [7]
}

test "a steady turnover reuses the same slots" {
  var store = new_store(), link_slots = Set<LinkIndex>()
  audit = store.add_case("audit")
  for day in 8..31 {
    link_slots.add(store.live_link(store.link(audit, store.add("note"), through(day))))

    // Nothing is freed when this one lapses, so only the calendar can remove it.
    link_slots.add(store.live_link(store.link(audit, audit, through(day))))
    expect store.free_before(day + 1) == ["note"]
  }

  expect store.values.size == 2 and link_slots.size == 2
}

test "an object shows its best chain, and not its shortest" {
  var store = new_store()
  audit = store.add_case("audit")
  appeal = store.add_case("appeal")
  folder = store.add("folder")
  receipt = store.add("receipt")
  expect store.chain(receipt) is none

  store.link(audit, receipt, through(10))
  first = store.link(appeal, folder, through(20))
  second = store.link(folder, receipt, Expiry.indefinite())
  links: List<Link> = [
    Link { id: first, source: appeal, target: folder, expiry: through(20) },
    Link { id: second, source: folder, target: receipt, expiry: Expiry.indefinite() },
  ]

  expect store.chain(receipt) == Chain { open_case: appeal, links }
  expect store.chain(appeal) == Chain { open_case: appeal, links: [] }
}

test "a save has each object and link at its slot, and the links' order" {
  var store = new_store()
  (_, audit) = (store.add("draft"), store.add_case("audit"))
  first = store.link(audit, audit, through(10))
  store.link(audit, audit, through(11))
  store.unlink(first)
  store.link(audit, audit, Expiry.indefinite())
  expect store.free_before(9) == ["draft"]

  link = snapshot.Link {
    run: 0,
    generation: 1,
    source: 1,
    target: 1,
    expiry: days.from_date(january(11)),
  }

  expect snapshot.read(store.save(text => copy text.bytes)) == Snapshot {
    store_number: 1,
    run: 0,
    today: days.from_date(january(9)),
    objects: [
      none,
      snapshot.Object { run: 0, generation: 1, is_open_case: true, value: copy "audit".bytes },
    ],
    links: [snapshot.Link { ..link, generation: 3, expiry: days.forever }, link],
    link_order: [1, 0],
  }
}
