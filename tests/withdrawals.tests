import lapse { Collector, Expiry, Freed, LinkId, ObjectId }
import ./audit { date, load, save, through }

// An audit that was opened by mistake, with a receipt and a letter that refer to each other. The
// appeal holds the notice through today, and nothing holds the draft.
type Office {
  store: Collector<Text>,
  audit: ObjectId,
  appeal: ObjectId,
  receipt: ObjectId,
  letter: ObjectId,
  notice: ObjectId,
  draft: ObjectId,
  // The first is the link from the audit to the receipt.
  audit_links: List<LinkId>,
}

fn Office.new() -> Office {
  var store = Collector<Text>.new(date("2027-01-08"), store_number: 1)
  (audit, appeal) = (store.add_case("audit"), store.add_case("appeal"))
  (receipt, letter) = (store.add("receipt"), store.add("letter"))
  (notice, draft) = (store.add("notice"), store.add("draft"))
  audit_links: List<LinkId> = [
    store.link(audit, receipt, through("2027-06-30")),
    store.link(receipt, letter, Expiry.indefinite()),
    store.link(letter, receipt, Expiry.indefinite()),
  ]

  store.link(appeal, notice, through("2027-01-08"))
  Office { store, audit, appeal, receipt, letter, notice, draft, audit_links }
}

fn freed_today(id: ObjectId, value: Str) -> Freed<Text> {
  Freed { id, value, last_day: date("2027-01-08") }
}

fn by_value(freed: [Freed<Text>]) -> List<Freed<Text>> { freed.sorted_by(each => each.value[..]) }

fn Office.withdraw_audit(edit self) -> List<Freed<Text>> { by_value(@store.withdraw(@audit)) }

fn Office.advance(edit self) -> List<Freed<Text>> { by_value(@store.advance(date("2027-01-09"))) }

fn Office.whole_audit(self) -> List<Freed<Text>> {
  [freed_today(@audit, "audit"), freed_today(@letter, "letter"), freed_today(@receipt, "receipt")]
}

fn Office.names(self, ids: [ObjectId]) -> List<Text> {
  ids.map(id => @store.get(id) else panic("it's in the store")).sorted()
}

test "a withdrawal frees the case and its documents at once" {
  var office = Office.new()
  expect office.withdraw_audit() == office.whole_audit()

  store = office.store
  for id in [office.audit, office.receipt, office.letter] {
    expect not store.has(id) and store.get(id) is none and store.last_day(id) is none
  }

  expect office.audit_links.all(id => store.get_link(id) is none)
  expect store.today() == date("2027-01-08") and store.size == 3
  expect office.names(store.objects()) == ["appeal", "draft", "notice"]
  expect store.open_cases() == [office.appeal]
}

test "what was withdrawn doesn't come due, and the rest still does" {
  var office = Office.new()
  _ = office.withdraw_audit()
  expect office.names(office.store.due_before(date("2027-01-09"))) == ["draft", "notice"]
  expect office.advance()
    == [freed_today(office.draft, "draft"), freed_today(office.notice, "notice")]
}

test "an object with no chain neither saves a document nor goes with it" {
  var office = Office.new()
  draft = office.draft
  office.store.link(draft, office.receipt, Expiry.indefinite())
  expect office.withdraw_audit() == office.whole_audit()
  expect office.store.has(draft)
  expect office.store.links_from(draft).is_empty() and office.store.links_to(draft).is_empty()

  office.store.link(office.appeal, draft, through("2027-12-31"))
  expect office.store.last_day(draft) == through("2027-12-31")
  expect office.store.advance(date("2027-12-31")).map(freed => freed.id) == [office.notice]
  expect office.store.advance(date("2028-01-01")).map(freed => freed.id) == [draft]
}

test "a document that was detached earlier in the day stays until tomorrow" {
  var office = Office.new()
  office.store.unlink(office.audit_links[0])
  expect office.withdraw_audit() == [freed_today(office.audit, "audit")]
  expect office.store.last_day(office.receipt) == through("2027-01-08")
  expect office.store.last_day(office.letter) == through("2027-01-08")
  expect office.advance().map(freed => freed.value) == ["draft", "letter", "notice", "receipt"]
}

test "only an open case of this store can be withdrawn" {
  var office = Office.new()
  expect office.store.withdraw(office.receipt) fails :not_an_open_case
  office.store.close_case(office.audit)
  closed = save(office.store)
  expect office.store.withdraw(office.audit) fails :not_an_open_case
  expect office.store.size == 6 and save(office.store) == closed

  office.store.open_case(office.audit)
  expect office.withdraw_audit() == office.whole_audit()
  expect office.store.withdraw(office.audit) fails :no_such_object

  var other = Collector<Text>.new(date("2027-01-08"), store_number: 2)
  expect other.withdraw(office.appeal) fails :other_store
}

test "only a save from before a withdrawal still holds the papers" {
  var office = Office.new()
  before = save(office.store)
  _ = office.withdraw_audit()
  expect before.contains("receipt") and not save(office.store).contains("receipt")

  for n in 0..100 { _ = office.store.add("note {n}") }
  later = load(save(office.store), 1)
  expect later.size == 103
  expect not [office.audit, office.receipt, office.letter].any(id => later.has(id))

  office.store = load(before, 2)
  expect office.store.is_open_case(office.audit)
  expect office.withdraw_audit() == office.whole_audit()
}

test "a document that another open case leads to stays, for as long as that case keeps it" {
  var office = Office.new()
  expiry = each(through("2027-01-08"), through("2027-03-31"), Expiry.indefinite())
  office.store.link(office.appeal, office.letter, expiry)
  office.store.link(office.audit, office.draft, Expiry.indefinite())
  expect office.withdraw_audit()
    == [freed_today(office.audit, "audit"), freed_today(office.draft, "draft")]

  for id in [office.letter, office.receipt] {
    expect office.store.last_day(id) == expiry
    expect office.store.chain(id)?.open_case == office.appeal
  }
}

test "another open case that the withdrawn one leads to stays, with its documents" {
  var office = Office.new()
  office.store.link(office.letter, office.appeal, Expiry.indefinite())
  expect office.withdraw_audit() == office.whole_audit()
  expect office.store.open_cases() == [office.appeal] and office.store.has(office.notice)
  expect office.store.links_to(office.appeal).is_empty()
}

test "a case that another open case leads to is only closed" {
  var office = Office.new()
  office.store.link(office.notice, office.audit, Expiry.indefinite())
  expect office.withdraw_audit() == []
  expect office.store.size == 6 and office.store.open_cases() == [office.appeal]
  expect office.store.last_day(office.letter) == through("2027-01-08")
}
