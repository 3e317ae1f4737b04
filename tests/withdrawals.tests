import lapse { Collector, Expiry, Freed, LinkId, ObjectId }
import ./audit { date, load, save, through }

// An audit that was opened by mistake, with a receipt and a letter that refer to each other. The
// appeal holds the notice through today, and nothing holds the draft.
type MistakenAudit {
  store: Collector<Text>,
  audit: ObjectId,
  appeal: ObjectId,
  receipt: ObjectId,
  letter: ObjectId,
  notice: ObjectId,
  draft: ObjectId,
  // The first is the link from the audit to the receipt.
  audit_links: List<LinkId>,
}

fn MistakenAudit.new() -> MistakenAudit {
  var store = Collector<Text>.new(date("2027-01-08"), store_number: 1)
  (audit, appeal) = (store.add_case("audit"), store.add_case("appeal"))
  (receipt, letter) = (store.add("receipt"), store.add("letter"))
  (notice, draft) = (store.add("notice"), store.add("draft"))
  audit_links: List<LinkId> = [
    store.link(audit, receipt, through("2027-06-30")),
    store.link(receipt, letter, Expiry.indefinite()),
    store.link(letter, receipt, Expiry.indefinite()),
  ]

  store.link(appeal, notice, through("2027-01-08"))
  MistakenAudit { store, audit, appeal, receipt, letter, notice, draft, audit_links }
}

fn freed_today(id: ObjectId, value: Str) -> Freed<Text> {
  Freed { id, value, last_day: date("2027-01-08") }
}

fn by_value(freed: [Freed<Text>]) -> List<Freed<Text>> { freed.sorted_by(each => each.value[..]) }

fn MistakenAudit.withdraw_audit(edit self) -> List<Freed<Text>> {
  by_value(@store.withdraw(@audit))
}

fn MistakenAudit.advance(edit self) -> List<Freed<Text>> {
  by_value(@store.advance(date("2027-01-09")))
}

fn MistakenAudit.whole_audit(self) -> List<Freed<Text>> {
  [freed_today(@audit, "audit"), freed_today(@letter, "letter"), freed_today(@receipt, "receipt")]
}

fn MistakenAudit.names(self, ids: [ObjectId]) -> List<Text> {
  ids.map(id => @store.get(id) else panic("it's in the store")).sorted()
}

test "a withdrawal frees the case and its documents at once" {
  var ours = MistakenAudit.new()
  expect ours.withdraw_audit() == ours.whole_audit()

  store = ours.store
  for id in [ours.audit, ours.receipt, ours.letter] {
    expect not store.has(id) and store.get(id) is none and store.last_day(id) is none
  }

  expect ours.audit_links.all(id => store.get_link(id) is none)
  expect store.today() == date("2027-01-08") and store.size == 3
  expect ours.names(store.objects()) == ["appeal", "draft", "notice"]
  expect store.open_cases() == [ours.appeal]
}

test "what was withdrawn doesn't come due, and the rest still does" {
  var ours = MistakenAudit.new()
  _ = ours.withdraw_audit()
  expect ours.names(ours.store.due_before(date("2027-01-09"))) == ["draft", "notice"]
  expect ours.advance() == [freed_today(ours.draft, "draft"), freed_today(ours.notice, "notice")]
}

test "an object with no chain neither saves a document nor goes with it" {
  var ours = MistakenAudit.new()
  draft = ours.draft
  ours.store.link(draft, ours.receipt, Expiry.indefinite())
  expect ours.withdraw_audit() == ours.whole_audit()
  expect ours.store.has(draft)
  expect ours.store.links_from(draft).is_empty() and ours.store.links_to(draft).is_empty()

  ours.store.link(ours.appeal, draft, through("2027-12-31"))
  expect ours.store.last_day(draft) == through("2027-12-31")
  expect ours.store.advance(date("2027-12-31")).map(freed => freed.id) == [ours.notice]
  expect ours.store.advance(date("2028-01-01")).map(freed => freed.id) == [draft]
}

test "a document that was detached earlier in the day stays until tomorrow" {
  var ours = MistakenAudit.new()
  ours.store.unlink(ours.audit_links[0])
  expect ours.withdraw_audit() == [freed_today(ours.audit, "audit")]
  expect ours.store.last_day(ours.receipt) == through("2027-01-08")
  expect ours.store.last_day(ours.letter) == through("2027-01-08")
  expect ours.advance().map(freed => freed.value) == ["draft", "letter", "notice", "receipt"]
}

test "only an open case of this store can be withdrawn" {
  var ours = MistakenAudit.new()
  expect ours.store.withdraw(ours.receipt) fails :not_an_open_case
  ours.store.close_case(ours.audit)
  closed = save(ours.store)
  expect ours.store.withdraw(ours.audit) fails :not_an_open_case
  expect ours.store.size == 6 and save(ours.store) == closed

  ours.store.open_case(ours.audit)
  expect ours.withdraw_audit() == ours.whole_audit()
  expect ours.store.withdraw(ours.audit) fails :no_such_object

  var other = Collector<Text>.new(date("2027-01-08"), store_number: 2)
  expect other.withdraw(ours.appeal) fails :other_store
}

test "only a save from before a withdrawal still holds the papers" {
  var ours = MistakenAudit.new()
  before = save(ours.store)
  _ = ours.withdraw_audit()
  expect before.contains("receipt") and not save(ours.store).contains("receipt")

  for n in 0..100 { _ = ours.store.add("note {n}") }
  later = load(save(ours.store), 1)
  expect later.size == 103
  expect not [ours.audit, ours.receipt, ours.letter].any(id => later.has(id))

  ours.store = load(before, 2)
  expect ours.store.is_open_case(ours.audit)
  expect ours.withdraw_audit() == ours.whole_audit()
}

test "a document that another open case leads to stays, for as long as that case keeps it" {
  var ours = MistakenAudit.new()
  expiry = each(through("2027-01-08"), through("2027-03-31"), Expiry.indefinite())
  ours.store.link(ours.appeal, ours.letter, expiry)
  ours.store.link(ours.audit, ours.draft, Expiry.indefinite())
  expect ours.withdraw_audit()
    == [freed_today(ours.audit, "audit"), freed_today(ours.draft, "draft")]

  for id in [ours.letter, ours.receipt] {
    expect ours.store.last_day(id) == expiry
    expect ours.store.chain(id)?.open_case == ours.appeal
  }
}

test "another open case that the withdrawn one leads to stays, with its documents" {
  var ours = MistakenAudit.new()
  ours.store.link(ours.letter, ours.appeal, Expiry.indefinite())
  expect ours.withdraw_audit() == ours.whole_audit()
  expect ours.store.open_cases() == [ours.appeal] and ours.store.has(ours.notice)
  expect ours.store.links_to(ours.appeal).is_empty()
}

test "a case that another open case leads to is only closed" {
  var ours = MistakenAudit.new()
  ours.store.link(ours.notice, ours.audit, Expiry.indefinite())
  expect ours.withdraw_audit() == []
  expect ours.store.size == 6 and ours.store.open_cases() == [ours.appeal]
  expect ours.store.last_day(ours.letter) == through("2027-01-08")
}
