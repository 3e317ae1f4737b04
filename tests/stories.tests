// Short stories from a user's side, each of which puts several calls together.
import lapse { Collector, Expiry, Freed, ObjectId }
import ./audit { date, load, save, through }

fn new_store() -> Collector<Text> { Collector.new(date("2027-01-08"), store_number: 1) }

fn names(freed: [Freed<Text>]) -> List<Text> { freed.map(each => each.value).sorted() }

test "a link is shortened by adding a new one and removing the old" {
  var store = new_store()
  (audit, folder, receipt) = (store.add_case("audit"), store.add("folder"), store.add("receipt"))
  long = store.link(audit, folder, through("2027-12-31"))
  store.link(folder, receipt, Expiry.indefinite())
  expect store.extend(long, through("2027-03-31")) fails :would_shorten

  short = store.link(audit, folder, through("2027-03-31"))
  expect [folder, receipt].all(id => store.last_day(id) == through("2027-12-31"))

  store.unlink(long)
  expect [folder, receipt].all(id => store.last_day(id) == through("2027-03-31"))
  expect store.chain(receipt)?.links.first()?.id == short
  expect names(store.advance(date("2027-03-31"))) == []
  expect names(store.advance(date("2027-04-01"))) == ["folder", "receipt"]
}

test "a link that has lapsed is gone, though both its objects stay" {
  var store = new_store()
  (audit, receipt) = (store.add_case("audit"), store.add("receipt"))
  short = store.link(audit, receipt, through("2027-03-31"))
  long = store.link(audit, receipt, through("2027-12-31"))
  expect names(store.advance(date("2027-04-01"))) == []
  expect store.get_link(short) is none
  expect store.extend(short, Expiry.indefinite()) fails :no_such_link
  expect store.links_to(receipt).map(link => link.id) == [long]
}

test "a detached document is withdrawn with a case that still leads to it" {
  var store = new_store()
  (audit, receipt, letter) = (store.add_case("audit"), store.add("receipt"), store.add("letter"))
  direct = store.link(audit, receipt, Expiry.indefinite())
  store.link(audit, letter, Expiry.indefinite())
  store.link(letter, receipt, through("2027-01-08"))
  store.unlink(direct)
  expect names(store.withdraw(audit)) == ["audit", "letter", "receipt"]
  expect store.size == 0 and store.objects().is_empty()
}

// Lists a case's papers in the way that README.md gives.
fn papers_of(store: Collector<Text>, case: ObjectId) -> List<ObjectId> {
  var met = Set<ObjectId>(), waiting: List<ObjectId> = [case]
  while waiting.pop() is some(id) {
    for link in store.links_from(id) {
      if met.has(link.target) { continue }
      met.add(link.target)
      waiting.push(link.target)
    }
  }

  met.keys()
}

test "the papers that stay after a withdrawal can be found from a list made before it" {
  var store = new_store()
  (audit, appeal) = (store.add_case("audit"), store.add_case("appeal"))
  (folder, memo, receipt) = (store.add("folder"), store.add("memo"), store.add("receipt"))
  store.link(audit, folder, Expiry.indefinite())
  store.link(audit, memo, Expiry.indefinite())
  store.link(folder, receipt, Expiry.indefinite())
  store.link(appeal, folder, through("2027-03-31"))

  papers = papers_of(store, audit)
  expect names(store.withdraw(audit)) == ["audit", "memo"]

  stayed = papers.filter(id => store.has(id))
  expect Set.of(stayed) == Set.of([folder, receipt])
  for id in stayed {
    expect store.last_day(id) == through("2027-03-31") and store.chain(id)?.open_case == appeal
  }
}

test "calls that ask for what's already so succeed, and leave the save as it was" {
  var store = new_store()
  (audit, receipt) = (store.add_case("audit"), store.add("receipt"))
  hold = store.link(audit, receipt, through("2027-06-30"))
  before = save(store)

  store.open_case(audit)
  store.close_case(receipt)
  store.extend(hold, through("2027-06-30"))
  expect names(store.advance(date("2027-01-08"))) == []
  expect save(store) == before
}

test "a store at the last run number works and saves, but that save can't be loaded" {
  var first = new_store()
  _ = first.add_case("audit")
  var last = load(save(first), 4_294_967_295)
  _ = last.add("receipt")
  expect load(save(last), each(u32(0), 4_294_967_295)) fails :stale_run(4_294_967_295)
}
