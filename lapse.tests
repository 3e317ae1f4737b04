fn january(day: Int) -> Date { Date.of(2027, 1, day) else panic("January has that day") }

fn through(day: Int) -> Expiry { :through(january(day)) }

fn new_store() -> Collector<Text> { Collector.new(january(8)) }

test "an object's last day comes from the chain whose earliest expiry is latest" {
  var store = new_store()
  audit = store.add_case("audit")
  folder = store.add("folder")
  receipt = store.add("receipt")
  store.link(audit, folder, through(12))
  store.link(folder, receipt, :indefinite)
  expect store.last_day(receipt) == through(12)

  store.link(audit, receipt, through(10))
  expect store.last_day(receipt) == through(12)
  store.link(audit, receipt, through(20))
  expect store.last_day(receipt) == through(20) and store.last_day(folder) == through(12)
  expect store.last_day(audit) == :indefinite
}

test "a link from the past is refused, and one that ends today isn't" {
  var store = new_store()
  audit = store.add_case("audit")
  receipt = store.add("receipt")
  expect store.link(audit, receipt, through(7)) fails :in_the_past
  store.link(audit, receipt, through(8))
  expect store.last_day(receipt) == through(8)
}

test "a value can be changed in place" {
  var store = new_store()
  letter = store.add("draft")
  if edit store.get(letter) is some(text) { text.add(", signed") }
  expect store.get(letter) == "draft, signed"
}
