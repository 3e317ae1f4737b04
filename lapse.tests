fn january(day: Int) -> Date { Date.of(2027, 1, day) else panic("January has that day") }

fn through(day: Int) -> Expiry { :through(january(day)) }

fn new_store() -> Collector<Text> { Collector.new(january(8)) }

test "an object's last day comes from the chain whose earliest expiry is latest" {
  var store = new_store()
  audit = store.add_case("audit")
  folder = store.add("folder")
  receipt = store.add("receipt")
  store.link(audit, folder, through(12))
  store.link(folder, receipt, :indefinite)
  expect store.last_day(receipt) == through(12)

  store.link(audit, receipt, through(10))
  expect store.last_day(receipt) == through(12)
  store.link(audit, receipt, through(20))
  expect store.last_day(receipt) == through(20) and store.last_day(folder) == through(12)
  expect store.last_day(audit) == :indefinite
}

test "a link from the past is refused, and one that ends today isn't" {
  var store = new_store()
  audit = store.add_case("audit")
  receipt = store.add("receipt")
  expect store.link(audit, receipt, through(7)) fails :in_the_past
  store.link(audit, receipt, through(8))
  expect store.last_day(receipt) == through(8)
}

test "a value can be changed in place" {
  var store = new_store()
  letter = store.add("draft")
  if edit store.get(letter) is some(text) { text.add(", signed") }
  expect store.get(letter) == "draft, signed"
}

test "extending a link moves the dates behind it, as far as the next limit" {
  var store = new_store()
  audit = store.add_case("audit")
  folder = store.add("folder")
  receipt = store.add("receipt")
  hold = store.link(audit, folder, through(10))
  store.link(folder, receipt, through(20))
  store.extend(hold, :indefinite)
  expect store.last_day(folder) == :indefinite and store.last_day(receipt) == through(20)
  expect store.extend(hold, through(31)) fails :would_shorten
}

test "a loop falls back on its next best chain, and not on itself" {
  var store = new_store()
  audit = store.add_case("audit")
  letter = store.add("letter")
  reply = store.add("reply")
  store.link(letter, reply, :indefinite)
  store.link(reply, letter, :indefinite)
  long = store.link(audit, letter, through(30))
  short = store.link(audit, reply, through(10))
  expect store.last_day(letter) == through(30) and store.last_day(reply) == through(30)

  store.unlink(long)
  expect store.last_day(letter) == through(10) and store.last_day(reply) == through(10)
  store.unlink(short)
  expect store.last_day(letter) == through(8) and store.last_day(reply) == through(8)
  expect store.unlink(short) fails :no_such_link
}

test "two cases that refer to each other are kept only while one is open" {
  var store = new_store()
  audit = store.add_case("audit")
  appeal = store.add_case("appeal")
  store.link(audit, appeal, :indefinite)
  store.link(appeal, audit, :indefinite)
  store.close_case(audit)
  expect store.last_day(audit) == :indefinite and not store.is_open_case(audit)
  store.close_case(appeal)
  expect store.last_day(audit) == through(8) and store.last_day(appeal) == through(8)
}
