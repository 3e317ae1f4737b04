import lapse { Collector, Expiry }
import time { Date }
import ./audit { date, through }

test "expiries sort by date, with indefinite last" {
  latest_first = [
    Expiry.indefinite(),
    through("9999-12-31"),
    through("2027-02-01"),
    through("2027-01-31"),
  ]

  expect latest_first.sorted() == latest_first.reversed()
  expect not (through("2027-01-31") < through("2027-01-31"))
  expect min(Expiry.indefinite(), through("0000-01-01")) == through("0000-01-01")
}

test "expiries keep their dates, and compare as those do" (a: Date, b: Date) {
  expect Expiry.through(a).date() == a and Expiry.indefinite().date() is none
  expect (Expiry.through(a) < Expiry.through(b)) == (a < b)
  expect Expiry.through(a) < Expiry.indefinite()
}

test "a link can be made to last at least until a date" {
  var store = Collector<Text>.new(date("2027-01-08"), store_number: 1)
  hold = store.link(store.add_case("audit"), store.add("receipt"), Expiry.indefinite())
  link = store.get_link(hold) else panic("it was just added")
  expiry = max(through("2027-06-30"), link.expiry)
  expect expiry == Expiry.indefinite()
  expect store.extend(hold, expiry) succeeds
}

test "the collector goes by the same order" (a: Expiry, b: Expiry) {
  var store = Collector<Text>.new(date("0000-01-01"), store_number: 1)
  (audit, folder, receipt) = (store.add_case("audit"), store.add("folder"), store.add("receipt"))
  hold = store.link(audit, folder, a)
  store.link(folder, receipt, b)
  expect store.last_day(receipt) == min(a, b)

  store.link(audit, folder, b)
  expect store.last_day(folder) == max(a, b)
  if b < a { expect store.extend(hold, b) fails :would_shorten } else { store.extend(hold, b) }
}
