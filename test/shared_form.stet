// Checks that a case which uses a shared form is as quick to close after 100,000 earlier cases as
// after 100. An archive keeps each closed case for seven years, and with it its link to the form.
import lapse { Collector, Expiry }
import time { Date }

const today = Date { year: 2027, month: 1, day: 1 }
const rounds = 9
const cases_per_round = 100

// Looking at every earlier case is hundreds of times slower, so this leaves plenty of room for
// cache misses and a busy machine.
const most_slowdown = 20

fn after(days: Int) -> Date { today.plus_days(days) else panic("tests stay near today") }

// Returns the time of the quickest round, in microseconds.
fn quickest_round(earlier_cases: Int) -> Int {
  var store = Collector<Int>.new(today, store_number: 1)
  (archive, form) = (store.add_case(0), store.add(0))
  for n in 0..earlier_cases {
    case = store.add(n)
    store.link(archive, case, Expiry.through(after(n % 2555)))
    store.link(case, form, Expiry.indefinite())
  }

  var quickest = Int.max_value()
  for _ in 0..rounds {
    began = Clock.monotonic()
    for n in 0..cases_per_round {
      case = store.add_case(n)
      store.link(case, form, Expiry.indefinite())
      store.link(archive, case, Expiry.through(after(2555)))
      store.close_case(case)
    }

    quickest = min(quickest, (Clock.monotonic() - began).micros())
  }

  if store.last_day(form) != Expiry.through(after(2555)) { panic("the archive keeps the form") }
  _ = store.advance(after(2556))
  if store.size != 1 { panic("everything else goes when the archive lets go") }
  quickest
}

fn main() {
  (few, many) = (quickest_round(100), quickest_round(100_000))
  Console.print("{cases_per_round} cases took {few} µs after 100 others, {many} µs after 100,000")
  if many > most_slowdown * max(few, 1) { panic("closing a case slows down with the earlier ones") }
}
