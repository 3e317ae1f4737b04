// Checks that a case which uses a shared form is as quick to close after 100,000 earlier cases as
// after 100. An archive keeps each closed case for seven years, and with it its link to the form.
import lapse { Collector, Expiry }
import time { Date }
import ./helpers { after, lasting, quickest_round }

const today = Date { year: 2027, month: 1, day: 1 }
const rounds = 9
const cases_per_round = 100

// Looking at every earlier case is hundreds of times slower, so this leaves plenty of room for
// cache misses and a busy machine.
const most_slowdown = 20

// Returns the time of the quickest round, in microseconds.
fn time_cases(earlier_cases: Int) -> Int {
  var store = Collector<Int>.new(today, store_number: 1)
  (archive, form) = (store.add_case(0), store.add(0))
  for n in 0..earlier_cases {
    case = store.add(n)
    store.link(archive, case, lasting(today, n % 2555))
    store.link(case, form, Expiry.indefinite())
  }

  quickest = quickest_round(rounds, _ => {
    for n in 0..cases_per_round {
      case = store.add_case(n)
      store.link(case, form, Expiry.indefinite())
      store.link(archive, case, lasting(today, 2555))
      store.close_case(case)
    }
  })

  if store.last_day(form) != lasting(today, 2555) { panic("the archive keeps the form") }
  _ = store.advance(after(today, 2556))
  if store.size != 1 { panic("everything else goes when the archive lets go") }
  quickest
}

fn main() {
  (few, many) = (time_cases(100), time_cases(100_000))
  Console.print("{cases_per_round} cases took {few} µs after 100 others, {many} µs after 100,000")
  if many > most_slowdown * max(few, 1) { panic("closing a case slows down with the earlier ones") }
}
