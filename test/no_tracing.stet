// Checks that advancing the calendar doesn't visit what stays. The same days have to pass about as
// quickly among a million other objects as among ten.
import lapse { Collector, Expiry }
import time { Date }

const first_day = Date { year: 2027, month: 1, day: 1 }
const rounds = 9
const days_per_round = 200

// Even the quickest pass over a million objects is a thousand times slower than one of these days,
// so this leaves plenty of room for cache misses and a busy machine.
const most_slowdown = 30

fn after(days: Int) -> Date {
  first_day.plus_days(days) else panic("tests stay near today")
}

// Returns the time of the quickest round, in microseconds. On each day one note is freed, and one
// link lapses that frees nothing. Both touch the folder that holds the bystanders, and the form
// that they all refer to.
fn quickest_round(bystanders: Int) -> Int {
  var store = Collector<Int>.new(first_day, store_number: 1)
  (case, folder, form) = (store.add_case(0), store.add(0), store.add(0))
  store.link(case, folder, Expiry.indefinite())
  days = rounds * days_per_round
  for day in 0..days {
    note = store.add(day)
    store.link(folder, note, Expiry.through(after(day)))
    store.link(note, form, Expiry.indefinite())
    store.link(folder, form, Expiry.through(after(day)))
  }

  for n in 0..bystanders {
    expiry = if n % 2 == 0 { Expiry.indefinite() } else { Expiry.through(after(days + n % 1000)) }
    bystander = store.add(n)
    store.link(folder, bystander, expiry)
    store.link(bystander, form, expiry)
  }

  var quickest = Int.max_value()
  for round in 0..rounds {
    began = Clock.monotonic()
    for day in round * days_per_round..(round + 1) * days_per_round {
      if store.advance(after(day + 1)).size != 1 { panic("one note is freed each day") }
    }

    quickest = min(quickest, (Clock.monotonic() - began).micros())
  }

  quickest
}

fn main() {
  (few, many) = (quickest_round(10), quickest_round(1_000_000))
  Console.print("{days_per_round} days took {few} µs among ten objects, {many} µs among a million")
  if many > most_slowdown * max(few, 1) { panic("advancing slows down with the objects that stay") }
}
