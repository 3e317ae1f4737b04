// Checks that advancing the calendar doesn't visit what stays. The same days have to pass about as
// quickly among a million other objects as among ten.
import lapse { Collector, Expiry }
import time { Date }
import ./helpers { after, lasting, quickest_round }

const first_day = Date { year: 2027, month: 1, day: 1 }
const rounds = 9
const days_per_round = 200

// Even the quickest pass over a million objects is a thousand times slower than one of these days,
// so this leaves plenty of room for cache misses and a busy machine.
const most_slowdown = 30

// Returns the time of the quickest round, in microseconds. On each day one note is freed, and one
// link lapses that frees nothing. Both touch the folder that holds the bystanders, and the form
// that they all refer to.
fn time_days(bystanders: Int) -> Int {
  var store = Collector<Int>.new(first_day, store_number: 1)
  (case, folder, form) = (store.add_case(0), store.add(0), store.add(0))
  store.link(case, folder, Expiry.indefinite())
  days = rounds * days_per_round
  for day in 0..days {
    note = store.add(day)
    store.link(folder, note, lasting(first_day, day))
    store.link(note, form, Expiry.indefinite())
    store.link(folder, form, lasting(first_day, day))
  }

  for n in 0..bystanders {
    expiry = if n % 2 == 0 { Expiry.indefinite() } else { lasting(first_day, days + n % 1000) }
    bystander = store.add(n)
    store.link(folder, bystander, expiry)
    store.link(bystander, form, expiry)
  }

  quickest_round(rounds, round => {
    for day in round * days_per_round..(round + 1) * days_per_round {
      if store.advance(after(first_day, day + 1)).size != 1 { panic("one note is freed each day") }
    }
  })
}

fn main() {
  (few, many) = (time_days(10), time_days(1_000_000))
  Console.print("{days_per_round} days took {few} µs among ten objects, {many} µs among a million")
  if many > most_slowdown * max(few, 1) { panic("advancing slows down with the objects that stay") }
}
