// What the scripts in this folder share, with each other and with the benchmark. It has no main, so
// it isn't run as a script.
import lapse { Expiry }
import random
import time { Date }

pub fn check(holds: Bool, rule: Str) {
  if not holds { panic("broken: {rule}") }
}

pub fn after(start: Date, days: Int) -> Date {
  start.plus_days(days) else panic("tests stay before the year 9999")
}

// An expiry that's some days after a date.
pub fn lasting(start: Date, days: Int) -> Expiry { Expiry.through(after(start, days)) }

pub type Order = oldest_first | newest_first | shuffled

// Returns a copy of some items, which are oldest first, in this order.
pub fn Order.arrange<T: Owned + Copy>(self, items: [T], edit rng: random.Rng) -> List<T> {
  var arranged = copy items
  match self {
    :oldest_first => {}
    :newest_first => arranged.reverse()
    :shuffled => rng.shuffle(edit arranged)
  }

  arranged
}

pub fn time_of<E>(work: fn() fails E) -> Duration fails E {
  began = Clock.monotonic()
  work()
  Clock.monotonic() - began
}

// Plays each round, given its number, and returns the time of the quickest in microseconds.
pub fn quickest_round<E>(rounds: Int, play: fn(Int) fails E) -> Int fails E {
  var quickest = Int.max_value()
  for round in 0..rounds {
    quickest = min(quickest, time_of(() => play(round)).micros())
  }

  quickest
}

// Takes a step for each number below `count`, and prints how long they took. It panics as soon as
// they reach the limit, so that slow code doesn't hold up the tests for minutes.
pub fn timed<E>(name: Str, limit: Duration, count: Int, step: fn(Int) fails E) fails E {
  began = Clock.monotonic()
  for n in 0..count {
    step(n)
    if Clock.monotonic() - began >= limit {
      Console.print("{name}: {limit} passed in step {n + 1} of {count}")
      panic("that's too slow")
    }
  }

  Console.print("{name}: {(Clock.monotonic() - began).ms()} ms")
}
