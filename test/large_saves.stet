// Saves and loads stores of a million objects in awkward shapes. Each has to take under five
// seconds, and leave every last day as it was.
import lapse { Collector, Expiry }
import random
import time { Date }
import ./helpers { lasting }

const size = 1_000_000
const first_day = Date { year: 2027, month: 1, day: 8 }
const limit = 5s

fn new_store() -> Collector<Int> { Collector.new(first_day, store_number: 1) }

fn one_loop() -> Collector<Int> {
  var store = new_store()
  objects = List.filled_by(size, n => store.add(n))
  for n in 0..size {
    store.link(objects[n], objects[(n + 1) % size], lasting(first_day, 2 * size - n))
  }

  store.open_case(objects[0])
  store
}

fn one_shared_form() -> Collector<Int> {
  var store = new_store()
  form = store.add(0)
  for n in 0..size {
    store.link(store.add_case(n), form, lasting(first_day, n % 3653))
  }

  store
}

fn tangle() -> Collector<Int> {
  var rng = random.new(1), store = new_store()
  objects = List.filled_by(size, n => store.add(n))
  for _ in 0..3 * size {
    store.link(
      objects[rng.below(size)],
      objects[rng.below(size)],
      lasting(first_day, rng.below(3653)),
    )
  }

  for id in objects[..1000] { store.open_case(id) }
  store
}

// Each case and each link outlasts the one before, so a load that added them one at a time would
// move the whole chain's dates half a million times.
fn rising_holds() -> Collector<Int> {
  var store = new_store()
  chain = List.filled_by(size / 2, n => store.add(n))
  for n in 1..chain.size { store.link(chain[n - 1], chain[n], Expiry.indefinite()) }
  cases = List.filled_by(size / 2, n => store.add(n))
  for n, case in cases { store.link(case, chain[0], lasting(first_day, n)) }
  for case in reverse cases { store.open_case(case) }
  store
}

fn restart(name: Str, store: Collector<Int>) {
  began = Clock.monotonic()
  bytes = store.save(n => copy "{n}".bytes)
  saved = Clock.monotonic()
  loaded = Collector<Int>.load(bytes, 1, value => value.to_int())
  (saving, loading) = (saved - began, Clock.monotonic() - saved)
  Console.print(
    "{name}: {bytes.size / 1_000_000} MB saved in {saving.ms()} ms, and loaded in {loading.ms()} ms"
  )
  if max(saving, loading) >= limit { panic("that's too slow") }

  if loaded.size != store.size { panic("the size has changed") }
  for id in store.objects() {
    if loaded.last_day(id) != store.last_day(id) { panic("a last day has changed") }
    if loaded.get(id) != store.get(id) { panic("a value has changed") }
    if loaded.links_to(id) != store.links_to(id) { panic("an object's links have changed") }
  }
}

fn main() {
  restart("A loop", one_loop())
  restart("A shared form", one_shared_form())
  restart("A tangle", tangle())
  restart("Rising holds", rising_holds())
}
