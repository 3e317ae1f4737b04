// Times the collector on stores of a million objects, some ordinary and some awkward.
import lapse { Collector, Expiry, LinkId, ObjectId }
import random
import time { Date }
import ../test/helpers { after, lasting, time_of }

const size = 1_000_000
const start = Date { year: 2027, month: 1, day: 1 }
const ten_years = 3653

fn random_expiry(edit rng: random.Rng) -> Expiry {
  if rng.chance(0.3) { Expiry.indefinite() } else { lasting(start, rng.below(ten_years)) }
}

// Prints a row of the results: the time of the work, and its share for each of `count` units.
fn report<E>(name: Str, count: Int, unit: Str, work: fn() fails E) fails E {
  micros = time_of(work).micros()
  each = (micros * 1000 / count).with_commas()
  Console.print(
    "  {name.pad_end(44)}{"{micros / 1000}".pad_start(6)} ms {each.pad_start(9)} ns {unit}"
  )
}

// Links join random objects, so there are loops everywhere and nearly every step misses the cache.
fn tangle() {
  Console.print("A random tangle, with 1,000 cases and three links for each object")
  var rng = random.new(1), store = Collector<Int>.new(start, store_number: 1)
  var objects = List<ObjectId>(), links = List<LinkId>()
  report("add objects", size, "each", () => {
    for n in 0..size {
      objects.push(if n < 1000 { store.add_case(n) } else { store.add(n) })
    }
  })

  report("add links", 3 * size, "each", () => {
    for _ in 0..3 * size {
      (source, target) = (objects[rng.below(size)], objects[rng.below(size)])
      links.push(store.link(source, target, random_expiry(edit rng)))
    }
  })

  rng.shuffle(edit links)
  report("extend links", size / 10, "each", () => {
    for link in links.last_items(size / 10) { store.extend(link, Expiry.indefinite()) }
  })

  report("remove links", size / 2, "each", () => {
    for link in links.first_items(size / 2) { store.unlink(link) }
  })

  report("close cases", 500, "each", () => {
    for id in objects.first_items(500) { store.close_case(id) }
  })

  report("advance ten years, a day at a time", size, "an object", () => {
    for day in 1..=ten_years { _ = store.advance(after(start, day)) }
  })
}

// Each case has a folder of eight attachments, and they all refer to one form.
fn office() {
  Console.print("An office, with 100,000 cases that share a form")
  var rng = random.new(2)
  var store = Collector<Int>.new(start, store_number: 1)
  var cases = List<ObjectId>()
  form = store.add(0)
  report("add objects and their links", size, "an object", () => {
    for n in 0..size / 10 {
      (case, folder) = (store.add_case(n), store.add(n))
      cases.push(case)
      store.link(case, form, Expiry.indefinite())
      store.link(case, folder, random_expiry(edit rng))
      for _ in 0..8 { store.link(folder, store.add(n), random_expiry(edit rng)) }
    }
  })

  report("close every case, newest first", cases.size, "each", () => {
    for id in reverse cases { store.close_case(id) }
  })

  report("free everything", size, "an object", () => { _ = store.advance(after(start, 1)) })
}

fn one_large_folder() {
  Console.print("One folder that holds everything")
  var store = Collector<Int>.new(start, store_number: 1)
  (case, folder) = (store.add_case(0), store.add(0))
  var hold = store.link(case, folder, lasting(start, 1))
  for n in 0..size { store.link(folder, store.add(n), Expiry.indefinite()) }
  report("extend its link", size, "a date", () => store.extend(hold, Expiry.indefinite()))

  // From the 16th level on, a move takes a detour.
  var parent = case
  for name in ["move it a level deeper, which changes no date", "the same, from 16 levels down"] {
    report(name, 15, "each", () => {
      for n in 0..15 {
        shelf = store.add(n)
        store.link(parent, shelf, Expiry.indefinite())
        store.unlink(replace(edit hold, store.link(shelf, folder, Expiry.indefinite())))
        parent = shelf
      }
    })
  }

  store.link(case, folder, lasting(start, 5))
  report("fall back on a shorter link", size, "a date", () => store.unlink(hold))
}

fn one_long_chain() {
  Console.print("One chain through everything")
  var store = Collector<Int>.new(start, store_number: 1), links = List<LinkId>()
  var objects: List<ObjectId> = [store.add_case(0)]
  for n in 0..size {
    objects.push(store.add(n))
    links.push(store.link(objects[n], objects[n + 1], Expiry.indefinite()))
  }

  report("replace a link, which changes no date", 100, "each", () => {
    for n in 0..size by size / 100 {
      store.link(objects[n], objects[n + 1], Expiry.indefinite())
      store.unlink(links[n])
    }
  })

  report("show the chain", size, "a link", () => {
    if store.chain(objects[size])?.links.size != size { panic("the chain has every link") }
  })

  report("withdraw its case", size, "an object", () => { _ = store.withdraw(objects[0]) })
}

// No other link is as good as the one that's removed. The first removal makes the form's shortlist.
fn one_shared_form() {
  Console.print("One form with a million dated links to it")
  var store = Collector<Int>.new(start, store_number: 1)
  form = store.add(0)
  for n in 0..size {
    store.link(store.add_case(n), form, lasting(start, n % ten_years))
  }

  case = store.add_case(0)
  report("add and remove a link that outlasts the rest", 1, "once", () => {
    store.unlink(store.link(case, form, Expiry.indefinite()))
  })

  report("do that again and again", 3 * size, "each", () => {
    for _ in 0..3 * size { store.unlink(store.link(case, form, Expiry.indefinite())) }
  })
}

fn main() {
  tangle()
  office()
  one_large_folder()
  one_long_chain()
  one_shared_form()
}
