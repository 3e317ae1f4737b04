// Times changes that take away the chain of a great many objects, when another chain keeps them
// just as long. No document's last day changes, so each has to be quick.
import lapse { Collector, Expiry, LinkId, ObjectId }
import random
import time { Date }
import ./helpers { Order, check, timed }

const today = Date { year: 2027, month: 1, day: 8 }
const tomorrow = Date { year: 2027, month: 1, day: 9 }
const indefinite = Expiry.indefinite()
const year_end = Expiry.through(Date { year: 2027, month: 12, day: 31 })

type Making = letter_first | case_first | reloaded

type Thread {
  expiry: Expiry,
  store: Collector<Int> = Collector.new(today, store_number: 1),
  cases: List<ObjectId> = [],
  letters: List<ObjectId> = [],
}

// Each letter has its own case, and links to its neighbors both ways.
fn Thread.two_way(expiry: Expiry, making: Making) -> Thread {
  var thread = Thread { expiry }
  for n in 0..100_000 {
    (case, letter) = (thread.store.add_case(n), thread.store.add(n))
    if making is :case_first { thread.store.link(case, letter, expiry) }
    if thread.letters.last() is some(before) {
      thread.store.link(letter, before, expiry)
      thread.store.link(before, letter, expiry)
    }

    if making is not :case_first { thread.store.link(case, letter, expiry) }
    thread.cases.push(case)
    thread.letters.push(letter)
  }

  if making is :reloaded {
    thread.store = Collector<Int>.load(thread.store.save(_ => []), 1, _ => 0)
  }

  thread
}

// Each letter links only to the one before it. A case cites those of its own letters that are at
// these places, counting from 1.
fn Thread.one_way(cases: Int, letters_each: Int, cited: [Int]) -> Thread {
  var thread = Thread { expiry: indefinite }
  for n in 0..cases {
    case = thread.store.add_case(n)
    thread.cases.push(case)
    for place in 1..=letters_each {
      letter = thread.store.add(n)
      if thread.letters.last() is some(before) { thread.store.link(letter, before, indefinite) }
      if cited.has(place) { thread.store.link(case, letter, indefinite) }
      thread.letters.push(letter)
    }
  }

  thread
}

fn close_all_but_the_last(take thread: Thread, name: Str, order: Order) {
  var rng = random.new(1)
  closing = order.arrange(thread.cases[..thread.cases.size - 1], edit rng)
  timed("Closing {name}, {order}", 2s, closing.size, n => thread.store.close_case(closing[n]))
  check(thread.letters.all(id => thread.store.last_day(id) == thread.expiry), "letters are kept")

  freed = thread.store.advance(tomorrow)
  check(Set.of(freed.map(each => each.id)) == Set.of(closing), "just the closed cases are freed")
}

fn withdraw_a_thread() {
  var thread = Thread.two_way(indefinite, :letter_first)
  timed("Withdrawing a thread's cases", 2s, 99_999, n => {
    case = thread.cases[n]
    check(thread.store.withdraw(case).map(each => each.id) == [case], "only the case is freed")
  })

  check(thread.store.withdraw(thread.cases[99_999]).size == 100_001, "the last case frees the rest")
}

fn cite_pages_of_a_folder() {
  var store = Collector<Int>.new(today, store_number: 1), rng = random.new(1)
  folder = store.add(0)
  var pages = List<ObjectId>()
  for n in 0..1_000_000 {
    pages.push(store.add(n))
    store.link(folder, pages[n], indefinite)
    store.link(pages[n], folder, indefinite)
  }

  var case = store.add_case(0)
  store.link(case, pages[0], indefinite)
  timed("Withdrawing cases that each cite a page", 2s, 1000, n => {
    before = replace(edit case, store.add_case(n))
    store.link(case, pages[rng.below(pages.size)], indefinite)
    check(store.withdraw(before).map(each => each.id) == [before], "only the case is freed")
  })

  check(store.withdraw(case).size == 1_000_002, "the last case frees the rest")
}

fn insert_into_a_row(place: Int) {
  var store = Collector<Int>.new(today, store_number: 1), links = List<LinkId>()
  var row: List<ObjectId> = [store.add_case(0)]
  for n in 0..1_000_000 {
    row.push(store.add(n))
    links.push(store.link(row[n], row[n + 1], indefinite))
  }

  var link = copy links[place], next = copy row[place + 1]
  timed("Inserting after place {place} of a row", 1s, 200, n => {
    added = store.add(n)
    old_link = replace(edit link, store.link(row[place], added, indefinite))
    store.link(added, replace(edit next, added), indefinite)
    store.unlink(old_link)
  })

  check(store.objects().count(id => store.last_day(id) == indefinite) == 1_000_201, "all are kept")
}

fn main() {
  for order in Order.all {
    for making in Making.all {
      for expiry in [indefinite, year_end] {
        close_all_but_the_last(
          Thread.two_way(expiry, making),
          "a thread, {making}, {expiry}",
          order,
        )
      }
    }

    close_all_but_the_last(Thread.one_way(10_000, 20, [20]), "cases of 20 letters", order)
    close_all_but_the_last(Thread.one_way(2000, 200, [200]), "cases of 200 letters", order)
    close_all_but_the_last(Thread.one_way(2000, 200, [190, 200]), "cases that cite two", order)
  }

  withdraw_a_thread()
  cite_pages_of_a_folder()
  for place in [20, 1000, 500_000] { insert_into_a_row(place) }
}
