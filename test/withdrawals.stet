// Times withdrawals in stores of a million objects. A small case has to be quick whatever else the
// store holds, and a case that holds everything has to take under five seconds.
import lapse { Collector, Expiry, ObjectId }
import time { Date }
import ./helpers { check, timed }

const size = 1_000_000
const small_cases = 10_000
const today = Date { year: 2027, month: 1, day: 8 }

// Six objects, of which the audit holds the receipt and the letter.
type TwoCases { store: Collector<Text>, audit: ObjectId, appeal: ObjectId, letter: ObjectId }

fn TwoCases.new() -> TwoCases {
  var store = Collector<Text>.new(today, store_number: 1)
  (audit, appeal) = (store.add_case("audit"), store.add_case("appeal"))
  (receipt, letter, notice) = (store.add("receipt"), store.add("letter"), store.add("notice"))
  _ = store.add("draft")
  store.link(audit, receipt, Expiry.through(Date { year: 2027, month: 6, day: 30 }))
  store.link(receipt, letter, Expiry.indefinite())
  store.link(letter, receipt, Expiry.indefinite())
  store.link(appeal, notice, Expiry.through(today))
  TwoCases { store, audit, appeal, letter }
}

// The case has two papers of its own, and also links to the shared objects.
fn TwoCases.withdraw_a_small_case(edit self, shared: [ObjectId]) {
  case = @store.add_case("mistake")
  for _ in 0..2 { @store.link(case, @store.add("paper"), Expiry.indefinite()) }
  for id in shared { @store.link(case, id, Expiry.indefinite()) }
  check(@store.withdraw(case).size == 3, "a case and its own papers are freed")
}

fn among_strays() {
  var cases = TwoCases.new()
  for _ in 0..size { _ = cases.store.add("stray") }
  timed("Small cases among objects with no links", 1s, small_cases, _ => {
    cases.withdraw_a_small_case([])
  })

  check(cases.store.size == 1_000_006, "the rest stays")
}

// The appeal holds a million pages, which all link to one form. Each small case links to the appeal
// and to the form, whose last day it changes.
fn beside_a_large_case() {
  var cases = TwoCases.new()
  form = cases.store.add("form")
  for _ in 0..size {
    page = cases.store.add("page")
    cases.store.link(cases.appeal, page, Expiry.indefinite())
    cases.store.link(page, form, Expiry.through(today))
  }

  timed("Small cases that share with a large one", 1s, small_cases, _ => {
    cases.withdraw_a_small_case([cases.appeal, form])
  })

  check(cases.store.size == 1_000_007, "the rest stays")
  check(cases.store.last_day(form) == Expiry.through(today), "the form has its own day back")
}

fn one_long_row() {
  var cases = TwoCases.new()
  var end = cases.letter
  for _ in 0..size {
    next = cases.store.add("page")
    cases.store.link(end, next, Expiry.indefinite())
    end = next
  }

  timed("A case with a million pages in a row", 5s, count: 1, _ => {
    check(cases.store.withdraw(cases.audit).size == 1_000_003, "the whole case is freed")
  })

  check(cases.store.size == 3, "the rest stays")
}

// Every page is led to twice, and leads back to the letter.
fn one_tangled_folder() {
  var cases = TwoCases.new()
  for _ in 0..size {
    page = cases.store.add("page")
    cases.store.link(cases.audit, page, Expiry.through(today))
    cases.store.link(cases.letter, page, Expiry.indefinite())
    cases.store.link(page, cases.letter, Expiry.indefinite())
  }

  timed("A case with a million pages in loops", 5s, count: 1, _ => {
    check(cases.store.withdraw(cases.audit).size == 1_000_003, "the whole case is freed")
  })

  check(cases.store.size == 3, "the rest stays")
}

fn main() {
  among_strays()
  beside_a_large_case()
  one_long_row()
  one_tangled_folder()
}
