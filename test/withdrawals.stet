// Times withdrawals in stores of a million objects. A small case has to be quick whatever else the
// store holds, and a case that holds everything has to take under five seconds.
import lapse { Collector, Expiry, ObjectId }
import time { Date }
import ./helpers { check, timed }

const size = 1_000_000
const small_cases = 10_000
const today = Date { year: 2027, month: 1, day: 8 }

// Six objects, of which the audit holds the receipt and the letter.
type Office { store: Collector<Text>, audit: ObjectId, appeal: ObjectId, letter: ObjectId }

fn Office.new() -> Office {
  var store = Collector<Text>.new(today, store_number: 1)
  (audit, appeal) = (store.add_case("audit"), store.add_case("appeal"))
  (receipt, letter, notice) = (store.add("receipt"), store.add("letter"), store.add("notice"))
  _ = store.add("draft")
  store.link(audit, receipt, Expiry.through(Date { year: 2027, month: 6, day: 30 }))
  store.link(receipt, letter, Expiry.indefinite())
  store.link(letter, receipt, Expiry.indefinite())
  store.link(appeal, notice, Expiry.through(today))
  Office { store, audit, appeal, letter }
}

// The case has two papers of its own, and also links to the shared objects.
fn Office.withdraw_a_small_case(edit self, shared: [ObjectId]) {
  case = @store.add_case("mistake")
  for _ in 0..2 { @store.link(case, @store.add("paper"), Expiry.indefinite()) }
  for id in shared { @store.link(case, id, Expiry.indefinite()) }
  check(@store.withdraw(case).size == 3, "a case and its own papers are freed")
}

fn among_strays() {
  var office = Office.new()
  for _ in 0..size { _ = office.store.add("stray") }
  timed("Small cases among objects with no links", 1s, small_cases, _ => {
    office.withdraw_a_small_case([])
  })

  check(office.store.size == 1_000_006, "the rest stays")
}

// The appeal holds a million pages, which all link to one form. Each small case links to the appeal
// and to the form, whose last day it changes.
fn beside_a_large_case() {
  var office = Office.new()
  form = office.store.add("form")
  for _ in 0..size {
    page = office.store.add("page")
    office.store.link(office.appeal, page, Expiry.indefinite())
    office.store.link(page, form, Expiry.through(today))
  }

  timed("Small cases that share with a large one", 1s, small_cases, _ => {
    office.withdraw_a_small_case([office.appeal, form])
  })

  check(office.store.size == 1_000_007, "the rest stays")
  check(office.store.last_day(form) == Expiry.through(today), "the form has its own day back")
}

fn one_long_row() {
  var office = Office.new()
  var end = office.letter
  for _ in 0..size {
    next = office.store.add("page")
    office.store.link(end, next, Expiry.indefinite())
    end = next
  }

  timed("A case with a million pages in a row", 5s, count: 1, _ => {
    check(office.store.withdraw(office.audit).size == 1_000_003, "the whole case is freed")
  })

  check(office.store.size == 3, "the rest stays")
}

// Every page is led to twice, and leads back to the letter.
fn one_tangled_folder() {
  var office = Office.new()
  for _ in 0..size {
    page = office.store.add("page")
    office.store.link(office.audit, page, Expiry.through(today))
    office.store.link(office.letter, page, Expiry.indefinite())
    office.store.link(page, office.letter, Expiry.indefinite())
  }

  timed("A case with a million pages in loops", 5s, count: 1, _ => {
    check(office.store.withdraw(office.audit).size == 1_000_003, "the whole case is freed")
  })

  check(office.store.size == 3, "the rest stays")
}

fn main() {
  among_strays()
  beside_a_large_case()
  one_long_row()
  one_tangled_folder()
}
