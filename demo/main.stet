// A few years in a tax office's document store.
import lapse { Collector, Expiry, ObjectId }
import time { Date }

fn date(text: Str) -> Date { Date.parse(text) else panic("{text} isn't a date") }

fn name(store: Collector<Text>, id: ObjectId) -> Str { store.get(id) else "something that's gone" }

fn explain(store: Collector<Text>, id: ObjectId) {
  last_day = store.last_day(id) else return Console.print("  That has been freed.")
  Console.print("  The {name(store, id)} is kept {last_day}:")
  chain = store.chain(id) else return Console.print("    no chain reaches it any more")
  Console.print("    the {name(store, chain.open_case)} is open")
  for link in chain.links {
    Console.print("    which refers to the {name(store, link.target)} {link.expiry}")
  }
}

fn advance(edit store: Collector<Text>, to: Date) {
  Console.print("The calendar moves to {to}.")
  freed = store.advance(to)
  if freed.is_empty() { Console.print("  Nothing is freed.") }
  for object in freed {
    Console.print("  Freed the {object.value}, last kept on {object.last_day}.")
  }
}

fn main() {
  var store = Collector<Text>.new(date("2027-01-08"), store_number: 1)
  audit = store.add_case("audit")
  tax_return = store.add("tax return")
  receipt = store.add("receipt")

  Console.print("An audit holds a tax return. The return and its receipt refer to each other.")
  store.link(audit, tax_return, Expiry.through(date("2028-12-31")))
  store.link(tax_return, receipt, Expiry.indefinite())
  store.link(receipt, tax_return, Expiry.indefinite())
  explain(store, receipt)

  Console.print("An appeal cites the receipt, and then extends its hold.")
  appeal = store.add_case("appeal")
  citation = store.link(appeal, receipt, Expiry.through(date("2027-06-30")))
  store.extend(citation, Expiry.through(date("2031-06-30")))
  explain(store, tax_return)

  Console.print("The appeal is closed.")
  store.close_case(appeal)
  explain(store, appeal)
  explain(store, tax_return)

  advance(edit store, date("2028-12-31"))
  advance(edit store, date("2029-01-01"))
}
