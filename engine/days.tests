test "the first and last dates stay clear of the two special days" {
  first = Date { year: 0, month: 1, day: 1 }
  last = Date { year: 9999, month: 12, day: 31 }
  expect unreached < from_date(first) < from_date(last) < from_expiry(Expiry.indefinite())
  expect from_date(first).expiry() == Expiry.through(first)
  expect from_date(last).expiry() == Expiry.through(last)
}

test "an expiry prints as words that can follow 'kept'" {
  expect "{Expiry.through(Date { year: 2028, month: 2, day: 29 })}" == "through 2028-02-29"
  expect "{Expiry.indefinite()}" == "indefinitely"
}
