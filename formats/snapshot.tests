// A case holds a document, and each of the lists has a vacant slot.
fn sample() -> Snapshot {
  case = Object { run: 0, generation: 1, is_open_case: true, value: [1] }
  document = Object { run: 2, generation: 3, is_open_case: false, value: [] }
  hold = Link { run: 2, generation: 1, source: 0, target: 2, expiry: 10 }
  Snapshot {
    store_number: 1,
    run: 2,
    today: 10,
    objects: [case, none, document],
    links: [hold, Link { ..hold, expiry: days.forever }, none],
    link_order: [1, 0],
  }
}

test "a snapshot reads back as it was written" { expect read(write(sample())) == sample() }

test "a sealed body that isn't a snapshot is refused" {
  expect read(seal.seal(each("", "audit"))) is none
}

test "an object whose id no store could have given out is refused" {
  var snapshot = sample()
  (run, generation) = each((u32(3), u32(1)), (u32(0), u32(2)), (u32(0), u32(0xffff_ffff)))
  snapshot.objects[1] = Object { run, generation, is_open_case: false, value: [] }
  expect read(write(snapshot)) is none
}

test "a link that no store could hold is refused" {
  var snapshot = sample()
  hold = snapshot.links[0] else panic("the sample has that link")
  snapshot.links[0] = each(
    Link { ..hold, run: 3 },
    Link { ..hold, generation: 0 },
    Link { ..hold, generation: 0xffff_ffff },
    Link { ..hold, source: 1 },
    Link { ..hold, target: 1 },
    Link { ..hold, source: 3 },
    Link { ..hold, target: 0xffff_ffff },
    Link { ..hold, expiry: 9 },
    Link { ..hold, expiry: Day(days.last_dated + 1) },
  )

  expect read(write(snapshot)) is none
}

test "an order that doesn't have each link once is refused" {
  orders: List<List<u32>> = [[], [1], [1, 1], [1, 0, 0], [1, 2], [1, 0, 2], [1, 0, 3]]
  expect read(write(Snapshot { ..sample(), link_order: orders[each(0..orders.size)] })) is none
}
