fn Slots.must_insert(edit self, value: T) -> Index<T> { @insert(value) else panic("there's room") }

test "an old handle doesn't find the value that takes its slot" {
  var slots = Slots<Int>.new()
  first = slots.must_insert(1)
  stale = slots.handle(first)
  slots.remove(first)
  expect slots.find(stale) is none

  second = slots.must_insert(2)
  expect second == first and slots.at(second) == 2
  expect slots.find(stale) is none and slots.find(slots.handle(second)) == second
}

test "a slot is retired before its generation can wrap around" {
  var slots = Slots<Int> {
    slots: [Slot { generation: last_generation - 2, run: 0, value: 0 }],
    vacant: [0],
  }

  last_use = slots.must_insert(1)
  expect u32(last_use) == 0
  slots.remove(last_use)
  expect u32(slots.must_insert(2)) == 1
}

test "a handle doesn't find what another run put in its slot" {
  var lost = Slots<Int> { run: 1 }, slots = Slots<Int> { run: 2 }
  (stale, fresh) = (lost.handle(lost.must_insert(1)), slots.handle(slots.must_insert(2)))
  expect stale.index == fresh.index and stale.generation == fresh.generation
  expect stale != fresh and slots.find(stale) is none and lost.find(fresh) is none
}

test "a held slot is kept for its old handle, and the others are reused" {
  var slots = Slots<Int>.holding(5, [false, true, false], 0)
  taken = List.filled_by(3, _ => u32(slots.must_insert(1)))
  expect taken.sorted() == [0, 2, 3]

  saved = Handle<Int> { index: 1, generation: 7, run: 2 }
  expect slots.find(saved) is none
  slots.put_back(saved, 9)
  expect slots.find(saved) == saved.index and slots.at(saved.index) == 9

  slots.remove(saved.index)
  expect slots.handle(slots.must_insert(1)) == Handle<Int> { index: 1, generation: 9, run: 5 }
}
