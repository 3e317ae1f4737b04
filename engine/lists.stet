// What proofs know about the engine's doubly linked lists. None of this is compiled.
//
// Each list runs from its newest item to its oldest, so an item's recency says how far along its
// list it is.

// The items that have been added, oldest first. One whose number was reused appears again.
pub type History = ProofOnly<List<u32>>

// A number that's higher for an item that was added more recently.
pub spec fn recency<T: Exact + Equal>(history: [T], item: T) -> Int {
  opaque

  claim 0 <= result <= history.size
  claim result == 0 or history[result - 1] == item

  last = history.last() else return 0
  if last == item { history.size } else { recency(history[..history.size - 1], item) }
}

pub proof fn recency_is_latest<T: Exact + Equal>(history: [T], at: Int) {
  require 0 <= at < history.size
  claim recency(history, history[at]) > at
}

// Whether `after` makes this item the newest, and leaves the others in their order.
pub spec fn makes_newest(before: [u32], after: [u32], item: u32) -> Bool {
  every other: u32 {
    other == item or recency(after, item) > recency(after, other) == recency(before, other)
  }
}

pub proof fn adding_makes_newest(history: [u32], item: u32) {
  claim makes_newest(history, history + [item], item)
}

const no_item: u32 = 0xffff_ffff

// Where an item is.
pub spec data Place { list: u32, previous: u32, next: u32 }

// Whether each list has exactly the items that are placed in it, newest first.
pub spec fn are_linked(history: [u32], first: fn(u32) -> u32, place: fn(u32) -> Place?) -> Bool {
  place(no_item) is none
    and (every list: u32 {
      first(list) == no_item
        or (place(first(list)) is some(head) and head.list == list and head.previous == no_item)
    })
    and (every item: u32 {
      if place(item) is some(here) and here.next != no_item {
        place(here.next) is some(there)
          and there.list == here.list
          and there.previous == item
          and recency(history, here.next) < recency(history, item)
      }
    })
    and (every item: u32 {
      if place(item) is some(here) {
        if here.previous == no_item {
          first(here.list) == item
        } else {
          place(here.previous) is some(there) and there.next == item
        }
      }
    })
    and (every item: u32 {
      if place(item) is some(here) { is_from(history, first(here.list), item) }
    })
    and every item: u32 {
      every other: u32 {
        if place(item) is some(here) and place(other) is some(there) and there.list == here.list {
          other == item
            or recency(history, other) > recency(history, item)
            or is_from(history, here.next, other)
        }
      }
    }
}

// Whether a walk that has got to `at` has yet to pass an item of the same list.
pub spec fn is_from(history: [u32], at: u32, item: u32) -> Bool {
  at != no_item and (item == at or recency(history, item) < recency(history, at))
}

pub proof fn pushing_keeps_them_linked(
  history: [u32],
  first: fn(u32) -> u32,
  place: fn(u32) -> Place?,
  new_history: [u32],
  new_first: fn(u32) -> u32,
  new_place: fn(u32) -> Place?,
  item: u32,
  list: u32,
) {
  require are_linked(history, first, place), makes_newest(history, new_history, item)
  require item != no_item, place(item) is none
  require new_place(item) == some(Place { list, previous: no_item, next: first(list) })
  require every other: u32 {
    new_first(other) == if other == list { item } else { first(other) }
  }

  require every other: u32 {
    if place(other) is some(was) {
      previous = if other == first(list) { item } else { was.previous }
      new_place(other) == some(Place { ..was, previous })
    } else {
      other == item or new_place(other) is none
    }
  }

  claim are_linked(new_history, new_first, new_place)
}

pub proof fn removing_keeps_them_linked(
  history: [u32],
  first: fn(u32) -> u32,
  place: fn(u32) -> Place?,
  new_first: fn(u32) -> u32,
  new_place: fn(u32) -> Place?,
  item: u32,
  gap: Place,
) {
  require are_linked(history, first, place), place(item) == some(gap)
  require every list: u32 {
    new_first(list)
      == if list == gap.list and gap.previous == no_item { gap.next } else { first(list) }
  }

  require every other: u32 {
    if other != item and place(other) is some(was) {
      previous = if other == gap.next { gap.previous } else { was.previous }
      next = if other == gap.previous { gap.next } else { was.next }
      new_place(other) == some(Place { ..was, previous, next })
    } else {
      new_place(other) is none
    }
  }

  claim are_linked(history, new_first, new_place)
}
