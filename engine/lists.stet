// What proofs know about the engine's doubly linked lists. None of this is compiled.
//
// Each list runs from its newest item to its oldest, so an item's recency says how far along its
// list it is.

// The items that have been added, oldest first. One whose number was reused appears again.
pub type History = ProofOnly<List<u32>>

// A number that's higher for an item that was added more recently.
pub spec fn recency(history: [u32], item: u32) -> Int {
  opaque

  claim 0 <= result <= history.size

  last = history.last() else return 0
  if last == item { history.size } else { recency(history[..history.size - 1], item) }
}

// Whether `after` makes this item the newest, and leaves the others in their order.
pub spec fn makes_newest(before: [u32], after: [u32], item: u32) -> Bool {
  every other: u32 {
    other == item or recency(after, item) > recency(after, other) == recency(before, other)
  }
}

pub proof fn adding_makes_newest(history: [u32], item: u32) {
  claim makes_newest(history, history + [item], item)
}

const no_item: u32 = 0xffff_ffff

// Whether each list has exactly the items that `list_of` puts in it, newest first.
pub spec fn are_linked(
  history: [u32],
  has: fn(u32) -> Bool,
  list_of: fn(u32) -> u32,
  first: fn(u32) -> u32,
  next: fn(u32) -> u32,
  previous: fn(u32) -> u32,
) -> Bool {
  not has(no_item)
    and (every list: u32 {
      first(list) == no_item
        or (has(first(list)) and list_of(first(list)) == list and previous(first(list)) == no_item)
    })
    and (every item: u32 {
      if has(item) and next(item) != no_item {
        has(next(item))
          and list_of(next(item)) == list_of(item)
          and previous(next(item)) == item
          and recency(history, next(item)) < recency(history, item)
      }
    })
    and (every item: u32 {
      if has(item) {
        if previous(item) == no_item {
          first(list_of(item)) == item
        } else {
          has(previous(item)) and next(previous(item)) == item
        }
      }
    })
    and (every item: u32 {
      if has(item) { is_from(history, first(list_of(item)), item) }
    })
    and every item: u32 {
      every other: u32 {
        if has(item) and has(other) and other != item and list_of(other) == list_of(item) {
          recency(history, other) > recency(history, item) or is_from(history, next(item), other)
        }
      }
    }
}

// Whether a walk that has got to `at` has yet to pass an item of the same list.
pub spec fn is_from(history: [u32], at: u32, item: u32) -> Bool {
  at != no_item and (item == at or recency(history, item) < recency(history, at))
}
