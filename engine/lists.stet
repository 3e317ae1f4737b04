// What proofs know about the engine's doubly linked lists. None of this is compiled.
//
// Each list runs from its newest item to its oldest, so an item's recency says how far along its
// list it is.

// The items that have been added, oldest first. One whose number was reused appears again.
pub type History = ProofOnly<List<u32>>

// A number that's higher for an item that was added more recently.
pub spec fn recency(history: [u32], item: u32) -> Int {
  opaque

  claim 0 <= result <= history.size

  last = history.last() else return 0
  if last == item { history.size } else { recency(history[..history.size - 1], item) }
}

// Whether `after` makes this item the newest, and leaves the others in their order.
pub spec fn makes_newest(before: [u32], after: [u32], item: u32) -> Bool {
  every other: u32 {
    other == item or recency(after, item) > recency(after, other) == recency(before, other)
  }
}

pub proof fn adding_makes_newest(history: [u32], item: u32) {
  claim makes_newest(history, history + [item], item)
}
