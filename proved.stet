// Laws about many calls in a row, about two stores and about saves. This file is only here for its
// proofs, so users can't import it.
import time { Date }
import ./lapse { Chain, Collector, Expiry, LinkId, LoadRefusal, ObjectId, Refusal }
import ./formats/seal
import ./formats/snapshot

pub type Call =
  | add(Text)
  | add_case(Text)
  | open_case(ObjectId)
  | close_case(ObjectId)
  | withdraw(ObjectId)
  | link(ObjectId, ObjectId, Expiry)
  | extend(LinkId, Expiry)
  | unlink(LinkId)
  | advance(Date)

// Whatever follows, an object's id finds the value that it had, or else nothing. Once it finds
// nothing it never finds anything again, so the object can't be freed twice.
pub fn an_id_never_finds_another_object(edit store: Collector<Text>, id: ObjectId, calls: [Call]) {
  proved require store.has_issued(id)
  claim store.has_issued(id)
  claim store.get(id) is none or store.get(id) == (old store).get(id)

  for call in calls {
    make(edit store, call) catch _ {}
  }
}

// The same of a link's id, and the two objects that it joins.
pub fn an_id_never_finds_another_link(edit store: Collector<Text>, id: LinkId, calls: [Call]) {
  proved require store.has_issued_link(id)
  claim store.has_issued_link(id) and is_gone_or_same(old store, store, id)

  for call in calls {
    make(edit store, call) catch _ {}
  }
}

// `get` lends a place, so it can't have claims of its own. It finds what `has` does, and a change
// that's made through it is to that one value.
pub fn get_changes_only_its_value(
  edit store: Collector<Text>,
  id: ObjectId,
  take text: Text,
) -> Bool {
  claim never panics
  claim terminates
  claim result == (old store).has(id) and store.get(id) == if result { some(text) } else { none }
  claim every other: ObjectId { other == id or store.has_same_object(old store, other) }
  claim store.has_links_of(old store) and store.has_cases_of(old store)
  claim store.store_number == old store.store_number and store.remembers_ids_of(old store)

  edit value = store.get(id) else return false
  value = text
  true
}

// A withdrawal frees nothing that its case didn't lead to. This returns the chain that did.
pub fn only_its_own_go_with_a_case(
  edit store: Collector<Text>,
  case: ObjectId,
  id: ObjectId,
) -> Chain? fails Refusal {
  claim if succeeds and (old store).has(id) and not store.has(id) {
    result is some(chain) and (old store).is_chain(chain, id) and chain.open_case == case
  }

  chain = store.chain(id)
  _ = store.withdraw(case)
  chain
}

// A call that's given an id from a store with another number is refused for that reason, whatever
// else is wrong with it, and changes nothing.
pub fn another_stores_id_changes_nothing(
  edit store: Collector<Text>,
  other: Collector<Text>,
  call: Call,
) fails Refusal {
  proved require store.store_number != other.store_number and call.has_id_from(other)
  claim fails :other_store
  claim identical(store, old store)

  make(edit store, call)
}

// Nor does such an id find anything, or equal one of the store's own.
pub proof fn another_stores_id_finds_no_object(
  store: Collector<Text>,
  other: Collector<Text>,
  id: ObjectId,
) {
  require store.store_number != other.store_number, other.has_issued(id)
  claim not store.has(id) and not store.is_open_case(id) and not store.has_issued(id)
  claim store.get(id) is none and store.last_day(id) is none and store.chain(id) is none
  claim store.links_from(id).is_empty() and store.links_to(id).is_empty()
}

pub proof fn another_stores_id_finds_no_link(
  store: Collector<Text>,
  other: Collector<Text>,
  id: LinkId,
) {
  require store.store_number != other.store_number, other.has_issued_link(id)
  claim store.get_link(id) is none and not store.has_issued_link(id)
}

// A save always loads under a later run number, and the loaded store answers as the saved one did.
pub fn restart(store: Collector<Text>, run_number: u32) -> Collector<Text> fails LoadRefusal {
  claim if run_number <= store.run_number() {
    fails :stale_run(store.run_number())
  } else {
    succeeds and result.run_number() == run_number and result.answers_as(store)
  }

  bytes = save(store)
  loaded = load(bytes, run_number)
  proof if snapshot.read(bytes) is some(saved) {
    lapse.one_snapshot_gives_one_store(loaded, store, saved)
  }

  loaded
}

// Whichever store was saved, and whatever follows the load, an id from any other run finds what it
// found in that store, or nothing. So one that the save never knew finds nothing for good.
pub fn an_earlier_id_never_finds_another_object(
  saved: Collector<Text>,
  run_number: u32,
  calls: [Call],
  id: ObjectId,
) -> Collector<Text> fails LoadRefusal {
  proved require saved.owns(id) and id.run_number() != run_number
  claim if succeeds { result.get(id) is none or result.get(id) == saved.get(id) }

  var store = restart(saved, run_number)
  an_id_never_finds_another_object(edit store, id, calls)
  store
}

pub fn an_earlier_id_never_finds_another_link(
  saved: Collector<Text>,
  run_number: u32,
  calls: [Call],
  id: LinkId,
) -> Collector<Text> fails LoadRefusal {
  proved require saved.owns_link(id) and id.run_number() != run_number
  claim if succeeds { is_gone_or_same(saved, result, id) }

  var store = restart(saved, run_number)
  an_id_never_finds_another_link(edit store, id, calls)
  store
}

// A place counts round the save, and a changed byte moves on by some amount, so each of these is
// real damage to any save.
pub type Damage = cut_at(Size) | append(SomeBytes) | change(Size, Shift)
pub type SomeBytes = List<u8> where it.size > 0
pub type Shift = u8 where it > 0

// A damaged save is refused for that reason, whatever the run number.
pub fn a_damaged_save_is_refused(store: Collector<Text>, damage: Damage, run_number: u32)
    fails LoadRefusal {
  claim fails :damaged

  whole = save(store)
  var bytes = copy whole
  match damage {
    :cut_at(place) => {
      bytes.truncate(place % whole.size)

      // What's left still gives the size of the whole.
      proof seal.a_cut_shows(whole, bytes.size)
    }
    :append(more) => {
      bytes.extend(more)

      // The real save is this one cut off, so they can't both be sealed.
      proof seal.a_cut_shows(bytes, whole.size)
    }
    :change(place, shift) => {
      at = place % whole.size
      bytes[at] = whole[at] +% shift
      proof seal.a_changed_byte_shows(whole, at, bytes[at])
    }
  }

  _ = load(bytes, run_number)
}

fn save(store: Collector<Text>) -> List<u8> { store.save(text => copy text.bytes) }

fn load(bytes: [u8], run_number: u32) -> Collector<Text> fails LoadRefusal {
  Collector<Text>.load(bytes, run_number, value => value.utf8())
}

// Whether a store gave out any of the ids in a call. What they stood for may have gone since.
spec fn Call.has_id_from(self, store: Collector<Text>) -> Bool {
  match self {
    :open_case(id) | :close_case(id) | :withdraw(id) => store.has_issued(id)
    :link(source, target, _) => store.has_issued(source) or store.has_issued(target)
    :extend(id, _) | :unlink(id) => store.has_issued_link(id)
    :add(_) | :add_case(_) | :advance(_) => false
  }
}

spec fn is_gone_or_same(before: Collector<Text>, after: Collector<Text>, id: LinkId) -> Bool {
  link = after.get_link(id) else return true
  before.get_link(id) is some(was) and link.source == was.source and link.target == was.target
}

fn make(edit store: Collector<Text>, call: Call) fails Refusal {
  claim every id: ObjectId {
    if (old store).has_issued(id) {
      store.has_issued(id) and (store.get(id) is none or store.get(id) == (old store).get(id))
    }
  }

  claim every id: LinkId {
    if (old store).has_issued_link(id) {
      store.has_issued_link(id) and is_gone_or_same(old store, store, id)
    }
  }

  match call {
    :add(value) => _ = store.add(value)
    :add_case(value) => _ = store.add_case(value)
    :open_case(id) => store.open_case(id)
    :close_case(id) => store.close_case(id)
    :withdraw(id) => _ = store.withdraw(id)
    :link(source, target, expiry) => _ = store.link(source, target, expiry)
    :extend(id, expiry) => store.extend(id, expiry)
    :unlink(id) => store.unlink(id)
    :advance(date) => _ = store.advance(date)
  }
}
