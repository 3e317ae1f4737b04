// What a save holds. Later versions have to load these, so saved/ keeps a record of the types.
//
// It has only what callers put in. Last days and chains are worked out again by whoever loads it,
// so no bytes can make them wrong.
import bytes { Bytes }
import ../engine/days { DatedDay, Day }
import ../engine/slots
import ./seal

// An id names its slot, so each object and link is at its slot's index. Even a vacant slot takes a
// byte, which stops a small save from asking for a great deal of memory.
pub data Snapshot {
  store_number: u32,
  run: u32,
  today: DatedDay,
  objects: List<Object?>,
  links: List<Link?>,
  // The slots of the links, oldest first.
  link_order: List<u32>,
}

pub data Object { run: u32, generation: u32, is_open_case: Bool, value: List<u8> }

pub data Link { run: u32, generation: u32, source: u32, target: u32, expiry: Day }

Snapshot is Bytes

pub fn write(snapshot: Snapshot) -> List<u8> {
  claim never panics
  claim terminates
  claim is_save_of(result, snapshot)

  seal.seal(bytes.encode(snapshot))
}

// Returns none if the bytes are damaged. Anyone can make a seal, so what's inside is checked too.
pub fn read(save: [u8]) -> Snapshot? {
  claim never panics
  claim terminates
  claim if result is some(snapshot) { snapshot.is_sound() and seal.is_sealed(save) }
  claim every snapshot: Snapshot {
    if is_save_of(save, snapshot) and snapshot.is_sound() { result == snapshot }
  }

  snapshot = try bytes.try_decode<Snapshot>(try seal.unseal(save))
  if snapshot.check() { snapshot } else { none }
}

// Whether some store could have written this.
fn Snapshot.check(self) -> Bool {
  claim never panics
  claim terminates
  claim result == @is_sound()

  @objects.size <= slots.capacity
    and @links.size <= slots.capacity
    and @objects.all(
      slot => slot is not some(object) or @could_issue(object.run, object.generation)
    )
    and @links.all(slot => slot is not some(link) or @could_hold(link))
    and @orders_each_link_once()
}

// An id from a run that's still to come could be given out a second time.
fn Snapshot.could_issue(self, run: u32, generation: u32) -> Bool {
  run <= @run and slots.is_used_in(generation)
}

fn Snapshot.could_hold(self, link: Link) -> Bool {
  @could_issue(link.run, link.generation)
    and @has_object(link.source)
    and @has_object(link.target)
    and link.expiry >= @today
    and (link.expiry <= days.last_dated or link.expiry == days.forever)
}

fn Snapshot.has_object(self, index: u32) -> Bool {
  index < @objects.size and @objects[index] is not none
}

fn Snapshot.orders_each_link_once(self) -> Bool {
  claim never panics
  claim terminates
  claim result == @has_sound_order()

  var is_left = @links.map(slot => slot is not none)
  for at, index in @link_order {
    invariant is_left.size == @links.size and @link_order[..at].all_distinct(each => each)
    invariant every i in 0..at {
      @link(@link_order[i]) is not none and not is_left[@link_order[i]]
    }

    invariant every slot, left in is_left {
      if left {
        @links[slot] is not none
      } else {
        @links[slot] is none or any i in 0..at { @link_order[i] == slot }
      }
    }

    if index >= is_left.size or not is_left[index] { return false }
    is_left[index] = false
  }

  not is_left.has(true)
}

// The rest is a snapshot as proofs see it.

pub spec fn is_save_of(save: [u8], snapshot: Snapshot) -> Bool {
  seal.is_sealed(save) and bytes.spells(seal.body_of(save), snapshot)
}

pub spec fn Snapshot.object(self, index: u32) -> Object? {
  if index < @objects.size { @objects[index] } else { none }
}

pub spec fn Snapshot.link(self, index: u32) -> Link? {
  if index < @links.size { @links[index] } else { none }
}

// Whether a store can be made from it.
pub spec fn Snapshot.is_sound(self) -> Bool {
  @objects.size <= slots.capacity
    and @links.size <= slots.capacity
    and (every slot in @objects {
      if slot is some(object) { object.run <= @run and slots.is_used_in(object.generation) }
    })
    and (every slot in @links {
      if slot is some(link) {
        link.run <= @run
          and slots.is_used_in(link.generation)
          and @object(link.source) is not none
          and @object(link.target) is not none
          and link.expiry >= @today
          and days.is_expiry(link.expiry)
      }
    })
    and @has_sound_order()
}

pub spec fn Snapshot.has_sound_order(self) -> Bool {
  @link_order.all_distinct(index => index)
    and (every index in @link_order { @link(index) is not none })
    and every index, slot in @links {
      if slot is not none {
        any each in @link_order { each == index }
      }
    }
}
