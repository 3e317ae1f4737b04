// What a save holds. Later versions have to load these, so saved/ keeps a record of the types.
//
// It has only what callers put in. Last days and chains are worked out again by whoever loads it,
// so no bytes can make them wrong.
import bytes { Bytes }
import ../engine/days { DatedDay, Day }
import ../engine/slots
import ./seal

// An id names its slot, so each object and link is at its slot's index. Even a vacant slot takes a
// byte, which stops a small save from asking for a great deal of memory.
pub data Snapshot {
  store_number: u32,
  run: u32,
  today: DatedDay,
  objects: List<Object?>,
  links: List<Link?>,
  // The slots of the links, oldest first.
  link_order: List<u32>,
}

pub data Object { run: u32, generation: u32, is_open_case: Bool, value: List<u8> }

pub data Link { run: u32, generation: u32, source: u32, target: u32, expiry: Day }

Snapshot is Bytes

pub fn write(snapshot: Snapshot) -> List<u8> { seal.seal(bytes.encode(snapshot)) }

// Returns none if the bytes are damaged. Anyone can make a seal, so what's inside is checked too.
pub fn read(save: [u8]) -> Snapshot? {
  snapshot = try bytes.try_decode<Snapshot>(try seal.unseal(save))
  if snapshot.check() { snapshot } else { none }
}

// Whether some store could have written this.
fn Snapshot.check(self) -> Bool {
  @objects.size <= slots.capacity
    and @links.size <= slots.capacity
    and @objects.all(
      slot => slot is not some(object) or @could_issue(object.run, object.generation)
    )
    and @links.all(slot => slot is not some(link) or @could_hold(link))
    and @orders_each_link_once()
}

// An id from a run that's still to come could be given out a second time.
fn Snapshot.could_issue(self, run: u32, generation: u32) -> Bool {
  run <= @run and slots.is_used_in(generation)
}

fn Snapshot.could_hold(self, link: Link) -> Bool {
  @could_issue(link.run, link.generation)
    and @has_object(link.source)
    and @has_object(link.target)
    and link.expiry >= @today
    and (link.expiry <= days.last_dated or link.expiry == days.forever)
}

fn Snapshot.has_object(self, index: u32) -> Bool {
  index < @objects.size and @objects[index] is not none
}

fn Snapshot.orders_each_link_once(self) -> Bool {
  var is_left = @links.map(slot => slot is not none)
  for index in @link_order {
    if index >= is_left.size or not is_left[index] { return false }
    is_left[index] = false
  }

  not is_left.has(true)
}
