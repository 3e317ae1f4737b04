// Storage whose slots are reused. The engine refers to a slot by its bare index, and callers by a
// handle, which stops working once the slot has been emptied.

pub type Index<T> = distinct u32

pub type Handle<T> { index: u32, generation: u32 }

pub Handle is Equal

// The generation is odd while the slot is in use, and even while it's vacant.
type Slot<T: Plain> { generation: u32, value: T }

// A slot that reaches this generation is never used again, since starting over would revive its old
// handles.
const last_generation: u32 = 0xffff_fffe

// The largest index is never given out, so that it can mean "none".
pub const capacity = 0xffff_ffff

pub type Slots<T: Plain> { slots: List<Slot<T>> = [], vacant: List<u32> = [] }

pub fn Slots.new() -> Slots<T> { Slots {} }

// Stores a value, or returns none if every slot is taken.
pub fn Slots.insert(edit self, value: T) -> Index<T>? {
  if @vacant.pop() is some(index) {
    @slots[index] = Slot { generation: @slots[index].generation + 1, value }
    return Index<T>(index)
  }

  if @slots.size >= capacity { return none }
  @slots.push(Slot { generation: 1, value })
  Index<T>(@slots.size - 1)
}

pub fn Slots.remove(edit self, index: Index<T>) {
  edit slot = @slots[u32(index)]
  if slot.generation % 2 == 0 { panic("a slot is emptied only once") }
  slot.generation += 1
  if slot.generation < last_generation { @vacant.push(u32(index)) }
}

pub fn Slots.at(self, index: Index<T>) -> edit T { @slots[u32(index)].value }

// Starts loading a slot into the cache. The index may be out of range.
pub fn Slots.prefetch(self, index: Index<T>) { @slots.prefetch(Int(index)) }

// Returns the handle of a slot that's in use.
pub fn Slots.handle(self, index: Index<T>) -> Handle<T> {
  Handle { index: u32(index), generation: @slots[u32(index)].generation }
}

// Returns the slot that a handle refers to, unless it has been emptied since.
pub fn Slots.find(self, handle: Handle<T>) -> Index<T>? {
  slot = try @slots.get(handle.index)
  if slot.generation == handle.generation { Index<T>(handle.index) } else { none }
}
