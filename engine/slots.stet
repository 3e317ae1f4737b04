// Storage whose slots are reused. The engine refers to a slot by its bare index, and callers by a
// handle, which stops working once the slot has been emptied.
//
// A save that's behind doesn't know how far the generations went on, so a handle also names the run
// in which it was given out.
import ./lists { History, makes_newest }

pub type Index<T> = distinct u32

pub type Handle<T> {
  pub readonly index: Index<T>,
  pub readonly generation: u32,
  pub readonly run: u32,
}
  claim is_used_in(@generation)

pub Handle is Equal

// Returns none if no slot could have given out such a handle.
pub fn Handle.of(index: Index<T>, generation: u32, run: u32) -> Handle<T>? {
  if is_used_in(generation) { Handle { index, generation, run } } else { none }
}

// The generation is odd while the slot is in use, and even while it's vacant. The run is the one
// in which it was last filled.
type Slot<T: Plain> { generation: u32, run: u32, value: T }

// A slot that reaches this generation is never used again, since starting over would revive its old
// handles.
const last_generation: u32 = 0xffff_fffe

// Whether a slot can be in use in this generation.
pub fn is_used_in(generation: u32) -> Bool { generation % 2 == 1 and generation < last_generation }

// The largest index is never given out, so that it can mean "none".
pub const capacity = 0xffff_ffff

pub type Slots<T: Plain> {
  // The run that new handles name.
  pub readonly run: u32 = 0,
  slots: List<Slot<T>> = [],
  vacant: List<u32> = [],
  pub readonly history: History = proof_only([]),
}
  claim @slots.size <= capacity
  claim every slot in @slots { slot.generation <= last_generation and slot.run <= @run }
  claim every index in @vacant {
    index < @slots.size
      and @slots[index].generation % 2 == 0
      and @slots[index].generation < last_generation
  }
  claim @vacant.all_distinct(index => index)
  claim every index, slot in @slots { slot.is_taken() or @vacant.has(u32(index)) }

pub fn Slots.new() -> Slots<T> {
  claim result.extent() == 0 and result.count() == 0 and result.run == 0
  claim every index: Index<T> { result.generation(index) == 0 }

  Slots {}
}

// Makes the storage for a new run. The slots that a save has something for are *held* until
// `put_back` fills them. The rest are vacant, and can start over, since no old handle names this
// run.
pub fn Slots.holding(run: u32, is_held: [Bool], blank: T) -> Slots<T> {
  proved require is_held.size <= capacity
  claim never panics
  claim terminates
  claim result.run == run and result.extent() == is_held.size and result.count() == 0
  claim every index: Index<T> {
    not result.has(index) and result.is_held(index) == (is_held.get(Int(index)) == true)
  }

  var slots = List<Slot<T>>(), vacant = List<u32>()
  slots.reserve(is_held.size)
  for index, held in is_held {
    slots.push(Slot { generation: if held { last_generation } else { 0 }, run, value: blank })
    if not held { vacant.push(u32(index)) }
  }

  Slots { run, slots, vacant }
}

// Stores a value under the handle that it had in an earlier run.
pub fn Slots.put_back(edit self, handle: Handle<T>, value: T) {
  proved require @is_held(handle.index) and handle.run <= @run
  claim never panics
  claim @has_put_back(old self, handle)
    and identical(@get(handle.index), some(value))
    and @has_other_values_of(old self, handle.index)
    and makes_newest(old @history, @history, u32(handle.index))

  @slots[u32(handle.index)] = Slot { generation: handle.generation, run: handle.run, value }
  @history = proof_only(@history + [u32(handle.index)])
}

// Stores a value, or returns none if every slot is taken.
pub fn Slots.insert(edit self, value: T) -> Index<T>? {
  claim never panics
  claim (result is none) == (old self).is_full()
  claim if result is none { identical(self, old self) }
  claim if result is some(index) {
    @has_added(old self, index)
      and identical(@get(index), some(value))
      and @has_other_values_of(old self, index)
      and makes_newest(old @history, @history, u32(index))
  }

  if @vacant.is_empty() and @slots.size >= capacity { return none }
  index = @vacant.pop() else u32(@slots.size)
  if index == @slots.size {
    @slots.push(Slot { generation: 1, run: @run, value })
  } else {
    @slots[index] = Slot { generation: @slots[index].generation + 1, run: @run, value }
  }

  @history = proof_only(@history + [index])
  Index<T>(index)
}

pub fn Slots.remove(edit self, index: Index<T>) {
  proved require @has(index)
  claim never panics
  claim @has_removed(old self, index) and @has_other_values_of(old self, index)
  claim @history == old @history

  edit slot = @slots[u32(index)]
  if slot.generation % 2 == 0 { panic("a slot is emptied only once") }
  slot.generation += 1
  if slot.generation < last_generation { @vacant.push(u32(index)) }
}

pub fn Slots.at(self, index: Index<T>) -> edit T { @slots[u32(index)].value }

pub fn Slots.is_in_use(self, index: Index<T>) -> Bool {
  claim never panics
  claim result == @has(index)

  @slots.get(u32(index)) is some(slot) and slot.generation % 2 == 1
}

// The number of slots that have ever been used.
pub fn Slots.extent(self) -> Int { @slots.size }

// Lists the slots that are in use.
pub fn Slots.in_use(self) -> List<Index<T>> {
  claim never panics
  claim terminates
  claim every index in result { @has(index) }
  claim result.size == @count() and result.all_distinct(index => index)
  claim every index: Index<T> {
    if @has(index) { result.has(index) }
  }

  var found = List<Index<T>>()
  for at, slot in @slots {
    invariant every index in found { @has(index) and Int(index) < at }

    if slot.generation % 2 == 1 { found.push(Index<T>(at)) }
  }

  found
}

// Starts loading a slot into the cache. The index may be out of range.
pub fn Slots.prefetch(self, index: Index<T>) { @slots.prefetch(Int(index)) }

// Returns the handle of a slot that's in use.
pub fn Slots.handle(self, index: Index<T>) -> Handle<T> {
  proved require @has(index)
  claim never panics
  claim result.index == index and @finds(result)

  slot = @slots[u32(index)]
  Handle { index, generation: slot.generation, run: slot.run }
}

// Returns the slot that a handle refers to, unless it has been emptied since.
pub fn Slots.find(self, handle: Handle<T>) -> Index<T>? {
  claim never panics
  claim result == if @finds(handle) { some(handle.index) } else { none }

  slot = try @slots.get(u32(handle.index))
  if slot.generation == handle.generation and slot.run == handle.run { handle.index } else { none }
}

// The number of slots in use.
pub spec fn Slots.count(self) -> Int { @slots.count(slot => slot.generation % 2 == 1) }

// The limits are written out again here, so that a slip in a constant can't refuse callers early.
pub spec fn Slots.is_full(self) -> Bool {
  opaque

  @slots.size == 0xffff_ffff and every slot in @slots { slot.is_taken() }
}

// Whether a slot is in use, or has been used too often to be used again.
spec fn Slot.is_taken(self) -> Bool { @generation % 2 == 1 or @generation == 0xffff_fffe }

pub spec fn Slots.generation(self, index: Index<T>) -> Int {
  if u32(index) < @slots.size { @slots[u32(index)].generation } else { 0 }
}

// The run in which a slot was filled. A vacant one can only be filled in this run.
pub spec fn Slots.run_of(self, index: Index<T>) -> u32 {
  if @has(index) { @slots[u32(index)].run } else { @run }
}

pub spec fn Slots.has(self, index: Index<T>) -> Bool { @generation(index) % 2 == 1 }

// A slot that's held looks like one that has been used too often, so nothing else can take it.
pub spec fn Slots.is_held(self, index: Index<T>) -> Bool { @generation(index) == last_generation }

pub spec fn Slots.get(self, index: Index<T>) -> T? {
  if @has(index) { @slots[u32(index)].value } else { none }
}

pub spec fn Slots.finds(self, handle: Handle<T>) -> Bool {
  @generation(handle.index) == handle.generation and @run_of(handle.index) == handle.run
}

pub spec fn Slots.sum(self, amount: fn(T) -> Int) -> Int { @slots.sum(slot => amount(slot.value)) }

// Whether a handle finds nothing and never will, because its slot has been emptied since it was
// given out, or because it's from another run.
pub spec fn Slots.has_spent(self, handle: Handle<T>) -> Bool {
  not @finds(handle) and (@generation(handle.index) > handle.generation or handle.run != @run)
}

// Whether the same slots are in use as before, under the same handles.
pub spec fn Slots.has_handles_of(self, before: Slots<T>) -> Bool {
  @extent() == before.extent()
    and @count() == before.count()
    and @has_runs_of(before)
    and every index: Index<T> { @generation(index) == before.generation(index) }
}

pub spec fn Slots.has_added(self, before: Slots<T>, index: Index<T>) -> Bool {
  not before.has(index)
    and @steps_on(before, index)
    and @count() == before.count() + 1
    and Int(index) <= before.extent()
    and @extent() == max(before.extent(), Int(index) + 1)
}

pub spec fn Slots.has_put_back(self, before: Slots<T>, handle: Handle<T>) -> Bool {
  not before.has(handle.index)
    and @finds(handle)
    and @run == before.run
    and @count() == before.count() + 1
    and @extent() == before.extent()
    and every other: Index<T> {
      other == handle.index
        or (@generation(other) == before.generation(other)
          and @run_of(other) == before.run_of(other))
    }
}

pub spec fn Slots.has_removed(self, before: Slots<T>, index: Index<T>) -> Bool {
  before.has(index)
    and @steps_on(before, index)
    and @count() == before.count() - 1
    and @extent() == before.extent()
}

// Whether the only change is that some slots have been emptied.
pub spec fn Slots.has_only_lost(self, before: Slots<T>) -> Bool {
  @extent() == before.extent() and @has_runs_of(before) and every index: Index<T> {
    @generation(index) == before.generation(index) + Int(before.has(index) and not @has(index))
  }
}

// Whether one slot has moved on to its next generation, and no other has.
pub spec fn Slots.steps_on(self, before: Slots<T>, index: Index<T>) -> Bool {
  @has_runs_of(before) and every other: Index<T> {
    @generation(other) == before.generation(other) + Int(other == index)
  }
}

pub spec fn Slots.has_other_values_of(self, before: Slots<T>, index: Index<T>) -> Bool {
  every other: Index<T> { other == index or identical(@get(other), before.get(other)) }
}

pub spec fn Slots.is_no_younger_than(self, before: Slots<T>) -> Bool {
  @has_runs_of(before) and every index: Index<T> { @generation(index) >= before.generation(index) }
}

// Whether it's the same run, and that's the run of every slot that has moved on since.
pub spec fn Slots.has_runs_of(self, before: Slots<T>) -> Bool {
  @run == before.run and every index: Index<T> {
    @run_of(index)
      == if @generation(index) == before.generation(index) { before.run_of(index) } else { @run }
  }
}

pub proof fn same_slots_have_one_count<T: Plain>(a: Slots<T>, b: Slots<T>) {
  require a.extent() == b.extent(), every index: Index<T> { a.has(index) == b.has(index) }
  claim a.count() == b.count()
}
