// Files numbered items under the days on which they're due. Filing or moving an item takes constant
// time, and advancing looks at no item that isn't due.
import ./days { DatedDay, Day, forever }
import ./lists { History, Place, adding_makes_newest, are_linked, is_from, recency }

const no_item: u32 = 0xffff_ffff

// Days are allocated a page at a time, so that one date in the year 9999 doesn't cost a slot for
// every day until then.
const days_per_page = 2048

// The first item of each day. A page is empty until something is filed in it.
type Heads { pages: List<List<u32>> = [] }
  claim every page in @pages { page.size == 0 or page.size == days_per_page }

// The items of one day form a doubly linked list, so moving many of them to another day leaves no
// memory behind. An item that's due `forever` is in no list.
type Entry { day: Day = forever, previous: u32 = no_item, next: u32 = no_item }

pub type Calendar {
  pub readonly today: DatedDay,
  heads: Heads = Heads {},
  entries: List<Entry> = [],
  history: History = proof_only([]),
}
  claim is_in_order(@today, @heads, @entries, @history)

pub fn Calendar.new(today: DatedDay) -> Calendar {
  claim result.today == today and every item: u32 { result.due(item) == forever }

  Calendar { today }
}

// Files an item under a day, or moves it there. One that's overdue is filed under today.
pub fn Calendar.file(edit self, item: u32, due: Day) {
  require item != no_item
  claim never panics
  claim terminates
  claim @today == old @today and @due(item) == max(due, @today)
  claim every other: u32 { other == item or @due(other) == (old self).due(other) }

  if item >= @entries.size { @entries.grow_to(Int(item) + 1, Entry {}) }
  day = max(due, @today)
  if @entries[item].day == day { return }
  @unfile(item)
  if day == forever { return }

  next = @heads.put(day, item)
  if next != no_item { @entries[next].previous = item }
  @entries[item] = Entry { day, next }
  proof adding_makes_newest(@history, item)
  @history = proof_only(@history + [item])
}

// Takes an item out of the calendar, if it's there.
pub fn Calendar.unfile(edit self, item: u32) {
  claim never panics
  claim terminates
  claim @today == old @today and @due(item) == forever and @entries.size == old @entries.size
  claim every other: u32 { other == item or @due(other) == (old self).due(other) }

  if item >= @entries.size { return }
  Entry { day, previous, next } = replace(edit @entries[item], Entry {})
  if day == forever { return }
  if previous == no_item { @heads.put(day, next) } else { @entries[previous].next = next }
  if next != no_item { @entries[next].previous = previous }
}

// Returns the items that are due before a day, earliest first.
pub fn Calendar.due_before(self, end: Day) -> List<u32> {
  claim never panics
  claim terminates
  claim @lists_before(Int(end), result)

  var due = List<u32>()
  for page in Int(@today) / days_per_page..@heads.pages.size {
    invariant @lists_before(min(page * days_per_page, Int(end)), due)

    start = page * days_per_page
    if start >= Int(end) { break }

    for slot in max(Int(@today) - start, 0)..min(Int(end) - start, @heads.pages[page].size) {
      invariant @lists_before(start + slot, due)

      @list_day(@heads.pages[page][slot], proof_only(Day(start + slot)), edit due)
    }
  }

  due
}

inline fn Calendar.list_day(self, first: u32, day: ProofOnly<Day>, edit due: List<u32>) {
  proved require @today <= day < forever and first == @heads.first(day)
  proved require @lists_before(Int(day), due)
  claim never panics
  claim terminates
  claim @lists_before(Int(day) + 1, due)

  var item = first
  while item != no_item {
    invariant item == no_item or @due(item) == day
    invariant every listed in due {
      @due(listed) < day or (@due(listed) == day and not is_from(@history, item, listed))
    }

    invariant every other: u32 {
      if @due(other) < day or (@due(other) == day and not is_from(@history, item, other)) {
        due.has(other)
      }
    }

    decreases if item == no_item { 0 } else { recency(@history, item) + 1 }

    due.push(item)
    item = @entries[item].next
  }
}

// Moves on to a day, and takes out and returns the items that were due before it, earliest first.
pub fn Calendar.advance(edit self, to: DatedDay) -> List<u32> {
  require to >= @today
  claim never panics
  claim terminates
  claim @today == to and (old self).lists_before(Int(to), result)
  claim every item: u32 {
    @due(item) == if (old self).due(item) < to { forever } else { (old self).due(item) }
  }

  due = @due_before(to)

  // The lists of past days are never read again, so their heads can stay as they are.
  for at, item in due {
    invariant every i in 0..at { entry(@entries, due[i]) == Entry {} }
    invariant every other: u32 {
      entry(@entries, other) == entry(old @entries, other)
        or ((old self).due(other) < to and entry(@entries, other) == Entry {})
    }

    @entries[item] = Entry {}
  }

  @today = to
  due
}

// Makes an item the first of its day, and returns the one that was.
inline fn Heads.put(edit self, day: Day, item: u32) -> ignorable u32 {
  claim never panics
  claim terminates
  claim result == (old self).first(day) and @first(day) == item
  claim every other: Day { other == day or @first(other) == (old self).first(other) }

  page = Int(day) / days_per_page
  if page >= @pages.size { @pages.grow_to(page + 1, []) }
  if @pages[page].is_empty() { @pages[page] = List.filled(days_per_page, no_item) }
  replace(edit @pages[page][Int(day) % days_per_page], item)
}

// The day that an item is filed under, which is `forever` if it isn't filed.
pub spec fn Calendar.due(self, item: u32) -> Day { entry(@entries, item).day }

// Whether these are exactly the items that are due before a day, each once and earliest first.
pub spec fn Calendar.lists_before(self, end: Int, items: [u32]) -> Bool {
  @is_sorted(items) and (every item in items { Int(@due(item)) < end }) and every item: u32 {
    if Int(@due(item)) < end { items.has(item) }
  }
}

pub spec fn Calendar.is_sorted(self, items: [u32]) -> Bool {
  every j in 0..items.size {
    every i in 0..j { items[i] != items[j] and @due(items[i]) <= @due(items[j]) }
  }
}

spec fn Heads.first(self, day: Day) -> u32 {
  opaque

  page = @pages.get(Int(day) / days_per_page) else return no_item
  page.get(Int(day) % days_per_page) else no_item
}

spec fn entry(entries: [Entry], item: u32) -> Entry {
  if item < entries.size { entries[item] } else { Entry {} }
}

spec fn Entry.place(self) -> Place? {
  if @day == forever { none } else { Place { list: u32(@day), previous: @previous, next: @next } }
}

// Nothing is overdue, and each day from today on lists exactly its own items.
spec fn is_in_order(today: Day, heads: Heads, entries: [Entry], history: [u32]) -> Bool {
  opaque

  (every item: u32 { entry(entries, item).day >= today })
    and are_linked(
      history,
      day => if Day(day) < today { no_item } else { heads.first(Day(day)) },
      item => entry(entries, item).place(),
    )
}
