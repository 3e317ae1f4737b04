// Files numbered items under the days on which they're due. Filing or moving an item takes constant
// time, and advancing looks at no item that isn't due.
import ./days { DatedDay, Day, forever }

const no_item: u32 = 0xffff_ffff

// Days are allocated a page at a time, so that one date in the year 9999 doesn't cost a slot for
// every day until then.
const days_per_page = 2048

// The items of one day form a doubly linked list, so moving many of them to another day leaves no
// memory behind. An item that's due `forever` is in no list.
type Entry { day: Day = forever, previous: u32 = no_item, next: u32 = no_item }

pub type Calendar {
  pub readonly today: DatedDay,
  // The first item of each day. A page is empty until something is filed in it.
  pages: List<List<u32>> = [],
  entries: List<Entry> = [],
}

pub fn Calendar.new(today: DatedDay) -> Calendar { Calendar { today } }

// Files an item under a day, or moves it there. One that's overdue is filed under today.
pub fn Calendar.file(edit self, item: u32, due: Day) {
  require item != no_item

  if item >= @entries.size { @entries.grow_to(Int(item) + 1, Entry {}) }
  day = max(due, @today)
  if @entries[item].day == day { return }
  @unfile(item)
  if day == forever { return }

  next = replace(edit @first_item(day), item)
  if next != no_item { @entries[next].previous = item }
  @entries[item] = Entry { day, next }
}

// Takes an item that was filed out of the calendar, if it's still there.
pub fn Calendar.unfile(edit self, item: u32) {
  Entry { day, previous, next } = replace(edit @entries[item], Entry {})
  if day == forever { return }
  if previous == no_item { @first_item(day) = next } else { @entries[previous].next = next }
  if next != no_item { @entries[next].previous = previous }
}

// Returns the items that are due before a day, earliest first.
pub fn Calendar.due_before(self, end: Day) -> List<u32> {
  var due = List<u32>()
  for page in Int(@today) / days_per_page..@pages.size {
    start = page * days_per_page
    if start >= Int(end) { break }

    for slot in max(Int(@today) - start, 0)..min(Int(end) - start, @pages[page].size) {
      var item = @pages[page][slot]
      while item != no_item {
        due.push(item)
        item = @entries[item].next
      }
    }
  }

  due
}

// Moves on to a day, and takes out and returns the items that were due before it, earliest first.
pub fn Calendar.advance(edit self, to: DatedDay) -> List<u32> {
  require to >= @today

  due = @due_before(to)

  // The lists of past days are never read again, so their heads can stay as they are.
  for item in due { @entries[item] = Entry {} }
  @today = to
  due
}

fn Calendar.first_item(edit self, day: Day) -> edit u32 {
  page = Int(day) / days_per_page
  if page >= @pages.size { @pages.grow_to(page + 1, []) }
  if @pages[page].is_empty() { @pages[page] = List.filled(days_per_page, no_item) }
  @pages[page][Int(day) % days_per_page]
}
