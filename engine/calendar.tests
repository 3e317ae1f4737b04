// Two days short of a page's end, so that small steps cross it.
const start: Day = days_per_page - 2

type Item = u32 where it < 6
type Wait = days(Few) | pages(Few)
type Few = Int where 0 <= it <= 3

type Step =
  | file(Item, Wait)
  | file_overdue(Item)
  | file_forever(Item)
  | unfile(Item)
  | advance(Wait)

fn Wait.after(self, day: Day) -> Day {
  match self {
    :days(count) => day + Day(count)
    :pages(count) => day + Day(count * days_per_page)
  }
}

test "it agrees with a map from items to days" (steps: List<Step>) {
  var calendar = Calendar.new(start), model = Map<u32, Day>(), today = start
  for step in steps {
    match step {
      :file(item, wait) => {
        calendar.file(item, wait.after(today))
        model[item] = wait.after(today)
      }
      :file_overdue(item) => {
        calendar.file(item, 0)
        model[item] = today
      }
      :file_forever(item) => {
        calendar.file(item, forever)
        model[item] = forever
      }
      :unfile(item) => {
        calendar.unfile(item)
        _ = model.swap_remove(item)
      }
      :advance(wait) => {
        today = wait.after(today)
        due = calendar.advance(today)
        expect due.sorted() == model.filter((_, day) => day < today).keys().sorted()
        expect due.filter_map(item => model.get(item)).is_sorted()
        model.retain((_, day) => day >= today)
      }
    }
  }

  dated = model.filter((_, day) => day != forever).keys()
  expect calendar.due_before(forever).sorted() == dated.sorted()
}

test "a distant day allocates only its own page" {
  var calendar = Calendar.new(start)
  calendar.file(0, 3_000_000)
  expect calendar.heads.pages.count(page => not page.is_empty()) == 1
  expect calendar.advance(3_000_000) == []
  expect calendar.advance(3_000_001) == [0]
}
