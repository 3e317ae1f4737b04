// Takes the same steps in a collector and in the model, and compares them after each one.
import lapse { Collector, Expiry, LinkId, ObjectId }
import random
import time { Date }
import ./model { Link, Model, indefinite }

const first_day = Date { year: 2027, month: 12, day: 28 }

fn date_of(day: Int) -> Date { first_day.plus_days(day) else panic("tests stay near today") }

fn expiry_of(day: Int) -> Expiry {
  if day == indefinite { Expiry.indefinite() } else { Expiry.through(date_of(day)) }
}

// Picks an object or a link, counting back from the newest. It may pick one that's gone.
type Pick = Size

// With so few dates, chains often tie.
type Term = days(Soon) | indefinite
type Soon = Int where -1 <= it <= 6

type Step =
  | add
  | open_case(Pick)
  | close_case(Pick)
  | withdraw(Pick)
  | link(Pick, Pick, Term)
  | extend(Pick, Term)
  | unlink(Pick)
  | advance(Soon)

// An object's value is its number.
type Pair {
  real: Collector<Int> = Collector.new(first_day, store_number: 1),
  model: Model = Model {},
  objects: List<ObjectId> = [],
  links: List<LinkId> = [],
}

fn Pair.with_objects(count: Int, store_number: u32 = 1) -> Pair {
  var pair = Pair { real: Collector.new(first_day, store_number) }
  for _ in 0..count { pair.add() }
  pair.open_case(0)
  pair
}

fn picked(pick: Pick, count: Int) -> Int { count - 1 - pick % count }

fn Pair.day_of(self, term: Term) -> Int {
  match term {
    :days(count) => @model.today + count
    :indefinite => indefinite
  }
}

fn Pair.take_step(edit self, step: Step) {
  match step {
    :add => @add()
    :open_case(pick) => @open_case(picked(pick, @objects.size))
    :close_case(pick) => @close_case(picked(pick, @objects.size))
    :withdraw(pick) => @withdraw(picked(pick, @objects.size))
    :link(from, to, term) => {
      (source, target) = (picked(from, @objects.size), picked(to, @objects.size))
      @link(Link { source, target, expiry: @day_of(term) })
    }
    :extend(pick, term) => if @links.size > 0 { @extend(picked(pick, @links.size), @day_of(term)) }
    :unlink(pick) => if @links.size > 0 { @unlink(picked(pick, @links.size)) }
    :advance(count) => @advance(@model.today + count)
  }

  @compare()
}

fn Pair.add(edit self) {
  @model.objects.add(@objects.size)
  id = @real.add(@objects.size)
  expect not @objects.has(id)
  @objects.push(id)
}

fn Pair.open_case(edit self, object: Int) {
  if not @model.objects.has(object) {
    expect @real.open_case(@objects[object]) fails :no_such_object
  } else {
    @real.open_case(@objects[object])
    @model.open_cases.add(object)
  }
}

fn Pair.close_case(edit self, object: Int) {
  if not @model.objects.has(object) {
    expect @real.close_case(@objects[object]) fails :no_such_object
  } else {
    @real.close_case(@objects[object])
    _ = @model.open_cases.swap_remove(object)
  }
}

fn Pair.withdraw(edit self, object: Int) {
  if not @model.objects.has(object) {
    expect @real.withdraw(@objects[object]) fails :no_such_object
  } else if not @model.open_cases.has(object) {
    expect @real.withdraw(@objects[object]) fails :not_an_open_case
  } else {
    freed = @real.withdraw(@objects[object])
    expect freed.map(each => each.value).sorted() == @model.withdraw(object).sorted()
    expect freed.all(each => each.id == @objects[each.value])
    expect freed.all(each => each.last_day == date_of(@model.today))
  }
}

fn Pair.link(edit self, link: Link) {
  (source, target, expiry) = (@objects[link.source], @objects[link.target], expiry_of(link.expiry))
  if not (@model.objects.has(link.source) and @model.objects.has(link.target)) {
    expect @real.link(source, target, expiry) fails :no_such_object
  } else if link.expiry < @model.today {
    expect @real.link(source, target, expiry) fails :in_the_past
  } else {
    @model.links[@links.size] = link
    id = @real.link(source, target, expiry)
    expect not @links.has(id)
    @links.push(id)
  }
}

fn Pair.extend(edit self, link: Int, day: Int) {
  (id, expiry) = (@links[link], expiry_of(day))
  if not @model.links.has(link) {
    expect @real.extend(id, expiry) fails :no_such_link
  } else if day < @model.today {
    expect @real.extend(id, expiry) fails :in_the_past
  } else if day < @model.links[link].expiry {
    expect @real.extend(id, expiry) fails :would_shorten
  } else {
    @real.extend(id, expiry)
    @model.links[link].expiry = day
  }
}

fn Pair.unlink(edit self, link: Int) {
  if @model.links.swap_remove(link) is none {
    expect @real.unlink(@links[link]) fails :no_such_link
  } else {
    @real.unlink(@links[link])
  }
}

fn Pair.advance(edit self, day: Int) {
  foretold = @real.due_before(date_of(day))
  if day < @model.today {
    expect foretold.is_empty()
    expect @real.advance(date_of(day)) fails :in_the_past
    return
  }

  freed = @real.advance(date_of(day))
  expected = @model.advance(day).map(((object, last)) => (object, date_of(last)))
  expect freed.map(each => (each.value, each.last_day)).sorted() == expected.sorted()
  expect freed.map(each => each.last_day).is_sorted()
  expect freed.all(each => each.id == @objects[each.value])
  expect freed.map(each => each.id) == foretold
}

fn Pair.compare(self) {
  expect @real.size == @model.objects.size and @real.today() == date_of(@model.today)
  expect @numbers_of(@real.objects()) == @model.objects.keys().sorted()
  expect @numbers_of(@real.open_cases()) == @model.open_cases.keys().sorted()
  last_days = @model.last_days()
  links = @model.links.keys().sorted().reversed().map(link => @described(link))
  expect @links.reversed().filter_map(id => @real.get_link(id)) == links
  for object, id in @objects {
    expect @real.has(id) == @model.objects.has(object)
    @compare_chain(object, last_days.get(object))
    expect @real.links_from(id) == links.filter(link => link.source == id)
    expect @real.links_to(id) == links.filter(link => link.target == id)
    expect @real.is_open_case(id) == @model.open_cases.has(object)
    if not @model.objects.has(object) {
      expect @real.get(id) is none and @real.last_day(id) is none
      continue
    }

    expect @real.get(id) == object
    expect @real.last_day(id) == expiry_of(last_days.get(object) else @model.today)
  }
}

fn Pair.numbers_of(self, ids: [ObjectId]) -> List<Int> {
  ids.map(id => @objects.find(id) else panic("the object was added")).sorted()
}

// Chains may tie, so this accepts any that's real and lasts until the right day.
fn Pair.compare_chain(self, object: Int, last_day: Int?) {
  shown = @real.chain(@objects[object])
  expect (shown is none) == (last_day is none)
  chain = shown else return

  var at = @objects.find(chain.open_case) else panic("the case was added"), earliest = indefinite
  expect @model.open_cases.has(at)
  for link in chain.links {
    number = @links.find(link.id) else panic("the link was added")
    expect link == @described(number) and @model.links[number].source == at
    at = @model.links[number].target
    earliest = min(earliest, @model.links[number].expiry)
  }

  expect at == object and earliest == last_day
}

fn Pair.described(self, number: Int) -> lapse.Link {
  Link { source, target, expiry } = @model.links[number]
  lapse.Link {
    id: @links[number],
    source: @objects[source],
    target: @objects[target],
    expiry: expiry_of(expiry),
  }
}

test "any steps leave the dates that tracing finds" (steps: List<Step>) {
  var pair = Pair.with_objects(4)
  for step in steps { pair.take_step(step) }
}

// Gives every id that another store has had to every call that takes one. The model is told of none
// of this, since none of it may change anything.
fn Pair.try_ids_of(edit self, other: Pair, term: Term) {
  expiry = expiry_of(@day_of(term))
  for id in other.objects {
    expect @real.open_case(id) fails :other_store
    expect @real.close_case(id) fails :other_store
    expect @real.withdraw(id) fails :other_store
    for end in @objects + other.objects {
      expect @real.link(id, end, expiry) fails :other_store
      expect @real.link(end, id, expiry) fails :other_store
    }

    if edit @real.get(id) is some(value) { value = -1 }
    expect not @real.has(id) and not @real.is_open_case(id) and not @objects.has(id)
    expect @real.get(id) is none and @real.last_day(id) is none and @real.chain(id) is none
    expect @real.links_from(id).is_empty() and @real.links_to(id).is_empty()
  }

  for id in other.links {
    expect @real.extend(id, expiry) fails :other_store
    expect @real.unlink(id) fails :other_store
    expect @real.get_link(id) is none and not @links.has(id)
  }

  @compare()
}

// A step that both stores take keeps them alike, so that their ids differ as little as they can.
type Takers = north | south | both

// Every pair of ids is tried after each step, so a long history would be slow.
type History = List<(Takers, Step)> where it.size <= 30

test "no id finds or changes anything in a store with another number" (
  number: u32,
  gap: u32,
  steps: History,
  term: Term,
) {
  var north = Pair.with_objects(4, number), south = Pair.with_objects(4, number +% max(gap, 1))
  for (takers, step) in steps {
    if takers != :south { north.take_step(step) }
    if takers != :north { south.take_step(step) }
    north.try_ids_of(south, term)
    south.try_ids_of(north, term)
  }
}

// Generated lists are short, so a long run builds the tangled graphs. It picks only what's still
// there, and holds about `size` objects with two or three links each.
fn Pair.random_step(self, edit rng: random.Rng, size: Int) -> Step {
  if @model.objects.size < size { return :add }
  objects = @model.objects.keys().map(object => @objects.size - 1 - object)
  (a, b) = (objects[rng.below(objects.size)], objects[rng.below(objects.size)])
  term: Term = if rng.chance(0.5) { :indefinite } else { :days(rng.between(0, 6)) }
  if @model.open_cases.is_empty() { return :open_case(a) }
  if @model.links.size < 2 * size { return :link(a, b, term) }

  link = @links.size - 1 - @model.links.keys()[rng.below(@model.links.size)]
  cases = @model.open_cases.keys()
  match rng.below(100) {
    0..=3 => :advance(rng.between(0, 2))
    4..=9 => :open_case(a)
    10..=19 => :close_case(@objects.size - 1 - cases[rng.below(cases.size)])
    20..=29 => :extend(link, term)
    30..=59 => :unlink(link)
    60..=62 => :withdraw(@objects.size - 1 - cases[rng.below(cases.size)])
    else => :link(a, b, term)
  }
}

test "a long run leaves the dates that tracing finds" {
  var rng = random.new(each(0..20)), pair = Pair {}
  size = each(5, 20)
  for _ in 0..400 { pair.take_step(pair.random_step(edit rng, size)) }
}

// The engine doesn't walk the links to an object that has dozens. Here each has about forty, with
// dates that seldom tie.
test "a long run among much shared objects leaves the dates that tracing finds" {
  var rng = random.new(each(0..10)), pair = Pair.with_objects(4)
  for _ in 0..300 {
    while pair.model.links.size < 150 and pair.model.objects.size == 4 {
      objects = pair.model.objects.keys()
      (source, target) = (objects[rng.below(4)], objects[rng.below(4)])
      pair.link(Link { source, target, expiry: pair.model.today + rng.below(1000) })
    }

    pair.take_step(pair.random_step(edit rng, 4))
  }
}

// A save, and what the model held when it was made.
type Save { bytes: List<u8>, model: Model }

fn Pair.save(self) -> Save {
  Save { bytes: @real.save(object => copy "{object}".bytes), model: @model }
}

// The pair keeps every id that it has seen, so `compare` also tries those that the save never knew,
// and a new id has to differ from them all.
fn Pair.load(edit self, save: Save, run_number: u32) {
  @real = Collector<Int>.load(save.bytes, run_number, value => value.to_int())
  @model = save.model
  @compare()
}

type Event = step(Step) | save | load(Pick)

test "an id finds what it was given out for or nothing, whichever save is loaded" (
  events: List<Event>,
) {
  var pair = Pair.with_objects(4)
  var saves: List<Save> = [pair.save()]
  for at, event in events {
    match event {
      :step(step) => pair.take_step(step)
      :save => saves.push(pair.save())
      :load(pick) => pair.load(saves[picked(pick, saves.size)], u32(at + 1))
    }
  }
}

test "a long run with restarts and crashes leaves the dates that tracing finds" {
  var rng = random.new(each(0..10)), pair = Pair {}
  size = each(5, 20)
  var saves = List<Save>()
  for run_number in 1..=20 {
    for _ in 0..20 { pair.take_step(pair.random_step(edit rng, size)) }
    saves.push(pair.save())
    behind = if rng.chance(0.3) { rng.below(3) } else { 0 }
    pair.load(saves[picked(behind, saves.size)], u32(run_number))
  }
}
