// Makes random changes to stores of up to a million objects, and compares every date with one
// that's calculated from scratch. Unlike the small tests, these stores have long chains and large
// loops.
import lapse { Collector, Expiry, LinkId, ObjectId }
import random
import time { Date }
import ./helpers { after, check, lasting }

const first_day = Date { year: 2027, month: 1, day: 1 }
const indefinite = Int.max_value()
const unreached = -1

fn expiry_of(day: Int) -> Expiry {
  if day == indefinite { Expiry.indefinite() } else { lasting(first_day, day) }
}

// How a store is grown. Links reach at most `span` places, so a small span makes long chains, and
// last at most `longest` days, so a small one makes ties. If there are `shared` objects, half of
// the links lead to those.
data Shape { size: Int, span: Int, longest: Int, shared: Int = 0 }

type Link { id: LinkId, source: Int, target: Int, expiry: Int }

// An object's value is its place, where a new one is added whenever it's freed.
type Run {
  shape: Shape,
  rng: random.Rng,
  store: Collector<Int> = Collector.new(first_day, store_number: 1),
  today: Int = 0,
  objects: List<ObjectId> = [],
  cases: List<Int> = [],
  links: List<Link> = [],
}

fn Run.random_expiry(edit self) -> Int {
  if @rng.chance(0.6) { indefinite } else { @today + @rng.below(@shape.longest) }
}

fn Run.change(edit self) {
  size = @shape.size
  if @cases.size < 2 + size / 1000 {
    place = @rng.below(size)
    @store.open_case(@objects[place])
    @cases.push_unique(place)
  } else if @links.size < 3 * size {
    source = @rng.below(size)
    target = if @shape.shared > 0 and @rng.chance(0.5) {
      @rng.below(@shape.shared)
    } else {
      (source + @rng.between(-@shape.span, @shape.span)).floor_mod(size)
    }

    expiry = @random_expiry()
    id = @store.link(@objects[source], @objects[target], expiry_of(expiry))
    @links.push(Link { id, source, target, expiry })
  } else {
    pick = @rng.below(@links.size)
    match @rng.below(100) {
      0 => @store.close_case(@objects[@cases.swap_remove(pick % @cases.size)])
      1..=20 => {
        expiry = max(@random_expiry(), @links[pick].expiry)
        @store.extend(@links[pick].id, expiry_of(expiry))
        @links[pick].expiry = expiry
      }
      else => @store.unlink(@links.swap_remove(pick).id)
    }
  }
}

// Goes back in time from the latest expiry, adding links, and notes when each object is first
// reached.
fn Run.from_scratch(self) -> List<Int> {
  var last = List.filled(@shape.size, unreached), waiting = List.filled(@shape.size, List<Int>())
  for place in @cases { last[place] = indefinite }
  for link in reverse @links.sorted_by(link => link.expiry) {
    if last[link.source] == unreached {
      waiting[link.source].push(link.target)
      continue
    }

    var found: List<Int> = [link.target]
    while found.pop() is some(place) {
      if last[place] == unreached {
        last[place] = link.expiry
        found.extend(waiting[place])
      }
    }
  }

  last
}

fn Run.compare(edit self) -> ignorable List<Int> {
  last = @from_scratch()
  for place, id in @objects {
    check(@store.last_day(id) == expiry_of(max(last[place], @today)), "dates are as from scratch")
  }

  for _ in 0..10 {
    place = @rng.below(@shape.size)
    chain = @store.chain(@objects[place])
    check((chain is none) == (last[place] == unreached), "a reached object has a chain")
    if chain is some(shown) { @check_chain(shown, place, last[place]) }
  }

  last
}

fn Run.check_chain(self, chain: lapse.Chain, place: Int, last: Int) {
  var at = chain.open_case, earliest = indefinite
  check(@store.is_open_case(at), "a chain starts at an open case")
  for link in chain.links {
    check(link.source == at, "a chain's links join up")
    at = link.target
    if link.expiry.date() is some(date) {
      earliest = min(earliest, time.days_between(first_day, date))
    }
  }

  check(at == @objects[place] and earliest == last, "a chain keeps its object until its last day")
}

fn Run.advance(edit self, days: Int) {
  last = @compare()
  today = @today + days
  freed = @store.advance(after(first_day, today))
  check(freed.size == last.count(day => day < today), "all that's due is freed")
  for each in freed {
    check(last[each.value] < today, "nothing is freed early")
    @objects[each.value] = @store.add(each.value)
  }

  @today = today
  @links.retain(link => min(link.expiry, min(last[link.source], last[link.target])) >= today)
}

fn run(shape: Shape, rounds: Int, changes_per_round: Int) {
  var state = Run { shape, rng: random.new(shape.size + shape.span + shape.longest) }
  for place in 0..shape.size { state.objects.push(state.store.add(place)) }
  for round in 1..=rounds {
    while state.links.size < 3 * shape.size { state.change() }
    for _ in 0..changes_per_round { state.change() }
    if round % 50 == 0 or round == rounds { state.advance(1 + shape.longest / 4) }
    state.compare()
  }

  Console.print("{shape} agrees")
}

fn main() {
  for longest in [3, 40] {
    run(Shape { size: 30, span: 15, longest }, 30_000, 1)
    run(Shape { size: 300, span: 4, longest }, 5000, 4)
    run(Shape { size: 300, span: 150, longest }, 5000, 4)
    run(Shape { size: 60, span: 30, longest, shared: 2 }, 20_000, 1)
  }

  run(Shape { size: 1_000_000, span: 500_000, longest: 3650 }, 1, 200_000)
}
