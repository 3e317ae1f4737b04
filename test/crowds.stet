// Checks that no change is slowed by links whose sources it leaves alone. The same random changes
// to a few busy objects have to be about as quick with 50,000 other links to each as with 100.
import lapse { Collector, Expiry, LinkId, ObjectId }
import random
import time { Date }
import ./helpers { after, lasting, quickest_round }

const today = Date { year: 2027, month: 1, day: 1 }
const busy_objects = 6
const rounds = 9
const changes_per_round = 500

// Looking at the whole crowd is hundreds of times slower, so this leaves plenty of room for cache
// misses and a busy machine.
const most_slowdown = 20

// There are few days, so that chains often tie. The last one stands for "indefinitely".
const last = 6

fn expiry_of(day: Int) -> Expiry {
  if day == last { Expiry.indefinite() } else { lasting(today, day) }
}

type CrowdedStore {
  rng: random.Rng,
  store: Collector<Int> = Collector.new(today, store_number: 1),
  busy: List<ObjectId> = [],
  links: List<LinkId> = [],
}

// Adds an object that no change will touch. It has no chain, or else one of any length.
fn CrowdedStore.add_bystander(edit self, latest: Int) -> ObjectId {
  if @rng.chance(0.3) { return @store.add(0) }

  var end = @store.add_case(0)
  for _ in 0..@rng.below(40) {
    next = @store.add(0)
    @store.link(end, next, Expiry.indefinite())
    end = next
  }

  bystander = @store.add(0)
  @store.link(end, bystander, expiry_of(@rng.between(0, latest)))
  bystander
}

// Gives each busy object a crowd of links from a few bystanders.
fn CrowdedStore.new(seed: Int, crowd: Int) -> CrowdedStore {
  var crowded = CrowdedStore { rng: random.new(seed) }, crowd_rng = random.new(seed)
  for _ in 0..busy_objects {
    target = crowded.store.add(0)
    crowded.busy.push(target)
    latest = crowded.rng.between(0, last)
    sources = List.filled_by(4, _ => crowded.add_bystander(latest))
    for _ in 0..crowd {
      source = sources[crowd_rng.below(sources.size)]
      crowded.store.link(source, target, expiry_of(crowd_rng.between(0, last)))
    }
  }

  crowded
}

fn CrowdedStore.change(edit self) {
  (a, b) = (@busy[@rng.below(busy_objects)], @busy[@rng.below(busy_objects)])
  if @links.size < 2 * busy_objects {
    @links.push(@store.link(a, b, expiry_of(min(@rng.below(2 * last), last))))
    return
  }

  pick = @rng.below(@links.size)
  match @rng.below(10) {
    0 => @store.open_case(a)
    1..=5 => @store.close_case(a)
    6 => @store.extend(@links[pick], Expiry.indefinite())
    else => @store.unlink(@links.swap_remove(pick))
  }
}

fn CrowdedStore.wind_up(edit self) {
  kept = @busy.filter(id => @store.last_day(id) == Expiry.indefinite())
  _ = @store.advance(after(today, last))
  if @busy.filter(id => @store.has(id)) != kept { panic("only what's kept indefinitely is left") }
}

// Returns the time of the quickest round, in microseconds.
fn time_changes(seed: Int, crowd: Int) -> Int {
  var crowded = CrowdedStore.new(seed, crowd)
  quickest = quickest_round(rounds, _ => {
    for _ in 0..changes_per_round { crowded.change() }
  })

  crowded.wind_up()
  quickest
}

fn main() {
  for seed in 0..30 {
    (few, many) = (time_changes(seed, 100), time_changes(seed, 50_000))
    Console.print("seed {seed} took {few} µs with small crowds, {many} µs with large ones")
    if many > most_slowdown * max(few, 1) { panic("a change slows down with links that it leaves") }
  }
}
