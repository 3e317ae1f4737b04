// Checks that a change isn't slowed by documents whose last days it leaves alone, in stores that
// repeat a small pattern drawn at random. Each copy of the pattern has a case and a few papers, and
// is joined to the copy before it, or to one large folder, or both.
import lapse { Collector, Expiry, ObjectId }
import random
import time { Date }
import ./helpers { Order, time_of }

const today = Date { year: 2027, month: 1, day: 8 }
const year_end = Date { year: 2027, month: 12, day: 31 }
const copies = 20_000

// All of a store's changes together may take as long as working out its dates from scratch this
// many times. If each visited much of the store they'd take thousands, so this leaves plenty of
// room for cache misses and a busy machine.
const most_loads = 200

// A link between two papers, which are numbered within their copies.
data Pair { source: Int, target: Int }

type Step =
  | within(Pair)
  | backward(Pair)
  | forward(Pair)
  | file_in_folder(paper: Int)
  | cite(paper: Int)

data Pattern { papers: Int, steps: List<Step>, expiry: Expiry, order: Order }

// A copy's papers lead to each other, and to all the earlier copies, so the last case keeps them
// all.
fn Pattern.draw(edit rng: random.Rng) -> Pattern {
  papers = rng.between(1, 6)
  var steps = List.filled_by(papers, n => Step.within(Pair { source: n, target: (n + 1) % papers }))
  for _ in 0..rng.below(3) { steps.push(:within(Pair.draw(edit rng, papers))) }

  (cited, has_folder) = (rng.below(papers), rng.chance(0.3))
  steps.push(:cite(cited))
  if rng.chance(0.3) { steps.push(:cite(rng.below(papers))) }
  if has_folder { steps.push(:file_in_folder(cited)) }
  for _ in 0..rng.below(2) + Int(not has_folder) {
    steps.push(:backward(Pair.draw(edit rng, papers)))
  }

  for _ in 0..rng.below(3) { steps.push(:forward(Pair.draw(edit rng, papers))) }

  rng.shuffle(edit steps)
  expiry = if rng.chance(0.5) { Expiry.indefinite() } else { Expiry.through(year_end) }
  Pattern { papers, steps, expiry, order: Order.all[rng.below(Order.all.size)] }
}

fn Pair.draw(edit rng: random.Rng, papers: Int) -> Pair {
  Pair { source: rng.below(papers), target: rng.below(papers) }
}

type PatternedStore {
  pattern: Pattern,
  store: Collector<Int> = Collector.new(today, store_number: 1),
  cases: List<ObjectId> = [],
  papers: List<ObjectId> = [],
}

fn PatternedStore.new(take pattern: Pattern) -> PatternedStore {
  var patterned = PatternedStore { pattern }
  folder = patterned.store.add(0)
  for _ in 0..copies { patterned.add_copy(folder) }
  patterned
}

fn PatternedStore.add_copy(edit self, folder: ObjectId) {
  (case, expiry) = (@store.add_case(0), @pattern.expiry)
  own = List.filled_by(@pattern.papers, n => @store.add(n))
  before = if @papers.is_empty() { copy own } else { copy @papers.last_items(own.size) }
  for step in @pattern.steps {
    match step {
      :within(pair) => @store.link(own[pair.source], own[pair.target], expiry)
      :backward(pair) => @store.link(own[pair.source], before[pair.target], expiry)
      :forward(pair) => @store.link(before[pair.source], own[pair.target], expiry)
      :file_in_folder(paper) => {
        @store.link(folder, own[paper], expiry)
        @store.link(own[paper], folder, expiry)
      }
      :cite(paper) => @store.link(case, own[paper], expiry)
    }
  }

  @cases.push(case)
  @papers.extend(own)
}

// Puts a new paper into the middle of one of this paper's links.
fn PatternedStore.insert_after(edit self, paper: ObjectId, edit rng: random.Rng) {
  links = @store.links_from(paper)
  (link, added) = (links[rng.below(links.size)], @store.add(0))
  @store.link(paper, added, link.expiry)
  @store.link(added, link.target, link.expiry)
  @store.unlink(link.id)
  @papers.push(added)
}

fn PatternedStore.time_to_load(self) -> Duration {
  save = @store.save(_ => [])
  time_of(() => { _ = Collector<Int>.load(save, 1, _ => 0) })
}

// Closes every case but the last, and inserts a paper after every tenth.
fn try_pattern(seed: Int) {
  var rng = random.new(seed), patterned = PatternedStore.new(Pattern.draw(edit rng))
  closing = patterned.pattern.order.arrange(patterned.cases[..copies - 1], edit rng)
  load = patterned.time_to_load()
  began = Clock.monotonic()
  for n, case in closing {
    patterned.store.close_case(case)
    if n % 10 == 0 {
      patterned.insert_after(patterned.papers[rng.below(patterned.papers.size)], edit rng)
    }

    if Clock.monotonic() - began > load * most_loads {
      Console.print(
        "pattern {seed} ran out of time after {n} of {copies} cases: {patterned.pattern}"
      )
      panic("a change slows down with documents whose last days it leaves alone")
    }
  }

  taken = Clock.monotonic() - began
  Console.print("pattern {seed} took {taken.ms()} ms to change, and {load.ms()} ms to load")
  if patterned.papers.any(id => patterned.store.last_day(id) != patterned.pattern.expiry) {
    panic("the last case keeps every paper")
  }
}

fn main() {
  for seed in 0..60 { try_pattern(seed) }
}
