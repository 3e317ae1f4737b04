// A queue of links, each with a day, from which the one with the latest day is taken first.
import ./days { Day, unreached }
import ./graph { LinkIndex }

// A day above a link's index, so that one comparison orders two offers.
type Offer = u64

fn pack(link: LinkIndex, day: Day) -> Offer {
  claim offered_link(result) == link and offered_day(result) == day

  (u64(day) << 32) | u64(link)
}

fn offered_link(offer: Offer) -> LinkIndex { LinkIndex.wrap(offer) }

fn offered_day(offer: Offer) -> Day { Day(offer >> 32) }

fn is_better(a: Offer, b: Offer) -> Bool { a > b }

pub type Offers { heap: Heap<Offer> = Heap() }
  claim is_heap(@heap.items(), is_better)
  claim every offer in @heap.items() { offered_day(offer) > unreached }

pub fn Offers.new() -> Offers {
  claim result.is_empty()

  Offers {}
}

pub fn Offers.push(edit self, link: LinkIndex, day: Day) {
  proved require day > unreached
  claim never panics
  claim terminates
  claim @total_days() == (old self).total_days() + Int(day)
  claim every other: LinkIndex {
    every its_day: Day {
      @has(other, its_day) == ((old self).has(other, its_day) or (other == link and its_day == day))
    }
  }

  @heap.push(pack(link, day), is_better)
}

// Returns `unreached` if there are no offers.
pub fn Offers.best_day(self) -> Day {
  claim never panics
  claim @has_none_after(result)
  claim result == unreached or any link: LinkIndex { @has(link, result) }

  best = @heap.peek() else return unreached
  prove @has(offered_link(best), offered_day(best))
  offered_day(best)
}

// Takes out an offer of the best day, and returns its link.
pub fn Offers.pop(edit self) -> LinkIndex {
  spec best = (old self).best_day()

  proved require best > unreached
  claim never panics
  claim terminates
  claim (old self).has(result, best) and @total_days() == (old self).total_days() - Int(best)
  claim every link: LinkIndex {
    every day: Day {
      if @has(link, day) { (old self).has(link, day) }
    }
  }

  claim every link: LinkIndex {
    every day: Day {
      if (old self).has(link, day) { @has(link, day) or (link == result and day == best) }
    }
  }

  offered_link(@heap.pop(is_better) else never)
}

// This falls when an offer is taken out, even if one for an earlier day then takes its place.
pub spec fn Offers.total_days(self) -> Int {
  opaque

  claim result >= 0

  @heap.items().sum(offer => Int(offered_day(offer)))
}

pub spec fn Offers.has(self, link: LinkIndex, day: Day) -> Bool {
  opaque

  any offer in @heap.items() { offered_link(offer) == link and offered_day(offer) == day }
}

pub spec fn Offers.has_none_after(self, last: Day) -> Bool {
  every link: LinkIndex {
    every day: Day {
      if @has(link, day) { unreached < day <= last }
    }
  }
}

pub spec fn Offers.is_empty(self) -> Bool { @has_none_after(unreached) }
