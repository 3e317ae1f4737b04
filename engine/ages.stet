// Puts all the links in an order in which they could have been added, for a save.
//
// Links keep no time. But each node's two lists run from newest to oldest, and those are the only
// orders that callers see, so it's enough that a link comes after the next one in both of its
// lists.
part of graph

// Lists every link. Adding them again in this order gives each node the same two lists.
pub fn Graph.links_oldest_first(self) -> List<LinkIndex> {
  claim never panics
  claim terminates
  claim every link in result { @has_link(link) }
  claim result.all_distinct(link => link)
  claim every link: LinkIndex {
    if @has_link(link) { result.has(link) }
  }

  var order = List<LinkIndex>(), is_listed = List.filled(@links.extent(), false)

  // Each of these is waiting for the one after it, which is older.
  var waiting = List<LinkIndex>()
  links = @links.in_use()
  for at, first in links {
    if not is_listed[Int(first)] { waiting.push(first) }
    while waiting.last() is some(link) {
      invariant @marks(is_listed, order)
      invariant every i in 0..at { is_listed[Int(links[i])] }
      invariant is_listed[Int(first)] or waiting.first() == first
      invariant every each in waiting { @has_link(each) and not is_listed[Int(each)] }
      invariant every j in 0..waiting.size {
        every i in 0..j { @left_from(waiting[j]) < @left_from(waiting[i]) }
      }

      decreases (is_listed.count(listed => not listed), @left_from(waiting.last() else no_link))

      (next_out, next_in) = (@next_out(link), @next_in(link))
      if next_out != no_link and not is_listed[Int(next_out)] {
        waiting.push(next_out)
      } else if next_in != no_link and not is_listed[Int(next_in)] {
        waiting.push(next_in)
      } else {
        _ = waiting.pop()
        is_listed[Int(link)] = true
        order.push(link)
      }
    }
  }

  order
}

// Whether `order` has some of the links, once each, and just their slots are marked.
spec fn Graph.marks(self, is_listed: [Bool], order: [LinkIndex]) -> Bool {
  is_listed.size == @links.extent()
    and order.all_distinct(link => link)
    and (every link in order { @has_link(link) and is_listed[Int(link)] })
    and every link: LinkIndex {
      if @has_link(link) and is_listed[Int(link)] { order.has(link) }
    }
}
