// Puts all the links in an order in which they could have been added, for a save.
//
// Links keep no time. But each node's two lists run from newest to oldest, and those are the only
// orders that callers see, so it's enough that a link comes after the next one in both of its
// lists.
part of graph

// Lists every link. Adding them again in this order gives each node the same two lists.
pub fn Graph.links_oldest_first(self) -> List<LinkIndex> {
  claim never panics
  claim terminates
  claim every link in result { @has_link(link) }
  claim result.all_distinct(link => link)
  claim every link: LinkIndex {
    if @has_link(link) { result.has(link) }
  }

  var order = List<LinkIndex>(), is_listed = List.filled(@links.extent(), false)

  // Each of these is waiting for the one after it, which is older.
  var waiting = List<LinkIndex>()
  for first in @links.in_use() {
    if not is_listed[Int(first)] { waiting.push(first) }
    while waiting.last() is some(link) {
      (next_out, next_in) = (@next_out(link), @next_in(link))
      if next_out != no_link and not is_listed[Int(next_out)] {
        waiting.push(next_out)
      } else if next_in != no_link and not is_listed[Int(next_in)] {
        waiting.push(next_in)
      } else {
        _ = waiting.pop()
        is_listed[Int(link)] = true
        order.push(link)
      }
    }
  }

  order
}
