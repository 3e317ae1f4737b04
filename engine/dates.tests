// These check how much work a repair does. The dates themselves are compared with a model in
// tests/.

fn Dates.node(edit self) -> NodeIndex { @add_node() else panic("there's room") }

fn Dates.case(edit self) -> NodeIndex {
  node = @node()
  @open_case(node)
  node
}

fn Dates.link(
  edit self,
  from: NodeIndex,
  to: NodeIndex,
  expiry: Day = forever,
) -> ignorable LinkIndex {
  @add_link(from, to, expiry) else panic("there's room")
}

// Hangs a chain of new nodes from a node, and returns the last of them.
fn Dates.hang_chain(edit self, from: NodeIndex, length: Int) -> ignorable NodeIndex {
  var end = from
  for _ in 0..length {
    next = @node()
    @link(end, next)
    end = next
  }

  end
}

test "a repair stops at a link that still limits what's behind it" {
  var dates = Dates.new(1)
  (case, shelf, folder) = (dates.case(), dates.node(), dates.node())
  longest = dates.link(case, shelf, 30)
  dates.link(case, shelf, 20)
  dates.link(shelf, folder, 10)
  dates.hang_chain(folder, 50)
  dates.remove_link(longest)
  expect dates.loose == [shelf]
}

test "a spare link saves a repair, however deep it is" {
  var dates = Dates.new(1)
  middle = dates.hang_chain(dates.case(), 10 * max_climb)
  next = dates.node()
  keeper = dates.link(middle, next)
  dates.hang_chain(next, 50)
  spare = dates.link(middle, next)
  dates.remove_link(keeper)
  expect dates.loose == [] and dates.graph.node(next).keeper == spare
}

test "a folder that moves deeper keeps its day, with a repair only if the climb is too long" {
  depth = each(1, max_climb - 1, max_climb)
  var dates = Dates.new(1)
  (case, folder) = (dates.case(), dates.node())
  keeper = dates.link(case, folder)
  last = dates.hang_chain(folder, 50)
  dates.link(dates.hang_chain(case, depth), folder)
  dates.remove_link(keeper)
  expect dates.loose.size == if depth < max_climb { 0 } else { 51 }
  expect dates.graph.node(last).last_day == forever and dates.chain(last).size == depth + 51
}

test "a link back from a node's own chain is never a spare" {
  length = each(0, 1, max_climb - 1, max_climb, 3 * max_climb)
  var dates = Dates.new(1)
  (case, folder) = (dates.case(), dates.node())
  keeper = dates.link(case, folder)
  dates.link(dates.hang_chain(folder, length), folder)
  dates.remove_link(keeper)
  expect dates.advance_count(2) == length + 1
}

fn Dates.advance_count(edit self, to: Day) -> Int {
  var count = 0
  @advance(to, (_, _, _) => { count += 1 })
  count
}
