// These check how much work a repair does. The dates themselves are compared with a model in
// tests/.

fn Dates.node(edit self) -> NodeIndex { @add_node() else panic("there's room") }

fn Dates.case(edit self) -> NodeIndex {
  node = @node()
  @open_case(node)
  node
}

fn Dates.link(
  edit self,
  from: NodeIndex,
  to: NodeIndex,
  expiry: Day = forever,
) -> ignorable LinkIndex {
  @add_link(from, to, expiry) else panic("there's room")
}

// Hangs a chain of new nodes from a node, and returns the last of them.
fn Dates.hang_chain(edit self, from: NodeIndex, length: Int) -> ignorable NodeIndex {
  var end = from
  for _ in 0..length {
    next = @node()
    @link(end, next)
    end = next
  }

  end
}

test "a repair stops at a link that still limits what's behind it" {
  var dates = Dates.new(1)
  (case, shelf, folder) = (dates.case(), dates.node(), dates.node())
  longest = dates.link(case, shelf, 30)
  dates.link(case, shelf, 20)
  dates.link(shelf, folder, 10)
  dates.hang_chain(folder, 50)
  dates.remove_link(longest)
  expect dates.loose == [shelf]
}
