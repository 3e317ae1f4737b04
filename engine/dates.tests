// These check what callers can't see: ranks, and how much work a repair does. The dates themselves
// are compared with a model in tests/.
import random

fn Dates.node(edit self) -> NodeIndex { @add_node() else panic("there's room") }

fn Dates.case(edit self) -> NodeIndex {
  node = @node()
  @open_case(node)
  node
}

fn Dates.link(
  edit self,
  from: NodeIndex,
  to: NodeIndex,
  expiry: Day = forever,
) -> ignorable LinkIndex {
  @add_link(from, to, expiry) else panic("there's room")
}

// Hangs a chain of new nodes from a node, and returns the last of them.
fn Dates.hang_chain(edit self, from: NodeIndex, length: Int) -> ignorable NodeIndex {
  var end = from
  for _ in 0..length {
    next = @node()
    @link(end, next)
    end = next
  }

  end
}

test "a repair stops at a link that still limits what's behind it" {
  var dates = Dates.new(1)
  (case, shelf, folder) = (dates.case(), dates.node(), dates.node())
  longest = dates.link(case, shelf, 30)
  dates.link(case, shelf, 20)
  dates.link(shelf, folder, 10)
  dates.hang_chain(folder, 50)
  dates.remove_link(longest)
  expect dates.loose == [shelf]
}

test "a node whose best offer is lost while it waits takes its next best" {
  var dates = Dates.new(1)
  (case, form, notes) = (dates.case(), dates.node(), dates.node())
  keeper = dates.link(case, form)
  dates.link(form, notes, 30)
  dates.link(notes, form)
  next_best = dates.link(case, form, 20)
  dates.link(case, form, 10)
  dates.remove_link(keeper)
  expect dates.chain(form) == [next_best] and dates.graph.node(notes).last_day == 20
}

test "a spare link saves a repair, however deep it is" {
  var dates = Dates.new(1)
  middle = dates.hang_chain(dates.case(), 10 * max_climb)
  next = dates.node()
  keeper = dates.link(middle, next)
  dates.hang_chain(next, 50)
  spare = dates.link(middle, next)
  dates.remove_link(keeper)
  expect dates.loose == [] and dates.graph.node(next).keeper == spare
}

test "a small folder that moves deeper keeps its day, with a repair only if the climb is too long" {
  depth = each(1, max_climb - 1, max_climb)
  var dates = Dates.new(1)
  (case, folder) = (dates.case(), dates.node())
  keeper = dates.link(case, folder)
  last = dates.hang_chain(folder, 50)
  dates.link(dates.hang_chain(case, depth), folder)
  dates.remove_link(keeper)
  expect dates.loose.size == if depth < max_climb { 0 } else { 51 }
  expect dates.graph.node(last).last_day == forever and dates.chain(last).size == depth + 51
}

test "a link back from a node's own chain is never a spare" {
  length = each(0, 1, max_climb - 1, max_climb, 3 * max_climb)
  var dates = Dates.new(1)
  (case, folder) = (dates.case(), dates.node())
  keeper = dates.link(case, folder)
  dates.link(dates.hang_chain(folder, length), folder)
  dates.remove_link(keeper)
  expect dates.advance(2).size == length + 1
}

test "a much shared folder finds a spare among the links back from its own contents" {
  var dates = Dates.new(1)
  (folder, cases) = (dates.node(), List.filled_by(5, _ => dates.case()))
  for case in cases { dates.link(case, folder) }
  for _ in 0..3 * max_walk { dates.link(dates.hang_chain(folder, 1), folder) }
  for case in cases[..4] {
    dates.close_case(case)
    expect dates.loose == [case]
  }

  expect dates.chain(folder).map(link => dates.graph.link(link).source) == [cases[4]]
}

// Adds nodes that link to their neighbors both ways.
fn Dates.thread(edit self, length: Size, expiry: Day = forever) -> List<NodeIndex> {
  letters = List.filled_by(length, _ => @node())
  for n in 1..length {
    @link(letters[n], letters[n - 1], expiry)
    @link(letters[n - 1], letters[n], expiry)
  }

  letters
}

// Opens a case that links to a node.
fn Dates.cite(edit self, node: NodeIndex, expiry: Day = forever) -> ignorable NodeIndex {
  case = @case()
  @link(case, node, expiry)
  case
}

test "a large folder that moves too deep for a climb takes a detour" {
  var dates = Dates.new(1)
  (case, folder) = (dates.case(), dates.node())
  keeper = dates.link(case, folder)
  last = dates.hang_chain(folder, 1000)
  dates.link(dates.hang_chain(case, 3 * max_climb), folder)
  dates.remove_link(keeper)
  expect dates.loose == [] and dates.chain(last).size == 3 * max_climb + 1001
}

test "a detour turns a thread around, if another case keeps it just as long" {
  (expiry, other_expiry) = each((forever, forever), (Day(9), forever), (Day(9), Day(9)))
  var dates = Dates.new(1)
  letters = dates.thread(500, expiry)
  case = dates.cite(letters[5], expiry)
  dates.cite(letters[0], other_expiry)
  dates.close_case(case)
  expect dates.loose == [case] and dates.chain(letters[499]).size == 500
}

test "a path that ends sooner is no detour" {
  var dates = Dates.new(1)
  letters = dates.thread(500)
  case = dates.cite(letters[5])
  dates.cite(letters[0], 9)
  dates.close_case(case)
  expect letters.all(letter => dates.graph.node(letter).last_day == 9)
}

test "a case's own loop of papers doesn't use up the search that a large thread needs" {
  is_own_first = each(false, true)
  var dates = Dates.new(1)
  (own, letters) = (dates.thread(100), dates.thread(5000))
  case = dates.case()
  for paper in if is_own_first { [own[0], letters[5]] } else { [letters[5], own[0]] } {
    dates.link(case, paper)
  }

  dates.cite(letters[0])
  dates.close_case(case)
  expect dates.loose == [case] + own
}

test "no long search is made for a small repair, even beside a large folder that has a spare" {
  var dates = Dates.new(1)
  (paper, folder) = (dates.node(), dates.node())
  case = dates.cite(paper)
  dates.link(paper, folder)
  dates.hang_chain(folder, 5000)
  dates.cite(folder)
  dates.link(dates.hang_chain(dates.case(), 100), paper)
  dates.close_case(case)
  expect dates.loose == [case, paper]
}

test "a repair leaves the next one a whole budget" {
  var dates = Dates.new(1)
  letters = dates.thread(500)

  // The link back to the first letter costs a failed climb, and then a search in vain.
  dates.close_case(dates.cite(letters[0]))
  expect dates.loose.size == 501 and dates.budget == Budget {}
}

// Adds pages that a folder links to, and that link back to it.
fn Dates.fill(edit self, folder: NodeIndex, count: Size) -> List<NodeIndex> {
  pages = List.filled_by(count, _ => @hang_chain(folder, 1))
  for page in pages { @link(page, folder) }
  pages
}

type Citing = link | paper | extension | reopening | opening_the_page

test "a large folder is handed from page to page, however a case comes to cite them" {
  (citing, attachments) = (each(Citing.all), each(0, 2 * max_relisted))
  var dates = Dates.new(1)
  pages = dates.fill(dates.node(), 1000)
  cited = [500, 3, 700, 500].map(n => pages[n])
  for page in cited {
    for _ in 0..attachments { dates.hang_chain(page, 1) }
  }

  var case = dates.cite(pages[0])
  for page in cited {
    next = if citing is :opening_the_page { page } else { dates.node() }
    if citing is not :reopening { dates.open_case(next) }
    match citing {
      :link | :reopening => dates.link(next, page)
      :paper => dates.link(dates.hang_chain(next, 1), page)
      :extension => dates.extend_link(dates.link(next, page, 9), forever)
      :opening_the_page => {}
    }

    if citing is :reopening { dates.open_case(next) }
    dates.close_case(replace(edit case, next))
    expect dates.loose.size <= if citing is :paper { 2 } else { 1 }
    expect dates.graph.node(pages[1]).last_day == forever
  }
}

test "a search gets past a folder's newest leads, if they come to nothing" {
  var dates = Dates.new(1)
  pages = dates.fill(dates.node(), 5000)
  case = dates.cite(pages[0])
  dates.cite(pages[1])
  for page in pages.last_items(3 * batch_size) {
    for _ in 0..max_relisted { dates.hang_chain(page, 1) }
  }

  dates.close_case(case)
  expect dates.loose == [case]
}

test "sifting drops a page's link back only if citing the page will relist it" {
  attachments = each(0..2 * max_relisted)
  var dates = Dates.new(1)
  folder = dates.node()
  dates.cite(folder)
  _ = dates.fill(folder, max_walk)
  page = dates.hang_chain(folder, 1)
  back = dates.link(page, folder)
  for _ in 0..attachments { dates.hang_chain(page, 1) }

  uncited = dates.shortlists.sift_candidates(dates.graph, folder, tried: 0)
  expect uncited.has(back) == (attachments >= max_relisted)

  dates.cite(page)
  cited = dates.shortlists.sift_candidates(dates.graph, folder, tried: 0)
  expect cited.count(link => link == back) == 1
}

test "a shortlist doesn't grow with the changes, and goes with its node" {
  var dates = Dates.new(1)
  (case, form) = (dates.case(), dates.node())
  crowd = 2 * max_walk
  for _ in 0..crowd { dates.link(case, form, 10) }
  for _ in 0..10 * crowd {
    dates.remove_link(dates.link(case, form))
    dates.remove_link(dates.link(case, form, 5))
    expect (dates.shortlists.by_node.get(form)?.listings.size else 0) <= 2 * crowd
    expect (dates.shortlists.by_node.get(form)?.candidates.size else 0) <= 2 * crowd
  }

  dates.remove_link(dates.link(case, form))
  expect dates.shortlists.by_node.has(form)
  expect dates.advance(11).size == 1 and dates.shortlists.by_node.is_empty()
}

// No link offers more than its target has, so no chain outlasts a node's day.
fn Dates.is_respected(self, link: LinkIndex) -> Bool {
  offer(@graph, link) <= @graph.node(@graph.link(link).target).last_day
}

// A node has its day from its keeper, and keepers lead to an open case and not round a loop.
fn Dates.is_rightly_kept(self, index: NodeIndex) -> Bool {
  node = @graph.node(index)
  if node.keeper == no_link {
    return node.last_day == unreached or node.last_day == forever
  }

  source = @graph.node(@graph.link(node.keeper).source)
  @graph.incoming(index).has(node.keeper)
    and offer(@graph, node.keeper) == node.last_day
    and (source.last_day > node.last_day or source.rank < node.rank)
}

test "keepers and ranks stay in order through any changes" (seed: u32) {
  var rng = random.new(seed), dates = Dates.new(1), links = List<LinkIndex>()
  nodes = List.filled_by(10, _ => dates.node())
  for _ in 0..150 {
    (a, b) = (nodes[rng.below(nodes.size)], nodes[rng.below(nodes.size)])
    expiry = if rng.chance(0.7) { forever } else { Day(rng.between(1, 3)) }
    if links.size < 20 {
      links.push(dates.link(a, b, expiry))
    } else {
      pick = rng.below(links.size)
      match rng.below(12) {
        0 => dates.open_case(a)
        1..=4 => dates.close_case(a)
        5 => dates.extend_link(links[pick], max(expiry, dates.graph.link(links[pick]).expiry))
        else => dates.remove_link(links.swap_remove(pick))
      }
    }

    expect links.all(link => dates.is_respected(link))
    expect nodes.all(node => dates.is_rightly_kept(node))
  }
}

// Links are short and mostly tie, so a repair is often large enough for a search.
test "keepers and ranks stay in order through detours" (seed: u32) {
  var rng = random.new(seed), dates = Dates.new(1), links = List<LinkIndex>()
  nodes = dates.thread(20)
  dates.hang_chain(nodes[rng.below(nodes.size)], 3 * small_repair)
  case = dates.case()
  for _ in 0..20 {
    source = if rng.chance(0.7) { case } else { nodes[rng.below(nodes.size)] }
    expiry = if rng.chance(0.7) { forever } else { Day(2) }
    links.push(dates.link(source, nodes[rng.below(nodes.size)], expiry))
    if links.size > 3 { dates.remove_link(links.swap_remove(rng.below(links.size))) }

    expect dates.graph.links.in_use().all(link => dates.is_respected(link))
    expect dates.graph.nodes.in_use().all(node => dates.is_rightly_kept(node))
  }
}

test "a graph that's put back has all its days worked out at once" (seed: u32) {
  var rng = random.new(seed), graph = Graph.holding(1, [true; 10], [true; 20])
  nodes = List.filled_by(10, index => NodeIndex(index))
  for node in nodes {
    graph.put_back_node(Handle.of(node, 1, 0) else panic("1 is odd"))
  }

  var links = List.filled_by(20, index => LinkIndex(index))
  rng.shuffle(edit links)
  for link in links {
    (a, b) = (nodes[rng.below(nodes.size)], nodes[rng.below(nodes.size)])
    expiry = if rng.chance(0.5) { forever } else { Day(rng.between(1, 3)) }
    graph.put_back_link(Handle.of(link, 1, 0) else panic("1 is odd"), a, b, expiry)
  }

  cases = nodes[..rng.below(4)]
  dates = Dates.of(graph, 1, cases)
  expect nodes.filter(node => dates.is_open_case(node)) == cases
  expect links.all(link => dates.is_respected(link))
  expect nodes.all(node => dates.is_rightly_kept(node))
}
