// A plain version of the collector, written from the spec's words. It stores no last days, and
// traces from the open cases whenever it's asked. It shares no code with the package.

// Days count from the first one. Objects and links are numbered in the order they were added.
pub const indefinite = Int.max_value()

pub data Link { source: Int, target: Int, expiry: Int }

pub data Model {
  today: Int = 0,
  objects: Set<Int> = Set(),
  open_cases: Set<Int> = Set(),
  links: Map<Int, Link> = Map(),
}

// The objects that some complete chain reaches on a day.
pub fn Model.reached_on(self, day: Int) -> Set<Int> { @reached_from(@open_cases, day) }

fn Model.reached_from(self, cases: Set<Int>, day: Int) -> Set<Int> {
  var reached = copy cases
  loop {
    before = reached.size
    for _, link in @links {
      if link.expiry >= day and reached.has(link.source) { reached.add(link.target) }
    }

    if reached.size == before { return reached }
  }
}

// The last day on which a chain reaches each object, leaving out those that none reaches.
pub fn Model.last_days(self) -> Map<Int, Int> {
  var candidates = @links.map((_, link) => link.expiry) + [indefinite], last = Map<Int, Int>()
  candidates.sort()
  candidates.dedup()
  for day in candidates {
    for object in @reached_on(day) { last[object] = day }
  }

  last
}

// Passes the days one at a time, and returns each object that's freed with its last day.
pub fn Model.advance(edit self, to: Int) -> List<(Int, Int)> {
  var freed = List<(Int, Int)>()
  while @today < to {
    kept = @reached_on(@today + 1)
    for object in @objects.difference(kept) { freed.push((object, @today)) }
    @today += 1
    @objects = kept
    today = @today
    @links.retain(
      (_, link) => link.expiry >= today and kept.has(link.source) and kept.has(link.target)
    )
  }

  freed
}

// Closes a case, and frees and returns all that it leads to and no other open case does.
pub fn Model.withdraw(edit self, case: Int) -> List<Int> {
  _ = @open_cases.swap_remove(case)
  freed = @reached_from(Set.of([case]), @today).difference(@reached_on(@today))
  @objects.remove_all(freed)
  @links.retain((_, link) => not freed.has(link.source) and not freed.has(link.target))
  freed.keys()
}
