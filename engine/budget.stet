// Limits what one repair spends on its shortcuts, which are climbs for spares and searches for
// detours. This only affects speed, since the repair gives the right days without them.
part of dates

// The most steps that one climb may take, and that all of a repair's failed climbs may add up to.
const max_climb = 16

// A repair of fewer links than this is quicker than a search.
const small_repair = 64

// A day's searches may take one step for this many that the repair has been seen to need.
const repair_steps_per_search_step = 4

// Measuring starts over each time, so it looks far enough ahead to allow this many times the steps
// that the searches have taken.
const allowance_growth = 8

type Steps = Int where 0 <= it <= max_climb

type Budget { climb_allowance: Steps = max_climb, searches: Searches = Searches {} }

// The searches that a repair has made for one day.
type Searches {
  day: Day = unreached,
  // The steps that they've taken, and how many they may take before the repair is measured again.
  steps: Size = 0,
  allowance: Int = 0,
  have_given_up: Bool = false,
  // The nodes that they've found to have no detour, so that none is searched twice in vain.
  hopeless: Set<NodeIndex> = Set(),
}

// A repair calls this as it ends, so that a large search's memory isn't kept until the next one.
inline fn Budget.renew(edit self) {
  claim never panics
  claim terminates

  @climb_allowance = max_climb

  // Most repairs make no search.
  if @searches.day != unreached { @searches = Searches {} }
}

// Counts some steps of a search, and returns whether it's worth going on. Once they're over the
// allowance, it takes a measurement of the repair to justify them, and that may lower ranks.
fn Dates.justify_search(edit self, steps: Size, lost: NodeIndex) -> Bool {
  proved require @graph.day(lost) > unreached and is_ranked_except(@graph, lost)
  claim never panics except [shifted]
  claim terminates
  claim differs_only_in_ranks(@graph, old @graph) and is_ranked_except(@graph, lost)
  claim if (old self).lists_offers() { @lists_offers() }
  claim if result { @budget.searches.steps == old @budget.searches.steps + steps }

  taken = Size.of(@budget.searches.steps + steps) else return false
  @budget.searches.steps = taken
  if taken <= @budget.searches.allowance { return true }

  repair_steps = max(taken * allowance_growth * repair_steps_per_search_step, small_repair)
  @budget.searches.allowance = repair_steps / repair_steps_per_search_step
  @budget.searches.have_given_up = not @repair_would_take(repair_steps, lost)
  not @budget.searches.have_given_up
}
