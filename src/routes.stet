// Finds the paths along which a change traveled, from the links that carried it.
import bitset { BitSet }
import ./spread { Link }

// Every link of this path carried the change on each of `day_count` days.
pub data Route { variables: List<Size>, day_count: Size }

pub data Routes { listed: List<Route>, has_more: Bool }

// A way on from a variable, and the days on which the change went that way and reached the outcome.
data Branch { variable: Size, days: BitSet }

spec fn is_linked(links: [Link], cause: Size, effect: Size, day: Int) -> Bool {
  links.any(link => link.cause == cause and link.effect == effect and link.days.has(day))
}

// Whether, on one day, a link carried the change from each variable to the next.
spec fn was_traveled(links: [Link], variables: [Size], day: Int) -> Bool {
  every at in 1..variables.size { is_linked(links, variables[at - 1], variables[at], day) }
}

spec fn Route.is_real(self, links: [Link], start: Size, outcome: Size) -> Bool {
  @variables.first() == start
    and @variables.last() == outcome
    and any day: Size { was_traveled(links, @variables, day) }
}

// Whether the change traveled a trail and then this branch, on each of the branch's days.
spec fn Branch.continues(self, links: [Link], trail: [Size]) -> Bool {
  every day: Int {
    if @days.has(day) { was_traveled(links, trail + [@variable], day) }
  }
}

spec fn Branch.has_a_day(self) -> Bool {
  any day: Size { @days.has(day) }
}

spec fn Branch.leaves(self, links: [Link], cause: Size) -> Bool {
  every day: Int {
    if @days.has(day) { is_linked(links, cause, @variable, day) }
  }
}

spec fn are_ways_on(pending: [(Size, Branch)], links: [Link], trail: [Size]) -> Bool {
  every at, (length, branch) in pending {
    1 <= length <= trail.size
      and branch.has_a_day()
      and branch.continues(links, trail[..length])
      and every below in 0..at { pending[below].0 <= length }
  }
}

// Lists at most `limit` paths, commonest first. A model can have exponentially many, so the search
// takes the busiest branch first, never enters a dead end, and stops at the limit.
pub fn find(links: [Link], start: Size, outcome: Size, limit: Size) -> Routes {
  claim result.listed.size <= limit
  claim every route in result.listed { route.is_real(links, start, outcome) }

  onward = branches_toward(links, outcome)
  var listed = List<Route>(), trail: List<Size> = [start]
  var pending = List<(Size, Branch)>()  // Each has the length of the trail that leads to it.
  if onward.get(start) is some(first) { push_branches(edit pending, 1, copy first) }
  while listed.size < limit and pending.pop() is some((length, branch)) {
    invariant trail.first() == start and listed.size <= limit
    invariant are_ways_on(pending, links, trail)
    invariant every route in listed { route.is_real(links, start, outcome) }

    trail.truncate(length)
    trail.push(branch.variable)
    if branch.variable == outcome {
      listed.push(Route { variables: trail, day_count: branch.days.count() })
    } else {
      next =
        onward[branch.variable].map(each => Branch { ..each, days: common(each.days, branch.days) })
      push_branches(edit pending, trail.size, next)
    }
  }

  listed.sort_by(route => -route.day_count)
  Routes { listed, has_more: not pending.is_empty() }
}

fn push_branches(edit pending: List<(Size, Branch)>, length: Size, take branches: List<Branch>) {
  claim (old pending).size <= pending.size
  claim every at in 0..(old pending).size { identical(pending[at], (old pending)[at]) }
  claim every at in (old pending).size..pending.size {
    pending[at].0 == length
      and pending[at].1.has_a_day()
      and any given in old branches { identical(given, pending[at].1) }
  }

  branches.retain(branch => branch.is_taken())
  branches.sort_by_int(branch => branch.days.count())
  for branch in take branches { pending.push((length, branch)) }
}

// The prover knows what `first_from` returns, and not what `is_empty` does.
fn Branch.is_taken(self) -> Bool {
  claim result == @has_a_day()

  @days.first_from(0) is not none
}

// The branches from each variable that leads to the outcome.
fn branches_toward(links: [Link], outcome: Size) -> Map<Size, List<Branch>> {
  claim every cause, ways in result { ways.all(branch => branch.leaves(links, cause)) }

  var branches = Map<Size, List<Branch>>()
  var days_to_outcome = Map<Size, BitSet>()
  for link in reverse links {
    invariant every cause, ways in branches { ways.all(branch => branch.leaves(links, cause)) }

    days = if link.effect == outcome {
      link.days
    } else {
      common(link.days, days_to_outcome.get(link.effect) else continue)
    }

    days_to_outcome.get_or_insert(link.cause, BitSet()).add_all(days)
    branches.get_or_insert(link.cause, []).push(Branch { variable: link.effect, days })
  }

  branches
}

fn common(first: BitSet, second: BitSet) -> BitSet {
  var both = first
  both.retain_all(second)
  both
}
