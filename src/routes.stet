// Finds the paths along which a change traveled, from the links that carried it.
import bitset { BitSet }
import ./spread { Link }

// Every link of this path carried the change on each of `day_count` days.
pub data Route { variables: List<Size>, day_count: Size }

pub data Routes { listed: List<Route>, has_more: Bool }

// A way on from a variable, and the days on which the change went that way and reached the outcome.
data Branch { variable: Size, days: BitSet }

// Lists at most `limit` paths, commonest first. A model can have exponentially many, so the search
// takes the busiest branch first, never enters a dead end, and stops at the limit.
pub fn find(links: [Link], start: Size, outcome: Size, limit: Size) -> Routes {
  onward = branches_toward(links, outcome)
  var listed = List<Route>(), trail: List<Size> = [start]
  var pending = List<(Size, Branch)>()  // Each has the length of the trail that leads to it.
  if onward.get(start) is some(first) { push_branches(edit pending, 1, copy first) }
  while listed.size < limit and pending.pop() is some((length, branch)) {
    trail.truncate(length)
    trail.push(branch.variable)
    if branch.variable == outcome {
      listed.push(Route { variables: trail, day_count: branch.days.count() })
    } else {
      next =
        onward[branch.variable].map(each => Branch { ..each, days: common(each.days, branch.days) })
      push_branches(edit pending, trail.size, next)
    }
  }

  listed.sort_by(route => -route.day_count)
  Routes { listed, has_more: not pending.is_empty() }
}

fn push_branches(edit pending: List<(Size, Branch)>, length: Size, take branches: List<Branch>) {
  branches.retain(branch => not branch.days.is_empty())
  branches.sort_by_int(branch => branch.days.count())
  for branch in take branches { pending.push((length, branch)) }
}

// The branches from each variable that leads to the outcome.
fn branches_toward(links: [Link], outcome: Size) -> Map<Size, List<Branch>> {
  var branches = Map<Size, List<Branch>>()
  var days_to_outcome = Map<Size, BitSet>()
  for link in reverse links {
    days = if link.effect == outcome {
      link.days
    } else {
      common(link.days, days_to_outcome.get(link.effect) else continue)
    }

    days_to_outcome.get_or_insert(link.cause, BitSet()).add_all(days)
    branches.get_or_insert(link.cause, []).push(Branch { variable: link.effect, days })
  }

  branches
}

fn common(first: BitSet, second: BitSet) -> BitSet {
  var both = first
  both.retain_all(second)
  both
}
