// Finds the paths along which a change traveled, from the links that carried it.
import bitset { BitSet }
import ./spread { Link }

// Every link of this path carried the change on each of `day_count` days.
pub data Route { variables: List<Size>, day_count: Size }

// If the search gave up, a path that isn't listed may be commoner than one that is.
pub data Routes { listed: List<Route>, has_more: Bool, gave_up: Bool }

// A model can have exponentially many paths, so the search only tries this many more than it lists.
const spare_paths = 200

// A way on from a variable, and the days on which the change went that way and reached the outcome.
data Branch { variable: Size, days: BitSet }

// A branch that's still to be followed. It leaves a path that was found, from position `at`, and
// no path that takes it can have more days than `day_count`.
data Turn { path: Size, at: Size, variable: Size, day_count: Size }

spec fn is_linked(links: [Link], cause: Size, effect: Size, day: Int) -> Bool {
  links.any(link => link.cause == cause and link.effect == effect and link.days.has(day))
}

// Whether, on one day, a link carried the change from each variable to the next.
spec fn was_traveled(links: [Link], variables: [Size], day: Int) -> Bool {
  every at in 1..variables.size { is_linked(links, variables[at - 1], variables[at], day) }
}

spec fn Route.is_real(self, links: [Link], start: Size, outcome: Size) -> Bool {
  @variables.first() == start
    and @variables.last() == outcome
    and any day: Size { was_traveled(links, @variables, day) }
}

spec fn Branch.has_a_day(self) -> Bool {
  any day: Size { @days.has(day) }
}

spec fn Branch.leaves(self, links: [Link], cause: Size) -> Bool {
  every day: Int {
    if @days.has(day) { is_linked(links, cause, @variable, day) }
  }
}

// The paths to the outcome from each start, or none for a start from which no links lead there.
pub fn find_each(
  links: [Link],
  starts: [Size],
  outcome: Size,
  limit: Size,
  spare: Size = spare_paths,
) -> List<Routes?> {
  claim result.size == starts.size and every at, each in result {
    if each is some(routes) {
      routes.listed.size <= limit
        and routes.listed.all(route => route.is_real(links, starts[at], outcome))
    }
  }

  (positions, upstream) = links_toward(links, outcome)
  onward = branches_toward(links, positions, outcome)
  var found = List<Routes?>.filled(starts.size, none)
  for at, start in starts {
    if upstream.has(start) {
      found[at] = search(proof_only(links), onward, start, outcome, limit, spare)
    }
  }

  found
}

// Lists at most `limit` paths, commonest first. The search keeps following the busiest turn that's
// left, until none could lead to a path that belongs in the list.
fn search(
  links: ProofOnly<[Link]>,
  onward: Map<Size, List<Branch>>,
  start: Size,
  outcome: Size,
  limit: Size,
  spare: Size,
) -> Routes {
  proved require every cause, ways in onward { ways.all(branch => branch.leaves(links, cause)) }
  claim result.listed.size <= limit
  claim every route in result.listed { route.is_real(links, start, outcome) }

  var found = List<Route>(), turns = Heap<Turn>(), gave_up = false
  if onward.has(start) {
    found.push(follow(links, onward, [start], outcome, 0, edit turns))
  }

  while turns.peek() is some(turn) {
    if found.size >= limit and found.count(route => route.day_count >= turn.day_count) >= limit {
      break
    }

    gave_up = found.size >= limit + spare
    if gave_up { break }

    beginning = found[turn.path].variables[..turn.at + 1] + [turn.variable]
    turns.pop(is_sooner)
    found.push(follow(links, onward, beginning, outcome, found.size, edit turns))
  }

  has_more = found.size > limit or not turns.is_empty()
  found.sort_by(route => -route.day_count)
  found.truncate(limit)
  Routes { listed: found, has_more, gave_up }
}

// Ties keep paths that begin alike together, in the order of their variables.
fn is_sooner(a: Turn, b: Turn) -> Bool {
  (a.day_count, a.path, a.at, b.variable) > (b.day_count, b.path, b.at, a.variable)
}

// Goes through `beginning`, and then takes the busiest branch each time. The branches that it
// passes up become turns from the path with this index.
fn follow(
  links: ProofOnly<[Link]>,
  onward: Map<Size, List<Branch>>,
  beginning: [Size],
  outcome: Size,
  path: Size,
  edit turns: Heap<Turn>,
) -> Route {
  proved require every cause, ways in onward { ways.all(branch => branch.leaves(links, cause)) }
  claim beginning.first() is some(start) and result.is_real(links, start, outcome)

  var trail: List<Size> = [beginning[0]], days: BitSet? = none
  loop {
    invariant match days {
      some(traveled) => every day: Int {
        if traveled.has(day) { was_traveled(links, trail, day) }
      }
      none => trail.size == 1
    }

    at = trail.size - 1
    var ways = ways_on(onward[trail[at]], days, beginning.get(at + 1))
    busiest = ways.find_max_by(way => (way.days.count(), -way.variable))
      else panic("each of a branch's days goes on to the outcome")
    taken = ways.swap_remove(busiest)
    for way in ways {
      turns.push(Turn { path, at, variable: way.variable, day_count: way.days.count() }, is_sooner)
    }

    trail.push(taken.variable)
    if taken.variable == outcome {
      return Route { variables: trail, day_count: taken.days.count() }
    }

    days = taken.days
  }
}

// The branches that the change took, narrowed to some days or to one variable if those are given.
fn ways_on(branches: [Branch], days: BitSet?, variable: Size?) -> List<Branch> {
  claim every way in result {
    way.has_a_day() and any branch in branches {
      branch.variable == way.variable and every day: Int {
        if way.days.has(day) {
          branch.days.has(day) and if days is some(given) { given.has(day) }
        }
      }
    }
  }

  wanted = if variable is some(only) {
    at = branches.partition_point(branch => branch.variable > only)
    branches[at..at + 1]
  } else {
    branches
  }

  var ways = List<Branch>()
  for branch in wanted {
    var way = branch
    if days is some(given) { way.days.retain_all(given) }
    if way.is_taken() { ways.push(way) }
  }

  ways
}

// The prover knows what `first_from` returns, and not what `is_empty` does.
fn Branch.is_taken(self) -> Bool {
  claim result == @has_a_day()

  @days.first_from(0) is not none
}

// The branches from each variable from which the change reached the outcome, latest effect first.
fn branches_toward(links: [Link], positions: [Int], outcome: Size) -> Map<Size, List<Branch>> {
  claim every cause, ways in result { ways.all(branch => branch.leaves(links, cause)) }

  var branches = Map<Size, List<Branch>>()
  var days_to_outcome = Map<Size, BitSet>()
  for at in reverse positions {
    invariant every cause, ways in branches { ways.all(branch => branch.leaves(links, cause)) }

    link = links[at]
    days = if link.effect == outcome {
      link.days
    } else {
      common(link.days, days_to_outcome.get(link.effect) else continue)
    }

    if days.is_empty() { continue }
    days_to_outcome.get_or_insert(link.cause, BitSet()).add_all(days)
    branches.get_or_insert(link.cause, []).push(Branch { variable: link.effect, days })
  }

  branches
}

// The positions of the links that lead to the outcome, in order, and their causes. It looks at no
// others, since a model can have very many outcomes.
fn links_toward(links: [Link], outcome: Size) -> (List<Int>, Set<Size>) {
  var positions = List<Int>(), seen = Set<Size>(), pending: List<Size> = [outcome]
  while pending.pop() is some(effect) {
    first = links.partition_point(link => link.effect < effect)
    for at in first..links.partition_point(link => link.effect <= effect) {
      positions.push(at)
      if seen.add(links[at].cause) { pending.push(links[at].cause) }
    }
  }

  (positions.sorted(), seen)
}

fn common(first: BitSet, second: BitSet) -> BitSet {
  var both = first
  both.retain_all(second)
  both
}
