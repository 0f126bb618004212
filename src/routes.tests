fn link(cause: Size, effect: Size, days: [Size]) -> Link {
  Link { cause, effect, slots: [], days: BitSet.of(days) }
}

fn find(
  links: [Link],
  start: Size,
  outcome: Size,
  limit: Size,
  spare: Size = spare_paths,
) -> Routes {
  find_each(links, [start], outcome, limit, spare)[0] else panic("some links lead to the outcome")
}

test "each start has its own paths, or links that carried nothing, or no links at all" {
  links = [link(0, 1, []), link(1, 5, [0, 1]), link(2, 5, [1]), link(3, 6, [0])]
  found = find_each(links, [2, 3, 0, 1, 4], 5, 9)
  expect found.map(routes => routes?.listed.size) == [1, none, 0, 1, none]
  expect found[0]?.listed == [Route { variables: [2, 5], day_count: 1 }]
  expect found[3]?.listed == [Route { variables: [1, 5], day_count: 2 }]
}

test "links that carried the change on different days don't make a path" {
  links = [link(0, 1, [0]), link(0, 2, [0, 1]), link(1, 2, [1])]
  expect find(links, 0, 2, 9).listed == [Route { variables: [0, 2], day_count: 2 }]
}

test "when only some paths are listed, they're the commonest" {
  // 1 is the busiest way out of 0, but the commonest path goes through 2.
  links = [
    link(0, 1, [0, 1, 2, 3, 4]),
    link(0, 2, [0, 1, 2, 3]),
    link(1, 3, [0, 1]),
    link(1, 4, [2, 3, 4]),
    link(0, 5, [0]),
    link(1, 5, [0]),
    link(2, 5, [0, 1, 2, 3]),
    link(3, 5, [0, 1]),
    link(4, 5, [2, 3, 4]),
  ]
  listed = [1, 2, 3, 4].map(limit => find(links, 0, 5, limit).listed.map(route => route.variables))
  expect listed[0] == [[0, 2, 5]]
  expect listed[1] == [[0, 2, 5], [0, 1, 4, 5]]
  expect listed[2] == [[0, 2, 5], [0, 1, 4, 5], [0, 1, 3, 5]]
  expect listed[3] == [[0, 2, 5], [0, 1, 4, 5], [0, 1, 3, 5], [0, 1, 5]]
}

test "a link is only as busy as the days on which the change went on to the outcome" {
  links = [link(0, 1, [0, 1, 2]), link(0, 2, [0, 1]), link(1, 3, [0]), link(2, 3, [0, 1])]
  expect find(links, 0, 3, 1, spare: 0).listed == [Route { variables: [0, 2, 3], day_count: 2 }]
}

type Limit = Size where it <= 9

// Five variables have ten possible links. Bit d of a link's mask says that it carried on day d.
test "matches trying every path on every day" (masks: [u8; 10], limit: Limit, spare: Limit) {
  var links = List<Link>()
  for effect in 1..5 {
    for cause in 0..effect {
      mask = masks[links.size]
      days: List<Size> = [0, 1, 2, 3, 4, 5, 6, 7]
      links.push(link(cause, effect, days.filter(day => ((mask >> day) & 1) == 1)))
    }
  }

  var expected = List<Route>()
  for stops in 0..8 {
    var variables: List<Size> = [0]
    for stop in 1..4 {
      if ((stops >> (stop - 1)) & 1) == 1 { variables.push(stop) }
    }

    variables.push(4)

    var traveled: u8 = 255
    for at in 1..variables.size {
      traveled &= masks[variables[at] * (variables[at] - 1) / 2 + variables[at - 1]]
    }

    if traveled != 0 {
      expected.push(Route { variables, day_count: traveled.count_ones() })
    }
  }

  found = find(links, 0, 4, limit, spare)
  expect found.listed.size == min(limit, expected.size)
  expect found.has_more == (expected.size > limit)
  expect found.listed.all(
    route => expected.has(route) and found.listed.count(each => each == route) == 1
  )

  counts = found.listed.map(route => -route.day_count)
  commonest = expected.map(route => -route.day_count).sorted()
  expect find(links, 0, 4, limit).listed.map(route => -route.day_count)
    == commonest.first_items(limit)
  if found.gave_up {
    expect counts.is_sorted() and expected.size > limit + spare
  } else {
    expect counts == commonest.first_items(limit)
  }
}

test "a model with 2 to the 98th paths is searched quickly" {
  var links = List<Link>()
  for effect in 1..100 {
    for cause in 0..effect { links.push(link(cause, effect, [0])) }
  }

  found = find(links, 0, 99, 5)
  expect found.listed.size == 5 and found.has_more and not found.gave_up
}
