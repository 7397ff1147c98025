// A garage with one space of its own and two levels. The second has a fenced area.
const spaces = [1, 2, 1, 2]

const areas = [
  Span { first: 0, end: 4 },
  Span { first: 1, end: 2 },
  Span { first: 2, end: 4 },
  Span { first: 3, end: 4 },
]

fn every_way_to_park() -> List<List<Int>> {
  List.filled_by(36, n => List<Int>() + [n % 2, n / 2 % 3, n / 6 % 2, n / 12])
}

test "counts are refused only if no way of parking matches them all" {
  var counts = List<Count>()
  for zones in areas {
    cars = each(-1..zones.total(spaces) + 2)  // -1 stands for no count.
    if cars >= 0 { counts.push(Count { zones, cars }) }
  }

  is_possible =
    every_way_to_park().any(cars => counts.all(count => count.zones.total(cars) == count.cars))
  expect (Placement.matching(spaces, counts) is not none) == is_possible
}

test "two counts of one area have to agree" {
  three = Count { zones: areas[0], cars: 3 }
  expect Placement.matching(spaces, [three, three]) is not none
  expect Placement.matching(spaces, [three, Count { ..three, cars: 4 }]) is none
}

fn approached(start: [Int], counts: [Count], wanted: [Int]) -> List<Int> {
  var placement = Placement.checked(spaces, counts, start) else panic("a bad start")
  placement.approach(wanted)
  placement.cars
}

test "what's wanted is reached whenever it's possible" {
  wanted = every_way_to_park()[each(0..36)]
  var counts = List<Count>()
  for zones in areas {
    if each(false, true) { counts.push(Count { zones, cars: zones.total(wanted) }) }
  }

  start = Placement.matching(spaces, counts) else panic("the counts are true of `wanted`")
  expect approached(start.cars, counts, wanted) == wanted
}

test "a car that can't get into a full area stays where it was" {
  expect approached([0, 0, 1, 2], [], [0, 0, 0, 3]) == [0, 0, 1, 2]
}

test "a car that enters a full level takes a space elsewhere" {
  expect approached([1, 2, 0, 0], [], [1, 3, 0, 0]) == [1, 2, 1, 0]
}

test "a count of one level leaves the others as they're wanted" {
  counts = [Count { zones: areas[1], cars: 2 }]
  expect approached([0, 2, 0, 0], counts, [0, 0, 1, 1]) == [0, 2, 1, 1]
}
