// Why `Placement.matching` finds a way to park the cars whenever there is one. Pinning an area
// only moves cars within it, which the smaller counts have left no room for and the larger can't
// see.
part of placement

spec fn is_between(fewest: [Int], cars: [Int], most: [Int]) -> Bool {
  fewest.size == cars.size
    and most.size == cars.size
    and every zone in 0..cars.size { fewest[zone] <= cars[zone] <= most[zone] }
}

spec fn is_answer(cars: [Int], spaces: [Int], counts: [Count], fewest: [Int], most: [Int]) -> Bool {
  fits(fewest, spaces)
    and fits(most, spaces)
    and is_between(fewest, cars, most)
    and matches(cars, counts)
}

spec data Parking { cars: List<Int> }

spec fn can_be_finished(spaces: [Int], counts: [Count], fewest: [Int], most: [Int]) -> Bool {
  any parking: Parking { is_answer(parking.cars, spaces, counts, fewest, most) }
}

// The zones of the first `done` counts have no room left.
spec fn are_pinned(counts: [Count], done: Int, fewest: [Int], most: [Int]) -> Bool {
  fewest.size == most.size and done <= counts.size and every index in 0..done {
    every zone in 0..most.size {
      if counts[index].zones.first <= zone < counts[index].zones.end { fewest[zone] == most[zone] }
    }
  }
}

spec fn has_room(count: Count, fewest: [Int], most: [Int]) -> Bool {
  is_between(fewest, fewest, most)
    and count.zones.sum(fewest) <= count.cars <= count.zones.sum(most)
}

spec fn pins(count: Count, fewest: [Int], most: [Int], new_fewest: [Int], new_most: [Int]) -> Bool {
  most.size == fewest.size
    and new_fewest.size == fewest.size
    and new_most.size == fewest.size
    and (every zone in 0..fewest.size {
      if count.zones.first <= zone < count.zones.end {
        new_most[zone] == new_fewest[zone]
      } else {
        new_fewest[zone] == fewest[zone] and new_most[zone] == most[zone]
      }
    })
    and if has_room(count, fewest, most) {
      is_between(fewest, new_fewest, most) and count.zones.sum(new_fewest) == count.cars
    }
}

proof fn sum_is_same(a: [Int], b: [Int], first: Int, end: Int) {
  require 0 <= first <= end <= a.size,
    end <= b.size,
    every zone in first..end { a[zone] == b[zone] }
  claim a[first..end].sum() == b[first..end].sum()
}

proof fn starts_open(spaces: [Int], counts: [Count], by_size: [Count], zeros: [Int]) {
  require can_be_true(spaces, counts),
    are_nested(counts),
    every count in by_size { counts.has(count) }
  require zeros.size == spaces.size, every zero in zeros { zero == 0 }
  claim can_be_finished(spaces, by_size, zeros, spaces) and are_nested(by_size)

  prove every cars: List<Int> {
    if fits(cars, spaces) and matches(cars, counts) {
      can_be_finished(spaces, by_size, zeros, spaces)
    }
  } by {
    is_finished_by(Parking { cars }, spaces, by_size, zeros, spaces)
  }
}

proof fn is_finished_by(
  parking: Parking,
  spaces: [Int],
  counts: [Count],
  fewest: [Int],
  most: [Int],
) {
  require is_answer(parking.cars, spaces, counts, fewest, most)
  claim can_be_finished(spaces, counts, fewest, most)
}

proof fn stays_open(
  spaces: [Int],
  counts: [Count],
  done: Int,
  fewest: [Int],
  most: [Int],
  new_fewest: [Int],
  new_most: [Int],
) {
  require is_smallest_left(counts, done), are_nested(counts), are_pinned(counts, done, fewest, most)
  require can_be_finished(spaces, counts, fewest, most)
  require pins(counts[done], fewest, most, new_fewest, new_most)
  claim can_be_finished(spaces, counts, new_fewest, new_most)

  Span { first, end } = counts[done].zones
  prove every parking: Parking {
    if is_answer(parking.cars, spaces, counts, fewest, most) {
      can_be_finished(spaces, counts, new_fewest, new_most)
    }
  } by {
    cars = parking.cars
    moved = spliced(cars, new_fewest, first, end)
    still_matches(counts, done, cars, moved)

    // The old answer, with this area parked the new way, is an answer too.
    is_finished_by(Parking { cars: moved }, spaces, counts, new_fewest, new_most)
  }
}

spec fn is_smallest_left(counts: [Count], done: Int) -> Bool {
  0 <= done < counts.size and every later in done..counts.size {
    counts[done].zones.end - counts[done].zones.first
      <= counts[later].zones.end - counts[later].zones.first
  }
}

// `outer`, with the zones from `first` up to `end` as they are in `inner`.
spec fn spliced(outer: [Int], inner: [Int], first: Int, end: Int) -> [Int] {
  opaque

  require 0 <= first <= end <= outer.size, inner.size == outer.size
  claim result.size == outer.size
  claim every zone in 0..outer.size {
    result[zone] == if first <= zone < end { inner[zone] } else { outer[zone] }
  }

  outer[..first] + inner[first..end] + outer[end..]
}

// Moving cars among the unpinned zones of the next count leaves every count true.
proof fn still_matches(counts: [Count], done: Int, cars: [Int], moved: [Int]) {
  require is_smallest_left(counts, done), are_nested(counts), matches(cars, counts)
  require are_pinned(counts, done, cars, moved), counts[done].zones.sum(moved) == counts[done].cars
  require every zone in 0..cars.size {
    counts[done].zones.first <= zone < counts[done].zones.end or moved[zone] == cars[zone]
  }

  claim matches(moved, counts)

  inner = counts[done].zones
  prove every index in 0..counts.size { counts[index].zones.sum(moved) == counts[index].cars } by {
    Span { first, end } = counts[index].zones
    if first <= inner.first and inner.end <= end { sum_is_same(cars, moved, first, inner.first) }
  }
}

proof fn ends_true(spaces: [Int], counts: [Count], fewest: [Int], most: [Int]) {
  require can_be_finished(spaces, counts, fewest, most),
    are_pinned(counts, counts.size, fewest, most)
  claim fits(fewest, spaces) and matches(fewest, counts)
}
