// Which readings get a discrepancy, and how near the truth that comes.
import random
import ../campus { drifting_campus, east_exit, tower }
import ../drawn { Day, minute, roomy }
import ../layout { Design, Layout }
import ../ledger { Correction }
import ../records { Reading, Sighting }
import ../samples { deck, lot, new_area, new_lane }
import ./steps { errors_in, steps, steps_of, totals }

test "a discrepancy is spread in proportion to the traffic since the previous count" {
  // The counters make it 50 at the second count. That's 10 too many, or 7 too few over 70 entries.
  readings: List<(Int, Size, Int)> = [(1, 0, 10), (3, 0, 20), (4, 0, 50), (5, 1, 30), (7, 0, 5)]
  expect totals(steps(lot(), readings, [(2, 0, 10), (6, 0, 40)])) == [10, 10, 30, 80, 40, 40, 45]
  expect totals(steps(lot(), readings, [(2, 0, 10), (6, 0, 57)])) == [10, 10, 32, 87, 57, 57, 62]
}

test "a small discrepancy lands in the middle of the traffic" {
  readings = List.filled_by(9, n => (n, Size(n % 2), 1))
  history = steps(lot(), readings, [(9, 0, 2)])
  expect history.map(step => step.corrections.size) == [0, 0, 0, 0, 1, 0, 0, 0, 0, 0]
}

test "with no traffic to spread it over, a discrepancy is corrected at the count" {
  history = steps(lot(), [(1, 0, 10)], [(1, 0, 10), (2, 0, 7)])
  expect history[1].corrections
    == [Correction { zone: 0, cars: -3, reason: :hand_count, lane: none }]
}

test "levels that are counted one after another repair the garage's total" {
  // The gate missed 8 cars, and the ramp 4 of those that went up.
  readings: List<(Int, Size, Int)> = [(1, 0, 52), (2, 2, 16)]
  history = steps(deck(), readings, [(10, 1, 40), (15, 2, 20)])
  expect totals(history) == [60, 60, 60, 60]
  expect history[2].corrections.is_empty() and history[3].corrections.is_empty()
}

test "where no lane can explain two counts of one instant, the inner area's is spread" {
  // No lane leads to the garage's other spaces, so the entrance can only agree with one count.
  design = Design {
    capacity: 100,
    areas: [new_area("a", 60)],
    lanes: [new_lane("in", "outside", "a")],
  }

  layout = Layout("g", design)
  var counts: List<(Int, Size, Int)> = [(10, 0, 50), (10, 1, 30)]
  if each(false, true) { counts.reverse() }
  expect totals(steps(layout, [(1, 0, 20)], counts)) == [30, 50]

  // An entrance that has counted more than the inner area holds keeps its cars.
  expect totals(steps(layout, [(1, 0, 50)], counts)) == [50, 50]
}

test "an area's discrepancy is shared by just the readings that could have missed those cars" (
  seed: u64,
) {
  var rng = random.new(seed), readings = List<Reading>()
  plan = drawn.design(edit rng)
  layout = Layout(drawn.garage, plan)
  for at in 1..=4 {
    for lane in 0..plan.lanes.size {
      if rng.below(2) == 0 {
        readings.push(Reading { at: minute(at), lane, cars: rng.below(20) })
      }
    }
  }

  for area, counted in layout.areas {
    (first, second) = (rng.below(layout.capacity(area) + 1), rng.below(layout.capacity(area) + 1))
    lacking = second - first - drawn.raw_at(plan, readings, counted.id, minute(4))
    sharing = readings.filter(it => drawn.effect(plan, it.lane, counted.id) * lacking > 0)
    traffic = sharing.sum(it => it.cars)

    counts = [(0, first), (5, second)].map(((at, cars)) => Sighting { at: minute(at), area, cars })
    history = steps_of(layout, readings, counts)
    for reading in readings {
      step = history.first_where(it => it.at == reading.at) else panic("each instant has a step")
      added = step.added_to(layout, reading.lane)
      if sharing.has(reading) and reading.cars > 0 {
        // Rounding may move a car from one reading to another.
        expect (added * traffic - lacking.abs() * reading.cars).abs() <= traffic
      } else {
        expect added == 0
      }
    }
  }
}

test "if lanes only miss cars, the discrepancies of all the counted areas are spread" (seed: u64) {
  var rng = random.new(seed), sightings = List<Sighting>()
  plan = roomy(drawn.design(edit rng))
  layout = Layout(drawn.garage, plan)
  lanes = plan.lanes.size

  // Some lanes are far busier than others, as at a count in the middle of the day, or are closed.
  seen = List.filled_by(lanes, lane => {
    Reading { at: minute(1), lane, cars: rng.below(if rng.below(2) == 0 { 6 } else { 101 }) }
  })

  driven = seen.map(it => Reading {
    ..it,
    cars: it.cars + if it.cars > 0 and rng.below(2) == 0 { rng.below(20) } else { 0 },
  })

  for area, counted in layout.areas {
    cars = 500 * (counted.zones.end - counted.zones.first)
    sightings.push(Sighting { at: minute(0), area, cars })
    gained = drawn.raw_at(plan, driven, counted.id, minute(1))
    if rng.below(3) > 0 {
      sightings.push(Sighting { at: minute(2), area, cars: cars + gained })
    }
  }

  history = steps_of(layout, seen, sightings.sorted_by(it => it.at))
  for lane in 0..lanes { expect history[1].added_to(layout, lane) >= 0 }

  // Rounding may leave half a car for each lane across an area's edge.
  for later in sightings.filter(it => it.at == minute(2)) {
    edge = seen.count(it => drawn.effect(plan, it.lane, layout.areas[later.area].id) != 0)
    expect 2 * (history[1].corrected[later.area] - later.cars).abs() <= edge
  }
}

test "a quiet ramp beside a busy gate takes all of its share, and a closed one none" {
  design = Design {
    capacity: 900,
    areas: [new_area("a", 600), new_area("b", 300, inside: "a")],
    lanes: [
      new_lane("in", "outside", "b"),
      new_lane("quiet", "b", "a"),
      new_lane("closed", "b", "a"),
    ],
  }

  counts: List<(Int, Size, Int)> = [(2, 0, 213), (2, 1, 213), (2, 2, 205)]
  history = steps(Layout("g", design), [(1, 0, 200), (1, 1, 1)], counts)
  expect history[0].corrected == [213, 213, 205]
}

test "an opening count of the garage agrees with a count of one level just after it" {
  history = steps(deck(), [], [(0, 0, 80), (5, 2, 25)])
  expect history.map(step => step.corrected[..3] + []) == [[80, 55, 25], [80, 55, 25]]
}

test "after an opening count of an empty garage, a level's discrepancy is spread over its ramp" {
  // The ramp missed 10 cars. None of them can have been on the upper level from the start.
  history = steps(deck(), [(1, 0, 50), (2, 2, 10)], [(0, 0, 0), (3, 2, 20)])
  expect totals(history) == [0, 50, 50, 50]
  expect history.map(step => step.corrected[2]) == [0, 0, 20, 20]
}

test "whatever a garage opened with, a later discrepancy is all spread over the traffic" (
  seed: u64,
) {
  var rng = random.new(seed), readings = List<Reading>(), sightings = List<Sighting>()
  plan = drawn.design(edit rng)
  layout = Layout(drawn.garage, plan)
  parked = layout.spaces.map(spaces => spaces * rng.below(3) / 2)
  surely_counted = rng.below(layout.areas.size)
  for area, counted in layout.areas {
    if area == surely_counted or rng.below(3) == 0 {
      sightings.push(Sighting { at: minute(0), area, cars: counted.zones.total(parked) })
    }
  }

  for lane in 0..plan.lanes.size {
    readings.push(Reading { at: minute(1), lane, cars: 1 + rng.below(3) })
  }

  for area, counted in layout.areas {
    edge = readings.count(it => drawn.effect(plan, it.lane, counted.id) != 0)
    if edge == 0 { continue }

    later = Sighting { at: minute(2), area, cars: rng.below(layout.capacity(area) + 1) }
    history = steps_of(layout, readings, sightings + [later])
    spread_cars = history[1].corrections
      .filter(made => made.reason is :spread and counted.zones.has(made.zone))
      .sum(made => made.cars)

    lacking = later.cars - (history[0].corrected[area] + history[1].raw[area])
    if readings.any(it => drawn.effect(plan, it.lane, counted.id) * lacking > 0) {
      // Rounding may leave half a car for each lane.
      expect 2 * (lacking - spread_cars).abs() <= edge
    } else {
      expect spread_cars == 0
    }
  }
}

test "counts that no traffic can reconcile don't make the spreading run away" {
  // These days once doubled their rates at each pass, until they were no longer numbers.
  Day { layout, readings, sightings, .. } = drawn.day(each<u64>(1_558, 10_467))
  history = steps_of(layout, readings, sightings)
  expect history.all(step => step.corrections.all(made => made.cars.abs() < 1_000))
}

test "the corrected history stays near the truth while the raw one drifts past capacity" {
  days = drifting_campus(each(1..4), [1, 2, 3])
  history = steps_of(tower(), days.readings, days.sightings)
  expect history[history.size - 1].raw[0] > 200 and history.any(step => step.raw[0] > 600)
  for area in 0..4 {
    expect errors_in(history, days, area).sum() < 3 * history.size
  }

  // Almost all of it is spread. Rounding leaves at most a car for the count itself.
  for step in history {
    expect step.corrections.all(made => made.reason is not :hand_count or made.cars.abs() <= 1)
  }
}

test "after the last count, a suspect lane is expected to go on missing cars" {
  days = drifting_campus(each(1..4), [0])
  history = steps_of(tower(), days.readings, days.sightings[..16])
  last_count = days.sightings[15].at
  for step in history {
    for made in step.corrections.filter(made => made.lane is not none) {
      expect (made.reason is :expected) == (step.at > last_count)
      if made.reason is :expected { expect made.lane == east_exit and made.cars < 0 }
    }
  }

  // Five days on, the counters have drifted by another 50 cars or more.
  drifts =
    history.filter(step => step.at >= last_count).map(step => step.raw[0] - days.truth[step.at][0])
  expect drifts[drifts.size - 1] - drifts[0] >= 50
  expect errors_in(history, days, 0).last_items(1)[0] <= 20
}
