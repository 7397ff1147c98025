// Cars that went through a lane that counted nothing.
import random
import ../campus { tower }
import ../drawn { minute, roomy }
import ../layout { Area, Design, Layout }
import ../records { Reading, Sighting }
import ../samples { deck, new_area, new_lane }
import ./steps { errors_in, steps, steps_of, totals }

test "cars that went up a ramp whose counters are dead don't add to the garage's total" {
  // The upper level is counted alone, or just after or just before another area.
  counts = each<List<(Int, Size, Int)>>(
    [(600, 2, 23)],
    [(600, 0, 50), (605, 2, 23)],
    [(600, 1, 27), (605, 2, 23)],
    [(600, 2, 23), (605, 1, 27)],
  )
  history = steps(deck(), [(1, 0, 50)], counts)
  expect totals(history).all(total => total == 50)
  expect history[history.size - 1].corrected[..3] == [50, 27, 23]
}

test "cars that left the lower level by a dead ramp stay in the garage's total" {
  // The upper level isn't counted, but the garage's count agrees with its gates.
  counts = each<List<(Int, Size, Int)>>(
    [(600, 0, 50), (605, 1, 27)],
    [(600, 1, 27), (605, 0, 50)],
    [(600, 0, 50), (600, 1, 27)],
  )
  history = steps(deck(), [(1, 0, 50)], counts)
  expect totals(history).all(total => total == 50)
  expect history[history.size - 1].corrected[..3] == [50, 27, 23]
}

test "a dead ramp leaves the total alone while there's traffic on both sides of it" {
  // Of the 23 cars that went up, 5 went on to the top level.
  counts: List<(Int, Size, Int)> = [(600, 1, 27), (605, 2, 18), (610, 3, 5)]
  history = steps(tower(), [(1, 0, 50), (2, 5, 5)], counts)
  expect totals(history).all(total => total == 50)
  expect history[history.size - 1].corrected == [50, 27, 18, 5]
}

test "a dead ramp is found behind a quiet gate, though the garage has a busy one" {
  design = Design {
    capacity: 400,
    areas: [new_area("a", 300), new_area("b", 50)],
    lanes: [
      new_lane("busy", "outside", "a"),
      new_lane("quiet", "outside", "b"),
      new_lane("dead", "b", "g"),
    ],
  }

  counts: List<(Int, Size, Int)> = [(600, 0, 210), (601, 1, 200), (602, 2, 5)]
  history = steps(Layout("g", design), [(1, 0, 200), (1, 1, 10)], counts)
  expect totals(history) == [210, 210, 210, 210]
}

test "a gate that's only closed takes no share of the drift, even if attendants miscount" {
  // The east exit missed 40 cars and the west one is closed. The levels add up to 3 too many.
  counts: List<(Int, Size, Int)> = [(600, 0, 10), (605, 1, 13), (610, 2, 0), (615, 3, 0)]
  history = steps(tower(), [(1, 0, 200), (2, 1, 150)], counts)
  expect (history[1].corrected[0] - 10).abs() <= 3
}

test "cars that came in while the counters were off are only added once" {
  // The garage's count finds them, and the lower level's next count sees the same 20.
  counts: List<(Int, Size, Int)> = [(0, 0, 0), (0, 1, 0), (360, 0, 20), (1_080, 1, 40)]
  history = steps(deck(), [(480, 0, 30), (1_020, 1, 10)], counts)
  expect totals(history) == [0, 20, 50, 40, 40]
}

test "a dead ramp leaves the total alone, though cars pass the gates between two areas' counts" {
  days = campus.run(u64(each(1..4)), 14, [0, 1], (_, lane) => if lane == 3 { 1.0 } else { 0.0 })
  history = steps_of(tower(), days.readings, days.sightings)

  // Some 200 cars a day go up that ramp.
  expect errors_in(history.filter(it => it.at <= days.sightings[27].at), days, 0).max()
      is some(cars)
    and cars <= 10
}

test "cars that no counter saw are taken to have used the lanes, and are added once" (seed: u64) {
  var rng = random.new(seed)
  plan = roomy(drawn.design(edit rng))
  layout = Layout(drawn.garage, plan)
  lanes = plan.lanes.size

  // Every counter is off at minute 1, and counts every car at minute 3.
  unseen = List.filled_by(lanes, lane => Reading { at: minute(1), lane, cars: rng.below(20) })
  seen = List.filled_by(lanes, lane => Reading { at: minute(3), lane, cars: 1 + rng.below(20) })
  counts_at = List.filled_by(5, at => List.filled_by(layout.areas.size, area => {
    Area { id, zones } = layout.areas[area]
    cars = 500 * (zones.end - zones.first) + drawn.raw_at(plan, unseen + seen, id, minute(at))
    Sighting { at: minute(at), area, cars }
  }))

  for first in counts_at[2] {
    second = counts_at[4][rng.below(layout.areas.size)]
    history = steps_of(layout, seen, counts_at[0] + [first, second])

    // If no gate leads to the area, its cars came from elsewhere in the garage. Rounding may leave
    // half a car for each way across its edge, which is nothing if there's only one.
    ways = Set.of(
      seen
        .filter(it => drawn.effect(plan, it.lane, layout.areas[first.area].id) != 0)
        .map(it => [plan.lanes[it.lane].from, plan.lanes[it.lane].to].sorted())
    )
    if not ways.any(ends => ends.has("outside")) {
      expect 2 * (history[1].corrected[0] - history[0].corrected[0]).abs() <= ways.size
    }

    // The second count has traffic to be spread over, so only rounding is left for it. That's half
    // a car for each lane at each of the two counts.
    left = history[3].corrected[second.area] - history[2].corrected[second.area]
    expect left.abs() <= lanes
  }
}

test "whichever ramps are dead, a garage whose count agrees with its gates keeps that total" (
  seed: u64,
) {
  var rng = random.new(seed), sightings = List<Sighting>()
  plan = roomy(drawn.design(edit rng))
  layout = Layout(drawn.garage, plan)
  lanes = plan.lanes.size
  driven = List.filled_by(lanes, lane => Reading { at: minute(1), lane, cars: 1 + rng.below(40) })
  seen = driven.filter(it => drawn.effect(plan, it.lane, drawn.garage) != 0 or rng.below(2) == 0)

  // Every area is counted at first. Later the garage and most of the others are, in any order.
  for area, counted in layout.areas {
    cars = 500 * (counted.zones.end - counted.zones.first)
    sightings.push(Sighting { at: minute(0), area, cars })
    if area == 0 or rng.below(3) > 0 {
      gained = drawn.raw_at(plan, driven, counted.id, minute(1))
      sightings.push(Sighting { at: minute(600 + rng.below(4)), area, cars: cars + gained })
    }
  }

  // Rounding may leave half a car for each lane.
  history = steps_of(layout, seen, sightings.sorted_by(it => it.at))
  total = history[0].corrected[0] + drawn.raw_at(plan, driven, drawn.garage, minute(1))
  for step in history[1..] { expect 2 * (step.corrected[0] - total).abs() <= lanes }
}
