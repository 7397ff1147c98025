// Cars that are between a gate and a ramp.
import random
import ../drawn { Day, drive_truly, minute }
import ../layout { Design, Layout }
import ../records { Reading, Sighting }
import ../samples { new_area, new_lane }
import ./steps { steps, steps_of }

// The levels are by their position in the Layout.
fn lobby_garage(edit rng: random.Rng, fewest_spaces: Int) -> (Design, Layout, List<Size>) {
  (plan, levels) = drawn.with_lobby(edit rng, fewest_spaces)
  layout = Layout(drawn.garage, plan)
  positions = levels.map(id => {
    Size(layout.areas.find_where(area => area.id == id) else panic("a level is an area"))
  })

  (plan, layout, positions)
}

// A lobby garage in which one thing happens each minute. `parked` is the truth, by area.
data Visits {
  plan: Design,
  layout: Layout,
  parked: List<Int>,
  readings: List<Reading> = [],
  sightings: List<Sighting> = [],
  now: Moment = minute(0),
}

// The lanes that take a car from the street to the level, or back.
fn Visits.route(self, level: Size, direction: Int) -> List<Size> {
  ids = drawn.area_ids(@plan).filter(id => drawn.is_within(@plan, @layout.areas[level].id, id))
  lanes = List
    .filled_by(@plan.lanes.size, lane => Size(lane))
    .filter(lane => ids.any(id => drawn.effect(@plan, lane, id) == direction))
    .filter(
      lane => ids.has(if direction > 0 { @plan.lanes[lane].to } else { @plan.lanes[lane].from })
    )
  if direction > 0 { lanes } else { lanes.reversed() }
}

fn Visits.pass(edit self, lane: Size, cars: Int, missed: Int = 0) {
  @now += 1m
  @readings.push(Reading { at: @now, lane, cars: cars - missed })
  for index, area in @layout.areas { @parked[index] += drawn.effect(@plan, lane, area.id) * cars }
}

fn Visits.count(edit self, area: Size) {
  @now += 1m
  @sightings.push(Sighting { at: @now, area, cars: @parked[area] })
}

// Up to five cars come or go. The entrance and the exit each miss up to this many of them.
fn Visits.travel(edit self, edit rng: random.Rng, levels: [Size], most_missed: [Int]) {
  (level, cars) = (levels[rng.below(levels.size)], 1 + rng.below(5))
  for lane in @route(level, if rng.below(2) == 0 { 1 } else { -1 }) {
    @pass(lane, cars, rng.below(min(most_missed.get(lane) else 0, cars) + 1))
  }
}

test "with perfect counters, each area has the cars that its lanes brought, and any passing ones" (
  seed: u64,
) {
  Day { plan, layout, readings, sightings } = drive_truly(seed)
  for step in steps_of(layout, readings, sightings) {
    truth = layout.areas.map(area => drawn.raw_at(plan, readings, area.id, step.at))
    for index, area in layout.areas {
      // These cars are in an area around this one, and in none of the areas inside that.
      passing = layout.areas
        .filter(outer => outer.id != area.id and drawn.is_within(plan, area.id, outer.id))
        .filter(outer => layout.spaces[outer.zones.first] == 0)
        .sum(outer => {
          truth[outer.zones.first]
            - plan.areas
              .filter(inner => (inner.inside else drawn.garage) == outer.id)
              .sum(inner => drawn.raw_at(plan, readings, inner.id, step.at))
        })

      expect truth[index] <= step.corrected[index] <= truth[index] + passing
    }
  }
}

test "levels that are counted with no traffic in between show what was seen, whatever came before" (
  seed: u64,
) {
  var rng = random.new(seed), readings = List<Reading>(), sightings = List<Sighting>()
  (_, layout, levels) = lobby_garage(edit rng, 1)
  var rounds = List<List<Sighting>>()
  for day in 0..3 {
    // The day's readings and counts have nothing to do with each other, and some lanes are dead.
    (start, rarity) = (1_440 * day, 1 + rng.below(8))
    for hour in 1..4 {
      at = minute(start + 60 * hour)
      for lane in 0..layout.lanes.size {
        if rng.below(rarity) == 0 { readings.push(Reading { at, lane, cars: rng.below(30) }) }
      }

      area = rng.below(layout.areas.size)
      cars = rng.below(layout.capacity(area) + 1)
      if rng.below(4) == 0 { sightings.push(Sighting { at, area, cars }) }
    }

    // Some levels are counted together, and others hours apart.
    var order = copy levels, at = minute(start + 300), round = List<Sighting>()
    rng.shuffle(edit order)
    for area in order {
      at += 1m * rng.below(3) * rng.below(70)
      round.push(Sighting { at, area, cars: rng.below(layout.capacity(area) + 1) })
    }

    sightings.extend(round)
    rounds.push(round)
  }

  // That's so for drivers at the time, and in the office's history later.
  history = steps_of(layout, readings, sightings)
  for round in rounds {
    end = round[round.size - 1].at
    so_far =
      steps_of(layout, readings.filter(it => it.at <= end), sightings.filter(it => it.at <= end))
    for known in [so_far, history] {
      step = known.first_where(it => it.at == end) else panic("each instant has a step")
      for seen in round { expect step.corrected[seen.area] == seen.cars }
      expect step.corrected[0] == round.sum(seen => seen.cars)
    }
  }
}

test "cars that a gate missed don't outlast a count of every level, and passing ones arrive" (
  seed: u64,
) {
  var rng = random.new(seed)
  (plan, layout, levels) = lobby_garage(edit rng, 400)
  var visits = Visits { plan, layout, parked: layout.areas.map(_ => 0) }
  for level in levels {
    for lane in visits.route(level, 1) { visits.pass(lane, 200) }
  }

  most_missed = [5 * rng.below(2), 5 * rng.below(2)]
  for _ in 0..4 {
    for _ in 0..8 { visits.travel(edit rng, levels, most_missed) }

    var order = copy levels
    rng.shuffle(edit order)
    for level in order {
      for _ in 0..rng.below(4) { visits.travel(edit rng, levels, [0, 0]) }

      // A car may be just inside the gate. If that misses cars, it could be taken for one of them.
      is_passing = most_missed[0] == 0 and rng.below(2) == 0
      route = if is_passing { visits.route(levels[rng.below(levels.size)], 1) } else { [] }
      for lane in route.first_items(1) { visits.pass(lane, 1) }
      visits.count(level)
      for lane in route.filter(lane => lane != 0) { visits.pass(lane, 1) }
    }

    last = steps_of(layout, visits.readings, visits.sightings).last() else panic("there's a count")
    for area in levels + [Size(0)] { expect last.corrected[area] == visits.parked[area] }
  }
}

test "with true counts, levels without ramps cost neither the total nor another level a car" (
  seed: u64,
) {
  var rng = random.new(seed)
  (with_ramps, layout_with_ramps, levels) = lobby_garage(edit rng, 1_000)
  bare = levels.filter(_ => rng.below(3) == 0).map(level => layout_with_ramps.areas[level].id)
  lanes = with_ramps.lanes.filter(lane => not bare.has(lane.from) and not bare.has(lane.to))
  plan = Design { ..with_ramps, lanes }
  layout = Layout(drawn.garage, plan)
  var visits = Visits { plan, layout, parked: layout.areas.map(_ => 0) }
  for area in levels {
    visits.parked[area] = 250
    visits.sightings.push(Sighting { at: visits.now, area, cars: 250 })
  }

  // A deck's levels without ramps aren't counted again. That's a limit in README.md.
  counted = levels.filter(level => layout.has_lanes(level) or layout.area_around(level) == 0)
  for _ in 0..12 {
    (level, cars) = (levels[rng.below(levels.size)], 1 + rng.below(20))
    direction = if rng.below(2) == 0 { -1 } else { 1 }
    for lane in visits.route(level, direction) { visits.pass(lane, cars) }
    if not layout.has_lanes(level) { visits.parked[level] += direction * cars }

    for area in counted.filter(_ => rng.below(3) == 0) {
      visits.sightings.push(Sighting { at: visits.now, area, cars: visits.parked[area] })
    }
  }

  // A level may also show cars that are passing.
  for step in steps_of(layout, visits.readings, visits.sightings) {
    expect step.corrected[0] == 250 * levels.size + step.raw[0]
    for level in levels.filter(level => layout.has_lanes(level)) {
      expect step.corrected[level] >= 250 + step.raw[level]
    }
  }
}

test "cars that no earlier count found may be on a level without ramps that's counted now" {
  design = Design {
    capacity: 300,
    areas: [new_area("a", 100), new_area("b", 100), new_area("bare", 100)],
    lanes: [new_lane("in", "outside", "g"), new_lane("to-a", "g", "a"), new_lane("to-b", "g", "b")],
  }

  readings: List<(Int, Size, Int)> = [(1, 0, 50), (2, 1, 20), (4, 0, 1)]
  history = steps(Layout("g", design), readings, [(3, 1, 20), (5, 2, 0), (5, 3, 31)])
  expect history[4].corrected == [51, 20, 0, 31]
}
