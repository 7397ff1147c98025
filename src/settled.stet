// What the hand counts of one instant say of the areas that nobody counted.
import ./drift { Census }
import ./layout { Layout }

// Counts *settle* an area if they leave it just one possible number of cars. That number
// is *implied* if nobody counted the area itself.
pub data Settled { area: Size, cars: Int, is_implied: Bool }

// The areas that each one settles, in order.
pub fn by_census(layout: Layout, censuses: [Census]) -> List<List<Settled>> {
  outers = List.filled_by(layout.areas.size, area => layout.area_around(area))
  censuses.map(census => {
    var counted = List<Int?>.filled(layout.areas.size, none), found = List<Settled>()
    for sighting in census.sightings { counted[sighting.area] = sighting.cars }
    for area, number in cars_in(layout, outers, counted) {
      cars = number else continue
      found.push(Settled { area, cars, is_implied: counted[area] is none })
    }

    found
  })
}

// By period and zone: whether a count that includes it will be the next to settle it. This goes
// back from the open period, in which none will.
pub fn find_awaiting(
  layout: Layout,
  censuses: [Census],
  settled: [List<Settled>],
) -> List<List<Bool>> {
  var by_zone = List.filled(layout.areas.size, false), by_period = List<List<Bool>>()
  by_period.push(by_zone)
  for period, census in reverse censuses {
    for found in settled[period] { by_zone[found.area] = false }
    for sighting in census.sightings {
      zones = layout.areas[sighting.area].zones
      for zone in zones.first..zones.end { by_zone[zone] = true }
    }

    by_period.push(by_zone)
  }

  by_period.reverse()
  by_period
}

// The fewest and the most cars that an area could hold.
data Bounds { fewest: Int, most: Int }

// By area: its cars, if every way of parking that makes the counts true gives it the same number.
// `counted` is by area too, and `outers` has the area around each.
fn cars_in(layout: Layout, outers: [Size?], counted: [Int?]) -> List<Int?> {
  // From the inside out, each area holds what's in its own spaces and in the areas inside it.
  var of_parts = layout.spaces.map(spaces => Bounds { fewest: 0, most: spaces })
  var bounds = copy of_parts
  for area in reverse 0..bounds.size {
    bounds[area] = if counted[area] is some(cars) {
      Bounds { fewest: cars, most: cars }
    } else {
      of_parts[area]
    }

    if outers[area] is some(outer) {
      of_parts[outer].fewest += bounds[area].fewest
      of_parts[outer].most += bounds[area].most
    }
  }

  // From the outside in, each holds what the rest of the area around it leaves over.
  for area in 0..bounds.size {
    outer = outers[area] else continue
    if counted[area] is not none { continue }

    Bounds { fewest, most } = bounds[area]
    bounds[area] = Bounds {
      fewest: max(fewest, bounds[outer].fewest - (of_parts[outer].most - most)),
      most: min(most, bounds[outer].most - (of_parts[outer].fewest - fewest)),
    }
  }

  bounds.map(it => if it.fewest == it.most { some(it.most) } else { none })
}
