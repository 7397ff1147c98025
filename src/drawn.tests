// Garages of any shape, with traffic and hand counts, for tests that draw their inputs. What a test
// should expect of one is worked out here from its design alone, without a Layout.
import random
import ./downtime { Outage }
import ./layout { AreaDesign, Design, LaneDesign, Layout }
import ./records { Reading, Sighting }

pub const garage = "drawn"

// Has up to six areas, nested to any depth and listed in any order. Some have no spaces of their
// own, and lanes join any two places. The areas are small, so that they often fill up.
pub fn design(edit rng: random.Rng) -> Design {
  ids = List.filled_by(1 + rng.below(7), n => if n == 0 { Text(garage) } else { "area-{n}" })
  var capacities = List.filled(ids.size, 0), areas = List<AreaDesign>()
  for n in reverse 0..ids.size {
    capacities[n] = max(capacities[n] + rng.below(3) * rng.below(8), 1)
    if n == 0 { break }

    parent = rng.below(n)
    capacities[parent] += capacities[n]
    var area = AreaDesign { id: ids[n], capacity: capacities[n], inside: ids[parent] }
    if parent == 0 and rng.below(2) == 0 { area.inside = none }
    areas.push(area)
  }

  rng.shuffle(edit areas)
  places = ids + [Text("outside")]
  lanes = List.filled_by(1 + rng.below(10), n => {
    from = if n == 0 { ids.size } else { rng.below(places.size) }
    to = (from + 1 + rng.below(places.size - 1)) % places.size
    LaneDesign { id: "lane-{n}", from: places[from], to: places[to] }
  })

  Design { capacity: capacities[0], areas, lanes }
}

// The gates lead to the garage itself, and are lanes 0 and 1. It has no spaces of its own, but two
// to four parts, each with a pair of ramps. A part is a level, which may be divided into bays that
// have no lanes, or else is a deck with no spaces of its own and ramps to two levels. Returns the
// levels too, which have at least `fewest_spaces`.
pub fn with_lobby(edit rng: random.Rng, fewest_spaces: Int) -> (Design, List<Text>) {
  var areas = List<AreaDesign>(), levels = List<Text>()
  var joined: List<(Text, Text)> = [("outside", garage)]
  for n in 0..2 + rng.below(3) {
    (part, kind) = ("part-{n}", rng.below(4))
    halves = List.filled_by(2, half => {
      AreaDesign { id: "{part}-{half}", capacity: fewest_spaces + rng.below(20), inside: part }
    })

    areas.push(AreaDesign { id: part, capacity: halves.sum(it => it.capacity), inside: none })
    joined.push((garage, part))
    if kind < 2 { areas.extend(halves) }
    if kind > 0 {
      levels.push(part)
    } else {
      for half in halves {
        levels.push(half.id)
        joined.push((part, half.id))
      }
    }
  }

  var lanes = List<LaneDesign>()
  for (outer, inner) in joined {
    lanes.push(LaneDesign { id: "to-{inner}", from: outer, to: inner })
    lanes.push(LaneDesign { id: "from-{inner}", from: inner, to: outer })
  }

  capacity = areas.filter(area => area.inside is none).sum(area => area.capacity)
  (Design { capacity, areas, lanes }, levels)
}

// The same garage, with a few spaces more or fewer in some of its zones. It's still possible.
pub fn resized(edit rng: random.Rng, plan: Design) -> Design {
  var changed = copy plan

  // An area's id has a higher number than that of the one that it's inside.
  for id in area_ids(plan).sorted().reversed().filter(id => id != garage) + [Text(garage)] {
    inner = changed.areas.filter(area => (area.inside else garage) == id).sum(area => area.capacity)
    wanted = max(capacity(plan, id) + rng.below(2) * (rng.below(9) - 4), max(inner, 1))
    match changed.areas.find_where(area => area.id == id) {
      some(index) => changed.areas[index].capacity = wanted
      none => changed.capacity = wanted
    }
  }

  changed
}

// Gives each area 1,000 more spaces of its own, so that a little traffic never fills or empties it.
pub fn roomy(plan: Design) -> Design {
  var larger = Design { ..plan, capacity: plan.capacity + 1_000 * (plan.areas.size + 1) }
  for edit area in larger.areas {
    area.capacity += 1_000 * plan.areas.count(inner => is_within(plan, inner.id, area.id))
  }

  larger
}

// The garage comes first.
pub fn area_ids(plan: Design) -> List<Text> {
  List<Text>() + [Text(garage)] + plan.areas.map(area => Text(area.id))
}

pub fn capacity(plan: Design, id: Str) -> Int {
  plan.areas.first_where(area => area.id == id)?.capacity else plan.capacity
}

// Whether the place is this area, or is somewhere inside it.
pub fn is_within(plan: Design, place: Str, id: Str) -> Bool {
  var here = Text(place)
  while here != id {
    area = plan.areas.first_where(area => area.id == here) else return false
    here = area.inside else garage
  }

  true
}

// What a car in the lane adds to the area.
pub fn effect(plan: Design, lane: Size, id: Str) -> Int {
  arrives = if is_within(plan, plan.lanes[lane].to, id) { 1 } else { 0 }
  leaves = if is_within(plan, plan.lanes[lane].from, id) { 1 } else { 0 }
  arrives - leaves
}

// What the counters say is in the area just after `at`.
pub fn raw_at(plan: Design, readings: [Reading], id: Str, at: Moment) -> Int {
  readings.filter(it => it.at <= at).sum(it => effect(plan, it.lane, id) * it.cars)
}

pub fn hour(n: Int) -> Moment { Moment.from_seconds(3_600 * n) }

pub fn minute(n: Int) -> Moment { Moment.from_seconds(60 * n) }

pub data Day { plan: Design, layout: Layout, readings: List<Reading>, sightings: List<Sighting> }

// Things happen on the hours 0 to 12. The counts of one hour agree with each other, but have
// nothing to do with the readings.
pub fn day(seed: u64) -> Day {
  var rng = random.new(seed), readings = List<Reading>(), sightings = List<Sighting>()
  plan = design(edit rng)
  layout = Layout(garage, plan)
  (busiest, rarity) = (1 + rng.below(plan.capacity + 5), 1 + rng.below(12))
  for n in 0..=12 {
    for lane in 0..plan.lanes.size {
      cars = rng.below(busiest + 1)
      if rng.below(3) == 0 { readings.push(Reading { at: hour(n), lane, cars }) }
    }

    parked = layout.spaces.map(spaces => Int(rng.below(spaces + 1)))
    var seen = List<Sighting>()
    for area, counted in layout.areas {
      cars = counted.zones.total(parked)
      if rng.below(rarity) == 0 { seen.push(Sighting { at: hour(n), area, cars }) }
    }

    rng.shuffle(edit seen)
    sightings.append(seen)
  }

  Day { plan, layout, readings, sightings }
}

// Perfect counters. Cars may wait in an area that has no spaces of its own, so long as each area
// holds no more than its capacity. The attendant sees them in the garage, but in no other area.
pub fn drive_truly(seed: u64) -> Day {
  var rng = random.new(seed), readings = List<Reading>(), sightings = List<Sighting>()
  plan = design(edit rng)
  layout = Layout(garage, plan)
  (is_counted, has_level_counts) = (rng.below(2) == 0, rng.below(2) == 0)
  var cars = layout.spaces.map(_ => 0)
  for at in 0..80 {
    lane = rng.below(layout.lanes.size)
    var after = copy cars, moved = 1 + rng.below(2) * rng.below(4)
    if layout.lanes[lane].from is some(zone) { after[zone] -= moved }
    if layout.lanes[lane].to is some(zone) { after[zone] += moved }
    is_possible = List.filled_by(cars.size, zone => {
      (layout.spaces[zone] == 0 or after[zone] <= layout.spaces[zone])
        and 0 <= after[zone]
        and layout.areas[zone].zones.total(after) <= layout.capacity(zone)
    })

    if is_possible.has(false) { continue }

    cars = after
    readings.push(Reading { at: minute(at), lane, cars: moved })
    are_parked = not List.filled_by(cars.size, zone => cars[zone] > layout.spaces[zone]).has(true)
    for area, counted in layout.areas {
      may_count = if has_level_counts { are_parked } else { area == 0 }
      if is_counted and may_count and rng.below(8) == 0 {
        sightings.push(Sighting { at: minute(at), area, cars: counted.zones.total(cars) })
      }
    }
  }

  Day { plan, layout, readings, sightings }
}

// The same kind of day, with each hour made half a week, and with outages.
pub fn weeks_with_outages(seed: u64) -> (Day, List<Outage>) {
  var weeks = day(seed), rng = random.new(seed)
  for edit it in weeks.readings { it.at = minute(0) + (it.at - minute(0)) * 84 }
  for edit it in weeks.sightings { it.at = minute(0) + (it.at - minute(0)) * 84 }
  down = outages(edit rng, weeks.plan.lanes.size, 13, 84h)
  (weeks, down)
}

// Outages that start and end on the first `steps` multiples of `step`. Some follow each other with
// no gap, and some are open.
pub fn outages(edit rng: random.Rng, lanes: Int, steps: Int, step: Duration) -> List<Outage> {
  var found = List<Outage>()
  for lane in 0..lanes {
    var start = rng.below(2 * steps)
    while start < steps {
      end = start + 1 + rng.below(steps / 2)
      var outage = Outage { lane, from: hour(0) + step * start, to: none }
      if end < steps { outage.to = hour(0) + step * end }
      found.push(outage)
      start = end + rng.below(2) * rng.below(steps)
    }
  }

  rng.shuffle(edit found)
  found
}

pub fn is_down(all: [Outage], lane: Size, at: Moment) -> Bool {
  all.any(it => it.lane == lane and it.from <= at and at < (it.to else at + 1s))
}
