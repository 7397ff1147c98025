import random
import ./campus { Campus, east_exit, tower, up_to_3 }
import ./downtime { Outage }
import ./drawn { Day }
import ./layout { Area, Design, Lane }
import ./samples { deck, lot, new_area, new_lane }
import ./stand_ins { week }

fn minute(n: Int) -> Moment { Moment.from_seconds(60 * n) }

// What the garage looked like after one instant. The lists of numbers are by area.
data Step { at: Moment, raw: List<Int>, corrected: List<Int>, corrections: List<Correction> }

// A reading is a minute, a lane and cars. A count is a minute, an area and cars.
fn steps(layout: Layout, readings: [(Int, Size, Int)], counts: [(Int, Size, Int)]) -> List<Step> {
  steps_of(
    layout,
    readings.map(((at, lane, cars)) => Reading { at: minute(at), lane, cars }),
    counts.map(((at, area, cars)) => Sighting { at: minute(at), area, cars }),
  )
}

fn steps_of(
  layout: Layout,
  readings: [Reading],
  sightings: [Sighting],
  outages: [Outage] = [],
) -> List<Step> {
  downtime = Downtime(outages)
  standing_in = stand_ins.find(downtime, readings, now: minute(0) + week * 20)
  var found = List<Step>()
  var replay = Replay(Records(layout, readings, sightings, downtime, standing_in))
  while replay.advance() is some(at) {
    raw = List.filled_by(layout.areas.size, area => replay.ledger.raw_in(area))
    corrected = List.filled_by(layout.areas.size, area => replay.ledger.corrected_in(area))
    corrections = replay.latest.map(made => made.correction)
    found.push(Step { at, raw, corrected, corrections })
  }

  found
}

fn totals(history: [Step]) -> List<Int> { history.map(step => step.corrected[0]) }

test "a discrepancy is spread in proportion to the traffic since the previous count" {
  // The counters make it 50 at the second count. That's 10 too many, or 7 too few over 70 entries.
  readings: List<(Int, Size, Int)> = [(1, 0, 10), (3, 0, 20), (4, 0, 50), (5, 1, 30), (7, 0, 5)]
  expect totals(steps(lot(), readings, [(2, 0, 10), (6, 0, 40)])) == [10, 10, 30, 80, 40, 40, 45]
  expect totals(steps(lot(), readings, [(2, 0, 10), (6, 0, 57)])) == [10, 10, 32, 87, 57, 57, 62]
}

test "a small discrepancy lands in the middle of the traffic" {
  readings = List.filled_by(9, n => (n, Size(n % 2), 1))
  history = steps(lot(), readings, [(9, 0, 2)])
  expect history.map(step => step.corrections.size) == [0, 0, 0, 0, 1, 0, 0, 0, 0, 0]
}

test "with no traffic to spread it over, a discrepancy is corrected at the count" {
  history = steps(lot(), [(1, 0, 10)], [(1, 0, 10), (2, 0, 7)])
  expect history[1].corrections
    == [Correction { zone: 0, cars: -3, reason: :hand_count, lane: none }]
}

test "after the last count, a garage that the counters overfill has room as soon as cars leave" {
  expect totals(steps(lot(), [(1, 0, 130), (2, 1, 10)], [])) == [100, 90]
}

test "a count of one small area doesn't keep an overfilled garage full" {
  // The counters make it 30 over capacity. The staff area is empty, as they say.
  expect totals(steps(deck(), [(1, 0, 130), (2, 1, 50)], [(3, 3, 0)])) == [100, 50, 50]
}

test "an opening count of the garage agrees with a count of one level just after it" {
  history = steps(deck(), [], [(0, 0, 80), (5, 2, 25)])
  expect history.map(step => step.corrected[..3] + []) == [[80, 55, 25], [80, 55, 25]]
}

test "after an opening count of an empty garage, a level's discrepancy is spread over its ramp" {
  // The ramp missed 10 cars. None of them can have been on the upper level from the start.
  history = steps(deck(), [(1, 0, 50), (2, 2, 10)], [(0, 0, 0), (3, 2, 20)])
  expect totals(history) == [0, 50, 50, 50]
  expect history.map(step => step.corrected[2]) == [0, 0, 20, 20]
}

test "levels that are counted one after another repair the garage's total" {
  // The gate missed 8 cars, and the ramp 4 of those that went up.
  readings: List<(Int, Size, Int)> = [(1, 0, 52), (2, 2, 16)]
  history = steps(deck(), readings, [(10, 1, 40), (15, 2, 20)])
  expect totals(history) == [60, 60, 60, 60]
  expect history[2].corrections.is_empty() and history[3].corrections.is_empty()
}

test "cars that went up a ramp whose counters are dead don't add to the garage's total" {
  // The upper level is counted alone, or just after or just before another area.
  counts = each<List<(Int, Size, Int)>>(
    [(600, 2, 23)],
    [(600, 0, 50), (605, 2, 23)],
    [(600, 1, 27), (605, 2, 23)],
    [(600, 2, 23), (605, 1, 27)],
  )
  history = steps(deck(), [(1, 0, 50)], counts)
  expect totals(history).all(total => total == 50)
  expect history[history.size - 1].corrected[..3] == [50, 27, 23]
}

test "cars that left the lower level by a dead ramp stay in the garage's total" {
  // The upper level isn't counted, but the garage's count agrees with its gates.
  counts = each<List<(Int, Size, Int)>>(
    [(600, 0, 50), (605, 1, 27)],
    [(600, 1, 27), (605, 0, 50)],
    [(600, 0, 50), (600, 1, 27)],
  )
  history = steps(deck(), [(1, 0, 50)], counts)
  expect totals(history).all(total => total == 50)
  expect history[history.size - 1].corrected[..3] == [50, 27, 23]
}

test "a dead ramp leaves the total alone while there's traffic on both sides of it" {
  // Of the 23 cars that went up, 5 went on to the top level.
  counts: List<(Int, Size, Int)> = [(600, 1, 27), (605, 2, 18), (610, 3, 5)]
  history = steps(tower(), [(1, 0, 50), (2, 5, 5)], counts)
  expect totals(history).all(total => total == 50)
  expect history[history.size - 1].corrected == [50, 27, 18, 5]
}

test "a dead ramp is found behind a quiet gate, though the garage has a busy one" {
  design = Design {
    capacity: 400,
    areas: [new_area("a", 300), new_area("b", 50)],
    lanes: [
      new_lane("busy", "outside", "a"),
      new_lane("quiet", "outside", "b"),
      new_lane("dead", "b", "g"),
    ],
  }

  counts: List<(Int, Size, Int)> = [(600, 0, 210), (601, 1, 200), (602, 2, 5)]
  history = steps(Layout("g", design), [(1, 0, 200), (1, 1, 10)], counts)
  expect totals(history) == [210, 210, 210, 210]
}

test "a gate that's only closed takes no share of the drift, even if attendants miscount" {
  // The east exit missed 40 cars and the west one is closed. The levels add up to 3 too many.
  counts: List<(Int, Size, Int)> = [(600, 0, 10), (605, 1, 13), (610, 2, 0), (615, 3, 0)]
  history = steps(tower(), [(1, 0, 200), (2, 1, 150)], counts)
  expect (history[1].corrected[0] - 10).abs() <= 3
}

test "cars that came in while the counters were off are only added once" {
  // The garage's count finds them, and the lower level's next count sees the same 20.
  counts: List<(Int, Size, Int)> = [(0, 0, 0), (0, 1, 0), (360, 0, 20), (1_080, 1, 40)]
  history = steps(deck(), [(480, 0, 30), (1_020, 1, 10)], counts)
  expect totals(history) == [0, 20, 50, 40, 40]
}

test "a dead ramp leaves the total alone, though cars pass the gates between two areas' counts" {
  days = campus.run(u64(each(1..4)), 14, [0, 1], (_, lane) => if lane == 3 { 1.0 } else { 0.0 })
  history = steps_of(tower(), days.readings, days.sightings)

  // Some 200 cars a day go up that ramp.
  expect errors_in(history.filter(it => it.at <= days.sightings[27].at), days, 0).max()
      is some(cars)
    and cars <= 10
}

// Three weeks in which an exit and a ramp each miss a tenth of their cars.
fn drifting_campus(seed: Int, counted: [Size]) -> Campus {
  campus.run(u64(seed), 21, counted, (_, lane) => {
    if lane == east_exit or lane == up_to_3 { 0.1 } else { 0.0 }
  })
}

fn errors_in(history: [Step], days: Campus, area: Size) -> List<Int> {
  history.map(step => (step.corrected[area] - days.truth[step.at][area]).abs())
}

test "the corrected history stays near the truth while the raw one drifts past capacity" {
  days = drifting_campus(each(1..4), [1, 2, 3])
  history = steps_of(tower(), days.readings, days.sightings)
  expect history[history.size - 1].raw[0] > 200 and history.any(step => step.raw[0] > 600)
  for area in 0..4 {
    expect errors_in(history, days, area).sum() < 3 * history.size
  }

  // Almost all of it is spread. Rounding leaves at most a car for the count itself.
  for step in history {
    expect step.corrections.all(made => made.reason is not :hand_count or made.cars.abs() <= 1)
  }
}

test "after the last count, a suspect lane is expected to go on missing cars" {
  days = drifting_campus(each(1..4), [0])
  history = steps_of(tower(), days.readings, days.sightings[..16])
  last_count = days.sightings[15].at
  for step in history {
    for made in step.corrections.filter(made => made.lane is not none) {
      expect (made.reason is :expected) == (step.at > last_count)
      if made.reason is :expected { expect made.lane == east_exit and made.cars < 0 }
    }
  }

  // Five days on, the counters have drifted by another 50 cars or more.
  drifts =
    history.filter(step => step.at >= last_count).map(step => step.raw[0] - days.truth[step.at][0])
  expect drifts[drifts.size - 1] - drifts[0] >= 50
  expect errors_in(history, days, 0).last_items(1)[0] <= 20
}

test "going on from a saved bookmark ends where a whole replay does" {
  days = drifting_campus(1, [1, 2, 3])
  sightings = days.sightings[..45]
  cut = sightings[44].at + each(0h, 13h, 40h)
  readings = days.readings.filter(it => it.at <= cut)
  bookmark = bookmark_after(Records(tower(), readings, sightings))
  saved = json.decode<Bookmark>(json.encode(bookmark))
  expect saved == bookmark

  for step in steps_of(tower(), days.readings, sightings).filter(step => step.at >= cut)[..100] {
    ledger = resume(tower(), saved, days.readings.filter(it => cut < it.at <= step.at))
    expect List.filled_by(4, area => ledger.corrected_in(area)) == step.corrected
  }
}

type Few = Int where 0 <= it <= 12
type Many = Int where 0 <= it <= 120
type DeckLane = Int where 0 <= it < 6
type DeckArea = Int where 0 <= it < 4

test "the rules hold whatever counters and attendants report" (
  posted: [(Few, DeckLane, Many)],
  counted: [(Few, DeckArea, Many)],
) {
  plan = samples.deck_design()
  layout = Layout(drawn.garage, plan)
  readings = posted
    .map(((at, lane, cars)) => Reading { at: minute(at), lane, cars })
    .sorted_by(reading => reading.at)

  // Keep the counts that the server would store.
  var sightings = List<Sighting>()
  for (at, area, cars) in counted {
    sighting = Sighting { at: minute(at), area, cars: cars % (layout.capacity(area) + 1) }
    together = sightings.filter(other => other.at == sighting.at) + [sighting]
    if place(layout, together) is not none { sightings.push_unique(sighting) }
  }

  sightings.sort_by(sighting => sighting.at)
  check_rules(Day { plan, layout, readings, sightings })
}

// The same kind of day, with each hour made half a week, and with outages.
fn weeks_with_outages(seed: u64) -> (Day, List<Outage>) {
  var day = drawn.day(seed), rng = random.new(seed)
  for edit it in day.readings { it.at = minute(0) + (it.at - minute(0)) * 84 }
  for edit it in day.sightings { it.at = minute(0) + (it.at - minute(0)) * 84 }
  outages = drawn.outages(edit rng, day.plan.lanes.size, 13, 84h)
  (day, outages)
}

test "the rules hold in a garage of any shape, judged by its design" (seed: u64) {
  if each(false, true) {
    (day, outages) = weeks_with_outages(seed)
    check_rules(day, outages)
  } else {
    check_rules(drawn.day(seed))
  }
}

// Checks each instant of the history against the rules that must always hold.
fn check_rules(day: Day, outages: [Outage] = []) {
  Day { plan, layout, readings, sightings } = day
  history = steps_of(layout, readings, sightings, outages)
  traffic = readings + stand_ins.find(Downtime(outages), readings, now: minute(0) + week * 20)
  instants = Set.of(traffic.map(reading => reading.at) + sightings.map(sighting => sighting.at))
  expect history.map(step => step.at) == instants.keys().sorted()

  var listed = List<Correction>(), total = 0
  for step in history {
    listed.extend(step.corrections)
    for index, area in layout.areas {
      expect 0 <= step.corrected[index] <= drawn.capacity(plan, area.id)
      expect step.raw[index] == drawn.raw_at(plan, readings, area.id, step.at)
      own = listed.filter(made => drawn.is_within(plan, layout.areas[made.zone].id, area.id))
      expect step.corrected[index] == step.raw[index] + own.sum(made => made.cars)
    }

    seen = sightings.filter(sighting => sighting.at == step.at)
    expect seen.all(sighting => step.corrected[sighting.area] == sighting.cars)

    used_gate =
      traffic.any(it => it.at == step.at and drawn.effect(plan, it.lane, drawn.garage) != 0)
    if seen.is_empty() and not used_gate { expect step.corrected[0] == total }
    total = step.corrected[0]
  }
}

test "counts that no traffic can reconcile don't make the spreading run away" {
  // These days once doubled their rates at each pass, until they were no longer numbers.
  Day { layout, readings, sightings, .. } = drawn.day(each<u64>(1_558, 10_467))
  history = steps_of(layout, readings, sightings)
  expect history.all(step => step.corrections.all(made => made.cars.abs() < 1_000))
}

test "the history doesn't depend on the order in which one instant's counts arrived" (seed: u64) {
  Day { layout, readings, sightings, .. } = drawn.day(seed)
  other_way = sightings.reversed().sorted_by(sighting => sighting.at)
  expect steps_of(layout, readings, other_way) == steps_of(layout, readings, sightings)
}

test "where no lane can explain two counts of one instant, the inner area's is spread" {
  // No lane leads to the garage's other spaces, so the entrance can only agree with one count.
  design = Design {
    capacity: 100,
    areas: [new_area("a", 60)],
    lanes: [new_lane("in", "outside", "a")],
  }

  layout = Layout("g", design)
  var counts: List<(Int, Size, Int)> = [(10, 0, 50), (10, 1, 30)]
  if each(false, true) { counts.reverse() }
  expect totals(steps(layout, [(1, 0, 20)], counts)) == [30, 50]

  // An entrance that has counted more than the inner area holds keeps its cars.
  expect totals(steps(layout, [(1, 0, 50)], counts)) == [50, 50]
}

test "whatever a garage opened with, a later discrepancy is all spread over the traffic" (
  seed: u64,
) {
  var rng = random.new(seed), readings = List<Reading>(), sightings = List<Sighting>()
  plan = drawn.design(edit rng)
  layout = Layout(drawn.garage, plan)
  parked = layout.spaces.map(spaces => spaces * rng.below(3) / 2)
  surely_counted = rng.below(layout.areas.size)
  for area, counted in layout.areas {
    if area == surely_counted or rng.below(3) == 0 {
      sightings.push(Sighting { at: minute(0), area, cars: counted.zones.total(parked) })
    }
  }

  for lane in 0..plan.lanes.size {
    readings.push(Reading { at: minute(1), lane, cars: 1 + rng.below(3) })
  }

  for area, counted in layout.areas {
    edge = readings.count(it => drawn.effect(plan, it.lane, counted.id) != 0)
    if edge == 0 { continue }

    later = Sighting { at: minute(2), area, cars: rng.below(layout.capacity(area) + 1) }
    history = steps_of(layout, readings, sightings + [later])
    spread_cars = history[1].corrections
      .filter(made => made.reason is :spread and counted.zones.has(made.zone))
      .sum(made => made.cars)

    lacking = later.cars - (history[0].corrected[area] + history[1].raw[area])
    if readings.any(it => drawn.effect(plan, it.lane, counted.id) * lacking > 0) {
      // Rounding may leave half a car for each lane.
      expect 2 * (lacking - spread_cars).abs() <= edge
    } else {
      expect spread_cars == 0
    }
  }
}

// Gives each area 1,000 more spaces of its own, so that a little traffic never fills or empties it.
fn roomy(plan: Design) -> Design {
  var larger = Design { ..plan, capacity: plan.capacity + 1_000 * (plan.areas.size + 1) }
  for edit area in larger.areas {
    area.capacity += 1_000 * plan.areas.count(inner => drawn.is_within(plan, inner.id, area.id))
  }

  larger
}

// The cars that the spreading, or a stand-in, added to a lane at one instant.
fn Step.added_to(self, layout: Layout, lane: Size, reason: Reason = :spread) -> Int {
  Lane { from, to, .. } = layout.lanes[lane]
  made = @corrections.first_where(it => it.reason == reason and it.lane == lane) else return 0
  expect made.zone == from or made.zone == to
  if made.zone == to { made.cars } else { -made.cars }
}

test "an area's discrepancy is shared by just the readings that could have missed those cars" (
  seed: u64,
) {
  var rng = random.new(seed), readings = List<Reading>()
  plan = drawn.design(edit rng)
  layout = Layout(drawn.garage, plan)
  for at in 1..=4 {
    for lane in 0..plan.lanes.size {
      if rng.below(2) == 0 {
        readings.push(Reading { at: minute(at), lane, cars: rng.below(20) })
      }
    }
  }

  for area, counted in layout.areas {
    (first, second) = (rng.below(layout.capacity(area) + 1), rng.below(layout.capacity(area) + 1))
    lacking = second - first - drawn.raw_at(plan, readings, counted.id, minute(4))
    sharing = readings.filter(it => drawn.effect(plan, it.lane, counted.id) * lacking > 0)
    traffic = sharing.sum(it => it.cars)

    counts = [(0, first), (5, second)].map(((at, cars)) => Sighting { at: minute(at), area, cars })
    history = steps_of(layout, readings, counts)
    for reading in readings {
      step = history.first_where(it => it.at == reading.at) else panic("each instant has a step")
      added = step.added_to(layout, reading.lane)
      if sharing.has(reading) and reading.cars > 0 {
        // Rounding may move a car from one reading to another.
        expect (added * traffic - lacking.abs() * reading.cars).abs() <= traffic
      } else {
        expect added == 0
      }
    }
  }
}

test "if lanes only miss cars, the discrepancies of all the counted areas are spread" (seed: u64) {
  var rng = random.new(seed), sightings = List<Sighting>()
  plan = roomy(drawn.design(edit rng))
  layout = Layout(drawn.garage, plan)
  lanes = plan.lanes.size

  // Some lanes are far busier than others, as at a count in the middle of the day, or are closed.
  seen = List.filled_by(lanes, lane => {
    Reading { at: minute(1), lane, cars: rng.below(if rng.below(2) == 0 { 6 } else { 101 }) }
  })

  driven = seen.map(it => Reading {
    ..it,
    cars: it.cars + if it.cars > 0 and rng.below(2) == 0 { rng.below(20) } else { 0 },
  })

  for area, counted in layout.areas {
    cars = 500 * (counted.zones.end - counted.zones.first)
    sightings.push(Sighting { at: minute(0), area, cars })
    gained = drawn.raw_at(plan, driven, counted.id, minute(1))
    if rng.below(3) > 0 {
      sightings.push(Sighting { at: minute(2), area, cars: cars + gained })
    }
  }

  history = steps_of(layout, seen, sightings.sorted_by(it => it.at))
  for lane in 0..lanes { expect history[1].added_to(layout, lane) >= 0 }

  // Rounding may leave half a car for each lane across an area's edge.
  for later in sightings.filter(it => it.at == minute(2)) {
    edge = seen.count(it => drawn.effect(plan, it.lane, layout.areas[later.area].id) != 0)
    expect 2 * (history[1].corrected[later.area] - later.cars).abs() <= edge
  }
}

test "a quiet ramp beside a busy gate takes all of its share, and a closed one none" {
  design = Design {
    capacity: 900,
    areas: [new_area("a", 600), new_area("b", 300, inside: "a")],
    lanes: [
      new_lane("in", "outside", "b"),
      new_lane("quiet", "b", "a"),
      new_lane("closed", "b", "a"),
    ],
  }

  counts: List<(Int, Size, Int)> = [(2, 0, 213), (2, 1, 213), (2, 2, 205)]
  history = steps(Layout("g", design), [(1, 0, 200), (1, 1, 1)], counts)
  expect history[0].corrected == [213, 213, 205]
}

test "cars that no counter saw are taken to have used the lanes, and are added once" (seed: u64) {
  var rng = random.new(seed)
  plan = roomy(drawn.design(edit rng))
  layout = Layout(drawn.garage, plan)
  lanes = plan.lanes.size

  // Every counter is off at minute 1, and counts every car at minute 3.
  unseen = List.filled_by(lanes, lane => Reading { at: minute(1), lane, cars: rng.below(20) })
  seen = List.filled_by(lanes, lane => Reading { at: minute(3), lane, cars: 1 + rng.below(20) })
  counts_at = List.filled_by(5, at => List.filled_by(layout.areas.size, area => {
    Area { id, zones } = layout.areas[area]
    cars = 500 * (zones.end - zones.first) + drawn.raw_at(plan, unseen + seen, id, minute(at))
    Sighting { at: minute(at), area, cars }
  }))

  for first in counts_at[2] {
    second = counts_at[4][rng.below(layout.areas.size)]
    history = steps_of(layout, seen, counts_at[0] + [first, second])

    // If no gate leads to the area, its cars came from elsewhere in the garage. Rounding may leave
    // half a car for each way across its edge, which is nothing if there's only one.
    ways = Set.of(
      seen
        .filter(it => drawn.effect(plan, it.lane, layout.areas[first.area].id) != 0)
        .map(it => [plan.lanes[it.lane].from, plan.lanes[it.lane].to].sorted())
    )
    if not ways.any(ends => ends.has("outside")) {
      expect 2 * (history[1].corrected[0] - history[0].corrected[0]).abs() <= ways.size
    }

    // The second count has traffic to be spread over, so only rounding is left for it. That's half
    // a car for each lane at each of the two counts.
    left = history[3].corrected[second.area] - history[2].corrected[second.area]
    expect left.abs() <= lanes
  }
}

test "until a count can see the drift, the total just follows the gates within its bounds" (
  seed: u64,
) {
  Day { plan, layout, readings, .. } = drawn.day(seed)
  var expected = List<Int>(), total = 0, is_possible = List.filled(layout.spaces.size, true)
  var replay = Replay(Records(layout, readings, []))
  for same_time in readings.chunks_by(it => it.at) {
    total += same_time.sum(it => drawn.effect(plan, it.lane, drawn.garage) * it.cars)
    total = total.clamp(0, plan.capacity)
    expected.push(total)

    _ = replay.advance()
    for zone, cars in replay.ledger.raw {
      if not (0 <= cars <= layout.spaces[zone]) { is_possible[zone] = false }
    }
  }

  expect totals(steps_of(layout, readings, [])) == expected

  // These areas' counters were never out of bounds, and a count at the end agrees with them.
  var agreeing = List<Sighting>()
  for area, counted in layout.areas {
    if is_possible[counted.zones.first..counted.zones.end].has(false) { continue }

    agreeing.push(Sighting { at: drawn.hour(13), area, cars: replay.ledger.raw_in(area) })
    expect totals(steps_of(layout, readings, agreeing))[..expected.size] == expected
  }
}

// Perfect counters. Cars may wait in an area that has no spaces of its own, so long as each area
// holds no more than its capacity. The attendant sees them in the garage, but in no other area.
fn drive_truly(seed: u64) -> Day {
  var rng = random.new(seed), readings = List<Reading>(), sightings = List<Sighting>()
  plan = drawn.design(edit rng)
  layout = Layout(drawn.garage, plan)
  (is_counted, has_level_counts) = (rng.below(2) == 0, rng.below(2) == 0)
  var cars = layout.spaces.map(_ => 0)
  for at in 0..80 {
    lane = rng.below(layout.lanes.size)
    var after = copy cars, moved = 1 + rng.below(2) * rng.below(4)
    if layout.lanes[lane].from is some(zone) { after[zone] -= moved }
    if layout.lanes[lane].to is some(zone) { after[zone] += moved }
    is_possible = List.filled_by(cars.size, zone => {
      (layout.spaces[zone] == 0 or after[zone] <= layout.spaces[zone])
        and 0 <= after[zone]
        and layout.areas[zone].zones.total(after) <= layout.capacity(zone)
    })

    if is_possible.has(false) { continue }

    cars = after
    readings.push(Reading { at: minute(at), lane, cars: moved })
    are_parked = not List.filled_by(cars.size, zone => cars[zone] > layout.spaces[zone]).has(true)
    for area, counted in layout.areas {
      may_count = if has_level_counts { are_parked } else { area == 0 }
      if is_counted and may_count and rng.below(8) == 0 {
        sightings.push(Sighting { at: minute(at), area, cars: counted.zones.total(cars) })
      }
    }
  }

  Day { plan, layout, readings, sightings }
}

test "with perfect counters, each area has the cars that its lanes brought, and any passing ones" (
  seed: u64,
) {
  Day { plan, layout, readings, sightings } = drive_truly(seed)
  for step in steps_of(layout, readings, sightings) {
    truth = layout.areas.map(area => drawn.raw_at(plan, readings, area.id, step.at))
    for index, area in layout.areas {
      // These cars are in an area around this one, and in none of the areas inside that.
      passing = layout.areas
        .filter(outer => outer.id != area.id and drawn.is_within(plan, area.id, outer.id))
        .filter(outer => layout.spaces[outer.zones.first] == 0)
        .sum(outer => {
          truth[outer.zones.first]
            - plan.areas
              .filter(inner => (inner.inside else drawn.garage) == outer.id)
              .sum(inner => drawn.raw_at(plan, readings, inner.id, step.at))
        })

      expect truth[index] <= step.corrected[index] <= truth[index] + passing
    }
  }
}

test "going on from a saved bookmark keeps the cars that were passing through" (seed: u64) {
  Day { layout, readings, sightings, .. } = drive_truly(seed)
  cut = max(minute(40), sightings.last()?.at else minute(0))
  bookmark = bookmark_after(Records(layout, readings.filter(it => it.at <= cut), sightings))
  saved = json.decode<Bookmark>(json.encode(bookmark))
  for step in steps_of(layout, readings, sightings).filter(step => step.at >= cut) {
    ledger = resume(layout, saved, readings.filter(it => cut < it.at <= step.at))
    expect List.filled_by(layout.areas.size, area => ledger.corrected_in(area)) == step.corrected
  }
}

// The levels are by their position in the Layout.
fn lobby_garage(edit rng: random.Rng, fewest_spaces: Int) -> (Design, Layout, List<Size>) {
  (plan, levels) = drawn.with_lobby(edit rng, fewest_spaces)
  layout = Layout(drawn.garage, plan)
  positions = levels.map(id => {
    Size(layout.areas.find_where(area => area.id == id) else panic("a level is an area"))
  })

  (plan, layout, positions)
}

test "levels that are counted with no traffic in between show what was seen, whatever came before" (
  seed: u64,
) {
  var rng = random.new(seed), readings = List<Reading>(), sightings = List<Sighting>()
  (_, layout, levels) = lobby_garage(edit rng, 1)
  var rounds = List<List<Sighting>>()
  for day in 0..3 {
    // The day's readings and counts have nothing to do with each other, and some lanes are dead.
    (start, rarity) = (1_440 * day, 1 + rng.below(8))
    for hour in 1..4 {
      at = minute(start + 60 * hour)
      for lane in 0..layout.lanes.size {
        if rng.below(rarity) == 0 { readings.push(Reading { at, lane, cars: rng.below(30) }) }
      }

      area = rng.below(layout.areas.size)
      cars = rng.below(layout.capacity(area) + 1)
      if rng.below(4) == 0 { sightings.push(Sighting { at, area, cars }) }
    }

    // Some levels are counted together, and others hours apart.
    var order = copy levels, at = minute(start + 300), round = List<Sighting>()
    rng.shuffle(edit order)
    for area in order {
      at += 1m * rng.below(3) * rng.below(70)
      round.push(Sighting { at, area, cars: rng.below(layout.capacity(area) + 1) })
    }

    sightings.extend(round)
    rounds.push(round)
  }

  // That's so for drivers at the time, and in the office's history later.
  history = steps_of(layout, readings, sightings)
  for round in rounds {
    end = round[round.size - 1].at
    so_far =
      steps_of(layout, readings.filter(it => it.at <= end), sightings.filter(it => it.at <= end))
    for known in [so_far, history] {
      step = known.first_where(it => it.at == end) else panic("each instant has a step")
      for seen in round { expect step.corrected[seen.area] == seen.cars }
      expect step.corrected[0] == round.sum(seen => seen.cars)
    }
  }
}

// A lobby garage in which one thing happens each minute. `parked` is the truth, by area.
data Visits {
  plan: Design,
  layout: Layout,
  parked: List<Int>,
  readings: List<Reading> = [],
  sightings: List<Sighting> = [],
  now: Moment = minute(0),
}

// The lanes that take a car from the street to the level, or back.
fn Visits.route(self, level: Size, direction: Int) -> List<Size> {
  ids = drawn.area_ids(@plan).filter(id => drawn.is_within(@plan, @layout.areas[level].id, id))
  lanes = List
    .filled_by(@plan.lanes.size, lane => Size(lane))
    .filter(lane => ids.any(id => drawn.effect(@plan, lane, id) == direction))
    .filter(
      lane => ids.has(if direction > 0 { @plan.lanes[lane].to } else { @plan.lanes[lane].from })
    )
  if direction > 0 { lanes } else { lanes.reversed() }
}

fn Visits.pass(edit self, lane: Size, cars: Int, missed: Int = 0) {
  @now += 1m
  @readings.push(Reading { at: @now, lane, cars: cars - missed })
  for index, area in @layout.areas { @parked[index] += drawn.effect(@plan, lane, area.id) * cars }
}

fn Visits.count(edit self, area: Size) {
  @now += 1m
  @sightings.push(Sighting { at: @now, area, cars: @parked[area] })
}

// Up to five cars come or go. The entrance and the exit each miss up to this many of them.
fn Visits.travel(edit self, edit rng: random.Rng, levels: [Size], most_missed: [Int]) {
  (level, cars) = (levels[rng.below(levels.size)], 1 + rng.below(5))
  for lane in @route(level, if rng.below(2) == 0 { 1 } else { -1 }) {
    @pass(lane, cars, rng.below(min(most_missed.get(lane) else 0, cars) + 1))
  }
}

test "cars that a gate missed don't outlast a count of every level, and passing ones arrive" (
  seed: u64,
) {
  var rng = random.new(seed)
  (plan, layout, levels) = lobby_garage(edit rng, 400)
  var visits = Visits { plan, layout, parked: layout.areas.map(_ => 0) }
  for level in levels {
    for lane in visits.route(level, 1) { visits.pass(lane, 200) }
  }

  most_missed = [5 * rng.below(2), 5 * rng.below(2)]
  for _ in 0..4 {
    for _ in 0..8 { visits.travel(edit rng, levels, most_missed) }

    var order = copy levels
    rng.shuffle(edit order)
    for level in order {
      for _ in 0..rng.below(4) { visits.travel(edit rng, levels, [0, 0]) }

      // A car may be just inside the gate. If that misses cars, it could be taken for one of them.
      is_passing = most_missed[0] == 0 and rng.below(2) == 0
      route = if is_passing { visits.route(levels[rng.below(levels.size)], 1) } else { [] }
      for lane in route.first_items(1) { visits.pass(lane, 1) }
      visits.count(level)
      for lane in route.filter(lane => lane != 0) { visits.pass(lane, 1) }
    }

    last = steps_of(layout, visits.readings, visits.sightings).last() else panic("there's a count")
    for area in levels + [Size(0)] { expect last.corrected[area] == visits.parked[area] }
  }
}

test "with true counts, levels without ramps cost neither the total nor another level a car" (
  seed: u64,
) {
  var rng = random.new(seed)
  (with_ramps, layout_with_ramps, levels) = lobby_garage(edit rng, 1_000)
  bare = levels.filter(_ => rng.below(3) == 0).map(level => layout_with_ramps.areas[level].id)
  lanes = with_ramps.lanes.filter(lane => not bare.has(lane.from) and not bare.has(lane.to))
  plan = Design { ..with_ramps, lanes }
  layout = Layout(drawn.garage, plan)
  var visits = Visits { plan, layout, parked: layout.areas.map(_ => 0) }
  for area in levels {
    visits.parked[area] = 250
    visits.sightings.push(Sighting { at: visits.now, area, cars: 250 })
  }

  // A deck's levels without ramps aren't counted again. That's a limit in README.md.
  counted = levels.filter(level => layout.has_lanes(level) or layout.area_around(level) == 0)
  for _ in 0..12 {
    (level, cars) = (levels[rng.below(levels.size)], 1 + rng.below(20))
    direction = if rng.below(2) == 0 { -1 } else { 1 }
    for lane in visits.route(level, direction) { visits.pass(lane, cars) }
    if not layout.has_lanes(level) { visits.parked[level] += direction * cars }

    for area in counted.filter(_ => rng.below(3) == 0) {
      visits.sightings.push(Sighting { at: visits.now, area, cars: visits.parked[area] })
    }
  }

  // A level may also show cars that are passing.
  for step in steps_of(layout, visits.readings, visits.sightings) {
    expect step.corrected[0] == 250 * levels.size + step.raw[0]
    for level in levels.filter(level => layout.has_lanes(level)) {
      expect step.corrected[level] >= 250 + step.raw[level]
    }
  }
}

test "cars that no earlier count found may be on a level without ramps that's counted now" {
  design = Design {
    capacity: 300,
    areas: [new_area("a", 100), new_area("b", 100), new_area("bare", 100)],
    lanes: [new_lane("in", "outside", "g"), new_lane("to-a", "g", "a"), new_lane("to-b", "g", "b")],
  }

  readings: List<(Int, Size, Int)> = [(1, 0, 50), (2, 1, 20), (4, 0, 1)]
  history = steps(Layout("g", design), readings, [(3, 1, 20), (5, 2, 0), (5, 3, 31)])
  expect history[4].corrected == [51, 20, 0, 31]
}

// The nearest area around this one that a lane enters or leaves, or else the garage.
fn around(plan: Design, id: Str) -> Text {
  var outer = Text(id)
  while outer != drawn.garage {
    outer = plan.areas.first_where(area => area.id == outer)?.inside else drawn.garage
    if has_lanes(plan, outer) { break }
  }

  outer
}

fn has_lanes(plan: Design, id: Str) -> Bool {
  List.filled_by(plan.lanes.size, lane => drawn.effect(plan, lane, id)).any(effect => effect != 0)
}

test "counts of areas without lanes change the area around them only as far as it must, and no other" (
  seed: u64,
) {
  Day { plan, layout, readings, .. } = drive_truly(seed)
  var rng = random.new(seed), sightings = List<Sighting>()
  last = steps_of(layout, readings, []).last_where(step => step.raw == step.corrected) else return
  driven = readings.filter(it => it.at <= last.at)
  for index, outer in layout.areas {
    bays = layout.areas[1..].filter(
      area => not has_lanes(plan, area.id) and around(plan, area.id) == outer.id
    )
    var before = last.corrected

    // They're counted twice, some of them at a time.
    sightings.clear()
    for at in [minute(100), minute(101)] {
      parked = layout.spaces.map(spaces => Int(rng.below(spaces + 1)))
      counted = bays.filter(_ => rng.below(2) == 0)
      if counted.is_empty() { continue }

      var seen = 0, uncounted = layout.capacity(index)
      for bay in counted {
        sightings.push(Sighting { at, area: bay.zones.first, cars: bay.zones.total(parked) })
        if counted.any(it => it.id != bay.id and drawn.is_within(plan, bay.id, it.id)) { continue }
        seen += bay.zones.total(parked)
        uncounted -= drawn.capacity(plan, bay.id)
      }

      after = steps_of(layout, driven, sightings).last()?.corrected else panic("there's a count")
      expect after[index] == before[index].clamp(seen, seen + uncounted)
      for other, area in layout.areas {
        is_apart = not drawn.is_within(plan, area.id, outer.id)
          and not drawn.is_within(plan, outer.id, area.id)
        if is_apart { expect after[other] == before[other] }
      }

      before = after
    }
  }
}

test "cars that were counted in a level's bays leave by its ramp" {
  design = Design {
    capacity: 100,
    areas: [new_area("lower", 60), new_area("upper", 40), new_area("ev", 10, inside: "upper")],
    lanes: [
      new_lane("in", "outside", "lower"),
      new_lane("up", "lower", "upper"),
      new_lane("down", "upper", "lower"),
    ],
  }

  readings: List<(Int, Size, Int)> = [(1, 0, 50), (2, 1, 20), (4, 2, 15)]
  history = steps(Layout("g", design), readings, [(3, 3, 10)])
  expect history[2..].map(step => step.corrected) == [[50, 30, 20, 10], [50, 45, 5, 5]]
}

test "cars that were counted in a level's bays free that level when they leave through a lobby" {
  design = Design {
    capacity: 100,
    areas: [new_area("upper", 40), new_area("lower", 60), new_area("bays", 60, inside: "lower")],
    lanes: [
      new_lane("from-lower", "lower", "g"),
      new_lane("from-upper", "upper", "g"),
      new_lane("out", "g", "outside"),
    ],
  }

  readings: List<(Int, Size, Int)> = [(1, 0, 25), (2, 2, 25)]
  history = steps(Layout("g", design), readings, [(0, 1, 40), (0, 3, 30)])
  expect history[2].corrected == [45, 40, 5, 5]
}

test "a later count of bays doesn't add its cars to those that a garage opened with" {
  design = Design {
    capacity: 100,
    areas: [new_area("ev", 20), new_area("staff", 10)],
    lanes: [new_lane("in", "outside", "g")],
  }

  history = steps(Layout("g", design), [(1, 0, 50)], [(0, 2, 0), (2, 1, 20)])
  expect totals(history) == [0, 50, 50]
}

// Whether there's only one way to park that makes these counts true. If there were another, a car
// could be added, removed or moved without any count noticing.
fn leave_no_choice(layout: Layout, parked: [Int], counts: [Sighting]) -> Bool {
  street = parked.size
  for from in 0..=street {
    for to in 0..=street {
      can_move = from != to
        and (from == street or parked[from] > 0)
        and (to == street or parked[to] < layout.spaces[to])
      is_unseen = counts.all(it => {
        layout.areas[it.area].zones.has(from) == layout.areas[it.area].zones.has(to)
      })

      if can_move and is_unseen { return false }
    }
  }

  true
}

// Counts a few areas, and then more until they settle the cars in all of them.
fn settling_counts(
  edit rng: random.Rng,
  layout: Layout,
  parked: [Int],
  at: Moment,
) -> List<Sighting> {
  var counts = List<Sighting>()
  while not leave_no_choice(layout, parked, counts) {
    area = rng.below(layout.areas.size)
    counts.push_unique(Sighting { at, area, cars: layout.areas[area].zones.total(parked) })
  }

  counts
}

test "once counts settle the cars in every area, no later discrepancy is spread before them" (
  seed: u64,
) {
  Day { layout, readings, sightings, .. } = drawn.day(seed)
  var rng = random.new(seed)
  noon = drawn.hour(rng.below(12))
  parked = layout.spaces.map(spaces => Int(rng.below(spaces + 1)))
  earlier = sightings.filter(it => it.at < noon) + settling_counts(edit rng, layout, parked, noon)
  morning = Drift(layout, readings, earlier)
  all_day = Drift(layout, readings, earlier + sightings.filter(it => it.at > noon))
  periods = morning.ends.size
  expect all_day.pieces.filter(piece => piece.first < periods) == morning.pieces
  expect all_day.is_awaiting[..periods] == morning.is_awaiting[..periods]
}

test "a morning that the counts settle and confirm stays as it was, whatever is counted later" (
  seed: u64,
) {
  Day { layout, readings, sightings, .. } = drive_truly(seed)
  var rng = random.new(seed), replay = Replay(Records(layout, readings, []))
  var noon = minute(-1), parked = layout.spaces.map(_ => 0)
  while replay.advance() is some(at) and at < minute(60) {
    if replay.ledger.raw == replay.ledger.corrected.cars {
      (noon, parked) = (at, replay.ledger.raw)
    }
  }

  var counts =
    sightings.filter(it => it.at < noon) + settling_counts(edit rng, layout, parked, noon)
  morning = steps_of(layout, readings, counts).filter(step => step.at <= noon)
  for at in 60..65 {
    area = rng.below(layout.areas.size)
    counts.push(Sighting { at: minute(at), area, cars: rng.below(layout.capacity(area) + 1) })
  }

  expect steps_of(layout, readings, counts).filter(step => step.at <= noon) == morning
}

test "what a level's ramp missed is still spread when a count of the empty garage settles it" {
  // The ramp down missed 5 of its 20 cars. The upper level is next counted in the morning.
  readings: List<(Int, Size, Int)> = [(1, 0, 20), (2, 2, 20), (4, 3, 15), (5, 1, 20)]
  history = steps(deck(), readings, [(0, 0, 0), (3, 2, 20), (6, 0, 0), (7, 2, 0)])
  expect history.map(step => step.corrected[2]) == [0, 0, 20, 20, 0, 0, 0, 0]
}

test "whichever ramps are dead, a garage whose count agrees with its gates keeps that total" (
  seed: u64,
) {
  var rng = random.new(seed), sightings = List<Sighting>()
  plan = roomy(drawn.design(edit rng))
  layout = Layout(drawn.garage, plan)
  lanes = plan.lanes.size
  driven = List.filled_by(lanes, lane => Reading { at: minute(1), lane, cars: 1 + rng.below(40) })
  seen = driven.filter(it => drawn.effect(plan, it.lane, drawn.garage) != 0 or rng.below(2) == 0)

  // Every area is counted at first. Later the garage and most of the others are, in any order.
  for area, counted in layout.areas {
    cars = 500 * (counted.zones.end - counted.zones.first)
    sightings.push(Sighting { at: minute(0), area, cars })
    if area == 0 or rng.below(3) > 0 {
      gained = drawn.raw_at(plan, driven, counted.id, minute(1))
      sightings.push(Sighting { at: minute(600 + rng.below(4)), area, cars: cars + gained })
    }
  }

  // Rounding may leave half a car for each lane.
  history = steps_of(layout, seen, sightings.sorted_by(it => it.at))
  total = history[0].corrected[0] + drawn.raw_at(plan, driven, drawn.garage, minute(1))
  for step in history[1..] { expect 2 * (step.corrected[0] - total).abs() <= lanes }
}

test "what a lane counted during its outage is cancelled, and the rest is as if it wasn't sent" (
  seed: u64,
) {
  (day, outages) = weeks_with_outages(seed)
  Day { plan, layout, readings, sightings } = day
  kept = readings.filter(it => not drawn.is_down(outages, it.lane, it.at))
  history = steps_of(layout, readings, sightings, outages)
  without = steps_of(layout, kept, sightings, outages)
  expect without.all(step => history.any(it => it.at == step.at))
  for step in history {
    latest = without.last_where(it => it.at <= step.at)
    expect step.corrected == (latest?.corrected else layout.areas.map(_ => 0))
    expect step.corrections.filter(made => made.reason is not :set_aside)
      == (without.first_where(it => it.at == step.at)?.corrections else [])

    for index, area in layout.areas {
      expect step.raw[index] == drawn.raw_at(plan, readings, area.id, step.at)
      for it in readings.filter(it => it.at == step.at) {
        cancelled = step.corrections
          .filter(made => made.reason is :set_aside and made.lane == it.lane)
          .sum(made => if area.zones.has(made.zone) { -made.cars } else { 0 })
        expect cancelled
          == if kept.has(it) { 0 } else { drawn.effect(plan, it.lane, area.id) * it.cars }
      }
    }
  }
}

test "readings that are set aside, or have no cars, change no corrected number" (seed: u64) {
  check_idle_readings(seed)
}

test "a reading of no cars neither starts the clock for dead lanes, nor stands in with any weight" {
  check_idle_readings(each<u64>(20_000, 327_693))
}

// Sends such a reading before everything else, and just after each instant.
fn check_idle_readings(seed: u64) {
  var rng = random.new(seed)
  (day, drawn_outages) = if rng.below(2) == 0 {
    weeks_with_outages(seed)
  } else {
    (drawn.day(seed), List<Outage>())
  }

  Day { layout, readings, sightings, .. } = day
  var more = copy readings, outages = copy drawn_outages
  instants = steps_of(layout, readings, sightings, outages).map(step => step.at)
  for at in [minute(-600)] + instants.map(instant => instant + 1s) {
    (lane, cars) = (rng.below(layout.lanes.size), rng.below(2) * rng.below(20))
    more.push(Reading { at, lane, cars })
    if cars > 0 and not drawn.is_down(outages, lane, at) {
      outages.push(Outage { lane, from: at, to: at + 1s })
    }
  }

  without = steps_of(layout, readings, sightings, outages)
  for step in steps_of(layout, more.sorted_by(it => it.at), sightings, outages) {
    latest = without.last_where(it => it.at <= step.at)
    expect step.corrected == (latest?.corrected else layout.areas.map(_ => 0))
  }
}

test "the next reading changes no area that drivers see by more than its cars" (seed: u64) {
  Day { layout, readings, sightings, .. } = drawn.day(seed)
  var rng = random.new(seed)
  for hour in 0..=12 {
    next = Reading { at: drawn.hour(hour) + 1m, lane: rng.below(layout.lanes.size), cars: 1 }
    so_far = readings.filter(it => it.at < next.at) + [next]
    history = steps_of(layout, so_far, sightings.filter(it => it.at < next.at))
    [before, after] = history.last_items(2) else continue
    moved = next.cars + after.added_to(layout, next.lane, :expected)
    for area, cars in after.corrected { expect (cars - before.corrected[area]).abs() <= moved }
  }
}

test "a stand-in is never more than double, and has its usual size after the last count" (
  seed: u64,
) {
  (day, outages) = weeks_with_outages(seed)
  Day { layout, readings, sightings, .. } = day
  history = steps_of(layout, readings, sightings, outages)
  for usual in stand_ins.find(Downtime(outages), readings, now: minute(0) + week * 20) {
    step = history.first_where(it => it.at == usual.at) else panic("each instant has a step")
    cars = step.added_to(layout, usual.lane, :stand_in)
    expect 0 <= cars <= 2 * usual.cars
    if sightings.all(seen => seen.at < usual.at) { expect cars == usual.cars }
    expect step.corrections.all(
      made => made.lane != usual.lane or made.reason is :stand_in | :set_aside
    )
  }
}

test "an area's stand-ins share its discrepancy in proportion, and its readings share the rest" (
  seed: u64,
) {
  check_shares(seed)
}

test "half a car that's left from rounding isn't spread where the stand-ins explain everything" {
  check_shares(each<u64>(1_470_532_460_488_065_352, 25_769_808_070_967_298))
}

fn check_shares(seed: u64) {
  var rng = random.new(seed), earlier_week = List<Reading>(), counted = List<Reading>()
  plan = roomy(drawn.design(edit rng))
  layout = Layout(drawn.garage, plan)
  start = minute(0) + week
  var outages = List<Outage>(), usual = List<Reading>()
  for lane in 0..plan.lanes.size {
    if rng.below(2) == 0 {
      outages.push(Outage { lane, from: start, to: start + 1m * (2 + rng.below(4)) })
    }
  }

  for n in 1..=4 {
    for lane in 0..plan.lanes.size {
      reading = Reading { at: start + 1m * n, lane, cars: rng.below(20) }
      earlier_week.push(Reading { ..reading, at: minute(n) })
      if drawn.is_down(outages, lane, reading.at) {
        usual.push(reading)
      } else if rng.below(2) == 0 {
        counted.push(reading)
      }
    }
  }

  for area, place in layout.areas {
    discrepancy = (rng.below(41) - 20) * (1 + rng.below(10))
    gained = drawn.raw_at(plan, usual + counted, place.id, start + 5m) + discrepancy
    counts = [(0m, 500), (5m, 500 + gained)].map(((after, cars)) => Sighting {
      at: start + after,
      area,
      cars: cars.clamp(0, 1_000),
    })

    if counts[1].cars != 500 + gained { continue }

    history = steps_of(layout, earlier_week + counted, counts, outages)
    crossing = usual.sum(it => drawn.effect(plan, it.lane, place.id).abs() * it.cars)
    taken = discrepancy.clamp(-crossing, crossing)
    sharing = counted.filter(it => drawn.effect(plan, it.lane, place.id) * discrepancy > 0)
    for it in usual + counted {
      step = history.first_where(step => step.at == it.at) else panic("each instant has a step")

      // Rounding may move a car from one stand-in or reading to another.
      if usual.has(it) {
        grown = step.added_to(layout, it.lane, :stand_in) - it.cars
        share = drawn.effect(plan, it.lane, place.id) * taken * it.cars
        expect if share == 0 { grown == 0 } else { (grown * crossing - share).abs() <= crossing }
      } else {
        (added, traffic) = (step.added_to(layout, it.lane), sharing.sum(other => other.cars))
        share = if sharing.has(it) { (discrepancy - taken).abs() * it.cars } else { 0 }
        expect if share == 0 { added == 0 } else { (added * traffic - share).abs() <= traffic }
      }
    }
  }
}

test "if stand-ins can explain the counts of all the areas, nothing is spread" (seed: u64) {
  var rng = random.new(seed), outages = List<Outage>(), sightings = List<Sighting>()
  plan = roomy(drawn.design(edit rng))
  layout = Layout(drawn.garage, plan)
  start = minute(0) + week
  usual = List.filled_by(plan.lanes.size, lane => Reading {
    at: minute(1),
    lane,
    cars: 1 + rng.below(40),
  })

  for lane in 0..plan.lanes.size {
    if rng.below(3) > 0 { outages.push(Outage { lane, from: start, to: start + 2m }) }
  }

  // The lanes that aren't down count every car.
  driven = usual.map(it => Reading { ..it, at: start + 1m, cars: rng.below(2 * it.cars + 1) })
  for area, counted in layout.areas {
    cars = 500 * (counted.zones.end - counted.zones.first)
    sightings.push(Sighting { at: start, area, cars })
    if rng.below(4) > 0 {
      gained = drawn.raw_at(plan, driven, counted.id, start + 1m)
      sightings.push(Sighting { at: start + 1m * (2 + rng.below(3)), area, cars: cars + gained })
    }
  }

  history = steps_of(layout, usual + driven, sightings.sorted_by(it => it.at), outages)
  step = history.first_where(it => it.at == start + 1m) else panic("each instant has a step")
  expect step.corrections.all(made => made.reason is not :spread)

  // Rounding may leave half a car for each lane.
  for later in sightings.filter(it => it.at > start) {
    expect 2 * (step.corrected[later.area] - later.cars).abs() <= outages.size
  }
}

test "stand-ins that the garage's count agrees with don't take a level's discrepancy" {
  // The entrance is down, 50 cars came as usual, and 5 left. The ramp missed 10 of its 30, or all.
  (seen_going_up, left_below) = each((20, 20), (0, 50))
  start = minute(0) + week
  readings = [
    (minute(1), 0, 50),
    (minute(2), 1, 50),
    (start + 2m, 2, seen_going_up),
    (start + 3m, 1, 5),
  ].map(((at, lane, cars)) => Reading { at, lane, cars })
  var counts = [0, 1].map(area => Sighting { at: start, area, cars: 0 })
  counts.push(Sighting { at: start + 10h, area: 0, cars: 45 })
  counts.push(Sighting { at: start + 10h + each(0m, 5m, -5m), area: 1, cars: 15 })
  outage = Outage { lane: 0, from: start, to: start + 10h }
  history = steps_of(deck(), readings, counts.sorted_by(it => it.at), [outage])[3..]
  expect totals(history[..2]) == [50, 50] and totals(history[2..]).all(total => total == 45)
  expect history[1].corrected[1] == left_below
}

test "recording the outage of a dead entrance or ramp brings the history nearer the truth" {
  (dead, area) = each<(Size, Size)>((campus.entrance, 0), (3, 1))
  counted = each<List<Size>>([1, 2, 3], [0, 1, 2])
  days = campus.run(u64(each(1..3)), 21, counted, (day, lane) => {
    if lane == dead and 14 <= day < 19 { 1.0 } else { 0.0 }
  })

  outage = Outage { lane: dead, from: minute(0) + 24h * 14, to: minute(0) + 24h * 19 }
  before = steps_of(tower(), days.readings, days.sightings)
  after = steps_of(tower(), days.readings, days.sightings, [outage])
  expect 2 * errors_in(after, days, area).sum() < errors_in(before, days, area).sum()
  if area > 0 { expect errors_in(after, days, 0).all(cars => cars <= 10) }
}
