import random
import ./campus { Campus, east_exit, entrance, tower, up_to_3 }
import ./downtime { Downtime, Outage }
import ./drawn
import ./layout { Design }
import ./records { Reading, Sighting }

fn assess_campus(days: Campus, outages: [Outage] = []) -> List<Assessment> {
  assess(tower(), Drift(tower(), days.readings, days.sightings, Downtime(outages)))
}

fn suspects(days: Campus) -> List<Int> {
  found = assess_campus(days)
  List.filled_by(found.size, lane => lane).filter(lane => found[lane].verdict is :suspect)
}

fn midnight(day: Int) -> Moment { drawn.hour(24 * day) }

// Adds a day on which the first lanes counted these cars, and then a count of the whole garage.
fn add_day(edit days: Campus, counted: [Int], at_night: Int = 0) {
  at = midnight(days.sightings.size)
  for lane, cars in counted { days.readings.push(Reading { at, lane, cars }) }
  days.sightings.push(Sighting { at, area: 0, cars: at_night })
}

test "counts of the whole garage find the gate that misses cars, and about how many" {
  bad = each(0..3)
  days = campus.run(u64(each(1..6)), 21, [0], (_, lane) => if lane == bad { 0.1 } else { 0.0 })
  found = assess_campus(days)
  expect suspects(days) == [bad]
  expect 0.08 < found[bad].miss_rate < 0.12
  expect found[3..].all(ramp => ramp.verdict is :unknown)
}

test "counts of each level find a bad ramp and a bad exit together" {
  days = campus.run(u64(each(1..6)), 21, [1, 2, 3], (_, lane) => {
    if lane == east_exit or lane == up_to_3 { 0.1 } else { 0.002 }
  })

  expect suspects(days) == [east_exit, up_to_3]
}

test "lanes that hardly miss a car aren't suspects" {
  expect suspects(campus.run(u64(each(1..6)), 21, [1, 2, 3], (_, _) => 0.002)) == []
}

test "one wrong hand count doesn't make a suspect" {
  var days = campus.run(u64(each(1..4)), 21, [0], (_, _) => 0.0)
  days.sightings[each(10, 20)].cars += 100
  expect suspects(days) == []
}

test "a lane is cleared some time after it's repaired" {
  days =
    campus.run(1, 41, [0], (day, lane) => if lane == entrance and day < 20 { 0.1 } else { 0.0 })
  expect suspects(days) == []
}

test "it takes four counts to judge a lane" {
  (days, verdict) = each((3, Verdict.unknown), (4, Verdict.suspect))
  found = assess_campus(campus.run(1, days, [0], (_, lane) => if lane == 0 { 0.2 } else { 0.0 }))
  expect found[entrance].verdict == verdict
}

test "a lane that counts nothing is silent" {
  days = campus.run(1, 7, [0], (_, lane) => if lane == east_exit { 1.0 } else { 0.0 })
  expect assess_campus(days)[east_exit].verdict is :silent
}

test "two exits that always carry the same traffic share the blame" {
  var days = Campus {}
  for _ in 0..10 { add_day(edit days, [500, 225, 225]) }
  expect suspects(days) == [1, 2]
}

test "a few days' counts seldom accuse a good lane" {
  accused = List.filled_by(20, seed => suspects(campus.run(u64(seed), 5, [0], (_, _) => 0.002)))
  expect accused.all(lanes => lanes.is_empty())
}

test "a ramp whose counters have both died is silent, even if only the level above is counted" {
  dies_on = each(0, 10)
  days = campus.run(1, 40, [3], (day, lane) => if lane >= up_to_3 and day >= dies_on {
    1.0
  } else {
    0.0
  })

  expect assess_campus(days)[up_to_3..].map(found => found.verdict) == [:silent, :silent]
}

test "recounts that differ while nothing moves don't change a verdict" {
  var days = campus.run(1, 21, [0], (_, lane) => if lane == east_exit { 0.1 } else { 0.0 })
  before = assess_campus(days)
  last = days.sightings[20]
  for n in 1..10 {
    days.sightings.push(Sighting { ..last, at: last.at + 1s * n, cars: n })
  }

  expect assess_campus(days) == before
}

test "whichever lanes die, just those are silent where a counted area can show it" (seed: u64) {
  var rng = random.new(seed), readings = List<Reading>(), sightings = List<Sighting>()
  plan = drawn.design(edit rng)
  layout = Layout(drawn.garage, plan)
  area = rng.below(layout.areas.size)
  effects = List.filled_by(plan.lanes.size, lane => drawn.effect(plan, lane, layout.areas[area].id))
  dies = plan.lanes.map(_ => rng.below(3) > 0)

  // Lanes are judged without regard to capacity, so the area may hold any number.
  var parked = 10_000
  for day in 0..50 {
    at = drawn.hour(24 * day)
    for lane, effect in effects {
      cars = 1 + rng.below(20)
      parked += effect * cars
      if day < 5 or not dies[lane] { readings.push(Reading { at, lane, cars }) }
    }

    sightings.push(Sighting { at, area, cars: parked })
  }

  for lane, found in assess(layout, Drift(layout, readings, sightings)) {
    expect (found.verdict is :unknown) == (effects[lane] == 0)
    expect (found.verdict is :silent) == (effects[lane] != 0 and dies[lane])
  }
}

// The times of the counts before and after each stretch that judges the area's lanes.
fn judging_stretches(
  plan: Design,
  readings: [Reading],
  id: Str,
  counts: [Sighting],
) -> List<(Moment, Moment)> {
  var with_traffic = List<(Moment, Moment)>(), changed = List<(Moment, Moment)>()
  for n in 1..max(counts.size, 1) {
    (start, end) = (counts[n - 1].at, counts[n].at)
    if counts[n].cars != counts[n - 1].cars { changed.push((start, end)) }
    if readings.any(it => start < it.at <= end and drawn.effect(plan, it.lane, id) * it.cars != 0) {
      with_traffic.push((start, end))
    }
  }

  if with_traffic.is_empty() { changed } else { with_traffic }
}

test "whenever lanes stop and start, and whichever areas are counted, just the quiet ones are silent" (
  seed: u64,
) {
  var rng = random.new(seed), readings = List<Reading>(), sightings = List<Sighting>()
  plan = drawn.design(edit rng)
  layout = Layout(drawn.garage, plan)
  days_off = plan.lanes.map(_ => (rng.below(12), rng.below(24)))
  rarities = layout.areas.map(_ => 1 + rng.below(4))
  for day in 0..12 {
    at = drawn.hour(24 * day)
    for lane, (stops, starts) in days_off {
      cars = if stops <= day < starts { 0 } else { 1 + rng.below(20) }
      readings.push(Reading { at, lane, cars })
    }

    for area, rarity in rarities {
      if rng.below(rarity) == 0 { sightings.push(Sighting { at, area, cars: rng.below(9) }) }
    }
  }

  for lane, found in assess(layout, Drift(layout, readings, sightings)) {
    cars = readings.filter(it => it.lane == lane and it.cars > 0)
    var judged = List<(Moment, Moment)>(), has_stopped = false
    for index, area in layout.areas {
      if drawn.effect(plan, lane, area.id) == 0 { continue }

      own = judging_stretches(plan, readings, area.id, sightings.filter(it => it.area == index))
      if own.size >= 3 and cars.all(it => it.at <= own[own.size - 3].0) { has_stopped = true }
      judged.extend(own)
    }

    is_never_seen = judged.all(((start, end)) => not cars.any(it => start < it.at <= end))
    expect (found.verdict is :unknown) == (judged.size < 3)
    expect (found.verdict is :silent) == (has_stopped or (judged.size >= 3 and is_never_seen))
  }
}

test "however long an outage lasts, the other lanes keep the verdicts and rates that they had" {
  days = campus.run(1, 45, [0], (day, lane) => {
    if lane == east_exit { 0.1 } else if lane == entrance and day >= 15 { 1.0 } else { 0.0 }
  })

  before = assess_campus(Campus { ..days, sightings: days.sightings[..15] })
  after = assess_campus(days, [Outage { lane: entrance, from: midnight(15), to: none }])
  expect before[east_exit].verdict is :suspect
  expect after[entrance].verdict is :down and after[1..] == before[1..]
}

test "a stretch with an outage can show another lane to be silent, but not the one that was down" {
  dies_on = each(1, 10)
  days = campus.run(1, 14, [0], (day, lane) => if lane <= east_exit and day >= dies_on {
    1.0
  } else {
    0.0
  })

  found =
    assess_campus(days, [Outage { lane: entrance, from: midnight(dies_on), to: midnight(14) }])
  expect found[east_exit].verdict is :silent
  expect found[entrance].verdict == if dies_on == 1 { :unknown } else { :fine }
}

test "just the stretches that overlap an outage across their area's edge are left out" {
  days = campus.run(1, 8, [0], (_, _) => 0.0)
  (start, end) = (days.sightings[3].at, days.sightings[4].at)
  (lane, from, to, left_out) = each<(Size, Moment, Moment, Int)>(
    (entrance, start + 1s, end, 1),
    (entrance, start + 1s, end + 1s, 2),
    (entrance, start, end, 2),  // A count includes the readings of its own instant.
    (up_to_3, start, end, 0),
  )
  expect assess_campus(days, [Outage { lane, from, to }])[east_exit].stretches == 7 - left_out
}

test "no lane's assessment depends on what a lane counted during its outage" (seed: u64) {
  drawn.Day { layout, readings, sightings, .. } = drawn.day(seed)
  var rng = random.new(seed)
  outages = drawn.outages(edit rng, layout.lanes.size, 13, 1h)
  kept = readings.filter(it => not drawn.is_down(outages, it.lane, it.at))
  found = assess(layout, Drift(layout, readings, sightings, Downtime(outages)))
  expect found == assess(layout, Drift(layout, kept, sightings, Downtime(outages)))
  for lane, it in found {
    expect (it.verdict is :down) == outages.any(outage => outage.lane == lane and outage.to is none)
  }
}

// One area of a drawn garage, which is counted each night. Each lane has its usual traffic.
data Watched { layout: Layout, area: Size, effects: List<Int>, usual: List<Int> }

// Some lane crosses the area's edge.
fn watched(edit rng: random.Rng) -> Watched {
  plan = drawn.design(edit rng)
  layout = Layout(drawn.garage, plan)
  loop {
    area = rng.below(layout.areas.size)
    id = layout.areas[area].id
    effects = List.filled_by(plan.lanes.size, lane => drawn.effect(plan, lane, id))
    usual = plan.lanes.map(_ => 100 + rng.below(100))
    if effects.any(effect => effect != 0) { return Watched { layout, area, effects, usual } }
  }
}

fn Watched.any_edge_lane(self, edit rng: random.Rng) -> Size {
  loop {
    lane = rng.below(@effects.size)
    if @effects[lane] != 0 { return lane }
  }
}

// The cars that used each lane in one day, and how many of the bad lane's its counter missed.
data Traffic { driven: List<Int>, missed: Int, miscount: Int = 0 }

// Each lane's traffic is within `swing` cars of what's usual.
fn Watched.day(self, edit rng: random.Rng, swing: Int, bad: Size, percent_missed: Int) -> Traffic {
  driven = @usual.map(cars => cars - swing + rng.below(2 * swing + 1))
  Traffic { driven, missed: (driven[bad] * percent_missed).ceil_div(100) }
}

// Lanes are judged without regard to capacity, so the area may hold any number.
fn Watched.assess_after(self, bad: Size, days: [Traffic]) -> List<Assessment> {
  var parked = 100_000, readings = List<Reading>()
  var sightings: List<Sighting> = [Sighting { at: midnight(0), area: @area, cars: parked }]
  for index, day in days {
    at = midnight(index + 1)
    for lane, cars in day.driven {
      parked += @effects[lane] * cars
      readings.push(Reading { at, lane, cars: if lane == bad { cars - day.missed } else { cars } })
    }

    sightings.push(Sighting { at, area: @area, cars: parked + day.miscount })
  }

  assess(@layout, Drift(@layout, readings, sightings))
}

test "just the lane that missed most of its cars on three days is named, with what it missed" (
  seed: u64,
) {
  var rng = random.new(seed)
  garage = watched(edit rng)
  bad = garage.any_edge_lane(edit rng)
  rarity = 1 + rng.below(4)
  var days = List.filled_by(1 + rng.below(20), _ => garage.day(edit rng, 5, bad, 0))
  for _ in 0..25 {
    percent = if rng.below(rarity) == 0 { min(50 + rng.below(70), 100) } else { 0 }
    days.push(garage.day(edit rng, 5, bad, percent))

    // A stretch with no traffic at all isn't remembered.
    is_alone = garage.effects.count(effect => effect != 0) == 1
    remembered = days.filter(day => not is_alone or day.missed < day.driven[bad]).last_items(20)
    has_stopped = remembered.last_items(3).all(day => day.missed == day.driven[bad])
    if has_stopped or remembered.count(day => day.missed > 0) < 3 { continue }

    found = garage.assess_after(bad, days)
    for lane, it in found { expect (it.verdict is :suspect) == (lane == bad) }
    share = F64(remembered.sum(day => day.missed)) / F64(remembered.sum(day => day.driven[bad]))
    expect (found[bad].miss_rate - share).abs() < 0.001
    if remembered.last_where(day => day.missed < day.driven[bad]) is some(latest) {
      counted = F64(latest.driven[bad] - latest.missed)
      expect (found[bad].rate * counted - F64(latest.missed)).abs() < 0.5
    }
  }
}

test "a suspect is never cleared by missing more cars" (seed: u64) {
  var rng = random.new(seed)
  garage = watched(edit rng)
  bad = garage.any_edge_lane(edit rng)
  (percent, rarity) = (2 + rng.below(20), 1 + rng.below(10))

  // Where another lane could have missed the cars, later counts may rightly point to that one. So
  // the rule is for 20 counts, and is exact only for steady traffic.
  has_rival = garage.effects.count(effect => effect == garage.effects[bad]) > 1
  (swing, counts) = if has_rival { (0, 20) } else { (rng.below(3) * rng.below(40), 45) }
  var days = List.filled_by(3 + rng.below(20), _ => garage.day(edit rng, swing, bad, percent))
  if garage.assess_after(bad, days)[bad].verdict is not :suspect { return }

  worst = rng.below(101 - percent)
  for _ in 0..counts {
    more = if rng.below(rarity) == 0 { worst - rng.below(2) * rng.below(worst + 1) } else { 0 }
    days.push(garage.day(edit rng, swing, bad, percent + more))
    expect garage.assess_after(bad, days)[bad].verdict is :suspect | :silent
  }
}

test "one of two exits with uneven traffic stays a suspect as it gets worse" {
  worse = each(0.3, 0.55, 0.9)
  days = campus.run(u64(each(1..4)), 34, [0], (day, lane) => {
    if lane != east_exit { 0.002 } else if day < 20 { 0.1 } else { worse }
  })

  for counts in 20..=34 {
    expect suspects(Campus { ..days, sightings: days.sightings[..counts] }).has(east_exit)
  }
}

test "with uneven traffic, just the gate or ramp that fails is named" {
  (bad, counted) = each<(Int, List<Size>)>((east_exit, [0]), (east_exit, [1, 2, 3]), (3, [1, 2, 3]))
  days = campus.run(u64(each(1..4)), each(24, 45), counted, (day, lane) => {
    if lane == bad and day >= 20 { 0.9 } else { 0.002 }
  })

  expect suspects(days) == [bad]
}

test "of two exits that shared the blame, the one that goes on to fail takes it all" {
  var days = Campus {}
  for day in 0..24 {
    add_day(edit days, [200, if day <= 20 { 90 } else { 10 }, 100])
    if day >= 20 { expect suspects(days).has(east_exit) }
  }

  expect suspects(days) == [east_exit]
  expect (assess_campus(days)[east_exit].miss_rate - 0.22).abs() < 0.005
}

test "an entrance that always misses a few cars doesn't hide an exit that begins to miss half" {
  var days = Campus {}
  for day in 0..24 {
    add_day(edit days, [90, if day <= 20 { 100 } else { 50 }])
    if day >= 20 { expect suspects(days).has(entrance) }
  }

  expect suspects(days) == [entrance, east_exit]
}

test "miscounts beside a failing exit don't make the entrance a suspect" {
  var days = Campus {}
  for day in 0..25 {
    add_day(edit days, [100, 10], at_night: if day is 10 | 15 | 20 { 120 } else { 0 })
  }

  expect suspects(days) == [east_exit]
}

test "however often a count is wrong, it makes no suspect if the next one is right" (seed: u64) {
  var rng = random.new(seed), days = List<Traffic>()
  garage = watched(edit rng)
  for _ in 0..15 {
    miscount = rng.below(2) * (rng.below(1_001) - 500)
    days.push(Traffic { ..garage.day(edit rng, 5, 0, 0), miscount })
    for _ in 0..=rng.below(2) { days.push(garage.day(edit rng, 5, 0, 0)) }
    expect garage.assess_after(0, days).all(it => it.verdict is not :suspect)
  }
}

test "a quiet exit, or one that shuts at weekends, isn't blamed for what a busy one always misses" {
  var rng = random.new(u64(each(1..6))), days = Campus {}
  (on_weekdays, at_weekends) = each((30, 30), (300, 0))
  for day in 0..28 {
    east = 700 + rng.below(600)
    usual = if day % 7 < 5 { on_weekdays } else { at_weekends }
    west = usual * (80 + rng.below(40)) / 100
    add_day(edit days, [east + west, east * 9 / 10, west])
  }

  expect suspects(days) == [east_exit]
}
