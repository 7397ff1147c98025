// How hand counts resize stand-ins.
import random
import ../campus { tower }
import ../downtime { Downtime, Outage }
import ../drawn { Day, minute, roomy, weeks_with_outages }
import ../layout { Layout }
import ../records { Reading, Sighting }
import ../samples { deck }
import ../stand_ins { week }
import ./steps { errors_in, steps_of, totals }

fn check_shares(seed: u64) {
  var rng = random.new(seed), earlier_week = List<Reading>(), counted = List<Reading>()
  plan = roomy(drawn.design(edit rng))
  layout = Layout(drawn.garage, plan)
  start = minute(0) + week
  var outages = List<Outage>(), usual = List<Reading>()
  for lane in 0..plan.lanes.size {
    if rng.below(2) == 0 {
      outages.push(Outage { lane, from: start, to: start + 1m * (2 + rng.below(4)) })
    }
  }

  for n in 1..=4 {
    for lane in 0..plan.lanes.size {
      reading = Reading { at: start + 1m * n, lane, cars: rng.below(20) }
      earlier_week.push(Reading { ..reading, at: minute(n) })
      if drawn.is_down(outages, lane, reading.at) {
        usual.push(reading)
      } else if rng.below(2) == 0 {
        counted.push(reading)
      }
    }
  }

  for area, place in layout.areas {
    discrepancy = (rng.below(41) - 20) * (1 + rng.below(10))
    gained = drawn.raw_at(plan, usual + counted, place.id, start + 5m) + discrepancy
    counts = [(0m, 500), (5m, 500 + gained)].map(((after, cars)) => Sighting {
      at: start + after,
      area,
      cars: cars.clamp(0, 1_000),
    })

    if counts[1].cars != 500 + gained { continue }

    history = steps_of(layout, earlier_week + counted, counts, outages)
    crossing = usual.sum(it => drawn.effect(plan, it.lane, place.id).abs() * it.cars)
    taken = discrepancy.clamp(-crossing, crossing)
    sharing = counted.filter(it => drawn.effect(plan, it.lane, place.id) * discrepancy > 0)
    for it in usual + counted {
      step = history.first_where(step => step.at == it.at) else panic("each instant has a step")

      // Rounding may move a car from one stand-in or reading to another.
      if usual.has(it) {
        grown = step.added_to(layout, it.lane, :stand_in) - it.cars
        share = drawn.effect(plan, it.lane, place.id) * taken * it.cars
        expect if share == 0 { grown == 0 } else { (grown * crossing - share).abs() <= crossing }
      } else {
        (added, traffic) = (step.added_to(layout, it.lane), sharing.sum(other => other.cars))
        share = if sharing.has(it) { (discrepancy - taken).abs() * it.cars } else { 0 }
        expect if share == 0 { added == 0 } else { (added * traffic - share).abs() <= traffic }
      }
    }
  }
}

test "a stand-in is never more than double, and has its usual size after the last count" (
  seed: u64,
) {
  (day, outages) = weeks_with_outages(seed)
  Day { layout, readings, sightings, .. } = day
  history = steps_of(layout, readings, sightings, outages)
  for usual in stand_ins.find(Downtime(outages), readings, now: minute(0) + week * 20) {
    step = history.first_where(it => it.at == usual.at) else panic("each instant has a step")
    cars = step.added_to(layout, usual.lane, :stand_in)
    expect 0 <= cars <= 2 * usual.cars
    if sightings.all(seen => seen.at < usual.at) { expect cars == usual.cars }
    expect step.corrections.all(
      made => made.lane != usual.lane or made.reason is :stand_in | :set_aside
    )
  }
}

test "an area's stand-ins share its discrepancy in proportion, and its readings share the rest" (
  seed: u64,
) {
  check_shares(seed)
}

test "half a car that's left from rounding isn't spread where the stand-ins explain everything" {
  check_shares(each<u64>(1_470_532_460_488_065_352, 25_769_808_070_967_298))
}

test "if stand-ins can explain the counts of all the areas, nothing is spread" (seed: u64) {
  var rng = random.new(seed), outages = List<Outage>(), sightings = List<Sighting>()
  plan = roomy(drawn.design(edit rng))
  layout = Layout(drawn.garage, plan)
  start = minute(0) + week
  usual = List.filled_by(plan.lanes.size, lane => Reading {
    at: minute(1),
    lane,
    cars: 1 + rng.below(40),
  })

  for lane in 0..plan.lanes.size {
    if rng.below(3) > 0 { outages.push(Outage { lane, from: start, to: start + 2m }) }
  }

  // The lanes that aren't down count every car.
  driven = usual.map(it => Reading { ..it, at: start + 1m, cars: rng.below(2 * it.cars + 1) })
  for area, counted in layout.areas {
    cars = 500 * (counted.zones.end - counted.zones.first)
    sightings.push(Sighting { at: start, area, cars })
    if rng.below(4) > 0 {
      gained = drawn.raw_at(plan, driven, counted.id, start + 1m)
      sightings.push(Sighting { at: start + 1m * (2 + rng.below(3)), area, cars: cars + gained })
    }
  }

  history = steps_of(layout, usual + driven, sightings.sorted_by(it => it.at), outages)
  step = history.first_where(it => it.at == start + 1m) else panic("each instant has a step")
  expect step.corrections.all(made => made.reason is not :spread)

  // Rounding may leave half a car for each lane.
  for later in sightings.filter(it => it.at > start) {
    expect 2 * (step.corrected[later.area] - later.cars).abs() <= outages.size
  }
}

test "stand-ins that the garage's count agrees with don't take a level's discrepancy" {
  // The entrance is down, 50 cars came as usual, and 5 left. The ramp missed 10 of its 30, or all.
  (seen_going_up, left_below) = each((20, 20), (0, 50))
  start = minute(0) + week
  readings = [
    (minute(1), 0, 50),
    (minute(2), 1, 50),
    (start + 2m, 2, seen_going_up),
    (start + 3m, 1, 5),
  ].map(((at, lane, cars)) => Reading { at, lane, cars })
  var counts = [0, 1].map(area => Sighting { at: start, area, cars: 0 })
  counts.push(Sighting { at: start + 10h, area: 0, cars: 45 })
  counts.push(Sighting { at: start + 10h + each(0m, 5m, -5m), area: 1, cars: 15 })
  outage = Outage { lane: 0, from: start, to: start + 10h }
  history = steps_of(deck(), readings, counts.sorted_by(it => it.at), [outage])[3..]
  expect totals(history[..2]) == [50, 50] and totals(history[2..]).all(total => total == 45)
  expect history[1].corrected[1] == left_below
}

test "recording the outage of a dead entrance or ramp brings the history nearer the truth" {
  (dead, area) = each<(Size, Size)>((campus.entrance, 0), (3, 1))
  counted = each<List<Size>>([1, 2, 3], [0, 1, 2])
  days = campus.run(u64(each(1..3)), 21, counted, (day, lane) => {
    if lane == dead and 14 <= day < 19 { 1.0 } else { 0.0 }
  })

  outage = Outage { lane: dead, from: minute(0) + 24h * 14, to: minute(0) + 24h * 19 }
  before = steps_of(tower(), days.readings, days.sightings)
  after = steps_of(tower(), days.readings, days.sightings, [outage])
  expect 2 * errors_in(after, days, area).sum() < errors_in(before, days, area).sum()
  if area > 0 { expect errors_in(after, days, 0).all(cars => cars <= 10) }
}
