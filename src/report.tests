import random
import ./campus { tower }
import ./drawn { Day, hour }
import ./records { Sighting }
import ./samples { lot }

type Hour = Int where 0 <= it <= 12
type Parked = Int where 97 <= it <= 100
type Margin = Int where 0 <= it <= 3

// Hand counts set the corrected numbers, so the model needs nothing from the history.
test "a summary agrees with looking at the lot every hour" (
  seen: Map<Hour, Parked>,
  from: Hour,
  to: Hour,
  margin: Margin,
) {
  var sightings = List<Sighting>(), cars: Int? = none, expected = Summary {}
  for now in 0..=12 {
    if seen.get(now) is some(parked) {
      sightings.push(Sighting { at: hour(now), area: 0, cars: parked })
      cars = parked
    }

    if cars is some(parked) and from <= now < to {
      if 100 - parked <= margin { expected.time_full += 1h }
      if parked > (expected.peak?.cars else -1) {
        expected.peak = Peak { cars: parked, at: hour(now) }
      }

      if expected.raw_peak is none { expected.raw_peak = Peak { cars: 0, at: hour(now) } }
    }
  }

  records = Records(lot(), [], sightings)
  expect summarize(records, hour(from), hour(to), margin) == [expected]
}

// The area's corrected number after each instant.
fn corrected_in(records: Records, area: Size) -> List<(Moment, Int)> {
  var found = List<(Moment, Int)>(), replay = Replay(records)
  while replay.advance() is some(at) { found.push((at, replay.ledger.corrected_in(area))) }
  found
}

fn first_highest(looks: [Peak]) -> Peak? {
  looks.first_where(look => looks.all(other => other.cars <= look.cars))
}

test "a summary agrees with looking at each area of any garage every half hour" (
  seed: u64,
  from: Hour?,
  length: Hour,
  margin: Margin,
) {
  Day { plan, layout, readings, sightings } = drawn.day(seed)
  records = Records(layout, readings, sightings)
  offset = each(0m, 30m)
  start = from.map(n => hour(n) + offset)
  end = hour((from else 1) + length) + offset
  summaries = summarize(records, start, end, margin)
  expect summaries.size == layout.areas.size
  for index, area in layout.areas {
    numbers = corrected_in(records, index)
    var corrected = List<Peak>(), raw = List<Peak>(), at = start else hour(0)
    while at < end {
      if numbers.last_where(((since, _)) => since <= at) is some((_, cars)) {
        corrected.push(Peak { cars, at })
        raw.push(Peak { cars: drawn.raw_at(plan, readings, area.id, at), at })
      }

      at += 30m
    }

    times_full = corrected.count(look => drawn.capacity(plan, area.id) - look.cars <= margin)
    expect summaries[index] == Summary {
      peak: first_highest(corrected),
      raw_peak: first_highest(raw),
      time_full: 30m * times_full,
    }
  }
}

test "with nightly counts, peaks and hours full are near the truth whichever gate misses cars" {
  bad = each(0..3)
  days = campus.run(u64(each(1..3)), 14, [0], (_, lane) => if lane == bad { 0.08 } else { 0.0 })
  end = days.sightings[13].at
  truth = days.truth.filter_map((at, cars) => if at < end { some(cars[0]) } else { none })
  peak = truth.max() else panic("there's a first day")

  // The garage counts as full within 40 cars of the most that it ever holds.
  found = summarize(Records(tower(), days.readings, days.sightings), none, end, 640 - peak)[0]
  time_full = 10m * truth.count(cars => cars >= peak - 40)
  expect ((found.peak?.cars else 0) - peak).abs() <= peak / 50
  expect time_full * 9 / 10 <= found.time_full <= time_full * 11 / 10
}

test "time down agrees with looking at each area's lanes every half hour" (
  seed: u64,
  from: Hour?,
  to: Hour,
) {
  Day { plan, layout, .. } = drawn.day(seed)
  var rng = random.new(seed)
  outages = drawn.outages(edit rng, plan.lanes.size, 10, 1h)
  (start, end) = (from.map(n => hour(n) + 30m), hour(to) + each(0m, 30m))
  for index, area in layout.areas {
    edge = outages.filter(it => drawn.effect(plan, it.lane, area.id) != 0)
    var expected = 0s, at = start else hour(0)
    while at < end {
      if edge.any(it => drawn.is_down(edge, it.lane, at)) { expected += 30m }
      at += 30m
    }

    expect time_down(layout, Downtime(outages), index, start, end) == expected
  }
}
