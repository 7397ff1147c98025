// Readings that are set aside, or have few cars or none.
import random
import ../downtime { Outage }
import ../drawn { Day, minute, weeks_with_outages }
import ../records { Reading }
import ./steps { steps_of }

// Sends such a reading before everything else, and just after each instant.
fn check_idle_readings(seed: u64) {
  var rng = random.new(seed)
  (day, drawn_outages) = if rng.below(2) == 0 {
    weeks_with_outages(seed)
  } else {
    (drawn.day(seed), List<Outage>())
  }

  Day { layout, readings, sightings, .. } = day
  var more = copy readings, outages = copy drawn_outages
  instants = steps_of(layout, readings, sightings, outages).map(step => step.at)
  for at in [minute(-600)] + instants.map(instant => instant + 1s) {
    (lane, cars) = (rng.below(layout.lanes.size), rng.below(2) * rng.below(20))
    more.push(Reading { at, lane, cars })
    if cars > 0 and not drawn.is_down(outages, lane, at) {
      outages.push(Outage { lane, from: at, to: at + 1s })
    }
  }

  without = steps_of(layout, readings, sightings, outages)
  for step in steps_of(layout, more.sorted_by(it => it.at), sightings, outages) {
    latest = without.last_where(it => it.at <= step.at)
    expect step.corrected == (latest?.corrected else layout.areas.map(_ => 0))
  }
}

test "what a lane counted during its outage is cancelled, and the rest is as if it wasn't sent" (
  seed: u64,
) {
  (day, outages) = weeks_with_outages(seed)
  Day { plan, layout, readings, sightings } = day
  kept = readings.filter(it => not drawn.is_down(outages, it.lane, it.at))
  history = steps_of(layout, readings, sightings, outages)
  without = steps_of(layout, kept, sightings, outages)
  expect without.all(step => history.any(it => it.at == step.at))
  for step in history {
    latest = without.last_where(it => it.at <= step.at)
    expect step.corrected == (latest?.corrected else layout.areas.map(_ => 0))
    expect step.corrections.filter(made => made.reason is not :set_aside)
      == (without.first_where(it => it.at == step.at)?.corrections else [])

    for index, area in layout.areas {
      expect step.raw[index] == drawn.raw_at(plan, readings, area.id, step.at)
      for it in readings.filter(it => it.at == step.at) {
        cancelled = step.corrections
          .filter(made => made.reason is :set_aside and made.lane == it.lane)
          .sum(made => if area.zones.has(made.zone) { -made.cars } else { 0 })
        expect cancelled
          == if kept.has(it) { 0 } else { drawn.effect(plan, it.lane, area.id) * it.cars }
      }
    }
  }
}

test "readings that are set aside, or have no cars, change no corrected number" (seed: u64) {
  check_idle_readings(seed)
}

test "a reading of no cars neither starts the clock for dead lanes, nor stands in with any weight" {
  check_idle_readings(each<u64>(20_000, 327_693))
}

test "the next reading changes no area that drivers see by more than its cars" (seed: u64) {
  Day { layout, readings, sightings, .. } = drawn.day(seed)
  var rng = random.new(seed)
  for hour in 0..=12 {
    next = Reading { at: drawn.hour(hour) + 1m, lane: rng.below(layout.lanes.size), cars: 1 }
    so_far = readings.filter(it => it.at < next.at) + [next]
    history = steps_of(layout, so_far, sightings.filter(it => it.at < next.at))
    [before, after] = history.last_items(2) else continue
    moved = next.cars + after.added_to(layout, next.lane, :expected)
    for area, cars in after.corrected { expect (cars - before.corrected[area]).abs() <= moved }
  }
}
