// The rules that hold of any history. replays/ has a file of tests for each kind of estimate.
import ./downtime { Outage }
import ./drawn { Day, minute, weeks_with_outages }
import ./replays/steps { steps_of }
import ./samples
import ./stand_ins { week }

type Few = Int where 0 <= it <= 12
type Many = Int where 0 <= it <= 120
type DeckLane = Int where 0 <= it < 6
type DeckArea = Int where 0 <= it < 4

// Checks each instant of the history against the rules that must always hold.
fn check_rules(day: Day, outages: [Outage] = []) {
  Day { plan, layout, readings, sightings } = day
  history = steps_of(layout, readings, sightings, outages)
  standing_in = stand_ins.find(Downtime(outages), readings, now: minute(0) + week * 20)
  traffic = readings.map(it => (it.at, it.lane)) + standing_in.map(it => (it.at, it.lane))
  instants = Set.of(traffic.map(((at, _)) => at) + sightings.map(sighting => sighting.at))
  expect history.map(step => step.at) == instants.keys().sorted()

  var listed = List<Correction>(), total = 0
  for step in history {
    listed.extend(step.corrections)
    for index, area in layout.areas {
      expect 0 <= step.corrected[index] <= drawn.capacity(plan, area.id)
      expect step.raw[index] == drawn.raw_at(plan, readings, area.id, step.at)
      own = listed.filter(made => drawn.is_within(plan, layout.areas[made.zone].id, area.id))
      expect step.corrected[index] == step.raw[index] + own.sum(made => made.cars)
    }

    seen = sightings.filter(sighting => sighting.at == step.at)
    expect seen.all(sighting => step.corrected[sighting.area] == sighting.cars)

    used_gate =
      traffic.any(((at, lane)) => at == step.at and drawn.effect(plan, lane, drawn.garage) != 0)
    if seen.is_empty() and not used_gate { expect step.corrected[0] == total }
    total = step.corrected[0]
  }
}

test "the rules hold whatever counters and attendants report" (
  posted: [(Few, DeckLane, Many)],
  counted: [(Few, DeckArea, Many)],
) {
  plan = samples.deck_design()
  layout = Layout(drawn.garage, plan)
  readings = posted
    .map(((at, lane, cars)) => Reading { at: minute(at), lane, cars })
    .sorted_by(reading => reading.at)

  // Keep the counts that the server would store.
  var sightings = List<Sighting>()
  for (at, area, cars) in counted {
    sighting = Sighting { at: minute(at), area, cars: cars % (layout.capacity(area) + 1) }
    together = sightings.filter(other => other.at == sighting.at) + [sighting]
    if place(layout, together) is not none { sightings.push_unique(sighting) }
  }

  sightings.sort_by(sighting => sighting.at)
  check_rules(Day { plan, layout, readings, sightings })
}

test "the rules hold in a garage of any shape, judged by its design" (seed: u64) {
  if each(false, true) {
    (day, outages) = weeks_with_outages(seed)
    check_rules(day, outages)
  } else {
    check_rules(drawn.day(seed))
  }
}

test "the history doesn't depend on the order in which one instant's counts arrived" (seed: u64) {
  Day { layout, readings, sightings, .. } = drawn.day(seed)
  other_way = sightings.reversed().sorted_by(sighting => sighting.at)
  expect steps_of(layout, readings, other_way) == steps_of(layout, readings, sightings)
}
