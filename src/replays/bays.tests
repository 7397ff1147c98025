// Counts of areas that have no lanes.
import random
import ../drawn { Day, drive_truly, minute }
import ../layout { Design, Layout }
import ../records { Sighting }
import ../samples { new_area, new_lane }
import ./steps { steps, steps_of, totals }

// The nearest area around this one that a lane enters or leaves, or else the garage.
fn around(plan: Design, id: Str) -> Text {
  var outer = Text(id)
  while outer != drawn.garage {
    outer = plan.areas.first_where(area => area.id == outer)?.inside else drawn.garage
    if has_lanes(plan, outer) { break }
  }

  outer
}

fn has_lanes(plan: Design, id: Str) -> Bool {
  List.filled_by(plan.lanes.size, lane => drawn.effect(plan, lane, id)).any(effect => effect != 0)
}

test "counts of areas without lanes change the area around them only as far as it must, and no other" (
  seed: u64,
) {
  Day { plan, layout, readings, .. } = drive_truly(seed)
  var rng = random.new(seed), sightings = List<Sighting>()
  last = steps_of(layout, readings, []).last_where(step => step.raw == step.corrected) else return
  driven = readings.filter(it => it.at <= last.at)
  for index, outer in layout.areas {
    bays = layout.areas[1..].filter(
      area => not has_lanes(plan, area.id) and around(plan, area.id) == outer.id
    )
    var before = last.corrected

    // They're counted twice, some of them at a time.
    sightings.clear()
    for at in [minute(100), minute(101)] {
      parked = layout.spaces.map(spaces => Int(rng.below(spaces + 1)))
      counted = bays.filter(_ => rng.below(2) == 0)
      if counted.is_empty() { continue }

      var seen = 0, uncounted = layout.capacity(index)
      for bay in counted {
        sightings.push(Sighting { at, area: bay.zones.first, cars: bay.zones.total(parked) })
        if counted.any(it => it.id != bay.id and drawn.is_within(plan, bay.id, it.id)) { continue }
        seen += bay.zones.total(parked)
        uncounted -= drawn.capacity(plan, bay.id)
      }

      after = steps_of(layout, driven, sightings).last()?.corrected else panic("there's a count")
      expect after[index] == before[index].clamp(seen, seen + uncounted)
      for other, area in layout.areas {
        is_apart = not drawn.is_within(plan, area.id, outer.id)
          and not drawn.is_within(plan, outer.id, area.id)
        if is_apart { expect after[other] == before[other] }
      }

      before = after
    }
  }
}

test "cars that were counted in a level's bays leave by its ramp" {
  design = Design {
    capacity: 100,
    areas: [new_area("lower", 60), new_area("upper", 40), new_area("ev", 10, inside: "upper")],
    lanes: [
      new_lane("in", "outside", "lower"),
      new_lane("up", "lower", "upper"),
      new_lane("down", "upper", "lower"),
    ],
  }

  readings: List<(Int, Size, Int)> = [(1, 0, 50), (2, 1, 20), (4, 2, 15)]
  history = steps(Layout("g", design), readings, [(3, 3, 10)])
  expect history[2..].map(step => step.corrected) == [[50, 30, 20, 10], [50, 45, 5, 5]]
}

test "cars that were counted in a level's bays free that level when they leave through a lobby" {
  design = Design {
    capacity: 100,
    areas: [new_area("upper", 40), new_area("lower", 60), new_area("bays", 60, inside: "lower")],
    lanes: [
      new_lane("from-lower", "lower", "g"),
      new_lane("from-upper", "upper", "g"),
      new_lane("out", "g", "outside"),
    ],
  }

  readings: List<(Int, Size, Int)> = [(1, 0, 25), (2, 2, 25)]
  history = steps(Layout("g", design), readings, [(0, 1, 40), (0, 3, 30)])
  expect history[2].corrected == [45, 40, 5, 5]
}

test "a later count of bays doesn't add its cars to those that a garage opened with" {
  design = Design {
    capacity: 100,
    areas: [new_area("ev", 20), new_area("staff", 10)],
    lanes: [new_lane("in", "outside", "g")],
  }

  history = steps(Layout("g", design), [(1, 0, 50)], [(0, 2, 0), (2, 1, 20)])
  expect totals(history) == [0, 50, 50]
}
