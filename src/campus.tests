// A made-up campus whose true occupancy is known, to test the estimates against.
import random
import ./layout { Design, Layout }
import ./records { Reading, Sighting }
import ./samples { new_area, new_lane }

// Three levels in a row. Its areas are 0 tower and the levels 1 to 3.
const tower_design = Design {
  capacity: 600,
  areas: [new_area("l1", 200), new_area("l2", 200), new_area("l3", 200)],
  lanes: [
    new_lane("in", "outside", "l1"),
    new_lane("east-out", "l1", "outside"),
    new_lane("west-out", "l1", "outside"),
    new_lane("up-2", "l1", "l2"),
    new_lane("down-2", "l2", "l1"),
    new_lane("up-3", "l2", "l3"),
    new_lane("down-3", "l3", "l2"),
  ],
}

pub fn tower() -> Layout { Layout("tower", tower_design) }

pub const entrance = 0
pub const east_exit = 1
pub const west_exit = 2
pub const up_to_3 = 5

pub data Campus {
  readings: List<Reading> = [],
  sightings: List<Sighting> = [],
  truth: Map<Moment, List<Int>> = Map(),  // by area
}

// Runs in steps of ten minutes. Cars arrive in the morning and leave in the afternoon. Each night,
// an attendant counts the `counted` areas, one a step. `missed` is the share that a lane misses on
// a day.
pub fn run(seed: u64, days: Int, counted: [Size], missed: fn(Int, Int) -> F64) -> Campus {
  var rng = random.new(seed), campus = Campus {}, cars = [0; 4]
  for day in 0..days {
    demand = 3 + rng.below(12)
    east_share = 0.2 + 0.6 * rng.float()
    for step in 0..144 {
      var lanes = List<Size>()
      for _ in 0..rng.below(if 42 <= step < 72 { 2 * demand } else { 2 }) {
        level = 1 + rng.below(3)
        if cars[level] == 200 { continue }
        cars[level] += 1
        lanes.extend([Size(entrance), 3, up_to_3][..level])
      }

      for level in 1..4 {
        for _ in 0..cars[level] {
          if rng.float() >= if step >= 90 { 0.07 } else { 0.002 } { continue }
          cars[level] -= 1
          exit: Size = if rng.float() < east_share { east_exit } else { west_exit }
          lanes.extend([exit, 4, 6][..level])
        }
      }

      at = Moment.from_seconds(600 * (144 * day + step))
      cars[0] = cars[1..].sum()
      campus.truth[at] = cars
      for lane in 0..7 {
        seen = lanes.count(used => used == lane and rng.float() >= missed(day, lane))
        if seen > 0 { campus.readings.push(Reading { at, lane, cars: seen }) }
      }

      if counted.get(step - 126) is some(area) {
        campus.sightings.push(Sighting { at, area, cars: cars[area] })
      }
    }
  }

  campus
}

// Three weeks in which an exit and a ramp each miss a tenth of their cars.
pub fn drifting_campus(seed: Int, counted: [Size]) -> Campus {
  run(u64(seed), 21, counted, (_, lane) => {
    if lane == east_exit or lane == up_to_3 { 0.1 } else { 0.0 }
  })
}
