// How far the counters drifted from one hand count to the next.
import ./downtime { Downtime }
import ./layout { Layout }
import ./records { Reading, Sighting, StandIn }

// The hand counts of one instant. They see the cars of any readings at that same instant.
pub data Census { at: Moment, sightings: List<Sighting> }

// The time from one hand count of an area to its next, which is the periods `first` to `last`. An
// area's first stretch starts from an empty garage. The discrepancy is how many more cars the
// attendant saw than the previous count and the counters lead one to expect.
pub data Stretch { area: Size, first: Size, last: Size, seen: Int, discrepancy: Int }

pub fn Stretch.is_first(self) -> Bool { @first == 0 }

// Censuses cut time into *periods*. Period n ends with census n, and the last period is still open.
pub data Drift {
  traffic: List<List<Int>>,  // by period and lane
  lengths: List<Duration>,   // by period, apart from the open one
  censuses: List<Census>,
  stretches: List<Stretch>,  // in the order that they end

  // By lane and period: the cars of its stand-ins. They aren't traffic, and the discrepancies leave
  // them out. A lane that has none has an empty list.
  stood_in: List<List<F64>>,
  downtime: Downtime,
}

// The lists are in time order. What a lane counted during its outage is left out.
pub fn Drift.new(
  layout: Layout,
  readings: [Reading],
  sightings: [Sighting],
  downtime: Downtime = Downtime(),
  stand_ins: [StandIn] = [],
) -> Drift {
  var censuses = List<Census>()
  for same_time in sightings.chunks_by(sighting => sighting.at) {
    // Their order affects the spreading, so it mustn't be the order in which they arrived.
    censuses.push(Census { at: same_time[0].at, sightings: same_time.sorted_by(seen => seen.area) })
  }

  var traffic = List.filled(censuses.size + 1, List.filled(layout.lanes.size, 0)), period = 0
  for reading in readings {
    if downtime.covers(reading.lane, reading.at) { continue }
    while period < censuses.size and censuses[period].at < reading.at { period += 1 }
    traffic[period][reading.lane] += reading.cars
  }

  var stood_in = List.filled(layout.lanes.size, List<F64>())
  period = 0
  for stand_in in stand_ins {
    while period < censuses.size and censuses[period].at < stand_in.at { period += 1 }
    stood_in[stand_in.lane].grow_to(traffic.size, 0.0)
    stood_in[stand_in.lane][period] += F64(stand_in.cars)
  }

  began = readings.first_where(it => it.cars > 0 and not downtime.covers(it.lane, it.at))?.at
  lengths = List.filled_by(censuses.size, index => {
    end = censuses[index].at
    start = if index > 0 { censuses[index - 1].at } else { min(began else end, end) }
    end - start
  })

  stretches = find_stretches(layout, censuses, traffic)
  Drift { traffic, lengths, censuses, stretches, stood_in, downtime }
}

// Where an area's next stretch or piece begins, and the cars that it had then.
pub data Start { period: Size = 0, cars: Int = 0 }

// How many more cars were seen at the end of the period `last` than the counters lead one to
// expect.
pub fn Start.discrepancy(
  self,
  layout: Layout,
  traffic: [List<Int>],
  area: Size,
  last: Size,
  seen: Int,
) -> Int {
  seen - (@cars + flows(layout, area, traffic[@period..last + 1]).sum())
}

fn find_stretches(layout: Layout, censuses: [Census], traffic: [List<Int>]) -> List<Stretch> {
  var stretches = List<Stretch>(), starts = List.filled(layout.areas.size, Start {})
  for last, census in censuses {
    for sighting in census.sightings {
      Sighting { area, cars, .. } = sighting
      discrepancy = starts[area].discrepancy(layout, traffic, area, last, cars)
      stretches.push(Stretch { area, first: starts[area].period, last, seen: cars, discrepancy })
      starts[area] = Start { period: last + 1, cars }
    }
  }

  stretches
}

// The lanes across the area's edge that had an outage during the stretch.
pub fn Drift.down_in(self, layout: Layout, stretch: Stretch) -> List<Size> {
  require not stretch.is_first()

  (start, end) = (@censuses[stretch.first - 1].at, @censuses[stretch.last].at)
  var down = List<Size>()
  for lane in 0..layout.lanes.size {
    if layout.crosses(lane, stretch.area) and @downtime.touches(lane, start, end) {
      down.push(lane)
    }
  }

  down
}

// The cars that each lane brought into the area during the stretch, negative if it took them out.
pub fn Drift.flows_in(self, layout: Layout, stretch: Stretch) -> List<Int> {
  flows(layout, stretch.area, @traffic[stretch.first..stretch.last + 1])
}

fn flows(layout: Layout, area: Size, periods: [List<Int>]) -> List<Int> {
  List.filled_by(layout.lanes.size, lane => {
    effect = layout.lanes[lane].effect_on(layout.areas[area].zones)
    if effect == 0 { 0 } else { effect * periods.sum(cars => cars[lane]) }
  })
}

// The cars that crossed an area's edge, either way.
pub fn volume(by_lane: [Int]) -> Int { by_lane.sum(cars => cars.abs()) }
