// How far the counters drifted from one hand count to the next.
import ./downtime { Downtime }
import ./layout { Layout }

pub data Reading { at: Moment, lane: Size, cars: Int }

// A hand count that hasn't been withdrawn.
pub data Sighting { at: Moment, area: Size, cars: Int }

// The hand counts of one instant. They see the cars of any readings at that same instant.
data Census { at: Moment, sightings: List<Sighting> }

// The time from one hand count of an area to its next, which is the periods `first` to `last`. An
// area's first stretch starts from an empty garage. The discrepancy is how many more cars the
// attendant saw than the previous count and the counters lead one to expect.
pub data Stretch { area: Size, first: Size, last: Size, seen: Int, discrepancy: Int }

pub fn Stretch.is_first(self) -> Bool { @first == 0 }

// Censuses cut time into *periods*. Period n ends with census n, and the last period is still open.
pub data Drift {
  traffic: List<List<Int>>,  // by period and lane
  lengths: List<Duration>,   // by period, apart from the open one
  ends: List<Moment>,        // likewise
  stretches: List<Stretch>,  // in the order that they end

  // By lane and period: the cars of its stand-ins. They aren't traffic, and the discrepancies leave
  // them out. A lane that has none has an empty list.
  stood_in: List<List<F64>>,
  downtime: Downtime,
}

// The lists are in time order. What a lane counted during its outage is left out.
pub fn Drift.new(
  layout: Layout,
  readings: [Reading],
  sightings: [Sighting],
  downtime: Downtime = Downtime(),
  stand_ins: [Reading] = [],
) -> Drift {
  var censuses = List<Census>()
  for same_time in sightings.chunks_by(sighting => sighting.at) {
    // Their order affects the spreading, so it mustn't be the order in which they arrived.
    censuses.push(Census { at: same_time[0].at, sightings: same_time.sorted_by(seen => seen.area) })
  }

  var traffic = List.filled(censuses.size + 1, List.filled(layout.lanes.size, 0)), period = 0
  for reading in readings {
    if downtime.covers(reading.lane, reading.at) { continue }
    while period < censuses.size and censuses[period].at < reading.at { period += 1 }
    traffic[period][reading.lane] += reading.cars
  }

  var stood_in = List.filled(layout.lanes.size, List<F64>())
  period = 0
  for stand_in in stand_ins {
    while period < censuses.size and censuses[period].at < stand_in.at { period += 1 }
    stood_in[stand_in.lane].grow_to(traffic.size, 0.0)
    stood_in[stand_in.lane][period] += F64(stand_in.cars)
  }

  began = readings.first_where(reading => not downtime.covers(reading.lane, reading.at))?.at
  lengths = List.filled_by(censuses.size, index => {
    end = censuses[index].at
    start = if index > 0 { censuses[index - 1].at } else { min(began else end, end) }
    end - start
  })

  ends = censuses.map(census => census.at)
  stretches = find_stretches(layout, censuses, traffic)
  Drift { traffic, lengths, ends, stretches, stood_in, downtime }
}

fn find_stretches(layout: Layout, censuses: [Census], traffic: [List<Int>]) -> List<Stretch> {
  var stretches = List<Stretch>()
  var starts = List.filled(layout.areas.size, Size(0)), seen = List.filled(layout.areas.size, 0)
  for last, census in censuses {
    for sighting in census.sightings {
      area = sighting.area
      first = starts[area]
      expected = seen[area] + flows(layout, area, traffic[first..last + 1]).sum()
      stretches.push(Stretch {
        area,
        first,
        last,
        seen: sighting.cars,
        discrepancy: sighting.cars - expected,
      })

      starts[area] = last + 1
      seen[area] = sighting.cars
    }
  }

  stretches
}

// By zone: the period that follows the last count of any area that it's in.
pub fn Drift.uncounted_from(self, layout: Layout) -> List<Size> {
  var periods = List.filled(layout.spaces.size, Size(0))
  for stretch in @stretches {
    zones = layout.areas[stretch.area].zones
    for zone in zones.first..zones.end { periods[zone] = stretch.last + 1 }
  }

  periods
}

// The lanes across the area's edge that had an outage during the stretch.
pub fn Drift.down_in(self, layout: Layout, stretch: Stretch) -> List<Size> {
  require not stretch.is_first()

  (start, end) = (@ends[stretch.first - 1], @ends[stretch.last])
  var down = List<Size>()
  for lane in 0..layout.lanes.size {
    if layout.crosses(lane, stretch.area) and @downtime.touches(lane, start, end) {
      down.push(lane)
    }
  }

  down
}

// The cars that each lane brought into the area during the stretch, negative if it took them out.
pub fn Drift.flows_in(self, layout: Layout, stretch: Stretch) -> List<Int> {
  flows(layout, stretch.area, @traffic[stretch.first..stretch.last + 1])
}

fn flows(layout: Layout, area: Size, periods: [List<Int>]) -> List<Int> {
  List.filled_by(layout.lanes.size, lane => {
    effect = layout.lanes[lane].effect_on(layout.areas[area].zones)
    if effect == 0 { 0 } else { effect * periods.sum(cars => cars[lane]) }
  })
}

// The cars that crossed an area's edge, either way.
pub fn volume(by_lane: [Int]) -> Int { by_lane.sum(cars => cars.abs()) }
