// What a garage's history is worked out from, and the terms in which claims speak of it.
import ./downtime { Downtime }
import ./layout { Layout, Span }
import ./placement { fits }

// The cars that a lane counted. Lanes and areas are positions in the garage's Layout.
pub data Reading { at: Moment, lane: Size, cars: Int }

// A hand count that hasn't been withdrawn.
pub data Sighting { at: Moment, area: Size, cars: Int }

// The cars that a lane probably carried during its outage, going by an earlier week.
pub data StandIn { at: Moment, lane: Size, cars: Int }

// All that was reported for a garage, apart from withdrawn counts and outages, and the stand-ins
// that it gives.
pub type Records {
  pub readonly layout: Layout,
  pub readonly readings: List<Reading>,
  pub readonly sightings: List<Sighting>,
  pub readonly downtime: Downtime,
  pub readonly stand_ins: List<StandIn>,
}
  claim are_in_order(@readings, @sightings) and are_in_time_order(@stand_ins)

pub fn Records.new(
  take layout: Layout,
  take readings: List<Reading>,
  take sightings: List<Sighting>,
  take downtime: Downtime = Downtime(),
  take stand_ins: List<StandIn> = [],
) -> Records {
  proved require are_in_order(readings, sightings) and are_in_time_order(stand_ins)

  Records { layout, readings, sightings, downtime, stand_ins }
}

pub spec fn are_in_time_order(stand_ins: [StandIn]) -> Bool {
  every later in 0..stand_ins.size {
    every earlier in 0..later { stand_ins[earlier].at <= stand_ins[later].at }
  }
}

spec fn are_in_order(readings: [Reading], sightings: [Sighting]) -> Bool {
  (every later in 0..readings.size {
    every earlier in 0..later { readings[earlier].at <= readings[later].at }
  })
    and every later in 0..sightings.size {
      every earlier in 0..later { sightings[earlier].at <= sightings[later].at }
    }
}

// A `now` of none is before all time.
pub spec fn is_past(at: Moment, now: Moment?) -> Bool { now is some(instant) and at <= instant }

pub spec fn Records.has_instant(self, at: Moment) -> Bool {
  (any reading in @readings { reading.at == at })
    or (any it in @stand_ins { it.at == at })
    or any seen in @sightings { seen.at == at }
}

// Whether `next` is the first instant after `now`, or is none because there's no such instant.
pub spec fn Records.is_next(self, now: Moment?, next: Moment?) -> Bool {
  (if next is some(at) { @has_instant(at) and not is_past(at, now) }) and every other: Moment {
    if @has_instant(other) and not is_past(other, now) { next is some(at) and at <= other }
  }
}

// The cars that were counted into the zones up to `now`, less those that were counted out.
pub spec fn Records.raw_at(self, zones: Span, now: Moment?) -> Int {
  @readings.sum(it => if is_past(it.at, now) { @layout.inflow(zones, it.lane, it.cars) } else { 0 })
}

// Whether these cars, by zone, are just what each hand count of that instant saw.
pub spec fn were_seen(cars: [Int], layout: Layout, sightings: [Sighting], at: Moment) -> Bool {
  every seen in sightings {
    if seen.at == at { is_true_of(seen, cars, layout) }
  }
}

pub spec fn is_true_of(seen: Sighting, cars: [Int], layout: Layout) -> Bool {
  seen.area < layout.areas.size and layout.areas[seen.area].zones.sum(cars) == seen.cars
}

// Whether there's any way to park that makes all of that instant's hand counts true.
pub spec fn agree_at(layout: Layout, sightings: [Sighting], at: Moment) -> Bool {
  any cars: List<Int> {
    fits(cars, layout.spaces) and were_seen(cars, layout, sightings, at)
  }
}

pub spec fn Records.counts_agree(self) -> Bool {
  every seen in @sightings { agree_at(@layout, @sightings, seen.at) }
}

// Whether all that happened at that instant is that cars moved between areas, or that readings
// were set aside.
pub spec fn Records.has_only_moves_at(self, at: Moment) -> Bool {
  (every seen in @sightings { seen.at != at })
    and (every it in @stand_ins {
      if it.at == at { @layout.is_between_areas(it.lane) }
    })
    and every reading in @readings {
      if reading.at == at { keeps_total(@layout, @downtime, reading) }
    }
}

pub spec fn keeps_total(layout: Layout, downtime: Downtime, reading: Reading) -> Bool {
  layout.is_between_areas(reading.lane) or downtime.covers(reading.lane, reading.at)
}
