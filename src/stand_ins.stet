// While a lane is down, what it counted at the same time of an earlier week stands in for it.
import ./downtime { Downtime }
import ./records { Reading, StandIn, are_in_time_order }

pub const week = 168h
pub const max_weeks = 4

// Whether it has the cars of a reading that isn't set aside, from the latest of the four weeks
// before in which its lane wasn't down. The lane is down at its own time, which isn't in the
// future.
pub spec fn is_due(
  stand_in: StandIn,
  downtime: Downtime,
  readings: [Reading],
  now: Moment,
) -> Bool {
  stand_in.at <= now and any source in readings {
    source.lane == stand_in.lane
      and source.cars == stand_in.cars
      and not downtime.covers(source.lane, source.at)
      and any weeks in 1..5 {
        stand_in.at == source.at + 168h * weeks and is_down_for(downtime, source, weeks)
      }
  }
}

spec fn is_down_for(downtime: Downtime, source: Reading, weeks: Int) -> Bool {
  every later in 1..weeks + 1 { downtime.covers(source.lane, source.at + 168h * later) }
}

// The stand-ins that these readings give, up to `now` and in time order. A reading stands in a week
// later if its lane is down then, and again each week for as long as it still is.
pub fn find(downtime: Downtime, readings: [Reading], now: Moment) -> List<StandIn> {
  claim are_in_time_order(result)
  claim every it in result { is_due(it, downtime, readings, now) }

  var found = List<StandIn>()
  if downtime.outages.is_empty() { return found }

  for reading in readings {
    if downtime.covers(reading.lane, reading.at) { continue }
    for weeks in 1..max_weeks + 1 {
      invariant every it in found { is_due(it, downtime, readings, now) }
      invariant is_down_for(downtime, reading, weeks - 1)

      at = reading.at + week * weeks
      if at > now or not downtime.covers(reading.lane, at) { break }
      found.push(StandIn { at, lane: reading.lane, cars: reading.cars })
    }
  }

  found.sort_by(it => (it.at, it.lane))
  found
}
