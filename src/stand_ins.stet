// While a lane is down, what it counted at the same time of an earlier week stands in for it.
import ./downtime { Downtime }
import ./drift { Reading }
import ./records { are_in_time_order }

pub const week = 168h
pub const max_weeks = 4

// The stand-ins that these readings give, up to `now` and in time order. A reading stands in a week
// later if its lane is down then, and again each week for as long as it still is.
pub fn find(downtime: Downtime, readings: [Reading], now: Moment) -> List<Reading> {
  claim are_in_time_order(result)

  var found = List<Reading>()
  if downtime.outages.is_empty() { return found }

  for reading in readings {
    if downtime.covers(reading.lane, reading.at) { continue }
    for weeks in 1..=max_weeks {
      at = reading.at + week * weeks
      if at > now or not downtime.covers(reading.lane, at) { break }
      found.push(Reading { ..reading, at })
    }
  }

  found.sort_by(it => (it.at, it.lane))
  found
}
