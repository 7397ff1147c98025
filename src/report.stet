// Peaks, time spent full and time with a lane down.
import json { Json }
import ./downtime { Downtime }
import ./history { Replay }
import ./layout { Layout }
import ./records { Records }

// `at` is when it was first reached.
pub data Peak is Json { cars: Int, at: Moment }

// The peaks are none if nothing is known of the period.
pub data Summary { peak: Peak? = none, raw_peak: Peak? = none, time_full: Duration = 0s }

// An area's numbers, which stand from one instant until the next.
data Occupancy { raw: Int, corrected: Int, is_full: Bool }

// Returns a summary for each area, of the time from `from` up to `to`. An area counts as full while
// it has no more than `margin` free spaces.
pub fn summarize(take records: Records, from: Moment?, to: Moment, margin: Int) -> List<Summary> {
  areas = records.layout.areas.size
  full_at = List.filled_by(areas, area => records.layout.capacity(area) - margin)
  var summaries = List.filled(areas, Summary {})
  var replay = Replay(records), occupancies = List<Occupancy>(), since = to
  while replay.advance() is some(at) and at < to {
    for area, occupancy in occupancies { summaries[area].include(occupancy, since, at) }
    since = if from is some(start) { max(start, at) } else { at }
    occupancies = List.filled_by(areas, area => {
      corrected = replay.ledger.corrected_in(area)
      Occupancy { raw: replay.ledger.raw_in(area), corrected, is_full: corrected >= full_at[area] }
    })
  }

  for area, occupancy in occupancies { summaries[area].include(occupancy, since, to) }
  summaries
}

// How long at least one lane across the area's edge had an outage, from `from` up to `to`.
pub fn time_down(
  layout: Layout,
  downtime: Downtime,
  area: Size,
  from: Moment?,
  to: Moment,
) -> Duration {
  outages = downtime.outages.filter(it => layout.crosses(it.lane, area)).sorted_by(it => it.from)
  var total = 0s, counted_to = from
  for outage in outages {
    start = max(outage.from, counted_to else outage.from)
    end = min(outage.to else to, to)
    if end <= start { continue }

    total += end - start
    counted_to = end
  }

  total
}

fn Summary.include(edit self, occupancy: Occupancy, since: Moment, until: Moment) {
  if until <= since { return }  // It ended before the period began.

  raise(edit @peak, Peak { cars: occupancy.corrected, at: since })
  raise(edit @raw_peak, Peak { cars: occupancy.raw, at: since })
  if occupancy.is_full { @time_full += until - since }
}

fn raise(edit peak: Peak?, reached: Peak) {
  if peak is some(highest) and highest.cars >= reached.cars { return }
  peak = reached
}
