// Replays a garage's records without a server, for the tests in this folder.
import ../campus { Campus }
import ../downtime { Downtime, Outage }
import ../drawn { minute }
import ../history { Replay }
import ../layout { Lane, Layout }
import ../ledger { Correction, Reason }
import ../records { Reading, Records, Sighting }
import ../stand_ins { week }

// What the garage looked like after one instant. The lists of numbers are by area.
pub data Step { at: Moment, raw: List<Int>, corrected: List<Int>, corrections: List<Correction> }

// A reading is a minute, a lane and cars. A count is a minute, an area and cars.
pub fn steps(
  layout: Layout,
  readings: [(Int, Size, Int)],
  counts: [(Int, Size, Int)],
) -> List<Step> {
  steps_of(
    layout,
    readings.map(((at, lane, cars)) => Reading { at: minute(at), lane, cars }),
    counts.map(((at, area, cars)) => Sighting { at: minute(at), area, cars }),
  )
}

pub fn steps_of(
  layout: Layout,
  readings: [Reading],
  sightings: [Sighting],
  outages: [Outage] = [],
) -> List<Step> {
  downtime = Downtime(outages)
  standing_in = stand_ins.find(downtime, readings, now: minute(0) + week * 20)
  var found = List<Step>()
  var replay = Replay(Records(layout, readings, sightings, downtime, standing_in))
  while replay.advance() is some(at) {
    raw = List.filled_by(layout.areas.size, area => replay.ledger.raw_in(area))
    corrected = List.filled_by(layout.areas.size, area => replay.ledger.corrected_in(area))
    corrections = replay.latest.map(made => made.correction)
    found.push(Step { at, raw, corrected, corrections })
  }

  found
}

pub fn totals(history: [Step]) -> List<Int> { history.map(step => step.corrected[0]) }

// The cars that the spreading, or a stand-in, added to a lane at one instant.
pub fn Step.added_to(self, layout: Layout, lane: Size, reason: Reason = :spread) -> Int {
  Lane { from, to, .. } = layout.lanes[lane]
  made = @corrections.first_where(it => it.reason == reason and it.lane == lane) else return 0
  expect made.zone == from or made.zone == to
  if made.zone == to { made.cars } else { -made.cars }
}

pub fn errors_in(history: [Step], days: Campus, area: Size) -> List<Int> {
  history.map(step => (step.corrected[area] - days.truth[step.at][area]).abs())
}
