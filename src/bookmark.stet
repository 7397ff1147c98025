// Saves where a replay ended, and goes on from there with later traffic.
import json { Json }
import ./downtime { Downtime }
import ./estimates { Estimates }
import ./history { Replay, counts_disagree }
import ./instants { earlier, end_of_run }
import ./layout { Layout }
import ./ledger { Ledger }
import ./records { Reading, Records, StandIn }

// All that's needed to go on from the end of a replay, as long as there's no new hand count. It
// leaves out what the Ledger remembers of the levels' counts, which only another count would use.
pub data Bookmark is Json {
  raw: List<Int>,
  unbounded: List<Int>,
  cars: List<Int>,
  rates: List<F64>,
  remainders: List<F64>,
}

// Goes through all the records.
pub fn bookmark_after(take records: Records) -> Bookmark {
  claim before counts_disagree { not records.counts_agree() }

  var replay = Replay(records)
  while replay.advance() is not none {}

  Bookmark {
    raw: replay.ledger.raw,
    unbounded: replay.ledger.unbounded,
    cars: replay.ledger.corrected.cars,
    rates: replay.estimates.rates(),
    remainders: replay.estimates.remainders(),
  }
}

// Returns where the replay would have ended if it had also had these later readings and stand-ins.
pub fn resume(
  layout: Layout,
  bookmark: Bookmark,
  readings: [Reading],
  downtime: Downtime = Downtime(),
  stand_ins: [StandIn] = [],
) -> Ledger {
  claim result.layout == layout

  var ledger = Ledger(layout, bookmark.raw, bookmark.unbounded, bookmark.cars)
  var estimates = Estimates.after_last_count(layout, bookmark.rates, bookmark.remainders)
  var next_reading: Size = 0, next_stand_in: Size = 0
  while earlier(readings.get(next_reading)?.at, stand_ins.get(next_stand_in)?.at) is some(at) {
    readings_end = end_of_run(readings, next_reading, reading => reading.at == at)
    stand_ins_end = end_of_run(stand_ins, next_stand_in, stand_in => stand_in.at == at)
    _ = history.apply(
      edit ledger,
      edit estimates,
      downtime,
      readings[next_reading..readings_end],
      stand_ins[next_stand_in..stand_ins_end],
      sightings: [],
      at: proof_only(at),
    )
    (next_reading, next_stand_in) = (readings_end, stand_ins_end)
  }

  ledger
}
