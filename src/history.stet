// Works out a garage's corrected history from its readings and hand counts.
import json { Json }
import ./drift { Drift, Reading, Sighting }
import ./layout { Layout }
import ./ledger { Correction, Ledger, Passage, Reason }
import ./placement { Count, Placement }
import ./records { Records }
import ./spread { Spread }

// Enough to replay a garage that's at its quotas.
pub const memory_needed = 512 << 20

// All that's needed to go on from the end of a replay, as long as there's no new hand count.
pub data Bookmark is Json {
  raw: List<Int>,
  cars: List<Int>,
  rates: List<F64>,
  remainders: List<F64>,
}

// Goes through a garage's records, one instant at a time.
pub type Replay {
  pub readonly records: Records,
  pub readonly ledger: Ledger,                      // as it is just after the current instant
  pub readonly corrections: List<Correction> = [],  // those made at the current instant
  next_reading: Size = 0,
  next_sighting: Size = 0,
  estimates: Estimates,
}

// Starts before the first instant.
pub fn Replay.new(take records: Records) -> Replay {
  ledger = Ledger.empty(records.layout)
  estimates = Estimates(records)
  Replay { records, ledger, estimates }
}

// Moves to the next instant that has a reading or a hand count, and returns it.
pub fn Replay.advance(edit self) -> Moment? {
  at = try earlier(
    @records.readings.get(@next_reading)?.at,
    @records.sightings.get(@next_sighting)?.at,
  )

  var passages = List<Passage>(), next_reading = @next_reading
  while @records.readings.get(next_reading) is some(reading) and reading.at == at {
    passages.push(@estimates.passage(reading))
    next_reading += 1
  }

  var next_sighting = @next_sighting
  while @records.sightings.get(next_sighting)?.at == at { next_sighting += 1 }

  @corrections = @ledger.drive(passages)
  if next_sighting > @next_sighting {
    counted = place(@records.layout, @records.sightings[@next_sighting..next_sighting])
      else counts_disagree()
    @corrections += @ledger.recount(counted, @estimates.end_period())
  }

  // With no count ahead to say otherwise, a full or an empty area is the best evidence there is.
  if next_sighting == @records.sightings.size { @ledger.forget_held_back() }
  (@next_reading, @next_sighting) = (next_reading, next_sighting)
  at
}

// Goes through all the records.
pub fn bookmark_after(take records: Records) -> Bookmark {
  var replay = Replay(records)
  while replay.advance() is not none {}

  Bookmark {
    raw: replay.ledger.raw,
    cars: replay.ledger.corrected.cars,
    rates: replay.estimates.spread.rates[replay.estimates.period],
    remainders: replay.estimates.rounding.remainders,
  }
}

// Returns where the replay would have ended if it had also had these later readings.
pub fn resume(layout: Layout, bookmark: Bookmark, readings: [Reading]) -> Ledger {
  var ledger = Ledger(layout, bookmark.raw, bookmark.cars)
  var rounding = Rounding { ..Rounding(layout), remainders: bookmark.remainders }
  for same_time in readings.chunks_by(reading => reading.at) {
    _ = ledger.drive(same_time.map(reading => rounding.passage(reading, bookmark.rates, :expected)))
    ledger.forget_held_back()
  }

  ledger
}

fn earlier(a: Moment?, b: Moment?) -> Moment? {
  if a is some(one) and b is some(other) { min(one, other) } else { a else b }
}

fn counts_disagree() -> never { panic("counts that contradict each other are refused") }

// Returns none if these counts of one instant can't all be true.
pub fn place(layout: Layout, sightings: [Sighting]) -> Placement? {
  counts = sightings.map(seen => Count { zones: layout.areas[seen.area].zones, cars: seen.cars })
  Placement.matching(layout.spaces, counts)
}

// The cars that the lanes probably missed, as a replay goes from one period to the next.
type Estimates { spread: Spread, rounding: Rounding, period: Size = 0 }

fn Estimates.new(records: Records) -> Estimates {
  Records { layout, readings, sightings } = records
  Estimates {
    spread: Spread(layout, Drift(layout, readings, sightings)),
    rounding: Rounding(layout),
  }
}

fn Estimates.passage(edit self, reading: Reading) -> Passage {
  is_checked = @period < @spread.unchecked_from[reading.lane]
  @rounding.passage(reading, @spread.rates[@period], if is_checked { :spread } else { :expected })
}

// Returns the cars in each zone that no lane could have counted.
fn Estimates.end_period(edit self) -> List<Int> {
  is_first = @period == 0
  @period += 1
  @spread.opening.map(cars => if is_first { nearest(cars) } else { 0 })
}

fn nearest(cars: F64) -> Int {
  (cars + 0.5).floor().to_int() else panic("an estimate is finite")
}

// Turns fractions of cars into whole ones, carrying the remainder to a later reading. Lanes that
// join the same two places share a remainder, so that their whole cars add up to a count's
// discrepancy.
type Rounding {
  // By lane: the first lane that joins the same places, and 1 if that runs the same way, or
  // else -1.
  leaders: List<(Size, Int)>,
  remainders: List<F64>,  // by leading lane
}

fn Rounding.new(layout: Layout) -> Rounding {
  leaders = layout.lanes.map(lane => {
    leader = layout.lanes.find_where(other => {
      (other.from, other.to) == (lane.from, lane.to)
        or (other.to, other.from) == (lane.from, lane.to)
    }) else panic("a lane joins the same places as itself")

    (Size(leader), if layout.lanes[leader].from == lane.from { 1 } else { -1 })
  })

  Rounding { leaders, remainders: List.filled(layout.lanes.size, 0.0) }
}

fn Rounding.passage(edit self, reading: Reading, rates: [F64], reason: Reason) -> Passage {
  (leader, direction) = @leaders[reading.lane]
  due = @remainders[leader] + F64(direction * reading.cars) * rates[reading.lane]
  whole = nearest(due)
  @remainders[leader] = due - F64(whole)
  Passage { lane: reading.lane, counted: reading.cars, extra: direction * whole, reason }
}
