// Works out a garage's corrected history from its readings and hand counts.
import json { Json }
import ./drift { Drift, Reading, Sighting }
import ./layout { Layout }
import ./ledger { Correction, Ledger, Passage, Reason }
import ./placement { Count, Placement }
import ./spread { Spread }

// Enough to replay a garage that's at its quotas.
pub const memory_needed = 512 << 20

// All that's needed to go on from the end of a replay, as long as there's no new hand count.
pub data Bookmark is Json {
  raw: List<Int>,
  cars: List<Int>,
  rates: List<F64>,
  remainders: List<F64>,
}

// Calls `visit` for each instant that has a reading or a hand count, in order, with the numbers
// just after it and the corrections made at it. Stops if `visit` returns false, and the bookmark is
// then of no use. Both lists are in time order.
pub fn replay(
  layout: Layout,
  readings: [Reading],
  sightings: [Sighting],
  visit: fn(Moment, Ledger, [Correction]) -> Bool,
) -> Bookmark {
  drift = Drift(layout, readings, sightings)
  spread = Spread(layout, drift)
  var ledger = Ledger.empty(layout), rounding = Rounding(layout), next = 0, period = 0
  loop {
    census = drift.censuses.get(period)
    at = earlier(readings.get(next)?.at, census?.at) else break

    var passages = List<Passage>()
    while readings.get(next) is some(reading) and reading.at == at {
      is_checked = period < spread.unchecked_from[reading.lane]
      reason: Reason = if is_checked { :spread } else { :expected }
      passages.push(rounding.passage(reading, spread.rates[period], reason))
      next += 1
    }

    var corrections = ledger.drive(passages)
    if census is some(due) and due.at == at {
      unseen = spread.opening.map(cars => if period == 0 { nearest(cars) } else { 0 })
      corrections += ledger.recount(placement_for(layout, due.sightings), unseen)
      period += 1
    }

    // With no count ahead to say otherwise, a full or an empty area is the best evidence there is.
    if period == drift.censuses.size { ledger.forget_held_back() }
    if not visit(at, ledger, corrections) { break }
  }

  Bookmark {
    raw: ledger.raw,
    cars: ledger.corrected.cars,
    rates: spread.rates[period],
    remainders: rounding.remainders,
  }
}

// Returns where the replay would have ended if it had also had these later readings.
pub fn resume(layout: Layout, bookmark: Bookmark, readings: [Reading]) -> Ledger {
  var ledger = Ledger(layout, bookmark.raw, bookmark.cars)
  var rounding = Rounding { ..Rounding(layout), remainders: bookmark.remainders }
  for same_time in readings.chunks_by(reading => reading.at) {
    _ = ledger.drive(same_time.map(reading => rounding.passage(reading, bookmark.rates, :expected)))
    ledger.forget_held_back()
  }

  ledger
}

fn earlier(a: Moment?, b: Moment?) -> Moment? {
  if a is some(one) and b is some(other) { min(one, other) } else { a else b }
}

fn placement_for(layout: Layout, sightings: [Sighting]) -> Placement {
  place(layout, sightings) else panic("counts that contradict each other are refused")
}

// Returns none if these counts of one instant can't all be true.
pub fn place(layout: Layout, sightings: [Sighting]) -> Placement? {
  counts = sightings.map(seen => Count { zones: layout.areas[seen.area].zones, cars: seen.cars })
  Placement.matching(layout.spaces, counts)
}

fn nearest(cars: F64) -> Int {
  (cars + 0.5).floor().to_int() else panic("an estimate is finite")
}

// Turns fractions of cars into whole ones, carrying the remainder to a later reading. Lanes that
// join the same two places share a remainder, so that their whole cars add up to a count's
// discrepancy.
type Rounding {
  // By lane: the first lane that joins the same places, and 1 if that runs the same way, or
  // else -1.
  leaders: List<(Size, Int)>,
  remainders: List<F64>,  // by leading lane
}

fn Rounding.new(layout: Layout) -> Rounding {
  leaders = layout.lanes.map(lane => {
    leader = layout.lanes.find_where(other => {
      (other.from, other.to) == (lane.from, lane.to)
        or (other.to, other.from) == (lane.from, lane.to)
    }) else panic("a lane joins the same places as itself")

    (Size(leader), if layout.lanes[leader].from == lane.from { 1 } else { -1 })
  })

  Rounding { leaders, remainders: List.filled(layout.lanes.size, 0.0) }
}

fn Rounding.passage(edit self, reading: Reading, rates: [F64], reason: Reason) -> Passage {
  (leader, direction) = @leaders[reading.lane]
  due = @remainders[leader] + F64(direction * reading.cars) * rates[reading.lane]
  whole = nearest(due)
  @remainders[leader] = due - F64(whole)
  Passage { lane: reading.lane, counted: reading.cars, extra: direction * whole, reason }
}
