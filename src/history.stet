// Works out a garage's corrected history from its readings and hand counts.
import ./drift { Census, Drift, Reading, Sighting }
import ./layout { Layout }
import ./ledger { Correction, Ledger, Passage, Reason }
import ./placement { Count, Placement }
import ./spread { Spread }

// Calls `visit` for each instant that has a reading or a hand count, in order, with the numbers
// just after it and the corrections made at it. Stops if `visit` returns false. Both lists are in
// time order.
pub fn replay(
  layout: Layout,
  readings: [Reading],
  sightings: [Sighting],
  visit: fn(Moment, Ledger, [Correction]) -> Bool,
) {
  drift = Drift(layout, readings, sightings)
  spread = Spread(layout, drift)
  var ledger = Ledger.empty(layout), rounding = Rounding(layout), next = 0, period = 0
  loop {
    census = drift.censuses.get(period)
    at = earlier(readings.get(next)?.at, census?.at) else break

    var passages = List<Passage>()
    while readings.get(next) is some(reading) and reading.at == at {
      extra =
        rounding.whole_cars(reading.lane, spread.rates[period][reading.lane] * F64(reading.cars))
      reason: Reason = if period < spread.unchecked_from[reading.lane] {
        :spread
      } else {
        :expected
      }

      passages.push(Passage { lane: reading.lane, counted: reading.cars, extra, reason })
      next += 1
    }

    var corrections = ledger.drive(passages)
    if census is some(due) and due.at == at {
      unseen = spread.opening.map(cars => if period == 0 { nearest(cars) } else { 0 })
      corrections += ledger.recount(placement_for(layout, due.sightings), unseen)
      period += 1
    }

    // With no count ahead to say otherwise, a full or an empty area is the best evidence there is.
    if period == drift.censuses.size { ledger.forget_held_back() }
    if not visit(at, ledger, corrections) { break }
  }
}

fn earlier(a: Moment?, b: Moment?) -> Moment? {
  if a is some(one) and b is some(other) { min(one, other) } else { a else b }
}

fn placement_for(layout: Layout, sightings: [Sighting]) -> Placement {
  place(layout, sightings) else panic("counts that contradict each other are refused")
}

// Returns none if these counts of one instant can't all be true.
pub fn place(layout: Layout, sightings: [Sighting]) -> Placement? {
  counts = sightings.map(seen => Count { zones: layout.areas[seen.area].zones, cars: seen.cars })
  Placement.matching(layout.spaces, counts)
}

fn nearest(cars: F64) -> Int {
  (cars + 0.5).floor().to_int() else panic("an estimate is finite")
}

// Turns fractions of cars into whole ones, carrying the remainder to a later reading. Lanes that
// join the same two places share a remainder, so that their whole cars add up to a count's
// discrepancy.
type Rounding {
  // By lane: the first lane that joins the same places, and 1 if that runs the same way, or
  // else -1.
  leaders: List<(Size, Int)>,
  remainders: List<F64>,  // by leading lane
}

fn Rounding.new(layout: Layout) -> Rounding {
  leaders = layout.lanes.map(lane => {
    leader = layout.lanes.find_where(other => {
      (other.from, other.to) == (lane.from, lane.to)
        or (other.to, other.from) == (lane.from, lane.to)
    }) else panic("a lane joins the same places as itself")

    (Size(leader), if layout.lanes[leader].from == lane.from { 1 } else { -1 })
  })

  Rounding { leaders, remainders: List.filled(layout.lanes.size, 0.0) }
}

fn Rounding.whole_cars(edit self, lane: Size, cars: F64) -> Int {
  (leader, direction) = @leaders[lane]
  due = @remainders[leader] + F64(direction) * cars
  whole = nearest(due)
  @remainders[leader] = due - F64(whole)
  direction * whole
}
