// Turns fractions of cars into whole ones, carrying the remainder to a later reading. Lanes that
// join the same two places share a remainder, so that their whole cars add up to a count's
// discrepancy.
import ./layout { Layout }

pub type Rounding {
  // By lane: the first lane that joins the same places, and 1 if that runs the same way, or
  // else -1.
  leaders: List<(Size, Int)>,
  pub remainders: List<F64>,  // by leading lane
}

pub fn Rounding.new(layout: Layout) -> Rounding {
  leaders = layout.lanes.map(lane => {
    leader = layout.lanes.find_where(other => {
      (other.from, other.to) == (lane.from, lane.to)
        or (other.to, other.from) == (lane.from, lane.to)
    }) else panic("a lane joins the same places as itself")

    (Size(leader), if layout.lanes[leader].from == lane.from { 1 } else { -1 })
  })

  Rounding { leaders, remainders: List.filled(layout.lanes.size, 0.0) }
}

pub fn Rounding.whole_cars(edit self, lane: Size, cars: F64) -> Int {
  (leader, direction) = @leaders[lane]
  due = @remainders[leader] + F64(direction) * cars
  whole = nearest(due)
  @remainders[leader] = due - F64(whole)
  direction * whole
}

pub fn nearest(cars: F64) -> Int {
  (cars + 0.5).floor().to_int() else panic("an estimate is finite")
}
