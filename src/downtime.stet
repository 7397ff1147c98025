// The times when lanes' counters were out of order.

// It includes `from` and leaves out `to`. Without `to`, it's open. `lane` is a position in the
// garage's Layout.
pub data Outage { lane: Size, from: Moment, to: Moment? }

pub fn Outage.covers(self, lane: Size, at: Moment) -> Bool {
  @lane == lane and @from <= at and if @to is some(end) { at < end } else { true }
}

pub fn Outage.overlaps(self, other: Outage) -> Bool {
  start = max(@from, other.from)
  @covers(other.lane, start) and other.covers(@lane, start)
}
