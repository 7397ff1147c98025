// The times when lanes' counters were out of order.
import json { Json }

// It includes `from` and leaves out `to`. Without `to`, it's open. `lane` is a position in the
// garage's Layout.
pub data Outage is Json { lane: Size, from: Moment, to: Moment? }

pub fn Outage.covers(self, lane: Size, at: Moment) -> Bool {
  @lane == lane and @from <= at and if @to is some(end) { at < end } else { true }
}

pub fn Outage.overlaps(self, other: Outage) -> Bool {
  start = max(@from, other.from)
  @covers(other.lane, start) and other.covers(@lane, start)
}

fn Outage.precedes(self, other: Outage) -> Bool {
  if @lane != other.lane { return @lane < other.lane }
  @to is some(end) and @from < end <= other.from
}

// A garage's standing outages, by lane and then by time.
pub type Downtime { pub readonly outages: List<Outage> }
  claim are_apart(@outages)

spec fn are_apart(outages: [Outage]) -> Bool {
  every later in 0..outages.size {
    every earlier in 0..later { outages[earlier].precedes(outages[later]) }
  }
}

pub fn Downtime.new(outages: [Outage] = []) -> Downtime {
  claim is_permutation(result.outages, outages)

  sorted = outages.sorted_by(outage => (outage.lane, outage.from))
  for index, outage in sorted {
    if index > 0 and not sorted[index - 1].precedes(outage) {
      panic("overlapping outages are refused")
    }
  }

  Downtime { outages: sorted }
}

pub fn Downtime.covers(self, lane: Size, at: Moment) -> Bool {
  claim result == any outage in @outages { outage.covers(lane, at) }

  @latest_from(lane, at) is some(outage) and outage.covers(lane, at)
}

// Whether the lane was down at any time after `start` and through `end`.
pub fn Downtime.touches(self, lane: Size, start: Moment, end: Moment) -> Bool {
  @latest_from(lane, end) is some(outage) and start < (outage.to else end)
}

// The lane's last outage that had begun by then.
fn Downtime.latest_from(self, lane: Size, at: Moment) -> Outage? {
  begun = @outages.partition_point(outage => (outage.lane, outage.from) <= (lane, at))
  if begun > 0 and @outages[begun - 1].lane == lane { @outages[begun - 1] } else { none }
}

// The lanes that have an open outage.
pub fn Downtime.lanes_down(self) -> List<Size> {
  @outages.filter(outage => outage.to is none).map(outage => outage.lane)
}
