// The times that requests carry.
import error

// How far a counter's or an attendant's clock may run ahead of the server's.
const clock_slack = 1m

// Anything earlier comes from a clock that has reset. Some stored rows are older than this rule.
pub const earliest = Moment.from_seconds(1_577_836_800)  // 2020-01-01T00:00:00Z

// The instants from `from` up to, but not including, `to`. Either end may be open.
pub data Window { from: Moment?, to: Moment? }

pub fn Window.new(from: Moment?, to: Moment?) -> Window {
  if from is some(start) and to is some(end) { error.check(start <= end, "from is later than to") }
  Window { from, to }
}

pub fn Window.starts_after(self, at: Moment) -> Bool { @from is some(from) and at < from }

pub fn Window.ends_by(self, at: Moment) -> Bool { @to is some(to) and to <= at }

pub type PageSize = Int where 1 <= it <= 10_000

// Fails with 400 unless a reading, a hand count or an outage could have that time.
pub fn check_time(at: Moment, now: Moment) {
  error.check(at >= earliest, "a time can't be before {earliest}", code: "too_old")
  error.check(at <= now + clock_slack, "{at} is in the future", code: "in_future")
}
