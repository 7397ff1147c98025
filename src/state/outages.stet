// The stored outages, and the rules for adding, ending and withdrawing one.
part of state

// The outage that was posted under this key, as it is now.
pub fn State.with_end(self, key: (Text, Text), posted: Outage) -> Outage {
  Outage { ..posted, to: posted.to else @outage_ends.get(key) }
}

// The outages that haven't been withdrawn, as they are now.
fn State.standing_outages(self, garage: Str) -> List<((Text, Text), Outage)> {
  var standing = List<((Text, Text), Outage)>()
  for (key, posted) in @outages.all().under(garage).to_list() {
    if not @outage_withdrawals.has(key) { standing.push((key, @with_end(key, posted))) }
  }

  standing
}

pub fn State.downtime_of(self, garage: Str) -> Downtime {
  Downtime(@standing_outages(garage).map(((_, outage)) => outage))
}

fn State.overlaps_another(self, key: (Text, Text), outage: Outage) -> Bool {
  @standing_outages(key.0).any(((other_key, other)) => other_key != key and other.overlaps(outage))
}

// Fails with 400 unless it could be a new outage.
pub fn check_outage(outage: Outage, now: Moment) {
  window.check_time(outage.from, now)
  if outage.to is some(to) { check_end(outage.from, to, now) }
}

fn check_end(from: Moment, to: Moment, now: Moment) {
  window.check_time(to, now)
  error.check(from < to, "an outage has to end later than it starts")
}

// The standing outage that this one repeats, as that is now.
pub fn State.same_outage(self, garage: Str, outage: Outage) -> ((Text, Text), Outage)? {
  for (key, posted) in @outages.all_with_key(it => it.time, (garage, outage.from)).to_list() {
    is_standing = not @outage_withdrawals.has(key)
    if is_standing and @with_end(key, posted) == outage { return (key, posted) }
  }

  none
}

// Fails with 409 if it overlaps a standing outage of its lane.
pub fn State.add_outage(edit self, key: (Text, Text), outage: Outage) {
  if @overlaps_another(key, outage) {
    fail error.conflict("the lane has another outage in that time", code: "overlap")
  }

  @outages.insert(key, outage)
}

// Fails with 404 if there's no such outage, with 400 if it couldn't end at `to`, and with 409 if it
// was withdrawn or ended at another time. Returns it as it was posted.
pub fn State.end_outage(edit self, key: (Text, Text), to: Moment, now: Moment) -> Outage {
  posted = error.found(@outages.get(key))
  check_end(posted.from, to, now)
  if @outage_withdrawals.has(key) { fail error.conflict("This outage was withdrawn.") }

  match @with_end(key, posted).to {
    none => @outage_ends.insert(key, to)
    some(ended) => if ended != to { fail error.conflict("This outage ended at another time.") }
  }

  posted
}

// An outage that's withdrawn again keeps its first withdrawal.
pub fn State.withdraw_outage(edit self, key: (Text, Text), withdrawal: Withdrawal) {
  if not @outage_withdrawals.has(key) { @outage_withdrawals.insert(key, withdrawal) }
}
