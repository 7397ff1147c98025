// The stored outages.
part of state

// The outage that was posted under this key, as it is now.
pub fn State.with_end(self, key: (Text, Text), posted: Outage) -> Outage {
  Outage { ..posted, to: posted.to else @outage_ends.get(key) }
}

// The outages that haven't been withdrawn, as they are now.
pub fn State.standing_outages(self, garage: Str) -> List<((Text, Text), Outage)> {
  var standing = List<((Text, Text), Outage)>()
  for (key, posted) in @outages.all().under(garage).to_list() {
    if not @outage_withdrawals.has(key) { standing.push((key, @with_end(key, posted))) }
  }

  standing
}

pub fn State.downtime_of(self, garage: Str) -> Downtime {
  Downtime(@standing_outages(garage).map(((_, outage)) => outage))
}

fn State.overlaps_another(self, key: (Text, Text), outage: Outage) -> Bool {
  @standing_outages(key.0).any(((other_key, other)) => other_key != key and other.overlaps(outage))
}
