// The stored hand counts, and the rules for adding and withdrawing one.
part of state

pub fn HandCount.sighting(self) -> Sighting { Sighting { at: @at, area: @area, cars: @cars } }

// The list has each of the garage's standing counts, and nothing else.
spec fn State.has_sightings(self, garage: Str, sightings: [Sighting]) -> Bool {
  (every seen in sightings {
    any key: (Text, Text) { key.0 == garage and @standing(key) == seen }
  })
    and every key: (Text, Text) {
      if key.0 == garage and @standing(key) is some(seen) { sightings.has(seen) }
    }
}

// The counts that haven't been withdrawn, in time order.
pub fn State.sightings_of(self, garage: Str) -> List<Sighting> {
  claim every later in 0..result.size {
    every earlier in 0..later { result[earlier].at <= result[later].at }
  }

  claim @has_sightings(garage, result)

  rows = @counts.all().under(garage).to_list()
  prove every row in rows { row.0.0 == garage and @counts.row(row.0) == row.1 }
  prove every key: (Text, Text) {
    if key.0 == garage and @counts.row(key) is not none {
      any row in rows { row.0 == key }
    }
  }

  var sightings = List<Sighting>()
  for done, (key, count) in rows {
    invariant every index in 0..done {
      if @standing(rows[index].0) is some(seen) { sightings.has(seen) }
    }

    if not @count_withdrawals.has(key) { sightings.push(count.sighting()) }
  }

  sightings.sorted_by(seen => seen.at)
}

// The count with this key, unless it has been withdrawn.
pub spec fn State.standing(self, key: (Text, Text)) -> Sighting? {
  count = try @counts.row(key)
  if @count_withdrawals.row(key) is not none { return none }
  Sighting { at: count.at, area: count.area, cars: count.cars }
}

// The counts at this instant that haven't been withdrawn.
fn State.standing_counts_at(self, garage: Str, at: Moment) -> List<((Text, Text), HandCount)> {
  claim every key: (Text, Text) {
    if key.0 == garage and @standing(key)?.at == at {
      any row in result { row.0 == key }
    }
  }

  claim every row in result {
    row.0.0 == garage and row.1.at == at and @standing(row.0) == row.1.sighting()
  }

  rows = @counts.all_with_key(it => it.time, (garage, at)).to_list()
  rows.filter(((key, _)) => not @count_withdrawals.has(key))
}

// In each garage, the standing counts of each instant can all be true together.
pub spec fn State.counts_agree(self) -> Bool {
  every key: (Text, Text) {
    if @standing(key) is some(seen) { @agrees_at(key.0, seen.at) }
  }
}

spec fn State.agrees_at(self, garage: Str, at: Moment) -> Bool {
  design = @garages.contents().get(garage) else return false
  if laid_out(garage, design) returns some(layout) {
    any cars: List<Int> { fits(cars, layout.spaces) and @saw(garage, at, cars, layout) }
  }
}

// Whether each standing count of that garage and instant is true of these cars.
spec fn State.saw(self, garage: Str, at: Moment, cars: [Int], layout: Layout) -> Bool {
  every key: (Text, Text) {
    if key.0 == garage and @standing(key) is some(seen) and seen.at == at {
      is_true_of(seen, cars, layout)
    }
  }
}

pub proof fn counts_agree_at_first() { claim State {}.counts_agree() }

// Fails with 400 unless it could be a new count in this garage.
pub fn check_count(count: HandCount, layout: Layout, now: Moment) {
  window.check_time(count.at, now)
  capacity = layout.capacity(count.area)
  error.check(count.cars <= capacity, "the area has {capacity} spaces", code: "over_capacity")
}

// The standing count that this one repeats, whoever sent it.
pub fn State.same_count(self, garage: Str, count: HandCount) -> ((Text, Text), HandCount)? {
  for (key, other) in @standing_counts_at(garage, count.at) {
    if other.sighting() == count.sighting() { return (key, other) }
  }

  none
}

// Fails with 409 if the count contradicts those that stand at its instant.
pub fn State.add_count(edit self, layout: Layout, key: (Text, Text), count: HandCount) {
  proved require @has_layout(key.0, layout)
  claim if succeeds { @counts.row(key) == count }

  // A count that could be true is never refused.
  claim every cars: List<Int> {
    if fits(cars, layout.spaces)
        and is_true_of(count.sighting(), cars, layout)
        and (old self).saw(key.0, count.at, cars, layout) {
      succeeds
    }
  }

  claim if (old self).counts_agree() { @counts_agree() }

  others = @standing_counts_at(key.0, count.at).map(((_, other)) => other.sighting())
  together = others + [count.sighting()]
  prove every seen in together { seen.at == count.at }
  if agreement.place(layout, together) is none {
    fail error.conflict("this contradicts another count at that time", code: "counts_disagree")
  }

  spec before = self
  @counts.insert(key, count)
  proof if before.counts_agree() {
    one_more_agrees(before, self, layout, key, count.at, together)
  }
}

// A count that's withdrawn again keeps its first withdrawal.
pub fn State.withdraw_count(edit self, key: (Text, Text), withdrawal: Withdrawal) {
  claim @standing(key) is none
  claim every other: (Text, Text) {
    other == key or @standing(other) == (old self).standing(other)
  }

  claim if (old self).counts_agree() { @counts_agree() }

  if not @count_withdrawals.has(key) { @count_withdrawals.insert(key, withdrawal) }

  // The cars that made all of an instant's counts true still make the rest true.
  proof fewer_counts_agree(old self, self)
}
