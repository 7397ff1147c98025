// The stored data, and the rules that it follows.
part proofs/state

import error
import server/saved_state { Tx }
import server/store
import ./agreement
import ./downtime { Downtime, Outage }
import ./drift { Reading, Sighting }
import ./layout { Design, Layout }
import ./placement { fits }
import ./records { Records, agree_at, is_true_of }
import ./stand_ins
import ./window { earliest }

pub const max_garages = 1_000
const max_readings = 5_000_000  // for each garage
const max_counts = 50_000       // for each garage
const max_outages = 10_000      // for each garage

pub type Cars = Int where 0 <= it <= layout.max_capacity

// `area` is a position in the garage's Layout.
pub data HandCount { area: Size, at: Moment, cars: Cars, by: Text }
pub data Withdrawal { at: Moment, by: Text }

pub fn HandCount.sighting(self) -> Sighting { Sighting { at: @at, area: @area, cars: @cars } }

pub data CountIndexes { time: store.Index<(Text, Moment)> }

CountIndexes is store.Indexes<(Text, Text), HandCount> {
  fn add_keys(edit self, key: (Text, Text), count: HandCount) { @time.add((key.0, count.at)) }
}

pub data OutageIndexes { time: store.Index<(Text, Moment)> }

OutageIndexes is store.Indexes<(Text, Text), Outage> {
  fn add_keys(edit self, key: (Text, Text), outage: Outage) { @time.add((key.0, outage.from)) }
}

// Only what people and counters sent is stored. The corrected history is worked out from it.
pub type State {
  pub garages: store.Table<Text, Design> = store.Table(),

  // By garage, time and the lane's position in the design.
  pub readings: store.Table<(Text, Moment, Int), Cars, store.OnDisk> = store.Table(),

  // Both are by garage and the count's id.
  pub counts: store.Table<(Text, Text), HandCount, store.InMemory, CountIndexes> = store.Table(),
  pub withdrawals: store.Table<(Text, Text), Withdrawal> = store.Table(),

  // All three are by garage and the outage's id. An outage stays as it was posted, so the time at
  // which an open one was ended is a row of its own.
  pub outages: store.Table<(Text, Text), Outage, store.InMemory, OutageIndexes> = store.Table(),
  pub outage_ends: store.Table<(Text, Text), Moment> = store.Table(),
  pub outage_withdrawals: store.Table<(Text, Text), Withdrawal> = store.Table(),
}

pub State is store.Tables

pub const database = saved_state.Database<State>.new()

// Fails with 404 if there's no such garage.
pub fn State.layout(self, garage: Str) -> Layout {
  claim if succeeds { @has_layout(garage, result) }

  design = error.found(@garages.get(garage))
  laid_out(garage, design) else panic("a design is checked before it's saved")
}

fn laid_out(garage: Str, design: Design) -> Layout? {
  Layout(garage, design) catch _ { return none }
}

pub spec fn State.has_layout(self, garage: Str, layout: Layout) -> Bool {
  @garages.row(garage) is some(design)
    and laid_out(garage, design) == layout
    and layout.follows(garage, design)
}

// Has the stand-ins up to `now`, and leaves out any of them and any readings after `through`. Fails
// with 404 if there's no such garage.
pub fn State.records_of(self, garage: Str, now: Moment, through: Moment? = none) -> Records {
  claim if succeeds and through is none { @holds(garage, result) }
  claim if succeeds {
    every it in result.stand_ins { stand_ins.is_due(it, result.downtime, result.readings, now) }
  }

  claim if succeeds and @counts_agree() { result.counts_agree() }

  (layout, sightings) = (@layout(garage), @sightings_of(garage))
  proof if @counts_agree() { any_of_them_agree(self, garage, layout, sightings) }
  (readings, downtime) = (@readings_of(garage, through: through), @downtime_of(garage))
  standing_in = stand_ins.find(downtime, readings, min(now, through else now))
  Records(layout, readings, sightings, downtime, standing_in)
}

// Whether the records are just what's stored for the garage.
pub spec fn State.holds(self, garage: Str, records: Records) -> Bool {
  @has_layout(garage, records.layout)
    and @has_readings(garage, records.readings)
    and @has_sightings(garage, records.sightings)
}

// The list has each of the garage's readings once, and nothing else.
spec fn State.has_readings(self, garage: Str, readings: [Reading]) -> Bool {
  are_ascending(readings)
    and (every it in readings { @readings.row((garage, it.at, it.lane)) == it.cars })
    and every it: Reading {
      if @readings.row((garage, it.at, it.lane)) == it.cars { readings.has(it) }
    }
}

spec fn are_ascending(readings: [Reading]) -> Bool {
  every later in 0..readings.size {
    every earlier in 0..later {
      (readings[earlier].at, readings[earlier].lane) < (readings[later].at, readings[later].lane)
    }
  }
}

// The list has each of the garage's standing counts, and nothing else.
spec fn State.has_sightings(self, garage: Str, sightings: [Sighting]) -> Bool {
  (every seen in sightings {
    any key: (Text, Text) { key.0 == garage and @standing(key) == seen }
  })
    and every key: (Text, Text) {
      if key.0 == garage and @standing(key) is some(seen) { sightings.has(seen) }
    }
}

// In time order.
pub fn State.readings_of(
  self,
  garage: Str,
  after: Moment? = none,
  through: Moment? = none,
) -> List<Reading> {
  // Where `after` and `through` cut the list is only tested, since proofs can't see that.
  claim are_ascending(result)
  claim if after is none and through is none { @has_readings(garage, result) }

  var rows = @readings.all().under(garage), readings = List<Reading>()
  if after is some(start) { rows = rows.after((garage, start)) }
  if through is some(end) { rows = rows.through((garage, end)) }
  readings.reserve((copy rows).count())
  spec wanted = rows.rows_left()
  for row in take rows {
    invariant are_ascending(readings)
    invariant every it in readings { wanted.get((garage, it.at, it.lane)) == it.cars }
    invariant every it in readings {
      every key: (Text, Moment, Int) {
        if _rest.rows_left().has(key) { (it.at, Int(it.lane)) < (key.1, key.2) }
      }
    }

    invariant every it: Reading {
      if wanted.get((garage, it.at, it.lane)) == it.cars {
        readings.has(it) or _rest.rows_left().has((garage, it.at, it.lane))
      }
    }

    (_, at, lane) = row.key()
    readings.push(Reading { at, lane, cars: row.value() })
  }

  readings
}

// The counts that haven't been withdrawn, in time order.
pub fn State.sightings_of(self, garage: Str) -> List<Sighting> {
  claim every later in 0..result.size {
    every earlier in 0..later { result[earlier].at <= result[later].at }
  }

  claim @has_sightings(garage, result)

  rows = @counts.all().under(garage).to_list()
  prove every row in rows { row.0.0 == garage and @counts.row(row.0) == row.1 }
  prove every key: (Text, Text) {
    if key.0 == garage and @counts.row(key) is not none {
      any row in rows { row.0 == key }
    }
  }

  var sightings = List<Sighting>()
  for done, (key, count) in rows {
    invariant every index in 0..done {
      if @standing(rows[index].0) is some(seen) { sightings.has(seen) }
    }

    if not @withdrawals.has(key) { sightings.push(count.sighting()) }
  }

  sightings.sorted_by(seen => seen.at)
}

// The count with this key, unless it has been withdrawn.
pub spec fn State.standing(self, key: (Text, Text)) -> Sighting? {
  count = try @counts.row(key)
  if @withdrawals.row(key) is not none { return none }
  Sighting { at: count.at, area: count.area, cars: count.cars }
}

// The counts at this instant that haven't been withdrawn.
pub fn State.standing_counts_at(self, garage: Str, at: Moment) -> List<((Text, Text), HandCount)> {
  claim every key: (Text, Text) {
    if key.0 == garage and @standing(key)?.at == at {
      any row in result { row.0 == key }
    }
  }

  claim every row in result {
    row.0.0 == garage and row.1.at == at and @standing(row.0) == row.1.sighting()
  }

  rows = @counts.all_with_key(it => it.time, (garage, at)).to_list()
  rows.filter(((key, _)) => not @withdrawals.has(key))
}

// In each garage, the standing counts of each instant can all be true together.
pub spec fn State.counts_agree(self) -> Bool {
  every key: (Text, Text) {
    if @standing(key) is some(seen) { @agrees_at(key.0, seen.at) }
  }
}

spec fn State.agrees_at(self, garage: Str, at: Moment) -> Bool {
  design = @garages.contents().get(garage) else return false
  if laid_out(garage, design) returns some(layout) {
    any cars: List<Int> { fits(cars, layout.spaces) and @saw(garage, at, cars, layout) }
  }
}

// Whether each standing count of that garage and instant is true of these cars.
spec fn State.saw(self, garage: Str, at: Moment, cars: [Int], layout: Layout) -> Bool {
  every key: (Text, Text) {
    if key.0 == garage and @standing(key) is some(seen) and seen.at == at {
      is_true_of(seen, cars, layout)
    }
  }
}

pub proof fn counts_agree_at_first() { claim State {}.counts_agree() }

// Fails with 409 if the count contradicts those that stand at its instant.
pub fn State.add_count(edit self, layout: Layout, key: (Text, Text), count: HandCount) {
  proved require @has_layout(key.0, layout)
  claim if succeeds { @counts.row(key) == count }

  // A count that could be true is never refused.
  claim every cars: List<Int> {
    if fits(cars, layout.spaces)
        and is_true_of(count.sighting(), cars, layout)
        and (old self).saw(key.0, count.at, cars, layout) {
      succeeds
    }
  }

  claim if (old self).counts_agree() { @counts_agree() }

  others = @standing_counts_at(key.0, count.at).map(((_, other)) => other.sighting())
  together = others + [count.sighting()]
  prove every seen in together { seen.at == count.at }
  if agreement.place(layout, together) is none {
    fail error.conflict("this contradicts another count at that time", code: "counts_disagree")
  }

  spec before = self
  @counts.insert(key, count)
  proof if before.counts_agree() {
    one_more_agrees(before, self, layout, key, count.at, together)
  }
}

// A count that's withdrawn again keeps its first withdrawal.
pub fn State.withdraw_count(edit self, key: (Text, Text), withdrawal: Withdrawal) {
  claim @standing(key) is none
  claim every other: (Text, Text) {
    other == key or @standing(other) == (old self).standing(other)
  }

  claim if (old self).counts_agree() { @counts_agree() }

  if not @withdrawals.has(key) { @withdrawals.insert(key, withdrawal) }

  // The cars that made all of an instant's counts true still make the rest true.
  proof fewer_counts_agree(old self, self)
}

// The outage that was posted under this key, as it is now.
pub fn State.with_end(self, key: (Text, Text), posted: Outage) -> Outage {
  Outage { ..posted, to: posted.to else @outage_ends.get(key) }
}

// The outages that haven't been withdrawn, as they are now.
pub fn State.standing_outages(self, garage: Str) -> List<((Text, Text), Outage)> {
  var standing = List<((Text, Text), Outage)>()
  for (key, posted) in @outages.all().under(garage).to_list() {
    if not @outage_withdrawals.has(key) { standing.push((key, @with_end(key, posted))) }
  }

  standing
}

pub fn State.downtime_of(self, garage: Str) -> Downtime {
  Downtime(@standing_outages(garage).map(((_, outage)) => outage))
}

fn State.overlaps_another(self, key: (Text, Text), outage: Outage) -> Bool {
  @standing_outages(key.0).any(((other_key, other)) => other_key != key and other.overlaps(outage))
}

// Fails with 400 if the design is impossible. Fails with 409 if the garage has data and more than
// its capacities would change, or if its standing counts couldn't be true with the new ones.
pub fn State.set_design(edit self, garage: Str, design: Design) {
  claim if succeeds { @garages.row(garage) == design }
  claim if fails { identical(self, old self) }

  // No reading, hand count or outage is touched, and nor is another garage.
  claim identical(self, State { ..old self, garages: @garages })
  claim @garages.differs_only_at(old @garages, garage)

  // Capacities that the counts fit are never refused.
  claim if (old @garages).row(garage) is some(stored)
      and design.has_shape_of(stored)
      and laid_out(garage, design) returns some(fresh)
      and (old self).has_room_for_counts(garage, fresh) {
    succeeds
  }

  claim if (old self).counts_agree() { @counts_agree() }

  if @garages.get(garage) == design { return }
  if not @may_take(garage, design) {
    fail error.conflict(
      "Once a garage has readings, hand counts or outages, only its capacities can be changed."
    )
  }

  layout = Layout(garage, design)
  @check_room_for_counts(garage, layout)
  spec before = self
  @garages.put(garage, design)
  proof if before.counts_agree() { new_design_agrees(before, self, garage, layout) }
}

// Whether the garage's standing counts of each instant could all be true in this layout.
spec fn State.has_room_for_counts(self, garage: Str, layout: Layout) -> Bool {
  every key: (Text, Text) {
    if key.0 == garage and @standing(key) is some(seen) {
      any cars: List<Int> {
        fits(cars, layout.spaces) and @saw(garage, seen.at, cars, layout)
      }
    }
  }
}

fn State.check_room_for_counts(self, garage: Str, layout: Layout) {
  claim succeeds == @has_room_for_counts(garage, layout)

  sightings = @sightings_of(garage)
  if agreement.first_disagreement(layout, sightings) is some(at) {
    fail error.conflict(
      "the hand counts at {at} don't fit these capacities, so withdraw any that's mistaken first",
      code: "counts_disagree",
    )
  }
}

// Whether the garage's rows would still name the same areas and lanes.
fn State.may_take(self, garage: Str, design: Design) -> Bool {
  not @has_data(garage) or (@garages.get(garage) is some(stored) and design.has_shape_of(stored))
}

fn State.has_data(self, garage: Str) -> Bool {
  @readings.count_under(garage) > 0
    or @counts.count_under(garage) > 0
    or @outages.count_under(garage) > 0
}

pub fn State.check_quotas(self, garage: Str) {
  if @readings.count_under(garage) > max_readings {
    fail error.conflict("a garage has at most {max_readings} readings", code: "over_quota")
  }

  if @counts.count_under(garage) > max_counts {
    fail error.conflict("a garage has at most {max_counts} hand counts", code: "over_quota")
  }

  if @outages.count_under(garage) > max_outages {
    fail error.conflict("a garage has at most {max_outages} outages", code: "over_quota")
  }
}

pub State is saved_state.Stored {
  fn rules(before: State, after: State, edit tx: Tx) {
    // A new table won't compile until it's listed here.
    State { garages, readings, counts, withdrawals, outages, outage_ends, outage_withdrawals } =
      after

    readings_stay = readings.all_old_rows(before.readings, _ => false)
    kept_readings = tx.keeps_rule("a reading is never changed or removed", readings_stay)
    proved require kept_readings

    counts_stay = counts.all_old_rows(before.counts, _ => false)
      and withdrawals.all_old_rows(before.withdrawals, _ => false)
    kept_counts = tx.keeps_rule("a count or a withdrawal is never changed or removed", counts_stay)
    proved require kept_counts

    outages_stay = outages.all_old_rows(before.outages, _ => false)
      and outage_ends.all_old_rows(before.outage_ends, _ => false)
      and outage_withdrawals.all_old_rows(before.outage_withdrawals, _ => false)
    kept_outages = tx.keeps_rule("no row about an outage is changed or removed", outages_stay)
    proved require kept_outages

    // Ending or withdrawing an outage only takes time away from it.
    are_apart = outages.all_changes(before.outages, (key, _, posted) => {
      not (posted is some(outage) and after.overlaps_another(key, outage))
    })

    tx.guard_rule("a lane's standing outages never overlap", are_apart)

    are_recent = readings.all_changes(before.readings, (key, _, _) => key.1 >= earliest)
      and counts.all_new_values(before.counts, count => count.at, at => at >= earliest)
      and outages.all_new_values(before.outages, outage => outage.from, at => at >= earliest)
    kept_recent = tx.keeps_rule("no new reading, count or outage is dated before 2020", are_recent)
    proved require kept_recent

    shapes_stay = garages.all_changes(before.garages, (garage, stored, changed) => {
      not before.has_data(garage)
        or (stored is some(was) and changed is some(design) and design.has_shape_of(was))
    })

    kept_shapes = tx.keeps_rule("a garage with data keeps all but its capacities", shapes_stay)
    proved require kept_shapes

    tx.guard_rule(
      "garages are within their quota",
      garages.size() <= max_garages,
      message: "There are too many garages.",
    )

    // A replay panics at counts that contradict each other, so no change may leave any.
    if not tx.skips_proof {
      proved require if before.counts_agree() { after.counts_agree() }
    }
  }
}
