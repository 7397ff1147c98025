// The stored data, and the rules that it follows.
import error
import server/saved_state { Tx }
import server/store
import ./drift { Reading, Sighting }
import ./layout { Design, Layout }
import ./records { Records }

const max_garages = 1_000
const max_readings = 5_000_000  // for each garage
const max_counts = 50_000       // for each garage

pub type Cars = Int where 0 <= it <= layout.max_capacity

// `area` is a position in the garage's Layout.
pub data HandCount { area: Size, at: Moment, cars: Cars, by: Text }
pub data Withdrawal { at: Moment, by: Text }

pub fn HandCount.sighting(self) -> Sighting { Sighting { at: @at, area: @area, cars: @cars } }

pub data CountIndexes { time: store.Index<(Text, Moment)> }

CountIndexes is store.Indexes<(Text, Text), HandCount> {
  fn add_keys(edit self, key: (Text, Text), count: HandCount) { @time.add((key.0, count.at)) }
}

// Only what people and counters sent is stored. The corrected history is worked out from it.
pub type State {
  pub garages: store.Table<Text, Design> = store.Table(),

  // By garage, time and the lane's position in the design.
  pub readings: store.Table<(Text, Moment, Int), Cars, store.OnDisk> = store.Table(),

  // Both are by garage and the count's id.
  pub counts: store.Table<(Text, Text), HandCount, store.InMemory, CountIndexes> = store.Table(),
  pub withdrawals: store.Table<(Text, Text), Withdrawal> = store.Table(),
}

pub State is store.Tables

pub const database = saved_state.Database<State>.new()

// Fails with 404 if there's no such garage.
pub fn State.layout(self, garage: Str) -> Layout {
  design = error.found(@garages.get(garage))
  Layout(garage, design) catch _ { panic("a design is checked before it's saved") }
}

// Fails with 404 if there's no such garage.
pub fn State.records_of(self, garage: Str) -> Records {
  Records {
    layout: @layout(garage),
    readings: @readings_of(garage),
    sightings: @sightings_of(garage),
  }
}

// In time order.
pub fn State.readings_of(
  self,
  garage: Str,
  after: Moment? = none,
  through: Moment? = none,
) -> List<Reading> {
  var rows = @readings.all().under(garage), readings = List<Reading>()
  if after is some(start) { rows = rows.after((garage, start)) }
  if through is some(end) { rows = rows.through((garage, end)) }
  readings.reserve((copy rows).count())
  for row in take rows {
    (_, at, lane) = row.key()
    readings.push(Reading { at, lane, cars: row.value() })
  }

  readings
}

// The counts that haven't been withdrawn, in time order.
pub fn State.sightings_of(self, garage: Str) -> List<Sighting> {
  var sightings = List<Sighting>()
  for row in @counts.all_by(it => it.time).under(garage) {
    if not @withdrawals.has(row.key()) { sightings.push(row.value().sighting()) }
  }

  sightings
}

// The counts at this instant that haven't been withdrawn.
pub fn State.standing_counts_at(self, garage: Str, at: Moment) -> List<((Text, Text), HandCount)> {
  rows = @counts.all_with_key(it => it.time, (garage, at)).to_list()
  rows.filter(((key, _)) => not @withdrawals.has(key))
}

fn State.has_data(self, garage: Str) -> Bool {
  @readings.count_under(garage) > 0 or @counts.count_under(garage) > 0
}

pub fn State.check_quotas(self, garage: Str) {
  if @readings.count_under(garage) > max_readings {
    fail error.conflict("a garage has at most {max_readings} readings", code: "over_quota")
  }

  if @counts.count_under(garage) > max_counts {
    fail error.conflict("a garage has at most {max_counts} hand counts", code: "over_quota")
  }
}

pub State is saved_state.Stored {
  fn rules(before: State, after: State, edit tx: Tx) {
    // A new table won't compile until it's listed here.
    State { garages, readings, counts, withdrawals } = after

    readings_stay = readings.all_old_rows(before.readings, _ => false)
    kept_readings = tx.keeps_rule("a reading is never changed or removed", readings_stay)
    proved require kept_readings

    counts_stay = counts.all_old_rows(before.counts, _ => false)
      and withdrawals.all_old_rows(before.withdrawals, _ => false)
    kept_counts = tx.keeps_rule("a count or a withdrawal is never changed or removed", counts_stay)
    proved require kept_counts

    tx.guard_rule(
      "a garage with data keeps its design",
      garages.all_changes(before.garages, (garage, _, _) => not before.has_data(garage)),
      message: "A garage can't be changed once it has readings or hand counts.",
    )

    tx.guard_rule(
      "garages are within their quota",
      garages.size() <= max_garages,
      message: "There are too many garages.",
    )
  }
}
