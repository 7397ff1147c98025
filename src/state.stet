// The stored tables, and the rules that every change to them has to pass. The parts in state/ have
// the queries and the changes for each kind of row.
part state/designs, state/readings, state/counts, state/outages, state/records, proofs/state

import error
import server/saved_state { Tx }
import server/store
import ./agreement
import ./downtime { Downtime, Outage }
import ./layout { Design, Layout }
import ./placement { fits }
import ./records { Reading, Records, Sighting, agree_at, is_true_of }
import ./stand_ins
import ./window { earliest }

pub const max_garages = 1_000
const max_readings = 5_000_000  // for each garage
const max_counts = 50_000       // for each garage
const max_outages = 10_000      // for each garage

pub type Cars = Int where 0 <= it <= layout.max_capacity

// `area` is a position in the garage's Layout.
pub data HandCount { area: Size, at: Moment, cars: Cars, by: Text }
pub data Withdrawal { at: Moment, by: Text }

pub data CountIndexes { time: store.Index<(Text, Moment)> }

CountIndexes is store.Indexes<(Text, Text), HandCount> {
  fn add_keys(edit self, key: (Text, Text), count: HandCount) { @time.add((key.0, count.at)) }
}

pub data OutageIndexes { time: store.Index<(Text, Moment)> }

OutageIndexes is store.Indexes<(Text, Text), Outage> {
  fn add_keys(edit self, key: (Text, Text), outage: Outage) { @time.add((key.0, outage.from)) }
}

// Only what people and counters sent is stored. The corrected history is worked out from it.
pub type State {
  pub garages: store.Table<Text, Design> = store.Table(),

  // By garage, time and the lane's position in the design.
  pub readings: store.Table<(Text, Moment, Int), Cars, store.OnDisk> = store.Table(),

  // Both are by garage and the count's id.
  pub counts: store.Table<(Text, Text), HandCount, store.InMemory, CountIndexes> = store.Table(),
  pub count_withdrawals: store.Table<(Text, Text), Withdrawal> = store.Table(),

  // All three are by garage and the outage's id. An outage stays as it was posted, so the time at
  // which an open one was ended is a row of its own.
  pub outages: store.Table<(Text, Text), Outage, store.InMemory, OutageIndexes> = store.Table(),
  pub outage_ends: store.Table<(Text, Text), Moment> = store.Table(),
  pub outage_withdrawals: store.Table<(Text, Text), Withdrawal> = store.Table(),
}

pub State is store.Tables { count_withdrawals as "withdrawals" }

pub const database = saved_state.Database<State>.new()

pub fn State.check_quotas(self, garage: Str) {
  if @readings.count_under(garage) > max_readings {
    fail error.conflict("a garage has at most {max_readings} readings", code: "over_quota")
  }

  if @counts.count_under(garage) > max_counts {
    fail error.conflict("a garage has at most {max_counts} hand counts", code: "over_quota")
  }

  if @outages.count_under(garage) > max_outages {
    fail error.conflict("a garage has at most {max_outages} outages", code: "over_quota")
  }
}

pub State is saved_state.Stored {
  fn rules(before: State, after: State, edit tx: Tx) {
    // A new table won't compile until it's listed here.
    State {
      garages,
      readings,
      counts,
      count_withdrawals,
      outages,
      outage_ends,
      outage_withdrawals,
    } = after

    readings_stay = readings.all_old_rows(before.readings, _ => false)
    kept_readings = tx.keeps_rule("a reading is never changed or removed", readings_stay)
    proved require kept_readings

    counts_stay = counts.all_old_rows(before.counts, _ => false)
      and count_withdrawals.all_old_rows(before.count_withdrawals, _ => false)
    kept_counts = tx.keeps_rule("a count or a withdrawal is never changed or removed", counts_stay)
    proved require kept_counts

    outages_stay = outages.all_old_rows(before.outages, _ => false)
      and outage_ends.all_old_rows(before.outage_ends, _ => false)
      and outage_withdrawals.all_old_rows(before.outage_withdrawals, _ => false)
    kept_outages = tx.keeps_rule("no row about an outage is changed or removed", outages_stay)
    proved require kept_outages

    // Ending or withdrawing an outage only takes time away from it.
    are_apart = outages.all_changes(before.outages, (key, _, posted) => {
      not (posted is some(outage) and after.overlaps_another(key, outage))
    })

    tx.guard_rule("a lane's standing outages never overlap", are_apart)

    are_recent = readings.all_changes(before.readings, (key, _, _) => key.1 >= earliest)
      and counts.all_new_values(before.counts, count => count.at, at => at >= earliest)
      and outages.all_new_values(before.outages, outage => outage.from, at => at >= earliest)
    kept_recent = tx.keeps_rule("no new reading, count or outage is dated before 2020", are_recent)
    proved require kept_recent

    shapes_stay = garages.all_changes(before.garages, (garage, stored, changed) => {
      not before.has_data(garage)
        or (stored is some(was) and changed is some(design) and design.has_shape_of(was))
    })

    kept_shapes = tx.keeps_rule("a garage with data keeps all but its capacities", shapes_stay)
    proved require kept_shapes

    tx.guard_rule(
      "garages are within their quota",
      garages.size() <= max_garages,
      message: "There are too many garages.",
    )

    // A replay panics at counts that contradict each other, so no change may leave any.
    if not tx.skips_proof {
      proved require if before.counts_agree() { after.counts_agree() }
    }
  }
}
