// The stored data, and the rules that it follows.
import error
import server/saved_state { Tx }
import server/store
import ./layout { Design, Layout }

const max_garages = 1_000
const max_readings = 5_000_000  // for each garage

pub type Cars = Int where 0 <= it <= layout.max_capacity

// Only what people and counters sent is stored. The corrected history is worked out from it.
pub type State {
  pub garages: store.Table<Text, Design> = store.Table(),

  // By garage, time and the lane's position in the design.
  pub readings: store.Table<(Text, Moment, Int), Cars, store.OnDisk> = store.Table(),
}

pub State is store.Tables

pub const database = saved_state.Database<State>.new()

// Fails with 404 if there's no such garage.
pub fn State.layout(self, garage: Str) -> Layout {
  design = error.found(@garages.get(garage))
  Layout(garage, design) catch _ { panic("a design is checked before it's saved") }
}

fn State.has_data(self, garage: Str) -> Bool { @readings.count_under(garage) > 0 }

pub fn State.check_quotas(self, garage: Str) {
  if @readings.count_under(garage) > max_readings {
    fail error.conflict("a garage has at most {max_readings} readings", code: "over_quota")
  }
}

pub State is saved_state.Stored {
  fn rules(before: State, after: State, edit tx: Tx) {
    // A new table won't compile until it's listed here.
    State { garages, readings } = after

    readings_stay = readings.all_old_rows(before.readings, _ => false)
    kept_readings = tx.keeps_rule("a reading is never changed or removed", readings_stay)
    proved require kept_readings

    tx.guard_rule(
      "a garage with data keeps its design",
      garages.all_changes(before.garages, (garage, _, _) => not before.has_data(garage)),
      message: "A garage can't be changed once it has readings or hand counts.",
    )

    tx.guard_rule(
      "garages are within their quota",
      garages.size() <= max_garages,
      message: "There are too many garages.",
    )
  }
}
