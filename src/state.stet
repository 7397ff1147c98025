// The stored data, and the rules that it follows.
import error
import server/saved_state { Tx }
import server/store
import ./layout { Design, Layout }

pub const max_garages = 1_000

pub type State { pub garages: store.Table<Text, Design> = store.Table() }
pub State is store.Tables

pub const database = saved_state.Database<State>.new()

// Fails with 404 if there's no such garage.
pub fn State.layout(self, garage: Str) -> Layout {
  design = error.found(@garages.get(garage))
  Layout(garage, design) catch _ { panic("a design is checked before it's saved") }
}

pub State is saved_state.Stored {
  fn rules(_before: State, after: State, edit tx: Tx) {
    // A new table won't compile until it's listed here.
    State { garages } = after

    tx.guard_rule(
      "garages are within their quota",
      garages.size() <= max_garages,
      message: "There are too many garages.",
    )
  }
}
