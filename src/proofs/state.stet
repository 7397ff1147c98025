// Why the standing counts always agree: the cars that make some counts true do so for any part of
// them.
part of state

// Withdrawing counts can't make the others disagree.
proof fn fewer_counts_agree(before: State, after: State) {
  spec has_nothing_new = every key: (Text, Text) {
    if after.standing(key) is some(seen) {
      before.standing(key) == seen and after.garages.row(key.0) == before.garages.row(key.0)
    }
  }

  claim if has_nothing_new and before.counts_agree() { after.counts_agree() }

  if has_nothing_new and before.counts_agree() {
    prove every key: (Text, Text) {
      if after.standing(key) is some(seen) { after.agrees_at(key.0, seen.at) }
    }
  }
}

// A new count only has to agree with those of its own garage and instant.
proof fn one_more_agrees(
  before: State,
  after: State,
  layout: Layout,
  added: (Text, Text),
  at: Moment,
  together: [Sighting],
) {
  require before.counts_agree(), after.has_layout(added.0, layout), agree_at(layout, together, at)
  require identical(after.garages, before.garages), after.counts.row(added)?.at == at
  require every key: (Text, Text) { key == added or after.standing(key) == before.standing(key) }
  require every key: (Text, Text) {
    if key.0 == added.0 and after.standing(key) is some(seen) and seen.at == at {
      together.has(seen)
    }
  }

  claim after.counts_agree()

  prove after.agrees_at(added.0, at)

  prove every key: (Text, Text) {
    if after.standing(key) is some(seen) { after.agrees_at(key.0, seen.at) }
  }
}

// Any of a garage's standing counts agree, in any order.
proof fn any_of_them_agree(state: State, garage: Str, layout: Layout, sightings: [Sighting]) {
  require state.counts_agree(), state.has_layout(garage, layout)
  require every seen in sightings {
    any key: (Text, Text) { key.0 == garage and state.standing(key) == seen }
  }

  claim every seen in sightings { agree_at(layout, sightings, seen.at) }
}

// A new design only has to have room for the counts of its own garage.
proof fn new_design_agrees(before: State, after: State, garage: Str, layout: Layout) {
  require before.counts_agree(), before.has_room_for_counts(garage, layout)
  require after.has_layout(garage, layout), after.garages.differs_only_at(before.garages, garage)
  require every key: (Text, Text) { after.standing(key) == before.standing(key) }
  claim after.counts_agree()

  prove every key: (Text, Text) {
    if after.standing(key) is some(seen) { after.agrees_at(key.0, seen.at) }
  }
}

// If nothing is posted in between, the old capacities are accepted again, and all that's stored is
// then as it was. Nothing calls this, which is only here for its claim.
pub fn puts_back(before: State, garage: Str, stored: Design, corrected: Design) -> ProofOnly<Bool> {
  proved require before.counts_agree() and before.garages.row(garage) == stored
  claim result

  if laid_out(garage, stored) is none or not corrected.has_shape_of(stored) {
    return proof_only(true)
  }

  var state = copy before

  // allow(lost-edit): it's a dry run
  state.set_design(garage, corrected) catch _ { return proof_only(true) }
  state.set_design(garage, stored) catch _ { return proof_only(false) }
  proof_only(
    identical(state, State { ..before, garages: state.garages })
      and every id: Text { state.garages.row(id) == before.garages.row(id) }
  )
}
