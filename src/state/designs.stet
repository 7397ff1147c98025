// Each garage's stored design, and when it may change.
part of state

// Fails with 404 if there's no such garage.
pub fn State.layout(self, garage: Str) -> Layout {
  claim if succeeds { @has_layout(garage, result) }

  design = error.found(@garages.get(garage))
  laid_out(garage, design) else panic("a design is checked before it's saved")
}

fn laid_out(garage: Str, design: Design) -> Layout? {
  Layout(garage, design) catch _ { return none }
}

pub spec fn State.has_layout(self, garage: Str, layout: Layout) -> Bool {
  @garages.row(garage) is some(design)
    and laid_out(garage, design) == layout
    and layout.follows(garage, design)
}

// Fails with 400 if the design is impossible. Fails with 409 if the garage has data and more than
// its capacities would change, or if its standing counts couldn't be true with the new ones.
pub fn State.set_design(edit self, garage: Str, design: Design) {
  claim if succeeds { @garages.row(garage) == design }
  claim if fails { identical(self, old self) }

  // No reading, hand count or outage is touched, and nor is another garage.
  claim identical(self, State { ..old self, garages: @garages })
  claim @garages.differs_only_at(old @garages, garage)

  // Capacities that the counts fit are never refused.
  claim if (old @garages).row(garage) is some(stored)
      and design.has_shape_of(stored)
      and laid_out(garage, design) returns some(fresh)
      and (old self).has_room_for_counts(garage, fresh) {
    succeeds
  }

  claim if (old self).counts_agree() { @counts_agree() }

  if @garages.get(garage) == design { return }
  if not @may_take(garage, design) {
    fail error.conflict(
      "Once a garage has readings, hand counts or outages, only its capacities can be changed."
    )
  }

  layout = Layout(garage, design)
  @check_room_for_counts(garage, layout)
  spec before = self
  @garages.put(garage, design)
  proof if before.counts_agree() { new_design_agrees(before, self, garage, layout) }
}

// Whether the garage's standing counts of each instant could all be true in this layout.
spec fn State.has_room_for_counts(self, garage: Str, layout: Layout) -> Bool {
  every key: (Text, Text) {
    if key.0 == garage and @standing(key) is some(seen) {
      any cars: List<Int> {
        fits(cars, layout.spaces) and @saw(garage, seen.at, cars, layout)
      }
    }
  }
}

fn State.check_room_for_counts(self, garage: Str, layout: Layout) {
  claim succeeds == @has_room_for_counts(garage, layout)

  sightings = @sightings_of(garage)
  if agreement.first_disagreement(layout, sightings) is some(at) {
    fail error.conflict(
      "the hand counts at {at} don't fit these capacities, so withdraw any that's mistaken first",
      code: "counts_disagree",
    )
  }
}

// Whether the garage's rows would still name the same areas and lanes.
fn State.may_take(self, garage: Str, design: Design) -> Bool {
  not @has_data(garage) or (@garages.get(garage) is some(stored) and design.has_shape_of(stored))
}

fn State.has_data(self, garage: Str) -> Bool {
  @readings.count_under(garage) > 0
    or @counts.count_under(garage) > 0
    or @outages.count_under(garage) > 0
}
