// Garages that the tests share.
import ./layout { AreaDesign, Design, LaneDesign, Layout }

pub fn new_area(id: Str, capacity: Int, inside: Str? = none) -> AreaDesign {
  var area = AreaDesign { id, capacity, inside: none }
  if inside is some(outer) { area.inside = outer }
  area
}

pub fn new_lane(id: Str, from: Str, to: Str) -> LaneDesign { LaneDesign { id, from, to } }

// An entrance to this place, and an exit from it.
pub fn gates(place: Str) -> List<LaneDesign> {
  [new_lane("in", "outside", place), new_lane("out", place, "outside")]
}

// A flat lot. Its lanes are 0 in and 1 out.
pub fn lot_design(id: Str = "lot", capacity: Int = 100) -> Design {
  Design { capacity, lanes: gates(id) }
}

// The garage of README.md. Its lanes are 0 in, 1 out, 2 up and 3 down.
pub fn north_design(capacity: Int = 100, lower: Int = 60, upper: Int = 40) -> Design {
  Design {
    capacity,
    areas: [new_area("lower", lower), new_area("upper", upper)],
    lanes: gates("lower") + [new_lane("up", "lower", "upper"), new_lane("down", "upper", "lower")],
  }
}

// Two levels, with a fenced area on the upper one. Its zones are 0 deck, which has no spaces of its
// own, 1 lower, 2 upper and 3 staff. Its lanes are 0 in, 1 out, 2 up, 3 down, 4 staff-in and
// 5 staff-out.
pub fn deck_design() -> Design {
  var design = north_design()
  design.areas.insert(0, new_area("staff", 10, inside: "upper"))
  design.lanes.push(new_lane("staff-in", "upper", "staff"))
  design.lanes.push(new_lane("staff-out", "staff", "upper"))
  design
}

pub fn lot() -> Layout { Layout("lot", lot_design()) }

pub fn deck() -> Layout { Layout("deck", deck_design()) }
