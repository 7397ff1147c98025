// Garages that the tests share.
import json
import ./layout { Design, Layout }

// A flat lot. Its lanes are 0 in and 1 out.
pub const lot_design = """
  \{"capacity": 100, "lanes": [
    \{"id": "in", "from": "outside", "to": "lot"}, \{"id": "out", "from": "lot", "to": "outside"}]}
  """

// Two levels, with a fenced area on the upper one. Its zones are 0 deck, which has no spaces of its
// own, 1 lower, 2 upper and 3 staff. Its lanes are 0 in, 1 out, 2 up, 3 down, 4 staff-in and
// 5 staff-out.
pub const deck_design = """
  \{"capacity": 100,
   "areas": [
    \{"id": "staff", "capacity": 10, "inside": "upper"},
    \{"id": "lower", "capacity": 60}, \{"id": "upper", "capacity": 40}],
   "lanes": [
    \{"id": "in", "from": "outside", "to": "lower"}, \{"id": "out", "from": "lower", "to": "outside"},
    \{"id": "up", "from": "lower", "to": "upper"}, \{"id": "down", "from": "upper", "to": "lower"},
    \{"id": "staff-in", "from": "upper", "to": "staff"},
    \{"id": "staff-out", "from": "staff", "to": "upper"}]}
  """

pub fn layout_of(garage: Str, design: Str) -> Layout { Layout(garage, json.decode<Design>(design)) }

pub fn lot() -> Layout { layout_of("lot", lot_design) }

pub fn deck() -> Layout { layout_of("deck", deck_design) }
