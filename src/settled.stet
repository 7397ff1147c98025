// What the hand counts of one instant say of the areas that nobody counted.
import ./layout { Layout }

// The fewest and the most cars that an area could hold.
data Bounds { fewest: Int, most: Int }

// By area: its cars, if every way of parking that makes the counts true gives it the same number.
// `counted` is by area too, and `outers` has the area around each.
pub fn cars_in(layout: Layout, outers: [Size?], counted: [Int?]) -> List<Int?> {
  // From the inside out, each area holds what's in its own spaces and in the areas inside it.
  var of_parts = layout.spaces.map(spaces => Bounds { fewest: 0, most: spaces })
  var bounds = copy of_parts
  for area in reverse 0..bounds.size {
    bounds[area] = if counted[area] is some(cars) {
      Bounds { fewest: cars, most: cars }
    } else {
      of_parts[area]
    }

    if outers[area] is some(outer) {
      of_parts[outer].fewest += bounds[area].fewest
      of_parts[outer].most += bounds[area].most
    }
  }

  // From the outside in, each holds what the rest of the area around it leaves over.
  for area in 0..bounds.size {
    outer = outers[area] else continue
    if counted[area] is not none { continue }

    Bounds { fewest, most } = bounds[area]
    bounds[area] = Bounds {
      fewest: max(fewest, bounds[outer].fewest - (of_parts[outer].most - most)),
      most: min(most, bounds[outer].most - (of_parts[outer].fewest - fewest)),
    }
  }

  bounds.map(it => if it.fewest == it.most { some(it.most) } else { none })
}
