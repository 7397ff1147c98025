// *Bays* are an area that no lane enters or leaves, such as a few charging spaces. No counter sees
// a car go there, so their cars come from the area around them.
import ./layout { Layout }
import ./placement { Count, are_counted_alike, up_to }

// The zones inside an area, by whether a car in its own zone has to pass a counter to get there.
pub data Inside { bays: List<Size>, behind_lanes: List<Size> }

// By area.
pub fn inside_each(layout: Layout) -> List<Inside> {
  List.filled_by(layout.areas.size, area => {
    var bays = List<Size>(), behind_lanes = List<Size>(), inner = Size(area + 1)
    while inner < layout.areas[area].zones.end {
      if layout.has_lanes(inner) {
        end = layout.areas[inner].zones.end
        for zone in inner..end { behind_lanes.push(zone) }
        inner = end
      } else {
        bays.push(inner)
        inner += 1
      }
    }

    Inside { bays, behind_lanes }
  })
}

// Takes the cars that a count finds in bays from the rest of the area around them, or gives it
// those that it doesn't find. Only what that can't give or hold changes its total.
pub fn shift_for_counts(edit cars: List<Int>, layout: Layout, inside: [Inside], counts: [Count]) {
  claim cars.size == old cars.size

  before = copy cars
  var owed = List.filled(cars.size, 0)  // by area: what the ones inside it have gained
  for area in reverse 0..cars.size {
    zones = layout.areas[area].zones
    var left = owed[area]
    if left != 0 {
      for zone in [Size(area)] + inside[area].bays + inside[area].behind_lanes {
        if not are_counted_alike(counts, area, zone) { continue }
        most = if left > 0 { max(cars[zone], 0) } else { min(cars[zone] - layout.spaces[zone], 0) }
        given = up_to(left, most)
        cars[zone] -= given
        left -= given
      }
    }

    if counts.first_where(count => count.zones == zones) is some(count) {
      left = count.cars - zones.total(before)
    }

    if left != 0 and not layout.has_lanes(area) and layout.area_around(area) is some(outer) {
      owed[outer] += left
    }
  }
}
