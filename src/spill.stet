// Where the cars are that an area's own zone has no room for. Some areas inside it may have no
// lanes, so no counter sees a car go there. And a zone with no spaces only has cars *passing*
// through it, which have to be shown somewhere until the next counter counts them.
import ./bays { Inside }
import ./layout { Layout }
import ./placement { Count, are_counted_alike }

// By zone: the zones that its cars spill into, in order. First come those that a car can reach
// without passing a counter. If it has no spaces, all the others in its area follow.
pub fn targets_in(layout: Layout, inside: [Inside]) -> List<List<Size>> {
  List.filled_by(layout.areas.size, zone => {
    Inside { bays, behind_lanes } = inside[zone]
    if layout.is_pass_through(zone) { bays + behind_lanes } else { bays }
  })
}

// Whether `spilled` could move any cars. It mostly can't, and asking is quicker than its copy.
pub fn is_needed(wanted: [Int], spaces: [Int], targets: [List<Size>]) -> Bool {
  for zone, own in targets {
    if not own.is_empty() and not (0 <= wanted[zone] <= spaces[zone]) { return true }
  }

  false
}

// Evens out each zone that has too many cars, or under none, with its targets. `shown` is where the
// cars were before. None crosses the edge of a counted area.
pub fn spilled(
  wanted: [Int],
  spaces: [Int],
  targets: [List<Size>],
  shown: [Int],
  counts: [Count] = [],
) -> List<Int> {
  claim result.size == wanted.size and result.sum() == wanted.sum()

  var cars = copy wanted
  for zone in reverse 0..cars.size {
    if 0 <= cars[zone] <= spaces[zone] { continue }

    // A passing car stays where it's shown, if it can.
    open = targets[zone].filter(target => are_counted_alike(counts, zone, target))
    for target in open {
      move(edit cars, zone, target, min(cars[zone] - spaces[zone], shown[target] - cars[target]))
    }

    for target in open {
      move(edit cars, zone, target, min(cars[zone] - spaces[zone], spaces[target] - cars[target]))
      move(edit cars, target, zone, min(-cars[zone], cars[target]))
    }
  }

  // A passing car that its area has no room for also stays where it's shown.
  for zone in 0..cars.size {
    if spaces[zone] > 0 or cars[zone] <= 0 { continue }
    for host in 0..cars.size {
      if spaces[host] == 0 or not are_counted_alike(counts, zone, host) { continue }
      move(edit cars, zone, host, min(cars[zone], shown[host] - max(cars[host], 0)))
    }
  }

  cars
}

// Takes the cars that are passing in `wanted` back out of the zones where they're `shown`. One
// that's outside its area is only still passing if that area is full. Otherwise it has parked
// there, or the next reading would bring it back.
pub fn still_passing(
  shown: [Int],
  wanted: [Int],
  layout: Layout,
  targets: [List<Size>],
  counts: [Count] = [],
) -> List<Int> {
  claim result.size == shown.size and result.sum() == shown.sum()

  if not is_needed(wanted, layout.spaces, targets) { return copy shown }

  // This goes in the order of `spilled`, so that one area's cars aren't taken for another's.
  var cars = copy shown, settled = copy wanted
  for zone in reverse 0..cars.size {
    for host in targets[zone] {
      // Cars that were counted out of an empty zone have left these, whatever is shown there now.
      move(edit settled, host, zone, min(-settled[zone], settled[host]))
      take_back(edit cars, settled, layout.spaces, counts, zone, host)
    }
  }

  for zone in 0..cars.size {
    if layout.spaces[zone] > 0 or wanted[zone] <= cars[zone] { continue }
    if layout.areas[zone].zones.total(shown) < layout.capacity(zone) { continue }
    for host in 0..cars.size {
      take_back(edit cars, settled, layout.spaces, counts, zone, host)
    }
  }

  cars
}

// Moves cars that the host has beyond what's `wanted` to a zone that lacks its passing ones.
fn take_back(
  edit cars: List<Int>,
  wanted: [Int],
  spaces: [Int],
  counts: [Count],
  zone: Size,
  host: Size,
) {
  claim cars.size == old cars.size and cars.sum() == old cars.sum()

  if spaces[zone] > 0 or spaces[host] == 0 or not are_counted_alike(counts, zone, host) { return }
  move(edit cars, host, zone, min(wanted[zone] - cars[zone], cars[host] - max(wanted[host], 0)))
}

// Does nothing unless `moved` is positive.
fn move(edit cars: List<Int>, from: Size, to: Size, moved: Int) {
  claim cars.size == old cars.size and cars.sum() == old cars.sum()

  if moved <= 0 { return }
  cars[from] -= moved
  cars[to] += moved
}
