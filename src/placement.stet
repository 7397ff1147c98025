// How many cars are in each zone at one instant. A Placement can't be over capacity, below zero or
// at odds with the hand counts of that instant, however it was worked out.
part proofs/placement

import ./layout { Span }

// An attendant saw this many cars in these zones.
pub data Count { zones: Span, cars: Int }

// Whether a car could go from one zone to the other, and leave all of the counts true.
pub fn are_counted_alike(counts: [Count], zone: Size, other: Size) -> Bool {
  counts.all(count => count.zones.has(zone) == count.zones.has(other))
}

pub spec fn fits(cars: [Int], spaces: [Int]) -> Bool {
  cars.size == spaces.size and every zone in 0..cars.size { 0 <= cars[zone] <= spaces[zone] }
}

pub spec fn matches(cars: [Int], counts: [Count]) -> Bool {
  every count in counts {
    count.zones.end <= cars.size and cars[count.zones.first..count.zones.end].sum() == count.cars
  }
}

// Whether there's any way to park cars in these spaces that makes all of the counts true.
pub spec fn can_be_true(spaces: [Int], counts: [Count]) -> Bool {
  any cars: List<Int> { fits(cars, spaces) and matches(cars, counts) }
}

// Of any two counted areas, one is inside the other or else they're apart.
pub spec fn are_nested(counts: [Count]) -> Bool {
  every one in counts {
    every other in counts {
      not (one.zones.first < other.zones.first < one.zones.end < other.zones.end)
    }
  }
}

pub type Placement {
  pub readonly spaces: List<Int>,
  pub readonly counts: List<Count>,
  pub readonly cars: List<Int>,
}
  claim fits(@cars, @spaces)
  claim matches(@cars, @counts)

// Returns none unless the cars fit the spaces and match the counts.
pub fn Placement.checked(spaces: [Int], counts: [Count], cars: [Int]) -> Placement? {
  claim (result is not none) == (fits(cars, spaces) and matches(cars, counts))
  claim if result is some(found) {
    found.spaces == spaces and found.counts == counts and found.cars == cars
  }

  if cars.size != spaces.size { return none }
  for zone, here in cars {
    if not (0 <= here <= spaces[zone]) { return none }
  }

  for count in counts {
    if count.zones.end > cars.size or count.zones.total(cars) != count.cars { return none }
  }

  Placement { spaces, counts, cars }
}

// Returns one way in which all of these counts can be true together, or none if there's no way.
pub fn Placement.matching(spaces: [Int], counts: [Count]) -> Placement? {
  claim if result is some(found) { found.spaces == spaces and found.counts == counts }
  claim if are_nested(counts) { (result is not none) == can_be_true(spaces, counts) }

  // Inner areas come first. What an area has beyond them goes in its zones that aren't pinned yet.
  var cars = List.filled(spaces.size, 0), most = copy spaces
  by_size = counts.sorted_by(count => count.zones.end - count.zones.first)
  spec is_possible = are_nested(counts) and can_be_true(spaces, counts)
  proof if is_possible { starts_open(spaces, counts, by_size, cars) }
  for done, count in by_size {
    // Some way to make all the counts true still lies between `cars` and `most`.
    invariant if is_possible { can_be_finished(spaces, by_size, cars, most) }

    spec (cars_before, most_before) = (cars, most)
    pin(edit cars, edit most, count)
    proof if is_possible {
      stays_open(spaces, by_size, done, cars_before, most_before, cars, most)
    }
  }

  proof if is_possible { ends_true(spaces, by_size, cars, most) }
  Placement.checked(spaces, counts, cars)
}

// Each zone may end up with anything from `cars` to `most`. This fills the count's zones in order
// until it's met, and *pins* them, which leaves them no further room.
fn pin(edit cars: List<Int>, edit most: List<Int>, count: Count) {
  proved require cars.size == most.size
  claim pins(count, old cars, old most, cars, most)

  Span { first, end } = count.zones
  var unplaced = count.cars - count.zones.total(cars)
  for zone in first..end {
    invariant unplaced == count.cars - cars[first..end].sum()

    invariant if has_room(count, old cars, old most) {
      is_between(old cars, cars, old most)
        and 0 <= unplaced <= (old most)[zone..end].sum() - (old cars)[zone..end].sum()
    }

    added = min(unplaced, most[zone] - cars[zone])
    cars[zone] += added
    most[zone] = cars[zone]
    unplaced -= added
  }
}

// The new counts can be true together, and are of areas that none of its own overlaps.
pub fn Placement.add_counts(edit self, more: [Count]) {
  claim @spaces == old @spaces and @counts == old @counts + more

  if more.is_empty() { return }
  self = Placement.matching(@spaces, @counts + more) else panic("counts of separate areas agree")
}

// The counts were only true of their own instant.
pub fn Placement.drop_counts(edit self) {
  claim @counts == [] and @cars == old @cars and @spaces == old @spaces

  @counts = []
}

// Gets as near to `wanted` as the spaces and the counts allow. A car that has no room where it's
// wanted stays where it was, or takes the first free space, so the total only differs from the one
// that's wanted if a count or the size of the whole garage says so.
pub fn Placement.approach(edit self, wanted: [Int]) {
  require wanted.size == @cars.size
  claim @spaces == old @spaces and @counts == old @counts
  claim if @counts == [] { @cars.sum() == nearest_total(wanted, @spaces) }

  @move_toward(wanted)
  @add_toward(wanted)
}

fn Placement.move_toward(edit self, wanted: [Int]) {
  proved require wanted.size == @cars.size
  claim @spaces == old @spaces and @counts == old @counts

  for from in 0..wanted.size {
    if @surplus(from, wanted) <= 0 { continue }
    for to in 0..wanted.size {
      moved = min(@surplus(from, wanted), -@surplus(to, wanted))
      if moved > 0 and are_counted_alike(@counts, from, to) { @move(from, to, moved) }
    }
  }
}

// Adds or removes cars, which only the zones that nobody counted can do.
fn Placement.add_toward(edit self, wanted: [Int]) {
  proved require wanted.size == @cars.size
  claim @spaces == old @spaces and @counts == old @counts
  claim if @counts == [] { @cars.sum() == nearest_total(wanted, @spaces) }

  var missing = 0
  for zone in 0..wanted.size {
    invariant if @counts == [] { missing == wanted[..zone].sum() - @cars[..zone].sum() }

    if not @is_counted(zone) { missing += wanted[zone] - @cars[zone] }
  }

  // Serve the zones that want the change first, and then any that can take it.
  for zone in 0..wanted.size {
    lacking = -@surplus(zone, wanted)
    if not @is_counted(zone) { missing -= @add(zone, up_to(missing, lacking)) }
  }

  for zone in 0..wanted.size {
    invariant if @counts == [] { missing == wanted.sum() - @cars.sum() }
    invariant if @counts == [] and missing > 0 { @cars[..zone] == @spaces[..zone] }
    invariant if @counts == [] and missing < 0 {
      every done in 0..zone { @cars[done] == 0 }
    }

    if not @is_counted(zone) { missing -= @add(zone, missing) }
  }
}

pub spec fn nearest_total(wanted: [Int], spaces: [Int]) -> Int {
  max(0, min(wanted.sum(), spaces.sum()))
}

// As much of `amount` as lies between 0 and `limit`, which may be negative.
pub fn up_to(amount: Int, limit: Int) -> Int { amount.clamp(min(limit, 0), max(limit, 0)) }

// How many more cars the zone has than the nearest possible number to the one that's wanted.
fn Placement.surplus(self, zone: Size, wanted: [Int]) -> Int {
  @cars[zone] - wanted[zone].clamp(0, @spaces[zone])
}

fn Placement.is_counted(self, zone: Size) -> Bool { @counts.any(count => count.zones.has(zone)) }

fn Placement.move(edit self, from: Size, to: Size, cars: Int) {
  proved require from < @cars.size and to < @cars.size and from != to
  proved require 0 <= cars <= @cars[from] and @cars[to] + cars <= @spaces[to]
  proved require every count in @counts { count.zones.has(from) == count.zones.has(to) }
  claim @spaces == old @spaces and @counts == old @counts

  @cars[from] -= cars
  @cars[to] += cars
}

// Adds as many of these cars as fit, or removes them if it's negative. Returns how many it added.
fn Placement.add(edit self, zone: Size, cars: Int) -> Int {
  proved require zone < @cars.size and not @is_counted(zone)
  claim @spaces == old @spaces and @counts == old @counts
  claim result == cars.clamp(-old @cars[zone], @spaces[zone] - old @cars[zone])
  claim @cars == (old @cars).with_item_at(zone, old @cars[zone] + result)

  added = cars.clamp(-@cars[zone], @spaces[zone] - @cars[zone])
  @cars[zone] += added
  added
}
