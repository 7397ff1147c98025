// A car is *passing* while it's in a zone that has no spaces, as it is between a gate that leads to
// the garage itself and a level's ramp. This module has all that happens to such a car:
//
// 1. A gate counts it in. The Ledger's `unbounded` numbers keep it in that zone until a ramp or a
//    gate counts it out.
// 2. The corrected numbers can't keep it there, so `shown_in_hosts` puts it in a zone with room.
// 3. At times the Ledger starts afresh from the corrected numbers. `taken_back` then returns the
//    car to its own zone, so that the ramp still finds it there.
// 4. If a counter misses it, it would be passing for good. `clear_unfound` removes it once every
//    level has been counted without finding it.
import ./bays { Inside }
import ./layout { Layout }
import ./placement { Count, Placement, are_counted_alike, matches, nearest_total }

pub type Passing {
  inside: List<Inside>,  // by area
  spills: List<Spill>,   // the innermost first, so that one area's cars aren't taken for another's
  lobbies: List<Lobby>,
  still_true: List<Count> = [],  // counts of areas with lanes in a lobby, since a car last moved
}

// A zone, and the *hosts* that show the cars that it has no room for, in order. Its bays come
// first. If it has no spaces, all the other zones of its area follow.
data Spill { zone: Size, hosts: List<Size> }

pub fn Passing.new(layout: Layout) -> Passing {
  inside = bays.inside_each(layout)
  var spills = List<Spill>()
  for zone, inner in reverse inside {
    hosts = if layout.is_pass_through(zone) { inner.bays + inner.behind_lanes } else { inner.bays }
    if not hosts.is_empty() { spills.push(Spill { zone, hosts }) }
  }

  Passing { inside, spills, lobbies: lobbies_in(layout) }
}

// No level has failed to find more cars than are still passing.
pub fn Passing.begin_instant(edit self, unbounded: [Int]) {
  for edit lobby in @lobbies {
    passing = max(unbounded[lobby.zone], 0)
    for edit level in lobby.levels { level.unfound = min(level.unfound, passing) }
  }
}

// After cars have moved, brings the corrected numbers as near to the unbounded ones as the spaces
// allow.
pub fn Passing.follow_traffic(
  edit self,
  layout: Layout,
  edit corrected: Placement,
  unbounded: [Int],
) {
  proved require corrected.counts == [] and unbounded.size == corrected.spaces.size
  claim corrected.spaces == old corrected.spaces and corrected.counts == []
  claim corrected.cars.sum() == nearest_total(unbounded, corrected.spaces)

  @still_true.clear()
  if @needs_hosts(layout, unbounded) {
    corrected.approach(@shown_in_hosts(layout, unbounded, corrected.cars))
  } else {
    corrected.approach(unbounded)
  }
}

// Brings `counted` as near to `estimated` as its hand counts allow. `shown` is where the cars were
// before. Returns the unbounded numbers to go on from.
pub fn Passing.follow_counts(
  edit self,
  layout: Layout,
  edit counted: Placement,
  take estimated: List<Int>,
  shown: [Int],
) -> List<Int> {
  claim counted.spaces == old counted.spaces and matches(counted.cars, old counted.counts)
  claim result.size == counted.cars.size and result.sum() == counted.cars.sum()

  fresh = copy counted.counts
  wanted = @clear_unfound(fresh, estimated)
  counted.add_counts(@counts_that_hold_with(layout, fresh))
  @remember(layout, fresh)

  with_lanes = counted.counts.filter(count => layout.has_lanes(count.zones.first))
  var parked = @shown_in_hosts(layout, wanted, shown, with_lanes)
  bays.shift_for_counts(edit parked, layout, @inside, counted.counts)
  counted.approach(parked)
  @taken_back(layout, wanted, counted.cars, counted.counts)
}

// Whether `shown_in_hosts` could move any cars. It mostly can't, and asking is quicker than its
// copy.
fn Passing.needs_hosts(self, layout: Layout, wanted: [Int]) -> Bool {
  @spills.any(spill => not (0 <= wanted[spill.zone] <= layout.spaces[spill.zone]))
}

// Evens out each zone that has too many cars, or under none, with its hosts. `shown` is where the
// cars were before. None crosses the edge of a counted area.
fn Passing.shown_in_hosts(
  self,
  layout: Layout,
  wanted: [Int],
  shown: [Int],
  counts: [Count] = [],
) -> List<Int> {
  claim result.size == wanted.size and result.sum() == wanted.sum()

  spaces = layout.spaces
  var cars = copy wanted
  for spill in @spills {
    zone = spill.zone
    if 0 <= cars[zone] <= spaces[zone] { continue }

    // A passing car stays where it's shown, if it can.
    open = spill.hosts.filter(host => are_counted_alike(counts, zone, host))
    for host in open {
      move(edit cars, zone, host, min(cars[zone] - spaces[zone], shown[host] - cars[host]))
    }

    for host in open {
      move(edit cars, zone, host, min(cars[zone] - spaces[zone], spaces[host] - cars[host]))
      cover_shortfall(edit cars, zone, host)
    }
  }

  // A passing car that its area has no room for also stays where it's shown.
  for zone in 0..cars.size {
    if not layout.is_pass_through(zone) or cars[zone] <= 0 { continue }
    for host in 0..cars.size {
      if not can_show_passing(layout, counts, zone, host) { continue }
      move(edit cars, zone, host, min(cars[zone], shown[host] - max(cars[host], 0)))
    }
  }

  cars
}

// Takes the cars that are passing in `wanted` back out of the zones where they're `shown`.
pub fn Passing.taken_back(
  self,
  layout: Layout,
  wanted: [Int],
  shown: [Int],
  counts: [Count] = [],
) -> List<Int> {
  claim result.size == shown.size and result.sum() == shown.sum()

  if not @needs_hosts(layout, wanted) { return copy shown }

  var cars = copy shown, own_cars = copy wanted
  for spill in @spills {
    for host in spill.hosts {
      cover_shortfall(edit own_cars, spill.zone, host)
      if can_show_passing(layout, counts, spill.zone, host) {
        take_from_host(edit cars, own_cars, spill.zone, host)
      }
    }
  }

  // A car that's shown outside its area is only still passing if that area is full. Otherwise it
  // has parked there, or the next reading would bring it back.
  for zone in 0..cars.size {
    if not layout.is_pass_through(zone) or wanted[zone] <= cars[zone] { continue }
    if layout.areas[zone].zones.total(shown) < layout.capacity(zone) { continue }
    for host in 0..cars.size {
      if can_show_passing(layout, counts, zone, host) {
        take_from_host(edit cars, own_cars, zone, host)
      }
    }
  }

  cars
}

fn can_show_passing(layout: Layout, counts: [Count], zone: Size, host: Size) -> Bool {
  layout.is_pass_through(zone)
    and not layout.is_pass_through(host)
    and are_counted_alike(counts, zone, host)
}

// Cars that were counted out of an empty zone have left its hosts.
fn cover_shortfall(edit cars: List<Int>, zone: Size, host: Size) {
  claim cars.size == old cars.size and cars.sum() == old cars.sum()

  move(edit cars, host, zone, min(-cars[zone], cars[host]))
}

// Moves cars that the host has beyond its own to a zone that lacks its passing ones.
fn take_from_host(edit cars: List<Int>, own_cars: [Int], zone: Size, host: Size) {
  claim cars.size == old cars.size and cars.sum() == old cars.sum()

  move(edit cars, host, zone, min(own_cars[zone] - cars[zone], cars[host] - max(own_cars[host], 0)))
}

// Does nothing unless `moved` is positive.
fn move(edit cars: List<Int>, from: Size, to: Size, moved: Int) {
  claim cars.size == old cars.size and cars.sum() == old cars.sum()

  if moved <= 0 { return }
  cars[from] -= moved
  cars[to] += moved
}

// A zone with no spaces, from which ramps lead to levels. A count of one level only shows the
// lobby's cars on another. So the levels' counts are put together, though attendants make them one
// at a time.
data Lobby { zone: Size, levels: List<Level> }

// Spaces that a car can move among without passing a counter. So it takes counts of all of them at
// one instant to show that it isn't there.
data Level {
  zones: List<Size>,
  has_ramps: Bool,  // It's false of one level at most, where the lobby's cars can park unseen.

  // The cars that were passing at its latest count, and have been ever since. Those that came later
  // are taken to have moved on first.
  unfound: Int = 0,
}

fn lobbies_in(layout: Layout) -> List<Lobby> {
  var lobbies = List<Lobby>()
  for zone, area in layout.areas {
    if not layout.is_pass_through(zone) { continue }

    inner = List.filled_by(area.zones.end - zone - 1, n => Size(zone + 1 + n))
    is_lobby = layout.lanes.any(lane => lane.from == zone or lane.to == zone)
      and inner.any(it => layout.has_lanes(it))
    if not is_lobby { continue }

    with_spaces = inner.filter(it => not layout.is_pass_through(it))
    by_level = with_spaces.group_by(it => level_of(layout, it))
    own = level_of(layout, zone)
    levels = by_level.map((level, zones) => Level { zones, has_ramps: level != own })
    lobbies.push(Lobby { zone, levels })
  }

  lobbies
}

// The innermost area with lanes that the zone is in.
fn level_of(layout: Layout, zone: Size) -> Size? {
  layout.areas.find_last_where(area => area.zones.has(zone) and layout.has_lanes(area.zones.first))
}

// Returns these cars, by zone, without the passing ones that no level's count has found.
fn Passing.clear_unfound(edit self, counts: [Count], take cars: List<Int>) -> List<Int> {
  for edit lobby in @lobbies {
    // A count that includes the lobby sees its cars, wherever they are.
    if is_counted(lobby.zone, counts) { continue }

    unfound = lobby.take_unfound(counts, max(cars[lobby.zone], 0))
    cars[lobby.zone] -= unfound

    // They may have parked on a level without ramps. Its count then moves any that aren't there.
    for level in lobby.levels {
      if not level.has_ramps and level.is_covered_by(counts) { cars[level.zones[0]] += unfound }
    }
  }

  cars
}

// Returns how many of the passing cars have been there since before each level's latest count.
fn Lobby.take_unfound(edit self, counts: [Count], passing: Int) -> Int {
  for edit level in @levels {
    if level.is_covered_by(counts) { level.unfound = passing }
  }

  unfound = @levels.map(level => level.unfound).min() else panic("a lobby has a level")
  for edit level in @levels { level.unfound -= unfound }
  unfound
}

fn Level.is_covered_by(self, counts: [Count]) -> Bool {
  @zones.all(zone => is_counted(zone, counts))
}

fn is_counted(zone: Size, counts: [Count]) -> Bool { counts.any(count => count.zones.has(zone)) }

// The earlier counts of other areas that are still true, so that no passing car is shown there.
fn Passing.counts_that_hold_with(self, layout: Layout, counts: [Count]) -> List<Count> {
  // A count of bays has to be free to move cars to the other areas.
  if not counts.any(count => layout.has_lanes(count.zones.first)) { return [] }

  @still_true.filter(earlier => is_apart(earlier, counts))
}

fn Passing.remember(edit self, layout: Layout, counts: [Count]) {
  @still_true.retain(earlier => is_apart(earlier, counts))
  for count in counts {
    area = count.zones.first
    is_in_lobby = @lobbies.any(lobby => lobby.zone < area < layout.areas[lobby.zone].zones.end)
    if is_in_lobby and layout.has_lanes(area) { @still_true.push(count) }
  }
}

fn is_apart(earlier: Count, counts: [Count]) -> Bool {
  not counts.any(count => count.zones.overlaps(earlier.zones))
}
