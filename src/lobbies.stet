// A *lobby* is a zone with no spaces, from which ramps lead to levels. A car that its exit missed
// seems to be still passing through it, and a count of one level only shows that car on another. So
// this module puts the levels' counts together, though attendants make them one at a time.
import ./layout { Layout }
import ./ledger { Passage }
import ./placement { Count }

// Spaces that a car can move among without passing a counter. So it takes counts of all of them at
// one instant to show that it isn't there.
data Level {
  zones: List<Size>,
  has_ramps: Bool,  // It's false of one level at most, where the lobby's cars can park unseen.

  // The cars that were passing at its latest count, and have been ever since. Those that came later
  // are taken to have moved on first.
  unfound: Int = 0,
}

data Lobby { zone: Size, levels: List<Level> }

pub type Lobbies {
  all: List<Lobby>,
  still_true: List<Count> = [],  // counts of areas with lanes inside them, since a car last moved
}

pub fn Lobbies.new(layout: Layout) -> Lobbies {
  var all = List<Lobby>()
  for zone, area in layout.areas {
    inner = List.filled_by(area.zones.end - zone - 1, n => Size(zone + 1 + n))
    is_lobby = layout.spaces[zone] == 0
      and layout.lanes.any(lane => lane.from == zone or lane.to == zone)
      and inner.any(it => layout.has_lanes(it))
    if not is_lobby { continue }

    by_level = inner.filter(it => layout.spaces[it] > 0).group_by(it => level_of(layout, it))
    own = level_of(layout, zone)
    levels = by_level.map((level, zones) => Level { zones, has_ramps: level != own })
    all.push(Lobby { zone, levels })
  }

  Lobbies { all }
}

// The innermost area with lanes that the zone is in.
fn level_of(layout: Layout, zone: Size) -> Size? {
  layout.areas.find_last_where(area => area.zones.has(zone) and layout.has_lanes(area.zones.first))
}

// Call it at each instant, with the Ledger's `unbounded` from before the passages.
pub fn Lobbies.watch(edit self, unbounded: [Int], passages: [Passage]) {
  for edit lobby in @all {
    passing = max(unbounded[lobby.zone], 0)
    for edit level in lobby.levels { level.unfound = min(level.unfound, passing) }
  }

  if passages.any(passage => passage.has_cars()) { @still_true.clear() }
}

// Notes the counts of one instant, and returns the earlier ones of other areas that hold with them.
pub fn Lobbies.join(edit self, layout: Layout, counts: [Count]) -> List<Count> {
  @still_true.retain(earlier => not counts.any(count => count.zones.overlaps(earlier.zones)))

  // A count of an area without lanes has to be free to move cars to the others.
  with_lanes = counts.filter(count => layout.has_lanes(count.zones.first))
  if with_lanes.is_empty() { return [] }

  earlier = copy @still_true
  @still_true.extend(with_lanes.filter(count => @all.any(lobby => lobby.leads_to(layout, count))))
  earlier
}

// Notes the counts of one instant, and takes the passing cars that no level's count has found out
// of `unseen`, which is what the Ledger's zones are about to gain.
pub fn Lobbies.clear_unfound(edit self, counts: [Count], unbounded: [Int], edit unseen: List<Int>) {
  for edit lobby in @all {
    // A count that includes the lobby sees its cars, wherever they are.
    if is_counted(lobby.zone, counts) { continue }

    unfound = lobby.take_unfound(counts, max(unbounded[lobby.zone] + unseen[lobby.zone], 0))
    unseen[lobby.zone] -= unfound

    // They may have parked on a level without ramps. Its count then moves any that aren't there.
    for level in lobby.levels {
      if not level.has_ramps and level.is_covered_by(counts) { unseen[level.zones[0]] += unfound }
    }
  }
}

// Returns how many of the passing cars have been there since before each level's latest count.
fn Lobby.take_unfound(edit self, counts: [Count], passing: Int) -> Int {
  for edit level in @levels {
    if level.is_covered_by(counts) { level.unfound = passing }
  }

  unfound = @levels.map(level => level.unfound).min() else panic("a lobby has a level")
  for edit level in @levels { level.unfound -= unfound }
  unfound
}

fn Lobby.leads_to(self, layout: Layout, count: Count) -> Bool {
  @zone < count.zones.first < layout.areas[@zone].zones.end
}

fn Level.is_covered_by(self, counts: [Count]) -> Bool {
  @zones.all(zone => is_counted(zone, counts))
}

fn is_counted(zone: Size, counts: [Count]) -> Bool { counts.any(count => count.zones.has(zone)) }
