// Counts that settle the cars in an area that nobody counted.
import random
import ../drawn { Day, drive_truly, minute }
import ../drift { Drift }
import ../history { Replay }
import ../layout { Layout }
import ../pieces { Piece, find_pieces }
import ../records { Records, Sighting }
import ../samples { deck }
import ../settled { by_census, find_awaiting }
import ./steps { steps, steps_of }

// Whether there's only one way to park that makes these counts true. If there were another, a car
// could be added, removed or moved without any count noticing.
fn leave_no_choice(layout: Layout, parked: [Int], counts: [Sighting]) -> Bool {
  street = parked.size
  for from in 0..=street {
    for to in 0..=street {
      can_move = from != to
        and (from == street or parked[from] > 0)
        and (to == street or parked[to] < layout.spaces[to])
      is_unseen = counts.all(it => {
        layout.areas[it.area].zones.has(from) == layout.areas[it.area].zones.has(to)
      })

      if can_move and is_unseen { return false }
    }
  }

  true
}

// Counts a few areas, and then more until they settle the cars in all of them.
fn settling_counts(
  edit rng: random.Rng,
  layout: Layout,
  parked: [Int],
  at: Moment,
) -> List<Sighting> {
  var counts = List<Sighting>()
  while not leave_no_choice(layout, parked, counts) {
    area = rng.below(layout.areas.size)
    counts.push_unique(Sighting { at, area, cars: layout.areas[area].zones.total(parked) })
  }

  counts
}

fn pieces_of(layout: Layout, drift: Drift) -> List<Piece> {
  find_pieces(layout, drift, by_census(layout, drift.censuses))
}

fn awaiting_in(layout: Layout, drift: Drift) -> List<List<Bool>> {
  find_awaiting(layout, drift.censuses, by_census(layout, drift.censuses))
}

test "once counts settle the cars in every area, no later discrepancy is spread before them" (
  seed: u64,
) {
  Day { layout, readings, sightings, .. } = drawn.day(seed)
  var rng = random.new(seed)
  noon = drawn.hour(rng.below(12))
  parked = layout.spaces.map(spaces => Int(rng.below(spaces + 1)))
  earlier = sightings.filter(it => it.at < noon) + settling_counts(edit rng, layout, parked, noon)
  morning = Drift(layout, readings, earlier)
  all_day = Drift(layout, readings, earlier + sightings.filter(it => it.at > noon))
  periods = morning.censuses.size
  expect pieces_of(layout, all_day).filter(piece => piece.first < periods)
    == pieces_of(layout, morning)
  expect awaiting_in(layout, all_day)[..periods] == awaiting_in(layout, morning)[..periods]
}

test "a morning that the counts settle and confirm stays as it was, whatever is counted later" (
  seed: u64,
) {
  Day { layout, readings, sightings, .. } = drive_truly(seed)
  var rng = random.new(seed), replay = Replay(Records(layout, readings, []))
  var noon = minute(-1), parked = layout.spaces.map(_ => 0)
  while replay.advance() is some(at) and at < minute(60) {
    if replay.ledger.raw == replay.ledger.corrected.cars {
      (noon, parked) = (at, replay.ledger.raw)
    }
  }

  var counts =
    sightings.filter(it => it.at < noon) + settling_counts(edit rng, layout, parked, noon)
  morning = steps_of(layout, readings, counts).filter(step => step.at <= noon)
  for at in 60..65 {
    area = rng.below(layout.areas.size)
    counts.push(Sighting { at: minute(at), area, cars: rng.below(layout.capacity(area) + 1) })
  }

  expect steps_of(layout, readings, counts).filter(step => step.at <= noon) == morning
}

test "what a level's ramp missed is still spread when a count of the empty garage settles it" {
  // The ramp down missed 5 of its 20 cars. The upper level is next counted in the morning.
  readings: List<(Int, Size, Int)> = [(1, 0, 20), (2, 2, 20), (4, 3, 15), (5, 1, 20)]
  history = steps(deck(), readings, [(0, 0, 0), (3, 2, 20), (6, 0, 0), (7, 2, 0)])
  expect history.map(step => step.corrected[2]) == [0, 0, 20, 20, 0, 0, 0, 0]
}
