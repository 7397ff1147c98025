// Counters that overfill a garage.
import ../drawn { Day }
import ../history { Replay }
import ../records { Records, Sighting }
import ../samples { deck, lot }
import ./steps { steps, steps_of, totals }

test "after the last count, a garage that the counters overfill has room as soon as cars leave" {
  expect totals(steps(lot(), [(1, 0, 130), (2, 1, 10)], [])) == [100, 90]
}

test "a count of one small area doesn't keep an overfilled garage full" {
  // The counters make it 30 over capacity. The staff area is empty, as they say.
  expect totals(steps(deck(), [(1, 0, 130), (2, 1, 50)], [(3, 3, 0)])) == [100, 50, 50]
}

test "until a count can see the drift, the total just follows the gates within its bounds" (
  seed: u64,
) {
  Day { plan, layout, readings, .. } = drawn.day(seed)
  var expected = List<Int>(), total = 0, is_possible = List.filled(layout.spaces.size, true)
  var replay = Replay(Records(layout, readings, []))
  for same_time in readings.chunks_by(it => it.at) {
    total += same_time.sum(it => drawn.effect(plan, it.lane, drawn.garage) * it.cars)
    total = total.clamp(0, plan.capacity)
    expected.push(total)

    _ = replay.advance()
    for zone, cars in replay.ledger.raw {
      if not (0 <= cars <= layout.spaces[zone]) { is_possible[zone] = false }
    }
  }

  expect totals(steps_of(layout, readings, [])) == expected

  // These areas' counters were never out of bounds, and a count at the end agrees with them.
  var agreeing = List<Sighting>()
  for area, counted in layout.areas {
    if is_possible[counted.zones.first..counted.zones.end].has(false) { continue }

    agreeing.push(Sighting { at: drawn.hour(13), area, cars: replay.ledger.raw_in(area) })
    expect totals(steps_of(layout, readings, agreeing))[..expected.size] == expected
  }
}
