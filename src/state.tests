// These tests break each rule in `State.rules` on purpose. The routes never do, so nothing else
// would notice if a rule were weakened or removed.

const design = Design { capacity: 10, lanes: [] }
const noon = earliest + 12h
const count = HandCount { area: 0, at: noon, cars: 5, by: "ann" }
const outage = Outage { lane: 0, from: noon, to: none }

// Returns whether the rules allow this edit. The garage "new" has no data, "read" has a reading,
// "counted" has a count that was withdrawn, and "down" has an outage that was ended after an hour
// and one that was withdrawn.
fn is_allowed(make_edit: fn(edit State)) -> Bool {
  var before = State {}
  for garage in ["new", "read", "counted", "down"] { before.garages.insert(garage, design) }
  before.readings.insert(("read", noon, 0), 5)
  before.counts.insert(("counted", "1"), count)
  before.count_withdrawals.insert(("counted", "1"), Withdrawal { at: noon, by: "ann" })
  for id in ["ended", "withdrawn"] { before.outages.insert(("down", id), outage) }
  before.outage_ends.insert(("down", "ended"), noon + 1h)
  before.outage_withdrawals.insert(("down", "withdrawn"), Withdrawal { at: noon, by: "office" })

  var after = copy before, tx = saved_state.fake_tx("ann", noon)
  make_edit(edit after)
  saved_state.run_rules(before, after, edit tx)
  tx.broken_rule is none
}

test "a reading is never changed or removed" {
  expect is_allowed(state => state.readings.put(("read", noon, 1), 6))
  expect not is_allowed(state => state.readings.put(("read", noon, 0), 6))
  expect not is_allowed(state => state.readings.remove(("read", noon, 0)))
}

test "a count or a withdrawal is never changed or removed" {
  expect is_allowed(state => state.counts.put(("counted", "2"), count))
  expect not is_allowed(state => state.counts.put(("counted", "1"), HandCount { ..count, cars: 6 }))
  expect not is_allowed(state => state.counts.remove(("counted", "1")))
  expect not is_allowed(state => state.count_withdrawals.remove(("counted", "1")))
}

test "no row about an outage is changed or removed" {
  expect not is_allowed(state => state.outages.put(("down", "ended"), Outage { ..outage, lane: 1 }))
  expect not is_allowed(state => state.outages.remove(("down", "ended")))
  expect not is_allowed(state => state.outage_ends.put(("down", "ended"), noon + 2h))
  expect not is_allowed(state => state.outage_withdrawals.remove(("down", "withdrawn")))
}

test "a lane's standing outages never overlap" {
  (added, is_apart) = each(
    (Outage { ..outage, from: noon + 1h }, true),
    (Outage { ..outage, from: noon + 1h - 1us }, false),
    (Outage { ..outage, from: noon - 1h, to: noon }, true),
    (Outage { ..outage, from: noon - 1h, to: noon + 1us }, false),
    (Outage { ..outage, from: noon - 1h }, false),
    (Outage { ..outage, lane: 1 }, true),
  )
  expect is_allowed(state => state.outages.put(("down", "new"), added)) == is_apart
}

test "no new reading, count or outage is dated before 2020" {
  expect "{earliest}" == "2020-01-01T00:00:00.000Z"
  (at, is_recent) = each((earliest, true), (earliest - 1us, false))
  expect is_allowed(state => state.readings.put(("read", at, 0), 5)) == is_recent
  expect is_allowed(state => state.counts.put(("counted", "2"), HandCount { ..count, at }))
    == is_recent
  expect is_allowed(state => state.outages.put(("new", "1"), Outage { ..outage, from: at }))
    == is_recent
}

test "a garage with data keeps all but its capacities" {
  garage = each("new", "read", "counted", "down")
  rebuilt = Design {
    ..design,
    areas: [layout.AreaDesign { id: "roof", capacity: 1, inside: none }],
  }

  expect is_allowed(state => state.garages.put(garage, Design { ..design, capacity: 11 }))
  expect is_allowed(state => state.garages.put(garage, rebuilt)) == (garage == "new")
  expect is_allowed(state => state.garages.remove(garage)) == (garage == "new")
}

test "there are at most 1,000 garages" {
  expect is_allowed(state => for i in 0..996 { state.garages.put("{i}", design) })
  expect not is_allowed(state => for i in 0..1_000 { state.garages.put("{i}", design) })
}
