import ./placement { Count }
import ./samples { deck, lot }

fn pass(lane: Size, counted: Int, extra: Int = 0) -> Passage {
  Passage { lane, counted, extra, reason: :spread }
}

fn bounds(zone: Size, cars: Int) -> Correction {
  Correction { zone, cars, reason: :bounds, lane: none }
}

test "an estimate for a ramp is listed for both of its ends" {
  var ledger = Ledger.empty(deck())
  expect ledger.drive([pass(0, 20), pass(2, 5, extra: 1)]) == [
    Correction { zone: 1, cars: -1, reason: :spread, lane: 2 },
    Correction { zone: 2, cars: 1, reason: :spread, lane: 2 },
  ]
  expect ledger.raw == [0, 15, 5, 0] and ledger.corrected.cars == [0, 14, 6, 0]
}

test "cars over capacity are held back, and given back once there's room" {
  var ledger = Ledger.empty(lot())
  expect ledger.drive([pass(0, 105)]) == [bounds(0, -5)]
  expect ledger.drive([pass(1, 20)]) == [bounds(0, 5)]
  expect ledger.corrected_in(0) == 85
}

test "cars that were held back can be forgotten" {
  var ledger = Ledger.empty(lot())
  _ = ledger.drive([pass(0, 105)])
  ledger.forget_held_back([false])
  expect ledger.drive([pass(1, 20)]) == []
  expect ledger.raw_in(0) == 85 and ledger.corrected_in(0) == 80
}

test "a zone that's awaiting a count is still put right when the others' cars are forgotten" {
  var ledger = Ledger.empty(deck())
  _ = ledger.drive([pass(0, 130)])
  ledger.forget_held_back([false, false, false, true])
  _ = ledger.drive([pass(1, 50)])
  expect ledger.corrected.cars == [0, 20, 30, 0]
}

test "a ramp that overfills a level leaves the total alone" {
  var ledger = Ledger.empty(deck())
  _ = ledger.drive([pass(0, 50)])
  expect ledger.drive([pass(2, 35)]) == [bounds(1, 5), bounds(2, -5)]
  expect ledger.corrected.cars == [0, 20, 30, 0]
}

test "a hand count of a level changes only that level" {
  var ledger = Ledger.empty(deck())
  _ = ledger.drive([pass(0, 50), pass(2, 20)])
  counts = [Count { zones: ledger.layout.areas[1].zones, cars: 33 }]
  counted = Placement.matching(ledger.layout.spaces, counts) else panic("33 cars fit")
  expect ledger.recount(counted, [0, 0, 0, 0])
    == [Correction { zone: 1, cars: 3, reason: :hand_count, lane: none }]
  expect ledger.corrected_in(0) == 53
}
