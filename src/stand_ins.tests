import random
import ./drawn { hour, is_down }

test "stand-ins agree with looking back from each time that a lane is down" (seed: u64) {
  // There are two times in each of ten weeks.
  var rng = random.new(seed), readings = List<Reading>(), expected = List<StandIn>()
  outages = drawn.outages(edit rng, 3, 20, 84h)
  now = hour(84 * rng.below(24)) - 1us * rng.below(2)
  for step in 0..24 {
    at = hour(84 * step)
    for lane in 0..3 {
      if step < 20 and rng.below(4) > 0 { readings.push(Reading { at, lane, cars: rng.below(50) }) }
      if at > now or not is_down(outages, lane, at) { continue }

      earlier = [7, 14, 21, 28].map(days => at - 24h * days)
      source = earlier.first_where(time => not is_down(outages, lane, time)) else continue
      reading = readings.first_where(it => it.lane == lane and it.at == source) else continue
      expected.push(StandIn { at, lane, cars: reading.cars })
    }
  }

  expect find(Downtime(outages), readings, now) == expected
}
