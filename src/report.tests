import ./samples { lot }

fn hour(n: Int) -> Moment { Moment.from_seconds(3_600 * n) }

type Hour = Int where 0 <= it <= 12
type Parked = Int where 97 <= it <= 100
type Margin = Int where 0 <= it <= 3

// Hand counts set the corrected numbers, so the model needs nothing from the history.
test "a summary agrees with looking at the lot every hour" (
  seen: Map<Hour, Parked>,
  from: Hour,
  to: Hour,
  margin: Margin,
) {
  var sightings = List<Sighting>(), cars: Int? = none, expected = Summary {}
  for now in 0..=12 {
    if seen.get(now) is some(parked) {
      sightings.push(Sighting { at: hour(now), area: 0, cars: parked })
      cars = parked
    }

    if cars is some(parked) and from <= now < to {
      if 100 - parked <= margin { expected.time_full += 1h }
      if parked > (expected.peak?.cars else -1) {
        expected.peak = Peak { cars: parked, at: hour(now) }
      }

      if expected.raw_peak is none { expected.raw_peak = Peak { cars: 0, at: hour(now) } }
    }
  }

  expect summarize(lot(), [], sightings, hour(from), hour(to), margin) == [expected]
}
