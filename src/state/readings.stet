// The stored readings.
part of state

// The list has each of the garage's readings once, and nothing else.
spec fn State.has_readings(self, garage: Str, readings: [Reading]) -> Bool {
  are_ascending(readings)
    and (every it in readings { @readings.row((garage, it.at, it.lane)) == it.cars })
    and every it: Reading {
      if @readings.row((garage, it.at, it.lane)) == it.cars { readings.has(it) }
    }
}

spec fn are_ascending(readings: [Reading]) -> Bool {
  every later in 0..readings.size {
    every earlier in 0..later {
      (readings[earlier].at, readings[earlier].lane) < (readings[later].at, readings[later].lane)
    }
  }
}

// In time order.
pub fn State.readings_of(
  self,
  garage: Str,
  after: Moment? = none,
  through: Moment? = none,
) -> List<Reading> {
  // Where `after` and `through` cut the list is only tested, since proofs can't see that.
  claim are_ascending(result)
  claim if after is none and through is none { @has_readings(garage, result) }

  var rows = @readings.all().under(garage), readings = List<Reading>()
  if after is some(start) { rows = rows.after((garage, start)) }
  if through is some(end) { rows = rows.through((garage, end)) }
  readings.reserve((copy rows).count())
  spec wanted = rows.rows_left()
  for row in take rows {
    invariant are_ascending(readings)
    invariant every it in readings { wanted.get((garage, it.at, it.lane)) == it.cars }
    invariant every it in readings {
      every key: (Text, Moment, Int) {
        if _rest.rows_left().has(key) { (it.at, Int(it.lane)) < (key.1, key.2) }
      }
    }

    invariant every it: Reading {
      if wanted.get((garage, it.at, it.lane)) == it.cars {
        readings.has(it) or _rest.rows_left().has((garage, it.at, it.lane))
      }
    }

    (_, at, lane) = row.key()
    readings.push(Reading { at, lane, cars: row.value() })
  }

  readings
}
