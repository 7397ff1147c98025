// Gathers what a garage's history is worked out from.
part of state

// Has the stand-ins up to `now`, and leaves out any of them and any readings after `through`. Fails
// with 404 if there's no such garage.
pub fn State.records_of(self, garage: Str, now: Moment, through: Moment? = none) -> Records {
  claim if succeeds and through is none { @holds(garage, result) }
  claim if succeeds {
    every it in result.stand_ins { stand_ins.is_due(it, result.downtime, result.readings, now) }
  }

  claim if succeeds and @counts_agree() { result.counts_agree() }

  (layout, sightings) = (@layout(garage), @sightings_of(garage))
  proof if @counts_agree() { any_of_them_agree(self, garage, layout, sightings) }
  (readings, downtime) = (@readings_of(garage, through: through), @downtime_of(garage))
  standing_in = stand_ins.find(downtime, readings, min(now, through else now))
  Records(layout, readings, sightings, downtime, standing_in)
}

// Whether the records are just what's stored for the garage.
pub spec fn State.holds(self, garage: Str, records: Records) -> Bool {
  @has_layout(garage, records.layout)
    and @has_readings(garage, records.readings)
    and @has_sightings(garage, records.sightings)
}
