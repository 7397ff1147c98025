// Why a replay that takes one run of each list at a time keeps up with all the records so far.
part of history

// The records before these three positions are just those up to `now`.
spec fn stands_at(
  records: Records,
  now: Moment?,
  reading: Size,
  stand_in: Size,
  sighting: Size,
) -> Bool {
  has_read(records.readings, now, reading)
    and stand_in <= records.stand_ins.size
    and (every index, it in records.stand_ins { is_past(it.at, now) == (index < stand_in) })
    and sighting <= records.sightings.size
    and every index, seen in records.sightings { is_past(seen.at, now) == (index < sighting) }
}

spec fn has_read(readings: [Reading], now: Moment?, done: Size) -> Bool {
  done <= readings.size
    and every index, reading in readings { is_past(reading.at, now) == (index < done) }
}

proof fn steps_to(
  records: Records,
  now: Moment?,
  at: Moment,
  reading: Size,
  next_reading: Size,
  stand_in: Size,
  next_stand_in: Size,
  sighting: Size,
  next_sighting: Size,
) {
  spec readings = records.readings
  spec stand_ins = records.stand_ins
  spec sightings = records.sightings

  require stands_at(records, now, reading, stand_in, sighting)
  require earlier(
    earlier(readings.get(reading)?.at, stand_ins.get(stand_in)?.at),
    sightings.get(sighting)?.at,
  ) == at
  require reading <= next_reading <= readings.size, readings.get(next_reading)?.at != at
  require every index in reading..next_reading { readings[index].at == at }
  require stand_in <= next_stand_in <= stand_ins.size, stand_ins.get(next_stand_in)?.at != at
  require every index in stand_in..next_stand_in { stand_ins[index].at == at }
  require sighting <= next_sighting <= sightings.size, sightings.get(next_sighting)?.at != at
  require every index in sighting..next_sighting { sightings[index].at == at }

  claim records.is_next(now, at)
  claim stands_at(records, at, next_reading, next_stand_in, next_sighting)
  claim every index, it in readings { (it.at == at) == (reading <= index < next_reading) }
  claim every index, it in stand_ins { (it.at == at) == (stand_in <= index < next_stand_in) }
  claim every index, it in sightings { (it.at == at) == (sighting <= index < next_sighting) }
}

spec fn read_into(layout: Layout, zones: Span, readings: [Reading]) -> Int {
  readings.sum(reading => layout.inflow(zones, reading.lane, reading.cars))
}

proof fn raw_is_of_those_read(records: Records, zones: Span, now: Moment?, done: Size) {
  require has_read(records.readings, now, done)
  claim records.raw_at(zones, now) == read_into(records.layout, zones, records.readings[..done])
}

proof fn raw_keeps_up(records: Records, now: Moment?, at: Moment, start: Size, end: Size) {
  require has_read(records.readings, now, start), has_read(records.readings, at, end), start <= end
  claim every area in records.layout.areas {
    records.raw_at(area.zones, at)
      == records.raw_at(area.zones, now)
        + read_into(records.layout, area.zones, records.readings[start..end])
  } by {
    raw_is_of_those_read(records, area.zones, now, start)
  }
}

// Stand-ins leave the raw counts alone.
proof fn counts_just_readings(
  layout: Layout,
  passages: [Passage],
  stand_in_passages: [Passage],
  downtime: Downtime,
  readings: [Reading],
) {
  require carry(passages, downtime, readings), every it in stand_in_passages { it.counted == 0 }
  claim every area in layout.areas {
    counted_into(layout, area.zones, passages + stand_in_passages)
      == read_into(layout, area.zones, readings)
  }
}

proof fn still_adds_up(
  before: Ledger,
  after: Ledger,
  made: [Made],
  now: Moment?,
  corrections: [Correction],
  latest: [Made],
  at: Moment,
) {
  require adds_up(before, made, now),
    after.layout == before.layout,
    explains(corrections, before, after)
  require not is_past(at, now), every it in made { is_past(it.at, now) }
  require latest == corrections.map(correction => Made { at, correction })
  claim adds_up(after, made + latest, at)

  prove every area in after.layout.areas {
    area.zones.sum(after.corrected.cars)
      == area.zones.sum(after.raw) + corrected_by(made + latest, area.zones, at)
  } by {
    explains_span(corrections, before, after, area.zones)
    prove corrected_by(made, area.zones, at) == corrected_by(made, area.zones, now)
    prove corrected_by(latest, area.zones, at) == total_in(corrections, area.zones)
  }
}
