// Works out a garage's corrected history from its readings, hand counts and outages.
part proofs/history

import ./agreement { place }
import ./downtime { Downtime }
import ./estimates { Estimates, carry }
import ./instants { earlier, end_of_run }
import ./layout { Layout, Span }
import ./ledger { Correction, Ledger, Passage, counted_into, explains, explains_span, total_in }
import ./records { Reading, Records, Sighting, StandIn, agree_at, is_past, keeps_total, were_seen }

// Enough to replay a garage that's at its quotas, even if each reading stands in four times.
pub const memory_needed = 2 << 30

// A correction, and when it was made.
pub data Made { at: Moment, correction: Correction }

// The sum of the corrections to these zones up to `now`.
pub spec fn corrected_by(made: [Made], zones: Span, now: Moment?) -> Int {
  made.sum(it => {
    if is_past(it.at, now) and zones.first <= it.correction.zone < zones.end {
      it.correction.cars
    } else {
      0
    }
  })
}

// Goes through a garage's records, one instant at a time.
pub type Replay {
  pub readonly records: Records,
  pub readonly estimates: Estimates,
  pub readonly now: Moment? = none,
  pub readonly ledger: Ledger,                                // as it is just after `now`
  pub readonly latest: List<Made> = [],                       // the corrections of that instant
  pub readonly made: ProofOnly<List<Made>> = proof_only([]),  // all the corrections so far
  next_reading: Size = 0,
  next_stand_in: Size = 0,
  next_sighting: Size = 0,
}
  // The raw count has each reading so far exactly once, and none that's still to come.
  claim every area in @records.layout.areas {
    area.zones.sum(@ledger.raw) == @records.raw_at(area.zones, @now)
  }
  // The corrected count matches every hand count of this instant.
  claim if @now is some(at) {
    were_seen(@ledger.corrected.cars, @records.layout, @records.sightings, at)
  }
  // The raw count plus the corrections so far is the corrected count.
  claim adds_up(@ledger, @made, @now)
  claim every it in @made { is_past(it.at, @now) }
  claim every it in @made { it.correction.only_adds_traffic(@records.layout) }
  claim @ledger.layout == @records.layout
  claim stands_at(@records, @now, @next_reading, @next_stand_in, @next_sighting)

spec fn adds_up(ledger: Ledger, made: [Made], now: Moment?) -> Bool {
  every area in ledger.layout.areas {
    area.zones.sum(ledger.corrected.cars)
      == area.zones.sum(ledger.raw) + corrected_by(made, area.zones, now)
  }
}

// Starts before the first instant.
pub fn Replay.new(take records: Records) -> Replay {
  claim result.records == old records and result.now is none

  ledger = Ledger.empty(records.layout)
  estimates = Estimates(records)
  Replay { records, ledger, estimates }
}

// Moves to the next instant that has a reading, a stand-in or a hand count, and returns it.
pub fn Replay.advance(edit self) -> Moment? {
  // No instant is skipped, repeated or made up.
  claim @records == old @records and @records.is_next(old @now, result)
  claim if result is some(at) {
    @now == at and @made == old @made + @latest and every it in @latest { it.at == at }
  } else {
    @now == old @now and @made == old @made and @ledger == old @ledger
  }

  // Moving between levels never changes the garage's total.
  claim if result is some(at) and @records.has_only_moves_at(at) {
    @ledger.corrected.cars.sum() == old @ledger.corrected.cars.sum()
  }

  // A hand count is applied at its own instant and at no other.
  claim Ledger.recount.calls.size <= 1
  claim every place(_, together) returned _ {
    every seen in together { seen.at == result and @records.sightings.has(seen) }
  }

  claim before counts_disagree { not (old @records).counts_agree() }

  Records { readings, stand_ins, sightings, .. } = @records
  next_traffic = earlier(readings.get(@next_reading)?.at, stand_ins.get(@next_stand_in)?.at)
  at = try earlier(next_traffic, sightings.get(@next_sighting)?.at)
  next_reading = end_of_run(readings, @next_reading, reading => reading.at == at)
  next_stand_in = end_of_run(stand_ins, @next_stand_in, stand_in => stand_in.at == at)
  next_sighting = end_of_run(sightings, @next_sighting, seen => seen.at == at)
  proof steps_to(
    @records, @now, at, @next_reading, next_reading, @next_stand_in, next_stand_in, @next_sighting,
    next_sighting,
  )

  spec before = @ledger
  corrections = apply(
    edit @ledger,
    edit @estimates,
    @records.downtime,
    readings[@next_reading..next_reading],
    stand_ins[@next_stand_in..next_stand_in],
    sightings[@next_sighting..next_sighting],
    proof_only(at),
  )
  @latest = corrections.map(correction => Made { at, correction })
  proof raw_keeps_up(@records, @now, at, @next_reading, next_reading)
  proof still_adds_up(before, @ledger, @made, @now, corrections, @latest, at)

  (@next_reading, @next_stand_in, @next_sighting) = (next_reading, next_stand_in, next_sighting)
  @now = at
  @made = proof_only(@made + @latest)
  at
}

// Applies the readings and stand-ins of one instant, and then its hand counts.
pub fn apply(
  edit ledger: Ledger,
  edit estimates: Estimates,
  downtime: Downtime,
  readings: [Reading],
  stand_ins: [StandIn],
  sightings: [Sighting],
  at: ProofOnly<Moment>,
) -> List<Correction> {
  spec layout = old ledger.layout
  proved require every seen in sightings { seen.at == at }
  claim ledger.layout == layout and explains(result, old ledger, ledger)
  claim every it in result { it.only_adds_traffic(layout) }
  claim every area in layout.areas {
    area.zones.sum(ledger.raw)
      == area.zones.sum(old ledger.raw) + read_into(layout, area.zones, readings)
  }

  claim were_seen(ledger.corrected.cars, layout, sightings, at)
  claim if sightings.is_empty()
      and (every it in stand_ins { layout.is_between_areas(it.lane) })
      and every it in readings { keeps_total(layout, downtime, it) } {
    ledger.corrected.cars.sum() == old ledger.corrected.cars.sum()
  }

  claim before counts_disagree {
    not sightings.is_empty() and not agree_at(layout, sightings, at)
  }

  passages = estimates.passages(downtime, readings)
  stand_in_passages = estimates.stand_in_passages(stand_ins)
  proof counts_just_readings(layout, passages, stand_in_passages, downtime, readings)
  var corrections = ledger.drive(passages + stand_in_passages)
  if not sightings.is_empty() {
    counted = place(ledger.layout, sightings) else counts_disagree()
    corrections += ledger.recount(counted, estimates.end_period(ledger.layout))
  }

  // With no count ahead to say otherwise, a full or an empty area is the best evidence there is.
  ledger.forget_held_back(estimates.awaiting())
  corrections
}

pub fn counts_disagree() -> never { panic("counts that contradict each other are refused") }
