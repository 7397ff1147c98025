// Works out a garage's corrected history from its readings, hand counts and outages.
part proofs/history

import json { Json }
import ./downtime { Downtime }
import ./drift { Drift, Reading, Sighting }
import ./layout { Layout, Span }
import ./ledger {
  Correction, Ledger, Passage, Reason, counted_into, explains, explains_span, total_in,
}
import ./placement { Count, Placement }
import ./records { Records, agree_at, is_past, keeps_total, were_seen }
import ./spread { Spread }

// Enough to replay a garage that's at its quotas, even if each reading stands in four times.
pub const memory_needed = 2 << 30

// All that's needed to go on from the end of a replay, as long as there's no new hand count.
pub data Bookmark is Json {
  raw: List<Int>,
  unbounded: List<Int>,
  cars: List<Int>,
  rates: List<F64>,
  remainders: List<F64>,
}

// A correction, and when it was made.
pub data Made { at: Moment, correction: Correction }

// The sum of the corrections to these zones up to `now`.
pub spec fn corrected_by(made: [Made], zones: Span, now: Moment?) -> Int {
  made.sum(it => {
    if is_past(it.at, now) and zones.first <= it.correction.zone < zones.end {
      it.correction.cars
    } else {
      0
    }
  })
}

// Goes through a garage's records, one instant at a time.
pub type Replay {
  pub readonly records: Records,
  pub readonly now: Moment? = none,
  pub readonly ledger: Ledger,                                // as it is just after `now`
  pub readonly latest: List<Made> = [],                       // the corrections of that instant
  pub readonly made: ProofOnly<List<Made>> = proof_only([]),  // all the corrections so far
  next_reading: Size = 0,
  next_stand_in: Size = 0,
  next_sighting: Size = 0,
  estimates: Estimates,
}
  // The raw count has each reading so far exactly once, and none that's still to come.
  claim every area in @records.layout.areas {
    area.zones.sum(@ledger.raw) == @records.raw_at(area.zones, @now)
  }
  // The corrected count matches every hand count of this instant.
  claim if @now is some(at) {
    were_seen(@ledger.corrected.cars, @records.layout, @records.sightings, at)
  }
  // The raw count plus the corrections so far is the corrected count.
  claim adds_up(@ledger, @made, @now)
  claim every it in @made { is_past(it.at, @now) }
  claim every it in @made { it.correction.only_adds_traffic(@records.layout) }
  claim @ledger.layout == @records.layout
  claim stands_at(@records, @now, @next_reading, @next_stand_in, @next_sighting)

spec fn adds_up(ledger: Ledger, made: [Made], now: Moment?) -> Bool {
  every area in ledger.layout.areas {
    area.zones.sum(ledger.corrected.cars)
      == area.zones.sum(ledger.raw) + corrected_by(made, area.zones, now)
  }
}

// Starts before the first instant.
pub fn Replay.new(take records: Records) -> Replay {
  claim result.records == old records and result.now is none

  ledger = Ledger.empty(records.layout)
  estimates = Estimates(records)
  Replay { records, ledger, estimates }
}

// Moves to the next instant that has a reading, a stand-in or a hand count, and returns it.
pub fn Replay.advance(edit self) -> Moment? {
  // No instant is skipped, repeated or made up.
  claim @records == old @records and @records.is_next(old @now, result)
  claim if result is some(at) {
    @now == at and @made == old @made + @latest and every it in @latest { it.at == at }
  } else {
    @now == old @now and @made == old @made and @ledger == old @ledger
  }

  // Moving between levels never changes the garage's total.
  claim if result is some(at) and @records.has_only_moves_at(at) {
    @ledger.corrected.cars.sum() == old @ledger.corrected.cars.sum()
  }

  // A hand count is applied at its own instant and at no other.
  claim Ledger.recount.calls.size <= 1
  claim every place(_, together) returned _ {
    every seen in together { seen.at == result and @records.sightings.has(seen) }
  }

  claim before counts_disagree { not (old @records).counts_agree() }

  Records { readings, stand_ins, sightings, .. } = @records
  next_traffic = earlier(readings.get(@next_reading)?.at, stand_ins.get(@next_stand_in)?.at)
  at = try earlier(next_traffic, sightings.get(@next_sighting)?.at)
  next_reading = end_of_run(readings, @next_reading, reading => reading.at == at)
  next_stand_in = end_of_run(stand_ins, @next_stand_in, stand_in => stand_in.at == at)
  next_sighting = end_of_run(sightings, @next_sighting, seen => seen.at == at)
  proof steps_to(
    @records, @now, at, @next_reading, next_reading, @next_stand_in, next_stand_in, @next_sighting,
    next_sighting,
  )

  spec before = @ledger
  corrections = apply(
    edit @ledger,
    edit @estimates,
    @records.downtime,
    readings[@next_reading..next_reading],
    stand_ins[@next_stand_in..next_stand_in],
    sightings[@next_sighting..next_sighting],
    proof_only(at),
  )
  @latest = corrections.map(correction => Made { at, correction })
  proof raw_keeps_up(@records, @now, at, @next_reading, next_reading)
  proof still_adds_up(before, @ledger, @made, @now, corrections, @latest, at)

  // With no count ahead to say otherwise, a full or an empty area is the best evidence there is.
  @ledger.forget_held_back(@estimates.is_awaiting[@estimates.period])
  (@next_reading, @next_stand_in, @next_sighting) = (next_reading, next_stand_in, next_sighting)
  @now = at
  @made = proof_only(@made + @latest)
  at
}

// The first position from `start` on whose item doesn't pass the test.
fn end_of_run<T>(items: [T], start: Size, passes: pure fn(T) -> Bool) -> Size {
  proved require start <= items.size
  claim start <= result <= items.size and every index in start..result { passes(items[index]) }
  claim result == items.size or not passes(items[result])

  var end = start
  while end < items.size and passes(items[end]) { end += 1 }
  end
}

// Applies the readings and stand-ins of one instant, and then its hand counts.
fn apply(
  edit ledger: Ledger,
  edit estimates: Estimates,
  downtime: Downtime,
  readings: [Reading],
  stand_ins: [Reading],
  sightings: [Sighting],
  at: ProofOnly<Moment>,
) -> List<Correction> {
  spec layout = old ledger.layout
  proved require every seen in sightings { seen.at == at }
  claim ledger.layout == layout and explains(result, old ledger, ledger)
  claim every it in result { it.only_adds_traffic(layout) }
  claim every area in layout.areas {
    area.zones.sum(ledger.raw)
      == area.zones.sum(old ledger.raw) + read_into(layout, area.zones, readings)
  }

  claim were_seen(ledger.corrected.cars, layout, sightings, at)
  claim if sightings.is_empty()
      and (every it in stand_ins { layout.is_between_areas(it.lane) })
      and every it in readings { keeps_total(layout, downtime, it) } {
    ledger.corrected.cars.sum() == old ledger.corrected.cars.sum()
  }

  claim before counts_disagree {
    not sightings.is_empty() and not agree_at(layout, sightings, at)
  }

  passages = estimates.passages(downtime, readings)
  guesses = estimates.guesses(stand_ins)
  proof counts_just_readings(layout, passages, guesses, downtime, readings)
  corrections = ledger.drive(passages + guesses)
  if sightings.is_empty() { return corrections }

  counted = place(ledger.layout, sightings) else counts_disagree()
  corrections + ledger.recount(counted, estimates.end_period(ledger.layout))
}

// Goes through all the records.
pub fn bookmark_after(take records: Records) -> Bookmark {
  claim before counts_disagree { not records.counts_agree() }

  var replay = Replay(records)
  while replay.advance() is not none {}

  Bookmark {
    raw: replay.ledger.raw,
    unbounded: replay.ledger.unbounded,
    cars: replay.ledger.corrected.cars,
    rates: replay.estimates.spread.rates[replay.estimates.period],
    remainders: replay.estimates.rounding.remainders,
  }
}

// Returns where the replay would have ended if it had also had these later readings and stand-ins.
pub fn resume(
  layout: Layout,
  bookmark: Bookmark,
  readings: [Reading],
  downtime: Downtime = Downtime(),
  stand_ins: [Reading] = [],
) -> Ledger {
  claim result.layout == layout

  var ledger = Ledger(layout, bookmark.raw, bookmark.unbounded, bookmark.cars)
  var rounding = Rounding { ..Rounding(layout), remainders: bookmark.remainders }
  is_awaiting = List.filled(layout.spaces.size, false)
  var passages =
    readings.map(it => (it.at, rounding.passage(downtime, it, bookmark.rates, :expected)))
  for stand_in in stand_ins {
    passages.push((stand_in.at, stand_in_passage(stand_in.lane, stand_in.cars)))
  }

  passages.sort_by(((at, _)) => at)
  for same_time in passages.chunks_by(((at, _)) => at) {
    _ = ledger.drive(same_time.map(((_, passage)) => passage))
    ledger.forget_held_back(is_awaiting)
  }

  ledger
}

fn earlier(a: Moment?, b: Moment?) -> Moment? {
  if a is some(one) and b is some(other) { min(one, other) } else { a else b }
}

fn counts_disagree() -> never { panic("counts that contradict each other are refused") }

// Returns none if these counts of one instant can't all be true.
pub fn place(layout: Layout, sightings: [Sighting]) -> Placement? {
  claim every at: Moment {
    if every seen in sightings { seen.at == at } {
      (result is not none) == agree_at(layout, sightings, at)
    }
  }

  claim if result is some(found) {
    found.spaces == layout.spaces and stand_for(found.counts, layout, sightings)
  }

  counts = sightings.map(seen => Count { zones: layout.areas[seen.area].zones, cars: seen.cars })
  Placement.matching(layout.spaces, counts)
}

// Returns the first instant whose counts can't all be true.
pub fn first_disagreement(layout: Layout, sightings: [Sighting]) -> Moment? {
  proved require every later in 0..sightings.size {
    every earlier in 0..later { sightings[earlier].at <= sightings[later].at }
  }

  claim match result {
    some(at) => (any seen in sightings { seen.at == at }) and not agree_at(layout, sightings, at)
    none => every seen in sightings { agree_at(layout, sightings, seen.at) }
  }

  var start: Size = 0
  while start < sightings.size {
    // The counts of each instant so far agree.
    invariant every done in 0..start { agree_at(layout, sightings, sightings[done].at) }

    at = sightings[start].at
    end = end_of_run(sightings, start, seen => seen.at == at)
    if place(layout, sightings[start..end]) is none { return at }
    start = end
  }

  none
}

// The cars that the lanes probably missed, as a replay goes from one period to the next.
type Estimates {
  spread: Spread,
  rounding: Rounding,

  // With one remainder for both, half a car from a stand-in could end up spread on a reading.
  stand_in_rounding: Rounding,
  period: Size = 0,
  is_awaiting: List<List<Bool>>,  // as in Drift
}

fn Estimates.new(records: Records) -> Estimates {
  Records { layout, readings, sightings, downtime, stand_ins } = records
  drift = Drift(layout, readings, sightings, downtime, stand_ins)
  Estimates {
    spread: Spread(layout, drift),
    rounding: Rounding(layout),
    stand_in_rounding: Rounding(layout),
    is_awaiting: drift.is_awaiting,
  }
}

fn Estimates.passages(edit self, downtime: Downtime, readings: [Reading]) -> List<Passage> {
  claim carry(result, downtime, readings)

  var passages = List<Passage>()
  for reading in readings {
    is_checked = @period < @spread.unchecked_from[reading.lane]
    reason: Reason = if is_checked { :spread } else { :expected }
    passages.push(@rounding.passage(downtime, reading, @spread.rates[@period], reason))
  }

  passages
}

// The passages of these stand-ins, at their final size.
fn Estimates.guesses(edit self, stand_ins: [Reading]) -> List<Passage> {
  claim result.size == stand_ins.size and every index, it in result {
    it.lane == stand_ins[index].lane and it.counted == 0 and it.extra <= 2 * stand_ins[index].cars
  }

  var passages = List<Passage>()
  for stand_in in stand_ins {
    Reading { lane, cars, .. } = stand_in
    added = @stand_in_rounding.whole_cars(lane, F64(cars) * @spread.growth[lane][@period])

    // A remainder that's a hair under half a car can round a whole number up, and so past a limit.
    passages.push(stand_in_passage(lane, cars + added.clamp(-cars, cars)))
  }

  passages
}

fn stand_in_passage(lane: Size, cars: Int) -> Passage {
  Passage { lane, counted: 0, extra: cars, reason: :stand_in }
}

// Returns what each zone gained in the period that no reading can carry: the cars that were there
// from the start, and those that went through lanes that counted nothing.
fn Estimates.end_period(edit self, layout: Layout) -> List<Int> {
  var unseen = @spread.opening.map(cars => if @period == 0 { nearest(cars) } else { 0 })
  for index, lane in layout.lanes {
    assumed = @spread.assumed[@period][index]
    cars = @rounding.whole_cars(index, assumed * @spread.rates[@period][index])
    if lane.from is some(zone) { unseen[zone] -= cars }
    if lane.to is some(zone) { unseen[zone] += cars }
  }

  @period += 1
  unseen
}

fn nearest(cars: F64) -> Int {
  (cars + 0.5).floor().to_int() else panic("an estimate is finite")
}

// Turns fractions of cars into whole ones, carrying the remainder to a later reading. Lanes that
// join the same two places share a remainder, so that their whole cars add up to a count's
// discrepancy.
type Rounding {
  // By lane: the first lane that joins the same places, and 1 if that runs the same way, or
  // else -1.
  leaders: List<(Size, Int)>,
  remainders: List<F64>,  // by leading lane
}

fn Rounding.new(layout: Layout) -> Rounding {
  leaders = layout.lanes.map(lane => {
    leader = layout.lanes.find_where(other => {
      (other.from, other.to) == (lane.from, lane.to)
        or (other.to, other.from) == (lane.from, lane.to)
    }) else panic("a lane joins the same places as itself")

    (Size(leader), if layout.lanes[leader].from == lane.from { 1 } else { -1 })
  })

  Rounding { leaders, remainders: List.filled(layout.lanes.size, 0.0) }
}

fn Rounding.passage(
  edit self,
  downtime: Downtime,
  reading: Reading,
  rates: [F64],
  reason: Reason,
) -> Passage {
  Reading { at, lane, cars } = reading
  if downtime.covers(lane, at) {
    return Passage { lane, counted: cars, extra: -cars, reason: :set_aside }
  }

  Passage { lane, counted: cars, extra: @whole_cars(lane, F64(cars) * rates[lane]), reason }
}

fn Rounding.whole_cars(edit self, lane: Size, cars: F64) -> Int {
  (leader, direction) = @leaders[lane]
  due = @remainders[leader] + F64(direction) * cars
  whole = nearest(due)
  @remainders[leader] = due - F64(whole)
  direction * whole
}
