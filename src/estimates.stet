// Turns the spreading's rates into whole cars, as a replay goes from one period to the next.
import ./downtime { Downtime }
import ./drift { Drift }
import ./layout { Layout }
import ./ledger { Passage }
import ./pieces { find_pieces }
import ./records { Reading, Records, StandIn }
import ./rounding { Rounding, nearest }
import ./settled
import ./spread { Spread }

// The cars that the lanes probably missed.
pub type Estimates {
  spread: Spread,
  rounding: Rounding,

  // With one remainder for both, half a car from a stand-in could end up spread on a reading.
  stand_in_rounding: Rounding,
  period: Size = 0,
  is_awaiting: List<List<Bool>>,  // by period and zone
}

pub fn Estimates.new(records: Records) -> Estimates {
  Records { layout, readings, sightings, downtime, stand_ins } = records
  drift = Drift(layout, readings, sightings, downtime, stand_ins)
  by_census = settled.by_census(layout, drift.censuses)
  is_awaiting = settled.find_awaiting(layout, drift.censuses, by_census)
  pieces = find_pieces(layout, drift, by_census)
  Estimates {
    spread: Spread(layout, drift, pieces),
    rounding: Rounding(layout),
    stand_in_rounding: Rounding(layout),
    is_awaiting,
  }
}

// Goes on from the `rates` and `remainders` of the last period, which no count has ended. So no
// stand-in is resized, and no zone is awaiting a count.
pub fn Estimates.after_last_count(layout: Layout, rates: [F64], remainders: [F64]) -> Estimates {
  var rounding = Rounding(layout)
  rounding.remainders = remainders
  Estimates {
    spread: Spread.forecast(layout, rates),
    rounding,
    stand_in_rounding: Rounding(layout),
    is_awaiting: [List.filled(layout.spaces.size, false)],
  }
}

// By zone: whether a count that includes it will be the next to settle it.
pub fn Estimates.awaiting(self) -> [Bool] { @is_awaiting[@period] }

// By lane: the cars to add in this period for each one that's counted.
pub fn Estimates.rates(self) -> [F64] { @spread.rates[@period] }

pub fn Estimates.remainders(self) -> [F64] { @rounding.remainders }

// Each passage has its reading's lane and cars, and is set aside just if the lane was down.
pub spec fn carry(passages: [Passage], downtime: Downtime, readings: [Reading]) -> Bool {
  passages.size == readings.size and every index, reading in readings {
    passages[index].lane == reading.lane
      and passages[index].counted == reading.cars
      and (passages[index].reason is :set_aside) == downtime.covers(reading.lane, reading.at)
  }
}

pub fn Estimates.passages(edit self, downtime: Downtime, readings: [Reading]) -> List<Passage> {
  claim carry(result, downtime, readings)

  var passages = List<Passage>()
  for reading in readings { passages.push(@passage(downtime, reading)) }
  passages
}

fn Estimates.passage(edit self, downtime: Downtime, reading: Reading) -> Passage {
  Reading { at, lane, cars } = reading
  if downtime.covers(lane, at) {
    return Passage { lane, counted: cars, extra: -cars, reason: :set_aside }
  }

  extra = @rounding.whole_cars(lane, F64(cars) * @spread.rates[@period][lane])
  is_checked = @period < @spread.unchecked_from[lane]
  Passage { lane, counted: cars, extra, reason: if is_checked { :spread } else { :expected } }
}

// The passages of these stand-ins, at their final size.
pub fn Estimates.stand_in_passages(edit self, stand_ins: [StandIn]) -> List<Passage> {
  claim result.size == stand_ins.size and every index, it in result {
    it.lane == stand_ins[index].lane and it.counted == 0 and it.extra <= 2 * stand_ins[index].cars
  }

  var passages = List<Passage>()
  for stand_in in stand_ins {
    StandIn { lane, cars, .. } = stand_in
    added = @stand_in_rounding.whole_cars(lane, F64(cars) * @spread.growth[lane][@period])

    // A remainder that's a hair under half a car can round a whole number up, and so past a limit.
    extra = cars + added.clamp(-cars, cars)
    passages.push(Passage { lane, counted: 0, extra, reason: :stand_in })
  }

  passages
}

// Returns what each zone gained in the period that no reading can carry: the cars that were there
// from the start, and those that went through lanes that counted nothing.
pub fn Estimates.end_period(edit self, layout: Layout) -> List<Int> {
  var unseen = @spread.opening.map(cars => if @period == 0 { nearest(cars) } else { 0 })
  for index, lane in layout.lanes {
    assumed = @spread.assumed[@period][index]
    cars = @rounding.whole_cars(index, assumed * @spread.rates[@period][index])
    if lane.from is some(zone) { unseen[zone] -= cars }
    if lane.to is some(zone) { unseen[zone] += cars }
  }

  @period += 1
  unseen
}
