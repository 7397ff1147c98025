// Puts each large discrepancy down to one of the lanes that could have missed those cars. Where
// steady rates explain the area's counts, they say which. Otherwise it's the lane whose share of
// the traffic fell most.
part of lanes

// A stretch is *sound* if its discrepancy isn't large, or is under this share of its area's worst.
const sound_share = 0.25

// Where none is sound, those under this share of the worst may serve instead.
const half_as_bad_share = 0.5

// Steady rates explain an area's counts if they're off by less than this share of its large
// discrepancies, on average.
const steady_tolerance = 1.0 / 3.0

// The lane that's taken to have missed these cars, and whether steady rates explain them.
data Blame { lane: Size, cars: F64, is_steady: Bool }

// The latest stretches whose discrepancy isn't large, or is under this share of their area's worst.
// However long a lane goes on failing, these still show how things were before.
fn milder_than(
  share: F64,
  layout: Layout,
  evidence: Evidence,
  observations: [Observation],
) -> List<Observation> {
  var limits = layout.areas.map(_ => large_discrepancy)
  for it in observations {
    limits[it.area] = max(limits[it.area], share * it.missed.abs())
  }

  evidence.below(limits).latest(layout).filter(it => not it.has_outage())
}

// The stretches that show the lanes' usual shares. A lane that's always bad misses less when it has
// less of the traffic, so those that are only half as bad serve just if they came first.
fn usual_for(
  area: Size,
  sound: [Observation],
  half_as_bad: [Observation],
  observations: [Observation],
) -> List<Observation> {
  if sound.any(it => it.area == area) { return sound.filter(it => it.area == area) }

  milder = half_as_bad.filter(it => it.area == area)
  first_bad =
    observations.last_where(it => it.area == area and not milder.has(it))?.stretch else return []
  earlier = milder.filter(it => it.stretch < first_bad)
  if earlier.size >= min_stretches { earlier } else { [] }
}

// By observation.
fn blames_for(layout: Layout, evidence: Evidence, observations: [Observation]) -> List<Blame?> {
  if not observations.any(it => it.is_large()) { return observations.map(_ => none) }

  sound = milder_than(sound_share, layout, evidence, observations)
  half_as_bad = milder_than(half_as_bad_share, layout, evidence, observations)
  by_area =
    List.filled_by(layout.areas.size, area => usual_for(area, sound, half_as_bad, observations))
  rates = steady_rates(layout, observations.map(it => it.without_miscount()))
  sound_rates = steady_rates(layout, sound.map(it => it.as_counted()))
  observations.map(observation => {
    if not observation.is_large() { return none }

    lanes = lanes_behind(layout, observation)
    usual = by_area[observation.area].filter(it => it.traffic_in(lanes) > 0.0)
    alike = observations.filter(it => {
      it.area == observation.area and it.is_large() and it.missed * observation.missed > 0.0
    })

    if are_steady(alike, usual, rates) {
      lane = try lanes.max_by(lane => rates[lane] * mean(alike, it => it.flows[lane].abs()))
      return Blame { lane, cars: observation.missed_by(layout, lane, rates), is_steady: true }
    }

    clear = lanes.first_where(lane => observation.shows_fall(lanes, lane, usual))
    lane = try (clear else lanes.max_by(lane => overall_fall(lanes, lane, alike, usual)))

    // What a lane the other way always misses has hidden as many of these cars.
    hiding = List.filled_by(rates.size, it => if lanes.has(it) { 0.0 } else { sound_rates[it] })
    Blame { lane, cars: observation.missed_by(layout, lane, hiding).round(), is_steady: false }
  })
}

// The lanes out of the area if it had too many cars, and those into it if it had too few.
fn lanes_behind(layout: Layout, observation: Observation) -> List<Size> {
  var lanes = List<Size>()
  for lane in 0..layout.lanes.size {
    if observation.effect_of(layout, lane) * observation.missed > 0.0 { lanes.push(lane) }
  }

  lanes
}

fn are_steady(large: [Observation], usual: [Observation], rates: [F64]) -> Bool {
  tolerance = steady_tolerance * mean(large, it => it.missed.abs())
  mean(large, it => (it.missed - dot(it.flows, rates)).abs()) < tolerance
    and mean(usual, it => (it.missed - dot(it.flows, rates)).abs()) < tolerance
}

// Shares swing from day to day, so one stretch only tells if most of its missed cars would be
// needed to bring the lane up to its lowest usual share.
fn Observation.shows_fall(self, lanes: [Size], lane: Size, usual: [Observation]) -> Bool {
  lowest = usual.map(it => it.flows[lane].abs() / it.traffic_in(lanes)).min() else return false
  2.0 * @shortfall(lanes, lane, lowest) > @missed.abs()
}

// A larger discrepancy weighs more. With nothing to go by, the lanes are taken to be equally busy.
fn overall_fall(lanes: [Size], lane: Size, large: [Observation], usual: [Observation]) -> F64 {
  share = if usual.is_empty() {
    1.0 / F64(lanes.size)
  } else {
    mean(usual, it => it.flows[lane].abs()) / mean(usual, it => it.traffic_in(lanes))
  }

  mean(large, it => it.missed.abs() * it.shortfall(lanes, lane, share))
}

// How many fewer cars the lane counted than this share of all that used these lanes.
fn Observation.shortfall(self, lanes: [Size], lane: Size, share: F64) -> F64 {
  share * (@traffic_in(lanes) + @missed.abs()) - @flows[lane].abs()
}

fn Observation.traffic_in(self, lanes: [Size]) -> F64 { lanes.sum(lane => @flows[lane].abs()) }

// What's left for this lane to have missed, if the others have these rates.
fn Observation.missed_by(self, layout: Layout, lane: Size, rates: [F64]) -> F64 {
  by_others = dot(@flows, rates) - @flows[lane] * rates[lane]
  max(@effect_of(layout, lane) * (@missed - by_others), 0.0)
}

fn Observation.effect_of(self, layout: Layout, lane: Size) -> F64 {
  F64(layout.lanes[lane].effect_on(layout.areas[@area].zones))
}

fn Observation.is_large(self) -> Bool { @missed.abs() >= large_discrepancy }

// It's 0 if there are none.
fn mean(observations: [Observation], term: fn(Observation) -> F64) -> F64 {
  var total = 0.0
  for observation in observations { total += term(observation) }
  total / F64(max(observations.size, 1))
}
