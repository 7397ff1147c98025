// A lane *lapses* in a stretch if it misses at least half of its cars, and at least 20. A steady
// rate doesn't fit a lane that has begun to, or that's on and off, and its bad stretches would pass
// for chance. So lapses are counted one by one.
part of lanes

const min_lapsed_cars = 20.0

// A lane with this many in the remembered stretches is *failing*.
const min_lapses = 3

data Lapses {
  blames: List<Blame?>,  // by observation
  by_lane: List<Int>,    // how many each had
}

fn Lapses.new(layout: Layout, evidence: Evidence, observations: [Observation]) -> Lapses {
  blames = blames_for(layout, evidence, observations)
  var by_lane = List.filled(layout.lanes.size, 0)
  for index, observation in observations {
    if blames[index] is some(blame) and blame.is_lapse_in(observation) { by_lane[blame.lane] += 1 }
  }

  Lapses { blames, by_lane }
}

fn Blame.is_lapse_in(self, observation: Observation) -> Bool {
  @cars >= max(observation.flows[@lane].abs(), min_lapsed_cars)
}

fn Lapses.is_failing(self, lane: Size) -> Bool { @by_lane[lane] >= min_lapses }

// The equations that are left for steady rates to fit.
fn Lapses.left_of(self, layout: Layout, observations: [Observation]) -> List<Equation> {
  var left = List<Observation>(), has_gaps = layout.areas.map(_ => false)
  for index, observation in observations {
    if @blames[index] is some(blame) and @accounts_for(observations, observation, blame) {
      if @is_failing(blame.lane) { has_gaps[observation.area] = true }
    } else {
      left.push(observation)
    }
  }

  // Half of a miscount may have gone with a stretch that's left out.
  left.map(it => if has_gaps[it.area] { it.without_miscount() } else { it.as_counted() })
}

// A lane that has stopped may just be closed, so it excuses no other. Unlike `is_silent`, that
// ignores the cars since the last count, as drivers' cached rates have to.
fn Lapses.accounts_for(
  self,
  observations: [Observation],
  observation: Observation,
  blame: Blame,
) -> Bool {
  latest = observations.filter(it => it.area == observation.area).first_items(quiet_stretches)
  has_stopped = latest.size == quiet_stretches and latest.all(it => it.flows[blame.lane] == 0.0)
  if blame.is_steady or (has_stopped and observation.flows[blame.lane] == 0.0) { return false }

  @is_failing(blame.lane) or blame.is_lapse_in(observation)
}

// Returns the lane's rate in the latest stretch in which it counted any cars, which drops as soon
// as its counter is mended, and the share of its cars that it missed in all of them.
fn Lapses.tally(
  self,
  layout: Layout,
  observations: [Observation],
  rates: [F64],
  lane: Size,
) -> Misses {
  var rate = 0.0, all_missed = 0.0, all_cars = 0.0
  for index, observation in reverse observations {
    counted = observation.flows[lane].abs()
    missed = match @blames[index] {
      some(blame) if blame.lane != lane => 0.0
      some(blame) if counted == 0.0 => blame.cars  // A neighbor's rate may have these cars in it.
      else => observation.missed_by(layout, lane, rates)
    }

    if counted > 0.0 { rate = missed / counted }
    all_missed += missed
    all_cars += counted + missed
  }

  Misses { rate, miss_rate: all_missed / all_cars }
}
