// Estimates which lanes tend to miss cars.
//
// Each stretch between two hand counts is an equation: its discrepancy is the cars missed on the
// way in, less those missed on the way out. This finds the miss rates that fit those equations
// best. None may be negative. Otherwise, since about as many cars leave as enter, an exit that
// misses cars would look just like an entrance that invents them.
import ./drift { Drift, Stretch, volume }
import ./layout { Layout }

// Only an area's latest stretches count, so that a lane's name is cleared once it's been repaired.
const remembered_stretches = 20
const min_stretches = 3

// A lane is silent once this many of one area's stretches have gone by since its last car.
const quiet_stretches = 3

// A suspect misses at least this share of its cars, by this many standard errors.
const min_suspect_share = 0.01
const min_standard_errors = 3.0

// A few stretches can agree by luck, so chance is taken to be at least that of missing 2% of cars.
const min_variance = 0.02

// An attendant's own error weighs as much as that of counting this many cars in lanes.
const attendant_noise = 25.0

// Pulls each rate slightly toward 0, which splits the blame between lanes that the counts can't
// tell apart. A stronger pull passes some of a bad lane's blame along to the ramps behind it.
const caution = 1.0

const max_passes = 20_000
const close_enough = 1e-8

pub type Verdict =
  | unknown  // Too few hand counts have checked it.
  | fine
  | suspect
  | silent  // It has stopped counting, so it's either closed or dead.
  | down    // It has an open outage.

pub data Assessment {
  verdict: Verdict,
  stretches: Int,  // how many checked this lane

  // Cars missed for each one counted, or 0 if it isn't a suspect. One that's silent or down keeps
  // its rate, because drivers' cached rates have to hold for its next car.
  rate: F64,
}

// The share of all its cars that a lane misses.
pub fn share_missed(rate: F64) -> F64 { rate / (1.0 + rate) }

// A busier stretch has more room for chance, and so less weight.
data Equation {
  area: Size,
  first_period: Size,
  flows: List<F64>,
  discrepancy: F64,
  weight: F64,
  down: List<Size>,  // the lanes across the area's edge that had an outage
}

// Returns an assessment for each lane.
pub fn assess(layout: Layout, drift: Drift) -> List<Assessment> {
  recent = recent_equations(layout, drift)

  // The cars that passed a lane while it was down would be blamed on its neighbors.
  equations = recent.filter(equation => equation.down.is_empty())
  rates = fit(equations, List.filled(layout.lanes.size, F64.infinity()))
  verdicts = List.filled_by(layout.lanes.size, lane => judge(layout, equations, rates, lane))

  // The suspects' rates are fitted again alone, so that they don't lean on chance in other lanes.
  ceilings = verdicts.map(verdict => if verdict is :suspect { F64.infinity() } else { 0.0 })
  suspect_rates = fit(equations, ceilings)
  down = drift.downtime.lanes_down()
  List.filled_by(layout.lanes.size, lane => Assessment {
    verdict: if down.has(lane) {
      :down
    } else if is_silent(layout, drift, recent, lane) {
      :silent
    } else {
      verdicts[lane]
    },
    stretches: stretches_checking(layout, equations, lane),
    rate: suspect_rates[lane],
  })
}

fn judge(layout: Layout, equations: [Equation], rates: [F64], lane: Size) -> Verdict {
  if stretches_checking(layout, equations, lane) < min_stretches { return :unknown }

  is_large = share_missed(rates[lane]) >= min_suspect_share
  if is_large and is_clear(equations, rates, lane) { :suspect } else { :fine }
}

// A stretch in which the lane itself was down can't show that it has stopped.
fn is_silent(layout: Layout, drift: Drift, equations: [Equation], lane: Size) -> Bool {
  last_car = drift.traffic.find_last_where(cars => cars[lane] > 0)
  var quiet = List.filled(layout.areas.size, 0), witnesses = 0
  for equation in equations {
    if not layout.crosses(lane, equation.area) or equation.down.has(lane) { continue }
    witnesses += 1
    if last_car is some(period) and equation.first_period <= period { continue }
    quiet[equation.area] += 1
  }

  is_never_seen = equations.all(equation => equation.flows[lane] == 0.0)
  (is_never_seen and witnesses >= min_stretches)
    or quiet.any(stretches => stretches >= quiet_stretches)
}

fn stretches_checking(layout: Layout, equations: [Equation], lane: Size) -> Int {
  equations.count(equation => layout.crosses(lane, equation.area))
}

// An area's first stretch is left out, since nobody saw how many cars it began with. So is one with
// no traffic, unless the area's cars keep changing and no remembered stretch has any. One with
// traffic and an outage comes on top of those that are remembered, so that a long outage doesn't
// wipe out what's known of the other lanes.
fn recent_equations(layout: Layout, drift: Drift) -> List<Equation> {
  var equations = List<Equation>(), taken = List.filled(layout.areas.size, 0)
  var has_traffic = List.filled(layout.areas.size, false)
  for _, stretch in reverse drift.stretches {
    if stretch.is_first() or taken[stretch.area] == remembered_stretches { continue }
    flows = drift.flows_in(layout, stretch)
    if volume(flows) == 0 {
      if stretch.discrepancy == 0 or has_traffic[stretch.area] { continue }
    } else if not has_traffic[stretch.area] {
      has_traffic[stretch.area] = true
      equations.retain(equation => equation.area != stretch.area)
      taken[stretch.area] = 0
    }

    down = drift.down_in(layout, stretch)
    if down.is_empty() or not has_traffic[stretch.area] { taken[stretch.area] += 1 }
    equations.push(Equation {
      area: stretch.area,
      first_period: stretch.first,
      flows: flows.map(cars => F64(cars)),
      discrepancy: F64(stretch.discrepancy),
      weight: 1.0 / (F64(volume(flows)) + attendant_noise),
      down,
    })
  }

  equations
}

// Ridge regression by coordinate descent, with each lane's rate between 0 and its ceiling.
fn fit(equations: [Equation], ceilings: [F64]) -> List<F64> {
  lanes = ceilings.size
  pulls = List.filled_by(lanes, lane => {
    weighted_sum(equations, equation => equation.flows[lane] * equation.discrepancy)
  })

  overlaps = List.filled_by(lanes, lane => List.filled_by(lanes, other => {
    weighted_sum(equations, equation => equation.flows[lane] * equation.flows[other])
  }))

  var rates = List.filled(lanes, 0.0)
  for _ in 0..max_passes {
    var largest_move = 0.0
    for lane, overlap in overlaps {
      from_others = dot(overlap, rates) - overlap[lane] * rates[lane]
      best = ((pulls[lane] - from_others) / (overlap[lane] + caution)).clamp(0.0, ceilings[lane])
      largest_move = max(largest_move, (best - rates[lane]).abs())
      rates[lane] = best
    }

    if largest_move < close_enough { break }
  }

  rates
}

// Whether the counts fit clearly worse if this lane misses nothing. The other rates may then fall,
// since an entrance's and an exit's can rise together by chance and cancel out. Only a much worse
// lane's may rise, or two lanes that the counts can't tell apart would each excuse the other.
fn is_clear(equations: [Equation], rates: [F64], lane: Size) -> Bool {
  var ceilings = rates.map(rate => if rate > 2.0 * rates[lane] { F64.infinity() } else { rate })
  ceilings[lane] = 0.0
  worsening = misfit(equations, fit(equations, ceilings)) - misfit(equations, rates)

  // Chance is judged in this lane's own areas, which may be noisier than the rest.
  own = equations.filter(equation => equation.flows[lane] != 0.0)
  variance = max(misfit(own, rates) / F64(max(own.size - 1, 1)), min_variance)
  worsening > min_standard_errors.powi(2) * variance
}

fn misfit(equations: [Equation], rates: [F64]) -> F64 {
  weighted_sum(equations, equation => (equation.discrepancy - dot(equation.flows, rates)).powi(2))
}

fn weighted_sum(equations: [Equation], term: fn(Equation) -> F64) -> F64 {
  var total = 0.0
  for equation in equations { total += equation.weight * term(equation) }
  total
}

fn dot(a: [F64], b: [F64]) -> F64 {
  var total = 0.0
  for index, value in a { total += value * b[index] }
  total
}
