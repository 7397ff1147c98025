// Estimates which lanes tend to miss cars.
//
// Each stretch between two hand counts is an equation: its discrepancy is the cars missed on the
// way in, less those missed on the way out. This finds the miss rates that fit those equations
// best. None may be negative. Otherwise, since about as many cars leave as enter, an exit that
// misses cars would look just like an entrance that invents them.
part blame, lapses, worsening

import ./drift { Drift, Stretch, volume }
import ./layout { Layout }

// Only an area's latest stretches count, so that a lane's name is cleared once it's been repaired.
const remembered_stretches = 20
const min_stretches = 3

// A lane is silent once this many of one area's stretches have gone by since its last car.
const quiet_stretches = 3

// A suspect misses at least this share of its cars, by this many standard errors.
const min_suspect_share = 0.01
const min_standard_errors = 3.0

// A few stretches can agree by luck, so chance is taken to be at least that of missing 2% of cars.
const min_variance = 0.02

// An attendant's own error weighs as much as that of counting this many cars in lanes.
const attendant_noise = 25.0

// Pulls each rate slightly toward 0, which splits the blame between lanes that the counts can't
// tell apart. A stronger pull passes some of a bad lane's blame along to the ramps behind it.
const caution = 1.0

const max_passes = 20_000
const close_enough = 1e-8

pub type Verdict =
  | unknown  // Too few hand counts have checked it.
  | fine
  | suspect
  | silent  // It has stopped counting, so it's either closed or dead.
  | down    // It has an open outage.

pub data Assessment {
  verdict: Verdict,
  stretches: Int,  // how many checked this lane

  // Cars missed for each one counted, or 0 if it isn't a suspect. One that's silent or down keeps
  // its rate, because drivers' cached rates have to hold for its next car.
  rate: F64,
  miss_rate: F64,  // the share of all its cars that it missed
}

// The share of all its cars that a lane misses.
fn share_missed(rate: F64) -> F64 { rate / (1.0 + rate) }

// A busier stretch has more room for chance, and so less weight.
data Equation {
  area: Size,
  stretch: Size,  // its position in the Drift
  first_period: Size,
  flows: List<F64>,
  discrepancy: F64,
  missed: F64,  // the discrepancy, less any miscount
  weight: F64,
  down: List<Size>,  // the lanes across the area's edge that had an outage
}

// The stretches up to some count, each with its discrepancy less any miscount.
data Stretches { drift: read Drift, missed: List<F64> }

fn Stretches.new(layout: Layout, drift: Drift, end: Size) -> Stretches {
  Stretches { drift, missed: without_miscounts(layout, drift, drift.stretches[..end]) }
}

// What the remembered stretches show.
data Findings {
  recent: List<Equation>,     // the latest first
  equations: List<Equation>,  // those with no outage
  lapses: Lapses,
  steady: List<Equation>,  // those that are left for steady rates to fit
  suspects: List<Bool>,    // by lane
}

fn Findings.new(layout: Layout, stretches: Stretches) -> Findings {
  recent = recent_equations(layout, stretches, remembered_stretches)

  // The cars that passed a lane while it was down would be blamed on its neighbors.
  equations = recent.filter(equation => equation.down.is_empty())
  lapses = Lapses(layout, stretches, equations)
  steady = lapses.left_of(layout, equations)
  failing = List.filled_by(layout.lanes.size, lane => lapses.is_failing(lane))

  // A lane's own lapses have checked it, even if they're left out.
  suspects = find_suspects(layout, steady, failing, lane => {
    is_checked(layout, if lapses.by_lane[lane] > 0 { equations } else { steady }, lane)
  })

  Findings { recent, equations, lapses, steady, suspects }
}

// By lane: its rate, and the share of its cars that it missed.
fn Findings.rates(self, layout: Layout) -> List<(F64, F64)> {
  rates = rates_of(@steady, @suspects)
  List.filled_by(rates.size, lane => if @lapses.is_failing(lane) {
    @lapses.tally(layout, @equations, rates, lane)
  } else {
    (rates[lane], share_missed(rates[lane]))
  })
}

// Returns an assessment for each lane.
pub fn assess(layout: Layout, drift: Drift) -> List<Assessment> {
  stretches = Stretches(layout, drift, drift.stretches.size)
  var found = Findings(layout, stretches)
  earlier_miss_rates = found.keep_worsened(layout, stretches)
  rates = found.rates(layout)
  down = drift.downtime.lanes_down()
  List.filled_by(layout.lanes.size, lane => {
    (rate, miss_rate) = rates[lane]
    Assessment {
      verdict: if down.has(lane) {
        :down
      } else if is_silent(layout, drift, found.recent, lane) {
        :silent
      } else if not is_checked(layout, found.equations, lane) {
        :unknown
      } else if found.suspects[lane] {
        :suspect
      } else {
        :fine
      },
      stretches: stretches_checking(layout, found.equations, lane),
      rate,
      miss_rate: max(miss_rate, earlier_miss_rates[lane]),
    }
  })
}

// By lane: whether it's failing, or clearly misses cars that no failing lane could have.
fn find_suspects(
  layout: Layout,
  equations: [Equation],
  failing: [Bool],
  can_judge: fn(Size) -> Bool,
) -> List<Bool> {
  rates = fit(equations, List.filled(layout.lanes.size, F64.infinity()))
  List.filled_by(layout.lanes.size, lane => {
    is_large = share_missed(rates[lane]) >= min_suspect_share
    failing[lane] or (is_large and can_judge(lane) and is_clear(equations, rates, failing, lane))
  })
}

// By lane: its rate if these equations alone make it a suspect, or else 0.
fn steady_rates(layout: Layout, equations: [Equation]) -> List<F64> {
  failing = List.filled(layout.lanes.size, false)
  suspects = find_suspects(layout, equations, failing, lane => is_checked(layout, equations, lane))
  rates_of(equations, suspects)
}

// The suspects' rates are fitted again alone, so that they don't lean on chance in other lanes.
fn rates_of(equations: [Equation], suspects: [Bool]) -> List<F64> {
  fit(equations, suspects.map(is_suspect => if is_suspect { F64.infinity() } else { 0.0 }))
}

// A stretch in which the lane itself was down can't show that it has stopped.
fn is_silent(layout: Layout, drift: Drift, equations: [Equation], lane: Size) -> Bool {
  last_car = drift.traffic.find_last_where(cars => cars[lane] > 0)
  var quiet = List.filled(layout.areas.size, 0), witnesses = 0
  for equation in equations {
    if not layout.crosses(lane, equation.area) or equation.down.has(lane) { continue }
    witnesses += 1
    if last_car is some(period) and equation.first_period <= period { continue }
    quiet[equation.area] += 1
  }

  is_never_seen = equations.all(equation => equation.flows[lane] == 0.0)
  (is_never_seen and witnesses >= min_stretches)
    or quiet.any(stretches => stretches >= quiet_stretches)
}

fn stretches_checking(layout: Layout, equations: [Equation], lane: Size) -> Int {
  equations.count(equation => layout.crosses(lane, equation.area))
}

fn is_checked(layout: Layout, equations: [Equation], lane: Size) -> Bool {
  stretches_checking(layout, equations, lane) >= min_stretches
}

// An area's first stretch is left out, since nobody saw how many cars it began with. So is one with
// no traffic, unless the area's cars keep changing and no remembered stretch has any. One with
// traffic and an outage comes on top of those that are remembered, so that a long outage doesn't
// wipe out what's known of the other lanes. A stretch is passed over if its missed cars reach its
// area's limit.
fn recent_equations(
  layout: Layout,
  stretches: Stretches,
  most: Int,
  limits: [F64] = [],
) -> List<Equation> {
  Stretches { drift, missed } = stretches
  var equations = List<Equation>(), taken = List.filled(layout.areas.size, 0)
  var has_traffic = List.filled(layout.areas.size, false)
  for index, stretch in reverse drift.stretches[..missed.size] {
    if stretch.is_first() or taken[stretch.area] == most { continue }
    if limits.get(stretch.area) is some(limit) and missed[index].abs() >= limit { continue }
    flows = drift.flows_in(layout, stretch)
    if volume(flows) == 0 {
      if stretch.discrepancy == 0 or has_traffic[stretch.area] { continue }
    } else if not has_traffic[stretch.area] {
      has_traffic[stretch.area] = true
      equations.retain(equation => equation.area != stretch.area)
      taken[stretch.area] = 0
    }

    down = drift.down_in(layout, stretch)
    if down.is_empty() or not has_traffic[stretch.area] { taken[stretch.area] += 1 }
    equations.push(Equation {
      area: stretch.area,
      stretch: index,
      first_period: stretch.first,
      flows: flows.map(cars => F64(cars)),
      discrepancy: F64(stretch.discrepancy),
      missed: missed[index],
      weight: 1.0 / (F64(volume(flows)) + attendant_noise),
      down,
    })
  }

  equations
}

// Ridge regression by coordinate descent, with each lane's rate between 0 and its ceiling.
fn fit(equations: [Equation], ceilings: [F64]) -> List<F64> {
  lanes = ceilings.size
  pulls = List.filled_by(lanes, lane => {
    weighted_sum(equations, equation => equation.flows[lane] * equation.discrepancy)
  })

  var overlaps = List.filled(lanes, List.filled(lanes, 0.0))
  for equation in equations {
    for lane, cars in equation.flows {
      if cars == 0.0 { continue }
      for other, edit overlap in overlaps[lane] {
        overlap += equation.weight * (cars * equation.flows[other])
      }
    }
  }

  var rates = List.filled(lanes, 0.0)
  for _ in 0..max_passes {
    var largest_move = 0.0
    for lane, overlap in overlaps {
      from_others = dot(overlap, rates) - overlap[lane] * rates[lane]
      best = ((pulls[lane] - from_others) / (overlap[lane] + caution)).clamp(0.0, ceilings[lane])
      largest_move = max(largest_move, (best - rates[lane]).abs())
      rates[lane] = best
    }

    if largest_move < close_enough { break }
  }

  rates
}

// Whether the counts fit clearly worse if this lane misses nothing. The other rates may then fall,
// since an entrance's and an exit's can rise together by chance and cancel out. Only a failing or
// much worse lane's may rise, or two lanes that the counts can't tell apart would each excuse the
// other.
fn is_clear(equations: [Equation], rates: [F64], failing: [Bool], lane: Size) -> Bool {
  var ceilings = List.filled_by(rates.size, other => {
    if failing[other] or rates[other] > 2.0 * rates[lane] { F64.infinity() } else { rates[other] }
  })

  ceilings[lane] = 0.0
  worsening = misfit(equations, fit(equations, ceilings)) - misfit(equations, rates)

  // Chance is judged in this lane's own areas, which may be noisier than the rest.
  own = equations.filter(equation => equation.flows[lane] != 0.0)
  is_beyond_chance(worsening, misfit(own, rates), own.size) or is_clear_if_capped(equations, lane)
}

fn is_beyond_chance(worsening: F64, own_misfit: F64, stretches: Int) -> Bool {
  variance = max(own_misfit / F64(max(stretches - 1, 1)), min_variance)
  worsening > min_standard_errors.powi(2) * variance
}

fn misfit(equations: [Equation], rates: [F64]) -> F64 {
  weighted_sum(equations, equation => (equation.discrepancy - dot(equation.flows, rates)).powi(2))
}

fn weighted_sum(equations: [Equation], term: fn(Equation) -> F64) -> F64 {
  var total = 0.0
  for equation in equations { total += equation.weight * term(equation) }
  total
}

fn dot(a: [F64], b: [F64]) -> F64 {
  var total = 0.0
  for index, value in a { total += value * b[index] }
  total
}
