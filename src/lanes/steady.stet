// Finds the lanes that miss a steady share of their cars.
//
// Each stretch between two hand counts is an equation: its discrepancy is the cars missed on the
// way in, less those missed on the way out. This finds the miss rates that fit those equations
// best. None may be negative. Otherwise, since about as many cars leave as enter, an exit that
// misses cars would look just like an entrance that invents them.
part of lanes

// A suspect misses at least this share of its cars, by this many standard errors.
const min_suspect_share = 0.01
const min_standard_errors = 3.0

// A few stretches can agree by luck, so chance is taken to be at least that of missing 2% of cars.
const min_variance = 0.02

// Pulls each rate slightly toward 0, which splits the blame between lanes that the counts can't
// tell apart. A stronger pull passes some of a bad lane's blame along to the ramps behind it.
const caution = 1.0

// Each cap that's tried on a lane's share of missed cars is this many times the one before.
const cap_step = 1.05

const max_passes = 20_000
const close_enough = 1e-8

// Says that each lane's flow, times its rate, adds up to these cars.
data Equation { area: Size, flows: Frozen<List<F64>>, cars: F64, weight: F64 }

// The fit can take a miscount for chance, so long as it sees the stretches on both sides of it.
fn Observation.as_counted(self) -> Equation {
  Equation { area: @area, flows: @flows, cars: @discrepancy(), weight: @weight }
}

fn Observation.without_miscount(self) -> Equation {
  Equation { area: @area, flows: @flows, cars: @missed, weight: @weight }
}

fn can_fit(layout: Layout, equations: [Equation], lane: Size) -> Bool {
  equations.count(equation => layout.crosses(lane, equation.area)) >= min_stretches
}

// By lane: whether it's failing, or clearly misses cars that no failing lane could have.
fn find_suspects(
  layout: Layout,
  equations: [Equation],
  failing: [Bool],
  can_judge: fn(Size) -> Bool,
) -> List<Bool> {
  rates = fit(equations, List.filled(layout.lanes.size, F64.infinity()))
  List.filled_by(layout.lanes.size, lane => {
    is_large = share_missed(rates[lane]) >= min_suspect_share
    failing[lane] or (is_large and can_judge(lane) and is_clear(equations, rates, failing, lane))
  })
}

// By lane: its rate if these equations alone make it a suspect, or else 0.
fn steady_rates(layout: Layout, equations: [Equation]) -> List<F64> {
  failing = List.filled(layout.lanes.size, false)
  suspects = find_suspects(layout, equations, failing, lane => can_fit(layout, equations, lane))
  rates_of(equations, suspects)
}

// The suspects' rates are fitted again alone, so that they don't lean on chance in other lanes.
fn rates_of(equations: [Equation], suspects: [Bool]) -> List<F64> {
  fit(equations, suspects.map(is_suspect => if is_suspect { F64.infinity() } else { 0.0 }))
}

// Ridge regression by coordinate descent, with each lane's rate between 0 and its ceiling.
fn fit(equations: [Equation], ceilings: [F64]) -> List<F64> {
  lanes = ceilings.size
  pulls = List.filled_by(lanes, lane => {
    weighted_sum(equations, equation => equation.flows[lane] * equation.cars)
  })

  var overlaps = List.filled(lanes, List.filled(lanes, 0.0))
  for equation in equations {
    for lane, cars in equation.flows {
      if cars == 0.0 { continue }
      for other, edit overlap in overlaps[lane] {
        overlap += equation.weight * (cars * equation.flows[other])
      }
    }
  }

  var rates = List.filled(lanes, 0.0)
  for _ in 0..max_passes {
    var largest_move = 0.0
    for lane, overlap in overlaps {
      from_others = dot(overlap, rates) - overlap[lane] * rates[lane]
      best = ((pulls[lane] - from_others) / (overlap[lane] + caution)).clamp(0.0, ceilings[lane])
      largest_move = max(largest_move, (best - rates[lane]).abs())
      rates[lane] = best
    }

    if largest_move < close_enough { break }
  }

  rates
}

// Whether the counts fit clearly worse if this lane misses nothing. The other rates may then fall,
// since an entrance's and an exit's can rise together by chance and cancel out. Only a failing or
// much worse lane's may rise, or two lanes that the counts can't tell apart would each excuse the
// other.
fn is_clear(equations: [Equation], rates: [F64], failing: [Bool], lane: Size) -> Bool {
  var ceilings = List.filled_by(rates.size, other => {
    if failing[other] or rates[other] > 2.0 * rates[lane] { F64.infinity() } else { rates[other] }
  })

  ceilings[lane] = 0.0
  gain = misfit(equations, fit(equations, ceilings)) - misfit(equations, rates)

  // Chance is judged in this lane's own areas, which may be noisier than the rest.
  own = equations.filter(equation => equation.flows[lane] != 0.0)
  is_beyond_chance(gain, variance_of(misfit(own, rates), own.size))
    or is_clear_if_capped(equations, lane)
}

// `gain` is how much of the misfit a lane's rate takes away.
fn is_beyond_chance(gain: F64, variance: F64) -> Bool {
  gain > min_standard_errors.powi(2) * variance
}

fn variance_of(own_misfit: F64, stretches: Int) -> F64 {
  max(own_misfit / F64(max(stretches - 1, 1)), min_variance)
}

fn misfit(equations: [Equation], rates: [F64]) -> F64 {
  weighted_sum(equations, equation => (equation.cars - dot(equation.flows, rates)).powi(2))
}

fn weighted_sum(equations: [Equation], term: fn(Equation) -> F64) -> F64 {
  var total = 0.0
  for equation in equations { total += equation.weight * term(equation) }
  total
}

fn dot(a: [F64], b: [F64]) -> F64 {
  var total = 0.0
  for index, value in a { total += value * b[index] }
  total
}

// Whether the lane would be a suspect if it had never missed more than some share of its cars. That
// goes by the areas where no other lane could have missed them.
fn is_clear_if_capped(equations: [Equation], lane: Size) -> Bool {
  var own = List<Equation>()
  for _, in_area in equations.group_by(it => it.area) {
    counting = in_area.filter(it => it.flows[lane] != 0.0)
    direction = counting.first()?.flows[lane] else continue
    has_rival = in_area.any(it => {
      it.flows.count(cars => cars * direction > 0.0) > if it.flows[lane] == 0.0 { 0 } else { 1 }
    })

    if not has_rival { own.append(counting) }
  }

  if own.size < min_stretches { return false }

  missed = own.map(it => it.cars * it.flows[lane].sign())
  var cap = min_suspect_share
  while cap < 1.0 {
    var pull = 0.0, overlap = 0.0, whole_misfit = 0.0
    for index, equation in own {
      counted = equation.flows[lane].abs()
      spared = max(missed[index] - cap * (counted + missed[index]), 0.0)
      weight = 1.0 / (1.0 / equation.weight + spared)
      pull += weight * (counted + spared) * (missed[index] - spared)
      overlap += weight * (counted + spared).powi(2)
      whole_misfit += weight * (missed[index] - spared).powi(2)
    }

    // This is what `fit` and `is_clear` would make of this lane alone.
    rate = max(pull / (overlap + caution), 0.0)
    gain = rate * (2.0 * pull - rate * overlap)
    is_large = share_missed(rate) >= min_suspect_share
    if is_large and is_beyond_chance(gain, variance_of(whole_misfit - gain, own.size)) {
      return true
    }

    cap *= cap_step
  }

  false
}
