// Puts each large discrepancy down to one of the lanes that could have missed those cars. Where
// steady rates explain the area's counts, they say which. Otherwise it's the lane whose share of
// the traffic fell most.
part of lanes

// A smaller discrepancy isn't put down to any one lane, or to a miscount.
const large_discrepancy = 20.0

// A stretch is *sound* if its discrepancy isn't large, or is under this share of its area's worst.
const sound_share = 0.25

// Where none is sound, those under this share of the worst may serve instead.
const half_as_bad_share = 0.5

// Steady rates explain an area's counts if they're off by less than this share of its large
// discrepancies, on average.
const steady_tolerance = 1.0 / 3.0

// The lane that's taken to have missed these cars, and whether steady rates explain them.
data Blame { lane: Size, cars: F64, is_steady: Bool }

// By stretch: its discrepancy, less any miscount that the area's next count took back, and less
// what it took back itself.
fn without_miscounts(layout: Layout, drift: Drift, stretches: [Stretch]) -> List<F64> {
  var left = stretches.map(stretch => F64(stretch.discrepancy))
  var latest = List<Size?>.filled(layout.areas.size, none)
  for index, stretch in stretches {
    previous = replace(edit latest[stretch.area], index) else continue
    earlier = stretches[previous]

    // A count can't be too high by more cars than it saw.
    too_high = min(min(left[previous], -left[index]), F64(earlier.seen))
    too_low = min(-left[previous], left[index])
    if max(too_high, too_low) < large_discrepancy or earlier.is_first() { continue }
    if [earlier, stretch].any(it => not drift.down_in(layout, it).is_empty()) { continue }

    miscount = if too_high > too_low { too_high } else { -too_low }
    left[previous] -= miscount
    left[index] += miscount
  }

  left
}

// The latest stretches whose discrepancy isn't large, or is under this share of their area's worst.
// However long a lane goes on failing, these still show how things were before.
fn milder_than(
  share: F64,
  layout: Layout,
  stretches: Stretches,
  equations: [Equation],
) -> List<Equation> {
  var limits = layout.areas.map(_ => large_discrepancy)
  for it in equations {
    limits[it.area] = max(limits[it.area], share * it.missed.abs())
  }

  recent_equations(layout, stretches, remembered_stretches, limits).filter(it => it.down.is_empty())
}

// The stretches that show the lanes' usual shares. A lane that's always bad misses less when it has
// less of the traffic, so those that are only half as bad serve just if they came first.
fn usual_for(
  area: Size,
  sound: [Equation],
  half_as_bad: [Equation],
  equations: [Equation],
) -> List<Equation> {
  if sound.any(it => it.area == area) { return sound.filter(it => it.area == area) }

  milder = half_as_bad.filter(it => it.area == area)
  first_bad =
    equations.last_where(it => it.area == area and not milder.has(it))?.stretch else return []
  earlier = milder.filter(it => it.stretch < first_bad)
  if earlier.size >= min_stretches { earlier } else { [] }
}

// By equation.
fn blames_for(layout: Layout, stretches: Stretches, equations: [Equation]) -> List<Blame?> {
  if not equations.any(equation => equation.is_large()) { return equations.map(_ => none) }

  sound = milder_than(sound_share, layout, stretches, equations)
  half_as_bad = milder_than(half_as_bad_share, layout, stretches, equations)
  by_area =
    List.filled_by(layout.areas.size, area => usual_for(area, sound, half_as_bad, equations))
  rates = steady_rates(layout, equations.map(equation => equation.without_miscount()))
  sound_rates = steady_rates(layout, sound)
  equations.map(equation => {
    if not equation.is_large() { return none }

    lanes = lanes_behind(layout, equation)
    usual = by_area[equation.area].filter(it => it.traffic_in(lanes) > 0.0)
    alike = equations.filter(it => {
      it.area == equation.area and it.is_large() and it.missed * equation.missed > 0.0
    })

    if are_steady(alike, usual, rates) {
      lane = try lanes.max_by(lane => rates[lane] * mean(alike, it => it.flows[lane].abs()))
      return Blame { lane, cars: equation.missed_by(layout, lane, rates), is_steady: true }
    }

    clear = lanes.first_where(lane => equation.shows_fall(lanes, lane, usual))
    lane = try (clear else lanes.max_by(lane => overall_fall(lanes, lane, alike, usual)))

    // What a lane the other way always misses has hidden as many of these cars.
    hiding = List.filled_by(rates.size, it => if lanes.has(it) { 0.0 } else { sound_rates[it] })
    Blame { lane, cars: equation.missed_by(layout, lane, hiding).round(), is_steady: false }
  })
}

// The lanes out of the area if it had too many cars, and those into it if it had too few.
fn lanes_behind(layout: Layout, equation: Equation) -> List<Size> {
  var lanes = List<Size>()
  for lane in 0..layout.lanes.size {
    if equation.effect_of(layout, lane) * equation.missed > 0.0 { lanes.push(lane) }
  }

  lanes
}

fn are_steady(large: [Equation], usual: [Equation], rates: [F64]) -> Bool {
  tolerance = steady_tolerance * mean(large, it => it.missed.abs())
  mean(large, it => (it.missed - dot(it.flows, rates)).abs()) < tolerance
    and mean(usual, it => (it.missed - dot(it.flows, rates)).abs()) < tolerance
}

// Shares swing from day to day, so one stretch only tells if most of its missed cars would be
// needed to bring the lane up to its lowest usual share.
fn Equation.shows_fall(self, lanes: [Size], lane: Size, usual: [Equation]) -> Bool {
  lowest = usual.map(it => it.flows[lane].abs() / it.traffic_in(lanes)).min() else return false
  2.0 * @shortfall(lanes, lane, lowest) > @missed.abs()
}

// A larger discrepancy weighs more. With nothing to go by, the lanes are taken to be equally busy.
fn overall_fall(lanes: [Size], lane: Size, large: [Equation], usual: [Equation]) -> F64 {
  share = if usual.is_empty() {
    1.0 / F64(lanes.size)
  } else {
    mean(usual, it => it.flows[lane].abs()) / mean(usual, it => it.traffic_in(lanes))
  }

  mean(large, it => it.missed.abs() * it.shortfall(lanes, lane, share))
}

// How many fewer cars the lane counted than this share of all that used these lanes.
fn Equation.shortfall(self, lanes: [Size], lane: Size, share: F64) -> F64 {
  share * (@traffic_in(lanes) + @missed.abs()) - @flows[lane].abs()
}

fn Equation.traffic_in(self, lanes: [Size]) -> F64 { lanes.sum(lane => @flows[lane].abs()) }

// What's left for this lane to have missed, if the others have these rates.
fn Equation.missed_by(self, layout: Layout, lane: Size, rates: [F64]) -> F64 {
  by_others = dot(@flows, rates) - @flows[lane] * rates[lane]
  max(@effect_of(layout, lane) * (@missed - by_others), 0.0)
}

fn Equation.effect_of(self, layout: Layout, lane: Size) -> F64 {
  F64(layout.lanes[lane].effect_on(layout.areas[@area].zones))
}

fn Equation.is_large(self) -> Bool { @missed.abs() >= large_discrepancy }

fn Equation.without_miscount(self) -> Equation { Equation { ..self, discrepancy: @missed } }

// It's 0 if there are none.
fn mean(equations: [Equation], term: fn(Equation) -> F64) -> F64 {
  var total = 0.0
  for equation in equations { total += term(equation) }
  total / F64(max(equations.size, 1))
}
