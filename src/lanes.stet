// Estimates which lanes tend to miss cars. Each of these steps is a file in lanes/, and they run in
// this order:
//
// 1. blame: each large discrepancy is put down to one lane.
// 2. lapses: a lane that has missed at least half its cars three times is *failing*. It's a suspect
//    whatever the later steps find.
// 3. steady: miss rates are fitted to the stretches that no lapse explains. A lane whose rate is
//    clearly beyond chance is a suspect too.
// 4. worsening: a lane that those steps have cleared stays a suspect, if they named it before a
//    jump in the drift that it could have caused.
//
// So no step clears a lane that an earlier one named. `Findings.verdict` has the last word: a lane
// that's down, silent or seldom checked is called that instead.
part lanes/blame, lanes/lapses, lanes/steady, lanes/worsening

import ./drift { Drift, Stretch, volume }
import ./layout { Layout }

// Only an area's latest stretches count, so that a lane's name is cleared once it's been repaired.
const remembered_stretches = 20
const min_stretches = 3

// A lane is silent once this many of one area's stretches have gone by since its last car.
const quiet_stretches = 3

// An attendant's own error weighs as much as that of counting this many cars in lanes.
const attendant_noise = 25.0

pub type Verdict =
  | unknown  // Too few hand counts have checked it.
  | fine
  | suspect
  | silent  // It has stopped counting, so it's either closed or dead.
  | down    // It has an open outage.

pub data Assessment {
  verdict: Verdict,
  stretches: Int,  // how many checked this lane

  // Cars missed for each one counted, or 0 if it isn't a suspect. One that's silent or down keeps
  // its rate, because drivers' cached rates have to hold for its next car.
  rate: F64,
  miss_rate: F64,  // the share of all its cars that it missed
}

// The share of all its cars that a lane misses.
fn share_missed(rate: F64) -> F64 { rate / (1.0 + rate) }

// A busier stretch has more room for chance, and so less weight.
data Equation {
  area: Size,
  stretch: Size,  // its position in the Drift
  first_period: Size,
  flows: List<F64>,
  discrepancy: F64,
  missed: F64,  // the discrepancy, less any miscount
  weight: F64,
  down: List<Size>,  // the lanes across the area's edge that had an outage
}

// The stretches up to some count, each with its discrepancy less any miscount.
data Stretches { drift: read Drift, missed: List<F64> }

fn Stretches.new(layout: Layout, drift: Drift, end: Size) -> Stretches {
  Stretches { drift, missed: without_miscounts(layout, drift, drift.stretches[..end]) }
}

// What the remembered stretches show, before the last step.
data Findings {
  recent: List<Equation>,     // the latest first
  equations: List<Equation>,  // those with no outage
  lapses: Lapses,
  steady: List<Equation>,  // those that are left for steady rates to fit
  suspects: List<Bool>,    // by lane
}

fn Findings.new(layout: Layout, stretches: Stretches) -> Findings {
  recent = recent_equations(layout, stretches, remembered_stretches)

  // The cars that passed a lane while it was down would be blamed on its neighbors.
  equations = recent.filter(equation => equation.down.is_empty())
  lapses = Lapses(layout, stretches, equations)
  steady = lapses.left_of(layout, equations)
  failing = List.filled_by(layout.lanes.size, lane => lapses.is_failing(lane))

  // A lane's own lapses have checked it, even if they're left out.
  suspects = find_suspects(layout, steady, failing, lane => {
    is_checked(layout, if lapses.by_lane[lane] > 0 { equations } else { steady }, lane)
  })

  Findings { recent, equations, lapses, steady, suspects }
}

// What a lane misses, as in Assessment.
data Misses { rate: F64, miss_rate: F64 }

// By lane.
fn Findings.misses(self, layout: Layout) -> List<Misses> {
  rates = rates_of(@steady, @suspects)
  List.filled_by(rates.size, lane => if @lapses.is_failing(lane) {
    @lapses.tally(layout, @equations, rates, lane)
  } else {
    Misses { rate: rates[lane], miss_rate: share_missed(rates[lane]) }
  })
}

// Returns an assessment for each lane.
pub fn assess(layout: Layout, drift: Drift) -> List<Assessment> {
  stretches = Stretches(layout, drift, drift.stretches.size)
  var found = Findings(layout, stretches)
  worsened = found.worsened(layout, stretches)
  for lane, _ in worsened { found.suspects[lane] = true }

  misses = found.misses(layout)
  down = drift.downtime.lanes_down()
  List.filled_by(layout.lanes.size, lane => Assessment {
    verdict: found.verdict(layout, drift, down, lane),
    stretches: stretches_checking(layout, found.equations, lane),
    rate: misses[lane].rate,
    miss_rate: max(misses[lane].miss_rate, worsened.get(lane) else 0.0),
  })
}

fn Findings.verdict(self, layout: Layout, drift: Drift, down: [Size], lane: Size) -> Verdict {
  if down.has(lane) { return :down }
  if is_silent(layout, drift, @recent, lane) { return :silent }
  if not is_checked(layout, @equations, lane) { return :unknown }
  if @suspects[lane] { :suspect } else { :fine }
}

// A stretch in which the lane itself was down can't show that it has stopped.
fn is_silent(layout: Layout, drift: Drift, equations: [Equation], lane: Size) -> Bool {
  last_car = drift.traffic.find_last_where(cars => cars[lane] > 0)
  var quiet = List.filled(layout.areas.size, 0), witnesses = 0
  for equation in equations {
    if not layout.crosses(lane, equation.area) or equation.down.has(lane) { continue }
    witnesses += 1
    if last_car is some(period) and equation.first_period <= period { continue }
    quiet[equation.area] += 1
  }

  is_never_seen = equations.all(equation => equation.flows[lane] == 0.0)
  (is_never_seen and witnesses >= min_stretches)
    or quiet.any(stretches => stretches >= quiet_stretches)
}

fn stretches_checking(layout: Layout, equations: [Equation], lane: Size) -> Int {
  equations.count(equation => layout.crosses(lane, equation.area))
}

fn is_checked(layout: Layout, equations: [Equation], lane: Size) -> Bool {
  stretches_checking(layout, equations, lane) >= min_stretches
}

// An area's first stretch is left out, since nobody saw how many cars it began with. So is one with
// no traffic, unless the area's cars keep changing and no remembered stretch has any. One with
// traffic and an outage comes on top of those that are remembered, so that a long outage doesn't
// wipe out what's known of the other lanes. A stretch is passed over if its missed cars reach its
// area's limit.
fn recent_equations(
  layout: Layout,
  stretches: Stretches,
  most: Int,
  limits: [F64] = [],
) -> List<Equation> {
  Stretches { drift, missed } = stretches
  var equations = List<Equation>(), taken = List.filled(layout.areas.size, 0)
  var has_traffic = List.filled(layout.areas.size, false)
  for index, stretch in reverse drift.stretches[..missed.size] {
    if stretch.is_first() or taken[stretch.area] == most { continue }
    if limits.get(stretch.area) is some(limit) and missed[index].abs() >= limit { continue }
    flows = drift.flows_in(layout, stretch)
    if volume(flows) == 0 {
      if stretch.discrepancy == 0 or has_traffic[stretch.area] { continue }
    } else if not has_traffic[stretch.area] {
      has_traffic[stretch.area] = true
      equations.retain(equation => equation.area != stretch.area)
      taken[stretch.area] = 0
    }

    down = drift.down_in(layout, stretch)
    if down.is_empty() or not has_traffic[stretch.area] { taken[stretch.area] += 1 }
    equations.push(Equation {
      area: stretch.area,
      stretch: index,
      first_period: stretch.first,
      flows: flows.map(cars => F64(cars)),
      discrepancy: F64(stretch.discrepancy),
      missed: missed[index],
      weight: 1.0 / (F64(volume(flows)) + attendant_noise),
      down,
    })
  }

  equations
}
