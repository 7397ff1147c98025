// Estimates which lanes tend to miss cars. Each of these steps is a file in lanes/, and they run in
// this order:
//
// 1. observations: each area's latest stretches are chosen, and attendants' miscounts are found.
// 2. blame: each large discrepancy is put down to one lane. A trial of step 4's fit helps to choose
//    it, but names no suspect.
// 3. lapses: a lane that has missed at least half its cars three times is *failing*. It's a suspect
//    whatever the later steps find.
// 4. steady: miss rates are fitted to the stretches that no lapse explains. A lane whose rate is
//    clearly beyond chance is a suspect too.
// 5. worsening: a lane that those steps don't name now stays a suspect, if they named it before a
//    jump in the drift that it could have caused.
//
// So no step clears a lane that an earlier one named. `Findings.verdict` has the last word: a lane
// that's down, silent or seldom checked is called that instead.
part lanes/observations, lanes/blame, lanes/lapses, lanes/steady, lanes/worsening

import ./drift { Drift, volume }
import ./layout { Layout }

// It takes this many stretches to judge a lane.
const min_stretches = 3

// A lane is silent once this many of one area's stretches have gone by since its last car.
const quiet_stretches = 3

pub type Verdict =
  | unknown  // Too few hand counts have checked it.
  | fine
  | suspect
  | silent  // It has stopped counting, so it's either closed or dead.
  | down    // It has an open outage.

pub data Assessment {
  verdict: Verdict,
  stretches: Int,  // how many checked this lane

  // Cars missed for each one counted, or 0 if it isn't a suspect. One that's silent or down keeps
  // its rate, because drivers' cached rates have to hold for its next car.
  rate: F64,
  miss_rate: F64,  // the share of all its cars that it missed
}

// The share of all its cars that a lane misses.
fn share_missed(rate: F64) -> F64 { rate / (1.0 + rate) }

// What the remembered stretches show, before the last step.
data Findings {
  recent: List<Observation>,        // the latest first
  observations: List<Observation>,  // those with no outage
  lapses: Lapses,
  steady: List<Equation>,  // what's left for steady rates to fit
  suspects: List<Bool>,    // by lane
}

fn Findings.new(layout: Layout, evidence: Evidence) -> Findings {
  recent = evidence.latest(layout)

  // The cars that passed a lane while it was down would be blamed on its neighbors.
  observations = recent.filter(it => not it.has_outage())
  lapses = Lapses(layout, evidence, observations)
  steady = lapses.left_of(layout, observations)
  failing = List.filled_by(layout.lanes.size, lane => lapses.is_failing(lane))

  // A lane's own lapses have checked it, even if they're left out.
  suspects = find_suspects(layout, steady, failing, lane => {
    can_fit(layout, steady, lane)
      or (lapses.by_lane[lane] > 0 and is_checked(layout, observations, lane))
  })

  Findings { recent, observations, lapses, steady, suspects }
}

// What a lane misses, as in Assessment.
data Misses { rate: F64, miss_rate: F64 }

// By lane.
fn Findings.misses(self, layout: Layout) -> List<Misses> {
  rates = rates_of(@steady, @suspects)
  List.filled_by(rates.size, lane => if @lapses.is_failing(lane) {
    @lapses.tally(layout, @observations, rates, lane)
  } else {
    Misses { rate: rates[lane], miss_rate: share_missed(rates[lane]) }
  })
}

// Returns an assessment for each lane.
pub fn assess(layout: Layout, drift: Drift) -> List<Assessment> {
  evidence = Evidence(layout, drift, drift.stretches.size)
  var found = Findings(layout, evidence)
  worsened = found.worsened(layout, evidence)
  for lane, _ in worsened { found.suspects[lane] = true }

  misses = found.misses(layout)
  down = drift.downtime.lanes_down()
  List.filled_by(layout.lanes.size, lane => Assessment {
    verdict: found.verdict(layout, drift, down, lane),
    stretches: stretches_checking(layout, found.observations, lane),
    rate: misses[lane].rate,
    miss_rate: max(misses[lane].miss_rate, worsened.get(lane) else 0.0),
  })
}

fn Findings.verdict(self, layout: Layout, drift: Drift, down: [Size], lane: Size) -> Verdict {
  if down.has(lane) { return :down }
  if is_silent(layout, drift, @recent, lane) { return :silent }
  if not is_checked(layout, @observations, lane) { return :unknown }
  if @suspects[lane] { :suspect } else { :fine }
}

// A stretch in which the lane itself was down can't show that it has stopped.
fn is_silent(layout: Layout, drift: Drift, observations: [Observation], lane: Size) -> Bool {
  last_car = drift.traffic.find_last_where(cars => cars[lane] > 0)
  var quiet = List.filled(layout.areas.size, 0), witnesses = 0
  for observation in observations {
    if not layout.crosses(lane, observation.area) or observation.down.has(lane) { continue }
    witnesses += 1
    if last_car is some(period) and observation.first_period <= period { continue }
    quiet[observation.area] += 1
  }

  is_never_seen = observations.all(it => it.flows[lane] == 0.0)
  (is_never_seen and witnesses >= min_stretches)
    or quiet.any(stretches => stretches >= quiet_stretches)
}

fn stretches_checking(layout: Layout, observations: [Observation], lane: Size) -> Int {
  observations.count(it => layout.crosses(lane, it.area))
}

fn is_checked(layout: Layout, observations: [Observation], lane: Size) -> Bool {
  stretches_checking(layout, observations, lane) >= min_stretches
}
