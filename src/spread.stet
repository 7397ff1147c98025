// Spreads each discrepancy over the traffic that crossed its area's edge since the previous count.
//
// Areas share lanes, so what's spread for one count can upset another. Each pass spreads what's
// still unexplained, until they all agree. That converges on the smallest corrections that satisfy
// every count, in the sense of least squares. It's only an estimate: the Ledger makes it exact.
import ./drift { Drift, Stretch, volume }
import ./lanes
import ./layout { Layout }

// Counts that no traffic could reconcile never agree, so there has to be a last pass.
const max_passes = 300
const close_enough = 0.001  // cars

// Years of counts in deeply nested areas get fewer passes, so that a request still ends in time.
// What's left unspread is then corrected at the counts themselves.
const max_work = 2_000_000_000

pub data Spread {
  // By period and lane: the cars to add for each one that was counted. It may be negative.
  rates: List<List<F64>>,

  // By zone: the cars that were there before the counters started.
  opening: List<F64>,

  // By lane: the first period that no hand count has checked. From then on its rate is a forecast.
  unchecked_from: List<Size>,
}

// A stretch, with what doesn't change from pass to pass.
data Task {
  stretch: Stretch,
  crossings: List<(Size, F64)>,  // each lane across the area's edge, with 1 for in or -1 for out
  shares_opening: Bool,
  weight: Int,
}

pub fn Spread.new(layout: Layout, drift: Drift) -> Spread {
  var spread = Spread {
    rates: List.filled(drift.traffic.size, List.filled(layout.lanes.size, 0.0)),
    opening: List.filled(layout.spaces.size, 0.0),
    unchecked_from: List.filled(layout.lanes.size, Size(0)),
  }

  tasks =
    drift.stretches.map(stretch => task_for(layout, drift, stretch)).filter(task => task.weight > 0)
  work = tasks.sum(task => (task.stretch.last - task.stretch.first + 1) * task.crossings.size)
  for _ in 0..min(max_passes, max_work / max(work, 1)) {
    var worst = 0.0
    for task in tasks {
      left = spread.unexplained(layout, drift, task)
      spread.raise(layout, task, left / F64(task.weight))
      worst = max(worst, left.abs())
    }

    if worst < close_enough { break }
  }

  for task in tasks {
    for (lane, _) in task.crossings { spread.unchecked_from[lane] = task.stretch.last + 1 }
  }

  // A suspect lane is expected to go on missing cars.
  for lane, found in lanes.assess(layout, drift) {
    for edit rates in spread.rates[spread.unchecked_from[lane]..] { rates[lane] = found.rate }
  }

  spread
}

// A garage that's counted before any traffic needn't have started empty. Each area's first stretch
// can then put cars in its zones from the start, with each space weighing as much as a passing car.
fn task_for(layout: Layout, drift: Drift, stretch: Stretch) -> Task {
  var crossings = List<(Size, F64)>()
  for index, lane in layout.lanes {
    effect = lane.effect_on(layout.areas[stretch.area].zones)
    if effect != 0 { crossings.push((index, F64(effect))) }
  }

  shares_opening = stretch.is_first() and volume(drift.traffic[0]) == 0
  spaces = if shares_opening { layout.capacity(stretch.area) } else { 0 }
  weight = volume(drift.flows_in(layout, stretch)) + spaces
  Task { stretch, crossings, shares_opening, weight }
}

fn Spread.unexplained(self, layout: Layout, drift: Drift, task: Task) -> F64 {
  var left = F64(task.stretch.discrepancy)
  for period in task.stretch.first..=task.stretch.last {
    for (lane, effect) in task.crossings {
      left -= effect * @rates[period][lane] * F64(drift.traffic[period][lane])
    }
  }

  if task.shares_opening {
    zones = layout.areas[task.stretch.area].zones
    for zone in zones.first..zones.end { left -= @opening[zone] }
  }

  left
}

// Adds `step` cars to the area for each unit of the task's weight.
fn Spread.raise(edit self, layout: Layout, task: Task, step: F64) {
  for period in task.stretch.first..=task.stretch.last {
    for (lane, effect) in task.crossings { @rates[period][lane] += effect * step }
  }

  if task.shares_opening {
    zones = layout.areas[task.stretch.area].zones
    for zone in zones.first..zones.end { @opening[zone] += step * F64(layout.spaces[zone]) }
  }
}
