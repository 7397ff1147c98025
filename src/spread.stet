// Spreads each discrepancy over the traffic that crossed its area's edge since the previous count.
//
// Areas share lanes, so what's spread for one count can upset another. Each pass spreads what's
// still unexplained, until they all agree. That converges on the smallest corrections that satisfy
// every count, in the sense of least squares. It's only an estimate: the Ledger makes it exact.
import ./drift { Drift, Stretch, volume }
import ./lanes
import ./layout { Layout }
import ./placement { Count, Placement }

// Counts that no traffic could reconcile never agree, so there has to be a last pass.
const max_passes = 300
const close_enough = 0.001  // cars

// A trial shows which counts the traffic can't explain. It takes one for each dead ramp in a row.
const max_trials = 8
const trial_passes = 30

// Years of counts in deeply nested areas get fewer passes, so that a request still ends in time.
// What's left unspread is then corrected at the counts themselves.
const max_work_per_pass = 6_000_000

pub data Spread {
  // By period and lane: the cars to add for each one that was counted. It may be negative.
  rates: List<List<F64>>,

  // By period and lane: the traffic that's assumed for a lane that counted nothing. The lane's rate
  // applies to this too, and gives the cars that went through unseen.
  assumed: List<List<F64>>,

  // By zone: the cars that were there before the counters started.
  opening: List<F64>,

  // By lane: the first period that no hand count has checked. From then on its rate is a forecast.
  unchecked_from: List<Size>,
}

// A stretch, with what doesn't change from pass to pass.
data Task {
  stretch: Stretch,
  crossings: List<(Size, F64)>,  // each lane across the area's edge, with 1 for in or -1 for out
  moves_opening: Bool,
  weight: F64,
}

pub fn Spread.new(layout: Layout, drift: Drift) -> Spread {
  opening = opening_of(layout, drift)
  var spread = Spread.blank(layout, drift)
  if opening is some(placed) { spread.opening = placed.cars.map(cars => F64(cars)) }

  spread.assume_traffic(layout, drift)
  tasks = spread.tasks_for(layout, drift, drift.stretches, moves_opening: false)
  _ = spread.settle(layout, drift, tasks, max_passes)
  for task in tasks {
    for (lane, _) in task.crossings { spread.unchecked_from[lane] = task.stretch.last + 1 }
  }

  // A suspect lane is expected to go on missing cars.
  for lane, found in lanes.assess(layout, drift) {
    for edit rates in spread.rates[spread.unchecked_from[lane]..] { rates[lane] = found.rate }
  }

  spread
}

fn Spread.blank(layout: Layout, drift: Drift) -> Spread {
  Spread {
    rates: List.filled(drift.traffic.size, List.filled(layout.lanes.size, 0.0)),
    assumed: List.filled(drift.traffic.size, List.filled(layout.lanes.size, 0.0)),
    opening: List.filled(layout.spaces.size, 0.0),
    unchecked_from: List.filled(layout.lanes.size, Size(0)),
  }
}

// A garage that's counted before any traffic needn't have started empty. Each area's first stretch
// can then put cars in its zones from the start, with each space weighing as much as a passing car.
// That guess may have a zone over capacity or below zero, so this returns the nearest possible one.
// It's none if traffic came first, or if the first counts disagree, which a replay panics at.
fn opening_of(layout: Layout, drift: Drift) -> Placement? {
  if volume(drift.traffic[0]) > 0 { return none }

  firsts = drift.stretches.filter(stretch => stretch.is_first())
  var guess = Spread.blank(layout, drift)
  tasks = guess.tasks_for(layout, drift, firsts, moves_opening: true)
  _ = guess.settle(layout, drift, tasks, max_passes)

  // With no traffic before it, a count's discrepancy is all the cars that it saw.
  counts = firsts
    .filter(stretch => stretch.last == 0)
    .map(stretch => Count { zones: layout.areas[stretch.area].zones, cars: stretch.discrepancy })
  var placed = try Placement.matching(layout.spaces, counts)
  placed.approach(List.filled_by(layout.spaces.size, zone => {
    guess.opening[zone].round().to_int_clamped(0, layout.spaces[zone])
  }))

  placed
}

// Cars that the counted traffic can't explain still came by some lane, and a neighbor lost or
// gained them. So the lanes that counted nothing are given that much traffic to spread them over. A
// lane that's only closed leaves nothing unexplained, and so takes no share of the others' drift.
fn Spread.assume_traffic(edit self, layout: Layout, drift: Drift) {
  for _ in 0..max_trials {
    var trial = copy self, found_lane = false
    tasks = @tasks_for(layout, drift, drift.stretches, moves_opening: false)
    left = trial.settle(layout, drift, tasks, trial_passes)

    // Of the areas that disagree, only the busiest shows by how much, so each goes by the worst.
    for index, cars in worst_meanwhile(drift, tasks, left) {
      if left[index] < close_enough or cars < 0.5 { continue }
      if @assume_in(drift, tasks[index], cars) { found_lane = true }
    }

    if not found_lane { break }
  }
}

// By task: the most that's left of any task whose stretch overlaps its own.
fn worst_meanwhile(drift: Drift, tasks: [Task], left: [F64]) -> List<F64> {
  var worst = List.filled(drift.traffic.size, 0.0)
  for index, task in tasks {
    Stretch { first, last, .. } = task.stretch
    for period in first..=last { worst[period] = max(worst[period], left[index]) }
  }

  tasks.map(task => {
    worst[task.stretch.first..task.stretch.last + 1].max() else panic("a stretch has a period")
  })
}

// Gives each silent lane at least this many cars, at a steady rate. Returns whether any had none.
fn Spread.assume_in(edit self, drift: Drift, task: Task, cars: F64) -> Bool {
  Stretch { first, last, .. } = task.stretch
  seconds = drift.lengths[first..last + 1].map(length => max(length, 1s).float_seconds())
  per_second = cars / seconds.sum()
  var found_lane = false
  for (lane, _) in task.crossings {
    if drift.traffic[first..last + 1].any(counted => counted[lane] > 0) { continue }
    for period in first..=last {
      edit assumed = @assumed[period][lane]
      if assumed == 0.0 { found_lane = true }
      assumed = max(assumed, per_second * seconds[period - first])
    }
  }

  found_lane
}

fn crossings_of(layout: Layout, area: Size) -> List<(Size, F64)> {
  var crossings = List<(Size, F64)>()
  for index, lane in layout.lanes {
    effect = lane.effect_on(layout.areas[area].zones)
    if effect != 0 { crossings.push((index, F64(effect))) }
  }

  crossings
}

fn Spread.tasks_for(
  self,
  layout: Layout,
  drift: Drift,
  stretches: [Stretch],
  moves_opening: Bool,
) -> List<Task> {
  var tasks = List<Task>()
  for stretch in stretches {
    crossings = crossings_of(layout, stretch.area)
    var weight = if moves_opening { F64(layout.capacity(stretch.area)) } else { 0.0 }
    for period in stretch.first..=stretch.last {
      for (lane, _) in crossings { weight += @traffic(drift, period, lane) }
    }

    tasks.push(Task { stretch, crossings, moves_opening, weight })
  }

  tasks
}

// Returns how many cars the last pass still found unexplained, by task.
fn Spread.settle(edit self, layout: Layout, drift: Drift, tasks: [Task], passes: Int) -> List<F64> {
  work = tasks.sum(task => (task.stretch.last - task.stretch.first + 1) * task.crossings.size)
  var found = List.filled(tasks.size, 0.0)
  for _ in 0..(passes * max_work_per_pass).ceil_div(max(work, max_work_per_pass)) {
    var worst = 0.0
    for index, task in tasks {
      left = @unexplained(layout, drift, task)
      found[index] = left.abs()
      if task.weight == 0.0 { continue }  // It has nothing to be spread over.

      @raise(layout, task, left / task.weight)
      worst = max(worst, left.abs())
    }

    if worst < close_enough { break }
  }

  found
}

fn Spread.unexplained(self, layout: Layout, drift: Drift, task: Task) -> F64 {
  var left = @after_opening(layout, task.stretch)
  for period in task.stretch.first..=task.stretch.last {
    for (lane, effect) in task.crossings {
      left -= effect * @rates[period][lane] * @traffic(drift, period, lane)
    }
  }

  left
}

// The stretch's discrepancy, less any cars that were there from the start.
fn Spread.after_opening(self, layout: Layout, stretch: Stretch) -> F64 {
  var left = F64(stretch.discrepancy)
  if stretch.is_first() {
    zones = layout.areas[stretch.area].zones
    for zone in zones.first..zones.end { left -= @opening[zone] }
  }

  left
}

fn Spread.traffic(self, drift: Drift, period: Size, lane: Size) -> F64 {
  F64(drift.traffic[period][lane]) + @assumed[period][lane]
}

// Adds `step` cars to the area for each unit of the task's weight.
fn Spread.raise(edit self, layout: Layout, task: Task, step: F64) {
  for period in task.stretch.first..=task.stretch.last {
    for (lane, effect) in task.crossings { @rates[period][lane] += effect * step }
  }

  if task.moves_opening {
    zones = layout.areas[task.stretch.area].zones
    for zone in zones.first..zones.end { @opening[zone] += step * F64(layout.spaces[zone]) }
  }
}
