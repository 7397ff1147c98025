// Spreads each discrepancy over the traffic that crossed its area's edge since the previous count.
//
// Areas share lanes, so what's spread for one count can upset another. Each pass spreads what's
// still unexplained, until they all agree. That converges on the smallest corrections that satisfy
// every count, in the sense of least squares. It's only an estimate: the Ledger makes it exact.
import ./drift { Drift, Stretch, volume }
import ./lanes
import ./layout { Layout }
import ./placement { Count, Placement }

// Counts that no traffic could reconcile never agree, so there has to be a last pass.
const max_passes = 300
const close_enough = 0.001  // cars

// Years of counts in deeply nested areas get fewer passes, so that a request still ends in time.
// What's left unspread is then corrected at the counts themselves.
const max_work = 2_000_000_000

pub data Spread {
  // By period and lane: the cars to add for each one that was counted. It may be negative.
  rates: List<List<F64>>,

  // By period and lane: the traffic that's assumed for a lane that counted nothing. The lane's rate
  // applies to this too, and gives the cars that went through unseen.
  assumed: List<List<F64>>,

  // By zone: the cars that were there before the counters started.
  opening: List<F64>,

  // By lane: the first period that no hand count has checked. From then on its rate is a forecast.
  unchecked_from: List<Size>,
}

// A stretch, with what doesn't change from pass to pass.
data Task {
  stretch: Stretch,
  crossings: List<(Size, F64)>,  // each lane across the area's edge, with 1 for in or -1 for out
  moves_opening: Bool,
  weight: F64,
}

pub fn Spread.new(layout: Layout, drift: Drift) -> Spread {
  opening = opening_of(layout, drift)
  var spread = Spread.blank(layout, drift)
  if opening is some(placed) { spread.opening = placed.cars.map(cars => F64(cars)) }

  for stretch in drift.stretches { spread.assume_traffic(layout, drift, stretch) }
  tasks = spread.tasks_for(layout, drift, drift.stretches, moves_opening: false)
  spread.settle(layout, drift, tasks)
  for task in tasks {
    for (lane, _) in task.crossings { spread.unchecked_from[lane] = task.stretch.last + 1 }
  }

  // A suspect lane is expected to go on missing cars.
  for lane, found in lanes.assess(layout, drift) {
    for edit rates in spread.rates[spread.unchecked_from[lane]..] { rates[lane] = found.rate }
  }

  spread
}

fn Spread.blank(layout: Layout, drift: Drift) -> Spread {
  Spread {
    rates: List.filled(drift.traffic.size, List.filled(layout.lanes.size, 0.0)),
    assumed: List.filled(drift.traffic.size, List.filled(layout.lanes.size, 0.0)),
    opening: List.filled(layout.spaces.size, 0.0),
    unchecked_from: List.filled(layout.lanes.size, Size(0)),
  }
}

// A garage that's counted before any traffic needn't have started empty. Each area's first stretch
// can then put cars in its zones from the start, with each space weighing as much as a passing car.
// That guess may have a zone over capacity or below zero, so this returns the nearest possible one.
// It's none if traffic came first, or if the first counts disagree, which a replay panics at.
fn opening_of(layout: Layout, drift: Drift) -> Placement? {
  if volume(drift.traffic[0]) > 0 { return none }

  firsts = drift.stretches.filter(stretch => stretch.is_first())
  var guess = Spread.blank(layout, drift)
  tasks = guess.tasks_for(layout, drift, firsts, moves_opening: true)
  guess.settle(layout, drift, tasks)

  // With no traffic before it, a count's discrepancy is all the cars that it saw.
  counts = firsts
    .filter(stretch => stretch.last == 0)
    .map(stretch => Count { zones: layout.areas[stretch.area].zones, cars: stretch.discrepancy })
  var placed = try Placement.matching(layout.spaces, counts)
  placed.approach(List.filled_by(layout.spaces.size, zone => {
    guess.opening[zone].round().to_int_clamped(0, layout.spaces[zone])
  }))

  placed
}

// If an area's cars changed while its lanes counted nothing, they still came by those lanes, and
// its neighbors lost or gained them. So each lane is given a steady trickle to spread that over. At
// a car a day, it takes next to nothing from the discrepancies of areas that have real traffic.
fn Spread.assume_traffic(edit self, layout: Layout, drift: Drift, stretch: Stretch) {
  if @after_opening(layout, stretch) == 0.0 { return }
  if volume(drift.flows_in(layout, stretch)) > 0 { return }

  for (lane, _) in crossings_of(layout, stretch.area) {
    for period in stretch.first..=stretch.last {
      @assumed[period][lane] = max(drift.lengths[period], 1s).float_seconds() / 86_400.0
    }
  }
}

fn crossings_of(layout: Layout, area: Size) -> List<(Size, F64)> {
  var crossings = List<(Size, F64)>()
  for index, lane in layout.lanes {
    effect = lane.effect_on(layout.areas[area].zones)
    if effect != 0 { crossings.push((index, F64(effect))) }
  }

  crossings
}

// Leaves out the stretches that have nothing to spread over.
fn Spread.tasks_for(
  self,
  layout: Layout,
  drift: Drift,
  stretches: [Stretch],
  moves_opening: Bool,
) -> List<Task> {
  var tasks = List<Task>()
  for stretch in stretches {
    crossings = crossings_of(layout, stretch.area)
    var weight = if moves_opening { F64(layout.capacity(stretch.area)) } else { 0.0 }
    for period in stretch.first..=stretch.last {
      for (lane, _) in crossings { weight += @traffic(drift, period, lane) }
    }

    if weight > 0.0 {
      tasks.push(Task { stretch, crossings, moves_opening, weight })
    }
  }

  tasks
}

fn Spread.settle(edit self, layout: Layout, drift: Drift, tasks: [Task]) {
  work = tasks.sum(task => (task.stretch.last - task.stretch.first + 1) * task.crossings.size)
  for _ in 0..min(max_passes, max_work / max(work, 1)) {
    var worst = 0.0
    for task in tasks {
      left = @unexplained(layout, drift, task)
      @raise(layout, task, left / task.weight)
      worst = max(worst, left.abs())
    }

    if worst < close_enough { break }
  }
}

fn Spread.unexplained(self, layout: Layout, drift: Drift, task: Task) -> F64 {
  var left = @after_opening(layout, task.stretch)
  for period in task.stretch.first..=task.stretch.last {
    for (lane, effect) in task.crossings {
      left -= effect * @rates[period][lane] * @traffic(drift, period, lane)
    }
  }

  left
}

// The stretch's discrepancy, less any cars that were there from the start.
fn Spread.after_opening(self, layout: Layout, stretch: Stretch) -> F64 {
  var left = F64(stretch.discrepancy)
  if stretch.is_first() {
    zones = layout.areas[stretch.area].zones
    for zone in zones.first..zones.end { left -= @opening[zone] }
  }

  left
}

fn Spread.traffic(self, drift: Drift, period: Size, lane: Size) -> F64 {
  F64(drift.traffic[period][lane]) + @assumed[period][lane]
}

// Adds `step` cars to the area for each unit of the task's weight.
fn Spread.raise(edit self, layout: Layout, task: Task, step: F64) {
  for period in task.stretch.first..=task.stretch.last {
    for (lane, effect) in task.crossings { @rates[period][lane] += effect * step }
  }

  if task.moves_opening {
    zones = layout.areas[task.stretch.area].zones
    for zone in zones.first..zones.end { @opening[zone] += step * F64(layout.spaces[zone]) }
  }
}
