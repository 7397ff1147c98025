// Spreads each discrepancy over the traffic that crossed its area's edge since the previous count.
// Lanes miss cars and don't invent them, so an area that has too many lost them by the lanes out of
// it, and one that has too few gained them by the lanes into it.
//
// Areas share lanes, so what's spread for one count can upset another. Each pass spreads what's
// still unexplained, until they all agree. That converges on the smallest additions that satisfy
// every count, in the sense of least squares. It's only an estimate: the Ledger makes it exact.
//
// Stand-ins are less sure than counted cars, so they're resized first, and only the rest is spread.
part resizing

import ./drift { Drift, volume }
import ./lanes
import ./layout { Layout }
import ./pieces { Piece }
import ./placement { Count, Placement }

// Counts that no traffic could reconcile never agree, so there has to be a last pass.
const usual_passes = 300
const close_enough = 0.001  // cars

// A trial shows which counts the traffic can't explain. It takes one for each dead ramp in a row.
const max_trials = 8
const trial_passes = 30

// Years of counts in deeply nested areas get fewer passes, so that a request still ends in time.
// What's left unspread is then corrected at the counts themselves.
const max_work_per_pass = 6_000_000

// Where areas share a busy lane, a quiet one beside it gets only a little of its share at each
// pass. So a short history gets as many as this much work allows, which takes a few milliseconds.
const spare_work = 500_000

// There can be far more implied pieces than counts. Most are one period long, and each costs as
// much as this many periods of a long one.
const implied_periods = 8

pub data Spread {
  // By period and lane: the cars to add for each one that was counted. It's never negative.
  rates: List<List<F64>>,

  // By period and lane: the traffic that's assumed for a lane that counted nothing. The lane's rate
  // applies to this too, and gives the cars that went through unseen.
  assumed: List<List<F64>>,

  // By lane and period: how much its stand-ins grow, from -1 for nothing left to 1 for double. A
  // lane that has none has an empty list.
  growth: List<List<F64>>,

  // By zone: the cars that were there before the counters started.
  opening: List<F64>,

  // By lane: the first period that no hand count has checked. From then on its rate is a forecast.
  unchecked_from: List<Size>,
}

// What the passes work on. Its flows are by lane and period, since they run along each lane.
data Fit {
  flows: List<List<Flow>>,
  opening: List<F64>,
  stand_ins: List<List<Flow>> = [],  // only while they're being resized
  max_work: Int = max_work_per_pass,
}

data Flow {
  traffic: F64,     // what was counted, or else assumed
  rate: F64 = 0.0,  // A negative one adds nothing, and says how far the lane is from a share.
}

// A piece, with what doesn't change from pass to pass.
data Task {
  piece: Piece,
  discrepancy: F64,                      // the piece's, less what its stand-ins brought in
  crossings: Frozen<List<(Size, F64)>>,  // each lane across its edge, with 1 for in or -1 for out
  moves_opening: Bool,
}

// What a task still lacks, and the lanes that could make it up.
data Balance {
  left: F64,           // cars, which is negative if the area has too many
  sharing: F64 = 0.0,  // the traffic that has a share so far
  idle_in: Idle = Idle {},
  idle_out: Idle = Idle {},
}

// The traffic in one direction that has no share, and the least that its rates have to rise for
// any.
data Idle { traffic: F64 = 0.0, gap: F64 = F64.infinity() }

pub fn Spread.new(layout: Layout, drift: Drift, pieces: [Piece]) -> Spread {
  opening = opening_of(layout, drift, pieces)
  growth = growth_of(layout, drift, pieces, opening)
  var fit = Fit(layout, drift, opening)
  tasks = tasks_for(layout, pieces, resized(drift.stood_in, growth), moves_opening: false)
  fit.assume_traffic(layout, drift, tasks)
  passes = max(usual_passes, spare_passes(tasks))
  _ = fit.converge(layout, tasks, passes)

  // Where no traffic can explain both, what was seen comes before what it implies.
  if tasks.any(task => task.piece.is_implied) {
    _ = fit.converge(layout, tasks.filter(task => not task.piece.is_implied), passes)
  }

  (periods, lane_count) = (drift.traffic.size, layout.lanes.size)
  var spread = Spread {
    rates: List.filled_by(periods, period => fit.flows.map(flows => max(flows[period].rate, 0.0))),
    assumed: List.filled_by(periods, period => List.filled_by(lane_count, lane => {
      fit.flows[lane][period].traffic - F64(drift.traffic[period][lane])
    })),
    growth,
    opening: fit.opening,
    unchecked_from: List.filled(lane_count, Size(0)),
  }

  for task in tasks {
    for (lane, _) in task.crossings { spread.unchecked_from[lane] = task.piece.last + 1 }
  }

  // A suspect lane is expected to go on missing cars.
  for lane, found in lanes.assess(layout, drift) {
    for edit rates in spread.rates[spread.unchecked_from[lane]..] { rates[lane] = found.rate }
  }

  spread
}

// Has just one period, which no hand count has checked. The rates are by lane.
pub fn Spread.forecast(layout: Layout, rates: [F64]) -> Spread {
  lane_count = layout.lanes.size
  Spread {
    rates: [rates],
    assumed: [List.filled(lane_count, 0.0)],
    growth: List.filled(lane_count, List.filled(1, 0.0)),
    opening: List.filled(layout.spaces.size, 0.0),
    unchecked_from: List.filled(lane_count, Size(0)),
  }
}

fn Fit.new(layout: Layout, drift: Drift, opening: Placement? = none) -> Fit {
  Fit {
    flows: List.filled_by(layout.lanes.size, lane => {
      drift.traffic.map(cars => Flow { traffic: F64(cars[lane]) })
    }),
    opening: List.filled_by(layout.spaces.size, zone => if opening is some(placed) {
      F64(placed.cars[zone])
    } else {
      0.0
    }),
  }
}

// A garage that's counted before any traffic needn't have started empty. Each area's first piece
// can then put cars in its zones from the start, with each space weighing as much as a passing car.
// That fit may have a zone over capacity or below zero, so this returns the nearest possible one.
// It's none if traffic came first, or if the first counts disagree, which a replay panics at.
fn opening_of(layout: Layout, drift: Drift, pieces: [Piece]) -> Placement? {
  if volume(drift.traffic[0]) > 0 { return none }

  // Once there's been traffic, the cars in an area without lanes may have come with it.
  quiet_periods = drift.traffic.find_where(cars => volume(cars) > 0) else drift.traffic.size
  firsts = pieces.filter(piece => {
    piece.is_first() and (piece.last < quiet_periods or layout.has_lanes(piece.area))
  })

  var fit = Fit(layout, drift)
  tasks = tasks_for(layout, firsts, drift.stood_in, moves_opening: true)
  _ = fit.converge(layout, tasks, usual_passes)

  // With no traffic before it, a count's discrepancy is all the cars that it saw.
  counts = firsts
    .filter(piece => piece.last == 0)
    .map(piece => Count { zones: layout.areas[piece.area].zones, cars: piece.discrepancy })
  var placed = try Placement.matching(layout.spaces, counts)
  placed.approach(List.filled_by(layout.spaces.size, zone => {
    fit.opening[zone].round().to_int_clamped(0, layout.spaces[zone])
  }))

  placed
}

// Cars that the counted traffic can't explain still came by some lane, and a neighbor lost or
// gained them. So the lanes that counted nothing are given that much traffic to spread them over. A
// lane that's only closed leaves nothing unexplained, and so takes no share of the others' drift.
fn Fit.assume_traffic(edit self, layout: Layout, drift: Drift, tasks: [Task]) {
  // Where counts are staggered, a long trial would put all of a dead ramp's cars on the few that
  // passed a gate between one area's count and the next area's.
  passes = if are_staggered(drift, tasks) {
    trial_passes
  } else {
    max(trial_passes, spare_passes(tasks))
  }

  for _ in 0..max_trials {
    var trial = copy self, found_lane = false
    left = trial.converge(layout, tasks, passes)

    // Of the areas that disagree, only the busiest shows by how much, so each goes by the worst.
    for index, cars in worst_meanwhile(drift, tasks, left) {
      if left[index].abs() < close_enough or cars < 0.5 { continue }
      if @assume_in(drift, tasks[index], left[index], cars) { found_lane = true }
    }

    if not found_lane { break }
  }
}

// Whether a count of one area ever splits the traffic between two counts of another.
fn are_staggered(drift: Drift, tasks: [Task]) -> Bool {
  tasks.any(task => {
    Piece { first, last, .. } = task.piece
    drift.traffic[first..last + 1].count(counted => volume(counted) > 0) > 1
  })
}

// By task: the most that's left of any task whose piece overlaps its own.
fn worst_meanwhile(drift: Drift, tasks: [Task], left: [F64]) -> List<F64> {
  var worst = List.filled(drift.traffic.size, 0.0)
  for index, task in tasks {
    Piece { first, last, .. } = task.piece
    for period in first..=last { worst[period] = max(worst[period], left[index].abs()) }
  }

  tasks.map(task => {
    worst[task.piece.first..task.piece.last + 1].max() else panic("a piece has a period")
  })
}

// Gives at least this many cars, at a steady rate, to each silent lane whose direction could
// explain what's left. Returns whether any had none.
fn Fit.assume_in(edit self, drift: Drift, task: Task, left: F64, cars: F64) -> Bool {
  Piece { first, last, .. } = task.piece
  seconds = drift.lengths[first..last + 1].map(length => max(length, 1s).float_seconds())
  per_second = cars / seconds.sum()
  var found_lane = false
  for (lane, effect) in task.crossings {
    if effect * left < 0.0 { continue }
    if drift.traffic[first..last + 1].any(counted => counted[lane] > 0) { continue }
    for period in first..=last {
      edit assumed = @flows[lane][period].traffic
      if assumed == 0.0 { found_lane = true }
      assumed = max(assumed, per_second * seconds[period - first])
    }
  }

  found_lane
}

fn crossings_of(layout: Layout, area: Size) -> List<(Size, F64)> {
  var crossings = List<(Size, F64)>()
  for index, lane in layout.lanes {
    effect = lane.effect_on(layout.areas[area].zones)
    if effect != 0 { crossings.push((index, F64(effect))) }
  }

  crossings
}

fn tasks_for(
  layout: Layout,
  pieces: [Piece],
  stood_in: [List<F64>],
  moves_opening: Bool,
) -> List<Task> {
  by_area = List.filled_by(layout.areas.size, area => Frozen.of(crossings_of(layout, area)))
  pieces.map(piece => {
    crossings = by_area[piece.area]
    var discrepancy = F64(piece.discrepancy)
    for (lane, effect) in crossings {
      if stood_in[lane].is_empty() { continue }
      discrepancy -= effect * stood_in[lane][piece.first..piece.last + 1].sum()
    }

    // Even a speck that the stand-ins left could tip an earlier remainder into a whole car.
    if discrepancy.abs() < close_enough { discrepancy = 0.0 }
    Task { piece, discrepancy, crossings, moves_opening }
  })
}

fn work_of(tasks: [Task]) -> Int {
  tasks.sum(task => {
    Piece { first, last, is_implied, .. } = task.piece
    (last - first + if is_implied { implied_periods } else { 1 }) * task.crossings.size
  })
}

fn spare_passes(tasks: [Task]) -> Int { spare_work / (1 + tasks.size + work_of(tasks)) }

// Returns how many cars the last pass still found unexplained, by task.
fn Fit.converge(edit self, layout: Layout, tasks: [Task], passes: Int) -> List<F64> {
  work = work_of(tasks)
  var found = List.filled(tasks.size, 0.0)
  for _ in 0..(passes * @max_work).ceil_div(max(work, @max_work)) {
    var worst = 0.0
    for index, task in tasks {
      balance = @balance(layout, task)
      found[index] = balance.left
      @raise(layout, task, balance.step() else continue)
      worst = max(worst, balance.left.abs())
    }

    if worst < close_enough { break }
  }

  found
}

fn Fit.balance(self, layout: Layout, task: Task) -> Balance {
  Piece { first, last, .. } = task.piece
  var balance = Balance { left: @after_opening(layout, task) }
  if task.moves_opening { balance.sharing = F64(layout.capacity(task.piece.area)) }
  for (lane, effect) in task.crossings {
    edit idle = if effect > 0.0 { balance.idle_in } else { balance.idle_out }
    flows = @flows[lane]
    for index, flow in flows[first..last + 1] {
      flows.prefetch(last + index)  // for the area's next piece
      Flow { traffic, rate } = flow

      // A branch here would often be guessed wrong, so each line just picks a number.
      sharing = if rate > 0.0 { traffic } else { 0.0 }
      gap = if traffic > sharing { -rate } else { F64.infinity() }
      balance.left -= effect * rate * sharing
      balance.sharing += sharing
      idle.traffic += traffic - sharing
      idle.gap = if gap < idle.gap { gap } else { idle.gap }
    }
  }

  if not @stand_ins.is_empty() { @weigh_stand_ins(task, edit balance) }
  balance
}

// How far the rates can move toward the count and be sure not to pass it. It's none if what's left
// has nothing to be spread over.
fn Balance.step(self) -> F64? {
  (sign, idle) = if @left > 0.0 { (1.0, @idle_in) } else { (-1.0, @idle_out) }
  if @left == 0.0 or @sharing + idle.traffic == 0.0 { return none }

  // At most, all of the idle traffic joins in. None of it does until the gap has closed. A step
  // never leaps a gap faster than one car's traffic would, or counts that can't agree could double
  // the gaps at every pass.
  if_all_join = @left.abs() / (@sharing + idle.traffic)
  before_any_joins = min(@left.abs() / max(@sharing, 1.0), idle.gap)
  sign * max(if_all_join, before_any_joins)
}

// The task's discrepancy, less any cars that were there from the start.
fn Fit.after_opening(self, layout: Layout, task: Task) -> F64 {
  var left = task.discrepancy
  if task.piece.is_first() {
    zones = layout.areas[task.piece.area].zones
    for zone in zones.first..zones.end { left -= @opening[zone] }
  }

  left
}

// Raises the rates of the lanes into the area by `step`, and lowers those of the lanes out of it.
fn Fit.raise(edit self, layout: Layout, task: Task, step: F64) {
  for (lane, effect) in task.crossings {
    for edit flow in @flows[lane][task.piece.first..task.piece.last + 1] {
      flow.rate += effect * step
    }
  }

  if not @stand_ins.is_empty() { @raise_stand_ins(task, step) }
  if task.moves_opening {
    zones = layout.areas[task.piece.area].zones
    for zone in zones.first..zones.end { @opening[zone] += step * F64(layout.spaces[zone]) }
  }
}
