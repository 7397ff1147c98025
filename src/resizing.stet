// Gives each discrepancy to the stand-ins first. Areas share lanes, so it can't be done for one
// count at a time: if the garage's count agrees with an entrance's stand-ins, a level's discrepancy
// belongs to its ramps. So this runs the whole spreading, with the stand-ins given a head start on
// the counted traffic, and keeps only the sizes that they end up with.
//
// A stand-in's rate is its growth while that's between -1 and 1. Beyond those, it says how far the
// stand-in is from changing again.
part of spread

// By lane and period, as in Spread.
fn growth_of(
  layout: Layout,
  drift: Drift,
  pieces: [Piece],
  opening: Placement?,
) -> List<List<F64>> {
  lanes_down = drift.stood_in.count(periods => periods.any(cars => cars > 0.0))
  if lanes_down == 0 { return drift.stood_in }

  var fit = Fit(layout, drift, opening)
  fit.stand_ins = drift.stood_in.map(periods => periods.map(cars => Flow { traffic: cars }))

  // These passes cost double, and the spreading still follows.
  fit.max_work = max_work_per_pass / 5
  tasks = tasks_for(layout, pieces, drift.stood_in, moves_opening: false)
  fit.assume_traffic(layout, drift, tasks)

  // A car may pass stand-ins in several lanes in a row. The lead lets all of those reach their
  // limits before a counted lane beside them takes a share.
  lead = F64(min(lanes_down, layout.areas.size))
  for edit flows in fit.flows {
    for edit flow in flows { flow.rate = -lead }
  }

  _ = fit.converge(layout, tasks, max(usual_passes, spare_passes(tasks)))
  fit.stand_ins.map(flows => flows.map(flow => flow.rate.clamp(-1.0, 1.0)))
}

fn resized(stood_in: [List<F64>], growth: [List<F64>]) -> List<List<F64>> {
  List.filled_by(stood_in.size, lane => List.filled_by(stood_in[lane].size, period => {
    stood_in[lane][period] * (1.0 + growth[lane][period])
  }))
}

fn Fit.weigh_stand_ins(self, task: Task, edit balance: Balance) {
  for (lane, effect) in task.crossings {
    if @stand_ins[lane].is_empty() { continue }
    for flow in @stand_ins[lane][task.piece.first..task.piece.last + 1] {
      Flow { traffic, rate } = flow
      balance.left -= effect * traffic * rate.clamp(-1.0, 1.0)
      if rate.abs() < 1.0 {
        balance.sharing += traffic
      } else if traffic > 0.0 {
        // One that's at its limit can only help by coming back from it.
        edit idle = if effect * rate < 0.0 { balance.idle_in } else { balance.idle_out }
        idle.traffic += traffic
        idle.gap = min(idle.gap, rate.abs() - 1.0)
      }
    }
  }
}

fn Fit.raise_stand_ins(edit self, task: Task, step: F64) {
  for (lane, effect) in task.crossings {
    if @stand_ins[lane].is_empty() { continue }
    for edit flow in @stand_ins[lane][task.piece.first..task.piece.last + 1] {
      flow.rate += effect * step
    }
  }
}
