// A suspect that starts to miss more cars no longer fits a steady rate. Its worst stretches then
// pass for chance, or shift the blame to a steadier neighbor. Neither may clear it.
part of lanes

// An area's drift has *jumped* if it's this many standard deviations above that of the stretches
// before.
const jump_deviations = 3.0

// Judging the lanes as they were before a jump is slow, so it's done for this many of each lane's.
const sharpest_jumps = 3

// Each cap that's tried on a lane's share of missed cars is this many times the one before.
const cap_step = 1.05

// Keeps each lane a suspect that was one before a jump that it could have caused. Returns the miss
// rates that those had, by lane.
fn Findings.keep_worsened(edit self, layout: Layout, stretches: Stretches) -> List<F64> {
  longer = recent_equations(layout, stretches, 2 * remembered_stretches)
  rates = rates_of(@steady, @suspects)
  by_area = List.filled_by(layout.areas.size, area => {
    longer.filter(it => it.area == area and it.down.is_empty())
  })

  var jumps =
    @equations.filter_map(it => lasting_jump(it, by_area[it.area], rates).map(size => (size, it)))
  jumps.sort_by(((size, _)) => -size)
  var miss_rates = List.filled(layout.lanes.size, 0.0), tried = List.filled(layout.lanes.size, 0)
  for (_, jump) in jumps {
    lanes = lanes_behind(layout, jump)
    if lanes.all(lane => @suspects[lane] or tried[lane] >= sharpest_jumps) { continue }

    for lane in lanes { tried[lane] += 1 }
    before = Findings(layout, Stretches(layout, stretches.drift, jump.stretch))

    // If lanes shared the blame, the one that has gone on to fail takes all of it.
    if lanes.any(lane => before.suspects[lane] and @lapses.is_failing(lane)) { continue }
    kept = lanes.filter(lane => before.suspects[lane] and not @suspects[lane])
    if kept.is_empty() { continue }

    rates_before = before.rates(layout)
    for lane in kept {
      (@suspects[lane], miss_rates[lane]) = (true, rates_before[lane].1)
    }
  }

  miss_rates
}

// How many standard deviations the area's drift jumped by in this stretch, if it did and has been
// no lower since, on average.
fn lasting_jump(jump: Equation, in_area: [Equation], rates: [F64]) -> F64? {
  start = in_area.partition_point(it => it.stretch >= jump.stretch)
  (since, before) = (in_area[..start], in_area[start..].first_items(remembered_stretches))

  // With so little to explain, no lane was a suspect.
  unexplained = weighted_sum(before, it => it.discrepancy.powi(2))
  if before.size < min_stretches or not is_beyond_chance(unexplained, 0.0, 0) { return none }

  usual = mean(before, it => it.drift(rates))
  deviation = mean(before, it => (it.drift(rates) - usual).powi(2)).sqrt()
  direction = jump.missed.sign()
  size = direction * (jump.drift(rates) - usual) / (deviation + close_enough)
  is_lasting = direction * (mean(since, it => it.drift(rates)) - usual) >= 0.0
  if size > jump_deviations and is_lasting { size } else { none }
}

// The missed cars that these rates don't explain, as a share of all the traffic.
fn Equation.drift(self, rates: [F64]) -> F64 {
  (@missed - dot(@flows, rates)) / (1.0 / @weight + @missed.abs())
}

// Whether the lane would be a suspect if it had never missed more than some share of its cars. That
// goes by the areas where no other lane could have missed them.
fn is_clear_if_capped(equations: [Equation], lane: Size) -> Bool {
  var own = List<Equation>()
  for _, in_area in equations.group_by(it => it.area) {
    counting = in_area.filter(it => it.flows[lane] != 0.0)
    direction = counting.first()?.flows[lane] else continue
    has_rival = in_area.any(it => {
      it.flows.count(cars => cars * direction > 0.0) > if it.flows[lane] == 0.0 { 0 } else { 1 }
    })

    if not has_rival { own.append(counting) }
  }

  if own.size < min_stretches { return false }

  missed = own.map(it => it.discrepancy * it.flows[lane].sign())
  var cap = min_suspect_share
  while cap < 1.0 {
    var pull = 0.0, overlap = 0.0, whole_misfit = 0.0
    for index, equation in own {
      counted = equation.flows[lane].abs()
      spared = max(missed[index] - cap * (counted + missed[index]), 0.0)
      weight = 1.0 / (1.0 / equation.weight + spared)
      pull += weight * (counted + spared) * (missed[index] - spared)
      overlap += weight * (counted + spared).powi(2)
      whole_misfit += weight * (missed[index] - spared).powi(2)
    }

    // This is what `fit` and `is_clear` would make of this lane alone.
    rate = max(pull / (overlap + caution), 0.0)
    worsening = rate * (2.0 * pull - rate * overlap)
    is_large = share_missed(rate) >= min_suspect_share
    if is_large and is_beyond_chance(worsening, whole_misfit - worsening, own.size) { return true }
    cap *= cap_step
  }

  false
}
