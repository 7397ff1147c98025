// A suspect that starts to miss more cars no longer fits a steady rate. Its worst stretches then
// pass for chance, or shift the blame to a steadier neighbor. Neither may clear it.
part of lanes

// An area's drift has *jumped* if it's this many standard deviations above that of the stretches
// before.
const jump_deviations = 3.0

// Judging the lanes as they were before a jump is slow, so it's done for this many of each lane's.
const sharpest_jumps = 3

// The lanes that aren't suspects now, but were before a jump that they could have caused, each with
// the miss rate that it had then.
fn Findings.worsened(self, layout: Layout, evidence: Evidence) -> Map<Size, F64> {
  longer = evidence.latest(layout, 2 * remembered_stretches)
  rates = rates_of(@steady, @suspects)
  by_area = List.filled_by(layout.areas.size, area => {
    longer.filter(it => it.area == area and not it.has_outage())
  })

  var jumps = @observations.filter_map(
    it => lasting_jump(it, by_area[it.area], rates).map(size => (size, it))
  )
  jumps.sort_by(((size, _)) => -size)
  var worsened = Map<Size, F64>(), tried = List.filled(layout.lanes.size, 0)
  for (_, jump) in jumps {
    lanes = lanes_behind(layout, jump)
    cleared = lanes.filter(lane => not @suspects[lane] and not worsened.has(lane))
    if cleared.all(lane => tried[lane] >= sharpest_jumps) { continue }

    for lane in lanes { tried[lane] += 1 }
    before = Findings(layout, Evidence(layout, evidence.drift, jump.stretch))

    // If lanes shared the blame, the one that has gone on to fail takes all of it.
    if lanes.any(lane => before.suspects[lane] and @lapses.is_failing(lane)) { continue }
    kept = cleared.filter(lane => before.suspects[lane])
    if kept.is_empty() { continue }

    misses = before.misses(layout)
    for lane in kept { worsened[lane] = misses[lane].miss_rate }
  }

  worsened
}

// How many standard deviations the area's drift jumped by in this stretch, if it did and has been
// no lower since, on average.
fn lasting_jump(jump: Observation, in_area: [Observation], rates: [F64]) -> F64? {
  start = in_area.partition_point(it => it.stretch >= jump.stretch)
  (since, before) = (in_area[..start], in_area[start..].first_items(remembered_stretches))

  // With so little to explain, not even a lane that explained all of it was a suspect.
  unexplained = before.sum(it => it.weight * it.discrepancy().powi(2))
  if before.size < min_stretches or not is_beyond_chance(unexplained, min_variance) { return none }

  usual = mean(before, it => it.unexplained_share(rates))
  deviation = mean(before, it => (it.unexplained_share(rates) - usual).powi(2)).sqrt()
  direction = jump.missed.sign()
  size = direction * (jump.unexplained_share(rates) - usual) / (deviation + close_enough)
  is_lasting = direction * (mean(since, it => it.unexplained_share(rates)) - usual) >= 0.0
  if size > jump_deviations and is_lasting { size } else { none }
}

// The missed cars that these rates don't explain, as a share of all the traffic.
fn Observation.unexplained_share(self, rates: [F64]) -> F64 {
  (@missed - dot(@flows, rates)) / (1.0 / @weight + @missed.abs())
}
