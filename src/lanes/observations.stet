// Chooses the stretches that lanes are judged by, and works out what each of them shows.
part of lanes

// Only an area's latest stretches count, so that a lane's name is cleared once it's been repaired.
const remembered_stretches = 20

// A smaller discrepancy isn't put down to a miscount, or to any one lane.
const large_discrepancy = 20.0

// An attendant's own error weighs as much as that of counting this many cars in lanes.
const attendant_noise = 25.0

// What one stretch shows of the lanes across its area's edge. Its discrepancy has two parts: the
// cars that lanes `missed`, and an attendant's `miscount`.
data Observation {
  area: Size,
  stretch: Size,  // its position in the Drift
  first_period: Size,
  flows: Frozen<List<F64>>,  // by lane: the cars that it counted in, negative if it leads out
  missed: F64,
  miscount: F64,
  weight: F64,       // A busier stretch has more room for chance, and so less weight.
  down: List<Size>,  // the lanes across the area's edge that had an outage
}

fn Observation.discrepancy(self) -> F64 { @missed + @miscount }

fn Observation.has_outage(self) -> Bool { not @down.is_empty() }

// A stretch's position in the Drift, and its discrepancy less any miscount.
data Candidate { stretch: Size, missed: F64 }

// The stretches that lanes could be judged by, in time order. An area's first isn't one, since
// nobody saw how many cars it began with.
data Evidence { drift: read Drift, by_area: List<List<Candidate>> }

// Has the Drift's stretches before the position `end`.
fn Evidence.new(layout: Layout, drift: Drift, end: Size) -> Evidence {
  var by_area = List.filled(layout.areas.size, List<Candidate>())
  for index, stretch in drift.stretches[..end] {
    if stretch.is_first() { continue }
    by_area[stretch.area].push(Candidate { stretch: index, missed: F64(stretch.discrepancy) })
  }

  for edit candidates in by_area { remove_miscounts(layout, drift, edit candidates) }
  Evidence { drift, by_area }
}

// A miscount is a large discrepancy that the area's next count takes back.
fn remove_miscounts(layout: Layout, drift: Drift, edit in_area: List<Candidate>) {
  for index in 1..max(in_area.size, 1) {
    (earlier, later) = (in_area[index - 1], in_area[index])

    // A count can't be too high by more cars than it saw.
    seen = F64(drift.stretches[earlier.stretch].seen)
    too_high = min(min(earlier.missed, -later.missed), seen)
    too_low = min(-earlier.missed, later.missed)
    if max(too_high, too_low) < large_discrepancy { continue }

    both = [earlier, later].map(it => drift.stretches[it.stretch])
    if both.any(stretch => not drift.down_in(layout, stretch).is_empty()) { continue }

    miscount = if too_high > too_low { too_high } else { -too_low }
    in_area[index - 1].missed -= miscount
    in_area[index].missed += miscount
  }
}

// Leaves out each stretch whose missed cars reach its area's limit.
fn Evidence.below(self, limits: [F64]) -> Evidence {
  by_area = List.filled_by(limits.size, area => {
    @by_area[area].filter(it => it.missed.abs() < limits[area])
  })

  Evidence { drift: @drift, by_area }
}

// Observes up to `most` stretches of each area. The latest comes first.
fn Evidence.latest(self, layout: Layout, most: Int = remembered_stretches) -> List<Observation> {
  var found = List<Observation>()
  for in_area in @by_area { found.append(@latest_of(layout, in_area, most)) }
  found.sort_by_int(it => -it.stretch)
  found
}

// An area is judged by its stretches with traffic. But if it never had any, or its cars have
// changed `most` times since, it's judged by the stretches in which they changed.
fn Evidence.latest_of(self, layout: Layout, in_area: [Candidate], most: Int) -> List<Observation> {
  var changed = List<Observation>()
  for index, candidate in reverse in_area {
    stretch = @drift.stretches[candidate.stretch]
    flows = @drift.flows_in(layout, stretch)
    if volume(flows) > 0 {
      return @latest_with_traffic(layout, in_area[..index + 1], most)
    }

    if stretch.discrepancy != 0 { changed.push(@observe(layout, candidate, flows)) }
    if changed.size == most { break }
  }

  changed
}

// One with an outage comes on top of `most`, so that a long outage doesn't wipe out what's known of
// the other lanes.
fn Evidence.latest_with_traffic(
  self,
  layout: Layout,
  in_area: [Candidate],
  most: Int,
) -> List<Observation> {
  var found = List<Observation>(), without_outage = 0
  for _, candidate in reverse in_area {
    flows = @drift.flows_in(layout, @drift.stretches[candidate.stretch])
    if volume(flows) == 0 { continue }

    observation = @observe(layout, candidate, flows)
    if not observation.has_outage() { without_outage += 1 }
    found.push(observation)
    if without_outage == most { break }
  }

  found
}

fn Evidence.observe(self, layout: Layout, candidate: Candidate, flows: [Int]) -> Observation {
  stretch = @drift.stretches[candidate.stretch]
  Observation {
    area: stretch.area,
    stretch: candidate.stretch,
    first_period: stretch.first,
    flows: Frozen.of(flows.map(cars => F64(cars))),
    missed: candidate.missed,
    miscount: F64(stretch.discrepancy) - candidate.missed,
    weight: 1.0 / (F64(volume(flows)) + attendant_noise),
    down: @drift.down_in(layout, stretch),
  }
}
