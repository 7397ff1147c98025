// Whether the hand counts of one instant can all be true together.
import ./instants { end_of_run }
import ./layout { Layout }
import ./placement { Count, Placement }
import ./records { Sighting, agree_at }

// Each count has its sighting's zones and cars.
pub spec fn stand_for(counts: [Count], layout: Layout, sightings: [Sighting]) -> Bool {
  counts.size == sightings.size and every index, seen in sightings {
    seen.area < layout.areas.size
      and counts[index].zones == layout.areas[seen.area].zones
      and counts[index].cars == seen.cars
  }
}

// Returns none if these counts of one instant can't all be true.
pub fn place(layout: Layout, sightings: [Sighting]) -> Placement? {
  claim every at: Moment {
    if every seen in sightings { seen.at == at } {
      (result is not none) == agree_at(layout, sightings, at)
    }
  }

  claim if result is some(found) {
    found.spaces == layout.spaces and stand_for(found.counts, layout, sightings)
  }

  counts = sightings.map(seen => Count { zones: layout.areas[seen.area].zones, cars: seen.cars })
  Placement.matching(layout.spaces, counts)
}

// Returns the first instant whose counts can't all be true.
pub fn first_disagreement(layout: Layout, sightings: [Sighting]) -> Moment? {
  proved require every later in 0..sightings.size {
    every earlier in 0..later { sightings[earlier].at <= sightings[later].at }
  }

  claim match result {
    some(at) => (any seen in sightings { seen.at == at }) and not agree_at(layout, sightings, at)
    none => every seen in sightings { agree_at(layout, sightings, seen.at) }
  }

  var start: Size = 0
  while start < sightings.size {
    // The counts of each instant so far agree.
    invariant every done in 0..start { agree_at(layout, sightings, sightings[done].at) }

    at = sightings[start].at
    end = end_of_run(sightings, start, seen => seen.at == at)
    if place(layout, sightings[start..end]) is none { return at }
    start = end
  }

  none
}
