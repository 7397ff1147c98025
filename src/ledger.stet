// A garage's raw and corrected occupancy as time goes by. Estimates come in from outside, and may
// be anything. This module makes the corrected numbers obey the rules, and reports each correction.
import ./layout { Layout, Span }
import ./passing { Passing }
import ./placement { Placement, fits, matches, nearest_total, up_to }

pub type Reason =
  | spread      // a share of a discrepancy that a later hand count found
  | expected    // what a suspect lane has probably missed, where no hand count has checked it yet
  | bounds      // cars that were held back to stay between zero and capacity, or were given back
  | hand_count  // what a hand count still differed by when it was made
  | set_aside   // cancels what a lane counted during its outage
  | stand_in    // what a lane probably carried during its outage, going by an earlier week

// Cars that were added to a zone, or removed if it's negative.
pub data Correction { zone: Size, cars: Int, reason: Reason, lane: Size? }

// A spread correction puts cars where its lane leads, or takes them from where it starts. So it
// never takes away a car that the lane counted.
pub spec fn Correction.only_adds_traffic(self, layout: Layout) -> Bool {
  if @reason is :spread {
    @lane is some(index)
      and layout.lanes.get(index) is some(lane)
      and if @cars > 0 { lane.to == @zone } else { lane.from == @zone }
  }
}

// One reading or stand-in, with the estimate of how many more cars really went through its lane.
// Lanes miss cars, and don't invent them, unless they're out of order.
pub data Passage { lane: Size, counted: Int, extra: Int, reason: Reason }
  where if reason is :set_aside { counted + extra == 0 } else { extra >= 0 }

pub fn Passage.has_cars(self) -> Bool { @counted + @extra != 0 }

// Each list is by zone. `unbounded` is what the corrected numbers would be if no zone could fill up
// or run out, so it remembers the cars that are held back, and those that are passing through.
pub type Ledger {
  pub readonly layout: Layout,
  pub readonly raw: List<Int>,
  pub readonly unbounded: List<Int>,
  pub readonly corrected: Placement,
  passing: Passing,
}
  claim @corrected.spaces == @layout.spaces and @corrected.counts == []
  claim @raw.size == @layout.spaces.size and @unbounded.size == @layout.spaces.size
  claim @corrected.cars.sum() == nearest_total(@unbounded, @layout.spaces)

pub fn Ledger.new(layout: Layout, raw: [Int], unbounded: [Int], cars: [Int]) -> Ledger {
  require raw.size == layout.spaces.size and unbounded.size == layout.spaces.size
  require unbounded.sum() == cars.sum()

  corrected = Placement.checked(layout.spaces, [], cars) else panic("the cars don't fit the garage")
  Ledger { layout, raw, unbounded, corrected, passing: Passing(layout) }
}

pub fn Ledger.empty(layout: Layout) -> Ledger {
  claim result.layout == layout and result.corrected.cars == result.raw
  claim every cars in result.raw { cars == 0 }

  nothing = List.filled(layout.spaces.size, 0)
  Ledger(layout, nothing, nothing, nothing)
}

pub fn Ledger.raw_in(self, area: Size) -> Int { @layout.areas[area].zones.total(@raw) }

pub fn Ledger.corrected_in(self, area: Size) -> Int {
  require area < @layout.areas.size and @layout.areas[area].zones.end <= @layout.spaces.size
  spec zones = @layout.areas[area].zones
  claim result == @corrected.cars[zones.first..zones.end].sum()
  claim 0 <= result <= @layout.spaces[zones.first..zones.end].sum()

  @layout.areas[area].zones.total(@corrected.cars)
}

spec fn total_for(corrections: [Correction], zone: Int) -> Int {
  corrections.sum(correction => if correction.zone == zone { correction.cars } else { 0 })
}

// In each zone, the gap between the corrected and the raw number has moved by just these
// corrections.
pub spec fn explains(corrections: [Correction], before: Ledger, after: Ledger) -> Bool {
  after.raw.size == before.raw.size and every zone in 0..before.raw.size {
    after.corrected.cars[zone] - after.raw[zone]
      == before.corrected.cars[zone] - before.raw[zone] + total_for(corrections, zone)
  }
}

pub spec fn total_in(corrections: [Correction], zones: Span) -> Int {
  corrections.sum(it => if zones.first <= it.zone < zones.end { it.cars } else { 0 })
}

// What explains each zone explains each area.
pub proof fn explains_span(corrections: [Correction], before: Ledger, after: Ledger, zones: Span) {
  require explains(corrections, before, after), zones.end <= before.raw.size
  decreases zones.end
  claim zones.sum(after.corrected.cars) - zones.sum(after.raw)
    == zones.sum(before.corrected.cars) - zones.sum(before.raw) + total_in(corrections, zones)

  if zones.first < zones.end {
    shorter = Span { first: zones.first, end: zones.end - 1 }
    explains_span(corrections, before, after, shorter)
  }
}

pub spec fn counted_into(layout: Layout, zones: Span, passages: [Passage]) -> Int {
  passages.sum(passage => layout.inflow(zones, passage.lane, passage.counted))
}

// Each area's raw number has moved by just the cars that were counted across its edge.
spec fn tallies(layout: Layout, passages: [Passage], before: [Int], after: [Int]) -> Bool {
  every area in layout.areas {
    area.zones.sum(after) == area.zones.sum(before) + counted_into(layout, area.zones, passages)
  }
}

// Applies the readings of one instant.
pub fn Ledger.drive(edit self, passages: [Passage]) -> List<Correction> {
  claim @layout == old @layout and tallies(@layout, passages, old @raw, @raw)
  claim explains(result, old self, self) and every it in result { it.only_adds_traffic(@layout) }
  claim if every passage in passages {
    passage.reason is :set_aside or @layout.is_between_areas(passage.lane)
  } {
    @corrected.cars.sum() == old @corrected.cars.sum()
  }

  claim if every passage in passages { not passage.has_cars() } { @corrected == old @corrected }

  @passing.begin_instant(@unbounded)
  var corrections = List<Correction>()
  held_before = held_back(@unbounded, @corrected.cars)
  for done, passage in passages {
    invariant tallies(@layout, passages[..done], old @raw, @raw)
    invariant every zone in 0..@raw.size {
      @unbounded[zone] - @raw[zone]
        == (old @unbounded)[zone] - (old @raw)[zone] + total_for(corrections, zone)
    }

    invariant if every it in passages[..done] { not it.has_cars() } {
      @unbounded.sum() == (old @unbounded).sum()
    }

    lane = @layout.lanes[passage.lane]
    if lane.from is some(zone) {
      enter(edit @raw, edit @unbounded, edit corrections, passage, zone, -1)
    }

    if lane.to is some(zone) {
      enter(edit @raw, edit @unbounded, edit corrections, passage, zone, 1)
    }
  }

  // Cars that are held back wait for a passage that has some.
  if passages.any(passage => passage.has_cars()) {
    @passing.follow_traffic(@layout, edit @corrected, @unbounded)
  }

  corrections + differences(held_back(@unbounded, @corrected.cars), held_before, :bounds)
}

// Applies one end of a passage. The sign is -1 for the zone that its cars leave.
fn enter(
  edit raw: List<Int>,
  edit unbounded: List<Int>,
  edit corrections: List<Correction>,
  passage: Passage,
  zone: Size,
  sign: Int,
) {
  raw[zone] += sign * passage.counted
  unbounded[zone] += sign * (passage.counted + passage.extra)
  if passage.extra != 0 {
    cars = sign * passage.extra
    corrections.push(Correction { zone, cars, reason: passage.reason, lane: passage.lane })
  }
}

fn held_back(unbounded: [Int], cars: [Int]) -> List<Int> {
  List.filled_by(cars.size, zone => unbounded[zone] - cars[zone])
}

// The corrections that turn `before` into `after`.
fn differences(before: [Int], after: [Int], reason: Reason) -> List<Correction> {
  proved require before.size == after.size
  claim every zone in 0..after.size { total_for(result, zone) == after[zone] - before[zone] }
  claim every it in result { it.reason == reason }

  var corrections = List<Correction>()
  for zone, cars in after {
    invariant every other in 0..after.size {
      total_for(corrections, other) == if other < zone { after[other] - before[other] } else { 0 }
    }

    if cars != before[zone] {
      corrections.push(Correction { zone, cars: cars - before[zone], reason, lane: none })
    }
  }

  corrections
}

// Applies the hand counts of one instant. `unseen` is an estimate of what each zone gained that no
// lane counted. It decides where the cars go that the counts don't place.
pub fn Ledger.recount(edit self, take counted: Placement, unseen: [Int]) -> List<Correction> {
  require counted.spaces == @layout.spaces and unseen.size == @raw.size
  claim matches(@corrected.cars, old counted.counts)
  claim every it in result { it.reason is :hand_count }
  claim explains(result, old self, self) and @raw == old @raw and @layout == old @layout

  estimated = List.filled_by(unseen.size, zone => @unbounded[zone] + unseen[zone])
  @unbounded = @passing.follow_counts(@layout, edit counted, estimated, @corrected.cars)
  counted.drop_counts()
  corrections = differences(@corrected.cars, counted.cars, :hand_count)
  @corrected = counted
  corrections
}

// Only zones that are awaiting a hand count will be given back what's held back now. The others
// keep just the cars that they have lent to those zones or borrowed from them, and those that
// are passing through.
pub fn Ledger.forget_held_back(edit self, is_awaiting: [Bool]) {
  require is_awaiting.size == @raw.size
  claim @corrected == old @corrected and @raw == old @raw and @layout == old @layout

  if @unbounded == @corrected.cars { return }

  cars = @passing.taken_back(@layout, @unbounded, @corrected.cars)
  kept = still_held(held_back(@unbounded, cars), is_awaiting)
  @unbounded = List.filled_by(cars.size, zone => cars[zone] + kept[zone])
}

fn still_held(held: [Int], is_awaiting: [Bool]) -> List<Int> {
  proved require is_awaiting.size == held.size
  claim result.size == held.size and min(held.sum(), 0) <= result.sum() <= max(held.sum(), 0)

  var kept = List.filled_by(held.size, zone => if is_awaiting[zone] { held[zone] } else { 0 })
  var balance = kept.sum()
  for zone, cars in held {
    invariant kept.size == held.size and balance == kept.sum()

    // If the balance ends up on one side of zero, nothing was dropped from the other side.
    invariant every done in 0..zone {
      (balance >= 0 or kept[done] >= held[done]) and (balance <= 0 or kept[done] <= held[done])
    }

    if is_awaiting[zone] { continue }
    kept[zone] = up_to(-balance, cars)
    balance += kept[zone]
  }

  kept
}
