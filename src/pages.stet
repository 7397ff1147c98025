// Pages of an area's history, and of its corrections.
import json { Json }
import ./history { Made, Replay, corrected_by }
import ./layout { Span }
import ./records { Records, is_past }
import ./window { PageSize, Window }

// `next` is the instant at which the following page starts.
pub data Page<T> { items: List<T>, next: Moment? }

pub data Point is Json { at: Moment, raw: Int, corrected: Int }

// Whether a page of this period that stops at `next` has to cover the instant.
spec fn covers(period: Window, next: Moment?, at: Moment) -> Bool {
  (period.from else at) <= at
    and (if period.to is some(to) { at < to })
    and (if next is some(end) { at < end })
}

// Whether the page is that part of the area's history, and obeys the rules.
pub spec fn is_history(
  points: [Point],
  next: Moment?,
  replay: Replay,
  area: Size,
  period: Window,
) -> Bool {
  has_instants(points, replay.records, period, next)
    and (every point in points { is_right(point, replay.records, replay.made, area) })
    and if area == 0 { moves_keep_total(points, replay.records) }
}

// There's one point for each instant that has a reading, a stand-in or a count, in order.
spec fn has_instants(points: [Point], records: Records, period: Window, next: Moment?) -> Bool {
  are_ascending(points)
    and (every point in points {
      records.has_instant(point.at) and covers(period, next, point.at)
    })
    and every at: Moment {
      if records.has_instant(at) and covers(period, next, at) {
        any point in points { point.at == at }
      }
    }
}

spec fn are_ascending(points: [Point]) -> Bool {
  every index in 1..points.size { points[index - 1].at < points[index].at }
}

spec fn is_right(point: Point, records: Records, made: [Made], area: Size) -> Bool {
  zones = records.layout.areas.get(area)?.zones else return false
  point.raw == records.raw_at(zones, point.at)
    and point.corrected == point.raw + corrected_by(made, zones, point.at)
    and 0 <= point.corrected <= zones.sum(records.layout.spaces)
    and every seen in records.sightings {
      if seen.at == point.at and seen.area == area { point.corrected == seen.cars }
    }
}

spec fn moves_keep_total(points: [Point], records: Records) -> Bool {
  every index in 1..points.size {
    if records.has_only_moves_at(points[index].at) {
      points[index].corrected == points[index - 1].corrected
    }
  }
}

// The area's numbers after each instant.
pub fn points(edit replay: Replay, area: Size, period: Window, limit: PageSize) -> Page<Point> {
  spec records = old replay.records
  proved require replay.now is none
  claim replay.records == records and is_history(result.items, result.next, replay, area, period)
  claim if result.next is none { result.items.size <= limit } else { result.items.size == limit }

  var items = List<Point>()
  loop {
    invariant replay.records == records and items.size <= limit and are_ascending(items)
    invariant if items.last() is some(last) {
      last.at == replay.now
        and if area == 0 { last.corrected == replay.ledger.corrected.cars.sum() }
    }

    invariant every point in items {
      records.has_instant(point.at)
        and covers(period, none, point.at)
        and is_past(point.at, replay.now)
    }

    invariant every at: Moment {
      if records.has_instant(at) and covers(period, none, at) and is_past(at, replay.now) {
        any point in items { point.at == at }
      }
    }

    invariant every point in items { is_right(point, records, replay.made, area) }
    invariant if area == 0 { moves_keep_total(items, records) }

    spec made_before = replay.made
    at = replay.advance() else break
    proof earlier_points_stay(items, records, made_before, replay.latest, area, at)
    if period.starts_after(at) { continue }
    if period.ends_by(at) { break }
    if items.size >= limit { return Page { items, next: at } }

    corrected = replay.ledger.corrected_in(area)

    // The garage is the area that has every zone.
    prove if area == 0 { corrected == replay.ledger.corrected.cars.sum() }

    // The previous point is that of the previous instant.
    prove if area == 0 and records.has_only_moves_at(at) and items.last() is some(last) {
      corrected == last.corrected
    }

    items.push(Point { at, raw: replay.ledger.raw_in(area), corrected })
  }

  Page { items, next: none }
}

// A correction doesn't affect the points before it.
proof fn earlier_points_stay(
  points: [Point],
  records: Records,
  made: [Made],
  latest: [Made],
  area: Size,
  at: Moment,
) {
  require every point in points { point.at < at and is_right(point, records, made, area) }
  require every it in latest { it.at == at }
  claim every point in points { is_right(point, records, made + latest, area) }
}

// Whether the page has just the corrections that the replay made to the area in that time, in
// order.
pub spec fn lists_all(
  listed: [Made],
  next: Moment?,
  replay: Replay,
  area: Size,
  period: Window,
) -> Bool {
  zones = replay.records.layout.areas.get(area)?.zones else return false
  listed == chosen(replay.made, zones, period, next) and every at: Moment {
    if replay.records.has_instant(at) and covers(period, next, at) { is_past(at, replay.now) }
  }
}

spec fn chosen(made: [Made], zones: Span, period: Window, next: Moment?) -> [Made] {
  made.filter(it => zones.first <= it.correction.zone < zones.end and covers(period, next, it.at))
}

// The corrections to the area, and to those inside it. A page never ends partway through an
// instant, so it may run a little over its limit.
pub fn corrections(edit replay: Replay, area: Size, period: Window, limit: PageSize) -> Page<Made> {
  spec records = old replay.records
  proved require replay.now is none
  claim replay.records == records and lists_all(result.items, result.next, replay, area, period)
  claim result.next is none or result.items.size >= limit

  zones = replay.records.layout.areas[area].zones
  var items = List<Made>()
  loop {
    invariant replay.records == records and items == chosen(replay.made, zones, period, none)

    spec made_before = replay.made
    at = replay.advance() else break
    proof chosen_after(made_before, replay.latest, zones, period, at)
    if period.starts_after(at) { continue }
    if period.ends_by(at) { break }

    found = replay.latest.filter(made => zones.has(made.correction.zone))
    if items.size >= limit and not found.is_empty() { return Page { items, next: at } }
    items.append(found)
  }

  Page { items, next: none }
}

// A page has all of one instant's corrections to its area, or none.
proof fn chosen_after(made: [Made], latest: [Made], zones: Span, period: Window, at: Moment) {
  spec so_far = chosen(made, zones, period, none)

  require every it in made { it.at < at }, every it in latest { it.at == at }

  claim chosen(made + latest, zones, period, at) == so_far
  claim chosen(made + latest, zones, period, none)
    == if covers(period, none, at) {
      so_far + latest.filter(it => zones.has(it.correction.zone))
    } else {
      so_far
    }
}
