// Pages of an area's history, and of its corrections.
import json { Json }
import ./history { Made, Replay }
import ./window { PageSize, Window }

// `next` is the instant at which the following page starts.
pub data Page<T> { items: List<T>, next: Moment? }

pub data Point is Json { at: Moment, raw: Int, corrected: Int }

// The area's numbers after each instant.
pub fn points(edit replay: Replay, area: Size, period: Window, limit: PageSize) -> Page<Point> {
  var items = List<Point>()
  while replay.advance() is some(at) and not period.ends_by(at) {
    if period.starts_after(at) { continue }
    if items.size >= limit { return Page { items, next: at } }

    items.push(Point {
      at,
      raw: replay.ledger.raw_in(area),
      corrected: replay.ledger.corrected_in(area),
    })
  }

  Page { items, next: none }
}

// The corrections to the area, and to those inside it. A page never ends partway through an
// instant, so it may run a little over its limit.
pub fn corrections(edit replay: Replay, area: Size, period: Window, limit: PageSize) -> Page<Made> {
  zones = replay.records.layout.areas[area].zones
  var items = List<Made>()
  while replay.advance() is some(at) and not period.ends_by(at) {
    if period.starts_after(at) { continue }
    found = replay.latest.filter(made => zones.has(made.correction.zone))
    if items.size >= limit and not found.is_empty() { return Page { items, next: at } }

    items.append(found)
  }

  Page { items, next: none }
}
