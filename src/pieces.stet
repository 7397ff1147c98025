// Cuts each area's stretches into the pieces that its discrepancies are spread over.
import ./drift { Drift, Start }
import ./layout { Layout }
import ./settled { Settled }

// After an area's own count, its drift is spread at this many later counts that settle it. That
// covers a month of nights, and doesn't slow a garage for good whose levels were counted just once.
const max_implied = 31

// The periods that one discrepancy is spread over. It's a stretch, or a part of one, since it also
// ends where the counts of other areas settle this one's cars. No later discrepancy goes before
// that.
pub data Piece {
  area: Size,
  first: Size,
  last: Size,
  discrepancy: Int,
  is_implied: Bool,  // It ends at counts of other areas.
}

pub fn Piece.is_first(self) -> Bool { @first == 0 }

// In the order that they end. `settled` is by census.
pub fn find_pieces(layout: Layout, drift: Drift, take settled: List<List<Settled>>) -> List<Piece> {
  var pieces = List<Piece>(), starts = List.filled(layout.areas.size, Start {})
  var implied_left = List.filled(layout.areas.size, 0)
  for last, areas in take settled {
    for found in areas {
      Settled { area, cars, is_implied } = found
      if not is_implied or implied_left[area] > 0 {
        discrepancy = starts[area].discrepancy(layout, drift.traffic, area, last, cars)
        pieces.push(Piece { area, first: starts[area].period, last, discrepancy, is_implied })
        implied_left[area] -= 1
      }

      if not is_implied and layout.has_lanes(area) { implied_left[area] = max_implied }
      starts[area] = Start { period: last + 1, cars }
    }
  }

  pieces
}
