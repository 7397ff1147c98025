// What anyone may see: the garages, and their likely free spaces.
import error
import json { Json }
import server/cached
import server/http { Anyone, Request }
import server/verbs { Verbs }
import ./drift { Reading }
import ./history { Bookmark }
import ./layout { Design, Id, Layout }
import ./records { Records }
import ./state { any_of_them_agree, database, State }
import ./ledger

pub fn add_routes(edit router: http.Router<Text>) {
  router.read("GET /garages", list_garages)
  router.read("GET /garages/:garage", show_design)
  router.with(http.Options { slow: :cut, memory: history.memory_needed }, group => {
    group.read("GET /garages/:garage/spaces", show_spaces)
  })
}

data Garages is Json { garages: List<Text> }

fn list_garages(_: Anyone, request: Request) -> Garages {
  database.read(request, state => Garages { garages: state.garages.all().keys() })
}

fn show_design(_: Anyone, request: Request, garage: Id) -> Design {
  database.read(request, state => error.found(state.garages.get(garage)))
}

// Going through a long history takes too long to do for each driver, so where it stood at `cut` is
// cached. This is the cache's key. Rows are never changed or removed, so while there are as many of
// them, they're the same ones, and an entry can't be stale.
data Past is Json {
  garage: Text,
  design: Design,
  cut: Moment,
  readings: Int,  // through the cut
  counts: Int,
  withdrawals: Int,
}

data Present { past: Past, layout: Layout, since_cut: List<Reading>, last_reading: Moment? }

fn present(state: State, garage: Str) -> Present {
  last_reading = state.readings.all().under(garage).reversed().limit(1).keys().first()?.1
  last_count =
    state.counts.all_by(it => it.time).under(garage).reversed().limit(1).values().first()?.at

  // The cut moves once an hour, and trails by an hour so that a slightly late reading is after it.
  settled = (last_reading else Moment.epoch()).round_down(1h) - 1h
  cut = max(settled, last_count else settled)
  past = Past {
    garage,
    design: error.found(state.garages.get(garage)),
    cut,
    readings: state.readings.all().under(garage).through((garage, cut)).count(),
    counts: state.counts.count_under(garage),
    withdrawals: state.withdrawals.count_under(garage),
  }

  since_cut = state.readings_of(garage, after: cut)
  Present { past, layout: state.layout(garage), since_cut, last_reading }
}

fn bookmark_at_cut(request: Request, layout: Layout, past: Past) -> Bookmark {
  cached.any_answer("bookmarks", 2h, past, () => {
    database.read(request, state => {
      claim before history.counts_disagree {
        not (state.counts_agree() and state.has_layout(past.garage, layout))
      }

      // More may have arrived since the cut was chosen.
      readings = state.readings_of(past.garage, through: past.cut)
      sightings = state.sightings_of(past.garage).filter(sighting => sighting.at <= past.cut)
      proof if state.counts_agree() and state.has_layout(past.garage, layout) {
        any_of_them_agree(state, past.garage, layout, sightings)
      }

      history.bookmark_after(Records(layout, readings, sightings))
    })
  })
}

data AreaSpaces is Json { area: Text, capacity: Int, likely_free: Int }
data Spaces { areas: List<AreaSpaces>, last_reading: Moment? }
Spaces is Json { writes_null = true }

fn show_spaces(_: Anyone, request: Request, garage: Id) -> Spaces {
  // A request ends when its driver hangs up, so it never goes through the history itself.
  claim never uses history.Replay.advance

  now = database.read(request, state => present(state, garage))
  bookmark = bookmark_at_cut(request, now.layout, now.past)
  ledger = request.compute(() => history.resume(now.layout, bookmark, now.since_cut))
  Spaces { areas: free_spaces(ledger), last_reading: now.last_reading }
}

fn free_spaces(ledger: ledger.Ledger) -> List<AreaSpaces> {
  // Whatever the cache holds, nobody is told of more free spaces than an area has, or of under
  // none.
  claim result.size == ledger.layout.areas.size and every it in result {
    ledger.layout.has_area(it.area, it.capacity) and 0 <= it.likely_free <= it.capacity
  }

  List.filled_by(ledger.layout.areas.size, area => {
    capacity = ledger.layout.capacity(area)
    likely_free = capacity - ledger.corrected_in(area)
    AreaSpaces { area: ledger.layout.areas[area].id, capacity, likely_free }
  })
}
