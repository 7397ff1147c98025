// What anyone may see: the garages, and their likely free spaces.
import error
import json { Json }
import tasks
import server/cached
import server/http { Anyone, Request }
import server/store
import server/verbs { Verbs }
import server/work_queue
import ./drift { Reading }
import ./history { Bookmark }
import ./layout { Design, Id, Layout }
import ./records { Records }
import ./state { any_of_them_agree, database, State }
import ./ledger

// More than one, so that a large garage's replay doesn't hold up the drivers of the others.
const replays_at_once = 4

pub fn add_routes(edit router: http.Router<Text>) {
  router.read("GET /garages", list_garages)
  router.read("GET /garages/:garage", show_design)

  // With a time limit of its own, a request that waits for a replay takes no other request's place.
  router.with(http.Options { time_limit: 30s, memory: history.memory_needed }, group => {
    group.read("GET /garages/:garage/spaces", show_spaces)
  })

  router.background(() => tasks.each_index(replays_at_once, _ => work_on_replays()))
}

data Garages is Json { garages: List<Text> }

fn list_garages(_: Anyone, request: Request) -> Garages {
  database.read(request, state => Garages { garages: state.garages.all().keys() })
}

fn show_design(_: Anyone, request: Request, garage: Id) -> Design {
  database.read(request, state => error.found(state.garages.get(garage)))
}

// Going through a long history takes too long to do for each driver, so where it stood at `cut` is
// cached. This is the cache's key. Rows are never changed or removed, so while there are as many of
// them, they're the same ones, and an entry can't be stale.
data Past is Json {
  garage: Text,
  design: Design,
  cut: Moment,
  readings: Int,  // through the cut
  counts: Int,
  withdrawals: Int,
}

data Present { past: Past, layout: Layout, since_cut: List<Reading>, last_reading: Moment? }

fn present(state: State, garage: Str) -> Present {
  last_reading = state.readings.all().under(garage).reversed().limit(1).keys().first()?.1
  last_count =
    state.counts.all_by(it => it.time).under(garage).reversed().limit(1).values().first()?.at

  // The cut moves once an hour, and trails by an hour so that a slightly late reading is after it.
  settled = (last_reading else Moment.epoch()).round_down(1h) - 1h
  cut = max(settled, last_count else settled)
  past = Past {
    garage,
    design: error.found(state.garages.get(garage)),
    cut,
    readings: state.readings.all().under(garage).through((garage, cut)).count(),
    counts: state.counts.count_under(garage),
    withdrawals: state.withdrawals.count_under(garage),
  }

  since_cut = state.readings_of(garage, after: cut)
  Present { past, layout: state.layout(garage), since_cut, last_reading }
}

// Replays are made by workers, so that one goes on if its driver hangs up. Otherwise drivers who
// won't wait for all of it would each start it afresh, and none would be answered.
pub locked port Replays = work_queue.Queue<(Layout, Past), Bookmark>

// A driver whose bookmark is in this cache doesn't wait for a worker.
fn bookmark_at_cut(layout: Layout, past: Past) -> Bookmark {
  cached.any_answer("bookmarks", 2h, past, () => {
    work_queue.call(Replays, (layout, past), key: json.encode(past))
  })
}

// This cache keeps a bookmark for the next driver, if the one who asked for it has gone.
fn work_on_replays() {
  work_queue.worker(Replays, ((layout, past)) => {
    cached.any_answer("replays", 2h, past, () => {
      store.read_state(database.state(), state => replay_to_cut(state, layout, past))
    })
  })
}

fn replay_to_cut(state: State, layout: Layout, past: Past) -> Bookmark {
  claim before history.counts_disagree {
    not (state.counts_agree() and state.has_layout(past.garage, layout))
  }

  // More may have arrived since the cut was chosen.
  readings = state.readings_of(past.garage, through: past.cut)
  sightings = state.sightings_of(past.garage).filter(sighting => sighting.at <= past.cut)
  proof if state.counts_agree() and state.has_layout(past.garage, layout) {
    any_of_them_agree(state, past.garage, layout, sightings)
  }

  history.bookmark_after(Records(layout, readings, sightings))
}

data AreaSpaces is Json { area: Text, capacity: Int, likely_free: Int }
data Spaces { areas: List<AreaSpaces>, last_reading: Moment? }
Spaces is Json { writes_null = true }

fn show_spaces(_: Anyone, request: Request, garage: Id) -> Spaces {
  // A request ends when its driver hangs up, so it never goes through the history itself.
  claim never uses history.Replay.advance

  now = database.read(request, state => present(state, garage))
  bookmark = bookmark_at_cut(now.layout, now.past)
  ledger = request.compute(() => history.resume(now.layout, bookmark, now.since_cut))
  Spaces { areas: free_spaces(ledger), last_reading: now.last_reading }
}

fn free_spaces(ledger: ledger.Ledger) -> List<AreaSpaces> {
  // Whatever the cache holds, nobody is told of more free spaces than an area has, or of under
  // none.
  claim result.size == ledger.layout.areas.size and every it in result {
    ledger.layout.has_area(it.area, it.capacity) and 0 <= it.likely_free <= it.capacity
  }

  List.filled_by(ledger.layout.areas.size, area => {
    capacity = ledger.layout.capacity(area)
    likely_free = capacity - ledger.corrected_in(area)
    AreaSpaces { area: ledger.layout.areas[area].id, capacity, likely_free }
  })
}
