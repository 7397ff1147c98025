// What anyone may see: the garages, and their likely free spaces.
import cores
import error
import json { Json }
import tasks
import server/cached
import server/http { Anyone, Request }
import server/store
import server/verbs { Verbs }
import server/work_queue
import ./bookmark { Bookmark, bookmark_after, resume }
import ./downtime { Downtime, Outage }
import ./history
import ./layout { Design, Id }
import ./records { Reading, StandIn }
import ./stand_ins { max_weeks, week }
import ./state { database, State }
import ./ledger

// More than one, so that a large garage's replay doesn't hold up the drivers of the others.
const replays_at_once = 4

pub fn add_routes(edit router: http.Router<Text>) {
  router.read("GET /garages", list_garages)
  router.read("GET /garages/:garage", show_design)

  // With a time limit of its own, a request that waits for a replay takes no other request's place.
  router.with(http.Options { time_limit: 30s, memory: history.memory_needed }, group => {
    group.read("GET /garages/:garage/spaces", show_spaces)
  })

  router.background(() => {
    tasks.each_index(
      replays_at_once,
      _ => work_queue.worker(Replays, garage => replay_latest(garage)),
    )
  })
}

data Garages is Json { garages: List<Text> }

fn list_garages(_: Anyone, request: Request) -> Garages {
  database.read(request, state => Garages { garages: state.garages.all().keys() })
}

fn show_design(_: Anyone, request: Request, garage: Id) -> Design {
  database.read(request, state => error.found(state.garages.get(garage)))
}

// Going through a long history takes too long to do for each driver, so where it stood at `cut` is
// cached. This is the cache's key. Rows are never changed or removed, so while there are as many of
// them, they're the same ones, and an entry can't be stale.
pub data Past is Json {
  garage: Text,
  design: Design,
  cut: Moment,
  readings: Int,  // through the cut
  counts: Int,
  count_withdrawals: Int,
  outages: Int,
  outage_ends: Int,
  outage_withdrawals: Int,

  // A hand count may be dated a little ahead, so some stand-ins before the cut may be still to
  // come.
  stand_ins_due: Int,
}

fn last_reading_of(state: State, garage: Str) -> Moment? {
  state.readings.all().under(garage).reversed().limit(1).keys().first()?.1
}

// The stand-ins after `start` and through `end`. It reads only the readings that could give those.
fn stand_ins_between(
  state: State,
  garage: Str,
  downtime: Downtime,
  start: Moment,
  end: Moment,
) -> List<StandIn> {
  if downtime.outages.is_empty() or end <= start { return [] }

  var sources = List<Reading>()
  for weeks in 1..=max_weeks {
    // If it's over a week long, this part stops where the one that's a week later starts.
    through = (if weeks == 1 { end } else { min(end, start + week) }) - week * weeks
    sources.append(state.readings_of(garage, after: start - week * weeks, through: through))
  }

  stand_ins.find(downtime, sources, end).filter(it => it.at > start)
}

fn past_of(state: State, garage: Str, now: Moment) -> Past {
  last_count =
    state.counts.all_by(it => it.time).under(garage).reversed().limit(1).values().first()?.at

  // During an outage, the history can go on for some weeks after the last reading.
  outages = state.outages.count_under(garage)
  outage_withdrawals = state.outage_withdrawals.count_under(garage)
  var latest = last_reading_of(state, garage) else Moment.epoch()
  if outages > outage_withdrawals { latest = min(now, latest + week * max_weeks) }

  // The cut moves once an hour, and trails by an hour so that a slightly late reading is after it.
  trailing = latest.round_down(1h) - 1h
  cut = max(trailing, last_count else trailing)
  Past {
    garage,
    design: error.found(state.garages.get(garage)),
    cut,
    readings: state.readings.all().under(garage).through((garage, cut)).count(),
    counts: state.counts.count_under(garage),
    count_withdrawals: state.count_withdrawals.count_under(garage),
    outages,
    outage_ends: state.outage_ends.count_under(garage),
    outage_withdrawals,
    stand_ins_due: if cut > now {
      stand_ins_between(state, garage, state.downtime_of(garage), now, cut).size
    } else {
      0
    },
  }
}

// A garage may be described again, or have its capacities corrected, while a driver waits.
fn check_same_design(past: Past, design: Design) {
  if design != past.design { fail error.new(503, code: "garage_changed") }
}

// It has the outages that matter after the cut, so that a driver goes on with those that the replay
// had, even if the office changes them meanwhile.
pub data Replayed is Json { past: Past, bookmark: Bookmark, outages: List<Outage> }

// Replays are made by workers, so that one goes on if its driver hangs up. Otherwise drivers who
// won't wait for all of it would each start it afresh, and none would be answered. A job is a
// garage's id, so however often a garage changes, it takes one worker.
pub locked port Replays = work_queue.Queue<Text, Replayed>

// Returns a replay of this past, or of a newer one.
fn replay_for(past: Past) -> Replayed {
  // Drivers with the same past share one try, and its refusal. That may be for capacities that were
  // put back before this driver asked. The next try's can't be.
  shared_replay(past) catch error.Error { code: "garage_changed", .. } { shared_replay(past) }
}

// If it's in this cache, no worker is needed.
fn shared_replay(past: Past) -> Replayed {
  // allow(mass-assignment): the cache reads back only what the server wrote
  cached.any_answer("bookmarks", 2h, past, () => {
    first = work_queue.call(Replays, past.garage, key: past.garage)
    if first.past == past { return first }

    // That job may have begun before the latest change. The next one can't have.
    second = work_queue.call(Replays, past.garage, key: past.garage)
    check_same_design(past, second.past.design)
    second
  })
}

// This cache keeps a replay for the next driver, if the one who asked for it has gone.
fn replay_latest(garage: Str) -> Replayed {
  (state, now) = (database.state(), Clock.now())
  past = store.read_state(state, it => past_of(it, garage, now))

  // allow(mass-assignment): the cache reads back only what the server wrote
  cached.any_answer("replays", 2h, past, () => {
    records = store.read_state(state, it => it.records_of(garage, now, through: past.cut))
    oldest_source = past.cut - week * max_weeks
    outages = records.downtime.outages.filter(it => (it.to else past.cut) > oldest_source)
    bookmark =
      cores.compute(() => bookmark_after(records)) else fail error.new(503, code: "stopping")
    Replayed { past, bookmark, outages }
  })
}

// An area's number is `estimated` while a lane across its edge is down.
data AreaSpaces is Json { area: Text, capacity: Int, likely_free: Int, estimated: Bool }
data Spaces { areas: List<AreaSpaces>, last_reading: Moment? }
Spaces is Json { writes_null = true }

fn show_spaces(_: Anyone, request: Request, garage: Id) -> Spaces {
  // A request ends when its driver hangs up, so it never goes through the history itself.
  claim never uses history.Replay.advance

  now = Clock.now()
  Replayed { past, bookmark, outages } =
    replay_for(database.read(request, state => past_of(state, garage, now)))
  database.read(request, state => {
    check_same_design(past, error.found(state.garages.get(garage)))
    since_cut = state.readings_of(garage, after: past.cut)
    downtime = Downtime(outages)
    standing_in = stand_ins_between(state, garage, downtime, past.cut, now)
    ledger = resume(state.layout(garage), bookmark, since_cut, downtime, standing_in)
    Spaces {
      areas: free_spaces(ledger, downtime.lanes_down()),
      last_reading: last_reading_of(state, garage),
    }
  })
}

fn free_spaces(ledger: ledger.Ledger, lanes_down: [Size]) -> List<AreaSpaces> {
  // Whatever the cache holds, nobody is told of more free spaces than an area has, or of under
  // none.
  claim result.size == ledger.layout.areas.size and every it in result {
    ledger.layout.has_area(it.area, it.capacity) and 0 <= it.likely_free <= it.capacity
  }

  List.filled_by(ledger.layout.areas.size, area => {
    capacity = ledger.layout.capacity(area)
    likely_free = capacity - ledger.corrected_in(area)
    estimated = lanes_down.any(lane => ledger.layout.crosses(lane, area))
    AreaSpaces { area: ledger.layout.areas[area].id, capacity, likely_free, estimated }
  })
}
