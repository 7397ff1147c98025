// The routes for what lane counters report.
import error
import json { Json }
import server/http { Request, Response }
import server/verbs { Verbs }
import ./access { Counter, Office }
import ./layout { Id, Layout }
import ./listing { Paging }
import ./state { database, Cars, State }
import ./window

const max_batch = 5_000

pub fn add_routes(edit router: http.Router<Text>) {
  router.with(http.Options { max_body: 1 << 20 }, group => {
    group.write("POST /garages/:garage/readings", post)
  })

  router.read("GET /garages/:garage/readings", list)
}

// `cars` went through the lane since its last reading. They're all taken to have passed at `at`.
data Sent is Json { lane: Id, at: Moment, cars: Cars = 1 }
data Batch is Json { readings: List<Sent> }
data Receipt is Json { added: Int, repeated: Int }

fn post(counter: Counter, request: Request, garage: Id, batch: Batch) -> Response {
  error.check(batch.readings.size <= max_batch, "a batch has at most {max_batch} readings")
  database.write(request, counter.caller, (state, tx) => {
    added = record_all(edit state, garage, batch.readings, tx.now)
    state.check_quotas(garage)
    http.json_of(200, Receipt { added, repeated: batch.readings.size - added })
  })
}

// Returns how many of the readings are new.
fn record_all(edit state: State, garage: Str, batch: [Sent], now: Moment) -> Int {
  claim if succeeds {
    every sent in batch { is_stored(state, garage, sent) }
  }

  claim every key: (Text, Moment, Int) {
    if key.1 < window.earliest { state.readings.row(key) == (old state.readings).row(key) }
  }

  layout = state.layout(garage)
  var added = 0
  for sent in batch {
    invariant every key: (Text, Moment, Int) {
      if (old state.readings).row(key) is some(cars) { state.readings.row(key) == cars }
    }

    window.check_time(sent.at, now)
    lane = layout.find_lane(sent.lane)
    if record(edit state, (garage, sent.at, lane), sent.cars) { added += 1 }
  }

  added
}

// Whether it's stored with its time and its cars, under the lane of the design that it names.
spec fn is_stored(state: State, garage: Str, sent: Sent) -> Bool {
  state.garages.row(garage) is some(design) and any lane in 0..design.lanes.size {
    design.lanes[lane].id == sent.lane and state.readings.row((garage, sent.at, lane)) == sent.cars
  }
}

// Returns whether the reading is new. A lane has one reading for each instant, so a counter can
// send its backlog again without knowing how much of it arrived.
fn record(edit state: State, key: (Text, Moment, Int), cars: Cars) -> Bool {
  claim if succeeds { state.readings.row(key) == cars }
  claim if succeeds { result == ((old state.readings).row(key) is none) }
  claim if (old state.readings).row(key) is some(earlier) { state.readings.row(key) == earlier }
  claim state.readings.differs_only_at(old state.readings, key)

  if state.readings.get(key) is some(known) {
    if known == cars { return false }
    fail error.conflict("a lane already has another reading at {key.1}", code: "reading_differs")
  }

  state.readings.insert(key, cars)
  true
}

data ReadingView is Json { lane: Text, at: Moment, cars: Int }

fn view(_state: State, layout: Layout, key: (Text, Moment, Int), cars: Cars) -> ReadingView {
  (_, at, lane) = key
  ReadingView { lane: layout.lanes[lane].id, at, cars }
}

data Readings { readings: List<ReadingView>, next: Text? }
Readings is Json { writes_null = true }

fn list(_: Office, request: Request, garage: Id, wanted: Paging) -> Readings {
  database.read(request, state => {
    rows = state.readings.all().under(garage)
    page = wanted.page_of(state, garage, rows, at => (garage, at), view)
    Readings { readings: page.items, next: page.next }
  })
}
