// These tests run the real server on a simulated network, disk and clock.
import json { Json }
import random
import tasks
import server/access_test { Customer }
import server/request_search
import server/rules
import server/scenarios { Reply, TestClient, anonymous, as_user, kill, move_clock, start, wait }
import server/store
import ./downtime { Outage }
import ./drawn
import ./drift { Reading }
import ./layout { AreaDesign, Design, LaneDesign }
import ./samples { deck_design, gates, lot_design, new_area, new_lane, north_design }
import ./state { Cars, HandCount, Withdrawal }
import ./window { earliest }

with scenarios

const tokens = """
  gate 1 gate-token-for-tests
  ann 2 ann-token-for-tests
  bo 2 bo-token-for-tests
  office 3 office-token-for-tests

  """

fn client(name: Str) -> TestClient {
  as_user(name).with_header("authorization", "Bearer {name}-token-for-tests")
}

fn staff() -> TestClient { client("office") }

fn put_design(garage: Str, design: Design, by: TestClient = staff()) -> Reply {
  by.put("/garages/{garage}", json.encode(design))
}

fn describe(garage: Str, design: Design) { expect put_design(garage, design).status() == 201 }

// Day 1 is 1 November 2026. The server starts at 09:00 on the day after this one.
const yesterday = 120

// A time of day, such as "08:30" or "08:30:20", in RFC 3339.
fn at(clock: Str, day: Int = yesterday) -> Text {
  midnight = "{Moment.from_seconds(1_793_404_800) + 24h * day}"
  seconds = if clock.count(":") == 1 { ":00" } else { "" }
  "{midnight[..11]}{clock}{seconds}.000Z"
}

expect at("08:30") == "2027-02-28T08:30:00.000Z"
expect at("08:30:20", day: 2) == "2026-11-02T08:30:20.000Z"

// Each reading is a time, a lane and a number of cars.
fn post_readings(garage: Str, readings: [(Text, Str, Int)]) -> Reply {
  items = readings.map(((when, lane, cars)) => {
    json.object().put("lane", lane).put("at", when).put("cars", cars).finish()
  })

  client("gate").post("/garages/{garage}/readings", "\{\"readings\":[{items.join(",")}]}")
}

// Posts readings that have to be accepted.
fn drive(garage: Str, readings: [(Text, Str, Int)]) {
  expect post_readings(garage, readings).status() == 200
}

fn post_count(
  garage: Str,
  when: Str,
  cars: Int,
  area: Str? = none,
  by: TestClient = client("ann"),
) -> Reply {
  var body = json.object().put("at", when).put("cars", cars)
  if area is some(id) { body = body.put("area", id) }
  by.post("/garages/{garage}/counts", body.finish())
}

// Posts a new hand count that has to be accepted.
fn count(garage: Str, when: Str, cars: Int, area: Str? = none) {
  expect post_count(garage, when, cars, area).status() == 201
}

// Starts a server that has the two sample garages.
fn with_server(scene: fn()) {
  scenarios.run(main, files: [("tokens.txt", tokens)], () => {
    describe("lot", lot_design())
    describe("deck", deck_design())
    scene()
  })
}

test "only the office describes a garage, which survives a crash" {
  with_server(() => {
    expect put_design("lot", lot_design(), by: anonymous()).status() == 401
    expect put_design("lot", lot_design(), by: client("ann")).status() == 403
    expect put_design("other", lot_design()).status() == 400
    kill()
    start([])
    expect put_design("lot", lot_design()).status() == 200
  })
}

// The value of one field in each item of a list in the reply.
fn column(reply: Reply, list: Str, field: Str) -> List<Int> {
  List.filled_by(reply.int_at("{list}.size"), index => reply.int_at("{list}.{index}.{field}"))
}

fn raw_readings(query: Str = "") -> List<Int> {
  column(staff().get("/garages/lot/readings?{query}"), "readings", "cars")
}

test "readings are listed in time order, by window and by page" {
  with_server(() => {
    drive("lot", [(at("10:00"), "out", 3), (at("08:00"), "in", 1)])
    drive("lot", [(at("09:00"), "in", 2)])
    drive("deck", [(at("09:00"), "in", 9)])
    expect raw_readings() == [1, 2, 3]
    expect raw_readings("from={at("09:00")}&to={at("10:00")}") == [2]
    next = staff().get("/garages/lot/readings?limit=2").text_at("next")
    expect raw_readings("cursor={next}") == [3]
    expect staff().get("/garages/lot/readings?from={at("10:00")}&to={at("09:00")}").status() == 400
  })
}

test "a reading that's sent again is counted once" {
  with_server(() => {
    drive("lot", [(at("08:00"), "in", 1)])
    again = post_readings("lot", [
      (at("08:00"), "in", 1),
      (at("08:00"), "out", 2),
      (at("08:00"), "out", 2),
    ])
    expect again.body == `{"added":1,"repeated":2}`
    expect raw_readings() == [1, 2]
  })
}

test "one bad reading refuses its whole batch" {
  with_server(() => {
    good = (at("07:00"), "in", 7)
    drive("lot", [(at("08:00"), "in", 1)])
    expect post_readings("lot", [good, (at("08:00"), "in", 2)]).text_at("error")
      == "reading_differs"
    expect post_readings("lot", [good, (at("09:00"), "up", 1)]).text_at("error") == "unknown_lane"
    expect post_readings("lot", [good, (at("09:00"), "in", -1)]).status() == 400
    expect post_readings("nowhere", [good]).status() == 404
    future = `{"readings":[{"lane":"in","at":"2027-03-01T09:02:00Z"}]}`
    expect client("gate").post("/garages/lot/readings", future).text_at("error") == "in_future"
    expect raw_readings() == [1]
  })
}

test "a garage with readings can be sent again, but not rebuilt" {
  with_server(() => {
    drive("lot", [(at("08:00"), "in", 1)])
    expect put_design("lot", lot_design()).status() == 200
    var rebuilt = lot_design()
    rebuilt.lanes[1].id = "exit"
    refused = put_design("lot", rebuilt)
    expect refused.status() == 409 and refused.text_at("error") == "conflict"
    expect refused.text_at("message")
      == "Once a garage has readings, hand counts or outages, only its capacities can be changed."
  })
}

test "whatever fails, an acknowledged reading is kept and a retry doesn't count it twice" {
  with_server(() => {
    replies =
      simulate(() => tasks.map_index(2, i => post_readings("lot", [(at("0{i}:00"), "in", i)])))
    for cars, reply in replies {
      if reply.end is :status(200) { expect raw_readings().has(cars) }
    }

    for i in 0..2 {
      expect post_readings("lot", [(at("0{i}:00"), "in", i)]).status() == 200
    }

    expect raw_readings() == [0, 1]
  })
}

test "hand counts are listed in time order, and a repeat is kept once" {
  with_server(() => {
    just_now = client("bo").post("/garages/deck/counts", `{"cars":7}`)
    expect just_now.status() == 201 and just_now.text_at("area") == "deck"
    expect just_now.text_at("by") == "bo" and just_now.text_at("at").starts_with("2027-03-01T09")

    id = post_count("deck", at("08:00"), 5, area: "upper").text_at("id")
    again = post_count("deck", at("08:00"), 5, area: "upper")
    expect again.status() == 200 and again.text_at("id") == id
    expect column(staff().get("/garages/deck/counts"), "counts", "cars") == [5, 7]
    expect column(staff().get("/garages/deck/counts?to={at("09:00")}"), "counts", "cars") == [5]
    expect column(staff().get("/garages/deck/counts?from={at("09:00")}"), "counts", "cars") == [7]
  })
}

test "a hand count that can't be true is refused" {
  with_server(() => {
    expect post_count("deck", at("08:00"), 41, area: "upper").text_at("error") == "over_capacity"
    expect post_count("deck", at("08:00"), 1, area: "roof").text_at("error") == "unknown_area"
    expect post_count("deck", at("08:00"), 40, area: "upper").status() == 201
    expect post_count("deck", at("08:00"), 39).text_at("error") == "counts_disagree"
    expect post_count("deck", at("08:00"), 9, area: "staff").text_at("error") == "counts_disagree"
    future = `{"cars":1,"at":"2999-01-01T00:00:00Z"}`
    expect client("ann").post("/garages/deck/counts", future).text_at("error") == "in_future"
  })
}

test "a count is withdrawn by its author or the office, and stays on the list" {
  with_server(() => {
    path = "/garages/lot/counts/{post_count("lot", at("08:00"), 91).text_at("id")}"
    expect client("bo").delete(path).status() == 403
    expect client("ann").delete(path).status() == 204
    expect staff().delete(path).status() == 204
    expect staff().delete("/garages/lot/counts/nothing").status() == 404
    expect staff().get("/garages/lot/counts").text_at("counts.0.withdrawn_by") == "ann"
    expect post_count("lot", at("08:00"), 19).status() == 201
  })
}

test "a count that two attendants send is the first one's, and stands again if it's sent again" {
  with_server(() => {
    first = post_count("lot", at("06:00", day: 2), 40)
    second = post_count("lot", at("06:00", day: 2), 40, by: client("bo"))
    id = first.text_at("id")
    expect first.status() == 201 and second.status() == 200 and second.text_at("id") == id
    expect client("bo").delete("/garages/lot/counts/{id}").status() == 403
    expect client("ann").delete("/garages/lot/counts/{id}").status() == 204
    expect likely_free("lot") == [100]

    again = post_count("lot", at("06:00", day: 2), 40)
    expect again.status() == 201 and again.text_at("id") != id
    expect likely_free("lot") == [60]
    expect column(staff().get("/garages/lot/counts"), "counts", "cars") == [40, 40]
  })
}

test "when two counts that contradict each other arrive together, only one is kept" {
  with_server(() => {
    statuses = simulate(only: [], () => {
      tasks.map_index(
        2,
        i => post_count("deck", at("08:00"), [5, 6][i], area: ["deck", "upper"][i]).status(),
      )
    })

    expect statuses.sorted() == [201, 409]
  })
}

fn corrected(garage: Str, query: Str = "") -> List<Int> {
  column(staff().get("/garages/{garage}/history?{query}"), "points", "corrected")
}

// The lot starts with 10 cars. The counters then make it 50, but Ann sees 40. Returns her count's
// id.
fn drift_in_lot() -> Text {
  count("lot", at("06:00"), 10)
  drive("lot", [(at("08:00"), "in", 20), (at("09:00"), "in", 50), (at("17:00"), "out", 30)])
  post_count("lot", at("18:00"), 40).text_at("id")
}

test "the history has raw and corrected numbers, and each correction is listed" {
  with_server(() => {
    _ = drift_in_lot()
    expect column(staff().get("/garages/lot/history"), "points", "raw") == [0, 20, 70, 40, 40]
    expect corrected("lot") == [10, 30, 80, 40, 40]

    listed = staff().get("/garages/lot/corrections")
    expect column(listed, "corrections", "cars") == [10, -10]
    expect listed.text_at("corrections.0.reason") == "hand_count"
    expect listed.json_at("corrections.1")
      == `{"at":"2027-02-28T17:00:00.000Z","area":"lot","cars":-10,"reason":"spread","lane":"out"}`
  })
}

test "the history is paged by time" {
  with_server(() => {
    _ = drift_in_lot()
    expect corrected("lot", "from={at("08:00")}&to={at("17:00")}") == [30, 80]
    expect corrected("lot", "limit=2") == [10, 30]
    expect staff().get("/garages/lot/history?limit=2").text_at("next") == at("09:00")
    expect staff().get("/garages/lot/corrections?limit=2").json_at("next") == "null"
  })
}

test "pages don't overlap when instants are a microsecond apart" {
  with_server(() => {
    close = `{"readings":[{"lane":"in","at":"2027-02-28T08:00:00.000001Z"},{"lane":"in","at":"2027-02-28T08:00:00.000002Z"}]}`
    _ = client("gate").post("/garages/lot/readings", close)
    next = staff().get("/garages/lot/history?limit=1").text_at("next")
    expect corrected("lot", "from={next}") == [2]
  })
}

test "a late reading or a withdrawn count repairs the history again" {
  with_server(() => {
    id = drift_in_lot()
    drive("lot", [(at("12:00"), "out", 10)])
    expect corrected("lot") == [10, 30, 80, 70, 40, 40]
    drive("lot", [(at("13:00"), "out", 5)])
    _ = staff().delete("/garages/lot/counts/{id}")
    expect corrected("lot") == [10, 30, 80, 70, 65, 35]
  })
}

test "nested counts are accepted in any order, and the rest still hold when one is withdrawn" {
  with_server(() => {
    var counts: List<(Str, Int)> = [("deck", 95), ("upper", 38), ("staff", 9)]
    counts.swap(0, each(0..3))
    counts.swap(1, each(1..3))
    ids = counts.map(((area, cars)) => post_count("deck", at("08:00"), cars, area).text_at("id"))
    expect staff().delete("/garages/deck/counts/{ids[0]}").status() == 204
    for (area, cars) in counts[1..] { expect corrected("deck", "area={area}") == [cars] }
  })
}

test "a correction to a ramp changes two levels, and not the garage" {
  with_server(() => {
    drive("deck", [(at("08:00"), "in", 50), (at("09:00"), "up", 20)])
    count("deck", at("10:00"), 23, area: "upper")
    expect corrected("deck") == [50, 50, 50]
    expect corrected("deck", "area=lower") == [50, 27, 27]
    expect column(staff().get("/garages/deck/corrections"), "corrections", "cars") == [-3, 3]
    expect column(staff().get("/garages/deck/corrections?area=upper"), "corrections", "cars") == [3]
    expect staff().get("/garages/deck/history?area=roof").status() == 400
  })
}

// Four times over, 90 cars enter the lot and leave it again. The exit only counts 81 of them.
fn miss_exits() {
  count("lot", at("00:00"), 0)
  for hour in 1..=4 {
    drive("lot", [(at("0{hour}:00"), "in", 90), (at("0{hour}:20"), "out", 81)])
    count("lot", at("0{hour}:40"), 0)
  }
}

test "the office is told which lane is suspect" {
  with_server(() => {
    expect staff().get("/garages/lot/lanes").json_at("lanes.1")
      == `{"lane":"out","verdict":"unknown","miss_rate":null,"stretches":0}`
    miss_exits()
    found = staff().get("/garages/lot/lanes")
    expect found.text_at("lanes.0.verdict") == "fine"

    // The estimate is a little under the true 0.1, as it is while there's little evidence.
    expect found.json_at("lanes.1")
      == `{"lane":"out","verdict":"suspect","miss_rate":0.099,"stretches":4}`
  })
}

fn verdict(garage: Str, lane: Int) -> Text {
  staff().get("/garages/{garage}/lanes").text_at("lanes.{lane}.verdict")
}

fn open_with_two_entrances() {
  design = Design {
    capacity: 200,
    lanes: [
      new_lane("in-a", "outside", "g"),
      new_lane("in-b", "outside", "g"),
      new_lane("out", "g", "outside"),
    ],
  }

  describe("g", design)
}

test "an entrance that stops counting is silent after three nights, until its next car" {
  with_server(() => {
    open_with_two_entrances()
    for day in 1..=8 {
      count("g", at("05:00", day), 0)
      if day == 8 { expect verdict("g", 1) == "fine" }
      drive("g", [(at("08:00", day), "in-a", 50)])
      if day <= 5 { drive("g", [(at("08:00", day), "in-b", 50)]) }
      drive("g", [(at("17:00", day), "out", 100)])
    }

    count("g", at("05:00", day: 9), 0)
    expect verdict("g", 1) == "silent"
    drive("g", [(at("07:00", day: 9), "in-b", 0)])
    expect verdict("g", 1) == "silent"

    // It missed all of its cars on those three days.
    drive("g", [(at("08:00", day: 9), "in-b", 1)])
    expect verdict("g", 1) == "suspect"
  })
}

// A lot with the entrance `in` and these exits, which is counted empty on the night of day 1.
fn open_nightly_lot(capacity: Int = 150, exits: [Str] = ["out"]) {
  lanes = [new_lane("in", "outside", "g")] + exits.map(id => new_lane(id, "g", "outside"))
  describe("g", Design { capacity, lanes })
  count("g", at("22:00", day: 1), 0)
}

// `in` counts in the morning and the exits in the evening. A lane with no cars sends nothing.
fn spend_day(day: Int, counted: [(Str, Int)], at_night: Int = 0) {
  for (lane, cars) in counted {
    if cars == 0 { continue }
    drive("g", [(at(if lane == "in" { "08:00" } else { "17:00" }, day), lane, cars)])
  }

  count("g", at("22:00", day), at_night)
}

fn verdicts() -> List<Text> {
  found = staff().get("/garages/g/lanes")
  List.filled_by(found.int_at("lanes.size"), lane => found.text_at("lanes.{lane}.verdict"))
}

fn miss_rate(lane: Int) -> Text {
  staff().get("/garages/g/lanes").json_at("lanes.{lane}.miss_rate")
}

test "a suspect that starts to miss most of its cars stays one" {
  with_server(() => {
    open_nightly_lot()
    for day in 2..=41 {
      spend_day(day, [("in", 100), ("out", if day <= 21 { 90 } else { 10 })])
      if day >= 21 { expect verdicts() == ["fine", "suspect"] }
      if day == 24 { expect miss_rate(1) == "0.22" }
    }
  })
}

test "a failing entrance is named after three counts, and drivers go by its latest stretch" {
  with_server(() => {
    open_nightly_lot()
    for day in 2..=24 {
      spend_day(day, [("in", if day <= 21 { 100 } else { 10 }), ("out", 100)])
    }

    expect verdicts() == ["suspect", "fine"]

    is_mended = each(false, true)
    if is_mended {
      spend_day(25, [("in", 100), ("out", 100)])
      drive("g", [(at("08:00", day: 26), "in", 100)])
    } else {
      drive("g", [(at("08:00", day: 25), "in", 10)])
    }

    expect likely_free("g") == [50]
  })
}

test "an exit that's dead on two days in three is a suspect" {
  with_server(() => {
    open_nightly_lot()
    for day in 2..=22 {
      spend_day(day, [("in", 100), ("out", if day % 3 == 2 { 100 } else { 0 })])
      if day >= 6 { expect verdicts() == ["fine", "suspect"] }
      if day == 21 { expect miss_rate(1) == "0.65" }
    }

    drive("g", [(at("08:00", day: 23), "in", 100)])
    drive("g", [(at("17:00", day: 23), "out", 40)])
    expect likely_free("g") == [90]
  })
}

test "of two exits, the one that fails is named, for as long as it does" {
  with_server(() => {
    open_nightly_lot(300, ["east", "west"])
    for day in 2..=45 {
      spend_day(day, [("in", 200), ("east", if day <= 21 { 100 } else { 10 }), ("west", 100)])
      if day >= 24 { expect verdicts() == ["fine", "suspect", "fine"] }
    }
  })
}

test "miscounts that the next count takes back don't make a suspect" {
  with_server(() => {
    open_nightly_lot()
    for day in 2..=30 {
      spend_day(
        day,
        [("in", 100), ("out", 100)],
        at_night: if day is 10 | 15 | 20 { 120 } else { 0 },
      )
      expect not verdicts().has("suspect")
    }
  })
}

test "the report has each area's corrected peak and hours spent full" {
  with_server(() => {
    expect staff().get("/garages/deck/report").json_at("areas.0.peak") == "null"
    drive("deck", [(at("08:00"), "in", 50), (at("09:00"), "up", 35), (at("10:30"), "down", 2)])
    drive("deck", [(at("11:00"), "in", 70)])

    report = staff().get("/garages/deck/report?to={at("12:00")}&margin=10")
    expect column(report, "areas", "peak.cars") == [100, 60, 40, 10]
    expect column(report, "areas", "raw_peak.cars") == [120, 87, 35, 0]
    expect report.text_at("areas.0.peak.at") == at("11:00")
    expect report.json_at("areas.2.hours_full") == "2.5"

    // It's been full since 11:00 yesterday, and it's now 09:00.
    expect staff().get("/garages/deck/report?to=2030-01-01T00:00:00Z").json_at("areas.0.hours_full")
      == "22"
  })
}

fn likely_free(garage: Str) -> List<Int> {
  column(anonymous().get("/garages/{garage}/spaces"), "areas", "likely_free")
}

test "anyone sees the garages and their likely free spaces" {
  with_server(() => {
    expect anonymous().get("/garages").body == `{"garages":["deck","lot"]}`
    expect anonymous().get("/garages/deck").int_at("lanes.size") == 6
    expect anonymous().get("/garages/nowhere/spaces").status() == 404
    expect likely_free("deck") == [100, 60, 40, 10]
    _ = put_design("deck", lot_design("deck"))
    expect likely_free("deck") == [100]

    drive("lot", [(at("08:00"), "in", 130), (at("09:00"), "out", 10)])
    expect likely_free("lot") == [10]
    expect anonymous().get("/garages/lot/spaces").text_at("last_reading") == at("09:00")
  })
}

test "counters that report in batches free spaces in a full lot, until it's counted" {
  with_server(() => {
    count("lot", at("06:00", day: 2), 100)
    drive("lot", [(at("08:00", day: 2), "in", 25)])
    drive("lot", [(at("08:01", day: 2), "out", 25)])
    expect likely_free("lot") == [25]
    count("lot", at("09:00", day: 2), 100)
    expect corrected("lot") == [100, 100, 100, 100]
  })
}

test "free spaces allow for the cars that a suspect lane has probably missed" {
  with_server(() => {
    miss_exits()
    drive("lot", [(at("08:00"), "in", 90), (at("09:00"), "out", 50)])
    expect likely_free("lot") == [66]
    expect staff()
        .get("/garages/lot/corrections?from={at("08:00")}")
        .text_at("corrections.0.reason")
      == "expected"
  })
}

test "once a silent suspect counts again, drivers and the office both allow for what it misses" {
  with_server(() => {
    miss_exits()
    for hour in 5..=7 {
      drive("lot", [(at("0{hour}:00"), "in", 10)])
      count("lot", at("0{hour}:40"), 10 * (hour - 4))
    }

    expect staff().get("/garages/lot/lanes").json_at("lanes.1")
      == `{"lane":"out","verdict":"silent","miss_rate":null,"stretches":7}`
    expect likely_free("lot") == [70]

    // This reading is too new to be in the drivers' cached replay.
    drive("lot", [(at("08:00"), "out", 18)])
    expect verdict("lot", 1) == "suspect"
    expect likely_free("lot") == [90] and corrected("lot").last() == 10
  })
}

data Noted is Json { at: Moment, area: Text, cars: Int, reason: Text, lane: Text? }

// Each of the garage's corrections, as its time of day, area, cars, reason and any lane.
fn corrections_in(garage: Str) -> List<Text> {
  listed = staff().get("/garages/{garage}/corrections").json_at("corrections")
  json.decode<List<Noted>>(listed).map(it => {
    Text("{"{it.at}"[11..16]} {it.area} {it.cars} {it.reason} {it.lane else ""}".trim())
  })
}

test "a lot whose exit misses cars was still full until they left" {
  with_server(() => {
    count("lot", at("06:00"), 0)
    drive("lot", [(at("08:00"), "in", 100), (at("17:00"), "out", 90)])
    count("lot", at("18:00"), 0)
    expect corrected("lot") == [0, 100, 0, 0]
    expect corrections_in("lot") == ["17:00 lot -10 spread out"]

    report = staff().get("/garages/lot/report?to={at("18:00")}")
    expect report.int_at("areas.0.peak.cars") == 100
    expect report.text_at("areas.0.peak.at") == at("08:00")
    expect report.json_at("areas.0.hours_full") == "9"
  })
}

test "cars that an entrance missed are shared among its readings" {
  with_server(() => {
    count("lot", at("06:00"), 0)
    drive("lot", [(at("08:00"), "in", 60), (at("09:00"), "in", 30), (at("17:00"), "out", 99)])
    count("lot", at("18:00"), 0)
    expect corrected("lot") == [0, 66, 99, 0, 0]
    expect corrections_in("lot") == ["08:00 lot 6 spread in", "09:00 lot 3 spread in"]
  })
}

test "cars that leave don't fill a lot whose entrance is dead" {
  with_server(() => {
    count("lot", at("06:00"), 10)
    drive("lot", [(at("08:00"), "out", 5)])
    count("lot", at("18:00"), 60)
    expect corrected("lot") == [10, 5, 60]
    expect corrections_in("lot") == ["06:00 lot 10 hand_count", "18:00 lot 55 hand_count"]
  })
}

test "a dead exit doesn't take away the cars that came in" {
  with_server(() => {
    count("lot", at("06:00"), 0)
    drive("lot", [(at("08:00"), "in", 60), (at("09:00"), "in", 20)])
    count("lot", at("18:00"), 0)
    expect corrected("lot") == [0, 60, 80, 0]
    expect corrections_in("lot") == ["18:00 lot -80 hand_count"]
  })
}

fn open_north() {
  describe("north", north_design())
  count("north", at("06:00"), 0)
}

// The gates lead to the garage itself, and each of these levels has a pair of ramps from there.
fn open_with_ramps_to(levels: [Str]) {
  var lanes = gates("g")
  for level in levels {
    lanes.push(new_lane("to-{level}", "g", level))
    lanes.push(new_lane("from-{level}", level, "g"))
  }

  describe("g", Design { ..north_design(), lanes })
}

// From 08:00, these cars pass one lane a minute apart, and every so many pass another 20 s later.
fn pass_both(cars: Int, first: Str, second: Str, one_in: Int = 1) {
  for car in 0..cars {
    minute = "08:{car.zero_pad(2)}"
    drive("g", [(at(minute), first, 1)])
    if car % one_in == 0 { drive("g", [(at("{minute}:20"), second, 1)]) }
  }
}

test "cars that pass a gate into the garage itself end up on the level whose ramp they take" {
  with_server(() => {
    open_with_ramps_to(["lower", "upper"])
    count("g", at("06:00"), 0)
    pass_both(40, "in", "to-upper")
    expect likely_free("g") == [60, 60, 0]
    expect staff().get("/garages/g/report").int_at("areas.2.peak.cars") == 40
  })
}

test "cars that are between a gate and a ramp aren't lost by a count, or by the drivers' cache" {
  with_server(() => {
    open_with_ramps_to(["lower", "upper"])
    count("g", at("06:00"), 0)
    drive("g", [(at("08:00"), "in", 50)])
    if each(false, true) { count("g", at("08:00"), 50) }
    (first, second) = each(("08:01", "08:02"), ("12:01", "12:02"))
    drive("g", [(at(first), "to-upper", 40), (at(second), "to-lower", 10)])
    expect likely_free("g") == [50, 50, 0]
  })
}

test "cars that leave by a ramp and then a gate free spaces on the level that they left" {
  with_server(() => {
    open_with_ramps_to(["lower", "upper"])
    count("g", at("06:00"), 40, area: "upper")
    count("g", at("06:00"), 30, area: "lower")
    pass_both(25, "from-upper", "out")
    expect likely_free("g") == [55, 30, 25]
  })
}

test "cars that take no ramp stay on the level that has none" {
  with_server(() => {
    ramps = each("upper", "lower")
    open_with_ramps_to([ramps])
    count("g", at("06:00"), 0)
    pass_both(50, "in", "to-{ramps}", one_in: 2)
    expect likely_free("g") == [50, 35, 15]
  })
}

// 30 cars spend the day on the upper level. The gates count this many of them.
fn visit_upper(day: Int, seen_in: Int = 30, seen_out: Int = 20) {
  drive("g", [(at("08:00", day), "in", seen_in), (at("08:01", day), "to-upper", 30)])
  drive("g", [(at("17:00", day), "from-upper", 30), (at("17:01", day), "out", seen_out)])
}

test "cars that an exit missed are gone once each level has been counted, in either order" {
  with_server(() => {
    (first, second) = each(("upper", "lower"), ("lower", "upper"))
    open_with_ramps_to(["lower", "upper"])
    count("g", at("22:00", day: 1), 0)
    for day in 2..=8 {
      visit_upper(day)
      count("g", at("22:00", day), 0, area: first)
      count("g", at("22:10", day), 0, area: second)
      expect likely_free("g") == [100, 60, 40]
    }

    report = staff().get("/garages/g/report")
    expect report.int_at("areas.0.peak.cars") == 30
    for area in 0..3 { expect report.json_at("areas.{area}.hours_full") == "0" }
  })
}

test "a car that parks between two levels' counts doesn't let missed cars pile up" {
  with_server(() => {
    open_with_ramps_to(["lower", "upper"])
    count("g", at("22:00", day: 1), 0)
    for day in 2..=8 {
      visit_upper(day)
      count("g", at("22:00", day), 0, area: "lower")
      drive("g", [(at("22:04", day), "in", 1), (at("22:05", day), "to-upper", 1)])
      count("g", at("22:10", day), 1, area: "upper")
      expect likely_free("g") == [99, 60, 39]
      drive("g", [(at("23:00", day), "from-upper", 1), (at("23:01", day), "out", 1)])
    }
  })
}

test "cars that stay overnight are kept, whichever gate misses cars" {
  with_server(() => {
    (seen_in, seen_out) = each((30, 20), (20, 30))
    open_with_ramps_to(["lower", "upper"])
    count("g", at("22:00", day: 1), 20, area: "lower")
    count("g", at("22:00", day: 1), 0, area: "upper")
    for day in 2..=8 {
      visit_upper(day, seen_in, seen_out)
      count("g", at("22:00", day), 20, area: "lower")
      count("g", at("22:10", day), 0, area: "upper")
      expect likely_free("g") == [80, 40, 40]
    }
  })
}

test "missed cars don't pile up on a level that has no ramps" {
  with_server(() => {
    // Counting that level last only moves the day's missed cars to the other.
    (first, second, free) = each(("lower", "upper", 100), ("upper", "lower", 90))
    open_with_ramps_to(["upper"])
    count("g", at("22:00", day: 1), 0)
    for day in 2..=8 {
      visit_upper(day)
      count("g", at("22:00", day), 0, area: first)
      count("g", at("22:10", day), 0, area: second)
      expect likely_free("g")[0] == free
    }
  })
}

test "cars that are between a gate and a ramp during one count still reach their level" {
  with_server(() => {
    (area, cars) = each(("lower", 0), ("g", 10))
    open_with_ramps_to(["lower", "upper"])
    count("g", at("06:00"), 0, area: each("g", "upper"))
    drive("g", [(at("08:00"), "in", 10)])
    count("g", at("08:01"), cars, area)
    drive("g", [(at("08:02"), "to-upper", 10)])
    expect likely_free("g") == [90, 60, 30]
  })
}

test "cars that were cleared come back if one level's count is withdrawn, also after a restart" {
  with_server(() => {
    open_with_ramps_to(["lower", "upper"])
    count("g", at("06:00", day: 2), 0)
    visit_upper(2)
    count("g", at("22:00", day: 2), 0, area: "upper")
    count("g", at("22:10", day: 2), 0, area: "lower")
    expect likely_free("g") == [100, 60, 40]

    id = staff().get("/garages/g/counts").text_at("counts.2.id")
    expect client("ann").delete("/garages/g/counts/{id}").status() == 204
    expect likely_free("g") == [90, 50, 40]
    kill()
    start([])
    expect likely_free("g") == [90, 50, 40]
  })
}

test "a ramp's stand-ins take passing cars to its level, for as long as its outage stands" {
  with_server(() => {
    open_with_ramps_to(["lower", "upper"])
    count("g", at("06:00", day: 2), 0)
    visit_upper(2, seen_out: 30)
    id = post_outage("g", "to-upper", at("07:00", day: 9), at("10:00", day: 9)).text_at("id")
    drive("g", [(at("08:00", day: 9), "in", 30)])
    expect likely_free("g") == [70, 60, 10]
    expect staff().delete("/garages/g/outages/{id}").status() == 204
    expect likely_free("g") == [70, 30, 40]
  })
}

test "passing cars park in the garage's own spaces, while its capacity gives it some" {
  with_server(() => {
    open_with_ramps_to(["lower", "upper"])
    count("g", at("06:00", day: 2), 0)
    drive("g", [(at("08:00", day: 2), "in", 10)])
    expect likely_free("g") == [90, 50, 40]

    design = design_of("g")
    expect put_design("g", Design { ..design, capacity: 110 }).status() == 200
    expect likely_free("g") == [100, 60, 40]
    expect put_design("g", design).status() == 200
    expect likely_free("g") == [90, 50, 40]
  })
}

// A garage of 100 has 20 bays that no lane enters or leaves. These cars come at 08:00.
fn open_with_bays(cars: Int) {
  describe("g", Design { ..lot_design("g"), areas: [new_area("ev", 20)] })
  count("g", at("06:00"), 0)
  drive("g", [(at("08:00"), "in", cars)])
}

test "counting bays that have no lanes doesn't add their cars to the garage again" {
  with_server(() => {
    open_with_bays(80)
    if each(true, false) { count("g", at("12:00"), 80) }
    count("g", at("12:05"), 20, area: "ev")
    expect likely_free("g") == [20, 0]

    drive("g", [(at("17:00"), "out", 80)])
    expect likely_free("g") == [100, 20]
    report = staff().get("/garages/g/report")
    expect report.int_at("areas.0.peak.cars") == 80 and report.json_at("areas.0.hours_full") == "0"
  })
}

test "a count of such bays changes the garage's total only as far as it must" {
  with_server(() => {
    (cars, in_bays, free) = each((5, 12, [88, 8]), (95, 5, [15, 15]))
    open_with_bays(cars)
    count("g", at("12:05"), in_bays, area: "ev")
    expect likely_free("g") == free
  })
}

// README.md's garage, with its lower level divided into bays that have no lanes. Its areas are
// north, lower, permit, visitor and upper.
fn open_north_with_bays() {
  var design = north_design()
  design.areas.push(new_area("permit", 20, inside: "lower"))
  design.areas.push(new_area("visitor", 40, inside: "lower"))
  describe("north", design)
  count("north", at("06:00"), 0)
}

test "a count of bays isn't undone by the next reading" {
  with_server(() => {
    open_north_with_bays()
    count("north", at("10:00"), 70)
    count("north", at("12:00"), 5, area: "permit")
    expect likely_free("north") == [45, 15, 15, 0, 30]

    (is_down, cars, left) = each((true, 7, 0), (false, 0, 0), (false, 1, 1))
    if is_down {
      expect post_outage("north", "out", at("12:30"), at("14:00")).status() == 201
    }

    drive("north", [(at("13:00"), "out", cars)])
    expect likely_free("north") == [45 + left, 15 + left, 15, left, 30]
  })
}

test "a reading of no cars doesn't bring back those that a full level had no room for" {
  with_server(() => {
    open_north_with_bays()
    drive("north", [(at("08:00"), "in", 60), (at("09:00"), "in", 40)])
    count("north", at("12:00"), 5, area: "visitor")
    drive("north", [(at("13:00"), "out", 0)])
    for area in ["north", "lower", "permit", "visitor", "upper"] {
      points = corrected("north", "area={area}&from={at("12:00")}")
      expect points == [points[0], points[0]]
    }

    expect likely_free("north")[3] == 35
  })
}

test "a morning that the counts confirmed isn't changed by a later count of another area" {
  with_server(() => {
    open_north()
    drive("north", [(at("08:00"), "in", 60), (at("09:00"), "up", 20), (at("10:00"), "out", 5)])
    count("north", at("12:00"), 55)
    count("north", at("12:00"), 20, area: "upper")
    if each(false, true) {
      expect post_outage("north", "out", at("13:00"), at("18:00")).status() == 201
    }

    count("north", at("18:00"), 0, area: "lower")
    expect corrections_in("north").all(it => it.starts_with("18:00"))
    expect corrected("north", "area=upper&to={at("18:00")}") == [0, 0, 20, 20, 20]
    expect corrected("north", "area=lower") == [0, 60, 40, 35, 35, 0]
    report = staff().get("/garages/north/report?to={at("18:00")}")
    expect report.json_at("areas.2.hours_full") == "0"
  })
}

test "the example in README.md" {
  with_server(() => {
    // This design is written out, as in README.md, to check the names in its JSON.
    design = """
      \{"capacity": 100,
       "areas": [\{"id": "lower", "capacity": 60}, \{"id": "upper", "capacity": 40}],
       "lanes": [\{"id": "in", "from": "outside", "to": "lower"},
                 \{"id": "out", "from": "lower", "to": "outside"},
                 \{"id": "up", "from": "lower", "to": "upper"},
                 \{"id": "down", "from": "upper", "to": "lower"}]}
      """
    expect staff().put("/garages/north", design).status() == 201
    expect design_of("north") == north_design()
    count("north", at("06:00"), 0)
    drive("north", [(at("08:00"), "in", 60), (at("08:05"), "up", 15), (at("17:00"), "out", 20)])
    count("north", at("18:00"), 32)
    expect corrected("north") == [0, 60, 60, 32, 32]
    expect corrections_in("north") == ["17:00 lower -8 spread out"]
    expect likely_free("north") == [68, 43, 25]
  })
}

test "a level that has too many cars lost them by the ramp that leads out of it" {
  with_server(() => {
    open_north()
    drive("north", [(at("08:00"), "in", 50), (at("09:00"), "up", 30), (at("16:00"), "down", 10)])
    count("north", at("18:00"), 50)
    count("north", at("18:00"), 12, area: "upper")
    expect corrected("north") == [0, 50, 50, 50, 50]
    expect corrected("north", "area=upper") == [0, 0, 30, 12, 12]
    expect corrections_in("north") == ["16:00 upper -8 spread down", "16:00 lower 8 spread down"]
  })
}

test "a reading or a hand count from before 2020 is refused, but a query may name any time" {
  with_server(() => {
    batch = """
      \{"readings": [\{"lane": "in", "at": "2027-01-04T08:00:00Z"},
        \{"lane": "in", "at": "1970-01-01T00:05:00Z", "cars": 100}]}
      """
    refused = [
      client("gate").post("/garages/lot/readings", batch),
      post_count("lot", "2019-12-31T23:59:59Z", 5),
      post_readings("lot", [("2020-01-01T00:30:00+01:00", "in", 1)]),
      post_readings("lot", [("2019-12-31T23:59:59.999999Z", "in", 1)]),
      post_readings("lot", [("0000-01-01T00:00:00+23:00", "in", 1)]),
      post_count("lot", "0000-01-01T00:00:00+23:00", 5),
    ]
    for reply in refused {
      expect reply.status() == 400 and reply.text_at("error") == "too_old"
    }

    expect raw_readings() == [] and corrected("lot") == []

    expect post_readings("lot", [("2020-01-01T00:00:00Z", "in", 1)]).status() == 200
    expect post_count("lot", "2020-01-01T00:00:00Z", 5).status() == 201
    for route in ["readings", "counts", "history", "corrections", "report"] {
      expect staff().get("/garages/lot/{route}?from=1970-01-01T00:00:00Z").status() == 200
    }
  })
}

// The same tables without their rules, to store rows as the server did when it took any date.
type Unruled {
  garages: store.Table<Text, Design> = store.Table(),
  readings: store.Table<(Text, Moment, Int), Cars, store.OnDisk> = store.Table(),
  counts: store.Table<(Text, Text), HandCount> = store.Table(),
  withdrawals: store.Table<(Text, Text), Withdrawal> = store.Table(),
}

Unruled is store.Tables

Unruled is saved_state.Stored {
  fn rules(_before: Unruled, _after: Unruled, edit _tx: saved_state.Tx) {}
}

// Gives the lot a reading of one car and a count of 5, both at that time.
fn store_old_rows(when: Moment) {
  unruled = saved_state.Database<Unruled>.new()
  design = lot_design()
  with saved_state.Store = saved_state_disk.open(unruled) {
    unruled.change(rules.no_caller(), (state, _) => {
      state.garages.put("lot", design)
      state.readings.put(("lot", when, 0), 1)
      state.counts.put(("lot", "old"), HandCount { area: 0, at: when, cars: 5, by: "ann" })
    })

    unruled.close()
  }
}

fn main_after_old_rows() -> u8 {
  when = json.quote(Env.get("OLD_TIME") else panic("OLD_TIME is set"))
  store_old_rows(json.decode<Moment>(when)) catch e { panic("the old rows weren't stored: {e}") }
  main()
}

test "a reading and a count that were stored with a clock ages behind are still listed and used" {
  when = each("0000-01-01T00:00:00Z", "0000-01-01T00:00:00+23:00", "1969-12-31T23:59:59.9Z")
  scenarios.run(
    main_after_old_rows,
    settings: ["OLD_TIME={when}"],
    files: [("tokens.txt", tokens)],
    () => {
      expect likely_free("lot") == [95] and corrected("lot") == [5] and raw_readings() == [1]
      expect column(staff().get("/garages/lot/counts"), "counts", "cars") == [5]
      for route in ["corrections", "lanes", "report"] {
        expect staff().get("/garages/lot/{route}").status() == 200
      }

      expect client("ann").delete("/garages/lot/counts/old").status() == 204
      expect likely_free("lot") == [99]

      // The garage takes new rows, and `from` leaves the old years out of its report.
      drive("lot", [(at("08:00"), "out", 1)])
      expect post_count("lot", at("09:00"), 0).status() == 201
      path = "/garages/lot/report?margin=99"
      expect staff().get("{path}&from={at("00:00")}").json_at("areas.0.hours_full") == "8"
      expect json.decode<F64>(staff().get(path).json_at("areas.0.hours_full")) > 500_000.0
    },
  )
}

type Hour = Int where 0 <= it <= 9
type Some = Int where 0 <= it <= 60
type Event = entry(Hour, Some) | exit(Hour, Some) | seen(Hour, Some) | withdrawal(Hour)

// Drivers' numbers come through a cache, and the office's don't.
test "drivers see the end of the office's history, in whatever order things arrive" (
  events: [Event; 8],
) {
  with_server(() => {
    var ids = List<Text>()
    for event in events {
      match event {
        :entry(hour, cars) => { _ = post_readings("lot", [(at("0{hour}:00"), "in", cars)]) }
        :exit(hour, cars) => { _ = post_readings("lot", [(at("0{hour}:00"), "out", cars)]) }
        :seen(hour, cars) => {
          reply = post_count("lot", at("0{hour}:00"), cars)
          if reply.status() == 201 { ids.push(reply.text_at("id")) }
        }
        :withdrawal(n) => if not ids.is_empty() {
          expect staff().delete("/garages/lot/counts/{ids[n % ids.size]}").status() == 204
        }
      }

      expect likely_free("lot") == [100 - (corrected("lot").last() else 0)]
    }
  })
}

data Seen { id: Text, at: Moment, area: Text, cars: Int }

// What the server has accepted for a drawn garage, in plain lists.
data Model {
  plan: Design,
  readings: List<Reading> = [],
  standing: List<Seen> = [],
  outages: Map<Text, Outage> = Map(),
}

const drawn_path = "/garages/drawn"

// The fewest and the most cars that the area can hold if all of these counts are true.
fn possible_cars(plan: Design, together: [Seen], id: Str) -> (Int, Int)? {
  var fewest = 0, most = drawn.capacity(plan, id)
  for inner in plan.areas.filter(area => (area.inside else drawn.garage) == id) {
    (low, high) = try possible_cars(plan, together, inner.id)
    fewest += low
    most -= inner.capacity - high
  }

  for seen in together.filter(seen => seen.area == id) {
    if not (fewest <= seen.cars <= most) { return none }
    (fewest, most) = (seen.cars, seen.cars)
  }

  (fewest, most)
}

fn Model.post_reading(edit self, reading: Reading) {
  known = copy @readings.first_where(it => it.at == reading.at and it.lane == reading.lane)
  lane = @plan.lanes[reading.lane].id
  reply = post_readings(drawn.garage, [("{reading.at}", lane, reading.cars)])
  expect reply.status() == if known is none or known == reading { 200 } else { 409 }
  if known is none { @readings.push(reading) }
}

fn Model.post_count(edit self, when: Moment, area: Str, cars: Int) {
  reply = post_count(drawn.garage, "{when}", cars, area)
  seen = Seen { id: "", at: when, area, cars }
  others = @standing.filter(other => other.at == when)
  if others.any(other => other.area == area and other.cars == cars) {
    expect reply.status() == 200
  } else if possible_cars(@plan, others + [seen], drawn.garage) is none {
    expect reply.status() == 409
  } else {
    expect reply.status() == 201
    @standing.push(Seen { ..seen, id: reply.text_at("id") })
  }
}

fn Model.post_outage(edit self, outage: Outage) {
  to: Text? = if outage.to is some(end) { "{end}" } else { none }
  reply = post_outage(drawn.garage, @plan.lanes[outage.lane].id, "{outage.from}", to)
  others = @outages.values()
  if others.has(outage) {
    expect reply.status() == 200
  } else if drawn.is_down(others, outage.lane, outage.from)
      or others.any(it => drawn.is_down([outage], it.lane, it.from)) {
    expect reply.status() == 409
  } else {
    @outages[reply.text_at("id")] = outage
  }
}

fn Model.stand_in_times(self) -> List<Moment> {
  var times = List<Moment>()
  outages = @outages.values()
  for it in @readings {
    for at in [1, 2, 3, 4].map(weeks => it.at + 168h * weeks) {
      source = [0, 1, 2, 3, 4]
        .map(weeks => at - 168h * weeks)
        .first_where(time => not drawn.is_down(outages, it.lane, time))
      if source == it.at and at <= Clock.now() { times.push(at) }
    }
  }

  times
}

data Shown is Json { at: Moment, raw: Int, corrected: Int }
data Listed is Json { at: Moment, area: Text, cars: Int }

// Reads the whole of a list, a few items at a time.
fn all_pages<T: Json + Owned + Copy>(route: Str, list: Str, area: Str) -> List<T> {
  var items = List<T>(), from = ""
  loop {
    page = staff().get("{drawn_path}/{route}?area={area}&limit=4&from={from}")
    items.append(json.decode<List<T>>(page.json_at(list)))
    if page.json_at("next") == "null" { return items }
    from = page.text_at("next")
  }
}

fn Model.check_history(self, area: Str) {
  points = all_pages<Shown>("history", "points", area)
  corrections = all_pages<Listed>("corrections", "corrections", area)
  instants = Set.of(@readings.map(it => it.at) + @standing.map(it => it.at) + @stand_in_times())
  expect points.map(point => point.at) == instants.keys().sorted()
  expect corrections.all(made => drawn.is_within(@plan, made.area, area))
  for point in points {
    expect 0 <= point.corrected <= drawn.capacity(@plan, area)
    expect point.raw == drawn.raw_at(@plan, @readings, area, point.at)
    so_far = corrections.filter(made => made.at <= point.at)
    expect point.corrected == point.raw + so_far.sum(made => made.cars)
    for seen in @standing.filter(seen => seen.at == point.at and seen.area == area) {
      expect point.corrected == seen.cars
    }
  }
}

data Free is Json { area: Text, capacity: Int, likely_free: Int, estimated: Bool }

fn Model.check_spaces(self, area: Str) {
  shown = json.decode<List<Free>>(anonymous().get("{drawn_path}/spaces").json_at("areas"))
  capacity = drawn.capacity(@plan, area)
  parked = corrected(drawn.garage, "area={area}").last() else 0
  is_estimated = @outages.any((_, it) => it.to is none and drawn.effect(@plan, it.lane, area) != 0)
  expect shown.filter(free => free.area == area)
    == [Free { area, capacity, likely_free: capacity - parked, estimated: is_estimated }]
}

test "for a garage of any shape, the replies agree with plain lists of what was sent" (seed: u64) {
  with_server(() => {
    var rng = random.new(seed)
    var model = Model { plan: drawn.design(edit rng) }
    describe(drawn.garage, model.plan)
    areas = drawn.area_ids(model.plan)
    for _ in 0..20 {
      // These times fall before, on and after the cut of the drivers' cache.
      when = earliest + 100h + 30m * rng.below(7)
      area = areas[rng.below(areas.size)]
      cars = rng.below(drawn.capacity(model.plan, area) + 1)
      match rng.below(8) {
        0 => model.post_count(when, area, cars)
        1 | 2 => model.post_count(model.standing.last()?.at else when, area, cars)
        3 if not model.standing.is_empty() => {
          mistaken = model.standing.remove(rng.below(model.standing.size))
          expect client("ann").delete("{drawn_path}/counts/{mistaken.id}").status() == 204
        }
        else => {
          model.post_reading(Reading { at: when, lane: rng.below(model.plan.lanes.size), cars })
        }
      }

      model.check_spaces(area)
    }

    for area in areas {
      model.check_history(area)
      model.check_spaces(area)
    }
  })
}

test "as outages come and go and time passes, the replies agree with plain lists" (seed: u64) {
  with_server(() => {
    var rng = random.new(seed)
    var model = Model { plan: drawn.design(edit rng) }
    describe(drawn.garage, model.plan)
    areas = drawn.area_ids(model.plan)
    for _ in 0..24 {
      // These times are at or just before this time of day, in this week and the six before it.
      now = Clock.now().round_down(30m)
      when = now - 168h * rng.below(7) - 30m * rng.below(4)
      (area, lane) = (areas[rng.below(areas.size)], rng.below(min(model.plan.lanes.size, 2)))
      cars = rng.below(drawn.capacity(model.plan, area) + 1)
      id = rng.choice(model.outages.keys()) else ""
      match rng.below(12) {
        0 => model.post_count(when, area, cars)
        1 => model.post_outage(Outage { lane, from: when, to: none })
        2 if when < now => model.post_outage(Outage {
          lane,
          from: when,
          to: min(when + 168h * rng.below(3) + 30m, now),
        })
        3 if model.outages.get(id) is some(outage) and outage.to is none and outage.from < when => {
          expect end_outage(drawn.garage, id, "{when}").status() == 200
          model.outages[id].to = when
        }
        4 if model.outages.has(id) => {
          expect staff().delete("{drawn_path}/outages/{id}").status() == 204
          _ = model.outages.swap_remove(id)
        }
        5 | 6 => move_clock(if rng.below(2) == 0 { 30m } else { 168h - 30m })
        else => model.post_reading(Reading { at: when, lane, cars })
      }

      model.check_spaces(area)
    }

    for area in areas { model.check_history(area) }
  })
}

test "a driver who asks while others post gets a possible answer, and then the latest" {
  with_server(() => {
    drive("lot", [(at("06:00"), "in", 10), (at("12:00"), "in", 5)])
    _ = simulate(only: [], () => tasks.map_index(4, i => match i {
      0 => count("lot", at("13:00"), 40)
      1 => drive("lot", [(at("07:00"), "in", 1)])
      else => { expect [85, 84, 60].has(likely_free("lot")[0]) }
    }))

    expect likely_free("lot") == [60]
  })
}

test "a driver who asks while a garage is described again sees one design or the other" {
  with_server(() => {
    _ = simulate(only: [], () => tasks.map_index(3, i => if i == 0 {
      expect put_design("deck", lot_design("deck")).status() == 200
    } else {
      reply = anonymous().get("/garages/deck/spaces")
      if reply.status() == 503 {
        expect reply.text_at("error") == "garage_changed"
      } else {
        expect column(reply, "areas", "likely_free") is [100] | [100, 60, 40, 10]
      }
    }))

    expect likely_free("deck") == [100]
  })
}

test "a driver sees a count that was accepted first, though an earlier replay is under way" {
  with_server(() => {
    drive("lot", [(at("06:00"), "in", 10)])
    _ = simulate(only: [], () => tasks.map_index(3, i => if i == 0 {
      expect post_count("lot", at("13:00"), 40).status() == 201
      expect likely_free("lot") == [60]
    } else {
      expect likely_free("lot") is [90] | [60]
    }))
  })
}

fn open_lot(capacity: Int = 200) { describe("g", lot_design("g", capacity)) }

fn post_outage(garage: Str, lane: Str, from: Str, to: Str? = none) -> Reply {
  var body = json.object().put("lane", lane).put("from", from)
  if to is some(end) { body = body.put("to", end) }
  staff().post("/garages/{garage}/outages", body.finish())
}

fn end_outage(garage: Str, id: Str, to: Str) -> Reply {
  staff().post("/garages/{garage}/outages/{id}/end", json.object().put("to", to).finish())
}

fn hours_down(garage: Str, query: Str = "") -> List<Int> {
  column(staff().get("/garages/{garage}/report?{query}"), "areas", "hours_down")
}

test "an outage is kept once, can't overlap another of its lane, and fixes the layout" {
  with_server(() => {
    open_lot()
    first = post_outage("g", "in", at("07:00", day: 9), at("10:00", day: 9))
    id = first.text_at("id")
    expect first.status() == 201
    expect first.body
      == json.object()
        .put("id", id)
        .put("lane", "in")
        .put("from", at("07:00", day: 9))
        .put("to", at("10:00", day: 9))
        .finish()
    again = post_outage("g", "in", at("07:00", day: 9), at("10:00", day: 9))
    expect again.status() == 200 and again.body == first.body

    overlapping = post_outage("g", "in", at("09:00", day: 9), at("11:00", day: 9))
    expect overlapping.status() == 409 and overlapping.text_at("error") == "overlap"
    expect post_outage("g", "out", at("09:00", day: 9), at("11:00", day: 9)).status() == 201
    expect post_outage("g", "in", at("10:00", day: 9), at("11:00", day: 9)).status() == 201

    for (reply, code) in [
      (post_outage("g", "in", at("12:00", day: 9), at("12:00", day: 9)), "bad_request"),
      (post_outage("g", "in", "2019-12-31T23:59:59Z", at("01:00", day: 9)), "too_old"),
      (post_outage("g", "in", "2027-03-01T09:02:00Z"), "in_future"),
      (post_outage("g", "in", at("12:00", day: 9), "2027-03-01T09:02:00Z"), "in_future"),
      (post_outage("g", "up", at("12:00", day: 9)), "unknown_lane"),
    ] {
      expect reply.status() == 400 and reply.text_at("error") == code
    }

    expect post_outage("nowhere", "in", at("12:00", day: 9)).status() == 404
    var rebuilt = lot_design("g", 200)
    rebuilt.lanes[1].id = "exit"
    expect put_design("g", rebuilt).status() == 409
    kill()
    start([])
    expect staff().get("/garages/g/outages").int_at("outages.size") == 3 and hours_down("g") == [4]
  })
}

test "an open outage is ended once, by default now" {
  with_server(() => {
    opened = post_outage("lot", "in", at("07:00"))
    id = opened.text_at("id")
    expect not opened.contains(`"to"`) and post_outage("lot", "in", at("07:00")).status() == 200
    expect post_outage("lot", "in", at("12:00"), at("13:00")).status() == 409
    expect end_outage("lot", id, at("07:00")).status() == 400
    expect end_outage("lot", id, "2027-03-01T09:02:00Z").text_at("error") == "in_future"
    expect end_outage("deck", id, at("10:00")).status() == 404
    for _ in 0..2 {
      ended = end_outage("lot", id, at("10:00"))
      expect ended.status() == 200 and ended.text_at("to") == at("10:00")
    }

    expect end_outage("lot", id, at("11:00")).status() == 409
    expect post_outage("lot", "in", at("07:00")).status() == 409
    expect post_outage("lot", "in", at("07:00"), at("10:00")).text_at("id") == id

    later = post_outage("lot", "in", at("10:00")).text_at("id")
    just_now = staff().post("/garages/lot/outages/{later}/end", each("\{}", ""))
    expect just_now.text_at("to").starts_with("2027-03-01T09:00")
  })
}

fn lanes_with_outages(query: Str) -> List<Text> {
  page = staff().get("/garages/deck/outages?{query}")
  List.filled_by(page.int_at("outages.size"), index => page.text_at("outages.{index}.lane"))
}

test "outages are listed by their start, and a withdrawn one stays on the list" {
  with_server(() => {
    _ = post_outage("deck", "down", at("09:00"))
    _ = post_outage("deck", "up", at("08:00"), at("12:00"))
    id = post_outage("deck", "in", at("07:00")).text_at("id")
    _ = post_outage("lot", "out", at("08:00"))
    for _ in 0..2 {
      expect staff().delete("/garages/deck/outages/{id}").status() == 204
    }

    expect staff().delete("/garages/lot/outages/{id}").status() == 404
    expect end_outage("deck", id, at("10:00")).status() == 409

    expect lanes_with_outages("") == ["in", "up", "down"]
    expect lanes_with_outages("from={at("08:00")}&to={at("09:00")}") == ["up"]
    first = staff().get("/garages/deck/outages?limit=2")
    expect first.text_at("outages.0.withdrawn_by") == "office"
    expect lanes_with_outages("cursor={first.text_at("next")}") == ["down"]
    expect post_outage("deck", "in", at("07:00")).status() == 201
  })
}

test "when outages that overlap arrive together, or ends that differ, only one is kept" {
  with_server(() => {
    id = post_outage("lot", "out", at("06:00")).text_at("id")
    statuses = simulate(only: [], () => tasks.map_index(4, i => if i < 2 {
      post_outage("lot", "in", at("0{i}:00")).status()
    } else {
      end_outage("lot", id, at("1{i}:00")).status()
    }))

    expect statuses[..2].sorted() == [201, 409] and statuses[2..].sorted() == [200, 409]
  })
}

fn raw_in(garage: Str, query: Str = "") -> List<Int> {
  column(staff().get("/garages/{garage}/history?{query}"), "points", "raw")
}

test "a wild reading is set aside for as long as its outage stands" {
  with_server(() => {
    open_lot()
    count("g", at("06:00", day: 9), 0)
    drive("g", [(at("08:00", day: 9), "in", 40)])
    drive("g", [(at("09:00", day: 9), "in", 5_000)])
    drive("g", [(at("17:00", day: 9), "out", 40)])
    count("g", at("18:00", day: 9), 0)
    id = post_outage("g", "in", at("09:00", day: 9), at("09:01", day: 9)).text_at("id")
    expect raw_in("g") == [0, 40, 5_040, 5_000, 5_000] and corrected("g") == [0, 40, 40, 0, 0]
    expect corrections_in("g") == ["09:00 g -5000 set_aside in"]
    expect column(staff().get("/garages/g/readings"), "readings", "cars") == [40, 5_000, 40]

    path = "/garages/g/report?to={at("18:00", day: 9)}"
    report = staff().get(path)
    expect report.int_at("areas.0.peak.cars") == 40
      and report.int_at("areas.0.raw_peak.cars") == 5_040
    expect report.json_at("areas.0.hours_full") == "0"

    expect staff().delete("/garages/g/outages/{id}").status() == 204
    expect staff().get("/garages/g/outages").text_at("outages.0.id") == id
    expect corrected("g") == [0, 40, 200, 0, 0]
    expect staff().get(path).json_at("areas.0.hours_full") == "8"
  })
}

test "a wild reading that's set aside is still in the raw peak of a later period" {
  with_server(() => {
    drive("lot", [(at("08:00", day: 2), "in", 5_000)])
    expect post_outage("lot", "in", at("07:00", day: 2), at("09:00", day: 2)).status() == 201
    report = staff().get("/garages/lot/report?from={at("00:00", day: 3)}")
    expect report.int_at("areas.0.peak.cars") == 0
    expect report.int_at("areas.0.raw_peak.cars") == 5_000
  })
}

test "drivers see each change to an outage, on both sides of their cache's cut" {
  with_server(() => {
    drive("lot", [(at("06:00"), "in", 1), (at("07:00"), "in", 2), (at("12:00"), "in", 4)])
    expect likely_free("lot") == [93]
    id = post_outage("lot", "in", at("06:00")).text_at("id")
    expect likely_free("lot") == [100]
    drive("lot", [(at("06:30"), "in", 8), (at("12:30"), "in", 16)])
    expect likely_free("lot") == [100]
    _ = end_outage("lot", id, at("07:00"))
    expect likely_free("lot") == [78]
    _ = staff().delete("/garages/lot/outages/{id}")
    expect likely_free("lot") == [69]
  })
}

test "a driver who asks while an outage is recorded sees all of it or none" {
  with_server(() => {
    drive("lot", [(at("06:00"), "in", 1), (at("12:00"), "in", 2)])
    _ = simulate(only: [], () => tasks.map_index(3, i => if i == 0 {
      expect post_outage("lot", "in", at("06:00")).status() == 201
      expect likely_free("lot") == [100]
    } else {
      expect likely_free("lot") is [97] | [100]
    }))
  })
}

// On 2 November, 60 cars came and went. The lot is counted empty again on the 9th.
fn open_lot_with_usual_monday() {
  open_lot()
  count("g", at("06:00", day: 2), 0)
  drive("g", [(at("08:00", day: 2), "in", 40)])
  drive("g", [(at("09:00", day: 2), "in", 20)])
  drive("g", [(at("17:00", day: 2), "out", 60)])
  count("g", at("18:00", day: 2), 0)
  count("g", at("06:00", day: 9), 0)
}

const the_ninth = "from=2026-11-09T00:00:00Z"

// The entrance is then down for the morning, and counts 5 cars at noon.
fn lose_a_morning() {
  open_lot_with_usual_monday()
  expect post_outage("g", "in", at("07:00", day: 9), at("10:00", day: 9)).status() == 201
  drive("g", [(at("12:00", day: 9), "in", 5)])
}

test "a lane's readings from a week earlier stand in during its outage" {
  with_server(() => {
    lose_a_morning()
    points =
      json.decode<List<Shown>>(staff().get("/garages/g/history?{the_ninth}").json_at("points"))
    expect points.map(it => "{it.at}")
      == ["06:00", "08:00", "09:00", "12:00"].map(it => at(it, day: 9))
    expect corrected("g", the_ninth) == [0, 40, 60, 65] and raw_in("g", the_ninth) == [0, 0, 0, 5]
    expect corrections_in("g") == ["08:00 g 40 stand_in in", "09:00 g 20 stand_in in"]
    expect likely_free("g") == [135]
  })
}

test "a discrepancy goes to the stand-ins first, and only the rest is spread" {
  with_server(() => {
    (left, numbers, corrections) = each<(Int, List<Int>, List<Text>)>(
      (80, [0, 50, 75, 80, 0, 0], ["08:00 g 50 stand_in in", "09:00 g 25 stand_in in"]),
      (35, [0, 20, 30, 35, 0, 0], ["08:00 g 20 stand_in in", "09:00 g 10 stand_in in"]),
      (3, [0, 0, 0, 5, 0, 0], ["17:00 g -2 spread out"]),
      (
        135,
        [0, 80, 120, 135, 0, 0],
        ["08:00 g 80 stand_in in", "09:00 g 40 stand_in in", "12:00 g 10 spread in"],
      ),
    )
    lose_a_morning()
    drive("g", [(at("17:00", day: 9), "out", left)])
    count("g", at("18:00", day: 9), 0)
    expect raw_in("g", the_ninth) == [0, 0, 0, 5, 5 - left, 5 - left]
    expect corrected("g", the_ninth) == numbers and corrections_in("g") == corrections
    expect hours_down("g") == [3]
  })
}

// In the garage of README.md, the ramp up is down for the morning, and the upper level is counted.
fn lose_the_ramp() {
  describe("north", north_design())
  count("north", at("06:00", day: 2), 0)
  drive("north", [(at("08:00", day: 2), "in", 50), (at("09:00", day: 2), "up", 20)])
  drive("north", [(at("16:00", day: 2), "down", 20), (at("17:00", day: 2), "out", 50)])
  count("north", at("06:00", day: 9), 0)
  _ = post_outage("north", "up", at("07:00", day: 9), at("10:00", day: 9))
  drive("north", [(at("08:00", day: 9), "in", 50)])
  count("north", at("12:00", day: 9), 30, area: "upper")
}

test "a ramp's stand-ins move cars between its levels, and leave the garage's total alone" {
  with_server(() => {
    lose_the_ramp()
    expect corrected("north", the_ninth) == [0, 50, 50, 50]
    expect corrected("north", "area=upper&{the_ninth}") == [0, 0, 30, 30]
    expect corrections_in("north") == ["09:00 lower -30 stand_in up", "09:00 upper 30 stand_in up"]
    expect hours_down("north") == [0, 3, 3]
  })
}

// Each of the lot's stand-ins, as its date and cars.
fn stand_ins_listed() -> List<Text> {
  listed = json.decode<List<Noted>>(staff().get("/garages/g/corrections").json_at("corrections"))
  listed.filter(it => it.reason == "stand_in").map(it => "{"{it.at}"[5..10]} {it.cars}")
}

test "stand-ins last four weeks at most, or until the outage is ended" {
  with_server(() => {
    open_lot_with_usual_monday()
    id = post_outage("g", "in", at("00:00", day: 3)).text_at("id")
    mondays = ["09", "16", "23", "30"].flat_map(day => ["11-{day} 40", "11-{day} 20"])
    expect stand_ins_listed() == mondays and likely_free("g") == [0]
    expect verdict("g", 0) == "down" and estimated("g") == [true]

    expect end_outage("g", id, at("00:00", day: 17)).status() == 200
    expect stand_ins_listed() == mondays[..4] and likely_free("g") == [80]
    expect verdict("g", 0) == "unknown" and estimated("g") == [false] and hours_down("g") == [336]
    expect end_outage("g", id, at("00:00", day: 17)).status() == 200
    expect end_outage("g", id, at("00:00", day: 18)).status() == 409
  })
}

test "stand-ins appear to drivers as time passes" {
  with_server(() => {
    open_lot()
    now = Clock.now()
    _ = post_outage("g", "in", "{now - 1h}")
    drive("g", [("{now - 168h + 5s}", "in", 10)])
    expect likely_free("g") == [190]
    wait(6s)
    expect likely_free("g") == [180] and corrected("g") == [10, 20]
    for free in [170, 160, 150, 150] {
      move_clock(168h)
      expect likely_free("g") == [free]
    }
  })
}

test "a stand-in appears before a hand count that's dated a little ahead" {
  with_server(() => {
    now = Clock.now()
    _ = post_outage("deck", "in", "{now - 1h}")
    drive("deck", [("{now - 168h + 5s}", "in", 10)])
    count("deck", "{now + 30s}", 0, area: "staff")
    expect likely_free("deck")[0] == 90
    wait(6s)
    expect likely_free("deck")[0] == 80
  })
}

fn estimated(garage: Str) -> List<Bool> {
  reply = anonymous().get("/garages/{garage}/spaces")
  List.filled_by(
    reply.int_at("areas.size"),
    area => reply.json_at("areas.{area}.estimated") == "true",
  )
}

test "an area's free spaces are estimated just while a lane across its edge is down" {
  with_server(() => {
    expect anonymous().get("/garages/lot/spaces").json_at("areas.0")
      == `{"area":"lot","capacity":100,"likely_free":100,"estimated":false}`
    id = post_outage("deck", "up", at("07:00")).text_at("id")
    expect estimated("deck") == [false, true, true, false]
    _ = post_outage("deck", "staff-out", at("07:00"))
    _ = staff().delete("/garages/deck/outages/{id}")
    expect estimated("deck") == [false, false, false, true]
  })
}

test "once a dead entrance's outage is recorded, its neighbor isn't blamed" {
  with_server(() => {
    open_with_two_entrances()
    for day in 1..=12 {
      count("g", at("05:00", day), 0)
      if day == 12 { break }

      drive("g", [(at("08:00", day), "in-a", 50)])
      if day <= 4 { drive("g", [(at("08:00", day), "in-b", 50)]) }
      drive("g", [(at("17:00", day), "out", 100)])
    }

    expect verdict("g", 0) == "suspect" and verdict("g", 1) == "silent"
    _ = post_outage("g", "in-b", at("06:00", day: 5))
    expect verdict("g", 0) == "fine" and verdict("g", 2) == "fine"
    expect staff().get("/garages/g/lanes").json_at("lanes.1")
      == `{"lane":"in-b","verdict":"down","miss_rate":null,"stretches":4}`
  })
}

test "an open outage's hours run up to the present, within the report's period" {
  with_server(() => {
    id = post_outage("lot", "out", at("07:00")).text_at("id")
    expect hours_down("lot", "to=2030-01-01T00:00:00Z") == [26]
    expect hours_down("lot", "from={at("08:00")}&to={at("10:00")}") == [2]
    _ = staff().delete("/garages/lot/outages/{id}")
    expect hours_down("lot") == [0]
  })
}

test "the outage and the corrected capacity in README.md" {
  with_server(() => {
    describe("north", north_design())
    count("north", "2026-12-28T06:00:00Z", 0)
    drive("north", [
      ("2026-12-28T08:00:00Z", "in", 60),
      ("2026-12-28T08:05:00Z", "up", 15),
      ("2026-12-28T17:00:00Z", "out", 20),
      ("2027-01-04T08:30:00Z", "in", 5_000),
      ("2027-01-04T17:00:00Z", "out", 20),
    ])
    count("north", "2026-12-28T18:00:00Z", 32)
    id = post_outage("north", "in", "2027-01-04T07:00:00Z").text_at("id")
    expect verdict("north", 0) == "down"
    _ = end_outage("north", id, "2027-01-04T10:00:00Z")
    count("north", "2027-01-04T18:00:00Z", 52)
    expect corrections_in("north")[1..]
      == ["08:00 lower 40 stand_in in", "08:30 lower -5000 set_aside in"]
    expect hours_down("north") == [3, 3, 0]

    expect likely_free("north")[0] == 48
    expect correct_north(90, 60, 30).status() == 200 and likely_free("north") == [38, 23, 15]
  })
}

fn correct_lot(capacity: Int) {
  reply = put_design("g", lot_design("g", capacity))
  expect reply.status() == 200 and reply.int_at("capacity") == capacity
}

fn correct_north(whole: Int, lower: Int, upper: Int) -> Reply {
  put_design("north", north_design(whole, lower, upper))
}

fn design_of(garage: Str) -> Design {
  json.decode<Design>(anonymous().get("/garages/{garage}").body)
}

test "a lot that's corrected to fewer spaces turns out to have been full, also after a restart" {
  with_server(() => {
    open_lot(220)
    count("g", at("06:00", day: 9), 0)
    drive("g", [(at("08:00", day: 9), "in", 200)])
    drive("g", [(at("17:00", day: 9), "out", 200)])
    count("g", at("18:00", day: 9), 0)
    before = staff().get("/garages/g/report")
    expect before.int_at("areas.0.peak.cars") == 200 and before.int_at("areas.0.hours_full") == 0
    expect likely_free("g") == [220]

    correct_lot(200)
    if each(false, true) {
      kill()
      start([])
    }

    after = staff().get("/garages/g/report")
    expect after.int_at("areas.0.capacity") == 200 and after.int_at("areas.0.hours_full") == 9
    expect after.json_at("areas.0.peak") == before.json_at("areas.0.peak")
    expect likely_free("g") == [200] and design_of("g").capacity == 200
  })
}

test "more spaces undo a correction for bounds, and the old capacity brings it back" {
  with_server(() => {
    open_lot(100)
    count("g", at("06:00", day: 9), 0)
    drive("g", [(at("08:00", day: 9), "in", 120)])
    drive("g", [(at("12:00", day: 9), "out", 30)])
    expect corrected("g") == [0, 100, 70] and corrections_in("g") == ["08:00 g -20 bounds"]
    expect likely_free("g") == [30] and raw_in("g") == [0, 120, 90]

    correct_lot(150)
    expect corrected("g") == [0, 120, 90] and corrections_in("g") == []
    expect likely_free("g") == [60] and raw_in("g") == [0, 120, 90]

    correct_lot(100)
    expect corrected("g") == [0, 100, 70] and corrections_in("g") == ["08:00 g -20 bounds"]
    expect likely_free("g") == [30] and raw_in("g") == [0, 120, 90]
  })
}

test "a count that was over capacity is accepted once the capacity is corrected" {
  with_server(() => {
    open_lot(100)
    drive("g", [(at("08:00", day: 9), "in", 10)])
    refused = post_count("g", at("09:00", day: 9), 120)
    expect refused.status() == 400 and refused.text_at("error") == "over_capacity"
    correct_lot(150)
    expect post_count("g", at("09:00", day: 9), 120).status() == 201 and likely_free("g") == [30]
  })
}

fn fill_north() {
  describe("north", north_design())
  count("north", at("06:00", day: 9), 0)
  drive("north", [(at("08:00", day: 9), "in", 50)])
  drive("north", [(at("09:00", day: 9), "up", 35)])
}

test "one request corrects a garage and one of its levels" {
  with_server(() => {
    fill_north()
    reply = correct_north(90, 60, 30)
    expect reply.status() == 200 and reply.body == anonymous().get("/garages/north").body
    expect corrected("north") == [0, 50, 50]
    expect corrected("north", "area=lower") == [0, 50, 20]
    expect corrected("north", "area=upper") == [0, 0, 30]
    expect likely_free("north") == [40, 40, 0]
  })
}

test "a correction is refused if it changes anything else, is impossible or isn't the office's" {
  with_server(() => {
    fill_north()
    stored = design_of("north")
    larger = Design { ..stored, capacity: 110 }
    side = new_lane("side", "outside", "upper")
    for (name, design, status) in [
      ("office", Design { ..larger, lanes: larger.lanes + [side] }, 409),
      ("office", Design { ..larger, areas: larger.areas.reversed() }, 409),
      ("office", Design { ..larger, lanes: larger.lanes.reversed() }, 409),
      ("office", Design { ..stored, capacity: 90 }, 400),
      ("ann", copy larger, 403),
    ] {
      expect put_design("north", design, by: client(name)).status() == status
      expect design_of("north") == stored and likely_free("north") == [50, 45, 5]
    }
  })
}

test "stand-ins use the corrected capacity, and the outage stays as it was" {
  with_server(() => {
    open_lot(50)
    count("g", at("06:00", day: 2), 0)
    drive("g", [(at("08:00", day: 2), "in", 60)])
    drive("g", [(at("17:00", day: 2), "out", 60)])
    expect post_outage("g", "in", at("07:00", day: 9), at("10:00", day: 9)).status() == 201
    listed = staff().get("/garages/g/outages").body
    expect corrected("g") == [0, 50, 0, 50] and likely_free("g") == [0]

    correct_lot(80)
    expect corrected("g") == [0, 60, 0, 60] and likely_free("g") == [20]
    expect staff().get("/garages/g/outages").body == listed
  })
}

test "a lot can't have fewer spaces than a hand count saw cars, until that's withdrawn" {
  with_server(() => {
    open_lot(220)
    count("g", at("06:00", day: 9), 0)
    id = post_count("g", at("12:00", day: 9), 210).text_at("id")
    count("g", at("18:00", day: 9), 5)
    refused = put_design("g", lot_design("g", 209))
    expect refused.status() == 409 and refused.text_at("error") == "counts_disagree"
    expect refused.text_at("message").contains(at("12:00", day: 9))
    expect design_of("g").capacity == 220 and likely_free("g") == [215]

    correct_lot(210)
    expect corrected("g") == [0, 210, 5]
    expect staff().delete("/garages/g/counts/{id}").status() == 204
    correct_lot(200)
    expect corrected("g") == [0, 5] and likely_free("g") == [195]
    expect column(staff().get("/garages/g/counts"), "counts", "cars") == [0, 210, 5]
  })
}

test "capacities are refused if counts that each fit them can't be true together" {
  with_server(() => {
    describe("north", north_design())
    expect correct_north(120, 60, 40).status() == 200

    // The other 80 cars fill the lower level and the garage's own 20 spaces.
    count("north", at("12:00"), 90)
    count("north", at("12:00"), 10, area: "upper")
    expect correct_north(119, 60, 40).text_at("error") == "counts_disagree"
    expect correct_north(120, 60, 41).text_at("error") == "counts_disagree"
    expect correct_north(121, 60, 41).status() == 200 and likely_free("north") == [31, 0, 31]
  })
}

// The capacities are accepted just if each instant's standing counts could be true with them.
fn Model.put_capacities(edit self, plan: Design) {
  reply = staff().put(drawn_path, json.encode(plan))
  do_counts_fit = @standing.all(seen => {
    possible_cars(plan, @standing.filter(other => other.at == seen.at), drawn.garage) is not none
  })

  expect reply.status() == if do_counts_fit { 200 } else { 409 }
  if do_counts_fit { @plan = plan }
  expect design_of(drawn.garage) == @plan
}

// Posts something for a time in one of two mornings, a week apart.
fn Model.post_any(edit self, edit rng: random.Rng) {
  when = earliest + 168h * rng.below(2) + 30m * rng.below(7)
  areas = drawn.area_ids(@plan)
  (area, lane) = (areas[rng.below(areas.size)], rng.below(@plan.lanes.size))
  cars = rng.below(drawn.capacity(@plan, area) + 1)
  match rng.below(8) {
    0 => @post_count(when, area, cars)
    1 => @post_count(@standing.last()?.at else when, area, cars)
    2 if not @standing.is_empty() => {
      mistaken = @standing.remove(rng.below(@standing.size))
      expect client("ann").delete("{drawn_path}/counts/{mistaken.id}").status() == 204
    }
    3 => @post_outage(Outage { lane, from: when, to: when + 2h })
    else => @post_reading(Reading { at: when, lane, cars })
  }
}

fn replies(path: Str, routes: [Str]) -> List<Text> {
  routes.map(route => {
    reply = staff().get("{path}/{route}")
    expect reply.status() == 200
    Text(reply.body)
  })
}

const posted_lists: [Str] = ["readings", "counts", "outages"]

const answers: [Str] = [
  "spaces", "history", "corrections", "lanes", "report?to=2021-01-01T00:00:00Z",
]

test "as capacities are corrected, the replies agree with plain lists, and can be put back" (
  seed: u64,
) {
  with_server(() => {
    var rng = random.new(seed)
    var model = Model { plan: drawn.design(edit rng) }
    describe(drawn.garage, model.plan)
    for _ in 0..3 {
      for _ in 0..7 { model.post_any(edit rng) }

      old_plan = copy model.plan
      (posted, old_answers) = (replies(drawn_path, posted_lists), replies(drawn_path, answers))
      model.put_capacities(drawn.resized(edit rng, old_plan))
      expect replies(drawn_path, posted_lists) == posted
      for area in drawn.area_ids(model.plan) {
        model.check_history(area)
        model.check_spaces(area)
      }

      if rng.below(2) == 0 {
        model.put_capacities(old_plan)
        expect model.plan == old_plan and replies(drawn_path, answers) == old_answers
      }
    }
  })
}

test "when a count and a capacity that it doesn't fit arrive together, only one is kept" {
  with_server(() => {
    open_lot(220)
    drive("g", [(at("08:00", day: 9), "in", 10)])
    statuses = simulate(only: [], () => tasks.map_index(2, i => if i == 0 {
      post_count("g", at("09:00", day: 9), 210).status()
    } else {
      put_design("g", lot_design("g", 200)).status()
    }))

    expect (statuses, likely_free("g")) is ([201, 409], [10]) | ([400, 200], [190])
  })
}

test "a driver who asks while capacities are corrected and put back never sees a mix" {
  with_server(() => {
    // The ramp's reading is before the cut of the drivers' cache, and this one is after it.
    fill_north()
    drive("north", [(at("12:00", day: 9), "down", 5)])
    as_drawn = ([100, 60, 40], [50, 40, 10])
    as_corrected = ([90, 60, 30], [40, 35, 5])
    _ = simulate(only: [], () => tasks.map_index(4, i => if i == 0 {
      expect correct_north(90, 60, 30).status() == 200 and likely_free("north") == as_corrected.1
      expect correct_north(100, 60, 40).status() == 200 and likely_free("north") == as_drawn.1
    } else {
      for _ in 0..2 {
        reply = anonymous().get("/garages/north/spaces")
        if reply.status() == 503 {
          expect reply.text_at("error") == "garage_changed"
        } else {
          seen = (column(reply, "areas", "capacity"), column(reply, "areas", "likely_free"))
          expect seen == as_drawn or seen == as_corrected
        }
      }
    }))
  })
}

test "whatever fails, an acknowledged correction is kept, and no half of one" {
  with_server(() => {
    fill_north()
    reply = simulate(() => correct_north(90, 60, 30))
    free = likely_free("north")
    expect free == [40, 40, 0] or (reply.end is not :status(200) and free == [50, 45, 5])
  })
}

test "each route is only for its own roles and the office" {
  with_server(() => {
    (method, path, role) = each(
      ("PUT", "", "office"),
      ("POST", "/readings", "gate"),
      ("GET", "/readings", "office"),
      ("POST", "/counts", "ann"),
      ("GET", "/counts", "ann"),
      ("DELETE", "/counts/1", "ann"),
      ("POST", "/outages", "office"),
      ("GET", "/outages", "office"),
      ("POST", "/outages/1/end", "office"),
      ("DELETE", "/outages/1", "office"),
      ("GET", "/history", "office"),
      ("GET", "/corrections", "office"),
      ("GET", "/lanes", "office"),
      ("GET", "/report", "office"),
    )
    expect client("stranger").call(method, "/garages/lot{path}", "").status() == 401
    for name in ["gate", "ann", "office"] {
      status = client(name).call(method, "/garages/lot{path}", "").status()
      expect status != 401 and (status != 403) == (name == role or name == "office")
    }
  })
}

// One office runs every garage, so there's only one customer, whatever its name.
fn set_up_campus(_name: Str) -> Customer {
  drive("deck", [(at("08:00"), "in", 5), (at("09:00"), "up", 2)])
  _ = post_count("deck", at("10:00"), 3, area: "upper")  // For a second name, it's a repeat.
  _ = post_outage("deck", "up", at("09:00"))
  Customer { people: [staff(), client("ann"), client("gate")] }
}

// This sends thousands of generated requests.
test "no sequence of requests breaks a rule, panics or gets a 500" (seed: request_search.Seed) {
  request_search.run(with_server, seed, set_up_campus)
}
