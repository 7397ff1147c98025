// What the scenes send to the server, and read from its replies.
import json { Json }
import server/scenarios { Reply, TestClient, anonymous, as_user }
import ../layout { Design }

pub const tokens = """
  gate 1 gate-token-for-tests
  ann 2 ann-token-for-tests
  bo 2 bo-token-for-tests
  office 3 office-token-for-tests

  """

pub fn client(name: Str) -> TestClient {
  as_user(name).with_header("authorization", "Bearer {name}-token-for-tests")
}

pub fn staff() -> TestClient { client("office") }

// Day 1 is 1 November 2026. The server starts at 09:00 on the day after this one.
pub const yesterday = 120

// A time of day, such as "08:30" or "08:30:20", in RFC 3339.
pub fn at(clock: Str, day: Int = yesterday) -> Text {
  midnight = "{Moment.from_seconds(1_793_404_800) + 24h * day}"
  seconds = if clock.count(":") == 1 { ":00" } else { "" }
  "{midnight[..11]}{clock}{seconds}.000Z"
}

expect at("08:30") == "2027-02-28T08:30:00.000Z"
expect at("08:30:20", day: 2) == "2026-11-02T08:30:20.000Z"

pub fn put_design(garage: Str, design: Design, by: TestClient = staff()) -> Reply {
  by.put("/garages/{garage}", json.encode(design))
}

pub fn describe(garage: Str, design: Design) { expect put_design(garage, design).status() == 201 }

// Each reading is a time, a lane and a number of cars.
pub fn post_readings(garage: Str, readings: [(Text, Str, Int)]) -> Reply {
  items = readings.map(((when, lane, cars)) => {
    json.object().put("lane", lane).put("at", when).put("cars", cars).finish()
  })

  client("gate").post("/garages/{garage}/readings", "\{\"readings\":[{items.join(",")}]}")
}

// Posts readings that have to be accepted.
pub fn drive(garage: Str, readings: [(Text, Str, Int)]) {
  expect post_readings(garage, readings).status() == 200
}

pub fn post_count(
  garage: Str,
  when: Str,
  cars: Int,
  area: Str? = none,
  by: TestClient = client("ann"),
) -> Reply {
  var body = json.object().put("at", when).put("cars", cars)
  if area is some(id) { body = body.put("area", id) }
  by.post("/garages/{garage}/counts", body.finish())
}

// Posts a new hand count that has to be accepted.
pub fn count(garage: Str, when: Str, cars: Int, area: Str? = none) {
  expect post_count(garage, when, cars, area).status() == 201
}

pub fn post_outage(garage: Str, lane: Str, from: Str, to: Str? = none) -> Reply {
  var body = json.object().put("lane", lane).put("from", from)
  if to is some(end) { body = body.put("to", end) }
  staff().post("/garages/{garage}/outages", body.finish())
}

pub fn end_outage(garage: Str, id: Str, to: Str) -> Reply {
  staff().post("/garages/{garage}/outages/{id}/end", json.object().put("to", to).finish())
}

// The value of one field in each item of a list in the reply.
pub fn column(reply: Reply, list: Str, field: Str) -> List<Int> {
  List.filled_by(reply.int_at("{list}.size"), index => reply.int_at("{list}.{index}.{field}"))
}

pub fn design_of(garage: Str) -> Design {
  json.decode<Design>(anonymous().get("/garages/{garage}").body)
}

pub fn raw_readings(query: Str = "") -> List<Int> {
  column(staff().get("/garages/lot/readings?{query}"), "readings", "cars")
}

pub fn raw_in(garage: Str, query: Str = "") -> List<Int> {
  column(staff().get("/garages/{garage}/history?{query}"), "points", "raw")
}

pub fn corrected(garage: Str, query: Str = "") -> List<Int> {
  column(staff().get("/garages/{garage}/history?{query}"), "points", "corrected")
}

pub data Shown is Json { at: Moment, raw: Int, corrected: Int }

pub data Noted is Json { at: Moment, area: Text, cars: Int, reason: Text, lane: Text? }

// Each of the garage's corrections, as its time of day, area, cars, reason and any lane.
pub fn corrections_in(garage: Str) -> List<Text> {
  listed = staff().get("/garages/{garage}/corrections").json_at("corrections")
  json.decode<List<Noted>>(listed).map(it => {
    Text("{"{it.at}"[11..16]} {it.area} {it.cars} {it.reason} {it.lane else ""}".trim())
  })
}

pub fn likely_free(garage: Str) -> List<Int> {
  column(anonymous().get("/garages/{garage}/spaces"), "areas", "likely_free")
}

pub fn estimated(garage: Str) -> List<Bool> {
  reply = anonymous().get("/garages/{garage}/spaces")
  List.filled_by(
    reply.int_at("areas.size"),
    area => reply.json_at("areas.{area}.estimated") == "true",
  )
}

pub fn verdict(garage: Str, lane: Int) -> Text {
  staff().get("/garages/{garage}/lanes").text_at("lanes.{lane}.verdict")
}

pub fn hours_down(garage: Str, query: Str = "") -> List<Int> {
  column(staff().get("/garages/{garage}/report?{query}"), "areas", "hours_down")
}
