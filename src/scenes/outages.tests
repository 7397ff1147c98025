// Recording outages, and the readings that they set aside.
import json
import tasks
import server/scenarios { anonymous, kill, start }
import ../main { with_server }
import ../samples { lot_design }
import ./api {
  at, column, corrected, corrections_in, count, describe, drive, end_outage, estimated, hours_down,
  likely_free, post_outage, put_design, raw_in, staff,
}

with scenarios

fn lanes_with_outages(query: Str) -> List<Text> {
  page = staff().get("/garages/deck/outages?{query}")
  List.filled_by(page.int_at("outages.size"), index => page.text_at("outages.{index}.lane"))
}

test "an outage is kept once, can't overlap another of its lane, and fixes the layout" {
  with_server(() => {
    describe("g", lot_design("g", 200))
    first = post_outage("g", "in", at("07:00", day: 9), at("10:00", day: 9))
    id = first.text_at("id")
    expect first.status() == 201
    expect first.body
      == json.object()
        .put("id", id)
        .put("lane", "in")
        .put("from", at("07:00", day: 9))
        .put("to", at("10:00", day: 9))
        .finish()
    again = post_outage("g", "in", at("07:00", day: 9), at("10:00", day: 9))
    expect again.status() == 200 and again.body == first.body

    overlapping = post_outage("g", "in", at("09:00", day: 9), at("11:00", day: 9))
    expect overlapping.status() == 409 and overlapping.text_at("error") == "overlap"
    expect post_outage("g", "out", at("09:00", day: 9), at("11:00", day: 9)).status() == 201
    expect post_outage("g", "in", at("10:00", day: 9), at("11:00", day: 9)).status() == 201

    for (reply, code) in [
      (post_outage("g", "in", at("12:00", day: 9), at("12:00", day: 9)), "bad_request"),
      (post_outage("g", "in", "2019-12-31T23:59:59Z", at("01:00", day: 9)), "too_old"),
      (post_outage("g", "in", "2027-03-01T09:02:00Z"), "in_future"),
      (post_outage("g", "in", at("12:00", day: 9), "2027-03-01T09:02:00Z"), "in_future"),
      (post_outage("g", "up", at("12:00", day: 9)), "unknown_lane"),
    ] {
      expect reply.status() == 400 and reply.text_at("error") == code
    }

    expect post_outage("nowhere", "in", at("12:00", day: 9)).status() == 404
    var rebuilt = lot_design("g", 200)
    rebuilt.lanes[1].id = "exit"
    expect put_design("g", rebuilt).status() == 409
    kill()
    start([])
    expect staff().get("/garages/g/outages").int_at("outages.size") == 3 and hours_down("g") == [4]
  })
}

test "an open outage is ended once, by default now" {
  with_server(() => {
    opened = post_outage("lot", "in", at("07:00"))
    id = opened.text_at("id")
    expect not opened.contains(`"to"`) and post_outage("lot", "in", at("07:00")).status() == 200
    expect post_outage("lot", "in", at("12:00"), at("13:00")).status() == 409
    expect end_outage("lot", id, at("07:00")).status() == 400
    expect end_outage("lot", id, "2027-03-01T09:02:00Z").text_at("error") == "in_future"
    expect end_outage("deck", id, at("10:00")).status() == 404
    for _ in 0..2 {
      ended = end_outage("lot", id, at("10:00"))
      expect ended.status() == 200 and ended.text_at("to") == at("10:00")
    }

    expect end_outage("lot", id, at("11:00")).status() == 409
    expect post_outage("lot", "in", at("07:00")).status() == 409
    expect post_outage("lot", "in", at("07:00"), at("10:00")).text_at("id") == id

    later = post_outage("lot", "in", at("10:00")).text_at("id")
    just_now = staff().post("/garages/lot/outages/{later}/end", each("\{}", ""))
    expect just_now.text_at("to").starts_with("2027-03-01T09:00")
  })
}

test "outages are listed by their start, and a withdrawn one stays on the list" {
  with_server(() => {
    _ = post_outage("deck", "down", at("09:00"))
    _ = post_outage("deck", "up", at("08:00"), at("12:00"))
    id = post_outage("deck", "in", at("07:00")).text_at("id")
    _ = post_outage("lot", "out", at("08:00"))
    for _ in 0..2 {
      expect staff().delete("/garages/deck/outages/{id}").status() == 204
    }

    expect staff().delete("/garages/lot/outages/{id}").status() == 404
    expect end_outage("deck", id, at("10:00")).status() == 409

    expect lanes_with_outages("") == ["in", "up", "down"]
    expect lanes_with_outages("from={at("08:00")}&to={at("09:00")}") == ["up"]
    first = staff().get("/garages/deck/outages?limit=2")
    expect first.text_at("outages.0.withdrawn_by") == "office"
    expect lanes_with_outages("cursor={first.text_at("next")}") == ["down"]
    expect post_outage("deck", "in", at("07:00")).status() == 201
  })
}

test "when outages that overlap arrive together, or ends that differ, only one is kept" {
  with_server(() => {
    id = post_outage("lot", "out", at("06:00")).text_at("id")
    statuses = simulate(only: [], () => tasks.map_index(4, i => if i < 2 {
      post_outage("lot", "in", at("0{i}:00")).status()
    } else {
      end_outage("lot", id, at("1{i}:00")).status()
    }))

    expect statuses[..2].sorted() == [201, 409] and statuses[2..].sorted() == [200, 409]
  })
}

test "a wild reading is set aside for as long as its outage stands" {
  with_server(() => {
    describe("g", lot_design("g", 200))
    count("g", at("06:00", day: 9), 0)
    drive("g", [(at("08:00", day: 9), "in", 40)])
    drive("g", [(at("09:00", day: 9), "in", 5_000)])
    drive("g", [(at("17:00", day: 9), "out", 40)])
    count("g", at("18:00", day: 9), 0)
    id = post_outage("g", "in", at("09:00", day: 9), at("09:01", day: 9)).text_at("id")
    expect raw_in("g") == [0, 40, 5_040, 5_000, 5_000] and corrected("g") == [0, 40, 40, 0, 0]
    expect corrections_in("g") == ["09:00 g -5000 set_aside in"]
    expect column(staff().get("/garages/g/readings"), "readings", "cars") == [40, 5_000, 40]

    path = "/garages/g/report?to={at("18:00", day: 9)}"
    report = staff().get(path)
    expect report.int_at("areas.0.peak.cars") == 40
      and report.int_at("areas.0.raw_peak.cars") == 5_040
    expect report.json_at("areas.0.hours_full") == "0"

    expect staff().delete("/garages/g/outages/{id}").status() == 204
    expect staff().get("/garages/g/outages").text_at("outages.0.id") == id
    expect corrected("g") == [0, 40, 200, 0, 0]
    expect staff().get(path).json_at("areas.0.hours_full") == "8"
  })
}

test "a wild reading that's set aside is still in the raw peak of a later period" {
  with_server(() => {
    drive("lot", [(at("08:00", day: 2), "in", 5_000)])
    expect post_outage("lot", "in", at("07:00", day: 2), at("09:00", day: 2)).status() == 201
    report = staff().get("/garages/lot/report?from={at("00:00", day: 3)}")
    expect report.int_at("areas.0.peak.cars") == 0
    expect report.int_at("areas.0.raw_peak.cars") == 5_000
  })
}

test "an open outage's hours run up to the present, within the report's period" {
  with_server(() => {
    id = post_outage("lot", "out", at("07:00")).text_at("id")
    expect hours_down("lot", "to=2030-01-01T00:00:00Z") == [26]
    expect hours_down("lot", "from={at("08:00")}&to={at("10:00")}") == [2]
    _ = staff().delete("/garages/lot/outages/{id}")
    expect hours_down("lot") == [0]
  })
}

test "drivers see each change to an outage, on both sides of their cache's cut" {
  with_server(() => {
    drive("lot", [(at("06:00"), "in", 1), (at("07:00"), "in", 2), (at("12:00"), "in", 4)])
    expect likely_free("lot") == [93]
    id = post_outage("lot", "in", at("06:00")).text_at("id")
    expect likely_free("lot") == [100]
    drive("lot", [(at("06:30"), "in", 8), (at("12:30"), "in", 16)])
    expect likely_free("lot") == [100]
    _ = end_outage("lot", id, at("07:00"))
    expect likely_free("lot") == [78]
    _ = staff().delete("/garages/lot/outages/{id}")
    expect likely_free("lot") == [69]
  })
}

test "a driver who asks while an outage is recorded sees all of it or none" {
  with_server(() => {
    drive("lot", [(at("06:00"), "in", 1), (at("12:00"), "in", 2)])
    _ = simulate(only: [], () => tasks.map_index(3, i => if i == 0 {
      expect post_outage("lot", "in", at("06:00")).status() == 201
      expect likely_free("lot") == [100]
    } else {
      expect likely_free("lot") is [97] | [100]
    }))
  })
}

test "an area's free spaces are estimated just while a lane across its edge is down" {
  with_server(() => {
    expect anonymous().get("/garages/lot/spaces").json_at("areas.0")
      == `{"area":"lot","capacity":100,"likely_free":100,"estimated":false}`
    id = post_outage("deck", "up", at("07:00")).text_at("id")
    expect estimated("deck") == [false, true, true, false]
    _ = post_outage("deck", "staff-out", at("07:00"))
    _ = staff().delete("/garages/deck/outages/{id}")
    expect estimated("deck") == [false, false, false, true]
  })
}
