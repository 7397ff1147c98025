// The office's history, corrections and report.
import server/scenarios
import ../main { with_server }
import ../samples { north_design }
import ./api {
  at, client, column, corrected, corrections_in, count, describe, drive, post_count, post_outage,
  staff,
}

with scenarios

// The lot starts with 10 cars. The counters then make it 50, but Ann sees 40. Returns her count's
// id.
fn drift_in_lot() -> Text {
  count("lot", at("06:00"), 10)
  drive("lot", [(at("08:00"), "in", 20), (at("09:00"), "in", 50), (at("17:00"), "out", 30)])
  post_count("lot", at("18:00"), 40).text_at("id")
}

fn open_north() {
  describe("north", north_design())
  count("north", at("06:00"), 0)
}

test "the history has raw and corrected numbers, and each correction is listed" {
  with_server(() => {
    _ = drift_in_lot()
    expect column(staff().get("/garages/lot/history"), "points", "raw") == [0, 20, 70, 40, 40]
    expect corrected("lot") == [10, 30, 80, 40, 40]

    listed = staff().get("/garages/lot/corrections")
    expect column(listed, "corrections", "cars") == [10, -10]
    expect listed.text_at("corrections.0.reason") == "hand_count"
    expect listed.json_at("corrections.1")
      == `{"at":"2027-02-28T17:00:00.000Z","area":"lot","cars":-10,"reason":"spread","lane":"out"}`
  })
}

test "the history is paged by time" {
  with_server(() => {
    _ = drift_in_lot()
    expect corrected("lot", "from={at("08:00")}&to={at("17:00")}") == [30, 80]
    expect corrected("lot", "limit=2") == [10, 30]
    expect staff().get("/garages/lot/history?limit=2").text_at("next") == at("09:00")
    expect staff().get("/garages/lot/corrections?limit=2").json_at("next") == "null"
  })
}

test "pages don't overlap when instants are a microsecond apart" {
  with_server(() => {
    close = `{"readings":[{"lane":"in","at":"2027-02-28T08:00:00.000001Z"},{"lane":"in","at":"2027-02-28T08:00:00.000002Z"}]}`
    _ = client("gate").post("/garages/lot/readings", close)
    next = staff().get("/garages/lot/history?limit=1").text_at("next")
    expect corrected("lot", "from={next}") == [2]
  })
}

test "a late reading or a withdrawn count repairs the history again" {
  with_server(() => {
    id = drift_in_lot()
    drive("lot", [(at("12:00"), "out", 10)])
    expect corrected("lot") == [10, 30, 80, 70, 40, 40]
    drive("lot", [(at("13:00"), "out", 5)])
    _ = staff().delete("/garages/lot/counts/{id}")
    expect corrected("lot") == [10, 30, 80, 70, 65, 35]
  })
}

test "a lot whose exit misses cars was still full until they left" {
  with_server(() => {
    count("lot", at("06:00"), 0)
    drive("lot", [(at("08:00"), "in", 100), (at("17:00"), "out", 90)])
    count("lot", at("18:00"), 0)
    expect corrected("lot") == [0, 100, 0, 0]
    expect corrections_in("lot") == ["17:00 lot -10 spread out"]

    report = staff().get("/garages/lot/report?to={at("18:00")}")
    expect report.int_at("areas.0.peak.cars") == 100
    expect report.text_at("areas.0.peak.at") == at("08:00")
    expect report.json_at("areas.0.hours_full") == "9"
  })
}

test "cars that an entrance missed are shared among its readings" {
  with_server(() => {
    count("lot", at("06:00"), 0)
    drive("lot", [(at("08:00"), "in", 60), (at("09:00"), "in", 30), (at("17:00"), "out", 99)])
    count("lot", at("18:00"), 0)
    expect corrected("lot") == [0, 66, 99, 0, 0]
    expect corrections_in("lot") == ["08:00 lot 6 spread in", "09:00 lot 3 spread in"]
  })
}

test "cars that leave don't fill a lot whose entrance is dead" {
  with_server(() => {
    count("lot", at("06:00"), 10)
    drive("lot", [(at("08:00"), "out", 5)])
    count("lot", at("18:00"), 60)
    expect corrected("lot") == [10, 5, 60]
    expect corrections_in("lot") == ["06:00 lot 10 hand_count", "18:00 lot 55 hand_count"]
  })
}

test "a dead exit doesn't take away the cars that came in" {
  with_server(() => {
    count("lot", at("06:00"), 0)
    drive("lot", [(at("08:00"), "in", 60), (at("09:00"), "in", 20)])
    count("lot", at("18:00"), 0)
    expect corrected("lot") == [0, 60, 80, 0]
    expect corrections_in("lot") == ["18:00 lot -80 hand_count"]
  })
}

test "a correction to a ramp changes two levels, and not the garage" {
  with_server(() => {
    drive("deck", [(at("08:00"), "in", 50), (at("09:00"), "up", 20)])
    count("deck", at("10:00"), 23, area: "upper")
    expect corrected("deck") == [50, 50, 50]
    expect corrected("deck", "area=lower") == [50, 27, 27]
    expect column(staff().get("/garages/deck/corrections"), "corrections", "cars") == [-3, 3]
    expect column(staff().get("/garages/deck/corrections?area=upper"), "corrections", "cars") == [3]
    expect staff().get("/garages/deck/history?area=roof").status() == 400
  })
}

test "a level that has too many cars lost them by the ramp that leads out of it" {
  with_server(() => {
    open_north()
    drive("north", [(at("08:00"), "in", 50), (at("09:00"), "up", 30), (at("16:00"), "down", 10)])
    count("north", at("18:00"), 50)
    count("north", at("18:00"), 12, area: "upper")
    expect corrected("north") == [0, 50, 50, 50, 50]
    expect corrected("north", "area=upper") == [0, 0, 30, 12, 12]
    expect corrections_in("north") == ["16:00 upper -8 spread down", "16:00 lower 8 spread down"]
  })
}

test "a morning that the counts confirmed isn't changed by a later count of another area" {
  with_server(() => {
    open_north()
    drive("north", [(at("08:00"), "in", 60), (at("09:00"), "up", 20), (at("10:00"), "out", 5)])
    count("north", at("12:00"), 55)
    count("north", at("12:00"), 20, area: "upper")
    if each(false, true) {
      expect post_outage("north", "out", at("13:00"), at("18:00")).status() == 201
    }

    count("north", at("18:00"), 0, area: "lower")
    expect corrections_in("north").all(it => it.starts_with("18:00"))
    expect corrected("north", "area=upper&to={at("18:00")}") == [0, 0, 20, 20, 20]
    expect corrected("north", "area=lower") == [0, 60, 40, 35, 35, 0]
    report = staff().get("/garages/north/report?to={at("18:00")}")
    expect report.json_at("areas.2.hours_full") == "0"
  })
}

test "the report has each area's corrected peak and hours spent full" {
  with_server(() => {
    expect staff().get("/garages/deck/report").json_at("areas.0.peak") == "null"
    drive("deck", [(at("08:00"), "in", 50), (at("09:00"), "up", 35), (at("10:30"), "down", 2)])
    drive("deck", [(at("11:00"), "in", 70)])

    report = staff().get("/garages/deck/report?to={at("12:00")}&margin=10")
    expect column(report, "areas", "peak.cars") == [100, 60, 40, 10]
    expect column(report, "areas", "raw_peak.cars") == [120, 87, 35, 0]
    expect report.text_at("areas.0.peak.at") == at("11:00")
    expect report.json_at("areas.2.hours_full") == "2.5"

    // It's been full since 11:00 yesterday, and it's now 09:00.
    expect staff().get("/garages/deck/report?to=2030-01-01T00:00:00Z").json_at("areas.0.hours_full")
      == "22"
  })
}
