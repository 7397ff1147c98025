// The readings that stand in for a lane during its outage.
import json
import server/scenarios { move_clock, wait }
import ../main { with_server }
import ../samples { lot_design, north_design }
import ./api {
  Noted, Shown, at, corrected, corrections_in, count, describe, drive, end_outage, estimated,
  hours_down, likely_free, post_outage, raw_in, staff, verdict,
}

with scenarios

const the_ninth = "from=2026-11-09T00:00:00Z"

// On 2 November, 60 cars came and went. The lot is counted empty again on the 9th.
fn open_lot_with_usual_monday() {
  describe("g", lot_design("g", 200))
  count("g", at("06:00", day: 2), 0)
  drive("g", [(at("08:00", day: 2), "in", 40)])
  drive("g", [(at("09:00", day: 2), "in", 20)])
  drive("g", [(at("17:00", day: 2), "out", 60)])
  count("g", at("18:00", day: 2), 0)
  count("g", at("06:00", day: 9), 0)
}

// The entrance is then down for the morning, and counts 5 cars at noon.
fn lose_a_morning() {
  open_lot_with_usual_monday()
  expect post_outage("g", "in", at("07:00", day: 9), at("10:00", day: 9)).status() == 201
  drive("g", [(at("12:00", day: 9), "in", 5)])
}

// In the garage of README.md, the ramp up is down for the morning, and the upper level is counted.
fn lose_the_ramp() {
  describe("north", north_design())
  count("north", at("06:00", day: 2), 0)
  drive("north", [(at("08:00", day: 2), "in", 50), (at("09:00", day: 2), "up", 20)])
  drive("north", [(at("16:00", day: 2), "down", 20), (at("17:00", day: 2), "out", 50)])
  count("north", at("06:00", day: 9), 0)
  _ = post_outage("north", "up", at("07:00", day: 9), at("10:00", day: 9))
  drive("north", [(at("08:00", day: 9), "in", 50)])
  count("north", at("12:00", day: 9), 30, area: "upper")
}

// Each of the lot's stand-ins, as its date and cars.
fn stand_ins_listed() -> List<Text> {
  listed = json.decode<List<Noted>>(staff().get("/garages/g/corrections").json_at("corrections"))
  listed.filter(it => it.reason == "stand_in").map(it => "{"{it.at}"[5..10]} {it.cars}")
}

test "a lane's readings from a week earlier stand in during its outage" {
  with_server(() => {
    lose_a_morning()
    points =
      json.decode<List<Shown>>(staff().get("/garages/g/history?{the_ninth}").json_at("points"))
    expect points.map(it => "{it.at}")
      == ["06:00", "08:00", "09:00", "12:00"].map(it => at(it, day: 9))
    expect corrected("g", the_ninth) == [0, 40, 60, 65] and raw_in("g", the_ninth) == [0, 0, 0, 5]
    expect corrections_in("g") == ["08:00 g 40 stand_in in", "09:00 g 20 stand_in in"]
    expect likely_free("g") == [135]
  })
}

test "a discrepancy goes to the stand-ins first, and only the rest is spread" {
  with_server(() => {
    (left, numbers, corrections) = each<(Int, List<Int>, List<Text>)>(
      (80, [0, 50, 75, 80, 0, 0], ["08:00 g 50 stand_in in", "09:00 g 25 stand_in in"]),
      (35, [0, 20, 30, 35, 0, 0], ["08:00 g 20 stand_in in", "09:00 g 10 stand_in in"]),
      (3, [0, 0, 0, 5, 0, 0], ["17:00 g -2 spread out"]),
      (
        135,
        [0, 80, 120, 135, 0, 0],
        ["08:00 g 80 stand_in in", "09:00 g 40 stand_in in", "12:00 g 10 spread in"],
      ),
    )
    lose_a_morning()
    drive("g", [(at("17:00", day: 9), "out", left)])
    count("g", at("18:00", day: 9), 0)
    expect raw_in("g", the_ninth) == [0, 0, 0, 5, 5 - left, 5 - left]
    expect corrected("g", the_ninth) == numbers and corrections_in("g") == corrections
    expect hours_down("g") == [3]
  })
}

test "a ramp's stand-ins move cars between its levels, and leave the garage's total alone" {
  with_server(() => {
    lose_the_ramp()
    expect corrected("north", the_ninth) == [0, 50, 50, 50]
    expect corrected("north", "area=upper&{the_ninth}") == [0, 0, 30, 30]
    expect corrections_in("north") == ["09:00 lower -30 stand_in up", "09:00 upper 30 stand_in up"]
    expect hours_down("north") == [0, 3, 3]
  })
}

test "stand-ins last four weeks at most, or until the outage is ended" {
  with_server(() => {
    open_lot_with_usual_monday()
    id = post_outage("g", "in", at("00:00", day: 3)).text_at("id")
    mondays = ["09", "16", "23", "30"].flat_map(day => ["11-{day} 40", "11-{day} 20"])
    expect stand_ins_listed() == mondays and likely_free("g") == [0]
    expect verdict("g", 0) == "down" and estimated("g") == [true]

    expect end_outage("g", id, at("00:00", day: 17)).status() == 200
    expect stand_ins_listed() == mondays[..4] and likely_free("g") == [80]
    expect verdict("g", 0) == "unknown" and estimated("g") == [false] and hours_down("g") == [336]
    expect end_outage("g", id, at("00:00", day: 17)).status() == 200
    expect end_outage("g", id, at("00:00", day: 18)).status() == 409
  })
}

test "stand-ins appear to drivers as time passes" {
  with_server(() => {
    describe("g", lot_design("g", 200))
    now = Clock.now()
    _ = post_outage("g", "in", "{now - 1h}")
    drive("g", [("{now - 168h + 5s}", "in", 10)])
    expect likely_free("g") == [190]
    wait(6s)
    expect likely_free("g") == [180] and corrected("g") == [10, 20]
    for free in [170, 160, 150, 150] {
      move_clock(168h)
      expect likely_free("g") == [free]
    }
  })
}

test "a stand-in appears before a hand count that's dated a little ahead" {
  with_server(() => {
    now = Clock.now()
    _ = post_outage("deck", "in", "{now - 1h}")
    drive("deck", [("{now - 168h + 5s}", "in", 10)])
    count("deck", "{now + 30s}", 0, area: "staff")
    expect likely_free("deck")[0] == 90
    wait(6s)
    expect likely_free("deck")[0] == 80
  })
}
