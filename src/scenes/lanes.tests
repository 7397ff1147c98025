// The lanes' verdicts, and the cars that suspects are expected to miss.
import server/scenarios
import ../layout { Design }
import ../main { with_server }
import ../samples { new_lane }
import ./api { at, corrected, count, describe, drive, likely_free, post_outage, staff, verdict }

with scenarios

// Four times over, 90 cars enter the lot and leave it again. The exit only counts 81 of them.
fn miss_exits() {
  count("lot", at("00:00"), 0)
  for hour in 1..=4 {
    drive("lot", [(at("0{hour}:00"), "in", 90), (at("0{hour}:20"), "out", 81)])
    count("lot", at("0{hour}:40"), 0)
  }
}

fn open_with_two_entrances() {
  design = Design {
    capacity: 200,
    lanes: [
      new_lane("in-a", "outside", "g"),
      new_lane("in-b", "outside", "g"),
      new_lane("out", "g", "outside"),
    ],
  }

  describe("g", design)
}

// A lot with the entrance `in` and these exits, which is counted empty on the night of day 1.
fn open_nightly_lot(capacity: Int = 150, exits: [Str] = ["out"]) {
  lanes = [new_lane("in", "outside", "g")] + exits.map(id => new_lane(id, "g", "outside"))
  describe("g", Design { capacity, lanes })
  count("g", at("22:00", day: 1), 0)
}

// `in` counts in the morning and the exits in the evening. A lane with no cars sends nothing.
fn spend_day(day: Int, counted: [(Str, Int)], at_night: Int = 0) {
  for (lane, cars) in counted {
    if cars == 0 { continue }
    drive("g", [(at(if lane == "in" { "08:00" } else { "17:00" }, day), lane, cars)])
  }

  count("g", at("22:00", day), at_night)
}

fn verdicts() -> List<Text> {
  found = staff().get("/garages/g/lanes")
  List.filled_by(found.int_at("lanes.size"), lane => found.text_at("lanes.{lane}.verdict"))
}

fn miss_rate(lane: Int) -> Text {
  staff().get("/garages/g/lanes").json_at("lanes.{lane}.miss_rate")
}

test "the office is told which lane is suspect" {
  with_server(() => {
    expect staff().get("/garages/lot/lanes").json_at("lanes.1")
      == `{"lane":"out","verdict":"unknown","miss_rate":null,"stretches":0}`
    miss_exits()
    found = staff().get("/garages/lot/lanes")
    expect found.text_at("lanes.0.verdict") == "fine"

    // The estimate is a little under the true 0.1, as it is while there's little evidence.
    expect found.json_at("lanes.1")
      == `{"lane":"out","verdict":"suspect","miss_rate":0.099,"stretches":4}`
  })
}

test "free spaces allow for the cars that a suspect lane has probably missed" {
  with_server(() => {
    miss_exits()
    drive("lot", [(at("08:00"), "in", 90), (at("09:00"), "out", 50)])
    expect likely_free("lot") == [66]
    expect staff()
        .get("/garages/lot/corrections?from={at("08:00")}")
        .text_at("corrections.0.reason")
      == "expected"
  })
}

test "an entrance that stops counting is silent after three nights, until its next car" {
  with_server(() => {
    open_with_two_entrances()
    for day in 1..=8 {
      count("g", at("05:00", day), 0)
      if day == 8 { expect verdict("g", 1) == "fine" }
      drive("g", [(at("08:00", day), "in-a", 50)])
      if day <= 5 { drive("g", [(at("08:00", day), "in-b", 50)]) }
      drive("g", [(at("17:00", day), "out", 100)])
    }

    count("g", at("05:00", day: 9), 0)
    expect verdict("g", 1) == "silent"
    drive("g", [(at("07:00", day: 9), "in-b", 0)])
    expect verdict("g", 1) == "silent"

    // It missed all of its cars on those three days.
    drive("g", [(at("08:00", day: 9), "in-b", 1)])
    expect verdict("g", 1) == "suspect"
  })
}

test "once a silent suspect counts again, drivers and the office both allow for what it misses" {
  with_server(() => {
    miss_exits()
    for hour in 5..=7 {
      drive("lot", [(at("0{hour}:00"), "in", 10)])
      count("lot", at("0{hour}:40"), 10 * (hour - 4))
    }

    expect staff().get("/garages/lot/lanes").json_at("lanes.1")
      == `{"lane":"out","verdict":"silent","miss_rate":null,"stretches":7}`
    expect likely_free("lot") == [70]

    // This reading is too new to be in the drivers' cached replay.
    drive("lot", [(at("08:00"), "out", 18)])
    expect verdict("lot", 1) == "suspect"
    expect likely_free("lot") == [90] and corrected("lot").last() == 10
  })
}

test "a suspect that starts to miss most of its cars stays one" {
  with_server(() => {
    open_nightly_lot()
    for day in 2..=41 {
      spend_day(day, [("in", 100), ("out", if day <= 21 { 90 } else { 10 })])
      if day >= 21 { expect verdicts() == ["fine", "suspect"] }
      if day == 24 { expect miss_rate(1) == "0.22" }
    }
  })
}

test "a failing entrance is named after three counts, and drivers go by its latest stretch" {
  with_server(() => {
    open_nightly_lot()
    for day in 2..=24 {
      spend_day(day, [("in", if day <= 21 { 100 } else { 10 }), ("out", 100)])
    }

    expect verdicts() == ["suspect", "fine"]

    is_mended = each(false, true)
    if is_mended {
      spend_day(25, [("in", 100), ("out", 100)])
      drive("g", [(at("08:00", day: 26), "in", 100)])
    } else {
      drive("g", [(at("08:00", day: 25), "in", 10)])
    }

    expect likely_free("g") == [50]
  })
}

test "an exit that's dead on two days in three is a suspect" {
  with_server(() => {
    open_nightly_lot()
    for day in 2..=22 {
      spend_day(day, [("in", 100), ("out", if day % 3 == 2 { 100 } else { 0 })])
      if day >= 6 { expect verdicts() == ["fine", "suspect"] }
      if day == 21 { expect miss_rate(1) == "0.65" }
    }

    drive("g", [(at("08:00", day: 23), "in", 100)])
    drive("g", [(at("17:00", day: 23), "out", 40)])
    expect likely_free("g") == [90]
  })
}

test "of two exits, the one that fails is named, for as long as it does" {
  with_server(() => {
    open_nightly_lot(300, ["east", "west"])
    for day in 2..=45 {
      spend_day(day, [("in", 200), ("east", if day <= 21 { 100 } else { 10 }), ("west", 100)])
      if day >= 24 { expect verdicts() == ["fine", "suspect", "fine"] }
    }
  })
}

test "miscounts that the next count takes back don't make a suspect" {
  with_server(() => {
    open_nightly_lot()
    for day in 2..=30 {
      spend_day(
        day,
        [("in", 100), ("out", 100)],
        at_night: if day is 10 | 15 | 20 { 120 } else { 0 },
      )
      expect not verdicts().has("suspect")
    }
  })
}

test "once a dead entrance's outage is recorded, its neighbor isn't blamed" {
  with_server(() => {
    open_with_two_entrances()
    for day in 1..=12 {
      count("g", at("05:00", day), 0)
      if day == 12 { break }

      drive("g", [(at("08:00", day), "in-a", 50)])
      if day <= 4 { drive("g", [(at("08:00", day), "in-b", 50)]) }
      drive("g", [(at("17:00", day), "out", 100)])
    }

    expect verdict("g", 0) == "suspect" and verdict("g", 1) == "silent"
    _ = post_outage("g", "in-b", at("06:00", day: 5))
    expect verdict("g", 0) == "fine" and verdict("g", 2) == "fine"
    expect staff().get("/garages/g/lanes").json_at("lanes.1")
      == `{"lane":"in-b","verdict":"down","miss_rate":null,"stretches":4}`
  })
}
