// Correcting the capacities of a garage that has data.
import tasks
import server/scenarios { Reply, anonymous, kill, start }
import ../layout { Design }
import ../main { with_server }
import ../samples { lot_design, new_lane, north_design }
import ./api {
  at, client, column, corrected, corrections_in, count, describe, design_of, drive, likely_free,
  post_count, post_outage, put_design, raw_in, staff,
}

with scenarios

fn correct_lot(capacity: Int) {
  reply = put_design("g", lot_design("g", capacity))
  expect reply.status() == 200 and reply.int_at("capacity") == capacity
}

fn correct_north(whole: Int, lower: Int, upper: Int) -> Reply {
  put_design("north", north_design(whole, lower, upper))
}

fn fill_north() {
  describe("north", north_design())
  count("north", at("06:00", day: 9), 0)
  drive("north", [(at("08:00", day: 9), "in", 50)])
  drive("north", [(at("09:00", day: 9), "up", 35)])
}

test "a lot that's corrected to fewer spaces turns out to have been full, also after a restart" {
  with_server(() => {
    describe("g", lot_design("g", 220))
    count("g", at("06:00", day: 9), 0)
    drive("g", [(at("08:00", day: 9), "in", 200)])
    drive("g", [(at("17:00", day: 9), "out", 200)])
    count("g", at("18:00", day: 9), 0)
    before = staff().get("/garages/g/report")
    expect before.int_at("areas.0.peak.cars") == 200 and before.int_at("areas.0.hours_full") == 0
    expect likely_free("g") == [220]

    correct_lot(200)
    if each(false, true) {
      kill()
      start([])
    }

    after = staff().get("/garages/g/report")
    expect after.int_at("areas.0.capacity") == 200 and after.int_at("areas.0.hours_full") == 9
    expect after.json_at("areas.0.peak") == before.json_at("areas.0.peak")
    expect likely_free("g") == [200] and design_of("g").capacity == 200
  })
}

test "more spaces undo a correction for bounds, and the old capacity brings it back" {
  with_server(() => {
    describe("g", lot_design("g", 100))
    count("g", at("06:00", day: 9), 0)
    drive("g", [(at("08:00", day: 9), "in", 120)])
    drive("g", [(at("12:00", day: 9), "out", 30)])
    expect corrected("g") == [0, 100, 70] and corrections_in("g") == ["08:00 g -20 bounds"]
    expect likely_free("g") == [30] and raw_in("g") == [0, 120, 90]

    correct_lot(150)
    expect corrected("g") == [0, 120, 90] and corrections_in("g") == []
    expect likely_free("g") == [60] and raw_in("g") == [0, 120, 90]

    correct_lot(100)
    expect corrected("g") == [0, 100, 70] and corrections_in("g") == ["08:00 g -20 bounds"]
    expect likely_free("g") == [30] and raw_in("g") == [0, 120, 90]
  })
}

test "a count that was over capacity is accepted once the capacity is corrected" {
  with_server(() => {
    describe("g", lot_design("g", 100))
    drive("g", [(at("08:00", day: 9), "in", 10)])
    refused = post_count("g", at("09:00", day: 9), 120)
    expect refused.status() == 400 and refused.text_at("error") == "over_capacity"
    correct_lot(150)
    expect post_count("g", at("09:00", day: 9), 120).status() == 201 and likely_free("g") == [30]
  })
}

test "one request corrects a garage and one of its levels" {
  with_server(() => {
    fill_north()
    reply = correct_north(90, 60, 30)
    expect reply.status() == 200 and reply.body == anonymous().get("/garages/north").body
    expect corrected("north") == [0, 50, 50]
    expect corrected("north", "area=lower") == [0, 50, 20]
    expect corrected("north", "area=upper") == [0, 0, 30]
    expect likely_free("north") == [40, 40, 0]
  })
}

test "a correction is refused if it changes anything else, is impossible or isn't the office's" {
  with_server(() => {
    fill_north()
    stored = design_of("north")
    larger = Design { ..stored, capacity: 110 }
    side = new_lane("side", "outside", "upper")
    for (name, design, status) in [
      ("office", Design { ..larger, lanes: larger.lanes + [side] }, 409),
      ("office", Design { ..larger, areas: larger.areas.reversed() }, 409),
      ("office", Design { ..larger, lanes: larger.lanes.reversed() }, 409),
      ("office", Design { ..stored, capacity: 90 }, 400),
      ("ann", copy larger, 403),
    ] {
      expect put_design("north", design, by: client(name)).status() == status
      expect design_of("north") == stored and likely_free("north") == [50, 45, 5]
    }
  })
}

test "stand-ins use the corrected capacity, and the outage stays as it was" {
  with_server(() => {
    describe("g", lot_design("g", 50))
    count("g", at("06:00", day: 2), 0)
    drive("g", [(at("08:00", day: 2), "in", 60)])
    drive("g", [(at("17:00", day: 2), "out", 60)])
    expect post_outage("g", "in", at("07:00", day: 9), at("10:00", day: 9)).status() == 201
    listed = staff().get("/garages/g/outages").body
    expect corrected("g") == [0, 50, 0, 50] and likely_free("g") == [0]

    correct_lot(80)
    expect corrected("g") == [0, 60, 0, 60] and likely_free("g") == [20]
    expect staff().get("/garages/g/outages").body == listed
  })
}

test "a lot can't have fewer spaces than a hand count saw cars, until that's withdrawn" {
  with_server(() => {
    describe("g", lot_design("g", 220))
    count("g", at("06:00", day: 9), 0)
    id = post_count("g", at("12:00", day: 9), 210).text_at("id")
    count("g", at("18:00", day: 9), 5)
    refused = put_design("g", lot_design("g", 209))
    expect refused.status() == 409 and refused.text_at("error") == "counts_disagree"
    expect refused.text_at("message").contains(at("12:00", day: 9))
    expect design_of("g").capacity == 220 and likely_free("g") == [215]

    correct_lot(210)
    expect corrected("g") == [0, 210, 5]
    expect staff().delete("/garages/g/counts/{id}").status() == 204
    correct_lot(200)
    expect corrected("g") == [0, 5] and likely_free("g") == [195]
    expect column(staff().get("/garages/g/counts"), "counts", "cars") == [0, 210, 5]
  })
}

test "capacities are refused if counts that each fit them can't be true together" {
  with_server(() => {
    describe("north", north_design())
    expect correct_north(120, 60, 40).status() == 200

    // The other 80 cars fill the lower level and the garage's own 20 spaces.
    count("north", at("12:00"), 90)
    count("north", at("12:00"), 10, area: "upper")
    expect correct_north(119, 60, 40).text_at("error") == "counts_disagree"
    expect correct_north(120, 60, 41).text_at("error") == "counts_disagree"
    expect correct_north(121, 60, 41).status() == 200 and likely_free("north") == [31, 0, 31]
  })
}

test "when a count and a capacity that it doesn't fit arrive together, only one is kept" {
  with_server(() => {
    describe("g", lot_design("g", 220))
    drive("g", [(at("08:00", day: 9), "in", 10)])
    statuses = simulate(only: [], () => tasks.map_index(2, i => if i == 0 {
      post_count("g", at("09:00", day: 9), 210).status()
    } else {
      put_design("g", lot_design("g", 200)).status()
    }))

    expect (statuses, likely_free("g")) is ([201, 409], [10]) | ([400, 200], [190])
  })
}

test "a driver who asks while capacities are corrected and put back never sees a mix" {
  with_server(() => {
    // The ramp's reading is before the cut of the drivers' cache, and this one is after it.
    fill_north()
    drive("north", [(at("12:00", day: 9), "down", 5)])
    as_drawn = ([100, 60, 40], [50, 40, 10])
    as_corrected = ([90, 60, 30], [40, 35, 5])
    _ = simulate(only: [], () => tasks.map_index(4, i => if i == 0 {
      expect correct_north(90, 60, 30).status() == 200 and likely_free("north") == as_corrected.1
      expect correct_north(100, 60, 40).status() == 200 and likely_free("north") == as_drawn.1
    } else {
      for _ in 0..2 {
        reply = anonymous().get("/garages/north/spaces")
        if reply.status() == 503 {
          expect reply.text_at("error") == "garage_changed"
        } else {
          seen = (column(reply, "areas", "capacity"), column(reply, "areas", "likely_free"))
          expect seen == as_drawn or seen == as_corrected
        }
      }
    }))
  })
}

test "whatever fails, an acknowledged correction is kept, and no half of one" {
  with_server(() => {
    fill_north()
    reply = simulate(() => correct_north(90, 60, 30))
    free = likely_free("north")
    expect free == [40, 40, 0] or (reply.end is not :status(200) and free == [50, 45, 5])
  })
}
