// Posting and listing readings.
import tasks
import server/scenarios
import ../main { with_server }
import ./api { at, client, corrected, drive, post_count, post_readings, raw_readings, staff }

with scenarios

test "readings are listed in time order, by window and by page" {
  with_server(() => {
    drive("lot", [(at("10:00"), "out", 3), (at("08:00"), "in", 1)])
    drive("lot", [(at("09:00"), "in", 2)])
    drive("deck", [(at("09:00"), "in", 9)])
    expect raw_readings() == [1, 2, 3]
    expect raw_readings("from={at("09:00")}&to={at("10:00")}") == [2]
    next = staff().get("/garages/lot/readings?limit=2").text_at("next")
    expect raw_readings("cursor={next}") == [3]
    expect staff().get("/garages/lot/readings?from={at("10:00")}&to={at("09:00")}").status() == 400
  })
}

test "a reading that's sent again is counted once" {
  with_server(() => {
    drive("lot", [(at("08:00"), "in", 1)])
    again = post_readings("lot", [
      (at("08:00"), "in", 1),
      (at("08:00"), "out", 2),
      (at("08:00"), "out", 2),
    ])
    expect again.body == `{"added":1,"repeated":2}`
    expect raw_readings() == [1, 2]
  })
}

test "one bad reading refuses its whole batch" {
  with_server(() => {
    good = (at("07:00"), "in", 7)
    drive("lot", [(at("08:00"), "in", 1)])
    expect post_readings("lot", [good, (at("08:00"), "in", 2)]).text_at("error")
      == "reading_differs"
    expect post_readings("lot", [good, (at("09:00"), "up", 1)]).text_at("error") == "unknown_lane"
    expect post_readings("lot", [good, (at("09:00"), "in", -1)]).status() == 400
    expect post_readings("nowhere", [good]).status() == 404
    future = `{"readings":[{"lane":"in","at":"2027-03-01T09:02:00Z"}]}`
    expect client("gate").post("/garages/lot/readings", future).text_at("error") == "in_future"
    expect raw_readings() == [1]
  })
}

test "a reading or a hand count from before 2020 is refused, but a query may name any time" {
  with_server(() => {
    batch = """
      \{"readings": [\{"lane": "in", "at": "2027-01-04T08:00:00Z"},
        \{"lane": "in", "at": "1970-01-01T00:05:00Z", "cars": 100}]}
      """
    refused = [
      client("gate").post("/garages/lot/readings", batch),
      post_count("lot", "2019-12-31T23:59:59Z", 5),
      post_readings("lot", [("2020-01-01T00:30:00+01:00", "in", 1)]),
      post_readings("lot", [("2019-12-31T23:59:59.999999Z", "in", 1)]),
      post_readings("lot", [("0000-01-01T00:00:00+23:00", "in", 1)]),
      post_count("lot", "0000-01-01T00:00:00+23:00", 5),
    ]
    for reply in refused {
      expect reply.status() == 400 and reply.text_at("error") == "too_old"
    }

    expect raw_readings() == [] and corrected("lot") == []

    expect post_readings("lot", [("2020-01-01T00:00:00Z", "in", 1)]).status() == 200
    expect post_count("lot", "2020-01-01T00:00:00Z", 5).status() == 201
    for route in ["readings", "counts", "history", "corrections", "report"] {
      expect staff().get("/garages/lot/{route}?from=1970-01-01T00:00:00Z").status() == 200
    }
  })
}

test "whatever fails, an acknowledged reading is kept and a retry doesn't count it twice" {
  with_server(() => {
    replies =
      simulate(() => tasks.map_index(2, i => post_readings("lot", [(at("0{i}:00"), "in", i)])))
    for cars, reply in replies {
      if reply.end is :status(200) { expect raw_readings().has(cars) }
    }

    for i in 0..2 {
      expect post_readings("lot", [(at("0{i}:00"), "in", i)]).status() == 200
    }

    expect raw_readings() == [0, 1]
  })
}
