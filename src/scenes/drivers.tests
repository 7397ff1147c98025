// Drivers' free spaces, which come through a cache.
import tasks
import server/scenarios { anonymous }
import ../main { with_server }
import ../samples { lot_design }
import ./api {
  at, column, corrected, count, drive, likely_free, post_count, post_readings, put_design, staff,
}

with scenarios

type Hour = Int where 0 <= it <= 9
type Some = Int where 0 <= it <= 60
type Event = entry(Hour, Some) | exit(Hour, Some) | seen(Hour, Some) | withdrawal(Hour)

test "anyone sees the garages and their likely free spaces" {
  with_server(() => {
    expect anonymous().get("/garages").body == `{"garages":["deck","lot"]}`
    expect anonymous().get("/garages/deck").int_at("lanes.size") == 6
    expect anonymous().get("/garages/nowhere/spaces").status() == 404
    expect likely_free("deck") == [100, 60, 40, 10]
    _ = put_design("deck", lot_design("deck"))
    expect likely_free("deck") == [100]

    drive("lot", [(at("08:00"), "in", 130), (at("09:00"), "out", 10)])
    expect likely_free("lot") == [10]
    expect anonymous().get("/garages/lot/spaces").text_at("last_reading") == at("09:00")
  })
}

test "counters that report in batches free spaces in a full lot, until it's counted" {
  with_server(() => {
    count("lot", at("06:00", day: 2), 100)
    drive("lot", [(at("08:00", day: 2), "in", 25)])
    drive("lot", [(at("08:01", day: 2), "out", 25)])
    expect likely_free("lot") == [25]
    count("lot", at("09:00", day: 2), 100)
    expect corrected("lot") == [100, 100, 100, 100]
  })
}

// Drivers' numbers come through a cache, and the office's don't.
test "drivers see the end of the office's history, in whatever order things arrive" (
  events: [Event; 8],
) {
  with_server(() => {
    var ids = List<Text>()
    for event in events {
      match event {
        :entry(hour, cars) => { _ = post_readings("lot", [(at("0{hour}:00"), "in", cars)]) }
        :exit(hour, cars) => { _ = post_readings("lot", [(at("0{hour}:00"), "out", cars)]) }
        :seen(hour, cars) => {
          reply = post_count("lot", at("0{hour}:00"), cars)
          if reply.status() == 201 { ids.push(reply.text_at("id")) }
        }
        :withdrawal(n) => if not ids.is_empty() {
          expect staff().delete("/garages/lot/counts/{ids[n % ids.size]}").status() == 204
        }
      }

      expect likely_free("lot") == [100 - (corrected("lot").last() else 0)]
    }
  })
}

test "a driver who asks while others post gets a possible answer, and then the latest" {
  with_server(() => {
    drive("lot", [(at("06:00"), "in", 10), (at("12:00"), "in", 5)])
    _ = simulate(only: [], () => tasks.map_index(4, i => match i {
      0 => count("lot", at("13:00"), 40)
      1 => drive("lot", [(at("07:00"), "in", 1)])
      else => { expect [85, 84, 60].has(likely_free("lot")[0]) }
    }))

    expect likely_free("lot") == [60]
  })
}

test "a driver who asks while a garage is described again sees one design or the other" {
  with_server(() => {
    _ = simulate(only: [], () => tasks.map_index(3, i => if i == 0 {
      expect put_design("deck", lot_design("deck")).status() == 200
    } else {
      reply = anonymous().get("/garages/deck/spaces")
      if reply.status() == 503 {
        expect reply.text_at("error") == "garage_changed"
      } else {
        expect column(reply, "areas", "likely_free") is [100] | [100, 60, 40, 10]
      }
    }))

    expect likely_free("deck") == [100]
  })
}

test "a driver sees a count that was accepted first, though an earlier replay is under way" {
  with_server(() => {
    drive("lot", [(at("06:00"), "in", 10)])
    _ = simulate(only: [], () => tasks.map_index(3, i => if i == 0 {
      expect post_count("lot", at("13:00"), 40).status() == 201
      expect likely_free("lot") == [60]
    } else {
      expect likely_free("lot") is [90] | [60]
    }))
  })
}
