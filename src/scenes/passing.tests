// Cars that are between a gate and a ramp.
import server/scenarios { kill, start }
import ../layout { Design }
import ../main { with_server }
import ../samples { gates, new_lane, north_design }
import ./api {
  at, client, count, describe, design_of, drive, likely_free, post_outage, put_design, staff,
}

with scenarios

// The gates lead to the garage itself, and each of these levels has a pair of ramps from there.
fn open_with_ramps_to(levels: [Str]) {
  var lanes = gates("g")
  for level in levels {
    lanes.push(new_lane("to-{level}", "g", level))
    lanes.push(new_lane("from-{level}", level, "g"))
  }

  describe("g", Design { ..north_design(), lanes })
}

// From 08:00, these cars pass one lane a minute apart, and every so many pass another 20 s later.
fn pass_both(cars: Int, first: Str, second: Str, one_in: Int = 1) {
  for car in 0..cars {
    minute = "08:{car.zero_pad(2)}"
    drive("g", [(at(minute), first, 1)])
    if car % one_in == 0 { drive("g", [(at("{minute}:20"), second, 1)]) }
  }
}

// 30 cars spend the day on the upper level. The gates count this many of them.
fn visit_upper(day: Int, seen_in: Int = 30, seen_out: Int = 20) {
  drive("g", [(at("08:00", day), "in", seen_in), (at("08:01", day), "to-upper", 30)])
  drive("g", [(at("17:00", day), "from-upper", 30), (at("17:01", day), "out", seen_out)])
}

test "cars that pass a gate into the garage itself end up on the level whose ramp they take" {
  with_server(() => {
    open_with_ramps_to(["lower", "upper"])
    count("g", at("06:00"), 0)
    pass_both(40, "in", "to-upper")
    expect likely_free("g") == [60, 60, 0]
    expect staff().get("/garages/g/report").int_at("areas.2.peak.cars") == 40
  })
}

test "cars that are between a gate and a ramp aren't lost by a count, or by the drivers' cache" {
  with_server(() => {
    open_with_ramps_to(["lower", "upper"])
    count("g", at("06:00"), 0)
    drive("g", [(at("08:00"), "in", 50)])
    if each(false, true) { count("g", at("08:00"), 50) }
    (first, second) = each(("08:01", "08:02"), ("12:01", "12:02"))
    drive("g", [(at(first), "to-upper", 40), (at(second), "to-lower", 10)])
    expect likely_free("g") == [50, 50, 0]
  })
}

test "cars that leave by a ramp and then a gate free spaces on the level that they left" {
  with_server(() => {
    open_with_ramps_to(["lower", "upper"])
    count("g", at("06:00"), 40, area: "upper")
    count("g", at("06:00"), 30, area: "lower")
    pass_both(25, "from-upper", "out")
    expect likely_free("g") == [55, 30, 25]
  })
}

test "cars that take no ramp stay on the level that has none" {
  with_server(() => {
    ramps = each("upper", "lower")
    open_with_ramps_to([ramps])
    count("g", at("06:00"), 0)
    pass_both(50, "in", "to-{ramps}", one_in: 2)
    expect likely_free("g") == [50, 35, 15]
  })
}

test "cars that an exit missed are gone once each level has been counted, in either order" {
  with_server(() => {
    (first, second) = each(("upper", "lower"), ("lower", "upper"))
    open_with_ramps_to(["lower", "upper"])
    count("g", at("22:00", day: 1), 0)
    for day in 2..=8 {
      visit_upper(day)
      count("g", at("22:00", day), 0, area: first)
      count("g", at("22:10", day), 0, area: second)
      expect likely_free("g") == [100, 60, 40]
    }

    report = staff().get("/garages/g/report")
    expect report.int_at("areas.0.peak.cars") == 30
    for area in 0..3 { expect report.json_at("areas.{area}.hours_full") == "0" }
  })
}

test "a car that parks between two levels' counts doesn't let missed cars pile up" {
  with_server(() => {
    open_with_ramps_to(["lower", "upper"])
    count("g", at("22:00", day: 1), 0)
    for day in 2..=8 {
      visit_upper(day)
      count("g", at("22:00", day), 0, area: "lower")
      drive("g", [(at("22:04", day), "in", 1), (at("22:05", day), "to-upper", 1)])
      count("g", at("22:10", day), 1, area: "upper")
      expect likely_free("g") == [99, 60, 39]
      drive("g", [(at("23:00", day), "from-upper", 1), (at("23:01", day), "out", 1)])
    }
  })
}

test "cars that stay overnight are kept, whichever gate misses cars" {
  with_server(() => {
    (seen_in, seen_out) = each((30, 20), (20, 30))
    open_with_ramps_to(["lower", "upper"])
    count("g", at("22:00", day: 1), 20, area: "lower")
    count("g", at("22:00", day: 1), 0, area: "upper")
    for day in 2..=8 {
      visit_upper(day, seen_in, seen_out)
      count("g", at("22:00", day), 20, area: "lower")
      count("g", at("22:10", day), 0, area: "upper")
      expect likely_free("g") == [80, 40, 40]
    }
  })
}

test "missed cars don't pile up on a level that has no ramps" {
  with_server(() => {
    // Counting that level last only moves the day's missed cars to the other.
    (first, second, free) = each(("lower", "upper", 100), ("upper", "lower", 90))
    open_with_ramps_to(["upper"])
    count("g", at("22:00", day: 1), 0)
    for day in 2..=8 {
      visit_upper(day)
      count("g", at("22:00", day), 0, area: first)
      count("g", at("22:10", day), 0, area: second)
      expect likely_free("g")[0] == free
    }
  })
}

test "cars that are between a gate and a ramp during one count still reach their level" {
  with_server(() => {
    (area, cars) = each(("lower", 0), ("g", 10))
    open_with_ramps_to(["lower", "upper"])
    count("g", at("06:00"), 0, area: each("g", "upper"))
    drive("g", [(at("08:00"), "in", 10)])
    count("g", at("08:01"), cars, area)
    drive("g", [(at("08:02"), "to-upper", 10)])
    expect likely_free("g") == [90, 60, 30]
  })
}

test "cars that were cleared come back if one level's count is withdrawn, also after a restart" {
  with_server(() => {
    open_with_ramps_to(["lower", "upper"])
    count("g", at("06:00", day: 2), 0)
    visit_upper(2)
    count("g", at("22:00", day: 2), 0, area: "upper")
    count("g", at("22:10", day: 2), 0, area: "lower")
    expect likely_free("g") == [100, 60, 40]

    id = staff().get("/garages/g/counts").text_at("counts.2.id")
    expect client("ann").delete("/garages/g/counts/{id}").status() == 204
    expect likely_free("g") == [90, 50, 40]
    kill()
    start([])
    expect likely_free("g") == [90, 50, 40]
  })
}

test "a ramp's stand-ins take passing cars to its level, for as long as its outage stands" {
  with_server(() => {
    open_with_ramps_to(["lower", "upper"])
    count("g", at("06:00", day: 2), 0)
    visit_upper(2, seen_out: 30)
    id = post_outage("g", "to-upper", at("07:00", day: 9), at("10:00", day: 9)).text_at("id")
    drive("g", [(at("08:00", day: 9), "in", 30)])
    expect likely_free("g") == [70, 60, 10]
    expect staff().delete("/garages/g/outages/{id}").status() == 204
    expect likely_free("g") == [70, 30, 40]
  })
}

test "passing cars park in the garage's own spaces, while its capacity gives it some" {
  with_server(() => {
    open_with_ramps_to(["lower", "upper"])
    count("g", at("06:00", day: 2), 0)
    drive("g", [(at("08:00", day: 2), "in", 10)])
    expect likely_free("g") == [90, 50, 40]

    design = design_of("g")
    expect put_design("g", Design { ..design, capacity: 110 }).status() == 200
    expect likely_free("g") == [100, 60, 40]
    expect put_design("g", design).status() == 200
    expect likely_free("g") == [90, 50, 40]
  })
}
