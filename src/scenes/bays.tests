// Counts of areas that have no lanes.
import server/scenarios
import ../layout { Design }
import ../main { with_server }
import ../samples { lot_design, new_area, north_design }
import ./api { at, corrected, count, describe, drive, likely_free, post_outage, staff }

with scenarios

// A garage of 100 has 20 bays that no lane enters or leaves. These cars come at 08:00.
fn open_with_bays(cars: Int) {
  describe("g", Design { ..lot_design("g"), areas: [new_area("ev", 20)] })
  count("g", at("06:00"), 0)
  drive("g", [(at("08:00"), "in", cars)])
}

// README.md's garage, with its lower level divided into bays that have no lanes. Its areas are
// north, lower, permit, visitor and upper.
fn open_north_with_bays() {
  var design = north_design()
  design.areas.push(new_area("permit", 20, inside: "lower"))
  design.areas.push(new_area("visitor", 40, inside: "lower"))
  describe("north", design)
  count("north", at("06:00"), 0)
}

test "counting bays that have no lanes doesn't add their cars to the garage again" {
  with_server(() => {
    open_with_bays(80)
    if each(true, false) { count("g", at("12:00"), 80) }
    count("g", at("12:05"), 20, area: "ev")
    expect likely_free("g") == [20, 0]

    drive("g", [(at("17:00"), "out", 80)])
    expect likely_free("g") == [100, 20]
    report = staff().get("/garages/g/report")
    expect report.int_at("areas.0.peak.cars") == 80 and report.json_at("areas.0.hours_full") == "0"
  })
}

test "a count of such bays changes the garage's total only as far as it must" {
  with_server(() => {
    (cars, in_bays, free) = each((5, 12, [88, 8]), (95, 5, [15, 15]))
    open_with_bays(cars)
    count("g", at("12:05"), in_bays, area: "ev")
    expect likely_free("g") == free
  })
}

test "a count of bays isn't undone by the next reading" {
  with_server(() => {
    open_north_with_bays()
    count("north", at("10:00"), 70)
    count("north", at("12:00"), 5, area: "permit")
    expect likely_free("north") == [45, 15, 15, 0, 30]

    (is_down, cars, left) = each((true, 7, 0), (false, 0, 0), (false, 1, 1))
    if is_down {
      expect post_outage("north", "out", at("12:30"), at("14:00")).status() == 201
    }

    drive("north", [(at("13:00"), "out", cars)])
    expect likely_free("north") == [45 + left, 15 + left, 15, left, 30]
  })
}

test "a reading of no cars doesn't bring back those that a full level had no room for" {
  with_server(() => {
    open_north_with_bays()
    drive("north", [(at("08:00"), "in", 60), (at("09:00"), "in", 40)])
    count("north", at("12:00"), 5, area: "visitor")
    drive("north", [(at("13:00"), "out", 0)])
    for area in ["north", "lower", "permit", "visitor", "upper"] {
      points = corrected("north", "area={area}&from={at("12:00")}")
      expect points == [points[0], points[0]]
    }

    expect likely_free("north")[3] == 35
  })
}
