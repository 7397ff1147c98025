// The examples in README.md.
import server/scenarios
import ../main { with_server }
import ../samples { north_design }
import ./api {
  at, corrected, corrections_in, count, describe, design_of, drive, end_outage, hours_down,
  likely_free, post_outage, put_design, staff, verdict,
}

with scenarios

test "the example in README.md" {
  with_server(() => {
    // This design is written out, as in README.md, to check the names in its JSON.
    design = """
      \{"capacity": 100,
       "areas": [\{"id": "lower", "capacity": 60}, \{"id": "upper", "capacity": 40}],
       "lanes": [\{"id": "in", "from": "outside", "to": "lower"},
                 \{"id": "out", "from": "lower", "to": "outside"},
                 \{"id": "up", "from": "lower", "to": "upper"},
                 \{"id": "down", "from": "upper", "to": "lower"}]}
      """
    expect staff().put("/garages/north", design).status() == 201
    expect design_of("north") == north_design()
    count("north", at("06:00"), 0)
    drive("north", [(at("08:00"), "in", 60), (at("08:05"), "up", 15), (at("17:00"), "out", 20)])
    count("north", at("18:00"), 32)
    expect corrected("north") == [0, 60, 60, 32, 32]
    expect corrections_in("north") == ["17:00 lower -8 spread out"]
    expect likely_free("north") == [68, 43, 25]
  })
}

test "the outage and the corrected capacity in README.md" {
  with_server(() => {
    describe("north", north_design())
    count("north", "2026-12-28T06:00:00Z", 0)
    drive("north", [
      ("2026-12-28T08:00:00Z", "in", 60),
      ("2026-12-28T08:05:00Z", "up", 15),
      ("2026-12-28T17:00:00Z", "out", 20),
      ("2027-01-04T08:30:00Z", "in", 5_000),
      ("2027-01-04T17:00:00Z", "out", 20),
    ])
    count("north", "2026-12-28T18:00:00Z", 32)
    id = post_outage("north", "in", "2027-01-04T07:00:00Z").text_at("id")
    expect verdict("north", 0) == "down"
    _ = end_outage("north", id, "2027-01-04T10:00:00Z")
    count("north", "2027-01-04T18:00:00Z", 52)
    expect corrections_in("north")[1..]
      == ["08:00 lower 40 stand_in in", "08:30 lower -5000 set_aside in"]
    expect hours_down("north") == [3, 3, 0]

    expect likely_free("north")[0] == 48
    expect put_design("north", north_design(90, 60, 30)).status() == 200
      and likely_free("north") == [38, 23, 15]
  })
}
