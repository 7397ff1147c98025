// A *scene* runs the real server on a simulated network, disk and clock. Those here are of the
// server as a whole, and scenes/ has a file for each feature.
import json
import server/access_test { Customer }
import server/request_search
import server/rules
import server/scenarios
import server/store
import ./layout { Design }
import ./samples { deck_design, lot_design }
import ./scenes/api {
  at, client, column, corrected, describe, drive, likely_free, post_count, post_outage,
  raw_readings, staff, tokens,
}
import ./state { Cars, HandCount, Withdrawal }

with scenarios

// Starts a server that has the two sample garages.
pub fn with_server(scene: fn()) {
  scenarios.run(main, files: [("tokens.txt", tokens)], () => {
    describe("lot", lot_design())
    describe("deck", deck_design())
    scene()
  })
}

test "each route is only for its own roles and the office" {
  with_server(() => {
    (method, path, role) = each(
      ("PUT", "", "office"),
      ("POST", "/readings", "gate"),
      ("GET", "/readings", "office"),
      ("POST", "/counts", "ann"),
      ("GET", "/counts", "ann"),
      ("DELETE", "/counts/1", "ann"),
      ("POST", "/outages", "office"),
      ("GET", "/outages", "office"),
      ("POST", "/outages/1/end", "office"),
      ("DELETE", "/outages/1", "office"),
      ("GET", "/history", "office"),
      ("GET", "/corrections", "office"),
      ("GET", "/lanes", "office"),
      ("GET", "/report", "office"),
    )
    expect client("stranger").call(method, "/garages/lot{path}", "").status() == 401
    for name in ["gate", "ann", "office"] {
      status = client(name).call(method, "/garages/lot{path}", "").status()
      expect status != 401 and (status != 403) == (name == role or name == "office")
    }
  })
}

// One office runs every garage, so there's only one customer, whatever its name.
fn set_up_campus(_name: Str) -> Customer {
  drive("deck", [(at("08:00"), "in", 5), (at("09:00"), "up", 2)])
  _ = post_count("deck", at("10:00"), 3, area: "upper")  // For a second name, it's a repeat.
  _ = post_outage("deck", "up", at("09:00"))
  Customer { people: [staff(), client("ann"), client("gate")] }
}

// This sends thousands of generated requests.
test "no sequence of requests breaks a rule, panics or gets a 500" (seed: request_search.Seed) {
  request_search.run(with_server, seed, set_up_campus)
}

// The same tables without their rules, to store rows as the server did when it took any date.
type Unruled {
  garages: store.Table<Text, Design> = store.Table(),
  readings: store.Table<(Text, Moment, Int), Cars, store.OnDisk> = store.Table(),
  counts: store.Table<(Text, Text), HandCount> = store.Table(),
  withdrawals: store.Table<(Text, Text), Withdrawal> = store.Table(),
}

Unruled is store.Tables

Unruled is saved_state.Stored {
  fn rules(_before: Unruled, _after: Unruled, edit _tx: saved_state.Tx) {}
}

// Gives the lot a reading of one car and a count of 5, both at that time. The lot "g" gets a count
// that was withdrawn, in the table's old name.
fn store_old_rows(when: Moment) {
  unruled = saved_state.Database<Unruled>.new()
  design = lot_design()
  with saved_state.Store = saved_state_disk.open(unruled) {
    unruled.change(rules.no_caller(), (state, _) => {
      state.garages.put("lot", design)
      state.readings.put(("lot", when, 0), 1)
      state.counts.put(("lot", "old"), HandCount { area: 0, at: when, cars: 5, by: "ann" })
      state.garages.put("g", lot_design("g"))
      state.counts.put(("g", "old"), HandCount { area: 0, at: when, cars: 5, by: "ann" })
      state.withdrawals.put(("g", "old"), Withdrawal { at: when, by: "ann" })
    })

    unruled.close()
  }
}

fn main_after_old_rows() -> u8 {
  when = json.quote(Env.get("OLD_TIME") else panic("OLD_TIME is set"))
  store_old_rows(json.decode<Moment>(when)) catch e { panic("the old rows weren't stored: {e}") }
  main()
}

test "a reading and a count that were stored with a clock ages behind are still listed and used" {
  when = each("0000-01-01T00:00:00Z", "0000-01-01T00:00:00+23:00", "1969-12-31T23:59:59.9Z")
  scenarios.run(
    main_after_old_rows,
    settings: ["OLD_TIME={when}"],
    files: [("tokens.txt", tokens)],
    () => {
      expect likely_free("lot") == [95] and corrected("lot") == [5] and raw_readings() == [1]
      expect column(staff().get("/garages/lot/counts"), "counts", "cars") == [5]
      expect likely_free("g") == [100]
      for route in ["corrections", "lanes", "report"] {
        expect staff().get("/garages/lot/{route}").status() == 200
      }

      expect client("ann").delete("/garages/lot/counts/old").status() == 204
      expect likely_free("lot") == [99]

      // The garage takes new rows, and `from` leaves the old years out of its report.
      drive("lot", [(at("08:00"), "out", 1)])
      expect post_count("lot", at("09:00"), 0).status() == 201
      path = "/garages/lot/report?margin=99"
      expect staff().get("{path}&from={at("00:00")}").json_at("areas.0.hours_full") == "8"
      expect json.decode<F64>(staff().get(path).json_at("areas.0.hours_full")) > 500_000.0
    },
  )
}
