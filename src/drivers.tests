import ./window { earliest }

test "the stand-ins of a time that's several weeks long are each found once" {
  var state = State {}
  state.readings.insert(("lot", earliest + 24h, 0), 10)
  downtime = Downtime([Outage { lane: 0, from: earliest + 48h, to: none }])
  found = stand_ins_between(state, "lot", downtime, earliest + 200h, earliest + 1_000h)
  expect found.map(it => it.at - earliest) == [360h, 528h, 696h]
}
