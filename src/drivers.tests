import ./window { earliest }

test "the stand-ins of a time that's several weeks long are each found once" {
  var state = State {}
  state.readings.insert(("lot", earliest + 24h, 0), 10)
  downtime = Downtime([Outage { lane: 0, from: earliest + 48h, to: none }])
  found = stand_ins_between(state, "lot", downtime, earliest + 200h, earliest + 1_000h)
  expect found.map(it => it.at - earliest) == [360h, 528h, 696h]
}

fn past_with(capacity: layout.Capacity) -> Past {
  var state = State {}
  state.garages.insert("lot", Design { capacity, lanes: [] })
  past_of(state, "lot", earliest)
}

// It takes 10 s, and the lot has 90 spaces until they're put back to 100.
fn slow_replay(put_back_at: Moment) -> Replayed {
  past = past_with(if Clock.now() < put_back_at { 90 } else { 100 })
  _ = tasks.sleep(10s)
  Replayed {
    past,
    bookmark: Bookmark { raw: [], unbounded: [], cars: [], rates: [], remainders: [] },
    outages: [],
  }
}

test "a driver who asks after a capacity is put back doesn't share an earlier driver's refusal"
    with Replays = work_queue.new(1) {
  put_back_at = Clock.now() + 15s
  answers = tasks.cancel_when(
    () => {
      tasks.map([0s, 16s], delay => {
        _ = tasks.sleep(delay)
        some(replay_for(past_with(100)).past) catch _ { none }
      })
    },
    () => work_queue.worker(Replays, _ => slow_replay(put_back_at)),
  )
  expect answers[1] == past_with(100)
}

test "a driver is refused if the replays keep having other capacities"
    with Replays = work_queue.new(1) {
  put_back_at = Clock.now() + 1h
  tasks.cancel_when(
    () => {
      expect replay_for(past_with(100)) fails error.Error {
        status: 503,
        code: "garage_changed",
        ..,
      }
    },
    () => work_queue.worker(Replays, _ => slow_replay(put_back_at)),
  )
}
