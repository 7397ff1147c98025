# Parking lot drift correction

An HTTP service that derives parking occupancy from imperfect lane counters. Attendants post
occasional hand counts, and the service spreads each discrepancy over the traffic since the previous
count and estimates which lanes miss cars. Drivers see likely free spaces, and the parking office
gets corrected peaks, hours spent full and suspect lanes.

## Running it
Each line of tokens.txt is a name, a role and a secret token. Role 1 is a counter, 2 an attendant and
3 the office, which may do everything.

    stet build
    OFFICE=$(od -An -N16 -tx1 /dev/urandom | tr -d ' ')
    echo "office 3 $OFFICE" > tokens.txt
    tmp/main &

It listens on 127.0.0.1:8080 and keeps its data in data/. HOST, PORT, DATA and TOKENS_FILE change
those, and HOSTS lists the names that it answers to. Restart it after you edit the tokens.

    api() { curl -s -H "Authorization: Bearer $OFFICE" "127.0.0.1:8080/garages/north$1" "${@:2}"; echo; }

    api "" -X PUT --json '{"capacity": 100,
      "areas": [{"id": "lower", "capacity": 60}, {"id": "upper", "capacity": 40}],
      "lanes": [{"id": "in", "from": "outside", "to": "lower"},
                {"id": "out", "from": "lower", "to": "outside"},
                {"id": "up", "from": "lower", "to": "upper"},
                {"id": "down", "from": "upper", "to": "lower"}]}'
    api /counts --json '{"cars": 0, "at": "2027-01-04T06:00:00Z"}'
    api /readings --json '{"readings": [
      {"lane": "in", "at": "2027-01-04T08:00:00Z", "cars": 60},
      {"lane": "up", "at": "2027-01-04T08:05:00Z", "cars": 15},
      {"lane": "out", "at": "2027-01-04T17:00:00Z", "cars": 20}]}'
    api /counts --json '{"cars": 32, "at": "2027-01-04T18:00:00Z"}'

    api /history      # raw 0, 60, 60, 40, 40 and corrected 0, 60, 60, 32, 32
    api /corrections  # the 8 cars too many: -8 at the exit, at 17:00
    api /spaces       # 68 likely free: 43 on the lower level and 25 on the upper

## Routes
`GET /garages` lists the garages' ids, for anyone. The rest are under `/garages/:garage`.

| Route | Who | What |
|-|-|-|
| `PUT` | office | Describes the garage: its `capacity`, `areas` and `lanes` |
| `GET` | anyone | That description |
| `GET /spaces` | anyone | Each area's `likely_free`, and the time of the `last_reading` |
| `POST /readings` | counter | Up to 5,000 `readings`, each a `lane`, an `at` and `cars` (default 1) |
| `POST /counts` | attendant | A hand count: `cars`, an `area` (default the garage) and `at` (default now) |
| `DELETE /counts/:id` | its attendant | Withdraws a mistaken count, which stays on the list |
| `GET /counts` | attendant | The hand counts |
| `GET /readings` | office | The raw readings |
| `GET /history` | office | An `area`'s `raw` and `corrected` occupancy after each reading or count |
| `GET /corrections` | office | Each correction to an `area`, or to one inside it |
| `GET /report` | office | Each area's `peak`, `raw_peak` and `hours_full`. With `margin=5`, five free spaces count as full |
| `GET /lanes` | office | Each lane's `verdict`, and a suspect's `miss_rate` |

- The garage is an area too, with its own id. An area may be `inside` another, and its capacity and
  occupancy include the areas inside it.
- A lane counts one way, between two areas or to or from `outside`, so a two-way gate is two lanes.
- The lists and the report take `from` and `to`, in RFC 3339, and leave out `to` itself. The lists
  take a `limit`, of 1,000 by default and 10,000 at most. For the following page, pass the reply's
  `next` as `cursor`, or as `from` for the history and the corrections.
- A reading or a hand count dated before 2020-01-01T00:00:00Z gets 400 `too_old`, and such a reading
  refuses its whole batch. Queries may name any time. Older ones that are already stored are still
  listed and used, and `from` leaves their years out of a report.
- A garage has at most 100,000 spaces, 31 areas inside it, 64 lanes, 5 million readings and 50,000
  hand counts, and there are at most 1,000 garages.

| A correction's `reason` | Means |
|-|-|
| `spread` | This reading's share of a discrepancy that a later hand count found |
| `expected` | What a suspect lane has probably missed since it was last checked |
| `bounds` | Cars held back to stay between zero and capacity, or given back |
| `hand_count` | What couldn't be spread, as with an opening count or a car left over from rounding |

Lanes are taken to miss cars and not to invent them. So spreading only adds cars to a lane: to those
out of an area if the counters have too many in it, and to those into it if they have too few. That
has two limits:
- An entrance that counts cars twice makes peaks too high.
- Nobody can know when cars passed a dead gate, so peaks and hours full are unreliable then.

A lane is `silent` once it has counted no car in the latest three stretches between counts that judge
it, in any one area, and none since. So is a gate that's just shut for that long. A neighbor may be
blamed for a silent lane's cars, so check silent lanes before suspects.

Only what was posted is stored. The office's reads work the history out afresh, which takes 0.4 s for
200,000 readings and about 15 s and 400 MB for a garage at its limits. Drivers' reads take a
millisecond or so, but wait for that same work once an hour, and after a hand count or a very late
reading. They wait for it twice if the garage changed while it was under way. It goes on if they hang
up, and is done for up to four garages at once.

## What's proved, and what's tested
Proved of every page of the history and the corrections (src/office.stet, src/pages.stet), for any
garage and any stored rows, however good or bad the estimates are:
- The history has one point for each instant with a reading or a standing hand count, in order.
- A point's raw count is the cars counted into the area so far, less those counted out. Each stored
  reading is in it once, from its own instant on.
- Its corrected count equals each standing hand count of that area and instant. No count is applied
  at another instant, and a withdrawn one isn't applied at all.
- It's between zero and the capacity that the office sent.
- If all that happened at an instant is that cars moved between areas, the garage's total is what it
  was before. That leaves out an instant that also has a gate's reading or a hand count.
- The raw count plus the corrections so far is the corrected count, and the list of corrections has
  just those, each with its time, area and cars. Each request replays the same rows afresh. That the
  pages of separate requests fit together is only tested.
- A `spread` correction names a lane, and either adds cars where that lane leads or removes them from
  where it starts. So it never takes away a car that the lane counted. That rests on the estimate of
  a reading's missed cars never being negative, which is checked on every reading of a replay.

Proved of what those rest on:
- An accepted design's layout has just its areas, with their capacities and nesting, and each lane
  runs between the two places that the design names, in that direction (src/layout.stet).
- Each reading of an accepted batch is stored as it was sent, and storing it again doesn't add it
  twice (src/readings.stet).
- No route changes or removes a stored reading, hand count or withdrawal, or changes the design of a
  garage that has data, or adds a reading or a hand count dated before 2020 (src/state.stet).
- A count is refused as a contradiction exactly when no way of parking makes it and the other
  standing counts of its instant true. So, in a store that only these routes have written, the counts
  can always be placed, whatever their order and whichever are withdrawn, and no replay of them
  panics at a contradiction. That drivers' replays are given just those counts is only tested.
- Drivers' free spaces are between zero and the area's capacity, whatever the cache holds.

The proofs take the store's word for its rows, and stop before a reply is written as JSON. They're
about the calls that return, so they don't rule out other panics, or running out of time or memory.

Checked on every write: the quotas of garages, readings and hand counts.

The rules above allow any estimate that's within bounds, so none of them says that the numbers
between hand counts are near the truth, or that a count of one level leaves the total alone.

Only tested:
- On drawn garages of any shape: that a possible design is accepted; that a count is stored for the
  area and time that it names; paging; peaks and hours full; that drivers' cached numbers equal the
  office's; that the order of one instant's counts doesn't change the history; that a discrepancy is
  shared in proportion by the readings in the right direction, and all spread if there are any and
  the history is short; that a count that agrees with the counters leaves the garage's total alone,
  as does a dead ramp if the whole garage is counted too; and that just the lanes that have stopped
  are silent.
- Against a simulated campus whose true occupancy is known: the spreading, peaks, hours full and the
  suspect lanes.
- By examples and simulation: which reason a correction gets, and which lane; the lists of readings
  and counts; who may call each route; that times from 2020 on are accepted, and older stored rows
  are still used; and that acknowledged readings survive crashes.
- On the built server: that drivers who hang up are answered in the end, and that one garage's
  replays and waiting drivers don't hold up another's.

slow/full_garage.sh tries a garage at its limits, and takes three minutes.
