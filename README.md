# Parking lot drift correction

A garage's lane counters miss a few cars, so by Friday they can claim that it holds more cars than it
has spaces. This HTTP service corrects them. Counters post the cars that they see, and now and then an
attendant posts a count made by hand. The service spreads the difference over the traffic since the
previous count, and works out which lanes miss cars.

Drivers can ask it how many spaces are likely to be free. The parking office gets the corrected
history, the peaks, the hours spent full and the suspect lanes. The office can also record a counter's
outage, or correct a capacity.

## Running it
Run these commands in bash, from the top of the project. They build the server, give the office a
token, and start the server. Each line of tokens.txt has a name, a role and a secret token. Role 1 is a
counter, 2 is an attendant and 3 is the office, which may do everything.

    stet build
    OFFICE=$(od -An -N16 -tx1 /dev/urandom | tr -d ' ')
    echo "office 3 $OFFICE" > tokens.txt
    tmp/main &
    curl -s --retry 5 --retry-connrefused 127.0.0.1:8080/healthz; echo  # waits until it has started

It listens on 127.0.0.1:8080 and keeps its data in data/. HOST, PORT, DATA and TOKENS_FILE change
those, and HOSTS lists the names that it answers to. Restart it after you edit the tokens.

This example describes a garage with two levels, and posts one day. The counters leave 40 cars in the
garage that evening, but the attendant sees only 32.

    api() { curl -s -H "Authorization: Bearer $OFFICE" "127.0.0.1:8080/garages/north$1" "${@:2}"; echo; }

    api "" -X PUT --json '{"capacity": 100,
      "areas": [{"id": "lower", "capacity": 60}, {"id": "upper", "capacity": 40}],
      "lanes": [{"id": "in", "from": "outside", "to": "lower"},
                {"id": "out", "from": "lower", "to": "outside"},
                {"id": "up", "from": "lower", "to": "upper"},
                {"id": "down", "from": "upper", "to": "lower"}]}'
    api /counts --json '{"cars": 0, "at": "2026-12-28T06:00:00Z"}'
    api /readings --json '{"readings": [
      {"lane": "in", "at": "2026-12-28T08:00:00Z", "cars": 60},
      {"lane": "up", "at": "2026-12-28T08:05:00Z", "cars": 15},
      {"lane": "out", "at": "2026-12-28T17:00:00Z", "cars": 20}]}'
    api /counts --json '{"cars": 32, "at": "2026-12-28T18:00:00Z"}'

    api /history      # raw 0, 60, 60, 40, 40 and corrected 0, 60, 60, 32, 32
    api /corrections  # the 8 cars too many: -8 at the exit, at 17:00
    api /spaces       # 68 likely free: 43 on the lower level and 25 on the upper

A week later the entrance's counter fails, and sends nonsense. The office records an outage, and ends
it once the counter is repaired.

    api /readings --json '{"readings": [
      {"lane": "in", "at": "2027-01-04T08:30:00Z", "cars": 5000},
      {"lane": "out", "at": "2027-01-04T17:00:00Z", "cars": 20}]}'
    ID=$(api /outages --json '{"lane": "in", "from": "2027-01-04T07:00:00Z"}' | cut -d'"' -f4)
    api /lanes        # in is down
    api /outages/$ID/end --json '{"to": "2027-01-04T10:00:00Z"}'
    api /counts --json '{"cars": 52, "at": "2027-01-04T18:00:00Z"}'

    api /corrections  # -5000 set aside at 08:30. Last week's 60 cars stand in at 08:00, shrunk to 40
    api /report       # hours_down is 3 for the garage and the lower level

The upper level turns out to have 30 spaces, and not the 40 of the drawing. The office sends the same
design again, with the right capacities.

    api "" -X PUT --json '{"capacity": 90,
      "areas": [{"id": "lower", "capacity": 60}, {"id": "upper", "capacity": 30}],
      "lanes": [{"id": "in", "from": "outside", "to": "lower"},
                {"id": "out", "from": "lower", "to": "outside"},
                {"id": "up", "from": "lower", "to": "upper"},
                {"id": "down", "from": "upper", "to": "lower"}]}'
    api /spaces       # 38 likely free, where it was 48: 23 on the lower level and 15 on the upper

That rewrites the past too: the history, the corrections and the report are worked out as if the
garage had always had those capacities. So it's for mending a mistake, and not for closing some spaces
for a while.

Stop the server with `kill $!`. To run the example again, delete data/ first.

## Terms
- An **area** is a part of a garage, such as a level. The garage is an area too, with its own id. An
  area may be `inside` another, and its capacity and occupancy include the areas inside it.
- A **lane** counts cars that go one way, between two areas or to or from `outside`. So a two-way gate
  is two lanes. A lane crosses an area's **edge** if it leads into that area or out of it.
- A **reading** is the cars that a lane counted at one time. The **raw** count adds up the readings,
  and the **corrected** count is the service's estimate of the truth.
- A **stretch** is the time from one hand count of an area to its next. Its **discrepancy** is how far
  that next count is from what the previous one and the counters lead one to expect.
- A hand count or an outage is **standing** unless it has been withdrawn. A withdrawn one stays on its
  list, and affects no number.
- A car is **passing** while it's in an area that has no spaces of its own. For example, where the
  gates lead to the garage itself and each level has a ramp, a car is passing between gate and ramp.
- A **stand-in** is the cars that a lane probably carried during its outage, going by an earlier week.

## Routes
`GET /garages` lists the garages' ids, for anyone. The rest are under `/garages/:garage`.

| Route | Who | What |
|-|-|-|
| `PUT` | office | Describes the garage: its `capacity`, `areas` and `lanes`. Once it has data, only the capacities can change |
| `GET` | anyone | That description |
| `GET /spaces` | anyone | Each area's `likely_free` and whether that's `estimated`, and the time of the `last_reading` |
| `POST /readings` | counter | Up to 5,000 `readings`, each a `lane`, an `at` and `cars` (default 1) |
| `POST /counts` | attendant | A hand count: `cars`, an `area` (default the garage) and `at` (default now) |
| `DELETE /counts/:id` | its attendant | Withdraws a mistaken count, which stays on the list |
| `GET /counts` | attendant | The hand counts |
| `POST /outages` | office | An outage of a `lane`, `from` a time and up to `to`. Without `to`, it's open |
| `POST /outages/:id/end` | office | Closes an open outage at `to` (default now) |
| `DELETE /outages/:id` | office | Withdraws a mistaken outage, which stays on the list |
| `GET /outages` | office | The outages, by `from` |
| `GET /readings` | office | The raw readings |
| `GET /history` | office | An `area`'s `raw` and `corrected` occupancy after each reading, stand-in or count |
| `GET /corrections` | office | Each correction to an `area`, or to one inside it |
| `GET /report` | office | Each area's `peak`, `raw_peak`, `hours_full` and `hours_down`. With `margin=5`, five free spaces count as full |
| `GET /lanes` | office | Each lane's `verdict`, and a suspect's `miss_rate` |

- New capacities get 409 `counts_disagree` if the standing hand counts couldn't be true with them, as
  when a count saw more cars than would now fit. The message has the time of those counts. If one was
  a mistake, withdraw it and send the capacities again.
- The lists and the report take `from` and `to`, in RFC 3339, and leave out `to` itself. The lists
  take a `limit`, of 1,000 by default and 10,000 at most. For the following page, pass the reply's
  `next` as `cursor`, or as `from` for the history and the corrections.
- A reading, a hand count or an outage dated before 2020-01-01T00:00:00Z gets 400 `too_old`, and such
  a reading refuses its whole batch. Queries may name any time. Older ones that are already stored
  are still listed and used, and `from` leaves their years out of a report.
- An outage that overlaps another of its lane gets 409 `overlap`, unless it's just the same. Ending
  one that's withdrawn, or was closed at another time, gets 409.

## How it corrects the history
Every correction is listed separately, with one of these reasons.

| A correction's `reason` | Means |
|-|-|
| `spread` | This reading's share of a discrepancy that a later hand count found |
| `expected` | What a suspect lane has probably missed since it was last checked |
| `bounds` | Cars held back to stay between zero and capacity, or given back |
| `hand_count` | What couldn't be spread, as with an opening count or a car left over from rounding |
| `set_aside` | Cancels what a lane counted during its outage |
| `stand_in` | What a lane probably carried during its outage, going by an earlier week |

Lanes are taken to miss cars and not to invent them. So spreading only adds cars to a lane: to those
out of an area if the counters have too many in it, and to those into it if they have too few.

Counts of one instant can settle an area that nobody counted, as those of the garage and one level do
the other level. That area's next discrepancy is spread only over the traffic since then.

Until the next counter counts a passing car, it's shown wherever there's room, and so can be in a
level's peak and hours full. Where each level has ramps, it's cleared once they've all been counted
without finding it, in any order. So the cars that an exit missed don't pile up.

An area needn't have lanes, as with a few charging bays. Counting it moves cars between it and the rest
of the area around it, whose total changes only as far as it must to fit.

An outage is the remedy for a dead ramp or gate, and for a wild reading. What the lane counted in that
time is set aside, and its readings from exactly seven days earlier stand in, or from up to four weeks
earlier if it was down then too. A hand count may shrink those to nothing or double them, before
anything is spread. While the outage is open, the areas whose edge the lane crosses are `estimated`.

## How it judges lanes
A lane is judged by the last 20 stretches of each area whose edge it crosses. Stretches with an outage
aren't used to find suspects. A lane's `verdict` is the first of these that fits:
- It's `down` while it has an open outage.
- It's `silent` once it has counted no car in the latest three stretches of any one area, and none
  since. So is a gate that's just shut for that long.
- It's `unknown` until three stretches have judged it.
- It's `suspect` if it steadily misses 1% of its cars or more, clearly beyond chance. So is one that's
  **failing**, which means that it missed at least half its cars, and at least 20, in three stretches.
  A miscount that the next count takes back doesn't make a lane failing.
- Otherwise it's `fine`.

A failing lane's `miss_rate` covers all the stretches that judge it. But its `expected` cars go by the
latest in which it counted any, so they stop at the first count after it's mended.

Where several lanes could have missed the cars, and no steady rate explains them, they're put down to
the one whose share of the traffic fell most, compared with when the counts last roughly agreed.

## Limits
### Counters and counts
- An entrance that counts cars twice makes peaks and hours full too high, even after a true count.
- Nobody can know when cars passed a dead gate, so peaks and hours full are unreliable then.
- If the counters stop while a lot is full, its hours full go on growing. Drivers see no free spaces,
  and that isn't marked as `estimated`.
- Two cars that a counter sends as two readings with the same time count as one, and the reply only
  says `repeated`. A counter whose clock has whole seconds has to send one reading with `cars: 2`.
- Counters that report in batches can free spaces in a full lot. If 25 cars are reported in, and then
  25 out, it shows 25 free until it's next counted.
- Cars that drive through a full level are counted twice on the next. In the example's garage with
  `lower` full, 15 on `in` and then 15 on `up` show 15 and 10 free, where 0 and 25 are right.
- A withdrawn count stands again, with a new id, if its attendant's device sends it again.
- If two attendants send the same count, it's the first one's alone, who can withdraw it for both.

### Passing cars, and areas without lanes
- If one car or another is passing all the way from the first level's count to the last, a real car is
  cleared too. A level is then short of it until its next count.
- Counting areas without lanes one by one doesn't correct the total. For that, count the area around
  them.
- A count of an area without lanes can mix up the cars that it moves with any that are passing, until
  the area around it is next counted.

### Outages
- A new outage can shift the history of weeks before. In 33,000 simulated garages with true counts,
  that happened in 65, by up to 29 cars. Where the counts are far from the counters, drivers' numbers
  can then differ from the office's, even after a restart.
- Stand-ins are poor estimates around holidays and clock changes.
- A lane's first week has no stand-ins, and nor has an outage after its first four weeks. So a lot
  whose entrance is down then can show all its spaces as free.
- A wild reading can be set aside but not withdrawn, so it's in the `raw_peak` of every later period.

### Verdicts
- A neighbor may be blamed for a silent lane's cars, so check silent lanes before suspects.
- A good lane can be named if drivers turn from it, or it's shut, just as another begins to fail. So
  can the neighbor of a lane that has been bad from its first day, and has no share to fall from.
- Each stretch's cars go to one lane, so of two exits that fail together just one is named. An entrance
  and an exit that fail together hide each other.
- A stretch in which no lane counted a car across the area's edge usually isn't one of the 20.
- If a neighbor could have missed its cars, a suspect stays one for 20 counts after it gets sharply
  worse. After that, or if it gets only a little worse, the neighbor can take the blame, unless the
  lane is failing.
- Where attendants miscount, a sound lane that's named by chance can stay `suspect` for 20 counts or
  more.
- One wrong count can hide a lane that steadily misses cars for up to 20 counts, unless it's withdrawn.
- Gates that lead to the garage itself are judged only by counts of the whole garage.
- A ramp that was a suspect when its level was last counted stays one, and goes on getting `expected`
  cars, however often the whole garage is counted.
- While one gate's outage is open, the garage's counts find no new suspects.

### Size and speed
- A garage has at most 100,000 spaces, 31 areas inside it, 64 lanes, 5 million readings, 50,000 hand
  counts and 10,000 outages, and there are at most 1,000 garages.
- History is kept for good. So a garage that reaches a quota refuses more from then on, and its signs
  stop following the traffic. At 5,000 readings a day, that takes under three years.
- A garage can't be removed or retired, so a mistyped or rebuilt one stays on the drivers' list.
- Only what was posted is stored. The office's reads work the history out afresh, which takes 0.4 s for
  200,000 readings, and about 15 s and 400 MB for a garage at its limits. With outages the work takes
  about twice as long, and a minute and 1.1 GB if all of 5 million readings stand in four times.
- Drivers' reads take a millisecond or so, but wait for that same work once an hour, and after a hand
  count, a change to an outage or a capacity, or a very late reading. They wait for it twice if the
  garage changed while it was under way, and perhaps more if its capacities did. It goes on if they hang
  up, or get 504 after 30 s, and is done for up to four garages at once.

## What's proved, and what's tested
These are proved of every page of the history and the corrections, for any garage and any stored data
(src/office.stet, src/pages.stet):
- The history has one point for each instant with a reading, a stand-in or a standing hand count, in
  order.
- A point's raw count is the cars counted into the area so far, less those counted out. Each stored
  reading is in it once, even if it's set aside. Stand-ins aren't in it.
- Its corrected count equals each standing hand count of that area and instant. A withdrawn count
  isn't used.
- Its corrected count is between zero and the capacity that the office sent.
- Cars that move between areas don't change the garage's total, and nor do readings that are set
  aside. That's proved of each instant at which nothing else happens, so not of one that also has a
  hand count or traffic at a gate.
- The raw count plus the corrections so far is the corrected count, and the list of corrections has
  just those. That the pages of separate requests fit together is only tested.
- A `spread` correction never takes away a car that its lane counted. That rests on the estimate of a
  reading's missed cars never being negative, which is checked for every reading.
- A reading is set aside just if its lane has an outage at that time. Each stand-in comes from a
  reading that isn't set aside, one to four weeks earlier, with the lane down at that time of each week
  since. None is in the future (src/stand_ins.stet). That just the standing outages are used, and that
  no stand-in is left out, is only tested.

These are proved of what's stored (src/layout.stet, src/readings.stet, src/state.stet and src/state/):
- An accepted garage has just the areas, capacities, nesting and lanes that the office sent.
- Each reading of an accepted batch is stored as it was sent, and isn't added again if it's sent twice.
- No route changes or removes a stored reading, hand count, outage, end of an outage or withdrawal.
- No route adds a reading, a hand count or an outage from before 2020.
- Once a garage has data, no route changes anything in its design but the capacities. That one
  reading, hand count or outage is enough to count as data is only tested.
- A count is refused as a contradiction exactly when no way of parking makes it and the other
  standing counts of its instant true. No route leaves counts that contradict each other.
- Correcting capacities changes nothing that's stored but that garage's design. If the design is
  valid, they're accepted whenever the standing counts could be true with them.
- If nothing was posted in between, the old capacities are accepted again, and all that's stored is
  then as it was. That the old replies come back, and that raw counts never change with a correction,
  is only tested.

Drivers' free spaces are proved to be between zero and the area's capacity. All else about them is
only tested, even that they follow the hand counts and the outages. So are the numbers in the report,
and the lanes' verdicts.

The quotas of garages, readings, hand counts and outages are checked on every write. So is the rule
that a lane's standing outages don't overlap.

The proofs leave some things out:
- They allow any estimate that's within bounds. So they don't say that the numbers between hand
  counts are near the truth, that a car is put on the level that it drove to, or that a count of one
  level leaves the total alone. "Limits", above, has the known cases where the estimates are wrong.
- They trust the store to return what was saved, and stop before a reply is written as JSON.
- They don't rule out a request that fails, as by a panic or by running out of time or memory.

These are only tested:
- On drawn garages of any shape: that a possible design is accepted; that a count is stored for the
  area and time that it names; paging; peaks and hours full; that drivers' cached numbers equal the
  office's; that the order of one instant's counts doesn't change the history; that a discrepancy is
  shared in proportion by the readings in the right direction, and all spread if there are any and
  the history is short; that a count that agrees with the counters leaves the garage's total alone,
  as does a dead ramp if the whole garage is counted too; and that just the lanes that have stopped
  are silent.
- On drawn garages of any shape too: that a reading that's set aside, or has no cars, changes no
  corrected number; and that the next reading changes no area's free spaces by more than its cars.
- On drawn garages with perfect counters: that each car is in the area that its last lane leads to,
  that counting areas without lanes changes the total only as far as it must, and that a later count
  changes nothing before counts that settle every area.
- On drawn garages whose gates lead to the garage itself: that levels which are counted with no traffic
  in between each show their count, and the garage their sum; that with traffic in between, the cars
  that a gate missed earlier are still cleared; that a car that's passing during one count arrives;
  and that with true counts and perfect counters, levels without ramps upset neither the total nor the
  other levels.
- On drawn garages with a bad lane: that just the failing lane is named, with its miss rate and
  expected cars; that miscounts name none; and that missing more cars doesn't clear a suspect. Where
  another lane could have missed them, that's tested with steady traffic and on the campus below.
- On drawn garages with outages: that no corrected number or verdict depends on what a lane counted
  during its outage; that stand-ins take a discrepancy first and in proportion, and are never more
  than doubled; hours down; `down` and `estimated`; and that drivers' numbers equal the office's as
  time passes, though "Limits" has a rare exception.
- On drawn garages whose capacities are corrected: that each count stays with its area, and that the
  history and drivers' numbers use the new capacities at once.
- Against a simulated campus whose true occupancy is known: the spreading, peaks, hours full and the
  suspect lanes, and that an outage brings a dead entrance's or ramp's history nearer the truth.
- By examples and simulation: which reason a correction gets, and which lane; the lists of readings,
  counts and outages; who may call each route; that times from 2020 on are accepted, and older stored
  rows are still used; that acknowledged readings and capacities survive crashes; and that a driver
  never sees a mix of old and new capacities.
- On the built server: that drivers who hang up are answered in the end, and that one garage's
  replays and waiting drivers don't hold up another's.

slow/full_garage.sh tries a garage at its limits, without outages and with them, and takes a
quarter of an hour.

## Finding your way in src/
- main.stet names the modules that have the routes. state.stet has the stored tables and their rules.
- history.stet replays a garage's records. estimates.stet gives it the missed cars that spread.stet
  works out, and ledger.stet makes the numbers obey the rules.
- passing.stet follows a car from a gate to a ramp, and lanes.stet judges the lanes.
- The tests in scenes/ run the whole server, and those in replays/ run just the history.
