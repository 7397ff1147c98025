# Reviews

Since these were written, bugs 1 and 2 of the first review and all three of the second have been fixed.
So have the repaired entrance that filled the signs and, unless it was bad from its first day, the
nearly dead exit whose neighbor took the blame. The other findings stand.

## 2027-01-07, of b958cc7
Three bugs, all in the estimates. No lost data, panic or way around the roles was found.

Tried on the built server:
- 24,000 drawn garages with outages, late readings and corrected capacities, comparing drivers with
  the office, pages with whole lists, and set-aside readings with never sending them. Then 43,000
  two-level garages, before and after a new outage, and a month of traffic with known miss rates.
- Every route with every role and with none, odd JSON, times and queries, repeats, 16 callers at once,
  and drivers asking while capacities change.
- A kill during writes, a second server on the same data, data behind a link, and each file cut short.
- slow/full_garage.sh, 64 lanes that move together, and 31 nested areas with 50,000 counts.

Below, "README's garage" is that of its example: 100 spaces, with `lower` 60 and `upper` 40. Times are
UTC, on 4 January 2027 unless a date is given. Counts are of the whole garage unless they name an area.

### Bug 1: with a gate that leads to the garage itself, cars are put on the wrong level
Input: README's areas, with the lanes `in` (outside to the garage), `out` (back), `up` (the garage to
`upper`), `down` (back), and a like pair for `lower`. The design is accepted. It's counted 0 at 06:00.
From 08:00, 40 cars come a minute apart, and each is counted by `in`, and by `up` 20 s later.

Right: `upper` is full and `lower` is empty. No counter missed a car, no level is over capacity, and
the raw counts say just that.

Got: drivers see 40 free in `upper` and 20 in `lower`, with no warning. The report gives `upper` a peak
of 0 and no hours full, and `lower` a peak of 40. A later count repairs the past, but the traffic after
it goes wrong again, so drivers hardly ever see the right levels. Leaving is wrong too: with `upper`
counted 40 and 30 cars in `lower`, 25 go by `down` and then `out`. Drivers see 0 free in `upper` and 55
in `lower`, where 25 and 30 are right.

NOTES.md's rule for a car that a full area has no room for allows this. But here it holds for every
car, and the ramps' counters have no effect on the signs.

### Bug 2: a count invents cars in a time that earlier counts had already confirmed
Input: README's garage is counted 0 at 06:00. `in` has 60 at 08:00, `up` 20 at 09:00 and `out` 5 at
10:00. At 12:00 the garage is counted 55 and `upper` 20. Both agree with the counters, and there are no
corrections. Then the exit's counter dies, and at 18:00 `lower` is counted 0.

Right: the morning stays as it was, and 35 cars are taken off at 18:00. NOTES.md says that what no
traffic explains is "just corrected at the count". `upper` has a peak of 20 and no hours full. The
program answers so if the 18:00 counts are of the garage and `upper`, at 20 each.

Got: it takes off the 35 at 18:00, but also spreads 28 cars on `up` at 09:00 and 7 on `out` at 10:00,
and undoes those at 12:00. The report gives `upper` a peak of 40 and 3 hours full. Recording the exit's
outage from 13:00 to 18:00 doesn't help, and nor does counting both levels at 06:00.

### Bug 3: a new outage changes the history of weeks before, and drivers then disagree with the office
Input: README's garage, with capacities of 1,000, 600 and 400.
- 14 December 2026: counted 0 at 06:00. `in` has 90 at 08:00, `up` 40 at 09:00, `down` 50 at 16:00 and
  `out` 80 at 17:00. `lower` is counted 80 at 18:00.
- 21 December: `down` has an outage from 00:00 to 20:00. `in` has 230 at 08:00, `up` 40 at 09:00 and
  `out` 30 at 17:00. `upper` is counted 190 at 12:00, and `lower` 180 at 18:00.
- `out` has 1, a week and ten minutes before now. The history ends at 310 cars, with 131 in `upper`,
  and drivers see 690 and 269 free, which agrees.
- Now record an open outage of `out`, from 15 minutes ago.

Right: one stand-in car leaves `lower`. No count follows it, so December stays as it was. The history
ends at 309 and 131, and drivers see 691 and 269 free.

Got: December changes, and the garage's peak goes from 350 to 345. The history ends at 297 and 119,
which means 703 and 281 free, while drivers see 691 and 269, also after a restart. README.md says that
drivers' numbers equal the office's.

It's rare, and the counts above are far from the counters. With true counts and counters that miss at
most 10%, the past changed in 65 of 33,000 garages, by up to 29 cars, and drivers still agreed.

### For the owner to decide
README.md or NOTES.md gives each of these, and each could hurt a user.
- A lot that was once counted at 210 can't be corrected to 200 spaces until that count is withdrawn,
  though the ticket lets any capacity go down. The capacities that a correction replaces aren't kept.
- A garage that has 5 million readings or 50,000 counts refuses more for good, so its signs stop
  following the traffic. At 5,000 readings a day, that's under three years.
- Two cars that a counter sends as two readings with the same time count as one. A counter whose clock
  has whole seconds could lose cars so, and the reply only says `repeated`.
- Cars that pass through a full level are counted twice on the next. With `lower` full, 15 on `in` and
  then 15 on `up` show 15 free in `lower` and 10 in `upper`, where 0 and 25 are right.
- An entrance that counts twice makes a lot of 100 that held 60 cars full for 9 hours, even after a
  true count.
- If the counters stop while a lot is full, its hours full grow without end, and drivers see none
  free, with `estimated` false.
- An outage in a lane's first week has no stand-ins. With its entrance down, a lot that held 60 cars
  showed all its spaces free, though `estimated`.
- A wild reading can be set aside but not withdrawn, so it's in the `raw_peak` of every later period.

## 2027-01-07, second review, of e41dbb7
Three more bugs: two in the lanes' verdicts, and one in a garage's total. The code is that of the
review above, so its bugs still stand. No lost data, panic or way around the roles was found.

Tried on the built server, where that review didn't look:
- Verdicts, night by night, for lanes that go bad, get worse, drop out or are repaired, at miss rates
  from 5% to 100%.
- 400 simulated garages of two to five levels against their true occupancy, with attendants who
  miscount or go from level to level, and with outages of up to four lanes at once.
- 4,000 drawn garages with up to 20 nested areas, readings of 100,000 cars, and times that are a
  microsecond or years apart.
- A year with a million readings, read page by page, and 40 reports at once beside a counter and a
  driver.
- Data saved by the first release (191d67a), with rows from before 2020, then upgraded and offered to
  that release again. Writes that the disk refuses, and idempotency keys across callers and garages.

Below, "the lot" has 150 spaces, an entrance `in` and an exit `out`. From 2 November 2026, 100 cars come
each day at 08:00 and leave at 17:00. It's rightly counted 0 at 22:00 each night, from the 1st. Times
are UTC.

### Bug 1: a lane that starts to miss most of its cars is `fine` for 19 counts, even if it was a suspect
Input: in the lot, `out` counts 90 a day for 20 days, and is `suspect` at 0.1. From 22 November it
counts just 10 a day.

Right: it stays `suspect`. It has missed at least 10% of its cars in every stretch, and NOTES.md says
that a lane is `suspect` "if it misses at least 1% of its cars, clearly beyond chance".

Got: it's `fine` after the first such night, and after each of the next 18. It's `suspect` again only
at the 20th count.

A lane that was perfect fares no better, and the worse it fails, the later it's named. That takes 7
counts if it misses 5%, 12 if it misses half, and 20 if it misses 90%. Random traffic gives much the
same. With weekly counts, that's over four months.

Drivers get no `expected` cars meanwhile. Let `in` count all 100 for 20 days, and then 10 a day. On
11 December, after 19 counts that each put 90 cars on `in`, both lanes are `fine`. That morning drivers
see 140 free, with `estimated` false, where 50 is right.

### Bug 2: a counter that's dead on two days in three is always `fine`
Input: in the lot, `out` counts all 100 cars on 2 November and every third day after it, and sends
nothing on the other days. That goes on for 40 days.

Right: `suspect`, by the same rule. It misses two thirds of its cars, and on each of those nights the
counters have 100 cars too many, which only the exit can have missed.

Got: both lanes are `fine` at every count once they're judged, and `out` is never `suspect` or `silent`.
It's the same for `in`, for a counter that's dead every second or fifth day, and in ten runs of ten with
random traffic. Unlike bug 1, it doesn't pass with time.

### Bug 3: counting an area that has no lanes of its own adds its cars to the garage a second time
Input: a garage of 100 has an area `ev` of 20 spaces. Its only lanes are `in` (outside to the garage)
and `out` (back). The design is accepted. On 4 January 2027 it's counted 0 at 06:00, `in` has 80 at
08:00, and it's counted 80 at 12:00. `ev` is counted 20 at 12:05, and `out` has 80 at 17:00.

Right: the garage holds 80 until 17:00, and is never full. The cars in `ev` came through `in`, and were
among the 80 that were counted five minutes before. SPEC.md says that moving between levels never
changes the total. The program answers so if the design also has lanes to and from `ev` that never
count a car.

Got: the total goes to 100 at 12:05, and drivers see none free, where 20 is right. The report has a
peak of 100 and 4.9 hours full. After 17:00 the empty garage still holds 20.

NOTES.md allows this ("With no such lane, it's just corrected at the count"). But every count and
reading here is true, and bays without a counter of their own are ordinary.

### For the owner to decide
These are beside the list above. Each follows from README.md or NOTES.md, and each could hurt a user.
- A good lane can take all the blame for a nearly dead one whose traffic moves with its own. Two exits
  carry 200 cars a day each, and `east` counts 20. `west` is `suspect` at 0.473, and `east` is `fine`.
  NOTES.md says that they share the blame.
- The office can't say that a lane was repaired. After 20 days in which the lot's `in` counted 10 of
  100, it's mended, and its next 17 cars show all 150 spaces as taken.
- A ramp that was a suspect when its level was last counted stays one, and goes on getting `expected`
  cars. That was still so after 56 days of perfect counting, with the garage counted each night.
- While one gate's outage is open, the garage's counts find no new suspects. An exit that then missed
  30% for 55 days was still `fine`.
- One wrong count hides a suspect for 20 counts, unless it's withdrawn. A count of 50 in the empty lot
  made an exit that misses 10% `fine`.
- A withdrawn count stands again if its attendant's device sends it again. And if two attendants send
  the same count, it's the first one's alone, who can withdraw it for both.
- Counters that report in batches free spaces in a full lot. With 100 of 100 taken, 25 on `in` and then
  25 on `out` two seconds later show 25 free, though both counters are perfect.
- A garage can't be removed or retired, so a mistyped or rebuilt one stays on the drivers' list.
