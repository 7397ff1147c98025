# Reviews

## 2027-01-07, of b958cc7
Three bugs, all in the estimates. No lost data, panic or way around the roles was found.

Tried on the built server:
- 24,000 drawn garages with outages, late readings and corrected capacities, comparing drivers with
  the office, pages with whole lists, and set-aside readings with never sending them. Then 43,000
  two-level garages, before and after a new outage, and a month of traffic with known miss rates.
- Every route with every role and with none, odd JSON, times and queries, repeats, 16 callers at once,
  and drivers asking while capacities change.
- A kill during writes, a second server on the same data, data behind a link, and each file cut short.
- slow/full_garage.sh, 64 lanes that move together, and 31 nested areas with 50,000 counts.

Below, "README's garage" is that of its example: 100 spaces, with `lower` 60 and `upper` 40. Times are
UTC, on 4 January 2027 unless a date is given. Counts are of the whole garage unless they name an area.

### Bug 1: with a gate that leads to the garage itself, cars are put on the wrong level
Input: README's areas, with the lanes `in` (outside to the garage), `out` (back), `up` (the garage to
`upper`), `down` (back), and a like pair for `lower`. The design is accepted. It's counted 0 at 06:00.
From 08:00, 40 cars come a minute apart, and each is counted by `in`, and by `up` 20 s later.

Right: `upper` is full and `lower` is empty. No counter missed a car, no level is over capacity, and
the raw counts say just that.

Got: drivers see 40 free in `upper` and 20 in `lower`, with no warning. The report gives `upper` a peak
of 0 and no hours full, and `lower` a peak of 40. A later count repairs the past, but the traffic after
it goes wrong again, so drivers hardly ever see the right levels. Leaving is wrong too: with `upper`
counted 40 and 30 cars in `lower`, 25 go by `down` and then `out`. Drivers see 0 free in `upper` and 55
in `lower`, where 25 and 30 are right.

NOTES.md's rule for a car that a full area has no room for allows this. But here it holds for every
car, and the ramps' counters have no effect on the signs.

### Bug 2: a count invents cars in a time that earlier counts had already confirmed
Input: README's garage is counted 0 at 06:00. `in` has 60 at 08:00, `up` 20 at 09:00 and `out` 5 at
10:00. At 12:00 the garage is counted 55 and `upper` 20. Both agree with the counters, and there are no
corrections. Then the exit's counter dies, and at 18:00 `lower` is counted 0.

Right: the morning stays as it was, and 35 cars are taken off at 18:00. NOTES.md says that what no
traffic explains is "just corrected at the count". `upper` has a peak of 20 and no hours full. The
program answers so if the 18:00 counts are of the garage and `upper`, at 20 each.

Got: it takes off the 35 at 18:00, but also spreads 28 cars on `up` at 09:00 and 7 on `out` at 10:00,
and undoes those at 12:00. The report gives `upper` a peak of 40 and 3 hours full. Recording the exit's
outage from 13:00 to 18:00 doesn't help, and nor does counting both levels at 06:00.

### Bug 3: a new outage changes the history of weeks before, and drivers then disagree with the office
Input: README's garage, with capacities of 1,000, 600 and 400.
- 14 December 2026: counted 0 at 06:00. `in` has 90 at 08:00, `up` 40 at 09:00, `down` 50 at 16:00 and
  `out` 80 at 17:00. `lower` is counted 80 at 18:00.
- 21 December: `down` has an outage from 00:00 to 20:00. `in` has 230 at 08:00, `up` 40 at 09:00 and
  `out` 30 at 17:00. `upper` is counted 190 at 12:00, and `lower` 180 at 18:00.
- `out` has 1, a week and ten minutes before now. The history ends at 310 cars, with 131 in `upper`,
  and drivers see 690 and 269 free, which agrees.
- Now record an open outage of `out`, from 15 minutes ago.

Right: one stand-in car leaves `lower`. No count follows it, so December stays as it was. The history
ends at 309 and 131, and drivers see 691 and 269 free.

Got: December changes, and the garage's peak goes from 350 to 345. The history ends at 297 and 119,
which means 703 and 281 free, while drivers see 691 and 269, also after a restart. README.md says that
drivers' numbers equal the office's.

It's rare, and the counts above are far from the counters. With true counts and counters that miss at
most 10%, the past changed in 65 of 33,000 garages, by up to 29 cars, and drivers still agreed.

### For the owner to decide
README.md or NOTES.md gives each of these, and each could hurt a user.
- A lot that was once counted at 210 can't be corrected to 200 spaces until that count is withdrawn,
  though the ticket lets any capacity go down. The capacities that a correction replaces aren't kept.
- A garage that has 5 million readings or 50,000 counts refuses more for good, so its signs stop
  following the traffic. At 5,000 readings a day, that's under three years.
- Two cars that a counter sends as two readings with the same time count as one. A counter whose clock
  has whole seconds could lose cars so, and the reply only says `repeated`.
- Cars that pass through a full level are counted twice on the next. With `lower` full, 15 on `in` and
  then 15 on `up` show 15 free in `lower` and 10 in `upper`, where 0 and 25 are right.
- An entrance that counts twice makes a lot of 100 that held 60 cars full for 9 hours, even after a
  true count.
- If the counters stop while a lot is full, its hours full grow without end, and drivers see none
  free, with `estimated` false.
- An outage in a lane's first week has no stand-ins. With its entrance down, a lot that held 60 cars
  showed all its spaces free, though `estimated`.
- A wild reading can be set aside but not withdrawn, so it's in the `raw_peak` of every later period.
