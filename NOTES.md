# Notes

## Open questions
None.

## Rules that must always hold
1. Corrected occupancy matches every standing hand count exactly. So the standing counts of one instant
   can all be true together.
2. No area ever holds fewer than zero cars, or more than its capacity.
3. Moving between levels never changes a garage's total.
4. Every correction is listed: the raw count plus the corrections so far is the corrected count.
5. A reading, a hand count or an outage that was accepted is never changed or lost, except that an
   open outage may be ended once.
6. The raw count moves by just the cars that were counted, and a reading that's sent twice is counted
   once.
7. A `spread` correction never takes away a car that its lane counted.
8. No reading, hand count or outage dated before 2020-01-01T00:00:00Z is added.
9. No corrected number depends on a reading that's set aside by its lane's outage, or that has no cars.
10. A lane's standing outages never overlap.
11. Correcting a capacity changes nothing else that's stored, and no raw count. If nothing was posted
    in between, putting the old capacities back brings back the old answers.
12. A suspect is never cleared by missing more cars, unless another lane could have missed them, as
    with two exits. Then it's kept while it's failing, and for the 20 counts after the drift clearly
    jumped, and otherwise goes by the evidence.
13. Once one instant's counts settle the cars in every area, no later count's discrepancy is put before
    it.
14. Where each level has ramps, cars that a gate missed don't outlast a count of every level.

## Other rules
These add to README.md, and use its terms.

### Garages and callers
- Once a garage has data, even a withdrawn count or outage, a design that differs in more than its
  capacities gets 409. That includes the order of its areas or lanes, and naming the garage in an
  `inside` that was left out. A rebuilt garage needs a new id.
- Raising an area's capacity can get `counts_disagree` too, since it leaves fewer spaces in the rest of
  the area around it. If several instants' counts don't fit, the message has the first.
- The capacities that a correction replaces aren't kept.
- A token is good for every garage.
- Drivers never see old numbers. So while a counter sends a long backlog to a large garage, a sign with
  a short timeout gets no answer.
- A driver who asks just as a garage is given a new design or new capacities may get 503
  `garage_changed`, but never a mix of the old and the new.
- In a report, occupancy stands from one reading or count to the next, and up to the present. A peak's
  time is when it was first reached within the report's period.

### Readings and counts
- A lane has one reading for each instant, and a different one gets 409. One bad reading refuses its
  whole batch.
- Readings and counts may arrive late and in any order. The history is then corrected again, and
  doesn't depend on that order. A time more than a minute ahead of the server's clock is refused.
- A reading from before 2020 gets `too_old` even if it's already stored, so a counter has to leave it
  out of a backlog that it sends again.
- A hand count includes the readings of its own instant. One that's over capacity gets 400, and one
  that contradicts another of the same instant gets 409. One that repeats a standing count is kept once.

### Spreading
- A garage starts empty, unless it's counted before its first traffic. Otherwise an area's first
  discrepancy is spread over all of its traffic so far.
- Readings share a discrepancy in proportion to their cars, whatever the lanes' verdicts.
- One instant's counts settle an area if they and the capacities leave it just one possible number, as
  a count of an empty garage does each level. The first 31 times after a count of its own, its drift up
  to then is spread too, as far as the counts allow. That doesn't end a stretch.
- Where areas share lanes, their discrepancies are spread together, so a new count of one level can
  also change its neighbors' history, and a level's count can change the garage's total. The work of
  that is limited, so in a long history a few cars may be left to be corrected at a count. Later
  counts leave less of it for earlier ones, which can shift cars that no traffic fully explains.
- Where no lane can explain all the counts of one instant, the spreading favors the inner area, or the
  later one in the order of the areas.
- What the counted traffic can't explain is taken to have gone through the lanes that counted
  nothing between the area's two counts, in their own direction and at a steady rate. It's corrected
  at the hand counts made in that time. So where counts show that cars crossed a dead ramp, the
  garage's total stays. With no such lane, it's just corrected at the count.
- Where areas are counted at different times, and in a long history, whatever a short trial of the
  spreading hasn't placed counts as unexplained. So a closed lane beside a very quiet one may take
  some of its share, and a dead ramp may still move the total, above all if only the levels are
  counted.

### Where cars are shown
- A car that a full area has no room for goes to an area inside it that has no lanes. Failing that, it
  stays where it was, or else takes the first free space in the order of the areas. Up to the next hand
  count, what's held back at zero or capacity is given back as soon as cars move and it can be, but
  only for spaces that a later count includes. Elsewhere, as after the last count, a full or an empty
  area is taken as the truth.
- The cars that a count of an area without lanes moves come from, or go to, the own spaces of the area
  around it first, then others without lanes, and then the rest in order. What those can't give or
  hold changes the garage's total too. If the area around it has no lanes either, the same goes for
  the one around that.
- A car stays passing across a count of the garage. It's shown in an area inside the one that it's
  passing through, first in any that has no lanes. If a counter counts out more cars than were passing,
  they come from those areas too. If its area is full it's shown elsewhere, and has parked there once a
  count finds room in its area.
- Clearing a passing car is a `hand_count` correction. The latest cars to come are taken to move on
  first. A count of the area that they're passing through isn't one of a level. Spaces that no lane
  divides make one level, and have to be counted at one instant. If the last level to be counted has no
  ramps, its count just moves the car to another level.
- Until a counter counts a car anywhere in the garage, the count of such a level that has ramps still
  holds when other levels with lanes are counted. A later count of an area around it or inside it ends
  that.

### Verdicts
- An area's first stretch judges no lane. Those with no traffic count only if the area's cars changed
  in them, and it has had no traffic for 20 such stretches, or ever. So an area whose lanes all die
  together keeps its verdicts for 20 counts, and recounts of an idle lot don't silence its lanes.
- The three stretches that make a lane failing may be of different areas, so one bad day can count more
  than once.
- Where one count finds 20 or more cars too many and the area's next finds 20 or more too few, or the
  other way around, the smaller of the two is a miscount. A count can't be too high by more cars than
  it saw.
- A failing lane's missed cars aren't blamed on other lanes, and it takes all the blame that it shared
  with them. But if it has counted nothing in an area's latest three stretches it may just be closed,
  so the stretches in which it counted nothing still count against its neighbors.
- A suspect that has got worse but isn't failing keeps at least the `miss_rate` that it had, even if a
  neighbor gets the `expected` cars.
- A lane is also `silent` if three stretches or more judge it, of any areas, and it counted nothing in
  any of them.
- Being `silent` changes no other lane's verdict or miss rate. After its next car a lane is judged as
  usual, so it's a suspect if cars passed it meanwhile, and may be expected to miss cars again.
- An entrance that counts twice may be blamed on an exit. Lanes whose traffic rises and falls together
  share the blame for a steady drift.
- A stretch includes the instant of the count that ends it. If it overlaps an outage of a lane across
  its area's edge, it isn't used for miss rates, and isn't one of a lane's `stretches` or of the 20
  that are remembered. It can still show a lane to be `silent`, unless that lane had an outage in it.

### Outages
- An outage includes `from` and leaves out `to`. It's open just while it has no `to`, even if one of
  its times is still a few seconds ahead.
- The same outage again is kept once. It's compared with each standing outage as that is now, so an
  open one that's sent again after it was ended gets 409 `overlap`. A withdrawn one can be recorded
  afresh, and still counts toward the quota.
- Ending an outage checks the time first, so a bad `to` gets 400 even if the outage is closed. The
  list's `from` and `to` choose outages by their own `from`.
- Readings are set aside whenever they arrive. They keep their points in the history, and still count
  for `last_reading`.
- A stand-in of no cars has a point in the history, but no correction.
- The stand-ins that crossed an area's edge since its previous count, in either direction, share its
  discrepancy in proportion to their cars. In spreading what's left they aren't counted traffic, and
  they get no `expected` cars.
- Where areas share lanes, stand-ins take only what suits all of their counts. So if the garage's
  count agrees with an entrance's stand-ins, a level's discrepancy goes to its ramps. The cars that a
  garage opened with are placed first, with the stand-ins at their usual size.
