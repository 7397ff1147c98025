# Notes

## Open questions
None.

## Rules that must always hold
1. Corrected occupancy matches every hand count exactly.
2. No area ever holds fewer than zero cars, or more than its capacity.
3. Moving between levels never changes a garage's total.
4. Every correction is listed: the raw count plus the corrections so far is the corrected count.
5. A reading, a hand count or an outage that was accepted is never changed or lost, except that an
   open outage may be ended once.
6. A reading that's sent twice is counted once.
7. The raw count moves by just the cars that were counted.
8. The standing hand counts of one instant can all be true together.
9. A `spread` correction never takes away a car that its lane counted.
10. No reading, hand count or outage dated before 2020-01-01T00:00:00Z is added. Those already stored
    stay.
11. No corrected number depends on what a lane counted during its outage.
12. A lane's standing outages never overlap.
13. A garage with no standing outage gets the numbers that it would if it had never had one, as fast.
14. Correcting a capacity changes no raw count, and adds, changes or withdraws no reading, hand count
    or outage.
15. If nothing was posted in between, putting the old capacities back brings back the old answers.
16. A suspect is never cleared by missing more cars, unless another lane could have missed them, as
    with two exits. Then it's kept while it's failing, and for the 20 counts after the drift clearly
    jumped, and otherwise goes by the evidence.
17. Once one instant's counts settle the cars in every area, no later count's discrepancy is put before
    it.
18. Where each level has ramps, cars that a gate missed don't outlast a count of every level.
19. A reading that's set aside, or has no cars, moves none.

## Other rules
- Once a garage has a reading, a hand count or an outage, even a withdrawn one, only its capacities
  can change, and they apply to its whole history. Any other difference gets 409, even the order of
  its areas or lanes, or naming the garage in an `inside` that was left out. A rebuilt garage needs a
  new id.
- New capacities get 409 `counts_disagree` if the standing hand counts of some instant couldn't all be
  true with them, and the message has the first such time. Raising an area's capacity can do that too,
  since it leaves fewer spaces in the rest of the area around it. The office has to withdraw such a
  count first. Withdrawn counts don't matter.
- The capacities that a correction replaces aren't kept.
- History is kept for good. A garage that reaches its quota refuses more.
- Drivers need no token. Any other token is good for every garage.
- A hand count is taken as the truth until it's withdrawn.
- A lane has one reading for each instant, so two cars at once are one reading with `cars: 2`. The
  same one again is ignored, and a different one gets 409. One bad reading refuses its whole batch.
- Readings and counts may arrive late and in any order, and the history is then corrected again. A
  time more than a minute ahead of the server's clock is refused.
- A reading can't be withdrawn. One from before 2020 gets `too_old` even if it's already stored, so a
  counter has to leave it out of a backlog that it sends again.
- Drivers never see old numbers. They wait for the history to be worked out again, so while a counter
  sends a long backlog to a large garage, a sign with a short timeout gets no answer.
- A driver who asks just as a garage is given a new design or new capacities may get 503
  `garage_changed`, but never a mix of the old and the new.
- A hand count includes the readings of its own instant. One that's over capacity gets 400, and one
  that contradicts another of the same instant gets 409. The same count again is kept once.
- A garage starts empty, unless it's counted before its first traffic. Otherwise an area's first
  discrepancy is spread over all of its traffic so far.
- Where the counters have too many cars in an area, the discrepancy goes to the lanes out of it, and
  where they have too few, to the lanes into it. Their readings since the previous count share it in
  proportion to their cars, whatever the lanes' verdicts.
- One instant's counts settle an area if they and the capacities leave it just one possible number, as
  a count of an empty garage does each level. For the spreading that's the area's previous count. The
  first 31 times after a count of its own, its drift up to then is spread too, as far as the counts
  allow. It doesn't end a stretch that judges a lane.
- Where areas share lanes, their discrepancies are spread together, so a new count of one level can
  also change its neighbors' history, and a level's count can change the garage's total. The work of
  that is limited, so in a long history a few cars may be left to be corrected at a count. Later
  counts leave less of it for earlier ones, which can shift cars that no traffic fully explains.
- What the counted traffic can't explain is taken to have gone through the lanes that counted
  nothing between the area's two counts, in their own direction and at a steady rate. It's corrected
  at the hand counts made in that time. So where counts show that cars crossed a dead ramp, the
  garage's total stays. With no such lane, it's just corrected at the count.
- A count of an area without lanes moves cars between it and the rest of the area around it: first
  that area's own spaces, then others without lanes, and then the rest in order. What those can't give
  or hold changes that area's total, and the garage's. If it has no lanes either, the same goes for
  the area around it.
- Where areas are counted at different times, and in a long history, whatever a short trial of the
  spreading hasn't placed counts as unexplained. So a closed lane beside a very quiet one may take
  some of its share, and a dead ramp may still move the total, above all if only the levels are
  counted.
- The history doesn't depend on the order of arrival. Where no lane can explain all the counts of one
  instant, the spreading favors the inner area, or the later one in the order of the areas.
- A car in an area with no spaces of its own is passing through, until a counter counts it out, even
  across a count of the garage. Meanwhile it's shown in an area inside that one, first in any that has
  no lanes. If a counter counts out more cars than were passing, they come from those areas too.
  If its area is full it's shown elsewhere, and has parked there once a count finds room in its area.
- A passing car is cleared, as a `hand_count` correction, once every level of that area has been
  counted since it came. The latest cars to come are taken to move on first. A count of the area itself
  isn't one of its levels. Spaces that no lane divides make one level, and have to be counted at one
  instant. If the last to be counted has no ramps, its count just moves the car to another level.
- Until a counter counts a car anywhere in the garage, such a level's count still holds when other
  levels with lanes are counted. A later count of an area around it or inside it ends that.
- A car that a full area has no room for goes to an area inside it that has no lanes. Failing that, it
  stays where it was, or else takes the first free space in the order of the areas. Up to the next hand
  count, what's held back at zero or capacity is given back as soon as cars move and it can be, but
  only for spaces that a later count includes. Elsewhere, as after the last count, a full or an empty
  area is taken as the truth.
- A lane is judged by the last 20 stretches between counts of each area whose edge it crosses,
  leaving out the first. Those with no traffic count only if the area's cars changed in them, and it
  has had no traffic for 20 such stretches, or ever. The lane is `unknown` until there are three, and
  `silent` if it counted nothing in them. It's `suspect` if it misses at least 1% of its cars, clearly
  beyond chance, or if it's failing, and otherwise `fine`.
- A lane is failing if it missed at least half its cars, and at least 20, in three of those stretches.
  They may be of different areas, so one bad day can count more than once.
- Where one count finds 20 or more cars too many and the area's next finds 20 or more too few, or the
  other way around, the smaller of the two is a miscount, and doesn't make a lane failing. A count
  can't be too high by more cars than it saw.
- A failing lane's missed cars aren't blamed on other lanes, and it takes all the blame that it shared
  with them. But if it has counted nothing in an area's latest three stretches it may just be closed,
  so the stretches in which it counted nothing still count against its neighbors.
- A suspect that has got worse but isn't failing keeps at least the `miss_rate` that it had, even if a
  neighbor gets the `expected` cars.
- So an area whose lanes all die together keeps its verdicts for 20 counts, and recounts of an idle
  lot don't silence its lanes.
- A lane is also `silent` if it counted no car in the latest three of those stretches in any one area,
  and none since. That changes no other lane's verdict or miss rate. After its next car it's judged
  as above, so it's a suspect if cars passed it meanwhile, and may be expected to miss cars again.
- Lanes are assumed to miss cars and not to invent them, so an entrance that counts twice may be
  blamed on an exit. Lanes whose traffic rises and falls together share the blame for a steady
  drift, and a silent lane's cars may be blamed on others.
- Occupancy stands from one reading or count to the next, so hours full run on to the present if the
  counters fall silent. A peak's time is when it was first reached within the report's period.

### Outages
- An outage includes `from` and leaves out `to`. It's open, and its lane is `down`, just while it has
  no `to`, even if one of its times is still a few seconds ahead.
- The same outage again is kept once. It's compared with each standing outage as that is now, so an
  open one that's sent again after it was ended gets 409 `overlap`. A withdrawn one can be recorded
  afresh, and still counts toward the quota.
- Ending an outage checks the time first, so a bad `to` gets 400 even if the outage is closed. The
  list's `from` and `to` choose outages by their own `from`.
- A lane's readings during its outage are set aside, whenever they arrive. They keep their points in
  the history, and still count for `last_reading`. The rest is worked out as if they hadn't been sent.
- The lane's readings from exactly seven days earlier stand in, up to the present. Where that time
  was in an outage of the lane too, it's another week back, four weeks at most. A stand-in of no cars
  has a point in the history, but no correction.
- A discrepancy goes first to the stand-ins that crossed the area's edge since its previous count, in
  either direction and in proportion to their cars. Each may shrink to nothing or grow to double.
  What's left is spread as above, where stand-ins aren't counted traffic and get no `expected` cars.
- Where areas share lanes, stand-ins take only what suits all of their counts. So if the garage's
  count agrees with an entrance's stand-ins, a level's discrepancy goes to its ramps. The cars that a
  garage opened with are placed first, with the stand-ins at their usual size.
- A stretch includes the instant of the count that ends it. If it overlaps an outage of a lane across
  its area's edge, it isn't used to find suspects or miss rates, and isn't one of a lane's
  `stretches` or of the 20 that are remembered. It can still show a lane to be `silent`, unless that
  lane had an outage in it.
