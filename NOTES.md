# Notes

## Open questions
SPEC.md is a short brief. These were decided without the owner.
- **May a garage's layout change?** Not once it has a reading or a hand count, since that would
  change what its history means. A rebuilt garage needs a new id.
- **How long is history kept?** For good. A garage that reaches its quota refuses more.
- **Who may do what?** Drivers need no token. Counters, attendants and the office each have one, and
  it's good for every garage, since one office runs them all.
- **Is a hand count ever wrong?** It's taken as the truth until someone withdraws it.

## Rules that must always hold
1. Corrected occupancy matches every hand count exactly.
2. No area ever holds fewer than zero cars, or more than its capacity.
3. Moving between levels never changes a garage's total.
4. Every correction is listed: the raw count plus the corrections so far is the corrected count.
5. A reading or a hand count that was accepted is never changed or lost.
6. A reading that's sent twice is counted once.
