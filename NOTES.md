# Notes

## Open questions
SPEC.md is a short brief, so these were decided without the owner.
- **Does a garage's withdrawal free a run that it was already awarded?** We say no, since the two messages may have crossed. Only a refusal that names the award frees it. A withdrawal flags the award, until the garage confirms or refuses it.
- **Should awards go out one at a time?** We send them together, because the dispatcher has minutes. So a refused run may find that its second choice has gone to another run. Taking the fewest options first is a rule of thumb, and may leave a gap that a full search would fill.
- **Who knows the travel times?** We take them from the dispatcher's own table, and not from the bids, since one driver may be offered by two garages. Getting from a garage to a first run, rest breaks and legal hours are left to the garage that confirms.
- **Do all garages use the same codes for drivers and buses?** We take it that they do. One driver under two codes looks like two drivers.

## Rules that must always hold
1. No driver or bus is awarded runs that overlap, counting the time to travel between them.
2. No run is in the hands of two garages at once.
3. A run counts as covered only after its winner has confirmed.
4. An unanswered award stays with its garage, and is flagged, until that garage answers or the dispatcher settles it. That holds after a crash too.
5. A bid that came late, or was withdrawn, never wins.
6. The run with the fewest options is awarded first, to its cheapest bid.
7. Every run that was offered is in the report, and every gap says why.
