# Notes

## Open questions
None.

## Rules that must always hold
1. No driver or bus is awarded runs that overlap, counting the time to travel between them.
2. No run is in the hands of two garages at once.
3. A run counts as covered only after its winner has confirmed.
4. An unanswered award stays with its garage, and is flagged, until that garage answers or the dispatcher settles it. That holds after a crash too.
5. A bid that came late, or was withdrawn, never wins.
6. The run with the fewest options is awarded first, to its cheapest bid. Only `assign` awards a run without a bid.
7. Every run that was offered is in the report, and every gap says why.
8. Once it's saved that an award was given back and then confirmed, it stays flagged until the dispatcher releases it, across sessions and crashes.
9. Once a garage's refusal of its own award has been read and saved, that award never counts as cover again unless the dispatcher confirms it.
10. In one session, no garage is awarded the same run more than three times.
11. No new award takes its driver over the limit on work or spread, or leaves too little rest around its run, whichever garages and sessions gave them their other runs.
12. No new award clashes with its driver's rostered duty.
13. A bid that fits its driver's duties and limits is never turned down because of them.
14. When `assign` exits with 0, it has saved exactly one new award, confirmed, with the run, garage, driver, bus and cost that the dispatcher gave.
15. An `assign` that's turned down changes no award.
16. An award that's `possibly refused` never counts as cover, and keeps its run from other garages.
17. Duties or awards behind a broken link are never taken to be none.
18. No new award's saving begins after Ctrl-C has arrived.

## Other rules
These are the ones that neither SPEC.md nor README.md gives.

### Bids and awards
- A bid is late if it's read after bidding has closed, even if it was waiting in the pipe while this program was suspended. A second bid with the same run, driver and bus replaces the first, unless it's late.
- Late and withdrawn bids for the runs on offer count toward a garage's 100,000. Each further bid is an ignored line, but the garage can still replace or withdraw a kept bid, win and answer.
- Options are counted again after each award. A tie between runs goes to the earlier start, and then the first code. A tie between bids goes to the first garage, driver and bus by code.
- A round's awards are saved and sent together, so a signal stops all or none of them, and a refused run may find that its second choice has gone to another run. Fewest options first is a rule of thumb, and may leave a gap that a full search would fill.
- A session calls for bids once, has no overall time limit, and ends as soon as no answer is due. A late answer counts until the planners have exited, but a run that's refused while they exit is a gap.
- If every run in the file is held, `offer` starts no planner, so it can't hear a change of mind. It refuses to start if the file changes the times or places of a held run. It doesn't check whether a run's start has passed.

### Answers
- In its own session, a held award follows its garage's latest confirmation, refusal or withdrawal, even if it's flagged. In a later session, an answer that README.md's statuses don't cover is ignored with a warning.
- A confirmation after a refusal replaces the refusal's reason, even in a gap, but the refusal still counts toward the garage's three for that run. Confirming the award again isn't an ignored line.

### Travel and hours
- All garages use the same codes for drivers and buses. One driver under two codes looks like two drivers.
- A driver or a bus needs time to travel between every two of its runs, even with a third between them. That comes from the desk's table, and never from the bids. Getting from a garage to a first run, breaks within a day, and any rule on hours but the desk's three limits are left to the garage that confirms.
- An award stands, and can still be confirmed, whatever the travel times, limits or rosters become. `hours` doesn't show whether it clashes with a duty that was rostered later.
- Work and spread go by the written times. Time that's in two overlapping duties counts twice as work, and so does an award that's also written in the roster. Travel isn't taken out of rest.
- A driver who's over the limit on work or spread wins nothing more that day, even a run that wouldn't widen the spread. Too little rest around another piece doesn't stop a run that has enough.
- When the machine's clocks change, travel and rest have to fit both by clock time and by the time since 12 hours before noon. So two days count as 24 hours apart, and also as 23 or 25, which may cost a usable bid. The hour that's skipped never counts as travel or rest. When a time such as 01:30 comes twice, runs are taken in the order that their times are written.

### The report
- It has all of the day's held or flagged awards, but only the gaps among the runs that were just offered.
- A bid that was late or withdrawn has that as its reason in a gap. Any other that never won has the first of these: its garage's three refusals, a clash with an award, a duty, work, spread, rest, its planner's exit, and its garage's silence. The duty that's named is the first row that clashes, in the day's own roster and then the others by date.
- A line that can't be read or is too long counts as an ignored line, even if it flagged an award. A warning doesn't by itself change the exit code.

### `assign`
- It never replaces or confirms an award that holds its run, even one with the same garage, driver and bus, and it names that award. Otherwise its reason for turning a driver or a bus down is the one that a bid would get in a gap.
- Its COST is digits, with at most two after a point. So 1.500, 1e2 and +5 are refused.
- If it has saved its award but can't print it, it says so on standard error and exits with 0.

### The desk's files
- A command that would change the ledger waits 2s for another to finish, and then fails. `awards` never waits, and shows an award that's still being waited for as unanswered.
- `awards` reads just its own day of the ledger. The other commands, even `confirm` and `release`, also read the three on each side. A day whose file is a working link can be read, but a command fails when it comes to save it.
- Rosters are read once, as a command starts, and `awards`, `confirm` and `release` don't read them. An empty file, or a link out of the desk's folder, is a roster that can't be read.
- A planner isn't started if its log can't be opened. It goes on if the log is cut at 1 MiB, which its garage's last warning says, or if a write to the log fails, which loses those bytes with no warning.
- A desk belongs to one Unix user, since the planners' logs are private.
