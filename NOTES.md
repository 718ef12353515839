# Notes

## Open questions
None.

## Rules that must always hold
1. No driver or bus is awarded runs that overlap, counting the time to travel between them.
2. No run is in the hands of two garages at once.
3. A run counts as covered only after its winner has confirmed.
4. An unanswered award stays with its garage, and is flagged, until that garage answers or the dispatcher settles it. That holds after a crash too.
5. A bid that came late, or was withdrawn, never wins.
6. The run with the fewest options is awarded first, to its cheapest bid. Only `assign` awards a run without a bid.
7. Every run that was offered is in the report, and every gap says why.
8. Once it's saved that an award was given back and then confirmed, it stays flagged until the dispatcher releases it, across sessions and crashes.
9. Once a garage's refusal of its own award has been read and saved, that award never counts as cover again unless the dispatcher confirms it.
10. In one session, no garage is awarded the same run more than three times.
11. No new award takes its driver over the limit on work or spread, or leaves too little rest around its run, whichever garages and sessions gave them their other runs.
12. No new award clashes with its driver's rostered duty.
13. A bid that fits its driver's duties and limits is never turned down because of them.
14. When `assign` exits with 0, it has saved exactly one new award, confirmed, with the run, garage, driver, bus and cost that the dispatcher gave.
15. An `assign` that's turned down changes no award.
16. An award that's `possibly refused` never counts as cover, and keeps its run from other garages.
17. Duties or awards behind a broken link are never taken to be none.
18. No new award's saving begins after Ctrl-C has arrived.

## Other rules
- A withdrawal doesn't free a run that was already awarded, since the two messages may have crossed. Only a refusal that names the award does. A withdrawal flags the award, until the garage confirms or refuses it.
- Awards go out together. So a refused run may find that its second choice has gone to another run. Taking the fewest options first is a rule of thumb, and may leave a gap that a full search would fill.
- Travel times come from the dispatcher's own table, and not from the bids. Getting from a garage to a first run, breaks within a day, and any rule on hours but the desk's three limits are left to the garage that confirms.
- All garages use the same codes for drivers and buses. One driver under two codes looks like two drivers.
- On the night that the clocks change, runs have to fit both by clock time and by the time since 12 hours before noon, which may cost a usable bid. When the clocks go back, a time such as 01:30 comes twice, and runs are taken in the order that their times are written.
- A driver's pieces on a service day are their duties and their held awards, flagged or not. So one that's `refused after its session` counts until it's released, and one that's `given back, but then confirmed` doesn't count. Work adds up their lengths, so time that's in two overlapping duties counts twice, and so does an award that's also written in the roster.
- Rest is only needed between pieces of different service days. It's measured as time to travel is when the clocks change, but travel isn't taken out of it. Work and spread go by the written times.
- A driver who's over the limit on work or spread wins nothing more that day, even a run that wouldn't widen the spread. Too little rest around another piece doesn't stop a run that has enough.
- A bid that clashes with a duty or breaks a limit isn't usable. Its reason in a gap is the first of a clash with an award, a duty, work, spread and rest, and comes before a planner's exit or silence. The duty that's named is the first row that clashes, in the day's own roster and then the others by date.
- A refusal in the award's own session, or a release, gives the time back at once. If limits or rosters change, the awards already made stand, and can still be confirmed.
- `offer`, `assign` and `hours` read the rosters of the day and the three on each side, once, as they start. They fail if one exists but can't be read, as with an empty file, or a link that leads nowhere or out of the desk's folder. They also fail if `roster` is a link that leads nowhere, or isn't a folder. Other commands ignore rosters.
- A command fails if `ledger`, or the file of a day that it reads, is a link that leads nowhere. `awards` reads just its own day. The others, even `confirm` and `release`, also read the three on each side. Such a failure names the path, and comes before any planner starts or any award changes.
- A day whose ledger file is a working link can be read, but a command fails when it comes to save it.
- `hours` changes nothing, and never waits. It shows only the limits, and not whether an award clashes with a duty that was rostered later.
- A run's options are the number of different drivers in its usable bids, or of different buses if that's smaller. They're counted again after each award.
- A tie between runs goes to the earlier start, and then the first code. A tie between bids goes to the first garage, driver and bus by code.
- Bidding closes early once every planner is done or has exited. A bid is late if it's read after that, or after the deadline, even if it was waiting in the pipe while this program was suspended.
- A second bid with the same run, driver and bus replaces the first, unless it's late.
- A reopened run goes to the bids that are left. There's no second call for bids until the next `offer`. A session ends as soon as no answer is due, and a run that's refused while the planners exit is a gap.
- Once a garage has refused three of this session's awards for one run, its remaining bids for that run aren't usable, and don't count as options. That's their reason in a gap, unless they were late or withdrawn. A refusal counts even if the garage then confirms. Its bids for other runs stand, and the next `offer` counts afresh. A session has no overall time limit.
- A session keeps each garage's first 100,000 different bids for the runs on offer, counting late and withdrawn ones. Each further one is an ignored line. The garage can still replace or withdraw a kept bid, win and answer.
- A session adds at most the first 1 MiB of a planner's standard error to its log, and drops the rest without stopping the planner. That garage's last warning then says so. Neither this warning nor the one on bids changes the exit code.
- A garage that lets an award's deadline pass wins nothing more until it answers one. Nor does one whose planner has exited.
- SIGTERM and SIGHUP end a session as Ctrl-C does. Awards that go out together are saved together, so all or none of them are sent. The planners then get their usual 2s to exit, and not the rest of their time to answer.
- A late answer counts for as long as the session lasts. After that, only the dispatcher can settle the award.
- A garage's refusal of its own held award from an earlier session makes it `refused after its session`. That's flagged, and keeps its run, driver and bus until the dispatcher confirms or releases it.
- A garage's confirmation of its own refused or released award, from any of the day's sessions, makes it `given back, but then confirmed`. That holds no run, driver or bus, and replaces the refusal's reason, even in a gap. Confirming it again isn't an ignored line.
- A line that can't be read, and has the letters `refuse` in any mix of cases, makes each of its garage's awards for the day that's `confirmed` at that moment `possibly refused`. Later answers act on that as on `withdrawn, but not refused`. So in the award's own session, a confirmation or a refusal settles it, and a withdrawal makes it `withdrawn, but not refused`. In a later session, only a refusal changes it.
- None of those three statuses takes a suffix in the report. Any other answer to an earlier session's award is ignored with a warning.
- A planner's bytes that aren't UTF-8 are read as U+FFFD. A line that still can't be read, or is over 1 MiB with its line ending, counts as an ignored line in the warnings, even if it flagged an award.
- The report has all of the day's held or flagged awards, but only the gaps among the runs that were just offered.
- If every run in the file is held, `offer` starts no planner, so it can't hear a change of mind.
- `offer` refuses to start if the file changes the times or places of a run that's held. It doesn't check whether a run's start has passed.
- A driver or a bus needs time to travel between every two of its runs, even with a third between them. If the travel times change, the awards already made stand.
- Runs of nearby service days can clash. If the machine's clocks change between two days, their runs have to fit both ways: with the days 24 hours apart, and with them 23 or 25. The hour that the clocks skip never counts as time to travel.
- `assign` never records cover that breaks a rule, even though the garage has said yes. It never replaces or confirms an award that holds its run, even one with the same garage, driver and bus. It names that award. Otherwise its reason for turning a driver or a bus down is the one that a bid would get in a gap.
- `assign`'s COST is digits, with at most two after a point. So 1.500, 1e2 and +5 are refused.
- If `assign` has saved its award but can't print it, it says so on standard error and exits with 0. If the save itself fails, it exits with 2, and says that the award may be in the ledger.
- One command at a time changes a desk's ledger. Another waits for 2s, and then fails. `awards` never waits, and shows an award that's still being waited for as unanswered.
- A planner isn't started if its log can't be opened. If writing to it fails later, those bytes are lost with no warning, and the session goes on.
- A desk belongs to one Unix user, since the planners' logs are private.
