# cover
`cover` is a Linux command that helps a bus dispatcher find cover when drivers call in sick. You give it a file of the uncovered runs. It offers them to every garage's planning program, or *planner*, at once. The planners bid with a driver, a bus and a cost, and `cover` awards each run to one bid and asks that garage to confirm. Then it prints which runs are covered, which awards need a phone call, and which runs are still *gaps*, with the reasons.

It works in a folder called the *desk*, which has your settings and a *ledger* of each day's awards. Each use of `cover offer` is one *session*, and the ledger keeps a later session from giving the same run, driver or bus away again.

## Try it
The folder `example` is a desk with three garages and five uncovered runs. Its planners need Python 3. Run these commands from the top of the project, and if you've tried them before, remove `example/ledger` first.

    stet build -o tmp/cover
    tmp/cover --desk example offer 2027-01-07 example/runs.csv --answer-time 3s

After two lines about its progress, it prints this report:

```
2027-01-07: 3 covered, 1 flagged, 1 gap

FLAGGED: ask the garage, and then confirm or release the award
award  run  hours        garage  driver  bus   cost  status
    2  63   07:00-11:00  EAST    D30     E1   75.00  unanswered

GAPS
74 09:45-13:00 from CENTRAL to CENTRAL
  NORTH: no bid
  SOUTH: D7/S3 at 40.00: driver D7 has run 41, 06:00-09:30, which leaves too little time to travel
  EAST: no bid

COVERED
award  run  hours        garage  driver  bus    cost  status
    1  41   06:00-09:30  NORTH   D7      N12   48.50  confirmed
    5  52   06:30-10:00  SOUTH   D21     S3    87.00  confirmed
    3  85   14:00-18:00  NORTH   D7      N12  105.00  confirmed
```
Three runs are covered. Run 74 is a gap, since the only driver who was bid for it couldn't get there in time. EAST never answered, so it keeps run 63 until you've asked it. If it says yes, record that by the award's number, and then list the day's awards:

    tmp/cover --desk example confirm 2027-01-07 2
    tmp/cover --desk example awards 2027-01-07

If it says no, use `release` in place of `confirm`, and run `offer` again. That leaves out the runs that a garage already has, so it's also how to retry the gaps, or add the next sick call.

`offer` exits with 0 if everything is covered, 1 if there are gaps, 3 if a garage needs a call, and 2 if it failed.

## What each status means, and what to do
An award *holds* its run, driver and bus. While it's held, no other garage can have the run, and the driver and the bus can't have another that clashes with it. That lasts until the award is *given back*, which means that its garage refused it in the session that made it, or that you released it.

Only a `confirmed` award counts as cover. A *flagged* award needs a phone call, and stays in every report for its day until it's settled.

| Status | What happened | Held | Flagged | What you should do |
|-|-|-|-|-|
| `confirmed` | The garage said yes, through its planner or to you. | Yes | No | Do nothing. If the cover falls through, `release` it. |
| `unanswered` | The garage hasn't answered. | Yes | Yes | Ask the garage, and then `confirm` or `release` it. |
| `withdrawn, but not refused` | The garage withdrew its winning bid, but didn't refuse the award. The two messages may have crossed. | Yes | Yes | Ask the garage, and then `confirm` or `release` it. |
| `possibly refused` | It was confirmed, and then its garage sent a line that couldn't be read, and may be a refusal. | Yes | Yes | Ask the garage, and then `confirm` or `release` it. |
| `refused after its session` | The garage refused an award from an earlier `offer` or an `assign`. | Yes | Yes | Ask the garage, and then `confirm` or `release` it. |
| `given back, but then confirmed` | The garage confirmed an award that had been refused or released. Another garage may have the run by now. | No | Yes | Tell the garage not to send the bus, and then `release` it. You can't `confirm` it. |
| `refused`, with any reason | The garage refused it in its own session, which reopened the run to the other bids. | No | No | Do nothing, unless the run is a gap. |
| `released by the dispatcher` | You took it back with `release`. | No | No | If the run still needs cover, `offer` or `assign` it. |

To `unanswered` and `withdrawn, but not refused`, the report adds "in an earlier session" if the award is from one, or else how the planner ended, if it ended early.

## How runs are awarded
Garages get 30s to bid and 20s to answer an award, unless you set `--bid-time` and `--answer-time`. Bidding closes early once every planner is done or has exited.

A bid is *usable* if it came in time and isn't withdrawn, its driver and bus are free, counting travel, and its run fits the driver's duties and limits. Its garage also mustn't have refused that run three times in this session, and its planner has to be running. A garage that misses an answer's deadline is *silent*, and its bids aren't usable until it answers an award.

A run's *options* are the different drivers in its usable bids, or the different buses if those are fewer. The run with the fewest options is awarded first, to its cheapest usable bid. If that garage refuses, the run goes to the bids that are left.

Ctrl-C, SIGTERM or SIGHUP stops the awarding and prints the report. Awards that were already being saved are still sent. The planners then get 2s to answer and exit, and not the rest of `--answer-time`.

## Cover that you find by telephone
If you ring a garage about a gap and it says yes, record that with `cover assign DAY RUNS RUN GARAGE DRIVER BUS COST`:

    tmp/cover --desk example assign 2027-01-07 example/runs.csv 74 south D22 S8 62.50

```
award  run  hours        garage  driver  bus   cost  status
    6  74   09:45-13:00  SOUTH   D22     S8   62.50  confirmed
```
The run takes its times and places from the file, and the garage has to be one of the desk's. The cost is from 0 to 1000000000, with at most two decimals, and is saved as overtime. It needs no bid or earlier `offer`, and starts no planner. From then on it's like any other confirmed award, so `offer` leaves its run out, and `release` takes it back.

It has to fit as any award does. So it's turned down if an award holds the run already, if the driver or the bus isn't free, or if the run doesn't fit the driver's duties and limits, which are described below. Then, as for a mistake in what you typed, it changes no award, says why and exits with 2. It also exits with 2 if the disk fails as it saves, and then tells you to check `awards`, since the award may be there.

## Drivers' hours
No garage sees what a driver has won through another, so the desk can keep count. Put the drivers' regular duties in `roster/DAY.csv`, and any of these limits in desk.json, each from 1 to 1440:

    "driver_limits": { "work_minutes": 600, "spread_minutes": 780, "rest_minutes": 600 }

A *service day* is the date that a timetable lists a run under, even if it goes on past midnight. A driver's *pieces* on a service day are their duties and their held awards, flagged or not, through any garage.
- **Work** is the sum of the pieces' lengths, without travel.
- **Spread** is from their first start to their last end.
- **Rest** is the time between a piece and any piece of another service day.

A bid can't win if its run clashes with one of its driver's duties, counting travel, or if with that run the day's work or spread would be over its limit, or the run would have too little rest on either side. Exactly the limit is allowed, and buses have no limits. Awards that have been made stand if the limits or rosters change. **Duties that are missing from a roster aren't counted,** and a day with no roster has none.

`cover hours DAY` shows whom you can still telephone. It lists each driver with a piece that day, and exits with 3 if any breaks a limit, 2 if it failed, and else 0. It changes nothing, and never waits for a session.

```
driver  first  last   work   spread  limits
D1      05:00  15:00  10:00  10:00   ok
D10     04:00  18:30  11:30  14:30   breaks work, spread
D2      06:00  10:00  04:00  04:00   breaks rest
```

## The files
- **The runs** are CSV, like [example/runs.csv](example/runs.csv). Times count on past midnight, as in 25:30. Runs, places, garages, drivers and buses are named by codes of ASCII letters, digits, `-` and `_`, in either case.
- **desk.json**, like [example/desk.json](example/desk.json), is in the folder that `--desk` names, or else the current one. It has each garage's planner, as a shell command, and the travel times. A trip counts both ways unless both are listed, and any other pair of places takes `unlisted_travel_minutes`.
- **roster/**, beside it, is optional. A file such as `roster/2027-01-07.csv` has that day's duties, with the columns `driver,start,end,from,to`, written as in the runs. Duties may overlap. `offer`, `assign` and `hours` read the day's roster and the three on each side, and fail if one is there but can't be read, or if `roster` isn't a folder.
- **ledger/**, also beside it, gets a file of awards for each day, and the first 1 MiB that each planner wrote to standard error in each session.

A roster or a day of the ledger that's absent counts as empty. But if it or its folder is a link that leads nowhere, a command that reads it names the link, changes no award and exits with 2.

## Writing a planner
A planner starts in the desk's folder, with its garage's code in `COVER_GARAGE` and no use of the terminal. It reads and writes one JSON object on each line, and has to flush each line. [example/planner.py](example/planner.py) is a whole one.

| It reads | Meaning |
|-|-|
| `{"type":"call","day":"2027-01-07","within_ms":30000,"runs":[RUN]}` | Bid for these. A RUN is `{"id":"41","start":"06:00","end":"09:30","from":"CENTRAL","to":"AIRPORT"}` |
| `{"type":"closed"}` | Any more bids are late |
| `{"type":"award","award":1,"day":"2027-01-07","within_ms":20000,"run":RUN,"driver":"D7","bus":"N12","overtime":40.00,"empty_travel":8.50}` | Confirm or refuse this, even if you've withdrawn the bid |
| The end of its input | The bids that didn't win have lapsed. Exit within 2s |

| It writes | Meaning |
|-|-|
| `{"type":"bid","run":"41","driver":"D7","bus":"N12","overtime":40,"empty_travel":8.5}` | Both costs are money, with at most two decimals. One driver may be bid for runs that overlap. A session keeps your first 100,000 different bids |
| `{"type":"withdraw","run":"41","driver":"D7","bus":"N12"}` | Takes a bid back |
| `{"type":"done"}` | No more bids are coming. Keep running, to answer awards |
| `{"type":"confirm","award":1}` | The run is covered |
| `{"type":"refuse","award":1,"reason":"flat tire"}` | Gives the run back for good, even after a confirmation. The reason is optional. After three refusals of one run, your other bids for it lapse |

Bytes that aren't UTF-8 are read as U+FFFD. A line that still can't be read gets a warning, and the garage's bids stand. If it has the letters `refuse`, in any mix of cases, all of the garage's confirmed awards for the day become `possibly refused`, including those from earlier sessions and `assign`. The planner can still confirm or refuse those from this session, but the session doesn't wait for that.

Other unreadable lines flag nothing, and nor does **any line over 1 MiB** (1,048,576 bytes, counting its line ending). Those can still hide a refusal, so ask a garage about its ignored lines.

## What it doesn't guard against
- **A session that fails or crashes doesn't flag the day's cover.** A garage's answer counts once it's saved. If the disk fails or the program dies just before that, a refused award can still be listed as confirmed. A failed `offer` warns of that, but the next one doesn't, so check with the garages.
- **A slip in a name gets no warning.** A misspelled place gets the unlisted travel time. A misnamed roster's duties are skipped, and so are those of driver `007` if the roster says `7`.
- **A night run can go to two garages** if you offer it under two service days, such as at 25:30 on one and at 01:30 on the next.
- **A confirmation can't change the driver, bus or cost, and an answer can't name another day.** Such members of a planner's line are ignored, so the answer applies to this day's award as it was sent.
- **A planner that crashes or is stopped once its input has closed gets no warning,** even if it was about to refuse.
- **Replacing the `ledger` folder during an `offer` defeats the lock** that lets only one command change the ledger at a time. The session can then erase an `assign`.
- **Codes have no longest length,** apart from the 1 MiB of a planner's line. So a planner that bids with huge codes could fill the memory.

## What's proved, and what's tested
A rule that's proved has been checked by Stet's prover for every input. One that's only tested has been tried on chosen or random cases.

The proofs are about what the program does with what it has read. So they rely on these jobs, which are only tested:
- It reads the command line, desk.json, the CSV files and the planners' lines, and passes on each line. A withdrawal that can't be read has no effect, and nor does a line over 1 MiB.
- It finds the right files. One that's misnamed counts as absent.
- It keeps two commands apart with a lock, talks to the planners through pipes, and survives a crash.
- It keeps time, and allows for the nights when the clocks change.

The rules below are proved. Where a part of one is only tested, its last sentence says so.

- **No overlaps.** No new award gives a driver or a bus a run that overlaps another it holds, or leaves less time between them than the desk's travel table asks for. That counts the held awards of the three days on each side.
- **Duties.** No new award overlaps one of its driver's duties, or leaves too little time to travel between them. That counts every duty that was read from the rosters of the day and the three on each side.
- **Hours.** No new award takes its driver over the desk's limit on work or spread, or leaves too little rest around its run. That counts their duties and their held awards from every garage and session. `hours` changes no file, and unless it fails, it exits with 3 just when a driver breaks a limit that day. The table that it prints is only tested.
- **One garage for a run.** No run is held by two of a day's awards at once.
- **Bids.** Bidding closes after `--bid-time`, or once every garage's planner is done or gone, and nothing is awarded before that. A bid for a run on offer is recorded at its price if it's read in time, up to 100,000 different bids for each garage. Only its own garage can withdraw or replace it. A bid never wins while it's withdrawn, or if it was read after the deadline.
- **Which bids can win.** Only a usable bid wins, and no session awards a garage the same run more than three times. Setting the deadlines for answers, letting a silent garage back in, and that nearby days bring in no awards or duties but their own, are only tested.
- **Fewest options first.** Of the runs that have any options, a session always awards one with the fewest, to its cheapest usable bid. Losing bids stay in play in case of a refusal. Unless it's interrupted or fails, a session dismisses the planners only once no open run has a usable bid. Breaking ties is only tested.
- **Answers.** During a session, only an award's own garage can confirm it, or free its run by refusing it. If the award is from that session and still held, such an answer always takes effect, and withdrawing its bid flags it. A deadline, a withdrawal or a planner's exit never frees a run.
- **Changes of mind.** Once a garage has refused its own award, from any of the day's sessions, only your `confirm` can make that award cover again. If a garage confirms an award that was given back, it's flagged until you `release` it. Both rules carry over to the next session only once the answer is saved. A session changes earlier sessions' awards only by flagging them, in these two cases or as `possibly refused`.
- **Unreadable refusals.** A line that can't be read, and has the letters `refuse`, makes each of its garage's confirmed awards for the day `possibly refused`, and changes no other award. Any other unreadable line changes none. Such an award is held and flagged, and isn't cover.
- **Logs.** A session adds at most 1 MiB to a planner's log, and counts the log as cut just when something didn't fit. That all of the planner's standard error reaches the log, and the warning, are only tested.
- **Sending.** A session saves each award before sending it, and sends it only to its winner. If it doesn't fail, it sends each of its awards once. The notice's wording is only tested.
- **Ctrl-C.** A session looks for a signal after choosing winners and before saving their awards, and saves no new award once it has found one. That a signal is found as soon as it has arrived is only tested.
- **The ledger.** When a session ends without failing, the ledger has the awards that the report is made from. What's saved reads back the same. `confirm` and `release` save their ruling, and change just the award that they name.
- **Broken links.** A day's roster or ledger file is passed over only if nothing has its name, not even a link, and its folder is either absent too or leads to a real folder. That a broken link stops the command before any planner starts, its message, and that working links work, are only tested.
- **Cover by telephone.** `assign` exits with 0 just when it has saved the award, and saves nothing if it's turned down. It leaves the day's other awards as they were. The new one is confirmed, and has the run, garage, driver, bus and cost that you gave. The first four items above hold for it too, and no planner is started. That a good request is accepted, and what's printed, are only tested.
- **The report.** Exactly the confirmed awards count as cover. Every other award that's held, or was confirmed after it was given back, is flagged. Each offered run that no award holds is listed as a gap, and a reason is worked out for each garage and each bid. That the reasons are right and are printed, and the report's first line, tables and warnings, are only tested.
- **The exit code.** `offer` exits with 2 if it fails, or else 3 if an award is flagged, or else 1 if there's a gap, or else 0. After a session, 0 means that every run in the file has a confirmed award, with the same times and places.

Nothing proves that a session ends, or that the program never panics.

One rule is checked as the program runs: a saved day that can't be read, or in which a run is held twice, is refused before anything changes it.

The tests try the program in three ways:
- They compare the whole auction and its printed report with a separate model, on random mornings with and without rosters and limits.
- They run it on a simulated machine, with kills, power cuts, disk faults, and two sessions or `assign`s at once.
- They run the built program with real signals and links, planners that hang or flood it with junk, bids or errors, and a ledger full of refusals. A morning of 400 runs and 48,000 bids takes about a second, even with a week's rosters for 5,000 drivers. With 400,000 bids, and a garage that refuses 600 awards one after another, it takes about 7s.

## Finding your way in the code
`src/main.stet` has the commands. `session.stet` connects the planners, the clock and the ledger to `auction.stet`, which keeps the bids and has `ranking.stet` choose the winners. Every award is made and changed in `book.stet` and its parts in `book/`.

A module's tests are beside it. Those in `src/scenarios/` run whole commands at the desk that `sample_desk.tests` sets up. The scripts in `test/` run the built program, and the Python ones share `desks.py`. To check a change, run `stet prove --thorough` and then `stet test --thorough --scripts`.
