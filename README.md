# cover
Finds cover for bus runs when drivers call in sick. It pipes the uncovered runs to every garage's planning program at once, gathers bids until a deadline, and awards the runs with the fewest options first, each to its cheapest bid. A refused run goes to the next bid. Then it prints the confirmed cover, the awards that need a phone call, and the gaps with their reasons.

## Try it
The example's planners need Python 3.

    stet build -o tmp/cover
    tmp/cover --desk example offer 2027-01-07 example/runs.csv --answer-time 3s

```
2027-01-07: 3 covered, 1 flagged, 1 gap

FLAGGED: ask the garage, and then confirm or release the award
award  run  hours        garage  driver  bus   cost  status
    2  63   07:00-11:00  EAST    D30     E1   75.00  unanswered

GAPS
74 09:45-13:00 from CENTRAL to CENTRAL
  NORTH: no bid
  SOUTH: D7/S3 at 40.00: driver D7 has run 41, 06:00-09:30, which leaves too little time to travel
  EAST: no bid

COVERED
award  run  hours        garage  driver  bus    cost  status
    1  41   06:00-09:30  NORTH   D7      N12   48.50  confirmed
    5  52   06:30-10:00  SOUTH   D21     S3    87.00  confirmed
    3  85   14:00-18:00  NORTH   D7      N12  105.00  confirmed
```
EAST never answered, so it keeps run 63 until you've asked it. If it says yes, record that:

    tmp/cover --desk example confirm 2027-01-07 2
    tmp/cover --desk example awards 2027-01-07

If it says no, use `release` in place of `confirm`, and run `offer` again. That offers only the runs which no garage holds, so it's also how to retry the gaps, or add the next sick call.

A garage's change of mind is flagged too, in every report for that day until you settle it:
- `given back, but then confirmed`: the garage confirmed an award that was refused or released. It covers and holds nothing. Tell the garage not to send the bus, and then `release` it.
- `refused after its session`: the garage refused an award from an earlier `offer`. It keeps its run, driver and bus until you `confirm` or `release` it.

Garages get 30s to bid and 20s to answer, unless you set `--bid-time` and `--answer-time`. Ctrl-C stops the awarding and prints the report. `offer` exits with 0 if everything is covered, 1 if there are gaps, 3 if a garage needs a call, and 2 if it failed.

## Cover that you find by telephone
If you ring a garage about a gap and it says yes, record that with `cover assign DAY RUNS RUN GARAGE DRIVER BUS COST`:

    tmp/cover --desk example assign 2027-01-07 example/runs.csv 74 south D22 S8 62.50

```
award  run  hours        garage  driver  bus   cost  status
    6  74   09:45-13:00  SOUTH   D22     S8   62.50  confirmed
```
The run takes its times and places from the file, and the garage has to be one of the desk's. The cost is from 0 to 1000000000, with at most two decimals, and is saved as overtime. It needs no bid or earlier `offer`, and starts no planner. From then on it's like any other confirmed award, so `offer` leaves its run out, and `release` takes it back.

It has to fit as any award does. So it's turned down if an award holds the run already, if the driver or the bus isn't free, or if the run doesn't fit the driver's duties and limits, which are described below. Then, as for a mistake in what you typed, it changes no award, says why and exits with 2. It also exits with 2 if the disk fails as it saves, and then tells you to check `awards`, since the award may be there.

## Drivers' hours
No garage sees what a driver has won through another, so the desk can keep count. Put the drivers' regular duties in `roster/DAY.csv`, and any of these limits in desk.json, each from 1 to 1440:

    "driver_limits": { "work_minutes": 600, "spread_minutes": 780, "rest_minutes": 600 }

A driver's *pieces* on a service day are their duties and their held awards, flagged or not, through any garage.
- **Work** is the sum of the pieces' lengths, without travel.
- **Spread** is from their first start to their last end.
- **Rest** is the time between a piece and any piece of another service day.

A bid can't win if its run clashes with one of its driver's duties, counting travel, or if with that run the day's work or spread would be over its limit, or the run would have too little rest on either side. Exactly the limit is allowed, and buses have no limits. Awards that have been made stand if the limits or rosters change. **Duties that are missing from a roster aren't counted,** and a day with no roster has none.

`cover hours DAY` shows whom you can still telephone. It lists each driver with a piece that day, and exits with 3 if any breaks a limit, 2 if it failed, and else 0. It changes nothing, and never waits for a session.

```
driver  first  last   work   spread  limits
D1      05:00  15:00  10:00  10:00   ok
D10     04:00  18:30  11:30  14:30   breaks work, spread
D2      06:00  10:00  04:00  04:00   breaks rest
```

## The files
- **The runs** are CSV, like [example/runs.csv](example/runs.csv). Times count on past midnight, as in 25:30. Runs, places, garages, drivers and buses are named by codes of ASCII letters, digits, `-` and `_`, in either case.
- **desk.json**, like [example/desk.json](example/desk.json), is in the folder that `--desk` names, or else the current one. It has each garage's planner, as a shell command, and the travel times. A trip counts both ways unless both are listed, and any other pair of places takes `unlisted_travel_minutes`.
- **roster/**, beside it, is optional. A file such as `roster/2027-01-07.csv` has that day's duties, with the columns `driver,start,end,from,to`, written as in the runs. Duties may overlap. `offer`, `assign` and `hours` read the day's roster and the three on each side, and fail if one is there but can't be read.
- **ledger/**, also beside it, gets a file of awards for each day, and the first 1 MiB that each planner wrote to standard error in each session.

## Writing a planner
A planner starts in the desk's folder, with its garage's code in `COVER_GARAGE` and no use of the terminal. It reads and writes one JSON object on each line, and has to flush each line. [example/planner.py](example/planner.py) is a whole one.

| It reads | Meaning |
|-|-|
| `{"type":"call","day":"2027-01-07","within_ms":30000,"runs":[RUN]}` | Bid for these. A RUN is `{"id":"41","start":"06:00","end":"09:30","from":"CENTRAL","to":"AIRPORT"}` |
| `{"type":"closed"}` | Any more bids are late |
| `{"type":"award","award":1,"day":"2027-01-07","within_ms":20000,"run":RUN,"driver":"D7","bus":"N12","overtime":40.00,"empty_travel":8.50}` | Confirm or refuse this, even if you've withdrawn the bid |
| The end of its input | The bids that didn't win have lapsed. Exit within 2s |

| It writes | Meaning |
|-|-|
| `{"type":"bid","run":"41","driver":"D7","bus":"N12","overtime":40,"empty_travel":8.5}` | Both costs are money, with at most two decimals. One driver may be bid for runs that overlap. A session keeps your first 100,000 different bids |
| `{"type":"withdraw","run":"41","driver":"D7","bus":"N12"}` | Takes a bid back |
| `{"type":"done"}` | No more bids are coming. Keep running, to answer awards |
| `{"type":"confirm","award":1}` | The run is covered |
| `{"type":"refuse","award":1,"reason":"flat tire"}` | Gives the run back for good, even after a confirmation. The reason is optional. After three refusals of one run, your other bids for it lapse |

Bytes that aren't UTF-8 are read as U+FFFD. A line that still can't be read is ignored with a warning, which doesn't change the exit code. **That can hide a refusal,** and leave its run listed as covered, so ask a garage about its ignored lines.

## Two things that it doesn't guard against
- **A session that fails or crashes doesn't flag the day's cover.** A garage's answer counts once it's saved. If the disk fails or the program dies just before that, a refused award can still be listed as confirmed. A failed `offer` warns of that, but the next one doesn't, so check with the garages.
- **Codes have no longest length,** apart from the 1 MiB of a planner's line. So a planner that bids with huge codes could fill the memory.

## What's proved, and what's tested
Each item says what's proved, and then where its proof stops.

- **No overlaps.** No new award gives a driver or a bus a run that overlaps another it holds, or leaves too little time to travel between them. That counts the held awards of the three days on each side, and uses the travel times in the desk's table. Reading desk.json, and working out when the clocks change and how much of a gap they skip, are only tested.
- **Duties.** No new award overlaps one of its driver's duties, or leaves too little time to travel between them. That counts every row of the day's roster and the three on each side, and a roster is passed over only if nothing has its name. Reading the CSV and the files' names are only tested.
- **Hours.** No new award takes its driver over the desk's limit on work or spread, or leaves too little rest around its run. That counts their duties and their held awards from every garage and session. `hours` only reads files, and unless it fails, it exits with 3 just when a driver breaks a limit that day. Reading the limits from desk.json, the changes of the clocks, and the table that `hours` prints are only tested.
- **One garage for a run.** No run is held by two of a day's awards at once.
- **Bids.** Bidding closes after `--bid-time`, or once the planner of every garage in the desk is done or gone, and nothing is awarded before that. A bid that comes in time, for a run on offer, is recorded at its price, unless it's a new one from a garage that has 100,000 already. No garage has more than that kept. Only a bid's own garage can withdraw or replace it. A withdrawn bid never wins, and nor does one that's read after the deadline, however late the program wakes. Getting the call through the pipes, measuring the time and waking on time are only tested.
- **Fewest options first.** Each of a session's awards is for a run with the fewest options at that point, and goes to its cheapest usable bid. A standing bid is usable if its driver and bus are free, its run fits the driver's duties and limits, and its garage hasn't exited, missed an answer's deadline or refused that run three times. In one session, no garage is awarded the same run more than three times. Unless it's interrupted or fails, a session dismisses the planners only once no open run has a usable bid. The bids that lose stand, so that includes a run that's reopened, and a bid that fits once a refusal has given its driver's time back. Breaking ties, setting answers' deadlines, letting a silent garage back in, and that nearby days bring in no awards or duties but their own, are only tested.
- **Answers.** During a session, an award becomes confirmed, or frees its run, only on a message from its own garage that says so, and such a message about a held award of that session always does it. Withdrawing a bid that has won flags its award. A deadline, a withdrawal or a planner's exit never frees a run. Reading the planners' output into messages, and passing each one on, are only tested.
- **Changes of mind.** Once a session has heard a garage refuse its own award, from any of the day's sessions, nothing but the dispatcher's `confirm` makes that award cover again. An award that its garage confirms after it was given back is flagged, and nothing but `release` clears that. Flagging them in those two ways is all that a session does to an earlier session's awards. Both rules carry over to the next session once the answer is saved, so a crash or a disk failure before that save loses the answer. Reading bytes that aren't UTF-8 is only tested.
- **Logs.** A planner's log starts with room for 1 MiB. Each piece of its standard error is written only as far as there's room, and the log counts as cut just when some didn't fit. Passing it the pieces, and the warning, are only tested.
- **Sending.** Each award is saved before it's sent, and goes only to its winner. A session that doesn't fail sends each of its awards once. The notice's wording and the pipes are only tested.
- **The ledger.** When a session ends without failing, the ledger has the awards that the report is made from. What's saved reads back the same, and only a missing file, or a link to one, is taken for an empty day. `confirm` and `release` save their ruling, and change just the award that they name. The lock, the files' names and surviving a crash are only tested.
- **Cover by telephone.** `assign` exits with 0 just when its one save has succeeded, and saves nothing if it's turned down. It saves the day's awards as they were, and one more, which is confirmed and has the run, garage, driver, bus and cost that you gave. The first four items above hold for that award too, and no planner is started. Reading the command line, the CSV, the codes and the cost, that good operands are accepted, and what it prints are only tested.
- **The report.** It counts exactly the confirmed awards as cover, flags every other that a garage holds or has confirmed after it was given back, and counts each remaining offered run as a gap. Every gap is printed, with a line for each garage and a reason for each bid. That a reason is the right one, and printing the first line, the tables and the warnings, are only tested.
- **The exit code.** `offer` exits with 2 if it fails, or else 3 if an award is flagged, or else 1 if there's a gap, or else 0. After a session, 0 means that every run in the file has a confirmed award, with the same times and places. Reading the CSV and the command line is only tested.

Nothing proves that a session ends, or that the program never panics.

**Checked at run time:** a saved day that can't be read, or in which a run is held twice, is refused before anything changes it.

**Tested:** the whole auction and its printed report against a separate model on random mornings, with and without rosters and limits; the program under simulated kills, power cuts, disk faults and two sessions or `assign`s at once; and the built program with real signals, planners that hang or flood it with junk, bids or errors, a ledger full of refusals, and 400 runs with 48,000 bids, which takes about a second, even with a week's rosters for 5,000 drivers.
