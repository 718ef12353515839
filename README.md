# cover
Finds cover for bus runs when drivers call in sick. It pipes the uncovered runs to every garage's planning program at once, gathers bids until a deadline, and awards the runs with the fewest options first, each to its cheapest bid. A refused run goes to the next bid. Then it prints the confirmed cover, the awards that need a phone call, and the gaps with their reasons.

## Try it
The example's planners need Python 3.

    stet build -o tmp/cover
    tmp/cover --desk example offer 2027-01-07 example/runs.csv --answer-time 3s

```
2027-01-07: 3 covered, 1 flagged, 1 gap

FLAGGED: ask the garage, and then confirm or release the award
award  run  hours        garage  driver  bus   cost  status
    2  63   07:00-11:00  EAST    D30     E1   75.00  unanswered

GAPS
74 09:45-13:00 from CENTRAL to CENTRAL
  NORTH: no bid
  SOUTH: D7/S3 at 40.00: driver D7 has run 41, 06:00-09:30, which leaves too little time to travel
  EAST: no bid

COVERED
award  run  hours        garage  driver  bus    cost  status
    1  41   06:00-09:30  NORTH   D7      N12   48.50  confirmed
    5  52   06:30-10:00  SOUTH   D21     S3    87.00  confirmed
    3  85   14:00-18:00  NORTH   D7      N12  105.00  confirmed
```
EAST never answered, so it keeps run 63 until you've asked it. If it says yes, record that:

    tmp/cover --desk example confirm 2027-01-07 2
    tmp/cover --desk example awards 2027-01-07

If it says no, use `release` in place of `confirm`, and run `offer` again. That offers only the runs which no garage holds, so it's also how to retry the gaps, or add the next sick call.

Garages get 30s to bid and 20s to answer, unless you set `--bid-time` and `--answer-time`. Ctrl-C stops the awarding and prints the report. `offer` exits with 0 if everything is covered, 1 if there are gaps, 3 if a garage needs a call, and 2 if it failed.

## The files
- **The runs** are CSV, like [example/runs.csv](example/runs.csv). Times count on past midnight, as in 25:30. Runs, places, garages, drivers and buses are named by codes of ASCII letters, digits, `-` and `_`, in either case.
- **desk.json**, like [example/desk.json](example/desk.json), is in the folder that `--desk` names, or else the current one. It has each garage's planner, as a shell command, and the travel times. A trip counts both ways unless both are listed, and any other pair of places takes `unlisted_travel_minutes`.
- **ledger/**, beside it, gets a file of awards for each day, and what each planner wrote to standard error.

## Writing a planner
A planner starts in the desk's folder, with its garage's code in `COVER_GARAGE` and no use of the terminal. It reads and writes one JSON object on each line, and has to flush each line. [example/planner.py](example/planner.py) is a whole one.

| It reads | Meaning |
|-|-|
| `{"type":"call","day":"2027-01-07","within_ms":30000,"runs":[RUN]}` | Bid for these. A RUN is `{"id":"41","start":"06:00","end":"09:30","from":"CENTRAL","to":"AIRPORT"}` |
| `{"type":"closed"}` | Any more bids are late |
| `{"type":"award","award":1,"day":"2027-01-07","within_ms":20000,"run":RUN,"driver":"D7","bus":"N12","overtime":40.00,"empty_travel":8.50}` | Confirm or refuse this, even if you've withdrawn the bid |
| The end of its input | The bids that didn't win have lapsed. Exit within 2s |

| It writes | Meaning |
|-|-|
| `{"type":"bid","run":"41","driver":"D7","bus":"N12","overtime":40,"empty_travel":8.5}` | Both costs are money, with at most two decimals. Bid as often as you like, even with one driver for runs that overlap |
| `{"type":"withdraw","run":"41","driver":"D7","bus":"N12"}` | Takes a bid back |
| `{"type":"done"}` | No more bids are coming. Keep running, to answer awards |
| `{"type":"confirm","award":1}` | The run is covered |
| `{"type":"refuse","award":1,"reason":"flat tire"}` | Gives the run back for good, even after a confirmation. The reason is optional |

## What's proved, and what's tested
**Proved**
- No new award gives a driver or a bus a run that overlaps another it holds, or leaves too little time to travel between them. Looking up a travel time, and loading the awards of nearby days, are only tested.
- No run is held by two of a day's awards at once.
- During a session, an award becomes confirmed, or frees its run, only on a message from its own garage that says so. A deadline, a withdrawal or a planner's exit never frees it. Reading a planner's lines into messages is only tested.
- The report counts exactly the confirmed awards as cover, flags every other that a garage holds, and counts each remaining offered run as a gap. Printing them, and the reasons, are only tested.
- A bid that comes after the bidding has closed is never put among those that can win, and a withdrawn one is taken out.
- The awards are saved before any is sent. That the right one is sent, and that the ledger survives a crash, are only tested.
- Among the runs and bids that it's given, the ranking picks a run with the fewest options and its cheapest bid. Counting the options, and finding the usable bids, are only tested.

**Checked on every award:** the winning bid is still among those that can win.

**Tested:** the whole auction against a separate model on random mornings; the program under simulated kills, power cuts, disk faults and two sessions at once; and the built program with real signals, planners that hang or flood it, and 400 runs with 48,000 bids, which takes about a second.
