# Reviews

## 2027-01-08, at 8f6a54c
I read the program, and ran the built one with scripted planners. It has two bugs that I could find, and both need an unusual desk or morning.

### Bugs, worst first
**1. If `roster` is a link that leads nowhere, every duty is dropped with no warning.**
- Input: the desk has `winter/2027-01-07.csv` with the row `D1,05:00,12:00,a,a`, and `ln -s winter roster`. The runs have `41,06:00,09:30,a,b`, and a planner bids D1/B1 and confirms. So far, `offer` rightly leaves a gap, since "driver D1 has a duty". Now `mv winter winter-2027`, and run `offer` again.
- Right answer: exit 2, naming `roster`. NOTES.md says that `offer`, `assign` and `hours` fail on a roster that's "a link that leads nowhere", and rule 12 forbids the award. They do fail if the broken link is the day's file, or if `roster` points outside the desk.
- It did: awarded run 41 to D1, printed "1 covered, 0 flagged, 0 gaps", and exited with 0. `assign` also succeeds with such a link, and `hours` prints "2027-01-07 has no hours". Once the link is mended, the award stands, and nothing flags the clash. `hours` also finds nothing if `roster` is a plain file.

**2. On a large morning, one garage that refuses its awards turns seconds into nearly two minutes.**
- Input: 400 runs, all `06:00,10:00,a,a`, with no rosters or limits. Four garages each have 50 drivers and 50 buses, and confirm at once. For every run, each bids driver d (0 to 49) with each of buses d to d+4 (mod 50), at 50+d. That's 100,000 bids each, which is allowed. A fifth garage bids one driver with three buses at 1.00 for every run, and refuses each award at once.
- Right answer: the report within seconds. Nobody keeps the program waiting, and SPEC.md gives the dispatcher only minutes.
- It did: took 108s, with 110s of processor time. Without the fifth garage it takes 3.6s, and both end with 184 covered and 216 gaps. The desk is locked meanwhile, so `assign` and `confirm` can't be used.
- Other sizes, with three ordinary garages, staggered runs and all three limits, one run of each: 400 runs with 48,000 bids, which is README.md's size, go from 0.7s to 21s. 100 runs with 4,500 bids go from 0.1s to 0.6s, so an ordinary morning isn't hurt.

### Gaps for the owner to decide
I saw each of these. All but the last two are named in README.md or NOTES.md, or follow from a rule there.
- **A refusal that can't be read leaves the run covered, with exit 0.** A planner confirms, and then sends `{"type":"refuse","award":1,"reason":503}`, or has `"award":"1"`, or a raw tab in its reason. The warning describes only that garage's first bad line, so a start-up banner hides it. The next `offer` has no warning.
- **A crash can lose a refusal.** I killed `offer` after a confirmation was saved, with the refusal still in the pipe. The next `offer` listed the run as covered, and exited with 0.
- **A garage can't always take back earlier cover.** If every run in the file is held, no planner starts, so no refusal is heard. Withdrawing the bid in a later session gives only a warning about a run "which wasn't offered". Both exit with 0.
- **A misspelled place gets the unlisted travel time.** With 90 minutes listed to `airport` and 30 unlisted, one driver and bus got a run that ends at `airprot` at 09:00, and another that starts across town at 09:30. There's no warning.
- **`hours` says `ok` for a driver whose award overlaps a duty** that it wasn't checked against, and `offer` goes on counting that award as cover.
- **An award that's `given back, but then confirmed` holds nothing.** `assign` gave its driver and bus another run at the same time, and didn't mention it.
- **Fewest options first can leave a needless gap.** Three runs overlap, and start in order. D1 is cheapest for all, D3 is also bid for the first, and D2 for the other two. The third was a gap, though all three could be covered.
- **Huge codes fill the memory.** 1,000 bids with driver codes of 1 MB took 2.9 GB.
- **A ledger behind a broken link looks empty.** With `ledger` linked to a folder that had gone, `awards` and `hours` said that the day had none, with exit 0. `offer` rightly failed.
- **Replacing the ledger's folder during a session defeats the lock.** After `mv ledger old; cp -a old ledger`, an `assign` exited with 0, and then the session's next save erased its award.
- **An answer can't name its day,** though awards count from 1 each day. In a session for the 8th, `{"type":"refuse","award":1,"day":"2027-01-07"}` flagged that garage's award 1 of the 8th, and left the 7th's confirmed.

### What else I tried, and found right
- **Rules:** travel, work, spread and rest at the limit and one minute past it; a bus on runs two days apart; the night that the clocks go forward, with TZ written in several ways; the first and last dates.
- **Input:** costs at and past their bounds; CSV with a BOM, CRLF, bare CRs, stray quotes, extra or repeated columns, or no rows; runs through a pipe or a link; empty and cut-off ledgers; very short and very long deadlines.
- **Planners:** control characters and lone surrogates in a reason; a line of 3 MiB; a refusal with no newline at exit, or on SIGTERM; one that floods while another bids just in time; a call for 20,000 runs.
- **Processes:** SIGKILL with an award unanswered; SIGSTOP across a deadline; 30 `assign`s at once for 15 drivers; `assign` during a session; closed or full output.
