# Reviews

## 2027-01-08, at 8f6a54c
I read the program, and ran the built one with scripted planners. It has two bugs that I could find, and both need an unusual desk or morning.

### Bugs, worst first
**1. If `roster` is a link that leads nowhere, every duty is dropped with no warning.**
- Input: the desk has `winter/2027-01-07.csv` with the row `D1,05:00,12:00,a,a`, and `ln -s winter roster`. The runs have `41,06:00,09:30,a,b`, and a planner bids D1/B1 and confirms. So far, `offer` rightly leaves a gap, since "driver D1 has a duty". Now `mv winter winter-2027`, and run `offer` again.
- Right answer: exit 2, naming `roster`. NOTES.md says that `offer`, `assign` and `hours` fail on a roster that's "a link that leads nowhere", and rule 12 forbids the award. They do fail if the broken link is the day's file, or if `roster` points outside the desk.
- It did: awarded run 41 to D1, printed "1 covered, 0 flagged, 0 gaps", and exited with 0. `assign` also succeeds with such a link, and `hours` prints "2027-01-07 has no hours". Once the link is mended, the award stands, and nothing flags the clash. `hours` also finds nothing if `roster` is a plain file.

**2. On a large morning, one garage that refuses its awards turns seconds into nearly two minutes.**
- Input: 400 runs, all `06:00,10:00,a,a`, with no rosters or limits. Four garages each have 50 drivers and 50 buses, and confirm at once. For every run, each bids driver d (0 to 49) with each of buses d to d+4 (mod 50), at 50+d. That's 100,000 bids each, which is allowed. A fifth garage bids one driver with three buses at 1.00 for every run, and refuses each award at once.
- Right answer: the report within seconds. Nobody keeps the program waiting, and SPEC.md gives the dispatcher only minutes.
- It did: took 108s, with 110s of processor time. Without the fifth garage it takes 3.6s, and both end with 184 covered and 216 gaps. The desk is locked meanwhile, so `assign` and `confirm` can't be used.
- Other sizes, with three ordinary garages, staggered runs and all three limits, one run of each: 400 runs with 48,000 bids, which is README.md's size, go from 0.7s to 21s. 100 runs with 4,500 bids go from 0.1s to 0.6s, so an ordinary morning isn't hurt.

### Gaps for the owner to decide
I saw each of these. All but the last two are named in README.md or NOTES.md, or follow from a rule there.
- **A refusal that can't be read leaves the run covered, with exit 0.** A planner confirms, and then sends `{"type":"refuse","award":1,"reason":503}`, or has `"award":"1"`, or a raw tab in its reason. The warning describes only that garage's first bad line, so a start-up banner hides it. The next `offer` has no warning.
- **A crash can lose a refusal.** I killed `offer` after a confirmation was saved, with the refusal still in the pipe. The next `offer` listed the run as covered, and exited with 0.
- **A garage can't always take back earlier cover.** If every run in the file is held, no planner starts, so no refusal is heard. Withdrawing the bid in a later session gives only a warning about a run "which wasn't offered". Both exit with 0.
- **A misspelled place gets the unlisted travel time.** With 90 minutes listed to `airport` and 30 unlisted, one driver and bus got a run that ends at `airprot` at 09:00, and another that starts across town at 09:30. There's no warning.
- **`hours` says `ok` for a driver whose award overlaps a duty** that it wasn't checked against, and `offer` goes on counting that award as cover.
- **An award that's `given back, but then confirmed` holds nothing.** `assign` gave its driver and bus another run at the same time, and didn't mention it.
- **Fewest options first can leave a needless gap.** Three runs overlap, and start in order. D1 is cheapest for all, D3 is also bid for the first, and D2 for the other two. The third was a gap, though all three could be covered.
- **Huge codes fill the memory.** 1,000 bids with driver codes of 1 MB took 2.9 GB.
- **A ledger behind a broken link looks empty.** With `ledger` linked to a folder that had gone, `awards` and `hours` said that the day had none, with exit 0. `offer` rightly failed.
- **Replacing the ledger's folder during a session defeats the lock.** After `mv ledger old; cp -a old ledger`, an `assign` exited with 0, and then the session's next save erased its award.
- **An answer can't name its day,** though awards count from 1 each day. In a session for the 8th, `{"type":"refuse","award":1,"day":"2027-01-07"}` flagged that garage's award 1 of the 8th, and left the 7th's confirmed.

### What else I tried, and found right
- **Rules:** travel, work, spread and rest at the limit and one minute past it; a bus on runs two days apart; the night that the clocks go forward, with TZ written in several ways; the first and last dates.
- **Input:** costs at and past their bounds; CSV with a BOM, CRLF, bare CRs, stray quotes, extra or repeated columns, or no rows; runs through a pipe or a link; empty and cut-off ledgers; very short and very long deadlines.
- **Planners:** control characters and lone surrogates in a reason; a line of 3 MiB; a refusal with no newline at exit, or on SIGTERM; one that floods while another bids just in time; a call for 20,000 runs.
- **Processes:** SIGKILL with an award unanswered; SIGSTOP across a deadline; 30 `assign`s at once for 15 drivers; `assign` during a session; closed or full output.

## 2027-01-08, second review, at 0f3ed2f
I read the program again, and ran the built one on cases that the review above doesn't list. It has two more bugs that I could find, and neither is likely on an ordinary morning. The code hasn't changed since that review, so its findings stand.

### Bugs, worst first
**1. If a nearby day's ledger file is a link that leads nowhere, a driver and a bus get overlapping runs with no warning.**
- Input: `assign` run `9,22:00,27:00,a,a` of 2027-01-06 to D1/B1. In `ledger`, move `2027-01-06.json` into `old/`, and `ln -s old/2027-01-06.json .`. Offer `41,01:00,04:00,a,b` for 2027-01-07, to a planner that bids D1/B1 and confirms. So far, `offer` rightly leaves a gap, since "driver D1 has run 9". Now `mv old older`, and run `offer` again.
- Right answer: exit 2, naming the file, as for a damaged day or a link that leads out of `ledger`. Rule 1 in NOTES.md forbids the award.
- It did: awarded run 41 to D1/B1, printed "1 covered, 0 flagged, 0 gaps", and exited with 0. `assign` succeeds too. Once the link is mended, both awards are confirmed, though they share two hours, and neither `offer` nor `hours` flags that.
- The review above found a broken link in place of the whole `ledger` folder, where `offer` fails. Here it doesn't. If the broken link is the offered day's own file, it fails only when it comes to save.

**2. Awards can still go out after Ctrl-C, and the garages then lose their time to answer.**
- Input: 400 runs, all `06:00,10:00,a,a`. Three garages each bid 40 drivers, each with a bus of their own, for every run, which is README.md's 48,000 bids. They confirm each award after 5s. Send SIGINT 0.2s after "bidding has closed" is printed, before any garage has an award.
- Right answer: no awards, and 400 gaps. README.md says that "Ctrl-C stops the awarding".
- It did: sent 120 awards, the first about 0.2s after the signal, and only then said "interrupted, so nothing more will be awarded". Each notice allows 20s, but the planners were stopped after 2s. So the dispatcher has 120 flagged awards to ring about, which hold their runs, drivers and buses. That was 3 tries of 3. With 400,000 bids, 184 awards began to go out nearly 2s after the signal, in 3 of 3.
- It also happens with one run and one bid, if the program is suspended. With `--bid-time 1s` and a planner that doesn't say `done`, send SIGSTOP at 0.4s, and a second later SIGTERM and SIGCONT, much as Ctrl-Z and `kill %1` would. The run was awarded after the SIGTERM in 4 tries of 20.

### Gaps for the owner to decide
I saw each of these. They follow from rules in README.md or NOTES.md, or those say nothing of them.
- **A planner that fails as the session ends isn't mentioned.** One confirmed, and then crashed at the end of its input. Another was stopped at the 2s limit, half a second before it would have refused. Both times the run was covered, with no warning and exit 0.
- **A confirmation's other members are ignored.** `{"type":"confirm","award":1,"driver":"D9","bus":"B9","overtime":500}` confirmed D1/B1 at 1.00, with no warning. So D9 isn't held.
- **A slip in a name or a date skips the roster, with no warning.** D1 won a run during their duty when the file was `2027-01-07.CSV` or `2027-1-7.csv`, and when `assign` was given last year's date, 2026-01-07. So did `007`, whom the roster had as `7`, as a spreadsheet would save it.
- **A roster that's cut short can pass for a whole one.** With its last `airport` cut to `air`, the driver got the unlisted 30 minutes in place of 90, and won a run that they couldn't reach.
- **One night run can go to two garages.** Run 41, offered as 25:30-28:00 on the 6th and as 01:30-04:00 on the 7th, was confirmed by a different garage each time.
- **Work and spread can be passed without a breach.** With both limits at 480 and none on rest, a duty of 20:00-28:00 and the next day's run of 04:00-12:00 made 16 hours on end. On the night that the clocks go back, 00:30-10:30 is 11 hours, and passed a limit of 600.
- **Writing won cover into the roster counts it twice.** A driver with one run of 3:30 was shown with 07:00 of work, and as breaking a limit of 400.
- **One hung planner can tie up the whole morning.** It bid cheapest for all 10 runs, and never answered. All 10 were flagged, though another garage had bid for each.
- **A sick driver can keep a session going for minutes.** A garage bid one driver with three buses for 10 overlapping runs, and refused each award in half of its time to answer. The 30 awards went out one after another, and took 15s with `--answer-time 1s`. At the default, that would be five minutes, with the desk locked.
- **A gap says "no bid" when the bid couldn't be read,** as when a planner adds 0.1 and 0.2 and sends 0.30000000000000004. The warning doesn't name the run.

### What else I tried, and found right
- **Clocks:** 2,767 random pairs of a run and another run or duty, around each change of the clocks in 2027 and 2041 in 11 zones, including changes at midnight, of 30 minutes and of two hours. No pair was accepted that Python's zoneinfo says doesn't fit. I left out times that are skipped or come twice.
- **Planners:** a withdrawal that crosses its award, and a refusal 3s later; a refusal 1.5s after the end of input; a withdrawal or a refusal sent while the program is suspended; JSON nested 400,000 deep, or with 90,000 members, a repeated member or huge numbers; `cat`, or `cover` itself, as a planner.
- **Processes:** a terminal that's closed during a session; `nohup`; SIGCHLD ignored; closed standard input and error; Ctrl-C during a flood of output; two desks that share a ledger through a link.
- **Files:** a desk reached through a link or `..`, or with a name that isn't UTF-8; options in other places; a roster with no header, or joined to itself; ledgers that are valid JSON of the wrong shape.
- **Size, one run of each:** 400,000 bids with all three limits take 3s, or 16s with 400 awards on each of the six nearby days. 3,000 awards that are confirmed 5 ms apart take 16s.
