#!/usr/bin/env python3
"""Checks that $PROGRAM's time grows with the bids plus the awards that were given back, and not
with their product. A garage that refuses all that it wins leaves an award for each of its bids."""
import json
import os
import resource
import subprocess

BIDS = 100_000
GIVEN_BACK = 40_000

CONFIRM = r"""sed -un 's/.*"award":\([0-9]*\).*/{"type":"confirm","award":\1}/p'"""


def write(path, text):
    with open(path, "w") as file:
        file.write(text)


def cpu_seconds(runs, bid_count, given_back, status):
    """Offers runs that overlap to a garage each, all with the same bus, so that all but one are gaps."""
    garages = [dict(name=f"G{run}", planner=f"cat {run}.bids; {CONFIRM}") for run in runs]
    write("desk.json", json.dumps(dict(garages=garages, unlisted_travel_minutes=30)))
    write("runs.csv", "run,start,end,from,to\n" + "".join(f"{run},06:00,09:00,A,B\n" for run in runs))
    for run in runs:
        bids = [dict(type="bid", run=run, driver=f"D{n}", bus="B1", overtime=1, empty_travel=0)
                for n in range(bid_count)]
        write(f"{run}.bids", "".join(json.dumps(line) + "\n" for line in [*bids, dict(type="done")]))
    award = dict(run={"id": "R1", "start": "06:00", "end": "09:00", "from": "A", "to": "B"},
                 crew=dict(garage="NORTH", driver="D1", bus="B1"),
                 price=dict(overtime=1, empty_travel=0), status=status)
    write("ledger/2027-01-07.json", json.dumps(dict(awards=[award] * given_back)))

    before = resource.getrusage(resource.RUSAGE_CHILDREN)
    result = subprocess.run([os.environ["PROGRAM"], "offer", "2027-01-07", "runs.csv"],
                            capture_output=True, text=True, timeout=300)
    after = resource.getrusage(resource.RUSAGE_CHILDREN)
    assert result.stdout.startswith(f"2027-01-07: 1 covered, 0 flagged, {len(runs) - 1} gap"), result
    assert "WARNINGS" not in result.stdout, result
    return after.ru_utime + after.ru_stime - before.ru_utime - before.ru_stime


def check(runs, status):
    apart = cpu_seconds(runs, BIDS, 0, status) + cpu_seconds(runs, 1, GIVEN_BACK, status)
    together = cpu_seconds(runs, BIDS, GIVEN_BACK, status)
    print(f"{runs}, {status}: {apart:.2f}s apart, {together:.2f}s together")
    assert together < 10 * apart  # That allows for noise, and the product would take over 40 times.


os.mkdir("ledger")
for runs in ["R1", "R2"], ["R1"]:
    for status in "released", dict(refused="sick"):
        check(runs, status)
