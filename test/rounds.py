#!/usr/bin/env python3
"""Checks that $PROGRAM's time doesn't grow with the losing bids times the rounds of awards.
A garage that refuses all that it wins starts a new round each time."""
import functools
import json
import os
import resource
import subprocess
import tempfile

RUNS = [f"R{n:03}" for n in range(400)]
REFUSER = [("XD", f"XB{n}", 1) for n in range(3)]

ANSWER = r"""sed -un 's/.*"award":\([0-9]*\).*/{"type":"%s","award":\1}/p'"""


def write(path, text):
    os.makedirs(os.path.dirname(path), exist_ok=True)
    with open(path, "w") as file:
        file.write(text)


def offer(garages, files={}, settings={}):
    """Each garage bids all of its (driver, bus, cost) for every run. X refuses, and the rest confirm.
    Returns the processor time, and the awards in order."""
    desk = tempfile.mkdtemp(dir=".")
    write(f"{desk}/runs.csv", "run,start,end,from,to\n" + "".join(f"{run},06:00,10:00,A,A\n" for run in RUNS))
    planners = []
    for name, crews in garages.items():
        bids = [dict(type="bid", run=run, driver=driver, bus=bus, overtime=cost, empty_travel=0)
                for run in RUNS for driver, bus, cost in crews]
        write(f"{desk}/{name}.bids", "".join(json.dumps(line) + "\n" for line in [*bids, dict(type="done")]))
        answer = ANSWER % ("refuse" if name == "X" else "confirm")
        planners.append(dict(name=name, planner=f"cat {name}.bids; {answer}"))
    write(f"{desk}/desk.json", json.dumps(dict(garages=planners, unlisted_travel_minutes=30, **settings)))
    for path, text in files.items():
        write(f"{desk}/{path}", text)

    before = resource.getrusage(resource.RUSAGE_CHILDREN)
    result = subprocess.run(
        [os.environ["PROGRAM"], "offer", "2027-01-07", "runs.csv", "--bid-time", "2m", "--answer-time", "2m"],
        cwd=desk, capture_output=True, text=True, timeout=300)
    after = resource.getrusage(resource.RUSAGE_CHILDREN)
    assert result.returncode == 1 and "WARNINGS" not in result.stdout, result.stderr

    awards = [(award["run"]["id"], award["crew"]["driver"], award["crew"]["bus"])
              for award in json.load(open(f"{desk}/ledger/2027-01-07.json"))["awards"]]
    return after.ru_utime + after.ru_stime - before.ru_utime - before.ru_stime, awards


@functools.cache
def seconds_for_refuser_alone():
    return offer(dict(X=REFUSER))[0]


def check(title, garages, **desk):
    apart = offer(garages, **desk)[0] + seconds_for_refuser_alone()
    together, awards = offer(dict(garages, X=REFUSER), **desk)
    print(f"{title}: {apart:.2f}s apart, {together:.2f}s together, for {len(awards)} awards")
    assert together < 4 * apart
    return awards


def the_largest_morning():
    garages = {name: [(f"{name}D{d}", f"{name}B{(d + n) % 50:02}", 50 + d) for d in range(50) for n in range(5)]
               for name in "ABCD"}
    awards = check("400,000 bids", garages)

    # Each run goes to the cheapest crew that's left. Then X is asked three times for each open run.
    # Its bids for a run stay options until then, so the runs tie, and go by their codes.
    crews = [(f"{name}D{d}", f"{name}B{d:02}") for d in range(50) for name in "ABCD"]
    covered = [(run, *crew) for run, crew in zip(RUNS[1:], crews)]
    refused = [(run, "XD", f"XB{n}") for run in [RUNS[0], *RUNS[201:]] for n in range(3)]
    assert awards == refused[:1] + covered + refused[1:]


def whatever_the_bids_lost_to():
    garages = dict(A=[(f"D{d}", f"B{(d + n) % 125}", 50 + d) for d in range(125) for n in range(2)])
    check("awards, with X's crew in other bids", dict(garages, B=[("XD", "B1", 500), ("D1", "XB0", 500)]))

    night = [dict(run={"id": f"N{d}", "start": "24:00", "end": "31:00", "from": "A", "to": "A"},
                  crew=dict(garage="A", driver=f"D{d}", bus=f"B{d}"),
                  price=dict(overtime=1, empty_travel=0), status="confirmed") for d in range(120)]
    check("last night's awards", garages, files={"ledger/2027-01-06.json": json.dumps(dict(awards=night))})

    roster = "driver,start,end,from,to\n" + "".join(f"D{d},12:00,20:00,A,A\n" for d in range(120))
    check("duties and limits", garages, files={"roster/2027-01-07.csv": roster},
          settings=dict(driver_limits=dict(work_minutes=600)))


whatever_the_bids_lost_to()
the_largest_morning()
