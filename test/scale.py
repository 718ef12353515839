#!/usr/bin/env python3
"""Runs a morning far larger than a real one through $PROGRAM, and checks what the garages were told.

RUNS, and BIDS for each run from each garage, can be set to make it larger still.
"""
import itertools
import json
import os
import random
import subprocess
import sys
import time

GARAGES = 8
RUNS = int(os.environ.get("RUNS", 400))
BIDS = int(os.environ.get("BIDS", 15))
CREWS = RUNS // 2  # Too few, so that the garages compete for drivers and buses.
TRAVEL_MINUTES = 30


def plan(garage):
    """Bids at random, refuses a third of its awards, and writes down the ones that it confirms."""
    rng = random.Random(garage)
    confirmed = []
    for line in sys.stdin:
        notice = json.loads(line)
        if notice["type"] == "call":
            for run in notice["runs"]:
                for _ in range(BIDS):
                    print(json.dumps(dict(
                        type="bid", run=run["id"], overtime=rng.randrange(200), empty_travel=1.5,
                        driver=f"D{rng.randrange(CREWS)}", bus=f"B{rng.randrange(CREWS)}")))
            print('{"type":"done"}', flush=True)
        elif notice["type"] == "award":
            answer = rng.choice(["confirm", "confirm", "refuse"])
            if answer == "confirm":
                confirmed.append(notice)
            print(json.dumps(dict(type=answer, award=notice["award"])), flush=True)
    with open(f"{garage}.json", "w") as file:
        json.dump(confirmed, file)


def write_desk():
    planner = f"'{sys.executable}' '{os.path.abspath(__file__)}'"
    garages = [dict(name=f"G{n}", planner=planner) for n in range(GARAGES)]
    with open("desk.json", "w") as file:
        json.dump(dict(garages=garages, unlisted_travel_minutes=TRAVEL_MINUTES), file)
    rng = random.Random(1)
    with open("runs.csv", "w") as file:
        print("run,start,end,from,to", file=file)
        for n in range(RUNS):
            hour, minute = rng.randrange(5, 12), rng.randrange(60)
            print(f"R{n},{hour}:{minute:02},{hour + 3}:{minute:02},"
                  f"P{rng.randrange(5)},P{rng.randrange(5)}", file=file)


def minutes(clock):
    return int(clock[:2]) * 60 + int(clock[3:])


def can_follow(first, second):
    travel = 0 if first["to"] == second["from"] else TRAVEL_MINUTES
    return minutes(first["end"]) + travel <= minutes(second["start"])


def main():
    write_desk()
    began = time.monotonic()
    result = subprocess.run(
        [os.environ["PROGRAM"], "offer", "2027-01-07", "runs.csv",
         "--bid-time", "2m", "--answer-time", "2m"],
        capture_output=True, text=True, timeout=300)
    summary = result.stdout.partition("\n")[0]
    print(f"{summary}, from {RUNS * BIDS * GARAGES} bids in {time.monotonic() - began:.1f}s")
    assert result.returncode == 1, result.stderr

    awards = [award for n in range(GARAGES) for award in json.load(open(f"G{n}.json"))]
    assert len(awards) > CREWS, "some crews should do two runs"
    assert summary == f"2027-01-07: {len(awards)} covered, 0 flagged, {RUNS - len(awards)} gaps"
    for a, b in itertools.combinations(awards, 2):
        assert a["run"]["id"] != b["run"]["id"], (a, b)
        if a["driver"] == b["driver"] or a["bus"] == b["bus"]:
            assert can_follow(a["run"], b["run"]) or can_follow(b["run"], a["run"]), (a, b)


if "COVER_GARAGE" in os.environ:
    plan(os.environ["COVER_GARAGE"])
else:
    main()
