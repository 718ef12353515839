#!/usr/bin/env python3
"""Runs a morning far larger than a real one through $PROGRAM, and checks what the garages were told.

It does so once with no rosters or limits, and once with a week of rosters and all three limits.
RUNS, and BIDS for each run from each garage, can be set to make it larger still.
"""
import itertools
import json
import os
import random
import sys
import time

from desks import DAY, LONG_DEADLINES, Desk

GARAGES = 8
RUNS = int(os.environ.get("RUNS", 400))
BIDS = int(os.environ.get("BIDS", 15))
CREWS = RUNS // 2  # Too few, so that the garages compete for drivers and buses.
TRAVEL_MINUTES = 30
LIMITS = dict(work_minutes=420, spread_minutes=600, rest_minutes=600)
ROSTERED = 5000  # Most of them are never bid, as in a real roster.
ASSIGNED = range(CREWS - 30, CREWS + 30)  # Drivers to try `assign` with. Half were never bid.


def plan(garage):
    """Bids at random, refuses a third of its awards, and writes down the ones that it confirms."""
    rng = random.Random(garage)
    confirmed = []
    for line in sys.stdin:
        notice = json.loads(line)
        if notice["type"] == "call":
            for run in notice["runs"]:
                for _ in range(BIDS):
                    print(json.dumps(dict(
                        type="bid", run=run["id"], overtime=rng.randrange(200), empty_travel=1.5,
                        driver=f"D{rng.randrange(CREWS)}", bus=f"B{rng.randrange(CREWS)}")))
            print('{"type":"done"}', flush=True)
        elif notice["type"] == "award":
            answer = rng.choice(["confirm", "confirm", "refuse"])
            if answer == "confirm":
                confirmed.append(notice)
            print(json.dumps(dict(type=answer, award=notice["award"])), flush=True)
    with open(f"{garage}.json", "w") as file:
        json.dump(confirmed, file)


def new_desk(**settings):
    planner = f"'{sys.executable}' '{os.path.abspath(__file__)}'"
    rng = random.Random(1)
    runs = []
    for n in range(RUNS):
        hour, minute = rng.randrange(5, 12), rng.randrange(60)
        runs.append(f"R{n},{hour}:{minute:02},{hour + 3}:{minute:02},P{rng.randrange(5)},P{rng.randrange(5)}")
    return Desk({f"G{n}": planner for n in range(GARAGES)}, runs,
                unlisted_travel_minutes=TRAVEL_MINUTES, **settings)


def write_rosters(desk):
    """Gives each driver a duty on each day, and returns them by days ahead and driver."""
    rng = random.Random(2)
    duties = {}
    for days_ahead in range(-3, 4):
        rows = []
        for n in range(ROSTERED):
            start = rng.randrange(4, 20)
            end = start + rng.randrange(1, 4)
            duty = {"start": f"{start:02}:00", "end": f"{end:02}:00", "from": "P0", "to": "P1"}
            duties[days_ahead, f"D{n}"] = duty
            rows.append(",".join([f"D{n}", *duty.values()]))
        desk.set_roster(f"2027-01-{7 + days_ahead:02}", rows)
    return duties


def minutes(clock):
    return int(clock[:2]) * 60 + int(clock[3:])


def can_follow(first, second):
    travel = 0 if first["to"] == second["from"] else TRAVEL_MINUTES
    return minutes(first["end"]) + travel <= minutes(second["start"])


def offer(desk):
    """Returns the awards that the garages confirmed."""
    began = time.monotonic()
    result = desk.offer(*LONG_DEADLINES)
    summary = result.stdout.partition("\n")[0]
    print(f"{summary}, from {RUNS * BIDS * GARAGES} bids in {time.monotonic() - began:.1f}s")
    assert result.returncode == 1, result.stderr

    awards = [award for n in range(GARAGES) for award in json.loads(desk.read(f"G{n}.json"))]
    assert summary == f"{DAY}: {len(awards)} covered, 0 flagged, {RUNS - len(awards)} gaps"
    for a, b in itertools.combinations(awards, 2):
        assert a["run"]["id"] != b["run"]["id"], (a, b)
        if a["driver"] == b["driver"] or a["bus"] == b["bus"]:
            assert can_follow(a["run"], b["run"]) or can_follow(b["run"], a["run"]), (a, b)
    return awards


def broken_limits(pieces, rested, yesterday, tomorrow):
    """`rested` has the pieces whose rest matters."""
    work = sum(minutes(piece["end"]) - minutes(piece["start"]) for piece in pieces)
    spread = max(minutes(a["end"]) - minutes(b["start"]) for a in pieces for b in pieces)
    rest = min(1440 + minutes(later["start"]) - minutes(earlier["end"])
               for piece in rested for earlier, later in [(yesterday, piece), (piece, tomorrow)])
    checks = dict(work=work > LIMITS["work_minutes"], spread=spread > LIMITS["spread_minutes"],
                  rest=rest < LIMITS["rest_minutes"])
    return [name for name, is_broken in checks.items() if is_broken]


def check_hours(desk, awards, duties):
    result = desk.run("hours", DAY)
    assert result.returncode == 3, result.stderr
    verdicts = {line.split()[0]: line.split(maxsplit=5)[5] for line in result.stdout.splitlines()[1:]}
    assert list(verdicts) == sorted(f"D{n}" for n in range(ROSTERED))
    for driver, verdict in verdicts.items():
        yesterday, duty, tomorrow = (duties[days_ahead, driver] for days_ahead in (-1, 0, 1))
        won = [award["run"] for award in awards if award["driver"] == driver]
        pieces = [duty, *won]
        assert all(can_follow(duty, run) or can_follow(run, duty) for run in won), pieces
        assert not won or not broken_limits(pieces, won, yesterday, tomorrow), pieces
        broken = broken_limits(pieces, pieces, yesterday, tomorrow)
        assert verdict == (f"breaks {', '.join(broken)}" if broken else "ok"), (driver, verdict)


def check_assign(desk, awards, duties):
    """Tries drivers for one more run, and checks that it goes to just those whom it fits."""
    extra = {"start": "12:00", "end": "15:00", "from": "P0", "to": "P1"}
    desk.set_runs([",".join([f"X{n}", *extra.values()]) for n in ASSIGNED], "extra.csv")
    codes = set()
    for n in ASSIGNED:
        yesterday, duty, tomorrow = (duties[days_ahead, f"D{n}"] for days_ahead in (-1, 0, 1))
        pieces = [duty, *(award["run"] for award in awards if award["driver"] == f"D{n}")]
        fits = (all(can_follow(piece, extra) or can_follow(extra, piece) for piece in pieces)
                and not broken_limits([*pieces, extra], [extra], yesterday, tomorrow))
        result = desk.run("assign", DAY, "extra.csv", f"X{n}", "G0", f"D{n}", f"SPARE{n}", "10")
        assert result.returncode == (0 if fits else 2), (pieces, result)
        codes.add(result.returncode)
    assert codes == {0, 2}, "the run should fit some drivers, and not others"


def main():
    assert len(offer(new_desk())) > CREWS, "some crews should do two runs"

    desk = new_desk(driver_limits=LIMITS)
    duties = write_rosters(desk)
    awards = offer(desk)
    assert len(awards) > CREWS // 2, "most drivers should have room for a run"
    check_hours(desk, awards, duties)
    check_assign(desk, awards, duties)


if "COVER_GARAGE" in os.environ:
    plan(os.environ["COVER_GARAGE"])
else:
    main()
