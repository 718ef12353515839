#!/usr/bin/env python3
"""Checks that $PROGRAM's time doesn't grow with the losing bids times the rounds of awards.
A garage that refuses all that it wins starts a new round each time."""
import functools
import json

from desks import CONFIRM_ALL, DAY, DONE, LONG_DEADLINES, REFUSE_ALL, Desk, bid, saved_award

RUNS = [f"R{n:03}" for n in range(400)]
REFUSER = [("XD", f"XB{n}", 1) for n in range(3)]


def offer(garages, last_night=(), duties=(), **settings):
    """Each garage bids all of its (driver, bus, cost) for every run. X refuses, and the rest confirm.
    Returns the processor time, and the awards in order."""
    planners = {name: f"cat {name}.bids; {DONE}; {REFUSE_ALL if name == 'X' else CONFIRM_ALL}"
                for name in garages}
    desk = Desk(planners, [f"{run},06:00,10:00,A,A" for run in RUNS], **settings)
    for name, crews in garages.items():
        desk.write(f"{name}.bids", [bid(run, *crew) for run in RUNS for crew in crews])
    if last_night:
        desk.set_awards("2027-01-06", last_night)
    if duties:
        desk.set_roster(DAY, duties)

    result = desk.offer(*LONG_DEADLINES)
    assert result.returncode == 1 and "WARNINGS" not in result.stdout, result.stderr

    awards = [(award["run"]["id"], award["crew"]["driver"], award["crew"]["bus"])
              for award in json.loads(desk.read(f"ledger/{DAY}.json"))["awards"]]
    return result.cpu_seconds, awards


@functools.cache
def seconds_for_refuser_alone():
    return offer(dict(X=REFUSER))[0]


def check(title, garages, **desk):
    apart = offer(garages, **desk)[0] + seconds_for_refuser_alone()
    together, awards = offer(dict(garages, X=REFUSER), **desk)
    print(f"{title}: {apart:.2f}s apart, {together:.2f}s together, for {len(awards)} awards")
    assert together < 4 * apart
    return awards


def the_largest_morning():
    garages = {name: [(f"{name}D{d}", f"{name}B{(d + n) % 50:02}", 50 + d) for d in range(50) for n in range(5)]
               for name in "ABCD"}
    awards = check("400,000 bids", garages)

    # Each run goes to the cheapest crew that's left. Then X is asked three times for each open run.
    # Its bids for a run stay options until then, so the runs tie, and go by their codes.
    crews = [(f"{name}D{d}", f"{name}B{d:02}") for d in range(50) for name in "ABCD"]
    covered = [(run, *crew) for run, crew in zip(RUNS[1:], crews)]
    refused = [(run, "XD", f"XB{n}") for run in [RUNS[0], *RUNS[201:]] for n in range(3)]
    assert awards == refused[:1] + covered + refused[1:]


def whatever_the_bids_lost_to():
    garages = dict(A=[(f"D{d}", f"B{(d + n) % 125}", 50 + d) for d in range(125) for n in range(2)])
    check("awards, with X's crew in other bids", dict(garages, B=[("XD", "B1", 500), ("D1", "XB0", 500)]))

    night = [saved_award(f"N{d},24:00,31:00,A,A", "A", f"D{d}", f"B{d}", "confirmed") for d in range(120)]
    check("last night's awards", garages, last_night=night)

    duties = [f"D{d},12:00,20:00,A,A" for d in range(120)]
    check("duties and limits", garages, duties=duties, driver_limits=dict(work_minutes=600))


whatever_the_bids_lost_to()
the_largest_morning()
