#!/usr/bin/env python3
"""Checks that $PROGRAM's time grows with the bids plus the awards that were given back, and not
with their product. Those awards stay in the ledger, and add up over a day's sessions."""
from desks import CONFIRM_ALL, DAY, DONE, Desk, bid, saved_award

BIDS = 100_000
GIVEN_BACK = 40_000


def cpu_seconds(runs, bid_count, given_back, status):
    """Offers runs that overlap to a garage each, all with the same bus, so that all but one are gaps."""
    desk = Desk({f"G{run}": f"cat {run}.bids; {DONE}; {CONFIRM_ALL}" for run in runs},
                [f"{run},06:00,09:00,A,B" for run in runs])
    for run in runs:
        desk.write(f"{run}.bids", [bid(run, f"D{n}", "B1", 1) for n in range(bid_count)])
    desk.set_awards(DAY, [saved_award("R1,06:00,09:00,A,B", "NORTH", "D1", "B1", status)] * given_back)

    result = desk.offer()
    assert result.stdout.startswith(f"{DAY}: 1 covered, 0 flagged, {len(runs) - 1} gap"), result
    assert "WARNINGS" not in result.stdout, result
    return result.cpu_seconds


def check(runs, status):
    apart = cpu_seconds(runs, BIDS, 0, status) + cpu_seconds(runs, 1, GIVEN_BACK, status)
    together = cpu_seconds(runs, BIDS, GIVEN_BACK, status)
    print(f"{runs}, {status}: {apart:.2f}s apart, {together:.2f}s together")
    assert together < 10 * apart  # That allows for noise, and the product would take over 40 times.


for runs in ["R1", "R2"], ["R1"]:
    for status in "released", dict(refused="sick"):
        check(runs, status)
