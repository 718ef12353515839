#!/usr/bin/env python3
"""Tries $PROGRAM against a planner that sends more bids and errors than it keeps."""
from desks import CONFIRM_ALL, DONE, Desk, bid

MIB = 1024 * 1024
LOG = "ledger/2027-02-01.NORTH.log"

PLANNER = f"""set -e
seq 500000 >&2
seq 100000 | sed 's/.*/{bid("41", "D&", "B1", 50)}/'
echo '{bid("41", "D100001", "B1", 1)}'
echo '{bid("41", "D100000", "B1", 20)}'
{DONE}
{CONFIRM_ALL}"""

desk = Desk(dict(NORTH=PLANNER), ["41,06:00,09:30,A,A"])
result = desk.run("offer", "2027-02-01", "runs.csv", timeout=120)
assert result.returncode == 0, result
assert result.stdout == """\
2027-02-01: 1 covered, 0 flagged, 0 gaps

WARNINGS
NORTH: ignored 1 line from its planner, starting with a bid over the limit of 100000
NORTH: its log was cut at 1 MiB

COVERED
award  run  hours        garage  driver   bus   cost  status
    1  41   06:00-09:30  NORTH   D100000  B1   20.00  confirmed
""", result.stdout
assert desk.read(LOG) == "".join(f"{n}\n" for n in range(1, 500001))[:MIB]
assert (desk.folder / LOG).stat().st_mode & 0o777 == 0o600
