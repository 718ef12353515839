#!/usr/bin/env python3
"""Tries $PROGRAM against a planner that sends more bids and errors than it keeps."""
import json
import os
import subprocess

MIB = 1024 * 1024
LOG = "ledger/2027-02-01.NORTH.log"

BID = '{"type":"bid","run":"41","driver":"D%s","bus":"B1","overtime":%d,"empty_travel":0}'
DONE = """echo '{"type":"done"}'"""
CONFIRM = r"""sed -un 's/.*"award":\([0-9]*\).*/{"type":"confirm","award":\1}/p'"""
PLANNER = f"""set -e
seq 500000 >&2
seq 100000 | sed 's/.*/{BID % ("&", 50)}/'
echo '{BID % (100001, 1)}'
echo '{BID % (100000, 20)}'
{DONE}
{CONFIRM}"""

with open("desk.json", "w") as file:
    json.dump(dict(garages=[dict(name="NORTH", planner=PLANNER)], unlisted_travel_minutes=30), file)
with open("runs.csv", "w") as file:
    file.write("run,start,end,from,to\n41,06:00,09:30,A,A\n")

result = subprocess.run([os.environ["PROGRAM"], "offer", "2027-02-01", "runs.csv"],
                        capture_output=True, text=True, timeout=120)
assert result.returncode == 0, result
assert result.stdout == """\
2027-02-01: 1 covered, 0 flagged, 0 gaps

WARNINGS
NORTH: ignored 1 line from its planner, starting with a bid over the limit of 100000
NORTH: its log was cut at 1 MiB

COVERED
award  run  hours        garage  driver   bus   cost  status
    1  41   06:00-09:30  NORTH   D100000  B1   20.00  confirmed
""", result.stdout
assert open(LOG).read() == "".join(f"{n}\n" for n in range(1, 500001))[:MIB]
assert os.stat(LOG).st_mode & 0o777 == 0o600
