"""A stand-in for a garage's planner. It bids, and answers awards, as offers.csv says."""
import csv
import json
import os
import sys


def say(**message):
    print(json.dumps(message), flush=True)  # Without the flush, the line would come too late.


with open("offers.csv") as file:
    offers = {
        (row["run"], row["driver"], row["bus"]): row
        for row in csv.DictReader(file)
        if row["garage"] == os.environ["COVER_GARAGE"]
    }

for line in sys.stdin:
    notice = json.loads(line)
    if notice["type"] == "call":
        offered = {run["id"] for run in notice["runs"]}
        for (run, driver, bus), offer in offers.items():
            if run in offered:
                say(type="bid", run=run, driver=driver, bus=bus,
                    overtime=float(offer["overtime"]), empty_travel=float(offer["empty_travel"]))
        say(type="done")
    elif notice["type"] == "award":
        answer = offers[notice["run"]["id"], notice["driver"], notice["bus"]]["answer"]
        if answer == "confirm":
            say(type="confirm", award=notice["award"])
        elif answer == "refuse":
            say(type="refuse", award=notice["award"], reason="the bus failed its inspection")
