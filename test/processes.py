#!/usr/bin/env python3
"""Tries $PROGRAM against real pipes, signals and badly behaved planners, in an empty folder."""
import fcntl
import itertools
import json
import os
import signal
import subprocess
import time

BID = """echo '{"type":"bid","run":"R0","driver":"D1","bus":"B1","overtime":1,"empty_travel":0}'"""
DONE = """echo '{"type":"done"}'"""
WAIT_FOR_AWARD = """grep -q '"type":"award"'"""
GOOD = f"""{BID}; {DONE}; {WAIT_FOR_AWARD}; echo '{{"type":"confirm","award":1}}'; cat >/dev/null"""

# Ignores SIGTERM, and leaves a process in another session. The lock is held until they're all gone.
STUBBORN = "trap '' TERM; exec 9>alive; flock 9; setsid sleep 60 & touch started; sleep 60"


def start(desk, planners, run_count=1, bid_time="30s"):
    os.makedirs(desk, exist_ok=True)
    garages = [dict(name=name, planner=line) for name, line in planners.items()]
    with open(f"{desk}/desk.json", "w") as file:
        json.dump(dict(garages=garages, unlisted_travel_minutes=30), file)
    with open(f"{desk}/runs.csv", "w") as file:
        file.write("run,start,end,from,to\n")
        file.writelines(f"R{n},06:00,09:00,A,B\n" for n in range(run_count))
    return subprocess.Popen(
        [os.environ["PROGRAM"], "--desk", desk, "offer", "2027-01-07", f"{desk}/runs.csv",
         "--bid-time", bid_time],
        stdout=subprocess.PIPE, stderr=subprocess.STDOUT, text=True, start_new_session=True)


def finish(process, code, *texts):
    output = process.communicate(timeout=25)[0]
    assert process.returncode == code, (process.returncode, output[:2000])
    for text in texts:
        assert text in output, (text, output[:2000], output[-2000:])


def wait_until(condition):
    deadline = time.monotonic() + 20
    while not condition():
        assert time.monotonic() < deadline, "gave up waiting"
        time.sleep(0.02)


def all_are_gone(desk):
    with open(f"{desk}/alive") as file:
        try:
            fcntl.flock(file, fcntl.LOCK_EX | fcntl.LOCK_NB)
        except BlockingIOError:
            return False
    return True


def bad_planners_hold_nobody_up():
    planners = dict(
        deaf=STUBBORN, endless_line="cat /dev/zero", babbler="yes", missing="./no-such-planner",
        closed="exec <&- >&-; sleep 60", noisy="yes >&2", good=GOOD)
    # The call for this many runs is larger than a pipe holds.
    process = start("bad", planners, run_count=2000, bid_time="3s")
    finish(process, 1, "1 covered, 0 flagged, 1999 gaps", "MISSING: its planner exited with code 127",
           "BABBLER: ignored", "ENDLESS_LINE: ignored 1 line", "NOISY: its log was cut at 1 MiB")
    assert all_are_gone("bad")
    assert "no-such-planner" in open("bad/ledger/2027-01-07.MISSING.log").read()


def ctrl_c_prints_the_report():
    process = start("interrupted", dict(north=f"{BID}; {DONE}; {WAIT_FOR_AWARD}; {STUBBORN}"))
    wait_until(lambda: os.path.exists("interrupted/started"))
    os.killpg(process.pid, signal.SIGINT)
    finish(process, 3, "interrupted", "0 covered, 1 flagged, 0 gaps")
    assert all_are_gone("interrupted")


def ctrl_c_while_the_winners_are_chosen_awards_nothing(delay=0.1):
    desk = f"choosing{delay}"
    os.mkdir(desk)
    for garage in "ABC":
        with open(f"{desk}/{garage}.bids", "w") as file:
            for run, n in itertools.product(range(400), range(40)):
                print(json.dumps(dict(type="bid", run=f"R{run}", driver=f"{garage}D{n}",
                                      bus=f"{garage}B{n}", overtime=n, empty_travel=0)), file=file)
    planners = {garage: f"cat {garage}.bids; {DONE}; cat >{garage}.heard" for garage in "ABC"}
    process = start(desk, planners, run_count=400)
    assert "taking bids" in process.stdout.readline()
    assert "bidding has closed" in process.stdout.readline()
    time.sleep(delay)

    # Holding the program still shows whether the signal is in time, on a machine of any speed.
    process.send_signal(signal.SIGSTOP)
    os.waitpid(process.pid, os.WUNTRACED)
    has_begun_saving = any(not name.endswith(".log") for name in os.listdir(f"{desk}/ledger"))
    process.send_signal(signal.SIGINT)
    process.send_signal(signal.SIGCONT)
    if has_begun_saving:
        finish(process, 3, "0 covered, 120 flagged, 280 gaps")
        assert delay > 0.001, "the signal never came in time"
        return ctrl_c_while_the_winners_are_chosen_awards_nothing(delay / 2)

    finish(process, 1, "0 covered, 0 flagged, 400 gaps", "the session ended before it could be awarded")
    assert not os.path.exists(f"{desk}/ledger/2027-01-07.json")
    assert not any('"award"' in open(f"{desk}/{garage}.heard").read() for garage in planners)


def a_flood_of_errors_hides_no_signal():
    process = start("flooded", dict(north="yes >&2", south="cat >/dev/null; yes >&2"))
    log = "flooded/ledger/2027-01-07.NORTH.log"
    wait_until(lambda: os.path.exists(log) and os.path.getsize(log) == 1024 * 1024)
    os.killpg(process.pid, signal.SIGINT)
    finish(process, 1, "interrupted", "NORTH: its log was cut", "SOUTH: its log was cut")


def a_kill_leaves_a_flag_and_no_planners():
    process = start("killed", dict(north=f"{BID}; {DONE}; {WAIT_FOR_AWARD}; {STUBBORN}"))
    wait_until(lambda: os.path.exists("killed/started"))
    finish(start("killed", dict(south=GOOD)), 2, "another cover is at work")
    process.kill()
    process.wait()
    wait_until(lambda: all_are_gone("killed"))
    finish(start("killed", dict(south=GOOD)), 3, "NORTH", "unanswered in an earlier session")


def a_bid_is_late_even_if_the_deadline_was_slept_through():
    north = f"read call; touch called; until [ -e go ]; do sleep 0.02; done; {BID}; touch bid; cat >/dev/null"
    process = start("suspended", dict(north=north), bid_time="2s")
    wait_until(lambda: os.path.exists("suspended/called"))
    process.send_signal(signal.SIGSTOP)
    time.sleep(2.5)
    open("suspended/go", "w").close()
    wait_until(lambda: os.path.exists("suspended/bid"))
    process.send_signal(signal.SIGCONT)
    finish(process, 1, "0 covered, 0 flagged, 1 gap", "D1/B1 at 1.00: came after bidding closed")


def a_signal_counts_even_if_the_deadline_was_slept_through():
    """The deadline and the signal are both waiting when it wakes, so this tries many desks at once."""
    north = f"{BID}; read call; touch called; cat >/dev/null"
    processes = []
    for desk in (f"asleep{n}" for n in range(20)):
        processes.append(start(desk, dict(north=north), bid_time="4s"))
        wait_until(lambda: os.path.exists(f"{desk}/called"))
        time.sleep(0.05)
        processes[-1].send_signal(signal.SIGSTOP)
    time.sleep(4.1)
    for process in processes:
        process.send_signal(signal.SIGTERM)
        process.send_signal(signal.SIGCONT)
    for process in processes:
        finish(process, 1, "interrupted", "0 covered, 0 flagged, 1 gap")


def only_the_winner_hears_of_an_award():
    dearer = BID.replace('"overtime":1', '"overtime":2')
    confirm = """sed -un 's/.*"type":"award".*/{"type":"confirm","award":1}/p'"""
    planners = dict(north=f"{dearer}; {DONE}; cat >north", south=f"{BID}; {DONE}; tee south | {confirm}")
    finish(start("heard", planners), 0, "1 covered, 0 flagged, 0 gaps")
    heard = {name: [json.loads(line)["type"] for line in open(f"heard/{name}")] for name in planners}
    assert heard == dict(north=["call", "closed"], south=["call", "closed", "award"]), heard


def a_garbled_refusal_counts_up_to_1_mib():
    for size, code, text in (2**20, 3, "possibly refused"), (2**20 + 1, 0, "it's too long"):
        padding = size - len("refuse\n")
        finish(start(f"long{size}", dict(north=f"{GOOD}; printf '%{padding}srefuse\\n' x")), code, text)


only_the_winner_hears_of_an_award()
a_garbled_refusal_counts_up_to_1_mib()
bad_planners_hold_nobody_up()
ctrl_c_prints_the_report()
ctrl_c_while_the_winners_are_chosen_awards_nothing()
a_flood_of_errors_hides_no_signal()
a_kill_leaves_a_flag_and_no_planners()
a_bid_is_late_even_if_the_deadline_was_slept_through()
a_signal_counts_even_if_the_deadline_was_slept_through()
