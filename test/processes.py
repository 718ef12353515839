#!/usr/bin/env python3
"""Tries $PROGRAM against real pipes, signals and badly behaved planners, in an empty folder."""
import fcntl
import json
import os
import signal
import time

from desks import CONFIRM_ALL, DAY, DONE, Desk, bid

BID = f"echo '{bid('R0', 'D1', 'B1', 1)}'"
WAIT_FOR_AWARD = """grep -q '"type":"award"'"""
GOOD = f"{BID}; {DONE}; {CONFIRM_ALL}"

# Ignores SIGTERM, and leaves a process in another session. The lock is held until they're all gone.
STUBBORN = "trap '' TERM; exec 9>alive; flock 9; setsid sleep 60 & touch started; sleep 60"


def overlapping_runs(count):
    return [f"R{n},06:00,09:00,A,B" for n in range(count)]


ONE_RUN = overlapping_runs(1)


def finish(process, code, *texts):
    output = process.communicate(timeout=25)[0]
    assert process.returncode == code, (process.returncode, output[:2000])
    for text in texts:
        assert text in output, (text, output[:2000], output[-2000:])


def wait_until(condition):
    deadline = time.monotonic() + 20
    while not condition():
        assert time.monotonic() < deadline, "gave up waiting"
        time.sleep(0.02)


def all_are_gone(desk):
    with open(desk.folder / "alive") as file:
        try:
            fcntl.flock(file, fcntl.LOCK_EX | fcntl.LOCK_NB)
        except BlockingIOError:
            return False
    return True


def bad_planners_hold_nobody_up():
    planners = dict(
        deaf=STUBBORN, endless_line="cat /dev/zero", babbler="yes", missing="./no-such-planner",
        closed="exec <&- >&-; sleep 60", noisy="yes >&2", good=GOOD)
    # The call for this many runs is larger than a pipe holds.
    desk = Desk(planners, overlapping_runs(2000))
    process = desk.start_offer("--bid-time", "3s")
    finish(process, 1, "1 covered, 0 flagged, 1999 gaps", "MISSING: its planner exited with code 127",
           "BABBLER: ignored", "ENDLESS_LINE: ignored 1 line", "NOISY: its log was cut at 1 MiB")
    assert all_are_gone(desk)
    assert "no-such-planner" in desk.read(f"ledger/{DAY}.MISSING.log")


def ctrl_c_prints_the_report():
    desk = Desk(dict(north=f"{BID}; {DONE}; {WAIT_FOR_AWARD}; {STUBBORN}"), ONE_RUN)
    process = desk.start_offer()
    wait_until(lambda: desk.has("started"))
    os.killpg(process.pid, signal.SIGINT)
    finish(process, 3, "interrupted", "0 covered, 1 flagged, 0 gaps")
    assert all_are_gone(desk)


def ctrl_c_while_the_winners_are_chosen_awards_nothing(delay=0.1):
    planners = {garage: f"cat {garage}.bids; {DONE}; cat >{garage}.heard" for garage in "ABC"}
    desk = Desk(planners, overlapping_runs(400))
    for garage in planners:
        desk.write(f"{garage}.bids", [bid(f"R{run}", f"{garage}D{n}", f"{garage}B{n}", n)
                                      for run in range(400) for n in range(40)])
    process = desk.start_offer()
    assert "taking bids" in process.stdout.readline()
    assert "bidding has closed" in process.stdout.readline()
    time.sleep(delay)

    # Holding the program still shows whether the signal is in time, on a machine of any speed.
    process.send_signal(signal.SIGSTOP)
    os.waitpid(process.pid, os.WUNTRACED)
    has_begun_saving = any(not name.endswith(".log") for name in os.listdir(desk.folder / "ledger"))
    process.send_signal(signal.SIGINT)
    process.send_signal(signal.SIGCONT)
    if has_begun_saving:
        finish(process, 3, "0 covered, 120 flagged, 280 gaps")
        assert delay > 0.001, "the signal never came in time"
        return ctrl_c_while_the_winners_are_chosen_awards_nothing(delay / 2)

    finish(process, 1, "0 covered, 0 flagged, 400 gaps", "the session ended before it could be awarded")
    assert not desk.has(f"ledger/{DAY}.json")
    assert not any('"award"' in desk.read(f"{garage}.heard") for garage in planners)


def a_flood_of_errors_hides_no_signal():
    desk = Desk(dict(north="yes >&2", south="cat >/dev/null; yes >&2"), ONE_RUN)
    process = desk.start_offer()
    log = desk.folder / f"ledger/{DAY}.NORTH.log"
    wait_until(lambda: os.path.exists(log) and os.path.getsize(log) == 1024 * 1024)
    os.killpg(process.pid, signal.SIGINT)
    finish(process, 1, "interrupted", "NORTH: its log was cut", "SOUTH: its log was cut")


def a_kill_leaves_a_flag_and_no_planners():
    desk = Desk(dict(north=f"{BID}; {DONE}; {WAIT_FOR_AWARD}; {STUBBORN}"), ONE_RUN)
    process = desk.start_offer()
    wait_until(lambda: desk.has("started"))
    desk.set_planners(dict(south=GOOD))
    finish(desk.start_offer(), 2, "another cover is at work")
    process.kill()
    process.wait()
    wait_until(lambda: all_are_gone(desk))
    finish(desk.start_offer(), 3, "NORTH", "unanswered in an earlier session")


def a_bid_is_late_even_if_the_deadline_was_slept_through():
    north = f"read call; touch called; until [ -e go ]; do sleep 0.02; done; {BID}; touch bid; cat >/dev/null"
    desk = Desk(dict(north=north), ONE_RUN)
    process = desk.start_offer("--bid-time", "2s")
    wait_until(lambda: desk.has("called"))
    process.send_signal(signal.SIGSTOP)
    time.sleep(2.5)
    desk.write("go", [])
    wait_until(lambda: desk.has("bid"))
    process.send_signal(signal.SIGCONT)
    finish(process, 1, "0 covered, 0 flagged, 1 gap", "D1/B1 at 1.00: came after bidding closed")


def a_signal_counts_even_if_the_deadline_was_slept_through():
    """The deadline and the signal are both waiting when it wakes, so this tries many desks at once."""
    north = f"{BID}; read call; touch called; cat >/dev/null"
    processes = []
    for _ in range(20):
        desk = Desk(dict(north=north), ONE_RUN)
        processes.append(desk.start_offer("--bid-time", "4s"))
        wait_until(lambda: desk.has("called"))
        time.sleep(0.05)
        processes[-1].send_signal(signal.SIGSTOP)
    time.sleep(4.1)
    for process in processes:
        process.send_signal(signal.SIGTERM)
        process.send_signal(signal.SIGCONT)
    for process in processes:
        finish(process, 1, "interrupted", "0 covered, 0 flagged, 1 gap")


def only_the_winner_hears_of_an_award():
    dearer = f"echo '{bid('R0', 'D1', 'B1', 2)}'"
    planners = dict(north=f"{dearer}; {DONE}; cat >north", south=f"{BID}; {DONE}; tee south | {CONFIRM_ALL}")
    desk = Desk(planners, ONE_RUN)
    finish(desk.start_offer(), 0, "1 covered, 0 flagged, 0 gaps")
    heard = {name: [json.loads(line)["type"] for line in desk.read(name).splitlines()] for name in planners}
    assert heard == dict(north=["call", "closed"], south=["call", "closed", "award"]), heard


def a_garbled_refusal_counts_up_to_1_mib():
    for size, code, text in (2**20, 3, "possibly refused"), (2**20 + 1, 0, "it's too long"):
        padding = size - len("refuse\n")
        desk = Desk(dict(north=f"{GOOD}; printf '%{padding}srefuse\\n' x"), ONE_RUN)
        finish(desk.start_offer(), code, text)


only_the_winner_hears_of_an_award()
a_garbled_refusal_counts_up_to_1_mib()
bad_planners_hold_nobody_up()
ctrl_c_prints_the_report()
ctrl_c_while_the_winners_are_chosen_awards_nothing()
a_flood_of_errors_hides_no_signal()
a_kill_leaves_a_flag_and_no_planners()
a_bid_is_late_even_if_the_deadline_was_slept_through()
a_signal_counts_even_if_the_deadline_was_slept_through()
