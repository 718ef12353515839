// The time that garages get to bid and to answer, and what happens when it runs out.
import server/scenarios { run_command }
import ./fake_planner { Inboxes, Received }
import ./sample_desk { set_desk, set_runs, with_desk }

with Received = Inboxes {}

const offer = "offer 2027-01-07 runs.csv"
const three_runs: [Str] = ["41,06:00,09:00,A,A", "52,07:00,10:00,A,A", "63,12:00,14:00,A,A"]

test "bids are taken for the whole of --bid-time, and no longer" with scenarios {
  (delay, winner) = each((59, "R1 SOUTH"), (61, "R1 NORTH"))
  with_desk(() => {
    set_desk(
      "bid R1 D1 B1 9|done|award|sleep 3|confirm",
      "sleep {delay}|bid R1 D2 B2 5|award|confirm",
    )
    expect run_command("{offer} --bid-time 60s --answer-time 10s").stdout.contains("1 covered")
    expect Received.awards == [winner]
  })
}

test "a gap tells a late bid from a planner that exited, and from one that said nothing"
    with scenarios {
  with_desk(() => {
    set_desk("sleep 3|bid 41 D1 B1 10", "bid 41 D2 B2 20|done|exit 7", west: "award")
    set_runs(["41,06:00,09:00,A,A"])
    result = run_command("offer 2027-02-01 runs.csv --bid-time 2s")
    expect result.exit_code == 1
    expect result.stdout == """
      2027-02-01: 0 covered, 0 flagged, 1 gap

      GAPS
      41 06:00-09:00 from A to A
        NORTH: D1/B1 at 10.00: came after bidding closed
        SOUTH: D2/B2 at 20.00: its planner exited with code 7
        WEST: no bid before bidding closed

      WARNINGS
      SOUTH: its planner exited with code 7

      """
  })
}

test "an answer is waited for during the whole of --answer-time" with scenarios {
  (delay, summary) = each((59, "1 covered, 0 flagged"), (65, "0 covered, 1 flagged"))
  with_desk(() => {
    set_desk("bid R1 D1 B1 9|award|sleep {delay}|confirm", "done")
    expect run_command("{offer} --bid-time 10s --answer-time 60s").stdout.contains(summary)
  })
}

test "an answer that comes as the session ends is saved" with scenarios {
  with_desk(() => {
    set_desk("bid R1 D1 B1 5|done|award|sleep 21|confirm", "done")
    expect run_command(offer).stdout.contains("1 covered, 0 flagged")
    expect run_command("awards 2027-01-07").stdout.ends_with("  confirmed\n")
  })
}

test "an unanswered award goes to nobody else until the dispatcher releases it" with scenarios {
  north = "bid R1 D1 B1 5|done|award|{each("sleep 3600", "exit 1", "withdraw R1 D1 B1", "say ok")}"
  with_desk(() => {
    set_desk(north, "bid R1 D2 B2 9|done|award|confirm")
    for _ in 0..2 {
      result = run_command(offer)
      expect result.exit_code == 3 and result.stdout.contains("0 covered, 1 flagged, 1 gap")
      expect Received.awards == ["R1 NORTH"]
    }

    expect run_command("release 2027-01-07 1").exit_code == 0
    set_desk("done", "bid R1 D2 B2 9|done|award|confirm")
    expect run_command(offer).stdout.contains("1 covered, 0 flagged, 1 gap")
    expect Received.awards == ["R1 NORTH", "R1 SOUTH"]
  })
}

test "a garage that falls silent wins no more in that session, and its awards keep their runs"
    with scenarios {
  with_desk(() => {
    set_desk(
      "bid 41 D1 B1 10|bid 63 D1 B1 15|bid 52 D4 B4 40|done|award|award|withdraw 63 D1 B1",
      "bid 52 D2 B2 20|bid 52 D3 B3 25|done|award|sleep 2|refuse 3|award|sleep 2|refuse 4",
    )
    set_runs(three_runs)
    first = run_command("offer 2027-02-01 runs.csv --answer-time 3s")
    expect first.exit_code == 3
    expect first.stdout == """
      2027-02-01: 0 covered, 2 flagged, 1 gap

      FLAGGED: ask the garage, and then confirm or release the award
      award  run  hours        garage  driver  bus   cost  status
          1  41   06:00-09:00  NORTH   D1      B1   10.00  unanswered
          2  63   12:00-14:00  NORTH   D1      B1   15.00  withdrawn, but not refused

      GAPS
      52 07:00-10:00 from A to A
        NORTH: D4/B4 at 40.00: the garage has left another award unanswered
        SOUTH: D2/B2 at 20.00 and 1 other: refused

      """

    set_desk("confirm 1|bid 52 D4 B4 40|done|award|confirm")
    second = run_command("offer 2027-02-01 runs.csv")
    expect second.exit_code == 3
    expect second.stdout == """
      2027-02-01: 1 covered, 2 flagged, 0 gaps

      FLAGGED: ask the garage, and then confirm or release the award
      award  run  hours        garage  driver  bus   cost  status
          1  41   06:00-09:00  NORTH   D1      B1   10.00  unanswered in an earlier session
          2  63   12:00-14:00  NORTH   D1      B1   15.00  withdrawn, but not refused in an earlier session

      WARNINGS
      NORTH: ignored 1 line from its planner, starting with an answer to award 1, which is from an earlier session. Ask the garage about it

      COVERED
      award  run  hours        garage  driver  bus   cost  status
          5  52   07:00-10:00  NORTH   D4      B4   40.00  confirmed

      """

    assigned = run_command("assign 2027-02-01 runs.csv 41 SOUTH D9 B9 30")
    expect assigned.exit_code == 2 and assigned.stdout.is_empty()
    expect assigned.stderr.contains("run 41 is already held")

    set_runs(["41,06:00,09:30,A,A"], "moved.csv")
    moved = run_command("offer 2027-02-01 moved.csv")
    expect moved.exit_code == 2 and moved.stdout.is_empty()
    expect moved.stderr.contains("run 41 has changed")
  })
}

test "a silent garage can win again once it has answered" with scenarios {
  with_desk(() => {
    // NORTH is silent from 20s to 24s, and SOUTH gives up run 52 at 22s. WEST keeps the session
    // going.
    set_desk(
      "bid 41 D1 B1 10|bid 52 D4 B4 40|done|award|sleep 24|confirm|award|confirm",
      "bid 52 D2 B2 20|bid 52 D3 B3 25|done|award|sleep 15|refuse|award|sleep 7|refuse",
      west: "bid 63 D5 B5 30|bid 63 D6 B6 35|done|award|sleep 16|refuse|award|sleep 10|confirm",
    )
    set_runs(three_runs)
    result = run_command("offer 2027-02-01 runs.csv")
    expect result.exit_code == 0
    expect result.stdout == """
      2027-02-01: 3 covered, 0 flagged, 0 gaps

      COVERED
      award  run  hours        garage  driver  bus   cost  status
          1  41   06:00-09:00  NORTH   D1      B1   10.00  confirmed
          6  52   07:00-10:00  NORTH   D4      B4   40.00  confirmed
          5  63   12:00-14:00  WEST    D6      B6   35.00  confirmed

      """
  })
}
