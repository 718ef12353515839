// Ordinary sessions of `cover offer`: which bids win, and which runs are offered.
import server/scenarios { CommandResult, run_command }
import ./fake_planner { Inboxes, Received, confirming }
import ./sample_desk { set_desk, set_runs, with_desk }

with Received = Inboxes {}

const offer = "offer 2027-01-07 runs.csv"
const run_41 = "41,06:00,09:30,A,A"

test "both runs are covered, though both garages offer one driver" with scenarios {
  with_desk(() => {
    set_desk(
      "bid R1 D1 B1 5|bid R1 D2 B2 50|done|award|confirm",
      "bid R2 D1 B3 20|done|award|confirm",
    )
    expect run_command(offer) == CommandResult {
      stdout: """
        2027-01-07: 2 covered, 0 flagged, 0 gaps

        COVERED
        award  run  hours        garage  driver  bus   cost  status
            2  R1   06:00-09:00  NORTH   D2      B2   50.00  confirmed
            1  R2   07:00-10:00  SOUTH   D1      B3   20.00  confirmed

        """,
      stderr: "cover: taking bids for up to 30s\ncover: bidding has closed\n",
    }
  })
}

test "one driver is one option, ties go by code, and a bid can be replaced or withdrawn"
    with scenarios {
  with_desk(() => {
    replaced = "bid 41 D2 B2 50|bid 41 D2 B2 30 8.5"
    withdrawn = "bid 74 D6 B6 7|withdraw 74 D6 B6"
    set_desk("{replaced}|{withdrawn}|{confirming(["41 D1 B1 5", "63 D5 B5 20"])}", confirming([
      "52 D1 B3 90", "52 D1 B4 91", "52 D1 B7 92", "41 D3 B8 10 29", "63 D4 B4 20",
    ]))
    set_runs([
      "41,06:00,09:00,A,A", "52,07:00,10:00,A,A", "63,12:00,14:00,A,A", "74,15:00,16:00,A,A",
    ])
    result = run_command("offer 2027-02-01 runs.csv")
    expect result.exit_code == 1
    expect result.stdout == """
      2027-02-01: 3 covered, 0 flagged, 1 gap

      GAPS
      74 15:00-16:00 from A to A
        NORTH: D6/B6 at 7.00: withdrawn
        SOUTH: no bid

      COVERED
      award  run  hours        garage  driver  bus   cost  status
          2  41   06:00-09:00  NORTH   D2      B2   38.50  confirmed
          1  52   07:00-10:00  SOUTH   D1      B3   90.00  confirmed
          3  63   12:00-14:00  NORTH   D5      B5   20.00  confirmed

      """
  })
}

test "a refused run is reopened, and a late bid only shows up in a gap's reasons" with scenarios {
  with_desk(() => {
    set_desk(
      "bid R1 D1 B1 5|done|award|sleep 5|refuse",
      "bid R1 D2 B2 9|sleep 31|bid R2 D3 B3 1|award|confirm",
    )
    result = run_command(offer)
    expect result.exit_code == 1 and Received.awards == ["R1 NORTH", "R1 SOUTH"]
    expect result.stdout.starts_with("2027-01-07: 1 covered, 0 flagged, 1 gap\n")
    expect result.stdout.contains("SOUTH: D3/B3 at 1.00: came after bidding closed\n")
  })
}

test "each session asks a garage three times for one run, and its other bids stand" with scenarios {
  bids = List.filled_by(5, at => "bid 41 D1 B{at + 1} {at + 11}|").join("")
  north = "{bids}bid 52 D1 B1 30|done|{"award|refuse|".repeat(3)}award|confirm"
  with_desk(() => {
    set_desk(north, "bid 41 D1 B9 50|done|award|refuse")
    set_runs([run_41, "52,07:00,10:00,A,A"])
    result = run_command(offer)
    expect result.exit_code == 1
    expect result.stdout == """
      2027-01-07: 1 covered, 0 flagged, 1 gap

      GAPS
      41 06:00-09:30 from A to A
        NORTH: D1/B1 at 11.00 and 2 others: refused (sick)
        NORTH: D1/B4 at 14.00 and 1 other: the garage has refused this run 3 times
        SOUTH: D1/B9 at 50.00: refused (sick)

      COVERED
      award  run  hours        garage  driver  bus   cost  status
          5  52   07:00-10:00  NORTH   D1      B1   30.00  confirmed

      """

    expect run_command("release 2027-01-07 5").exit_code == 0
    expect run_command(offer).exit_code == 1
    expect Received.awards.count(award => award == "41 NORTH") == 6
  })
}

test "a driver who's on last night's run isn't awarded this morning's" with scenarios {
  with_desk(() => {
    set_desk("bid R1 D1 B1 5|done|award|confirm", "done")
    set_runs(["R1,22:00,29:45,A,B"], "night.csv")
    expect run_command("offer 2027-01-06 night.csv").exit_code == 0
    expect run_command(offer).stdout.contains("driver D1 has run R1, 22:00-29:45 on 2027-01-06")
  })
}

test "the desk's travel times decide whether one driver can do both runs" with scenarios {
  minutes = each(10, 11)
  with_desk(() => {
    set_desk(
      "bid R1 D1 B1 5|bid R2 D1 B2 5|done|award|confirm|award|confirm",
      travel: """
        [\{"from":"B","to":"C","minutes":{minutes}},\{"from":"C","to":"B","minutes":1}]
        """,
      unlisted_minutes: 0,
    )
    set_runs(["R1,06:00,09:00,A,B", "R2,09:10,10:00,C,D"])
    result = run_command(offer)
    if minutes == 10 {
      expect result.exit_code == 0 and Received.awards == ["R1 NORTH", "R2 NORTH"]
    } else {
      expect result.exit_code == 1 and Received.awards == ["R1 NORTH"]
    }
  })
}

test "a trip counts both ways unless both are listed, and any other takes the unlisted time"
    with scenarios {
  with_desk(() => {
    set_desk(
      confirming(["41 D1 B1 10", "52 D1 B1 10", "63 D2 B1 10", "74 D1 B2 10"]),
      south: none,
      travel: """
        [\{"from":"A","to":"B","minutes":20},\{"from":"B","to":"C","minutes":10},
         \{"from":"C","to":"B","minutes":50}]
        """,
    )
    set_runs([
      "41,06:00,08:00,A,B", "52,08:20,09:00,A,C", "63,09:49,11:00,B,B", "74,09:30,10:00,D,D",
    ])
    result = run_command("offer 2027-02-01 runs.csv")
    expect result.exit_code == 1
    expect result.stdout == """
      2027-02-01: 3 covered, 0 flagged, 1 gap

      GAPS
      63 09:49-11:00 from B to B
        NORTH: D2/B1 at 10.00: bus B1 has run 52, 08:20-09:00, which leaves too little time to travel

      COVERED
      award  run  hours        garage  driver  bus   cost  status
          1  41   06:00-08:00  NORTH   D1      B1   10.00  confirmed
          2  52   08:20-09:00  NORTH   D1      B1   10.00  confirmed
          3  74   09:30-10:00  NORTH   D1      B2   10.00  confirmed

      """
  })
}

test "a planner that fails or babbles is reported, and holds nobody up" with scenarios {
  with_desk(() => {
    set_desk("say hello|exit 7", "bid R1 D2 B2 9|done|award|confirm")
    result = run_command(offer)
    expect result.stdout.contains("1 covered") and scenarios.now() < 5_000
    expect result.stdout.contains("NORTH: its planner exited with code 7\n")
    expect result.stdout.contains("NORTH: ignored 1 line from its planner")
  })
}

test "a garage can't confirm, refuse or withdraw another's award" with scenarios {
  (step, warning) = each(
    (`say {\"type\":\"confirm\",\"award\":1}`, "an answer to award 1, which it wasn't sent"),
    (`say {\"type\":\"refuse\",\"award\":1}`, "an answer to award 1, which it wasn't sent"),
    ("withdraw R1 D1 B1", "the withdrawal of a bid for run R1 that it hadn't made"),
  )
  with_desk(() => {
    set_desk("bid R1 D1 B1 5|done", "bid R1 D2 B2 9|done|sleep 1|{step}")
    result = run_command(offer)
    expect result.exit_code == 3 and Received.awards == ["R1 NORTH"]
    expect result.stdout.contains(
      "SOUTH: ignored 1 line from its planner, starting with {warning}\n"
    )
    expect run_command("awards 2027-01-07").stdout.ends_with("  unanswered\n")
  })
}

test "runs that are all covered aren't offered again, and can't be changed" with scenarios {
  with_desk(() => {
    set_desk("bid R1 D1 B1 5|done|award|confirm", "bid R2 D2 B2 5|done|award|confirm")
    first = run_command(offer)
    expect first.exit_code == 0 and run_command(offer) == CommandResult { stdout: first.stdout }

    set_runs(["R1,06:00,09:30,A,B", "R2,07:00,10:00,A,B"])
    changed = run_command(offer)
    expect changed.exit_code == 2 and changed.stderr.contains("run R1 has changed since award 1")
    expect Received.awards.sorted() == ["R1 NORTH", "R2 SOUTH"]
  })
}

test "a mistake in the runs stops it before anything is offered" with scenarios {
  with_desk(() => {
    set_desk("bid R1 D1 B1 5|done|award|confirm", "done")
    set_runs(["R1,06:00,09:00,A,B", "R2,07:00,10:00,A,B", "R3,7am,10:00,A,B"])
    result = run_command(offer)
    expect result.exit_code == 2 and result.stderr.contains("line 4") and Received.awards.is_empty()
  })
}
