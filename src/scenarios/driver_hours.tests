// These tests run the real program on a simulated machine, at a desk with rosters and limits.
import tasks
import server/scenarios { CommandResult, run_command, start_command, wait, write_file }
import ./fake_planner { Inboxes, Received, confirming }
import ./sample_desk { set_desk, set_roster, set_runs, with_desk }

with Received = Inboxes {}

const offer = "offer 2027-02-02 runs.csv"

test "a driver who's on duty loses a run to a dearer bid" with scenarios {
  (day, row) = each(("2027-02-02", "d1,05:00,06:01,a,a"), ("2027-02-01", "D1,22:00,29:31,A,B"))
  with_desk(() => {
    set_desk(confirming(["41 D1 B1 10"]), confirming(["41 D2 B2 20"]))
    set_runs(["41,06:00,10:00,A,A"])
    set_roster(day, [row])
    expect run_command(offer).exit_code == 0 and Received.awards == ["41 SOUTH"]
  })
}

test "a roster that can't be read stops `offer` before any planner starts" with scenarios {
  with_desk(() => {
    set_desk(confirming(["41 D1 B1 10"]), "done")
    set_runs(["41,06:00,10:00,A,A"])
    set_roster("2027-02-01", ["D1,22:00,06:30,A,A"])
    result = run_command(offer)
    expect result.exit_code == 2 and result.stdout.is_empty()
    expect result.stderr.contains("2027-02-01.csv") and Received.awards.is_empty()
    expect scenarios.read_file("ledger/2027-02-02.NORTH.log") is none
  })
}

test "an award stands whatever the roster becomes, and listing or settling doesn't read it"
    with scenarios {
  with_desk(() => {
    set_desk("bid 41 D1 B1 10|done", "done")
    set_runs(["41,06:00,10:00,A,A"])
    expect run_command(offer).exit_code == 3

    set_roster("2027-02-02", ["D1,05:00,23:00,A,A"])
    expect run_command("confirm 2027-02-02 1").exit_code == 0
    expect run_command(offer).exit_code == 0

    set_roster("2027-02-02", ["D1,5am,11pm,A,A"])
    for command in ["awards 2027-02-02", "confirm 2027-02-02 1", "release 2027-02-02 1"] {
      expect run_command(command).exit_code == 0
    }
  })
}

// D1 has a duty, and both garages bid D1 for more runs than fit.
fn set_busy_day() {
  set_desk(
    confirming(["41 D1 B1 10", "63 D1 B1 10", "74 D1 B1 10"]),
    confirming(["52 D1 B2 20"]),
    limits: `{"work_minutes":600,"spread_minutes":780,"rest_minutes":600}`,
  )
  set_runs(["41,09:00,12:00,A,A", "52,12:00,15:00,A,A", "63,15:00,16:00,A,A", "74,07:00,08:30,A,A"])
  set_roster("2027-02-01", ["D2,15:00,23:00,A,A", "D3,06:00,14:00,A,A"])
  set_roster("2027-02-02", [
    "D2,06:00,10:00,A,A", "D10,12:00,18:30,A,A", "d1,05:00,09:00,a,a", "D10,04:00,09:00,A,A",
  ])
}

test "a driver's duty and their runs from two garages add up" with scenarios {
  with_desk(() => {
    set_busy_day()
    result = run_command(offer)
    expect result.exit_code == 1
    expect result.stdout == """
      2027-02-02: 2 covered, 0 flagged, 2 gaps

      GAPS
      74 07:00-08:30 from A to A
        NORTH: D1/B1 at 10.00: driver D1 has a duty, 05:00-09:00
        SOUTH: no bid
      63 15:00-16:00 from A to A
        NORTH: D1/B1 at 10.00: driver D1 would work 11:00, over the limit of 10:00
        SOUTH: no bid

      COVERED
      award  run  hours        garage  driver  bus   cost  status
          1  41   09:00-12:00  NORTH   D1      B1   10.00  confirmed
          2  52   12:00-15:00  SOUTH   D1      B2   20.00  confirmed

      """
  })
}

test "a refusal gives the driver's time back at once" with scenarios {
  with_desk(() => {
    set_desk(
      "bid 41 D1 B1 10|done|award|refuse",
      confirming(["52 D1 B2 20", "63 D1 B2 20"]),
      limits: `{"work_minutes":300}`,
    )
    set_runs(["41,06:00,10:00,A,A", "52,11:00,14:00,A,A", "63,15:00,17:01,A,A"])
    result = run_command(offer)
    expect result.exit_code == 1
    expect result.stdout == """
      2027-02-02: 1 covered, 0 flagged, 2 gaps

      GAPS
      41 06:00-10:00 from A to A
        NORTH: D1/B1 at 10.00: refused (sick)
        SOUTH: no bid
      63 15:00-17:01 from A to A
        NORTH: no bid
        SOUTH: D1/B2 at 20.00: driver D1 would work 05:01, over the limit of 05:00

      COVERED
      award  run  hours        garage  driver  bus   cost  status
          2  52   11:00-14:00  SOUTH   D1      B2   20.00  confirmed

      """
  })
}

test "a bid that an award has put over the limit is no longer an option" with scenarios {
  with_desk(() => {
    set_desk(
      confirming(["41 D1 B1 10", "52 D1 B1 10"]),
      confirming(["41 D3 B3 30", "52 D2 B2 15", "63 D2 B2 15"]),
      limits: `{"work_minutes":480}`,
    )
    set_runs(["41,06:00,09:00,A,A", "52,07:00,10:00,A,A", "63,13:00,20:00,A,A"])
    result = run_command(offer)
    expect result.exit_code == 0
    expect result.stdout == """
      2027-02-02: 3 covered, 0 flagged, 0 gaps

      COVERED
      award  run  hours        garage  driver  bus   cost  status
          3  41   06:00-09:00  SOUTH   D3      B3   30.00  confirmed
          2  52   07:00-10:00  NORTH   D1      B1   10.00  confirmed
          1  63   13:00-20:00  SOUTH   D2      B2   15.00  confirmed

      """
  })
}

test "an unanswered award counts in every session, until it's released" with scenarios {
  with_desk(() => {
    set_desk(
      "bid 41 D1 B1 10|bid 52 D1 B1 10|done",
      confirming(["52 D1 B2 20", "63 D2 B3 20"]),
      limits: `{"work_minutes":300}`,
    )
    set_runs(["41,06:00,10:00,A,A", "52,11:00,14:00,A,A", "63,09:20,10:00,A,A"])
    set_roster("2027-02-02", ["D2,05:00,09:00,A,B"])
    result = run_command("{offer} --answer-time 1s")
    expect result.exit_code == 3
    expect result.stdout == """
      2027-02-02: 0 covered, 1 flagged, 2 gaps

      FLAGGED: ask the garage, and then confirm or release the award
      award  run  hours        garage  driver  bus   cost  status
          1  41   06:00-10:00  NORTH   D1      B1   10.00  unanswered

      GAPS
      63 09:20-10:00 from A to A
        NORTH: no bid
        SOUTH: D2/B3 at 20.00: driver D2 has a duty, 05:00-09:00, which leaves too little time to travel
      52 11:00-14:00 from A to A
        NORTH: D1/B1 at 10.00: driver D1 would work 07:00, over the limit of 05:00
        SOUTH: D1/B2 at 20.00: driver D1 would work 07:00, over the limit of 05:00

      """

    set_desk("done", confirming(["52 D1 B2 20"]), limits: `{"work_minutes":300}`)
    expect run_command(offer).stdout.contains("driver D1 would work 07:00")
    expect run_command("release 2027-02-02 1").exit_code == 0
    expect run_command(offer).exit_code == 1 and Received.awards == ["41 NORTH", "52 SOUTH"]
  })
}

test "an award stands when the limits are tightened, and can still be confirmed" with scenarios {
  with_desk(() => {
    set_desk("bid 41 D1 B1 10|done", "done")
    set_runs(["41,06:00,10:00,A,A"])
    expect run_command(offer).exit_code == 3

    set_desk("done", "done", limits: `{"work_minutes":1,"spread_minutes":1}`)
    expect run_command("confirm 2027-02-02 1").exit_code == 0 and run_command(offer).exit_code == 0
  })
}

test "two sessions at once can't both use up one driver's hours" with scenarios {
  with_desk(() => {
    set_desk(confirming(["41 D1 B1 10", "52 D1 B1 10"]), "done", limits: `{"work_minutes":300}`)
    set_runs(["41,06:00,10:00,A,A"])
    set_runs(["52,11:00,14:00,A,A"], "later.csv")
    commands = [offer, "offer 2027-02-02 later.csv"]
    _ = simulate(only: [], () => tasks.map_index(2, at => run_command(commands[at])))
    expect Received.awards.size == 1
  })
}

test "rest is kept from the duties and awards of the days before and after" with scenarios {
  with_desk(() => {
    limits = `{"spread_minutes":780,"rest_minutes":600}`
    set_desk(
      confirming(["41 D1 B1 10", "63 D2 B2 10", "74 D2 B2 10"]),
      confirming(["52 D4 B4 20", "85 D3 B3 20"]),
      limits: limits,
    )
    set_runs([
      "41,10:29,11:00,A,A", "52,10:30,11:30,A,A", "63,16:00,18:00,A,A", "74,18:00,18:30,A,A",
      "85,18:15,19:30,A,A",
    ])
    set_roster("2027-02-01", ["D1,16:00,24:30,A,A", "D4,16:00,24:30,A,A"])
    set_roster("2027-02-02", ["D2,05:00,07:00,A,A", "D5,20:00,28:00,A,A"])
    set_roster("2027-02-03", ["D3,05:00,09:00,A,A"])
    result = run_command(offer)
    expect result.exit_code == 1
    expect result.stdout == """
      2027-02-02: 2 covered, 0 flagged, 3 gaps

      GAPS
      41 10:29-11:00 from A to A
        NORTH: D1/B1 at 10.00: driver D1 would rest 09:59, under the limit of 10:00
        SOUTH: no bid
      74 18:00-18:30 from A to A
        NORTH: D2/B2 at 10.00: driver D2 would have a spread of 13:30, over the limit of 13:00
        SOUTH: no bid
      85 18:15-19:30 from A to A
        NORTH: no bid
        SOUTH: D3/B3 at 20.00: driver D3 would rest 09:30, under the limit of 10:00

      COVERED
      award  run  hours        garage  driver  bus   cost  status
          1  52   10:30-11:30  SOUTH   D4      B4   20.00  confirmed
          2  63   16:00-18:00  NORTH   D2      B2   10.00  confirmed

      """

    set_desk(
      confirming(["11 D2 B2 10", "12 D2 B2 10"]),
      confirming(["11 D5 B5 20"]),
      limits: limits,
    )
    set_runs(["11,03:30,04:00,A,A", "12,04:30,06:00,A,A"])
    next_day = run_command("offer 2027-02-03 runs.csv")
    expect next_day.exit_code == 1
    expect next_day.stdout == """
      2027-02-03: 1 covered, 0 flagged, 1 gap

      GAPS
      11 03:30-04:00 from A to A
        NORTH: D2/B2 at 10.00: driver D2 would rest 09:30, under the limit of 10:00
        SOUTH: D5/B5 at 20.00: driver D5 has a duty, 20:00-28:00 on 2027-02-02

      COVERED
      award  run  hours        garage  driver  bus   cost  status
          1  12   04:30-06:00  NORTH   D2      B2   10.00  confirmed

      """
  })
}

test "`hours` lists the day's drivers, and the limits that they break" with scenarios {
  with_desk(() => {
    set_busy_day()
    expect run_command(offer).exit_code == 1
    result = run_command("hours 2027-02-02")
    expect result.exit_code == 3
    expect result.stdout == """
      driver  first  last   work   spread  limits
      D1      05:00  15:00  10:00  10:00   ok
      D10     04:00  18:30  11:30  14:30   breaks work, spread
      D2      06:00  10:00  04:00  04:00   breaks rest

      """

    // Only the drivers of other days are left.
    expect run_command("hours 2027-02-03") == CommandResult { stdout: "2027-02-03 has no hours\n" }
  })
}

test "`hours` doesn't wait for a session, and counts the awards that are out" with scenarios {
  with_desk(() => {
    set_desk("bid 41 D1 B1 10|done", "done")
    set_runs(["41,06:00,10:00,A,A"])
    process = start_command(offer)
    wait(5s)
    expect run_command("hours 2027-02-02") == CommandResult {
      stdout: """
        driver  first  last   work   spread  limits
        D1      06:00  10:00  04:00  04:00   ok

        """,
    }

    expect process.wait_for_exit(1m) == 3
  })
}

test "`hours` names a roster or a ledger that can't be read" with scenarios {
  name = each("roster/2027-01-30.csv", "roster/2027-02-05.csv", "ledger/2027-02-03.json")
  with_desk(() => {
    set_desk("done", "done")
    write_file(name, "junk")
    result = run_command("hours 2027-02-02")
    expect result.exit_code == 2 and result.stdout.is_empty() and result.stderr.contains(name)
    expect run_command("hours 2027-02-09").exit_code == 0
  })
}
