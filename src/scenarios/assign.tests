// These tests run the real `cover assign` on a simulated machine.
import server/scenarios {
  CommandResult, check_all_or_nothing, check_concurrent, read_file, run_command, set_disk_fault,
  start_command, wait, write_file,
}
import ./fake_planner { Inboxes, Received }
import ./sample_desk { set_desk, set_roster, set_runs, with_desk }

with Received = Inboxes {}

const assign = "assign 2027-02-01 runs.csv"
const offer = "offer 2027-02-01 runs.csv"

fn set_run_files() {
  set_runs(["41,06:00,09:30,A,B", "52X,23:00,25:30,B,A"])
  set_runs(
    ["11,01:00,02:00,A,A", "61,09:59,11:00,A,A", "62,10:00,11:00,A,A", "63,14:00,16:00,A,A"],
    "more.csv",
  )
}

fn expect_turned_down(command: Str, why: Str) {
  files = ["ledger/2027-02-01.json", "ledger/2027-02-02.json"]
  before = files.map(file => read_file(file))
  result = run_command(command)
  expect result.exit_code == 2 and result.stdout.is_empty() and result.stderr.contains(why)
  expect files.map(file => read_file(file)) == before
}

test "assigned cover is like any other confirmed award" with scenarios {
  with_desk(() => {
    set_run_files()
    set_desk("bid 41 D1 N1 40|done|award|confirm")
    expect run_command("{assign} 52x south d8 s3 62.5") == CommandResult {
      stdout: """
        award  run  hours        garage  driver  bus   cost  status
            1  52X  23:00-25:30  SOUTH   D8      S3   62.50  confirmed

        """,
    }

    expect read_file("ledger/2027-02-01.SOUTH.log") is none

    offered = run_command(offer)
    expect offered.exit_code == 0 and Received.awards == ["41 NORTH"]
    expect offered.stdout == """
      2027-02-01: 2 covered, 0 flagged, 0 gaps

      COVERED
      award  run  hours        garage  driver  bus   cost  status
          2  41   06:00-09:30  NORTH   D1      N1   40.00  confirmed
          1  52X  23:00-25:30  SOUTH   D8      S3   62.50  confirmed

      """
    expect run_command("hours 2027-02-01") == CommandResult {
      stdout: """
        driver  first  last   work   spread  limits
        D1      06:00  09:30  03:30  03:30   ok
        D8      23:00  25:30  02:30  02:30   ok

        """,
    }

    expect run_command("release 2027-02-01 1") == CommandResult {
      stdout: """
        award  run  hours        garage  driver  bus   cost  status
            1  52X  23:00-25:30  SOUTH   D8      S3   62.50  released by the dispatcher

        """,
    }

    expect run_command("{assign} 52X NORTH D9 N4 0") == CommandResult {
      stdout: """
        award  run  hours        garage  driver  bus  cost  status
            3  52X  23:00-25:30  NORTH   D9      N4   0.00  confirmed

        """,
    }

    expect_turned_down("assign 2027-02-01 more.csv 99 NORTH D5 N5 30", "run 99")
    expect_turned_down("assign 2027-02-01 more.csv 63 WEST D5 W5 30", "garage WEST")
    expect run_command("awards 2027-02-01") == CommandResult {
      stdout: """
        award  run  hours        garage  driver  bus   cost  status
            2  41   06:00-09:30  NORTH   D1      N1   40.00  confirmed
            1  52X  23:00-25:30  SOUTH   D8      S3   62.50  released by the dispatcher
            3  52X  23:00-25:30  NORTH   D9      N4    0.00  confirmed

        """,
    }
  })
}

test "its run isn't offered, and its garage's refusal is flagged" with scenarios {
  with_desk(() => {
    set_run_files()
    expect run_command("{assign} 41 NORTH D1 N1 10").exit_code == 0
    set_desk("refuse 1|bid 41 D2 N2 5|done")
    result = run_command(offer)
    expect result.exit_code == 3 and Received.awards.is_empty()
    expect result.stdout.contains("10.00  refused after its session\n")
    expect result.stdout.contains("run 41, which wasn't offered")
  })
}

test "a negative cost, or a file that can't be read, is named" with scenarios {
  name =
    each("runs.csv", "roster/2027-01-29.csv", "ledger/2027-02-01.json", "ledger/2027-02-04.json")
  with_desk(() => {
    set_run_files()
    expect_turned_down("{assign} 41 NORTH D1 N1 -5", `cost "-5"`)
    write_file(name, "junk")
    expect_turned_down("{assign} 41 NORTH D1 N1 5", name)
  })
}

test "an unanswered award keeps its run, even from its own garage" with scenarios {
  with_desk(() => {
    set_run_files()
    set_desk("bid 41 D1 N1 40|done")
    expect run_command(offer).exit_code == 3
    expect_turned_down(
      "{assign} 41 {each("NORTH D1 N1", "SOUTH D2 S2")} 40",
      "run 41 is already held by NORTH, as award 1 (unanswered)",
    )
  })
}

test "the driver and the bus have to be free, counting travel and nearby days" with scenarios {
  (crew, who) = each(("SOUTH d1 S2", "driver D1"), ("SOUTH D2 n1", "bus N1"))
  with_desk(() => {
    set_run_files()
    for id in ["41", "52X"] {
      expect run_command("{assign} {id} NORTH D1 N1 10").exit_code == 0
    }

    expect_turned_down(
      "assign 2027-02-01 more.csv 61 {crew} 10",
      "run 61 can't be assigned: {who} has run 41, 06:00-09:30, which leaves too little time to travel",
    )
    expect_turned_down(
      "assign 2027-02-02 more.csv 11 {crew} 10",
      "{who} has run 52X, 23:00-25:30 on 2027-02-01",
    )
    expect run_command("assign 2027-02-01 more.csv 62 {crew} 10").exit_code == 0
  })
}

test "the run has to fit the driver's duties and limits, to the minute" with scenarios {
  (day, too_much, just_fits, why) = each(
    ("2027-02-01", "05:00,06:01", "05:00,06:00", "has a duty, 05:00-06:01"),
    ("2027-02-01", "10:00,11:31", "10:00,11:30", "would work 05:01, over the limit of 05:00"),
    ("2027-02-01", "15:00,16:01", "15:00,16:00", "would have a spread of 10:01"),
    ("2027-01-31", "18:00,20:01", "18:00,20:00", "would rest 09:59, under the limit of 10:00"),
  )
  with_desk(() => {
    set_run_files()
    set_desk(limits: `{"work_minutes":300,"spread_minutes":600,"rest_minutes":600}`)
    set_roster(day, ["D1,{too_much},A,A"])
    expect_turned_down("{assign} 41 NORTH D1 N1 10", "driver D1 {why}")
    set_roster(day, ["D1,{just_fits},A,A"])
    expect run_command("{assign} 41 NORTH D1 N1 10").exit_code == 0
  })
}

test "it waits a little for a session, and then gives up" with scenarios {
  with_desk(() => {
    set_run_files()
    set_desk("sleep 10|done")
    process = start_command(offer)
    wait(7s)
    expect_turned_down("{assign} 41 NORTH D1 N1 10", "another cover is at work")
    expect run_command("{assign} 41 NORTH D1 N1 10").exit_code == 0
    expect process.wait_for_exit(1m) == 1
  })
}

test "two dispatchers who want one run, driver or number act one after the other" with scenarios {
  other = each(
    "{assign} 52X SOUTH D2 S2 20",
    "assign 2027-02-02 more.csv 11 SOUTH D1 S2 20",
    "{assign} 41 SOUTH D2 S2 20",
  )
  with_desk(() => {
    set_run_files()
    check_concurrent("{assign} 52X NORTH D1 N1 10", other, busy: ["another cover"])
  })
}

test "whatever fails, the award is saved whole or not at all" with scenarios {
  with_desk(() => {
    set_run_files()
    if each(false, true) {
      expect run_command("{assign} 52X SOUTH D2 S2 20").exit_code == 0
    }

    check_all_or_nothing("{assign} 41 NORTH D1 N1 10", reads: ["awards 2027-02-01"])
  })
}

test "if the save fails, the dispatcher is told to check the ledger" with scenarios {
  with_desk(() => {
    set_run_files()
    expect run_command("{assign} 52X SOUTH D2 S2 20").exit_code == 0
    set_disk_fault(:full)
    expect_turned_down("{assign} 41 NORTH D1 N1 10", "check with `cover awards`")
  })
}
