// These tests run the real main on a simulated machine.
import server/scenarios {
  CommandResult, check_all_or_nothing, check_concurrent, run_command, write_file,
}
import ./scenarios/fake_planner { Inboxes, Received }
import ./scenarios/sample_desk { with_desk }

with Received = Inboxes {}

// This is written out, so that a change which couldn't read today's ledgers fails here.
const saved_day = """
  \{"awards":[
    \{"run":\{"id":"R1","start":"06:00","end":"09:00","from":"A","to":"B"},
     "crew":\{"garage":"NORTH","driver":"D1","bus":"B1"},
     "price":\{"overtime":10.00,"empty_travel":2.50},"status":"unanswered"},
    \{"run":\{"id":"R2","start":"05:00","end":"08:00","from":"A","to":"B"},
     "crew":\{"garage":"SOUTH","driver":"D2","bus":"B2"},
     "price":\{"overtime":20.00,"empty_travel":0.00},"status":\{"refused":"sick"}},
    \{"run":\{"id":"R2","start":"05:00","end":"08:00","from":"A","to":"B"},
     "crew":\{"garage":"NORTH","driver":"D3","bus":"B3"},
     "price":\{"overtime":30.00,"empty_travel":0.00},"status":"in_doubt"}
  ]}
  """

fn set_ledger() { write_file("ledger/2027-01-07.json", saved_day) }

test "a day's awards are listed" with scenarios {
  with_desk(() => {
    set_ledger()
    expect run_command("awards 2027-01-07").stdout == """
      award  run  hours        garage  driver  bus   cost  status
          2  R2   05:00-08:00  SOUTH   D2      B2   20.00  refused (sick)
          3  R2   05:00-08:00  NORTH   D3      B3   30.00  withdrawn, but not refused
          1  R1   06:00-09:00  NORTH   D1      B1   12.50  unanswered

      """
    expect run_command("awards 2027-01-08")
      == CommandResult { stdout: "2027-01-08 has no awards\n" }
  })
}

test "a folder that isn't a desk is refused" with scenarios {
  with_desk(() => {
    set_ledger()
    result = run_command("--desk elsewhere awards 2027-01-07")
    expect result.exit_code == 2 and result.stderr.contains("no such file")
  })
}

test "the dispatcher settles flagged awards" with scenarios {
  with_desk(() => {
    set_ledger()
    expect run_command("confirm 2027-01-07 1").stdout.ends_with("12.50  confirmed\n")
    expect run_command("release 2027-01-07 3").exit_code == 0
    listed = run_command("awards 2027-01-07").stdout
    expect listed.contains("12.50  confirmed\n")
      and listed.contains("30.00  released by the dispatcher\n")

    expect run_command("confirm 2027-01-07 3") == CommandResult {
      exit_code: 2,
      stderr: "cover: award 3 has been refused or released already\n",
    }

    expect run_command("release 2027-01-07 4")
      == CommandResult { exit_code: 2, stderr: "cover: 2027-01-07 has no award 4\n" }
  })
}

table Concurrent | arguments: Str {
  list           | "awards 2027-01-07"
  confirm_first  | "confirm 2027-01-07 1"
  release_first  | "release 2027-01-07 1"
  release_third  | "release 2027-01-07 3"
}

test "two dispatchers at once act as if one came after the other" (
  first: Concurrent,
  second: Concurrent,
) with scenarios {
  with_desk(() => {
    set_ledger()
    check_concurrent(first.arguments, second.arguments, busy: ["another cover"])
  })
}

test "whatever fails, a ruling is saved whole or not at all" with scenarios {
  with_desk(() => {
    set_ledger()
    check_all_or_nothing("confirm 2027-01-07 1", reads: ["awards 2027-01-07"])
  })
}
